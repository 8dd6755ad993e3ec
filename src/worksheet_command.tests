// What `worksheet` prints, and when it prints no sheet, on a simulated machine.
import server/scenarios { run_command }
import ./main { expect_complaint, expect_output, with_tool }

test "a worksheet has its answers on a page of their own" with scenarios {
  questions = """
    Make the Target Number                    Name: ____________________

    Use each card once at most. You don't have to use them all.
    You may use: + - × ÷
    Every step has to give a whole number from 0 to 50.

    1. Make 40 from [4] [8] [9] [10]   (easy, needs ×)

       ________________________________________________________________

    2. Make 24 from [2] [3] [6] [9]   (medium, needs ×)

       ________________________________________________________________

    3. Make 35 from [3] [6] [8] [10]   (hard, needs ×)

       ________________________________________________________________
    """
  answers = """
    Answers (seed 7)
    Each uses as few cards as possible. Other answers may be right too.

        Cards     Target  Grade   Needs  Answer
    1.  4 8 9 10      40  easy    ×      10 × 4 = 40
    2.  2 3 6 9       24  medium  ×      6 + 2 = 8, 8 × 3 = 24
    3.  3 6 8 10      35  hard    - ×    10 - 6 = 4, 8 × 4 = 32, 32 + 3 = 35
    """
  with_tool(() => {
    expect_output(
      "worksheet 1-10 --teach multiply --count 3 --seed 7 --limit 50",
      "{questions}\n\u{c}\n{answers}",
    )
  })
}

// The sheet has to be for seed 1, and permit every operation. The test above shows a whole one.
fn expect_sheet(
  arguments: Str,
  questions: [Str],
  answers: Str,
  limit: Int = 100,
  tables: Str? = none,
) {
  var sheet = "Make the Target Number                    Name: ____________________\n\n"
  sheet.add("Use each card once at most. You don't have to use them all.\n")
  sheet.add("You may use: + - × ÷\n")
  if tables is some(listed) {
    sheet.add("Only use these times tables (up to × 12): {listed}\n")
  }

  sheet.add("Every step has to give a whole number from 0 to {limit}.\n")
  for question in questions { sheet.add("\n{question}\n\n   {"_".repeat(64)}\n") }
  sheet.add("\u{c}\nAnswers (seed 1)\n")
  sheet.add("Each uses as few cards as possible. Other answers may be right too.\n\n")
  expect_output(arguments, sheet + answers)
}

test "a worksheet writes each answer as one sentence" with scenarios {
  with_tool(() => {
    expect_sheet(
      "worksheet 2 3 6 9 --teach multiply --targets 54-56 --count 3 --seed 1 --sentences",
      [
        "1. Make 54 from [2] [3] [6] [9]   (easy, needs ×)",
        "2. Make 56 from [2] [3] [6] [9]   (medium, needs ×)",
        "3. Make 55 from [2] [3] [6] [9]   (hard, needs ×)",
      ],
      """
            Cards    Target  Grade   Needs  Answer
        1.  2 3 6 9      54  easy    ×      9 × 6 = 54
        2.  2 3 6 9      56  medium  + ×    9 × 6 + 2 = 56
        3.  2 3 6 9      55  hard    + - ×  9 × 6 + 3 - 2 = 55
        """,
    )
  })
}

test "the printed seed makes the same sheet again" with scenarios {
  with_tool(() => {
    first = run_command("worksheet 1-10 --grade medium")
    (_, some(rest)) = first.stdout.cut_text("(seed ") else panic("no seed was printed")
    expect run_command("worksheet 1-10 --grade medium --seed {rest.cut(')').0}") == first
    expect first.stdout.count("(medium)") == 10
  })
}

test "a sheet that's found in time is the same with --keep-looking" with scenarios {
  lesson = "1-100 --teach divide --limit 10000 --targets 1000 --count 2 --seed 1"
  with_tool(() => {
    for arguments in [lesson, "{lesson} --keep-looking", "--keep-looking {lesson}"] {
      expect_sheet(
        "worksheet {arguments}",
        [
          "1. Make 1000 from [4] [40] [83] [100]   (medium, needs ÷)",
          "2. Make 1000 from [25] [36] [38] [72]   (hard, needs ÷)",
        ],
        """
              Cards        Target  Grade   Needs  Answer
          1.  4 40 83 100    1000  medium  × ÷    40 ÷ 4 = 10, 100 × 10 = 1000
          2.  25 36 38 72    1000  hard    + × ÷  72 ÷ 36 = 2, 38 + 2 = 40, 40 × 25 = 1000
          """,
        limit: 10_000,
      )
    }
  })
}

test "a medium sheet from large hands with a high limit is answered and labeled" with scenarios {
  with_tool(() => {
    expect_sheet(
      "worksheet 2 3 5 7 11 13 --hand 6 --limit 2000 --grade medium --teach multiply --targets 715 --count 1 --seed 1",
      ["1. Make 715 from [2] [3] [5] [7] [11] [13]   (medium, needs ×)"],
      """
            Cards          Target  Grade   Needs  Answer
        1.  2 3 5 7 11 13     715  medium  ×      11 × 5 = 55, 55 × 13 = 715
        """,
      limit: 2000,
    )
  })
}

test "the question page lists each table once, rising, even above the limit" with scenarios {
  with_tool(() => {
    sheet = run_command("worksheet 1-10 --tables 7 --tables 100,10,2-5,3,1 --limit 20").stdout
    expect sheet.contains(
      "You may use: + - × ÷\n"
        + "Only use these times tables (up to × 12): 1, 2, 3, 4, 5, 10, 100\nEvery step"
    )
  })
}

// 4 × 3 = 12 would beat both the answer and the label.
test "the question page tells children to keep to the times tables" with scenarios {
  with_tool(() => {
    expect_sheet(
      "worksheet 1 3 4 6 --tables 2,5,10 --teach subtract --targets 12 --count 1 --seed 1",
      ["1. Make 12 from [1] [3] [4] [6]   (medium, needs -)"],
      """
            Cards    Target  Grade   Needs  Answer
        1.  1 3 4 6      12  medium  -      3 - 1 = 2, 6 × 2 = 12
        """,
      tables: "2, 5, 10",
    )
  })
}

test "a worksheet teaches a table" with scenarios {
  with_tool(() => {
    expect_sheet(
      "worksheet 2 3 4 7 --tables 10,2-5,7,3 --teach-table 7 --targets 26-28 --count 2 --seed 1",
      [
        "1. Make 28 from [2] [3] [4] [7]   (easy, needs the 7 times table)",
        "2. Make 26 from [2] [3] [4] [7]   (medium, needs the 7 times table)",
      ],
      """
            Cards    Target  Grade   Needs  Answer
        1.  2 3 4 7      28  easy    ×      7 × 4 = 28
        2.  2 3 4 7      26  medium  ×      7 × 4 = 28, 28 - 2 = 26
        """,
      tables: "2, 3, 4, 5, 7, 10",
    )
  })
}

test "a worksheet teaches multiplying by a table" with scenarios {
  with_tool(() => {
    expect_sheet(
      "worksheet 2 7 9 --hand 3 --tables 2,7 --teach multiply --teach-table 7 --targets 63-65 --count 2 --seed 1",
      [
        "1. Make 63 from [2] [7] [9]   (easy, needs × from the 7 times table)",
        "2. Make 65 from [2] [7] [9]   (medium, needs × from the 7 times table)",
      ],
      """
            Cards  Target  Grade   Needs  Answer
        1.  2 7 9      63  easy    ×      9 × 7 = 63
        2.  2 7 9      65  medium  + ×    9 × 7 = 63, 63 + 2 = 65
        """,
      tables: "2, 7",
    )
  })
}

test "a worksheet teaches dividing by a table" with scenarios {
  with_tool(() => {
    expect_sheet(
      "worksheet 2 7 56 --hand 3 --tables 2,7 --teach divide --teach-table 7 --targets 7-10 --count 2 --seed 1",
      [
        "1. Make 8 from [2] [7] [56]   (easy, needs ÷ from the 7 times table)",
        "2. Make 10 from [2] [7] [56]   (medium, needs ÷ from the 7 times table)",
      ],
      """
            Cards   Target  Grade   Needs  Answer
        1.  2 7 56       8  easy    ÷      56 ÷ 7 = 8
        2.  2 7 56      10  medium  + ÷    56 ÷ 7 = 8, 8 + 2 = 10
        """,
      tables: "2, 7",
    )
  })
}

test "a label and a survey both name multiplying by a table" with scenarios {
  lesson = "1-10 --tables 2-10 --teach multiply --teach-table 7"
  with_tool(() => {
    expect run_command("worksheet {lesson}").stdout.count(", needs × from the 7 times table)\n")
      == 10
    expect run_command("survey {lesson}").stdout
      .contains("\nHands with a puzzle needing multiplication from the 7 times table: ")
  })
}

test "no sheet is printed if there are too few puzzles" with scenarios {
  with_tool(() => {
    expect_complaint("worksheet 2 3 --hand 2", 1, "these cards have only 3 puzzles of that kind")
    expect_complaint(
      "worksheet 1-10 --hand 3 --grade hard",
      1,
      "these cards have no puzzles of that kind",
    )
  })
}

test "an easy sheet from large hands with a high limit counts its shortage" with scenarios {
  with_tool(() => {
    expect_complaint(
      "worksheet 2 3 5 7 11 13 --hand 5 --limit 2000 --grade easy --teach multiply --count 100 --seed 1",
      1,
      "these cards have only 29 puzzles of that kind",
    )
  })
}

test "a shortage is judged under the times tables" with scenarios {
  with_tool(() => {
    expect_complaint(
      "worksheet 1-10 --tables 2,5,10 --teach divide --grade medium --count 50 --seed 1",
      1,
      "these cards have only 43 puzzles of that kind",
    )
  })
}

test "a table above the limit can be taught, but has no puzzles" with scenarios {
  with_tool(() => {
    expect_complaint(
      "worksheet 1-10 --limit 20 --tables 2,21 --teach-table 21",
      1,
      "these cards have no puzzles of that kind",
    )
  })
}
