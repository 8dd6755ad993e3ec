// These tests run the real main on a simulated machine.
import server/scenarios { CommandResult, run_command, start_command }

fn with_tool(scene: fn()) { scenarios.run(main, autostart: false, scene) }

fn expect_output(arguments: Str, lines: Str) {
  expect run_command(arguments) == CommandResult { stdout: "{lines}\n" }
}

fn expect_complaint(arguments: Str, exit_code: u8, message: Str) {
  expect run_command(arguments) == CommandResult { exit_code, stderr: "make-target: {message}\n" }
}

test "it has help" with scenarios {
  with_tool(() => { expect run_command("--help").stdout.contains("usage") })
}

test "solve lists each target" with scenarios {
  with_tool(() => {
    expect_output(
      "solve 5 3-4 --targets 5-16",
      """
        Target  Grade   Needs  Answer
             5                 it's one of the cards
             6  medium  + -    4 - 3 = 1, 5 + 1 = 6
             7  easy           4 + 3 = 7
             8  easy           5 + 3 = 8
             9  easy    +      5 + 4 = 9
            11  medium  - ×    5 × 3 = 15, 15 - 4 = 11
            12  easy           4 × 3 = 12
            15  easy    ×      5 × 3 = 15
        Can't be made: 10, 13-14, 16
        """,
    )
  })
}

test "solve keeps to the teacher's operations and limit" with scenarios {
  with_tool(() => {
    expect_output(
      "solve 3 4 5 --targets 12 --ops subtract,add",
      """
        Target  Grade   Needs  Answer
            12  medium  +      4 + 3 = 7, 7 + 5 = 12
        """,
    )
    expect run_command("solve 3 4 5 --targets 11 --limit 14")
      == CommandResult { exit_code: 1, stdout: "Can't be made: 11\n" }
  })
}

test "survey ranks the hands of a deck" with scenarios {
  with_tool(() => {
    expect_output(
      "survey 1-4 --hand 2 --teach multiply --top 4",
      """
        Hands of 2 cards: 6
        Hands with a puzzle needing multiplication: 3

        Cards      Puzzles  Easy  Medium  Hard
        2 3              1     1       0     0
        2 4              1     1       0     0
        3 4              1     1       0     0
        All hands        3     3       0     0
        """,
    )
  })
}

test "a worksheet has its answers on a page of their own" with scenarios {
  questions = """
    Make the Target Number                    Name: ____________________

    Use each card once at most. You don't have to use them all.
    You may use: + - × ÷
    Every step has to give a whole number from 0 to 50.

    1. Make 40 from [4] [8] [9] [10]   (easy, needs ×)

       ________________________________________________________________

    2. Make 24 from [2] [3] [6] [9]   (medium, needs ×)

       ________________________________________________________________

    3. Make 35 from [3] [6] [8] [10]   (hard, needs ×)

       ________________________________________________________________
    """
  answers = """
    Answers (seed 7)
    Each uses as few cards as possible. Other answers may be right too.

        Cards     Target  Grade   Needs  Answer
    1.  4 8 9 10      40  easy    ×      10 × 4 = 40
    2.  2 3 6 9       24  medium  ×      6 + 2 = 8, 8 × 3 = 24
    3.  3 6 8 10      35  hard    - ×    10 - 6 = 4, 8 × 4 = 32, 32 + 3 = 35
    """
  with_tool(() => {
    expect_output(
      "worksheet 1-10 --teach multiply --count 3 --seed 7 --limit 50",
      "{questions}\n\u{c}\n{answers}",
    )
  })
}

// The sheet has to be for seed 1, and permit every operation. The test above shows a whole one.
fn expect_sheet(
  arguments: Str,
  questions: [Str],
  answers: Str,
  limit: Int = 100,
  tables: Str? = none,
) {
  var sheet = "Make the Target Number                    Name: ____________________\n\n"
  sheet.add("Use each card once at most. You don't have to use them all.\n")
  sheet.add("You may use: + - × ÷\n")
  if tables is some(listed) {
    sheet.add("Only use these times tables (up to × 12): {listed}\n")
  }

  sheet.add("Every step has to give a whole number from 0 to {limit}.\n")
  for question in questions { sheet.add("\n{question}\n\n   {"_".repeat(64)}\n") }
  sheet.add("\u{c}\nAnswers (seed 1)\n")
  sheet.add("Each uses as few cards as possible. Other answers may be right too.\n\n")
  expect_output(arguments, sheet + answers)
}

test "a sheet that's found in time is the same with --keep-looking" with scenarios {
  lesson = "1-100 --teach divide --limit 10000 --targets 1000 --count 2 --seed 1"
  with_tool(() => {
    for arguments in [lesson, "{lesson} --keep-looking", "--keep-looking {lesson}"] {
      expect_sheet(
        "worksheet {arguments}",
        [
          "1. Make 1000 from [4] [40] [83] [100]   (medium, needs ÷)",
          "2. Make 1000 from [25] [36] [38] [72]   (hard, needs ÷)",
        ],
        """
              Cards        Target  Grade   Needs  Answer
          1.  4 40 83 100    1000  medium  × ÷    40 ÷ 4 = 10, 100 × 10 = 1000
          2.  25 36 38 72    1000  hard    + × ÷  72 ÷ 36 = 2, 38 + 2 = 40, 40 × 25 = 1000
          """,
        limit: 10_000,
      )
    }
  })
}

test "the printed seed makes the same sheet again" with scenarios {
  with_tool(() => {
    first = run_command("worksheet 1-10 --grade medium")
    (_, some(rest)) = first.stdout.cut_text("(seed ") else panic("no seed was printed")
    expect run_command("worksheet 1-10 --grade medium --seed {rest.cut(')').0}") == first
    expect first.stdout.count("(medium)") == 10
  })
}

test "no sheet is printed if there are too few puzzles" with scenarios {
  with_tool(() => {
    expect_complaint("worksheet 2 3 --hand 2", 1, "these cards have only 3 puzzles of that kind")
    expect_complaint(
      "worksheet 1-10 --hand 3 --grade hard",
      1,
      "these cards have no puzzles of that kind",
    )
  })
}

test "a lesson that contradicts itself is refused" with scenarios {
  with_tool(() => {
    expect_complaint("survey 1-3", 2, "a hand of 4 takes more cards than the deck has (see --hand)")
    expect_complaint(
      "survey 1-9 --ops add --teach divide",
      2,
      "division is being taught, but isn't permitted (see --ops)",
    )
  })
}

test "a wrong command line is refused" with scenarios {
  with_tool(() => {
    expect_complaint("solve 3 101", 2, "the card 101 is above the limit of 100 (see --limit)")
    expect_complaint(
      "solve 3 --limit 20 --targets 1-21",
      2,
      "the target 21 is above the limit of 20 (see --limit)",
    )
    for arguments in ["", "solve", "solve -3", "solve 3 --ops add,", "solve 0 --limit 0"] {
      result = run_command(arguments)
      expect result.exit_code == 2 and result.stdout.is_empty()
    }
  })
}

const cards_apart = "give the cards together, with no option between them"
  + " (lists take commas, as in --tables 2,5,10)"

test "a list with spaces doesn't add to the cards" with scenarios {
  arguments = each(
    "worksheet 1-10 --tables 2 5 10 --count 30 --seed 1",
    "solve 2 3 --targets 5 6",
    "survey 1-5 --hand=3 6-10",
  )

  with_tool(() => expect_complaint(arguments, 2, cards_apart))
}

test "options may come on both sides of the cards" with scenarios {
  with_tool(() => {
    expect_output(
      "--limit 50 solve --ops add,multiply 2 3-4 --targets 10-14",
      """
        Target  Grade   Needs  Answer
            10  medium  + ×    3 × 2 = 6, 6 + 4 = 10
            11  medium  + ×    4 × 2 = 8, 8 + 3 = 11
            12  easy    ×      4 × 3 = 12
            14  medium  + ×    4 + 3 = 7, 7 × 2 = 14
        Can't be made: 13
        """,
    )
  })
}

// Reads the options from the command's help, so that a new one is tried too.
fn option_spellings(command: Str) -> List<Text> {
  help = run_command("{command} --help").stdout
  help.lines().filter(line => line.starts_with("  --")).flat_map(line => {
    (name, placeholder) = line.trim().cut_text("  ").0.cut(' ')
    var spellings: List<Text> = [name]
    if placeholder is not none {
      spellings = ["{name} {sample_value(name)}", "{name}={sample_value(name)}"]
    }

    spellings
  })
}

// Most of them could pass for cards.
table sample_value(option: Str) -> Str {
  "--ops"     => "add,multiply"
  "--teach"   => "multiply"
  "--grade"   => "easy"
  "--limit"   => "50"
  "--targets" => "6-20"
  else        => "3"
}

test "any option may come before or after the cards, and none between them" with scenarios {
  command = each("solve", "survey", "worksheet")
  settings = if command == "worksheet" { "--count 2 --seed 1 --tables 3" } else { "--tables 3" }
  with_tool(() => {
    spellings = option_spellings(command)
    expect spellings.has("--limit 50")
    for option in spellings {
      start = "{command} {settings}"
      expected = run_command("{start} 3 4-6 3 {option}")
      expect expected.exit_code == 0
      expect run_command("{start} {option} 3 4-6 3") == expected
      expect run_command("{start} {option} 3 -- 4-6 3") == expected
      expect_complaint("{start} 3 {option} 4-6 3", 2, cards_apart)
      expect_complaint("{start} 3 4-6 {option} -- 3", 2, cards_apart)
      expect_complaint("{start} {option} 3 {option} 4-6 3 {option}", 2, cards_apart)
    }
  })
}

test "a deck that's given for a hand is refused" with scenarios {
  with_tool(() => {
    for arguments in ["solve 1-12 1", "solve 1-20 --targets 3"] {
      expect_complaint(arguments, 2, "a hand has at most 12 cards")
    }

    expect run_command("solve 1-12 --ops add --targets 79-80")
      == CommandResult { exit_code: 1, stdout: "Can't be made: 79-80\n" }
  })
}

const too_many_hands =
  "a survey takes at most 100,000,000 different hands (try fewer cards, or a smaller --hand)"

test "a survey of far too many hands is refused" with scenarios {
  arguments = each("survey 1-100 --hand 6", "survey 1-100 --hand 7", "survey 1-1000 --limit 1000")
  with_tool(() => expect_complaint(arguments, 2, too_many_hands))
}

test "solve keeps to the times tables" with scenarios {
  with_tool(() => {
    expect_output(
      "solve 2 5 12 13 --tables 2,5,10 --targets 60-65",
      """
        Target  Grade   Needs  Answer
            60  easy    ×      12 × 5 = 60
            62  medium  + ×    12 × 5 = 60, 60 + 2 = 62
            63  hard    + - ×  12 - 2 = 10, 10 × 5 = 50, 50 + 13 = 63
        Can't be made: 61, 64-65
        """,
    )
    expect_output(
      "solve 5 7 35 65 --tables 10,5,2,5 --targets 1-13",
      """
        Target  Grade   Needs  Answer
             1  medium  ÷      35 ÷ 7 = 5, 5 ÷ 5 = 1
             2  easy    -      7 - 5 = 2
             5                 it's one of the cards
             6  medium  - ÷    65 - 35 = 30, 30 ÷ 5 = 6
             7                 it's one of the cards
            10  medium  + ÷    35 ÷ 7 = 5, 5 + 5 = 10
            12  easy           7 + 5 = 12
            13  hard    + - ÷  65 - 35 = 30, 30 ÷ 5 = 6, 7 + 6 = 13
        Can't be made: 3-4, 8-9, 11
        """,
    )
  })
}

test "the question page lists each table once, rising, even above the limit" with scenarios {
  with_tool(() => {
    sheet = run_command("worksheet 1-10 --tables 7 --tables 100,10,2-5,3,1 --limit 20").stdout
    expect sheet.contains(
      "You may use: + - × ÷\n"
        + "Only use these times tables (up to × 12): 1, 2, 3, 4, 5, 10, 100\nEvery step"
    )
  })
}

// 4 × 3 = 12 would beat both the answer and the label.
test "the question page tells children to keep to the times tables" with scenarios {
  with_tool(() => {
    expect_sheet(
      "worksheet 1 3 4 6 --tables 2,5,10 --teach subtract --targets 12 --count 1 --seed 1",
      ["1. Make 12 from [1] [3] [4] [6]   (medium, needs -)"],
      """
            Cards    Target  Grade   Needs  Answer
        1.  1 3 4 6      12  medium  -      3 - 1 = 2, 6 × 2 = 12
        """,
      tables: "2, 5, 10",
    )
  })
}

test "a shortage is judged under the times tables" with scenarios {
  with_tool(() => {
    expect_complaint(
      "worksheet 1-10 --tables 2,5,10 --teach divide --grade medium --count 50 --seed 1",
      1,
      "these cards have only 43 puzzles of that kind",
    )
  })
}

fn expect_blame(arguments: Str, option: Str) {
  result = run_command(arguments)
  expect result.exit_code == 2 and result.stdout.is_empty() and result.stderr.contains(option)
}

test "a wrong list of tables is refused" with scenarios {
  command = each("solve", "survey", "worksheet")
  with_tool(() => {
    for list in ["", ",", "2,", ",2", "2,,5", "x", "2-", "-2", "5-2", "2-3-4", "2.5"] {
      expect_blame("{command} 1-5 --tables={list}", "--tables")
    }

    for list in ["0", "101", "0-5", "2,99-101", "1-4294967295", "99999999999999999999"] {
      expect_blame("{command} 1-5 --tables {list}", "--tables")
    }
  })
}

test "tables are refused if no step could use them" with scenarios {
  command = each("solve", "survey", "worksheet")
  with_tool(() => {
    expect_complaint(
      "{command} 1-5 --tables 2 --ops add,subtract",
      2,
      "--tables needs multiplication or division to be permitted (see --ops)",
    )
    for operation in ["multiply", "divide"] {
      expect run_command("{command} 1-6 --tables 1-5 --ops add,{operation}").exit_code == 0
    }
  })
}

test "a worksheet teaches a table" with scenarios {
  with_tool(() => {
    expect_sheet(
      "worksheet 2 3 4 7 --tables 10,2-5,7,3 --teach-table 7 --targets 26-28 --count 2 --seed 1",
      [
        "1. Make 28 from [2] [3] [4] [7]   (easy, needs the 7 times table)",
        "2. Make 26 from [2] [3] [4] [7]   (medium, needs the 7 times table)",
      ],
      """
            Cards    Target  Grade   Needs  Answer
        1.  2 3 4 7      28  easy    ×      7 × 4 = 28
        2.  2 3 4 7      26  medium  ×      7 × 4 = 28, 28 - 2 = 26
        """,
      tables: "2, 3, 4, 5, 7, 10",
    )
  })
}

test "a worksheet teaches dividing by a table" with scenarios {
  with_tool(() => {
    expect_sheet(
      "worksheet 2 7 56 --hand 3 --tables 2,7 --teach divide --teach-table 7 --targets 7-10 --count 2 --seed 1",
      [
        "1. Make 8 from [2] [7] [56]   (easy, needs ÷ from the 7 times table)",
        "2. Make 10 from [2] [7] [56]   (medium, needs ÷ from the 7 times table)",
      ],
      """
            Cards   Target  Grade   Needs  Answer
        1.  2 7 56       8  easy    ÷      56 ÷ 7 = 8
        2.  2 7 56      10  medium  + ÷    56 ÷ 7 = 8, 8 + 2 = 10
        """,
      tables: "2, 7",
    )
  })
}

test "a survey counts the puzzles that need a table" with scenarios {
  with_tool(() => {
    expect_output(
      "survey 1-10 --tables 2-12 --teach-table 7 --top 3",
      """
        Hands of 4 cards: 210
        Hands with a puzzle needing the 7 times table: 197

        Cards      Puzzles  Easy  Medium   Hard
        2 5 7 9         25     2      10     13
        1 6 7 10        24     2      10     12
        2 3 7 9         24     1       6     17
        All hands    1,784   130     653  1,001
        """,
    )
    expect_output(
      "survey 2 3 4 7 14 21 28 42 --tables 2-5,7,10 --teach divide --teach-table 7 --top 3",
      """
        Hands of 4 cards: 70
        Hands with a puzzle needing division from the 7 times table: 63

        Cards       Puzzles  Easy  Medium  Hard
        7 14 21 42       31     3      16    12
        7 21 28 42       30     3      15    12
        7 14 21 28       26     3      13    10
        All hands       625    41     208   376
        """,
    )
  })
}

test "multiplying by a table is named as dividing is" with scenarios {
  lesson = "1-10 --tables 2-10 --teach multiply --teach-table 7"
  with_tool(() => {
    expect run_command("worksheet {lesson}").stdout.count(", needs × from the 7 times table)\n")
      == 10
    expect run_command("survey {lesson}").stdout
      .contains("\nHands with a puzzle needing multiplication from the 7 times table: ")
  })
}

test "a table above the limit can be taught, but has no puzzles" with scenarios {
  with_tool(() => {
    expect_complaint(
      "worksheet 1-10 --limit 20 --tables 2,21 --teach-table 21",
      1,
      "these cards have no puzzles of that kind",
    )
  })
}

test "a table that can't be taught is refused" with scenarios {
  lesson = "{each("survey", "worksheet")} 1-10 --teach-table"
  with_tool(() => {
    expect_complaint(
      "{lesson} 7 --tables 2,5,10",
      2,
      "--teach-table 7 isn't one of the listed tables (see --tables)",
    )
    expect_complaint("{lesson} 7", 2, "--teach-table needs a list of tables (see --tables)")
    expect_complaint(
      "{lesson} 7 --tables 7 --teach subtract",
      2,
      "--teach-table can't be used to teach subtraction (see --teach)",
    )
    for rest in ["7 --teach add", "7 --teach add --ops multiply", "0", "101", "2-3"] {
      expect_blame("{lesson} {rest} --tables 1-100", "--teach-table")
    }

    expect_blame("solve 4 7 --tables 7 --teach-table 7", "--teach-table")
  })
}

test "a table that's far out of range is told the range of tables" with scenarios {
  lesson = "{each("survey", "worksheet")} 1-10 --tables 2"
  with_tool(() => {
    for taught in [
      "--teach-table 258", "--teach-table=-1", "--teach-table 0", "--teach-table 101",
    ] {
      expect_complaint("{lesson} {taught}", 2, "--teach-table must be 1 to 100 (see --help)")
    }
  })
}

// Returns why an option's value is refused, if it is.
fn refusal(command: Str, option: Str, value: Int) -> Text? {
  _ = cli.parse<Options>("make-target", [command, "1", "{option}={value}"]) catch e { return "{e}" }

  none
}

// A range is only true if both its ends are taken, and the numbers beyond them aren't.
fn expect_true_range(message: Str, command: Str, option: Str) {
  ends = message.words().filter_map(word => word.trim_suffix(",").to_int())
  for at, end in ends {
    expect refusal(command, option, end) is none
    expect refusal(command, option, if at == 0 { end - 1 } else { end + 1 }) is not none
  }
}

test "a message that gives an option's range gives the true one" with scenarios {
  powers = List.filled_by(63, exponent => 1 << exponent)
  command = each("solve", "survey", "worksheet")
  with_tool(() => {
    for spelling in option_spellings(command) {
      (option, some(_)) = spelling.cut('=') else continue
      for value in powers + powers.map(power => -power) {
        message = refusal(command, option, value) else continue
        expect_true_range(message, command, option)
      }
    }
  })
}

test "solve writes each answer as one sentence" with scenarios {
  with_tool(() => {
    expect_output(
      "solve 2 3 20 --targets 13-26 --sentences",
      """
        Target  Grade   Needs  Answer
            13  medium  + ÷    20 ÷ 2 + 3 = 13
            14  medium  - ×    20 - 3 × 2 = 14
            15  medium  -      20 - (3 + 2) = 15
            17  easy    -      20 - 3 = 17
            18  easy    -      20 - 2 = 18
            19  medium  -      20 - 3 + 2 = 19
            20                 it's one of the cards
            21  medium  + -    20 + 3 - 2 = 21
            22  easy    +      20 + 2 = 22
            23  easy    +      20 + 3 = 23
            25  medium  +      20 + 3 + 2 = 25
            26  medium  + ×    20 + 3 × 2 = 26
        Can't be made: 16, 24
        """,
    )
    expect_output(
      "solve 2 3 20 --targets 4 --sentences",
      """
        Target  Grade   Needs  Answer
             4  medium  + ÷    20 ÷ (3 + 2) = 4
        """,
    )
    expect_output(
      "solve 2 3 7 --targets 35-42 --sentences",
      """
        Target  Grade   Needs  Answer
            35  medium  + ×    7 × (3 + 2) = 35
            42  medium  ×      7 × 3 × 2 = 42
        Can't be made: 36-41
        """,
    )
    expect_output(
      "solve 3 6 8 10 --targets 35 --sentences",
      """
        Target  Grade  Needs  Answer
            35  hard   - ×    8 × (10 - 6) + 3 = 35
        """,
    )
    expect_output(
      "solve 2 3 7 60 --targets 100 --sentences",
      """
        Target  Grade  Needs  Answer
           100  hard   - ×    (60 - (7 + 3)) × 2 = 100
        """,
    )
  })
}

test "a sentence keeps to the teacher's limit and tables" with scenarios {
  with_tool(() => {
    expect_output(
      "solve 2 10 11 --limit 20 --targets 19 --sentences",
      """
        Target  Grade   Needs  Answer
            19  medium  + -    11 + (10 - 2) = 19
        """,
    )
    expect_output(
      "solve 2 3 7 --tables 2-12 --targets 42 --sentences",
      """
        Target  Grade   Needs  Answer
            42  medium  ×      7 × (3 × 2) = 42
        """,
    )
  })
}

test "a worksheet writes each answer as one sentence" with scenarios {
  with_tool(() => {
    expect_sheet(
      "worksheet 2 3 6 9 --teach multiply --targets 54-56 --count 3 --seed 1 --sentences",
      [
        "1. Make 54 from [2] [3] [6] [9]   (easy, needs ×)",
        "2. Make 56 from [2] [3] [6] [9]   (medium, needs ×)",
        "3. Make 55 from [2] [3] [6] [9]   (hard, needs ×)",
      ],
      """
            Cards    Target  Grade   Needs  Answer
        1.  2 3 6 9      54  easy    ×      9 × 6 = 54
        2.  2 3 6 9      56  medium  + ×    9 × 6 + 2 = 56
        3.  2 3 6 9      55  hard    + - ×  9 × 6 + 3 - 2 = 55
        """,
    )
  })
}

test "a survey has no answers to write as sentences" with scenarios {
  with_tool(() => expect_blame("survey 1-10 --sentences", "--sentences"))
}

test "a reader that goes away ends the tool with 141" with scenarios {
  with_tool(() => {
    process = start_command("solve 3 4")
    process.close_output()
    expect process.wait_for_exit(1m) == 141
  })
}
