// What `solve` prints, on a simulated machine.
import server/scenarios { CommandResult, run_command }
import ./main { expect_output, with_tool }

test "solve lists each target" with scenarios {
  with_tool(() => {
    expect_output(
      "solve 5 3-4 --targets 5-16",
      """
        Target  Grade   Needs  Answer
             5                 it's one of the cards
             6  medium  + -    4 - 3 = 1, 5 + 1 = 6
             7  easy           4 + 3 = 7
             8  easy           5 + 3 = 8
             9  easy    +      5 + 4 = 9
            11  medium  - ×    5 × 3 = 15, 15 - 4 = 11
            12  easy           4 × 3 = 12
            15  easy    ×      5 × 3 = 15
        Can't be made: 10, 13-14, 16
        """,
    )
  })
}

test "solve takes zero as a card and as a target" with scenarios {
  with_tool(() => {
    expect_output(
      "solve 0 4 4 --targets 0-8",
      """
        Target  Grade  Needs  Answer
             0                it's one of the cards
             1  easy   ÷      4 ÷ 4 = 1
             4                it's one of the cards
             8  easy   +      4 + 4 = 8
        Can't be made: 2-3, 5-7
        """,
    )
  })
}

test "solve keeps to the teacher's operations and limit" with scenarios {
  with_tool(() => {
    expect_output(
      "solve 3 4 5 --targets 12 --ops subtract,add",
      """
        Target  Grade   Needs  Answer
            12  medium  +      4 + 3 = 7, 7 + 5 = 12
        """,
    )
    expect run_command("solve 3 4 5 --targets 11 --limit 14")
      == CommandResult { exit_code: 1, stdout: "Can't be made: 11\n" }
  })
}

test "solve keeps to the times tables" with scenarios {
  with_tool(() => {
    expect_output(
      "solve 2 5 12 13 --tables 2,5,10 --targets 60-65",
      """
        Target  Grade   Needs  Answer
            60  easy    ×      12 × 5 = 60
            62  medium  + ×    12 × 5 = 60, 60 + 2 = 62
            63  hard    + - ×  12 - 2 = 10, 10 × 5 = 50, 50 + 13 = 63
        Can't be made: 61, 64-65
        """,
    )
    expect_output(
      "solve 5 7 35 65 --tables 10,5,2,5 --targets 1-13",
      """
        Target  Grade   Needs  Answer
             1  medium  ÷      35 ÷ 7 = 5, 5 ÷ 5 = 1
             2  easy    -      7 - 5 = 2
             5                 it's one of the cards
             6  medium  - ÷    65 - 35 = 30, 30 ÷ 5 = 6
             7                 it's one of the cards
            10  medium  + ÷    35 ÷ 7 = 5, 5 + 5 = 10
            12  easy           7 + 5 = 12
            13  hard    + - ÷  65 - 35 = 30, 30 ÷ 5 = 6, 7 + 6 = 13
        Can't be made: 3-4, 8-9, 11
        """,
    )
  })
}

test "solve writes each answer as one sentence" with scenarios {
  with_tool(() => {
    expect_output(
      "solve 2 3 20 --targets 13-26 --sentences",
      """
        Target  Grade   Needs  Answer
            13  medium  + ÷    20 ÷ 2 + 3 = 13
            14  medium  - ×    20 - 3 × 2 = 14
            15  medium  -      20 - (3 + 2) = 15
            17  easy    -      20 - 3 = 17
            18  easy    -      20 - 2 = 18
            19  medium  -      20 - 3 + 2 = 19
            20                 it's one of the cards
            21  medium  + -    20 + 3 - 2 = 21
            22  easy    +      20 + 2 = 22
            23  easy    +      20 + 3 = 23
            25  medium  +      20 + 3 + 2 = 25
            26  medium  + ×    20 + 3 × 2 = 26
        Can't be made: 16, 24
        """,
    )
    expect_output(
      "solve 2 3 20 --targets 4 --sentences",
      """
        Target  Grade   Needs  Answer
             4  medium  + ÷    20 ÷ (3 + 2) = 4
        """,
    )
    expect_output(
      "solve 2 3 7 --targets 35-42 --sentences",
      """
        Target  Grade   Needs  Answer
            35  medium  + ×    7 × (3 + 2) = 35
            42  medium  ×      7 × 3 × 2 = 42
        Can't be made: 36-41
        """,
    )
    expect_output(
      "solve 3 6 8 10 --targets 35 --sentences",
      """
        Target  Grade  Needs  Answer
            35  hard   - ×    8 × (10 - 6) + 3 = 35
        """,
    )
    expect_output(
      "solve 2 3 7 60 --targets 100 --sentences",
      """
        Target  Grade  Needs  Answer
           100  hard   - ×    (60 - (7 + 3)) × 2 = 100
        """,
    )
  })
}

test "a sentence keeps to the teacher's limit and tables" with scenarios {
  with_tool(() => {
    expect_output(
      "solve 2 10 11 --limit 20 --targets 19 --sentences",
      """
        Target  Grade   Needs  Answer
            19  medium  + -    11 + (10 - 2) = 19
        """,
    )
    expect_output(
      "solve 2 3 7 --tables 2-12 --targets 42 --sentences",
      """
        Target  Grade   Needs  Answer
            42  medium  ×      7 × (3 × 2) = 42
        """,
    )
  })
}

test "--sentences doesn't take the card after it for a value" with scenarios {
  with_tool(() => {
    expect_output(
      "solve --sentences 2 10 11 --limit 20 --targets 19",
      """
        Target  Grade   Needs  Answer
            19  medium  + -    11 + (10 - 2) = 19
        """,
    )
  })
}
