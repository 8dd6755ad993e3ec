// What `survey` prints, on a simulated machine.
import server/scenarios
import ./main { expect_output, with_tool }

test "survey ranks the hands of a deck" with scenarios {
  with_tool(() => {
    expect_output(
      "survey 1-4 --hand 2 --teach multiply --top 4",
      """
        Hands of 2 cards: 6
        Hands with a puzzle needing multiplication: 3

        Cards      Puzzles  Easy  Medium  Hard
        2 3              1     1       0     0
        2 4              1     1       0     0
        3 4              1     1       0     0
        All hands        3     3       0     0
        """,
    )
  })
}

test "a survey counts a hand once if a repeated card deals it twice" with scenarios {
  with_tool(() => {
    expect_output(
      "survey 1-6 6 --hand 3 --teach subtract --top 4",
      """
        Hands of 3 cards: 25
        Hands with a puzzle needing subtraction: 23

        Cards      Puzzles  Easy  Medium  Hard
        1 4 5            6     1       5     0
        1 4 6            6     2       4     0
        1 5 6            6     1       5     0
        2 5 6            6     2       4     0
        All hands       83    20      63     0
        """,
    )
  })
}

test "a survey with no puzzles lists no hands, and succeeds" with scenarios {
  with_tool(() => {
    expect_output(
      "survey 2 3 5 --hand 2 --teach divide",
      """
        Hands of 2 cards: 3
        Hands with a puzzle needing division: 0

        Cards      Puzzles  Easy  Medium  Hard
        All hands        0     0       0     0
        """,
    )
  })
}

test "a survey counts the puzzles that need a table" with scenarios {
  with_tool(() => {
    expect_output(
      "survey 1-10 --tables 2-12 --teach-table 7 --top 3",
      """
        Hands of 4 cards: 210
        Hands with a puzzle needing the 7 times table: 197

        Cards      Puzzles  Easy  Medium   Hard
        2 5 7 9         25     2      10     13
        1 6 7 10        24     2      10     12
        2 3 7 9         24     1       6     17
        All hands    1,784   130     653  1,001
        """,
    )
    expect_output(
      "survey 2 3 4 7 14 21 28 42 --tables 2-5,7,10 --teach divide --teach-table 7 --top 3",
      """
        Hands of 4 cards: 70
        Hands with a puzzle needing division from the 7 times table: 63

        Cards       Puzzles  Easy  Medium  Hard
        7 14 21 42       31     3      16    12
        7 21 28 42       30     3      15    12
        7 14 21 28       26     3      13    10
        All hands       625    41     208   376
        """,
    )
  })
}
