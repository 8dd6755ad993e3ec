// Which command lines are taken, and how the rest are refused, on a simulated machine.
import cli
import server/scenarios { CommandResult, run_command }
import ./main { expect_complaint, expect_output, with_tool }
import ./options { Options }

fn expect_blame(arguments: Str, option: Str) {
  result = run_command(arguments)
  expect result.exit_code == 2 and result.stdout.is_empty() and result.stderr.contains(option)
}

test "a wrong command line is refused" with scenarios {
  with_tool(() => {
    expect_complaint("solve 3 101", 2, "the card 101 is above the limit of 100 (see --limit)")
    expect_complaint(
      "solve 3 --limit 20 --targets 1-21",
      2,
      "the target 21 is above the limit of 20 (see --limit)",
    )
    for arguments in ["", "solve", "solve -3", "solve 3 --ops add,", "solve 0 --limit 0"] {
      result = run_command(arguments)
      expect result.exit_code == 2 and result.stdout.is_empty()
    }
  })
}

test "a lesson that contradicts itself is refused" with scenarios {
  with_tool(() => {
    expect_complaint("survey 1-3", 2, "a hand of 4 takes more cards than the deck has (see --hand)")
    expect_complaint(
      "survey 1-9 --ops add --teach divide",
      2,
      "division is being taught, but isn't permitted (see --ops)",
    )
  })
}

test "a survey has no answers to write as sentences" with scenarios {
  with_tool(() => expect_blame("survey 1-10 --sentences", "--sentences"))
}

test "a deck that's given for a hand is refused" with scenarios {
  with_tool(() => {
    for arguments in ["solve 1-12 1", "solve 1-20 --targets 3"] {
      expect_complaint(arguments, 2, "a hand has at most 12 cards")
    }

    expect run_command("solve 1-12 --ops add --targets 79-80")
      == CommandResult { exit_code: 1, stdout: "Can't be made: 79-80\n" }
  })
}

const too_many_hands =
  "a survey takes at most 100,000,000 different hands (try fewer cards, or a smaller --hand)"

test "a survey of far too many hands is refused" with scenarios {
  arguments = each("survey 1-100 --hand 6", "survey 1-100 --hand 7", "survey 1-1000 --limit 1000")
  with_tool(() => expect_complaint(arguments, 2, too_many_hands))
}

test "a wrong list of tables is refused" with scenarios {
  command = each("solve", "survey", "worksheet")
  with_tool(() => {
    for list in ["", ",", "2,", ",2", "2,,5", "x", "2-", "-2", "5-2", "2-3-4", "2.5"] {
      expect_blame("{command} 1-5 --tables={list}", "--tables")
    }

    for list in ["0", "101", "0-5", "2,99-101", "1-4294967295", "99999999999999999999"] {
      expect_blame("{command} 1-5 --tables {list}", "--tables")
    }
  })
}

test "tables are refused if no step could use them" with scenarios {
  command = each("solve", "survey", "worksheet")
  with_tool(() => {
    expect_complaint(
      "{command} 1-5 --tables 2 --ops add,subtract",
      2,
      "--tables needs multiplication or division to be permitted (see --ops)",
    )
    for operation in ["multiply", "divide"] {
      expect run_command("{command} 1-6 --tables 1-5 --ops add,{operation}").exit_code == 0
    }
  })
}

test "a table that can't be taught is refused" with scenarios {
  lesson = "{each("survey", "worksheet")} 1-10 --teach-table"
  with_tool(() => {
    expect_complaint(
      "{lesson} 7 --tables 2,5,10",
      2,
      "--teach-table 7 isn't one of the listed tables (see --tables)",
    )
    expect_complaint("{lesson} 7", 2, "--teach-table needs a list of tables (see --tables)")
    expect_complaint(
      "{lesson} 7 --tables 7 --teach subtract",
      2,
      "--teach-table can't be used to teach subtraction (see --teach)",
    )
    for rest in ["7 --teach add", "7 --teach add --ops multiply", "0", "101", "2-3"] {
      expect_blame("{lesson} {rest} --tables 1-100", "--teach-table")
    }

    expect_blame("solve 4 7 --tables 7 --teach-table 7", "--teach-table")
  })
}

const cards_apart = "give the cards together, with no option between them"
  + " (lists take commas, as in --tables 2,5,10)"

test "a list with spaces doesn't add to the cards" with scenarios {
  arguments = each(
    "worksheet 1-10 --tables 2 5 10 --count 30 --seed 1",
    "solve 2 3 --targets 5 6",
    "survey 1-5 --hand=3 6-10",
    "--limit 50 solve 2 --sentences 3",
  )

  with_tool(() => expect_complaint(arguments, 2, cards_apart))
}

test "options may come on both sides of the cards" with scenarios {
  with_tool(() => {
    expect_output(
      "--limit 50 solve --ops add,multiply 2 3-4 --targets 10-14",
      """
        Target  Grade   Needs  Answer
            10  medium  + ×    3 × 2 = 6, 6 + 4 = 10
            11  medium  + ×    4 × 2 = 8, 8 + 3 = 11
            12  easy    ×      4 × 3 = 12
            14  medium  + ×    4 + 3 = 7, 7 × 2 = 14
        Can't be made: 13
        """,
    )
  })
}

test "the last of a repeated option counts, and -- may come between cards" with scenarios {
  with_tool(() => {
    expect_output(
      "solve --ops add --ops subtract --targets 1-7 9 -- 4 1",
      """
        Target  Grade   Needs  Answer
             1                 it's one of the cards
             3  easy    -      4 - 1 = 3
             4                 it's one of the cards
             5  easy    -      9 - 4 = 5
             6  medium  -      4 - 1 = 3, 9 - 3 = 6
        Can't be made: 2, 7
        """,
    )
  })
}

// Reads the options from the command's help, so that a new one is tried too.
fn option_spellings(command: Str) -> List<Text> {
  help = run_command("{command} --help").stdout
  help.lines().filter(line => line.starts_with("  --")).flat_map(line => {
    (name, placeholder) = line.trim().cut_text("  ").0.cut(' ')
    var spellings: List<Text> = [name]
    if placeholder is not none {
      spellings = ["{name} {sample_value(name)}", "{name}={sample_value(name)}"]
    }

    spellings
  })
}

// Most of them could pass for cards.
table sample_value(option: Str) -> Str {
  "--ops"     => "add,multiply"
  "--teach"   => "multiply"
  "--grade"   => "easy"
  "--limit"   => "50"
  "--targets" => "6-20"
  else        => "3"
}

test "any option may come before or after the cards, and none between them" with scenarios {
  command = each("solve", "survey", "worksheet")
  settings = if command == "worksheet" { "--count 2 --seed 1 --tables 3" } else { "--tables 3" }
  with_tool(() => {
    spellings = option_spellings(command)
    expect spellings.has("--limit 50")
    for option in spellings {
      start = "{command} {settings}"
      expected = run_command("{start} 3 4-6 3 {option}")
      expect expected.exit_code == 0
      expect run_command("{start} {option} 3 4-6 3") == expected
      expect run_command("{start} {option} 3 -- 4-6 3") == expected
      expect_complaint("{start} 3 {option} 4-6 3", 2, cards_apart)
      expect_complaint("{start} 3 4-6 {option} -- 3", 2, cards_apart)
      expect_complaint("{start} {option} 3 {option} 4-6 3 {option}", 2, cards_apart)
    }
  })
}

test "a table that's far out of range is told the range of tables" with scenarios {
  lesson = "{each("survey", "worksheet")} 1-10 --tables 2"
  with_tool(() => {
    for taught in [
      "--teach-table 258", "--teach-table=-1", "--teach-table 0", "--teach-table 101",
    ] {
      expect_complaint("{lesson} {taught}", 2, "--teach-table must be 1 to 100 (see --help)")
    }
  })
}

// Returns why an option's value is refused, if it is.
fn refusal(command: Str, option: Str, value: Int) -> Text? {
  _ = cli.parse<Options>("make-target", [command, "1", "{option}={value}"]) catch e { return "{e}" }

  none
}

// A range is only true if both its ends are taken, and the numbers beyond them aren't.
fn expect_true_range(message: Str, command: Str, option: Str) {
  ends = message.words().filter_map(word => word.trim_suffix(",").to_int())
  for at, end in ends {
    expect refusal(command, option, end) is none
    expect refusal(command, option, if at == 0 { end - 1 } else { end + 1 }) is not none
  }
}

test "a message that gives an option's range gives the true one" with scenarios {
  powers = List.filled_by(63, exponent => 1 << exponent)
  command = each("solve", "survey", "worksheet")
  with_tool(() => {
    for spelling in option_spellings(command) {
      (option, some(_)) = spelling.cut('=') else continue
      for value in powers + powers.map(power => -power) {
        message = refusal(command, option, value) else continue
        expect_true_range(message, command, option)
      }
    }
  })
}
