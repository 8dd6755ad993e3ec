// make-target COMMAND CARDS...
//
// Exits with 1 if the cards can't make what was asked for or a worksheet gives up, with 2 for a
// wrong command line, and with 3 if the output couldn't be written.
import cli
import io
import system
import ./options {
  Conflict, Options, SolveOptions, SurveyOptions, WorksheetOptions, check_cards_are_together,
}
import ./range { Range }
import ./report
import ./setter { Solutions }
import ./survey { Survey }
import ./work
import ./worksheet { GaveUp, Request, TooFewPuzzles }

fn main() -> u8 {
  options = cli.read<Options>("make-target") catch e { return cli.report(e) }
  run(options) catch e {
    match e {
      TooFewPuzzles(too_few) => complain(1, report.shortage(too_few.available))
      Conflict(conflict) => complain(2, conflict.message)
      io.Error(error) => complain(3, "the output is incomplete: {error.text()}")
    }
  }
}

fn run(options: Options) -> u8 {
  check_cards_are_together(Env.args().map(argument => "{argument}"))
  match options.command {
    :solve(cards, choices) => solve(options, cards, choices)
    :survey(cards, choices) => survey_deck(options, cards, choices)
    :worksheet(cards, choices) => set_worksheet(options, cards, choices)
  }
}

fn solve(options: Options, cards: [Range], choices: SolveOptions) -> u8 {
  found = Solutions.of(options.hand(cards), options.target_range(), options.rules())
  print(report.solutions(found, choices.sentences))
  if found.puzzles.is_empty() { 1 } else { 0 }
}

fn survey_deck(options: Options, cards: [Range], choices: SurveyOptions) -> u8 {
  lesson = options.survey_lesson(cards, choices)
  print(report.rankings(Survey.of(lesson, choices.top), lesson))
  0
}

fn set_worksheet(options: Options, cards: [Range], choices: WorksheetOptions) -> u8 {
  lesson = options.worksheet_lesson(cards, choices)
  seed = choices.seed else u32(Random.below(1_000_000))  // It's short enough to type back in.
  budget = if choices.keep_looking { none } else { some(work.budget) }
  request = Request { count: choices.count, seed, grade: choices.grade, budget }
  puzzles = worksheet.choose(lesson, request) catch GaveUp(gave_up) {
    return complain(1, report.gave_up(gave_up.found, choices.count))
  }

  io.with_stdout(add => report.worksheet(puzzles, lesson, seed, choices.sentences, add))
  0
}

fn print(text: Str) { io.with_stdout(add => add(text)) }

fn complain(exit_code: u8, message: Str) -> u8 {
  io.report(exit_code, "make-target: {system.unquoted_line(message)}")
}
