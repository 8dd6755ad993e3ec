// Lays results out as plain text.
import unicode
import ./puzzle { Grade, Lesson, Puzzle }
import ./range { Range }
import ./rules { Operation, Value }
import ./survey { Survey, Tally }

pub const page_break = "\u{c}\n"

pub fn solutions(puzzles: [Puzzle], targets: Range) -> Text {
  rows = [answer_headings] + puzzles.map(answer_cells)
  var text = if puzzles.is_empty() { "" } else { unicode.format_table(rows, [:right]) }
  gaps = targets.gaps(puzzles.map(puzzle => puzzle.answer.target))
  if not gaps.is_empty() {
    text.add("Can't be made: {gaps.map(gap => "{gap}").join(", ")}\n")
  }

  text
}

pub fn rankings(survey: Survey, lesson: Lesson) -> Text {
  needing = if lesson.taught is some(operation) { " needing {operation.noun}" } else { "" }
  var rows: List<List<Text>> = [["Cards", "Puzzles", "Easy", "Medium", "Hard"]]
  for rating in survey.best { rows.push(tally_row(spaced(rating.hand), rating.tally)) }
  rows.push(tally_row("All hands", survey.tally))

  "Hands of {lesson.hand_size} cards: {survey.hand_count.with_commas()}\n"
    + "Hands with a puzzle{needing}: {survey.useful_count.with_commas()}\n\n"
    + unicode.format_table(rows, [:left, :right, :right, :right, :right])
}

pub fn questions(puzzles: [Puzzle], lesson: Lesson) -> Text {
  var text = """
    Make the Target Number                    Name: ____________________

    Use each card once at most. You don't have to use them all.
    You may use: {symbols(lesson.rules.operations)}
    Every step has to give a whole number from 0 to {lesson.rules.limit}.

    """
  number_width = "{puzzles.size}".size
  for at, puzzle in puzzles {
    number = "{at + 1}".pad_start(number_width)
    cards = puzzle.answer.hand.map(card => "[{card}]").join(" ")
    label = question_label(puzzle, lesson.taught)
    text.add("\n{number}. Make {puzzle.answer.target} from {cards}   ({label})\n\n")
    text.add("{" ".repeat(number_width + 2)}{"_".repeat(64)}\n")
  }

  text
}

pub fn answers(puzzles: [Puzzle], seed: u32) -> Text {
  var rows: List<List<Text>> = [["", "Cards"] + answer_headings]
  for at, puzzle in puzzles {
    rows.push(["{at + 1}.", spaced(puzzle.answer.hand)] + answer_cells(puzzle))
  }

  "Answers (seed {seed})\n"
    + "Each uses as few cards as possible. Other answers may be right too.\n\n"
    + unicode.format_table(rows, [:right, :left, :right])
}

pub fn shortage(available: Int) -> Text {
  found = if available == 0 {
    "no puzzles"
  } else {
    "only {available.with_noun("puzzle", "puzzles")}"
  }

  "these cards have {found} of that kind"
}

// Children only see the operation being taught, since the rest would give too much away.
fn question_label(puzzle: Puzzle, taught: Operation?) -> Text {
  if taught is some(operation) and puzzle.needs.has(operation) {
    return "{grade_name(puzzle)}, needs {operation.symbol}"
  }

  grade_name(puzzle)
}

const answer_headings: List<Text> = ["Target", "Grade", "Needs", "Answer"]

fn answer_cells(puzzle: Puzzle) -> List<Text> {
  ["{puzzle.answer.target}", grade_name(puzzle), symbols(puzzle.needs), "{puzzle.answer}"]
}

fn tally_row(title: Text, tally: Tally) -> List<Text> {
  var row: List<Text> = [title, tally.total().with_commas()]
  for grade in Grade.all { row.push(tally.count(grade).with_commas()) }
  row
}

fn spaced(cards: [Value]) -> Text { cards.map(card => "{card}").join(" ") }

fn grade_name(puzzle: Puzzle) -> Text { puzzle.grade()?.name else "" }

fn symbols(operations: [Operation]) -> Text {
  operations.map(operation => operation.symbol).join(" ")
}
