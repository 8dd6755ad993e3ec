// Lays results out as plain text.
import unicode
import ./puzzle { Grade, Lesson, Puzzle }
import ./range { Range }
import ./rules { Operation, Value }
import ./survey { Survey, Tally }

pub fn solutions(puzzles: [Puzzle], targets: Range) -> Text {
  var rows: List<List<Text>> = [["Target", "Grade", "Needs", "Answer"]]
  for puzzle in puzzles {
    rows.push([
      "{puzzle.answer.target}",
      grade_name(puzzle),
      symbols(puzzle.needs),
      "{puzzle.answer}",
    ])
  }

  var text = if puzzles.is_empty() { "" } else { unicode.format_table(rows, [:right]) }
  gaps = targets.gaps(puzzles.map(puzzle => puzzle.answer.target))
  if not gaps.is_empty() {
    text.add("Can't be made: {gaps.map(gap => "{gap}").join(", ")}\n")
  }

  text
}

pub fn rankings(survey: Survey, lesson: Lesson) -> Text {
  needing = if lesson.taught is some(operation) { " needing {operation.noun}" } else { "" }
  var rows: List<List<Text>> = [["Cards", "Puzzles", "Easy", "Medium", "Hard"]]
  for rating in survey.best { rows.push(tally_row(spaced(rating.hand), rating.tally)) }
  rows.push(tally_row("All hands", survey.tally))

  "Hands of {lesson.hand_size} cards: {survey.hand_count.with_commas()}\n"
    + "Hands with a puzzle{needing}: {survey.useful_count.with_commas()}\n\n"
    + unicode.format_table(rows, [:left, :right, :right, :right, :right])
}

fn tally_row(title: Text, tally: Tally) -> List<Text> {
  var row: List<Text> = [title, tally.total().with_commas()]
  for grade in Grade.all { row.push(tally.count(grade).with_commas()) }
  row
}

fn spaced(cards: [Value]) -> Text { cards.map(card => "{card}").join(" ") }

fn grade_name(puzzle: Puzzle) -> Text { puzzle.grade()?.name else "" }

fn symbols(operations: [Operation]) -> Text {
  operations.map(operation => operation.symbol).join(" ")
}
