// Lays results out as plain text.
import unicode
import ./puzzle { Puzzle }
import ./range { Range }
import ./rules { Operation, Value }

pub fn solutions(puzzles: [Puzzle], targets: Range) -> Text {
  var rows: List<List<Text>> = [["Target", "Grade", "Needs", "Answer"]]
  for puzzle in puzzles {
    rows.push([
      "{puzzle.answer.target}",
      grade_name(puzzle),
      symbols(puzzle.needs),
      "{puzzle.answer}",
    ])
  }

  var text = if puzzles.is_empty() { "" } else { unicode.format_table(rows, [:right]) }
  gaps = targets.gaps(puzzles.map(puzzle => puzzle.answer.target))
  if not gaps.is_empty() {
    text.add("Can't be made: {gaps.map(gap => "{gap}").join(", ")}\n")
  }

  text
}

fn grade_name(puzzle: Puzzle) -> Text { puzzle.grade()?.name else "" }

fn symbols(operations: [Operation]) -> Text {
  operations.map(operation => operation.symbol).join(" ")
}
