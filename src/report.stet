// Lays results out as plain text.
import unicode
import ./answer { Answer }
import ./grade { Grade }
import ./lesson { Lesson }
import ./puzzle { Puzzle }
import ./rules { Operation, Value }
import ./sentence { Sentence }
import ./setter { Solutions }
import ./survey { Survey, Tally }
import ./times_tables { largest_multiplier }
import ./topic { Topic }

// The columns of an answer page. `solve` has just one hand, so it leaves out the cards.
table Column | heading: Str {
  cards      | "Cards"
  target     | "Target"
  grade      | "Grade"
  needs      | "Needs"
  answer     | "Answer"
}

pub fn solutions(found: Solutions, as_sentences: Bool) -> Text {
  Solutions { puzzles, impossible } = found
  headings = [Column.target, :grade, :needs, :answer].map(column => "{column.heading}")
  rows = [headings] + puzzles.map(puzzle => answer_cells(puzzle, as_sentences))
  var text = if puzzles.is_empty() { "" } else { unicode.format_table(rows, [:right]) }
  if not impossible.is_empty() {
    text.add("Can't be made: {impossible.map(run => "{run}").join(", ")}\n")
  }

  text
}

pub fn rankings(survey: Survey, lesson: Lesson) -> Text {
  var needing = ""
  if lesson.taught is some(topic) {
    needing.add(" needing ")
    add_topic(edit needing, topic, operation => operation.noun)
  }

  var rows: List<List<Text>> = [["Cards", "Puzzles", "Easy", "Medium", "Hard"]]
  for rating in survey.best { rows.push(tally_row(spaced(rating.hand), rating.tally)) }
  rows.push(tally_row("All hands", survey.tally))

  "Hands of {lesson.hand_size} cards: {survey.hand_count.with_commas()}\n"
    + "Hands with a puzzle{needing}: {survey.useful_count.with_commas()}\n\n"
    + unicode.format_table(rows, [:left, :right, :right, :right, :right])
}

// Passes the question page and then the answer page to `write`, a piece at a time. The answers line
// up as `unicode.format_table` would have them, but that holds every cell at once and uses one
// core, which would be much of a long sheet's time and memory.
pub fn worksheet<E>(
  puzzles: [Puzzle],
  lesson: Lesson,
  seed: u32,
  as_sentences: Bool,
  write: fn([u8]) fails E,
) {
  require puzzles.size > 0

  widths = Widths.of(puzzles)
  write(instructions(lesson))
  write_page(puzzles, write, (edit text, number, puzzle) => {
    add_question(edit text, widths, number, puzzle, lesson.taught)
  })

  write(answer_page_top(widths, seed))
  write_page(puzzles, write, (edit text, number, puzzle) => {
    add_answer(edit text, widths, number, puzzle, as_sentences)
  })
}

// The cores lay out this many pieces at a time, each of this many puzzles.
const piece_count = 8
const piece_size = 256

// Writes the lines that `add` gives for each puzzle and its number.
inline fn write_page<E>(
  puzzles: [Puzzle],
  write: fn([u8]) fails E,
  add: pure fn(edit Text, Int, Puzzle),
) {
  var pieces = List<Text>.filled(piece_count, "")
  for first in 0..puzzles.size by piece_count * piece_size {
    for edit piece in pieces { piece.clear() }
    pieces.first_items((puzzles.size - first).ceil_div(piece_size))
      .parallel_each((at, edit piece) => {
        start = first + at * piece_size
        for offset, puzzle in puzzles[start..].first_items(piece_size) {
          add(edit piece, start + offset + 1, puzzle)
        }
      })

    for piece in pieces { write(piece) }
  }
}

// The widths of a sheet's columns, which are at least those of their headings.
data Widths {
  number: Int,
  cards: Int = Column.cards.heading.size,
  target: Int = Column.target.heading.size,
  grade: Int = Column.grade.heading.size,
  needs: Int = Column.needs.heading.size,
}

fn Widths.of(puzzles: [Puzzle]) -> Widths {
  var widths = Widths { number: digit_count(puzzles.size) }
  for puzzle in puzzles {
    widths.cards = max(widths.cards, cards_width(puzzle))
    widths.target = max(widths.target, digit_count(puzzle.answer.target))
    widths.grade = max(widths.grade, grade_name(puzzle).size)
    widths.needs = max(widths.needs, needs_width(puzzle))
  }

  widths
}

// This has to tell children every rule that the answers and labels are judged by.
fn instructions(lesson: Lesson) -> Text {
  tables_line = if lesson.rules.times_tables is some(tables) {
    listed = tables.known.map(table => "{table}").join(", ")
    "Only use these times tables (up to × {largest_multiplier}): {listed}\n"
  } else {
    ""
  }

  """
    Make the Target Number                    Name: ____________________

    Use each card once at most. You don't have to use them all.
    You may use: {symbols(lesson.rules.operations)}
    {tables_line}Every step has to give a whole number from 0 to {lesson.rules.limit}.

    """
}

// Children only see what's being taught, since the rest would give too much away.
fn add_question(edit text: Text, widths: Widths, number: Int, puzzle: Puzzle, taught: Topic?) {
  text.add("\n{spaces(widths.number - digit_count(number))}{number}. ")
  text.add("Make {puzzle.answer.target} from")
  for card in puzzle.answer.hand { text.add(" [{card}]") }
  text.add("   ({grade_name(puzzle)}")
  if taught is some(topic) and puzzle.has_label(topic) {
    text.add(", needs ")
    add_topic(edit text, topic, operation => operation.symbol)
  }

  text.add(")\n\n{spaces(widths.number + 2)}{writing_line}\n")
}

inline fn add_topic(edit text: Text, topic: Topic, name_of: pure fn(Operation) -> Str) {
  match topic {
    :operation(operation) => text.add(name_of(operation))
    :facts(facts) => {
      if facts.operation is some(operation) { text.add("{name_of(operation)} from ") }
      text.add("the {facts.table} times table")
    }
  }
}

const writing_line = "_".repeat(64)

fn answer_page_top(widths: Widths, seed: u32) -> Text {
  headings = [
    " ".repeat(widths.number + 1),
    Column.cards.heading.pad_end(widths.cards),
    Column.target.heading.pad_start(widths.target),
    Column.grade.heading.pad_end(widths.grade),
    Column.needs.heading.pad_end(widths.needs),
    "{Column.answer.heading}",
  ]

  "\u{c}\nAnswers (seed {seed})\n"
    + "Each uses as few cards as possible. Other answers may be right too.\n\n"
    + "{headings.join("  ")}\n"
}

fn add_answer(edit text: Text, widths: Widths, number: Int, puzzle: Puzzle, as_sentence: Bool) {
  text.add("{spaces(widths.number - digit_count(number))}{number}. ")
  for card in puzzle.answer.hand { text.add(" {card}") }
  target = puzzle.answer.target
  for _ in cards_width(puzzle)..widths.cards { text.push(' ') }
  text.add("{spaces(2 + widths.target - digit_count(target))}{target}  ")
  text.add("{grade_name(puzzle)}{spaces(widths.grade - grade_name(puzzle).size)} ")
  for operation in puzzle.needs { text.add(" {operation.symbol}") }
  text.add(spaces(widths.needs - needs_width(puzzle) + 2))
  add_working(edit text, puzzle.answer, as_sentence)
  text.push('\n')
}

// A target that's one of the cards has no sentence.
fn add_working(edit text: Text, answer: Answer, as_sentence: Bool) {
  if as_sentence and answer.steps.size > 0 {
    Sentence.of(answer).add_to(edit text)
  } else {
    answer.add_to(edit text)
  }
}

fn cards_width(puzzle: Puzzle) -> Int { puzzle.answer.hand.sum(card => digit_count(card) + 1) - 1 }

// With no symbols, this is -1, for the space that would have come before the first.
fn needs_width(puzzle: Puzzle) -> Int { 2 * puzzle.needs.size - 1 }

inline fn digit_count(n: Size) -> Int {
  if n < 10_000 { 1 + Int(n >= 10) + Int(n >= 100) + Int(n >= 1000) } else { u64(n).ilog10() + 1 }
}

// No column that's padded with this is as wide as the longest number.
inline fn spaces(count: Int) -> Str { "                        "[..count] }

pub fn shortage(available: Int) -> Text {
  found = if available == 0 {
    "no puzzles"
  } else {
    "only {available.with_noun("puzzle", "puzzles")}"
  }

  "these cards have {found} of that kind"
}

pub fn gave_up(found: Int, wanted: Int) -> Text {
  "gave up after finding {found} of the {wanted} puzzles; there may be more"
    + " (widen the lesson, or see --keep-looking)"
}

fn answer_cells(puzzle: Puzzle, as_sentence: Bool) -> List<Text> {
  var working = ""
  add_working(edit working, puzzle.answer, as_sentence)
  ["{puzzle.answer.target}", "{grade_name(puzzle)}", symbols(puzzle.needs), working]
}

fn tally_row(title: Text, tally: Tally) -> List<Text> {
  var row: List<Text> = [title, tally.total().with_commas()]
  for grade in Grade.all { row.push(tally.count(grade).with_commas()) }
  row
}

fn spaced(cards: [Value]) -> Text { cards.map(card => "{card}").join(" ") }

fn grade_name(puzzle: Puzzle) -> Str { puzzle.grade()?.name else "" }

fn symbols(operations: [Operation]) -> Text {
  operations.map(operation => operation.symbol).join(" ")
}
