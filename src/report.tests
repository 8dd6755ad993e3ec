import ./model { TablesLesson, WideLesson }
import ./range { Range }
import ./rules { Rules }
import ./samples
import ./setter { Setter }
import ./times_tables { TimesTable }

// Builds both pages whole, and leaves the columns to the library.
fn plain_worksheet(puzzles: [Puzzle], lesson: Lesson, seed: u32, as_sentences: Bool) -> Text {
  var text = instructions(lesson)
  var rows: List<List<Text>> = [["", "Cards", "Target", "Grade", "Needs", "Answer"]]
  width = "{puzzles.size}".size
  for at, puzzle in puzzles {
    cards = puzzle.answer.hand.map(card => "[{card}]").join(" ")
    taught = puzzle.needs.filter(operation => lesson.taught == :operation(operation))
    label = "{grade_name(puzzle)}{if taught.is_empty() { "" } else { ", needs " }}{symbols(taught)}"
    text.add("\n{"{at + 1}".pad_start(width)}. Make {puzzle.answer.target} from {cards}")
    text.add("   ({label})\n\n{" ".repeat(width + 2)}{"_".repeat(64)}\n")
    rows.push(["{at + 1}.", spaced(puzzle.answer.hand)] + answer_cells(puzzle, as_sentences))
  }

  text
    + "\u{c}\nAnswers (seed {seed})\n"
    + "Each uses as few cards as possible. Other answers may be right too.\n\n"
    + unicode.format_table(rows, [:right, :left, :right])
}

fn expect_plain_layout(puzzles: [Puzzle], lesson: Lesson) {
  for as_sentences in [false, true] {
    var written = List<u8>()
    worksheet(puzzles, lesson, 7, as_sentences, piece => written.extend(piece))
    expect written.utf8() == plain_worksheet(puzzles, lesson, 7, as_sentences)
  }
}

fn lesson_puzzles(lesson: Lesson) -> List<Puzzle> {
  var setter = Setter(lesson.rules)
  setter.puzzles(lesson.deck.first_items(4).list(), lesson.targets)
}

test "a worksheet is laid out as the plain version does it" (drawn: WideLesson) {
  puzzles = lesson_puzzles(drawn.lesson())
  if puzzles.size > 0 { expect_plain_layout(puzzles, drawn.lesson()) }  // A sheet is never empty.
}

test "a sheet of many pieces lines up its narrow and wide rows" {
  lesson = Lesson {
    deck: [1, 7, 40, 1_000_000],
    hand_size: 4,
    rules: samples.rules(2_000_000),
    targets: Range { low: 1, high: 2_000_000 },
    taught: :operation(:divide),
  }

  var setter = Setter(lesson.rules)
  kinds = lesson_puzzles(lesson) + setter.puzzles([2, 3], lesson.targets)
  count = each(1, piece_size, piece_count * piece_size + 1)
  expect_plain_layout(List.filled_by(count, at => kinds[at % kinds.size]), lesson)
}

// A child only keeps to what the page says that they may, must or mustn't do.
fn rules_told_by(page: Str) -> Rules {
  var told = samples.rules(4_294_967_295)
  for line in page.lines() {
    if line.strip_prefix("You may use: ") is some(listed) {
      told.operations = Operation.all.filter(operation => listed.words().has(operation.symbol))
    } else if line.strip_prefix("Only use these times tables (up to × 12): ") is some(listed) {
      known = listed.split(',').map(table => TimesTable(number_in(table)))
      told = samples.rules(told.limit, told.operations, tables: known)
    } else if line.strip_prefix("Every step has to give a whole number from 0 to ") is some(limit) {
      told.limit = number_in(limit)
    }
  }

  told
}

fn number_in(text: Str) -> Int {
  text.trim().trim_suffix(".").to_int() else panic("it's a number")
}

fn expect_page_to_tell_rules(lesson: Lesson) {
  page = instructions(lesson)
  expect page.contains("\nUse each card once at most. You don't have to use them all.\n")
  for puzzle in lesson_puzzles(lesson) { expect puzzle.answer.rules == rules_told_by(page) }
}

// Answers and labels are proved against their own rules, so these have to be the child's.
test "the question page tells every rule that its puzzles are judged by" (
  drawn: WideLesson,
  with_tables: TablesLesson,
) {
  expect_page_to_tell_rules(drawn.lesson())
  expect_page_to_tell_rules(with_tables.lesson())
}
