// The command line, and the checks that its parts agree with each other.
import cli
import ./cards { Cards }
import ./grade { Grade }
import ./hand_count
import ./lesson { Lesson }
import ./range { Range }
import ./rules { Operation, Rules, Value }
import ./survey { RowCount }
import ./times_tables { Facts, TimesTable, TimesTables, largest_table }
import ./topic { Topic }

// The owner set these two, so that a slip on the command line can't hang or crash the program.
const max_hand_size = 12
const max_survey_hands = 100_000_000

// Sets puzzles in which children combine number cards to make a target. Give cards as numbers or
// ranges, as in 1-10 25 50.
pub data Options {
  // the permitted ones, out of add,subtract,multiply,divide (default: all)
  operations: Operations?,
  limit: Limit = 100,  // the largest number that may appear anywhere
  targets: Range?,     // one target, or a range such as 20-50 (default: 1 to the limit)
  // only multiply and divide within these times tables, such as 2-5,10
  tables: TableList?,
  command: Command,
}

pub type Command =
  // print a simplest answer for each target of one hand
  | solve(cards: CardRanges, SolveOptions)
  // rank every hand from a deck by how many puzzles it has
  | survey(cards: CardRanges, SurveyOptions)
  // print puzzles from hands that are dealt from a deck, and then their answers
  | worksheet(cards: CardRanges, WorksheetOptions)

pub data SolveOptions {
  sentences: Bool,  // print each answer as one number sentence
}

pub data SurveyOptions {
  hand: HandSize = 4,         // how many cards are in a hand
  teach: Operation?,          // only count the puzzles that need this operation
  teach_table: TableNumber?,  // only count the puzzles that need this one of the --tables
  top: RowCount = 10,         // how many hands to list
}

pub SurveyOptions is cli.Cli { teach as "--teach", teach_table as "--teach-table N" }

pub data WorksheetOptions {
  hand: HandSize = 4,         // how many cards are in a hand
  teach: Operation?,          // only set puzzles that need this operation
  teach_table: TableNumber?,  // only set puzzles that need this one of the --tables
  grade: Grade?,              // only set puzzles of this grade
  count: PuzzleCount = 10,    // how many puzzles to set
  seed: u32?,                 // print an earlier sheet again, by the seed on its answer page
  keep_looking: Bool,         // never give up, however long it takes to find a puzzle
  sentences: Bool,            // print each answer as one number sentence
}

pub WorksheetOptions is cli.Cli {
  teach as "--teach", teach_table as "--teach-table N", grade as "--grade"
}

pub Options is cli.Cli {
  operations as "--ops LIST",
  limit as "--limit N",
  targets as "--targets RANGE",
  tables as "--tables LIST",
  command as "COMMAND"
}

pub type Limit = Int where 1 <= it < 1 << 32
pub type HandSize = Int where 2 <= it <= max_hand_size
pub type PuzzleCount = Int where it >= 1
pub type CardRanges = List<Range> where it.size > 0

// It's not a TimesTable, since `cli` would give a byte's range for a number that doesn't fit one.
pub type TableNumber = Int where 1 <= it <= largest_table

// A command line whose parts are each well formed, but don't fit together.
pub data Conflict { message: Text }

// `cli` gathers cards from anywhere on the line, so it takes the 5 of `--tables 2 5` for one. It
// doesn't say where it found them, so this goes back over the arguments that it has accepted.
pub fn check_cards_are_together(arguments: [Text]) {
  var command: Str? = none, has_cards = false, have_cards_ended = false, is_value_next = false
  for argument in arguments {
    if argument == "--" { continue }
    if argument.starts_with("--") {
      is_value_next = lacks_value(argument, command)
      have_cards_ended = has_cards
    } else if is_value_next {
      is_value_next = false
    } else if command is none {
      command = argument
    } else if have_cards_ended {
      fail Conflict {
        message: "give the cards together, with no option between them"
          + " (lists take commas, as in --tables 2,5,10)",
      }
    } else {
      has_cards = true
    }
  }
}

// Tries the option with nothing after it, so that its type decides whether it takes a value.
fn lacks_value(option: Str, command: Str?) -> Bool {
  words: List<Str> = if command is some(name) { [name, option] } else { [option] }
  _ = cli.parse<Options>("make-target", words) catch e { return e.reason is :missing_value }
  false
}

pub fn Options.rules(self) -> Rules {
  operations = if @operations is some(chosen) { chosen.permitted } else { Operation.all.list() }
  if @tables is not none and not operations.any(operation => operation.scales()) {
    fail Conflict {
      message: "--tables needs multiplication or division to be permitted (see --ops)",
    }
  }

  times_tables = @tables.map(list => Frozen.of(TimesTables { known: list.rising }))
  Rules { operations, limit: @limit, times_tables }
}

pub fn Options.target_range(self) -> Range {
  targets = @targets else Range { low: 1, high: @limit }
  @check_within_limit("target", targets)
  targets
}

pub fn Options.hand(self, ranges: [Range]) -> Cards {
  if ranges.sum(range => range.size()) > max_hand_size {
    fail Conflict { message: "a hand has at most {max_hand_size} cards" }
  }

  @cards(ranges)
}

fn Options.cards(self, ranges: [Range]) -> Cards {
  var numbers = List<Value>()
  for range in ranges {
    @check_within_limit("card", range)
    for n in range.low..=range.high { numbers.push(n) }
  }

  numbers.sorted()
}

pub fn Options.survey_lesson(self, ranges: [Range], choices: SurveyOptions) -> Lesson {
  if hand_count.exceeds(ranges, choices.hand, max_survey_hands) {
    fail Conflict {
      message: "a survey takes at most {max_survey_hands.with_commas()} different hands"
        + " (try fewer cards, or a smaller --hand)",
    }
  }

  @lesson(ranges, choices.hand, choices.teach, choices.teach_table)
}

pub fn Options.worksheet_lesson(self, ranges: [Range], choices: WorksheetOptions) -> Lesson {
  @lesson(ranges, choices.hand, choices.teach, choices.teach_table)
}

fn Options.lesson(
  self,
  ranges: [Range],
  hand_size: HandSize,
  operation: Operation?,
  table_number: TableNumber?,
) -> Lesson {
  deck = @cards(ranges)
  if hand_size > deck.size {
    fail Conflict {
      message: "a hand of {hand_size} takes more cards than the deck has (see --hand)",
    }
  }

  rules = @rules()
  taught = @topic(rules, operation, table_number.map(number => TimesTable(number)))
  Lesson { deck, hand_size, rules, targets: @target_range(), taught }
}

// An operation and a table together are one topic: those of the table's facts that use it.
fn Options.topic(self, rules: Rules, operation: Operation?, table: TimesTable?) -> Topic? {
  if table is some(taught) { @check_taught_table(taught, operation) }
  if operation is some(taught) and not rules.permits(taught) {
    fail Conflict { message: "{taught.noun} is being taught, but isn't permitted (see --ops)" }
  }

  if table is some(taught) { return :facts(Facts { table: taught, operation }) }
  :operation(try operation)
}

fn Options.check_taught_table(self, table: TimesTable, taught: Operation?) {
  listed = @tables
    else fail Conflict { message: "--teach-table needs a list of tables (see --tables)" }
  if not listed.rising.has(table) {
    fail Conflict { message: "--teach-table {table} isn't one of the listed tables (see --tables)" }
  }

  if taught is some(operation) and not operation.scales() {
    fail Conflict { message: "--teach-table can't be used to teach {operation.noun} (see --teach)" }
  }
}

fn Options.check_within_limit(self, what: Str, range: Range) {
  if range.high > @limit {
    fail Conflict {
      message: "the {what} {range.high} is above the limit of {@limit} (see --limit)",
    }
  }
}

pub data Operations { permitted: List<Operation> }

pub Operations is Shown {
  fn text(self) -> Text { @permitted.map(operation => "{operation.name}").join(",") }
}

pub Operations is FromText {
  misfit = "must be some of add, subtract, multiply and divide, with commas between"

  fn read(text: Str) -> Operations? {
    var named = List<Operation>()
    for name in text.split(',') { named.push(try Operation.from_name(name.trim())) }
    Operations { permitted: Operation.all.filter(operation => named.has(operation)) }
  }
}

// It has each table once.
pub data TableList { rising: List<TimesTable> }

pub TableList is Shown {
  fn text(self) -> Text { @rising.map(table => "{table}").join(",") }
}

pub TableList is FromText {
  misfit = "must be numbers or rising ranges from 1 to 100, with commas between"

  fn read(text: Str) -> TableList? {
    var named = List<TimesTable>()
    for part in text.split(',') {
      range = try Range.read(part.trim())
      for n in range.low..=range.high { named.push_unique(try TimesTable.of(n)) }
    }

    TableList { rising: named.sorted() }
  }
}
