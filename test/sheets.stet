// Has the built program print long worksheets, and marks each from its printed words alone, against
// the plain version. Unlike a checksum, this can't be renewed when the layout changes. Each is then
// printed again with --sentences, and marked against the first.
import exec
import parallel
import /src/rules { Operation, Rules, Value }
import /src/times_tables { TimesTable, TimesTables }
import ./plain
import ./plain_sentence

const television_deck = "1-10 1-10 25 50 75 100"

const orders: List<Order> = [
  Order { deck: "1-10 25 50", hand: 6, limit: 1000, count: 300 },
  Order { deck: television_deck, hand: 6, limit: 1000, count: 4000, taught: :divide },
  Order { deck: "1-12", hand: 5, limit: 144, count: 3000, taught: :subtract },
  Order { deck: "0-20", hand: 5, limit: 100, count: 2000, operations: [:add, :subtract] },
  Order { deck: "1-12 24 60", hand: 6, limit: 720, count: 500, operations: [:multiply, :divide] },
  Order { deck: "1-5 1-3 50 75", hand: 7, limit: 1023, count: 3000 },
  Order { deck: "1-3 1-3 1-2 100", hand: 8, limit: 800, count: 1500 },
  // These take the general tables.
  Order { deck: "1-10", hand: 4, limit: 1024, count: 100 },
  Order { deck: "1-2 1-2 1-2 1-2 3 50", hand: 9, limit: 400, count: 100 },
  Order { deck: "1-100", hand: 4, limit: 100, count: 200, taught: :multiply },
  // So do these, which keep to times tables.
  Order { deck: "1-10", hand: 4, limit: 100, count: 1000, taught: :multiply, tables: [2, 5, 10] },
  Order { deck: "0-20", hand: 5, limit: 150, count: 1000, tables: [2, 3, 4, 7], taught_table: 7 },
  Order {
    deck: "2-8 14 28 56 84 91",
    hand: 4,
    limit: 100,
    count: 1000,
    taught: :divide,
    tables: [2, 4, 7, 13],
    taught_table: 7,
  },
]

data Order {
  deck: Text,
  hand: Int,
  limit: Value,
  count: Int,
  operations: List<Operation> = Operation.all,
  taught: Operation? = none,
  tables: List<TimesTable>? = none,
  taught_table: TimesTable? = none,
}

fn Order.rules(self) -> Rules {
  times_tables = @tables.map(known => Frozen.of(TimesTables { known }))
  Rules { operations: @operations, limit: @limit, times_tables }
}

fn Order.table_list(self) -> Text? { @tables.map(known => known.map(n => "{n}").join(", ")) }

fn Order.command(self) -> Command {
  program = Env.get("PROGRAM") else panic("stet test --scripts names the built program")
  cards = exec.any_argument(@deck.words().list())
  names = exec.any_argument(@operations.map(operation => "{operation.name}").join(","))
  taught = exec.any_argument(@taught.map(operation => "{operation.name}"))
  tables = exec.any_argument(@table_list())
  taught_table = exec.any_argument(@taught_table.map(table => "{table}"))
  "{program} worksheet {cards} --hand {@hand} --limit {@limit} --ops={names} --teach={taught} --tables={tables} --teach-table={taught_table} --count {@count} --seed 1"
}

fn main() -> u8 {
  var exit_code: u8 = 0
  for order in orders {
    sheet = exec.output(order.command(), timeout: 1m)
    with_sentences =
      exec.output(exec.any_command(order.command().words() + ["--sentences"]), timeout: 1m)
    faults = faults_of_sheet(sheet, order) + faults_of_sentences(with_sentences, sheet, order)
    if faults.is_empty() { continue }

    Console.print("{order.command().words()[1..].join(" ")}")
    Console.print("has {faults.size.with_noun("fault", "faults")}:")
    for fault in faults.first_items(5) { Console.print("  {fault}") }
    exit_code = 1
  }

  exit_code
}

fn faults_of_sheet(sheet: Str, order: Order) -> List<Text> {
  (question_page, some(answer_page)) = sheet.cut('\u{c}') else return ["there's no answer page"]
  questions = numbered_lines(question_page)
  rows = numbered_lines(answer_page).filter_map(read_row)
  if questions.size != order.count or rows.size != order.count {
    return ["it has {questions.size} questions, and {rows.size} answers that can be read"]
  }

  var faults = List<Text>()
  if not states_rules(question_page, order) { faults.push("it doesn't state the teacher's rules") }
  for at, row in rows {
    if questions[at] != question_for(row, order) { faults.push("{row.line}: wrong question") }
  }

  if Set.of(rows.map(row => (copy row.hand, row.target))).size != rows.size {
    faults.push("a puzzle is set twice")
  }

  by_hand = rows.group_by(row => copy row.hand).values()
  faults + parallel.map(by_hand, of_hand => faults_of_hand(of_hand, order)).flatten()
}

// Only the Answer column may differ between the two sheets.
fn faults_of_sentences(sheet: Str, with_steps: Str, order: Order) -> List<Text> {
  (lines, step_lines) = (sheet.lines(), with_steps.lines())
  first = step_lines.size - order.count
  if lines.size != step_lines.size or lines[..first] != step_lines[..first] {
    return ["--sentences changes more than the answers"]
  }

  column = step_lines[first - 1].trim_suffix("Answer").size
  var faults = List<Text>()
  for at in first..lines.size {
    (start, sentence) = cut_at_column(lines[at], column)
    (step_start, steps) = cut_at_column(step_lines[at], column)
    row = read_row(step_lines[at]) else return ["{step_lines[at]}: it can't be read"]
    if start != step_start { faults.push("{lines[at]}: it's not the same puzzle") }
    if plain_sentence.fault(sentence, steps, row.hand, order.rules()) is some(fault) {
      faults.push("{lines[at]}: {fault}")
    }
  }

  faults
}

fn cut_at_column(line: Str, column: Int) -> (Str, Str) {
  at = line.char_list().first_items(column).sum(char => char.utf8_size())
  (line[..at], line[at..])
}

// The labels and the shortest answers are only true under the rules that the children are given.
fn states_rules(page: Str, order: Order) -> Bool {
  lines = page.lines()
  permitted = lines
    .filter_map(line => line.strip_prefix("You may use: "))
    .flat_map(symbols => symbols.words().filter_map(read_symbol))
  tables = lines.filter_map(line => line.strip_prefix("Only use these times tables (up to × 12): "))
  permitted == order.operations
    and tables.join("\n") == (order.table_list() else "")
    and lines.has("Every step has to give a whole number from 0 to {order.limit}.")
}

// Returns the lines that begin with a number and a full stop, with single spaces.
fn numbered_lines(page: Str) -> List<Text> {
  page.lines()
    .filter(line => line.contains(".") and line.cut('.').0.trim().to_int() is not none)
    .map(line => line.words().list().join(" "))
}

// A line of the answer page.
data Row {
  line: Text,
  number: Text,
  hand: List<Value>,
  target: Int,
  grade: Text,
  needs: List<Operation>,
  steps: List<Step>,
}

data Step { left: Int, operation: Operation, right: Int, outcome: Int }

fn read_row(line: Text) -> Row? {
  words = line.words().list()
  grade_at = try words.find_where(word => word is "easy" | "medium" | "hard")
  steps_at = try words.find("=") - 3
  var hand = List<Value>(), needs = List<Operation>(), steps = List<Step>()
  for word in words[1..grade_at - 1] { hand.push(try Value.of(try word.to_int())) }
  for word in words[grade_at + 1..steps_at] { needs.push(try read_symbol(word)) }
  for step in words[steps_at..].chunks(5) {
    [left, symbol, right, "=", outcome] = step else return none
    steps.push(Step {
      left: try left.to_int(),
      operation: try read_symbol(symbol),
      right: try right.to_int(),
      outcome: try outcome.trim_suffix(",").to_int(),
    })
  }

  target = try words[grade_at - 1].to_int()
  Row { line, number: words[0], hand, target, grade: words[grade_at], needs, steps }
}

table read_symbol(symbol: Str) -> Operation? {
  "+"  => :add
  "-"  => :subtract
  "×"  => :multiply
  "÷"  => :divide
  else => none
}

fn question_for(row: Row, order: Order) -> Text {
  cards = row.hand.map(card => "[{card}]").join(" ")
  label = match (order.taught, order.taught_table) {
    (none, none) => ""
    (some(operation), none) => ", needs {operation.symbol}"
    (none, some(table)) => ", needs the {table} times table"
    (some(operation), some(table)) => ", needs {operation.symbol} from the {table} times table"
  }

  "{row.number} Make {row.target} from {cards} ({row.grade}{label})"
}

// The rows all have the same hand.
fn faults_of_hand(rows: [Row], order: Order) -> List<Text> {
  (hand, rules) = (rows[0].hand, order.rules())
  fewest = plain.fewest_cards(hand, rules)
  otherwise = Operation.all.map(banned => plain.totals_without(banned, hand, rules))
  without_table = order.taught_table.map(table => {
    plain.fewest_cards(hand, rules, plain.Label { table, operation: order.taught })
  })

  var faults = List<Text>()
  for row in rows {
    needs = Operation.all.filter(banned => not otherwise[Int(banned)].has(row.target))
    checks = [
      (hand.size == order.hand, "wrong size of hand"),
      (plays_out(row, rules), "the answer breaks the rules"),
      (row.steps.size + 1 == fewest.get(row.target), "not the fewest cards"),
      (row.grade == ["easy", "medium", "hard"][min(row.steps.size, 3) - 1], "wrong grade"),
      (row.needs == needs, "it needs {needs}"),
      (order.taught is not some(taught) or needs.has(taught), "doesn't need what's taught"),
      (without_table is not some(made) or not made.has(row.target), "doesn't need the table"),
    ]

    for (is_right, fault) in checks {
      if not is_right { faults.push("{row.line}: {fault}") }
    }
  }

  faults
}

fn plays_out(row: Row, rules: Rules) -> Bool {
  var numbers = row.hand.map(card => Int(card))
  for Step { left, operation, right, outcome } in row.steps {
    if not rules.operations.has(operation) { return false }
    if plain.outcome(left, operation, right, rules) != outcome { return false }
    numbers.remove(numbers.find(left) else return false)
    numbers.remove(numbers.find(right) else return false)
    numbers.push(outcome)
  }

  numbers.last() == row.target
}
