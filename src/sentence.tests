import /test/plain_sentence
import ./lesson { Lesson }
import ./model { TablesLesson, WideLesson }
import ./rules { Rules }
import ./samples
import ./setter { Solutions }
import ./times_tables { TimesTable }

fn symbols_in(text: Str) -> List<Symbol> {
  text.replace("(", "( ").replace(")", " )").words().map(word => {
    if word == "(" { return :open(0) }
    if word == ")" { return :close(0) }
    if Operation.all.first_where(each => each.symbol == word) is some(sign) { return :sign(sign) }
    :number(Value(word.to_int() else panic("it's not a symbol")))
  })
}

fn working(text: Str) -> Text? {
  (try steps_of(symbols_in(text))).map(step => "{step}").join(", ")
}

test working {
  "20 - 3 - 2"              => "20 - 3 = 17, 17 - 2 = 15"
  "20 - 3 + 2"              => "20 - 3 = 17, 17 + 2 = 19"
  "24 ÷ 4 × 2"              => "24 ÷ 4 = 6, 6 × 2 = 12"
  "20 - 3 × 2"              => "3 × 2 = 6, 20 - 6 = 14"
  "20 ÷ 2 + 3 × 4"          => "20 ÷ 2 = 10, 3 × 4 = 12, 10 + 12 = 22"
  "(60 - (7 + 3)) × 2"      => "7 + 3 = 10, 60 - 10 = 50, 50 × 2 = 100"
  "(3 + 2) × (7 - 4)"       => "3 + 2 = 5, 7 - 4 = 3, 5 × 3 = 15"
  "2 - 3 + 4"               => none
  "3 ÷ 2 × 4"               => none
  "3 ÷ (2 - 2)"             => none
  "4294967295 + 1 - 2"      => none
  "4294967295 × 4294967295" => none
}

// The steps are written as they're printed, and the hand has a card for each number in them.
fn sentence_for(printed: Str, limit: Value = 100, tables: List<TimesTable>? = none) -> Text {
  steps = printed.split(',').list().flat_map(step => {
    steps_of(symbols_in(step.cut('=').0)) else panic("it's not a step")
  })

  rules = samples.rules(limit, tables: tables)
  hand = steps.flat_map(step => [step.left, step.right])
  answer =
    Answer.check(hand, steps[steps.size - 1].outcome, rules, steps) else panic("it's not an answer")
  var text = ""
  Sentence.of(answer).add_to(edit text)
  text
}

test "brackets are only kept if the total needs them" {
  for (steps, sentence) in [
    ("20 - 3 = 17", "20 - 3 = 17"),
    ("3 × 2 = 6, 20 - 6 = 14", "20 - 3 × 2 = 14"),
    ("3 + 2 = 5, 20 - 5 = 15", "20 - (3 + 2) = 15"),
    ("3 - 2 = 1, 20 + 1 = 21", "20 + 3 - 2 = 21"),
    ("3 × 2 = 6, 7 × 6 = 42", "7 × 3 × 2 = 42"),
    ("3 - 2 = 1, 20 - 1 = 19", "20 - (3 - 2) = 19"),
    ("6 ÷ 2 = 3, 7 × 3 = 21", "7 × 6 ÷ 2 = 21"),
    ("6 ÷ 2 = 3, 24 ÷ 3 = 8", "24 ÷ (6 ÷ 2) = 8"),
    ("3 × 2 = 6, 24 ÷ 6 = 4", "24 ÷ (3 × 2) = 4"),
    ("7 + 3 = 10, 60 - 10 = 50, 50 × 2 = 100", "(60 - (7 + 3)) × 2 = 100"),
    ("4 + 2 = 6, 6 ÷ 2 = 3, 28 - 3 = 25", "28 - 4 + 2 ÷ 2 = 25"),
  ] {
    expect sentence_for(steps) == sentence
  }
}

test "brackets stay if a child would pass the limit without them" {
  expect sentence_for("10 - 2 = 8, 11 + 8 = 19", limit: 20) == "11 + (10 - 2) = 19"
  expect sentence_for("10 - 2 = 8, 11 + 8 = 19", limit: 21) == "11 + 10 - 2 = 19"
  expect sentence_for("22 + 6 = 28, 28 ÷ 4 = 7, 10 × 7 = 70") == "10 × ((22 + 6) ÷ 4) = 70"
  expect sentence_for("9 - 5 = 4, 4 + 3 = 7, 22 + 7 = 29", limit: 30) == "22 + (9 - 5 + 3) = 29"
  expect sentence_for("9 - 2 = 7, 8 - 3 = 5, 7 + 5 = 12, 13 + 12 = 25", limit: 27)
    == "13 + (9 - 2 + 8 - 3) = 25"
  expect sentence_for("4000000000 ÷ 2000000000 = 2, 2100000000 × 2 = 4200000000", 4_294_967_295)
    == "2100000000 × (4000000000 ÷ 2000000000) = 4200000000"
}

test "brackets stay if a child would leave the tables without them" {
  expect sentence_for("3 × 2 = 6, 7 × 6 = 42", tables: [2, 3, 7]) == "7 × (3 × 2) = 42"
  expect sentence_for("2 × 2 = 4, 5 × 4 = 20", tables: [2, 5]) == "5 × 2 × 2 = 20"
  expect sentence_for("6 ÷ 2 = 3, 7 × 3 = 21", tables: [2, 7]) == "7 × (6 ÷ 2) = 21"
}

test "two pairs are left out together, even if neither could be alone" {
  expect sentence_for("5 × 3 = 15, 2 × 15 = 30, 7 × 30 = 210", 999, [3, 7, 14, 15, 30, 70])
    == "7 × 2 × 5 × 3 = 210"
}

test "an outcome is used once, even if a card or another outcome equals it" {
  expect sentence_for("3 + 2 = 5, 5 × 5 = 25") == "(3 + 2) × 5 = 25"
  expect sentence_for("3 + 2 = 5, 4 + 1 = 5, 5 × 5 = 25") == "(3 + 2) × (4 + 1) = 25"
  expect sentence_for("3 + 2 = 5, 5 × 4 = 20, 20 - 5 = 15") == "(3 + 2) × 4 - 5 = 15"
  expect sentence_for("3 + 2 = 5, 5 - 5 = 0") == "3 + 2 - 5 = 0"
}

fn expect_plain_sentences(lesson: Lesson) {
  hand = copy lesson.deck.last_items(min(lesson.hand_size, 6))
  for puzzle in Solutions.of(hand, lesson.targets, lesson.rules).puzzles {
    if puzzle.answer.steps.is_empty() { continue }
    var text = ""
    Sentence.of(puzzle.answer).add_to(edit text)
    expect plain_sentence.fault(text, "{puzzle.answer}", hand, lesson.rules) is none
  }
}

test "the plain version finds no fault with a sentence" (drawn: WideLesson) {
  expect_plain_sentences(drawn.lesson())
}

test "the plain version finds no fault with a sentence within times tables" (drawn: TablesLesson) {
  expect_plain_sentences(drawn.lesson())
}

test "the plain version finds the faults of wrong sentences" {
  rules = samples.rules(22)
  for (sentence, fault) in [
    ("20 + 3 - 2 = 21", "it breaks a rule or misses its target"),
    ("20 - 2 + 3 = 21", "it isn't the steps' working"),
    ("20 + (3 - 2) = 22", "it names the wrong target"),
  ] {
    expect plain_sentence.fault(sentence, "3 - 2 = 1, 20 + 1 = 21", [2, 3, 20], rules) == fault
  }

  expect plain_sentence.fault("9 + (3 - 2) = 10", "3 - 2 = 1, 9 + 1 = 10", [2, 3, 9], rules)
    == "9 + 3 - 2 would do"
}
