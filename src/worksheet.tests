import tasks
import ./block
import ./model { SmallLesson, TablesLesson, WideLesson }
import ./range { Range }
import ./rules { Operation, Rules, Value }
import ./samples
import ./times_tables { Facts }

fn one_to_ten(taught: Operation?) -> Lesson { samples.lesson(10, samples.rules(), taught: taught) }

type Outcome = sheet(List<Puzzle>) | too_few(Int) | gave_up(Int)

fn outcome_of(attempt: fn() -> List<Puzzle> fails TooFewPuzzles | GaveUp) -> Outcome {
  puzzles = attempt() catch e {
    return match e {
      TooFewPuzzles(too_few) => :too_few(too_few.available)
      GaveUp(gave_up) => :gave_up(gave_up.found)
    }
  }

  :sheet(puzzles)
}

fn plain_grade(card_count: Int) -> Grade {
  if card_count == 2 { :easy } else if card_count == 3 { :medium } else { :hard }
}

// Asking for all that there are shows that none is missed, repeated or wrongly included.
fn expect_every_puzzle(lesson: Lesson, only: Grade?, seed: u32) {
  var expected = List<(List<Value>, Int, Int)>()
  for hand in model.lesson_hands(lesson) {
    for target, card_count in model.lesson_puzzles(hand, lesson) {
      if only is none or only == plain_grade(card_count) {
        expected.push((copy hand, target, card_count))
      }
    }
  }

  request = Request { count: expected.size, seed, grade: only }
  puzzles = choose(lesson, request)
  found = puzzles.map(puzzle => {
    (copy puzzle.answer.hand, Int(puzzle.answer.target), puzzle.answer.card_count())
  })

  expect found.sorted() == expected.sorted()
  expect found.is_sorted_by(entry => entry.2)
  model.expect_plain_labels(puzzles, lesson.rules)

  facts = if lesson.taught is some(:facts(taught)) { some(taught) } else { none }
  operation = if lesson.taught is some(:operation(taught)) {
    some(taught)
  } else {
    facts?.operation
  }

  if operation is some(taught) { expect puzzles.all(puzzle => puzzle.needs.has(taught)) }
  expect puzzles.all(puzzle => puzzle.needed_facts == facts)

  expect outcome_of(() => choose(lesson, Request { ..request, count: expected.size + 1 }))
    == :too_few(expected.size)
}

test "a sheet can have every puzzle that the plain version finds, and no more" (
  small: SmallLesson,
  only: Grade?,
  seed: u32,
) {
  expect_every_puzzle(small.lesson(), only, seed)
}

test "a sheet within times tables can have just the plain version's puzzles" (
  drawn: TablesLesson,
  only: Grade?,
  seed: u32,
) {
  set_time_limit(120s)
  expect_every_puzzle(drawn.lesson(), only, seed)
}

// Asking for all that there are takes every hand's every target through the search and the labels.
test "the longest sheet of large hands has the plain version's puzzles" (drawn: WideLesson) {
  set_time_limit(120s)
  lesson = drawn.lesson()
  expected = model.lesson_hands(lesson).flat_map(hand => {
    model.lesson_puzzles(hand, lesson).keys().map(target => (copy hand, target))
  })

  puzzles = choose(lesson, Request { count: expected.size, seed: 1 })
  expect puzzles.map(puzzle => (copy puzzle.answer.hand, Int(puzzle.answer.target))).sorted()
    == expected.sorted()
  model.expect_plain_labels(puzzles, lesson.rules)
}

test "the seed decides the sheet" {
  sheet = choose(one_to_ten(:divide), Request { count: 10, seed: 1 })
  expect choose(one_to_ten(:divide), Request { count: 10, seed: 1 }) == sheet
  expect choose(one_to_ten(:divide), Request { count: 10, seed: 2 }) != sheet
}

test "a sheet mixes the grades and the targets" {
  puzzles = choose(one_to_ten(none), Request { count: 9, seed: each(1, 2, 3) })
  for grade in Grade.all { expect puzzles.count(puzzle => puzzle.grade() == grade) == 3 }
  expect Set.of(puzzles.map(puzzle => puzzle.answer.target)).size == 9
}

test "a sheet that teaches a table follows its seed, and mixes the grades" {
  lesson = samples.lesson(10, samples.rules(tables: [2, 5, 7, 10]))
  facts = Facts { table: 7, operation: each(none, :multiply) }
  sevens = Lesson { ..lesson, taught: :facts(facts) }
  sheet = choose(sevens, Request { count: 30, seed: 1 })
  expect choose(sevens, Request { count: 30, seed: 1 }) == sheet
    and choose(sevens, Request { count: 30, seed: 2 }) != sheet

  // The mix is only even if every hand has each grade, as this one does.
  even = choose(Lesson { ..sevens, deck: [2, 5, 7, 9] }, Request { count: 6, seed: each(1, 2, 3) })
  for grade in Grade.all { expect even.count(puzzle => puzzle.grade() == grade) == 2 }
}

test "a sheet takes the way that suits its length, its grade and its hands" {
  long = Request { count: 1000, seed: 1 }
  expect way_for(one_to_ten(none), long) is :after_survey(_)
  expect way_for(one_to_ten(none), Request { count: 10, seed: 1 }) is :whole_hands

  easy = Request { count: 10, seed: 1, grade: :easy }
  slow_hands = samples.lesson(20, samples.rules(1001), hand_size: 5)
  expect way_for(slow_hands, easy) is :short_answers
  expect way_for(slow_hands, Request { ..easy, budget: work.budget }) is :short_answers_until_miss
  expect way_for(slow_hands, Request { ..easy, grade: each(none, :medium, :hard) }) is :whole_hands
  expect way_for(samples.lesson(20, samples.rules(1000), hand_size: 5), easy) is :whole_hands
}

test "surveying the deck first gives the same sheet" (drawn: WideLesson, seed: u32) {
  lesson = drawn.lesson()
  if lesson.rules.limit > block.largest_number { return }

  deck = Deck.of(lesson.deck, lesson.hand_size) else return
  request = Request { count: 12, seed }
  expected = outcome_of(() => choose_from_whole_hands(lesson, request))
  expect outcome_of(() => choose_after_survey(lesson, request, deck)) == expected
  if expected is :too_few(available) {
    all = Request { count: available, seed }
    expect choose_after_survey(lesson, all, deck) == choose_from_whole_hands(lesson, all)
  }
}

// The sheet is long enough to be worth a survey, so only the limit or the hand decides the way.
test "a long sheet is the same on both sides of each limit of the blocks" {
  (hand_size, limit) = each((3, 1022), (3, 1023), (3, 1024), (3, 1025), (8, 500), (9, 500))
  lesson = Lesson {
    deck: [1, 1, 1, 2, 2, 2, 3, 3, 3, limit - 1, limit],
    hand_size,
    rules: samples.rules(limit),
    targets: Range { low: limit - 20, high: limit },
    taught: samples.teaching(each(none, :subtract)),
  }

  request = Request { count: 40, seed: 1 }
  expect choose(lesson, request) == choose_from_whole_hands(lesson, request)
}

// Asking for all that there are makes the deals miss, and makes the hands worth listing.
test "a census changes neither the sheet nor the shortage" (
  small: SmallLesson,
  grade: Grade?,
  seed: u32,
) {
  lesson = small.lesson()
  endless = Request { count: Int.max_value(), seed, grade }
  shortage = outcome_of(() => choose_from_whole_hands(lesson, endless))
  :too_few(available) = shortage else panic("it set more puzzles than there are")
  one_too_many = Request { count: available + 1, seed, grade }
  expect outcome_of(() => choose_from_whole_hands(lesson, one_too_many, patience: 1)) == shortage
  for count in [available / 2, available] {
    request = Request { count, seed, grade }
    expect choose_from_whole_hands(lesson, request, patience: 1)
      == choose_from_whole_hands(lesson, request)
  }
}

type SheetSize = Int where 1 <= it <= 60

// The budget doubles until it's enough, so the sheet gives up at each stage along the way.
fn expect_budget_to_change_nothing(lesson: Lesson, grade: Grade?, count: SheetSize, seed: u32) {
  expected = outcome_of(() => choose(lesson, Request { count, seed, grade }))
  most = if expected is :too_few(available) { available } else { count - 1 }
  way = each(0..3)
  var budget = 1000
  loop {
    request = Request { count, seed, grade, budget }
    outcome = outcome_of(() => match way {
      0 => choose(lesson, request)
      1 => choose_from_whole_hands(lesson, request)
      else => choose_from_whole_hands(lesson, request, patience: 1)
    })

    if outcome == expected { return }
    expect outcome is :gave_up(found) and found <= most
    budget *= 2
  }
}

test "whatever its budget, a sheet gives up or ends as it would with none" (
  small: SmallLesson,
  only: Grade?,
  count: SheetSize,
  seed: u32,
) {
  expect_budget_to_change_nothing(small.lesson(), only, count, seed)
}

test "a sheet within times tables gives up, or ends as it would with no budget" (
  drawn: TablesLesson,
  count: SheetSize,
  seed: u32,
) {
  set_time_limit(120s)
  expect_budget_to_change_nothing(drawn.lesson(), none, count, seed)
}

fn expect_same_sheet_for_one_grade(lesson: Lesson, count: SheetSize, seed: u32) {
  for grade in Grade.all {
    request = Request { count, seed, grade }
    expect outcome_of(() => choose_short(lesson, request))
      == outcome_of(() => choose_from_whole_hands(lesson, request))
  }
}

test "leaving out the other grades' tables changes neither the sheet nor the shortage" (
  drawn: WideLesson,
  with_tables: TablesLesson,
  count: SheetSize,
  seed: u32,
) {
  set_time_limit(120s)
  expect_same_sheet_for_one_grade(drawn.lesson(), count, seed)
  expect_same_sheet_for_one_grade(with_tables.lesson(), count, seed)
}

// Many of these hands can't make the higher targets, so the deals miss.
test "leaving out the other grades' tables doesn't change where a sheet gives up" {
  set_time_limit(120s)
  (grade, hand_size, low) = each((Grade.easy, 5, 1), (Grade.easy, 5, 60), (Grade.medium, 6, 500))
  lesson = Lesson {
    ..samples.lesson(10, samples.rules(2000), hand_size, taught: each(none, :multiply)),
    targets: Range { low, high: 2000 },
  }

  for power in 9..=29 {
    request = Request { count: 10, seed: 1, grade, budget: 1 << power }
    expect way_for(lesson, request) is :short_answers_until_miss
    expect outcome_of(() => choose(lesson, request))
      == outcome_of(() => choose_from_whole_hands(lesson, request))
  }
}

// Only 2 × 3 makes 6 in one step without being a sum or a difference of these cards.
fn three_puzzles() -> Lesson {
  Lesson {
    deck: [2, 3, 20, 30, 40],
    hand_size: 3,
    rules: samples.rules(2000),
    targets: Range { low: 6, high: 6 },
    taught: none,
  }
}

test "a sheet that gives up says how many puzzles it had found" {
  request = Request { count: 5, seed: 1, grade: :easy }
  expect choose(three_puzzles(), request) fails TooFewPuzzles { available: 3 }
  expect choose(three_puzzles(), Request { ..request, budget: 100_000 }) fails GaveUp { found: 3 }
}

// The whole sheet takes over twenty times the budget, with a survey first or without.
test "a long sheet that keeps finding puzzles doesn't give up" {
  lesson = Lesson {
    ..samples.lesson(25, samples.rules(each(100, 2000)), taught: :divide),
    targets: Range { low: 1, high: 100 },
  }

  request = Request { count: 10_000, seed: 1, budget: lesson.rules.limit * 500 }
  expect choose(lesson, request).size == 10_000
}

fn no_puzzles(highest_card: Value, limit: Value) -> Lesson {
  sums = samples.lesson(highest_card, samples.rules(limit, [:add]))
  Lesson { ..sums, targets: Range { low: 0, high: 0 } }
}

test "a census is only taken if the budget has room for it" {
  lesson = no_puzzles(50, each(100, 1000))
  deck = Deck.of(lesson.deck, 4) else panic("it's small")
  needed = estimate.survey(lesson, deck)
  tight = Request { count: 1, seed: 1, budget: needed }
  expect outcome_of(() => choose_from_whole_hands(lesson, tight, patience: 1)) == :gave_up(0)

  roomy = Request { ..tight, budget: needed + 100_000 }
  expect outcome_of(() => choose_from_whole_hands(lesson, roomy, patience: 1)) == :too_few(0)
}

test "a census doesn't use up the budget of a sheet that keeps finding puzzles" {
  lesson = Lesson { ..no_puzzles(50, 1000), targets: Range { low: 100, high: 100 } }
  deck = Deck.of(lesson.deck, 4) else panic("it's small")
  expected = choose_from_whole_hands(lesson, Request { count: 5, seed: 1 })
  for spare in 0..=200_000 by 50_000 {
    request = Request { count: 5, seed: 1, budget: estimate.survey(lesson, deck) + spare }
    expect choose_from_whole_hands(lesson, request, patience: 1) == expected
  }
}

// This survey would take 500 MB.
test "a long sheet with no puzzles gives up without starting a long survey" {
  request = Request { count: 1_000_000, seed: 1, budget: 10_000_000 }
  outcome = tasks.isolated(limits: tasks.Limits { memory: 64 << 20 }, () => {
    outcome_of(() => choose(no_puzzles(100, 1000), request))
  })

  expect outcome == :gave_up(0)
}

// The deck has each number up to the limit.
fn expect_modest_memory(
  limit: Value,
  hand_size: Size,
  taught: Operation?,
  grade: Grade?,
  count: Int,
  operations: [Operation] = Operation.all,
) {
  lesson = samples.lesson(limit, samples.rules(limit, operations), hand_size, taught)
  request = Request { count, seed: 1, grade }
  limits = tasks.Limits { memory: 256 << 20 }
  expect tasks.isolated(limits: limits, () => choose(lesson, request).size) == count
}

test "a short sheet from thousands of deals doesn't keep all of their tables" {
  set_time_limit(120s)
  expect_modest_memory(100_000, 4, :divide, :easy, 10)
}

// The first would go over the limit if each puzzle left even one bitset of its targets behind.
test "a long sheet's memory doesn't grow with its hands, whatever their size and limit" {
  set_time_limit(120s)
  (limit, hand_size, count) = each((1_000_000, 2, 5000), (100_000, 3, 3000), (10_000, 5, 3000))
  expect_modest_memory(limit, hand_size, each(none, :subtract), none, count)
}

// A table of quotients starts out as long as its dividends, and ends up nearly empty.
test "a sheet's memory isn't hidden in tables that have shrunk" {
  set_time_limit(120s)
  expect_modest_memory(100_000, 4, none, none, 10, operations: [:divide])
}
