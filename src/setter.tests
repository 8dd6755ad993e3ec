import ./lesson { Lesson }
import ./model { Game, TablesLesson, WideLesson }
import ./rules { Value }
import ./samples
import ./times_tables { Facts }

fn puzzle_for(hand: Cards, target: Value, limit: Value = 100) -> Puzzle {
  var setter = Setter(samples.rules(limit))
  setter.puzzles(hand, Range { low: target, high: target })[0]
}

test "a puzzle needs just the operations that the plain version can't do without" (game: Game) {
  (hand, rules) = (game.hand(), game.rules())
  var setter = Setter(rules)
  puzzles = setter.puzzles(hand, Range { low: 0, high: rules.limit })
  expect puzzles.map(puzzle => Int(puzzle.answer.target))
    == model.fewest_cards(hand, rules).keys().sorted()

  for operation in Operation.all {
    otherwise = model.totals_without(operation, hand, rules)
    for puzzle in puzzles {
      expect puzzle.needs.has(operation) == not otherwise.has(puzzle.answer.target)
    }
  }
}

fn expect_plain_puzzles(lesson: Lesson) {
  hand: Cards = lesson.deck.last_items(lesson.hand_size).list()
  var setter = Setter(lesson.rules)
  puzzles = setter.puzzles(hand, lesson.targets)
  made = model.fewest_cards(hand, lesson.rules).keys().sorted()
  expect puzzles.map(puzzle => Int(puzzle.answer.target))
    == made.filter(target => lesson.targets.low <= target <= lesson.targets.high)
  model.expect_plain_labels(puzzles, lesson.rules)
}

test "a large hand's answers and labels are the plain version's" (drawn: WideLesson) {
  set_time_limit(120s)
  expect_plain_puzzles(drawn.lesson())
}

test "answers and labels within times tables are the plain version's" (drawn: TablesLesson) {
  set_time_limit(120s)
  expect_plain_puzzles(drawn.lesson())
}

test "an operation isn't needed if a longer answer avoids it" {
  puzzle = puzzle_for([3, 4, 5], 12)
  expect "{puzzle.answer}" == "4 × 3 = 12" and puzzle.needs.is_empty()
  expect puzzle_for([3, 4, 5], 20).needs == [:multiply]
  expect puzzle_for([3, 4, 5], 23).needs == [:add, :multiply]
}

fn is_labeled_with(facts: Facts, hand: Cards, target: Value) -> Bool {
  var setter = Setter(samples.rules(tables: [2, 3, 4, 7]), :facts(facts))
  setter.puzzles(hand, Range { low: target, high: target })[0].needed_facts == facts
}

test "a table is needed even if another has the fact, but not if a longer answer avoids it" {
  expect is_labeled_with(Facts { table: 7 }, [4, 7], 28)
  expect not is_labeled_with(Facts { table: 7 }, [4, 7, 17], 28)
}

// The only answer is 12 ÷ 3 = 4, 7 × 4 = 28.
test "an operation and a table have to be needed in the same step" {
  expect is_labeled_with(Facts { table: 7, operation: :multiply }, [3, 7, 12], 28)
  expect is_labeled_with(Facts { table: 3, operation: :divide }, [3, 7, 12], 28)
  expect not is_labeled_with(Facts { table: 7, operation: :divide }, [3, 7, 12], 28)
}

test "the grade follows the shortest answer" {
  hand: Cards = [1, 2, 4, 8]
  expect puzzle_for(hand, 8).grade() is none
  expect puzzle_for(hand, 32).grade() == :easy
  expect puzzle_for(hand, 33).grade() == :medium
  expect puzzle_for(hand, 65).grade() == :hard
}

test "the tables without the taught facts count as work and memory, and are dropped too" {
  rules = samples.rules(tables: [7])
  var teaching = Setter(rules, :facts(Facts { table: 7 })), idle = Setter(rules)
  _ = teaching.pool([2, 3, 7], Range { low: 1, high: 100 })
  _ = idle.pool([2, 3, 7], Range { low: 1, high: 100 })
  expect teaching.spent() > idle.spent() and teaching.byte_count() > idle.byte_count()

  teaching.drop_tables()
  expect teaching.byte_count() == 0
}
