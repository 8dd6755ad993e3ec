import ./range { Range }
import ./model { Game, TablesLesson }
import ./rules { Operation, Rules }
import ./samples

// Returns an answer for each target that the hand can make.
fn answers(hand: Cards, rules: Rules) -> Map<Int, Answer> {
  var tables = Tables(rules), found = Map<Int, Answer>()
  reach = tables.explore(hand, Range { low: 0, high: rules.limit })
  var search = Search(tables, hand)
  for step_count, targets in reach.by_steps {
    for target in targets.members() { found[target] = search.answer(target, step_count) }
  }

  found
}

fn answer_text(hand: Cards, target: Value, limit: Value = 100) -> Text {
  found = answers(hand, samples.rules(limit))
  "{found.get(target) else panic("it can't be made")}"
}

test "every target gets an answer with the fewest cards" (game: Game) {
  found = answers(game.hand(), game.rules())
  fewest = model.fewest_cards(game.hand(), game.rules())
  expect found.size == fewest.size
  for target, answer in found { expect answer.card_count() == fewest.get(target) }
}

test "fewer cards beat gentler operations" {
  expect answer_text([1, 2, 4, 7, 49], 7) == "it's one of the cards"
  expect answer_text([1, 2, 4, 8, 56], 7) == "8 - 1 = 7"
  expect answer_text([1, 2, 4, 12, 84], 7) == "84 ÷ 12 = 7"
}

test "of the shortest answers, it picks gentler operations and then smaller numbers" {
  expect answer_text([2, 3, 4, 8], 6) == "4 + 2 = 6"
  expect answer_text([3, 9, 44, 50], 6) == "9 - 3 = 6"
  expect answer_text([1, 2, 40], 43) == "2 + 1 = 3, 40 + 3 = 43"
}

test "zero can be a target or a card" {
  expect answer_text([2, 3, 5], 0) == "3 + 2 = 5, 5 - 5 = 0"
  expect answer_text([0, 2, 3], 6) == "3 × 2 = 6"
}

test "the television game's famous 952 takes all six cards" {
  hand: Cards = [3, 6, 25, 50, 75, 100]
  var tables = Tables(samples.rules(1000))
  expect tables.explore(hand, Range { low: 952, high: 952 }).by_steps[5].has(952)
  var search = Search(tables, hand)
  expect "{search.answer(952, 5)}"
    == "100 + 3 = 103, 75 × 6 = 450, 450 ÷ 50 = 9, 103 × 9 = 927, 927 + 25 = 952"
}

// How many steps an answer has, how hard their operations are, and how large their numbers.
type Effort = (Int, Int, Int)

fn with_step(effort: Effort, operation: Operation, numbers: [Int]) -> Effort {
  hardness = match operation {
    :add => 0
    :subtract => 1
    :multiply => 2
    :divide => 3
  }

  (effort.0 + 1, effort.1 + hardness, effort.2 + (numbers.max() else panic("a step has three")))
}

// Plays every game from these numbers on, and keeps the least effort that reaches each total.
fn play(numbers: [Int], so_far: Effort, rules: Rules, edit least: Map<Int, Effort>) {
  for number in numbers { least[number] = min(least.get(number) else so_far, so_far) }
  for i, left in numbers {
    for j, right in numbers {
      if i == j { continue }
      for operation in rules.operations {
        outcome = model.plain_step(left, operation, right, rules) else continue
        var next = copy numbers
        next[i] = outcome
        next.remove(j)
        play(next, with_step(so_far, operation, [left, right, outcome]), rules, edit least)
      }
    }
  }
}

fn expect_gentlest(hand: Cards, rules: Rules) {
  var least = Map<Int, Effort>()
  play(hand.map(card => Int(card)), (0, 0, 0), rules, edit least)
  for target, answer in answers(hand, rules) {
    var effort: Effort = (0, 0, 0)
    for Step { left, operation, right, outcome } in answer.steps {
      effort = with_step(effort, operation, [left, right, outcome])
    }

    expect effort == least.get(target)
  }
}

test "no game reaches a target more gently than its answer does" (game: Game) {
  expect_gentlest(game.hand(), game.rules())
}

test "no game within times tables is gentler than the answer" (drawn: TablesLesson) {
  lesson = drawn.lesson()
  expect_gentlest(lesson.deck.first_items(4).list(), lesson.rules)
}
