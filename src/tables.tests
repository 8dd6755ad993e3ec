import ./model { Game }
import ./rules { Operation }
import ./samples

fn card_counts(reach: Reach) -> Map<Int, Int> {
  var counts = Map<Int, Int>()
  for steps, targets in reach.by_steps {
    for target in targets.members() {
      expect not counts.has(target) and reach.all.has(target)
      counts[target] = steps + 1
    }
  }

  expect counts.size == reach.all.count()
  counts
}

fn up_to(limit: Int) -> Range { Range { low: 0, high: limit } }

test "a hand reaches what the plain version does, with as few cards" (game: Game) {
  rules = game.rules()
  var tables = Tables(rules)
  reach = tables.explore(game.hand(), up_to(rules.limit))
  expect card_counts(reach) == model.fewest_cards(game.hand(), rules)
}

test "five cards reach the plain version's totals, across many words" {
  rules = samples.rules(each(100, 1000, 70_000))
  hand: Cards = [3, 7, 7, 25, 100]
  var tables = Tables(rules)
  expect card_counts(tables.explore(hand, up_to(rules.limit))) == model.play_every_game(hand, rules)
}

test "a total that's only reached by way of a value above the limit is left out" {
  hand: Cards = [4, 6, 6]  // 6 × 6 ÷ 4 is 9.
  limit = each(35, 36)
  var tables = Tables(Rules { operations: [:multiply, :divide], limit })
  expect tables.explore(hand, up_to(limit)).all.has(9) == (limit == 36)
}

test "shared tables give each hand what its own would" {
  rules = samples.rules(70)
  deck: Cards = [0, 1, 2, 2, 5, 9, 9, 64]
  targets = each(up_to(70), Range { low: 3, high: 5 })
  var prepared = Tables(rules), used = Tables(rules)
  prepared.prepare(deck, 4)
  for hand in subsets(deck, 4) {
    var own = Tables(rules)
    expected = own.explore(hand, targets)
    expect prepared.reach(hand, targets) == expected
    expect used.explore(hand, targets) == expected
  }
}

test "a large hand stops as soon as every target is made" {
  var tables = Tables(samples.rules(100))
  reach = tables.explore(samples.one_to(40), Range { low: 1, high: 79 })
  expect reach.by_steps.map(targets => targets.count()) == [40, 39]
}

fn work_of(edit tables: Tables, hand: Cards) -> Int {
  before = tables.spent
  _ = tables.explore(hand, up_to(tables.rules.limit))
  tables.spent - before
}

test "every hand counts as work, and as less once its tables are built" (game: Game) {
  var tables = Tables(game.rules())
  first = work_of(edit tables, game.hand())
  expect 0 < work_of(edit tables, game.hand()) < first

  tables.clear()
  expect tables.spent > first and work_of(edit tables, game.hand()) == first
}

test "each operation's work is counted, and grows with its numbers" {
  rules = Rules { operations: [each(Operation.all)], limit: 10_000 }
  var tables = Tables(rules), idle = Tables(Rules { ..rules, operations: [] })
  small = work_of(edit tables, [2, 4])
  expect work_of(edit idle, [2, 4]) < small < work_of(edit tables, [3, 3000])
}
