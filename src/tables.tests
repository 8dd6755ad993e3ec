import ./model { Game }
import ./rules { Operation }

fn card_counts(reach: Reach) -> Map<Int, Int> {
  var counts = Map<Int, Int>()
  for steps, targets in reach.by_steps {
    for target in targets.members() {
      expect not counts.has(target) and reach.all.has(target)
      counts[target] = steps + 1
    }
  }

  expect counts.size == reach.all.count()
  counts
}

fn up_to(limit: Int) -> Range { Range { low: 0, high: limit } }

test "a hand reaches what the plain version does, with as few cards" (game: Game) {
  rules = game.rules()
  var tables = Tables(rules)
  reach = tables.explore(game.hand(), up_to(rules.limit))
  expect card_counts(reach) == model.fewest_cards(game.hand(), rules)
}

test "five cards, with totals that span many words" {
  rules = Rules { operations: Operation.all, limit: each(100, 1000, 70_000) }
  hand: Cards = [3, 7, 7, 25, 100]
  var tables = Tables(rules)
  expect card_counts(tables.explore(hand, up_to(rules.limit))) == model.play_every_game(hand, rules)
}

test "a total that's only reached by way of a value above the limit is left out" {
  hand: Cards = [4, 6, 6]  // 6 × 6 ÷ 4 is 9.
  limit = each(35, 36)
  var tables = Tables(Rules { operations: [:multiply, :divide], limit })
  expect tables.explore(hand, up_to(limit)).all.has(9) == (limit == 36)
}

test "shared tables give each hand what its own would" {
  rules = Rules { operations: Operation.all, limit: 70 }
  deck: Cards = [0, 1, 2, 2, 5, 9, 9, 64]
  targets = each(up_to(70), Range { low: 3, high: 5 })
  var prepared = Tables(rules), used = Tables(rules)
  prepared.prepare(deck, 4)
  for hand in subsets(deck, 4) {
    var own = Tables(rules)
    expected = own.explore(hand, targets)
    expect prepared.reach(hand, targets) == expected
    expect used.explore(hand, targets) == expected
  }
}

test "a large hand stops as soon as every target is made" {
  var tables = Tables(Rules { operations: Operation.all, limit: 100 })
  reach = tables.explore(List.filled_by(40, at => at + 1), Range { low: 1, high: 79 })
  expect reach.by_steps.map(targets => targets.count()) == [40, 39]
}
