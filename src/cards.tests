// With so few numbers, cards are often repeated.
type Pip = Int where 0 <= it <= 3
type Pips = List<Pip> where it.size <= 7

fn cards_of(pips: Pips) -> Cards { pips.map(pip => Value(pip)).sorted() }

// Tries every yes or no for each card.
fn plain_splits(cards: Cards) -> List<(Cards, Cards)> {
  List.filled_by(1 << cards.size, mask => {
    var taken = List<Value>(), left = List<Value>()
    for at, card in cards {
      if (mask >> at) & 1 == 1 { taken.push(card) } else { left.push(card) }
    }

    (Cards(taken), Cards(left))
  })
}

test "each different subset is listed once, in order" (pips: Pips) {
  cards = cards_of(pips)
  for size in 0..=cards.size {
    expected = plain_splits(cards).map(split => split.0).filter(taken => taken.size == size)
    expect subsets(cards, size).list() == Set.of(expected).keys().sorted()
  }
}

test "each different split is visited once" (pips: Pips) {
  cards = cards_of(pips)
  visited = splits(cards).map(split => (copy split.few, copy split.many))
  expected = plain_splits(cards)
    .filter(((few, many)) => few.size > 0 and (few.size, few) <= (many.size, many))
  expect visited.sorted() == Set.of(expected).keys().sorted()
}

test "the deck of the television game has 13,243 different hands" {
  deck = List.filled_by(20, at => Value(at / 2 + 1)) + [25, 50, 75, 100]
  expect subsets(deck, 6).count() == 13_243
}
