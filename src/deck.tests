import ./cards { subsets }

// With so few numbers, cards are often repeated.
type Pip = Int where 0 <= it <= 4
type Pips = List<Pip> where it.size <= 7

fn cards_of(pips: Pips) -> Cards { (pips.map(pip => Value(pip)) + [2, 9]).sorted() }

fn deck_of(cards: Cards, hand_size: Size) -> Deck {
  Deck.of(cards, hand_size) else panic("a small deck can be numbered")
}

fn ranked(cards: Cards, size: Size) -> List<Cards> {
  subsets(cards, size).list().sorted_by(subset => subset.reversed())
}

test "each different subset has one rank" (pips: Pips) {
  cards = cards_of(pips)
  deck = deck_of(cards, min(cards.size, max_subset_size))
  for size in 1..=deck.hand_size {
    expected = ranked(cards, size)
    expect deck.subset_count(size) == expected.size
    for rank, subset in expected {
      kinds = deck.subset_at(size, rank)
      expect deck.cards(kinds[..size]) == subset and deck.rank(kinds[..size]) == rank
    }
  }
}

test "runs cover any stretch of ranks, and know the slots of their parts" (pips: Pips, cut: u8) {
  cards = cards_of(pips)
  size = min(cards.size, 2 + Int(cut) % 4)
  deck = deck_of(cards, size)
  expected = ranked(cards, size)
  first = Int(cut) / 4 % expected.size
  end = max(first + 1, expected.size - Int(cut) % 3)
  var visited = List<Cards>()
  var run = deck.first_run(size, first, end)
  loop {
    deck.find_slots(edit run)
    for lowest in run.first..run.end {
      visited.push(deck.cards([Kind(lowest)] + run.kinds[1..size]))
      expect_slots(deck, run, lowest)
    }

    if not deck.next_run(edit run, end) { break }
  }

  expect visited == expected[first..end]
}

fn expect_slots(deck: Deck, run: Run, lowest: Kind) {
  var choices = Set<List<Kind>>(), distinct_count = 0
  for mask in 0..=run.all_fixed() {
    var part = List<Kind>()
    for card in 0..run.size - 1 {
      if (mask >> card) & 1 == 1 { part.push(run.kinds[card + 1]) }
    }

    expect run.fixed_slots[mask] == deck.first_slot(part.size) + deck.rank(part)
    expect run.moving_slots[mask] + lowest
      == deck.first_slot(part.size + 1) + deck.rank([lowest] + part)
    choices.add(part)
    distinct_count += Int(run.is_distinct(mask))
  }

  expect distinct_count == choices.size
}

test "a deck with too many subsets isn't numbered" {
  cards: Cards = List.filled_by(1000, at => at)
  expect Deck.of(cards, 4) is not none
  expect Deck.of(cards, each(5, 8, 9)) is none
}
