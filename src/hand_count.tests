import ./cards { subsets }
import ./rules { Value }

// With so few numbers, the ranges often overlap.
type Pip = Int where 0 <= it <= 5
type Ends = List<(Pip, Pip)> where it.size <= 5

test "the count of hands is the number that the deck's cards give" (ends: Ends) {
  deck = ends.map(((a, b)) => Range { low: min(a, b), high: max(a, b) })
  cards = deck.flat_map(range => List.filled_by(range.size(), at => Value(range.low + at))).sorted()
  for size in 2..=12 {
    count = if size <= cards.size { subsets(cards, size).count() } else { 0 }
    expect not exceeds(deck, size, count)
    if count > 0 { expect exceeds(deck, size, count - 1) }
  }
}
