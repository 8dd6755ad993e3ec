// Counts a deck's different hands from its ranges, as its cards may be too many to list.
import ./range { Range }

// Hands with the same numbers count once.
pub fn exceeds(deck: [Range], hand_size: Size, most: Int) -> Bool {
  // `ways[size]` is the number of subsets that have only numbers below `next`.
  var ways = List.filled_by(hand_size + 1, size => Int(size == 0)), next = 0
  for range in deck.sorted_by(range => range.low) {
    while next <= range.high {
      number = max(next, range.low)
      copies = deck.count(other => other.low <= number <= other.high)
      for size in reverse 1..=hand_size { ways[size] += ways[max(size - copies, 0)..size].sum() }
      if ways[hand_size] > most { return true }

      next = number + 1
    }
  }

  false
}
