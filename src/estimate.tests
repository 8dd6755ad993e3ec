import ./model { WideLesson }
import ./rules { Operation, Value }
import ./samples

// These are the samples that an estimate could take from such a deck.
test "any subset of any lesson can be sampled" (drawn: WideLesson) {
  lesson = drawn.lesson()
  if lesson.rules.limit > block.largest_number { return }

  for size in 2..=min(lesson.hand_size, 8) {
    for cards in [lesson.deck.first_items(size), lesson.deck.last_items(size)] {
      expect subset_work(lesson, copy cards) > 0
    }
  }
}

fn eight_of_22(operations: [Operation], limit: Value) -> Int {
  lesson = samples.lesson(22, samples.rules(limit, operations), hand_size: 8)
  survey(lesson, Deck.of(lesson.deck, 8) else panic("it's small"))
}

// Each survey takes about ten times as long as the one before, and an estimate can be out by two.
test "a deck's estimate follows the lesson's operations and limit" {
  sums = eight_of_22([:add, :subtract], 100)
  all_soon_made = eight_of_22(Operation.all, 30)
  expect 5 * sums < all_soon_made
  expect 5 * all_soon_made < eight_of_22([:multiply, :divide], 1023)
}
