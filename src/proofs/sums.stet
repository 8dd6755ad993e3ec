// Why shifting the tables of a hand's other cards gives its sums.
part of sums

spec fn is_card(word: u64, words: Int) -> Bool {
  word < 64 or words != 1 and word <= largest_number
}

// The bit is in `kept`, or is that of a member of `moved` plus the card, or perhaps less it.
spec fn joins_to(bit: Int, kept: Signed, moved: Signed, card: Int, subtracts: Bool) -> Bool {
  has_number(kept, bit)
    or has_number(moved, bit - card)
    or subtracts and has_number(moved, bit + card)
}

spec fn is_word_joined(
  word: u64,
  kept: Signed,
  moved: Signed,
  card: Int,
  at: Int,
  subtracts: Bool,
) -> Bool {
  opaque
  every bit in 0..64 {
    is_set(word, bit) == joins_to(64 * at + bit, kept, moved, card, subtracts)
  }
}

// This is about the words in `first..end`.
spec fn is_joined(
  set: Signed,
  kept: Signed,
  moved: Signed,
  card: Int,
  first: Int,
  end: Int,
  subtracts: Bool,
) -> Bool {
  every at in first..end {
    0 <= at < 2 * zero_word and is_word_joined(set[at], kept, moved, card, at, subtracts)
  }
}

spec fn is_lane_joined(
  made: Lanes,
  lane: Int,
  kept: Signed,
  moved: Signed,
  card: Int,
  subtracts: Bool,
) -> Bool {
  every n in 0..=largest_number {
    lane_has(made, lane, n) == joins_to(64 * zero_word + n, kept, moved, card, subtracts)
  }
}

spec fn Totals.are_joined(
  self,
  above: Totals,
  card: Int,
  first: Int,
  end: Int,
  subtracts: Bool,
) -> Bool {
  is_joined(@of_one, above.of_one, only_zero, card, first, end, subtracts)
    and is_joined(@within_two, above.within_two, above.of_one, card, first, end, subtracts)
    and is_joined(@within_three, above.within_three, above.within_two, card, first, end, subtracts)
    and is_joined(@all, above.all, above.all, card, first, end, subtracts)
    and is_joined(@by_adding, above.by_adding, above.by_adding, card, first, end, false)
}

// Whatever sums the word had before, it now has their differences too.
spec fn has_differences(after: u64, before: u64, moved: Signed, card: Int, at: Int) -> Bool {
  every kept: Signed {
    if is_word_joined(before, kept, moved, card, at, false) {
      is_word_joined(after, kept, moved, card, at, true)
    }
  }
}

proof fn differences_join(after: u64, before: u64, moved: Signed, card: Int, at: Int) {
  require every bit in 0..64 {
    is_set(after, bit) == (is_set(before, bit) or has_number(moved, 64 * at + bit + card))
  }

  claim has_differences(after, before, moved, card, at)
}

proof fn blend_turns(word: u64, other: u64, bits: Int) {
  require 0 <= bits < 64
  claim every bit in 0..64 {
    is_set(blend(word, other, ~u64(0) >> bits).rotate_left(bits), bit)
      == (is_set(word, bit - bits) or is_set(other, bit - bits + 64))
  }

  claim every bit in 0..64 {
    is_set(blend(word, other, ~u64(0) <<% bits).rotate_right(bits), bit)
      == (is_set(word, bit + bits) or is_set(other, bit + bits - 64))
  }
}

proof fn bit_is_joined(
  set: Signed,
  kept: Signed,
  moved: Signed,
  card: Int,
  first: Int,
  end: Int,
  subtracts: Bool,
  n: Int,
) {
  require is_joined(set, kept, moved, card, first, end, subtracts),
    64 * first <= 64 * zero_word + n < 64 * end
  claim holds(set, n)
    == (holds(kept, n) or holds(moved, n - card) or subtracts and holds(moved, n + card))
}

// What one more card does to the sums of any number of cards.
proof fn one_more_card(card: Value, others: [Value], n: Int, subtracts: Bool) {
  spec cards = [card] + others
  claim every most in 1..=3 {
    sums_to(cards, most, n, subtracts)
      == (sums_to(others, most, n, subtracts)
        or sums_to(others, most - 1, n - card, subtracts)
        or subtracts and sums_to(others, most - 1, n + card, subtracts))
  }

  claim sums_to(cards, cards.size, n, subtracts)
    == (sums_to(others, others.size, n, subtracts)
      or sums_to(others, others.size, n - card, subtracts)
      or subtracts and sums_to(others, others.size, n + card, subtracts))
  claim sums_to(others, 0, n - card, subtracts) == holds(only_zero, n - card)
  claim sums_to(others, 0, n + card, subtracts) == holds(only_zero, n + card)

  signed_sums.all_cards_are_enough(others, cards.size, n, subtracts)
}

proof fn table_has_sums(
  table: Totals,
  above: Totals,
  card: Number,
  others: [Value],
  at: Int,
  first: Int,
  end: Int,
  subtracts: Bool,
) {
  require above.are_of(others, at + 1, subtracts),
    table.are_joined(above, card, first, end, subtracts)
  require 0 < at < max_subset_size, first <= zero_word - 2 * at, zero_word + 2 * (at + 1) <= end
  claim table.are_of([card] + others, at, subtracts)

  cards = [card] + others
  prove every n in -128 * at..128 * (at + 1) {
    holds(table.of_one, n) == sums_to(cards, 1, n, subtracts)
      and holds(table.within_two, n) == sums_to(cards, 2, n, subtracts)
      and holds(table.within_three, n) == sums_to(cards, 3, n, subtracts)
      and holds(table.all, n) == sums_to(cards, cards.size, n, subtracts)
      and holds(table.by_adding, n) == sums_to(cards, cards.size, n, false)
  } by {
    one_more_card(card, others, n, subtracts)
    bit_is_joined(table.within_two, above.within_two, above.of_one, card, first, end, subtracts, n)
    bit_is_joined(
      table.within_three, above.within_three, above.within_two, card, first, end, subtracts, n,
    )
  }
}

proof fn lane_has_sums(
  fixed: Totals,
  made: SumLanes,
  lane: Int,
  card: Number,
  others: [Value],
  subtracts: Bool,
  excludes_adding: Bool,
) {
  require fixed.are_of(others, 1, subtracts)
  require is_lane_joined(made.within_two, lane, fixed.within_two, fixed.of_one, card, subtracts)
  require is_lane_joined(
    made.within_three, lane, fixed.within_three, fixed.within_two, card, subtracts,
  )
  require is_lane_joined(made.all, lane, fixed.all, fixed.all, card, subtracts)
  require if excludes_adding {
    is_lane_joined(made.excluded, lane, fixed.by_adding, fixed.by_adding, card, false)
  } else {
    is_lane_joined(made.excluded, lane, fixed.of_one, only_zero, card, false)
  }

  claim made.are_of(lane, [card] + others, subtracts, excludes_adding)

  hand = [card] + others
  prove every n in 1..=largest_number {
    lane_has(made.within_two, lane, n) == sums_to(hand, 2, n, subtracts)
      and lane_has(made.within_three, lane, n) == sums_to(hand, 3, n, subtracts)
      and lane_has(made.all, lane, n) == sums_to(hand, hand.size, n, subtracts)
      and lane_has(made.excluded, lane, n)
        == if excludes_adding {
          sums_to(hand, hand.size, n, false)
        } else {
          sums_to(hand, 1, n, subtracts)
        }
  } by {
    one_more_card(card, others, n, subtracts)
    one_more_card(card, others, n, false)
  }
}
