// What hands make by only adding and subtracting. The order of such steps doesn't matter, as some
// order always stays from 0 to the limit (src/signed_sums). So a hand's totals are those of its
// other cards, shifted both ways by the lowest, if the others' tables also keep the totals that are
// out of range. No other subset needs a table.
part proofs/sums

import ./bits { has_number, is_set }
import ./deck { Deck, Run, max_subset_size }
import ./rules { Value }
import ./lanes { Number, lane_has, lane_words, largest_number }
import ./signed_sums { sums_to }

// Little is shared within a run here, so it pays to waste fewer lanes than src/lanes does.
pub const lane_count = 8
pub const word_count = lane_words * lane_count

pub type Lanes = [u64; word_count]

// A set of numbers that may be negative. Bit 0 of the word `zero_word` is the number 0.
type Signed = [u64; 2 * zero_word]

// This has room for the sum of any cards, and for a shift to read past that.
const zero_word = lane_words * max_subset_size + 4

// Each has 0, for taking no cards. So they can't tell whether 0 can be made.
data Totals {
  of_one: Signed,
  within_two: Signed,
  within_three: Signed,
  all: Signed,
  by_adding: Signed,
}

spec fn holds(set: Signed, n: Int) -> Bool { has_number(set, 64 * zero_word + n) }

// They're the totals of these cards, as far out of range as `lower_count` more can bring one back.
spec fn Totals.are_of(self, cards: [Value], lower_count: Int, subtracts: Bool) -> Bool {
  every n in -128 * lower_count..128 * (lower_count + 1) {
    holds(@of_one, n) == sums_to(cards, 1, n, subtracts)
      and holds(@within_two, n) == sums_to(cards, 2, n, subtracts)
      and holds(@within_three, n) == sums_to(cards, 3, n, subtracts)
      and holds(@all, n) == sums_to(cards, cards.size, n, subtracts)
      and holds(@by_adding, n) == sums_to(cards, cards.size, n, false)
  }
}

// `tables[n]` is for a run's cards from position n up, and is shared by all hands that have those.
pub type SumTables { tables: [Totals; max_subset_size + 1], pub readonly subtracts: Bool }

// It has the tables of the run's cards from this position up.
pub spec fn SumTables.are_for(self, deck: Deck, run: Run, first: Int) -> Bool {
  every at in max(first, 0)..=run.size {
    @tables[at].are_of(deck.pile_of(run.kinds[at..run.size]), at, @subtracts)
  }
}

pub fn SumTables.new(subtracts: Bool) -> SumTables {
  claim result.subtracts == subtracts
  claim every deck: Deck {
    every run: Run { result.are_for(deck, run, run.size) }
  }

  zero = only_zero
  nothing = Totals {
    of_one: zero,
    within_two: zero,
    within_three: zero,
    all: zero,
    by_adding: zero,
  }

  SumTables { tables: [nothing; max_subset_size + 1], subtracts }
}

// Rebuilds the tables that have a card which has changed since the last run.
pub inline fn SumTables.start_run(edit self, deck: Deck, run: Run) {
  proved require run.highest_change < run.size and @are_for(deck, run, run.highest_change + 1)
  claim @subtracts == old @subtracts and @are_for(deck, run, 1)

  for at in reverse 2..run.highest_change + 1 {
    @take_card(deck, run, at, 4, (2 * zero_word - 8) / 8)
  }

  // The last of them is only needed as far out of range as the lowest card can bring it back.
  @take_card(deck, run, 1, zero_word - lane_words, 1)
}

// What each lane's hand makes. `excluded` is what it makes by adding, or else just its cards.
pub data SumLanes { within_two: Lanes, within_three: Lanes, all: Lanes, excluded: Lanes }

// `lowest` has the lowest card of each hand, in both words of its lane. With `words` 1, they all
// have to be below 64.
pub inline fn SumTables.made<words>(self, lowest: Lanes, excludes_adding: Bool) -> SumLanes {
  claim every deck: Deck {
    every run: Run {
      every lane in 0..lane_count {
        every card: Number {
          if @are_for(deck, run, 1) and has_card(lowest, lane, card, words) {
            result.are_of(lane, [card] + run.fixed(deck), @subtracts, excludes_adding)
          }
        }
      }
    }
  } by {
    lane_has_sums(@tables[1], result, lane, card, run.fixed(deck), @subtracts, excludes_adding)
  }

  fixed = @tables[1]
  SumLanes {
    within_two: join_lanes<words>(fixed.within_two, fixed.of_one, lowest, @subtracts),
    within_three: join_lanes<words>(fixed.within_three, fixed.within_two, lowest, @subtracts),
    all: join_lanes<words>(fixed.all, fixed.all, lowest, @subtracts),
    excluded: if excludes_adding {
      join_lanes<words>(fixed.by_adding, fixed.by_adding, lowest, false)
    } else {
      join_lanes<words>(fixed.of_one, only_zero, lowest, false)
    },
  }
}

pub spec fn has_card(cards: Lanes, lane: Int, card: Number, words: Int) -> Bool {
  0 <= lane < lane_count
    and cards[2 * lane] == card
    and cards[2 * lane + 1] == card
    and (words != 1 or card < 64)
}

pub spec fn SumLanes.are_of(
  self,
  lane: Int,
  hand: [Value],
  subtracts: Bool,
  excludes_adding: Bool,
) -> Bool {
  every n in 1..=largest_number {
    lane_has(@within_two, lane, n) == sums_to(hand, 2, n, subtracts)
      and lane_has(@within_three, lane, n) == sums_to(hand, 3, n, subtracts)
      and lane_has(@all, lane, n) == sums_to(hand, hand.size, n, subtracts)
      and lane_has(@excluded, lane, n)
        == if excludes_adding {
          sums_to(hand, hand.size, n, false)
        } else {
          sums_to(hand, 1, n, subtracts)
        }
  }
}

// Builds some rows of eight words of a table, from the one above it.
inline fn SumTables.take_card(
  edit self,
  deck: Deck,
  run: Run,
  at: Int,
  first_word: Int,
  row_count: Int,
) {
  proved require 0 < at < run.size and @are_for(deck, run, at + 1)
  proved require 2 <= first_word <= zero_word - 2 * at
    and zero_word + 2 * (at + 1) <= first_word + 8 * row_count
  claim @subtracts == old @subtracts and @are_for(deck, run, at)

  (card, subtracts): (Number, Bool) = (deck.numbers[run.kinds[at]], @subtracts)
  @tables.edit_two(
    at,
    at + 1,
    (edit table, edit above) => table.join(above, card, first_word, row_count, subtracts),
  )
  spec others = deck.pile_of(run.kinds[at + 1..run.size])
  prove deck.pile_of(run.kinds[at..run.size]) == [card] + others
  proof table_has_sums(
    @tables[at],
    @tables[at + 1],
    card,
    others,
    at,
    first_word,
    first_word + 8 * row_count,
    subtracts,
  )
}

inline fn Totals.join(
  edit self,
  above: Totals,
  card: Number,
  first_word: Int,
  row_count: Int,
  subtracts: Bool,
) {
  claim @are_joined(above, card, first_word, first_word + 8 * row_count, subtracts)

  for row in 0..row_count {
    word = first_word + 8 * row
    join_row(edit @of_one, above.of_one, only_zero, word, card, subtracts)
    join_row(edit @within_two, above.within_two, above.of_one, word, card, subtracts)
    join_row(edit @within_three, above.within_three, above.within_two, word, card, subtracts)
    join_row(edit @all, above.all, above.all, word, card, subtracts)
    join_row(edit @by_adding, above.by_adding, above.by_adding, word, card, false)
  }
}

// The build tests this.
type OnlyZero = Signed where every k in 0..2 * zero_word { it[k] == u64(k == zero_word) }

const only_zero: OnlyZero = zero_set()

fn zero_set() -> Signed {
  var zero: Signed = [0; 2 * zero_word]
  zero[zero_word] = 1
  zero
}

// These two join the members of `kept` with those of `moved` plus the card, and perhaps less it.
inline fn join_row(
  edit out: Signed,
  kept: Signed,
  moved: Signed,
  word: Int,
  card: Number,
  subtracts: Bool,
) {
  claim is_joined(out, kept, moved, card, word, word + 8, subtracts)
  claim every k in 0..min(word, 2 * zero_word) { out[k] == (old out)[k] }

  var row = [u64(0); 8]
  for k in 0..8 { row[k] = with_sums(kept, moved, word + k, card) }

  if subtracts {
    for k in 0..8 { row[k] = with_differences(row[k], moved, word + k, card) }
  }

  for k in 0..8 { out[word + k] = row[k] }
}

inline fn join_lanes<words>(kept: Signed, moved: Signed, cards: Lanes, subtracts: Bool) -> Lanes {
  claim every lane in 0..lane_count {
    every card: Number {
      if has_card(cards, lane, card, words) {
        is_lane_joined(result, lane, kept, moved, card, subtracts)
      }
    }
  } by {
    prove is_word_joined(result[2 * lane], kept, moved, card, zero_word, subtracts)
    prove is_word_joined(result[2 * lane + 1], kept, moved, card, zero_word + 1, subtracts)
  }

  var made: Lanes = [0; word_count]
  for k in 0..word_count {
    made[k] = lane_with_sums<words>(kept, moved, zero_word + (k & 1), cards[k])
  }

  if not subtracts { return made }

  for k in 0..word_count {
    made[k] = lane_with_differences<words>(made[k], moved, zero_word + (k & 1), cards[k])
  }

  made
}

// These two give one word of a row.
inline fn with_sums(kept: Signed, moved: Signed, at: Int, card: Number) -> u64 {
  claim is_word_joined(result, kept, moved, card, at, false)

  (from, bits) = (at - (card >> 6), card & 63)
  kept[at] | (moved[from] <<% bits) | ((moved[from - 1] >> 1) >> (63 - bits))
}

inline fn with_differences(sums: u64, moved: Signed, at: Int, card: Number) -> u64 {
  claim if at >= 0 { has_differences(result, sums, moved, card, at) }

  (from, bits) = (at + (card >> 6), card & 63)
  word = sums | (moved[from] >> bits) | ((moved[from + 1] <<% 1) <<% (63 - bits))
  proof if at >= 0 { differences_join(word, sums, moved, card, at) }
  word
}

// These two give one word of a lane. It takes the bits that it needs from two others, and then
// rotates them into place.
inline fn lane_with_sums<words>(kept: Signed, moved: Signed, at: Int, card: u64) -> u64 {
  claim if is_card(card, words) { is_word_joined(result, kept, moved, Int(card), at, false) }

  bits = Int(card & 63)
  word = if words == 1 or card < 64 { moved[at] } else { moved[at - 1] }
  below = if words == 1 or card < 64 { moved[at - 1] } else { moved[at - 2] }
  proof blend_turns(word, below, bits)
  kept[at] | blend(word, below, ~u64(0) >> bits).rotate_left(bits)
}

inline fn lane_with_differences<words>(sums: u64, moved: Signed, at: Int, card: u64) -> u64 {
  claim if is_card(card, words) and at >= 0 { has_differences(result, sums, moved, Int(card), at) }

  bits = Int(card & 63)
  word = if words == 1 or card < 64 { moved[at] } else { moved[at + 1] }
  above = if words == 1 or card < 64 { moved[at + 1] } else { moved[at + 2] }
  joined = sums | blend(word, above, ~u64(0) <<% bits).rotate_right(bits)
  proof if is_card(card, words) and at >= 0 {
    blend_turns(word, above, bits)
    differences_join(joined, sums, moved, Int(card), at)
  }

  joined
}

inline fn blend(first: u64, second: u64, from_first: u64) -> u64 {
  (first & from_first) | (second & ~from_first)
}
