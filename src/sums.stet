// What hands make by only adding and subtracting. The order of such steps doesn't matter, as some
// order always stays from 0 to the limit: take a card away whenever that's possible, and otherwise
// add one. So a hand's totals are those of its other cards, shifted both ways by the lowest, if the
// others' tables also keep the totals that are out of range. No other subset needs a table.
import ./deck { Run, max_hand_size }
import ./rules { Value }
import ./lanes { Number, lane_words }

// Little is shared within a run here, so it pays to waste fewer lanes than src/lanes does.
pub const lane_count = 8
pub const word_count = lane_words * lane_count

pub type Lanes = [u64; word_count]

// A set of numbers that may be negative. Bit 0 of the word `zero_word` is the number 0.
type Signed = [u64; 2 * zero_word]

// This has room for the sum of any cards, and for a shift to read past that.
const zero_word = lane_words * max_hand_size + 4

// Each has 0, for taking no cards. So they can't tell whether 0 can be made.
data Totals {
  of_one: Signed,
  within_two: Signed,
  within_three: Signed,
  all: Signed,
  by_adding: Signed,
}

// `tables[n]` is for a run's cards from position n up, and is shared by all hands that have those.
pub type SumTables { tables: [Totals; max_hand_size + 1], subtracts: Bool }

pub fn SumTables.new(subtracts: Bool) -> SumTables {
  zero = only_zero
  nothing = Totals {
    of_one: zero,
    within_two: zero,
    within_three: zero,
    all: zero,
    by_adding: zero,
  }

  SumTables { tables: [nothing; max_hand_size + 1], subtracts }
}

// Rebuilds the tables that have a card which has changed since the last run.
pub inline fn SumTables.start_run(edit self, numbers: [Value], run: Run) {
  for at in reverse 2..=run.highest_change {
    @take_card(at, numbers[run.kinds[at]], 4, (2 * zero_word - 8) / 8)
  }

  // The last of them is only needed as far out of range as the lowest card can bring it back.
  @take_card(1, numbers[run.kinds[1]], zero_word - lane_words, 1)
}

// What each lane's hand makes. `excluded` is what it makes by adding, or else just its cards.
pub data SumLanes { within_two: Lanes, within_three: Lanes, all: Lanes, excluded: Lanes }

// `lowest` has the lowest card of each hand, in both words of its lane. With `words` 1, they all
// have to be below 64.
pub inline fn SumTables.made<words>(self, lowest: Lanes, excludes_adding: Bool) -> SumLanes {
  fixed = @tables[1]
  SumLanes {
    within_two: join_lanes<words>(fixed.within_two, fixed.of_one, lowest, @subtracts),
    within_three: join_lanes<words>(fixed.within_three, fixed.within_two, lowest, @subtracts),
    all: join_lanes<words>(fixed.all, fixed.all, lowest, @subtracts),
    excluded: if excludes_adding {
      join_lanes<words>(fixed.by_adding, fixed.by_adding, lowest, false)
    } else {
      join_lanes<words>(fixed.of_one, only_zero, lowest, false)
    },
  }
}

// Builds some rows of eight words of a table, from the one above it.
inline fn SumTables.take_card(edit self, at: Int, card: Number, first_word: Int, row_count: Int) {
  subtracts = @subtracts
  @tables.edit_two(at, at + 1, (edit table, edit above) => {
    for row in 0..row_count {
      word = first_word + 8 * row
      join_row(edit table.of_one, above.of_one, only_zero, word, card, subtracts)
      join_row(edit table.within_two, above.within_two, above.of_one, word, card, subtracts)
      join_row(edit table.within_three, above.within_three, above.within_two, word, card, subtracts)
      join_row(edit table.all, above.all, above.all, word, card, subtracts)
      join_row(edit table.by_adding, above.by_adding, above.by_adding, word, card, false)
    }
  })
}

const only_zero = zero_set()

fn zero_set() -> Signed {
  var zero: Signed = [0; 2 * zero_word]
  zero[zero_word] = 1
  zero
}

// These two join the members of `kept` with those of `moved` plus the card, and perhaps less it.
inline fn join_row(
  edit out: Signed,
  kept: Signed,
  moved: Signed,
  word: Int,
  card: Number,
  subtracts: Bool,
) {
  (skipped, bits) = (card >> 6, card & 63)
  var row = [u64(0); 8]
  for k in 0..8 {
    from = word + k - skipped
    row[k] = kept[word + k] | (moved[from] <<% bits) | ((moved[from - 1] >> 1) >> (63 - bits))
  }

  if subtracts {
    for k in 0..8 {
      from = word + k + skipped
      row[k] |= (moved[from] >> bits) | ((moved[from + 1] <<% 1) <<% (63 - bits))
    }
  }

  for k in 0..8 { out[word + k] = row[k] }
}

// Each word takes the bits that it needs from two others, and then rotates them into place.
inline fn join_lanes<words>(kept: Signed, moved: Signed, cards: Lanes, subtracts: Bool) -> Lanes {
  var made = lanes.repeated<word_count>([kept[zero_word], kept[zero_word + 1]])
  for k in 0..word_count {
    (at, bits) = (zero_word + (k & 1), Int(cards[k] & 63))
    word = if words == 1 or cards[k] < 64 { moved[at] } else { moved[at - 1] }
    below = if words == 1 or cards[k] < 64 { moved[at - 1] } else { moved[at - 2] }
    made[k] |= blend(word, below, ~u64(0) >> bits).rotate_left(bits)
  }

  if not subtracts { return made }

  for k in 0..word_count {
    (at, bits) = (zero_word + (k & 1), Int(cards[k] & 63))
    word = if words == 1 or cards[k] < 64 { moved[at] } else { moved[at + 1] }
    above = if words == 1 or cards[k] < 64 { moved[at + 1] } else { moved[at + 2] }
    made[k] |= blend(word, above, ~u64(0) <<% bits).rotate_right(bits)
  }

  made
}

inline fn blend(first: u64, second: u64, from_first: u64) -> u64 {
  (first & from_first) | (second & ~from_first)
}
