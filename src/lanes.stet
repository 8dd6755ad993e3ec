// The bitsets of several subsets side by side, for limits that fit in two words. One instruction
// then shifts, multiplies or divides them all. A function here is meant to be inlined in a
// `simd fn`.
part lanes_scaling

import ./range { Range }

pub const lane_count = 16  // A deck has to have this many spare slots.
pub const lane_words = 2
pub const largest_number = 64 * lane_words - 1

pub const word_count = lane_words * lane_count

pub type Number = Int where 0 <= it <= largest_number

// The number n is bit n % 64 of word n / 64.
pub type Lane = [u64; lane_words]
pub type Lanes = [u64; word_count]

pub fn lane_of(range: Range) -> Lane {
  var lane: Lane = [0; lane_words]
  for n in range.low..=range.high { lane[n >> 6] |= u64(1) << (n & 63) }
  lane
}

pub inline fn has(lane: Lane, n: Number) -> Bool { (lane[n >> 6] >> (n & 63)) & 1 == 1 }

pub inline fn add(edit lane: Lane, n: Number) { lane[n >> 6] |= u64(1) << (n & 63) }

// Visits the members above zero, in rising order.
pub inline fn each_positive(lane: Lane, visit: fn(Number)) {
  var low = lane[0] & ~1, high = lane[1]

  // This is one loop and not one for each word, so that it has only one end to predict.
  for _ in 0..low.count_ones() + high.count_ones() {
    visit(low.trailing_zeros() + Int(low == 0) * high.trailing_zeros())
    high &= high -% u64(low == 0)
    low &= low -% 1
  }
}

// The functions that take `n` work on that many words, which is two for each lane.
pub inline fn count<n>(lanes: [u64; n], lane: Int) -> Int {
  lanes[lane_words * lane].count_ones() + lanes[lane_words * lane + 1].count_ones()
}

pub inline fn repeated<n>(lane: Lane) -> [u64; n] {
  var lanes = [u64(0); n]
  for k in 0..n { lanes[k] = lane[k & 1] }
  lanes
}

// Returns one of the lanes that are laid end to end in `words`.
pub inline fn load_one(words: [u64], slot: Size) -> Lane {
  [words[lane_words * slot], words[lane_words * slot + 1]]
}

// Returns that lane and those after it.
pub inline fn load<n>(words: [u64], slot: Size) -> [u64; n] {
  start = lane_words * slot
  stored = words[start..start + n]
  var lanes = [u64(0); n]
  for k in 0..n { lanes[k] = stored[k] }
  lanes
}

pub inline fn add_all(edit lanes: Lanes, other: Lanes) {
  for k in 0..word_count { lanes[k] |= other[k] }
}

pub inline fn intersection<n>(a: [u64; n], b: [u64; n]) -> [u64; n] {
  var lanes = [u64(0); n]
  for k in 0..n { lanes[k] = a[k] & b[k] }
  lanes
}

pub inline fn difference<n>(a: [u64; n], b: [u64; n]) -> [u64; n] {
  var lanes = [u64(0); n]
  for k in 0..n { lanes[k] = a[k] & ~b[k] }
  lanes
}

// Empties all but the first `count` lanes.
pub inline fn first_lanes<n>(lanes: [u64; n], count: Int) -> [u64; n] {
  var kept = [u64(0); n]
  for k in 0..n {
    kept[k] = if k < lane_words * count { lanes[k] } else { 0 }
  }

  kept
}

// Collects shifted lanes. Each word is rotated where it stands, and its bits are kept apart by how
// many words they have yet to move, which is done just once, at the end.
pub type Shifts {
  up_one: Lanes = [0; word_count],
  staying: Lanes = [0; word_count],
  down_one: Lanes = [0; word_count],
  down_two: Lanes = [0; word_count],
}

pub inline fn Shifts.new() -> Shifts { Shifts {} }

// Takes in n plus each member of each lane.
pub inline fn Shifts.add_sums(edit self, lanes: Lanes, n: Number) {
  shift = shift_masks[n]
  for k in 0..word_count {
    rotated = lanes[k].rotate_left(n & 63)
    @staying[k] |= rotated & shift.sum_staying
    @up_one[k] |= rotated & shift.sum_up_one
  }
}

// Takes in each member of each lane less n.
pub inline fn Shifts.add_differences(edit self, lanes: Lanes, n: Number) {
  shift = shift_masks[n]
  for k in 0..word_count {
    rotated = lanes[k].rotate_right(n & 63)
    @staying[k] |= rotated & shift.staying
    @down_one[k] |= rotated & shift.down_one
    @down_two[k] |= rotated & shift.down_two
  }
}

// Drops the signs, since a difference that's below zero can be taken the other way around.
pub inline fn Shifts.magnitudes(self) -> Lanes {
  // Each lane's first word has the numbers from -1 down to -64, and its second has the rest.
  var negative: Lanes = [0; word_count], lanes: Lanes = [0; word_count]
  for k in 0..word_count {
    word = @down_two[k ^ 1] | (if k & 1 == 0 { @down_one[k] } else { 0 })
    negative[k] = word.reverse_bits()
  }

  for k in 0..word_count {
    from_other = if k & 1 == 0 {
      @down_one[k ^ 1]
    } else {
      @up_one[k ^ 1] | (negative[k ^ 1] >> 63)
    }

    lanes[k] = @staying[k] | from_other | (negative[k] <<% 1)
  }

  lanes
}

// Where the bits of a word go once it has been rotated, for a sum and then for a difference.
data ShiftMasks { sum_staying: u64, sum_up_one: u64, staying: u64, down_one: u64, down_two: u64 }

const shift_masks = List.filled_by(largest_number + 1, masks_for)

fn masks_for(n: Int) -> ShiftMasks {
  (up, down) = (~u64(0) <<% (n & 63), ~u64(0) >> (n & 63))
  if n < 64 {
    ShiftMasks { sum_staying: up, sum_up_one: ~up, staying: down, down_one: ~down, down_two: 0 }
  } else {
    ShiftMasks { sum_staying: 0, sum_up_one: up, staying: 0, down_one: down, down_two: ~down }
  }
}
