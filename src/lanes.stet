// The bitsets of several subsets side by side, for limits that fit in two words. One instruction
// then shifts, multiplies or divides them all. A function here is meant to be inlined in a
// `simd fn`.
part lanes_scaling, proofs/lane_patterns

import ./bits { has_number, is_set }
import ./range { Range }

pub const lane_count = 16  // A deck has to have this many spare slots.
pub const lane_words = 2
pub const largest_number = 64 * lane_words - 1

pub const word_count = lane_words * lane_count

pub type Number = Int where 0 <= it <= largest_number

// The number n is bit n % 64 of word n / 64.
pub type Lane = [u64; lane_words]
pub type Lanes = [u64; word_count]

pub const empty: Lane = [0; lane_words]

// The number is in one of the lanes that are laid end to end in `words`.
pub spec fn lane_has(words: [u64], slot: Int, n: Int) -> Bool {
  0 <= n <= largest_number
    and 0 <= slot < words.size / lane_words
    and is_set(words[lane_words * slot + n / 64], n % 64)
}

pub fn lane_of(range: Range) -> Lane {
  claim every n: Int { has_number(result, n) == range.has(n) }

  var lane: Lane = [0; lane_words]
  for member in range.low..range.high + 1 { add(edit lane, member) }

  lane
}

pub inline fn add(edit lane: Lane, member: Number) {
  claim every n: Int {
    has_number(lane, n) == (has_number(old lane, n) or n == member)
  }

  lane[member >> 6] |= u64(1) << (member & 63)
}

pub spec fn with(lane: Lane, member: Number) -> Lane {
  opaque

  claim every n: Int {
    has_number(result, n) == (has_number(lane, n) or n == member)
  }

  bit = u64(1) << (member & 63)
  if member < 64 { [lane[0] | bit, lane[1]] } else { [lane[0], lane[1] | bit] }
}

pub inline fn either(a: Lane, b: Lane) -> Lane {
  claim every n: Int {
    has_number(result, n) == (has_number(a, n) or has_number(b, n))
  }

  [a[0] | b[0], a[1] | b[1]]
}

pub inline fn without(a: Lane, b: Lane) -> Lane {
  claim every n: Int {
    has_number(result, n) == (has_number(a, n) and not has_number(b, n))
  }

  [a[0] & ~b[0], a[1] & ~b[1]]
}

// Lists the members above zero, in rising order.
pub inline fn positives(lane: Lane) -> Members {
  claim every n: Int { result.has_left(n) == (n > 0 and has_number(lane, n)) }

  Members { low: lane[0] & ~u64(1), high: lane[1] }
}

pub type Members { low: u64, high: u64 }

pub spec fn Members.has_left(self, n: Int) -> Bool { is_set(@low, n) or is_set(@high, n - 64) }

pub Members is Iterator {
  inline fn next(edit self) -> Number? {
    claim every n: Int { (old self).has_left(n) == (@has_left(n) or result == n) }
    claim if result is none {
      every n: Int { not @has_left(n) }
    }

    // This is one test and not one for each word, so that a loop has only one end to predict.
    if @low | @high == 0 { return none }
    proof bits.lowest_bit(if @low == 0 { @high } else { @low })
    member = @low.trailing_zeros() + Int(@low == 0) * @high.trailing_zeros()
    @high &= @high -% u64(@low == 0)
    @low &= @low -% 1
    member
  }
}

// The functions that take `n` work on that many words, which is two for each lane.
pub inline fn count<n>(lanes: [u64; n], lane: Int) -> Int {
  lanes[lane_words * lane].count_ones() + lanes[lane_words * lane + 1].count_ones()
}

pub inline fn repeated<n>(lane: Lane) -> [u64; n] {
  claim every at in 0..n / lane_words {
    every m: Int { lane_has(result, at, m) == has_number(lane, m) }
  }

  var lanes = [u64(0); n]
  for k in 0..n { lanes[k] = lane[k & 1] }
  lanes
}

// Returns one of the lanes that are laid end to end in `words`.
pub inline fn load_one(words: [u64], slot: Size) -> Lane {
  claim every n: Int { has_number(result, n) == lane_has(words, slot, n) }

  [words[lane_words * slot], words[lane_words * slot + 1]]
}

// Returns that lane and those after it.
pub inline fn load<n>(words: [u64], slot: Size) -> [u64; n] {
  claim every k in 0..n { result[k] == words[lane_words * slot + k] }

  claim every lane in 0..n / lane_words {
    every m: Int { lane_has(result, lane, m) == lane_has(words, slot + lane, m) }
  }

  start = lane_words * slot
  stored = words[start..start + n]
  var lanes = [u64(0); n]
  for k in 0..n { lanes[k] = stored[k] }
  lanes
}

// Returns the words from this slot on.
pub inline fn from_slot(words: [u64], slot: Size) -> [u64] {
  claim every at: Int {
    every n: Int {
      lane_has(result, at, n) == (at >= 0 and lane_has(words, slot + at, n))
    }
  }

  words[lane_words * slot..]
}

pub inline fn store_one(edit words: [u64], slot: Size, lane: Lane) {
  claim every at: Int {
    every n: Int {
      lane_has(words, at, n)
        == if at == slot { has_number(lane, n) } else { lane_has(old words, at, n) }
    }
  }

  (words[lane_words * slot], words[lane_words * slot + 1]) = (lane[0], lane[1])
}

// Stores the first `count` lanes from this slot on.
pub inline fn store<n>(edit words: [u64], slot: Size, lanes: [u64; n], count: Size) {
  claim every at: Int {
    every m: Int {
      lane_has(words, at, m)
        == if slot <= at < slot + count {
          lane_has(lanes, at - slot, m)
        } else {
          lane_has(old words, at, m)
        }
    }
  }

  words[lane_words * slot..lane_words * (slot + count)].copy_from(lanes[..lane_words * count])
}

pub inline fn add_all(edit lanes: Lanes, other: Lanes) {
  claim every lane: Int {
    every m: Int {
      lane_has(lanes, lane, m) == (lane_has(old lanes, lane, m) or lane_has(other, lane, m))
    }
  }

  for k in 0..word_count { lanes[k] |= other[k] }
}

pub inline fn intersection<n>(a: [u64; n], b: [u64; n]) -> [u64; n] {
  claim every lane: Int {
    every m: Int {
      lane_has(result, lane, m) == (lane_has(a, lane, m) and lane_has(b, lane, m))
    }
  }

  var lanes = [u64(0); n]
  for k in 0..n { lanes[k] = a[k] & b[k] }
  lanes
}

pub inline fn difference<n>(a: [u64; n], b: [u64; n]) -> [u64; n] {
  claim every lane: Int {
    every m: Int {
      lane_has(result, lane, m) == (lane_has(a, lane, m) and not lane_has(b, lane, m))
    }
  }

  var lanes = [u64(0); n]
  for k in 0..n { lanes[k] = a[k] & ~b[k] }
  lanes
}

// Empties all but the first `count` lanes.
pub inline fn first_lanes<n>(lanes: [u64; n], count: Int) -> [u64; n] {
  claim every lane: Int {
    every m: Int {
      lane_has(result, lane, m) == (lane < count and lane_has(lanes, lane, m))
    }
  }

  var kept = [u64(0); n]
  for k in 0..n {
    kept[k] = if k < lane_words * count { lanes[k] } else { 0 }
  }

  kept
}

// Collects shifted lanes. Each word is rotated where it stands, and its bits are kept apart by how
// many words they have yet to move, which is done just once, at the end.
pub type Shifts {
  up_one: Lanes = [0; word_count],
  staying: Lanes = [0; word_count],
  down_one: Lanes = [0; word_count],
  down_two: Lanes = [0; word_count],
}

pub spec fn Shifts.holds(self, lane: Int, n: Int) -> Bool {
  lane_has(@staying, lane, n)
    or lane_has(@up_one, lane, n - 64)
    or lane_has(@down_one, lane, n + 64)
    or lane_has(@down_two, lane, n + 128)
}

pub inline fn Shifts.new() -> Shifts {
  claim every lane: Int {
    every n: Int { not result.holds(lane, n) }
  }

  Shifts {}
}

// Takes in n plus each member of each lane.
pub inline fn Shifts.add_sums(edit self, lanes: Lanes, n: Number) {
  claim every lane in 0..lane_count {
    every m in -largest_number..=largest_number {
      @holds(lane, m) == ((old self).holds(lane, m) or lane_has(lanes, lane, m - n))
    }
  }

  shift = shift_masks[n]
  for k in 0..word_count {
    invariant took_bits(@staying, old @staying, lanes, k, -n)
      and took_bits(@up_one, old @up_one, lanes, k, 64 - n)

    proof masks_sort_bits(lanes[k], n)
    rotated = lanes[k].rotate_left(n & 63)
    @staying[k] |= rotated & shift.sum_staying
    @up_one[k] |= rotated & shift.sum_up_one
  }
}

// Takes in each member of each lane less n.
pub inline fn Shifts.add_differences(edit self, lanes: Lanes, n: Number) {
  claim every lane in 0..lane_count {
    every m in -largest_number..=largest_number {
      @holds(lane, m) == ((old self).holds(lane, m) or lane_has(lanes, lane, m + n))
    }
  }

  shift = shift_masks[n]
  for k in 0..word_count {
    invariant @up_one == old @up_one and took_bits(@staying, old @staying, lanes, k, n)
    invariant took_bits(@down_one, old @down_one, lanes, k, n - 64)
      and took_bits(@down_two, old @down_two, lanes, k, n - 128)

    proof masks_sort_bits(lanes[k], n)
    rotated = lanes[k].rotate_right(n & 63)
    @staying[k] |= rotated & shift.staying
    @down_one[k] |= rotated & shift.down_one
    @down_two[k] |= rotated & shift.down_two
  }
}

// Drops the signs, since a difference that's below zero can be taken the other way around.
pub inline fn Shifts.magnitudes(self) -> Lanes {
  claim every lane in 0..lane_count {
    every n in 0..=largest_number {
      lane_has(result, lane, n) == (@holds(lane, n) or @holds(lane, -n))
    }
  }

  // Each lane's first word has the numbers from -1 down to -64, and its second has the rest.
  var negative: Lanes = [0; word_count], lanes: Lanes = [0; word_count]
  for k in 0..word_count {
    word = @down_two[k ^ 1] | (if k & 1 == 0 { @down_one[k] } else { 0 })
    negative[k] = word.reverse_bits()
  }

  for k in 0..word_count {
    from_other = if k & 1 == 0 {
      @down_one[k ^ 1]
    } else {
      @up_one[k ^ 1] | (negative[k ^ 1] >> 63)
    }

    lanes[k] = @staying[k] | from_other | (negative[k] <<% 1)
  }

  lanes
}

// Where the bits of a word go once it has been rotated, for a sum and then for a difference.
data ShiftMasks { sum_staying: u64, sum_up_one: u64, staying: u64, down_one: u64, down_two: u64 }

// The build tests this.
type AllMasks = List<ShiftMasks>
  where it.size == largest_number + 1 and every n in 0..it.size { it[n] == masks_for(n) }

const shift_masks: AllMasks = List.filled_by(largest_number + 1, masks_for)

fn masks_for(n: Int) -> ShiftMasks {
  (up, down) = (~u64(0) <<% (n & 63), ~u64(0) >> (n & 63))
  if n < 64 {
    ShiftMasks { sum_staying: up, sum_up_one: ~up, staying: down, down_one: ~down, down_two: 0 }
  } else {
    ShiftMasks { sum_staying: 0, sum_up_one: up, staying: 0, down_one: down, down_two: ~down }
  }
}

// Each bit of the first `count` words gained the bit that's `offset` above it in the same word of
// `lanes`.
spec fn took_bits(after: Lanes, before: Lanes, lanes: Lanes, count: Int, offset: Int) -> Bool {
  every k in 0..word_count {
    every bit in 0..64 {
      is_set(after[k], bit)
        == (is_set(before[k], bit) or k < count and is_set(lanes[k], bit + offset))
    }
  }
}

proof fn masks_sort_bits(word: u64, n: Number) {
  spec masks = shift_masks[n]
  spec left = word.rotate_left(n & 63)
  spec right = word.rotate_right(n & 63)
  claim every bit in 0..64 {
    is_set(left & masks.sum_staying, bit) == is_set(word, bit - n)
      and is_set(left & masks.sum_up_one, bit) == is_set(word, bit + 64 - n)
  }

  claim every bit in 0..64 {
    is_set(right & masks.staying, bit) == is_set(word, bit + n)
      and is_set(right & masks.down_one, bit) == is_set(word, bit + n - 64)
      and is_set(right & masks.down_two, bit) == is_set(word, bit + n - 128)
  }

  prove masks == masks_for(n)
}
