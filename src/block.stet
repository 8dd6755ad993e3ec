// A bitset of a fixed size, which is two of the processor's widest vectors. A function here is
// meant to be inlined in a `simd fn`.
part block_scaling

import ./range { Range }

pub const block_words = 16
pub const largest_number = 64 * block_words - 1

pub type Number = Int where 0 <= it <= largest_number

// The number n is bit n % 64 of word n / 64.
pub type Block = [u64; block_words]

pub const empty: Block = [0; block_words]
pub const positive = of_range(Range { low: 1, high: largest_number })

pub fn of_range(range: Range) -> Block {
  var block = empty
  for at in range.low >> 6..=range.high >> 6 { block[at] = ~u64(0) }
  block[range.low >> 6] &= ~u64(0) <<% (range.low & 63)
  block[range.high >> 6] &= ~u64(0) >> (63 - (range.high & 63))
  block
}

// Returns one of the blocks that are laid end to end in `words`.
pub inline fn load(words: [u64], slot: Int) -> Block {
  stored = words[block_words * slot..block_words * (slot + 1)]
  var block = empty
  for k in 0..block_words { block[k] = stored[k] }
  block
}

// Returns a slot's words, between those of the slots on both sides.
pub inline fn around(words: [u64], slot: Size) -> [u64] {
  words[block_words * (slot - 1)..block_words * (slot + 2)]
}

pub inline fn store(edit words: [u64], slot: Int, block: Block) {
  edit stored = words[block_words * slot..block_words * (slot + 1)]
  for k in 0..block_words { stored[k] = block[k] }
}

pub inline fn has(words: [u64], slot: Int, n: Number) -> Bool {
  (words[block_words * slot + (n >> 6)] >> (n & 63)) & 1 == 1
}

pub inline fn add(edit block: Block, n: Number) { block[n >> 6] |= u64(1) << (n & 63) }

pub inline fn add_all(edit block: Block, other: Block) {
  for k in 0..block_words { block[k] |= other[k] }
}

pub inline fn intersection(a: Block, b: Block) -> Block {
  var block = empty
  for k in 0..block_words { block[k] = a[k] & b[k] }
  block
}

pub inline fn difference(a: Block, b: Block) -> Block {
  var block = empty
  for k in 0..block_words { block[k] = a[k] & ~b[k] }
  block
}

pub inline fn count(block: Block) -> Int {
  var total: u64 = 0
  for k in 0..block_words { total = total +% u64(block[k].count_ones()) }
  Int(total)
}

pub inline fn is_empty(block: Block) -> Bool { used_words(block) == 0 }

// Counts the words up to the last that isn't zero.
pub inline fn used_size(block: Block) -> Size { u64(used_words(block)).bit_width() }

pub inline fn smallest(block: Block) -> Number? {
  used = used_words(block)
  if used == 0 { return none }
  at = used.trailing_zeros()
  64 * at + block[at].trailing_zeros()
}

// Visits the members in rising order.
pub inline fn each_member(block: Block, visit: fn(Number)) {
  var used = used_words(block)
  while used != 0 {
    at = used.trailing_zeros()
    var word = block[at]
    while word != 0 {
      visit(64 * at + word.trailing_zeros())
      word &= word - 1
    }

    used &= used - 1
  }
}

inline fn used_words(block: Block) -> u16 {
  var used: u16 = 0
  for k in 0..block_words {
    used |= if block[k] != 0 { u16(1) << k } else { 0 }
  }

  used
}

// Collects shifted blocks, as a set of numbers from -1024 to 1023. The bits that a shift pushes
// out of each word wait in `carried`, and move to the next word just once, at the end.
pub type Shifts {
  kept: Block = empty,
  carried: Block = empty,
  negative_kept: Block = empty,
  negative_carried: Block = empty,
}

pub inline fn Shifts.new() -> Shifts { Shifts {} }

// Takes in n plus each member of a block, which is the middle one of the three in `words`.
pub inline fn Shifts.add_sums(edit self, words: [u64], n: Number) {
  require words.size == 3 * block_words

  skipped = n >> 6
  wanted = lane_masks[skipped]
  var moved = empty
  for k in 0..block_words { moved[k] = words[block_words - skipped + k] & wanted[k] }
  or_shifted(edit @kept, edit @carried, moved, n & 63)
}

// Takes in each member of the middle block less n.
pub inline fn Shifts.add_differences(edit self, words: [u64], n: Number) {
  require words.size == 3 * block_words

  distance = 64 * block_words - n
  skipped = distance >> 6
  wanted = lane_masks[skipped]
  var negative = empty, moved = empty
  for k in 0..block_words { negative[k] = words[block_words - skipped + k] & wanted[k] }
  for k in 0..block_words { moved[k] = words[2 * block_words - skipped + k] & ~wanted[k] }
  or_shifted(edit @negative_kept, edit @negative_carried, negative, distance & 63)
  or_shifted(edit @kept, edit @carried, moved, distance & 63)
}

const lane_masks = List.filled_by(block_words + 1, skipped => {
  var mask = empty
  mask[skipped..].fill(~u64(0))
  mask
})

const bit_masks = List.filled_by(64, bits => ~u64(0) <<% bits)

// Drops the signs, since a difference that's below zero can be taken the other way around.
pub inline fn Shifts.magnitudes(self) -> Block {
  var signed = [u64(0); 2 * block_words + 1]
  for k in 0..block_words { signed[k + 1] = @negative_carried[k] }
  for k in 0..block_words { signed[block_words + k + 1] = @carried[k] }
  var negative = empty, mirrored = [u64(0); block_words + 1], block = empty
  for k in 0..block_words { negative[k] = (signed[k] | @negative_kept[k]).reverse_bits() }
  for k in 0..block_words { mirrored[k + 1] = negative[block_words - 1 - k] }
  for k in 0..block_words {
    block[k] = signed[block_words + k] | @kept[k] | (mirrored[k + 1] <<% 1) | (mirrored[k] >> 63)
  }

  block
}

inline fn or_shifted(edit kept: Block, edit carried: Block, block: Block, bits: Int) {
  require 0 <= bits < 64

  staying = bit_masks[bits]
  for k in 0..block_words {
    rotated = block[k].rotate_left(bits)
    kept[k] |= rotated & staying
    carried[k] |= rotated & ~staying
  }
}
