// A bitset of a fixed size, which is two of the processor's widest vectors. A function here is
// meant to be inlined in a `simd fn`.
part block_scaling, block_shifts, proofs/block_patterns

import ./bits { has_number, is_set }
import ./range { Range }

pub const block_words = 16
pub const largest_number = 64 * block_words - 1

pub type Number = Int where 0 <= it <= largest_number

// The number n is bit n % 64 of word n / 64.
pub type Block = [u64; block_words]

pub const empty: Block = [0; block_words]

// The build tests this.
pub type Positive = Block where is_range(it, 1, largest_number)

pub const positive: Positive = of_range(Range { low: 1, high: largest_number })

// The number is in one of the blocks that are laid end to end in `words`.
pub spec fn slot_has(words: [u64], slot: Int, n: Int) -> Bool {
  0 <= n <= largest_number and has_number(words, 64 * block_words * slot + n)
}

// The block has just the numbers from `low` to `high`.
pub fn is_range(block: Block, low: Number, high: Number) -> Bool {
  claim if result {
    every n: Int { has_number(block, n) == (low <= n <= high) }
  }

  low <= high and block == of_range(Range { low, high })
}

pub fn of_range(range: Range) -> Block {
  claim every n: Int { has_number(result, n) == range.has(n) }

  var block = empty
  for at in range.low >> 6..(range.high >> 6) + 1 { block[at] = ~u64(0) }
  block[range.low >> 6] &= ~u64(0) <<% (range.low & 63)
  block[range.high >> 6] &= ~u64(0) >> (63 - (range.high & 63))
  block
}

// Returns one of the blocks that are laid end to end in `words`.
pub inline fn load(words: [u64], slot: Size) -> Block {
  claim every n: Int { has_number(result, n) == slot_has(words, slot, n) }

  start = block_words * slot
  stored = words[start..start + block_words]
  var block = empty
  for k in 0..block_words { block[k] = stored[k] }
  block
}

// Returns a slot's words, between those of the slots on both sides.
pub inline fn around(words: [u64], slot: Size) -> [u64] {
  claim result.size == 3 * block_words
  claim every n: Int { slot_has(result, 1, n) == slot_has(words, slot, n) }

  start = block_words * slot - block_words
  words[start..start + 3 * block_words]
}

pub inline fn store(edit words: [u64], slot: Int, block: Block) {
  claim every n: Int { slot_has(words, slot, n) == has_number(block, n) }
  claim every at in 0..words.size { at / block_words == slot or words[at] == (old words)[at] }

  edit stored = words[block_words * slot..block_words * slot + block_words]
  for k in 0..block_words { stored[k] = block[k] }
}

pub inline fn has(words: [u64], slot: Int, n: Number) -> Bool {
  claim result == slot_has(words, slot, n)

  (words[block_words * slot + (n >> 6)] >> (n & 63)) & 1 == 1
}

pub inline fn remove(edit words: [u64], slot: Int, n: Number) {
  claim every m: Int {
    if has_number(words, m) { has_number(old words, m) }
  }

  words[block_words * slot + (n >> 6)] &= ~(u64(1) << (n & 63))
}

pub inline fn add_if(edit block: Block, n: Number, is_member: Bool) {
  claim every m: Int {
    has_number(block, m) == (has_number(old block, m) or is_member and m == n)
  }

  block[n >> 6] |= u64(is_member) << (n & 63)
}

// The same, for a number in the first word.
pub inline fn add_small_if(edit block: Block, n: Number, is_member: Bool) {
  claim every m: Int {
    has_number(block, m) == (has_number(old block, m) or is_member and m == n)
  }

  block[0] |= u64(is_member) << n
}

pub inline fn add_all(edit block: Block, other: Block) {
  claim every n: Int {
    has_number(block, n) == (has_number(old block, n) or has_number(other, n))
  }

  for k in 0..block_words { block[k] |= other[k] }
}

pub inline fn intersection(a: Block, b: Block) -> Block {
  claim every n: Int {
    has_number(result, n) == (has_number(a, n) and has_number(b, n))
  }

  var block = empty
  for k in 0..block_words { block[k] = a[k] & b[k] }
  block
}

pub inline fn difference(a: Block, b: Block) -> Block {
  claim every n: Int {
    has_number(result, n) == (has_number(a, n) and not has_number(b, n))
  }

  var block = empty
  for k in 0..block_words { block[k] = a[k] & ~b[k] }
  block
}

pub inline fn count(block: Block) -> Int {
  claim result == block.sum(word => word.count_ones())

  var total: u64 = 0
  for k in 0..block_words { total += u64(block[k].count_ones()) }

  Int(total)
}

pub inline fn is_empty(block: Block) -> Bool {
  claim if result {
    every n: Int { not has_number(block, n) }
  }

  used_words(block) == 0
}

pub inline fn has_any_within(block: Block, word_count: Int) -> Bool {
  claim every n: Int {
    if has_number(block, n) and n < 64 * word_count { result }
  }

  used_words(block).trailing_zeros() < word_count
}

// Counts the words up to the last that isn't zero.
pub inline fn used_size(block: Block) -> Size {
  claim result <= block_words
  claim every n: Int {
    if has_number(block, n) { n < 64 * result }
  }

  u64(used_words(block)).bit_width()
}

pub inline fn smallest(block: Block) -> Number? {
  claim every n: Int {
    if has_number(block, n) { result is some(least) and least <= n }
  }

  claim if result is some(least) { has_number(block, least) }

  used = used_words(block)
  if used == 0 { return none }
  at = used.trailing_zeros()
  64 * at + block[at].trailing_zeros()
}

// Lists the members in rising order.
pub inline fn rising(block: Block) -> Members {
  claim every n: Int { result.has_left(n) == has_number(block, n) }

  Members { block, used: used_words(block) }
}

// `block` has the members that are still to come, and `used` has a bit for each word with any.
pub type Members { block: Block, used: u16 }
  claim every k in 0..block_words { ((@used >> k) & 1 == 1) == (@block[k] != 0) }

pub spec fn Members.has_left(self, n: Int) -> Bool { has_number(@block, n) }

pub Members is Iterator {
  inline fn next(edit self) -> Number? {
    claim every n: Int { (old self).has_left(n) == (@has_left(n) or result == n) }
    claim every n: Int {
      if @has_left(n) { result is some(least) and least < n }
    }

    if @used == 0 { return none }
    at = @used.trailing_zeros()
    word = @block[at]
    proof bits.lowest_bit(word)
    @block[at] = word & (word - 1)
    if @block[at] == 0 { @used &= @used - 1 }
    64 * at + word.trailing_zeros()
  }
}

inline fn used_words(block: Block) -> u16 {
  claim every k in 0..block_words { ((result >> k) & 1 == 1) == (block[k] != 0) }

  var used: u16 = 0
  for k in 0..block_words {
    used |= if block[k] != 0 { u16(1) << k } else { 0 }
  }

  used
}
