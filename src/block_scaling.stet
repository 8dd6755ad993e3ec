// Multiplies or divides every member of a block at once. Each is a shuffle of the block's bytes,
// by a pattern that's worked out when the program is built.
part of block

import masks

// A product that fits in a block has a factor no larger than this.
pub const largest_small_factor = 31

pub const half_words = block_words / 2

// For each small factor, one half of the block of the numbers that it multiplies or divides.
pub type Partners = [Half; largest_small_factor + 1]
pub type Half = [u64; half_words]

pub inline fn no_partners() -> Partners { [[0; half_words]; largest_small_factor + 1] }

// Returns the lower half of a slot's block if `half` is 0, and the upper if it's 1.
pub inline fn load_half(words: [u64], slot: Size, half: Int) -> Half {
  start = block_words * slot + half_words * half
  stored = words[start..start + half_words]
  var loaded: Half = [0; half_words]
  for k in 0..half_words { loaded[k] = stored[k] }
  loaded
}

const block_bytes = 8 * block_words

// Collects products.
pub type Products { bytes: [u8; block_bytes] = [0; block_bytes] }

pub inline fn Products.new() -> Products { Products {} }

// Takes in each small factor times each of its partners. Here and below, if `first_half` is 1, the
// products in the lower half are left out.
pub inline fn Products.add_small<first_half>(edit self, partners: Partners) {
  for stretch in small_stretches {
    @add_stretched<first_half>(partners[stretch.factor], stretch.pattern)
  }
}

// Takes in a factor that isn't small times each member of a block.
pub inline fn Products.add_large<first_half>(edit self, factor: Number, lower: Half) {
  require largest_small_factor < factor <= largest_number / 2

  @add_stretched<first_half>(lower, large_stretches[factor - largest_small_factor - 1])
}

pub inline fn Products.block(self) -> Block {
  var block = empty
  for k in 0..block_words { block[k] = @bytes.load_le64(8 * k) }
  block
}

// Adds the whole quotients of each small factor's partners by it. It may skip any below `least`.
pub inline fn add_small_quotients(edit quotients: Block, partners: [Partners; 2], least: Number) {
  for shrink in shrinks {
    if shrink.largest_quotient < least { break }

    source = half_bytes(partners[shrink.half][shrink.divisor])
    quotients[shrink.largest_quotient >> 6] |= masks.bitmask_x64(
      k => source[Int(shrink.byte[k] & 63)] & shrink.bit[k] != 0
    )
  }
}

// Byte k of the products gets `set[k]` if byte `byte[k]` of the block has `bit[k]`.
data StretchPattern {
  byte: [u8; block_bytes] = [0; block_bytes],
  bit: [u8; block_bytes] = [0; block_bytes],
  set: [u8; block_bytes] = [0; block_bytes],
}

data SmallStretch { factor: Int where 0 <= it <= largest_small_factor, pattern: StretchPattern }

// Bit k of one word of quotients is `bit[k]` of byte `byte[k]` in one half of the block.
data Shrink {
  divisor: Int where 0 <= it <= largest_small_factor,
  half: Int where 0 <= it <= 1,
  largest_quotient: Number = 0,
  byte: [u8; 64] = [0; 64],
  bit: [u8; 64] = [0; 64],
}

const small_stretches = list_small_stretches()

const large_stretches = List.filled_by(
  largest_number / 2 - largest_small_factor,
  at => stretch_pattern(largest_small_factor + 1 + at, 0),
)

const shrinks = list_shrinks()

inline fn Products.add_stretched<first_half>(edit self, lower: Half, pattern: StretchPattern) {
  source = half_bytes(lower)  // Twice any number in the other half is too large.
  for k in 64 * first_half..block_bytes {
    is_member = source[Int(pattern.byte[k] & 63)] & pattern.bit[k] != 0
    @bytes[k] |= if is_member { pattern.set[k] } else { 0 }
  }
}

inline fn half_bytes(half: Half) -> [u8; 64] {
  var words = half, bytes = [u8(0); 64]
  for k in 0..64 { bytes[k] = u8.wrap(words[k >> 3] >> (8 * (k & 7))) }
  bytes
}

// A factor below 8 has several multiples in a byte, and takes a turn for each.
fn turn_count(factor: Int) -> Int { 8.ceil_div(factor) }

fn list_small_stretches() -> List<SmallStretch> {
  var stretches = List<SmallStretch>()
  for factor in 2..=largest_small_factor {
    for turn in 0..turn_count(factor) {
      stretches.push(SmallStretch { factor, pattern: stretch_pattern(factor, turn) })
    }
  }

  stretches
}

fn stretch_pattern(factor: Int, turn: Int) -> StretchPattern {
  var pattern = StretchPattern {}
  for n in 0..=largest_number / factor {
    if n % turn_count(factor) != turn { continue }

    product = n * factor
    pattern.byte[product >> 3] = u8(n >> 3)
    pattern.bit[product >> 3] = u8(1) << (n & 7)
    pattern.set[product >> 3] = u8(1) << (product & 7)
  }

  pattern
}

// The largest quotients come first, since the small ones have usually been made already.
fn list_shrinks() -> List<Shrink> {
  var found = List<Shrink>()
  for divisor in 2..=largest_small_factor {
    for quotient in 0..=largest_number / divisor {
      dividend = quotient * divisor
      half = dividend >> 9
      if quotient & 63 == 0 or half != (dividend - divisor) >> 9 {
        found.push(Shrink { divisor, half })
      }

      edit shrink = found[found.size - 1]
      shrink.largest_quotient = quotient
      shrink.byte[quotient & 63] = u8((dividend >> 3) & 63)
      shrink.bit[quotient & 63] = u8(1) << (dividend & 7)
    }
  }

  found.sorted_by(shrink => -shrink.largest_quotient)
}
