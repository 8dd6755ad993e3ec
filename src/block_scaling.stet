// Multiplies or divides every member of a block at once. Each is a shuffle of the block's bytes,
// by a pattern that's worked out when the program is built.
part of block

import masks

// A product that fits in a block has a factor no larger than this.
pub const largest_small_factor = 31

pub const half_words = block_words / 2

// For each small factor, one half of the block of the numbers that it multiplies or divides.
pub type Partners = [Half; largest_small_factor + 1]
pub type Half = [u64; half_words]

pub inline fn no_partners() -> Partners {
  claim every half in result {
    every n: Int { not has_number(half, n) }
  }

  [[0; half_words]; largest_small_factor + 1]
}

// Returns the lower half of a slot's block if `half` is 0, and the upper if it's 1.
pub inline fn load_half(words: [u64], slot: Size, half: Int) -> Half {
  proved require 0 <= half < 2
  claim every n: Int {
    has_number(result, n) == (0 <= n < 512 and slot_has(words, slot, 512 * half + n))
  }

  start = block_words * slot + half_words * half
  stored = words[start..start + half_words]
  var loaded: Half = [0; half_words]
  for k in 0..half_words { loaded[k] = stored[k] }
  loaded
}

pub inline fn add_half(edit half: Half, other: Half) {
  claim every n: Int {
    has_number(half, n) == (has_number(old half, n) or has_number(other, n))
  }

  for k in 0..half_words { half[k] |= other[k] }
}

const block_bytes = 8 * block_words

// Collects products.
pub type Products { bytes: [u8; block_bytes] = [0; block_bytes] }

pub spec fn Products.holds(self, n: Int) -> Bool {
  0 <= n <= largest_number and has_bit(@bytes[n / 8], n % 8)
}

pub spec fn is_multiple(n: Int, factor: Int, lower: Half) -> Bool {
  any other in 0..512 { has_number(lower, other) and factor * other == n }
}

pub inline fn Products.new() -> Products {
  claim every n: Int { not result.holds(n) }

  Products {}
}

// Takes in each small factor times each of its partners. Here and below, if `first_half` is 1, the
// products in the lower half are left out.
pub inline fn Products.add_small<first_half>(edit self, partners: Partners) {
  claim every n in 0..=largest_number {
    @holds(n) == ((old self).holds(n) or n >= 512 * first_half and is_small_product(n, partners))
  } by {
    small_stretches_multiply(n, partners)
  }

  for at, stretch in small_stretches {
    invariant every n in 0..=largest_number {
      @holds(n)
        == ((old self).holds(n)
          or n >= 512 * first_half and any i in 0..at { small_stretches[i].gives(n, partners) })
    }

    @add_stretched<first_half>(partners[stretch.factor], stretch.pattern)
  }
}

pub spec fn is_small_product(n: Int, partners: Partners) -> Bool {
  any factor in 2..=largest_small_factor { is_multiple(n, factor, partners[factor]) }
}

// Takes in a factor that isn't small times each member of a block.
pub inline fn Products.add_large<first_half>(edit self, factor: Number, lower: Half) {
  require largest_small_factor < factor <= largest_number / 2
  claim every n in 0..=largest_number {
    @holds(n) == ((old self).holds(n) or n >= 512 * first_half and is_multiple(n, factor, lower))
  } by {
    large_stretch_multiplies(n, factor, lower)
  }

  @add_stretched<first_half>(lower, large_stretches[factor - largest_small_factor - 1])
}

pub inline fn Products.block(self) -> Block {
  claim every n: Int { has_number(result, n) == @holds(n) }

  var block = empty
  for k in 0..block_words {
    invariant every n in 0..64 * k { has_number(block, n) == @holds(n) }

    proof bits.bits_of_loaded_word(@bytes, 8 * k)
    block[k] = @bytes.load_le64(8 * k)
  }

  block
}

// Adds the whole quotients of each small factor's partners by it. It may skip any below `least`.
pub inline fn add_small_quotients(edit quotients: Block, partners: [Partners; 2], least: Number) {
  claim every n in 0..=largest_number {
    if has_number(old quotients, n) or n >= least and is_small_quotient(n, partners) {
      has_number(quotients, n)
    } else {
      is_quotient_down_to(least, n, partners) or not has_number(quotients, n)
    }
  } by {
    shrinks_divide(n, partners, least)
  }

  for at, shrink in shrinks {
    invariant every n in 0..=largest_number {
      has_number(quotients, n)
        == (has_number(old quotients, n) or any i in 0..at { shrinks[i].gives(n, partners) })
    }

    proof shrinks_are_in_order(at)
    if shrink.largest_quotient < least { break }

    quotients[shrink.largest_quotient >> 6] |= shrink.quotients(partners)
  }
}

pub spec fn is_small_quotient(n: Int, partners: [Partners; 2]) -> Bool {
  any divisor in 2..=largest_small_factor { is_partner(n * divisor, divisor, partners) }
}

// The same, for a divisor that can give a quotient as large as `least`. No others are read.
pub spec fn is_quotient_down_to(least: Int, n: Int, partners: [Partners; 2]) -> Bool {
  any divisor in 2..=largest_small_factor {
    divisor * least <= largest_number and is_partner(n * divisor, divisor, partners)
  }
}

pub spec fn is_partner(n: Int, divisor: Int, partners: [Partners; 2]) -> Bool {
  require 0 <= divisor <= largest_small_factor

  0 <= n <= largest_number and has_number(partners[n / 512][divisor], n % 512)
}

// Byte k of the products gets `set[k]` if byte `byte[k]` of the block has `bit[k]`.
data StretchPattern {
  byte: [u8; block_bytes] = [0; block_bytes],
  bit: [u8; block_bytes] = [0; block_bytes],
  set: [u8; block_bytes] = [0; block_bytes],
}

data SmallStretch { factor: Int where 0 <= it <= largest_small_factor, pattern: StretchPattern }

// Bit k of one word of quotients is `bit[k]` of byte `byte[k]` in one half of the block.
data Shrink {
  divisor: Int where 0 <= it <= largest_small_factor,
  half: Int where 0 <= it <= 1,
  largest_quotient: Number = 0,
  byte: [u8; 64] = [0; 64],
  bit: [u8; 64] = [0; 64],
}

// The build tests these three, and so fails if any pattern is wrong.
type SmallStretches = List<SmallStretch> where are_small_stretches(it)
type LargeStretches = List<StretchPattern> where are_large_stretches(it)
type Shrinks = List<Shrink> where are_shrinks(it)

const small_stretches: SmallStretches = list_small_stretches()

const large_stretches: LargeStretches = List.filled_by(
  largest_number / 2 - largest_small_factor,
  at => stretch_pattern(largest_small_factor + 1 + at, 0),
)

const shrinks: Shrinks = list_shrinks()

inline fn Products.add_stretched<first_half>(edit self, lower: Half, pattern: StretchPattern) {
  claim every n in 0..=largest_number {
    @holds(n) == ((old self).holds(n) or n >= 512 * first_half and pattern.gives(n, lower))
  }

  source = half_bytes(lower)  // Twice any number in the other half is too large.
  for k in 64 * first_half..block_bytes {
    is_member = is_picked(source, pattern.byte[k], pattern.bit[k])
    @bytes[k] |= if is_member { pattern.set[k] } else { 0 }
  }
}

// Returns the word of quotients that has this one's largest.
inline fn Shrink.quotients(self, partners: [Partners; 2]) -> u64 {
  claim every k in 0..64 {
    is_set(result, k) == picks(partners[@half][@divisor], @byte[k], @bit[k])
  }

  source = half_bytes(partners[@half][@divisor])
  masks.bitmask_x64(k => is_picked(source, @byte[k], @bit[k]))
}

inline fn is_picked(source: [u8; 64], byte: u8, bit: u8) -> Bool {
  source[Int(byte & 63)] & bit != 0
}

inline fn half_bytes(half: Half) -> [u8; 64] {
  claim every byte: u8 {
    every bit: u8 { is_picked(result, byte, bit) == picks(half, byte, bit) }
  } by {
    picks_from_bytes(half, result, byte, bit)
  }

  var words = half, bytes = [u8(0); 64]
  for k in 0..64 { bytes[k] = u8.wrap(words[k >> 3] >> (8 * (k & 7))) }
  bytes
}

// A factor below 8 has several multiples in a byte, and takes a turn for each.
fn turn_count(factor: Int) -> Int { 8.ceil_div(factor) }

fn list_small_stretches() -> List<SmallStretch> {
  var stretches = List<SmallStretch>()
  for factor in 2..=largest_small_factor {
    for turn in 0..turn_count(factor) {
      stretches.push(SmallStretch { factor, pattern: stretch_pattern(factor, turn) })
    }
  }

  stretches
}

fn stretch_pattern(factor: Int, turn: Int) -> StretchPattern {
  var pattern = StretchPattern {}
  for n in 0..=largest_number / factor {
    if n % turn_count(factor) != turn { continue }

    product = n * factor
    pattern.byte[product >> 3] = u8(n >> 3)
    pattern.bit[product >> 3] = u8(1) << (n & 7)
    pattern.set[product >> 3] = u8(1) << (product & 7)
  }

  pattern
}

// The largest quotients come first, since the small ones have usually been made already.
fn list_shrinks() -> List<Shrink> {
  var found = List<Shrink>()
  for divisor in 2..=largest_small_factor {
    for quotient in 0..=largest_number / divisor {
      dividend = quotient * divisor
      half = dividend >> 9
      if quotient & 63 == 0 or half != (dividend - divisor) >> 9 {
        found.push(Shrink { divisor, half })
      }

      edit shrink = found[found.size - 1]
      shrink.largest_quotient = quotient
      shrink.byte[quotient & 63] = u8((dividend >> 3) & 63)
      shrink.bit[quotient & 63] = u8(1) << (dividend & 7)
    }
  }

  found.sorted_by(shrink => -shrink.largest_quotient)
}
