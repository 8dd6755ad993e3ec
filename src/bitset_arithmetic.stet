// Arithmetic on two whole sets at once. This is where the general tables take their time.
part of bitset

// Adds every whole number from 0 to the limit that the operation makes from a member of each set,
// in either order. It's quickest if `few` is the smaller set.
pub fn Bitset.add_outcomes(
  edit self,
  operation: Operation,
  few: Bitset,
  many: Bitset,
  limit: Value,
) {
  require @is_within(limit), few.is_within(limit), many.is_within(limit)

  few_top = few.largest() else return
  many_top = many.largest() else return
  match operation {
    :add => {
      make_room_for(edit @words, min(few_top + many_top, limit))
      or_sums(edit @words, few, many)
    }
    :subtract => {
      make_room_for(edit @words, max(few_top, many_top))
      or_differences(edit @words, few, many)
    }
    :multiply => {
      make_room_for(edit @words, Int(min(u64(few_top) * u64(many_top), u64(limit))))
      or_products(edit @words, few, many, limit)
    }
    :divide => {
      make_room_for(edit @words, max(few_top, many_top))
      or_quotients(edit @words, many, few)
      or_quotients(edit @words, few, many)
    }
  }

  drop_above(edit @words, limit)
}

pub fn Bitset.is_within(self, limit: Value) -> Bool { @largest() is not some(top) or top <= limit }

// Adding n to every member moves the whole set up by n bits.
simd fn or_sums(edit out: [u64], few: Bitset, many: Bitset) {
  few.each(n => or_shifted_up(edit out[n >> 6..], many.words, n & 63))
}

// Taking n from every member moves the set down by n bits, and the negative results fall off the
// end. Taking every member from n is the same move, of the set's mirror image.
simd fn or_differences(edit out: [u64], few: Bitset, many: Bitset) {
  size = few.words.size
  var mirror = List.filled(size, u64(0))
  for at, word in many.words.first_items(size) { mirror[size - 1 - at] = word.reverse_bits() }

  few.each(n => {
    or_shifted_down(edit out, many.words, n)
    or_shifted_down(edit out, mirror, 64 * size - 1 - n)
  })
}

// Only visits the pairs whose product is within the limit.
fn or_products(edit out: [u64], few: Bitset, many: Bitset, limit: Value) {
  few.each(n => {
    if n == 0 {
      out[0] |= bit(0)
      return
    }

    many.each_up_to(limit / n, factor => { out[(n * factor) >> 6] |= bit(n * factor) })
  })
}

// Quotients are small, and most small numbers have been made already. So this doesn't divide each
// pair, but asks of each number that's still missing whether it's a quotient.
fn or_quotients(edit out: [u64], dividends: Bitset, divisors: Bitset) {
  top = dividends.largest() else return
  if dividends.has(0) and not divisors.is_within(0) { out[0] |= bit(0) }

  divisors.each_up_to(top / first_positive_gap(out), divisor => {
    if divisor == 0 { return }
    last = top / divisor
    for at, edit word in out[..=last >> 6] {
      gaps = if at == last >> 6 { ~word & bits_up_to(last) } else { ~word }
      each_bit(gaps, position => {
        word |= u64(dividends.has((64 * at + position) * divisor)) << position
      })
    }
  })
}

// Returns the smallest number above 0 whose bit isn't set.
fn first_positive_gap(words: [u64]) -> Int {
  for at, word in words {
    gaps = if at == 0 { ~word & ~bit(0) } else { ~word }
    if gaps != 0 { return 64 * at + gaps.trailing_zeros() }
  }

  64 * words.size
}

// The bits that would land past the end of `out` are dropped.
inline fn or_shifted_up(edit out: [u64], words: [u64], bits: Int) {
  require 0 <= bits < 64, out.size > 0, words.size > 0

  out[0] |= words[0] <<% bits
  for at in 1..min(out.size, words.size) {
    out[at] |= (words[at] <<% bits) | carried_up(words[at - 1], bits)
  }

  if words.size < out.size { out[words.size] |= carried_up(words[words.size - 1], bits) }
}

inline fn or_shifted_down(edit out: [u64], words: [u64], distance: Size) {
  require out.size >= words.size

  if distance >> 6 >= words.size { return }
  kept = words[distance >> 6..]
  bits = distance & 63
  last = kept.size - 1
  for at in 0..last {
    out[at] |= (kept[at] >> bits) | carried_down(kept[at + 1], bits)
  }

  out[last] |= kept[last] >> bits
}

// These return the bits that a shift pushes into the next word. They shift twice, since a single
// shift can't be by 64.
inline fn carried_up(word: u64, bits: Int) -> u64 { (word >> 1) >> (63 - bits) }

inline fn carried_down(word: u64, bits: Int) -> u64 { (word <<% 1) <<% (63 - bits) }
