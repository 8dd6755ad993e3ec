// Arithmetic on two whole sets at once. This is where the general tables take their time.
// The functions that return an Int return the work that they did.
part of bitset

// The operation gives n from a member of the first set, on its left, and one of the second.
pub spec fn comes_from(n: Int, lefts: Bitset, operation: Operation, rights: Bitset) -> Bool {
  any left: Value {
    any right: Value {
      lefts.holds(left) and rights.holds(right) and is_outcome(n, left, operation, right)
    }
  }
}

// Adds every whole number from 0 to the limit that the operation makes from a member of each set,
// in either order. It's quickest if `few` is the smaller set.
pub fn Bitset.add_outcomes(
  edit self,
  operation: Operation,
  few: Bitset,
  many: Bitset,
  limit: Value,
) -> Int {
  require @is_within(limit), few.is_within(limit), many.is_within(limit)
  claim every n: Int {
    if @holds(n) { n <= limit }
  }

  claim every n in 0..=limit {
    @holds(n)
      == ((old self).holds(n)
        or comes_from(n, few, operation, many)
        or comes_from(n, many, operation, few))
  }

  few_top = few.largest() else return 0
  many_top = many.largest() else return 0
  spent = match operation {
    :add => {
      make_room_for(edit @words, min(few_top + many_top, limit))
      or_sums(edit @words, few, many)
    }
    :subtract => {
      make_room_for(edit @words, max(few_top, many_top))
      or_differences(edit @words, few, many)
    }
    :multiply => {
      make_room_for(edit @words, Int(min(u64(few_top) * u64(many_top), u64(limit))))
      or_products(edit @words, few, many, limit)
    }
    :divide => {
      make_room_for(edit @words, max(few_top, many_top))
      or_quotients(edit @words, many, few) + or_quotients(edit @words, few, many)
    }
  }

  drop_above(edit @words, limit)
  spent + work.per_operation + work.per_operand_word * (few.words.size + many.words.size)
}

pub fn Bitset.is_within(self, limit: Value) -> Bool {
  claim result == every n: Int {
    if @holds(n) { n <= limit }
  }

  @largest() is not some(top) or top <= limit
}

// Adding n to every member moves the whole set up by n bits.
simd fn or_sums(edit out: [u64], few: Bitset, many: Bitset) -> Int {
  claim every n in 0..64 * out.size {
    has_number(out, n)
      == (has_number(old out, n) or any term: Value { few.holds(term) and many.holds(n - term) })
  }

  var shift_count = 0
  for term in few.rising() {
    invariant every n: Int {
      if _rest.has_left(n) { few.holds(n) }
    }

    invariant every n in 0..64 * out.size {
      has_number(out, n)
        == (has_number(old out, n) or any done: Value {
          few.holds(done) and not _rest.has_left(done) and many.holds(n - done)
        })
    }

    or_shifted_up(edit out, many.words, term)
    shift_count += 1
  }

  shift_count * (work.per_member + many.words.size)
}

// Taking n from every member moves the set down by n bits, and the negative results fall off the
// end. Taking every member from n is the same move, of the set's mirror image.
simd fn or_differences(edit out: [u64], few: Bitset, many: Bitset) -> Int {
  claim every n in 0..64 * out.size {
    has_number(out, n)
      == (has_number(old out, n) or any term: Value { few.holds(term) and is_apart(many, n, term) })
  }

  size = few.words.size
  mirror = mirror_image(many.words, size)
  var shift_count = 0
  for term in few.rising() {
    invariant every n: Int {
      if _rest.has_left(n) { few.holds(n) }
    }

    invariant every n in 0..64 * out.size {
      has_number(out, n)
        == (has_number(old out, n) or any done: Value {
          few.holds(done) and not _rest.has_left(done) and is_apart(many, n, done)
        })
    }

    or_shifted_down(edit out, many.words, term)
    or_shifted_down(edit out, mirror, 64 * size - 1 - term)
    shift_count += 2
  }

  shift_count * (work.per_member + many.words.size)
}

inline fn mirror_image(words: [u64], size: Size) -> List<u64> {
  claim result.size == size
  claim every n in 0..64 * size {
    has_number(result, n) == has_number(words, 64 * size - 1 - n)
  }

  var mirror = List.filled(size, u64(0))
  for at, word in words.first_items(size) {
    invariant every i in 0..size - at { mirror[i] == 0 }
    invariant every i in size - at..size { bits.is_reversal(mirror[i], words[size - 1 - i]) }

    proof bits.reverses(word)
    mirror[size - 1 - at] = word.reverse_bits()
  }

  mirror
}

spec fn is_apart(set: Bitset, distance: Int, from: Int) -> Bool {
  set.holds(from + distance) or set.holds(from - distance)
}

// Only visits the pairs whose product is within the limit.
fn or_products(edit out: [u64], few: Bitset, many: Bitset, limit: Value) -> Int {
  proved require any n: Value { many.holds(n) }
  claim every n in 0..=limit {
    has_number(out, n)
      == (has_number(old out, n)
        or any factor: Value { few.holds(factor) and is_multiple(n, factor, many) })
  }

  var spent = 0
  for factor in few.rising() {
    invariant every n: Int {
      if _rest.has_left(n) { few.holds(n) }
    }

    invariant every n in 0..=limit {
      has_number(out, n)
        == (has_number(old out, n) or any done: Value {
          few.holds(done) and not _rest.has_left(done) and is_multiple(n, done, many)
        })
    }

    spent += work.per_member + or_multiples(edit out, factor, many, limit)
  }

  spent
}

spec fn is_multiple(n: Int, factor: Int, others: Bitset) -> Bool {
  any other: Value { others.holds(other) and n == factor * other }
}

inline fn or_multiples(edit out: [u64], factor: Value, others: Bitset, limit: Value) -> Int {
  proved require any n: Value { others.holds(n) }
  claim every n in 0..=limit {
    has_number(out, n) == (has_number(old out, n) or is_multiple(n, factor, others))
  }

  if factor == 0 {
    set_bit(edit out, 0)
    return 0
  }

  largest = limit / factor
  var pair_count = 0
  for other in others.rising() {
    invariant every n: Int {
      if _rest.has_left(n) { others.holds(n) }
    }

    invariant every n in 0..=limit {
      has_number(out, n)
        == (has_number(old out, n) or any done: Value {
          others.holds(done) and not _rest.has_left(done) and n == factor * done
        })
    }

    if other > largest { break }
    set_bit(edit out, factor * other)
    pair_count += 1
  }

  work.per_pair * pair_count
}

// Quotients are small, and most small numbers have been made already. So this doesn't divide each
// pair, but asks of each number that's still missing whether it's a quotient.
fn or_quotients(edit out: [u64], dividends: Bitset, divisors: Bitset) -> Int {
  claim every n in 0..64 * out.size {
    has_number(out, n)
      == (has_number(old out, n) or any divisor: Value {
        divisors.holds(divisor) and is_quotient(n, dividends, divisor)
      })
  }

  top = dividends.largest() else return 0
  if dividends.has(0) and not divisors.is_within(0) { set_bit(edit out, 0) }

  spec start = out
  gap = first_positive_gap(out)
  largest = top / gap
  prove every divisor: Value {
    every n in 0..64 * out.size {
      if divisor > largest and divisors.holds(divisor) and is_quotient(n, dividends, divisor) {
        has_number(out, n)
      }
    }
  } by {
    small_quotient(n, divisor, top, gap)
  }

  var spent = 0
  for divisor in divisors.rising() {
    invariant every n: Int {
      if _rest.has_left(n) { divisors.holds(n) }
    }

    invariant every n in 0..64 * out.size {
      has_number(out, n)
        == (has_number(start, n) or any done: Value {
          divisors.holds(done) and not _rest.has_left(done) and is_quotient(n, dividends, done)
        })
    }

    if divisor > largest { break }
    if divisor > 0 {
      spent += or_quotients_by(edit out, dividends, divisor, top / divisor)
    }
  }

  spent
}

proof fn small_quotient(quotient: Int, divisor: Int, top: Int, gap: Int) {
  claim if gap > 0 and top >= 0 and divisor > top / gap and quotient * divisor <= top {
    quotient < gap
  }
}

spec fn is_quotient(n: Int, dividends: Bitset, divisor: Int) -> Bool {
  divisor > 0 and dividends.holds(n * divisor)
}

inline fn or_quotients_by(edit out: [u64], dividends: Bitset, divisor: Value, last: Value) -> Int {
  proved require divisor > 0
  claim every n in 0..64 * out.size {
    has_number(out, n)
      == (has_number(old out, n) or n <= last and is_quotient(n, dividends, divisor))
  }

  var pair_count = 0
  for at in 0..(last >> 6) + 1 {
    invariant every n in 0..64 * out.size {
      has_number(out, n)
        == (has_number(old out, n)
          or n < 64 * at and n <= last and is_quotient(n, dividends, divisor))
    }

    gaps = if at == last >> 6 { ~out[at] & bits_up_to(last) } else { ~out[at] }
    out[at] |= quotients_among(gaps, 64 * at, dividends, divisor)
    pair_count += gaps.count_ones()
  }

  work.per_member + work.per_pair * pair_count
}

// Returns those of the bits that are quotients, where bit 0 is the number `first`.
inline fn quotients_among(word: u64, first: Int, dividends: Bitset, divisor: Value) -> u64 {
  proved require divisor > 0
  claim every k in 0..64 {
    is_set(result, k) == (is_set(word, k) and is_quotient(first + k, dividends, divisor))
  }

  var remaining = word, found: u64 = 0
  while remaining != 0 {
    invariant every k in 0..64 {
      if is_set(remaining, k) { is_set(word, k) }
    }

    invariant every k in 0..64 {
      is_set(found, k)
        == (is_set(word, k)
          and not is_set(remaining, k)
          and is_quotient(first + k, dividends, divisor))
    }

    proof bits.lowest_bit(remaining)
    position = remaining.trailing_zeros()
    found |= u64(dividends.has((first + position) * divisor)) << position
    remaining &= remaining - 1
  }

  found
}

// Returns the smallest number above 0 whose bit isn't set.
fn first_positive_gap(words: [u64]) -> Int {
  claim every n in 1..result { has_number(words, n) }

  for at, word in words {
    invariant every n in 1..64 * at { has_number(words, n) }

    gaps = if at == 0 { ~word & ~bit(0) } else { ~word }
    if gaps != 0 { return 64 * at + gaps.trailing_zeros() }
  }

  64 * words.size
}

// The bits that would land past the end of `out` are dropped.
inline fn or_shifted_up(edit out: [u64], words: [u64], distance: Size) {
  claim every n in 0..64 * out.size {
    has_number(out, n) == (has_number(old out, n) or has_number(words, n - distance))
  }

  or_nudged_up(edit out[distance >> 6..], words, distance & 63)
}

inline fn or_nudged_up(edit out: [u64], words: [u64], bits: Int) {
  require 0 <= bits < 64, out.size > 0, words.size > 0
  claim every n in 0..64 * out.size {
    has_number(out, n) == (has_number(old out, n) or has_number(words, n - bits))
  }

  out[0] |= words[0] <<% bits
  for at in 1..min(out.size, words.size) {
    invariant every i in at..out.size { out[i] == (old out)[i] }
    invariant every n in 0..64 * at {
      has_number(out, n) == (has_number(old out, n) or has_number(words, n - bits))
    }

    out[at] |= (words[at] <<% bits) | carried_up(words[at - 1], bits)
  }

  if words.size < out.size { out[words.size] |= carried_up(words[words.size - 1], bits) }
}

inline fn or_shifted_down(edit out: [u64], words: [u64], distance: Size) {
  require out.size >= words.size
  claim every n in 0..64 * out.size {
    has_number(out, n) == (has_number(old out, n) or has_number(words, n + distance))
  }

  if distance >> 6 >= words.size { return }
  kept = words[distance >> 6..]
  bits = distance & 63
  last = kept.size - 1
  for at in 0..last {
    out[at] |= (kept[at] >> bits) | carried_down(kept[at + 1], bits)
  }

  out[last] |= kept[last] >> bits
}

// These return the bits that a shift pushes into the next word. They shift twice, since a single
// shift can't be by 64.
inline fn carried_up(word: u64, bits: Int) -> u64 {
  claim every k in 0..64 { is_set(result, k) == is_set(word, k + 64 - bits) }

  (word >> 1) >> (63 - bits)
}

inline fn carried_down(word: u64, bits: Int) -> u64 {
  claim every k in 0..64 { is_set(result, k) == is_set(word, k - 64 + bits) }

  (word <<% 1) <<% (63 - bits)
}
