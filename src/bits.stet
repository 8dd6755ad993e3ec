// What a row of words means as a set of numbers, and what each trick on one word does to its bits.
// Only proofs use this.

// The number n is bit n % 64 of word n / 64.
pub spec fn has_number(words: [u64], n: Int) -> Bool {
  0 <= n < 64 * words.size and is_set(words[n / 64], n % 64)
}

pub spec fn is_set(word: u64, k: Int) -> Bool {
  opaque

  claim if result { 0 <= k < 64 and word != 0 }

  has_bit(word, k)
}

pub proof fn bits_of_union(a: u64, b: u64, k: Int) {
  about is_set(a | b, k)
  claim is_set(a | b, k) == (is_set(a, k) or is_set(b, k))
}

pub proof fn bits_of_intersection(a: u64, b: u64, k: Int) {
  about is_set(a & b, k)
  claim is_set(a & b, k) == (is_set(a, k) and is_set(b, k))
}

pub proof fn bits_of_complement(a: u64, k: Int) {
  about is_set(~a, k)
  claim is_set(~a, k) == (0 <= k < 64 and not is_set(a, k))
}

pub proof fn bits_of_shift_up(a: u64, distance: Int, k: Int) {
  require 0 <= distance < 64

  about is_set(a <<% distance, k)
  claim is_set(a <<% distance, k) == (k < 64 and is_set(a, k - distance))
}

pub proof fn bits_of_shift_down(a: u64, distance: Int, k: Int) {
  require 0 <= distance < 64

  about is_set(a >> distance, k)
  claim is_set(a >> distance, k) == (k >= 0 and is_set(a, k + distance))
}

pub proof fn bits_of_left_turn(a: u64, distance: Int, k: Int) {
  require 0 <= distance < 64

  about is_set(a.rotate_left(distance), k)
  claim is_set(a.rotate_left(distance), k)
    == (0 <= k < 64 and (is_set(a, k - distance) or is_set(a, k - distance + 64)))
}

pub proof fn bits_of_right_turn(a: u64, distance: Int, k: Int) {
  require 0 <= distance < 64

  about is_set(a.rotate_right(distance), k)
  claim is_set(a.rotate_right(distance), k)
    == (0 <= k < 64 and (is_set(a, k + distance) or is_set(a, k + distance - 64)))
}

pub spec fn is_reversal(a: u64, b: u64) -> Bool {
  every k in 0..64 { is_set(a, k) == is_set(b, 63 - k) }
}

pub proof fn reverses(a: u64) { claim is_reversal(a.reverse_bits(), a) }

pub proof fn lowest_bit(a: u64) {
  require a != 0
  claim is_set(a, a.trailing_zeros())
  claim every k in 0..64 {
    if is_set(a, k) { k >= a.trailing_zeros() }
  }

  claim every k in 0..64 {
    is_set(a & (a - 1), k) == (is_set(a, k) and k != a.trailing_zeros())
  }
}

// If a row has no number outside a range, its bits count those inside.
pub proof fn count_of_numbers(words: [u64], low: Int, end: Int) {
  require 0 <= low <= end
  claim if every n in 0..64 * words.size {
    if has_number(words, n) { low <= n < end }
  } {
    words.sum(word => word.count_ones()) == numbers_in(words, low, end)
  }

  count_of_words(words, words.size)
  if every n in 0..64 * words.size {
    if has_number(words, n) { low <= n < end }
  } {
    top = max(end, 64 * words.size)
    prove numbers_in(words, 64 * words.size, top) == 0
    prove numbers_in(words, 0, top) == numbers_in(words, 0, 64 * words.size)
    prove numbers_in(words, 0, low) == 0 and numbers_in(words, end, top) == 0
    prove numbers_in(words, 0, top) == numbers_in(words, 0, low) + numbers_in(words, low, top)
    prove numbers_in(words, low, top) == numbers_in(words, low, end) + numbers_in(words, end, top)
  }
}

pub spec fn numbers_in(words: [u64], low: Int, end: Int) -> Int {
  range_list(low, end).count(n => has_number(words, n))
}

proof fn count_of_words(words: [u64], size: Int) {
  require 0 <= size <= words.size
  decreases size
  claim words[..size].sum(word => word.count_ones()) == numbers_in(words, 0, 64 * size)

  if size > 0 {
    count_of_words(words, size - 1)
    count_of_word(words, size - 1, 0)
  }
}

proof fn count_of_word(words: [u64], at: Int, first: Int) {
  require 0 <= at < words.size, 0 <= first < 64
  decreases 64 - first
  claim (words[at] >> first).count_ones() == numbers_in(words, 64 * at + first, 64 * at + 64)

  word = words[at]
  prove has_number(words, 64 * at + first) == ((word >> first) & 1 == 1)
  if first < 63 { count_of_word(words, at, first + 1) }
}

pub proof fn bits_of_loaded_word(bytes: [u8], at: Int) {
  require 0 <= at, at + 8 <= bytes.size
  claim every k in 0..64 {
    is_set(bytes.load_le64(at), k) == has_bit(bytes[at + k / 8], k % 8)
  }
}

pub proof fn lowest_bit32(a: u32) {
  require a != 0
  claim has_bit32(a, a.trailing_zeros())
  claim every k in 0..32 {
    has_bit32(a & (a - 1), k) == (has_bit32(a, k) and k != a.trailing_zeros())
  }
}
