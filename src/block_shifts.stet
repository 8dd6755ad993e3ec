// Adds a number to every member of a block, or takes the difference, by shifting whole words.
part of block

// Collects many shifts, as a set of numbers from -1024 to 1023, in four rows. The bits that a shift
// pushes out of each word wait in `carried` or `borrowed`, and move to the next word just once, at
// the end. They wait one bit out of place, since no single shift can be by 64.
pub type Shifts {
  kept: [Half; 4] = [[0; half_words]; 4],
  carried: [Half; 4] = [[0; half_words]; 4],
  borrowed: [Half; 4] = [[0; half_words]; 4],
}

// The word that has the number 0.
const zero_word = block_words

pub spec fn Shifts.holds(self, n: Int) -> Bool {
  at = n + 64 * zero_word
  0 <= at < 128 * block_words
    and (row_has(@kept, at / 64, at % 64)
      or row_has(@carried, at / 64 - 1, at % 64 + 1)
      or row_has(@borrowed, at / 64 + 1, at % 64 - 1))
}

spec fn row_has(rows: [Half; 4], word: Int, bit: Int) -> Bool {
  0 <= word < 4 * half_words and is_set(rows[word / half_words][word % half_words], bit)
}

// A shift whose `first_half` is 1 may leave out an outcome that's nearer to zero than this.
pub const near_zero = 64 * (half_words + 1)

pub inline fn Shifts.new() -> Shifts {
  claim every n: Int { not result.holds(n) }

  Shifts {}
}

// These two take in each member plus n, and each member less n, for an n that's less than a word.
pub inline fn Shifts.add_near_sums(edit self, block: Block, n: Int) {
  claim every m in -largest_number..=largest_number {
    @holds(m) == ((old self).holds(m) or has_number(block, m - n))
  }

  @shift_up(2, load_half(block, 0, 0), n)
  @shift_up(3, load_half(block, 0, 1), n)
}

pub inline fn Shifts.add_near_differences(edit self, block: Block, n: Int) {
  claim every m in -largest_number..=largest_number {
    @holds(m) == ((old self).holds(m) or has_number(block, m + n))
  }

  @shift_down(2, load_half(block, 0, 0), n)
  @shift_down(3, load_half(block, 0, 1), n)
}

// These two take any n, and the middle one of the three blocks in `words`. If `first_half` is 1,
// they may leave out the outcomes that are within `half_words + 1` words of zero.
pub inline fn Shifts.add_sums<first_half>(edit self, words: [u64], n: Number) {
  require words.size == 3 * block_words
  claim every m in -largest_number..=largest_number {
    @took_in(old self, m, slot_has(words, 1, m - n), first_half)
  }

  if first_half == 0 { @shift_up(2, words_moved_up(words, 0, n >> 6), n & 63) }
  @shift_up(3, words_moved_up(words, 1, n >> 6), n & 63)
}

pub inline fn Shifts.add_differences<first_half>(edit self, words: [u64], n: Number) {
  require words.size == 3 * block_words
  claim every m in -largest_number..=largest_number {
    @took_in(old self, m, slot_has(words, 1, m + n), first_half)
  }

  @shift_down(0, words_moved_down(words, 0, n >> 6), n & 63)
  if first_half == 0 {
    @shift_down(1, words_moved_down(words, 1, n >> 6), n & 63)
    @shift_down(2, words_moved_down(words, 2, n >> 6), n & 63)
  }

  @shift_down(3, words_moved_down(words, 3, n >> 6), n & 63)
}

// It gained the number only if that's an outcome, and did so unless it may be left out.
pub spec fn Shifts.took_in(
  self,
  before: Shifts,
  n: Int,
  is_outcome: Bool,
  first_half: Int,
) -> Bool {
  if before.holds(n) or is_outcome and (first_half == 0 or n.abs() >= near_zero) {
    @holds(n)
  } else {
    is_outcome or not @holds(n)
  }
}

// Returns one half of the middle block, once that has moved up by whole words.
inline fn words_moved_up(words: [u64], half: Int, distance: Int) -> Half {
  require words.size == 3 * block_words, 0 <= half < 2, 0 <= distance < block_words
  claim every n: Int {
    has_number(result, n) == (0 <= n < 512 and slot_has(words, 1, 512 * half + n - 64 * distance))
  }

  var moved: Half = [0; half_words]
  for k in 0..half_words {
    word = words[block_words + half_words * half + k - distance]
    moved[k] = if half_words * half + k >= distance { word } else { 0 }
  }

  moved
}

// The same going down, for one of the four rows.
inline fn words_moved_down(words: [u64], row: Int, distance: Int) -> Half {
  require words.size == 3 * block_words, 0 <= row < 4, 0 <= distance < block_words
  claim every n: Int {
    has_number(result, n)
      == (0 <= n < 512 and slot_has(words, 1, 512 * (row - 2) + n + 64 * distance))
  }

  var moved: Half = [0; half_words]
  for k in 0..half_words {
    word = words[half_words * row + k + distance]
    wraps = block_words - half_words * (row & 1) - k <= distance
    moved[k] = if wraps == (row < 2) { word } else { 0 }
  }

  moved
}

// Drops the signs, since a difference that's below zero can be taken the other way around.
pub inline fn Shifts.magnitudes(self) -> Block {
  claim every n in 0..=largest_number { has_number(result, n) == (@holds(n) or @holds(-n)) }

  signed = @settled()
  var reversed = empty, block = empty
  for k in 0..block_words {
    invariant every i in 0..k { bits.is_reversal(reversed[i], signed[zero_word - 1 - i]) }

    proof bits.reverses(signed[zero_word - 1 - k])
    reversed[k] = signed[zero_word - 1 - k].reverse_bits()
  }

  for k in 0..block_words {
    invariant every n in 0..64 * k {
      has_number(block, n)
        == (has_number(signed, 64 * zero_word + n) or has_number(reversed, n - 1))
    }

    from_below = if k > 0 { reversed[k - 1] } else { 0 }
    block[k] = signed[zero_word + k] | (reversed[k] <<% 1) | (from_below >> 63)
  }

  block
}

// Moves the bits that were waiting, and joins the rows.
inline fn Shifts.settled(self) -> [u64; 2 * block_words] {
  claim every n in 0..128 * block_words { has_number(result, n) == @holds(n - 64 * zero_word) }

  var carried = [u64(0); 2 * block_words], borrowed = [u64(0); 2 * block_words]
  var signed = [u64(0); 2 * block_words]
  for row in 0..4 {
    invariant every at in 0..half_words * row {
      signed[at] == @kept[at / 8][at % 8]
        and carried[at] == @carried[at / 8][at % 8] >> 1
        and borrowed[at] == @borrowed[at / 8][at % 8] <<% 1
    }

    for k in 0..half_words {
      word = half_words * row + k
      (signed[word], carried[word]) = (@kept[row][k], @carried[row][k] >> 1)
      borrowed[word] = @borrowed[row][k] <<% 1
    }
  }

  for k in 0..2 * block_words {
    invariant every at in k..2 * block_words { signed[at] == @kept[at / 8][at % 8] }
    invariant every n in 0..64 * k { has_number(signed, n) == @holds(n - 64 * zero_word) }

    signed[k] |= (if k > 0 { carried[k - 1] } else { 0 })
      | (if k + 1 < 2 * block_words { borrowed[k + 1] } else { 0 })
  }

  signed
}

inline fn Shifts.shift_up(edit self, row: Int, words: Half, distance: Int) {
  require 0 <= distance < 64
  claim every n in -largest_number..=largest_number {
    @holds(n) == ((old self).holds(n) or has_number(words, n - 512 * (row - 2) - distance))
  }

  or_each_word_up(edit @kept, row, words, distance)
  or_each_word_down(edit @carried, row, words, 63 - distance)
}

inline fn Shifts.shift_down(edit self, row: Int, words: Half, distance: Int) {
  require 0 <= distance < 64
  claim every n in -largest_number..=largest_number {
    @holds(n) == ((old self).holds(n) or has_number(words, n - 512 * (row - 2) + distance))
  }

  or_each_word_down(edit @kept, row, words, distance)
  or_each_word_up(edit @borrowed, row, words, 63 - distance)
}

inline fn or_each_word_up(edit rows: [Half; 4], row: Int, words: Half, distance: Int) {
  claim gained_bits(old rows, rows, row, words, -distance)

  or_into(edit rows[row], k => words[k] <<% distance)
}

inline fn or_each_word_down(edit rows: [Half; 4], row: Int, words: Half, distance: Int) {
  claim gained_bits(old rows, rows, row, words, distance)

  or_into(edit rows[row], k => words[k] >> distance)
}

inline fn or_into(edit half: Half, word: fn(Int) -> u64) {
  for k in 0..half_words { half[k] |= word(k) }
}

// Each bit of one row gained the bit that's `offset` above it, in the same one of the words.
spec fn gained_bits(
  before: [Half; 4],
  after: [Half; 4],
  row: Int,
  words: Half,
  offset: Int,
) -> Bool {
  0 <= row < 4 and every word in -1..=4 * half_words {
    every bit in -1..=64 {
      row_has(after, word, bit)
        == (row_has(before, word, bit)
          or 0 <= bit < 64 and word_has(words, word - half_words * row, bit + offset))
    }
  }
}

spec fn word_has(words: Half, word: Int, bit: Int) -> Bool {
  0 <= word < half_words and is_set(words[word], bit)
}
