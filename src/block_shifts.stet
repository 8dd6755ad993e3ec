// Adds a number to every member of a block, or takes the difference, by shifting whole words.
part of block

// Collects many shifts, as a set of numbers from -1024 to 1023, in four rows. The bits that a shift
// pushes out of each word wait in `carried` or `borrowed`, and move to the next word just once, at
// the end. They wait one bit out of place, since no single shift can be by 64.
pub type Shifts {
  kept: [Half; 4] = [[0; half_words]; 4],
  carried: [Half; 4] = [[0; half_words]; 4],
  borrowed: [Half; 4] = [[0; half_words]; 4],
}

// The word that has the number 0.
const zero_word = block_words

pub inline fn Shifts.new() -> Shifts { Shifts {} }

// These two take in each member plus n, and each member less n, for an n that's less than a word.
pub inline fn Shifts.add_near_sums(edit self, block: Block, n: Int) {
  for half in 0..2 { @shift_up(2 + half, load_half(block, 0, half), n) }
}

pub inline fn Shifts.add_near_differences(edit self, block: Block, n: Int) {
  for half in 0..2 { @shift_down(2 + half, load_half(block, 0, half), n) }
}

// These two take any n, and the middle one of the three blocks in `words`. If `first_half` is 1,
// they may leave out the outcomes that are within `half_words + 1` words of zero.
pub inline fn Shifts.add_sums<first_half>(edit self, words: [u64], n: Number) {
  require words.size == 3 * block_words

  for half in first_half..2 {
    var moved: Half = [0; half_words]
    for k in 0..half_words {
      word = words[block_words + half_words * half + k - (n >> 6)]
      moved[k] = if half_words * half + k >= n >> 6 { word } else { 0 }
    }

    @shift_up(2 + half, moved, n & 63)
  }
}

pub inline fn Shifts.add_differences<first_half>(edit self, words: [u64], n: Number) {
  require words.size == 3 * block_words

  for row in 0..4 {
    if first_half == 1 and (row == 1 or row == 2) { continue }

    var moved: Half = [0; half_words]
    for k in 0..half_words {
      word = words[half_words * row + k + (n >> 6)]
      wraps = block_words - half_words * (row & 1) - k <= n >> 6
      moved[k] = if wraps == (row < 2) { word } else { 0 }
    }

    @shift_down(row, moved, n & 63)
  }
}

// Drops the signs, since a difference that's below zero can be taken the other way around.
pub inline fn Shifts.magnitudes(self) -> Block {
  var carried = [u64(0); 2 * block_words], borrowed = [u64(0); 2 * block_words]
  var signed = [u64(0); 2 * block_words]
  for row in 0..4 {
    for k in 0..half_words {
      at = half_words * row + k
      (signed[at], carried[at]) = (@kept[row][k], @carried[row][k] >> 1)
      borrowed[at] = @borrowed[row][k] <<% 1
    }
  }

  for k in 0..2 * block_words {
    signed[k] |= (if k > 0 { carried[k - 1] } else { 0 })
      | (if k + 1 < 2 * block_words { borrowed[k + 1] } else { 0 })
  }

  var reversed = empty, block = empty
  for k in 0..block_words { reversed[k] = signed[zero_word - 1 - k].reverse_bits() }
  for k in 0..block_words {
    from_below = if k > 0 { reversed[k - 1] } else { 0 }
    block[k] = signed[zero_word + k] | (reversed[k] <<% 1) | (from_below >> 63)
  }

  block
}

inline fn Shifts.shift_up(edit self, row: Int, words: Half, bits: Int) {
  require 0 <= bits < 64

  for k in 0..half_words {
    @kept[row][k] |= words[k] <<% bits
    @carried[row][k] |= words[k] >> (63 - bits)
  }
}

inline fn Shifts.shift_down(edit self, row: Int, words: Half, bits: Int) {
  require 0 <= bits < 64

  for k in 0..half_words {
    @kept[row][k] |= words[k] >> bits
    @borrowed[row][k] |= words[k] <<% (63 - bits)
  }
}
