// Why the shuffles multiply and divide. How their patterns are made isn't proved: the build checks
// where each one moves every bit, and the proofs start from that.
part of lanes

// One of the bits that a pattern looks at in this byte of a row is set.
spec fn picks(lanes: Lanes, row: Int, byte: u8, bit: u8) -> Bool {
  opaque
  at = Int(byte & 63)
  0 <= row < row_count and u8.wrap(lanes[8 * row + (at >> 3)] >> (8 * (at & 7))) & bit != 0
}

spec fn is_shuffled(
  after: [u8; 64],
  before: [u8; 64],
  lanes: Lanes,
  row: Int,
  pattern: Pattern,
  count: Int,
) -> Bool {
  every k in 0..64 {
    after[k]
      == if k < count and picks(lanes, row, pattern.byte[k], pattern.bit[k]) {
        before[k] | pattern.set[k]
      } else {
        before[k]
      }
  }
}

spec fn Shuffles.are_loaded(self, lanes: Lanes, count: Int) -> Bool {
  every k in 0..word_count {
    every bit in 0..64 {
      if k < count {
        is_set(lanes[k], bit) == has_bit(@rows[k / 8][8 * (k % 8) + bit / 8], bit % 8)
      }
    }
  }
}

// A pattern can set this bit of a lane, and does so if the lane has its source.
fn Pattern.sets(self, at: Number) -> Bool { (@set[at / 8] >> (at % 8)) & 1 == 1 }

fn Pattern.source(self, at: Number) -> Int {
  8 * Int(@byte[at / 8]) + @bit[at / 8].trailing_zeros()
}

// Each byte that it sets looks at one bit of its own lane, and the four lanes are treated alike.
fn Pattern.is_regular(self) -> Bool {
  every k in 0..64 {
    first = k % lane_bytes
    @set[k] == @set[first]
      and (@set[k] == 0
        or @byte[first] < lane_bytes
          and Int(@byte[k]) == k - first + Int(@byte[first])
          and @bit[k] == @bit[first]
          and @bit[k].count_ones() == 1)
  }
}

// The pattern with this number sets a bit, given the members of a lane.
pub spec fn sets_bit(number: Int, words: [u64], slot: Int, at: Int) -> Bool {
  0 <= number < patterns.all.size
    and 0 <= at <= largest_number
    and patterns.all[number].sets(at)
    and lane_has(words, slot, patterns.all[number].source(at))
}

proof fn shuffle_sets_bits(
  before: [u8; 64],
  after: [u8; 64],
  lanes: Lanes,
  number: Int,
  lane: Int,
  at: Number,
) {
  require 0 <= number < patterns.all.size, 0 <= lane < lane_count
  require is_shuffled(after, before, lanes, lane / 4, patterns.all[number], 64)

  spec k = lane_bytes * (lane % 4) + at / 8
  claim has_bit(after[k], at % 8)
    == (has_bit(before[k], at % 8) or sets_bit(number, lanes, lane, at))

  pattern = patterns.all[number]
  prove pattern.is_regular() and k % lane_bytes == at / 8
  prove pattern.sets(at) == has_bit(pattern.set[k], at % 8)
  if pattern.sets(at) {
    picks_one(lanes, lane, pattern.byte[k], pattern.bit[k], pattern.source(at))
  }
}

proof fn picks_one(lanes: Lanes, lane: Int, byte: u8, bit: u8, member: Number) {
  require 0 <= lane < lane_count, bit.count_ones() == 1, member % 8 == bit.trailing_zeros()
  require Int(byte) == lane_bytes * (lane % 4) + member / 8
  claim picks(lanes, lane / 4, byte, bit) == lane_has(lanes, lane, member)

  word = lanes[lane_words * lane + member / 64]
  one_bit_meets(u8.wrap(word >> (8 * (member / 8 % 8))), bit)
}

proof fn one_bit_meets(byte: u8, bit: u8) {
  require bit.count_ones() == 1
  claim (byte & bit != 0) == has_bit(byte, bit.trailing_zeros())
}

proof fn folding_gives_quotients(words: Lanes, lane: Int, n: Number) {
  require 0 <= lane < lane_count
  claim is_set(folded(words[2 * lane]) | words[2 * lane + 1], n)
    == any at in 0..=largest_number { quotient_at(at) == n and lane_has(words, lane, at) }

  prove is_set(0xff, n) == (n < 8)

  if n < 64 {
    prove quotient_at(n + 64) == n
      and lane_has(words, lane, n + 64) == is_set(words[2 * lane + 1], n)
  }

  prove every byte in 0..8 {
    if n < 8 {
      quotient_at(8 * byte + n) == n
        and lane_has(words, lane, 8 * byte + n) == is_set(words[2 * lane], 8 * byte + n)
    }
  }
}

// One of the two numbers divides the other, and this is the quotient.
pub fn is_quotient(n: Number, a: Number, b: Number) -> Bool { n * a == b or n * b == a }

fn Patterns.are_right(self) -> Bool {
  @products.size == largest_number + 1
    and @quotients.size == largest_number + 1
    and (@all.all(pattern => pattern.is_regular()))
    and every operand in 0..largest_number + 1 { @multiply_by(operand) and @divide_by(operand) }
}

fn Patterns.multiply_by(self, operand: Number) -> Bool {
  range = @products[operand]
  range.end <= @all.size
    and (every number in range.first..range.end {
      every at in 0..largest_number + 1 {
        not @all[number].sets(at) or @all[number].source(at) * operand == at
      }
    })
    and every member in 2..largest_number + 1 {
      operand < 2 or member * operand > largest_number or any number in range.first..range.end {
        @all[number].sets(member * operand) and @all[number].source(member * operand) == member
      }
    }
}

// Each bit that it sets is for the quotient of its source and the operand.
fn Pattern.only_divides(self, operand: Number) -> Bool {
  every at in 0..largest_number + 1 {
    not @sets(at)
      or 0 < @source(at) <= largest_number and is_quotient(quotient_at(at), operand, @source(at))
  }
}

fn Pattern.moves(self, member: Number, quotient: Number) -> Bool {
  any at in 0..largest_number + 1 {
    quotient_at(at) == quotient and @sets(at) and @source(at) == member
  }
}

fn Patterns.have_move(self, range: PatternRange, member: Number, quotient: Number) -> Bool {
  any number in range.first..range.end { @all[number].moves(member, quotient) }
}

fn Patterns.divide_by(self, operand: Number) -> Bool {
  range = @quotients[operand]
  range.end <= @all.size
    and (every number in range.first..range.end { @all[number].only_divides(operand) })
    and every member in 2..largest_number + 1 {
      every n in 0..largest_number + 1 {
        operand < 2 or not is_quotient(n, operand, member) or @have_move(range, member, n)
      }
    }
}

pub spec fn PatternRange.has(self, number: Int) -> Bool { @first <= number < @end }

pub spec fn sets_quotient(number: Int, words: [u64], slot: Int, n: Int) -> Bool {
  any at in 0..=largest_number { quotient_at(at) == n and sets_bit(number, words, slot, at) }
}

pub proof fn patterns_multiply(operand: Number, words: [u64], slot: Int, n: Number) {
  claim every number: Int {
    if product_patterns(operand).has(number) and sets_bit(number, words, slot, n) {
      any member: Number { lane_has(words, slot, member) and member * operand == n }
    }
  }

  claim every member in 2..=largest_number {
    if operand >= 2 and lane_has(words, slot, member) and member * operand == n {
      any number: Int {
        product_patterns(operand).has(number) and sets_bit(number, words, slot, n)
      }
    }
  }

  prove patterns.multiply_by(operand)
}

pub proof fn pattern_only_divides(
  number: Int,
  operand: Number,
  words: [u64],
  slot: Int,
  n: Number,
) {
  require quotient_patterns(operand).has(number), sets_quotient(number, words, slot, n)
  claim any member in 1..=largest_number {
    lane_has(words, slot, member) and is_quotient(n, operand, member)
  }

  prove patterns.divide_by(operand)
}

pub proof fn some_pattern_divides(
  member: Number,
  operand: Number,
  words: [u64],
  slot: Int,
  n: Number,
) {
  require operand >= 2, member >= 2, lane_has(words, slot, member), is_quotient(n, operand, member)
  claim any number: Int {
    quotient_patterns(operand).has(number) and sets_quotient(number, words, slot, n)
  }

  range = quotient_patterns(operand)
  prove patterns.divide_by(operand)
  prove patterns.have_move(range, member, n)
  prove every number in range.first..range.end {
    if patterns.all[number].moves(member, n) {
      range.has(number) and sets_quotient(number, words, slot, n)
    }
  }
}
