// Multiplies or divides every member of every lane by one number. That takes a few shuffles of the
// lanes' bytes, by patterns that are worked out when the program is built.
part of lanes

const lane_bytes = 8 * lane_words

// The patterns for one operand are numbered in a row.
pub data PatternRange { first: Size, end: Size }

// These give the operand times each member.
pub inline fn product_patterns(operand: Number) -> PatternRange { patterns.products[operand] }

// These give each member divided by the operand, and the operand divided by each member.
pub inline fn quotient_patterns(operand: Number) -> PatternRange { patterns.quotients[operand] }

// Collects the outcomes of patterns of one kind, for four lanes in each row.
pub type Shuffles { rows: [[u8; 64]; row_count] = [[0; 64]; row_count] }

const row_count = lane_count * lane_bytes / 64

// One of a lane's 128 bits is set.
pub spec fn Shuffles.holds(self, lane: Int, at: Int) -> Bool {
  0 <= lane < lane_count
    and 0 <= at <= largest_number
    and has_bit(@rows[lane / 4][lane_bytes * (lane % 4) + at / 8], at % 8)
}

pub inline fn Shuffles.new() -> Shuffles {
  claim every lane: Int {
    every at: Int { not result.holds(lane, at) }
  }

  Shuffles {}
}

pub inline fn Shuffles.add(edit self, lanes: Lanes, number: Int) {
  claim every lane in 0..lane_count {
    every at in 0..=largest_number {
      @holds(lane, at) == ((old self).holds(lane, at) or sets_bit(number, lanes, lane, at))
    }
  } by {
    shuffle_sets_bits(old @rows[lane / 4], @rows[lane / 4], lanes, number, lane, at)
  }

  pattern = patterns.all[number]
  for row in 0..row_count { shuffle(edit @rows[row], lanes, row, pattern) }
}

inline fn shuffle(edit bytes: [u8; 64], lanes: Lanes, row: Int, pattern: Pattern) {
  proved require 0 <= row < row_count
  claim is_shuffled(bytes, old bytes, lanes, row, pattern, 64)

  var words = [u64(0); 8], source = [u8(0); 64]
  for k in 0..8 { words[k] = lanes[8 * row + k] }
  for k in 0..64 { source[k] = u8.wrap(words[k >> 3] >> (8 * (k & 7))) }
  for k in 0..64 {
    is_member = source[Int(pattern.byte[k] & 63)] & pattern.bit[k] != 0
    bytes[k] = if is_member { bytes[k] | pattern.set[k] } else { bytes[k] }
  }
}

pub inline fn Shuffles.products(self) -> Lanes {
  claim every lane: Int {
    every n: Int { lane_has(result, lane, n) == @holds(lane, n) }
  }

  var lanes: Lanes = [0; word_count]
  for row in 0..row_count {
    for k in 0..8 {
      invariant @are_loaded(lanes, 8 * row + k)

      proof bits.bits_of_loaded_word(@rows[row], 8 * k)
      lanes[8 * row + k] = @rows[row].load_le64(8 * k)
    }
  }

  lanes
}

// Most quotients are below 8, and a shuffle sets only one bit of a byte. So the whole first word
// of a lane collects those, and the second collects the rest, which are below 64.
pub inline fn Shuffles.quotients(self) -> Lanes {
  claim every lane in 0..lane_count {
    every n in 0..=largest_number {
      lane_has(result, lane, n)
        == any at in 0..=largest_number { quotient_at(at) == n and @holds(lane, at) }
    }
  }

  words = @products()
  var lanes: Lanes = [0; word_count]
  for k in 0..word_count {
    lanes[k] = if k & 1 == 0 { folded(words[k]) | words[k ^ 1] } else { 0 }
  }

  prove every lane in 0..lane_count {
    every n in 0..=largest_number {
      lane_has(lanes, lane, n)
        == any at in 0..=largest_number { quotient_at(at) == n and lane_has(words, lane, at) }
    }
  } by {
    folding_gives_quotients(words, lane, n)
  }

  lanes
}

pub fn quotient_at(at: Number) -> Number {
  if at < 64 { at % 8 } else { at - 64 }
}

// Joins a word's bytes into one.
inline fn folded(word: u64) -> u64 {
  halves = word | (word >> 32)
  quarters = halves | (halves >> 16)
  (quarters | (quarters >> 8)) & 0xff
}

// Byte k of a row gets `set[k]` if the byte `byte[k]` of its lanes has `bit[k]`.
data Pattern { byte: [u8; 64] = [0; 64], bit: [u8; 64] = [0; 64], set: [u8; 64] = [0; 64] }

data Patterns {
  all: List<Pattern> = [],
  products: List<PatternRange> = [],
  quotients: List<PatternRange> = [],
}

// The build tests this, and so fails if any pattern is wrong.
type RightPatterns = Patterns where it.are_right()

const patterns: RightPatterns = list_patterns()

// An operand of 0 or 1, or a member of 0 or 1, gives nothing that fewer cards don't.
fn list_patterns() -> Patterns {
  var found = Patterns {}
  for operand in 0..=largest_number {
    var products = List<Pattern>(), quotients = List<Pattern>()
    for member in 2..=largest_number {
      if operand < 2 { break }

      product = operand * member
      if product <= largest_number { add_move(edit products, member, product, product >> 3, 1) }
      (high, low) = (max(operand, member), min(operand, member))
      if high % low != 0 { continue }

      quotient = high / low
      (byte, choices) = if quotient < 8 { (0, 8) } else { (8 + (quotient >> 3), 1) }
      add_move(edit quotients, member, quotient, byte, choices)
    }

    found.products.push(PatternRange { first: found.all.size, end: found.all.size + products.size })
    found.all.append(products)
    found.quotients.push(PatternRange {
      first: found.all.size,
      end: found.all.size + quotients.size,
    })

    found.all.append(quotients)
  }

  found
}

// Has a member give an outcome, in the first pattern that has one of the given bytes free.
fn add_move(edit list: List<Pattern>, member: Int, outcome: Int, first_byte: Int, choices: Int) {
  if list.all(pattern => not pattern.set[first_byte..][..choices].has(0)) { list.push(Pattern {}) }

  for edit pattern in list {
    free = pattern.set[first_byte..][..choices].find(0) else continue
    for lane in 0..64 by lane_bytes {
      pattern.byte[lane + first_byte + free] = u8(lane + (member >> 3))
      pattern.bit[lane + first_byte + free] = u8(1) << (member & 7)
      pattern.set[lane + first_byte + free] = u8(1) << (outcome & 7)
    }

    return
  }
}
