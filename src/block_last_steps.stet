// Finds the numbers of two tables that make a total in one step, in the order of `search.endings`.
part of block_search

// Some operation gives the total from the two numbers, whether or not it's permitted.
spec fn is_any_step(total: Int, a: Int, b: Int) -> Bool {
  a > 0
    and b > 0
    and (total == a + b
      or total == a - b
      or total == b - a
      or total == a * b
      or total * a == b
      or total * b == a)
}

// The operand makes the total with some number of the slot's table.
spec fn is_useful(operand: Int, words: [u64], slot: Int, total: Int) -> Bool {
  any partner: Number {
    slot_has(words, slot, partner) and is_any_step(total, operand, partner)
  }
}

spec fn is_last_step(
  tables: BlockTables,
  few: Int,
  many: Int,
  known: Int,
  partner: Int,
  total: Int,
) -> Bool {
  has_item(tables.operands.all.list(few), known)
    and slot_has(tables.words, many, partner)
    and known > 0
    and partner > 0
    and any operation: Operation {
      is_permitted_step(
        tables.permitted,
        max(known, partner),
        operation,
        min(known, partner),
        total,
      )
    }
}

inline fn has_last_step(tables: BlockTables, few: Int, many: Int, total: Number) -> Bool {
  claim result == any known: Number {
    any partner: Number { is_last_step(tables, few, many, known, partner, total) }
  }

  for known in operands_for(tables, few, many, total) {
    invariant every done: Number {
      every partner: Number {
        if is_last_step(tables, few, many, done, partner, total) { _rest.has_left(done) }
      }
    }

    if has_partner(tables, few, many, known, total) { return true }
  }

  false
}

inline fn has_partner(
  tables: BlockTables,
  few: Int,
  many: Int,
  known: Number,
  total: Number,
) -> Bool {
  proved require has_item(tables.operands.all.list(few), known)
  claim result == any partner: Number { is_last_step(tables, few, many, known, partner, total) }

  for partner in partners_for(tables.words, many, known, total) {
    invariant every n: Int {
      if _rest.has_left(n) { n > 0 and slot_has(tables.words, many, n) }
    }

    invariant every n: Number {
      if is_last_step(tables, few, many, known, n, total) { _rest.has_left(n) }
    }

    if operations_for(tables.permitted, max(known, partner), min(known, partner), total) != 0 {
      return true
    }
  }

  false
}

// The operands of one slot that might make a total with a number of another slot's table. They're
// tested a row at a time, and `found` has a bit for each of the last row's that's still to come.
type OperandsFor {
  lists: read SlotLists,
  few: Int,
  count: Size,
  partners: Block,
  total: Number,
  row_end: Size = 0,
  found: u32 = 0,
}
  claim @count == @lists.list(@few).size
  claim every k in 0..32 {
    if has_bit32(@found, k) { k < row_size and 0 <= @row_end - row_size + k < @count }
  }

spec fn OperandsFor.is_for(self, tables: BlockTables, few: Int, many: Int, total: Int) -> Bool {
  @lists == tables.operands.all
    and @few == few
    and @total == total
    and every n: Int { has_number(@partners, n) == slot_has(tables.words, many, n) }
}

// A useless operand may come too, but doesn't count.
spec fn OperandsFor.has_left(self, operand: Int) -> Bool {
  is_useful(operand, @partners, 0, @total) and any at, item in @lists.list(@few) {
    item == operand and (at >= @row_end or has_bit32(@found, at - @row_end + row_size))
  }
}

inline fn operands_for(tables: BlockTables, few: Int, many: Int, total: Number) -> OperandsFor {
  claim result.is_for(tables, few, many, total)
  claim every n: Number {
    if has_item(tables.operands.all.list(few), n) and is_useful(n, tables.words, many, total) {
      result.has_left(n)
    }
  }

  lists = tables.operands.all
  OperandsFor {
    lists,
    few,
    count: lists.of(few).size,
    partners: block.load(tables.words, many),
    total,
  }
}

OperandsFor is Iterator {
  inline fn next(edit self) -> Number? {
    claim @lists == old @lists
      and @few == old @few
      and @partners == old @partners
      and @total == old @total
    claim every n: Number {
      if (old self).has_left(n) { result == n or result is not none and @has_left(n) }
    }

    claim if result is some(operand) { has_item(@lists.list(@few), operand) }

    while @found == 0 {
      invariant every n: Number {
        if (old self).has_left(n) { @has_left(n) }
      }

      if @row_end >= @count { return none }
      row = @lists.padded(@few, @row_end, row_size)
      @found =
        first_bits(possible_operands(row, @partners, @total), min(@count - @row_end, row_size))
      @row_end += row_size
    }

    proof bits.lowest_bit32(@found)
    at = @row_end - row_size + @found.trailing_zeros()
    @found &= @found - 1
    Number(@lists.of(@few)[at])
  }
}

inline fn first_bits(word: u32, count: Int) -> u32 {
  require 0 <= count <= row_size
  claim every k in 0..32 { has_bit32(result, k) == (k < count and has_bit32(word, k)) }

  word & ((1 << count) - 1)
}

// The numbers of a slot's table that might make a total with one operand.
type PartnersFor { candidates: [Int; 4], present: u32 }
  claim every k in 4..32 { not has_bit32(@present, k) }

spec fn PartnersFor.has_left(self, n: Int) -> Bool {
  any at in 0..4 { has_bit32(@present, at) and @candidates[at] == n }
}

inline fn partners_for(words: [u64], many: Int, known: Number, total: Number) -> PartnersFor {
  require known > 0
  claim every n: Int {
    if result.has_left(n) { n > 0 and slot_has(words, many, n) }
  }

  claim every n: Number {
    if slot_has(words, many, n) and is_any_step(total, known, n) { result.has_left(n) }
  } by {
    partner_is_candidate(total, known, n)
  }

  quotient = if total == 0 { 0 } else { Int(u32(max(known, total)) / u32(min(known, total))) }
  candidates = [(total - known).abs(), total + known, total * known, quotient]
  var present: u32 = 0
  for at, partner in candidates {
    invariant every k in 0..32 {
      has_bit32(present, k)
        == (k < at and candidates[k] > 0 and slot_has(words, many, candidates[k]))
    }

    is_present = block.has(words, many, min(partner, largest_number))
    present |= u32(is_present & (0 < partner) & (partner <= largest_number)) << at
  }

  PartnersFor { candidates, present }
}

proof fn partner_is_candidate(total: Int, known: Int, partner: Int) {
  require total >= 0, is_any_step(total, known, partner)

  spec (high, low) = (max(known, total), min(known, total))
  claim partner == high - low
    or partner == high + low
    or partner == high * low
    or low > 0 and partner * low == high and partner == high / low
}

PartnersFor is Iterator {
  inline fn next(edit self) -> Number? {
    claim every n: Int { (old self).has_left(n) == (result == n or @has_left(n)) }
    claim result is not none or every n: Int { not @has_left(n) }

    if @present == 0 { return none }
    partner = @candidates[@present.trailing_zeros()]
    @present &= @present - 1
    Number(partner)
  }
}

spec fn is_permitted_step(
  permitted: Permitted,
  left: Int,
  operation: Operation,
  right: Int,
  outcome: Int,
) -> Bool {
  match operation {
    :add => permitted.add and left + right == outcome
    :subtract => permitted.subtract and left - right == outcome
    :multiply => permitted.multiply and left * right == outcome
    :divide => permitted.divide and outcome * right == left
  }
}

// Returns the bit of each permitted operation that gives the outcome. `right` isn't zero.
inline fn operations_for(permitted: Permitted, left: Number, right: Number, outcome: Number) -> u8 {
  claim result < 16
    and (result != 0) == any operation: Operation {
      is_permitted_step(permitted, left, operation, right, outcome)
    }

  claim every operation: Operation {
    has_operation(result, operation)
      == is_permitted_step(permitted, left, operation, right, outcome)
  }

  u8(permitted.add & (left + right == outcome))
    | (u8(permitted.subtract & (left - right == outcome)) << 1)
    | (u8(permitted.multiply & (left * right == outcome)) << 2)
    | (u8(permitted.divide & (outcome * right == left)) << 3)
}

const row_size = 16

// Returns a bit for each of a row of operands that might make the total with one of the partners.
inline fn possible_operands(row: [u16], partners: Block, total: Number) -> u32 {
  require row.size == row_size
  claim every k in 0..row_size {
    if row[k] <= largest_number and is_useful(row[k], partners, 0, total) { has_bit32(result, k) }
  }

  simd512.enable()
  words = half_words(partners)
  var found = [u32(0); row_size]
  for k in 0..row_size { found[k] = is_possible(row[k], words, total) }

  u32(masks.bitmask_x16(k => found[k] & 1 != 0))
}

spec fn has_in_halves(words: [u32; 32], n: Int) -> Bool {
  0 <= n <= largest_number and has_bit32(words[n / 32], n % 32)
}

inline fn half_words(partners: Block) -> [u32; 32] {
  claim every n in 0..=largest_number { has_in_halves(result, n) == has_number(partners, n) }

  var words = [u32(0); 32]
  for k in 0..32 { words[k] = u32.wrap(partners[k >> 1] >> (32 * (k & 1))) }
  words
}

// The answer is in the lowest bit.
inline fn is_possible(operand: u16, words: [u32; 32], total: Number) -> u32 {
  claim every partner: Number {
    if operand <= largest_number
        and has_in_halves(words, partner)
        and is_any_step(total, operand, partner) {
      result & 1 != 0
    }
  } by {
    floats_divide(max(Int(operand), total), min(Int(operand), total), partner)
  }

  (high, low) = (max(u32(operand), u32(total)), min(u32(operand), u32(total)))
  quotient = float_quotient(high, low)
  bit_for(words, high - low)
    | bit_for(words, high + low)
    | bit_for(words, high * low)
    | (if quotient * low == high { bit_for(words, quotient) } else { 0 })
}

// Vectors can only divide floats.
inline fn float_quotient(high: u32, low: u32) -> u32 {
  u32.wrap((F32(high) / F32(max(low, 1))).to_int_clamped(0, 65_535))
}

// The build tries every exact division of the numbers in a block.
type ExactlyDivided = List<u32>
  where it.size == largest_number + 1 and every at, high in it { high == at and are_exact(high) }

const exactly_divided: ExactlyDivided = List.filled_by(largest_number + 1, n => u32(n))

fn are_exact(high: u32) -> Bool {
  every low in 1..Int(high) + 1 { divides_exactly(high, u32(low)) }
}

fn divides_exactly(high: u32, low: u32) -> Bool {
  low == 0 or high % low != 0 or float_quotient(high, low) == high / low
}

proof fn floats_divide(high: Number, low: Number, quotient: Number) {
  claim if 0 < low <= high and quotient * low == high {
    float_quotient(u32(high), u32(low)) == quotient
  }

  prove are_exact(exactly_divided[high])

  if 0 < low <= high { prove divides_exactly(u32(high), u32(low)) }
}

// Any number that's too large for a block counts as its largest. The answer is in the lowest bit.
inline fn bit_for(words: [u32; 32], n: u32) -> u32 {
  claim if has_in_halves(words, n) { result & 1 != 0 }

  bit = min(n, largest_number)
  words[Int(bit >> 5)] >> Int(bit & 31)
}
