// Division comes last. Most small numbers have been made by then, so it only looks for quotients
// that are as large as the least one that's missing, and those take few divisors.
part of block_tables

// Scratch space, which is kept so that it needn't all be cleared for each subset.
data Dividends {
  partners: [Partners; 2] = [block.no_partners(); 2],
  // For each split that has useful divisors, a bit for each, and the slot that they divide.
  pending: [(u32, u32); 1 << max_hand_size] = [(0, 0); 1 << max_hand_size],
}

simd fn Combiner.quotients(edit self, splits: Splits, lowest: Kind, missing: Block) -> Block {
  simd512.enable()
  var quotients = block.empty
  first_least = least_positive(missing) else return quotients
  @gather_dividends(splits, lowest, min(block.largest_number / first_least, largest_small_factor))
  block.add_small_quotients(edit quotients, @dividends.partners, first_least)

  // In an equal split, a quotient that isn't small has a small divisor.
  least = least_positive(block.difference(missing, quotients)) else return quotients
  is_small = least <= largest_small_factor
  splits.each(lowest, if is_small { splits.half } else { splits.under_half }, (few, many) => {
    @add_few_over_many(edit quotients, few, many, least)
  })

  if not is_small { return quotients }

  @large_factors.each((divisor, slot) => {
    for quotient in least..=block.largest_number / divisor {
      quotients[0] |= u64(block.has(@words, slot + lowest, quotient * divisor)) << quotient
    }
  })

  quotients
}

// Finds the partners of each divisor up to the largest. It doesn't branch on what a split has.
inline fn Combiner.gather_dividends(edit self, splits: Splits, lowest: Kind, largest: Int) {
  edit partners = @dividends.partners
  edit pending = @dividends.pending
  for divisor in 2..=largest {
    for half in 0..2 { partners[half][divisor] = [0; block.half_words] }
  }

  useful = u32.max_value() >> (largest_small_factor - largest)
  factor_bits = @operands.small_factor_bits[..]
  var count = 0, at = 0
  splits.each(lowest, splits.half, (few, many) => {
    pending[count] = (factor_bits[few] & useful, u32(many))
    count += Int(factor_bits[few] & useful != 0)
  })

  while at < count {
    (divisors, slot) = pending[at]
    for half in 0..2 {
      add_partners(
        edit partners[half],
        divisors.trailing_zeros(),
        block.load_half(@words, slot, half),
      )
    }

    pending[at].0 = divisors & (divisors - 1)
    at += Int(pending[at].0 == 0)
  }
}

inline fn Combiner.add_few_over_many(
  self,
  edit quotients: Block,
  few: Int,
  many: Int,
  least: Number,
) {
  for dividend in reverse @operands.all.of(few) {
    if Int(dividend) < 2 * least { break }

    for Division { divisor, quotient } in divisions(dividend) {
      if quotient < least { break }
      quotients[quotient >> 6] |= u64(block.has(@words, many, divisor)) << (quotient & 63)
    }
  }
}

inline fn least_positive(numbers: Block) -> Number? {
  block.smallest(block.intersection(numbers, block.positive))
}

data Division { divisor: u16, quotient: u16 }

// Returns each exact division of a number by 2 or more, with the largest quotient first.
inline fn divisions(dividend: Number) -> [Division] {
  all_divisions[Int(division_starts[dividend])..Int(division_starts[dividend + 1])]
}

const all_divisions = List.filled_by(block.largest_number + 1, list_divisions).flatten()

const division_starts = List.filled_by(
  block.largest_number + 2,
  n => u16(all_divisions.partition_point(step => Int(step.divisor * step.quotient) < n)),
)

fn list_divisions(dividend: Int) -> List<Division> {
  var found = List<Division>()
  for divisor in 2..=dividend {
    if dividend % divisor == 0 {
      found.push(Division { divisor: u16(divisor), quotient: u16(dividend / divisor) })
    }
  }

  found
}
