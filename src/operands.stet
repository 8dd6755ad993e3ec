// The totals of small subsets as lists, which hold only those that are worth trying in a step.
import ./block { Block, Number, largest_number, largest_small_factor }
import ./queue { SlotLists }
import ./range { Range }

// The lists are in rising order. None has zero, or a total that fewer of the cards make, since a
// shorter answer then does as well.
pub data Operands {
  all: SlotLists = SlotLists(),
  // To add or subtract. A sum or a difference is left out, as its two numbers can be added or
  // taken away in turn, in whichever order stays from 0 to the limit.
  // A single card below 64 is left out too, as it has a quicker way.
  terms: SlotLists = SlotLists(),
  // To multiply or divide by. A product is left out, as its two factors can be used in turn.
  small_factors: SlotLists = SlotLists(),
  small_factor_bits: List<u32> = [],
  // The same, for the rest of the numbers that can be doubled.
  large_factors: SlotLists = SlotLists(),
}

// Fills the next slot. `fresh` has the totals that take all of its subset's cards.
pub simd fn Operands.push(edit self, fresh: Block, sums: Block, products: Block) {
  factors = block.difference(fresh, products)
  push_list(edit @all, fresh, block.positive)
  push_list(edit @terms, block.difference(fresh, sums), block.positive)
  push_list(edit @small_factors, factors, small_numbers)
  @small_factor_bits.push(u32(factors[0] & small_numbers[0]))
  push_list(edit @large_factors, factors, large_numbers)
}

pub fn Operands.append(edit self, later: Operands) {
  @all.append(later.all)
  @terms.append(later.terms)
  @small_factors.append(later.small_factors)
  @small_factor_bits.extend(later.small_factor_bits)
  @large_factors.append(later.large_factors)
}

pub fn Operands.skip_to(edit self, slot: Int) {
  @all.skip_to(slot)
  @terms.skip_to(slot)
  @small_factors.skip_to(slot)
  @small_factor_bits.grow_to(slot, 0)
  @large_factors.skip_to(slot)
}

const small_numbers = block.of_range(Range { low: 2, high: largest_small_factor })

const large_numbers =
  block.of_range(Range { low: largest_small_factor + 1, high: largest_number / 2 })

inline fn push_list(edit lists: SlotLists, totals: Block, wanted: Block) {
  block.each_member(block.intersection(totals, wanted), n => lists.push(n))
  lists.end_slot()
}
