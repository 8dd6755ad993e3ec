// The totals of small subsets as lists, which hold only those that are worth trying in a step.
import ./block { Block, Number, largest_number, largest_small_factor }
import ./queue { SlotLists }
import ./range { Range }

// The lists are in rising order. None has zero, or a total that fewer of the cards make, since a
// shorter answer then does as well.
pub data Operands {
  all: SlotLists = SlotLists(),
  // To add or subtract. A sum or a difference is left out, as its two numbers can be added or
  // taken away in turn, in whichever order stays from 0 to the limit.
  terms: SlotLists = SlotLists(),
  // To multiply or divide by. A product is left out, as its two factors can be used in turn.
  small_factors: SlotLists = SlotLists(),
  // The same, for the rest of the numbers that can be doubled.
  large_factors: SlotLists = SlotLists(),
}

// Fills the next slot. `fresh` has the totals that take all of its subset's cards.
pub simd fn Operands.push(edit self, fresh: Block, sums: Block, products: Block) {
  factors = block.difference(fresh, products)
  push_list(edit @all, fresh, block.positive)
  push_list(edit @terms, block.difference(fresh, sums), block.positive)
  push_list(edit @small_factors, factors, small_numbers)
  push_list(edit @large_factors, factors, large_numbers)
}

pub fn Operands.append(edit self, later: Operands) {
  @all.append(later.all)
  @terms.append(later.terms)
  @small_factors.append(later.small_factors)
  @large_factors.append(later.large_factors)
}

pub fn Operands.skip_to(edit self, slot: Int) {
  @all.skip_to(slot)
  @terms.skip_to(slot)
  @small_factors.skip_to(slot)
  @large_factors.skip_to(slot)
}

const small_numbers = block.of_range(Range { low: 2, high: largest_small_factor })

const large_numbers =
  block.of_range(Range { low: largest_small_factor + 1, high: largest_number / 2 })

inline fn push_list(edit lists: SlotLists, totals: Block, wanted: Block) {
  block.each_member(block.intersection(totals, wanted), n => lists.push(n))
  lists.end_slot()
}

pub data Division { divisor: u16, quotient: u16 }

// Returns each exact division of a number by 2 or more, with the largest quotient first.
pub inline fn divisions(dividend: Number) -> [Division] {
  all_divisions[Int(division_starts[dividend])..Int(division_starts[dividend + 1])]
}

const all_divisions = List.filled_by(largest_number + 1, list_divisions).flatten()

const division_starts = List.filled_by(
  largest_number + 2,
  n => u16(all_divisions.partition_point(step => Int(step.divisor * step.quotient) < n)),
)

fn list_divisions(dividend: Int) -> List<Division> {
  var found = List<Division>()
  for divisor in 2..=dividend {
    if dividend % divisor == 0 {
      found.push(Division { divisor: u16(divisor), quotient: u16(dividend / divisor) })
    }
  }

  found
}
