// The totals of small subsets as lists, which hold only those that are worth trying in a step.
import hint
import cpu/simd512
import ./block { Block, Number, largest_number, largest_small_factor }
import ./deck { Kind }
import ./range { Range }
import ./splits { Split }

// What a total may be tried as. No role has zero, or a total that fewer of the cards make, since
// a shorter answer then does as well.
pub type Role =
  | any
  // To add or subtract. A sum or a difference is left out, as its two numbers can be added or
  // taken away in turn, in whichever order stays from 0 to the limit.
  | term
  // To multiply or divide by. A product is left out, as its two factors can be used in turn.
  | small_factor
  // The same, for the rest of the numbers that can be doubled.
  | large_factor

const role_count = 4

// A queue copies this many numbers at once.
const stride = 8

// Each slot has a list for each role, which ends where the next one starts.
pub type Operands { starts: List<u32> = [0], numbers: List<u16> = [] }

pub fn Operands.new() -> Operands { Operands {} }

// Returns a slot's operands in rising order.
pub inline fn Operands.of(self, role: Role, slot: Int) -> [u16] {
  at = role_count * slot + Int(role)
  @numbers[Int(@starts[at])..Int(@starts[at + 1])]
}

// Fills the next slot. `fresh` has the totals that take all of its subset's cards.
pub simd fn Operands.push(edit self, fresh: Block, sums: Block, products: Block) {
  factors = block.difference(fresh, products)
  @push_list(block.intersection(fresh, block.positive))
  @push_list(block.intersection(block.difference(fresh, sums), block.positive))
  @push_list(block.intersection(factors, small_factors))
  @push_list(block.intersection(factors, large_factors))
}

pub fn Operands.append(edit self, later: Operands) {
  for start in later.starts[1..] { @starts.push(u32(@numbers.size) + start) }
  @numbers.extend(later.numbers)
}

// Passes over the spare slots before this one, and uses them for what a queue reads past a list.
pub fn Operands.skip_to(edit self, slot: Int) {
  @numbers.grow_by(stride, 0)
  @starts.grow_to(role_count * slot + 1, u32(@numbers.size))
}

const small_factors = block.of_range(Range { low: 2, high: largest_small_factor })

const large_factors =
  block.of_range(Range { low: largest_small_factor + 1, high: largest_number / 2 })

inline fn Operands.push_list(edit self, members: Block) {
  block.each_member(members, n => @numbers.push(u16(n)))
  @starts.push(u32(@numbers.size))
}

// Operands, each with the table that it's to be joined with. The first ones serve a whole run, and
// the rest one subset. An entry has the operand in its low bits, and then the table's slot less the
// kind of the lowest card.
pub type Queue { entries: List<u64>, size: Size, run_size: Size }

const operand_bits = 10

pub fn Queue.new() -> Queue { Queue { entries: [], size: 0, run_size: 0 } }

// In these splits, the lowest card is in the larger pile.
pub inline fn Queue.start_run(edit self, operands: Operands, role: Role, splits: [Split]) {
  @run_size = fill(edit @entries, 0, operands.starts[Int(role)..], operands.numbers, splits, 0)
}

// In these, it's in the smaller one.
pub inline fn Queue.start_subset(
  edit self,
  operands: Operands,
  role: Role,
  splits: [Split],
  lowest: Kind,
) {
  starts = operands.starts[role_count * lowest + Int(role)..]
  @size = fill(edit @entries, @run_size, starts, operands.numbers, splits, lowest)
}

// Visits each operand, with its table's slot less the kind of the lowest card.
pub inline fn Queue.each(self, visit: fn(Number, Size)) {
  for entry in @entries[..@size] {
    visit(Int(entry & ((1 << operand_bits) - 1)), Int(entry >> operand_bits))
  }
}

// Returns where the entries end.
inline fn fill(
  edit entries: List<u64>,
  at: Size,
  starts: [u32],
  numbers: [u16],
  splits: [Split],
  lowest: Kind,
) -> Size {
  loop {
    if try_fill(edit entries, at, starts, numbers, splits, lowest) is some(end) { return end }
    entries.grow_by(entries.size + 16 * stride, 0)
  }
}

// Returns none if there's no room.
simd fn try_fill(
  edit entries: [u64],
  at: Size,
  starts: [u32],
  numbers: [u16],
  splits: [Split],
  lowest: Kind,
) -> Size? {
  simd512.enable()
  var to: Int = at
  for split in splits {
    bounds = starts[role_count * Int(split.few)..role_count * Int(split.few) + 2]
    (start, count) = (Int(bounds[0]), Int(bounds[1] -% bounds[0]))
    if to + count + stride > entries.size { return none }

    table = (u64(split.many) -% u64(lowest)) <<% operand_bits
    copy_entries(edit entries[to..to + stride], numbers[start..start + stride], table)
    if count > stride {
      hint.cold_path()
      for k in stride..count { entries[to + k] = table | u64(numbers[start + k]) }
    }

    to += count
  }

  to
}

inline fn copy_entries(edit entries: [u64], numbers: [u16], table: u64) {
  var row = [u64(0); stride]
  for k in 0..stride { row[k] = table | u64(numbers[k]) }
  for k in 0..stride { entries[k] = row[k] }
}

pub data Division { divisor: u16, quotient: u16 }

// Returns each exact division of a number by 2 or more, with the largest quotient first.
pub inline fn divisions(dividend: Number) -> [Division] {
  all_divisions[Int(division_starts[dividend])..Int(division_starts[dividend + 1])]
}

const all_divisions = List.filled_by(largest_number + 1, list_divisions).flatten()

const division_starts = List.filled_by(
  largest_number + 2,
  n => u16(all_divisions.partition_point(step => Int(step.divisor * step.quotient) < n)),
)

fn list_divisions(dividend: Int) -> List<Division> {
  var found = List<Division>()
  for divisor in 2..=dividend {
    if dividend % divisor == 0 {
      found.push(Division { divisor: u16(divisor), quotient: u16(dividend / divisor) })
    }
  }

  found
}
