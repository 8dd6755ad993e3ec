// The different ways to divide each subset of a run into two piles, by the slots of their tables.
import ./deck { Kind, Run, max_hand_size }

pub data Split { few: u32 = 0, many: u32 = 0 }

// Splits whose piles are unequal come first.
pub type SplitList {
  items: [Split; capacity] = [Split {}; capacity],
  size: Count = 0,
  unequal_size: Count = 0,
}

const capacity = 1 << (max_hand_size - 1)

type Count = Int where 0 <= it < capacity

pub inline fn SplitList.all(self) -> [Split] { @items[..@size] }

pub inline fn SplitList.unequal(self) -> [Split] { @items[..@unequal_size] }

// The lowest card's kind has to be added to the slot of the pile that it's in. An equal split is
// in both lists.
pub type Splits {
  pub readonly lowest_in_many: SplitList = SplitList {},
  pub readonly lowest_in_few: SplitList = SplitList {},
  // How many of the first list take just one card.
  pub readonly single_count: Size = 0,
}

pub fn Splits.new() -> Splits { Splits {} }

pub simd fn Splits.find(edit self, run: Run) {
  var size = 0, unequal_size = 0, single_count = 0
  for pile in run.piles(1, run.size / 2) {
    many = run.moving_slots[run.all_fixed() ^ pile]
    @lowest_in_many.items[size] = Split { few: u32(run.fixed_slots[pile]), many: u32(many) }
    size += Int(run.is_distinct(pile))
    if 2 * pile.count_ones() < run.size { unequal_size = size }
    if pile.count_ones() == 1 { single_count = size }
  }

  (@lowest_in_many.size, @lowest_in_many.unequal_size) = (size, unequal_size)
  @single_count = single_count
  (size, unequal_size) = (0, 0)
  for pile in run.piles(0, run.size / 2 - 1) {
    many = run.fixed_slots[run.all_fixed() ^ pile]
    @lowest_in_few.items[size] = Split { few: u32(run.moving_slots[pile]), many: u32(many) }
    size += Int(run.is_distinct(pile))
    if 2 * (pile.count_ones() + 1) < run.size { unequal_size = size }
  }

  (@lowest_in_few.size, @lowest_in_few.unequal_size) = (size, unequal_size)
}
