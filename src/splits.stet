// The different ways to divide each subset of a run into two piles, by the slots of their tables.
import ./rules { Value }
import ./deck { Deck, Kind, Run, max_hand_size }

pub data Split { few: u32 = 0, many: u32 = 0 }

// Splits with smaller `few` piles come first.
pub type SplitList {
  items: [Split; capacity] = [Split {}; capacity],
  // `ends[n]` counts the splits whose `few` pile has at most n cards.
  ends: [Count; max_hand_size] = [0; max_hand_size],
}

const capacity = 1 << (max_hand_size - 1)

type Count = Int where 0 <= it < capacity

pub fn SplitList.new() -> SplitList { SplitList {} }

// Returns the splits whose `few` pile has at most this many cards.
pub inline fn SplitList.up_to(self, size: Int) -> [Split] { @items[..@ends[size]] }

// Lists the splits whose `few` pile has at most `most` cards, all of them fixed. The lowest card's
// kind has to be added to the slot of `many`.
pub inline fn SplitList.find_lowest_in_many(edit self, run: Run, most: Int) {
  var count = 0
  for pile in run.piles(1, most) {
    many = run.moving_slots[run.all_fixed() ^ pile]
    @items[count] = Split { few: u32(run.fixed_slots[pile]), many: u32(many) }
    count += Int(run.is_distinct(pile))
    @ends[pile.count_ones()] = count
  }
}

// The same, with the lowest card in `few`.
inline fn SplitList.find_lowest_in_few(edit self, run: Run, most: Int) {
  var count = 0
  for pile in run.piles(0, most - 1) {
    many = run.fixed_slots[run.all_fixed() ^ pile]
    @items[count] = Split { few: u32(run.moving_slots[pile]), many: u32(many) }
    count += Int(run.is_distinct(pile))
    @ends[pile.count_ones() + 1] = count
  }
}

// Every split, with the smaller pile as `few`. If the piles are equal, it's in both lists.
pub type Splits {
  pub readonly lowest_in_many: SplitList = SplitList {},
  pub readonly lowest_in_few: SplitList = SplitList {},
  // The most cards that `few` has, in any split and in an unequal one.
  pub readonly half: Size = 0,
  pub readonly under_half: Size = 0,
  numbers: [Value],
  size: Size = 0,
  // Each fixed card, and the slot of the other cards less the lowest one's kind.
  cards: [(Value, u32); max_hand_size] = [(0, 0); max_hand_size],
  all_fixed_slot: Size = 0,
}

pub fn Splits.new(deck: Deck) -> Splits { Splits { numbers: deck.numbers } }

pub simd fn Splits.find(edit self, run: Run) {
  (@half, @under_half) = (run.size / 2, (run.size - 1) / 2)
  @lowest_in_many.find_lowest_in_many(run, @half)
  @lowest_in_few.find_lowest_in_few(run, @half)
  (@size, @all_fixed_slot) = (run.size, run.fixed_slots[run.all_fixed()])
  for card in 0..run.size - 1 {
    others = run.moving_slots[run.all_fixed() ^ (1 << card)]
    @cards[card] = (@numbers[run.kinds[card + 1]], u32(others))
  }
}

// Visits each card of one of the run's subsets, with the slot of the other cards.
pub inline fn Splits.each_card(self, lowest: Kind, visit: fn(Value, Size)) {
  visit(@numbers[lowest], @all_fixed_slot)
  for (card, others) in @cards[..@size - 1] { visit(card, Int(others) + lowest) }
}

// Visits the slots of both piles, for each split whose smaller pile has at most this many cards.
pub inline fn Splits.each(self, lowest: Kind, most: Int, visit: fn(Size, Size)) {
  for split in @lowest_in_many.up_to(most) { visit(split.few, Int(split.many) + lowest) }
  for split in @lowest_in_few.up_to(most) { visit(Int(split.few) + lowest, split.many) }
}
