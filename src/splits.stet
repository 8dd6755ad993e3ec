// The different ways to divide each subset of a run into two piles, by the slots of their tables.
part proofs/splits

import ./cards { Cards, is_part_of, is_rising, is_split }
import ./rules { Rules, Value }
import ./deck { Deck, Kind, Mask, Run, SmallMask, is_pile, max_subset_size }
import ./picks { is_picked, picked }
import ./shortcuts
import ./solvable { can_make, makes_within }

pub data Split { few: u32 = 0, many: u32 = 0 }

// Splits with smaller `few` piles come first.
pub type SplitList {
  items: [Split; capacity] = [Split {}; capacity],
  // `ends[n]` counts the splits whose `few` pile has at most n cards.
  ends: [Count; max_subset_size] = [0; max_subset_size],
}
  claim @ends[0] == 0

const capacity = 1 << (max_subset_size - 1)

type Count = Int where 0 <= it < capacity

pub fn SplitList.new() -> SplitList { SplitList {} }

// Returns the splits whose `few` pile has at most this many cards.
pub inline fn SplitList.up_to(self, size: Int) -> [Split] {
  claim result == @listed(size)

  @items[..@ends[size]]
}

pub spec fn SplitList.listed(self, size: Int) -> [Split] { @items[..@ends.get(size) else 0] }

// The split has the slots of these piles, once the lowest card's kind is added to one of them.
pub spec fn Split.is_of(
  self,
  few: [Value],
  many: [Value],
  deck: Deck,
  to_few: Int,
  to_many: Int,
) -> Bool {
  Int(@few) + to_few == deck.slot_of(few) and Int(@many) + to_many == deck.slot_of(many)
}

// These are all the ways to divide the pile with at most `most` cards in `few`, and with the lowest
// card on the given side.
pub spec fn are_splits(
  splits: [Split],
  deck: Deck,
  pile: [Value],
  lowest: Int,
  most: Int,
  is_lowest_in_few: Bool,
) -> Bool {
  (to_few, to_many) = if is_lowest_in_few { (lowest, 0) } else { (0, lowest) }
  pile.size > 0
    and (every split in splits {
      any few: Cards {
        any many: Cards {
          is_split(pile, few, many)
            and few.size <= most
            and split.is_of(few, many, deck, to_few, to_many)
        }
      }
    })
    and every few: Cards {
      every many: Cards {
        if is_split(pile, few, many)
            and few.size <= most
            and (if is_lowest_in_few { few.has(pile[0]) } else { many.has(pile[0]) }) {
          any split in splits { split.is_of(few, many, deck, to_few, to_many) }
        }
      }
    }
}

// Lists the splits whose `few` pile has at most `most` cards, all of them fixed. The lowest card's
// kind has to be added to the slot of `many`.
pub inline fn SplitList.find_lowest_in_many(edit self, run: Run, most: Int) {
  proved require 0 <= most < run.size
  claim every size in 0..=most { are_of_run(@listed(size), run, size, false) }

  @find(run, most, false)
}

// If the lowest card is in `few`, its kind has to be added to that slot instead.
inline fn SplitList.find(edit self, run: Run, most: Int, is_lowest_in_few: Bool) {
  proved require 0 <= most < run.size
  claim every size in 0..=most { are_of_run(@listed(size), run, size, is_lowest_in_few) }

  var count = 0
  for size in 1..most + 1 {
    invariant every done in 0..size {
      @ends[done] <= count and are_of_run(@items[..@ends[done]], run, done, is_lowest_in_few)
    }

    fixed_count = size - Int(is_lowest_in_few)
    piles = run.piles(fixed_count, fixed_count)
    spec earlier = @items[..count]
    for pile in piles {
      @items[count] = split_for(run, pile, is_lowest_in_few)
      count += Int(run.is_distinct(pile))
    }

    @ends[size] = count
    proof one_more_size(earlier, @items[..count], piles, run, size, is_lowest_in_few)
  }
}

inline fn split_for(run: Run, pile: Mask, is_lowest_in_few: Bool) -> Split {
  claim is_split_for(result, run, pile, is_lowest_in_few)

  others = run.all_fixed() ^ pile
  if is_lowest_in_few {
    Split { few: u32(run.moving_slots[pile]), many: u32(run.fixed_slots[others]) }
  } else {
    Split { few: u32(run.fixed_slots[pile]), many: u32(run.moving_slots[others]) }
  }
}

// Every split, with the smaller pile as `few`. If the piles are equal, it's in both lists.
pub type Splits {
  pub readonly lowest_in_many: SplitList = SplitList {},
  pub readonly lowest_in_few: SplitList = SplitList {},
  // The most cards that `few` has, in any split and in an unequal one.
  pub readonly half: Size = 0,
  pub readonly under_half: Size = 0,
  pub readonly numbers: [Value],
  pub readonly size: Size = 0,
  // Each fixed card, and the slot of the other cards less the lowest one's kind.
  cards: [(Value, u32); max_subset_size] = [(0, 0); max_subset_size],
  all_fixed_slot: Size = 0,
}

// With this lowest card, they're the splits of the pile.
pub spec fn Splits.are_for(self, deck: Deck, pile: [Value], lowest: Kind) -> Bool {
  pile.size == @size
    and 2 <= @size <= deck.hand_size
    and deck.has(pile)
    and @half == pile.size / 2
    and @under_half == (pile.size - 1) / 2
    and (every at in 0..pile.size {
      @card_at(at, lowest) == pile[at]
        and @slot_without(at, lowest) == deck.slot_of(pile.without(at))
    })
    and every most in 0..=@half {
      are_splits(@lowest_in_many.listed(most), deck, pile, lowest, most, false)
        and are_splits(@lowest_in_few.listed(most), deck, pile, lowest, most, true)
    }
}

pub spec fn Splits.card_at(self, at: Int, lowest: Int) -> Int {
  if 0 < at <= max_subset_size { @cards[at - 1].0 } else { @numbers.get(lowest) else 0 }
}

pub spec fn Splits.slot_without(self, at: Int, lowest: Int) -> Int {
  if 0 < at <= max_subset_size { Int(@cards[at - 1].1) + lowest } else { @all_fixed_slot }
}

pub fn Splits.new(deck: Deck) -> Splits { Splits { numbers: deck.numbers } }

pub simd fn Splits.find(edit self, run: Run) {
  claim @numbers == old @numbers
  claim every deck: Deck {
    every lowest in run.first..run.end {
      if @numbers == deck.numbers and run.is_of(deck) and run.has_slots(deck) {
        @are_for(deck, run.pile(deck, lowest), lowest)
      }
    }
  } by {
    splits_are_for_pile(self, run, deck, lowest)
  }

  (@half, @under_half) = (run.size / 2, (run.size - 1) / 2)
  @lowest_in_many.find(run, @half, false)
  @lowest_in_few.find(run, @half, true)
  (@size, @all_fixed_slot) = (run.size, run.fixed_slots[run.all_fixed()])
  for card in 0..run.size - 1 {
    others = run.moving_slots[run.all_fixed() ^ (1 << card)]
    @cards[card] = (@numbers[run.kinds[card + 1]], u32(others))
  }
}

// Returns one card of a subset of the run, and the slot of the other cards.
pub inline fn Splits.card(self, at: Int, lowest: Kind) -> (Value, Size) {
  claim result.0 == @card_at(at, lowest) and result.1 == @slot_without(at, lowest)

  if at == 0 { return (@numbers[lowest], @all_fixed_slot) }
  (card, others) = @cards[at - 1]
  (card, Int(others) + lowest)
}
