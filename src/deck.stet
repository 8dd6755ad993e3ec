// Numbers the different subsets of a deck, so that a subset's table is found by adding and not by
// hashing. Subsets of one size are ranked by their highest card, then by the next one down, and so
// on. Those that differ only in their lowest card then have ranks in a row, and make up a *run*.
import ./cards { Cards }
import ./rules { Value }

// Larger hands are left to src/tables, which can stop before it has listed all of their subsets.
pub const max_hand_size = 8

// There are this many unused slots around each size's, so that a vector may read past a table.
pub const spare_slots = 16

// A card's position among the deck's different numbers.
pub type Kind = Int where 0 <= it < 1 << 32

// The kinds of a subset's cards in rising order, and then anything.
pub type Kinds = [Kind; max_hand_size]

pub type Deck {
  pub readonly numbers: List<Value>,
  pub readonly hand_size: Size,
  copies: List<Int>,
  lowest_cards: Kinds,
  // `ways[kind][size]` is the number of subsets that have only lower kinds.
  ways: List<[Int; max_hand_size + 1]>,
  first_slots: [Int; max_hand_size + 1],
} where 2 <= hand_size <= max_hand_size

// Returns none if the hands are too large, or their parts too many, to be numbered.
pub fn Deck.of(cards: Cards, hand_size: Size) -> Deck? {
  require 2 <= hand_size <= cards.size

  if hand_size > max_hand_size { return none }
  groups = cards.chunks_by(card => card)
  var row = [0; max_hand_size + 1], lowest_cards: Kinds = [0; max_hand_size], dealt = 0
  row[0] = 1
  var ways: List<[Int; max_hand_size + 1]> = [row]
  for kind, group in groups {
    for size in reverse 1..=hand_size {
      for taken in 1..=min(group.size, size) {
        row[size] = try row[size].checked_add(row[size - taken])
      }
    }

    ways.push(row)
    for at in dealt..min(dealt + group.size, max_hand_size) { lowest_cards[at] = kind }
    dealt += group.size
  }

  var first_slots = [spare_slots; max_hand_size + 1]
  first_slots[0] = 0  // No cards make nothing, which is what a spare slot holds.
  for size in 1..hand_size {
    first_slots[size + 1] = Int(try u32.of(i128(first_slots[size]) + row[size] + spare_slots))
  }

  _ = try first_slots[hand_size].checked_add(row[hand_size])
  numbers = groups.map(group => group[0])
  copies = groups.map(group => Int(group.size))
  Deck { numbers, hand_size, copies, lowest_cards, ways, first_slots }
}

pub fn Deck.subset_count(self, size: Size) -> Size { @ways[@numbers.size][size] }

// A subset's slot is its place among those of every size: its size's first slot, plus its rank.
pub fn Deck.first_slot(self, size: Size) -> Size { @first_slots[size] }

// This counts the hands too, though they have no tables.
pub fn Deck.slot_count(self) -> Size { @first_slot(@hand_size) + @subset_count(@hand_size) }

pub fn Deck.rank(self, kinds: [Kind]) -> Size {
  var rank = 0
  for at, kind in kinds { rank += @ways[kind][at + 1] }
  rank
}

pub fn Deck.subset_at(self, size: Size, rank: Size) -> Kinds {
  require rank < @subset_count(size)

  var kinds: Kinds = [0; max_hand_size], left: Int = rank
  for at in reverse 0..size {
    kinds[at] = @ways.partition_point(row => row[at + 1] <= left) - 1
    left -= @ways[kinds[at]][at + 1]
  }

  kinds
}

pub fn Deck.cards(self, kinds: [Kind]) -> Cards { kinds.map(kind => @numbers[kind]) }

// Divides the ranks of one size into shares for the cores, of at least `least` if there's more than
// one. Returns where each share starts, and then the end.
pub fn Deck.shares(self, size: Size, least: Int) -> List<Int> {
  count = @subset_count(size)
  share_count = (count / least).clamp(1, max_share_count)
  List.filled_by(share_count + 1, share => Int(i128(count) * share / share_count))
}

const max_share_count = 256

// A choice among a run's fixed cards, with a bit for each.
pub type Mask = Int where 0 <= it < mask_count

const mask_count = 1 << (max_hand_size - 1)

// Subsets whose lowest card has each kind in `first..end`, and whose other cards are fixed.
pub data Run {
  size: Int where 2 <= it <= max_hand_size = 2,
  kinds: Kinds = [0; max_hand_size],
  first: Kind = 0,
  end: Kind = 0,
  // The cards above this position are the same as in the run that was visited before.
  highest_change: Int where 0 <= it < max_hand_size = 0,
  // The slot of each choice of fixed cards.
  fixed_slots: [Int; mask_count] = [0; mask_count],
  // The slot of each choice together with the lowest card, less that card's kind.
  moving_slots: [Int; mask_count] = [0; mask_count],
  // This has the bit of each fixed card that's the same as the next.
  repeats: Mask = 0,
}

pub inline fn Run.all_fixed(self) -> Mask { (1 << (@size - 1)) - 1 }

// Of the choices that differ only in which equal cards they take, this is true of just one.
pub inline fn Run.is_distinct(self, mask: Mask) -> Bool { (mask >> 1) & ~mask & @repeats == 0 }

// Returns each choice of from `fewest` to `most` fixed cards, with the smaller choices first.
pub inline fn Run.piles(self, fewest: Int, most: Int) -> [SmallMask] {
  piles = all_piles[@size - 1]
  piles.masks[Int(piles.starts[fewest])..Int(piles.starts[most + 1])]
}

pub type SmallMask = u8 where it < 128

// Every choice among some cards. Those of n cards begin at `starts[n]`.
data Piles { masks: [SmallMask; mask_count], starts: [u8; max_hand_size + 1] }

const all_piles = List.filled_by(max_hand_size, piles_of)

fn piles_of(card_count: Int) -> Piles {
  masks = List.filled_by(1 << card_count, mask => mask).sorted_by(mask => mask.count_ones())
  var piles = Piles { masks: [0; mask_count], starts: [0; max_hand_size + 1] }
  for at, mask in masks {
    piles.masks[at] = u8(mask)
    piles.starts[mask.count_ones() + 1] = u8(at + 1)
  }

  piles
}

// Makes `run` the run of just this subset.
pub inline fn Deck.place(self, kinds: Kinds, size: Size, edit run: Run) {
  (run.size, run.kinds, run.first, run.end) = (size, kinds, kinds[0], kinds[0] + 1)
  @find_slots(edit run)
}

// Visits the subsets with ranks in `first..end`, in order.
pub inline fn Deck.each_run(self, size: Size, first: Size, end: Size, visit: fn(Run)) {
  @walk(size, first, end, (edit run) => {
    @find_slots(edit run)
    visit(run)
  })
}

// The same, for a caller that doesn't use the runs' slots.
pub inline fn Deck.each_run_of_cards(self, size: Size, first: Size, end: Size, visit: fn(Run)) {
  @walk(size, first, end, (edit run) => visit(run))
}

inline fn Deck.walk(self, size: Size, first: Size, end: Size, visit: fn(edit Run)) {
  var run = Run { size, kinds: @subset_at(size, first), highest_change: size - 1 }
  var left = end - first
  loop {
    run.first = run.kinds[0]
    run.end = min(@highest_kind(run, 0) + 1, run.first + left)
    visit(edit run)
    left -= run.end - run.first
    if left == 0 { return }

    var at = 1
    while run.kinds[at] == @highest_kind(run, at) { at += 1 }
    run.kinds[at] += 1
    run.highest_change = at
    for below in 0..at { run.kinds[below] = @lowest_cards[below] }
  }
}

// Returns the highest kind that a card can have, given the cards above it.
inline fn Deck.highest_kind(self, run: Run, at: Size) -> Int {
  if at + 1 == run.size { return @numbers.size - 1 }

  above = run.kinds[at + 1]
  last_copy = at + @copies[above]
  above - Int(last_copy < run.size and run.kinds[last_copy] == above)
}

inline fn Deck.find_slots(self, edit run: Run) {
  run.fixed_slots[0] = @first_slots[0]
  run.moving_slots[0] = @first_slots[1]
  run.repeats = 0
  for card in 0..run.size - 1 {
    ways = @ways[run.kinds[card + 1]]
    if card > 0 {
      run.repeats |= Int(run.kinds[card] == run.kinds[card + 1]) << (card - 1)
    }

    for lower in 0..1 << card {
      size = lower.count_ones() + 1
      mask = lower + (1 << card)
      run.fixed_slots[mask] = run.fixed_slots[lower] + ways[size] + @slots_before(size)
      run.moving_slots[mask] = run.moving_slots[lower] + ways[size + 1] + @slots_before(size + 1)
    }
  }
}

// Finds the slot of each choice of a hand's cards, which has a bit for each. They have to fit.
pub inline fn Deck.find_all_slots(self, hand: Kinds, edit slots: [u32; 2 * mask_count]) {
  for card in 0..@hand_size {
    ways = @ways[hand[card]]
    for lower in 0..1 << card {
      size = lower.count_ones() + 1
      slots[lower + (1 << card)] = u32(slots[lower] + ways[size] + @slots_before(size))
    }
  }
}

inline fn Deck.slots_before(self, size: Size) -> Int { @first_slots[size] - @first_slots[size - 1] }
