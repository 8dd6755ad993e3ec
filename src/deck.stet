// Numbers the different subsets of a deck, so that a subset's table is found by adding and not by
// hashing. Subsets of one size are ranked by their highest card, then by the next one down, and so
// on. Those that differ only in their lowest card then have ranks in a row, and make up a *run*.
part proofs/deck

import ./cards { Cards, is_part_of, is_rising }
import ./picks { is_picked, picked }
import ./rules { Value }

// Larger hands are left to src/tables, which can stop before it has listed all of their subsets.
pub const max_subset_size = 8

// There are this many unused slots around each size's, so that a vector may read past a table.
pub const spare_slots = 16

// A card's position among the deck's different numbers.
pub type Kind = Int where 0 <= it < 1 << 32

// The kinds of a subset's cards in rising order, and then anything.
pub type Kinds = [Kind; max_subset_size]

type Ways = [Int; max_subset_size + 1]

pub type Deck {
  pub readonly numbers: List<Value>,
  pub readonly hand_size: Size,
  pub readonly all_cards: ProofOnly<Cards>,
  copies: List<Int>,
  lowest_cards: Kinds,
  // `ways[kind][size]` is the number of subsets that have only lower kinds.
  ways: List<Ways>,
  first_slots: [Int; max_subset_size + 1],
} where 2 <= hand_size <= max_subset_size
  claim are_kinds(@numbers, @copies, @all_cards, @all_cards.size)
  claim are_ways(@ways, @copies, @hand_size)
  claim @hand_size <= @all_cards.size
    and are_lowest(@lowest_cards, @hand_size, @numbers, @ways, @all_cards)
  claim are_first_slots(@first_slots, @ways[@numbers.size], @hand_size)

// The pile is in order, and can be dealt from the deck.
pub spec fn Deck.has(self, pile: [Value]) -> Bool {
  is_rising(pile) and is_part_of(pile, @all_cards)
}

pub spec fn Deck.rank_of(self, pile: [Value]) -> Int {
  decreases pile.size

  top = pile.last() else return 0
  @rank_of(pile[..pile.size - 1]) + @ways_below(@kind_of(top), pile.size)
}

pub spec fn Deck.slot_of(self, pile: [Value]) -> Int { @start_of(pile.size) + @rank_of(pile) }

pub spec fn Deck.start_of(self, size: Int) -> Int { @first_slots.get(size) else 0 }

pub spec fn Deck.count_of(self, size: Int) -> Int { @ways_below(@numbers.size, size) }

pub spec fn Deck.pile_of(self, kinds: [Kind]) -> [Value] {
  claim result.size == kinds.size
  claim every at, kind in kinds {
    if kind < @numbers.size { result[at] == @numbers[kind] }
  }

  kinds.map(kind => @numbers.get(kind) else 0)
}

pub spec fn Deck.has_kinds(self, kinds: [Kind]) -> Bool {
  every kind in kinds { kind < @numbers.size }
}

// Returns none if the hands are too large, or their parts too many, to be numbered.
pub fn Deck.of(cards: Cards, hand_size: Size) -> Deck? {
  require 2 <= hand_size <= cards.size
  claim if result is some(deck) { deck.all_cards == cards and deck.hand_size == hand_size }

  if hand_size > max_subset_size { return none }
  var numbers = List<Value>(), copies = List<Int>(), lowest_cards: Kinds = [0; max_subset_size]
  var ways: List<Ways> = [[1, 0, 0, 0, 0, 0, 0, 0, 0]], dealt = 0
  while dealt < cards.size {
    invariant 0 <= dealt <= cards.size and are_kinds(numbers, copies, cards, dealt)
    invariant are_lowest(lowest_cards, min(dealt, hand_size), numbers, ways, cards)
    invariant every size in dealt + 1..=hand_size { ways[numbers.size][size] == 0 }

    (kind, count) = (numbers.size, copies_at(cards, dealt))
    for at in dealt..min(dealt + count, max_subset_size) { lowest_cards[at] = kind }
    row = try with_kind(ways[kind], count, hand_size)
    ways.push(row)
    numbers.push(cards[dealt])
    copies.push(count)
    dealt += count
  }

  first_slots = try list_first_slots(ways[numbers.size], hand_size)
  Deck { numbers, hand_size, all_cards: proof_only(cards), copies, lowest_cards, ways, first_slots }
}

// Counts the copies of the card at this position, which is the first of them.
fn copies_at(cards: Cards, first: Size) -> Int {
  proved require first < cards.size and (first == 0 or cards[first - 1] < cards[first])
  claim 1 <= result <= cards.size - first and result == cards.count_of(cards[first])
  claim every at in first..first + result { cards[at] == cards[first] }
  claim first + result == cards.size or cards[first] < cards[first + result]

  count = cards[first..].find_where(card => card != cards[first]) else (cards.size - first)
  prove cards[..first].count_of(cards[first]) == 0
    and cards[first + count..].count_of(cards[first]) == 0
  prove cards[first..first + count].count_of(cards[first]) == count
  count
}

// Counts the subsets of each size once there's one more kind. Returns none if that overflows.
fn with_kind(lower: Ways, copies: Int, hand_size: Size) -> Ways? {
  proved require copies >= 0 and hand_size <= max_subset_size
  claim if result is some(row) {
    every size in 0..=hand_size { row[size] == with_copies(lower, size, copies) }
  }

  var row = lower
  for size in 1..hand_size + 1 {
    var total = lower[size]
    for taken in 1..min(copies, size) + 1 {
      invariant total == with_copies(lower, size, taken - 1)

      total = try total.checked_add(lower[size - taken])
    }

    row[size] = total
  }

  row
}

fn list_first_slots(counts: Ways, hand_size: Size) -> [Int; max_subset_size + 1]? {
  proved require 1 <= hand_size <= max_subset_size
  claim if result is some(first_slots) { are_first_slots(first_slots, counts, hand_size) }

  var first_slots = [spare_slots; max_subset_size + 1]
  first_slots[0] = 0  // No cards make nothing, which is what a spare slot holds.
  for size in 1..hand_size {
    first_slots[size + 1] = Int(try u32.of(i128(first_slots[size]) + counts[size] + spare_slots))
  }

  _ = try first_slots[hand_size].checked_add(counts[hand_size])
  first_slots
}

pub fn Deck.subset_count(self, size: Size) -> Size {
  claim result == @count_of(size)

  @ways[@numbers.size][size]
}

// A subset's slot is its place among those of every size: its size's first slot, plus its rank.
pub fn Deck.first_slot(self, size: Size) -> Size {
  claim result == @start_of(size)

  @first_slots[size]
}

// This counts the hands too, though they have no tables.
pub fn Deck.slot_count(self) -> Size { @first_slot(@hand_size) + @subset_count(@hand_size) }

pub fn Deck.rank(self, kinds: [Kind]) -> Size {
  claim if @has_kinds(kinds) { result == @rank_of(@pile_of(kinds)) }

  var rank = 0
  for at, kind in kinds { rank += @ways[kind][at + 1] }

  rank
}

pub fn Deck.subset_at(self, size: Size, rank: Size) -> Kinds {
  require rank < @subset_count(size)
  proved require size <= @hand_size
  claim @has_kinds(result[..size]) and @has(@pile_of(result[..size]))
  claim @rank_of(@pile_of(result[..size])) == rank

  var kinds: Kinds = [0; max_subset_size], left: Int = rank
  spec var above: [Value] = []
  for at in reverse 0..size {
    invariant @has_kinds(kinds[at..size]) and above == @pile_of(kinds[at..size])
    invariant rank == left + @rank_above(above, at)

    kind = @ways.partition_point(row => row[at + 1] <= left) - 1
    proof @next_card_fits(above, at, kind, left)
    kinds[at] = kind
    left -= @ways[kind][at + 1]
    spec above = [@numbers[kind]] + above
  }

  proof @rank_splits([], above)
  prove left == 0 by { @no_room_but_one(above) }
  kinds
}

pub fn Deck.cards(self, kinds: [Kind]) -> Cards {
  claim result == @pile_of(kinds)

  kinds.map(kind => @numbers[kind])
}

// Divides the ranks of one size into shares for the cores, of at least `least` if there's more than
// one. Returns where each share starts, and then the end.
pub fn Deck.shares(self, size: Size, least: Int) -> List<Int> {
  claim result.size >= 2 and result[0] == 0 and result[result.size - 1] == @count_of(size)

  count = @subset_count(size)
  share_count = (count / least).clamp(1, max_share_count)
  List.filled_by(share_count + 1, share => Int(i128(count) * share / share_count))
}

const max_share_count = 256

// A choice among a run's fixed cards, with a bit for each.
pub type Mask = Int where 0 <= it < mask_count

const mask_count = 1 << (max_subset_size - 1)

// Subsets whose lowest card has each kind in `first..end`, and whose other cards are fixed.
pub data Run {
  size: Int where 2 <= it <= max_subset_size = 2,
  kinds: Kinds = [0; max_subset_size],
  first: Kind = 0,
  end: Kind = 0,
  // The rank of the first of them.
  rank: Size = 0,
  // The cards above this position are the same as in the run that was visited before.
  highest_change: Int where 0 <= it < max_subset_size = 0,
  // The slot of each choice of fixed cards.
  fixed_slots: [Int; mask_count] = [0; mask_count],
  // The slot of each choice together with the lowest card, less that card's kind.
  moving_slots: [Int; mask_count] = [0; mask_count],
  // This has the bit of each fixed card that's the same as the next.
  repeats: Mask = 0,
}

pub spec fn Run.fixed(self, deck: Deck) -> [Value] { deck.pile_of(@kinds[1..@size]) }

pub spec fn Run.pile(self, deck: Deck, lowest: Kind) -> [Value] {
  deck.pile_of([lowest]) + @fixed(deck)
}

// Each of its subsets can be dealt, and has the rank that follows the one before.
pub spec fn Run.is_of(self, deck: Deck) -> Bool {
  @size <= deck.hand_size
    and deck.has_kinds(@kinds[1..@size])
    and @first < @end <= deck.numbers.size
    and every lowest in @first..@end {
      deck.has(@pile(deck, lowest)) and deck.rank_of(@pile(deck, lowest)) == @rank + lowest - @first
    }
}

// The rank that follows its last subset's.
pub spec fn Run.end_rank(self) -> Int { @rank + @end - @first }

// It's one of the runs that cover some ranks up to `end`, and is only cut short if it's the last.
pub spec fn Run.leads_to(self, deck: Deck, end: Int) -> Bool {
  @is_of(deck)
    and @end_rank() <= end <= deck.count_of(@size)
    and (@end_rank() == end or deck.is_highest(@end - 1, @fixed(deck)))
}

pub spec fn Run.has_slots(self, deck: Deck) -> Bool {
  (every mask in 0..1 << (@size - 1) { @has_slots_for(deck, mask) }) and every at in 0..8 {
    if is_picked(@repeats, at) { at + 2 < @size and @kinds[at + 1] == @kinds[at + 2] }
  }
}

pub spec fn Run.has_slots_for(self, deck: Deck, mask: Mask) -> Bool {
  pile = picked(@fixed(deck), mask)
  @fixed_slots[mask] == deck.slot_of(pile) and @moving_slots[mask] == deck.slot_above_lowest(pile)
}

pub spec fn Run.is_same_as(self, other: Run) -> Bool {
  (@size, @kinds, @first, @end, @rank)
    == (other.size, other.kinds, other.first, other.end, other.rank)
}

pub inline fn Run.all_fixed(self) -> Mask { (1 << (@size - 1)) - 1 }

// Of the choices that differ only in which equal cards they take, this is true of just one.
pub inline fn Run.is_distinct(self, mask: Mask) -> Bool { (mask >> 1) & ~mask & @repeats == 0 }

// Returns each choice of from `fewest` to `most` fixed cards, with the smaller choices first.
pub inline fn Run.piles(self, fewest: Int, most: Int) -> [SmallMask] {
  claim if 0 <= fewest <= most < @size {
    (every mask in result { is_pile(mask, @size - 1, fewest, most) }) and every mask: SmallMask {
      if is_pile(mask, @size - 1, fewest, most) { result.has(mask) }
    }
  }

  piles = all_piles[@size - 1]
  piles.masks[Int(piles.starts[fewest])..Int(piles.starts[most + 1])]
}

pub type SmallMask = u8 where it < 128

// Every choice among some cards. Those of n cards begin at `starts[n]`.
data Piles { masks: [SmallMask; mask_count], starts: [u8; max_subset_size + 1] }

pub type FixedCount = Int where 0 <= it < max_subset_size

pub fn is_pile(mask: SmallMask, card_count: FixedCount, fewest: Int, most: Int) -> Bool {
  Int(mask) < 1 << card_count and fewest <= mask.count_ones() <= most
}

// The build tests this.
type AllPiles = List<Piles>
  where it.size == max_subset_size
    and every count in 0..max_subset_size { are_piles(it[count], count) }

const all_piles: AllPiles = List.filled_by(max_subset_size, piles_of)

fn piles_of(card_count: Int) -> Piles {
  masks = List.filled_by(1 << card_count, mask => mask).sorted_by(mask => mask.count_ones())
  var piles = Piles { masks: [0; mask_count], starts: [0; max_subset_size + 1] }
  for at, mask in masks {
    piles.masks[at] = u8(mask)
    piles.starts[mask.count_ones() + 1] = u8(at + 1)
  }

  piles
}

// Makes `run` the run of just this subset.
pub inline fn Deck.place(self, kinds: Kinds, size: Size, edit run: Run) {
  require every kind in kinds[..size] { kind < @numbers.size }

  (run.size, run.kinds, run.first, run.end) = (size, kinds, kinds[0], kinds[0] + 1)
  @find_slots(edit run)
}

// Returns the first of the runs that cover the ranks in `first..end`, without its slots.
pub inline fn Deck.first_run(self, size: Size, first: Size, end: Size) -> Run {
  require size <= @hand_size, first < end <= @subset_count(size)
  claim result.leads_to(self, end) and result.size == size and result.rank == first
  claim result.highest_change == size - 1

  var run = Run { size, kinds: @subset_at(size, first), rank: first, highest_change: size - 1 }
  @begin(edit run, end)
  run
}

// Moves on to the next of them, unless that was the last.
pub inline fn Deck.next_run(self, edit run: Run, end: Size) -> Bool {
  proved require run.leads_to(self, end)
  claim result == ((old run).end_rank() < end)
  claim if result {
    run.leads_to(self, end) and run.size == old run.size and run.rank == (old run).end_rank()
  }

  claim if result {
    run.highest_change < run.size
      and every at in run.highest_change + 1..run.size { run.kinds[at] == (old run).kinds[at] }
  }

  spec last = run.pile(self, run.end - 1)
  run.rank += run.end - run.first
  if run.rank == end { return false }

  prove last[1..] == run.fixed(self)
  proof @lowest_is_highest(last, run.end - 1)
  var at = 1
  while run.kinds[at] == @highest_kind(run, at) {
    prove last[at + 1..] == @pile_of(run.kinds[at + 1..run.size])
    proof @stays_last(last, at, run.kinds[at])
    at += 1
  }

  prove last[at + 1..] == @pile_of(run.kinds[at + 1..run.size])
  proof @raising_gives_next(last, at, run.kinds[at])
  run.kinds[at] += 1
  run.highest_change = at
  for below in 0..at { run.kinds[below] = @lowest_cards[below] }
  prove @has_kinds(run.kinds[..run.size])
  prove @pile_of(run.kinds[..run.size])
    == @all_cards[..at] + [@numbers[run.kinds[at]]] + last[at + 1..]
  @begin(edit run, end)
  true
}

// Has the run go from the subset in its `kinds` as far as the lowest card can.
inline fn Deck.begin(self, edit run: Run, end: Size) {
  proved require run.size <= @hand_size and run.rank < end <= @count_of(run.size)
  proved require @has_kinds(run.kinds[..run.size]) and @has(@pile_of(run.kinds[..run.size]))
  proved require @rank_of(@pile_of(run.kinds[..run.size])) == run.rank
  claim run.leads_to(self, end) and run.size == old run.size and run.rank == old run.rank
  claim run.kinds == old run.kinds and run.highest_change == old run.highest_change

  run.first = run.kinds[0]
  highest = @highest_kind(run, 0)
  prove @pile_of(run.kinds[..run.size]) == run.pile(self, run.first)
  proof @lowest_can_rise(run.fixed(self), run.first, highest)
  run.end = min(highest + 1, run.first + (end - run.rank))
}

// Returns the highest kind that a card can have, given the cards above it.
inline fn Deck.highest_kind(self, run: Run, at: Size) -> Int {
  claim if at < run.size
      and @has_kinds(run.kinds[at + 1..run.size])
      and @has(@pile_of(run.kinds[at + 1..run.size])) {
    @is_highest(result, @pile_of(run.kinds[at + 1..run.size]))
  }

  if at + 1 == run.size { return @numbers.size - 1 }

  above = run.kinds[at + 1]
  last_copy = at + @copies[above]
  proof if at < run.size and @has_kinds(run.kinds[at + 1..run.size]) {
    copies_in_a_row(@pile_of(run.kinds[at + 1..run.size]), @copies[above])
  }

  above - Int(last_copy < run.size and run.kinds[last_copy] == above)
}

pub inline fn Deck.find_slots(self, edit run: Run) {
  proved require @has_kinds(run.kinds[1..run.size])
  claim run.is_same_as(old run) and run.has_slots(self)

  spec fixed = run.fixed(self)
  run.fixed_slots[0] = @first_slots[0]
  run.moving_slots[0] = @first_slots[1]
  run.repeats = 0
  proof picks.picked_from_first(fixed, 0, 0)
  for card in 0..run.size - 1 {
    ways = @ways[run.kinds[card + 1]]
    if card > 0 {
      run.repeats |= Int(run.kinds[card] == run.kinds[card + 1]) << (card - 1)
    }

    for lower in 0..1 << card {
      invariant every mask in 0..lower + (1 << card) { run.has_slots_for(self, mask) }

      proof picks.one_more_pick(fixed, lower, card)
      proof @slot_with_top(picked(fixed, lower), run.kinds[card + 1])
      prove run.has_slots_for(self, lower)
      size = lower.count_ones() + 1
      mask = lower + (1 << card)
      run.fixed_slots[mask] = run.fixed_slots[lower] + ways[size] + @slots_before(size)
      run.moving_slots[mask] = run.moving_slots[lower] + ways[size + 1] + @slots_before(size + 1)
    }
  }
}

// Finds the slot of each choice of a hand's cards, which has a bit for each. They have to fit.
pub inline fn Deck.find_all_slots(self, hand: Kinds, edit slots: [u32; 2 * mask_count]) {
  proved require @has_kinds(hand[..@hand_size])
  spec cards = @pile_of(hand[..@hand_size])
  claim every mask in 0..1 << @hand_size { slots[mask] == @slot_of(picked(cards, mask)) }

  slots[0] = 0
  proof picks.picked_from_first(cards, 0, 0)
  for card in 0..@hand_size {
    ways = @ways[hand[card]]
    for lower in 0..1 << card {
      invariant every mask in 0..lower + (1 << card) {
        slots[mask] == @slot_of(picked(cards, mask))
      }

      proof picks.one_more_pick(cards, lower, card)
      proof @slot_with_top(picked(cards, lower), hand[card])
      size = lower.count_ones() + 1
      slots[lower + (1 << card)] = u32(slots[lower] + ways[size] + @slots_before(size))
    }
  }
}

inline fn Deck.slots_before(self, size: Size) -> Int { @first_slots[size] - @first_slots[size - 1] }
