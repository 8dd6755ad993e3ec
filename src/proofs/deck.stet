// Why a deck's subsets of one size have the ranks from 0 up, each its own, and why the runs go
// through them in that order.
part of deck

// These are the different numbers among the first `dealt` cards, and no copy of one comes later.
spec fn are_kinds(numbers: [Value], copies: [Int], cards: [Value], dealt: Int) -> Bool {
  0 <= dealt <= cards.size
    and copies.size == numbers.size
    and (every j in 0..numbers.size {
      every i in 0..j { numbers[i] < numbers[j] }
    })
    and (every kind, number in numbers { 1 <= copies[kind] == cards.count_of(number) })
    and (every at in 0..dealt { numbers.has(cards[at]) })
    and (dealt == cards.size or every number in numbers { number < cards[dealt] })
}

// Counts the subsets that have only lower kinds, and at most this many copies of one more.
spec fn with_copies(lower: Ways, size: Int, copies: Int) -> Int {
  decreases size

  if size < 0 or size > max_subset_size or copies < 0 { return 0 }
  lower[max(size - copies, 0)..size + 1].sum()
}

spec fn are_ways(ways: [Ways], copies: [Int], hand_size: Int) -> Bool {
  ways.size == copies.size + 1
    and hand_size <= max_subset_size
    and (every size in 0..=hand_size { ways[0][size] == Int(size == 0) })
    and every kind in 0..copies.size {
      every size in 0..=hand_size {
        ways[kind + 1][size] == with_copies(ways[kind], size, copies[kind])
      }
    }
}

spec fn are_lowest(
  lowest: Kinds,
  count: Int,
  numbers: [Value],
  ways: [Ways],
  cards: [Value],
) -> Bool {
  count <= min(cards.size, max_subset_size)
    and ways.size == numbers.size + 1
    and every at in 0..count {
      lowest[at] < numbers.size
        and numbers[lowest[at]] == cards[at]
        and ways[lowest[at]][at + 1] == 0
    }
}

spec fn are_first_slots(first_slots: Ways, counts: Ways, hand_size: Int) -> Bool {
  hand_size <= max_subset_size
    and first_slots[0] == 0
    and first_slots[1] == spare_slots
    and every size in 1..hand_size {
      first_slots[size + 1] == first_slots[size] + counts[size] + spare_slots
    }
}

pub spec fn Deck.kind_of(self, card: Value) -> Int {
  opaque

  claim if @numbers.has(card) { 0 <= result < @numbers.size and @numbers[result] == card }

  @numbers.find(card) else 0
}

spec fn Deck.ways_below(self, kind: Int, size: Int) -> Int {
  if 0 <= kind < @ways.size and 0 <= size <= max_subset_size { @ways[kind][size] } else { 0 }
}

spec fn Deck.ways_with(self, kind: Int, size: Int, copies: Int) -> Int {
  opaque
  if 0 <= kind < @ways.size { with_copies(@ways[kind], size, copies) } else { 0 }
}

pub proof fn Deck.kind_of_number(self, kind: Int) {
  require 0 <= kind < @numbers.size
  claim @kind_of(@numbers[kind]) == kind
  claim @all_cards.has(@numbers[kind])
  claim every other in 0..@numbers.size { (@numbers[other] < @numbers[kind]) == (other < kind) }
}

pub proof fn Deck.card_has_kind(self, pile: [Value], at: Int) {
  require is_part_of(pile, @all_cards), 0 <= at < pile.size
  claim 0 <= @kind_of(pile[at]) < @numbers.size and @numbers[@kind_of(pile[at])] == pile[at]
}

proof fn Deck.ways_are_counts(self, kind: Int) {
  require 0 <= kind <= @numbers.size
  decreases kind
  claim every size in 0..=@hand_size { @ways[kind][size] >= 0 }
  claim @ways[kind][0] == 1 and @ways[kind][1] == kind

  if kind > 0 { @ways_are_counts(kind - 1) }
}

// A subset either has no copy of the kind, or has one on top of a smaller subset.
proof fn Deck.ways_unfold(self, kind: Int, size: Int, copies: Int) {
  require 0 <= kind < @numbers.size, 0 <= size <= @hand_size, 0 <= copies <= @copies[kind]

  spec ways = @ways_with(kind, size, copies)
  claim ways
    == @ways_below(kind, size)
      + if size > 0 and copies > 0 { @ways_with(kind, size - 1, copies - 1) } else { 0 }
  claim 0 <= @ways_below(kind, size) <= ways <= @ways_below(kind + 1, size)
  claim if copies == @copies[kind] { ways == @ways_below(kind + 1, size) }
  claim if size == 0 { ways == 1 }

  @ways_are_counts(kind)
}

proof fn Deck.ways_grow(self, low: Int, high: Int, size: Int) {
  require 0 <= low <= high <= @numbers.size, 0 <= size <= @hand_size
  decreases high
  claim 0 <= @ways_below(low, size) <= @ways_below(high, size)

  @ways_are_counts(low)
  if low < high {
    @ways_grow(low, high - 1, size)
    @ways_unfold(high - 1, size, 0)
  }
}

proof fn Deck.rank_grows(self, pile: [Value], at: Int, kind: Int) {
  require 0 <= at < pile.size, 0 <= kind < @numbers.size, pile[at] == @numbers[kind]
  claim @rank_of(pile[..at + 1]) == @rank_of(pile[..at]) + @ways_below(kind, at + 1)
}

// A subset's rank is below the number of those that go no higher than it does.
proof fn Deck.rank_is_below(self, pile: [Value], kind: Int, copies: Int) {
  require @has(pile), pile.size <= @hand_size, 0 <= kind < @numbers.size
  require pile.size == 0 or pile[pile.size - 1] <= @numbers[kind]
  require pile.count_of(@numbers[kind]) <= copies <= @copies[kind]
  decreases (pile.size, kind)
  claim 0 <= @rank_of(pile) < @ways_with(kind, pile.size, copies)

  @ways_unfold(kind, pile.size, copies)
  if pile.size > 0 {
    top = @kind_of(pile[pile.size - 1])
    @card_has_kind(pile, pile.size - 1)
    if top == kind {
      @rank_is_below(pile[..pile.size - 1], kind, copies - 1)
    } else {
      @rank_is_below(pile, top, @copies[top])
      @ways_grow(top + 1, kind, pile.size)
    }
  }
}

proof fn Deck.top_bounds_rank(self, pile: [Value]) {
  require @has(pile), 0 < pile.size <= @hand_size

  spec top = @kind_of(pile[pile.size - 1])
  claim 0 <= top < @numbers.size
    and @numbers[top] == pile[pile.size - 1]
    and @has(pile[..pile.size - 1])
  claim @ways_below(top, pile.size) <= @rank_of(pile) < @ways_below(top + 1, pile.size)

  @rank_is_below(pile, top, @copies[top])
  @rank_is_below(pile[..pile.size - 1], top, @copies[top])
}

// Each subset has a slot among those of its size, which end before the next size's begin.
pub proof fn Deck.rank_is_in_range(self, pile: [Value]) {
  require @has(pile), 0 < pile.size <= @hand_size
  claim 0 <= @rank_of(pile) < @count_of(pile.size)
  claim every size in pile.size + 1..=@hand_size { @slot_of(pile) < @start_of(size) } by {
    @sizes_are_in_order(pile.size, size)
  }

  claim @start_of(pile.size) >= spare_slots

  top = @kind_of(pile[pile.size - 1])
  @top_bounds_rank(pile)
  @ways_grow(top, top, pile.size)
  @ways_grow(top + 1, @numbers.size, pile.size)
}

pub proof fn Deck.sizes_are_in_order(self, small: Int, large: Int) {
  require 1 <= small < large <= @hand_size
  decreases large
  claim 0 <= @count_of(small)
    and @start_of(small) + @count_of(small) + spare_slots <= @start_of(large)

  @ways_are_counts(@numbers.size)
  if small + 1 < large { @sizes_are_in_order(small, large - 1) }
}

// No two subsets of one size have the same rank.
pub proof fn Deck.rank_is_unique(self, a: [Value], b: [Value]) {
  require @has(a), @has(b), a.size == b.size <= @hand_size, @rank_of(a) == @rank_of(b)
  decreases a.size
  claim a == b

  if a.size > 0 {
    @top_bounds_rank(a)
    @top_bounds_rank(b)
    (a_top, b_top) = (@kind_of(a[a.size - 1]), @kind_of(b[b.size - 1]))
    if a_top != b_top { @ways_grow(min(a_top, b_top) + 1, max(a_top, b_top), a.size) }
    @rank_is_unique(a[..a.size - 1], b[..b.size - 1])
  }
}

pub proof fn Deck.rank_of_card(self, kind: Int) {
  require 0 <= kind < @numbers.size
  claim @rank_of([@numbers[kind]]) == kind and @has([@numbers[kind]])
  claim @count_of(1) == @numbers.size

  @ways_are_counts(kind)
  @ways_are_counts(@numbers.size)
}

// What some cards add to a rank, if there are `lower` cards below them.
spec fn Deck.rank_above(self, above: [Value], lower: Int) -> Int {
  decreases above.size

  card = above.first() else return 0
  @ways_below(@kind_of(card), lower + 1) + @rank_above(above[1..], lower + 1)
}

proof fn Deck.rank_splits(self, below: [Value], above: [Value]) {
  decreases above.size
  claim @rank_of(below + above) == @rank_of(below) + @rank_above(above, below.size)

  if above.size > 0 { @rank_splits(below + [above[0]], above[1..]) }
}

// Counts the ways to put this many cards below some others.
spec fn Deck.room_below(self, above: [Value], size: Int) -> Int {
  card = above.first() else return @count_of(size)
  @ways_with(@kind_of(card), size, @all_cards.count_of(card) - above.count_of(card))
}

// It's the highest kind that can go below these cards.
spec fn Deck.is_highest(self, kind: Int, above: [Value]) -> Bool {
  card = above.first() else return kind == @numbers.size - 1
  kind == @kind_of(card) - Int(above.count_of(card) >= @all_cards.count_of(card))
}

proof fn copies_in_a_row(pile: [Value], copies: Int) {
  require pile.size > 0, copies > 0
  claim if is_rising(pile) {
    (pile.count_of(pile[0]) >= copies) == (copies <= pile.size and pile[copies - 1] == pile[0])
  }
}

proof fn Deck.goes_below(self, kind: Int, highest: Int, above: [Value]) {
  require @has(above), 0 <= kind < @numbers.size, @is_highest(highest, above)
  claim @has([@numbers[kind]] + above) == (kind <= highest)
  claim if kind < highest { above.count_of(@numbers[kind]) == 0 }
  claim highest < @numbers.size
}

spec fn Deck.highest_below(self, above: [Value]) -> Int {
  claim @is_highest(result, above)

  card = above.first() else return @numbers.size - 1
  @kind_of(card) - Int(above.count_of(card) >= @all_cards.count_of(card))
}

// The room below some cards ends with the room below the highest card that can join them.
proof fn Deck.room_unfolds(self, above: [Value], size: Int) {
  require @has(above), 0 < size <= @hand_size

  spec highest = @highest_below(above)
  claim -1 <= highest < @numbers.size
  claim @room_below(above, size) <= @ways_below(highest + 1, size)
  claim if highest >= 0 {
    @room_below(above, size)
      == @ways_below(highest, size) + @room_below([@numbers[highest]] + above, size - 1)
  }

  if above.size > 0 {
    @ways_unfold(@kind_of(above[0]), size, @all_cards.count_of(above[0]) - above.count_of(above[0]))
  }

  if highest >= 0 {
    if above.size == 0 or highest < @kind_of(above[0]) { @room_of_new_kind(above, size, highest) }
  }
}

proof fn Deck.room_of_new_kind(self, above: [Value], size: Int, kind: Int) {
  require 0 < size <= @hand_size, 0 <= kind < @numbers.size, above.count_of(@numbers[kind]) == 0
  claim @ways_below(kind + 1, size)
    == @ways_below(kind, size) + @room_below([@numbers[kind]] + above, size - 1)
}

proof fn Deck.next_card_fits(self, above: [Value], at: Int, kind: Int, left: Int) {
  require @has(above), 0 <= at < @hand_size, 0 <= left < @room_below(above, at + 1)
  require -1 <= kind <= @numbers.size
  require kind < 0 or @ways_below(kind, at + 1) <= left
  require kind == @numbers.size or left < @ways_below(kind + 1, at + 1)
  claim 0 <= kind < @numbers.size and @has([@numbers[kind]] + above)
  claim left - @ways_below(kind, at + 1) < @room_below([@numbers[kind]] + above, at)
  claim @rank_above([@numbers[kind]] + above, at)
    == @ways_below(kind, at + 1) + @rank_above(above, at + 1)

  highest = @highest_below(above)
  @room_unfolds(above, at + 1)
  if kind > highest { @ways_grow(highest + 1, kind, at + 1) }
  @goes_below(kind, highest, above)
  if kind < highest { @room_of_new_kind(above, at + 1, kind) }
}

proof fn Deck.lowest_can_rise(self, above: [Value], first: Int, highest: Int) {
  require 0 <= first < @numbers.size, @has([@numbers[first]] + above)
  require if @has(above) { @is_highest(highest, above) }
  claim first <= highest < @numbers.size and @is_highest(highest, above)
  claim every kind in first..=highest {
    @has([@numbers[kind]] + above)
      and @rank_of([@numbers[kind]] + above) == @rank_of([@numbers[first]] + above) + kind - first
  } by {
    @goes_below(kind, highest, above)
    @rank_splits([@numbers[kind]], above)
    @rank_of_card(kind)
  }

  @rank_of_card(first)
}

proof fn Deck.parts_can_be_dealt(self, pile: [Value], at: Int) {
  require @has(pile), 0 <= at <= pile.size
  claim @has(pile[..at]) and @has(pile[at..])
}

// The cards below this position are the last of the ways to go below the rest.
spec fn Deck.is_last_below(self, pile: [Value], at: Int) -> Bool {
  0 <= at <= pile.size and @rank_of(pile[..at]) + 1 == @room_below(pile[at..], at)
}

proof fn Deck.lowest_is_highest(self, pile: [Value], kind: Int) {
  require @has(pile), 0 < pile.size <= @hand_size, 0 <= kind < @numbers.size
  require pile[0] == @numbers[kind], @is_highest(kind, pile[1..])
  claim @is_last_below(pile, 1)

  @no_room_but_one(pile)
  @stays_last(pile, 0, kind)
}

proof fn Deck.stays_last(self, pile: [Value], at: Int, kind: Int) {
  require @has(pile),
    0 <= at < pile.size <= @hand_size,
    0 <= kind < @numbers.size,
    pile[at] == @numbers[kind]
  require @is_last_below(pile, at), if @has(pile[at + 1..]) { @is_highest(kind, pile[at + 1..]) }
  claim @is_last_below(pile, at + 1)
  claim at + 1 < pile.size or @rank_of(pile) + 1 == @count_of(pile.size)

  @room_unfolds(pile[at + 1..], at + 1)
}

proof fn Deck.lowest_has_no_rank(self, size: Int) {
  require 0 <= size <= @hand_size
  decreases size
  claim @rank_of(@all_cards[..size]) == 0

  if size > 0 { @lowest_has_no_rank(size - 1) }
}

proof fn Deck.raising_gives_next(self, pile: [Value], at: Int, kind: Int) {
  require @has(pile),
    0 < at < pile.size <= @hand_size,
    0 <= kind < @numbers.size,
    pile[at] == @numbers[kind]
  require @is_last_below(pile, at),
    if @has(pile[at + 1..]) { not @is_highest(kind, pile[at + 1..]) }
  claim kind + 1 < @numbers.size
  claim @has(@all_cards[..at] + [@numbers[kind + 1]] + pile[at + 1..])
  claim @rank_of(@all_cards[..at] + [@numbers[kind + 1]] + pile[at + 1..]) == @rank_of(pile) + 1

  above = pile[at + 1..]
  @parts_can_be_dealt(pile, at)
  prove pile[at..] == [@numbers[kind]] + above
  @goes_below(kind, @highest_below(above), above)
  @goes_below(kind + 1, @highest_below(above), above)
  raised = [@numbers[kind + 1]] + above
  cards.none_is_lower(pile, @all_cards)
  @lower_cards_join(@all_cards[..at], raised)
  prove @all_cards[..at] + raised == @all_cards[..at] + [@numbers[kind + 1]] + above

  @lowest_has_no_rank(at)
  @room_of_new_kind(above, at + 1, kind)
  @kind_of_number(kind + 1)
  @rank_splits(@all_cards[..at], raised)
  prove raised[1..] == above
  @rank_grows(pile, at, kind)
  @rank_splits(pile[..at + 1], above)
  prove pile[..at + 1] + above == pile
}

proof fn Deck.lower_cards_join(self, below: [Value], above: [Value]) {
  require @has(below), @has(above), below.size > 0, above.size > 0, below[below.size - 1] < above[0]
  claim @has(below + above)
}

// There's one way to put no cards below the others.
proof fn Deck.no_room_but_one(self, above: [Value]) {
  require @has(above)
  claim @room_below(above, 0) == 1

  @ways_are_counts(@numbers.size)
  if above.size > 0 {
    @ways_unfold(@kind_of(above[0]), 0, @all_cards.count_of(above[0]) - above.count_of(above[0]))
  }
}

fn are_piles(piles: Piles, card_count: FixedCount) -> Bool {
  every most in 0..card_count + 1 {
    every fewest in 0..most + 1 {
      piles.starts[fewest] <= piles.starts[most + 1] <= 128
        and are_those_piles(
          piles.masks[Int(piles.starts[fewest])..Int(piles.starts[most + 1])],
          card_count,
          fewest,
          most,
        )
    }
  }
}

fn are_those_piles(masks: [SmallMask], card_count: FixedCount, fewest: Int, most: Int) -> Bool {
  masks.all(mask => is_pile(mask, card_count, fewest, most)) and every mask in 0..mask_count {
    not is_pile(u8(mask), card_count, fewest, most) or masks.has(u8(mask))
  }
}

// The slot of a pile with one more card below it, less that card's kind.
pub spec fn Deck.slot_above_lowest(self, pile: [Value]) -> Int {
  @start_of(pile.size + 1) + @rank_above(pile, 1)
}

pub proof fn Deck.slot_with_lowest(self, lowest: Int, pile: [Value]) {
  require 0 <= lowest < @numbers.size
  claim @slot_of([@numbers[lowest]] + pile) == @slot_above_lowest(pile) + lowest

  @rank_splits([@numbers[lowest]], pile)
  @rank_of_card(lowest)
}

proof fn Deck.slot_with_top(self, pile: [Value], kind: Int) {
  require 0 <= kind < @numbers.size

  spec larger = pile + [@numbers[kind]]
  claim @rank_of(larger) == @rank_of(pile) + @ways_below(kind, larger.size)
  claim @rank_above(larger, 1) == @rank_above(pile, 1) + @ways_below(kind, larger.size + 1)

  @rank_splits([0], larger)
}

// Single cards come first, after some spare slots, and each has its kind as its rank.
pub proof fn Deck.slots_of_cards(self) {
  claim @start_of(1) == spare_slots and @start_of(1) + @numbers.size < @start_of(2)
  claim every pile: Cards {
    if @has(pile) and pile.size == 1 {
      0 <= @kind_of(pile[0]) < @numbers.size
        and @numbers[@kind_of(pile[0])] == pile[0]
        and @rank_of(pile) == @kind_of(pile[0])
    }
  } by {
    @rank_of_card(@kind_of(pile[0]))
  }

  @ways_are_counts(@numbers.size)
}

pub proof fn Deck.ranks_are_in_range(self) {
  claim every hand: Cards {
    if @has(hand) and hand.size == @hand_size { 0 <= @rank_of(hand) < @count_of(@hand_size) }
  } by {
    @rank_is_in_range(hand)
  }
}

// Returns the hand that has this rank.
pub spec fn Deck.hand_at(self, rank: Int) -> [Value] {
  opaque

  claim if 0 <= rank < @count_of(@hand_size) {
    result.size == @hand_size and @has(result) and @rank_of(result) == rank
  }

  if 0 <= rank < @count_of(@hand_size) { @filled_below([], @hand_size, rank) } else { [] }
}

spec fn Deck.filled_below(self, above: [Value], size: Int, left: Int) -> [Value] {
  require @has(above), 0 <= size <= @hand_size, 0 <= left < @room_below(above, size)
  decreases size
  claim result.size == above.size + size
    and @has(result)
    and @rank_of(result) == left + @rank_above(above, size)

  if size == 0 {
    proof @no_room_but_one(above)
    proof @rank_splits([], above)
    return above
  }

  kind = (@ways.find_where(row => row[size] > left) else @ways.size) - 1
  proof @next_card_fits(above, size - 1, kind, left)
  @filled_below([@numbers[kind]] + above, size - 1, left - @ways_below(kind, size))
}

pub proof fn Deck.hand_has_its_rank(self, hand: [Value]) {
  require @has(hand), hand.size == @hand_size
  claim 0 <= @rank_of(hand) < @count_of(@hand_size) and @hand_at(@rank_of(hand)) == hand

  @rank_is_in_range(hand)
  @rank_is_unique(hand, @hand_at(@rank_of(hand)))
}
