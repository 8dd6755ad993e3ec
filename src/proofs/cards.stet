// Why `subsets` misses no choice and repeats none: it goes through them in dictionary order, and no
// choice lies between one and the next.
part of cards

pub spec fn is_rising(cards: [Value]) -> Bool {
  every j in 0..cards.size {
    every i in 0..j { cards[i] <= cards[j] }
  }
}

spec fn is_choice(pile: [Value], cards: [Value], size: Int) -> Bool {
  pile.size == size and is_rising(pile) and is_part_of(pile, cards)
}

spec fn are_positions(positions: [Int], size: Int) -> Bool {
  (every i in 0..positions.size { 0 <= positions[i] < size }) and every j in 0..positions.size {
    every i in 0..j { positions[i] < positions[j] }
  }
}

spec fn chosen(cards: [Value], positions: [Int]) -> [Value] {
  positions.map(at => cards.get(at) else 0)
}

spec fn is_first_lower_at(a: [Value], b: [Value], at: Int) -> Bool {
  0 <= at < a.size and a.size == b.size and a[at] < b[at] and every i in 0..at { a[i] == b[i] }
}

spec fn comes_before(a: [Value], b: [Value]) -> Bool {
  any at in 0..a.size { is_first_lower_at(a, b, at) }
}

proof fn one_comes_first(a: [Value], b: [Value]) {
  require a.size == b.size
  claim comes_before(a, b) or a == b or comes_before(b, a)
}

proof fn nothing_between(before: [Value], after: [Value], pile: [Value], slot: Int) {
  require is_first_lower_at(before, after, slot), pile.size == before.size
  require every later in slot + 1..pile.size { not is_first_lower_at(before, pile, later) }
  require pile[slot] <= before[slot] or every i in slot..pile.size { pile[i] >= after[i] }
  claim not comes_before(pile, after) == (not comes_before(pile, before) and pile != before)

  one_comes_first(pile, before)
}

// The lowest card is either the pile's lowest too, or isn't in the pile.
pub proof fn skip_lowest(pile: [Value], cards: [Value]) {
  require is_rising(pile), is_rising(cards), is_part_of(pile, cards)
  claim if pile.size > 0 { cards.size > 0 and cards[0] <= pile[0] }
  claim if cards.size > 0 {
    is_part_of(if pile.size > 0 and pile[0] == cards[0] { pile[1..] } else { pile }, cards[1..])
  }
}

pub proof fn none_is_lower(pile: [Value], cards: [Value]) {
  require is_rising(pile), is_rising(cards), is_part_of(pile, cards)
  decreases cards.size
  claim pile.size <= cards.size
  claim every i in 0..pile.size { pile[i] >= cards[i] }

  skip_lowest(pile, cards)
  if pile.size > 0 {
    none_is_lower(if pile[0] == cards[0] { pile[1..] } else { pile }, cards[1..])
  }
}

// If a pile's card is above all of the first cards, the rest of the pile comes from the others.
proof fn rest_fits_above(pile: [Value], cards: [Value], slot: Int, higher: Int) {
  require is_rising(pile), is_rising(cards), is_part_of(pile, cards)
  require 0 <= slot < pile.size, 0 < higher <= cards.size
  claim if pile[slot] > cards[higher - 1] {
    pile.size - slot <= cards.size - higher
      and every i in slot..pile.size { pile[i] >= cards[higher + i - slot] }
  }

  if pile[slot] > cards[higher - 1] { none_is_lower(pile[slot..], cards[higher..]) }
}

proof fn chosen_is_choice(cards: [Value], positions: [Int]) {
  require is_rising(cards), are_positions(positions, cards.size)
  decreases positions.size
  claim is_choice(chosen(cards, positions), cards, positions.size)

  if positions.last() is some(last) {
    earlier = positions[..positions.size - 1]
    chosen_is_choice(cards[..last], earlier)
    prove chosen(cards, positions) == chosen(cards[..last], earlier) + [cards[last]]
    prove cards == cards[..last] + [cards[last]] + cards[last + 1..]
  }
}

pub proof fn same_counts_are_equal(a: [Value], b: [Value]) {
  require is_rising(a), is_rising(b), is_part_of(a, b), is_part_of(b, a)
  claim a == b

  none_is_lower(a, b)
  none_is_lower(b, a)
}

pub proof fn part_is_no_larger(pile: Cards, cards: Cards) {
  require is_part_of(pile, cards)
  claim pile.size <= cards.size
  claim if pile.size == cards.size { pile == cards }

  none_is_lower(pile, cards)
  if pile.size == cards.size { full_part_is_whole(pile, cards) }
}

proof fn full_part_is_whole(pile: [Value], cards: [Value]) {
  require is_rising(pile), is_rising(cards), is_part_of(pile, cards), pile.size == cards.size
  decreases cards.size
  claim pile == cards

  skip_lowest(pile, cards)
  if pile.size > 0 {
    if pile[0] == cards[0] {
      full_part_is_whole(pile[1..], cards[1..])
    } else {
      none_is_lower(pile, cards[1..])
    }
  }
}

// Puts two piles together, in order.
pub spec fn merged(first: [Value], second: [Value]) -> [Value] {
  decreases first.size + second.size
  claim result.size == first.size + second.size
  claim every n: Value { result.count_of(n) == first.count_of(n) + second.count_of(n) }
  claim if result.size > 0 { result[0] == first.first() or result[0] == second.first() }
  claim if is_rising(first) and is_rising(second) { is_rising(result) }

  if first.size == 0 { return second }
  if second.size == 0 { return first }
  if first[0] <= second[0] {
    [first[0]] + merged(first[1..], second)
  } else {
    [second[0]] + merged(first, second[1..])
  }
}

pub proof fn smaller_part_leaves_a_card(pile: [Value], cards: [Value]) {
  require is_rising(pile), is_rising(cards), is_part_of(pile, cards), pile.size < cards.size
  decreases cards.size
  claim any at in 0..cards.size { is_part_of(pile, cards.without(at)) }

  if pile.size > 0 and pile[0] == cards[0] {
    smaller_part_leaves_a_card(pile[1..], cards[1..])
    prove every at in 0..cards.size - 1 {
      if is_part_of(pile[1..], cards[1..].without(at)) { is_part_of(pile, cards.without(at + 1)) }
    }
  }
}

pub proof fn card_splits_off(cards: [Value], at: Int) {
  require is_rising(cards), cards.size > 1, 0 <= at < cards.size
  claim is_rising(cards.without(at)) and is_split(cards, [cards[at]], cards.without(at))
}

pub proof fn split_off_a_card(cards: [Value], few: [Value], many: [Value]) {
  require is_rising(cards), is_rising(many), is_split(cards, few, many), few.size == 1
  claim any at in 0..cards.size { cards[at] == few[0] and cards.without(at) == many }

  if cards.find(few[0]) is some(at) { same_counts_are_equal(cards.without(at), many) }
}
