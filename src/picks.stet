// What it means for a mask to pick some cards from a row, with a bit for each. Nothing here runs.
import ./cards { is_part_of, is_rising, same_counts_are_equal }
import ./rules { Value }

pub type Pick = Int where 0 <= it < 256

pub spec fn is_picked(mask: Pick, at: Int) -> Bool { 0 <= at < 8 and (mask >> at) & 1 == 1 }

pub spec fn picked(cards: [Value], mask: Pick) -> [Value] {
  decreases cards.size
  claim result.size <= cards.size

  card = cards.last() else return []
  lower = picked(cards[..cards.size - 1], mask)
  if is_picked(mask, cards.size - 1) { lower + [card] } else { lower }
}

// Wherever two cards in a row are the same, and the whole has both, the mask takes the first first.
pub spec fn takes_first_copies(cards: [Value], mask: Pick, whole: Pick) -> Bool {
  every at in 1..cards.size {
    if is_picked(mask, at) and is_picked(whole, at - 1) and cards[at - 1] == cards[at] {
      is_picked(mask, at - 1)
    }
  }
}

pub proof fn size_of_picked(cards: [Value], mask: Pick) {
  require cards.size <= 8, mask < 1 << cards.size
  decreases cards.size
  claim picked(cards, mask).size == mask.count_ones()

  if cards.size > 0 {
    top = cards.size - 1
    lower = mask & ((1 << top) - 1)
    size_of_picked(cards[..top], lower)
    same_picks(cards[..top], mask, lower)
  }
}

pub proof fn same_picks(cards: [Value], a: Pick, b: Pick) {
  require every at in 0..cards.size { is_picked(a, at) == is_picked(b, at) }
  decreases cards.size
  claim picked(cards, a) == picked(cards, b)

  if cards.size > 0 { same_picks(cards[..cards.size - 1], a, b) }
}

// A mask picks nothing above its highest bit.
pub proof fn picked_from_first(cards: [Value], mask: Pick, count: Int) {
  require 0 <= count <= cards.size <= 8, mask < 1 << count
  decreases cards.size
  claim picked(cards, mask) == picked(cards[..count], mask)

  if count < cards.size { picked_from_first(cards[..cards.size - 1], mask, count) }
}

pub proof fn one_more_pick(cards: [Value], lower: Pick, at: Int) {
  require 0 <= at < cards.size <= 8, lower < 1 << at
  claim lower + (1 << at) < 1 << (at + 1)
  claim picked(cards, lower + (1 << at)) == picked(cards, lower) + [cards[at]]
  claim picked(cards, lower).size == lower.count_ones()

  mask = lower + (1 << at)
  prove is_picked(mask, at) and every below in 0..8 {
    below >= at or is_picked(mask, below) == is_picked(lower, below)
  } by bits

  same_picks(cards[..at], mask, lower)
  size_of_picked(cards[..at], lower)
}

pub proof fn all_picked(cards: [Value], mask: Pick) {
  require every at in 0..cards.size { is_picked(mask, at) }
  decreases cards.size
  claim picked(cards, mask) == cards

  if cards.size > 0 { all_picked(cards[..cards.size - 1], mask) }
}

pub proof fn picked_in_order(cards: [Value], mask: Pick) {
  decreases cards.size
  claim is_part_of(picked(cards, mask), cards)
  claim every card in picked(cards, mask) { cards.has(card) }
  claim if is_rising(cards) { is_rising(picked(cards, mask)) }

  if cards.size > 0 { picked_in_order(cards[..cards.size - 1], mask) }
}

// Some of a pile and the rest of it have its cards between them.
pub proof fn picks_divide(cards: [Value], few: Pick, whole: Pick) {
  require few & whole == few
  decreases cards.size
  claim 0 <= whole ^ few <= whole
  claim picked(cards, few).size + picked(cards, whole ^ few).size == picked(cards, whole).size
  claim every n: Value {
    picked(cards, few).count_of(n) + picked(cards, whole ^ few).count_of(n)
      == picked(cards, whole).count_of(n)
  }

  if cards.size > 0 {
    top = cards.size - 1
    picks_divide(cards[..top], few, whole)
  }
}

// Returns the mask that picks a part of what `whole` picks. It only takes a card if it has to.
pub spec fn mask_for(cards: [Value], pile: [Value], whole: Pick) -> Pick {
  require cards.size <= 8
  decreases cards.size
  claim result < 1 << cards.size

  card = cards.last() else return 0
  top = cards.size - 1
  if is_picked(whole, top) and pile.count_of(card) > picked(cards[..top], whole).count_of(card) {
    mask_for(cards[..top], pile, whole) + (1 << top)
  } else {
    mask_for(cards[..top], pile, whole)
  }
}

pub proof fn every_part_has_a_mask(cards: [Value], pile: [Value], whole: Pick) {
  require cards.size <= 8, is_rising(cards), is_rising(pile), is_part_of(pile, picked(cards, whole))

  spec mask = mask_for(cards, pile, whole)
  claim mask & whole == mask
    and picked(cards, mask) == pile
    and takes_first_copies(cards, mask, whole)

  mask_takes_enough(cards, pile, whole)
  picked_in_order(cards, mask)
  same_counts_are_equal(picked(cards, mask), pile)
  prove every at in 1..cards.size {
    if is_picked(whole, at - 1) and cards[at - 1] == cards[at] {
      picked(cards[..at], whole).count_of(cards[at])
        > picked(cards[..at - 1], whole).count_of(cards[at])
    }
  }
}

proof fn mask_takes_enough(cards: [Value], pile: [Value], whole: Pick) {
  require cards.size <= 8
  decreases cards.size

  spec mask = mask_for(cards, pile, whole)
  claim mask & whole == mask
  claim every n: Value {
    picked(cards, mask).count_of(n) == min(pile.count_of(n), picked(cards, whole).count_of(n))
  }

  claim every at in 0..cards.size {
    is_picked(mask, at)
      == (is_picked(whole, at)
        and pile.count_of(cards[at]) > picked(cards[..at], whole).count_of(cards[at]))
  }

  if cards.size > 0 {
    top = cards.size - 1
    lower = mask_for(cards[..top], pile, whole)
    mask_takes_enough(cards[..top], pile, whole)
    bits_with_one_more(lower, top, whole)
    same_picks(cards[..top], mask, lower)
  }
}

proof fn bits_with_one_more(lower: Pick, top: Int, whole: Pick) {
  require 0 <= top < 8, lower < 1 << top
  claim not is_picked(lower, top) and lower + (1 << top) < 256
  claim every at in 0..8 {
    is_picked(lower + (1 << top), at) == (at == top or is_picked(lower, at))
  } by bits

  claim if lower & whole == lower and is_picked(whole, top) {
    (lower + (1 << top)) & whole == lower + (1 << top)
  } by bits
}

pub proof fn whole_row(cards: [Value]) {
  require cards.size <= 8
  claim picked(cards, (1 << cards.size) - 1) == cards
  claim every at in 0..8 { is_picked((1 << cards.size) - 1, at) == (at < cards.size) }
}

pub proof fn all_but_one(cards: [Value], left_out: Int) {
  require 0 <= left_out < cards.size <= 8

  spec mask = ((1 << cards.size) - 1) ^ (1 << left_out)
  claim 0 <= mask < 1 << cards.size and picked(cards, mask) == cards.without(left_out)

  picks_all_but(cards, mask, left_out)
}

proof fn picks_all_but(cards: [Value], mask: Pick, left_out: Int) {
  require 0 <= left_out < cards.size,
    every at in 0..cards.size { is_picked(mask, at) == (at != left_out) }
  decreases cards.size
  claim picked(cards, mask) == cards.without(left_out)

  lower = cards[..cards.size - 1]
  if left_out == lower.size {
    all_picked(lower, mask)
  } else {
    picks_all_but(lower, mask, left_out)
  }
}

// This is how the code tests that a mask takes the first of any equal cards.
pub proof fn is_first_copies(mask: Pick, whole: Pick, repeats: Pick) {
  require every at in 0..7 {
    if is_picked(repeats, at) and is_picked(whole, at) and is_picked(mask, at + 1) {
      is_picked(mask, at)
    }
  }

  claim (mask >> 1) & ~mask & whole & repeats == 0 by bits
}

// Returns where the first card that a mask picks is.
pub spec fn first_pick(cards: [Value], mask: Pick) -> Int {
  require cards.size <= 8, 0 < mask < 1 << cards.size
  claim result == mask.trailing_zeros() and result < cards.size
  claim picked(cards[..result], mask).size == 0 and picked(cards, mask).count_of(cards[result]) > 0

  at = mask.trailing_zeros()
  proof lowest_pick(mask, cards.size)
  proof same_picks(cards[..at], mask, 0)
  proof picked_from_first(cards[..at], 0, 0)
  proof has_each_pick(cards, mask, at)
  at
}

proof fn lowest_pick(mask: Pick, count: Int) {
  require 0 <= count <= 8, 0 < mask < 1 << count
  claim mask.trailing_zeros() < count and is_picked(mask, mask.trailing_zeros()) by bits
  claim every at in 0..8 { at >= mask.trailing_zeros() or not is_picked(mask, at) } by bits
}

proof fn has_each_pick(cards: [Value], mask: Pick, at: Int) {
  require 0 <= at < cards.size, is_picked(mask, at)
  decreases cards.size
  claim picked(cards, mask).count_of(cards[at]) > 0

  if at < cards.size - 1 { has_each_pick(cards[..cards.size - 1], mask, at) }
}

pub proof fn mask_takes_first_pick(cards: [Value], pile: [Value], whole: Pick) {
  require cards.size <= 8, 0 < whole < 1 << cards.size

  spec first = first_pick(cards, whole)
  claim if pile.count_of(cards[first]) > 0 { is_picked(mask_for(cards, pile, whole), first) }

  mask_takes_enough(cards, pile, whole)
}
