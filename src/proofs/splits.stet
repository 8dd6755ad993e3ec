// Why the choices among a run's fixed cards give every split of each of its subsets.
part of splits

// The mask picks the fixed cards of a `few` pile that has from one to `most` cards.
spec fn is_few(run: Run, mask: SmallMask, most: Int, is_lowest_in_few: Bool) -> Bool {
  opaque
  Int(mask) < 1 << (run.size - 1) and 1 <= mask.count_ones() + Int(is_lowest_in_few) <= most
}

spec fn is_split_for(split: Split, run: Run, mask: Mask, is_lowest_in_few: Bool) -> Bool {
  opaque
  others = run.all_fixed() ^ mask
  if is_lowest_in_few {
    split.few == run.moving_slots[mask] and split.many == run.fixed_slots[others]
  } else {
    split.few == run.fixed_slots[mask] and split.many == run.moving_slots[others]
  }
}

pub spec fn are_of_run(splits: [Split], run: Run, most: Int, is_lowest_in_few: Bool) -> Bool {
  (every split in splits {
    any mask: SmallMask {
      is_few(run, mask, most, is_lowest_in_few) and is_split_for(split, run, mask, is_lowest_in_few)
    }
  })
    and every mask: SmallMask {
      if is_few(run, mask, most, is_lowest_in_few) and run.is_distinct(mask) {
        any split in splits { is_split_for(split, run, mask, is_lowest_in_few) }
      }
    }
}

proof fn one_more_size(
  earlier: [Split],
  splits: [Split],
  piles: [SmallMask],
  run: Run,
  size: Int,
  is_lowest_in_few: Bool,
) {
  spec fixed_count = size - Int(is_lowest_in_few)

  require 0 < size < run.size, are_of_run(earlier, run, size - 1, is_lowest_in_few)
  require earlier.size <= splits.size, splits[..earlier.size] == earlier
  require every mask: SmallMask {
    piles.has(mask) == is_pile(mask, run.size - 1, fixed_count, fixed_count)
  }

  require every i in earlier.size..splits.size {
    any j in 0..piles.size { is_split_for(splits[i], run, piles[j], is_lowest_in_few) }
  }

  require every j in 0..piles.size {
    if run.is_distinct(piles[j]) {
      any i in 0..splits.size { is_split_for(splits[i], run, piles[j], is_lowest_in_few) }
    }
  }

  claim are_of_run(splits, run, size, is_lowest_in_few)
}

spec fn Splits.has_card(self, run: Run, card: Int) -> Bool {
  0 <= card < run.size - 1
    and @cards[card].0 == @numbers.get(run.kinds[card + 1])
    and @cards[card].1 == run.moving_slots[run.all_fixed() ^ (1 << card)]
}

spec fn Splits.are_of_run(self, run: Run) -> Bool {
  (@size, @half, @under_half) == (run.size, run.size / 2, (run.size - 1) / 2)
    and @all_fixed_slot == run.fixed_slots[run.all_fixed()]
    and (every card in 0..run.size - 1 { @has_card(run, card) })
    and every most in 0..=@half {
      are_of_run(@lowest_in_many.listed(most), run, most, false)
        and are_of_run(@lowest_in_few.listed(most), run, most, true)
    }
}

proof fn splits_are_for_pile(splits: Splits, run: Run, deck: Deck, lowest: Kind) {
  require splits.are_of_run(run),
    splits.numbers == deck.numbers,
    run.is_of(deck),
    run.has_slots(deck)
  require run.first <= lowest < run.end

  spec pile = run.pile(deck, lowest)
  claim splits.are_for(deck, pile, lowest)

  prove every most in 0..=splits.half {
    are_splits(splits.lowest_in_many.listed(most), deck, pile, lowest, most, false)
  } by {
    run_gives_splits(splits.lowest_in_many.listed(most), run, deck, lowest, most, false)
  }

  prove every most in 0..=splits.half {
    are_splits(splits.lowest_in_few.listed(most), deck, pile, lowest, most, true)
  } by {
    run_gives_splits(splits.lowest_in_few.listed(most), run, deck, lowest, most, true)
  }

  prove every at in 0..pile.size {
    splits.card_at(at, lowest) == pile[at]
      and splits.slot_without(at, lowest) == deck.slot_of(pile.without(at))
  } by {
    slot_without_card(run, deck, lowest, at)
  }
}

pub proof fn slot_without_card(run: Run, deck: Deck, lowest: Kind, at: Int) {
  require run.has_slots(deck), lowest < deck.numbers.size, 0 <= at < run.size
  claim deck.slot_of(run.pile(deck, lowest).without(at))
    == if at == 0 {
      run.fixed_slots[run.all_fixed()]
    } else {
      run.moving_slots[run.all_fixed() ^ (1 << (at - 1))] + lowest
    }

  fixed = run.fixed(deck)
  if at > 0 {
    picks.all_but_one(fixed, at - 1)
    deck.slot_with_lowest(lowest, fixed.without(at - 1))
    prove run.pile(deck, lowest).without(at) == [deck.numbers[lowest]] + fixed.without(at - 1)
  }
}

// The mask's cards and the others, of which one has the lowest card too, divide the subset.
pub proof fn mask_divides(run: Run, deck: Deck, lowest: Kind, mask: Mask) {
  require run.has_slots(deck),
    lowest < deck.numbers.size,
    is_rising(run.pile(deck, lowest)),
    mask <= run.all_fixed()

  spec chosen = picked(run.fixed(deck), mask)
  spec others = picked(run.fixed(deck), run.all_fixed() ^ mask)
  spec card = [deck.numbers[lowest]]
  claim 0 <= run.all_fixed() ^ mask <= run.all_fixed()
  claim chosen.size == mask.count_ones() and chosen.size + others.size == run.size - 1
  claim is_rising(card + chosen)
    and is_rising(chosen)
    and is_rising(card + others)
    and is_rising(others)
  claim every n: Value {
    chosen.count_of(n) + others.count_of(n) + card.count_of(n) == run.pile(deck, lowest).count_of(n)
  }

  claim run.fixed_slots[mask] == deck.slot_of(chosen)
    and run.moving_slots[mask] + lowest == deck.slot_of(card + chosen)
  claim run.fixed_slots[run.all_fixed() ^ mask] == deck.slot_of(others)
  claim run.moving_slots[run.all_fixed() ^ mask] + lowest == deck.slot_of(card + others)

  fixed = run.fixed(deck)
  prove run.pile(deck, lowest) == card + fixed
  prove every at in 0..fixed.size { fixed[at] == run.pile(deck, lowest)[at + 1] }
  picks.whole_row(fixed)
  prove mask & run.all_fixed() == mask
  picks.picks_divide(fixed, mask, run.all_fixed())
  picks.size_of_picked(fixed, mask)
  picks.picked_in_order(fixed, mask)
  picks.picked_in_order(fixed, run.all_fixed() ^ mask)
  prove run.has_slots_for(deck, mask) and run.has_slots_for(deck, run.all_fixed() ^ mask)
  deck.slot_with_lowest(lowest, chosen)
  deck.slot_with_lowest(lowest, others)
}

// Any part of the fixed cards has a mask, which takes the first of any equal cards.
pub proof fn part_has_mask(run: Run, deck: Deck, lowest: Kind, pile: [Value]) {
  require run.has_slots(deck),
    deck.has_kinds(run.kinds[1..run.size]),
    is_rising(run.pile(deck, lowest))
  require is_rising(pile), is_part_of(pile, run.fixed(deck))

  spec mask = picks.mask_for(run.fixed(deck), pile, run.all_fixed())
  claim mask <= run.all_fixed() and picked(run.fixed(deck), mask) == pile and run.is_distinct(mask)

  fixed = run.fixed(deck)
  picks.whole_row(fixed)
  picks.every_part_has_a_mask(fixed, pile, run.all_fixed())
  picks.is_first_copies(mask, 255, run.repeats)
}

pub proof fn run_gives_splits(
  splits: [Split],
  run: Run,
  deck: Deck,
  lowest: Kind,
  most: Int,
  is_lowest_in_few: Bool,
) {
  require are_of_run(splits, run, most, is_lowest_in_few), run.is_of(deck), run.has_slots(deck)
  require run.first <= lowest < run.end, most < run.size

  spec pile = run.pile(deck, lowest)
  claim are_splits(splits, deck, pile, lowest, most, is_lowest_in_few)

  (to_few, to_many) = if is_lowest_in_few { (lowest, 0) } else { (0, lowest) }
  prove every split in splits {
    every mask: SmallMask {
      if is_few(run, mask, most, is_lowest_in_few)
          and is_split_for(split, run, mask, is_lowest_in_few) {
        any few: Cards {
          any many: Cards {
            is_split(pile, few, many)
              and few.size <= most
              and split.is_of(few, many, deck, to_few, to_many)
          }
        }
      }
    }
  } by {
    mask_gives_split(split, run, deck, lowest, mask, is_lowest_in_few)
  }

  prove every few: Cards {
    every many: Cards {
      if is_split(pile, few, many)
          and few.size <= most
          and (if is_lowest_in_few { few.has(pile[0]) } else { many.has(pile[0]) }) {
        any split in splits { split.is_of(few, many, deck, to_few, to_many) }
      }
    }
  } by {
    split_has_mask(run, deck, lowest, few, many, is_lowest_in_few)
    mask = u8(
      picks.mask_for(
        run.fixed(deck),
        if is_lowest_in_few { few[1..] } else { few[..] },
        run.all_fixed(),
      )
    )
    prove is_few(run, mask, most, is_lowest_in_few)
    prove every split in splits {
      if is_split_for(split, run, mask, is_lowest_in_few) {
        split.is_of(few, many, deck, to_few, to_many)
      }
    } by {
      mask_gives_split(split, run, deck, lowest, mask, is_lowest_in_few)
    }
  }
}

spec fn few_of(run: Run, deck: Deck, lowest: Kind, mask: Mask, is_lowest_in_few: Bool) -> [Value] {
  chosen = picked(run.fixed(deck), mask)
  if is_lowest_in_few { deck.pile_of([lowest]) + chosen } else { chosen }
}

spec fn many_of(run: Run, deck: Deck, lowest: Kind, mask: Mask, is_lowest_in_few: Bool) -> [Value] {
  few_of(run, deck, lowest, run.all_fixed() ^ mask, not is_lowest_in_few)
}

proof fn mask_gives_split(
  split: Split,
  run: Run,
  deck: Deck,
  lowest: Kind,
  mask: SmallMask,
  is_lowest_in_few: Bool,
) {
  require run.has_slots(deck), lowest < deck.numbers.size, is_rising(run.pile(deck, lowest))
  require is_few(run, mask, run.size - 1, is_lowest_in_few),
    is_split_for(split, run, mask, is_lowest_in_few)

  spec few = few_of(run, deck, lowest, mask, is_lowest_in_few)
  spec many = many_of(run, deck, lowest, mask, is_lowest_in_few)
  claim is_rising(few) and is_rising(many) and is_split(run.pile(deck, lowest), few, many)
  claim few.size == mask.count_ones() + Int(is_lowest_in_few)
  claim if is_lowest_in_few {
    split.is_of(few, many, deck, lowest, 0)
  } else {
    split.is_of(few, many, deck, 0, lowest)
  }

  mask_divides(run, deck, lowest, mask)
  prove deck.pile_of([lowest]) == [deck.numbers[lowest]]
}

proof fn split_has_mask(
  run: Run,
  deck: Deck,
  lowest: Kind,
  few: Cards,
  many: Cards,
  is_lowest_in_few: Bool,
) {
  spec pile = run.pile(deck, lowest)

  require run.has_slots(deck),
    deck.has_kinds(run.kinds[1..run.size]),
    lowest < deck.numbers.size,
    is_rising(pile)
  require is_split(pile, few, many),
    if is_lowest_in_few { few.has(pile[0]) } else { many.has(pile[0]) }

  spec mask = picks.mask_for(
    run.fixed(deck),
    if is_lowest_in_few { few[1..] } else { few[..] },
    run.all_fixed(),
  )
  claim mask <= run.all_fixed()
    and run.is_distinct(mask)
    and mask.count_ones() + Int(is_lowest_in_few) == few.size
  claim few == few_of(run, deck, lowest, mask, is_lowest_in_few)
  claim many == many_of(run, deck, lowest, mask, is_lowest_in_few)

  prove deck.pile_of([lowest]) == [deck.numbers[lowest]]
  cards.skip_lowest(few, pile)
  prove pile[1..] == run.fixed(deck)
  if is_lowest_in_few {
    prove few[0] == pile[0]
    part_has_mask(run, deck, lowest, few[1..])
  } else {
    prove many.count_of(pile[0]) > 0
    part_has_mask(run, deck, lowest, few)
  }

  mask_divides(run, deck, lowest, mask)
  prove few == few_of(run, deck, lowest, mask, is_lowest_in_few)
  cards.same_counts_are_equal(many, many_of(run, deck, lowest, mask, is_lowest_in_few))
}

// It's a subset of the run that can be dealt, and the run has the slots of its parts.
pub spec fn is_placed(run: Run, deck: Deck, lowest: Kind) -> Bool {
  run.has_slots(deck)
    and deck.has_kinds(run.kinds[1..run.size])
    and lowest < deck.numbers.size
    and deck.has(run.pile(deck, lowest))
}

// One of the parts of this size, of a subset of the run, has a slot that passes the test.
pub spec fn has_part(run: Run, lowest: Kind, size: Int, passes: fn(Int) -> Bool) -> Bool {
  any mask: SmallMask {
    is_pile(mask, run.size - 1, size, size) and passes(run.fixed_slots[mask])
      or is_pile(mask, run.size - 1, size - 1, size - 1) and passes(run.moving_slots[mask] + lowest)
  }
}

// If the test is whether a slot's cards make a total, that's whether so few of the subset's do.
pub proof fn parts_make(
  run: Run,
  deck: Deck,
  lowest: Kind,
  size: Int,
  total: Int,
  rules: Rules,
  passes: fn(Int) -> Bool,
) {
  require is_placed(run, deck, lowest), 0 < size < run.size
  require every pile: Cards {
    if deck.has(pile) and pile.size == size {
      passes(deck.slot_of(pile)) == can_make(pile, total, rules)
    }
  }

  spec whole = run.pile(deck, lowest)
  claim has_part(run, lowest, size, passes) == makes_within(whole, size, total, rules)

  shortcuts.some_part_makes(whole, size, total, rules)
  prove every mask: SmallMask {
    if is_pile(mask, run.size - 1, size, size) and passes(run.fixed_slots[mask]) {
      makes_within(whole, size, total, rules)
    }
  } by {
    mask_divides(run, deck, lowest, mask)
    pile: Cards = picked(run.fixed(deck), mask)
    prove is_part_of(pile, whole) and deck.has(pile) and can_make(pile, total, rules)
  }

  prove every mask: SmallMask {
    if is_pile(mask, run.size - 1, size - 1, size - 1) and passes(run.moving_slots[mask] + lowest) {
      makes_within(whole, size, total, rules)
    }
  } by {
    mask_divides(run, deck, lowest, mask)
    pile: Cards = [deck.numbers[lowest]] + picked(run.fixed(deck), mask)
    prove is_part_of(pile, whole) and deck.has(pile) and can_make(pile, total, rules)
  }

  prove every pile: Cards {
    if pile.size == size and is_part_of(pile, whole) and can_make(pile, total, rules) {
      has_part(run, lowest, size, passes)
    }
  } by {
    cards.skip_lowest(pile, whole)
    prove whole[1..] == run.fixed(deck) and whole[0] == deck.numbers[lowest] and deck.has(pile)
    fixed = if pile[0] == whole[0] { pile[1..] } else { pile[..] }
    part_has_mask(run, deck, lowest, fixed)
    mask = u8(picks.mask_for(run.fixed(deck), fixed, run.all_fixed()))
    mask_divides(run, deck, lowest, mask)
    prove pile == if pile[0] == whole[0] { [deck.numbers[lowest]] + fixed } else { fixed }
    prove is_pile(mask, run.size - 1, fixed.size, fixed.size)
  }
}
