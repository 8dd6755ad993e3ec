// Why each size's tables are right, if those of the smaller sizes are.
part of block_tables

pub spec fn is_table(words: [u64], slot: Int, pile: [Value], rules: Rules) -> Bool {
  opaque
  every n: Int { slot_has(words, slot, n) == can_make(pile, n, rules) }
}

// These two are about the subsets of up to `most` cards.
pub spec fn are_tables(words: [u64], deck: Deck, rules: Rules, most: Int) -> Bool {
  every pile: Cards {
    if deck.has(pile) and 0 < pile.size <= most { is_table(words, deck.slot_of(pile), pile, rules) }
  }
}

pub spec fn are_operands(operands: Operands, deck: Deck, rules: Rules, most: Int) -> Bool {
  every pile: Cards {
    if deck.has(pile) and 0 < pile.size <= most {
      operands.at(deck.slot_of(pile)).are_of(pile, rules)
    }
  }
}

spec fn are_sources(words: [u64], operands: Operands, deck: Deck, rules: Rules, size: Int) -> Bool {
  rules.times_tables is none
    and rules.limit <= largest_number
    and is_within(deck.all_cards, rules.limit)
    and are_tables(words, deck, rules, size - 1)
    and are_operands(operands, deck, rules, size / 2)
}

// They're all that's needed for any subset of this size.
pub spec fn Sources.serve(self, deck: Deck, rules: Rules, size: Int) -> Bool {
  @permitted.is_of(rules) and are_sources(@words, @operands, deck, rules, size)
}

pub spec fn has_none_above(numbers: Block, limit: Int) -> Bool {
  every n: Int {
    if has_number(numbers, n) { n <= limit }
  }
}

// These two are about the subsets of one size with ranks in `first..end`, from slot 0 on.
spec fn are_ranked_tables(
  words: [u64],
  deck: Deck,
  rules: Rules,
  size: Int,
  first: Int,
  end: Int,
) -> Bool {
  every pile: Cards {
    if deck.has(pile) and pile.size == size and first <= deck.rank_of(pile) < end {
      is_table(words, deck.rank_of(pile) - first, pile, rules)
    }
  }
}

spec fn are_ranked_operands(
  operands: Operands,
  deck: Deck,
  rules: Rules,
  size: Int,
  first: Int,
  end: Int,
) -> Bool {
  every pile: Cards {
    if deck.has(pile) and pile.size == size and first <= deck.rank_of(pile) < end {
      operands.at(deck.rank_of(pile) - first).are_of(pile, rules)
    }
  }
}

spec fn has_card(words: [u64], operands: Operands, slot: Int, card: Value) -> Bool {
  pile: Cards = [card]
  every rules: Rules {
    is_table(words, slot, pile, rules) and operands.at(slot).are_of(pile, rules)
  }
}

proof fn card_has_parts(table: Block, near: Block, card: Value) {
  require every n: Int { has_number(table, n) == (n == card) }
  require near == if card < 64 { table } else { block.empty }
  claim every rules: Rules {
    every n: Int { can_make([card], n, rules) == (n == card) }
  }

  claim every rules: Rules { are_parts(table, near, block.empty, [card], rules) }
}

proof fn cards_are_right(words: [u64], operands: Operands, deck: Deck, rules: Rules) {
  require every kind, number in deck.numbers {
    has_card(words, operands, deck.start_of(1) + kind, number)
  }

  claim are_tables(words, deck, rules, 1) and are_operands(operands, deck, rules, 1)

  deck.slots_of_cards()
}

proof fn tables_stay(before: [u64], after: [u64], deck: Deck, rules: Rules, most: Int) {
  spec end = block_words * deck.start_of(most + 1)

  require most < deck.hand_size, are_tables(before, deck, rules, most)
  require 0 <= end <= before.size, end <= after.size, after[..end] == before[..end]

  claim are_tables(after, deck, rules, most)

  prove every pile: Cards {
    if deck.has(pile) and 0 < pile.size <= most { is_table(after, deck.slot_of(pile), pile, rules) }
  } by {
    deck.rank_is_in_range(pile)
  }
}

proof fn tables_grow(before: [u64], after: [u64], deck: Deck, rules: Rules, size: Int) {
  spec start = block_words * deck.start_of(size)
  spec end = start + block_words * deck.count_of(size)

  require 1 < size < deck.hand_size, 0 <= start <= end <= after.size, before.size == after.size
  require are_tables(before, deck, rules, size - 1), after[..start] == before[..start]
  require are_ranked_tables(after[start..end], deck, rules, size, 0, deck.count_of(size))

  claim are_tables(after, deck, rules, size)

  tables_stay(before, after, deck, rules, size - 1)
  prove every pile: Cards {
    if deck.has(pile) and pile.size == size { is_table(after, deck.slot_of(pile), pile, rules) }
  } by {
    deck.rank_is_in_range(pile)
    prove every n: Int {
      slot_has(after, deck.slot_of(pile), n) == slot_has(after[start..end], deck.rank_of(pile), n)
    }
  }
}

proof fn operands_grow(
  before: Operands,
  built: Operands,
  after: Operands,
  deck: Deck,
  rules: Rules,
  size: Int,
) {
  require 1 < size < deck.hand_size, before.slot_count() == deck.start_of(size), after.keeps(before)
  require every rank in 0..deck.count_of(size) {
    after.at(deck.start_of(size) + rank) == built.at(rank)
  }

  require are_operands(before, deck, rules, size - 1),
    are_ranked_operands(built, deck, rules, size, 0, deck.count_of(size))
  claim are_operands(after, deck, rules, size)

  prove every pile: Cards {
    if deck.has(pile) and 0 < pile.size <= size { after.at(deck.slot_of(pile)).are_of(pile, rules) }
  } by {
    deck.rank_is_in_range(pile)
  }
}

proof fn one_more_table(
  before: [u64],
  after: [u64],
  deck: Deck,
  rules: Rules,
  pile: Cards,
  first: Int,
) {
  spec rank = deck.rank_of(pile)

  require deck.has(pile), pile.size <= deck.hand_size, first <= rank, before.size == after.size
  require are_ranked_tables(before, deck, rules, pile.size, first, rank),
    is_table(after, rank - first, pile, rules)
  require every at in 0..after.size { at / block_words == rank - first or after[at] == before[at] }

  claim are_ranked_tables(after, deck, rules, pile.size, first, rank + 1)

  prove every other: Cards {
    if deck.has(other) and other.size == pile.size and deck.rank_of(other) == rank { other == pile }
  } by {
    deck.rank_is_unique(other, pile)
  }

  prove every slot in 0..rank - first {
    every n: Int { slot_has(after, slot, n) == slot_has(before, slot, n) }
  }
}

proof fn one_more_slot(
  before: Operands,
  after: Operands,
  deck: Deck,
  rules: Rules,
  pile: Cards,
  first: Int,
) {
  spec rank = deck.rank_of(pile)

  require deck.has(pile),
    pile.size <= deck.hand_size,
    before.slot_count() == rank - first,
    after.keeps(before)
  require are_ranked_operands(before, deck, rules, pile.size, first, rank),
    after.at(rank - first).are_of(pile, rules)

  claim are_ranked_operands(after, deck, rules, pile.size, first, rank + 1)

  prove every other: Cards {
    if deck.has(other) and other.size == pile.size and deck.rank_of(other) == rank { other == pile }
  } by {
    deck.rank_is_unique(other, pile)
  }
}

spec fn Trial.is_of(self, deck: Deck, rules: Rules, pile: [Value]) -> Bool {
  opaque
  @sources.serve(deck, rules, pile.size) and @splits.are_for(deck, pile, @lowest)
}

proof fn outcomes_are_exact(
  trial: Trial,
  outcomes: Outcomes,
  wanted: Block,
  deck: Deck,
  rules: Rules,
  pile: Cards,
) {
  require trial.sources.serve(deck, rules, pile.size),
    trial.splits.are_for(deck, pile, trial.lowest)
  require trial.gave(outcomes, wanted), has_none_above(wanted, rules.limit)
  claim every n: Int {
    if can_make(pile, n, rules) { 0 <= n <= rules.limit }
  }

  claim every n: Int {
    has_number(outcomes.totals, n) == (has_number(wanted, n) and can_make(pile, n, rules))
  } by {
    if 0 <= n <= rules.limit {
      steps_are_sound(trial, deck, rules, pile, n)
      steps_are_enough(trial, deck, rules, pile, n)
    }
  }

  claim every n in 0..=rules.limit {
    has_number(outcomes.of_fewer, n) == makes_within(pile, pile.size - 1, n, rules)
  } by {
    fewer_is_exact(trial, deck, rules, pile, n)
  }

  claim every n in 0..=rules.limit {
    not (has_number(outcomes.sums, n) and is_term(pile, n, rules))
      and not (has_number(outcomes.products, n) and is_factor(pile, n, rules))
  } by {
    steps_are_sound(trial, deck, rules, pile, n)
  }
}

proof fn totals_are_exact(trial: Trial, outcomes: Outcomes, wanted: Block) {
  require trial.gave(outcomes, wanted)
  claim are_totals(outcomes.totals, wanted, trial.sources, trial.splits, trial.lowest)

  prove every deck: Deck {
    every rules: Rules {
      every pile: Cards {
        if trial.sources.serve(deck, rules, pile.size)
            and trial.splits.are_for(deck, pile, trial.lowest)
            and has_none_above(wanted, rules.limit) {
          every n: Int {
            has_number(outcomes.totals, n) == (has_number(wanted, n) and can_make(pile, n, rules))
          }
        }
      }
    }
  } by {
    outcomes_are_exact(trial, outcomes, wanted, deck, rules, pile)
  }
}

pub proof fn is_in_range(pile: [Value], deck: Deck, n: Int, rules: Rules) {
  require deck.has(pile), is_within(deck.all_cards, rules.limit)
  claim if can_make(pile, n, rules) { 0 <= n <= rules.limit }
}

// What's known of the two piles of any split.
proof fn split_is_served(
  trial: Trial,
  deck: Deck,
  rules: Rules,
  pile: Cards,
  few: Cards,
  many: Cards,
) {
  require trial.is_of(deck, rules, pile), is_split(pile, few, many)
  claim rules.limit <= largest_number and trial.sources.permitted.is_of(rules)
  claim is_table(trial.sources.words, deck.slot_of(many), many, rules)
  claim if 2 * few.size <= pile.size {
    trial.sources.operands.at(deck.slot_of(few)).are_of(few, rules)
  }

  claim every n: Int {
    if can_make(few, n, rules) or can_make(many, n, rules) { 0 <= n <= rules.limit }
  } by {
    is_in_range(few, deck, n, rules)
  }

  prove deck.has(few) and deck.has(many)
}

proof fn fewer_is_exact(trial: Trial, deck: Deck, rules: Rules, pile: Cards, n: Int) {
  require trial.is_of(deck, rules, pile)
  claim trial.by_fewer(n, pile.size) == makes_within(pile, pile.size - 1, n, rules)
    and trial.splits.size == pile.size

  shortcuts.spares_a_card(pile, n, rules)
  prove every at in 0..pile.size {
    trial.has(trial.splits.slot_without(at, trial.lowest), n)
      == can_make(pile.without(at), n, rules)
  } by {
    split_is_served(trial, deck, rules, pile, [pile[at]], pile.without(at))
  }
}

// A smaller pile makes the operand, and the slot has the table of the other pile.
spec fn is_operand(operand: Int, slot: Int, deck: Deck, rules: Rules, pile: [Value]) -> Bool {
  any few: Cards {
    any many: Cards {
      is_split(pile, few, many) and can_make(few, operand, rules) and deck.slot_of(many) == slot
    }
  }
}

proof fn operand_steps(
  trial: Trial,
  deck: Deck,
  rules: Rules,
  pile: Cards,
  operand: Int,
  slot: Int,
  partner: Int,
  n: Int,
) {
  require trial.is_of(deck, rules, pile), is_operand(operand, slot, deck, rules, pile)
  claim 0 <= operand <= rules.limit and trial.sources.permitted.is_of(rules)
  claim if trial.has(slot, partner) {
    0 <= partner <= rules.limit
      and (not is_step_of(n, operand, partner, rules) or can_make(pile, n, rules))
      and (not is_sum_of(n, operand, partner, rules) or is_sum(pile, n, rules))
      and (not gives(operand, :multiply, partner, n, rules) or is_product(pile, n, rules))
  }

  prove every few: Cards {
    every many: Cards {
      if is_split(pile, few, many)
          and can_make(few, operand, rules)
          and deck.slot_of(many) == slot {
        0 <= operand <= rules.limit
          and trial.sources.permitted.is_of(rules)
          and if trial.has(slot, partner) {
            0 <= partner <= rules.limit
              and (not is_step_of(n, operand, partner, rules) or can_make(pile, n, rules))
              and Way { few, operand, many, partner }.is_in(pile, rules)
          }
      }
    }
  } by {
    split_is_served(trial, deck, rules, pile, few, many)
    if trial.has(slot, partner) and is_step_of(n, operand, partner, rules) {
      shortcuts.way_makes(pile, Way { few, operand, many, partner }, n, rules)
    }
  }
}

// The split is in one of the two lists, and these are its slots.
spec fn Trial.has_split(self, in_many: Int, in_few: Int, few: Int, many: Int) -> Bool {
  (any split in @splits.lowest_in_many.listed(in_many) {
    split.few == few and Int(split.many) + @lowest == many
  })
    or any split in @splits.lowest_in_few.listed(in_few) {
      Int(split.few) + @lowest == few and split.many == many
    }
}

proof fn listed_is_operand(
  trial: Trial,
  deck: Deck,
  rules: Rules,
  pile: Cards,
  in_many: Int,
  in_few: Int,
  few_slot: Int,
  slot: Int,
  operand: Int,
) {
  require trial.is_of(deck, rules, pile),
    0 <= in_many <= pile.size / 2,
    0 <= in_few <= pile.size / 2
  require trial.has_split(in_many, in_few, few_slot, slot)

  spec lists = trial.sources.operands.at(few_slot)

  require has_item(lists.all, operand)
    or has_item(lists.terms, operand)
    or has_item(lists.small_factors, operand)
    or has_item(lists.large_factors, operand)
    or 0 <= operand < 32 and has_bit32(lists.small_factor_bits, operand)

  claim is_operand(operand, slot, deck, rules, pile)

  prove are_splits(
    trial.splits.lowest_in_many.listed(in_many),
    deck,
    pile,
    trial.lowest,
    in_many,
    false,
  )
  prove are_splits(
    trial.splits.lowest_in_few.listed(in_few),
    deck,
    pile,
    trial.lowest,
    in_few,
    true,
  )
  prove every few: Cards {
    every many: Cards {
      if is_split(pile, few, many) and few.size <= pile.size / 2 and deck.slot_of(few) == few_slot {
        can_make(few, operand, rules)
      }
    }
  } by {
    split_is_served(trial, deck, rules, pile, few, many)
  }
}

proof fn queued_are_operands(
  trial: Trial,
  deck: Deck,
  rules: Rules,
  pile: Cards,
  operand: Int,
  slot: Int,
) {
  require trial.is_of(deck, rules, pile)
  require trial.has_term(operand, slot)
    or trial.has_small(operand, slot)
    or trial.has_large(operand, slot)
  claim is_operand(operand, slot, deck, rules, pile)

  (operands, half, under_half) =
    (trial.sources.operands, trial.splits.half, trial.splits.under_half)
  if trial.has_term(operand, slot) {
    paired_is_operand(trial, deck, rules, pile, operands.terms, half, under_half, operand, slot)
  } else if trial.has_small(operand, slot) {
    paired_is_operand(trial, deck, rules, pile, operands.small_factors, half, half, operand, slot)
  } else {
    paired_is_operand(
      trial, deck, rules, pile, operands.large_factors, under_half, under_half, operand, slot,
    )
  }
}

proof fn paired_is_operand(
  trial: Trial,
  deck: Deck,
  rules: Rules,
  pile: Cards,
  lists: SlotLists,
  in_many: Int,
  in_few: Int,
  operand: Int,
  slot: Int,
) {
  spec operands = trial.sources.operands

  require trial.is_of(deck, rules, pile),
    0 <= in_many <= pile.size / 2,
    0 <= in_few <= pile.size / 2
  require lists == operands.terms
    or lists == operands.small_factors
    or lists == operands.large_factors
  require trial.pairs(lists, in_many, in_few, operand, slot)

  claim is_operand(operand, slot, deck, rules, pile)

  prove every few_slot: Int {
    if trial.has_split(in_many, in_few, few_slot, slot)
        and has_item(lists.list(few_slot), operand) {
      is_operand(operand, slot, deck, rules, pile)
    }
  } by {
    listed_is_operand(trial, deck, rules, pile, in_many, in_few, few_slot, slot, operand)
  }
}

proof fn shift_is_sound(
  trial: Trial,
  deck: Deck,
  rules: Rules,
  pile: Cards,
  term: Int,
  slot: Int,
  n: Int,
) {
  require trial.is_of(deck, rules, pile), is_operand(term, slot, deck, rules, pile)
  require 0 <= n <= rules.limit, trial.shifts_to(n, term, slot)
  claim can_make(pile, n, rules) and is_sum(pile, n, rules)

  operand_steps(trial, deck, rules, pile, term, slot, n - term, n)
  operand_steps(trial, deck, rules, pile, term, slot, term + n, n)
  operand_steps(trial, deck, rules, pile, term, slot, term - n, n)
}

// No step that's tried gives a total that the subset can't make.
proof fn steps_are_sound(trial: Trial, deck: Deck, rules: Rules, pile: Cards, n: Int) {
  require trial.is_of(deck, rules, pile), 0 <= n <= rules.limit

  spec permitted = trial.sources.permitted
  claim if trial.by_any_but_division(n) or permitted.divide and trial.may_divide(n) {
    can_make(pile, n, rules)
  }

  claim if permitted.add and (trial.by_card(n, pile.size) or trial.by_term(n)) {
    not is_term(pile, n, rules)
  }

  claim if permitted.multiply and trial.by_factor(n) { is_product(pile, n, rules) }
  claim trial.splits.size == pile.size

  prove permitted.is_of(rules)
  fewer_is_exact(trial, deck, rules, pile, n)
  if trial.by_card(n, pile.size) { card_is_sound(trial, deck, rules, pile, n) }
  if trial.by_term(n) { term_is_sound(trial, deck, rules, pile, n) }
  if permitted.multiply and trial.by_factor(n) { factor_is_sound(trial, deck, rules, pile, n) }
  if permitted.divide and trial.may_divide(n) { quotient_is_sound(trial, deck, rules, pile, n) }
}

proof fn card_is_sound(trial: Trial, deck: Deck, rules: Rules, pile: Cards, n: Int) {
  require trial.is_of(deck, rules, pile), 0 <= n <= rules.limit, trial.by_card(n, pile.size)
  claim trial.by_fewer(n, pile.size) or can_make(pile, n, rules) and is_sum(pile, n, rules)

  prove every at in 0..pile.size {
    if trial.shifts_to(n, pile[at], trial.splits.slot_without(at, trial.lowest)) {
      can_make(pile, n, rules) and is_sum(pile, n, rules)
    }
  } by {
    cards.card_splits_off(pile, at)
    shortcuts.one_card([pile[at]], pile[at], rules)
    (few, many): (Cards, Cards) = ([pile[at]], pile.without(at))
    shift_is_sound(trial, deck, rules, pile, pile[at], deck.slot_of(many), n)
  }
}

proof fn term_is_sound(trial: Trial, deck: Deck, rules: Rules, pile: Cards, n: Int) {
  require trial.is_of(deck, rules, pile), 0 <= n <= rules.limit, trial.by_term(n)
  claim can_make(pile, n, rules) and is_sum(pile, n, rules)

  prove every term: Int {
    every slot: Int {
      if trial.has_term(term, slot) and trial.shifts_to(n, term, slot) {
        can_make(pile, n, rules) and is_sum(pile, n, rules)
      }
    }
  } by {
    queued_are_operands(trial, deck, rules, pile, term, slot)
    shift_is_sound(trial, deck, rules, pile, term, slot, n)
  }
}

proof fn factor_is_sound(trial: Trial, deck: Deck, rules: Rules, pile: Cards, n: Int) {
  require trial.is_of(deck, rules, pile),
    0 <= n <= rules.limit,
    rules.operations.has(:multiply),
    trial.by_factor(n)
  claim can_make(pile, n, rules) and is_product(pile, n, rules)

  prove every factor: Int {
    every slot: Int {
      every other in 0..512 {
        if (trial.has_small(factor, slot) or trial.has_large(factor, slot))
            and trial.has(slot, other)
            and factor * other == n {
          can_make(pile, n, rules) and is_product(pile, n, rules)
        }
      }
    }
  } by {
    queued_are_operands(trial, deck, rules, pile, factor, slot)
    operand_steps(trial, deck, rules, pile, factor, slot, other, n)
  }
}

proof fn quotient_is_sound(trial: Trial, deck: Deck, rules: Rules, pile: Cards, n: Int) {
  require trial.is_of(deck, rules, pile),
    0 <= n <= rules.limit,
    rules.operations.has(:divide),
    trial.may_divide(n)
  claim can_make(pile, n, rules)

  half = pile.size / 2
  if trial.by_small_divisor(n) {
    prove every divisor in 2..=largest_small_factor {
      every few_slot: Int {
        every slot: Int {
          if trial.has_split(half, half, few_slot, slot)
              and has_bit32(trial.sources.operands.at(few_slot).small_factor_bits, divisor)
              and trial.has(slot, n * divisor) {
            can_make(pile, n, rules)
          }
        }
      }
    } by {
      listed_is_operand(trial, deck, rules, pile, half, half, few_slot, slot, divisor)
      operand_steps(trial, deck, rules, pile, divisor, slot, n * divisor, n)
    }

    prove every divisor in 2..=largest_small_factor {
      if is_dividend(
        trial.sources.words,
        trial.sources.operands.small_factor_bits,
        trial.splits,
        trial.lowest,
        divisor,
        n * divisor,
      ) {
        can_make(pile, n, rules)
      }
    } by {
      dividend_has_split(trial, divisor, n * divisor)
    }
  } else if trial.by_large_divisor(n) {
    prove every divisor: Int {
      every slot: Int {
        if divisor > 0 and trial.has_large(divisor, slot) and trial.has(slot, n * divisor) {
          can_make(pile, n, rules)
        }
      }
    } by {
      queued_are_operands(trial, deck, rules, pile, divisor, slot)
      operand_steps(trial, deck, rules, pile, divisor, slot, n * divisor, n)
    }
  } else {
    dividend_is_sound(
      trial,
      deck,
      rules,
      pile,
      n,
      if trial.by_dividend(n, half, false) { half } else { trial.splits.under_half },
    )
  }
}

proof fn dividend_has_split(trial: Trial, divisor: Int, n: Int) {
  spec half = trial.splits.half
  claim is_dividend(
    trial.sources.words, trial.sources.operands.small_factor_bits, trial.splits, trial.lowest,
    divisor, n,
  )
    == any few_slot: Int {
      any slot: Int {
        trial.has_split(half, half, few_slot, slot)
          and has_bit32(trial.sources.operands.at(few_slot).small_factor_bits, divisor)
          and trial.has(slot, n)
      }
    }
}

proof fn dividend_is_sound(trial: Trial, deck: Deck, rules: Rules, pile: Cards, n: Int, most: Int) {
  require trial.is_of(deck, rules, pile), 0 <= n <= rules.limit, rules.operations.has(:divide)
  require 0 <= most <= pile.size / 2, trial.by_dividend(n, most, false)
  claim can_make(pile, n, rules)

  prove any few_slot: Int {
    any slot: Int {
      trial.has_split(most, most, few_slot, slot)
        and any dividend in trial.sources.operands.all.list(few_slot) {
          is_quotient(n, dividend, trial.sources.words, slot)
        }
    }
  }

  prove every few_slot: Int {
    every slot: Int {
      every dividend in trial.sources.operands.all.list(few_slot) {
        every divisor in 2..=largest_number {
          if trial.has_split(most, most, few_slot, slot)
              and trial.has(slot, divisor)
              and n * divisor == dividend {
            can_make(pile, n, rules)
          }
        }
      }
    }
  } by {
    listed_is_operand(trial, deck, rules, pile, most, most, few_slot, slot, dividend)
    operand_steps(trial, deck, rules, pile, dividend, slot, divisor, n)
  }
}

// A split is listed if its smaller pile is small enough for the side that has the lowest card.
proof fn split_is_listed(
  trial: Trial,
  deck: Deck,
  rules: Rules,
  pile: Cards,
  way: Way,
  in_many: Int,
  in_few: Int,
) {
  require trial.is_of(deck, rules, pile),
    way.is_in(pile, rules),
    0 <= in_few <= in_many <= pile.size / 2
  require way.few.size <= in_few or way.few.size <= in_many and way.many.has(pile[0])

  spec (few_slot, slot) = (deck.slot_of(way.few), deck.slot_of(way.many))
  claim trial.has_split(in_many, in_few, few_slot, slot) and trial.has(slot, way.partner)
  claim trial.sources.operands.at(few_slot).are_of(way.few, rules)
  claim 0 <= few_slot < 1 << 40 and 0 <= slot < 1 << 40
  claim trial.splits.half == pile.size / 2 and trial.splits.under_half == (pile.size - 1) / 2
  claim rules.limit <= largest_number and trial.sources.permitted.is_of(rules)

  split_is_served(trial, deck, rules, pile, way.few, way.many)
  prove pile.count_of(pile[0]) > 0
  prove are_splits(
    trial.splits.lowest_in_many.listed(in_many),
    deck,
    pile,
    trial.lowest,
    in_many,
    false,
  )
  prove are_splits(
    trial.splits.lowest_in_few.listed(in_few),
    deck,
    pile,
    trial.lowest,
    in_few,
    true,
  )
}

// Every total that the subset can make comes from some step that's tried.
proof fn steps_are_enough(trial: Trial, deck: Deck, rules: Rules, pile: Cards, n: Int) {
  require trial.is_of(deck, rules, pile)
  claim if can_make(pile, n, rules) { trial.tries(n) }

  fewer_is_exact(trial, deck, rules, pile, n)
  if is_fresh(pile, n, rules) {
    shortcuts.fresh_has_a_way(pile, n, rules)
    prove every found: Way {
      if found.is_in(pile, rules) and is_step_of(n, found.operand, found.partner, rules) {
        trial.tries(n)
      }
    } by {
      way_is_tried(
        trial,
        deck,
        rules,
        pile,
        if found.few.size <= found.many.size { found } else { found.flipped() },
        n,
      )
    }
  }
}

spec fn Trial.tries(self, n: Int) -> Bool {
  @by_any_but_division(n) or @sources.permitted.divide and @must_divide(n)
}

// If the two piles are equal, either can be `few`, and the one that suits the step is.
proof fn way_is_tried(trial: Trial, deck: Deck, rules: Rules, pile: Cards, way: Way, n: Int) {
  require trial.is_of(deck, rules, pile), is_fresh(pile, n, rules), way.is_in(pile, rules)
  require way.few.size <= way.many.size, is_step_of(n, way.operand, way.partner, rules)
  claim trial.tries(n)

  (a, b, is_equal) = (way.operand, way.partner, way.few.size == way.many.size)
  if is_sum_of(n, a, b, rules) {
    sum_is_tried(
      trial,
      deck,
      rules,
      pile,
      if is_equal and not way.many.has(pile[0]) { way.flipped() } else { way },
      n,
    )
  } else if gives(a, :multiply, b, n, rules) {
    scaling_is_tried(
      trial,
      deck,
      rules,
      pile,
      if is_equal and a > largest_small_factor { way.flipped() } else { way },
      n,
    )
  } else if gives(b, :divide, a, n, rules) {
    if is_equal and a > largest_small_factor {
      dividend_is_tried(trial, deck, rules, pile, way.flipped(), n)
    } else {
      scaling_is_tried(trial, deck, rules, pile, way, n)
    }
  } else {
    if is_equal and n > largest_small_factor {
      scaling_is_tried(trial, deck, rules, pile, way.flipped(), n)
    } else {
      dividend_is_tried(trial, deck, rules, pile, way, n)
    }
  }
}

proof fn one_factor_is_small(a: Int, b: Int) {
  require a >= 0, b >= 0, a * b <= largest_number
  claim a <= largest_small_factor or b <= largest_small_factor
  claim (a < 2 or b < 512) and (b < 2 or a < 512)
}

proof fn sum_is_tried(trial: Trial, deck: Deck, rules: Rules, pile: Cards, first: Way, n: Int) {
  require trial.is_of(deck, rules, pile), is_fresh(pile, n, rules), first.is_in(pile, rules)
  require is_sum_of(n, first.operand, first.partner, rules)
  require first.few.size < first.many.size
    or first.few.size == first.many.size and first.many.has(pile[0])
  claim trial.by_card(n, pile.size) or trial.by_term(n)
  claim trial.splits.size == pile.size

  shortcuts.some_term_will_do(pile, first, n, rules)
  prove every way: Way {
    if way.refines(first)
        and way.is_in(pile, rules)
        and is_term(way.few, way.operand, rules)
        and is_sum_of(n, way.operand, way.partner, rules) {
      trial.by_card(n, pile.size) or trial.by_term(n)
    }
  } by {
    split_is_listed(trial, deck, rules, pile, way, pile.size / 2, (pile.size - 1) / 2)
    prove trial.shifts_to(n, way.operand, deck.slot_of(way.many))
    if way.few.size == 1 and way.operand < 64 {
      shortcuts.one_card(way.few, way.operand, rules)
      cards.split_off_a_card(pile, way.few, way.many)
    } else {
      prove trial.has_term(way.operand, deck.slot_of(way.many))
    }
  }
}

proof fn scaling_is_tried(trial: Trial, deck: Deck, rules: Rules, pile: Cards, first: Way, n: Int) {
  require trial.is_of(deck, rules, pile),
    is_fresh(pile, n, rules),
    first.is_in(pile, rules),
    first.scales_to(n, rules)
  require first.few.size < first.many.size
    or first.few.size == first.many.size and first.operand <= largest_small_factor
  claim trial.tries(n)

  shortcuts.some_factor_will_do(pile, first, n, rules)
  prove every way: Way {
    if way.refines(first)
        and way.is_in(pile, rules)
        and is_factor(way.few, way.operand, rules)
        and way.scales_to(n, rules) {
      trial.tries(n)
    }
  } by {
    factor_is_tried(trial, deck, rules, pile, way, n)
  }
}

proof fn factor_is_tried(trial: Trial, deck: Deck, rules: Rules, pile: Cards, way: Way, n: Int) {
  require trial.is_of(deck, rules, pile),
    is_fresh(pile, n, rules),
    way.is_in(pile, rules),
    way.scales_to(n, rules)
  require is_factor(way.few, way.operand, rules)
  require way.few.size < way.many.size
    or way.few.size == way.many.size and way.operand <= largest_small_factor
  claim trial.tries(n)

  (factor, few_slot, slot) = (way.operand, deck.slot_of(way.few), deck.slot_of(way.many))
  is_small = factor <= largest_small_factor
  most = if is_small { pile.size / 2 } else { (pile.size - 1) / 2 }
  split_is_listed(trial, deck, rules, pile, way, most, most)
  shortcuts.way_makes(pile, way, n, rules)
  lists = trial.sources.operands.at(few_slot)
  if gives(factor, :multiply, way.partner, n, rules) {
    one_factor_is_small(factor, way.partner)
    prove has_item(if is_small { lists.small_factors } else { lists.large_factors }, factor)
    prove trial.has_small(factor, slot) or trial.has_large(factor, slot)
  } else if is_small {
    // A small divisor is found among the bits of its pile's factors.
    prove has_bit32(lists.small_factor_bits, factor)
  } else if n == 1 {
    // A divisor that's too large to be listed can only divide itself.
    dividend_is_tried(trial, deck, rules, pile, way, n)
  } else {
    one_factor_is_small(n, factor)
    prove trial.has_large(factor, slot)
  }
}

proof fn dividend_is_tried(trial: Trial, deck: Deck, rules: Rules, pile: Cards, way: Way, n: Int) {
  require trial.is_of(deck, rules, pile), is_fresh(pile, n, rules), way.is_in(pile, rules)
  require gives(way.operand, :divide, way.partner, n, rules)
  require way.few.size < way.many.size
    or way.few.size == way.many.size and n <= largest_small_factor
  claim trial.sources.permitted.divide and trial.must_divide(n)

  (few_slot, slot) = (deck.slot_of(way.few), deck.slot_of(way.many))
  shortcuts.way_makes(pile, way, n, rules)
  split_is_listed(trial, deck, rules, pile, way, pile.size / 2, pile.size / 2)
  prove is_quotient(n, way.operand, trial.sources.words, slot)
  if way.few.size < way.many.size {
    split_is_listed(trial, deck, rules, pile, way, (pile.size - 1) / 2, (pile.size - 1) / 2)
  }
}
