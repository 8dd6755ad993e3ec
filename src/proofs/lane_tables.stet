// What the lanes' tables and lists hold, and why they stay right as more are added.
part of lane_tables

pub spec fn fits(deck: Deck, rules: Rules) -> Bool {
  rules.times_tables is none
    and rules.limit <= largest_number
    and is_within(deck.all_cards, rules.limit)
}

spec fn is_table(words: [u64], slot: Int, pile: [Value], rules: Rules) -> Bool {
  opaque
  every n: Int { lane_has(words, slot, n) == can_make(pile, n, rules) }
}

// This is about the subsets of up to `most` cards. The first slot is for none.
spec fn are_tables(words: [u64], deck: Deck, rules: Rules, most: Int) -> Bool {
  (every n: Int { not lane_has(words, 0, n) }) and every pile: Cards {
    if deck.has(pile) and 0 < pile.size <= most { is_table(words, deck.slot_of(pile), pile, rules) }
  }
}

// The same, and the first `count` subsets of the next size too.
spec fn are_operands(operands: Operands, deck: Deck, rules: Rules, most: Int, count: Int) -> Bool {
  every pile: Cards {
    if deck.has(pile)
        and pile.size > 0
        and (pile.size <= most or pile.size == most + 1 and 0 <= deck.rank_of(pile) < count) {
      operands.at(deck.slot_of(pile)).are_of(pile, rules)
    }
  }
}

spec fn are_sources(words: [u64], parts: Parts, deck: Deck, rules: Rules, size: Int) -> Bool {
  parts.are_for(deck, rules)
    and are_tables(words, deck, rules, size - 1)
    and are_operands(parts.operands, deck, rules, size - 2, 0)
}

spec fn Parts.are_for(self, deck: Deck, rules: Rules) -> Bool {
  fits(deck, rules)
    and @permitted.is_of(rules)
    and (every n: Int { has_number(@allowed, n) == (0 <= n <= rules.limit) })
    and every number in 1..=rules.limit {
      is_row(@with_card, row_start(@row_size, number), number, deck, rules, deck.numbers.size)
    }
}

spec fn row_start(row_size: Int, number: Int) -> Int {
  opaque
  row_size * number
}

proof fn rows_are_apart(row_size: Size, number: Number) {
  claim row_start(row_size, number) == row_size * number
  claim every done in 0..number {
    0 <= row_start(row_size, done)
      and row_start(row_size, done) + row_size <= row_start(row_size, number)
  }
}

spec fn is_outcome_of(n: Int, high: Int, low: Int, permitted: Permitted) -> Bool {
  opaque
  permitted.add and n == high + low
    or permitted.subtract and n == high - low
    or permitted.multiply and n == high * low
    or permitted.divide and low != 0 and n * low == high
}

// It has the number's outcomes with each of the first `count` kinds of card.
spec fn is_row(
  words: [u64],
  start: Int,
  number: Int,
  deck: Deck,
  rules: Rules,
  count: Int,
) -> Bool {
  every kind in 0..min(count, deck.numbers.size) {
    every n in 0..=largest_number {
      lane_has(words, start + kind, n) == is_outcome_of(
        n,
        max(number, deck.numbers[kind]),
        min(number, deck.numbers[kind]),
        rules.permitted(),
      )
    }
  }
}

// This is about the subsets of one size with ranks in `first..end`, from slot 0 on.
spec fn are_ranked_tables(
  words: [u64],
  deck: Deck,
  rules: Rules,
  size: Int,
  first: Int,
  end: Int,
) -> Bool {
  every pile: Cards {
    if deck.has(pile) and pile.size == size and first <= deck.rank_of(pile) < end {
      is_table(words, deck.rank_of(pile) - first, pile, rules)
    }
  }
}

proof fn cards_are_right(words: [u64], deck: Deck, rules: Rules) {
  require every n: Int { not lane_has(words, 0, n) }
  require every kind, number in deck.numbers {
    every n: Int { lane_has(words, deck.start_of(1) + kind, n) == (n == number) }
  }

  claim are_tables(words, deck, rules, 1)

  deck.slots_of_cards()
  prove every pile: Cards {
    if deck.has(pile) and pile.size == 1 { is_table(words, deck.slot_of(pile), pile, rules) }
  } by {
    prove every n: Int { can_make(pile, n, rules) == (n == pile[0]) } by {
      shortcuts.one_card(pile, n, rules)
    }
  }
}

proof fn tables_stay(before: [u64], after: [u64], deck: Deck, rules: Rules, most: Int) {
  spec end = lane_words * deck.start_of(most + 1)

  require most < deck.hand_size, are_tables(before, deck, rules, most)
  require 0 < end <= before.size, end <= after.size, after[..end] == before[..end]

  claim are_tables(after, deck, rules, most)

  prove every pile: Cards {
    if deck.has(pile) and 0 < pile.size <= most { is_table(after, deck.slot_of(pile), pile, rules) }
  } by {
    deck.rank_is_in_range(pile)
  }
}

proof fn tables_grow(before: [u64], after: [u64], deck: Deck, rules: Rules, size: Int) {
  spec start = lane_words * deck.start_of(size)
  spec end = start + lane_words * deck.count_of(size)

  require 1 < size < deck.hand_size, 0 < start <= end <= after.size, before.size == after.size
  require are_tables(before, deck, rules, size - 1), after[..start] == before[..start]
  require are_ranked_tables(after[start..end], deck, rules, size, 0, deck.count_of(size))

  claim are_tables(after, deck, rules, size)

  tables_stay(before, after, deck, rules, size - 1)
  prove every pile: Cards {
    if deck.has(pile) and pile.size == size { is_table(after, deck.slot_of(pile), pile, rules) }
  } by {
    deck.rank_is_in_range(pile)
    prove every n: Int {
      lane_has(after, deck.slot_of(pile), n) == lane_has(after[start..end], deck.rank_of(pile), n)
    }
  }
}

proof fn more_tables(
  before: [u64],
  after: [u64],
  totals: Lanes,
  run: Run,
  lowest: Kind,
  deck: Deck,
  rules: Rules,
  first: Size,
) {
  spec rank = run.rank + lowest - run.first
  spec count = min(lane_count, run.end - lowest)

  require run.is_of(deck), run.first <= lowest < run.end, first <= run.rank
  require are_ranked_tables(before, deck, rules, run.size, first, rank),
    are_made(totals, run, lowest, run.size, deck, rules)
  require every at: Int {
    every n: Int {
      lane_has(after, at, n)
        == if rank - first <= at < rank - first + count {
          lane_has(totals, at - (rank - first), n)
        } else {
          lane_has(before, at, n)
        }
    }
  }

  claim are_ranked_tables(after, deck, rules, run.size, first, rank + count)

  prove every pile: Cards {
    if deck.has(pile) and pile.size == run.size and first <= deck.rank_of(pile) < rank + count {
      is_table(after, deck.rank_of(pile) - first, pile, rules)
    }
  } by {
    lane = deck.rank_of(pile) - rank
    if lane >= 0 { deck.rank_is_unique(pile, run.pile(deck, lowest + lane)) }
  }
}

proof fn one_more_slot(before: Operands, after: Operands, deck: Deck, rules: Rules, pile: Cards) {
  spec rank = deck.rank_of(pile)

  require deck.has(pile),
    0 < pile.size <= deck.hand_size,
    before.ends_at(deck.slot_of(pile)),
    after.keeps(before)
  require are_operands(before, deck, rules, pile.size - 1, rank),
    after.at(deck.slot_of(pile)).are_of(pile, rules)

  claim are_operands(after, deck, rules, pile.size - 1, rank + 1)

  deck.rank_is_in_range(pile)
  prove every other: Cards {
    if deck.has(other)
        and other.size > 0
        and (other.size < pile.size or other.size == pile.size and deck.rank_of(other) <= rank) {
      after.at(deck.slot_of(other)).are_of(other, rules)
    }
  } by {
    deck.rank_is_in_range(other)
    if other.size == pile.size and deck.rank_of(other) == rank { deck.rank_is_unique(other, pile) }
  }
}

proof fn size_is_done(before: Operands, after: Operands, deck: Deck, rules: Rules, size: Int) {
  require 0 < size < deck.hand_size,
    before.ends_at(deck.start_of(size) + deck.count_of(size)),
    after.keeps(before)
  require are_operands(before, deck, rules, size - 1, deck.count_of(size))
  claim are_operands(after, deck, rules, size, 0)

  deck.sizes_are_in_order(size, size + 1)
  prove every pile: Cards {
    if deck.has(pile) and 0 < pile.size <= size { after.at(deck.slot_of(pile)).are_of(pile, rules) }
  } by {
    deck.rank_is_in_range(pile)
  }
}

proof fn whole_has_slot(run: Run, deck: Deck, lowest: Kind) {
  require is_placed(run, deck, lowest)
  claim run.moving_slots[run.all_fixed()] + lowest == deck.slot_of(run.pile(deck, lowest))

  picks.whole_row(run.fixed(deck))
  splits.mask_divides(run, deck, lowest, run.all_fixed())
}

proof fn others_have_table(words: [u64], deck: Deck, rules: Rules, pile: Cards, at: Int) {
  require deck.has(pile),
    pile.size > 1,
    0 <= at < pile.size,
    are_tables(words, deck, rules, pile.size - 1)
  claim every n: Int {
    lane_has(words, deck.slot_of(pile.without(at)), n) == can_make(pile.without(at), n, rules)
  }
}

proof fn card_gives_no_term(others: Lane, pile: Cards, at: Int, deck: Deck, n: Int, rules: Rules) {
  require deck.has(pile),
    pile.size > 1,
    0 <= at < pile.size,
    fits(deck, rules),
    rules.operations.has(:add)
  require every m: Int {
    has_number(others, m) == can_make(pile.without(at), m, rules)
  }

  claim not (is_sum_with(n, others, pile[at], rules.operations.has(:subtract))
    and is_term(pile, n, rules))

  (few, many, card): (Cards, Cards, Value) = ([pile[at]], pile.without(at), pile[at])
  shortcuts.one_card(few, card, rules)
  prove every partner: Int {
    if has_number(others, partner) {
      0 <= partner <= rules.limit and Way { few, operand: card, many, partner }.is_in(pile, rules)
    }
  } by {
    is_in_range(many, deck, partner, rules)
  }
}
