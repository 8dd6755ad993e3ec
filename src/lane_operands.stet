// What the totals of a run's fixed cards do to the table of the other pile, in a last step.
part of lane_tables

data Operands {
  // A sum or a difference is no term, as its two numbers can be added or taken away in turn.
  terms: SlotLists = SlotLists(),
  product_patterns: SlotLists = SlotLists(),
  quotient_patterns: SlotLists = SlotLists(),
}

// The operands of one slot.
spec data Lists { terms: [u16], product_patterns: [u16], quotient_patterns: [u16] }

spec fn Operands.at(self, slot: Int) -> Lists {
  Lists {
    terms: @terms.list(slot),
    product_patterns: @product_patterns.list(slot),
    quotient_patterns: @quotient_patterns.list(slot),
  }
}

spec fn Operands.ends_at(self, slot: Int) -> Bool {
  list_ends_at(@terms, slot)
    and list_ends_at(@product_patterns, slot)
    and list_ends_at(@quotient_patterns, slot)
}

spec fn Operands.keeps(self, before: Operands) -> Bool {
  every slot in 0..before.terms.slot_count() { @at(slot) == before.at(slot) }
}

// They have all of the pile's terms, and the patterns of each total that takes all of its cards.
spec fn Lists.are_of(self, pile: [Value], rules: Rules) -> Bool {
  (every n: Int {
    if has_item(@terms, n) { can_make(pile, n, rules) }
  })
    and (every n: Int {
      if is_term(pile, n, rules) { has_item(@terms, n) }
    })
    and are_patterns(@product_patterns, pile, rules, :multiply)
    and are_patterns(@quotient_patterns, pile, rules, :divide)
}

spec fn are_patterns(list: [u16], pile: [Value], rules: Rules, operation: Operation) -> Bool {
  every number: Int {
    has_item(list, number)
      == (rules.operations.has(operation) and any operand in 1..=largest_number {
        is_fresh(pile, operand, rules) and patterns_of(operand, operation).has(number)
      })
  }
}

inline fn patterns_of(operand: Number, operation: Operation) -> PatternRange {
  if operation == :multiply {
    lanes.product_patterns(operand)
  } else {
    lanes.quotient_patterns(operand)
  }
}

fn Operands.skip_to(edit self, slot: Int) {
  proved require @ends_at(@terms.slot_count()) and slot > @terms.slot_count()
  claim @ends_at(slot) and @keeps(old self)

  @terms.skip_to(slot)
  @product_patterns.skip_to(slot)
  @quotient_patterns.skip_to(slot)
}

// Lists what each subset of this size does as a fixed pile.
fn Operands.add_size(edit self, deck: Deck, rules: Rules, size: Size, words: [u64]) {
  proved require 0 < size < deck.hand_size and @ends_at(deck.start_of(size)) and fits(deck, rules)
  proved require are_tables(words, deck, rules, size)
    and are_operands(self, deck, rules, size - 1, 0)
  claim @ends_at(deck.start_of(size + 1)) and are_operands(self, deck, rules, size, 0)

  if size == 1 { @add_cards(deck, rules, words) } else { @add_piles(deck, rules, size, words) }
  spec before = self
  @skip_to(deck.first_slot(size + 1))
  proof size_is_done(before, self, deck, rules, size)
}

fn Operands.add_cards(edit self, deck: Deck, rules: Rules, words: [u64]) {
  proved require @ends_at(deck.start_of(1))
    and are_tables(words, deck, rules, 1)
    and fits(deck, rules)
  claim @ends_at(deck.start_of(1) + deck.count_of(1))
    and are_operands(self, deck, rules, 0, deck.count_of(1))

  for kind in 0..deck.numbers.size {
    invariant @ends_at(deck.start_of(1) + kind) and are_operands(self, deck, rules, 0, kind)

    spec card: Cards = [deck.numbers[kind]]
    spec before = self
    proof deck.rank_of_card(kind)
    totals = lanes.load_one(words, deck.first_slot(1) + kind)

    @push(totals, lanes.empty, rules.permitted(), proof_only(card), proof_only(rules))
    proof one_more_slot(before, self, deck, rules, card)
  }
}

fn Operands.add_piles(edit self, deck: Deck, rules: Rules, size: Size, words: [u64]) {
  proved require 1 < size < deck.hand_size and @ends_at(deck.start_of(size)) and fits(deck, rules)
  proved require are_tables(words, deck, rules, size)
    and are_operands(self, deck, rules, size - 1, 0)
  claim @ends_at(deck.start_of(size) + deck.count_of(size))
    and are_operands(self, deck, rules, size - 1, deck.count_of(size))

  permitted = rules.permitted()
  var run = deck.first_run(size, 0, deck.subset_count(size))
  loop {
    invariant run.leads_to(deck, deck.count_of(size)) and run.size == size
    invariant @ends_at(deck.start_of(size) + run.rank)
      and are_operands(self, deck, rules, size - 1, run.rank)

    deck.find_slots(edit run)
    prove run.leads_to(deck, deck.count_of(size))
    for lowest in run.first..run.end {
      spec rank = run.rank + lowest - run.first

      invariant @ends_at(deck.start_of(size) + rank)
        and are_operands(self, deck, rules, size - 1, rank)

      spec pile: Cards = run.pile(deck, lowest)
      spec before = self
      prove is_placed(run, deck, lowest) and deck.rank_of(pile) == rank and pile.size == size
      (fresh, sums) = fresh_and_sums(deck, proof_only(rules), permitted, run, lowest, words)
      @push(fresh, sums, permitted, proof_only(pile), proof_only(rules))
      proof one_more_slot(before, self, deck, rules, pile)
    }

    if not deck.next_run(edit run, deck.subset_count(size)) { return }
  }
}

// Returns the totals that take all of a subset's cards, and some that are no terms.
inline fn fresh_and_sums(
  deck: Deck,
  rules: ProofOnly<Rules>,
  permitted: Permitted,
  run: Run,
  lowest: Kind,
  words: [u64],
) -> (Lane, Lane) {
  spec pile = run.pile(deck, lowest)
  proved require is_placed(run, deck, lowest) and are_tables(words, deck, rules, run.size)
  proved require permitted.is_of(rules) and fits(deck, rules)
  claim every n: Int { has_number(result.0, n) == is_fresh(pile, n, rules) } by {
    shortcuts.spares_a_card(pile, n, rules)
  }

  claim every n: Int { not (has_number(result.1, n) and is_term(pile, n, rules)) }

  proof whole_has_slot(run, deck, lowest)
  var fresh = lanes.load_one(words, run.moving_slots[run.all_fixed()] + lowest), sums = lanes.empty
  for card in 0..run.size {
    invariant every n: Int {
      has_number(fresh, n)
        == (can_make(pile, n, rules)
          and every at in 0..card { not can_make(pile.without(at), n, rules) })
    }

    (kind, slot) = if card == 0 {
      (lowest, run.fixed_slots[run.all_fixed()])
    } else {
      (run.kinds[card], run.moving_slots[run.all_fixed() ^ (1 << (card - 1))] + lowest)
    }

    others = lanes.load_one(words, slot)
    proof splits.slot_without_card(run, deck, lowest, card)
    proof others_have_table(words, deck, rules, pile, card)

    fresh = lanes.without(fresh, others)
    if not permitted.add { continue }

    with_card = sums_with(others, deck.numbers[kind], permitted.subtract)
    prove every n: Int { not (has_number(with_card, n) and is_term(pile, n, rules)) } by {
      card_gives_no_term(others, pile, card, deck, n, rules)
    }

    sums = lanes.either(sums, with_card)
  }

  (fresh, sums)
}

spec fn is_sum_with(n: Int, others: Lane, card: Int, subtracts: Bool) -> Bool {
  has_number(others, n - card)
    or subtracts and (has_number(others, card + n) or has_number(others, card - n))
}

inline fn sums_with(others: Lane, card: Value, subtracts: Bool) -> Lane {
  claim every n: Int {
    if has_number(result, n) { is_sum_with(n, others, card, subtracts) }
  }

  var sums = lanes.empty
  for other in lanes.positives(others) {
    invariant every n: Int {
      if _rest.has_left(n) { has_number(others, n) }
    }

    invariant every n: Int {
      if has_number(sums, n) { is_sum_with(n, others, card, subtracts) }
    }

    if other + card <= largest_number { lanes.add(edit sums, other + card) }
    if subtracts { lanes.add(edit sums, (other - card).abs()) }
  }

  sums
}

// Fills the next slot. `fresh` has the totals that take all of its subset's cards.
inline fn Operands.push(
  edit self,
  fresh: Lane,
  sums: Lane,
  permitted: Permitted,
  pile: ProofOnly<Cards>,
  rules: ProofOnly<Rules>,
) {
  spec slot = old @terms.slot_count()
  proved require @ends_at(@terms.slot_count()) and permitted.is_of(rules)
  proved require every n: Int { has_number(fresh, n) == is_fresh(pile, n, rules) }
  proved require every n: Int { not (has_number(sums, n) and is_term(pile, n, rules)) }
  claim @ends_at(slot + 1) and @keeps(old self) and @at(slot).are_of(pile, rules)

  push_terms(edit @terms, lanes.without(fresh, sums))
  push_patterns(
    edit @product_patterns,
    if permitted.multiply { fresh } else { lanes.empty },
    :multiply,
  )
  push_patterns(
    edit @quotient_patterns,
    if permitted.divide { fresh } else { lanes.empty },
    :divide,
  )
}

inline fn push_terms(edit lists: SlotLists, terms: Lane) {
  proved require lists.pending().size == 0
  claim list_ends_at(lists, old lists.slot_count() + 1) and lists.keeps(old lists)
  claim every n: Int {
    has_item(lists.list(old lists.slot_count()), n) == (n > 0 and has_number(terms, n))
  }

  for term in lanes.positives(terms) {
    invariant every n: Int {
      (n > 0 and has_number(terms, n)) == (has_item(lists.pending(), n) or _rest.has_left(n))
    }

    lists.push(term)
  }

  lists.end_slot()
}

inline fn push_patterns(edit lists: SlotLists, operands: Lane, operation: Operation) {
  proved require lists.pending().size == 0
  claim list_ends_at(lists, old lists.slot_count() + 1) and lists.keeps(old lists)
  claim every number: Int {
    has_item(lists.list(old lists.slot_count()), number) == any operand in 1..=largest_number {
      has_number(operands, operand) and patterns_of(operand, operation).has(number)
    }
  }

  spec var done = lanes.empty
  for operand in lanes.positives(operands) {
    invariant every n: Int {
      (n > 0 and has_number(operands, n)) == (has_number(done, n) or _rest.has_left(n))
    }

    invariant every number: Int {
      has_item(lists.pending(), number) == any n in 1..=largest_number {
        has_number(done, n) and patterns_of(n, operation).has(number)
      }
    }

    push_range(edit lists, patterns_of(operand, operation))
    spec done = lanes.with(done, operand)
  }

  lists.end_slot()
}

inline fn push_range(edit lists: SlotLists, range: PatternRange) {
  claim lists.slot_count() == old lists.slot_count() and lists.keeps(old lists)
  claim every n: Int {
    has_item(lists.pending(), n) == (has_item(old lists.pending(), n) or range.has(n))
  }

  for number in range.first..range.end { lists.push(number) }
}
