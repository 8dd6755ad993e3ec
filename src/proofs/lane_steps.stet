// Why the steps that the lanes try give just what a subset makes.
part of lane_tables

spec fn shifts_to(term: Int, words: [u64], slot: Int, permitted: Permitted, n: Int) -> Bool {
  permitted.add and lane_has(words, slot, n - term)
    or permitted.subtract and lane_has(words, slot, n + term)
}

spec fn shuffles_to(patterns: [u64], words: [u64], lowest: Int, n: Int) -> Bool {
  any entry in patterns { sets_bit(item_of(entry), words, slot_of(entry) + lowest, n) }
}

spec fn divides_to(patterns: [u64], words: [u64], lowest: Int, n: Int) -> Bool {
  any entry in patterns {
    sets_quotient(item_of(entry), words, slot_of(entry) + lowest, n)
  }
}

spec fn Combiner.by_term(self, lowest: Int, n: Int) -> Bool {
  any entry in @terms.queued() {
    shifts_to(item_of(entry), @words, slot_of(entry) + lowest, @parts.permitted, n)
      or shifts_to(item_of(entry), @words, slot_of(entry) + lowest, @parts.permitted, -n)
  }
}

spec fn Parts.has_outcome(self, number: Int, kind: Int, n: Int) -> Bool {
  lane_has(@with_card, row_start(@row_size, number) + kind, n)
}

spec fn Parts.pairs_to(self, numbers: Lane, kind: Int, n: Int) -> Bool {
  any number in 1..=largest_number {
    has_number(numbers, number) and @has_outcome(number, kind, n)
  }
}

// One of the parts of this size has the number in its table.
spec fn part_has(words: [u64], size: Int, run: Run, lowest: Int, n: Int) -> Bool {
  any mask: SmallMask {
    is_pile(mask, run.size - 1, size, size) and lane_has(words, run.fixed_slots[mask], n)
      or is_pile(mask, run.size - 1, size - 1, size - 1)
        and lane_has(words, run.moving_slots[mask] + lowest, n)
  }
}

spec fn Combiner.tries(self, run: Run, lowest: Int, n: Int) -> Bool {
  @by_term(lowest, n)
    or @parts.permitted.multiply and shuffles_to(@product_patterns.queued(), @words, lowest, n)
    or @parts.permitted.divide and divides_to(@quotient_patterns.queued(), @words, lowest, n)
    or @parts.pairs_to(@fresh, lowest, n)
    or part_has(@words, run.size - 1, run, lowest, n)
}

proof fn parts_make(
  words: [u64],
  size: Int,
  run: Run,
  lowest: Kind,
  deck: Deck,
  rules: Rules,
  n: Int,
) {
  require is_placed(run, deck, lowest), 0 < size < run.size, are_tables(words, deck, rules, size)
  claim part_has(words, size, run, lowest, n)
    == makes_within(run.pile(deck, lowest), size, n, rules)

  splits.parts_make(run, deck, lowest, size, n, rules, slot => lane_has(words, slot, n))
}

// One subset of a run, with a combiner that's ready for it.
spec data Trial { combiner: Combiner, run: Run, lowest: Kind, deck: Deck, rules: Rules }

spec fn Trial.pile(self) -> [Value] { @run.pile(@deck, @lowest) }

spec fn Trial.is_valid(self) -> Bool {
  opaque
  @combiner.serves(@deck, @rules, @run.size)
    and @combiner.is_at(@run)
    and @run.is_of(@deck)
    and @run.has_slots(@deck)
    and @run.first <= @lowest < @run.end
}

proof fn lanes_are_exact(
  combiner: Combiner,
  made: Lanes,
  run: Run,
  lowest: Kind,
  deck: Deck,
  rules: Rules,
) {
  require combiner.serves(deck, rules, run.size),
    combiner.is_at(run),
    run.is_of(deck),
    run.has_slots(deck),
    lowest >= run.first
  require every lane in 0..lane_count {
    every n in 0..=largest_number {
      lane_has(made, lane, n)
        == (has_number(combiner.parts.allowed, n) and combiner.tries(run, lowest + lane, n))
    }
  }

  claim are_made(made, run, lowest, run.size, deck, rules)

  prove every lane in 0..min(lane_count, run.end - lowest) {
    every n: Int {
      lane_has(made, lane, n) == makes_within(run.pile(deck, lowest + lane), run.size, n, rules)
    }
  } by {
    trial = Trial { combiner, run, lowest: lowest + lane, deck, rules }
    is_in_range(trial.pile(), deck, n, rules)
    if 0 <= n <= rules.limit {
      trial.is_sound(n)
      trial.is_enough(n)
    }
  }
}

proof fn Trial.has_basics(self) {
  require @is_valid()
  claim fits(@deck, @rules) and @combiner.parts.permitted.is_of(@rules)
  claim every n: Int {
    has_number(@combiner.parts.allowed, n) == (0 <= n <= @rules.limit)
  }

  claim @deck.has(@pile()) and @pile().size == @run.size and is_placed(@run, @deck, @lowest)
  claim are_tables(@combiner.words, @deck, @rules, @run.size - 1)
}

// The entries pair an item of each fixed pile's list with the slot of the other cards.
spec fn Trial.has_queued(self, entries: [u64], lists: SlotLists) -> Bool {
  are_entries(entries, lists, @combiner.splits.listed(@run.size - 2), 0)
}

spec fn Trial.is_split(self, few: [Value], many: [Value]) -> Bool {
  is_split(@pile(), few, many) and many.size > 1
}

proof fn Trial.entry_has_split(self, entries: [u64], lists: SlotLists, entry: u64) {
  require @is_valid(), @has_queued(entries, lists), entries.has(entry)
  claim any few: Cards {
    any many: Cards {
      @is_split(few, many)
        and has_item(lists.list(@deck.slot_of(few)), item_of(entry))
        and @deck.slot_of(many) == slot_of(entry) + @lowest
    }
  }

  unfold @is_valid()
  splits.run_gives_splits(
    @combiner.splits.listed(@run.size - 2),
    @run,
    @deck,
    @lowest,
    @run.size - 2,
    false,
  )
  prove has_entry(entries, item_of(entry), slot_of(entry))
}

proof fn Trial.split_has_entry(
  self,
  entries: [u64],
  lists: SlotLists,
  few: Cards,
  many: Cards,
  item: Int,
) {
  require @is_valid(), @has_queued(entries, lists), @is_split(few, many), many.has(@pile()[0])
  require has_item(lists.list(@deck.slot_of(few)), item)
  claim any entry in entries {
    item_of(entry) == item and slot_of(entry) + @lowest == @deck.slot_of(many)
  }

  listed = @combiner.splits.listed(@run.size - 2)
  splits.run_gives_splits(listed, @run, @deck, @lowest, @run.size - 2, false)
  prove has_entry(entries, item, @deck.slot_of(many) - @lowest)
}

proof fn Trial.serves_split(self, few: Cards, many: Cards) {
  require @is_valid(), @is_split(few, many)
  claim @combiner.parts.operands.at(@deck.slot_of(few)).are_of(few, @rules)
  claim every n: Int {
    lane_has(@combiner.words, @deck.slot_of(many), n) == can_make(many, n, @rules)
  }

  claim every n: Int {
    if can_make(few, n, @rules) or can_make(many, n, @rules) { 0 <= n <= @rules.limit }
  } by {
    is_in_range(few, @deck, n, @rules)
  }

  @has_basics()
  prove @deck.has(few) and @deck.has(many)
}

// No step that's tried gives a total that the subset can't make.
proof fn Trial.is_sound(self, n: Number) {
  require @is_valid(), n <= @rules.limit
  claim if @combiner.tries(@run, @lowest, n) { can_make(@pile(), n, @rules) }

  @has_basics()
  (words, permitted) = (@combiner.words, @combiner.parts.permitted)
  parts_make(words, @run.size - 1, @run, @lowest, @deck, @rules, n)
  if @combiner.by_term(@lowest, n) { @term_is_sound(n) }
  if permitted.multiply and shuffles_to(@combiner.product_patterns.queued(), words, @lowest, n) {
    @product_is_sound(n)
  }

  if permitted.divide and divides_to(@combiner.quotient_patterns.queued(), words, @lowest, n) {
    @quotient_is_sound(n)
  }

  if @combiner.parts.pairs_to(@combiner.fresh, @lowest, n) { @card_is_sound(n) }
}

proof fn Trial.step_makes(self, few: Cards, operand: Int, many: Cards, partner: Int, n: Int) {
  require @is_valid(), is_split(@pile(), few, many)
  claim if can_make(few, operand, @rules)
      and can_make(many, partner, @rules)
      and is_step_of(n, operand, partner, @rules) {
    can_make(@pile(), n, @rules)
  }

  if can_make(few, operand, @rules)
      and can_make(many, partner, @rules)
      and is_step_of(n, operand, partner, @rules) {
    shortcuts.way_makes(@pile(), Way { few, operand, many, partner }, n, @rules)
  }
}

proof fn Trial.term_is_sound(self, n: Number) {
  require @is_valid(), n <= @rules.limit, @combiner.by_term(@lowest, n)
  claim can_make(@pile(), n, @rules)

  @has_basics()
  (words, permitted, lists) =
    (@combiner.words, @combiner.parts.permitted, @combiner.parts.operands.terms)
  prove every entry in @combiner.terms.queued() {
    if shifts_to(item_of(entry), words, slot_of(entry) + @lowest, permitted, n)
        or shifts_to(item_of(entry), words, slot_of(entry) + @lowest, permitted, -n) {
      can_make(@pile(), n, @rules)
    }
  } by {
    term = item_of(entry)
    @entry_has_split(@combiner.terms.queued(), lists, entry)
    prove every few: Cards {
      every many: Cards {
        if @is_split(few, many)
            and has_item(lists.list(@deck.slot_of(few)), term)
            and @deck.slot_of(many) == slot_of(entry) + @lowest {
          can_make(@pile(), n, @rules)
        }
      }
    } by {
      @serves_split(few, many)
      @step_makes(few, term, many, n - term, n)
      @step_makes(few, term, many, term + n, n)
      @step_makes(few, term, many, term - n, n)
    }
  }
}

proof fn Trial.product_is_sound(self, n: Number) {
  require @is_valid(), n <= @rules.limit, @rules.operations.has(:multiply)
  require shuffles_to(@combiner.product_patterns.queued(), @combiner.words, @lowest, n)
  claim can_make(@pile(), n, @rules)

  @has_basics()
  (entries, lists) =
    (@combiner.product_patterns.queued(), @combiner.parts.operands.product_patterns)
  prove every entry in entries {
    if sets_bit(item_of(entry), @combiner.words, slot_of(entry) + @lowest, n) {
      can_make(@pile(), n, @rules)
    }
  } by {
    @entry_has_split(entries, lists, entry)
    prove every few: Cards {
      every many: Cards {
        if @is_split(few, many)
            and has_item(lists.list(@deck.slot_of(few)), item_of(entry))
            and @deck.slot_of(many) == slot_of(entry) + @lowest {
          can_make(@pile(), n, @rules)
        }
      }
    } by {
      @pattern_is_sound(few, many, :multiply, item_of(entry), n)
    }
  }
}

proof fn Trial.quotient_is_sound(self, n: Number) {
  require @is_valid(), n <= @rules.limit, @rules.operations.has(:divide)
  require divides_to(@combiner.quotient_patterns.queued(), @combiner.words, @lowest, n)
  claim can_make(@pile(), n, @rules)

  @has_basics()
  (entries, lists) =
    (@combiner.quotient_patterns.queued(), @combiner.parts.operands.quotient_patterns)
  prove every entry in entries {
    if sets_quotient(item_of(entry), @combiner.words, slot_of(entry) + @lowest, n) {
      can_make(@pile(), n, @rules)
    }
  } by {
    @entry_has_split(entries, lists, entry)
    prove every few: Cards {
      every many: Cards {
        if @is_split(few, many)
            and has_item(lists.list(@deck.slot_of(few)), item_of(entry))
            and @deck.slot_of(many) == slot_of(entry) + @lowest {
          can_make(@pile(), n, @rules)
        }
      }
    } by {
      @pattern_is_sound(few, many, :divide, item_of(entry), n)
    }
  }
}

proof fn Trial.pattern_is_sound(
  self,
  few: Cards,
  many: Cards,
  operation: Operation,
  number: Int,
  n: Number,
) {
  spec lists = @combiner.parts.operands.at(@deck.slot_of(few))
  spec slot = @deck.slot_of(many)

  require @is_valid(), n <= @rules.limit, @is_split(few, many)
  require operation == :multiply
      and has_item(lists.product_patterns, number)
      and sets_bit(number, @combiner.words, slot, n)
    or operation == :divide
      and has_item(lists.quotient_patterns, number)
      and sets_quotient(number, @combiner.words, slot, n)

  claim can_make(@pile(), n, @rules)

  @serves_split(few, many)

  prove every operand in 1..=largest_number {
    if is_fresh(few, operand, @rules) and patterns_of(operand, operation).has(number) {
      can_make(@pile(), n, @rules)
    }
  } by {
    if operation == :multiply {
      lanes.patterns_multiply(operand, @combiner.words, slot, n)
    } else {
      lanes.pattern_only_divides(number, operand, @combiner.words, slot, n)
    }

    prove every partner: Number {
      if can_make(many, partner, @rules) and is_step_of(n, operand, partner, @rules) {
        can_make(@pile(), n, @rules)
      }
    } by {
      @step_makes(few, operand, many, partner, n)
    }
  }
}

// What the combiner has for the steps with the lowest card alone.
proof fn Trial.has_card_steps(self, number: Number, n: Number) {
  require @is_valid(), number > 0, n <= @rules.limit

  spec fixed = @pile().without(0)
  spec card = @pile()[0]
  claim has_number(@combiner.fresh, number) == is_fresh(fixed, number, @rules)
  claim if is_fresh(fixed, number, @rules) and @combiner.parts.has_outcome(number, @lowest, n) {
    is_step_of(n, card, number, @rules)
  }

  claim if card > 0 and is_step_of(n, card, number, @rules) {
    @combiner.parts.has_outcome(number, @lowest, n)
  }

  @has_basics()
  unfold @is_valid()
  unfold @combiner.serves(@deck, @rules, @run.size)
  fixed_are_fresh(@combiner.words, @run, @deck, @rules, number)
  is_in_range(fixed, @deck, number, @rules)
  @deck.kind_of_number(@lowest)
  if number <= @rules.limit {
    prove @combiner.parts.has_outcome(number, @lowest, n)
      == is_outcome_of(n, max(number, card), min(number, card), @rules.permitted())
  }
}

proof fn fixed_are_fresh(words: [u64], run: Run, deck: Deck, rules: Rules, n: Int) {
  spec fixed = run.fixed(deck)

  require run.has_slots(deck), deck.has(fixed), are_tables(words, deck, rules, run.size - 1)

  claim only_all_make(words, run, run.size - 1, n) == is_fresh(fixed, n, rules)

  pile: Cards = fixed
  picks.whole_row(fixed)
  prove run.has_slots_for(deck, run.all_fixed())
    and is_table(words, deck.slot_of(pile), pile, rules)
  shortcuts.spares_a_card(pile, n, rules)
  prove every card in 0..run.size - 1 {
    lane_has(words, run.fixed_slots[run.all_fixed() ^ (1 << card)], n)
      == can_make(pile.without(card), n, rules)
  } by {
    picks.all_but_one(fixed, card)
    prove run.has_slots_for(deck, run.all_fixed() ^ (1 << card))
    if pile.size > 1 { others_have_table(words, deck, rules, pile, card) }
  }
}

proof fn Trial.card_is_sound(self, n: Number) {
  require @is_valid(), n <= @rules.limit, @combiner.parts.pairs_to(@combiner.fresh, @lowest, n)
  claim can_make(@pile(), n, @rules)

  shortcuts.one_card([@pile()[0]], @pile()[0], @rules)
  prove every number in 1..=largest_number {
    if has_number(@combiner.fresh, number) and @combiner.parts.has_outcome(number, @lowest, n) {
      can_make(@pile(), n, @rules)
    }
  } by {
    @has_card_steps(number, n)
    @step_makes([@pile()[0]], @pile()[0], @pile().without(0), number, n)
  }
}

// Every total that the subset can make comes from some step that's tried.
proof fn Trial.is_enough(self, n: Number) {
  require @is_valid()
  claim if can_make(@pile(), n, @rules) { @combiner.tries(@run, @lowest, n) }

  @has_basics()
  pile: Cards = @pile()
  parts_make(@combiner.words, @run.size - 1, @run, @lowest, @deck, @rules, n)
  if is_fresh(pile, n, @rules) {
    shortcuts.fresh_has_a_way(pile, n, @rules)
    prove every found: Way {
      if found.is_in(pile, @rules) and is_step_of(n, found.operand, found.partner, @rules) {
        @combiner.tries(@run, @lowest, n)
      }
    } by {
      way = if found.many.has(pile[0]) { found } else { found.flipped() }
      prove way.is_in(pile, @rules) and way.many.has(pile[0])
      if way.many.size == 1 {
        @card_is_tried(way, n)
      } else if is_sum_of(n, way.operand, way.partner, @rules) {
        @sum_is_tried(way, n)
      } else {
        @scaling_is_tried(way, n)
      }
    }
  }
}

// It's a last step of a total that takes all the cards, and has the lowest card in `many`.
spec fn Trial.is_way(self, way: Way, n: Int) -> Bool {
  is_fresh(@pile(), n, @rules)
    and way.is_in(@pile(), @rules)
    and way.many.has(@pile()[0])
    and is_step_of(n, way.operand, way.partner, @rules)
}

proof fn Trial.card_is_tried(self, way: Way, n: Number) {
  require @is_valid(), @is_way(way, n), way.many.size == 1
  claim @combiner.parts.pairs_to(@combiner.fresh, @lowest, n)

  @has_basics()
  pile: Cards = @pile()
  shortcuts.way_makes(pile, way, n, @rules)
  shortcuts.one_card(way.many, way.partner, @rules)
  cards.card_splits_off(pile, 0)
  prove way.many == [pile[0]]
  cards.same_counts_are_equal(way.few, pile.without(0))
  @has_card_steps(way.operand, n)
}

proof fn Trial.sum_is_tried(self, first: Way, n: Number) {
  require @is_valid(),
    @is_way(first, n),
    first.many.size > 1,
    is_sum_of(n, first.operand, first.partner, @rules)
  claim @combiner.by_term(@lowest, n)

  @has_basics()
  shortcuts.some_term_will_do(@pile(), first, n, @rules)
  prove every way: Way {
    if way.refines(first)
        and way.is_in(@pile(), @rules)
        and is_term(way.few, way.operand, @rules)
        and is_sum_of(n, way.operand, way.partner, @rules) {
      @combiner.by_term(@lowest, n)
    }
  } by {
    @serves_split(way.few, way.many)
    @split_has_entry(
      @combiner.terms.queued(),
      @combiner.parts.operands.terms,
      way.few,
      way.many,
      way.operand,
    )
  }
}

proof fn Trial.scaling_is_tried(self, way: Way, n: Number) {
  require @is_valid(),
    @is_way(way, n),
    way.many.size > 1,
    not is_sum_of(n, way.operand, way.partner, @rules)
  claim @combiner.tries(@run, @lowest, n)

  @has_basics()
  @serves_split(way.few, way.many)
  shortcuts.way_makes(@pile(), way, n, @rules)
  (words, slot, operands) = (@combiner.words, @deck.slot_of(way.many), @combiner.parts.operands)
  prove way.operand >= 2 and way.partner >= 2 and lane_has(words, slot, way.partner)
  if gives(way.operand, :multiply, way.partner, n, @rules) {
    lanes.patterns_multiply(way.operand, words, slot, n)

    prove every number: Int {
      if patterns_of(way.operand, :multiply).has(number) and sets_bit(number, words, slot, n) {
        shuffles_to(@combiner.product_patterns.queued(), words, @lowest, n)
      }
    } by {
      @split_has_entry(
        @combiner.product_patterns.queued(),
        operands.product_patterns,
        way.few,
        way.many,
        number,
      )
    }
  } else {
    lanes.some_pattern_divides(way.partner, way.operand, words, slot, n)
    prove every number: Int {
      if patterns_of(way.operand, :divide).has(number) and sets_quotient(number, words, slot, n) {
        divides_to(@combiner.quotient_patterns.queued(), words, @lowest, n)
      }
    } by {
      @split_has_entry(
        @combiner.quotient_patterns.queued(),
        operands.quotient_patterns,
        way.few,
        way.many,
        number,
      )
    }
  }
}
