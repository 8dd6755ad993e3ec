// The steps that a combiner tries, in terms of slots alone, and why they give just what a subset
// makes, if the tables and the operands of its parts are right.
part of block_tables

// All that a combiner reads.
pub spec data Sources { words: [u64], operands: Operands, permitted: Permitted }

// One subset of a run.
spec data Trial { sources: Sources, splits: Splits, lowest: Kind }

// The set had the number before or gained it if it must, and it didn't gain it unless it may.
spec fn gained(before: Block, after: Block, n: Int, may: Bool, must: Bool) -> Bool {
  if has_number(after, n) {
    has_number(before, n) or may
  } else {
    not has_number(before, n) and not must
  }
}

spec fn Trial.has(self, slot: Int, n: Int) -> Bool { slot_has(@sources.words, slot, n) }

// Among the first `count` cards, there's one that the others can do without.
spec fn Trial.by_fewer(self, n: Int, count: Int) -> Bool {
  any at in 0..count { @has(@splits.slot_without(at, @lowest), n) }
}

spec fn Trial.by_card(self, n: Int, count: Int) -> Bool {
  any at in 0..count {
    card = @splits.card_at(at, @lowest)
    @shifts_to(n, if card < 64 { card } else { 0 }, @splits.slot_without(at, @lowest))
  }
}

spec fn Trial.shifts_to(self, n: Int, term: Int, slot: Int) -> Bool {
  @sources.permitted.add and (@has(slot, n - term) or @has(slot, -n - term))
    or @sources.permitted.subtract and (@has(slot, term + n) or @has(slot, term - n))
}

// The item is in the list of a `few` pile, and the slot is that of its `many` pile. The two counts
// limit `few` when the lowest card is in `many`, and when it isn't.
spec fn Trial.pairs(
  self,
  lists: SlotLists,
  in_many: Int,
  in_few: Int,
  item: Int,
  slot: Int,
) -> Bool {
  is_listed(lists, @splits.lowest_in_many.listed(in_many), 0, item, slot - @lowest)
    or is_listed(lists, @splits.lowest_in_few.listed(in_few), @lowest, item, slot - @lowest)
}

spec fn Trial.has_term(self, term: Int, slot: Int) -> Bool {
  opaque
  @pairs(@sources.operands.terms, @splits.half, @splits.under_half, term, slot)
}

spec fn Trial.has_small(self, factor: Int, slot: Int) -> Bool {
  opaque
  @pairs(@sources.operands.small_factors, @splits.half, @splits.half, factor, slot)
}

spec fn Trial.has_large(self, factor: Int, slot: Int) -> Bool {
  opaque
  @pairs(@sources.operands.large_factors, @splits.under_half, @splits.under_half, factor, slot)
}

spec fn Trial.by_term(self, n: Int) -> Bool {
  any term: Int {
    any slot: Int { @has_term(term, slot) and @shifts_to(n, term, slot) }
  }
}

spec fn Trial.by_factor(self, n: Int) -> Bool {
  any factor: Int {
    any slot: Int {
      (@has_small(factor, slot) or @has_large(factor, slot))
        and is_multiple(n, factor, @sources.words, slot)
    }
  }
}

spec fn is_multiple(n: Int, factor: Int, words: [u64], slot: Int) -> Bool {
  factor >= 2 and any other in 0..512 { slot_has(words, slot, other) and factor * other == n }
}

spec fn Trial.by_small_divisor(self, n: Int) -> Bool {
  any divisor in 2..=largest_small_factor {
    is_dividend(
      @sources.words,
      @sources.operands.small_factor_bits,
      @splits,
      @lowest,
      divisor,
      n * divisor,
    )
  }
}

spec fn Trial.by_large_divisor(self, n: Int) -> Bool {
  any divisor: Int {
    any slot: Int {
      divisor > 0 and @has_large(divisor, slot) and @has(slot, n * divisor)
    }
  }
}

spec fn Trial.by_dividend(self, n: Int, most: Int, needs_order: Bool) -> Bool {
  (words, lists) = (@sources.words, @sources.operands.all)
  (any split in @splits.lowest_in_many.listed(most) {
    is_few_over_many(split, words, lists, 0, @lowest, n, needs_order)
  })
    or any split in @splits.lowest_in_few.listed(most) {
      is_few_over_many(split, words, lists, @lowest, 0, n, needs_order)
    }
}

spec fn Trial.may_divide(self, n: Int) -> Bool {
  @by_small_divisor(n)
    or @by_large_divisor(n)
    or @by_dividend(n, @splits.half, false)
    or @by_dividend(n, @splits.under_half, false)
}

spec fn Trial.must_divide(self, n: Int) -> Bool {
  n > 0
    and (@by_small_divisor(n)
      or n <= largest_small_factor and @by_large_divisor(n)
      or @by_dividend(n, @splits.half, true)
        and (n <= largest_small_factor or @by_dividend(n, @splits.under_half, true)))
}

spec fn Trial.by_any_but_division(self, n: Int) -> Bool {
  @by_fewer(n, @splits.size)
    or @by_card(n, @splits.size)
    or @by_term(n)
    or @sources.permitted.multiply and @by_factor(n)
}

spec fn Trial.gave(self, outcomes: Outcomes, wanted: Block) -> Bool {
  permitted = @sources.permitted
  every n in 0..=largest_number {
    (if has_number(outcomes.totals, n) {
      has_number(wanted, n) and (@by_any_but_division(n) or permitted.divide and @may_divide(n))
    } else {
      not has_number(wanted, n)
        or not (@by_any_but_division(n) or permitted.divide and @must_divide(n))
    })
      and has_number(outcomes.of_fewer, n) == @by_fewer(n, @splits.size)
      and (not has_number(outcomes.sums, n)
        or permitted.add and (@by_card(n, @splits.size) or @by_term(n)))
      and (not has_number(outcomes.products, n) or permitted.multiply and @by_factor(n))
  }
}

// What a queue's entries give. Their slots are less the lowest card's kind.
spec fn entry_shifts_to(entry: u64, words: [u64], adds: Bool, subtracts: Bool, n: Int) -> Bool {
  adds and slot_has(words, slot_of(entry), n - item_of(entry))
    or subtracts and slot_has(words, slot_of(entry), n + item_of(entry))
}

spec fn shifts_to(terms: [u64], words: [u64], adds: Bool, subtracts: Bool, n: Int) -> Bool {
  any entry in terms { entry_shifts_to(entry, words, adds, subtracts, n) }
}

spec fn entry_multiplies_to(entry: u64, words: [u64], n: Int) -> Bool {
  is_multiple(n, item_of(entry), words, slot_of(entry))
}

spec fn multiplies_to(factors: [u64], words: [u64], n: Int) -> Bool {
  any entry in factors { entry_multiplies_to(entry, words, n) }
}

spec fn entry_divides_to(entry: u64, words: [u64], lowest: Int, n: Int) -> Bool {
  item_of(entry) > 0 and slot_has(words, slot_of(entry) + lowest, n * item_of(entry))
}

spec fn divides_to(divisors: [u64], words: [u64], lowest: Int, n: Int) -> Bool {
  any entry in divisors { entry_divides_to(entry, words, lowest, n) }
}

spec fn is_queued(
  queue: Queue,
  lists: SlotLists,
  fixed: [Split],
  moving: [Split],
  lowest: Int,
) -> Bool {
  are_entries(queue.of_run(), lists, fixed, 0)
    and are_entries(queue.of_subset(), lists, moving, lowest)
}

spec fn Combiner.has_queued(self, splits: Splits, lowest: Int) -> Bool {
  (fixed, moving) = (splits.lowest_in_many, splits.lowest_in_few)
  is_queued(
    @terms,
    @operands.terms,
    fixed.listed(splits.half),
    moving.listed(splits.under_half),
    lowest,
  )
    and is_queued(
      @small_factors,
      @operands.small_factors,
      fixed.listed(splits.half),
      moving.listed(splits.half),
      lowest,
    )
    and is_queued(
      @large_factors,
      @operands.large_factors,
      fixed.listed(splits.under_half),
      moving.listed(splits.under_half),
      lowest,
    )
}

// The entries are just the pairs that pass a test.
spec fn are_pairs(entries: [u64], lowest: Int, is_pair: fn(Int, Int) -> Bool) -> Bool {
  (every entry in entries { is_pair(item_of(entry), slot_of(entry) + lowest) })
    and every item: Int {
      every slot: Int {
        if is_pair(item, slot) { has_entry(entries, item, slot - lowest) }
      }
    }
}

proof fn queue_has_pairs(queue: Queue, trial: Trial, lists: SlotLists, in_many: Int, in_few: Int) {
  require is_queued(
    queue,
    lists,
    trial.splits.lowest_in_many.listed(in_many),
    trial.splits.lowest_in_few.listed(in_few),
    trial.lowest,
  )
  claim are_pairs(
    queue.queued(),
    trial.lowest,
    (item, slot) => trial.pairs(lists, in_many, in_few, item, slot),
  )
}

proof fn queues_have_pairs(combiner: Combiner, trial: Trial) {
  require combiner.sources() == trial.sources, combiner.has_queued(trial.splits, trial.lowest)
  claim are_pairs(combiner.terms.queued(), trial.lowest, (item, slot) => trial.has_term(item, slot))
  claim are_pairs(
    combiner.small_factors.queued(),
    trial.lowest,
    (item, slot) => trial.has_small(item, slot),
  )
  claim are_pairs(
    combiner.large_factors.queued(),
    trial.lowest,
    (item, slot) => trial.has_large(item, slot),
  )

  (operands, splits) = (trial.sources.operands, trial.splits)
  queue_has_pairs(combiner.terms, trial, operands.terms, splits.half, splits.under_half)
}

proof fn queues_give_steps(combiner: Combiner, trial: Trial, words: [u64]) {
  require combiner.sources() == trial.sources, combiner.has_queued(trial.splits, trial.lowest)
  require block_words * trial.lowest <= trial.sources.words.size,
    words == trial.sources.words[block_words * trial.lowest..]

  spec (adds, subtracts) = (combiner.permitted.add, combiner.permitted.subtract)
  claim every n in 0..=largest_number {
    trial.by_term(n)
      == (shifts_to(combiner.terms.queued(), words, adds, subtracts, n)
        or shifts_to(combiner.terms.queued(), words, adds, subtracts, -n))
  }

  claim every n in 0..=largest_number {
    trial.by_factor(n)
      == (multiplies_to(combiner.small_factors.queued(), words, n)
        or multiplies_to(combiner.large_factors.queued(), words, n))
  }

  queues_have_pairs(combiner, trial)
  prove every slot: Size {
    every n: Int {
      slot_has(words, slot, n) == trial.has(slot + trial.lowest, n)
    }
  }
}

proof fn queue_gives_quotients(combiner: Combiner, trial: Trial, n: Int) {
  require combiner.sources() == trial.sources, combiner.has_queued(trial.splits, trial.lowest)
  claim trial.by_large_divisor(n)
    == divides_to(combiner.large_factors.queued(), combiner.words, trial.lowest, n)

  queues_have_pairs(combiner, trial)
}

spec fn has_divisor(
  split: Split,
  factor_bits: [u32],
  to_few: Int,
  to_many: Int,
  divisor: Int,
  slot: Int,
) -> Bool {
  has_bit32(factor_bits.get(Int(split.few) + to_few) else 0, divisor)
    and Int(split.many) + to_many == slot
}

spec fn is_dividend(
  words: [u64],
  factor_bits: [u32],
  splits: Splits,
  lowest: Int,
  divisor: Int,
  n: Int,
) -> Bool {
  any slot: Int {
    slot_has(words, slot, n)
      and ((any split in splits.lowest_in_many.listed(splits.half) {
        has_divisor(split, factor_bits, 0, lowest, divisor, slot)
      })
        or any split in splits.lowest_in_few.listed(splits.half) {
          has_divisor(split, factor_bits, lowest, 0, divisor, slot)
        })
  }
}

spec fn is_pending(pending: Pending, first: Int, end: Int, divisor: Int, slot: Int) -> Bool {
  any i in max(first, 0)..min(end, pending.size) {
    has_bit32(pending[i].0, divisor) and pending[i].1 == slot
  }
}

spec fn is_waiting(
  pending: Pending,
  first: Int,
  end: Int,
  words: [u64],
  divisor: Int,
  n: Int,
) -> Bool {
  any i in max(first, 0)..min(end, pending.size) {
    has_bit32(pending[i].0, divisor) and slot_has(words, pending[i].1, n)
  }
}

proof fn small_divisors_are_gathered(
  trial: Trial,
  partners: [Partners; 2],
  least: Number,
  n: Number,
) {
  require least > 0
  require every divisor in 2..=min(largest_number / least, largest_small_factor) {
    every m in 0..=largest_number {
      is_partner(m, divisor, partners) == is_dividend(
        trial.sources.words, trial.sources.operands.small_factor_bits, trial.splits, trial.lowest,
        divisor, m,
      )
    }
  }

  claim if block.is_quotient_down_to(least, n, partners) { trial.by_small_divisor(n) }
  claim if n >= least and trial.by_small_divisor(n) { block.is_small_quotient(n, partners) }

  prove every divisor in 2..=largest_small_factor {
    (divisor * least <= largest_number) == (divisor <= largest_number / least)
  }
}

spec fn is_quotient(n: Int, dividend: Int, words: [u64], slot: Int) -> Bool {
  claim if result and n >= 0 { 2 * n <= dividend }

  any divisor in 2..=largest_number { slot_has(words, slot, divisor) and n * divisor == dividend }
}

spec fn is_few_over_many(
  split: Split,
  words: [u64],
  lists: SlotLists,
  to_few: Int,
  to_many: Int,
  n: Int,
  needs_order: Bool,
) -> Bool {
  dividends = lists.list(Int(split.few) + to_few)
  (not needs_order or is_ordered(dividends))
    and any dividend in dividends { is_quotient(n, dividend, words, Int(split.many) + to_many) }
}

fn are_divisions(all: [Division], dividend: Number) -> Bool {
  all.all(
    division => division.divisor >= 2 and Int(division.divisor) * division.quotient == dividend
  )
    and (every j in 0..all.size {
      every i in 0..j { all[i].quotient >= all[j].quotient }
    })
    and every divisor in 2..dividend + 1 {
      dividend % divisor != 0 or all.any(division => division.divisor == divisor)
    }
}

fn are_all_divisions(divisions: Divisions) -> Bool {
  starts = divisions.starts[..]
  starts.size == largest_number + 2 and every n in 0..largest_number + 1 {
    starts[n] <= starts[n + 1] <= divisions.all.size
      and are_divisions(divisions.all[Int(starts[n])..Int(starts[n + 1])], n)
  }
}

proof fn divisions_are_all(all: [Division], dividend: Number) {
  require are_divisions(all, dividend)
  claim every n in 1..=largest_number {
    every divisor in 2..=largest_number {
      if n * divisor == dividend {
        any division in all { division.divisor == divisor and division.quotient == n }
      }
    }
  }
}
