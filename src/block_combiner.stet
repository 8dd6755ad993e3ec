// Joins the tables of a subset's parts.
part of block_tables

// Works out what a subset makes, from the tables of its parts. The last step of any answer joins
// an operand of a smaller pile of the cards with the table of the other pile. Those pairs are
// queued first, so that each kind of step is one loop, which the processor seldom mispredicts.
pub type Combiner {
  words: [u64],
  operands: read Operands,
  permitted: Permitted,
  is_run_queued: Bool = false,
  terms: Queue = Queue(),
  small_factors: Queue = Queue(),
  large_factors: Queue = Queue(),
  dividends: Dividends = Dividends {},
}

pub spec fn Combiner.sources(self) -> Sources {
  Sources { words: @words, operands: @operands, permitted: @permitted }
}

// Whatever it has queued for a run comes from these splits.
pub spec fn Combiner.is_ready_for(self, splits: Splits) -> Bool {
  fixed = splits.lowest_in_many
  not @is_run_queued
    or are_entries(@terms.of_run(), @operands.terms, fixed.listed(splits.half), 0)
      and are_entries(
        @small_factors.of_run(),
        @operands.small_factors,
        fixed.listed(splits.half),
        0,
      )
      and are_entries(
        @large_factors.of_run(),
        @operands.large_factors,
        fixed.listed(splits.under_half),
        0,
      )
}

pub fn Combiner.new(tables: BlockTables) -> Combiner {
  claim result.sources() == tables.sources()

  Combiner.over(tables.words, tables.operands, tables.permitted)
}

fn Combiner.over(words: [u64], operands: Operands, permitted: Permitted) -> Combiner {
  Combiner { words, operands, permitted }
}

// Has to be called whenever the splits change.
pub inline fn Combiner.start_run(edit self) { @is_run_queued = false }

// Returns those of the wanted numbers that one of the run's subsets makes.
pub inline fn Combiner.totals(edit self, splits: Splits, lowest: Kind, wanted: Block) -> Block {
  proved require @is_ready_for(splits)
  claim @sources() == old @sources() and @is_ready_for(splits)
  claim are_totals(result, wanted, @sources(), splits, lowest)

  outcomes = @outcomes(splits, lowest, wanted)
  proof totals_are_exact(Trial { sources: @sources(), splits, lowest }, outcomes, wanted)
  outcomes.totals
}

// If the sources and the splits are right for a pile, these are the wanted totals that it makes.
pub spec fn are_totals(
  totals: Block,
  wanted: Block,
  sources: Sources,
  splits: Splits,
  lowest: Kind,
) -> Bool {
  every deck: Deck {
    every rules: Rules {
      every pile: Cards {
        if sources.serve(deck, rules, pile.size)
            and splits.are_for(deck, pile, lowest)
            and has_none_above(wanted, rules.limit) {
          every n: Int {
            has_number(totals, n) == (has_number(wanted, n) and can_make(pile, n, rules))
          }
        }
      }
    }
  }
}

// The last three are some of the ways in which the totals are made.
data Outcomes {
  totals: Block,
  of_fewer: Block,
  sums: Block = block.empty,
  products: Block = block.empty,
}

simd fn Combiner.outcomes(edit self, splits: Splits, lowest: Kind, wanted: Block) -> Outcomes {
  proved require @is_ready_for(splits)
  spec trial = Trial { sources: old @sources(), splits, lowest }
  claim @sources() == old @sources() and @is_ready_for(splits)
  claim trial.gave(result, wanted)

  simd512.enable()
  words = @words[block_words * lowest..]
  var of_fewer = block.empty, near = Shifts()
  for at in 0..splits.size {
    invariant every n in 0..=largest_number { has_number(of_fewer, n) == trial.by_fewer(n, at) }
    invariant every n in 0..=largest_number {
      (near.holds(n) or near.holds(-n)) == trial.by_card(n, at)
    }

    (card, slot) = splits.card(at, lowest)
    others = block.load(@words, slot)

    // These tables are the most numerous, and are seldom in the cache.
    for half in 0..2 {
      @words.prefetch(block_words * (slot + 2) + block.half_words * half)
    }

    block.add_all(edit of_fewer, others)
    add_card(edit near, others, near_card(card), @permitted)
  }

  var sums = near.magnitudes(), products = block.empty
  var missing = block.difference(block.difference(wanted, of_fewer), sums)
  if not block.is_empty(missing) {
    @queue(splits, lowest)
    proof queues_give_steps(self, trial, words)
    block.add_all(
      edit sums,
      if block.has_any_within(missing, block.half_words + 1) {
        @sums_and_differences<0>(words)
      } else {
        @sums_and_differences<1>(words)
      },
    )

    missing = block.difference(missing, sums)
    if @permitted.multiply {
      products = if block.has_any_within(missing, block.half_words) {
        @products<0>(words)
      } else {
        @products<1>(words)
      }

      missing = block.difference(missing, products)
    }

    prove every n in 512..=largest_number { not trial.must_divide(n) }

    if @permitted.divide and block.has_any_within(missing, block.half_words) {
      missing = block.difference(missing, @quotients(splits, lowest, missing))
    }
  }

  // With no addition, a difference can't be taken apart as `Operands.terms` says.
  separable = if @permitted.add { sums } else { block.empty }
  Outcomes { totals: block.difference(wanted, missing), of_fewer, sums: separable, products }
}

// A larger card is among the terms.
inline fn near_card(card: Value) -> Int {
  if card < 64 { card } else { 0 }
}

inline fn add_card(edit near: Shifts, others: Block, card: Int, permitted: Permitted) {
  claim every n in -largest_number..=largest_number {
    near.holds(n)
      == ((old near).holds(n)
        or permitted.add and has_number(others, n - card)
        or permitted.subtract and has_number(others, n + card))
  }

  if permitted.add { near.add_near_sums(others, card) }
  if permitted.subtract { near.add_near_differences(others, card) }
}

// If two piles are equal, either can give the terms, and one or the other has a small factor of
// any product.
inline fn Combiner.queue(edit self, splits: Splits, lowest: Kind) {
  proved require @is_ready_for(splits)
  claim @sources() == old @sources() and @is_ready_for(splits) and @has_queued(splits, lowest)

  (fixed, moving) = (splits.lowest_in_many, splits.lowest_in_few)
  if not @is_run_queued {
    @terms.start_run(@operands.terms, fixed.up_to(splits.half))
    @small_factors.start_run(@operands.small_factors, fixed.up_to(splits.half))
    @large_factors.start_run(@operands.large_factors, fixed.up_to(splits.under_half))
    @is_run_queued = true
  }

  @terms.start_subset(@operands.terms, moving.up_to(splits.under_half), lowest)
  @small_factors.start_subset(@operands.small_factors, moving.up_to(splits.half), lowest)
  @large_factors.start_subset(@operands.large_factors, moving.up_to(splits.under_half), lowest)
}

simd fn Combiner.sums_and_differences<first_half>(self, words: [u64]) -> Block {
  claim every n in 0..=largest_number {
    is_shifted = shifts_to(@terms.queued(), words, @permitted.add, @permitted.subtract, n)
      or shifts_to(@terms.queued(), words, @permitted.add, @permitted.subtract, -n)
    if has_number(result, n) {
      is_shifted
    } else {
      not is_shifted or first_half != 0 and n < block.near_zero
    }
  }

  simd512.enable()
  var shifts = Shifts()
  if @permitted.add and @permitted.subtract {
    shift_by_each<first_half>(edit shifts, @terms.all(), words, true, true)
  } else if @permitted.add {
    shift_by_each<first_half>(edit shifts, @terms.all(), words, true, false)
  } else if @permitted.subtract {
    shift_by_each<first_half>(edit shifts, @terms.all(), words, false, true)
  }

  shifts.magnitudes()
}

inline fn shift_by_each<first_half>(
  edit shifts: Shifts,
  terms: [u64],
  words: [u64],
  adds: Bool,
  subtracts: Bool,
) {
  claim every n in -largest_number..=largest_number {
    shifts.took_in(old shifts, n, shifts_to(terms, words, adds, subtracts, n), first_half)
  }

  for at, entry in terms {
    invariant every n in -largest_number..=largest_number {
      shifts.took_in(
        old shifts,
        n,
        any i in 0..at { entry_shifts_to(terms[i], words, adds, subtracts, n) },
        first_half,
      )
    }

    around = block.around(words, slot_of(entry))
    if adds { shifts.add_sums<first_half>(around, item_of(entry)) }
    if subtracts { shifts.add_differences<first_half>(around, item_of(entry)) }
  }
}

// If `first_half` is 1, it leaves out those in the lower half.
simd fn Combiner.products<first_half>(self, words: [u64]) -> Block {
  claim every n in 0..=largest_number {
    has_number(result, n)
      == (n >= 512 * first_half
        and (multiplies_to(@small_factors.queued(), words, n)
          or multiplies_to(@large_factors.queued(), words, n)))
  }

  simd512.enable()
  partners = partners_of(@small_factors.all(), words)
  var products = Products()
  factors = @large_factors.all()
  for at, entry in factors {
    invariant every n in 0..=largest_number {
      products.holds(n)
        == (n >= 512 * first_half and any i in 0..at { entry_multiplies_to(factors[i], words, n) })
    }

    products.add_large<first_half>(item_of(entry), block.load_half(words, slot_of(entry), 0))
  }

  products.add_small<first_half>(partners)
  products.block()
}

inline fn partners_of(factors: [u64], words: [u64]) -> Partners {
  claim every n in 0..=largest_number {
    block.is_small_product(n, result) == multiplies_to(factors, words, n)
  }

  var partners = block.no_partners()
  for at, entry in factors {
    invariant every i in 0..at { item_of(factors[i]) <= largest_small_factor }

    add_partners(edit partners, item_of(entry), block.load_half(words, slot_of(entry), 0))
  }

  partners
}

inline fn add_partners(edit partners: Partners, factor: Number, half: block.Half) {
  claim factor <= largest_small_factor
  claim every other in 0..=largest_small_factor {
    every n in 0..512 {
      has_number(partners[other], n)
        == (has_number((old partners)[other], n) or other == factor and has_number(half, n))
    }
  }

  block.add_half(edit partners[factor], half)
}

// Returns roughly what the first subset of a run took, given the wanted numbers that it didn't
// make.
pub fn Combiner.last_work(self, size: Size, missing: Block) -> Int {
  var spent = size * work.per_block_card
  if not @is_run_queued { return spent }

  factor_count = @small_factors.all().size + @large_factors.all().size
  spent += (@terms.all().size + factor_count) * work.per_queued_operand
  if @permitted.multiply { spent += work.per_block_products }
  if @permitted.divide and least_positive(missing) is some(least) and 2 * least <= largest_number {
    spent += (1 << size) * work.per_divided_split
    if least <= largest_small_factor { spent += factor_count * work.per_block_divisor }
  }

  spent
}
