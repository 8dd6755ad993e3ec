// Joins the tables of a subset's parts.
part of block_tables

// Works out what a subset makes, from the tables of its parts. The last step of any answer joins
// an operand of a smaller pile of the cards with the table of the other pile. Those pairs are
// queued first, so that each kind of step is one loop, which the processor seldom mispredicts.
pub type Combiner {
  words: [u64],
  operands: read Operands,
  permitted: Permitted,
  is_run_queued: Bool = false,
  terms: Queue = Queue(),
  small_factors: Queue = Queue(),
  large_factors: Queue = Queue(),
  dividends: Dividends = Dividends {},
}

pub fn Combiner.new(tables: BlockTables) -> Combiner {
  Combiner.over(tables.words, tables.operands, tables.permitted)
}

fn Combiner.over(words: [u64], operands: Operands, permitted: Permitted) -> Combiner {
  Combiner { words, operands, permitted }
}

// Has to be called whenever the splits change.
pub inline fn Combiner.start_run(edit self) { @is_run_queued = false }

// Returns those of the wanted numbers that one of the run's subsets makes.
pub inline fn Combiner.totals(edit self, splits: Splits, lowest: Kind, wanted: Block) -> Block {
  @outcomes(splits, lowest, wanted).totals
}

// The last three are some of the ways in which the totals are made.
data Outcomes {
  totals: Block,
  of_fewer: Block,
  sums: Block = block.empty,
  products: Block = block.empty,
}

simd fn Combiner.outcomes(edit self, splits: Splits, lowest: Kind, wanted: Block) -> Outcomes {
  simd512.enable()
  words = @words[block_words * lowest..]
  var of_fewer = block.empty, near = Shifts()
  (adds, subtracts) = (@permitted.add, @permitted.subtract)
  splits.each_card(lowest, (card, slot) => {
    others = block.load(@words, slot)

    // These tables are the most numerous, and are seldom in the cache.
    for half in 0..2 {
      @words.prefetch(block_words * (slot + 2) + block.half_words * half)
    }

    block.add_all(edit of_fewer, others)
    n = if card < 64 { card } else { 0 }  // A larger card is among the terms.
    if adds { near.add_near_sums(others, n) }
    if subtracts { near.add_near_differences(others, n) }
  })

  var sums = near.magnitudes(), products = block.empty
  var missing = block.difference(block.difference(wanted, of_fewer), sums)
  if not block.is_empty(missing) {
    @queue(splits, lowest)
    block.add_all(
      edit sums,
      if block.has_any_within(missing, block.half_words + 1) {
        @sums_and_differences<0>(words)
      } else {
        @sums_and_differences<1>(words)
      },
    )
    missing = block.difference(missing, sums)
    if @permitted.multiply {
      products = if block.has_any_within(missing, block.half_words) {
        @products<0>(words)
      } else {
        @products<1>(words)
      }

      missing = block.difference(missing, products)
    }

    if @permitted.divide and block.has_any_within(missing, block.half_words) {
      missing = block.difference(missing, @quotients(splits, lowest, missing))
    }
  }

  // With no addition, a difference can't be taken apart as `Operands.terms` says.
  separable = if @permitted.add { sums } else { block.empty }
  Outcomes { totals: block.difference(wanted, missing), of_fewer, sums: separable, products }
}

// If two piles are equal, either can give the terms, and one or the other has a small factor of
// any product.
inline fn Combiner.queue(edit self, splits: Splits, lowest: Kind) {
  (fixed, moving) = (splits.lowest_in_many, splits.lowest_in_few)
  if not @is_run_queued {
    @terms.start_run(@operands.terms, fixed.up_to(splits.half))
    @small_factors.start_run(@operands.small_factors, fixed.up_to(splits.half))
    @large_factors.start_run(@operands.large_factors, fixed.up_to(splits.under_half))
    @is_run_queued = true
  }

  @terms.start_subset(@operands.terms, moving.up_to(splits.under_half), lowest)
  @small_factors.start_subset(@operands.small_factors, moving.up_to(splits.half), lowest)
  @large_factors.start_subset(@operands.large_factors, moving.up_to(splits.under_half), lowest)
}

simd fn Combiner.sums_and_differences<first_half>(self, words: [u64]) -> Block {
  simd512.enable()
  var shifts = Shifts()
  if @permitted.add and @permitted.subtract {
    @terms.each((term, slot) => {
      around = block.around(words, slot)
      shifts.add_sums<first_half>(around, term)
      shifts.add_differences<first_half>(around, term)
    })
  } else if @permitted.add {
    @terms.each((term, slot) => shifts.add_sums<first_half>(block.around(words, slot), term))
  } else if @permitted.subtract {
    @terms.each((term, slot) => shifts.add_differences<first_half>(block.around(words, slot), term))
  }

  shifts.magnitudes()
}

// If `first_half` is 1, it leaves out those in the lower half.
simd fn Combiner.products<first_half>(self, words: [u64]) -> Block {
  simd512.enable()
  var partners = block.no_partners(), products = Products()
  @small_factors.each((factor, slot) => {
    add_partners(edit partners, factor, block.load_half(words, slot, 0))
  })

  @large_factors.each((factor, slot) => {
    products.add_large<first_half>(factor, block.load_half(words, slot, 0))
  })

  products.add_small<first_half>(partners)
  products.block()
}

inline fn add_partners(edit partners: Partners, factor: Number, half: block.Half) {
  edit partner = partners[factor]
  for k in 0..block.half_words { partner[k] |= half[k] }
}
