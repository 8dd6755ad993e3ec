// The tables of every part of every hand from a deck, for a limit that fits in a block. Unlike
// those of src/tables, each has the totals of any of its subset's cards, and not only of all.
import hint
import parallel
import cpu/simd512
import ./block { Block, Number, Partners, Products, Shifts, block_words }
import ./deck { Deck, Kind, Mask, Run }
import ./operands { Division, Operands, divisions }
import ./queue { Queue }
import ./range { Range }
import ./rules { Permitted, Rules }
import ./splits { Splits }

pub type BlockTables {
  pub readonly words: List<u64>,
  pub readonly operands: Operands,
  pub readonly permitted: Permitted,
}

pub fn BlockTables.new(deck: Deck, rules: Rules) -> BlockTables {
  require rules.limit <= block.largest_number

  permitted = rules.permitted()
  var words = List.filled(block_words * deck.first_slot(deck.hand_size), u64(0))
  var operands = Operands {}
  operands.skip_to(deck.first_slot(1))
  for kind, number in deck.numbers {
    card = block.of_range(Range { low: number, high: number })
    block.store(edit words, deck.first_slot(1) + kind, card)
    operands.push(card, block.empty, block.empty)
  }

  operands.skip_to(deck.first_slot(2))
  for size in 2..deck.hand_size {
    start = block_words * deck.first_slot(size)
    end = start + block_words * deck.subset_count(size)
    built =
      build(deck, size, rules.limit, permitted, operands, words[..start], edit words[start..end])
    if 2 * size > deck.hand_size { continue }

    for later in built { operands.append(later) }
    operands.skip_to(deck.first_slot(size + 1))
  }

  BlockTables { words, operands, permitted }
}

// Fills in the tables of one size, and returns their operands if they can be a smaller pile.
fn build(
  deck: Deck,
  size: Size,
  limit: Number,
  permitted: Permitted,
  operands: Operands,
  smaller: [u64],
  edit words: [u64],
) -> List<Operands> {
  bounds = deck.shares(size, 64)
  allowed = block.of_range(Range { low: 0, high: limit })
  parallel.map_parts(edit words, bounds.map(rank => block_words * rank), (part, edit out) => {
    var combiner = Combiner.over(smaller, operands, permitted), splits = Splits()
    var found = Operands {}, at = 0
    deck.each_run(size, bounds[part], bounds[part + 1], run => {
      splits.find(run)
      combiner.start_run()
      for lowest in run.first..run.end {
        outcomes = combiner.outcomes(splits, lowest, allowed)
        block.store(edit out, at, outcomes.totals)
        if 2 * size <= deck.hand_size {
          fresh = block.difference(outcomes.totals, outcomes.of_fewer)
          found.push(fresh, outcomes.sums, outcomes.products)
        }

        at += 1
      }
    })

    found
  })
}

// Works out what a subset makes, from the tables of its parts. The last step of any answer joins
// an operand of a smaller pile of the cards with the table of the other pile. Those pairs are
// queued first, so that each kind of step is one loop, which the processor seldom mispredicts.
pub type Combiner {
  words: [u64],
  operands: read Operands,
  permitted: Permitted,
  is_run_queued: Bool = false,
  terms: Queue = Queue(),
  small_factors: Queue = Queue(),
  large_factors: Queue = Queue(),
}

pub fn Combiner.new(tables: BlockTables) -> Combiner {
  Combiner.over(tables.words, tables.operands, tables.permitted)
}

fn Combiner.over(words: [u64], operands: Operands, permitted: Permitted) -> Combiner {
  Combiner { words, operands, permitted }
}

// Has to be called whenever the splits change.
pub inline fn Combiner.start_run(edit self) { @is_run_queued = false }

// Returns those of the wanted numbers that one of the run's subsets makes.
pub inline fn Combiner.totals(edit self, splits: Splits, lowest: Kind, wanted: Block) -> Block {
  @outcomes(splits, lowest, wanted).totals
}

// The last three are some of the ways in which the totals are made.
data Outcomes {
  totals: Block,
  of_fewer: Block,
  sums: Block = block.empty,
  products: Block = block.empty,
}

simd fn Combiner.outcomes(edit self, splits: Splits, lowest: Kind, wanted: Block) -> Outcomes {
  simd512.enable()
  words = @words[block_words * lowest..]
  var of_fewer = block.load(@words, splits.lowest_in_few.up_to(splits.half)[0].many)
  for split in splits.lowest_in_many.up_to(1) {
    block.add_all(edit of_fewer, block.load(words, split.many))
  }

  var missing = block.difference(wanted, of_fewer)
  if block.is_empty(missing) { return Outcomes { totals: wanted, of_fewer } }

  @queue(splits, lowest)
  sums = sums_and_differences(words, @terms, @permitted)
  missing = block.difference(missing, sums)

  var products = block.empty
  if (@permitted.multiply or @permitted.divide) and not block.is_empty(missing) {
    var partners: Partners = [block.empty; block.largest_small_factor + 1]
    needs_quotients = @permitted.divide
      and least_positive(missing) is some(least)
      and 2 * least <= block.largest_number
    if needs_quotients {
      gather<16>(words, @small_factors, edit partners)
    } else {
      gather<8>(words, @small_factors, edit partners)
    }

    if @permitted.multiply { products = multiply(words, @large_factors, partners) }
    missing = block.difference(missing, products)
    if needs_quotients { @remove_quotients(splits, lowest, partners, edit missing) }
  }

  // With no addition, a difference can't be taken apart as `Operands.terms` says.
  separable = if @permitted.add { sums } else { block.empty }
  Outcomes { totals: block.difference(wanted, missing), of_fewer, sums: separable, products }
}

// If two piles are equal, either can give the terms, and one or the other has a small factor of
// any product.
inline fn Combiner.queue(edit self, splits: Splits, lowest: Kind) {
  if not @is_run_queued {
    @terms.start_run(@operands.terms, splits.lowest_in_many.up_to(splits.half))
    @small_factors.start_run(@operands.small_factors, splits.lowest_in_many.up_to(splits.half))
    @large_factors.start_run(
      @operands.large_factors,
      splits.lowest_in_many.up_to(splits.under_half),
    )
    @is_run_queued = true
  }

  @terms.start_subset(@operands.terms, splits.lowest_in_few.up_to(splits.under_half), lowest)
  @small_factors.start_subset(
    @operands.small_factors,
    splits.lowest_in_few.up_to(splits.half),
    lowest,
  )
  @large_factors.start_subset(
    @operands.large_factors,
    splits.lowest_in_few.up_to(splits.under_half),
    lowest,
  )
}

simd fn sums_and_differences(words: [u64], terms: Queue, permitted: Permitted) -> Block {
  simd512.enable()
  hint.no_inline()
  var shifts = Shifts()
  if permitted.add and permitted.subtract {
    terms.each((term, slot) => {
      around = block.around(words, slot)
      shifts.add_sums(around, term)
      shifts.add_differences(around, term)
    })
  } else if permitted.add {
    terms.each((term, slot) => shifts.add_sums(block.around(words, slot), term))
  } else if permitted.subtract {
    terms.each((term, slot) => shifts.add_differences(block.around(words, slot), term))
  }

  shifts.magnitudes()
}

inline fn gather<width>(words: [u64], small_factors: Queue, edit partners: Partners) {
  small_factors.each((factor, slot) => {
    table = block.load(words, slot)
    edit partner = partners[factor & 31]
    for k in 0..width { partner[k] |= table[k] }
  })
}

simd fn multiply(words: [u64], large_factors: Queue, partners: Partners) -> Block {
  simd512.enable()
  hint.no_inline()
  var products = Products()
  large_factors.each((factor, slot) => products.add_large(factor, block.load(words, slot)))
  products.add_small(partners)
  products.block()
}

// Most small numbers have been made by now, so this only looks for quotients that are as large as
// the least one that's missing.
simd fn Combiner.remove_quotients(
  self,
  splits: Splits,
  lowest: Kind,
  partners: Partners,
  edit missing: Block,
) {
  simd512.enable()
  hint.no_inline()
  var quotients = block.empty
  block.add_small_quotients(edit quotients, partners, least_positive(missing) else return)
  missing = block.difference(missing, quotients)

  least = least_positive(missing) else return
  if 2 * least > block.largest_number { return }

  // In an equal split, a quotient that isn't small has a small divisor.
  is_small = least <= block.largest_small_factor
  most = if is_small { splits.half } else { splits.under_half }
  for split in splits.lowest_in_many.up_to(most) {
    @add_few_over_many(edit quotients, split.few, Int(split.many) + lowest, least)
  }

  for split in splits.lowest_in_few.up_to(most) {
    @add_few_over_many(edit quotients, Int(split.few) + lowest, split.many, least)
  }

  if is_small {
    @large_factors.each((divisor, slot) => {
      for quotient in least..=block.largest_number / divisor {
        quotients[0] |= u64(block.has(@words, slot + lowest, quotient * divisor)) << quotient
      }
    })
  }

  missing = block.difference(missing, quotients)
}

inline fn Combiner.add_few_over_many(
  self,
  edit quotients: Block,
  few: Int,
  many: Int,
  least: Number,
) {
  for dividend in reverse @operands.all.of(few) {
    if Int(dividend) < 2 * least { break }

    for Division { divisor, quotient } in divisions(dividend) {
      if quotient < least { break }
      quotients[quotient >> 6] |= u64(block.has(@words, many, divisor)) << (quotient & 63)
    }
  }
}

inline fn least_positive(numbers: Block) -> Number? {
  block.smallest(block.intersection(numbers, block.positive))
}
