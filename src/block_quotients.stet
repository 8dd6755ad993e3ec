// Division comes last. Most small numbers have been made by then, so it only looks for quotients
// that are as large as the least one that's missing, and those take few divisors.
part of block_tables

// For each split that has useful divisors, a bit for each, and the slot that they divide.
type Pending = [(u32, u32); 1 << max_subset_size]

// Scratch space, which is kept so that it needn't all be cleared for each subset.
data Dividends {
  partners: [Partners; 2] = [block.no_partners(); 2],
  pending: Pending = [(0, 0); 1 << max_subset_size],
}

simd fn Combiner.quotients(edit self, splits: Splits, lowest: Kind, missing: Block) -> Block {
  proved require @has_queued(splits, lowest)
  spec trial = Trial { sources: old @sources(), splits, lowest }
  claim @sources() == old @sources() and @is_run_queued == old @is_run_queued
  claim @terms == old @terms
    and @small_factors == old @small_factors
    and @large_factors == old @large_factors
  claim every n in 0..=largest_number {
    if has_number(result, n) {
      trial.may_divide(n)
    } else {
      not (has_number(missing, n) and trial.must_divide(n))
    }
  }

  simd512.enable()
  var quotients = block.empty
  first_least = least_positive(missing) else return quotients
  largest = min(block.largest_number / first_least, largest_small_factor)
  @dividends.gather(@words, @operands.small_factor_bits, splits, lowest, largest)
  block.add_small_quotients(edit quotients, @dividends.partners, first_least)
  prove every n in 0..=largest_number {
    if has_number(quotients, n) {
      trial.by_small_divisor(n)
    } else {
      not (n > 0 and has_number(missing, n) and trial.by_small_divisor(n))
    }
  } by {
    small_divisors_are_gathered(trial, @dividends.partners, first_least, n)
  }

  // In an equal split, a quotient that isn't small has a small divisor.
  least = least_positive(block.difference(missing, quotients)) else return quotients
  is_small = least <= largest_small_factor
  most = if is_small { splits.half } else { splits.under_half }
  spec earlier = quotients
  add_each_few_over_many(
    edit quotients,
    @words,
    @operands.all,
    splits.lowest_in_many.up_to(most),
    0,
    lowest,
    least,
  )
  add_each_few_over_many(
    edit quotients,
    @words,
    @operands.all,
    splits.lowest_in_few.up_to(most),
    lowest,
    0,
    least,
  )
  prove every n in 0..=largest_number {
    gained(
      earlier,
      quotients,
      n,
      trial.by_dividend(n, most, false),
      n >= least and trial.by_dividend(n, most, true),
    )
  }

  prove every n in 0..=largest_number {
    trial.by_large_divisor(n) == divides_to(@large_factors.queued(), @words, lowest, n)
  } by {
    queue_gives_quotients(self, trial, n)
  }

  if is_small {
    add_large_quotients(edit quotients, @large_factors.all(), @words, lowest, least)
  }

  quotients
}

// Finds the partners of each divisor up to the largest. It doesn't branch on what a split has.
inline fn Dividends.gather(
  edit self,
  words: [u64],
  factor_bits: [u32],
  splits: Splits,
  lowest: Kind,
  largest: Int,
) {
  require 0 <= largest <= largest_small_factor
  claim every divisor in 2..=largest {
    every n in 0..=largest_number {
      is_partner(n, divisor, @partners)
        == is_dividend(words, factor_bits, splits, lowest, divisor, n)
    }
  }

  for divisor in 2..largest + 1 {
    invariant every done in 2..divisor {
      every n in 0..=largest_number { not is_partner(n, done, @partners) }
    }

    (@partners[0][divisor], @partners[1][divisor]) = ([0; block.half_words], [0; block.half_words])
  }

  useful = u32.max_value() >> (largest_small_factor - largest)
  prove every divisor in 0..32 { has_bit32(useful, divisor) == (divisor <= largest) } by bits
  var count: Size = 0
  add_pending(
    edit @pending,
    edit count,
    factor_bits,
    useful,
    splits.lowest_in_many.up_to(splits.half),
    0,
    lowest,
  )
  add_pending(
    edit @pending,
    edit count,
    factor_bits,
    useful,
    splits.lowest_in_few.up_to(splits.half),
    lowest,
    0,
  )
  take_pending(edit @partners, edit @pending, count, words)
}

inline fn add_pending(
  edit pending: Pending,
  edit count: Size,
  factor_bits: [u32],
  useful: u32,
  splits: [Split],
  to_few: Kind,
  to_many: Kind,
) {
  proved require count <= pending.size and every i in 0..count { pending[i].0 != 0 }
  claim count <= pending.size and every i in 0..count { pending[i].0 != 0 }
  claim every divisor in 0..32 {
    every slot: Int {
      is_pending(pending, 0, count, divisor, slot)
        == (is_pending(old pending, 0, old count, divisor, slot)
          or has_bit32(useful, divisor) and any split in splits {
            has_divisor(split, factor_bits, to_few, to_many, divisor, slot)
          })
    }
  }

  for at, split in splits {
    invariant every divisor in 0..32 {
      every slot: Int {
        is_pending(pending, 0, count, divisor, slot)
          == (is_pending(old pending, 0, old count, divisor, slot)
            or has_bit32(useful, divisor) and any i in 0..at {
              has_divisor(splits[i], factor_bits, to_few, to_many, divisor, slot)
            })
      }
    }

    divisors = factor_bits[Int(split.few) + to_few] & useful
    pending[count] = (divisors, u32(Int(split.many) + to_many))
    count += Int(divisors != 0)
  }
}

inline fn take_pending(
  edit partners: [Partners; 2],
  edit pending: Pending,
  count: Size,
  words: [u64],
) {
  proved require count <= pending.size and every i in 0..count { pending[i].0 != 0 }
  claim every divisor in 0..32 {
    every n in 0..=largest_number {
      is_partner(n, divisor, partners)
        == (is_partner(n, divisor, old partners)
          or is_waiting(old pending, 0, count, words, divisor, n))
    }
  }

  var at = 0
  while at < count {
    invariant 0 <= at <= count and every i in at..count { pending[i].0 != 0 }
    invariant every divisor in 0..32 {
      every n in 0..=largest_number {
        (is_partner(n, divisor, partners) or is_waiting(pending, at, count, words, divisor, n))
          == (is_partner(n, divisor, old partners)
            or is_waiting(old pending, 0, count, words, divisor, n))
      }
    }

    (divisors, slot) = pending[at]
    proof bits.lowest_bit32(divisors)
    add_dividends(edit partners, divisors.trailing_zeros(), words, slot)
    pending[at].0 = divisors & (divisors - 1)
    at += Int(pending[at].0 == 0)
  }
}

inline fn add_dividends(edit partners: [Partners; 2], divisor: Number, words: [u64], slot: Size) {
  claim every other in 0..32 {
    every n in 0..=largest_number {
      is_partner(n, other, partners)
        == (is_partner(n, other, old partners) or other == divisor and slot_has(words, slot, n))
    }
  }

  add_partners(edit partners[0], divisor, block.load_half(words, slot, 0))
  add_partners(edit partners[1], divisor, block.load_half(words, slot, 1))
}

inline fn add_each_few_over_many(
  edit quotients: Block,
  words: [u64],
  lists: SlotLists,
  splits: [Split],
  to_few: Kind,
  to_many: Kind,
  least: Number,
) {
  claim every n in 0..=largest_number {
    gained(
      old quotients,
      quotients,
      n,
      any split in splits {
        is_few_over_many(split, words, lists, to_few, to_many, n, false)
      },
      n >= max(least, 1) and any split in splits {
        is_few_over_many(split, words, lists, to_few, to_many, n, true)
      },
    )
  }

  for split in splits {
    add_few_over_many(
      edit quotients,
      lists.of(Int(split.few) + to_few),
      words,
      Int(split.many) + to_many,
      least,
    )
  }
}

inline fn add_few_over_many(
  edit quotients: Block,
  dividends: [u16],
  words: [u64],
  many: Int,
  least: Number,
) {
  claim every n in 0..=largest_number {
    is_found = any dividend in dividends { is_quotient(n, dividend, words, many) }
    gained(
      old quotients,
      quotients,
      n,
      is_found,
      is_found and n >= max(least, 1) and is_ordered(dividends),
    )
  }

  for dividend in reverse dividends {
    if Int(dividend) < 2 * least { return }
    add_quotients_of(edit quotients, dividend, words, many, least)
  }
}

inline fn add_quotients_of(
  edit quotients: Block,
  dividend: Number,
  words: [u64],
  many: Int,
  least: Number,
) {
  claim every n in 0..=largest_number {
    is_found = is_quotient(n, dividend, words, many)
    gained(old quotients, quotients, n, is_found, is_found and n >= max(least, 1))
  }

  all = divisions(dividend)
  for at, Division { divisor, quotient } in all {
    invariant every n in 0..=largest_number {
      has_number(quotients, n)
        == (has_number(old quotients, n) or any i in 0..at {
          all[i].quotient == n and slot_has(words, many, all[i].divisor)
        })
    }

    if quotient < least { return }
    block.add_if(edit quotients, quotient, block.has(words, many, divisor))
  }
}

inline fn add_large_quotients(
  edit quotients: Block,
  divisors: [u64],
  words: [u64],
  lowest: Kind,
  least: Number,
) {
  claim every n in 0..=largest_number {
    is_found = divides_to(divisors, words, lowest, n)
    gained(old quotients, quotients, n, is_found, is_found and n >= least)
  }

  for at, entry in divisors {
    invariant every n in 0..=largest_number {
      is_found = any i in 0..at { entry_divides_to(divisors[i], words, lowest, n) }
      gained(old quotients, quotients, n, is_found, is_found and n >= least)
    }

    divisor = item_of(entry)
    spec before = quotients
    for quotient in least..block.largest_number / divisor + 1 {
      invariant every n in 0..=largest_number {
        has_number(quotients, n)
          == (has_number(before, n)
            or least <= n < quotient and entry_divides_to(entry, words, lowest, n))
      }

      block.add_small_if(
        edit quotients,
        quotient,
        block.has(words, slot_of(entry) + lowest, quotient * divisor),
      )
    }
  }
}

inline fn least_positive(numbers: Block) -> Number? {
  claim result != 0
  claim every n in 1..=largest_number {
    if has_number(numbers, n) { result is some(least) and least <= n }
  }

  block.smallest(block.intersection(numbers, block.positive))
}

data Division { divisor: u16, quotient: u16 }

// Returns each exact division of a number by 2 or more, with the largest quotient first.
inline fn divisions(dividend: Number) -> [Division] {
  claim every division in result {
    division.divisor >= 2 and Int(division.divisor) * division.quotient == dividend
  }

  claim every j in 0..result.size {
    every i in 0..j { result[i].quotient >= result[j].quotient }
  }

  claim every n in 1..=largest_number {
    every divisor in 2..=largest_number {
      if n * divisor == dividend {
        any division in result { division.divisor == divisor and division.quotient == n }
      }
    }
  }

  found =
    all_divisions.all[Int(all_divisions.starts[dividend])..Int(all_divisions.starts[dividend + 1])]
  proof divisions_are_all(found, dividend)
  found
}

data Divisions { all: List<Division>, starts: List<u16> }

// The build tests this.
type AllDivisions = Divisions where are_all_divisions(it)

const all_divisions: AllDivisions = list_all_divisions()

fn list_all_divisions() -> Divisions {
  var found = Divisions { all: [], starts: [0] }
  for dividend in 0..=largest_number {
    for divisor in 2..=dividend {
      if dividend % divisor == 0 {
        found.all.push(Division { divisor: u16(divisor), quotient: u16(dividend / divisor) })
      }
    }

    found.starts.push(u16(found.all.size))
  }

  found
}
