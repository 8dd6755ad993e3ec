// Joins the tables of the parts of a run's subsets.
part of lane_tables

// Works out what a run's subsets make, from the tables of their parts.
pub type Combiner {
  words: [u64],
  parts: read Parts,
  splits: SplitList = SplitList(),
  terms: Queue = Queue(),
  product_patterns: Queue = Queue(),
  quotient_patterns: Queue = Queue(),
  // The totals that take all of the fixed cards.
  fresh: Lane = lanes.empty,
}

// It has all that's needed for any subset of this size.
pub spec fn Combiner.serves(self, deck: Deck, rules: Rules, size: Int) -> Bool {
  opaque
  are_sources(@words, @parts, deck, rules, size)
}

pub spec fn Combiner.is_like(self, other: Combiner) -> Bool {
  @words == other.words and @parts == other.parts
}

pub spec fn Combiner.is_at(self, run: Run) -> Bool {
  splits = @splits.listed(run.size - 2)
  are_of_run(splits, run, run.size - 2, false)
    and are_entries(@terms.queued(), @parts.operands.terms, splits, 0)
    and (not @parts.permitted.multiply
      or are_entries(@product_patterns.queued(), @parts.operands.product_patterns, splits, 0))
    and (not @parts.permitted.divide
      or are_entries(@quotient_patterns.queued(), @parts.operands.quotient_patterns, splits, 0))
    and every n: Int {
      has_number(@fresh, n) == only_all_make(@words, run, run.size - 1, n)
    }
}

// All of the fixed cards make the total, and they don't without one of the first `count`.
spec fn only_all_make(words: [u64], run: Run, count: Int, n: Int) -> Bool {
  lane_has(words, run.fixed_slots[run.all_fixed()], n)
    and every card in 0..min(count, run.size - 1) {
      not lane_has(words, run.fixed_slots[run.all_fixed() ^ (1 << card)], n)
    }
}

pub fn Combiner.new(tables: LaneTables) -> Combiner {
  claim every deck: Deck {
    every rules: Rules {
      if tables.are_for(deck, rules) { result.serves(deck, rules, deck.hand_size) }
    }
  }

  Combiner { words: tables.words, parts: tables.parts }
}

pub simd fn Combiner.start_run(edit self, run: Run) {
  claim @is_like(old self) and @is_at(run)

  simd512.enable()
  @splits.find_lowest_in_many(run, run.size - 2)
  (splits, operands) = (@splits.up_to(run.size - 2), @parts.operands)
  @terms.start_run(operands.terms, splits)
  if @parts.permitted.multiply {
    @product_patterns.start_run(operands.product_patterns, splits)
  }

  if @parts.permitted.divide {
    @quotient_patterns.start_run(operands.quotient_patterns, splits)
  }

  @fresh = fresh_of_fixed(@words, run)
}

inline fn fresh_of_fixed(words: [u64], run: Run) -> Lane {
  claim every n: Int {
    has_number(result, n) == only_all_make(words, run, run.size - 1, n)
  }

  var fresh = lanes.load_one(words, run.fixed_slots[run.all_fixed()])
  for card in 0..run.size - 1 {
    invariant every n: Int { has_number(fresh, n) == only_all_make(words, run, card, n) }

    others = lanes.load_one(words, run.fixed_slots[run.all_fixed() ^ (1 << card)])
    fresh = lanes.without(fresh, others)
  }

  fresh
}

// Each lane that isn't past the run's end has what `most` of its subset's cards make.
pub spec fn are_made(
  made: [u64],
  run: Run,
  lowest: Kind,
  most: Int,
  deck: Deck,
  rules: Rules,
) -> Bool {
  every lane in 0..min(made.size / lane_words, run.end - lowest) {
    every n: Int {
      lane_has(made, lane, n) == makes_within(run.pile(deck, lowest + lane), most, n, rules)
    }
  }
}

// Returns the totals of the run's subsets from this one on. Lanes past its end hold anything.
pub simd fn Combiner.totals(self, run: Run, lowest: Kind) -> Lanes {
  proved require @is_at(run)
  claim every deck: Deck {
    every rules: Rules {
      if @serves(deck, rules, run.size)
          and run.is_of(deck)
          and run.has_slots(deck)
          and lowest >= run.first {
        are_made(result, run, lowest, run.size, deck, rules)
      }
    }
  } by {
    lanes_are_exact(self, result, run, lowest, deck, rules)
  }

  simd512.enable()
  permitted = @parts.permitted
  var totals = shifted(@terms.all(), @words, lowest, permitted).magnitudes()

  if permitted.multiply {
    lanes.add_all(edit totals, products(@product_patterns.all(), @words, lowest))
  }

  if permitted.divide {
    lanes.add_all(edit totals, quotients(@quotient_patterns.all(), @words, lowest))
  }

  @add_with_card(edit totals, lowest)
  lanes.add_all(edit totals, made_by(@words, run.size - 1, run, lowest))

  lanes.intersection(totals, lanes.repeated<lanes.word_count>(@parts.allowed))
}

inline fn shifted(terms: [u64], words: [u64], lowest: Kind, permitted: Permitted) -> Shifts {
  claim every lane in 0..lane_count {
    every n in -largest_number..=largest_number {
      result.holds(lane, n) == any entry in terms {
        shifts_to(item_of(entry), words, slot_of(entry) + lowest + lane, permitted, n)
      }
    }
  }

  later = lanes.from_slot(words, lowest)
  var shifts = Shifts()
  for at, entry in terms {
    invariant every lane in 0..lane_count {
      every n in -largest_number..=largest_number {
        shifts.holds(lane, n) == any i in 0..at {
          shifts_to(item_of(terms[i]), words, slot_of(terms[i]) + lowest + lane, permitted, n)
        }
      }
    }

    others: Lanes = lanes.load(later, slot_of(entry))

    if permitted.add { shifts.add_sums(others, item_of(entry)) }
    if permitted.subtract { shifts.add_differences(others, item_of(entry)) }
  }

  shifts
}

inline fn products(patterns: [u64], words: [u64], lowest: Kind) -> Lanes {
  claim every lane in 0..lane_count {
    every n in 0..=largest_number {
      lane_has(result, lane, n) == shuffles_to(patterns, words, lowest + lane, n)
    }
  }

  shuffled(patterns, words, lowest).products()
}

inline fn quotients(patterns: [u64], words: [u64], lowest: Kind) -> Lanes {
  claim every lane in 0..lane_count {
    every n in 0..=largest_number {
      lane_has(result, lane, n) == divides_to(patterns, words, lowest + lane, n)
    }
  }

  shuffled(patterns, words, lowest).quotients()
}

inline fn shuffled(patterns: [u64], words: [u64], lowest: Kind) -> Shuffles {
  claim every lane in 0..lane_count {
    every n in 0..=largest_number {
      result.holds(lane, n) == shuffles_to(patterns, words, lowest + lane, n)
    }
  }

  later = lanes.from_slot(words, lowest)
  var shuffles = Shuffles()
  for at, entry in patterns {
    invariant every lane in 0..lane_count {
      every n in 0..=largest_number {
        shuffles.holds(lane, n) == any i in 0..at {
          sets_bit(item_of(patterns[i]), words, slot_of(patterns[i]) + lowest + lane, n)
        }
      }
    }

    others: Lanes = lanes.load(later, slot_of(entry))

    shuffles.add(others, item_of(entry))
  }

  shuffles
}

// Takes in the steps that have the lowest card alone on one side.
inline fn Combiner.add_with_card(self, edit totals: Lanes, lowest: Kind) {
  claim every lane in 0..lane_count {
    every n in 0..=largest_number {
      lane_has(totals, lane, n)
        == (lane_has(old totals, lane, n) or @parts.pairs_to(@fresh, lowest + lane, n))
    }
  }

  with_card = lanes.from_slot(@parts.with_card, lowest)
  spec var done = lanes.empty
  for total in lanes.positives(@fresh) {
    invariant every n: Int {
      (n > 0 and has_number(@fresh, n)) == (has_number(done, n) or _rest.has_left(n))
    }

    invariant every lane in 0..lane_count {
      every n in 0..=largest_number {
        lane_has(totals, lane, n)
          == (lane_has(old totals, lane, n) or @parts.pairs_to(done, lowest + lane, n))
      }
    }

    outcomes: Lanes = lanes.load(with_card, @parts.row_size * total)
    prove every lane in 0..lane_count {
      every n: Int {
        lane_has(outcomes, lane, n) == @parts.has_outcome(total, lowest + lane, n)
      }
    }

    lanes.add_all(edit totals, outcomes)
    spec done = lanes.with(done, total)
  }
}

// Returns what this many of the cards make, for each of the run's hands from this one on.
pub inline fn LaneTables.within(self, size: Int, run: Run, lowest: Kind) -> Lanes {
  proved require 0 < size < run.size
  claim every deck: Deck {
    every rules: Rules {
      if @are_for(deck, rules) and run.is_of(deck) and run.has_slots(deck) and lowest >= run.first {
        are_made(result, run, lowest, size, deck, rules)
      }
    }
  } by {
    prove every lane in 0..min(lane_count, run.end - lowest) {
      every n: Int {
        part_has(@words, size, run, lowest + lane, n)
          == makes_within(run.pile(deck, lowest + lane), size, n, rules)
      }
    } by {
      parts_make(@words, size, run, lowest + lane, deck, rules, n)
    }
  }

  made_by(@words, size, run, lowest)
}

// Returns what any part of this size makes, for each of the run's subsets from this one on.
inline fn made_by(words: [u64], size: Int, run: Run, lowest: Kind) -> Lanes {
  proved require 0 < size < run.size
  claim every lane in 0..lane_count {
    every n: Int {
      lane_has(result, lane, n) == part_has(words, size, run, lowest + lane, n)
    }
  }

  (piles, smaller) = (run.piles(size, size), run.piles(size - 1, size - 1))
  var fixed = lanes.empty
  for at, pile in piles {
    invariant every n: Int {
      has_number(fixed, n) == any i in 0..at { lane_has(words, run.fixed_slots[piles[i]], n) }
    }

    fixed = lanes.either(fixed, lanes.load_one(words, run.fixed_slots[pile]))
  }

  var made = lanes.repeated<lanes.word_count>(fixed)
  for at, pile in smaller {
    invariant every lane in 0..lane_count {
      every n: Int {
        lane_has(made, lane, n)
          == (has_number(fixed, n) or any i in 0..at {
            lane_has(words, run.moving_slots[smaller[i]] + lowest + lane, n)
          })
      }
    }

    lanes.add_all(edit made, lanes.load(words, run.moving_slots[pile] + lowest))
  }

  made
}
