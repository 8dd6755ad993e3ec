// The tables of every part of every hand from a deck, for a limit that fits in a lane. Each has the
// totals of any of its subset's cards. A run's tables lie side by side, and are built together.
part lane_combiner, lane_operands, proofs/lane_steps, proofs/lane_tables

import parallel
import cpu/simd512
import ./bits { has_number }
import ./block_tables { is_in_range }
import ./cards { Cards, is_split }
import ./deck { Deck, Kind, Run, SmallMask, is_pile }
import ./lanes {
  Lane, Lanes, Number, PatternRange, Shifts, Shuffles, lane_count, lane_has, lane_words,
  largest_number, sets_bit, sets_quotient,
}
import ./operands { has_item, list_ends_at }
import ./picks
import ./queue { Queue, SlotLists, are_entries, has_entry, item_of, slot_of }
import ./range { Range }
import ./rules { Operation, Permitted, Rules, Value }
import ./shortcuts { Way, gives, is_fresh, is_step_of, is_sum_of, is_term, is_within }
import ./solvable { can_make, makes_within }
import ./splits { SplitList, are_of_run, is_placed }

pub type LaneTables { words: List<u64>, parts: Parts }

// Each part of each hand has a table with just the totals that it can make.
pub spec fn LaneTables.are_for(self, deck: Deck, rules: Rules) -> Bool {
  are_sources(@words, @parts, deck, rules, deck.hand_size)
}

// The last step of any answer joins a total of some of a run's fixed cards with the table of the
// other pile, which has the lowest card. This has what those totals do to that table.
data Parts {
  permitted: Permitted,
  allowed: Lane,
  // If the lowest card is alone, its outcomes with each number are looked up here. Each number has
  // a row of slots, which the card's kind picks from.
  with_card: List<u64>,
  row_size: Size,
  operands: Operands = Operands {},
}

pub fn LaneTables.new(deck: Deck, rules: Rules) -> LaneTables {
  require rules.limit <= largest_number
  proved require fits(deck, rules)
  claim result.are_for(deck, rules)

  var parts = Parts(deck, rules), words = card_tables(deck, proof_only(rules))
  for size in 2..deck.hand_size {
    invariant parts.operands.ends_at(deck.start_of(size - 1))
      and are_sources(words, parts, deck, rules, size)

    parts.operands.add_size(deck, rules, size - 1, words)
    start = lane_words * deck.first_slot(size)
    end = start + lane_words * deck.subset_count(size)
    spec before = words
    proof deck.sizes_are_in_order(1, size)
    proof deck.sizes_are_in_order(size, deck.hand_size)
    proof tables_stay(words, words[..start], deck, rules, size - 1)
    build(deck, proof_only(rules), size, parts, words[..start], edit words[start..end])
    proof tables_grow(before, words, deck, rules, size)
  }

  LaneTables { words, parts }
}

// Has room for every table, and fills in those of single cards.
fn card_tables(deck: Deck, rules: ProofOnly<Rules>) -> List<u64> {
  claim are_tables(result, deck, rules, 1)

  var words = List.filled(lane_words * deck.first_slot(deck.hand_size), u64(0))
  for kind, number in deck.numbers {
    lanes.store_one(edit words, deck.first_slot(1) + kind, lanes.lane_of(Range {
      low: number,
      high: number,
    }))
  }

  proof cards_are_right(words, deck, rules)
  words
}

fn build(
  deck: Deck,
  rules: ProofOnly<Rules>,
  size: Size,
  parts: Parts,
  smaller: [u64],
  edit words: [u64],
) {
  proved require 2 <= size <= deck.hand_size and are_sources(smaller, parts, deck, rules, size)
  claim are_ranked_tables(words, deck, rules, size, 0, deck.count_of(size))

  bounds = deck.shares(size, 4096)
  starts = bounds.map(rank => lane_words * rank)
  parallel.parts(edit words, starts, (share, edit out) => {
    invariant are_ranked_tables(words, deck, rules, size, 0, bounds[share])

    build_share(deck, rules, size, bounds[share], bounds[share + 1], parts, smaller, edit out)
  })
}

// The same, for the subsets with ranks in `first..end`.
fn build_share(
  deck: Deck,
  rules: ProofOnly<Rules>,
  size: Size,
  first: Size,
  end: Size,
  parts: Parts,
  smaller: [u64],
  edit out: [u64],
) {
  proved require are_sources(smaller, parts, deck, rules, size)
  claim are_ranked_tables(out, deck, rules, size, first, end)

  var combiner = Combiner { words: smaller, parts }, run = deck.first_run(size, first, end)
  loop {
    invariant combiner.serves(deck, rules, size)
      and are_ranked_tables(out, deck, rules, size, first, run.rank)

    deck.find_slots(edit run)
    combiner.start_run(run)
    prove combiner.serves(deck, rules, size)
    var lowest = run.first
    while lowest < run.end {
      invariant are_ranked_tables(out, deck, rules, size, first, run.rank + lowest - run.first)

      spec before = out
      (totals, count) = (combiner.totals(run, lowest), min(lane_count, run.end - lowest))
      lanes.store(edit out, run.rank + lowest - run.first - first, totals, count)
      proof more_tables(before, out, totals, run, lowest, deck, rules, first)
      lowest += count
    }

    if not deck.next_run(edit run, end) { return }
  }
}

fn Parts.new(deck: Deck, rules: Rules) -> Parts {
  proved require fits(deck, rules)
  claim result.are_for(deck, rules) and result.operands.ends_at(deck.start_of(1))

  permitted = rules.permitted()
  row_size = deck.numbers.size.round_up(lane_count) + lane_count
  allowed = lanes.lane_of(Range { low: 0, high: rules.limit })
  var with_card = List.filled(lane_words * row_size * (rules.limit + 1), u64(0))
  for number in 1..rules.limit + 1 {
    proof rows_are_apart(row_size, number)
    fill_row(edit with_card, row_size * number, number, deck, rules)
  }

  var operands = Operands {}
  operands.skip_to(deck.first_slot(1))
  Parts { permitted, allowed, with_card, row_size, operands }
}

inline fn fill_row(edit words: [u64], start: Size, number: Number, deck: Deck, rules: Rules) {
  proved require 0 < number <= rules.limit and fits(deck, rules)
  claim is_row(words, start, number, deck, rules, deck.numbers.size)
  claim every slot in 0..start {
    every n: Int { lane_has(words, slot, n) == lane_has(old words, slot, n) }
  }

  permitted = rules.permitted()
  for kind, card in deck.numbers {
    lanes.store_one(
      edit words,
      start + kind,
      outcomes(permitted, max(number, card), min(number, card)),
    )
  }
}

inline fn outcomes(permitted: Permitted, high: Number, low: Number) -> Lane {
  proved require low <= high
  claim every n: Int {
    has_number(result, n) == (0 <= n <= largest_number and is_outcome_of(n, high, low, permitted))
  }

  var lane = lanes.empty
  if permitted.add and high + low <= largest_number { lanes.add(edit lane, high + low) }
  if permitted.subtract { lanes.add(edit lane, high - low) }
  if permitted.multiply and high * low <= largest_number { lanes.add(edit lane, high * low) }
  if permitted.divide and low != 0 and u8(high) % u8(low) == 0 {
    lanes.add(edit lane, u8(high) / u8(low))
  }

  lane
}
