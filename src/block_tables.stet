// The tables of every part of every hand from a deck, for a limit that fits in a block. Unlike
// those of src/tables, each has the totals of any of its subset's cards, and not only of all.
part block_combiner, block_quotients, proofs/block_steps, proofs/block_tables

import parallel
import cpu/simd512
import ./bits { has_number }
import ./block {
  Block, Number, Partners, Products, Shifts, block_words, is_partner, largest_number,
  largest_small_factor, slot_has,
}
import ./cards { Cards, is_part_of, is_split }
import ./deck { Deck, Kind, Mask, Run, max_subset_size }
import ./operands { Operands, are_parts, has_item, is_ordered }
import ./queue { Queue, SlotLists, are_entries, has_entry, is_listed, item_of, slot_of }
import ./range { Range }
import ./rules { Permitted, Rules, Value }
import ./shortcuts {
  Way, gives, is_factor, is_fresh, is_product, is_step_of, is_sum, is_sum_of, is_term, is_within,
}
import ./solvable { can_make, makes_within }
import ./splits { Split, Splits, are_splits }
import ./work

// Blocks and lanes skip any step that could be taken in another order, as 7 × (2 × 3) can be by
// (7 × 2) × 3. Times tables may allow only one of the orders, so they need the general tables.
pub fn suits_blocks(rules: Rules) -> Bool {
  rules.limit <= largest_number and rules.times_tables is none
}

pub type BlockTables {
  pub readonly words: List<u64>,
  pub readonly operands: Operands,
  pub readonly permitted: Permitted,
}

pub spec fn BlockTables.sources(self) -> Sources {
  Sources { words: @words, operands: @operands, permitted: @permitted }
}

// Each part of each hand has a table with just the totals that it can make.
pub spec fn BlockTables.are_for(self, deck: Deck, rules: Rules) -> Bool {
  @sources().serve(deck, rules, deck.hand_size)
}

pub fn BlockTables.new(deck: Deck, rules: Rules) -> BlockTables {
  require rules.limit <= block.largest_number
  proved require suits_blocks(rules)
  claim if is_within(deck.all_cards, rules.limit) { result.are_for(deck, rules) }

  spec is_valid = is_within(deck.all_cards, rules.limit)
  var words = List.filled(block_words * deck.first_slot(deck.hand_size), u64(0))
  var operands = Operands {}
  add_cards(deck, edit words, edit operands)
  for size in 2..deck.hand_size {
    invariant operands.ends_at(deck.start_of(min(size, deck.hand_size / 2 + 1)))
    invariant if is_valid {
      are_tables(words, deck, rules, size - 1)
        and are_operands(operands, deck, rules, min(size - 1, deck.hand_size / 2))
    }

    start = block_words * deck.first_slot(size)
    end = start + block_words * deck.subset_count(size)
    spec (earlier_words, earlier_operands) = (words, operands)
    proof deck.sizes_are_in_order(size, deck.hand_size)
    proof if is_valid { tables_stay(words, words[..start], deck, rules, size - 1) }
    built = build(deck, size, rules, operands, words[..start], edit words[start..end])
    proof if is_valid { tables_grow(earlier_words, words, deck, rules, size) }
    if 2 * size > deck.hand_size { continue }

    operands.append(built)
    operands.skip_to(deck.first_slot(size + 1))
    proof if is_valid {
      operands_grow(earlier_operands, built, operands, deck, rules, size)
    }
  }

  BlockTables { words, operands, permitted: rules.permitted() }
}

// Fills in the tables and the operands of single cards.
fn add_cards(deck: Deck, edit words: [u64], edit operands: Operands) {
  proved require operands.ends_at(0)
  claim operands.ends_at(deck.start_of(2))
  claim every rules: Rules {
    are_tables(words, deck, rules, 1) and are_operands(operands, deck, rules, 1)
  } by {
    cards_are_right(words, operands, deck, rules)
  }

  proof deck.slots_of_cards()
  operands.skip_to(deck.first_slot(1))
  for kind, number in deck.numbers {
    invariant operands.ends_at(deck.start_of(1) + kind)
    invariant every done in 0..kind {
      has_card(words, operands, deck.start_of(1) + done, deck.numbers[done])
    }

    card = block.of_range(Range { low: number, high: number })
    near = if number < 64 { card } else { block.empty }
    proof card_has_parts(card, near, number)
    block.store(edit words, deck.first_slot(1) + kind, card)
    operands.push(card, near, block.empty)
  }

  operands.skip_to(deck.first_slot(2))
}

// Fills in the tables of one size, and returns their operands if they can be a smaller pile.
fn build(
  deck: Deck,
  size: Size,
  rules: Rules,
  operands: Operands,
  smaller: [u64],
  edit words: [u64],
) -> Operands {
  proved require 2 <= size <= deck.hand_size
  spec is_valid = are_sources(smaller, operands, deck, rules, size)
  claim result.ends_at(if 2 * size <= deck.hand_size { deck.count_of(size) } else { 0 })
  claim if is_valid {
    are_ranked_tables(words, deck, rules, size, 0, deck.count_of(size))
  }

  claim if is_valid and 2 * size <= deck.hand_size {
    are_ranked_operands(result, deck, rules, size, 0, deck.count_of(size))
  }

  bounds = deck.shares(size, 64)
  starts = bounds.map(rank => block_words * rank)
  shares = parallel.map_parts(edit words, starts, (share, edit out) => {
    invariant if is_valid {
      are_ranked_tables(words, deck, rules, size, 0, bounds[share])
    }

    build_share(deck, size, bounds[share], bounds[share + 1], rules, operands, smaller, edit out)
  })

  var found = Operands {}
  if 2 * size > deck.hand_size { return found }

  prove every at in 0..shares.size { shares[at].ends_at(bounds[at + 1] - bounds[at]) }
  prove every at in 0..shares.size {
    if is_valid {
      are_ranked_operands(shares[at], deck, rules, size, bounds[at], bounds[at + 1])
    }
  }

  for at, later in shares {
    invariant found.ends_at(bounds[at])
    invariant if is_valid { are_ranked_operands(found, deck, rules, size, 0, bounds[at]) }

    found.append(later)
  }

  found
}

// The same, for the subsets with ranks in `first..end`.
fn build_share(
  deck: Deck,
  size: Size,
  first: Size,
  end: Size,
  rules: Rules,
  operands: Operands,
  smaller: [u64],
  edit out: [u64],
) -> Operands {
  spec is_valid = are_sources(smaller, operands, deck, rules, size)
  spec has_operands = 2 * size <= deck.hand_size
  claim result.ends_at(if has_operands { end - first } else { 0 })
  claim if is_valid { are_ranked_tables(out, deck, rules, size, first, end) }
  claim if is_valid and has_operands { are_ranked_operands(result, deck, rules, size, first, end) }

  allowed = block.of_range(Range { low: 0, high: rules.limit })
  var combiner = Combiner.over(smaller, operands, rules.permitted()), splits = Splits(deck)
  var found = Operands {}, run = deck.first_run(size, first, end)
  spec sources = combiner.sources()
  loop {
    invariant run.leads_to(deck, end) and run.size == size and run.rank >= first
    invariant found.ends_at(if has_operands { run.rank - first } else { 0 })

    deck.find_slots(edit run)
    prove run.leads_to(deck, end)
    splits.find(run)
    combiner.start_run()
    for lowest in run.first..run.end {
      spec rank = run.rank + lowest - run.first

      invariant found.ends_at(if has_operands { rank - first } else { 0 })
      invariant if is_valid { are_ranked_tables(out, deck, rules, size, first, rank) }
      invariant if is_valid and has_operands {
        are_ranked_operands(found, deck, rules, size, first, rank)
      }

      spec (pile, earlier_out, earlier_found) = (run.pile(deck, lowest), out, found)
      prove splits.are_for(deck, pile, lowest) and deck.rank_of(pile) == rank and pile.size == size
      outcomes = combiner.outcomes(splits, lowest, allowed)
      proof if is_valid {
        outcomes_are_exact(Trial { sources, splits, lowest }, outcomes, allowed, deck, rules, pile)
      }

      block.store(edit out, run.rank + lowest - run.first - first, outcomes.totals)
      proof if is_valid { one_more_table(earlier_out, out, deck, rules, pile, first) }
      if 2 * size <= deck.hand_size {
        fresh = block.difference(outcomes.totals, outcomes.of_fewer)
        prove if is_valid {
          are_parts(fresh, outcomes.sums, outcomes.products, pile, rules)
        }

        found.push(fresh, outcomes.sums, outcomes.products)
        proof if is_valid {
          one_more_slot(earlier_found, found, deck, rules, pile, first)
        }
      }
    }

    if not deck.next_run(edit run, end) { return found }
  }
}
