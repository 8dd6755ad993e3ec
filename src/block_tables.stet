// The tables of every part of every hand from a deck, for a limit that fits in a block. Unlike
// those of src/tables, each has the totals of any of its subset's cards, and not only of all.
part block_combiner, block_quotients

import parallel
import cpu/simd512
import ./block { Block, Number, Partners, Products, Shifts, block_words, largest_small_factor }
import ./deck { Deck, Kind, Mask, Run, max_hand_size }
import ./operands { Operands }
import ./queue { Queue }
import ./range { Range }
import ./rules { Permitted, Rules }
import ./splits { Splits }

pub type BlockTables {
  pub readonly words: List<u64>,
  pub readonly operands: Operands,
  pub readonly permitted: Permitted,
}

pub fn BlockTables.new(deck: Deck, rules: Rules) -> BlockTables {
  require rules.limit <= block.largest_number
  proved require rules.limit <= block.largest_number

  permitted = rules.permitted()
  var words = List.filled(block_words * deck.first_slot(deck.hand_size), u64(0))
  var operands = Operands {}
  operands.skip_to(deck.first_slot(1))
  for kind, number in deck.numbers {
    card = block.of_range(Range { low: number, high: number })
    block.store(edit words, deck.first_slot(1) + kind, card)
    operands.push(card, if number < 64 { card } else { block.empty }, block.empty)
  }

  operands.skip_to(deck.first_slot(2))
  for size in 2..deck.hand_size {
    start = block_words * deck.first_slot(size)
    end = start + block_words * deck.subset_count(size)
    built =
      build(deck, size, rules.limit, permitted, operands, words[..start], edit words[start..end])
    if 2 * size > deck.hand_size { continue }

    for later in built { operands.append(later) }
    operands.skip_to(deck.first_slot(size + 1))
  }

  BlockTables { words, operands, permitted }
}

// Fills in the tables of one size, and returns their operands if they can be a smaller pile.
fn build(
  deck: Deck,
  size: Size,
  limit: Number,
  permitted: Permitted,
  operands: Operands,
  smaller: [u64],
  edit words: [u64],
) -> List<Operands> {
  bounds = deck.shares(size, 64)
  allowed = block.of_range(Range { low: 0, high: limit })
  parallel.map_parts(edit words, bounds.map(rank => block_words * rank), (part, edit out) => {
    var combiner = Combiner.over(smaller, operands, permitted), splits = Splits(deck)
    var found = Operands {}, at = 0
    deck.each_run(size, bounds[part], bounds[part + 1], run => {
      splits.find(run)
      combiner.start_run()
      for lowest in run.first..run.end {
        outcomes = combiner.outcomes(splits, lowest, allowed)
        block.store(edit out, at, outcomes.totals)
        if 2 * size <= deck.hand_size {
          fresh = block.difference(outcomes.totals, outcomes.of_fewer)
          found.push(fresh, outcomes.sums, outcomes.products)
        }

        at += 1
      }
    })

    found
  })
}
