// Estimates the work of surveying a deck, for a worksheet to weigh before it starts a survey that
// can't be stopped partway. The lesson's rules have to suit blocks.
import ./block { Block }
import ./block_tables { BlockTables, Combiner, suits_blocks }
import ./cards { Cards }
import ./deck { Deck }
import ./lesson { Lesson }
import ./range { Range }
import ./rules { Rules }
import ./splits { Splits }
import ./survey { suits_lanes, suits_sums }
import ./work

// A subset's work in blocks varies twentyfold with the lesson, so this many of each size are tried.
const sample_size = 32

// A smaller deck's survey is so quick that sampling it would add noticeably to the time.
const least_sampled_slots = 200_000

// This is for `Survey.of`, with no hands listed.
pub fn survey(lesson: Lesson, deck: Deck) -> Int {
  if suits_sums(lesson) {
    return deck.slot_count() * deck.hand_size * work.per_summed_card
  }

  if not suits_lanes(lesson) { return blocks(lesson, deck) }

  // Teaching an operation rates each hand a second time, with the others.
  operation_count = lesson.rules.operations.size
  pass_count = operation_count + 1 + (if lesson.taught is none { 0 } else { operation_count })
  (deck.slot_count() << deck.hand_size) * pass_count * work.per_lane_pass
}

// This is for building a `BlockLesson`, and finding every hand's puzzles in it.
pub fn blocks(lesson: Lesson, deck: Deck) -> Int {
  if deck.slot_count() < least_sampled_slots { return deck.slot_count() * work.per_typical_block }

  var total = 0
  for size in 2..=deck.hand_size {
    count = deck.subset_count(size)
    var sampled = 0
    for at in 0..sample_size {
      kinds = deck.subset_at(size, count * (2 * at + 1) / (2 * sample_size))
      sampled += subset_work(lesson, deck.cards(kinds[..size]))
    }

    // Subsets that differ only in their lowest card share their splits.
    run_count = deck.subset_count(size - 1) * (if lesson.taught is none { 1 } else { 2 })
    total += count * sampled / sample_size + (run_count << size) * work.per_run_split
  }

  total
}

// A table has every total. A hand only looks for targets, and then only for those that it can't
// make without the operation being taught.
fn subset_work(lesson: Lesson, cards: Cards) -> Int {
  is_hand = cards.size == lesson.hand_size
  numbers = if is_hand { lesson.targets } else { Range { low: 0, high: lesson.rules.limit } }
  var wanted = block.of_range(numbers), spent = 0
  if lesson.taught is some(taught) {
    without = Combined.of(cards, lesson.rules.without_topic(taught), wanted)
    spent = without.spent
    if is_hand { wanted = without.missing }
  }

  if block.is_empty(wanted) {
    spent
  } else {
    spent + Combined.of(cards, lesson.rules, wanted).spent
  }
}

// The wanted numbers that some cards can't make, and the work of finding that out from the tables
// of their parts.
data Combined { missing: Block, spent: Int }

fn Combined.of(cards: Cards, rules: Rules, wanted: Block) -> Combined {
  if not suits_blocks(rules) { panic("the rules suit blocks") }

  deck = Deck.of(cards, cards.size) else panic("they're part of a deck that was numbered")
  tables = BlockTables(deck, rules)
  var run = deck.first_run(cards.size, 0, 1), splits = Splits(deck), combiner = Combiner(tables)
  deck.find_slots(edit run)
  splits.find(run)
  missing = block.difference(wanted, combiner.totals(splits, run.first, wanted))
  Combined { missing, spent: combiner.last_work(cards.size, missing) }
}
