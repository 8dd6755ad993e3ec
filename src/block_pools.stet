// Finds the puzzles of each hand for a lesson whose limit fits in a block.
import parallel
import ./block { Block }
import ./block_tables { BlockTables, Combiner }
import ./deck { Deck, Kind, Kinds, Run, max_hand_size }
import ./rules { Value }
import ./puzzle { Lesson }
import ./splits { Splits }

pub type BlockLesson {
  pub readonly deck: Deck,
  pub readonly tables: BlockTables,
  pub readonly without_taught: BlockTables?,
  targets: Block,
  kind_by_number: List<u16>,
}

pub fn BlockLesson.new(lesson: Lesson, deck: Deck) -> BlockLesson {
  proved require lesson.rules.limit <= block.largest_number

  var kind_by_number = List.filled(lesson.rules.limit + 1, u16(0))
  for kind, number in deck.numbers { kind_by_number[number] = u16(kind) }
  (tables, without_taught) = parallel.both_complete(
    () => BlockTables(deck, lesson.rules),
    () => lesson.taught.map(taught => BlockTables(deck, lesson.rules.without(taught))),
  )

  BlockLesson {
    deck,
    tables,
    without_taught,
    targets: block.of_range(lesson.targets),
    kind_by_number,
  }
}

pub inline fn BlockLesson.kinds(self, hand: [Value]) -> Kinds {
  var kinds: Kinds = [0; max_hand_size]
  for at, card in hand { kinds[at] = @kind_by_number[card] }
  kinds
}

// Visits each hand with a rank in `first..end`, with the targets that make puzzles for it.
pub inline fn BlockLesson.each_hand(self, first: Int, end: Int, visit: fn(Run, Kind, Block)) {
  var combiner = Combiner(@tables), splits = Splits(@deck)
  var without_taught = Combiner(@without_taught else @tables)
  @deck.each_run(@deck.hand_size, first, end, run => {
    splits.find(run)
    combiner.start_run()
    without_taught.start_run()
    for lowest in run.first..run.end {
      invariant combiner.is_ready_for(splits) and without_taught.is_ready_for(splits)

      excluded = if @without_taught is none {
        @made_by(1, run, lowest)
      } else {
        without_taught.totals(splits, lowest, @targets)
      }

      wanted = block.difference(@targets, excluded)
      puzzles = if block.is_empty(wanted) {
        wanted
      } else {
        combiner.totals(splits, lowest, wanted)
      }

      visit(run, lowest, puzzles)
    }
  })
}

// Returns those of a hand's puzzles that take no more than this many cards.
pub inline fn BlockLesson.within(
  self,
  card_count: Int,
  run: Run,
  lowest: Kind,
  puzzles: Block,
) -> Block {
  if card_count >= run.size { return puzzles }
  block.intersection(puzzles, @made_by(card_count, run, lowest))
}

// Returns what any of the hand's subsets of this size makes.
inline fn BlockLesson.made_by(self, size: Int, run: Run, lowest: Kind) -> Block {
  var made = block.empty
  for pile in run.piles(size, size) {
    block.add_all(edit made, block.load(@tables.words, run.fixed_slots[pile]))
  }

  for pile in run.piles(size - 1, size - 1) {
    block.add_all(edit made, block.load(@tables.words, run.moving_slots[pile] + lowest))
  }

  made
}
