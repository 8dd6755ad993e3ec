// Finds the puzzles of each hand for a lesson whose limit fits in a block.
import parallel
import ./bits { has_number }
import ./block { Block, slot_has }
import ./block_tables { BlockTables, Combiner, suits_blocks }
import ./cards { Cards }
import ./deck { Deck, Kind, Kinds, Run, max_subset_size }
import ./lesson { Lesson }
import ./rules { Value }
import ./shortcuts { is_within }
import ./solvable { can_make, makes_within }
import ./splits { Splits, has_part, is_placed }

pub type BlockLesson {
  pub readonly lesson: ProofOnly<Lesson>,
  pub readonly deck: Deck,
  pub readonly tables: BlockTables,
  pub readonly without_taught: BlockTables?,
  targets: Block,
  kind_by_number: List<u16>,
}
  claim @lesson.has_deck(@deck) and @tables.are_for(@deck, @lesson.rules)
  claim (@without_taught is none) == (@lesson.taught is none)
  claim if @without_taught is some(tables) and @lesson.taught is some(taught) {
    tables.are_for(@deck, @lesson.rules.without_topic(taught))
  }
  claim every n: Int { has_number(@targets, n) == @lesson.targets.has(n) }

// The block has just the targets that make puzzles for the hand.
pub spec fn is_pool(puzzles: Block, hand: [Value], lesson: Lesson) -> Bool {
  every n: Int { has_number(puzzles, n) == lesson.has_puzzle(hand, n) }
}

pub fn BlockLesson.new(lesson: Lesson, deck: Deck) -> BlockLesson {
  proved require suits_blocks(lesson.rules) and lesson.has_deck(deck)
  claim result.lesson == lesson and result.deck == deck

  var kind_by_number = List.filled(lesson.rules.limit + 1, u16(0))
  for kind, number in deck.numbers { kind_by_number[number] = u16(kind) }
  (tables, without_taught) = parallel.both_complete(
    () => BlockTables(deck, lesson.rules),
    () => lesson.taught.map(taught => BlockTables(deck, lesson.rules.without_topic(taught))),
  )

  BlockLesson {
    lesson: proof_only(lesson),
    deck,
    tables,
    without_taught,
    targets: block.of_range(lesson.targets),
    kind_by_number,
  }
}

pub inline fn BlockLesson.kinds(self, hand: [Value]) -> Kinds {
  var kinds: Kinds = [0; max_subset_size]
  for at, card in hand { kinds[at] = @kind_by_number[card] }
  kinds
}

// Finds the puzzles of the hands of one run after another.
pub type Finder {
  pub readonly blocks: read BlockLesson,
  splits: Splits,
  combiner: Combiner,
  without_taught: Combiner,
}

pub spec fn Finder.is_for(self, blocks: BlockLesson) -> Bool {
  @blocks == blocks
    and @splits.numbers == blocks.deck.numbers
    and @combiner.sources() == blocks.tables.sources()
    and (blocks.without_taught is not some(tables) or @without_taught.sources() == tables.sources())
}

pub spec fn Finder.is_at(self, run: Run) -> Bool {
  deck = @blocks.deck
  @is_for(@blocks)
    and run.size == deck.hand_size
    and @combiner.is_ready_for(@splits)
    and @without_taught.is_ready_for(@splits)
    and every lowest in run.first..run.end {
      is_placed(run, deck, lowest) and @splits.are_for(deck, run.pile(deck, lowest), lowest)
    }
}

pub inline fn Finder.new(blocks: BlockLesson) -> Finder {
  claim result.is_for(blocks)

  Finder {
    blocks,
    splits: Splits(blocks.deck),
    combiner: Combiner(blocks.tables),
    without_taught: Combiner(blocks.without_taught else blocks.tables),
  }
}

// Also gives the run its slots.
pub inline fn Finder.start_run(edit self, edit run: Run) {
  proved require @is_for(@blocks) and run.is_of(@blocks.deck) and run.size == @blocks.deck.hand_size
  claim @blocks == old @blocks and run.is_same_as(old run) and @is_at(run)

  @blocks.deck.find_slots(edit run)
  @splits.find(run)
  @combiner.start_run()
  @without_taught.start_run()
}

// Returns the targets that make puzzles for one of the run's hands.
pub inline fn Finder.puzzles(edit self, run: Run, lowest: Kind) -> Block {
  proved require @is_at(run) and run.first <= lowest < run.end
  claim @blocks == old @blocks and @is_at(run)
  claim is_pool(result, run.pile(@blocks.deck, lowest), @blocks.lesson)

  blocks = @blocks
  spec (deck, lesson) = (blocks.deck, blocks.lesson)
  spec hand: Cards = run.pile(deck, lowest)
  prove @splits.are_for(deck, hand, lowest) and is_placed(run, deck, lowest)
  excluded = if blocks.without_taught is none {
    blocks.made_by(1, run, lowest)
  } else {
    @without_taught.totals(@splits, lowest, blocks.targets)
  }

  wanted = block.difference(blocks.targets, excluded)
  prove every n: Int {
    has_number(wanted, n)
      == (lesson.is_wanted(hand, n) and not makes_within(hand, 1, n, lesson.rules))
  } by {
    if lesson.taught is some(taught) {
      prove @without_taught.sources().serve(deck, lesson.rules.without_topic(taught), hand.size)
      shortcuts.cards_need_no_step(hand, n, lesson.rules, lesson.rules.without_topic(taught))
    }
  }

  if block.is_empty(wanted) { return wanted }

  prove @combiner.sources().serve(deck, lesson.rules, hand.size)
    and block_tables.has_none_above(wanted, lesson.rules.limit)
  @combiner.totals(@splits, lowest, wanted)
}

// Returns those of a hand's puzzles that take no more than this many cards.
pub inline fn BlockLesson.within(
  self,
  card_count: Int,
  run: Run,
  lowest: Kind,
  puzzles: Block,
) -> Block {
  spec hand = run.pile(@deck, lowest)
  claim if is_placed(run, @deck, lowest)
      and 0 < card_count
      and run.size == @deck.hand_size
      and is_pool(puzzles, hand, @lesson) {
    every n: Int {
      has_number(result, n)
        == (has_number(puzzles, n) and makes_within(hand, card_count, n, @lesson.rules))
    }
  }

  if card_count >= run.size { return puzzles }
  block.intersection(puzzles, @made_by(card_count, run, lowest))
}

// Returns what any of the hand's subsets of this size makes.
inline fn BlockLesson.made_by(self, size: Int, run: Run, lowest: Kind) -> Block {
  spec is_valid = is_placed(run, @deck, lowest) and 0 < size < run.size <= @deck.hand_size
  claim if is_valid {
    every n: Int {
      has_number(result, n) == makes_within(run.pile(@deck, lowest), size, n, @lesson.rules)
    }
  }

  var made = block.empty
  (words, fixed, moving) = (@tables.words[..], run.piles(size, size), run.piles(size - 1, size - 1))
  for at, pile in fixed {
    invariant every n: Int {
      has_number(made, n) == any i in 0..at { slot_has(words, run.fixed_slots[fixed[i]], n) }
    }

    block.add_all(edit made, block.load(words, run.fixed_slots[pile]))
  }

  spec of_fixed = made
  for at, pile in moving {
    invariant every n: Int {
      has_number(made, n)
        == (has_number(of_fixed, n)
          or any i in 0..at { slot_has(words, run.moving_slots[moving[i]] + lowest, n) })
    }

    block.add_all(edit made, block.load(words, run.moving_slots[pile] + lowest))
  }

  prove every n: Int {
    if is_valid {
      has_number(made, n) == makes_within(run.pile(@deck, lowest), size, n, @lesson.rules)
    }
  } by {
    prove has_number(made, n) == has_part(run, lowest, size, slot => slot_has(words, slot, n))
    splits.parts_make(run, @deck, lowest, size, n, @lesson.rules, slot => slot_has(words, slot, n))
  }

  made
}
