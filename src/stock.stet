// The puzzles that a worksheet can still choose from.
import parallel
import ./bitset { Bitset }
import ./block { block_words, slot_has }
import ./block_pools { BlockLesson, Finder }
import ./cards { Cards }
import ./deck { Run }
import ./grade { Grade }
import ./lesson { Lesson }
import ./pool { Pool }
import ./puzzle { Puzzle }
import ./range { Range }
import ./rules { Rules, Value }
import ./setter { Setter }
import ./work

pub trait Stock {
  // Fills the pool with the hand's targets that haven't been chosen, and returns the work it did.
  look_at(edit self, hand: Cards, edit pool: Pool) -> Int

  // The hand is the one that was last looked at.
  choose(edit self, hand: Cards, target: Value)
}

// A large deck's hands share few tables, so those of earlier hands are dropped once they take this.
const max_table_bytes = 128 << 20

// Works on each hand as it's dealt, so it takes any deck, rules and size of hand.
pub type DealtStock {
  lesson: read Lesson,
  setter: Setter,
  // If this is set, it needn't find the puzzles of other grades.
  only: Grade?,
  chosen: List<Puzzle> = [],
  used_by_hand: Map<Cards, List<Value>> = Map(),
}
  claim every puzzle in @chosen {
    puzzle.is_honest() and puzzle.answer.rules == @setter.rules()
  }

pub spec fn DealtStock.rules(self) -> Rules { @setter.rules() }

pub fn DealtStock.new(lesson: Lesson, only: Grade? = none) -> DealtStock {
  DealtStock { lesson, setter: Setter(lesson.rules, lesson.taught), only }
}

// Returns what was chosen, with the shortest answers first.
pub fn DealtStock.finish(edit self) -> List<Puzzle> {
  claim every puzzle in result { puzzle.is_honest() and puzzle.answer.rules == @rules() }

  @chosen.take().sorted_by(puzzle => puzzle.answer.card_count())
}

pub DealtStock is Stock {
  fn look_at(edit self, hand: Cards, edit pool: Pool) -> Int {
    spent_before = @setter.spent()
    if @setter.byte_count() > max_table_bytes { @setter.drop_tables() }
    pool = if @only is some(grade) {
      @setter.pool_for(grade, hand, @lesson.targets)
    } else {
      @setter.pool(hand, @lesson.targets)
    }

    if @used_by_hand.get(hand) is some(used) { pool.remove_all(Bitset.of(used)) }
    @setter.spent() - spent_before
  }

  fn choose(edit self, hand: Cards, target: Value) {
    @chosen.append(@setter.puzzles(hand, Range { low: target, high: target }))
    @used_by_hand.get_or_insert(hand, []).push(target)
  }
}

// Finds the puzzles of every hand ahead, on all cores, and leaves their answers for later.
pub type SurveyedStock {
  pub readonly blocks: read BlockLesson,
  // A block for each hand, by its rank.
  unused: List<u64>,
  is_all_hard: List<Bool>,
  // These are of the hand that was last looked at.
  run: Run = Run {},
  rank: Size = 0,
  chosen: List<Choice> = [],
}
  claim are_puzzles(@unused, @blocks, 0, @blocks.deck.count_of(@blocks.deck.hand_size))
  claim every choice in @chosen { choice.is_puzzle(@blocks) }

pub data Choice { order: Size, rank: Size, target: block.Number }

pub spec fn Choice.is_puzzle(self, blocks: BlockLesson) -> Bool {
  every hand: Cards {
    if blocks.lesson.deals(hand) and blocks.deck.rank_of(hand) == @rank {
      blocks.lesson.has_puzzle(hand, @target)
    }
  }
}

// The blocks of the hands with ranks in `first..end` have nothing but their puzzles.
spec fn are_puzzles(words: [u64], blocks: BlockLesson, first: Int, end: Int) -> Bool {
  every hand: Cards {
    rank = blocks.deck.rank_of(hand)
    if blocks.lesson.deals(hand) and first <= rank < end {
      every n: Int {
        if slot_has(words, rank - first, n) { blocks.lesson.has_puzzle(hand, n) }
      }
    }
  }
}

pub fn SurveyedStock.new(blocks: BlockLesson) -> SurveyedStock {
  claim result.blocks == blocks

  bounds = blocks.deck.shares(blocks.deck.hand_size, 128)
  var unused = List.filled(block_words * blocks.deck.subset_count(blocks.deck.hand_size), u64(0))
  is_all_hard = parallel.map_parts(
    edit unused,
    bounds.map(rank => block_words * rank),
    (share, edit out) => {
      list_puzzles(blocks, bounds[share], bounds[share + 1], edit out)
    },
  )

  SurveyedStock { blocks, unused, is_all_hard: is_all_hard.flatten() }
}

// Returns what was chosen, and frees the rest.
pub fn SurveyedStock.finish(edit self) -> List<Choice> {
  claim every choice in result { choice.is_puzzle(@blocks) }

  @unused = []
  @chosen.take()
}

pub SurveyedStock is Stock {
  fn look_at(edit self, hand: Cards, edit pool: Pool) -> Int {
    @fill(hand, edit pool)
    work.per_surveyed_hand
  }

  fn choose(edit self, _hand: Cards, target: Value) {
    if not block.has(@unused, @rank, target) { panic("the hand has that puzzle left") }

    proof @blocks.deck.ranks_are_in_range()
    block.remove(edit @unused, @rank, target)
    @chosen.push(Choice { order: @chosen.size, rank: @rank, target })
  }
}

// Stores the puzzles of some hands, and returns whether each one's are all hard.
simd fn list_puzzles(blocks: BlockLesson, first: Int, end: Int, edit out: [u64]) -> List<Bool> {
  claim are_puzzles(out, blocks, first, end)

  deck = blocks.deck
  var finder = Finder(blocks), run = deck.first_run(deck.hand_size, first, end)
  var is_all_hard = List<Bool>()
  loop {
    invariant is_all_hard.size == run.rank - first and are_puzzles(out, blocks, first, run.rank)

    finder.start_run(edit run)
    prove run.leads_to(deck, end)
    for lowest in run.first..run.end {
      invariant finder.blocks == blocks and finder.is_at(run)
      invariant is_all_hard.size == run.rank + lowest - run.first - first
      invariant are_puzzles(out, blocks, first, first + is_all_hard.size)

      spec earlier = out
      puzzles = finder.puzzles(run, lowest)
      block.store(edit out, is_all_hard.size, puzzles)
      proof one_more_hand(earlier, out, blocks, run.pile(deck, lowest), first)
      is_all_hard.push(block.is_empty(blocks.within(3, run, lowest, puzzles)))
    }

    if not deck.next_run(edit run, end) { return is_all_hard }
  }
}

proof fn one_more_hand(before: [u64], after: [u64], blocks: BlockLesson, hand: Cards, first: Int) {
  spec rank = blocks.deck.rank_of(hand)

  require blocks.lesson.deals(hand),
    are_puzzles(before, blocks, first, rank),
    before.size == after.size
  require every n: Int {
    slot_has(after, rank - first, n) == blocks.lesson.has_puzzle(hand, n)
  }

  require every at in 0..after.size { at / block_words == rank - first or after[at] == before[at] }

  claim are_puzzles(after, blocks, first, rank + 1)

  prove every other: Cards {
    if blocks.lesson.deals(other) and blocks.deck.rank_of(other) == rank { other == hand }
  } by {
    blocks.deck.rank_is_unique(other, hand)
  }
}

simd fn SurveyedStock.fill(edit self, hand: Cards, edit pool: Pool) {
  deck = @blocks.deck
  kinds = @blocks.kinds(hand)
  @rank = deck.rank(kinds[..hand.size])
  puzzles = block.load(@unused, @rank)
  var easy = block.empty, not_hard = block.empty
  if not @is_all_hard[@rank] {
    // allow(slow-guard): a hand has at most eight cards.
    deck.place(kinds, hand.size, edit @run)
    easy = @blocks.within(2, @run, kinds[0], puzzles)
    not_hard = @blocks.within(3, @run, kinds[0], puzzles)
  }

  pool.set(:easy, easy[..block.used_size(easy)])
  medium = block.difference(not_hard, easy)
  pool.set(:medium, medium[..block.used_size(medium)])
  hard = block.difference(puzzles, not_hard)
  pool.set(:hard, hard[..block.used_size(hard)])
}
