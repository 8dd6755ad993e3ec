// The puzzles that a worksheet can still choose from.
import parallel
import ./bitset { Bitset }
import ./block { block_words }
import ./block_pools { BlockLesson }
import ./cards { Cards }
import ./deck { Kind, Run }
import ./puzzle { Lesson, Pool, Puzzle, Setter }
import ./range { Range }
import ./rules { Rules, Value }

pub trait Stock {
  // Fills the pool with the hand's targets that haven't been chosen.
  look_at(edit self, hand: Cards, edit pool: Pool)

  // The hand is the one that was last looked at.
  choose(edit self, hand: Cards, target: Value)
}

// Works on each hand as it's dealt, so it takes any deck, limit and size of hand.
pub type DealtStock {
  lesson: read Lesson,
  setter: Setter,
  chosen: List<Puzzle> = [],
  used_by_hand: Map<Cards, Bitset> = Map(),
}
  claim every puzzle in @chosen {
    puzzle.is_honest() and puzzle.answer.rules == @setter.rules()
  }

pub spec fn DealtStock.rules(self) -> Rules { @setter.rules() }

pub fn DealtStock.new(lesson: Lesson) -> DealtStock {
  DealtStock { lesson, setter: Setter(lesson.rules) }
}

pub fn DealtStock.finish(edit self) -> List<Puzzle> {
  claim every puzzle in result { puzzle.is_honest() and puzzle.answer.rules == @rules() }

  @chosen.take()
}

pub DealtStock is Stock {
  fn look_at(edit self, hand: Cards, edit pool: Pool) {
    pool = @setter.pool(hand, @lesson.targets, @lesson.taught)
    if @used_by_hand.get(hand) is some(used) { pool.remove_all(used) }
  }

  fn choose(edit self, hand: Cards, target: Value) {
    @chosen.append(@setter.puzzles(hand, Range { low: target, high: target }))
    @used_by_hand.get_or_insert(hand, Bitset()).add(target)
  }
}

// Finds the puzzles of every hand ahead, on all cores, and leaves their answers for later.
pub type SurveyedStock {
  blocks: read BlockLesson,
  // A block for each hand, by its rank.
  unused: List<u64>,
  is_all_hard: List<Bool>,
  // These are of the hand that was last looked at.
  run: Run = Run {},
  rank: Size = 0,
  chosen: List<Choice> = [],
}

pub data Choice { order: Size, rank: Size, target: block.Number }

pub fn SurveyedStock.new(blocks: BlockLesson) -> SurveyedStock {
  bounds = blocks.deck.shares(blocks.deck.hand_size, 128)
  var unused = List.filled(block_words * blocks.deck.subset_count(blocks.deck.hand_size), u64(0))
  is_all_hard = parallel.map_parts(
    edit unused,
    bounds.map(rank => block_words * rank),
    (share, edit out) => {
      list_puzzles(blocks, bounds[share], bounds[share + 1], edit out)
    },
  )

  SurveyedStock { blocks, unused, is_all_hard: is_all_hard.flatten() }
}

// Returns what was chosen, and frees the rest.
pub fn SurveyedStock.finish(edit self) -> List<Choice> {
  @unused = []
  @chosen.take()
}

pub SurveyedStock is Stock {
  fn look_at(edit self, hand: Cards, edit pool: Pool) { @fill(hand, edit pool) }

  fn choose(edit self, _hand: Cards, target: Value) {
    @unused[block_words * @rank + (target >> 6)] &= ~(u64(1) << (target & 63))
    @chosen.push(Choice { order: @chosen.size, rank: @rank, target })
  }
}

// Stores the puzzles of some hands, and returns whether each one's are all hard.
simd fn list_puzzles(blocks: BlockLesson, first: Int, end: Int, edit out: [u64]) -> List<Bool> {
  var is_all_hard = List<Bool>()
  blocks.each_hand(first, end, (run, lowest, puzzles) => {
    block.store(edit out, is_all_hard.size, puzzles)
    is_all_hard.push(block.is_empty(blocks.within(3, run, lowest, puzzles)))
  })

  is_all_hard
}

simd fn SurveyedStock.fill(edit self, hand: Cards, edit pool: Pool) {
  deck = @blocks.deck
  kinds = @blocks.kinds(hand)
  @rank = deck.rank(kinds[..hand.size])
  puzzles = block.load(@unused, @rank)
  var easy = block.empty, not_hard = block.empty
  if not @is_all_hard[@rank] {
    deck.place(kinds, hand.size, edit @run)
    easy = @blocks.within(2, @run, kinds[0], puzzles)
    not_hard = @blocks.within(3, @run, kinds[0], puzzles)
  }

  pool.set(:easy, easy[..block.used_size(easy)])
  medium = block.difference(not_hard, easy)
  pool.set(:medium, medium[..block.used_size(medium)])
  hard = block.difference(puzzles, not_hard)
  pool.set(:hard, hard[..block.used_size(hard)])
}
