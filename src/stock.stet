// The puzzles that a worksheet can still choose from.
import parallel
import ./answer { Answer }
import ./bitset { Bitset }
import ./block { Block, block_words }
import ./block_pools { BlockLesson }
import ./block_search { BlockSearch }
import ./block_tables { BlockTables }
import ./cards { Cards }
import ./deck { Deck, Kinds, Run, max_hand_size }
import ./puzzle { Grade, Lesson, Pool, Puzzle, Setter }
import ./range { Range }
import ./rules { Operation, Step, Value }

pub trait Stock {
  // Fills the pool with the hand's targets that haven't been chosen.
  look_at(edit self, hand: Cards, edit pool: Pool)

  // The hand is the one that was last looked at.
  choose(edit self, hand: Cards, target: Value)

  // Returns those with the shortest answers first, and otherwise in the order that they were
  // chosen.
  puzzles(edit self) -> List<Puzzle>
}

// Works on each hand as it's dealt, so it takes any deck, limit and size of hand.
pub type DealtStock {
  lesson: read Lesson,
  setter: Setter,
  chosen: List<Puzzle> = [],
  used_by_hand: Map<Cards, Bitset> = Map(),
}

pub fn DealtStock.new(lesson: Lesson) -> DealtStock {
  DealtStock { lesson, setter: Setter(lesson.rules) }
}

pub DealtStock is Stock {
  fn look_at(edit self, hand: Cards, edit pool: Pool) {
    pool = @setter.pool(hand, @lesson.targets, @lesson.taught)
    if @used_by_hand.get(hand) is some(used) { pool.remove_all(used) }
  }

  fn choose(edit self, hand: Cards, target: Value) {
    @chosen.append(@setter.puzzles(hand, Range { low: target, high: target }))
    @used_by_hand.get_or_insert(hand, Bitset()).add(target)
  }

  fn puzzles(edit self) -> List<Puzzle> {
    @chosen.take().sorted_by(puzzle => puzzle.answer.card_count())
  }
}

// Finds every hand's puzzles ahead, and the answers afterward, both on all cores.
pub type SurveyedStock {
  lesson: read Lesson,
  blocks: BlockLesson,
  // A block for each hand, by its rank.
  unused: List<u64>,
  // The hand that was last looked at.
  run: Run = Run {},
  rank: Size = 0,
  chosen: List<Choice> = [],
}

data Choice { order: Size, rank: Size, target: block.Number }

// This many subsets take about as long to survey as one puzzle does in a `DealtStock`.
const subsets_per_puzzle = 32

// Returns none if the lesson doesn't fit in blocks, or its deck is too large for so few puzzles.
pub fn SurveyedStock.of(lesson: Lesson, count: Int) -> SurveyedStock? {
  if lesson.rules.limit > block.largest_number { return none }

  deck = try Deck.of(lesson.deck, lesson.hand_size)
  hand_count = deck.subset_count(deck.hand_size)
  subset_count = deck.first_slot(deck.hand_size) + hand_count
  if subset_count / subsets_per_puzzle > count or u32.of(subset_count) is none { return none }

  bounds = deck.shares(deck.hand_size, 256)
  blocks = BlockLesson(lesson, deck)
  var unused = List.filled(block_words * hand_count, u64(0))
  parallel.parts(edit unused, bounds.map(rank => block_words * rank), (share, edit out) => {
    var at = 0
    blocks.each_hand(bounds[share], bounds[share + 1], (_, _, puzzles) => {
      block.store(edit out, at, puzzles)
      at += 1
    })
  })

  SurveyedStock { lesson, blocks, unused }
}

pub SurveyedStock is Stock {
  fn look_at(edit self, hand: Cards, edit pool: Pool) { @fill(hand, edit pool) }

  fn choose(edit self, _hand: Cards, target: Value) {
    @unused[block_words * @rank + (target >> 6)] &= ~(u64(1) << (target & 63))
    @chosen.push(Choice { order: @chosen.size, rank: @rank, target })
  }

  fn puzzles(edit self) -> List<Puzzle> {
    @unused = []

    // Every one of the puzzles needs the operation that's being taught.
    doubted = @lesson.rules.operations.filter(operation => operation != @lesson.taught)
    without =
      parallel.map(doubted, banned => BlockTables(@blocks.deck, @lesson.rules.without(banned)))

    // Hands with close ranks share most of their tables, which then stay in the processor's cache.
    @chosen.sort_by_int(choice => choice.rank)
    var solved = List<Puzzle?>.filled(@chosen.size, none)
    solved.parallel_chunks(128, (first, edit batch) => {
      var search = BlockSearch(@blocks.deck, @blocks.tables)
      for at, edit puzzle in batch {
        puzzle = @solve(edit search, @chosen[first + at], doubted, without)
      }
    })

    var places = List.filled_by(solved.size, at => at)
    places.sort_by_int(
      at => (solved[at]?.answer.card_count() else 0) * solved.size + @chosen[at].order
    )
    places.map(at => solved[at].take() else panic("each place is taken once"))
  }
}

simd fn SurveyedStock.fill(edit self, hand: Cards, edit pool: Pool) {
  deck = @blocks.deck
  kinds = deck.kinds(hand)
  @rank = deck.rank(kinds[..hand.size])
  puzzles = block.load(@unused, @rank)
  deck.place(kinds, hand.size, edit @run)
  easy = @blocks.within(2, @run, kinds[0], puzzles)
  not_hard = @blocks.within(3, @run, kinds[0], puzzles)
  pool.set(:easy, easy)
  pool.set(:medium, block.difference(not_hard, easy))
  pool.set(:hard, block.difference(puzzles, not_hard))
}

// `without` has tables that ban each of the doubted operations.
fn SurveyedStock.solve(
  self,
  edit search: BlockSearch,
  choice: Choice,
  doubted: [Operation],
  without: [BlockTables],
) -> Puzzle {
  deck = @blocks.deck
  hand = deck.subset_at(deck.hand_size, choice.rank)
  search.start_hand(hand)
  var steps = List<Step>()
  search.find_steps(choice.target, edit steps)
  answer = Answer.check(deck.cards(hand[..deck.hand_size]), choice.target, @lesson.rules, steps)
    else panic("the answer for {choice.target} breaks the rules")

  // An answer that doesn't use the operation already shows that it isn't needed.
  needs = @lesson.rules.operations.filter(operation => {
    answer.has_operation(operation)
      and (doubted.find(operation) is not some(at)
        or not search.is_made_in(without[at], choice.target))
  })

  Puzzle { answer, needs }
}
