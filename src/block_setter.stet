// Answers and labels the puzzles that were chosen from a surveyed deck, on all cores.
import parallel
import ./answer { Answer }
import ./block
import ./block_pools { BlockLesson }
import ./block_search { BlockSearch }
import ./block_tables { BlockTables }
import ./deck { Deck }
import ./puzzle { Lesson, Puzzle }
import ./rules { Operation, Step }
import ./stock { Choice }

// Returns the tables that ban each operation, or none if it's banned already or is being taught.
pub fn tables_without(lesson: Lesson, deck: Deck) -> List<BlockTables?> {
  proved require lesson.rules.limit <= block.largest_number

  parallel.map(Operation.all, banned => {
    if not lesson.rules.permits(banned) or banned == lesson.taught { return none }
    some(BlockTables(deck, lesson.rules.without(banned)))
  })
}

// Returns those with the shortest answers first, and otherwise in the order that they were chosen.
pub fn set_puzzles(
  lesson: Lesson,
  blocks: BlockLesson,
  take without: List<BlockTables?>,
  take choices: List<Choice>,
) -> List<Puzzle> {
  // Hands with close ranks share most of their tables, which then stay in the processor's cache.
  choices.sort_by_int(choice => choice.rank)
  var solved = List<Puzzle?>.filled(choices.size, none)
  solved.parallel_chunks(128, (first, edit batch) => {
    var solver = Solver {
      lesson,
      deck: blocks.deck,
      without,
      search: BlockSearch(blocks.deck, blocks.tables),
    }

    for at, edit puzzle in batch { puzzle = solver.solve(choices[first + at]) }
  })

  _ = take without  // The sorted puzzles can have this memory.
  var places = List.filled_by(solved.size, at => at)
  places.sort_by_int(at => {
    puzzle = solved[at] else panic("every choice was solved")
    puzzle.answer.card_count() * solved.size + choices[at].order
  })

  places.map(at => solved[at].take() else panic("each place is taken once"))
}

data Solver {
  lesson: read Lesson,
  deck: read Deck,
  without: [BlockTables?],
  search: BlockSearch,
  steps: List<Step> = [],
}

fn Solver.solve(edit self, choice: Choice) -> Puzzle {
  size = @deck.hand_size
  hand = @deck.subset_at(size, choice.rank)
  @search.start_hand(hand)
  @steps.clear()
  always_used = @search.find_steps(choice.target, edit @steps)
  answer = Answer.check(@deck.cards(hand[..size]), choice.target, @lesson.rules, @steps)
    else panic("the answer for {choice.target} breaks the rules")

  // An operation that all of the shortest answers use is needed, unless a longer one avoids it.
  needs = @lesson.rules.operations.filter(operation => {
    if (always_used >> Int(operation)) & 1 == 0 { return false }
    if answer.card_count() == size { return true }
    @without[Int(operation)] is not some(tables) or not @search.is_made_in(tables, choice.target)
  })

  Puzzle { answer, needs }
}
