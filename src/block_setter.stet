// Answers and labels the puzzles that were chosen from a surveyed deck, on all cores.
import parallel
import ./answer { Answer }
import ./block_pools { BlockLesson }
import ./block_search { BlockSearch }
import ./block_tables { BlockTables }
import ./deck { Deck }
import ./puzzle { Lesson, Puzzle }
import ./rules { Operation, Step }
import ./stock { Choice }

pub data BlockSetter { lesson: read Lesson, blocks: read BlockLesson, without: List<BlockTables?> }

// Returns the tables that ban each operation, or none if it's banned already or is being taught.
pub fn tables_without(lesson: Lesson, deck: Deck) -> List<BlockTables?> {
  parallel.map(Operation.all, banned => {
    if not lesson.rules.permits(banned) or banned == lesson.taught { return none }
    some(BlockTables(deck, lesson.rules.without(banned)))
  })
}

// Returns those with the shortest answers first, and otherwise in the order that they were chosen.
pub fn BlockSetter.puzzles(self, take choices: List<Choice>) -> List<Puzzle> {
  // Hands with close ranks share most of their tables, which then stay in the processor's cache.
  var by_rank = choices
  by_rank.sort_by_int(choice => choice.rank)
  var solved = List<Puzzle?>.filled(by_rank.size, none)
  solved.parallel_chunks(128, (first, edit batch) => {
    var search = BlockSearch(@blocks.deck, @blocks.tables), steps = List<Step>()
    for at, edit puzzle in batch {
      puzzle = @solve(by_rank[first + at], edit search, edit steps)
    }
  })

  var places = List.filled_by(solved.size, at => at)
  places.sort_by_int(at => {
    puzzle = solved[at] else panic("every choice was solved")
    puzzle.answer.card_count() * solved.size + by_rank[at].order
  })

  places.map(at => solved[at].take() else panic("each place is taken once"))
}

fn BlockSetter.solve(
  self,
  choice: Choice,
  edit search: BlockSearch,
  edit steps: List<Step>,
) -> Puzzle {
  deck = @blocks.deck
  hand = deck.subset_at(deck.hand_size, choice.rank)
  search.start_hand(hand)
  steps.clear()
  always_used = search.find_steps(choice.target, edit steps)
  answer = Answer.check(deck.cards(hand[..deck.hand_size]), choice.target, @lesson.rules, steps)
    else panic("the answer for {choice.target} breaks the rules")

  // An operation that all of the shortest answers use is needed, unless a longer one avoids it.
  needs = @lesson.rules.operations.filter(operation => {
    if (always_used >> Int(operation)) & 1 == 0 { return false }
    if answer.card_count() == deck.hand_size { return true }
    @without[Int(operation)] is not some(tables) or not search.is_made_in(tables, choice.target)
  })

  Puzzle { answer, needs }
}
