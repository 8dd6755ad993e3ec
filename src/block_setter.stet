// Answers and labels the puzzles that were chosen from a surveyed deck, on all cores.
import parallel
import ./answer { Answer, solves }
import ./block
import ./block_pools { BlockLesson }
import ./block_search { BlockSearch, are_needed_within }
import ./block_tables { BlockTables, suits_blocks }
import ./deck { Deck }
import ./lesson { Lesson }
import ./puzzle { Puzzle, is_needed }
import ./rules { Operation, Rules, Step }
import ./shortcuts { is_within }
import ./solvable { can_make }
import ./stock { Choice }

// Returns the tables that ban each operation, or none if it's banned already or is being taught.
pub fn tables_without(lesson: Lesson, deck: Deck) -> List<BlockTables?> {
  proved require suits_blocks(lesson.rules) and lesson.has_deck(deck)
  claim are_without(result, lesson, deck)

  prove is_within(deck.all_cards, lesson.rules.limit)
  parallel.map(Operation.all, banned => {
    if not lesson.rules.permits(banned) or lesson.taught == :operation(banned) { return none }
    some(BlockTables(deck, lesson.rules.without(banned)))
  })
}

pub spec fn are_without(without: [BlockTables?], lesson: Lesson, deck: Deck) -> Bool {
  without.size == 4 and every banned: Operation {
    if without[Int(banned)] is some(tables) {
      tables.are_for(deck, lesson.rules.without(banned))
    } else {
      not lesson.rules.operations.has(banned) or lesson.taught == :operation(banned)
    }
  }
}

// Returns those with the shortest answers first, and otherwise in the order that they were chosen.
pub fn set_puzzles(
  lesson: Lesson,
  blocks: BlockLesson,
  take without: List<BlockTables?>,
  take choices: List<Choice>,
) -> List<Puzzle> {
  proved require blocks.lesson == lesson and are_without(without, lesson, blocks.deck)
  proved require every choice in choices { choice.is_puzzle(blocks) }
  claim every puzzle in result { puzzle.is_honest() and puzzle.answer.rules == lesson.rules }

  // Hands with close ranks share most of their tables, which then stay in the processor's cache.
  choices.sort_by_int(choice => choice.rank)
  prove every choice in choices { choice.is_puzzle(blocks) }
  var solved = List<Puzzle?>.filled(choices.size, none)
  solved.parallel_chunks(128, (first, edit batch) => {
    invariant are_honest(solved, lesson.rules)

    solve_batch(lesson, blocks, without, choices[first..first + batch.size], edit batch)
  })

  _ = take without  // The sorted puzzles can have this memory.
  var places = List.filled_by(solved.size, at => at)
  places.sort_by_int(at => {
    puzzle = solved[at] else panic("every choice was solved")
    puzzle.answer.card_count() * solved.size + choices[at].order
  })

  var puzzles = List<Puzzle>()
  puzzles.reserve(places.size)
  for at in places {
    invariant are_honest(solved, lesson.rules)

    puzzles.push(solved[at].take() else panic("each place is taken once"))
  }

  puzzles
}

spec fn are_honest(solved: [Puzzle?], rules: Rules) -> Bool {
  every place in solved {
    place is not some(puzzle) or puzzle.is_honest() and puzzle.answer.rules == rules
  }
}

fn solve_batch(
  lesson: Lesson,
  blocks: BlockLesson,
  without: [BlockTables?],
  choices: [Choice],
  edit batch: [Puzzle?],
) {
  proved require blocks.lesson == lesson and are_without(without, lesson, blocks.deck)
  proved require every choice in choices { choice.is_puzzle(blocks) }
  claim are_honest(batch, lesson.rules)

  var solver = Solver {
    lesson,
    blocks,
    without,
    search: BlockSearch(blocks.deck, blocks.tables, lesson.rules),
  }

  for at, edit puzzle in batch { puzzle = solver.solve(choices[at]) }
}

type Solver {
  lesson: read Lesson,
  blocks: read BlockLesson,
  without: [BlockTables?],
  search: BlockSearch,
  steps: List<Step> = [],
}
  claim @blocks.lesson == @lesson and are_without(@without, @lesson, @blocks.deck)
  claim @search.deck == @blocks.deck and @search.rules == @lesson.rules

fn Solver.solve(edit self, choice: Choice) -> Puzzle {
  proved require choice.is_puzzle(@blocks)
  claim @blocks == old @blocks
    and result.is_honest()
    and result.answer.rules == @blocks.lesson.rules

  (deck, rules, target) = (@blocks.deck, @lesson.rules, choice.target)
  kinds = deck.subset_at(deck.hand_size, choice.rank)
  hand = deck.cards(kinds[..deck.hand_size])
  prove @lesson.has_puzzle(hand, target)
  @search.start_hand(kinds)
  @steps.clear()
  always_used = @search.find_steps(target, edit @steps)
  answer =
    Answer.check(hand, target, rules, @steps) else panic("the answer for {target} breaks the rules")
  proof puzzle.none_is_shorter(answer, hand)

  needs = rules.operations.filter(
    operation => @needs(operation, always_used, answer.card_count(), target)
  )
  prove every operation: Operation {
    needs.has(operation) == is_needed(:operation(operation), answer)
  } by {
    puzzle.needed_unless_made_without(:operation(operation), answer, hand)
    prove solves(answer.steps, hand, target, rules)
    prove if is_needed(:operation(operation), answer) { rules.operations.has(operation) }
    prove if rules.operations.has(operation) {
      needs.has(operation) == not can_make(hand, target, rules.without(operation))
    }
  }

  Puzzle { answer, needs }
}

// An operation that all of the shortest answers use is needed, unless a longer one avoids it.
inline fn Solver.needs(
  self,
  operation: Operation,
  always_used: u8,
  card_count: Int,
  target: block.Number,
) -> Bool {
  spec hand = @search.hand
  spec rules = @lesson.rules
  claim if hand.size == @lesson.hand_size
      and card_count <= hand.size
      and rules.operations.has(operation)
      and @lesson.has_puzzle(hand, target)
      and are_needed_within(always_used, hand, card_count, target, rules) {
    result == not can_make(hand, target, rules.without(operation))
  }

  if (always_used >> Int(operation)) & 1 == 0 { return false }
  if card_count == @lesson.hand_size { return true }
  @without[Int(operation)] is not some(tables) or not @search.is_made_in(tables, target)
}
