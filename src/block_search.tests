import ./model { WideLesson }
import ./range { Range }
import ./setter { Setter }

test "a search in blocks finds the general search's answers and labels" (drawn: WideLesson) {
  lesson = drawn.lesson()
  (hand, rules) = (lesson.deck.last_items(lesson.hand_size).list(), lesson.rules)
  if rules.limit > largest_number { return }

  deck = Deck.of(hand, hand.size) else return
  tables = BlockTables(deck, rules)
  without = Operation.all.map(banned => BlockTables(deck, rules.without(banned)))
  var setter = Setter(rules), search = BlockSearch(deck, tables, rules)
  search.start_hand(deck.subset_at(hand.size, 0))
  for puzzle in setter.puzzles(hand, Range { low: 0, high: rules.limit }) {
    var steps = List<Step>()
    always_used = search.find_steps(puzzle.answer.target, edit steps)
    expect steps == puzzle.answer.steps
    for banned in Operation.all {
      is_made = search.is_made_in(without[Int(banned)], puzzle.answer.target)
      expect is_made == not puzzle.needs.has(banned)
      is_always_used = (always_used >> Int(banned)) & 1 == 1
      if puzzle.answer.card_count() == hand.size { expect is_always_used == not is_made }
      if not is_always_used { expect is_made }
    }
  }
}
