import ./model { WideLesson }
import ./tables { Tables }

test "each table has what the general tables reach with those cards" (drawn: WideLesson) {
  lesson = drawn.lesson()
  if lesson.rules.limit > block.largest_number { return }

  deck = Deck.of(lesson.deck, lesson.hand_size) else return
  tables = BlockTables(deck, lesson.rules)
  var general = Tables(lesson.rules)
  for size in 1..deck.hand_size {
    for rank in 0..deck.subset_count(size) {
      cards = deck.cards(deck.subset_at(size, rank)[..size])
      table = block.load(tables.words, deck.first_slot(size) + rank)
      totals = block.rising(table).list()
      expected = general.explore(cards, Range { low: 0, high: lesson.rules.limit }).all
      expect totals == expected.members()
    }
  }
}
