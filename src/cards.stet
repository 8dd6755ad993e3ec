// Choosing among cards. Two cards with the same number are interchangeable, so choices that differ
// only in which of them they take count as one.
import ./rules { Value }

// Keeping them in order gives each choice one spelling, under which hands can share its table.
pub type Cards = List<Value> where it.is_sorted()

pub type Subsets { cards: [Value], positions: List<Int>, is_done: Bool }

// Lists each different choice of `size` cards, in rising order.
pub fn subsets(cards: Cards, size: Size) -> Subsets {
  require size <= cards.size

  Subsets { cards, positions: List.filled_by(size, at => at), is_done: false }
}

pub Subsets is Iterator {
  fn next(edit self) -> Cards? {
    if @is_done { return none }
    subset = @positions.map(at => @cards[at])
    @advance()
    subset  // allow(slow-guard): a subset has only a few cards
  }
}

// Raises the last card that can be raised, and follows it with the lowest cards that are left.
fn Subsets.advance(edit self) {
  for slot in reverse 0..@positions.size {
    var higher = @positions[slot] + 1
    while higher < @cards.size and @cards[higher] == @cards[higher - 1] { higher += 1 }
    if @cards.size - higher < @positions.size - slot { continue }

    for offset, edit position in @positions[slot..] { position = higher + offset }
    return
  }

  @is_done = true
}

// Visits each way of dividing the cards into two piles, once, with the smaller pile first.
pub fn each_split(cards: Cards, visit: fn(Cards, Cards)) {
  for size in 1..=cards.size / 2 {
    for few in subsets(cards, size) {
      many = others(cards, few)
      if few.size < many.size or few <= many { visit(few, many) }
    }
  }
}

fn others(cards: Cards, taken: Cards) -> Cards {
  var rest = List<Value>(), passed = 0
  for card in cards {
    if taken.get(passed) == card { passed += 1 } else { rest.push(card) }
  }

  rest
}
