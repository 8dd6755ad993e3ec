// Choosing among cards. Two cards with the same number are interchangeable, so choices that differ
// only in which of them they take count as one.
part proofs/cards

import ./rules { Value }

// Keeping them in order gives each choice one spelling, under which hands can share its table.
pub type Cards = List<Value> where it.is_sorted()

// The pile has no number more often than the cards do.
pub spec fn is_part_of(pile: [Value], cards: [Value]) -> Bool {
  every n: Value { pile.count_of(n) <= cards.count_of(n) }
}

// The two piles have all of the cards between them, and neither is empty.
pub spec fn is_split(cards: [Value], first: [Value], second: [Value]) -> Bool {
  first.size > 0
    and second.size > 0
    and first.size + second.size == cards.size
    and every n: Value { first.count_of(n) + second.count_of(n) == cards.count_of(n) }
}

pub type Subsets { cards: [Value], positions: List<Int>, is_done: Bool }
  claim is_rising(@cards)
  claim are_positions(@positions, @cards.size)

pub spec fn Subsets.has_left(self, pile: [Value]) -> Bool {
  not @is_done
    and is_choice(pile, @cards, @positions.size)
    and not comes_before(pile, chosen(@cards, @positions))
}

// Lists each different choice of `size` cards, in rising order.
pub fn subsets(cards: Cards, size: Size) -> Subsets {
  require size <= cards.size
  claim every pile: Cards {
    result.has_left(pile) == (pile.size == size and is_part_of(pile, cards))
  }

  positions = List.filled_by(size, at => at)
  prove every pile: Cards {
    if is_part_of(pile, cards) and pile.size == size {
      not comes_before(pile, chosen(cards, positions))
    }
  } by {
    none_is_lower(pile, cards)
  }

  Subsets { cards, positions, is_done: false }
}

pub Subsets is Iterator {
  fn next(edit self) -> Cards? {
    claim every pile: Cards {
      (old self).has_left(pile) == (@has_left(pile) or result == pile)
    }

    claim if result is some(pile) { not @has_left(pile) }
    claim if result is none {
      every pile: Cards { not @has_left(pile) }
    }

    if @is_done { return none }
    subset = @positions.map(at => @cards[at])
    proof chosen_is_choice(@cards, @positions)
    @is_done = not advance(@cards, edit @positions)
    subset  // allow(slow-guard): a subset has only a few cards
  }
}

// Raises the last card that can be raised, and follows it with the lowest cards that are left.
// Returns false if there's none.
fn advance(cards: [Value], edit positions: [Int]) -> Bool {
  proved require is_rising(cards), are_positions(positions, cards.size)
  spec before = chosen(cards, old positions)
  claim are_positions(positions, cards.size)
  claim every pile: Cards {
    if is_choice(pile, cards, positions.size) {
      (result and not comes_before(pile, chosen(cards, positions)))
        == (not comes_before(pile, before) and pile != before)
    }
  }

  for slot in reverse 0..positions.size {
    invariant every pile: Cards {
      every later in slot..positions.size {
        if is_choice(pile, cards, positions.size) { not is_first_lower_at(before, pile, later) }
      }
    }

    var higher = positions[slot] + 1
    while higher < cards.size and cards[higher] == cards[higher - 1] {
      invariant positions[slot] < higher <= cards.size
        and cards[higher - 1] == cards[positions[slot]]

      higher += 1
    }

    if cards.size - higher < positions.size - slot {
      prove every pile: Cards {
        if is_choice(pile, cards, positions.size) { not is_first_lower_at(before, pile, slot) }
      } by {
        rest_fits_above(pile, cards, slot, higher)
      }

      continue
    }

    for offset, edit position in positions[slot..] { position = higher + offset }
    prove every pile: Cards {
      if is_choice(pile, cards, positions.size) {
        not comes_before(pile, chosen(cards, positions))
          == (not comes_before(pile, before) and pile != before)
      }
    } by {
      rest_fits_above(pile, cards, slot, higher)
      nothing_between(before, chosen(cards, positions), pile, slot)
    }

    return true
  }

  false
}

pub data Split { few: Cards, many: Cards }

// Returns each way of dividing the cards into two piles, once, with the smaller pile first.
pub fn splits(cards: Cards) -> List<Split> {
  claim every split in result { is_split(cards, split.few, split.many) }
  claim every first: Cards {
    every second: Cards {
      if is_split(cards, first, second) {
        has_split(result, first, second) or has_split(result, second, first)
      }
    }
  }

  var found = List<Split>()
  for size in 1..cards.size / 2 + 1 {
    invariant every split in found { is_split(cards, split.few, split.many) }
    invariant every first: Cards {
      every second: Cards {
        if is_split(cards, first, second) and goes_first(first, second) and first.size < size {
          has_split(found, first, second)
        }
      }
    }

    for few in subsets(cards, size) {
      invariant every pile: Cards {
        if _rest.has_left(pile) { pile.size == size and is_part_of(pile, cards) }
      }

      invariant every split in found { is_split(cards, split.few, split.many) }
      invariant every first: Cards {
        every second: Cards {
          if is_split(cards, first, second)
              and goes_first(first, second)
              and first.size <= size
              and not _rest.has_left(first) {
            has_split(found, first, second)
          }
        }
      }

      many = others(cards, few)
      prove every second: Cards {
        if is_split(cards, few, second) { second == many }
      } by {
        same_counts_are_equal(second, many)
      }

      if few.size < many.size or few <= many { found.push(Split { few, many }) }
    }
  }

  found
}

pub spec fn has_split(splits: [Split], few: [Value], many: [Value]) -> Bool {
  any split in splits { split.few == few and split.many == many }
}

spec fn goes_first(first: Cards, second: Cards) -> Bool {
  first.size < second.size or first.size == second.size and first <= second
}

fn others(cards: Cards, taken: Cards) -> Cards {
  proved require is_part_of(taken, cards)
  claim result.size + taken.size == cards.size
  claim every n: Value { result.count_of(n) + taken.count_of(n) == cards.count_of(n) }

  var rest = List<Value>(), passed = 0
  for at, card in cards {
    invariant 0 <= passed <= taken.size and rest.size + passed == at
    invariant every n: Value {
      rest.count_of(n) + taken[..passed].count_of(n) == cards[..at].count_of(n)
    }

    invariant is_part_of(taken[passed..], cards[at..])

    proof skip_lowest(taken[passed..], cards[at..])
    if taken.get(passed) == card { passed += 1 } else { rest.push(card) }
  }

  rest
}
