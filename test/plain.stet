// A plain version for hands that are too large to play out, as src/model.tests does. It tries every
// pair of totals from every two piles of the cards. It has no bitsets and no shortcuts, shares
// nothing between hands, and calls none of the program's code.
import /src/rules { Operation, Rules, Value }

pub fn outcome(left: Int, operation: Operation, right: Int, limit: Int) -> Int? {
  exact = match operation {
    :add => left + right
    :subtract => left - right
    :multiply => left * right
    :divide => if right != 0 and left % right == 0 { left / right } else { return none }
  }

  if 0 <= exact <= limit { exact } else { none }
}

// Returns the fewest cards that make each total.
pub fn fewest_cards(hand: [Value], rules: Rules) -> Map<Int, Int> {
  // A pile has a bit for each card, and its totals take all of those cards.
  var totals = List<List<Int>>.filled(1 << hand.size, []), fewest = Map<Int, Int>()
  for pile in 1..1 << hand.size {
    card_count = pile.count_ones()
    totals[pile] = if card_count == 1 {
      [hand[pile.trailing_zeros()]]
    } else {
      joined(pile, totals, rules)
    }

    for total in totals[pile] {
      fewest[total] = min(fewest.get(total) else card_count, card_count)
    }
  }

  fewest
}

pub fn totals_without(banned: Operation, hand: [Value], rules: Rules) -> Set<Int> {
  operations = rules.operations.filter(operation => operation != banned)
  Set.of(fewest_cards(hand, Rules { operations, limit: rules.limit }).keys())
}

fn joined(pile: Int, totals: [List<Int>], rules: Rules) -> List<Int> {
  var is_made = List.filled(rules.limit + 1, false), made = List<Int>()
  for part in 1..pile {
    if part & pile != part { continue }
    for operation in rules.operations {
      for left in totals[part] {
        for right in totals[pile - part] {
          total = outcome(left, operation, right, rules.limit) else continue
          if not is_made[total] { made.push(total) }
          is_made[total] = true
        }
      }
    }
  }

  made
}
