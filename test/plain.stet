// A plain version for hands that are too large to play out, as src/model.tests does. It tries every
// pair of totals from every two piles of the cards. It has no bitsets and no shortcuts, shares
// nothing between hands, and calls none of the program's code.
import /src/rules { Operation, Rules, Value }

pub fn outcome(left: Int, operation: Operation, right: Int, rules: Rules) -> Int? {
  exact = match operation {
    :add => left + right
    :subtract => left - right
    :multiply => left * right
    :divide => if right != 0 and left % right == 0 { left / right } else { return none }
  }

  if not (0 <= exact <= rules.limit) { return none }
  if rules.times_tables is some(tables)
      and operation is :multiply | :divide
      and not tables.known.any(table => is_fact(left, operation, right, table)) {
    return none
  }

  exact
}

// The facts of the 5 table are 5 × 1 to 5 × 12, either way round, and the divisions that undo them.
pub fn is_fact(left: Int, operation: Operation, right: Int, table: Int) -> Bool {
  for times in 1..=12 {
    is_match = match operation {
      :add | :subtract => false
      :multiply => left == table and right == times or left == times and right == table
      :divide => left == table * times and (right == table or right == times)
    }

    if is_match { return true }
  }

  false
}

// The steps that a label names: the facts of a table, and perhaps only those of one operation.
pub data Label { table: Int, operation: Operation? }

pub fn Label.names(self, left: Int, operation: Operation, right: Int) -> Bool {
  is_fact(left, operation, right, @table) and (@operation else operation) == operation
}

// Returns the fewest cards that make each total, without any step that `avoided` names.
pub fn fewest_cards(hand: [Value], rules: Rules, avoided: Label? = none) -> Map<Int, Int> {
  // A pile has a bit for each card, and its totals take all of those cards.
  var totals = List<List<Int>>.filled(1 << hand.size, []), fewest = Map<Int, Int>()
  for pile in 1..1 << hand.size {
    card_count = pile.count_ones()
    totals[pile] = if card_count == 1 {
      [hand[pile.trailing_zeros()]]
    } else {
      joined(pile, totals, rules, avoided)
    }

    for total in totals[pile] {
      fewest[total] = min(fewest.get(total) else card_count, card_count)
    }
  }

  fewest
}

pub fn totals_without(banned: Operation, hand: [Value], rules: Rules) -> Set<Int> {
  operations = rules.operations.filter(operation => operation != banned)
  Set.of(fewest_cards(hand, Rules { ..rules, operations }).keys())
}

fn joined(pile: Int, totals: [List<Int>], rules: Rules, avoided: Label?) -> List<Int> {
  var is_made = List.filled(rules.limit + 1, false), made = List<Int>()
  for part in 1..pile {
    if part & pile != part { continue }
    for operation in rules.operations {
      for left in totals[part] {
        for right in totals[pile - part] {
          total = outcome(left, operation, right, rules) else continue
          if avoided is some(label) and label.names(left, operation, right) { continue }
          if not is_made[total] { made.push(total) }
          is_made[total] = true
        }
      }
    }
  }

  made
}
