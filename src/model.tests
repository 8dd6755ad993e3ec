// The plain version, written from the spec's words. It calls none of the program's code.
import ./cards { Cards }
import ./rules { Operation, Rules, Value }

type Pip = Int where 0 <= it <= 12
type Headroom = Int where 0 <= it <= 200

// A hand and rules that are small enough for the plain version.
pub type Game { pips: [Pip; 4], is_short: Bool, is_permitted: [Bool; 4], headroom: Headroom }

pub fn Game.hand(self) -> Cards {
  @pips[..if @is_short { 3 } else { 4 }].map(pip => Value(pip)).sorted()
}

pub fn Game.rules(self) -> Rules {
  operations = Operation.all.filter(operation => @is_permitted[Int(operation)])
  Rules { operations, limit: 12 + @headroom }
}

pub fn plain_outcome(left: Int, operation: Operation, right: Int, limit: Int) -> Int? {
  outcome = match operation {
    :add => left + right
    :subtract => left - right
    :multiply => left * right
    :divide => if right != 0 and left % right == 0 { left / right } else { return none }
  }

  if 0 <= outcome <= limit { outcome } else { none }
}

// Returns the fewest cards that make each total. It plays every game that a child could, with no
// subsets and no tables: pick up two numbers, put down their outcome, and go on.
pub fn fewest_cards(hand: [Value], rules: Rules) -> Map<Int, Int> {
  var fewest = Map<Int, Int>()
  for card in hand { fewest[card] = 1 }
  play(hand.map(card => Pile { total: card, card_count: 1 }), rules, edit fewest)
  fewest
}

data Pile { total: Int, card_count: Int }

fn play(piles: [Pile], rules: Rules, edit fewest: Map<Int, Int>) {
  for i, left in piles {
    for j, right in piles {
      if i == j { continue }
      for operation in rules.operations {
        total = plain_outcome(left.total, operation, right.total, rules.limit) else continue
        card_count = left.card_count + right.card_count
        fewest[total] = min(fewest.get(total) else card_count, card_count)

        var next = copy piles
        next[i] = Pile { total, card_count }
        next.remove(j)
        play(next, rules, edit fewest)
      }
    }
  }
}

pub fn totals_without(banned: Operation, hand: [Value], rules: Rules) -> Set<Int> {
  operations = rules.operations.filter(operation => operation != banned)
  Set.of(fewest_cards(hand, Rules { operations, limit: rules.limit }).keys())
}
