// Multiplying and dividing two whole sets within the times tables. Those allow so few steps that
// it's quickest to list them all, under each number that they take.
import ./bitset { Bitset }
import ./rules { Rules, Value }
import ./times_tables { largest_multiplier, largest_table }
import ./work

pub type FactIndex { by_number: List<List<Link>> }

// The rest of a step that takes some number, on either side.
data Link { partner: Value, outcome: Value }

// Returns none if the rules have no times tables.
pub fn FactIndex.of(rules: Rules) -> FactIndex? {
  tables = try rules.times_tables
  var by_number = List<List<Link>>.filled(largest_table * largest_multiplier + 1, [])
  for step in tables.facts().filter(fact => rules.allows(fact)) {
    by_number[step.left].push_unique(Link { partner: step.right, outcome: step.outcome })
    by_number[step.right].push_unique(Link { partner: step.left, outcome: step.outcome })
  }

  FactIndex { by_number }
}

// Adds what the facts make from a member of each set, in either order, and returns the work that it
// did. It's quickest if `few` is the smaller set.
pub fn FactIndex.add_outcomes(self, edit totals: Bitset, few: Bitset, many: Bitset) -> Int {
  var spent = work.per_operation
  for number in few.rising() {
    links = @by_number.get(number) else break
    for link in links {
      if many.has(link.partner) { totals.add(link.outcome) }
    }

    spent += work.per_member + work.per_pair * links.size
  }

  spent
}
