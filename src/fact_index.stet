// Multiplying and dividing two whole sets within the times tables. Those allow so few steps that
// it's quickest to list them all, under each number that they take.
import ./bitset { Bitset }
import ./rules { Rules, Step, Value, is_legal }
import ./times_tables { largest_multiplier, largest_table }
import ./work

pub type FactIndex { by_number: List<List<Link>> }

// The rest of a step that takes some number, on either side.
data Link { partner: Value, outcome: Value }

spec fn FactIndex.links(self, number: Value, link: Link) -> Bool {
  number < @by_number.size and @by_number[number].has(link)
}

spec fn is_linked(step: Step, number: Value, link: Link) -> Bool {
  step.outcome == link.outcome
    and (step.left == number and step.right == link.partner
      or step.right == number and step.left == link.partner)
}

// It has just the steps that multiply or divide within the rules.
pub spec fn FactIndex.is_of(self, rules: Rules) -> Bool {
  opaque
  every number: Value {
    every link: Link {
      @links(number, link) == any step: Step {
        step.operation.scales() and is_legal(step, rules) and is_linked(step, number, link)
      }
    }
  }
}

// One of those steps gives n from a member of each set, in either order.
pub spec fn is_fact_to(n: Int, few: Bitset, many: Bitset, rules: Rules) -> Bool {
  any step: Step {
    step.operation.scales()
      and is_legal(step, rules)
      and step.outcome == n
      and (few.holds(step.left) and many.holds(step.right)
        or many.holds(step.left) and few.holds(step.right))
  }
}

// Returns none if the rules have no times tables.
pub fn FactIndex.of(rules: Rules) -> FactIndex? {
  claim (result is none) == (rules.times_tables is none)
  claim if result is some(index) { index.is_of(rules) }

  tables = try rules.times_tables
  steps = tables.facts().filter(fact => rules.allows(fact))
  prove every step: Step {
    steps.has(step) == (step.operation.scales() and is_legal(step, rules))
  }

  var by_number = List<List<Link>>.filled(largest_table * largest_multiplier + 1, [])
  for at, step in steps {
    invariant every number: Value {
      every link: Link {
        (number < by_number.size and by_number[number].has(link))
          == any i in 0..at { is_linked(steps[i], number, link) }
      }
    }

    by_number[step.left].push_unique(Link { partner: step.right, outcome: step.outcome })
    by_number[step.right].push_unique(Link { partner: step.left, outcome: step.outcome })
  }

  FactIndex { by_number }
}

// Adds what the facts make from a member of each set, in either order, and returns the work that it
// did. It's quickest if `few` is the smaller set.
pub fn FactIndex.add_outcomes(self, edit totals: Bitset, few: Bitset, many: Bitset) -> Int {
  claim every rules: Rules {
    if @is_of(rules) {
      every n: Int {
        totals.holds(n) == ((old totals).holds(n) or is_fact_to(n, few, many, rules))
      }
    }
  }

  var spent = work.per_operation
  for number in few.rising() {
    invariant every n: Int {
      if _rest.has_left(n) { few.holds(n) }
    }

    invariant every n: Int {
      totals.holds(n)
        == ((old totals).holds(n) or any done: Value {
          few.holds(done) and not _rest.has_left(done) and @leads_to(n, done, many)
        })
    }

    links = @by_number.get(number) else break
    add_linked(edit totals, links, many)
    spent += work.per_member + work.per_pair * links.size
  }

  prove every rules: Rules {
    every n: Int {
      if @is_of(rules) {
        is_fact_to(n, few, many, rules)
          == any number: Value { few.holds(number) and @leads_to(n, number, many) }
      }
    }
  } by {
    @links_are_facts(n, few, many, rules)
  }

  spent
}

proof fn FactIndex.links_are_facts(self, n: Int, few: Bitset, many: Bitset, rules: Rules) {
  require @is_of(rules)
  claim is_fact_to(n, few, many, rules)
    == any number: Value { few.holds(number) and @leads_to(n, number, many) }

  prove every step: Step {
    if step.operation.scales() and is_legal(step, rules) {
      @links(step.left, Link { partner: step.right, outcome: step.outcome })
        and @links(step.right, Link { partner: step.left, outcome: step.outcome })
    }
  }
}

spec fn FactIndex.leads_to(self, n: Int, number: Value, partners: Bitset) -> Bool {
  any link: Link {
    @links(number, link) and partners.holds(link.partner) and link.outcome == n
  }
}

inline fn add_linked(edit totals: Bitset, links: [Link], partners: Bitset) {
  claim every n: Int {
    totals.holds(n)
      == ((old totals).holds(n)
        or any link in links { partners.holds(link.partner) and link.outcome == n })
  }

  for link in links {
    if partners.has(link.partner) { totals.add(link.outcome) }
  }
}
