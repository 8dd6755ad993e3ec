// What a teacher allows in a single step of arithmetic.
import ./times_tables { Facts, TimesTables }
import ./topic { Topic }

// The spec sets no largest number. This range is a machine word's: a table spends one bit on each
// number, so at the top of the range a single table takes 512 MB.
pub type Value = Int where 0 <= it < 1 << 32

// The operations, from the gentlest to the hardest.
pub table Operation | symbol: Str | noun: Str {
  add               | "+"         | "addition"
  subtract          | "-"         | "subtraction"
  multiply          | "×"         | "multiplication"
  divide            | "÷"         | "division"
}

pub fn Operation.scales(self) -> Bool { self is :multiply | :divide }

pub data Rules {
  operations: List<Operation>,
  limit: Value,
  // If there are any, each step that multiplies or divides has to be one of their facts. Every
  // answer keeps its rules, so they share one copy.
  times_tables: Frozen<TimesTables>? = none,
}

pub fn Rules.permits(self, operation: Operation) -> Bool { @operations.has(operation) }

// The same as a list of operations, for hot loops to test. It's only for rules with no times
// tables.
pub data Permitted { add: Bool, subtract: Bool, multiply: Bool, divide: Bool }

pub spec fn Permitted.is_of(self, rules: Rules) -> Bool {
  rules.times_tables is none
    and @add == rules.operations.has(:add)
    and @subtract == rules.operations.has(:subtract)
    and @multiply == rules.operations.has(:multiply)
    and @divide == rules.operations.has(:divide)
}

pub fn Rules.permitted(self) -> Permitted {
  claim if @times_tables is none { result.is_of(self) }

  Permitted {
    add: @permits(:add),
    subtract: @permits(:subtract),
    multiply: @permits(:multiply),
    divide: @permits(:divide),
  }
}

pub fn Rules.without(self, banned: Operation) -> Rules {
  claim result.limit == @limit and result.times_tables == @times_tables
  claim every operation: Operation {
    result.operations.has(operation) == (@operations.has(operation) and operation != banned)
  }

  Rules { ..self, operations: @operations.filter(operation => operation != banned) }
}

pub fn Rules.can_ban_facts(self) -> Bool { @times_tables is some(tables) and tables.banned is none }

pub fn Rules.without_facts(self, facts: Facts) -> Rules {
  require @can_ban_facts()
  claim every step: Step {
    is_legal(step, result) == (is_legal(step, self) and not facts.include(step))
  }

  times_tables = @times_tables.map(tables => {
    Frozen.of(TimesTables { known: tables.known, banned: facts })
  })

  Rules { ..self, times_tables }
}

pub fn Rules.can_ban(self, topic: Topic) -> Bool { topic is :operation(_) or @can_ban_facts() }

pub fn Rules.without_topic(self, topic: Topic) -> Rules {
  require @can_ban(topic)
  claim result.limit == @limit and (result.times_tables is none) == (@times_tables is none)

  match topic {
    :operation(operation) => @without(operation)
    :facts(facts) => @without_facts(facts)
  }
}

pub data Step { left: Value, operation: Operation, right: Value, outcome: Value }

pub fn Rules.allows(self, step: Step) -> Bool {
  claim result == is_legal(step, self)

  Step { left, operation, right, outcome } = step
  is_right = match operation {
    :add => left + right == outcome
    :subtract => left - right == outcome
    :multiply => u64(left) * u64(right) == u64(outcome)
    :divide => right != 0 and left % right == 0 and left / right == outcome
  }

  is_right
    and @permits(operation)
    and max(max(left, right), outcome) <= @limit
    and (@times_tables is not some(tables) or not operation.scales() or tables.has(step))
}

// The step is permitted, its numbers are whole and from 0 to the limit, it's exactly right, and it
// keeps to any times tables.
pub spec fn is_legal(step: Step, rules: Rules) -> Bool {
  rules.operations.has(step.operation)
    and 0 <= step.left <= rules.limit
    and 0 <= step.right <= rules.limit
    and 0 <= step.outcome <= rules.limit
    and is_outcome(step.outcome, step.left, step.operation, step.right)
    and (rules.times_tables is not some(tables)
      or step.operation is :add | :subtract
      or tables.have(step))
}

// A child is never asked to make or share out a number that isn't in one of the known tables, and
// never loses a sum or a difference to them.
pub proof fn tables_do_no_harm(step: Step, rules: Rules) {
  spec product = if step.operation is :divide { step.left } else { step.outcome }
  claim if rules.times_tables is some(tables)
      and step.operation.scales()
      and is_legal(step, rules) {
    any table in tables.known { table <= product <= 12 * table and product % table == 0 }
  }

  claim if not step.operation.scales() {
    is_legal(step, rules) == is_legal(step, Rules { ..rules, times_tables: none })
  }
}

pub spec fn is_outcome(outcome: Int, left: Int, operation: Operation, right: Int) -> Bool {
  match operation {
    :add => outcome == left + right
    :subtract => outcome + right == left
    :multiply => outcome == left * right
    :divide => right != 0 and outcome * right == left
  }
}

pub fn Step.add_to(self, edit text: Text) {
  text.add("{@left} {@operation.symbol} {@right} = {@outcome}")
}

pub Step is Shown {
  fn text(self) -> Text {
    var text = ""
    @add_to(edit text)
    text
  }
}
