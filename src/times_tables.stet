// The times tables that a class knows, and which steps are facts of them.
import ./rules { Operation, Step, is_outcome }

// The owner set these two.
pub const largest_table = 100
pub const largest_multiplier = 12

// It's a byte, since each of a sheet's puzzles has room for one.
pub type TimesTable = u8 where 1 <= it <= largest_table

// The step has the numbers of one of the table's facts: the table times 1 to 12, either way round,
// or a division that undoes that.
pub spec fn is_fact_of(step: Step, table: Int) -> Bool {
  any times in 1..=12 {
    match step.operation {
      :add | :subtract => false
      :multiply =>
        (step.left, step.right) == (table, times) or (step.left, step.right) == (times, table)
      :divide =>
        (step.right, step.outcome) == (table, times) or (step.right, step.outcome) == (times, table)
    }
  }
}

fn is_in_table(step: Step, table: TimesTable) -> Bool {
  claim result == is_fact_of(step, table)

  other = if step.operation is :divide { step.outcome } else { step.left }
  step.operation.scales()
    and (step.right == table and 1 <= other <= largest_multiplier
      or other == table and 1 <= step.right <= largest_multiplier)
}

// The facts of one table, or only those of them that use one operation.
pub data Facts { table: TimesTable, operation: Operation? = none }

pub spec fn Facts.include(self, step: Step) -> Bool {
  is_fact_of(step, @table) and (@operation is none or @operation == step.operation)
}

pub fn Facts.has(self, step: Step) -> Bool {
  claim result == @include(step)

  is_in_table(step, @table) and (@operation is none or @operation == step.operation)
}

// A banned fact is left out even if another of the known tables has it too.
pub data TimesTables { known: List<TimesTable>, banned: Facts? = none }

pub spec fn TimesTables.have(self, step: Step) -> Bool {
  opaque
  (any table in @known { is_fact_of(step, table) })
    and not (@banned is some(facts) and facts.include(step))
}

pub fn TimesTables.has(self, step: Step) -> Bool {
  claim result == @have(step)

  @known.any(table => is_in_table(step, table)) and not (@banned is some(facts) and facts.has(step))
}

// Lists every fact of the known tables, banned or not, and some of them twice.
pub fn TimesTables.facts(self) -> List<Step> {
  claim every step: Step {
    result.has(step) == (is_right(step) and any table in @known { is_fact_of(step, table) })
  }

  @known.flat_map(facts_of)
}

fn facts_of(table: TimesTable) -> List<Step> {
  claim every step: Step {
    result.has(step) == (is_right(step) and is_fact_of(step, table))
  }

  var facts = List<Step>()
  for times in 1..largest_multiplier + 1 {
    product = table * times
    facts.push(Step { left: table, operation: :multiply, right: times, outcome: product })
    facts.push(Step { left: times, operation: :multiply, right: table, outcome: product })
    facts.push(Step { left: product, operation: :divide, right: table, outcome: times })
    facts.push(Step { left: product, operation: :divide, right: times, outcome: table })
  }

  facts
}

spec fn is_right(step: Step) -> Bool {
  is_outcome(step.outcome, step.left, step.operation, step.right)
}
