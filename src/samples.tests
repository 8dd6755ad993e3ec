// The rules and lessons that many tests start from.
import ./cards { Cards }
import ./lesson { Lesson }
import ./range { Range }
import ./rules { Operation, Rules, Value }
import ./times_tables { TimesTable, TimesTables }
import ./topic { Topic }

// The defaults are those of the command line.
pub fn rules(
  limit: Value = 100,
  operations: [Operation] = Operation.all,
  tables: List<TimesTable>? = none,
) -> Rules {
  Rules { operations, limit, times_tables: tables.map(known => Frozen.of(TimesTables { known })) }
}

pub fn one_to(highest_card: Value) -> Cards { List.filled_by(highest_card, at => Value(at + 1)) }

pub fn teaching(operation: Operation?) -> Topic? { :operation(try operation) }

// The deck has each card from 1 to the highest, and the targets go from 1 to the limit.
pub fn lesson(
  highest_card: Value,
  rules: Rules,
  hand_size: Size = 4,
  taught: Operation? = none,
) -> Lesson {
  targets = Range { low: 1, high: rules.limit }
  Lesson { deck: one_to(highest_card), hand_size, rules, targets, taught: teaching(taught) }
}
