import /test/plain
import ./rules { Operation }
import ./samples
import ./times_tables { TimesTable }

fn expect_plain_outcomes(few: [Value], many: [Value], rules: Rules) {
  var expected = Bitset()
  for a in few {
    for b in many {
      for operation in rules.operations.filter(operation => operation.scales()) {
        if plain.outcome(a, operation, b, rules) is some(n) { expected.add(n) }
        if plain.outcome(b, operation, a, rules) is some(n) { expected.add(n) }
      }
    }
  }

  index = FactIndex.of(rules) else panic("the rules have tables")
  var totals = Bitset()
  _ = index.add_outcomes(edit totals, Bitset.of(few), Bitset.of(many))
  expect totals == expected
}

test "each number joins the others as the plain version has it, up to 100 × 12 and beyond" {
  lists: List<List<TimesTable>> = [[1], [2, 5, 10], [12, 13, 99, 100]]
  rules = samples.rules(each(1199, 1300), [each(:multiply, :divide)], tables: lists[each(0..3)])
  every_number = List.filled_by(rules.limit + 1, n => Value(n))
  for number in every_number { expect_plain_outcomes([number], every_number, rules) }
}

test "whole sets join as the plain version has it" (
  known: Set<TimesTable>,
  few: [u8; 8],
  many: Set<u8>,
) {
  rules = samples.rules(255, tables: known.keys())
  expect_plain_outcomes(few.map(n => Value(n)), many.map(n => Value(n)), rules)
}
