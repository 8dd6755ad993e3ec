import ./times_tables { TimesTable }

fn is_allowed(left: Value, operation: Operation, right: Value, outcome: Value) -> Bool {
  Rules { operations: Operation.all, limit: 20 }.allows(Step { left, operation, right, outcome })
}

test "a step has to be exactly right" {
  expect is_allowed(6, :add, 3, 9) and not is_allowed(6, :add, 3, 8)
  expect is_allowed(6, :subtract, 3, 3) and not is_allowed(3, :subtract, 6, 3)
  expect is_allowed(6, :multiply, 3, 18) and not is_allowed(6, :multiply, 3, 9)
  expect is_allowed(6, :divide, 3, 2) and not is_allowed(7, :divide, 3, 2)
}

test "zero is a number, but nothing is divided by it" {
  expect is_allowed(4, :subtract, 4, 0) and is_allowed(0, :divide, 4, 0)
  expect not is_allowed(0, :divide, 0, each(0, 1))
}

test "the limit itself is allowed" {
  expect is_allowed(4, :multiply, 5, 20)
  expect not is_allowed(3, :multiply, 7, 21) and not is_allowed(21, :divide, 7, 3)
}

test "a banned operation is refused" {
  rules = Rules { operations: Operation.all, limit: 20 }.without(:multiply)
  expect rules.allows(Step { left: 2, operation: :add, right: 2, outcome: 4 })
  expect not rules.allows(Step { left: 2, operation: :multiply, right: 2, outcome: 4 })
}

fn knowing(known: List<TimesTable>, limit: Value = 100) -> Rules {
  Rules { operations: Operation.all, limit, times_tables: Frozen.of(TimesTables { known }) }
}

fn Rules.has(self, left: Value, operation: Operation, right: Value, outcome: Value) -> Bool {
  @allows(Step { left, operation, right, outcome })
}

test "a table goes from 1 to 12 times, either way round, with the divisions that undo that" {
  five = knowing([5])
  expect five.has(7, :multiply, 5, 35) and five.has(5, :multiply, 7, 35)
  expect five.has(35, :divide, 5, 7) and five.has(35, :divide, 7, 5)
  expect five.has(5, :divide, 5, 1) and five.has(5, :divide, 1, 5) and five.has(60, :divide, 5, 12)
  expect not five.has(13, :multiply, 5, 65) and not five.has(5, :multiply, 13, 65)
  expect not five.has(65, :divide, 5, 13) and not five.has(65, :divide, 13, 5)
  expect not five.has(7, :divide, 7, 1) and not five.has(6, :multiply, 7, 42)
  expect not five.has(0, :multiply, 5, 0) and not five.has(0, :divide, 5, 0)
}

test "tables leave adding and subtracting alone, and the other rules still apply" {
  rules = knowing([5, 100], limit: 50)
  expect rules.has(13, :add, 0, 13) and rules.has(13, :subtract, 7, 6)
  expect not rules.has(11, :multiply, 5, 55) and not rules.has(7, :multiply, 5, 36)
  expect not rules.without(:divide).has(35, :divide, 5, 7)
  expect not rules.without(:divide).has(6, :multiply, 7, 42)
}

test "a table's facts can be banned, even those that another table shares" {
  rules = knowing([4, 7]).without_facts(Facts { table: 7 })
  expect not rules.has(7, :multiply, 4, 28) and not rules.has(28, :divide, 4, 7)
  expect rules.has(8, :multiply, 4, 32) and rules.has(7, :add, 7, 14)
}

test "so can just those of one operation" {
  rules = knowing([4, 7]).without_facts(Facts { table: 7, operation: :divide })
  expect not rules.has(28, :divide, 4, 7) and not rules.has(28, :divide, 7, 4)
  expect rules.has(7, :multiply, 4, 28) and rules.has(32, :divide, 4, 8)
}

expect "{Step { left: 6, operation: :divide, right: 3, outcome: 2 }}" == "6 ÷ 3 = 2"
