import ./samples

fn Rules.has(self, left: Value, operation: Operation, right: Value, outcome: Value) -> Bool {
  @allows(Step { left, operation, right, outcome })
}

test "a step has to be exactly right" {
  rules = samples.rules(20)
  expect rules.has(6, :add, 3, 9) and not rules.has(6, :add, 3, 8)
  expect rules.has(6, :subtract, 3, 3) and not rules.has(3, :subtract, 6, 3)
  expect rules.has(6, :multiply, 3, 18) and not rules.has(6, :multiply, 3, 9)
  expect rules.has(6, :divide, 3, 2) and not rules.has(7, :divide, 3, 2)
}

test "zero is a number, but nothing is divided by it" {
  rules = samples.rules(20)
  expect rules.has(4, :subtract, 4, 0) and rules.has(0, :divide, 4, 0)
  expect not rules.has(0, :divide, 0, each(0, 1))
}

test "the limit itself is allowed" {
  rules = samples.rules(20)
  expect rules.has(4, :multiply, 5, 20)
  expect not rules.has(3, :multiply, 7, 21) and not rules.has(21, :divide, 7, 3)
}

test "a banned operation is refused" {
  rules = samples.rules(20).without(:multiply)
  expect rules.has(2, :add, 2, 4)
  expect not rules.has(2, :multiply, 2, 4)
}

test "a table goes from 1 to 12 times, either way round, with the divisions that undo that" {
  five = samples.rules(tables: [5])
  expect five.has(7, :multiply, 5, 35) and five.has(5, :multiply, 7, 35)
  expect five.has(35, :divide, 5, 7) and five.has(35, :divide, 7, 5)
  expect five.has(5, :divide, 5, 1) and five.has(5, :divide, 1, 5) and five.has(60, :divide, 5, 12)
  expect not five.has(13, :multiply, 5, 65) and not five.has(5, :multiply, 13, 65)
  expect not five.has(65, :divide, 5, 13) and not five.has(65, :divide, 13, 5)
  expect not five.has(7, :divide, 7, 1) and not five.has(6, :multiply, 7, 42)
  expect not five.has(0, :multiply, 5, 0) and not five.has(0, :divide, 5, 0)
}

test "tables leave adding and subtracting alone, and the other rules still apply" {
  rules = samples.rules(50, tables: [5, 100])
  expect rules.has(13, :add, 0, 13) and rules.has(13, :subtract, 7, 6)
  expect not rules.has(11, :multiply, 5, 55) and not rules.has(7, :multiply, 5, 36)
  expect not rules.without(:divide).has(35, :divide, 5, 7)
  expect not rules.without(:divide).has(6, :multiply, 7, 42)
}

test "a table's facts can be banned, even those that another table shares" {
  rules = samples.rules(tables: [4, 7]).without_facts(Facts { table: 7 })
  expect not rules.has(7, :multiply, 4, 28) and not rules.has(28, :divide, 4, 7)
  expect rules.has(8, :multiply, 4, 32) and rules.has(7, :add, 7, 14)
}

test "a table's facts can be banned for just one operation" {
  rules = samples.rules(tables: [4, 7]).without_facts(Facts { table: 7, operation: :divide })
  expect not rules.has(28, :divide, 4, 7) and not rules.has(28, :divide, 7, 4)
  expect rules.has(7, :multiply, 4, 28) and rules.has(32, :divide, 4, 8)
}

expect "{Step { left: 6, operation: :divide, right: 3, outcome: 2 }}" == "6 ÷ 3 = 2"
