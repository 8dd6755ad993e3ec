fn is_allowed(left: Value, operation: Operation, right: Value, outcome: Value) -> Bool {
  Rules { operations: Operation.all, limit: 20 }.allows(Step { left, operation, right, outcome })
}

test "a step has to be exactly right" {
  expect is_allowed(6, :add, 3, 9) and not is_allowed(6, :add, 3, 8)
  expect is_allowed(6, :subtract, 3, 3) and not is_allowed(3, :subtract, 6, 3)
  expect is_allowed(6, :multiply, 3, 18) and not is_allowed(6, :multiply, 3, 9)
  expect is_allowed(6, :divide, 3, 2) and not is_allowed(7, :divide, 3, 2)
}

test "zero is a number, but nothing is divided by it" {
  expect is_allowed(4, :subtract, 4, 0) and is_allowed(0, :divide, 4, 0)
  expect not is_allowed(0, :divide, 0, each(0, 1))
}

test "the limit itself is allowed" {
  expect is_allowed(4, :multiply, 5, 20)
  expect not is_allowed(3, :multiply, 7, 21) and not is_allowed(21, :divide, 7, 3)
}

test "a banned operation is refused" {
  rules = Rules { operations: Operation.all, limit: 20 }.without(:multiply)
  expect rules.allows(Step { left: 2, operation: :add, right: 2, outcome: 4 })
  expect not rules.allows(Step { left: 2, operation: :multiply, right: 2, outcome: 4 })
}

expect "{Step { left: 6, operation: :divide, right: 3, outcome: 2 }}" == "6 ÷ 3 = 2"
