import ./rules { Operation }
import ./samples

fn step(left: Value, operation: Operation, right: Value, outcome: Value) -> Step {
  Step { left, operation, right, outcome }
}

fn checked(hand: [Value], target: Value, steps: [Step]) -> Answer? {
  Answer.check(hand, target, samples.rules(30), steps)
}

test "a right answer is accepted, and needn't use every card" {
  answer = checked([2, 3, 4, 9], 20, [step(3, :add, 2, 5), step(5, :multiply, 4, 20)])
    else panic("it was refused")
  expect "{answer}" == "3 + 2 = 5, 5 × 4 = 20" and answer.card_count() == 3
}

test "a number can be used as often as it's in the hand" {
  expect checked([3, 4], 9, [step(3, :multiply, 3, 9)]) is none
  expect checked([3, 3], 9, [step(3, :multiply, 3, 9)]) is not none
  expect checked([3, 4], 10, [step(4, :add, 3, 7), step(7, :add, 3, 10)]) is none
}

test "an outcome can be used once, after its step" {
  expect checked([1, 2], 6, [step(2, :add, 1, 3), step(3, :add, 3, 6)]) is none
  expect checked([5], 5, [step(5, :add, 0, 5)]) is none
  expect checked([1, 2, 4], 3, [step(4, :add, 3, 7), step(2, :add, 1, 3)]) is none
}

test "an answer can't pass through a value above the limit" {
  expect checked([2, 6, 6], 18, [step(6, :multiply, 6, 36), step(36, :divide, 2, 18)]) is none
}

test "an answer has to end at the target" {
  expect checked([1, 2], 2, [step(2, :add, 1, 3)]) is none
  expect checked([1, 2], 3, []) is none
  expect checked([1, 2], 2, []) is not none
}

test "a step on an earlier outcome has to keep to the times tables" {
  rules = samples.rules(tables: [5])
  sum = each(12, 13)
  steps = [step(sum - 1, :add, 1, sum), step(sum, :multiply, 5, 5 * sum)]
  expect (Answer.check([1, 5, sum - 1], 5 * sum, rules, steps) is not none) == (sum == 12)
}
