import ./model

// These span five words.
type Small = Int where 0 <= it < 320

fn set_of(numbers: [Small]) -> Bitset { Bitset.of(numbers.map(n => Value(n))) }

test "a bitset holds the numbers that were added" (numbers: List<Small>) {
  set = set_of(numbers)
  expected = Set.of(numbers).keys().sorted()
  expect set.members() == expected
  expect set.count() == expected.size and set.is_empty() == expected.is_empty()
  expect set.largest() == expected.last()
  for n in -1..400 { expect set.has(n) == numbers.any(number => number == n) }
}

// Comparing whole sets also shows that no empty word is left at the end.
test "a bitset's union and difference have the right members" (
  first: List<Small>,
  second: List<Small>,
) {
  var union = set_of(first), difference = set_of(first)
  union.add_all(set_of(second))
  difference.remove_all(set_of(second))
  expect union == set_of(first + second)
  expect difference == set_of(first.filter(n => not second.has(n)))
}

test "members outside another set are counted and picked" (
  first: List<Small>,
  second: List<Small>,
) {
  expected = Set.of(first).keys().sorted().filter(n => not second.has(n))
  expect set_of(first).count_outside(set_of(second)) == expected.size
  for at in 0..=expected.size {
    expect set_of(first).nth_outside(set_of(second), at) == expected.get(at).map(n => Value(n))
  }
}

test "a range is kept exactly, wherever its ends fall in a word" {
  low = each(0, 1, 63, 64, 65, 191, 192, 300)
  high = low + each(0, 1, 62, 63, 64, 200)
  numbers = List.filled_by(192, n => Small(n))
  var set = set_of(numbers)
  set.keep_within(Range { low, high })
  expect set == set_of(numbers.filter(n => low <= n <= high))
}

fn expect_plain_outcomes(
  operation: Operation,
  had: [Small],
  few: [Small],
  many: [Small],
  limit: Value,
) {
  var expected = set_of(had)
  for a in few {
    for b in many {
      if model.plain_outcome(a, operation, b, limit) is some(n) { expected.add(n) }
      if model.plain_outcome(b, operation, a, limit) is some(n) { expected.add(n) }
    }
  }

  var set = set_of(had)
  _ = set.add_outcomes(operation, set_of(few), set_of(many), limit)
  expect set == expected
}

test "arithmetic on sets matches trying each pair" (
  had: List<Small>,
  few: List<Small>,
  many: List<Small>,
  headroom: u16,
) {
  limit = Int((had + few + many).max() else 0) + headroom
  for operation in Operation.all { expect_plain_outcomes(operation, had, few, many, limit) }
}

test "every shift carries its bits across the words" {
  edges: List<Small> = [0, 1, 62, 63, 64, 65, 127, 128, 191]
  operation = each(Operation.all)
  limit = each(191, 192, 255, 300, 100_000)
  for n in 0..192 {
    expect_plain_outcomes(operation, [], [n], edges, limit)
    expect_plain_outcomes(operation, [], edges, [n], limit)
  }
}

test "quotients are found beyond a run of numbers that were already made" {
  had = List.filled_by(each(2, 63, 64, 65, 128), n => Small(n))
  expect_plain_outcomes(:divide, had, [2, 3], [4, 126, 128, 130, 189, 192, 195, 256], 300)
  expect_plain_outcomes(:divide, had, [1], [63, 64, 127], 300)
}

test "arithmetic is right on sets that hold zero, or are empty" {
  sets: List<List<Small>> = [[], [0], [5], [0, 5]]
  expect_plain_outcomes(each(Operation.all), [], sets[each(0..4)], sets[each(0..4)], 30)
}
