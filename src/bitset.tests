// These span five words.
type Small = Int where 0 <= it < 320

fn set_of(numbers: [Small]) -> Bitset { Bitset.of(numbers.map(n => Value(n))) }

test "it holds the numbers that were added" (numbers: List<Small>) {
  set = set_of(numbers)
  expected = Set.of(numbers).keys().sorted()
  expect set.members() == expected
  expect set.count() == expected.size and set.is_empty() == expected.is_empty()
  expect set.largest() == expected.last()
  for n in -1..400 { expect set.has(n) == numbers.any(number => number == n) }
}

// Comparing whole sets also shows that no empty word is left at the end.
test "union and difference" (first: List<Small>, second: List<Small>) {
  var union = set_of(first), difference = set_of(first)
  union.add_all(set_of(second))
  difference.remove_all(set_of(second))
  expect union == set_of(first + second)
  expect difference == set_of(first.filter(n => not second.has(n)))
}

test "a range is kept exactly, wherever its ends fall in a word" {
  low = each(0, 1, 63, 64, 65, 191, 192, 300)
  high = low + each(0, 1, 62, 63, 64, 200)
  numbers = List.filled_by(192, n => Small(n))
  var set = set_of(numbers)
  set.keep_within(Range { low, high })
  expect set == set_of(numbers.filter(n => low <= n <= high))
}
