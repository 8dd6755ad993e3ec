test "a range reads back as it prints" (range: Range) { expect Range.read("{range}") == range }

test "text that isn't a number or a rising range is refused" {
  text =
    each("", "-", "-3", "3-", "5-4", "1-2-3", "1.5", "+2", "x", "4294967296", "1-" + "9".repeat(30))
  expect Range.read(text) is none
}

test "gaps are the runs that are left" {
  range = Range { low: 1, high: 9 }
  expect range.gaps([]) == [range]
  expect range.gaps([1, 3, 4, 8]).map(gap => "{gap}") == ["2", "5-7", "9"]
  expect range.gaps([2, 9]).map(gap => "{gap}") == ["1", "3-8"]
}
