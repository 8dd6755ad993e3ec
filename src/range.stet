// A run of numbers, which a teacher writes as 1-10, or as 7 if it has only one.
import ./rules { Value }

// Both ends are included.
pub data Range { low: Value, high: Value } where low <= high

pub fn Range.size(self) -> Int { @high - @low + 1 }

pub spec fn Range.has(self, n: Int) -> Bool { @low <= n <= @high }

// Counts the numbers in this range that pass a test.
pub spec fn Range.count(self, passes: fn(Int) -> Bool) -> Int {
  range_list(@low, @high + 1).count(passes)
}

pub proof fn Range.full_count(self, passes: fn(Int) -> Bool) {
  claim if @count(passes) == @high - @low + 1 {
    every n in @low..=@high { passes(n) }
  }

  prove every n in @low..=@high { range_list(@low, @high + 1)[n - @low] == n }
}

pub Range is Shown {
  fn text(self) -> Text {
    if @low == @high { "{@low}" } else { "{@low}-{@high}" }
  }
}

pub Range is FromText {
  misfit = "must be a number from 0 to 4294967295, or a rising range such as 1-10"

  fn read(text: Str) -> Range? {
    (first, last) = text.cut('-')
    low = try read_value(first)
    high = try read_value(last else first)
    if low <= high { Range { low, high } } else { none }
  }
}

// Returns the runs of this range that are left between the numbers, which are in rising order.
pub fn Range.gaps(self, numbers: [Value]) -> List<Range> {
  proved require every n in numbers { @has(n) }
  proved require every at in 1..numbers.size { numbers[at - 1] <= numbers[at] }
  claim every n: Value {
    (any gap in result { gap.has(n) }) == (@has(n) and not numbers.has(n))
  }

  var gaps = List<Range>(), low: Int = @low
  for at, number in numbers {
    invariant low == if at == 0 { @low } else { numbers[at - 1] + 1 }
    invariant every n: Value {
      (any gap in gaps { gap.has(n) }) == (@low <= n < low and not numbers[..at].has(n))
    }

    if low < number { gaps.push(Range { low, high: number - 1 }) }
    low = number + 1
  }

  if low <= @high { gaps.push(Range { low, high: @high }) }
  gaps
}

fn read_value(digits: Str) -> Value? { Value.of(try digits.parse_digits(10)) }
