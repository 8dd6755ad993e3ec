import ./model
import ./rules { Operation }

fn block_of(numbers: [Number]) -> Block {
  var block = empty
  for n in numbers { add_if(edit block, n, true) }
  block
}

fn members(block: Block) -> List<Number> { rising(block).list() }

fn plain_outcomes(numbers: [Number], operation: Operation, right: Int) -> List<Number> {
  numbers.filter_map(
    n => model.plain_outcome(n, operation, right, largest_number).map(k => Number(k))
  )
}

// Every bit is in one of these and not in another, and a slip by any distance shows in some.
fn samples() -> List<List<Number>> {
  all = List.filled_by(largest_number + 1, n => Number(n))
  [all.filter(n => n * n % 1021 < 500), all.filter(n => n * n % 1021 >= 500), [0, 63, 64, 1023]]
}

test "a block holds the numbers that were added" (numbers: List<Number>) {
  block = block_of(numbers)
  expected = Set.of(numbers).keys().sorted()
  expect members(block) == expected and smallest(block) == expected.first()
  expect count(block) == expected.size and is_empty(block) == expected.is_empty()
  for n in 0..=largest_number { expect has(block, 0, n) == expected.has(n) }
}

test "a range is exact, wherever its ends fall in a word" {
  low = each(0, 1, 63, 64, 700)
  high = low + each(0, 1, 63, 64, 323)
  expect members(of_range(Range { low, high })) == List.filled_by(high - low + 1, at => low + at)
}

test "every shift matches trying each member, and ignores the blocks beside it" {
  numbers = samples()[each(0..3)]
  var words = List.filled(3 * block_words, ~u64(0))
  store(edit words, 1, block_of(numbers))
  for n in 0..=largest_number {
    var sums = Shifts(), differences = Shifts()
    sums.add_sums<0>(words, n)
    differences.add_differences<0>(words, n)
    expect sums.magnitudes() == block_of(plain_outcomes(numbers, :add, n))
    expect differences.magnitudes() == block_of(numbers.map(k => Number((k - n).abs())))
  }
}

test "a shift by less than a word has a quicker way" {
  numbers = samples()[each(0..3)]
  for n in 0..64 {
    var sums = Shifts(), differences = Shifts()
    sums.add_near_sums(block_of(numbers), n)
    differences.add_near_differences(block_of(numbers), n)
    expect sums.magnitudes() == block_of(plain_outcomes(numbers, :add, n))
    expect differences.magnitudes() == block_of(numbers.map(k => Number((k - n).abs())))
  }
}

test "leaving out the lower half loses no large outcome, and makes none up" {
  var words = List.filled(3 * block_words, ~u64(0))
  store(edit words, 1, block_of(samples()[each(0..3)]))
  small = of_range(Range { low: 0, high: 64 * (half_words + 1) - 1 })
  for n in 0..=largest_number {
    var whole = Shifts(), upper = Shifts()
    whole.add_sums<0>(words, n)
    whole.add_differences<0>(words, n)
    upper.add_sums<1>(words, n)
    upper.add_differences<1>(words, n)
    expect is_empty(difference(upper.magnitudes(), whole.magnitudes()))
    expect is_empty(difference(difference(whole.magnitudes(), upper.magnitudes()), small))
  }
}

test "every factor matches trying each member" {
  numbers = samples()[each(0..3)]
  for factor in 2..=largest_number / 2 {
    var products = Products()
    block = block_of(numbers)
    if factor > largest_small_factor {
      products.add_large<0>(factor, load_half(block, 0, 0))
    } else {
      var partners = [no_partners(); 2], quotients = empty
      for half in 0..2 { partners[half][factor] = load_half(block, 0, half) }
      products.add_small<0>(partners[0])
      add_small_quotients(edit quotients, partners, 0)
      expect quotients == block_of(plain_outcomes(numbers, :divide, factor))
    }

    expect products.block() == block_of(plain_outcomes(numbers, :multiply, factor))
  }
}
