import ./model
import ./rules { Operation }

// Each lane has different numbers, and each number is in some of them and not in others.
fn sample(lane: Int) -> List<Number> {
  List.filled_by(largest_number + 1, n => Number(n)).filter(n => (n * n + n * lane + lane) % 7 < 2)
}

fn lanes_of(members: fn(Int) -> List<Number>) -> Lanes {
  var lanes: Lanes = [0; word_count]
  for at in 0..lane_count {
    for n in members(at) { lanes[lane_words * at + (n >> 6)] |= u64(1) << (n & 63) }
  }

  lanes
}

// Tries each member from `least` up with the operand, in either order.
fn plain_outcomes(operation: Operation, operand: Int, least: Int) -> Lanes {
  lanes_of(lane => {
    var found = List<Number>()
    for n in sample(lane) {
      for (left, right) in [(Int(n), operand), (operand, Int(n))] {
        outcome = model.plain_outcome(left, operation, right, largest_number) else continue
        if n >= least { found.push(outcome) }
      }
    }

    found
  })
}

test "a lane's members are visited in order" (numbers: List<Number>) {
  var lane: Lane = [0; lane_words], visited = List<Number>()
  for n in numbers { add(edit lane, n) }
  for n in positives(lane) { visited.push(n) }
  expect visited == Set.of(numbers).keys().sorted().filter(n => n > 0)
}

test "every shift matches trying each member" {
  lanes = lanes_of(sample)
  for n in 0..=largest_number {
    var sums = Shifts(), differences = Shifts()
    sums.add_sums(lanes, n)
    differences.add_differences(lanes, n)
    expect sums.magnitudes() == plain_outcomes(:add, n, 0)
    expect differences.magnitudes() == plain_outcomes(:subtract, n, 0)
  }
}

test "every operand's patterns match trying each member" {
  lanes = lanes_of(sample)
  for n in 2..=largest_number {
    var products = Shuffles(), quotients = Shuffles()
    for at in product_patterns(n).first..product_patterns(n).end { products.add(lanes, at) }
    for at in quotient_patterns(n).first..quotient_patterns(n).end { quotients.add(lanes, at) }
    expect products.products() == plain_outcomes(:multiply, n, 2)
    expect quotients.quotients() == plain_outcomes(:divide, n, 2)
  }
}
