// An answer as one number sentence, such as 20 - (3 + 2) = 15.
import ./rules { Operation, Step, Value }

// Each pair of brackets is numbered by the step whose working it holds.
type Symbol = number(Value) | sign(Operation) | open(pair: Int) | close(pair: Int)

// Returns the steps that a child takes to work the symbols out, or none if one of them doesn't give
// a Value.
fn steps_of(symbols: [Symbol]) -> List<Step>? {
  var steps = List<Step>()
  _ = try work_out(symbols, edit steps)
  steps
}

fn work_out(symbols: [Symbol], edit steps: List<Step>) -> Value? {
  if symbols is [:number(n)] { return n }

  // If there's no sign outside brackets, one pair holds everything.
  (at, operation) =
    last_to_work_out(symbols) else return work_out(symbols[1..symbols.size - 1], edit steps)
  left = try work_out(symbols[..at], edit steps)
  right = try work_out(symbols[at + 1..], edit steps)
  outcome = try outcome_of(left, operation, right)
  steps.push(Step { left, operation, right, outcome })
  outcome
}

// Children work out brackets first, then × and ÷, then + and -, going from left to right. So they
// end with the last + or - outside brackets, or else with the last × or ÷.
fn last_to_work_out(symbols: [Symbol]) -> (Int, Operation)? {
  var depth = 0, scaling: (Int, Operation)? = none
  for at, symbol in reverse symbols {
    match symbol {
      :close(_) => depth += 1
      :open(_) => depth -= 1
      :sign(operation) if depth == 0 => {
        if not operation.scales() { return (at, operation) }
        if scaling is none { scaling = (at, operation) }
      }
      :sign(_) | :number(_) => {}
    }
  }

  scaling
}

fn outcome_of(left: Value, operation: Operation, right: Value) -> Value? {
  match operation {
    :add => Value.of(left + right)
    :subtract => Value.of(left - right)
    :multiply => Value.of(try left.checked_mul(right))
    :divide => if right != 0 and left % right == 0 { left / right } else { none }
  }
}
