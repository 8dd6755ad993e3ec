// An answer as one number sentence, such as 20 - (3 + 2) = 15.
import ./answer { Answer }
import ./rules { Operation, Step, Value }

// Each pair of brackets is numbered by the step whose working it holds.
type Symbol = number(Value) | sign(Operation) | open(pair: Int) | close(pair: Int)

// `working` has the steps that a child takes. With brackets left out, they may not be the answer's
// own, so they're checked as any answer is.
pub type Sentence { symbols: List<Symbol>, working: Answer }
  claim steps_of(@symbols) == @working.steps

// The answer has to use the outcome of every step, as a shortest one does.
pub fn Sentence.of(answer: Answer) -> Sentence {
  require answer.steps.size > 0
  claim result.working.hand == answer.hand
    and result.working.target == answer.target
    and result.working.rules == answer.rules
  claim has_same_pieces(result.symbols, answer.steps)

  full = fully_bracketed(answer.steps)
  pair_count = answer.steps.size - 1

  // `kept` has a bit for each pair. The total alone doesn't say which are needed: without its
  // brackets, 11 + (10 - 2) breaks a limit of 20, and 7 × (3 × 2) leaves the tables up to 12.
  for kept_count in 0..=pair_count {
    for kept in reverse 0..1 << pair_count {
      if kept.count_ones() != kept_count { continue }
      symbols = full.filter(symbol => symbol.is_kept(kept))
      steps = steps_of(symbols) else continue
      working = Answer.check(answer.hand, answer.target, answer.rules, steps) else continue
      return Sentence { symbols, working }
    }
  }

  panic("with all of its brackets, a sentence takes the answer's own steps")
}

// The symbols have each operation as often as the steps do, and just the cards that they take.
spec fn has_same_pieces(symbols: [Symbol], steps: [Step]) -> Bool {
  (every operation: Operation {
    symbols.count_of(:sign(operation)) == steps.count(step => step.operation == operation)
  })
    and every n: Value {
      symbols.count_of(:number(n)) == times_taken(n, steps) - times_made(n, steps[..steps.size - 1])
    }
}

spec fn times_taken(n: Value, steps: [Step]) -> Int {
  steps.count(step => step.left == n) + steps.count(step => step.right == n)
}

spec fn times_made(n: Value, steps: [Step]) -> Int { steps.count(step => step.outcome == n) }

fn Symbol.is_kept(self, kept: Int) -> Bool {
  match self {
    :open(pair) | :close(pair) => (kept >> pair) & 1 == 1
    :number(_) | :sign(_) => true
  }
}

pub fn Sentence.add_to(self, edit text: Text) {
  for symbol in @symbols {
    match symbol {
      :number(n) => text.add_int(n)
      :sign(operation) => text.add(" {operation.symbol} ")
      :open(_) => text.push('(')
      :close(_) => text.push(')')
    }
  }

  text.add(" = {@working.target}")
}

// The outcome of a step that no later step has taken yet, and how it was made.
data Part { step: Int, outcome: Value, symbols: List<Symbol> }

spec fn times_written(symbol: Symbol, parts: [Part]) -> Int {
  parts.sum(part => part.symbols.count_of(symbol))
}

// Replaces each earlier outcome by its working, in brackets.
fn fully_bracketed(steps: [Step]) -> List<Symbol> {
  require steps.size > 0
  claim has_same_pieces(result, steps)

  var parts = List<Part>()
  for at, step in steps {
    invariant at == 0 or parts.size > 0 and parts[parts.size - 1].outcome == steps[at - 1].outcome
    invariant every operation: Operation {
      times_written(:sign(operation), parts)
        == steps[..at].count(each => each.operation == operation)
    }

    invariant every n: Value {
      times_written(:number(n), parts) - parts.count(part => part.outcome == n)
        == times_taken(n, steps[..at]) - times_made(n, steps[..at])
    }

    var symbols = List<Symbol>()
    add_operand(edit symbols, step.left, edit parts)
    symbols.push(:sign(step.operation))
    add_operand(edit symbols, step.right, edit parts)
    parts.push(Part { step: at, outcome: step.outcome, symbols })
  }

  [whole] = parts else panic("a shortest answer uses the outcome of every step")
  whole.symbols
}

// Takes an earlier outcome rather than a card with the same number, so that no step is left out.
fn add_operand(edit symbols: List<Symbol>, n: Value, edit parts: List<Part>) {
  at = parts.find_where(part => part.outcome == n) else return symbols.push(:number(n))
  part = parts.remove(at)
  symbols.push(:open(part.step))
  symbols.extend(part.symbols)
  symbols.push(:close(part.step))
}

// Returns the steps that a child takes to work the symbols out, or none if one of them doesn't give
// a Value.
fn steps_of(symbols: [Symbol]) -> List<Step>? {
  var steps = List<Step>()
  _ = try work_out(symbols, edit steps)
  steps
}

fn work_out(symbols: [Symbol], edit steps: List<Step>) -> Value? {
  if symbols is [:number(n)] { return n }

  // If there's no sign outside brackets, one pair holds everything.
  (at, operation) =
    last_to_work_out(symbols) else return work_out(symbols[1..symbols.size - 1], edit steps)
  left = try work_out(symbols[..at], edit steps)
  right = try work_out(symbols[at + 1..], edit steps)
  outcome = try outcome_of(left, operation, right)
  steps.push(Step { left, operation, right, outcome })
  outcome
}

// Children work out brackets first, then × and ÷, then + and -, going from left to right. So they
// end with the last + or - outside brackets, or else with the last × or ÷.
fn last_to_work_out(symbols: [Symbol]) -> (Int, Operation)? {
  var depth = 0, scaling: (Int, Operation)? = none
  for at, symbol in reverse symbols {
    match symbol {
      :close(_) => depth += 1
      :open(_) => depth -= 1
      :sign(operation) if depth == 0 => {
        if not operation.scales() { return (at, operation) }
        if scaling is none { scaling = (at, operation) }
      }
      :sign(_) | :number(_) => {}
    }
  }

  scaling
}

fn outcome_of(left: Value, operation: Operation, right: Value) -> Value? {
  match operation {
    :add => Value.of(left + right)
    :subtract => Value.of(left - right)
    :multiply => Value.of(try left.checked_mul(right))
    :divide => if right != 0 and left % right == 0 { left / right } else { none }
  }
}
