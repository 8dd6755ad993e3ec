// An answer that has been checked. The search is only trusted to propose steps: all that's printed
// as an answer comes through `Answer.check`, which plays them out as a child would.
import ./rules { Operation, Rules, Step, Value, is_legal }
import ./topic { Topic }

pub type Answer {
  pub readonly hand: List<Value>,
  pub readonly target: Value,
  pub readonly rules: Rules,
  pub readonly steps: List<Step>,
}
  claim every step in @steps { is_legal(step, @rules) }
  claim uses_nothing_twice(@steps, @hand)
  claim ends_at(@steps, @hand, @target)

// Returns none if the steps don't make the target from the hand.
pub fn Answer.check(hand: [Value], target: Value, rules: Rules, steps: [Step]) -> Answer? {
  claim (result is not none)
    == ((every step in steps { is_legal(step, rules) })
      and uses_nothing_twice(steps, hand)
      and ends_at(steps, hand, target))
  claim if result is some(answer) {
    answer.hand == hand
      and answer.target == target
      and answer.rules == rules
      and answer.steps == steps
  }

  if not steps.all(step => rules.allows(step)) { return none }
  if not has_numbers_for(steps, hand) { return none }
  is_made = if steps.last() is some(last) { last.outcome == target } else { hand.has(target) }
  if not is_made { return none }

  Answer { hand, target, rules, steps }
}

// Each step joins two numbers into one.
pub fn Answer.card_count(self) -> Int { @steps.size + 1 }

pub fn Answer.has_step_of(self, topic: Topic) -> Bool { @steps.any(step => topic.has(step)) }

pub fn Answer.add_to(self, edit text: Text) {
  if @steps.is_empty() { text.add("it's one of the cards") }
  for at, step in @steps {
    if at > 0 { text.add(", ") }
    step.add_to(edit text)
  }
}

pub Answer is Shown {
  fn text(self) -> Text {
    var text = ""
    @add_to(edit text)
    text
  }
}

// Lays the cards out, and has each step pick up two numbers and put down its outcome.
fn has_numbers_for(steps: [Step], hand: [Value]) -> Bool {
  claim result == uses_nothing_twice(steps, hand)

  var laid_out = copy hand
  for at, step in steps {
    invariant every n: Value { copies(laid_out, n) == left_over(n, hand, steps[..at]) }
    invariant every i in 0..at { can_take(steps[i], hand, steps[..i]) }

    laid_out.remove(laid_out.find(step.left) else return false)
    laid_out.remove(laid_out.find(step.right) else return false)
    laid_out.push(step.outcome)
  }

  true
}

// The steps are an answer: they make the target from the hand, and break no rule.
pub spec fn solves(steps: [Step], hand: [Value], target: Value, rules: Rules) -> Bool {
  (every step in steps { is_legal(step, rules) })
    and uses_nothing_twice(steps, hand)
    and ends_at(steps, hand, target)
}

// Each number that a step takes is a card or an earlier outcome that no other step has taken.
pub spec fn uses_nothing_twice(steps: [Step], hand: [Value]) -> Bool {
  every i in 0..steps.size { can_take(steps[i], hand, steps[..i]) }
}

pub spec fn can_take(step: Step, hand: [Value], earlier: [Step]) -> Bool {
  needed = if step.left == step.right { 2 } else { 1 }
  left_over(step.left, hand, earlier) >= needed and left_over(step.right, hand, earlier) >= needed
}

pub spec fn left_over(n: Int, hand: [Value], steps: [Step]) -> Int {
  copies(hand, n)
    + steps.count(step => step.outcome == n)
    - steps.count(step => step.left == n)
    - steps.count(step => step.right == n)
}

spec fn copies(numbers: [Value], n: Int) -> Int { numbers.count(number => number == n) }

spec fn ends_at(steps: [Step], hand: [Value], target: Value) -> Bool {
  if steps.size == 0 { hand.has(target) } else { steps[steps.size - 1].outcome == target }
}
