// A graded, labeled puzzle, and the promises that it makes.
import ./answer { Answer, solves }
import ./cards { Cards }
import ./grade { Grade, grade_of }
import ./rules { Operation, Step }
import ./solvable { can_make, makes_within }
import ./times_tables { Facts }
import ./topic { Topic }

// `needs` has each operation without which the target can't be made, and `needed_facts` has those
// being taught, if it can't be made without one of them.
pub data Puzzle { answer: Answer, needs: List<Operation>, needed_facts: Facts? = none }

pub fn Puzzle.grade(self) -> Grade? { grade_of(@answer.steps.size) }

pub fn Puzzle.has_label(self, topic: Topic) -> Bool {
  match topic {
    :operation(operation) => @needs.has(operation)
    :facts(facts) => @needed_facts == facts
  }
}

pub fn Puzzle.add_label(edit self, topic: Topic) {
  match topic {
    :operation(operation) => @needs.push(operation)
    :facts(facts) => @needed_facts = facts
  }
}

// The promises that a puzzle makes, against every answer that a child could write.
pub spec fn Puzzle.is_honest(self) -> Bool {
  has_fewest_cards(@answer)
    and (@needed_facts is not some(facts) or is_needed(:facts(facts), @answer))
    and every operation: Operation {
      @needs.has(operation) == is_needed(:operation(operation), @answer)
    }
}

pub spec fn has_fewest_cards(answer: Answer) -> Bool {
  every steps: List<Step> {
    if solves(steps, answer.hand, answer.target, answer.rules) { steps.size >= answer.steps.size }
  }
}

pub spec fn is_needed(topic: Topic, answer: Answer) -> Bool {
  every steps: List<Step> {
    if solves(steps, answer.hand, answer.target, answer.rules) {
      any step in steps { topic.includes(step) }
    }
  }
}

pub proof fn none_is_shorter(answer: Answer, hand: Cards) {
  require answer.hand == hand,
    not makes_within(hand, answer.steps.size, answer.target, answer.rules)
  claim has_fewest_cards(answer)

  prove every steps: List<Step> {
    if solves(steps, hand, answer.target, answer.rules) { steps.size >= answer.steps.size }
  } by {
    solvable.every_answer_counts(steps, hand, answer.target, answer.rules)
  }
}

pub proof fn needed_unless_made_without(topic: Topic, answer: Answer, hand: Cards) {
  require answer.hand == hand, answer.rules.can_ban(topic)

  spec others = answer.rules.without_topic(topic)
  claim is_needed(topic, answer) == not can_make(hand, answer.target, others)

  // An answer under the stricter rules is just one that has no step of the topic.
  prove every steps: List<Step> {
    solves(steps, hand, answer.target, others)
      == (solves(steps, hand, answer.target, answer.rules)
        and every step in steps { not topic.includes(step) })
  }

  if can_make(hand, answer.target, others) {
    solvable.every_total_has_an_answer(hand, hand.size, answer.target, others)
  } else {
    prove every steps: List<Step> { not solves(steps, hand, answer.target, others) } by {
      solvable.every_answer_counts(steps, hand, answer.target, others)
    }
  }
}
