// A kind of step that a lesson can teach, and that a puzzle can need.
import ./rules { Operation, Step }
import ./times_tables { Facts }

pub type Topic = operation(Operation) | facts(Facts)

pub spec fn Topic.includes(self, step: Step) -> Bool {
  match self {
    :operation(operation) => step.operation == operation
    :facts(facts) => facts.include(step)
  }
}

pub fn Topic.has(self, step: Step) -> Bool {
  claim result == @includes(step)

  match self {
    :operation(operation) => step.operation == operation
    :facts(facts) => facts.has(step)
  }
}
