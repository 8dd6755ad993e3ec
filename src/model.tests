// The plain version, written from the spec's words. It calls none of the program's code.
import ./rules { Operation }

pub fn plain_outcome(left: Int, operation: Operation, right: Int, limit: Int) -> Int? {
  outcome = match operation {
    :add => left + right
    :subtract => left - right
    :multiply => left * right
    :divide => if right != 0 and left % right == 0 { left / right } else { return none }
  }

  if 0 <= outcome <= limit { outcome } else { none }
}
