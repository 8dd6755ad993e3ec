// Marks a printed sentence against the printed steps that it replaces. It's written from the rules
// for sentences in README.md and NOTES.md, works on text, and calls none of the program's code.
import /src/rules { Rules, Value }
import ./plain

// Returns what's wrong with the sentence, if anything is.
pub fn fault(sentence: Str, steps: Str, hand: [Value], rules: Rules) -> Text? {
  (sum, some(target)) = sentence.cut_text(" = ") else return "it has no total"
  if not steps.ends_with(" = {target}") { return "it names the wrong target" }
  if total(sum, rules) != target { return "it breaks a rule or misses its target" }

  cards = hand.map(card => Pile { number: "{card}", working: "{card}" })
  ways = workings(steps.split(',').map(step => "{step.trim()}"), cards)
    .keys()
    .flat_map(full => with_fewer_brackets(full))
  if not ways.has(sum) { return "it isn't the steps' working" }

  shorter = with_fewer_brackets(sum)
    .first_where(other => { other != sum and total(other, rules) == target })

  shorter.map(other => "{other} would do")
}

// Rubs out one step at a time and writes its outcome, as a child would. Returns none if one breaks
// the rules.
fn total(sum: Str, rules: Rules) -> Text? {
  if sum.cut(')') is (before, some(after)) {
    (outside, inside) = before.cut_last('(')
    return total("{outside}{try total(try inside, rules)}{after}", rules)
  }

  words = sum.words().list()
  at = words.find_where(word => word is "×" | "÷") else 1
  [left, sign, right] = words[at - 1..].first_items(3) else return sum
  operation = try rules.operations.first_where(each => each.symbol == sign)
  outcome = try plain.outcome(try left.to_int(), operation, try right.to_int(), rules)
  total("{words[..at - 1].join(" ")} {outcome} {words[at + 2..].join(" ")}".trim(), rules)
}

data Pile { number: Text, working: Text }

// Returns the last step with each earlier outcome replaced by its working in brackets, for every
// choice among equal numbers that leaves no step out.
fn workings(steps: [Text], piles: [Pile]) -> Set<Text> {
  [left, sign, right, _, number] = steps[0].words().list() else panic("it's not a step")
  var found = Set<Text>()
  for i, first in piles {
    for j, second in piles {
      if i == j or first.number != left or second.number != right { continue }
      working = "{first.working} {sign} {second.working}"
      var next = copy piles
      next[i] = Pile { number, working: "({working})" }
      next.remove(j)
      if steps.size > 1 {
        found.add_all(workings(steps[1..], next))
      } else if next.count(pile => pile.working != pile.number) == 1 {
        found.add(working)
      }
    }
  }

  found
}

// Returns the sum with every choice of its pairs of brackets, from all of them to none.
fn with_fewer_brackets(sum: Str) -> List<Text> {
  (before, some(after)) = sum.cut(')') else return [sum.replace("[", "(").replace("]", ")")]
  (outside, some(inside)) = before.cut_last('(') else panic("the brackets don't match")
  with_fewer_brackets("{outside}[{inside}]{after}")
    + with_fewer_brackets("{outside}{inside}{after}")
}
