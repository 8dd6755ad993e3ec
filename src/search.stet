// Finds the steps behind a total, by working back through the tables.
import ./answer { Answer }
import ./cards { Cards, Split, splits, subsets }
import ./rules { Rules, Step, Value }
import ./tables { Tables }

// It remembers the best way to each total of each subset, since a hand's targets share many.
pub type Search { tables: read Tables, hand: Cards, routes: Map<(Cards, Value), Route> }

pub spec fn Search.is_for(self, hand: [Value], rules: Rules) -> Bool {
  @hand == hand and @tables.rules == rules
}

// The hand has to have been explored in these tables.
pub fn Search.new(tables: Tables, hand: Cards) -> Search { Search { tables, hand, routes: Map() } }

// Returns the gentlest answer with `step_count` steps, which has to be the fewest that will do.
pub fn Search.answer(edit self, target: Value, step_count: Size) -> Answer {
  claim result.hand == @hand and result.target == target and result.rules == @tables.rules
  claim result.steps.size == step_count

  size = step_count + 1
  choices = subsets(copy @hand, size)
    .filter(subset => size == @hand.size or @tables.totals(subset).has(target))
  route = gentlest(choices.map(subset => @route(subset, target)))
  if route.steps.size != step_count { panic("the answer for {target} has the wrong length") }

  Answer.check(@hand, target, @tables.rules, route.steps)
    else panic("the answer for {target} breaks the rules")
}

data Route { steps: List<Step> }

// Prefers gentler operations, and then smaller numbers. Both are sums over the steps, so the best
// route is made of the best routes to its last step's two numbers.
fn gentlest(routes: [Route]) -> Route {
  best = routes.min_by(route => {
    difficulty = route.steps.sum(step => Int(step.operation))
    magnitude = route.steps.sum(step => Int(max(step.left, step.outcome)))
    (difficulty, magnitude)
  })

  best else panic("a total that's in a table can be made")
}

fn Search.route(edit self, cards: Cards, total: Value) -> Route {
  if cards.size == 1 { return Route { steps: [] } }
  if @routes.get((cards, total)) is some(known) { return known }

  routes = endings(@tables, cards, total).map(ending => {
    var steps = @route(ending.left_cards, ending.step.left).steps
    steps.extend(@route(ending.right_cards, ending.step.right).steps)
    steps.push(ending.step)
    Route { steps }
  })

  best = gentlest(routes)
  @routes[(cards, total)] = best
  best
}

// A last step, and the cards that make each of its two numbers.
data Ending { step: Step, left_cards: Cards, right_cards: Cards }

fn endings(tables: Tables, cards: Cards, total: Value) -> List<Ending> {
  var found = List<Ending>()
  for Split { few, many } in splits(cards) {
    many_totals = tables.totals(many)
    for known in tables.totals(few).rising() {
      for partner in partners(known, total) {
        if not many_totals.has(partner) { continue }
        for operation in tables.rules.operations {
          step = Step {
            left: max(known, partner),
            operation,
            right: min(known, partner),
            outcome: total,
          }

          if not tables.rules.allows(step) { continue }
          left_cards = if known >= partner { few } else { many }
          right_cards = if known >= partner { many } else { few }
          found.push(Ending { step, left_cards: copy left_cards, right_cards: copy right_cards })
        }
      }
    }
  }

  found
}

// Returns the numbers that might make the total with `known`. A shortest answer never has a step
// that takes a 0, because that step's outcome is one of its own two numbers.
fn partners(known: Value, total: Value) -> List<Int> {
  if known == 0 { return [] }

  var numbers: List<Int> = [(total - known).abs()]
  if total == 0 { return numbers }

  numbers.push(total + known)
  if total.checked_mul(known) is some(product) { numbers.push_unique(product) }
  numbers.push_unique(max(total, known) / min(total, known))
  numbers
}
