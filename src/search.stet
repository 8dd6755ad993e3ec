// Finds the steps behind a total, by working back through the tables.
import ./answer { Answer }
import ./bitset { Bitset }
import ./cards { Cards, splits, subsets }
import ./rules { Rules, Step, Value }
import ./tables { Tables }

// A hand's targets share their piles, and many of the totals on the way. So it works out what it
// needs of each only once.
pub type Search {
  tables: read Tables,
  hand: Cards,
  piles: List<Pile>,
  // These are by `Search.mask_of`.
  ids: List<PileId?>,
  // Every pile of the size that the last answer took.
  same_size: List<PileId> = [],
  routes: Map<(PileId, Value), Route> = Map(),
}

type PileId = index of Search.piles

// Some of the hand's cards. Its lists are filled in when they're first needed.
type Pile {
  cards: Cards,
  // The whole hand has no table.
  totals: read Bitset?,
  // None of its table's totals is higher.
  top: Value,
  rising_totals: List<Value> = [],
  splits: List<(PileId, PileId)> = [],
}

pub spec fn Search.is_for(self, hand: [Value], rules: Rules) -> Bool {
  @hand == hand and @tables.rules == rules
}

// The hand has to have been explored in these tables.
pub fn Search.new(tables: Tables, hand: Cards) -> Search {
  // A worksheet makes a search for each puzzle, and this is room enough for four cards.
  var piles = List<Pile>()
  piles.reserve(16)
  Search { tables, hand, piles, ids: List.filled(1 << hand.size, none) }
}

// Returns the gentlest answer with `step_count` steps, which has to be the fewest that will do.
pub fn Search.answer(edit self, target: Value, step_count: Size) -> Answer {
  claim result.hand == @hand and result.target == target and result.rules == @tables.rules
  claim result.steps.size == step_count

  size = step_count + 1
  if @same_size.first() is not some(first) or @piles[first].cards.size != size {
    @same_size = subsets(copy @hand, size).map(cards => @id_of(cards))
  }

  choices = @same_size.filter(pile => @piles[pile].totals is not some(totals) or totals.has(target))
  costs = choices.map(pile => @cost(pile, target))
  gentlest = costs.find_min_by(cost => cost) else panic("a pile's table has the target")

  var steps = List<Step>()
  @add_steps(choices[gentlest], target, edit steps)
  if steps.size != step_count { panic("the answer for {target} has the wrong length") }

  Answer.check(@hand, target, @tables.rules, steps)
    else panic("the answer for {target} breaks the rules")
}

// Gentler operations count first, and then smaller numbers. Both are sums over the steps, so the
// best route is made of the best routes to its last step's two numbers.
data Cost { difficulty: Int = 0, magnitude: Int = 0 }

Cost is Ordered

// A last step, and the piles that make its two numbers.
data Ending { step: Step, left: PileId, right: PileId }

data Route { ending: Ending, cost: Cost }

// Finds the pile's gentlest route to the total. Of equally gentle ones it keeps the first, so the
// order of the endings decides which answer is printed.
fn Search.cost(edit self, pile: PileId, total: Value) -> Cost {
  if @piles[pile].cards.size == 1 { return Cost {} }
  if @routes.get((pile, total)) is some(known) { return known.cost }

  @split(pile)
  routes = @endings(pile, total).map(ending => {
    Ending { step, left, right } = ending
    (first, second) = (@cost(left, step.left), @cost(right, step.right))
    cost = Cost {
      difficulty: first.difficulty + second.difficulty + Int(step.operation),
      magnitude: first.magnitude + second.magnitude + max(step.left, step.outcome),
    }

    Route { ending, cost }
  })

  best = routes.min_by(route => route.cost) else panic("a total that's in a table can be made")
  @routes[(pile, total)] = best
  best.cost
}

fn Search.add_steps(self, pile: PileId, total: Value, edit steps: List<Step>) {
  if @piles[pile].cards.size == 1 { return }

  route = @routes.get((pile, total)) else panic("its cost has been found")
  Ending { step, left, right } = route.ending
  @add_steps(left, step.left, edit steps)
  @add_steps(right, step.right, edit steps)
  steps.push(step)
}

// The pile has to have been split.
fn Search.endings(self, pile: PileId, total: Value) -> List<Ending> {
  var found = List<Ending>()
  factors = factor_pairs(total)
  for (few, many) in @piles[pile].splits {
    for_each_pair(@piles[few], @piles[many], total, factors, (known, partner) => {
      (left, right) = if known >= partner { (few, many) } else { (many, few) }
      for operation in @tables.rules.operations {
        step = Step {
          left: max(known, partner),
          operation,
          right: min(known, partner),
          outcome: total,
        }

        if @tables.rules.allows(step) { found.push(Ending { step, left, right }) }
      }
    })
  }

  found
}

// Visits each total of `few` in rising order, with each of `many` that might make the total with
// it. A shortest answer never has a step that takes a 0, because that step's outcome is one of its
// own two numbers.
inline fn for_each_pair(
  few: Pile,
  many: Pile,
  total: Value,
  factors: [(Value, Value)],
  visit: fn(Value, Value),
) {
  (some(knowns), some(partners)) = (few.totals, many.totals) else panic("neither is the whole hand")
  few_top = few.rising_totals.last() else return

  // Most numbers are too small to reach a large total, except by multiplying.
  least_term = max(1, total - many.top)
  for (known, partner) in factors {
    if known >= least_term or known > few_top { break }
    if knowns.has(known) and partners.has(partner) { visit(known, partner) }
  }

  if few_top < least_term { return }
  first = few.rising_totals.partition_point(known => known < least_term)
  for known in few.rising_totals[first..] {
    (high, low) = (u32(max(total, known)), u32(min(total, known)))
    if partners.has(high - low) { visit(known, high - low) }
    if total == 0 { continue }
    if partners.has(total + known) { visit(known, total + known) }
    if total.checked_mul(known) is some(product) and partners.has(product) { visit(known, product) }
    if high % low == 0 and partners.has(high / low) { visit(known, high / low) }
  }
}

// Returns each way to multiply two numbers to the total, with the first number rising.
fn factor_pairs(total: Value) -> List<(Value, Value)> {
  var pairs = List<(Value, Value)>()
  for factor in 1..=total.isqrt() {
    if u32(total) % u32(factor) == 0 { pairs.push((factor, total / factor)) }
  }

  for at in reverse 0..pairs.size {
    (low, high) = pairs[at]
    if low < high { pairs.push((high, low)) }
  }

  pairs
}

fn Search.split(edit self, pile: PileId) {
  if not @piles[pile].splits.is_empty() { return }

  for split in take splits(@piles[pile].cards) {
    (few, many) = (@id_of(take split.few), @id_of(take split.many))
    @piles[pile].splits.push((few, many))
    edit smaller = @piles[few]
    if smaller.rising_totals.is_empty() and smaller.totals is some(totals) {
      smaller.rising_totals = totals.members()
    }
  }
}

fn Search.id_of(edit self, take cards: Cards) -> PileId {
  mask = @mask_of(cards)
  if @ids[mask] is some(known) { return known }

  totals = if cards.size < @hand.size { some(@tables.totals(cards)) } else { none }
  @piles.push(Pile { cards, totals, top: totals?.largest() else 0 })
  id = PileId.at(@piles, @piles.size - 1)
  @ids[mask] = id
  id
}

// It has a bit for each of the hand's cards that's taken, and takes the first of any equal ones.
fn Search.mask_of(self, cards: Cards) -> Int {
  var mask = 0, taken = 0
  for at, card in @hand {
    if cards.get(taken) == card { (mask, taken) = (mask | (1 << at), taken + 1) }
  }

  mask
}
