// The totals that cards can make. A subset's table has the totals that use all of its cards, and
// depends on nothing but those cards and the rules, so every hand that holds them shares it.
import parallel
import ./bitset { Bitset }
import ./range { Range }
import ./cards { Cards, Split, is_part_of, is_split, splits, subsets }
import ./fact_index { FactIndex }
import ./rules { Operation, Rules, Step, Value, is_legal, is_outcome }
import ./solvable { all_make, can_make, makes_within, takes }
import ./work

// About what a table takes apart from its bits, for its cards and its place in the map.
const bytes_per_entry = 160

pub type Tables {
  pub readonly rules: Rules,
  facts: FactIndex?,
  by_cards: Map<Cards, Bitset>,
  // Roughly how much memory they take.
  pub readonly byte_count: Int = 0,
  // The work of all their exploring and building so far.
  pub readonly spent: Int = 0,
}
  claim (@facts is none) == (@rules.times_tables is none)
  claim if @facts is some(facts) { facts.is_of(@rules) }
  // Each table is exact, whichever hands were looked at before.
  claim every cards, totals in @by_cards { is_table(totals, cards, @rules) }

spec fn is_table(totals: Bitset, cards: [Value], rules: Rules) -> Bool {
  every n: Int { totals.holds(n) == all_make(cards, n, rules) }
}

// The targets that a hand can make. `by_steps[n]` has those whose shortest answer takes n steps,
// and so n + 1 cards. The list ends early once every target has been made.
pub data Reach { by_steps: List<Bitset>, all: Bitset }

pub spec fn Reach.is_of(self, hand: [Value], targets: Range, rules: Rules) -> Bool {
  @is_so_far(hand, targets, rules) and every n: Int {
    @all.holds(n) == (targets.has(n) and can_make(hand, n, rules))
  }
}

spec fn Reach.is_so_far(self, hand: [Value], targets: Range, rules: Rules) -> Bool {
  (every n: Int {
    @all.holds(n) == (targets.has(n) and makes_within(hand, @by_steps.size, n, rules))
  })
    and (every n: Int {
      @all.holds(n) == any made in @by_steps { made.holds(n) }
    })
    and every step_count, made in @by_steps {
      every n: Int {
        made.holds(n) == (targets.has(n) and takes(hand, step_count + 1, n, rules))
      }
    }
}

pub fn Tables.new(rules: Rules) -> Tables {
  claim result.rules == rules

  Tables { rules, facts: FactIndex.of(rules), by_cards: Map() }
}

pub fn Tables.clear(edit self) {
  claim @rules == old @rules

  (@by_cards, @byte_count) = (Map(), 0)
}

// Only builds the tables that it needs and doesn't have.
pub fn Tables.explore(edit self, hand: Cards, targets: Range) -> Reach {
  claim @rules == old @rules
  claim result.is_of(hand, targets, @rules)

  @explore_until(hand, targets, _ => false)
}

// The same, but it stops short of the next card once it has found enough.
pub inline fn Tables.explore_until(
  edit self,
  hand: Cards,
  targets: Range,
  is_enough: pure fn(Reach) -> Bool,
) -> Reach {
  claim @rules == old @rules
  claim is_enough(result) or result.is_of(hand, targets, @rules)

  var reach = Reach { by_steps: [], all: Bitset() }
  while not reach.is_complete(hand, targets) and not is_enough(reach) {
    size = reach.by_steps.size + 1
    if size < hand.size { @build(hand, size) }
    @spent += @add_next_size(edit reach, hand, targets)
  }

  reach
}

// Returns some of the targets that the hand can make, including all of those that are wanted.
pub fn Tables.explore_for(edit self, hand: Cards, targets: Range, wanted: Bitset) -> Bitset {
  claim @rules == old @rules

  @explore_until(hand, targets, so_far => wanted.count_outside(so_far.all) == 0).all
}

// Builds all that `reach` needs for any hand from this deck.
pub fn Tables.prepare(edit self, deck: Cards, hand_size: Size) {
  claim @rules == old @rules

  for size in 1..hand_size { @build(deck, size) }
}

// This is `explore` for a hand whose tables are prepared. It only reads, so threads can share it.
pub fn Tables.reach(self, hand: Cards, targets: Range) -> Reach {
  claim result.is_of(hand, targets, @rules)

  var reach = Reach { by_steps: [], all: Bitset() }
  while not reach.is_complete(hand, targets) { _ = @add_next_size(edit reach, hand, targets) }

  reach
}

pub fn Tables.totals(self, cards: Cards) -> read Bitset {
  from self
  claim is_table(result, cards, @rules)

  @by_cards.get(cards) else panic("a table is built before those of larger subsets")
}

// Builds the table of each subset of this size, from those of the smaller ones.
fn Tables.build(edit self, cards: Cards, size: Size) {
  claim @rules == old @rules

  missing = subsets(cards, size).filter(subset => not @by_cards.has(subset))
  built = parallel.map(missing, subset => {
    var spent = 0
    totals = @combine(subset, edit spent).compacted()
    Built { totals, spent }
  })

  byte_count = built.sum(table => table.totals.byte_count())
  @byte_count += bytes_per_entry * built.size + byte_count
  @spent += work.per_table * built.size + work.per_byte * byte_count
  @spent += work.in_parallel(built.size, built.sum(table => table.spent))
  for at, table in take built { @by_cards[missing[at]] = take table.totals }
}

data Built { totals: Bitset, spent: Int }

// The last step of any answer joins a total of some of the cards with a total of the others.
fn Tables.combine(self, cards: Cards, edit spent: Int) -> Bitset {
  claim is_table(result, cards, @rules)

  if cards.size == 1 { return Bitset.of(cards) }

  var totals = Bitset()
  ways = splits(cards)
  for at, split in ways {
    invariant every n: Int {
      totals.holds(n) == any i in 0..at { joins_to(n, ways[i].few, ways[i].many, @rules) }
    }

    spent += @add_joined(edit totals, split.few, split.many)
  }

  prove every n: Int { totals.holds(n) == all_make(cards, n, @rules) }

  totals
}

// A legal step gives n from a total of each pile, in either order.
spec fn joins_to(n: Int, few: [Value], many: [Value], rules: Rules) -> Bool {
  any step: Step {
    is_legal(step, rules)
      and step.outcome == n
      and (all_make(few, step.left, rules) and all_make(many, step.right, rules)
        or all_make(many, step.left, rules) and all_make(few, step.right, rules))
  }
}

inline fn Tables.add_joined(self, edit totals: Bitset, few: Cards, many: Cards) -> Int {
  claim every n: Int {
    totals.holds(n) == ((old totals).holds(n) or joins_to(n, few, many, @rules))
  }

  few_totals = @totals(few)
  many_totals = @totals(many)
  var spent = work.per_split
  for at, operation in @rules.operations {
    invariant every n: Int {
      totals.holds(n)
        == ((old totals).holds(n) or any i in 0..at {
          not (@facts is not none and @rules.operations[i].scales())
            and joins_by(n, few_totals, @rules.operations[i], many_totals, @rules)
        })
    }

    if @facts is not none and operation.scales() { continue }
    spent += totals.add_outcomes(operation, few_totals, many_totals, @rules.limit)
  }

  if @facts is some(facts) {
    spent += facts.add_outcomes(edit totals, few_totals, many_totals)
  }

  spent
}

spec fn joins_by(n: Int, few: Bitset, operation: Operation, many: Bitset, rules: Rules) -> Bool {
  any step: Step {
    is_legal(step, rules)
      and step.operation == operation
      and step.outcome == n
      and (few.holds(step.left) and many.holds(step.right)
        or many.holds(step.left) and few.holds(step.right))
  }
}

// Returns the totals that take exactly `size` of the hand's cards. The whole hand's table isn't
// kept, as it's no part of any other hand.
fn Tables.totals_of_any(self, hand: Cards, size: Size, edit spent: Int) -> Bitset {
  claim every n: Int {
    result.holds(n) == any pile: Cards {
      pile.size == size and is_part_of(pile, hand) and all_make(pile, n, @rules)
    }
  }

  if size == hand.size {
    prove every pile: Cards {
      if is_part_of(pile, hand) and pile.size == size { pile == hand }
    } by {
      cards.part_is_no_larger(pile, hand)
    }

    return @combine(hand, edit spent)
  }

  var totals = Bitset()
  for subset in subsets(hand, size) {
    invariant every n: Int {
      totals.holds(n) == any pile: Cards {
        pile.size == size
          and is_part_of(pile, hand)
          and not _rest.has_left(pile)
          and all_make(pile, n, @rules)
      }
    }

    table = @totals(subset)
    totals.add_all(table)
    spent += work.per_lookup(@by_cards.size) + work.per_byte * table.byte_count()
  }

  totals
}

// Adds the targets that take one more card than any so far, and returns the work that it did.
fn Tables.add_next_size(self, edit reach: Reach, hand: Cards, targets: Range) -> Int {
  proved require reach.is_so_far(hand, targets, @rules)
  claim reach.by_steps.size == old reach.by_steps.size + 1
  claim reach.is_so_far(hand, targets, @rules)

  var spent = 0
  var fresh = @totals_of_any(hand, reach.by_steps.size + 1, edit spent)
  spent += work.per_byte * fresh.byte_count()
  fresh.keep_within(targets)
  fresh.remove_all(reach.all)

  reach.all.add_all(fresh)
  reach.by_steps.push(fresh)
  spent
}

fn Reach.is_complete(self, hand: Cards, targets: Range) -> Bool {
  proved require every n: Int {
    if @all.holds(n) { targets.has(n) }
  }

  claim if result {
    @by_steps.size == hand.size or every n in targets.low..=targets.high { @all.holds(n) }
  }

  claim result or @by_steps.size != hand.size

  proof targets.full_count(n => @all.holds(n))
  @by_steps.size == hand.size or @all.count() == targets.size()
}
