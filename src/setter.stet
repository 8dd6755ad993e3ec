// Turns a hand's targets into puzzles, by the general tables.
import ./answer { Answer, solves }
import ./bitset { Bitset }
import ./cards { Cards }
import ./grade { Grade, cards_for }
import ./pool { Pool }
import ./puzzle {
  Puzzle, facts_needed_unless_made_without, has_fewest_cards, is_needed, needed_unless_made_without,
  none_is_shorter,
}
import ./range { Range }
import ./rules { Operation, Rules, Step, Value }
import ./search { Search }
import ./solvable { can_make }
import ./tables { Reach, Tables }
import ./times_tables { Facts }

// All that one hand can and can't make.
pub data Solutions { puzzles: List<Puzzle>, impossible: List<Range> }

pub fn Solutions.of(hand: Cards, targets: Range, rules: Rules) -> Solutions {
  claim every puzzle in result.puzzles {
    puzzle.answer.hand == hand and puzzle.answer.rules == rules and puzzle.is_honest()
  }

  // Every target either has a puzzle or is called impossible, and then it has no answer.
  claim every target: Value {
    targets.has(target)
      == ((any puzzle in result.puzzles { puzzle.answer.target == target })
        or any run in result.impossible { run.has(target) })
  }

  claim every target: Value {
    every steps: List<Step> {
      if any run in result.impossible { run.has(target) } { not solves(steps, hand, target, rules) }
    }
  }

  var setter = Setter(rules)
  puzzles = setter.puzzles(hand, targets)
  impossible = targets.gaps(puzzles.map(puzzle => puzzle.answer.target))
  Solutions { puzzles, impossible }
}

// Keeps the tables for the teacher's rules, and those for the same rules with each operation
// banned, and with any facts that are being taught banned.
pub type Setter { tables: Tables, without: List<Tables>, without_facts: WithoutFacts? }
  claim @without.size == 4
  claim every banned: Operation { @without[Int(banned)].rules == @tables.rules.without(banned) }
  claim if @without_facts is some(without) {
    @tables.rules.can_ban_facts()
      and without.tables.rules == @tables.rules.without_facts(without.facts)
  }

type WithoutFacts { facts: Facts, tables: Tables }

pub spec fn Setter.rules(self) -> Rules { @tables.rules }

pub fn Setter.new(rules: Rules, taught_facts: Facts? = none) -> Setter {
  claim result.rules() == rules

  Setter {
    tables: Tables(rules),
    without: Operation.all.map(banned => Tables(rules.without(banned))),
    without_facts: taught_facts.map(facts => {
      WithoutFacts { facts, tables: Tables(rules.without_facts(facts)) }
    }),
  }
}

pub fn Setter.byte_count(self) -> Int {
  @tables.byte_count
    + @without.sum(tables => tables.byte_count)
    + (@without_facts?.tables.byte_count else 0)
}

pub fn Setter.spent(self) -> Int {
  @tables.spent + @without.sum(tables => tables.spent) + (@without_facts?.tables.spent else 0)
}

pub fn Setter.drop_tables(edit self) {
  claim @rules() == old @rules()

  @tables.clear()
  for edit tables in @without { tables.clear() }
  if edit @without_facts is some(without) { without.tables.clear() }
}

pub fn Setter.pool(edit self, hand: Cards, targets: Range, taught: Operation?) -> Pool {
  claim @rules() == old @rules()

  excluded = if edit @without_facts is some(without) {
    without.tables.explore(hand, targets).all
  } else if taught is some(operation) {
    @made_without(operation, hand, targets)
  } else {
    Bitset()
  }

  Pool.of(@tables.explore(hand, targets), excluded)
}

// The same, but it may leave out the other grades, and the tables that only they need.
pub fn Setter.pool_for(
  edit self,
  grade: Grade,
  hand: Cards,
  targets: Range,
  taught: Operation?,
) -> Pool {
  claim @rules() == old @rules()

  card_count = cards_for(grade) else return @pool(hand, targets, taught)
  reach = @tables.explore_until(hand, targets, so_far => so_far.by_steps.size == card_count)
  made = reach.by_steps.get(card_count - 1) else return Pool()

  // An answer of any length shows that what's taught isn't needed.
  excluded = if edit @without_facts is some(without) {
    without.tables.explore_for(hand, targets, made)
  } else if taught is some(operation) {
    @without[Int(operation)].explore_for(hand, targets, made)
  } else {
    Bitset()
  }

  var pool = Pool()
  pool.add_all(grade, made)
  pool.remove_all(excluded)
  pool
}

// Returns a puzzle for each of the targets that the hand can make, in rising order.
pub fn Setter.puzzles(edit self, hand: Cards, targets: Range) -> List<Puzzle> {
  claim @rules() == old @rules()
  claim every puzzle in result {
    puzzle.answer.hand == hand
      and puzzle.answer.rules == @rules()
      and targets.has(puzzle.answer.target)
  }

  // No answer has fewer cards, and a puzzle needs an operation exactly if every answer uses it.
  claim every puzzle in result { puzzle.is_honest() }

  // A target is only left out if it has no answer.
  claim every target in targets.low..=targets.high {
    every steps: List<Step> {
      if solves(steps, hand, target, @rules()) {
        any puzzle in result { puzzle.answer.target == target }
      }
    }
  }

  claim every at in 1..result.size { result[at - 1].answer.target <= result[at].answer.target }

  reach = @tables.explore(hand, targets)
  var puzzles = unlabeled_puzzles(@tables, hand, targets, reach)
  spec unlabeled = puzzles
  for at, operation in Operation.all {
    invariant every i in 0..puzzles.size {
      puzzles[i].answer == unlabeled[i].answer and puzzles[i].needed_facts is none
    }

    invariant every puzzle in puzzles {
      every other: Operation {
        puzzle.needs.has(other) == (Int(other) < at and is_needed(other, puzzle.answer))
      }
    }

    @label(edit puzzles, operation, hand, targets)
  }

  @label_facts(edit puzzles, hand, targets)
  prove every target in targets.low..=targets.high {
    every steps: List<Step> {
      if solves(steps, hand, target, @rules()) { reach.all.holds(target) }
    }
  } by {
    solvable.every_answer_counts(steps, hand, target, @rules())
  }

  puzzles.sorted_by(puzzle => puzzle.answer.target)
}

fn unlabeled_puzzles(tables: Tables, hand: Cards, targets: Range, reach: Reach) -> List<Puzzle> {
  proved require reach.is_of(hand, targets, tables.rules)
  claim every puzzle in result {
    puzzle.needs.is_empty()
      and puzzle.needed_facts is none
      and is_shortest(puzzle.answer, hand, targets, tables.rules)
  }

  claim every n: Int {
    if reach.all.holds(n) {
      any puzzle in result { puzzle.answer.target == n }
    }
  }

  var search = Search(tables, hand), puzzles = List<Puzzle>()
  for step_count, made in reach.by_steps {
    invariant every n: Int {
      every i in 0..step_count {
        if reach.by_steps[i].holds(n) {
          any puzzle in puzzles { puzzle.answer.target == n }
        }
      }
    }

    spec earlier = puzzles
    for target in made.rising() {
      invariant search.is_for(hand, tables.rules) and earlier.is_prefix_of(puzzles)
      invariant every n: Int {
        if _rest.has_left(n) { made.holds(n) }
      }

      invariant every puzzle in puzzles {
        puzzle.needs.is_empty()
          and puzzle.needed_facts is none
          and is_shortest(puzzle.answer, hand, targets, tables.rules)
      }

      invariant every n: Int {
        if made.holds(n) and not _rest.has_left(n) {
          any puzzle in puzzles { puzzle.answer.target == n }
        }
      }

      answer = search.answer(target, step_count)
      proof none_is_shorter(answer, hand)
      puzzles.push(Puzzle { answer, needs: [] })
    }
  }

  puzzles
}

spec fn is_shortest(answer: Answer, hand: [Value], targets: Range, rules: Rules) -> Bool {
  answer.hand == hand
    and answer.rules == rules
    and targets.has(answer.target)
    and has_fewest_cards(answer)
}

// Adds the operation to the needs of each puzzle that has no answer without it.
fn Setter.label(
  edit self,
  edit puzzles: [Puzzle],
  operation: Operation,
  hand: Cards,
  targets: Range,
) {
  proved require every puzzle in puzzles { is_shortest(puzzle.answer, hand, targets, @rules()) }
  claim @rules() == old @rules()
  claim every at, puzzle in puzzles { is_labeled(puzzle, (old puzzles)[at], operation) }

  // An answer that doesn't use the operation already shows that it isn't needed.
  if not puzzles.any(puzzle => puzzle.answer.has_operation(operation)) { return }

  otherwise = @made_without(operation, hand, targets)
  for edit puzzle in puzzles {
    proof needed_unless_made_without(operation, puzzle.answer, hand)
    if not otherwise.has(puzzle.answer.target) { puzzle.needs.push(operation) }
  }
}

spec fn is_labeled(puzzle: Puzzle, before: Puzzle, operation: Operation) -> Bool {
  puzzle.answer == before.answer
    and puzzle.needed_facts == before.needed_facts
    and every other: Operation {
      puzzle.needs.has(other)
        == (before.needs.has(other) or other == operation and is_needed(operation, puzzle.answer))
    }
}

// Marks each puzzle that has no answer without one of the facts being taught.
fn Setter.label_facts(edit self, edit puzzles: [Puzzle], hand: Cards, targets: Range) {
  proved require every puzzle in puzzles {
    puzzle.is_honest() and is_shortest(puzzle.answer, hand, targets, @rules())
  }

  claim @rules() == old @rules()
  claim every at, puzzle in puzzles {
    puzzle.answer == (old puzzles)[at].answer and puzzle.is_honest()
  }

  edit without = @without_facts else return
  otherwise = without.tables.explore(hand, targets).all
  for edit puzzle in puzzles {
    proof facts_needed_unless_made_without(without.facts, puzzle.answer, hand)
    if not otherwise.has(puzzle.answer.target) { puzzle.needed_facts = without.facts }
  }
}

fn Setter.made_without(edit self, banned: Operation, hand: Cards, targets: Range) -> Bitset {
  claim @rules() == old @rules()
  claim every n: Int {
    result.holds(n) == (targets.has(n) and can_make(hand, n, @rules().without(banned)))
  }

  @without[Int(banned)].explore(hand, targets).all
}
