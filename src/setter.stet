// Turns a hand's targets into puzzles, by the general tables.
import ./answer { Answer, solves }
import ./bitset { Bitset }
import ./cards { Cards }
import ./grade { Grade, cards_for }
import ./pool { Pool }
import ./puzzle { Puzzle, has_fewest_cards, is_needed, needed_unless_made_without, none_is_shorter }
import ./range { Range }
import ./rules { Operation, Rules, Step, Value }
import ./search { Search }
import ./solvable { can_make }
import ./tables { Reach, Tables }
import ./topic { Topic }

// All that one hand can and can't make.
pub data Solutions { puzzles: List<Puzzle>, impossible: List<Range> }

pub fn Solutions.of(hand: Cards, targets: Range, rules: Rules) -> Solutions {
  claim every puzzle in result.puzzles {
    puzzle.answer.hand == hand and puzzle.answer.rules == rules and puzzle.is_honest()
  }

  // Every target either has a puzzle or is called impossible, and then it has no answer.
  claim every target: Value {
    targets.has(target)
      == ((any puzzle in result.puzzles { puzzle.answer.target == target })
        or any run in result.impossible { run.has(target) })
  }

  claim every target: Value {
    every steps: List<Step> {
      if any run in result.impossible { run.has(target) } { not solves(steps, hand, target, rules) }
    }
  }

  var setter = Setter(rules)
  puzzles = setter.puzzles(hand, targets)
  impossible = targets.gaps(puzzles.map(puzzle => puzzle.answer.target))
  Solutions { puzzles, impossible }
}

// Keeps the tables for the teacher's rules, and a ban for each topic that it labels puzzles with.
// Those are the four operations, and whatever is being taught.
pub type Setter { tables: Tables, taught: Topic?, bans: List<Ban> }
  claim every ban in @bans { ban.is_from(@tables.rules) }

// The tables for the same rules, with no step of the topic.
type Ban { topic: Topic, tables: Tables }

spec fn Ban.is_from(self, rules: Rules) -> Bool {
  rules.can_ban(@topic) and @tables.rules == rules.without_topic(@topic)
}

pub spec fn Setter.rules(self) -> Rules { @tables.rules }

pub fn Setter.new(rules: Rules, taught: Topic? = none) -> Setter {
  claim result.rules() == rules

  var topics = Operation.all.map(operation => Topic.operation(operation))
  if taught is some(topic) { topics.push_unique(topic) }
  bans = topics.map(topic => Ban { topic, tables: Tables(rules.without_topic(topic)) })
  Setter { tables: Tables(rules), taught, bans }
}

fn Setter.find_ban(self, topic: Topic) -> Size {
  claim result < @bans.size and @bans[result].topic == topic

  @bans.find_where(ban => ban.topic == topic) else panic("it's an operation, or is being taught")
}

pub fn Setter.byte_count(self) -> Int {
  @tables.byte_count + @bans.sum(ban => ban.tables.byte_count)
}

pub fn Setter.spent(self) -> Int { @tables.spent + @bans.sum(ban => ban.tables.spent) }

pub fn Setter.drop_tables(edit self) {
  claim @rules() == old @rules()

  @tables.clear()
  for edit ban in @bans { ban.tables.clear() }
}

// Returns the hand's puzzles that need what's being taught.
pub fn Setter.pool(edit self, hand: Cards, targets: Range) -> Pool {
  claim @rules() == old @rules()

  excluded = if @taught is some(topic) { @made_without(topic, hand, targets) } else { Bitset() }
  Pool.of(@tables.explore(hand, targets), excluded)
}

// The same, but it may leave out the other grades, and the tables that only they need.
pub fn Setter.pool_for(edit self, grade: Grade, hand: Cards, targets: Range) -> Pool {
  claim @rules() == old @rules()

  card_count = cards_for(grade) else return @pool(hand, targets)
  reach = @tables.explore_until(hand, targets, so_far => so_far.by_steps.size == card_count)
  made = reach.by_steps.get(card_count - 1) else return Pool()
  var pool = Pool()
  pool.add_all(grade, made)

  // An answer of any length shows that what's taught isn't needed.
  if @taught is some(topic) {
    at = @find_ban(topic)
    pool.remove_all(@bans[at].tables.explore_for(hand, targets, made))
  }

  pool
}

// Returns a puzzle for each of the targets that the hand can make, in rising order.
pub fn Setter.puzzles(edit self, hand: Cards, targets: Range) -> List<Puzzle> {
  claim @rules() == old @rules()
  claim every puzzle in result {
    puzzle.answer.hand == hand
      and puzzle.answer.rules == @rules()
      and targets.has(puzzle.answer.target)
  }

  // No answer has fewer cards, and a puzzle needs an operation exactly if every answer uses it.
  claim every puzzle in result { puzzle.is_honest() }

  // A target is only left out if it has no answer.
  claim every target in targets.low..=targets.high {
    every steps: List<Step> {
      if solves(steps, hand, target, @rules()) {
        any puzzle in result { puzzle.answer.target == target }
      }
    }
  }

  claim every at in 1..result.size { result[at - 1].answer.target <= result[at].answer.target }

  reach = @tables.explore(hand, targets)
  var puzzles = unlabeled_puzzles(@tables, hand, targets, reach)
  spec unlabeled = puzzles
  for at, operation in Operation.all {
    invariant every i in 0..puzzles.size {
      puzzles[i].answer == unlabeled[i].answer and puzzles[i].needed_facts is none
    }

    invariant every puzzle in puzzles {
      every other: Operation {
        puzzle.needs.has(other) == (Int(other) < at and is_needed(:operation(other), puzzle.answer))
      }
    }

    @label(edit puzzles, :operation(operation), hand, targets)
  }

  if @taught is some(:facts(facts)) { @label(edit puzzles, :facts(facts), hand, targets) }
  prove every target in targets.low..=targets.high {
    every steps: List<Step> {
      if solves(steps, hand, target, @rules()) { reach.all.holds(target) }
    }
  } by {
    solvable.every_answer_counts(steps, hand, target, @rules())
  }

  puzzles.sorted_by(puzzle => puzzle.answer.target)
}

fn unlabeled_puzzles(tables: Tables, hand: Cards, targets: Range, reach: Reach) -> List<Puzzle> {
  proved require reach.is_of(hand, targets, tables.rules)
  claim every puzzle in result {
    puzzle.needs.is_empty()
      and puzzle.needed_facts is none
      and is_shortest(puzzle.answer, hand, targets, tables.rules)
  }

  claim every n: Int {
    if reach.all.holds(n) {
      any puzzle in result { puzzle.answer.target == n }
    }
  }

  var search = Search(tables, hand), puzzles = List<Puzzle>()
  for step_count, made in reach.by_steps {
    invariant every n: Int {
      every i in 0..step_count {
        if reach.by_steps[i].holds(n) {
          any puzzle in puzzles { puzzle.answer.target == n }
        }
      }
    }

    spec earlier = puzzles
    for target in made.rising() {
      invariant search.is_for(hand, tables.rules) and earlier.is_prefix_of(puzzles)
      invariant every n: Int {
        if _rest.has_left(n) { made.holds(n) }
      }

      invariant every puzzle in puzzles {
        puzzle.needs.is_empty()
          and puzzle.needed_facts is none
          and is_shortest(puzzle.answer, hand, targets, tables.rules)
      }

      invariant every n: Int {
        if made.holds(n) and not _rest.has_left(n) {
          any puzzle in puzzles { puzzle.answer.target == n }
        }
      }

      answer = search.answer(target, step_count)
      proof none_is_shorter(answer, hand)
      puzzles.push(Puzzle { answer, needs: [] })
    }
  }

  puzzles
}

spec fn is_shortest(answer: Answer, hand: [Value], targets: Range, rules: Rules) -> Bool {
  answer.hand == hand
    and answer.rules == rules
    and targets.has(answer.target)
    and has_fewest_cards(answer)
}

// Labels each puzzle that has no answer without a step of the topic.
fn Setter.label(edit self, edit puzzles: [Puzzle], topic: Topic, hand: Cards, targets: Range) {
  proved require every puzzle in puzzles { is_shortest(puzzle.answer, hand, targets, @rules()) }
  claim @rules() == old @rules()
  claim every at, puzzle in puzzles { is_labeled(puzzle, (old puzzles)[at], topic) }

  // An answer with no such step already shows that it isn't needed.
  if not puzzles.any(puzzle => puzzle.answer.has_step_of(topic)) { return }

  otherwise = @made_without(topic, hand, targets)
  for edit puzzle in puzzles {
    proof needed_unless_made_without(topic, puzzle.answer, hand)
    if not otherwise.has(puzzle.answer.target) { puzzle.add_label(topic) }
  }
}

// The puzzle has gained the topic's label if it needs that, and is otherwise as before.
spec fn is_labeled(puzzle: Puzzle, before: Puzzle, topic: Topic) -> Bool {
  is_gained = is_needed(topic, before.answer)
  needed_facts = if is_gained and topic is :facts(facts) {
    some(facts)
  } else {
    before.needed_facts
  }

  puzzle.answer == before.answer
    and puzzle.needed_facts == needed_facts
    and every operation: Operation {
      puzzle.needs.has(operation)
        == (before.needs.has(operation) or is_gained and topic == :operation(operation))
    }
}

fn Setter.made_without(edit self, topic: Topic, hand: Cards, targets: Range) -> Bitset {
  claim @rules() == old @rules() and @rules().can_ban(topic)
  claim every n: Int {
    result.holds(n) == (targets.has(n) and can_make(hand, n, @rules().without_topic(topic)))
  }

  at = @find_ban(topic)
  @bans[at].tables.explore(hand, targets).all
}
