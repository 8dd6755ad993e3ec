// Turns a hand's targets into graded, labeled puzzles.
import ./answer { Answer, solves }
import ./range { Range }
import ./bits { has_number }
import ./bitset { Bitset }
import ./cards { Cards, is_part_of }
import ./deck { Deck }
import ./rules { Operation, Rules, Step, Value }
import ./search { Search }
import ./solvable { can_make, makes_within, takes }
import ./tables { Reach, Tables }
import ./times_tables { Facts, TimesTable }

pub type Grade = easy | medium | hard

// A target that's one of the cards is no puzzle, and has no grade.
pub table grade_of(step_count: Size) -> Grade? {
  0    => none
  1    => :easy
  2    => :medium
  else => :hard
}

// `needs` has each operation without which the target can't be made, and `needed_facts` has those
// being taught, if it can't be made without one of them.
pub data Puzzle { answer: Answer, needs: List<Operation>, needed_facts: Facts? = none }

// The promises that a puzzle makes, against every answer that a child could write.
pub spec fn Puzzle.is_honest(self) -> Bool {
  has_fewest_cards(@answer)
    and (@needed_facts is not some(facts) or are_needed(facts, @answer))
    and every operation: Operation { @needs.has(operation) == is_needed(operation, @answer) }
}

pub spec fn has_fewest_cards(answer: Answer) -> Bool {
  every steps: List<Step> {
    if solves(steps, answer.hand, answer.target, answer.rules) { steps.size >= answer.steps.size }
  }
}

pub spec fn is_needed(operation: Operation, answer: Answer) -> Bool {
  every steps: List<Step> {
    if solves(steps, answer.hand, answer.target, answer.rules) {
      any step in steps { step.operation == operation }
    }
  }
}

pub spec fn are_needed(facts: Facts, answer: Answer) -> Bool {
  every steps: List<Step> {
    if solves(steps, answer.hand, answer.target, answer.rules) {
      any step in steps { facts.include(step) }
    }
  }
}

// How many cards a puzzle of the grade takes. A hard one may take the whole hand.
pub table cards_for(grade: Grade) -> Size? {
  :easy   => 2
  :medium => 3
  :hard   => none
}

pub fn Puzzle.grade(self) -> Grade? { grade_of(@answer.steps.size) }

// What a teacher wants from the hands of a deck. If an operation or a table is being taught, a
// target only counts as a puzzle if it needs that. If both are, it has to need them in one step.
pub data Lesson {
  deck: Cards,
  hand_size: Size,
  rules: Rules,
  targets: Range,
  taught: Operation?,
  taught_table: TimesTable? = none,
}
  where 2 <= hand_size <= deck.size,
    deck[deck.size - 1] <= rules.limit,
    targets.high <= rules.limit,
    taught_table is none or rules.can_ban_facts()

pub fn Lesson.taught_facts(self) -> Facts? {
  Facts { table: try @taught_table, operation: @taught }
}

// Returns the rules that ban what's being taught, if anything is.
pub fn Lesson.rules_without_taught(self) -> Rules? {
  if @taught_facts() is some(facts) { return @rules.without_facts(facts) }
  @rules.without(try @taught)
}

// The hand and the target make a puzzle of this grade for the lesson.
pub spec fn Lesson.is_puzzle(self, hand: [Value], target: Int, grade: Grade) -> Bool {
  @is_wanted(hand, target) and has_grade(hand, target, @rules, grade)
}

// The same, for any grade.
pub spec fn Lesson.has_puzzle(self, hand: [Value], target: Int) -> Bool {
  @is_wanted(hand, target)
    and can_make(hand, target, @rules)
    and not makes_within(hand, 1, target, @rules)
}

pub spec fn Lesson.is_wanted(self, hand: [Value], target: Int) -> Bool {
  is_avoidable = if @taught_table is some(table) {
    can_make(hand, target, @rules.without_facts(Facts { table, operation: @taught }))
  } else {
    @taught is some(operation) and can_make(hand, target, @rules.without(operation))
  }

  @targets.has(target) and not is_avoidable
}

pub spec fn Lesson.puzzle_count(self, hand: [Value], grade: Grade) -> Int {
  claim 0 <= result <= 1 << 32

  @targets.count(target => @is_puzzle(hand, target, grade))
}

pub spec fn Lesson.puzzle_total(self, hand: [Value]) -> Int {
  @puzzle_count(hand, :easy) + @puzzle_count(hand, :medium) + @puzzle_count(hand, :hard)
}

pub spec fn Lesson.has_deck(self, deck: Deck) -> Bool {
  deck.all_cards == @deck and deck.hand_size == @hand_size
}

pub spec fn Lesson.deals(self, hand: [Value]) -> Bool {
  hand.size == @hand_size and is_part_of(hand, @deck)
}

pub spec fn has_grade(hand: [Value], target: Int, rules: Rules, grade: Grade) -> Bool {
  match grade {
    :easy => takes(hand, 2, target, rules)
    :medium => takes(hand, 3, target, rules)
    :hard => can_make(hand, target, rules) and not makes_within(hand, 3, target, rules)
  }
}

// The targets of one hand that make puzzles for a lesson.
pub type Pool { by_grade: List<Bitset> }
  claim @by_grade.size == 3

pub spec fn Pool.holds(self, target: Int, grade: Grade) -> Bool {
  @by_grade[Int(grade)].holds(target)
}

pub fn Pool.targets(self, grade: Grade) -> read Bitset {
  claim every n: Int { result.holds(n) == @holds(n, grade) }

  @by_grade[Int(grade)]
}

pub fn Pool.new() -> Pool {
  claim every grade: Grade {
    every n: Int { not result.holds(n, grade) }
  }

  Pool { by_grade: [Bitset(), Bitset(), Bitset()] }
}

// `excluded` has the targets that can be made without what's being taught.
pub fn Pool.of(reach: Reach, excluded: Bitset) -> Pool {
  claim every grade: Grade {
    every n: Int {
      result.holds(n, grade)
        == (not excluded.holds(n) and any steps in 0..reach.by_steps.size {
          grade_of(steps) == grade and reach.by_steps[steps].holds(n)
        })
    }
  }

  var pool = Pool()
  for step_count, made in reach.by_steps {
    invariant every grade: Grade {
      every n: Int {
        pool.holds(n, grade) == any steps in 0..step_count {
          grade_of(steps) == grade and reach.by_steps[steps].holds(n)
        }
      }
    }

    if grade_of(step_count) is some(grade) { pool.by_grade[Int(grade)].add_all(made) }
  }

  pool.remove_all(excluded)
  pool
}

pub fn Pool.remove_all(edit self, removed: Bitset) {
  claim every grade: Grade {
    every n: Int {
      @holds(n, grade) == ((old self).holds(n, grade) and not removed.holds(n))
    }
  }

  for edit targets in @by_grade { targets.remove_all(removed) }
}

pub inline fn Pool.set(edit self, grade: Grade, words: [u64]) {
  @by_grade[Int(grade)].set_words(words)
}

// All that one hand can and can't make.
pub data Solutions { puzzles: List<Puzzle>, impossible: List<Range> }

pub fn Solutions.of(hand: Cards, targets: Range, rules: Rules) -> Solutions {
  claim every puzzle in result.puzzles {
    puzzle.answer.hand == hand and puzzle.answer.rules == rules and puzzle.is_honest()
  }

  // Every target either has a puzzle or is called impossible, and then it has no answer.
  claim every target: Value {
    targets.has(target)
      == ((any puzzle in result.puzzles { puzzle.answer.target == target })
        or any run in result.impossible { run.has(target) })
  }

  claim every target: Value {
    every steps: List<Step> {
      if any run in result.impossible { run.has(target) } { not solves(steps, hand, target, rules) }
    }
  }

  var setter = Setter(rules)
  puzzles = setter.puzzles(hand, targets)
  impossible = targets.gaps(puzzles.map(puzzle => puzzle.answer.target))
  Solutions { puzzles, impossible }
}

// Keeps the tables for the teacher's rules, and those for the same rules with each operation
// banned, and with any facts that are being taught banned.
pub type Setter { tables: Tables, without: List<Tables>, without_facts: WithoutFacts? }
  claim @without.size == 4
  claim every banned: Operation { @without[Int(banned)].rules == @tables.rules.without(banned) }
  claim if @without_facts is some(without) {
    @tables.rules.can_ban_facts()
      and without.tables.rules == @tables.rules.without_facts(without.facts)
  }

type WithoutFacts { facts: Facts, tables: Tables }

pub spec fn Setter.rules(self) -> Rules { @tables.rules }

pub fn Setter.new(rules: Rules, taught_facts: Facts? = none) -> Setter {
  claim result.rules() == rules

  Setter {
    tables: Tables(rules),
    without: Operation.all.map(banned => Tables(rules.without(banned))),
    without_facts: taught_facts.map(facts => {
      WithoutFacts { facts, tables: Tables(rules.without_facts(facts)) }
    }),
  }
}

pub fn Setter.byte_count(self) -> Int {
  @tables.byte_count
    + @without.sum(tables => tables.byte_count)
    + (@without_facts?.tables.byte_count else 0)
}

pub fn Setter.spent(self) -> Int {
  @tables.spent + @without.sum(tables => tables.spent) + (@without_facts?.tables.spent else 0)
}

pub fn Setter.drop_tables(edit self) {
  claim @rules() == old @rules()

  @tables.clear()
  for edit tables in @without { tables.clear() }
  if edit @without_facts is some(without) { without.tables.clear() }
}

pub fn Setter.pool(edit self, hand: Cards, targets: Range, taught: Operation?) -> Pool {
  claim @rules() == old @rules()

  excluded = if edit @without_facts is some(without) {
    without.tables.explore(hand, targets).all
  } else if taught is some(operation) {
    @made_without(operation, hand, targets)
  } else {
    Bitset()
  }

  Pool.of(@tables.explore(hand, targets), excluded)
}

// The same, but it may leave out the other grades, and the tables that only they need.
pub fn Setter.pool_for(
  edit self,
  grade: Grade,
  hand: Cards,
  targets: Range,
  taught: Operation?,
) -> Pool {
  claim @rules() == old @rules()

  card_count = cards_for(grade) else return @pool(hand, targets, taught)
  reach = @tables.explore_until(hand, targets, so_far => so_far.by_steps.size == card_count)
  made = reach.by_steps.get(card_count - 1) else return Pool()

  // An answer of any length shows that what's taught isn't needed.
  excluded = if edit @without_facts is some(without) {
    without.tables.explore_for(hand, targets, made)
  } else if taught is some(operation) {
    @without[Int(operation)].explore_for(hand, targets, made)
  } else {
    Bitset()
  }

  var pool = Pool()
  pool.by_grade[Int(grade)].add_all(made)
  pool.remove_all(excluded)
  pool
}

// Returns a puzzle for each of the targets that the hand can make, in rising order.
pub fn Setter.puzzles(edit self, hand: Cards, targets: Range) -> List<Puzzle> {
  claim @rules() == old @rules()
  claim every puzzle in result {
    puzzle.answer.hand == hand
      and puzzle.answer.rules == @rules()
      and targets.has(puzzle.answer.target)
  }

  // No answer has fewer cards, and a puzzle needs an operation exactly if every answer uses it.
  claim every puzzle in result { puzzle.is_honest() }

  // A target is only left out if it has no answer.
  claim every target in targets.low..=targets.high {
    every steps: List<Step> {
      if solves(steps, hand, target, @rules()) {
        any puzzle in result { puzzle.answer.target == target }
      }
    }
  }

  claim every at in 1..result.size { result[at - 1].answer.target <= result[at].answer.target }

  reach = @tables.explore(hand, targets)
  var puzzles = unlabeled_puzzles(@tables, hand, targets, reach)
  spec unlabeled = puzzles
  for at, operation in Operation.all {
    invariant every i in 0..puzzles.size {
      puzzles[i].answer == unlabeled[i].answer and puzzles[i].needed_facts is none
    }

    invariant every puzzle in puzzles {
      every other: Operation {
        puzzle.needs.has(other) == (Int(other) < at and is_needed(other, puzzle.answer))
      }
    }

    @label(edit puzzles, operation, hand, targets)
  }

  @label_facts(edit puzzles, hand, targets)
  prove every target in targets.low..=targets.high {
    every steps: List<Step> {
      if solves(steps, hand, target, @rules()) { reach.all.holds(target) }
    }
  } by {
    solvable.every_answer_counts(steps, hand, target, @rules())
  }

  puzzles.sorted_by(puzzle => puzzle.answer.target)
}

fn unlabeled_puzzles(tables: Tables, hand: Cards, targets: Range, reach: Reach) -> List<Puzzle> {
  proved require reach.is_of(hand, targets, tables.rules)
  claim every puzzle in result {
    puzzle.needs.is_empty()
      and puzzle.needed_facts is none
      and is_shortest(puzzle.answer, hand, targets, tables.rules)
  }

  claim every n: Int {
    if reach.all.holds(n) {
      any puzzle in result { puzzle.answer.target == n }
    }
  }

  var search = Search(tables, hand), puzzles = List<Puzzle>()
  for step_count, made in reach.by_steps {
    invariant every n: Int {
      every i in 0..step_count {
        if reach.by_steps[i].holds(n) {
          any puzzle in puzzles { puzzle.answer.target == n }
        }
      }
    }

    spec earlier = puzzles
    for target in made.rising() {
      invariant search.is_for(hand, tables.rules) and earlier.is_prefix_of(puzzles)
      invariant every n: Int {
        if _rest.has_left(n) { made.holds(n) }
      }

      invariant every puzzle in puzzles {
        puzzle.needs.is_empty()
          and puzzle.needed_facts is none
          and is_shortest(puzzle.answer, hand, targets, tables.rules)
      }

      invariant every n: Int {
        if made.holds(n) and not _rest.has_left(n) {
          any puzzle in puzzles { puzzle.answer.target == n }
        }
      }

      answer = search.answer(target, step_count)
      proof none_is_shorter(answer, hand)
      puzzles.push(Puzzle { answer, needs: [] })
    }
  }

  puzzles
}

spec fn is_shortest(answer: Answer, hand: [Value], targets: Range, rules: Rules) -> Bool {
  answer.hand == hand
    and answer.rules == rules
    and targets.has(answer.target)
    and has_fewest_cards(answer)
}

// Adds the operation to the needs of each puzzle that has no answer without it.
fn Setter.label(
  edit self,
  edit puzzles: [Puzzle],
  operation: Operation,
  hand: Cards,
  targets: Range,
) {
  proved require every puzzle in puzzles { is_shortest(puzzle.answer, hand, targets, @rules()) }
  claim @rules() == old @rules()
  claim every at, puzzle in puzzles { is_labeled(puzzle, (old puzzles)[at], operation) }

  // An answer that doesn't use the operation already shows that it isn't needed.
  if not puzzles.any(puzzle => puzzle.answer.has_operation(operation)) { return }

  otherwise = @made_without(operation, hand, targets)
  for edit puzzle in puzzles {
    proof needed_unless_made_without(operation, puzzle.answer, hand)
    if not otherwise.has(puzzle.answer.target) { puzzle.needs.push(operation) }
  }
}

spec fn is_labeled(puzzle: Puzzle, before: Puzzle, operation: Operation) -> Bool {
  puzzle.answer == before.answer
    and puzzle.needed_facts == before.needed_facts
    and every other: Operation {
      puzzle.needs.has(other)
        == (before.needs.has(other) or other == operation and is_needed(operation, puzzle.answer))
    }
}

// Marks each puzzle that has no answer without one of the facts being taught.
fn Setter.label_facts(edit self, edit puzzles: [Puzzle], hand: Cards, targets: Range) {
  proved require every puzzle in puzzles {
    puzzle.is_honest() and is_shortest(puzzle.answer, hand, targets, @rules())
  }

  claim @rules() == old @rules()
  claim every at, puzzle in puzzles {
    puzzle.answer == (old puzzles)[at].answer and puzzle.is_honest()
  }

  edit without = @without_facts else return
  otherwise = without.tables.explore(hand, targets).all
  for edit puzzle in puzzles {
    proof facts_needed_unless_made_without(without.facts, puzzle.answer, hand)
    if not otherwise.has(puzzle.answer.target) { puzzle.needed_facts = without.facts }
  }
}

fn Setter.made_without(edit self, banned: Operation, hand: Cards, targets: Range) -> Bitset {
  claim @rules() == old @rules()
  claim every n: Int {
    result.holds(n) == (targets.has(n) and can_make(hand, n, @rules().without(banned)))
  }

  @without[Int(banned)].explore(hand, targets).all
}

pub proof fn none_is_shorter(answer: Answer, hand: Cards) {
  require answer.hand == hand,
    not makes_within(hand, answer.steps.size, answer.target, answer.rules)
  claim has_fewest_cards(answer)

  prove every steps: List<Step> {
    if solves(steps, hand, answer.target, answer.rules) { steps.size >= answer.steps.size }
  } by {
    solvable.every_answer_counts(steps, hand, answer.target, answer.rules)
  }
}

pub proof fn needed_unless_made_without(operation: Operation, answer: Answer, hand: Cards) {
  require answer.hand == hand

  spec others = answer.rules.without(operation)
  claim is_needed(operation, answer) == not can_make(hand, answer.target, others)

  // An answer under the stricter rules is just one that never uses the operation.
  prove every steps: List<Step> {
    solves(steps, hand, answer.target, others)
      == (solves(steps, hand, answer.target, answer.rules)
        and every step in steps { step.operation != operation })
  }

  if can_make(hand, answer.target, others) {
    solvable.every_total_has_an_answer(hand, hand.size, answer.target, others)
  } else {
    prove every steps: List<Step> { not solves(steps, hand, answer.target, others) } by {
      solvable.every_answer_counts(steps, hand, answer.target, others)
    }
  }
}

pub proof fn facts_needed_unless_made_without(facts: Facts, answer: Answer, hand: Cards) {
  require answer.hand == hand, answer.rules.can_ban_facts()

  spec others = answer.rules.without_facts(facts)
  claim are_needed(facts, answer) == not can_make(hand, answer.target, others)

  // An answer under the stricter rules is just one that has none of the facts.
  prove every steps: List<Step> {
    solves(steps, hand, answer.target, others)
      == (solves(steps, hand, answer.target, answer.rules)
        and every step in steps { not facts.include(step) })
  }

  if can_make(hand, answer.target, others) {
    solvable.every_total_has_an_answer(hand, hand.size, answer.target, others)
  } else {
    prove every steps: List<Step> { not solves(steps, hand, answer.target, others) } by {
      solvable.every_answer_counts(steps, hand, answer.target, others)
    }
  }
}

pub proof fn steps_give_grade(
  reach: Reach,
  hand: Cards,
  targets: Range,
  rules: Rules,
  n: Int,
  grade: Grade,
) {
  require reach.is_of(hand, targets, rules)
  claim (any steps in 0..reach.by_steps.size {
    grade_of(steps) == grade and reach.by_steps[steps].holds(n)
  }) == (targets.has(n) and has_grade(hand, n, rules, grade))

  solvable.within_the_hand(hand, 2, n, rules)
}

// Counts a hand's puzzles that take no more than this many cards.
pub spec fn Lesson.count_within(self, hand: [Value], most: Int) -> Int {
  opaque

  claim result >= 0

  @targets.count(n => @has_puzzle(hand, n) and makes_within(hand, most, n, @rules))
}

// The words have just those puzzles.
pub spec fn Lesson.are_within(self, words: [u64], hand: [Value], most: Int) -> Bool {
  every n: Int {
    has_number(words, n) == (@has_puzzle(hand, n) and makes_within(hand, most, n, @rules))
  }
}

pub proof fn Lesson.bits_count_puzzles(self, words: [u64], hand: [Value], most: Int) {
  require @are_within(words, hand, most), words.size <= 1 << 48
  claim words.sum(word => word.count_ones()) == @count_within(hand, most)

  bits.count_of_numbers(words, @targets.low, @targets.high + 1)
}

pub proof fn Lesson.grades_from_counts(self, hand: Cards) {
  claim @puzzle_count(hand, :easy) == @count_within(hand, 2)
  claim @puzzle_count(hand, :medium) == @count_within(hand, 3) - @count_within(hand, 2)
  claim @puzzle_count(hand, :hard) == @count_within(hand, hand.size) - @count_within(hand, 3)

  prove every n: Int {
    if makes_within(hand, 3, n, @rules) { can_make(hand, n, @rules) }
  } by {
    solvable.within_the_hand(hand, 3, n, @rules)
  }

  prove every n: Int {
    if makes_within(hand, 2, n, @rules) { makes_within(hand, 3, n, @rules) }
  }

  prove every n: Int {
    if makes_within(hand, 1, n, @rules) { makes_within(hand, 2, n, @rules) }
  }
}
