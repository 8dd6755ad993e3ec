// Turns a hand's targets into graded, labeled puzzles.
import ./answer { Answer }
import ./range { Range }
import ./bitset { Bitset }
import ./cards { Cards }
import ./rules { Operation, Rules }
import ./search { Search }
import ./tables { Reach, Tables }

pub type Grade = easy | medium | hard

// A target that's one of the cards is no puzzle, and has no grade.
pub table grade_of(step_count: Size) -> Grade? {
  0    => none
  1    => :easy
  2    => :medium
  else => :hard
}

// `needs` has each operation without which the target can't be made.
pub data Puzzle { answer: Answer, needs: List<Operation> }

pub fn Puzzle.grade(self) -> Grade? { grade_of(@answer.steps.size) }

// What a teacher wants from the hands of a deck. If an operation is being taught, a target only
// counts as a puzzle if it needs that operation.
pub data Lesson { deck: Cards, hand_size: Size, rules: Rules, targets: Range, taught: Operation? }
  where 2 <= hand_size <= deck.size

// The targets of one hand that make puzzles for a lesson.
pub type Pool { by_grade: List<Bitset> }

pub fn Pool.targets(self, grade: Grade) -> read Bitset { @by_grade[Int(grade)] }

pub fn Pool.new() -> Pool { Pool { by_grade: Grade.all.map(_ => Bitset()) } }

// `excluded` has the targets that can be made without the operation being taught.
pub fn Pool.of(reach: Reach, excluded: Bitset) -> Pool {
  var pool = Pool()
  for step_count, made in reach.by_steps {
    if grade_of(step_count) is some(grade) { pool.by_grade[Int(grade)].add_all(made) }
  }

  pool.remove_all(excluded)
  pool
}

pub fn Pool.remove_all(edit self, removed: Bitset) {
  for edit targets in @by_grade { targets.remove_all(removed) }
}

pub inline fn Pool.set(edit self, grade: Grade, words: [u64]) {
  @by_grade[Int(grade)].set_words(words)
}

// Keeps the tables for the teacher's rules, and those for the same rules with each operation
// banned.
pub type Setter { tables: Tables, without: List<Tables> }

pub fn Setter.new(rules: Rules) -> Setter {
  Setter {
    tables: Tables(rules),
    without: Operation.all.map(banned => Tables(rules.without(banned))),
  }
}

pub fn Setter.pool(edit self, hand: Cards, targets: Range, taught: Operation?) -> Pool {
  excluded = if taught is some(operation) {
    @made_without(operation, hand, targets)
  } else {
    Bitset()
  }

  Pool.of(@tables.explore(hand, targets), excluded)
}

// Returns a puzzle for each of the targets that the hand can make, in rising order.
pub fn Setter.puzzles(edit self, hand: Cards, targets: Range) -> List<Puzzle> {
  reach = @tables.explore(hand, targets)
  var search = Search(@tables, hand), puzzles = List<Puzzle>()
  for step_count, made in reach.by_steps {
    for target in made.rising() {
      puzzles.push(Puzzle { answer: search.answer(target, step_count), needs: [] })
    }
  }

  for operation in Operation.all {
    // An answer that doesn't use the operation already shows that it isn't needed.
    if not puzzles.any(puzzle => puzzle.answer.has_operation(operation)) { continue }

    otherwise = @made_without(operation, hand, targets)
    for edit puzzle in puzzles {
      if not otherwise.has(puzzle.answer.target) { puzzle.needs.push(operation) }
    }
  }

  puzzles.sorted_by(puzzle => puzzle.answer.target)
}

fn Setter.made_without(edit self, banned: Operation, hand: Cards, targets: Range) -> Bitset {
  @without[Int(banned)].explore(hand, targets).all
}
