// A hand's puzzles as a set of targets for each grade, with no answers yet.
import ./bitset { Bitset }
import ./cards { Cards }
import ./grade { Grade, grade_of, has_grade }
import ./range { Range }
import ./rules { Rules }
import ./solvable
import ./tables { Reach }

// The targets of one hand that make puzzles for a lesson.
pub type Pool { by_grade: List<Bitset> }
  claim @by_grade.size == 3

pub spec fn Pool.holds(self, target: Int, grade: Grade) -> Bool {
  @by_grade[Int(grade)].holds(target)
}

pub fn Pool.targets(self, grade: Grade) -> read Bitset {
  claim every n: Int { result.holds(n) == @holds(n, grade) }

  @by_grade[Int(grade)]
}

pub fn Pool.new() -> Pool {
  claim every grade: Grade {
    every n: Int { not result.holds(n, grade) }
  }

  Pool { by_grade: [Bitset(), Bitset(), Bitset()] }
}

// `excluded` has the targets that can be made without what's being taught.
pub fn Pool.of(reach: Reach, excluded: Bitset) -> Pool {
  claim every grade: Grade {
    every n: Int {
      result.holds(n, grade)
        == (not excluded.holds(n) and any steps in 0..reach.by_steps.size {
          grade_of(steps) == grade and reach.by_steps[steps].holds(n)
        })
    }
  }

  var pool = Pool()
  for step_count, made in reach.by_steps {
    invariant every grade: Grade {
      every n: Int {
        pool.holds(n, grade) == any steps in 0..step_count {
          grade_of(steps) == grade and reach.by_steps[steps].holds(n)
        }
      }
    }

    if grade_of(step_count) is some(grade) { pool.by_grade[Int(grade)].add_all(made) }
  }

  pool.remove_all(excluded)
  pool
}

pub fn Pool.add_all(edit self, grade: Grade, added: Bitset) { @by_grade[Int(grade)].add_all(added) }

pub fn Pool.remove_all(edit self, removed: Bitset) {
  claim every grade: Grade {
    every n: Int {
      @holds(n, grade) == ((old self).holds(n, grade) and not removed.holds(n))
    }
  }

  for edit targets in @by_grade { targets.remove_all(removed) }
}

pub inline fn Pool.set(edit self, grade: Grade, words: [u64]) {
  @by_grade[Int(grade)].set_words(words)
}

pub proof fn steps_give_grade(
  reach: Reach,
  hand: Cards,
  targets: Range,
  rules: Rules,
  n: Int,
  grade: Grade,
) {
  require reach.is_of(hand, targets, rules)
  claim (any steps in 0..reach.by_steps.size {
    grade_of(steps) == grade and reach.by_steps[steps].holds(n)
  }) == (targets.has(n) and has_grade(hand, n, rules, grade))

  solvable.within_the_hand(hand, 2, n, rules)
}
