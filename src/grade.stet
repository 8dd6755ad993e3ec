// How hard a puzzle is, which goes by its shortest answer.
import ./rules { Rules, Value }
import ./solvable { can_make, makes_within, takes }

pub type Grade = easy | medium | hard

// A target that's one of the cards is no puzzle, and has no grade.
pub table grade_of(step_count: Size) -> Grade? {
  0    => none
  1    => :easy
  2    => :medium
  else => :hard
}

// How many cards a puzzle of the grade takes. A hard one may take the whole hand.
pub table cards_for(grade: Grade) -> Size? {
  :easy   => 2
  :medium => 3
  :hard   => none
}

pub spec fn has_grade(hand: [Value], target: Int, rules: Rules, grade: Grade) -> Bool {
  match grade {
    :easy => takes(hand, 2, target, rules)
    :medium => takes(hand, 3, target, rules)
    :hard => can_make(hand, target, rules) and not makes_within(hand, 3, target, rules)
  }
}
