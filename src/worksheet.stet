// Chooses a worksheet's puzzles, from hands that are dealt at random.
import random
import ./bitset { Bitset }
import ./cards { Cards, subsets }
import ./puzzle { Grade, Lesson, Puzzle, Setter }
import ./range { Range }
import ./rules { Value }

// Every hand was tried, and this is how many puzzles they have between them.
pub data TooFewPuzzles { available: Int }

// Returns different puzzles of the given grades, with the shortest answers first.
pub fn choose(lesson: Lesson, grades: [Grade], count: Int, seed: u32) -> List<Puzzle> {
  var draft = Draft { lesson, grades, setter: Setter(lesson.rules), rng: random.new(seed) }

  // Dealing can't show that no puzzles are left. Once it has missed as many times as there are
  // hands, it costs no more to go through them all.
  var allowance = subsets(lesson.deck, lesson.hand_size)
  while draft.puzzles.size < count {
    hand = draft.rng.sample(lesson.deck, lesson.hand_size).sorted()
    if not draft.add_from(hand) and allowance.next() is none { break }
  }

  if draft.puzzles.size < count { draft.fill_from_every_hand(count) }
  if draft.puzzles.size < count { fail TooFewPuzzles { available: draft.puzzles.size } }

  draft.puzzles.sorted_by(puzzle => puzzle.answer.card_count())
}

type Draft {
  lesson: read Lesson,
  grades: [Grade],
  setter: Setter,
  rng: random.Rng,
  puzzles: List<Puzzle> = [],
  grade_counts: [Int; 3] = [0; 3],
  used_targets: Bitset = Bitset(),
  used_by_hand: Map<Cards, Bitset> = Map(),
}

// Takes a puzzle from each hand in turn, until there are enough or the hands run out.
fn Draft.fill_from_every_hand(edit self, count: Int) {
  var hands = subsets(@lesson.deck, @lesson.hand_size).filter(hand => not @unused(hand).is_empty())
  @rng.shuffle(edit hands)
  while not hands.is_empty() {
    hands.retain(hand => @puzzles.size < count and @add_from(hand))
  }
}

// Returns false if the hand has no puzzle left. For variety, it prefers the grade that the sheet
// has least of, and then a target that isn't on it yet.
fn Draft.add_from(edit self, hand: Cards) -> Bool {
  choices = @unused(hand)
  (grade, targets) = choices.min_by(((grade, _)) => @grade_counts[Int(grade)]) else return false
  members = targets.members()
  fresh = members.filter(target => not @used_targets.has(target))
  target =
    @rng.choice(if fresh.is_empty() { members } else { fresh }) else panic("a choice has targets")

  @puzzles.append(@setter.puzzles(hand, Range { low: target, high: target }))
  @grade_counts[Int(grade)] += 1
  @used_targets.add(target)
  @used_by_hand.get_or_insert(hand, Bitset()).add(target)
  true
}

// Returns the targets that haven't been set with this hand, for each grade that has any.
fn Draft.unused(edit self, hand: Cards) -> List<(Grade, Bitset)> {
  pool = @setter.pool(hand, @lesson.targets, @lesson.taught)
  @grades.filter_map(grade => {
    var targets = copy pool.targets(grade)
    if @used_by_hand.get(hand) is some(used) { targets.remove_all(used) }
    if targets.is_empty() { none } else { (grade, targets) }
  })
}
