// Counts the puzzles of every hand from a deck, on all cores.
import parallel
import ./bitset { Bitset }
import ./cards { Cards, subsets }
import ./puzzle { Grade, Lesson, Pool }
import ./rules { Rules }
import ./tables { Tables }

// Hands are rated a batch at a time, so that a large deck's are never all in memory.
const batch_size = 8192

pub type Tally { by_grade: [Int; 3] = [0; 3] }

pub fn Tally.count(self, grade: Grade) -> Int { @by_grade[Int(grade)] }

pub fn Tally.total(self) -> Int { @by_grade.sum() }

pub data Rating { hand: Cards, tally: Tally }

// A useful hand has at least one puzzle. `best` has those with the most, and lower cards win a tie.
pub data Survey { hand_count: Int, useful_count: Int, tally: Tally, best: List<Rating> }

pub fn Survey.of(lesson: Lesson, top: Int) -> Survey {
  require top >= 0

  rater = Rater(lesson)
  var survey = Survey { hand_count: 0, useful_count: 0, tally: Tally {}, best: [] }
  var hands = subsets(lesson.deck, lesson.hand_size)
  loop {
    var batch = List<Cards>()
    while batch.size < batch_size and hands.next() is some(hand) { batch.push(hand) }
    if batch.is_empty() { break }

    for rating in take parallel.map(batch, hand => rater.rate(hand)) { survey.add(rating) }
    if survey.best.size / 2 > top { survey.keep_best(top) }
  }

  survey.keep_best(top)
  survey
}

fn Survey.add(edit self, take rating: Rating) {
  @hand_count += 1
  if rating.tally.total() == 0 { return }

  @useful_count += 1
  for at, count in rating.tally.by_grade { @tally.by_grade[at] += count }
  @best.push(rating)
}

// Hands arrive in rising order, and the sort is stable.
fn Survey.keep_best(edit self, top: Int) {
  @best.sort_by_int(rating => -rating.tally.total())
  @best.truncate(top)
}

// Has the tables of every part of every hand, built ahead so that threads only read them.
type Rater { lesson: Lesson, tables: Tables, without_taught: Tables? }

fn Rater.new(lesson: Lesson) -> Rater {
  without_taught = lesson.taught.map(taught => prepared(lesson, lesson.rules.without(taught)))
  Rater { lesson, tables: prepared(lesson, lesson.rules), without_taught }
}

fn prepared(lesson: Lesson, rules: Rules) -> Tables {
  var tables = Tables(rules)
  tables.prepare(lesson.deck, lesson.hand_size)
  tables
}

fn Rater.rate(self, hand: Cards) -> Rating {
  targets = @lesson.targets
  excluded = if @without_taught is some(tables) {
    tables.reach(hand, targets).all
  } else {
    Bitset()
  }

  pool = Pool.of(@tables.reach(hand, targets), excluded)

  var tally = Tally {}
  for grade in Grade.all { tally.by_grade[Int(grade)] = pool.targets(grade).count() }
  Rating { hand, tally }
}
