// Counts the puzzles of every hand from a deck, on all cores.
part survey_blocks, survey_lanes, survey_sums

import parallel
import ./block
import ./lanes
import ./deck { Deck, Kind, Run }
import ./bitset { Bitset }
import ./cards { Cards, subsets }
import ./puzzle { Grade, Lesson, Pool }
import ./rules { Rules }
import ./tables { Tables }

// Hands are rated a batch at a time, so that a large deck's are never all in memory.
const batch_size = 8192

pub type Tally { by_grade: [Int; 3] = [0; 3] }

pub fn Tally.count(self, grade: Grade) -> Int { @by_grade[Int(grade)] }

pub inline fn Tally.total(self) -> Int { @by_grade.sum() }

fn Tally.of(total: Int, easy: Int, not_hard: Int) -> Tally {
  Tally { by_grade: [easy, not_hard - easy, total - not_hard] }
}

pub data Rating { hand: Cards, tally: Tally }

// A useful hand has at least one puzzle. `best` has those with the most, and lower cards win a tie.
pub data Survey {
  hand_count: Int = 0,
  useful_count: Int = 0,
  tally: Tally = Tally {},
  best: List<Rating> = [],
}

// Takes the fastest way that suits the lesson. They all give the same survey.
pub fn Survey.of(lesson: Lesson, top: Int) -> Survey {
  require top >= 0

  if lesson.rules.limit > block.largest_number { return Survey.by_bitsets(lesson, top) }

  deck = Deck.of(lesson.deck, lesson.hand_size) else return Survey.by_bitsets(lesson, top)
  if suits_sums(lesson) {
    Survey.by_sums(lesson, deck, top)
  } else if lesson.rules.limit <= lanes.largest_number and lesson.hand_size <= max_lane_hand {
    Survey.by_lanes(lesson, deck, top)
  } else {
    Survey.by_blocks(lesson, deck, top)
  }
}

// Takes any limit and any size of hand.
fn Survey.by_bitsets(lesson: Lesson, top: Int) -> Survey {
  rater = Rater(lesson)
  var survey = Survey {}
  var hands = subsets(lesson.deck, lesson.hand_size)
  loop {
    var batch = List<Cards>()
    while batch.size < batch_size and hands.next() is some(hand) { batch.push(hand) }
    if batch.is_empty() { break }

    for rating in take parallel.map(batch, hand => rater.rate(hand)) { survey.add(rating) }
    if survey.best.size / 2 > top { survey.keep_best(top) }
  }

  survey.keep_best(top)
  survey
}

fn Survey.add(edit self, take rating: Rating) {
  @hand_count += 1
  if rating.tally.total() == 0 { return }

  @useful_count += 1
  for at, count in rating.tally.by_grade { @tally.by_grade[at] += count }
  @best.push(rating)
}

fn Survey.keep_best(edit self, top: Int) {
  @best.sort_by(rating => (-rating.tally.total(), rating.hand[..]))
  @best.truncate(top)
}

// Has the cores survey a share of a deck's hands at a time, by their ranks. A share has at least
// `least` hands, unless it's the only one.
inline fn Survey.of_shares(
  deck: Deck,
  least: Int,
  top: Int,
  rate: pure fn(Int, Int, edit Share),
) -> Survey {
  // Each share keeps its own best, so a long list is better made from a few large shares.
  for_top = min(top.saturating_mul(64), deck.subset_count(deck.hand_size) / 4)
  bounds = deck.shares(deck.hand_size, max(least, for_top))
  shares = parallel.filled_by(bounds.size - 1, at => {
    var share = Share { top, survey: Survey { hand_count: bounds[at + 1] - bounds[at] } }
    rate(bounds[at], bounds[at + 1], edit share)
    share.survey.keep_best(top)
    share.survey
  })

  var whole = Survey {}
  for share in take shares {
    whole.hand_count += share.hand_count
    whole.useful_count += share.useful_count
    for at, count in share.tally.by_grade { whole.tally.by_grade[at] += count }
    whole.best.append(take share.best)
  }

  whole.keep_best(top)
  whole
}

// A hand with fewer puzzles than `least_total` isn't among the best.
type Share { top: Int, survey: Survey, least_total: Int = 1 }

fn Share.nominate(edit self, deck: Deck, run: Run, lowest: Kind, tally: Tally) {
  var kinds = run.kinds
  kinds[0] = lowest
  @survey.best.push(Rating { hand: deck.cards(kinds[..run.size]), tally })
  if @survey.best.size / 2 < @top { return }

  @survey.keep_best(@top)
  @least_total = @survey.best.last()?.tally.total() else Int.max_value()
}

// Has the tables of every part of every hand, built ahead so that threads only read them.
type Rater { lesson: Lesson, tables: Tables, without_taught: Tables? }

fn Rater.new(lesson: Lesson) -> Rater {
  without_taught = lesson.taught.map(taught => prepared(lesson, lesson.rules.without(taught)))
  Rater { lesson, tables: prepared(lesson, lesson.rules), without_taught }
}

fn prepared(lesson: Lesson, rules: Rules) -> Tables {
  var tables = Tables(rules)
  tables.prepare(lesson.deck, lesson.hand_size)
  tables
}

fn Rater.rate(self, hand: Cards) -> Rating {
  targets = @lesson.targets
  excluded = if @without_taught is some(tables) {
    tables.reach(hand, targets).all
  } else {
    Bitset()
  }

  pool = Pool.of(@tables.reach(hand, targets), excluded)

  var tally = Tally {}
  for grade in Grade.all { tally.by_grade[Int(grade)] = pool.targets(grade).count() }
  Rating { hand, tally }
}
