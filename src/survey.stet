// Counts the puzzles of every hand from a deck, on all cores.
part survey_shares
part survey_blocks
part survey_lane_counts
part survey_lanes
part survey_sums
part proofs/survey
part proofs/survey_lanes

import parallel
import ./bits { has_number }
import ./block
import ./block_tables { suits_blocks }
import ./grade { Grade }
import ./lanes
import ./deck { Deck, Kind, Run }
import ./bitset { Bitset }
import ./cards { Cards, Subsets, subsets }
import ./lesson { Lesson }
import ./pool { Pool, steps_give_grade }
import ./rules { Rules, Value }
import ./shortcuts
import ./solvable { can_make, makes_within, takes }
import ./splits
import ./tables { Tables }

// Hands are rated a batch at a time, so that a large deck's are never all in memory.
const batch_size = 8192

// How many hands a survey lists.
pub type RowCount = Int where it >= 0

pub type Tally { by_grade: [Int; 3] = [0; 3] }

pub fn Tally.count(self, grade: Grade) -> Int { @by_grade[Int(grade)] }

pub inline fn Tally.total(self) -> Int { @by_grade[0] + @by_grade[1] + @by_grade[2] }

fn Tally.of(total: Int, easy: Int, not_hard: Int) -> Tally {
  claim result.by_grade[0] == easy
    and result.by_grade[1] == not_hard - easy
    and result.by_grade[2] == total - not_hard

  Tally { by_grade: [easy, not_hard - easy, total - not_hard] }
}

pub data Rating { hand: Cards, tally: Tally }

// A useful hand has at least one puzzle. `best` has those with the most, and lower cards win a tie.
pub data Survey {
  hand_count: Int = 0,
  useful_count: Int = 0,
  tally: Tally = Tally {},
  best: List<Rating> = [],
}

// Each different hand is counted once, with just its puzzles, and no hand that's left off the list
// has more of them than one that's on it.
pub spec fn Survey.is_exact(self, lesson: Lesson, top: Int) -> Bool {
  (any all: Hands { all.are_those_of(lesson) and @has_counted(all.list, lesson) })
    and (every rating in @best { rating.is_right(lesson) and rating.total() > 0 })
    and @best.size == min(top, @useful_count)
    and is_ranked(@best)
    and (every hand: Cards { rows_for(@best, hand) <= 1 })
    and every hand: Cards {
      if lesson.deals(hand) and not @lists(hand) {
        every rating in @best { rating.total() >= lesson.puzzle_total(hand) }
      }
    }
}

pub spec data Hands { list: [[Value]] }

pub spec fn Hands.are_those_of(self, lesson: Lesson) -> Bool {
  (every hand in @list { cards.is_rising(hand) and lesson.deals(hand) })
    and every hand: Cards { @list.count_of(hand) == Int(lesson.deals(hand)) }
}

spec fn Survey.has_counted(self, hands: [[Value]], lesson: Lesson) -> Bool {
  @hand_count == hands.size
    and @useful_count == hands.count(hand => lesson.puzzle_total(hand) > 0)
    and every grade: Grade {
      @tally.by_grade[Int(grade)] == hands.sum(hand => lesson.puzzle_count(hand, grade))
    }
}

spec fn is_ranked(ratings: [Rating]) -> Bool {
  every j in 0..ratings.size {
    every i in 0..j { ratings[i].total() >= ratings[j].total() }
  }
}

spec fn rows_for(ratings: [Rating], hand: [Value]) -> Int {
  ratings.count(rating => rating.hand == hand)
}

spec fn Survey.lists(self, hand: [Value]) -> Bool {
  any rating in @best { rating.hand == hand }
}

spec fn Rating.is_right(self, lesson: Lesson) -> Bool {
  lesson.deals(@hand) and every grade: Grade {
    @tally.by_grade[Int(grade)] == lesson.puzzle_count(@hand, grade)
  }
}

spec fn Rating.total(self) -> Int { @tally.by_grade[0] + @tally.by_grade[1] + @tally.by_grade[2] }

// Takes the fastest way that suits the lesson. They all give the same survey.
pub fn Survey.of(lesson: Lesson, top: RowCount) -> Survey {
  claim result.is_exact(lesson, top)

  if not suits_blocks(lesson.rules) { return Survey.by_bitsets(lesson, top) }

  deck = Deck.of(lesson.deck, lesson.hand_size) else return Survey.by_bitsets(lesson, top)
  if suits_sums(lesson) {
    Survey.by_sums(lesson, deck, top)
  } else if suits_lanes(lesson) {
    Survey.by_lanes(lesson, deck, top)
  } else {
    Survey.by_blocks(lesson, deck, top)
  }
}

// Takes any rules and any size of hand.
fn Survey.by_bitsets(lesson: Lesson, top: RowCount) -> Survey {
  claim result.is_exact(lesson, top)

  rater = Rater(lesson)
  var survey = Survey {}
  var hands = subsets(lesson.deck, lesson.hand_size)
  spec var seen = Hands { list: [] }
  loop {
    invariant survey.is_so_far(seen.list, lesson, top)
    invariant every hand in seen.list { cards.is_rising(hand) and lesson.deals(hand) }
    invariant every hand: Cards {
      seen.list.count_of(hand) + Int(hands.has_left(hand)) == Int(lesson.deals(hand))
    }

    batch = next_batch(edit hands)
    if batch.is_empty() { break }

    prove every hand in batch { lesson.deals(hand) } by { prove batch.count_of(hand) > 0 }
    ratings = parallel.map(batch, hand => rater.rate(hand))
    spec earlier = seen.list
    for at, rating in take ratings {
      invariant seen.list == earlier + batch[..at] and survey.is_so_far(seen.list, lesson, top)

      spec before = survey
      survey.add(rating)
      proof adding_keeps_order(before, survey, seen.list, batch[at], lesson, top)
      spec seen = Hands { list: seen.list + [batch[at]] }
    }

    if survey.best.size / 2 > top {
      spec before = survey
      survey.keep_best(top)
      proof dropping_keeps_order(before, survey, seen.list, lesson, top)
    }
  }

  spec before = survey
  survey.keep_best(top)
  proof dropping_keeps_order(before, survey, seen.list, lesson, top)
  prove seen.are_those_of(lesson)
  proof ends_exact(survey, seen, lesson, top)
  survey
}

fn next_batch(edit hands: Subsets) -> List<Cards> {
  claim every hand: Cards {
    result.count_of(hand) + Int(hands.has_left(hand)) == Int((old hands).has_left(hand))
  }

  claim if result.is_empty() {
    every hand: Cards { not hands.has_left(hand) }
  }

  var batch = List<Cards>()
  while batch.size < batch_size { batch.push(hands.next() else break) }

  batch
}

fn Survey.add(edit self, take rating: Rating) {
  proved require every count in rating.tally.by_grade { count >= 0 }
  claim @has_added(old self, rating)

  @hand_count += 1
  if rating.tally.total() == 0 { return }

  @useful_count += 1
  for at, count in rating.tally.by_grade { @tally.by_grade[at] += count }
  @best.push(rating)
}

fn Survey.keep_best(edit self, top: Int) {
  claim if top >= 0 and are_small(old @best) { @has_kept_best(old self, top) }

  @best.sort_by(rating => (-rating.tally.total(), rating.hand[..]))
  proof if are_small(old @best) { keeps_best(old self, self, top) }
  @best.truncate(top)
}

// Has the tables of every part of every hand, built ahead so that threads only read them.
type Rater { lesson: Lesson, tables: Tables, without_taught: Tables? }
  claim @tables.rules == @lesson.rules
  claim @without_taught?.rules == @lesson.rules_without_taught()

fn Rater.new(lesson: Lesson) -> Rater {
  without_taught = lesson.rules_without_taught().map(rules => prepared(lesson, rules))
  Rater { lesson, tables: prepared(lesson, lesson.rules), without_taught }
}

fn prepared(lesson: Lesson, rules: Rules) -> Tables {
  claim result.rules == rules

  var tables = Tables(rules)
  tables.prepare(lesson.deck, lesson.hand_size)
  tables
}

fn Rater.rate(self, hand: Cards) -> Rating {
  claim result.hand == hand
  claim every grade: Grade {
    result.tally.by_grade[Int(grade)] == @lesson.puzzle_count(hand, grade)
  }

  targets = @lesson.targets
  excluded = if @without_taught is some(tables) {
    tables.reach(hand, targets).all
  } else {
    Bitset()
  }

  reach = @tables.reach(hand, targets)
  pool = Pool.of(reach, excluded)
  prove every grade: Grade {
    every n: Int { pool.holds(n, grade) == @lesson.is_puzzle(hand, n, grade) }
  } by {
    steps_give_grade(reach, hand, targets, @lesson.rules, n, grade)
  }

  var tally = Tally {}
  for at, grade in Grade.all {
    invariant every done: Grade {
      if Int(done) < at {
        tally.by_grade[Int(done)] == @lesson.puzzle_count(hand, done)
      }
    }

    made = pool.targets(grade)
    prove targets.count(n => made.holds(n)) == @lesson.puzzle_count(hand, grade)
    tally.by_grade[Int(grade)] = made.count()
  }

  Rating { hand, tally }
}
