// The faster ways survey a share of a deck's hands on each core, by their ranks, and join the
// shares.
part of survey

// Returns where each share starts, and then the end. A share has at least `least` hands, unless
// it's the only one.
fn share_bounds(deck: Deck, least: Int, top: Int) -> List<Int> {
  claim result.size >= 2
    and result[0] == 0
    and result[result.size - 1] == deck.count_of(deck.hand_size)

  // Each share keeps its own best, so a long list is better made from a few large shares.
  for_top = min(top.saturating_mul(64), deck.subset_count(deck.hand_size) / 4)
  deck.shares(deck.hand_size, max(least, for_top))
}

// It has counted and ranked the hands with ranks in `first..end`.
spec fn Survey.is_share(self, lesson: Lesson, deck: Deck, top: Int, first: Int, end: Int) -> Bool {
  opaque
  first <= end and @is_so_far(hands_of(deck, first, end), lesson, top)
}

// The deck and the bounds are only there for the proof.
fn Survey.of_shares(
  take shares: List<Survey>,
  lesson: ProofOnly<Lesson>,
  deck: ProofOnly<Deck>,
  bounds: ProofOnly<List<Int>>,
  top: RowCount,
) -> Survey {
  proved require lesson.has_deck(deck) and bounds.size == shares.size + 1
  proved require bounds[0] == 0 and bounds[shares.size] == deck.count_of(deck.hand_size)
  proved require every at, share in shares {
    share.is_share(lesson, deck, top, bounds[at], bounds[at + 1])
  }

  claim result.is_exact(lesson, top)

  var whole = Survey {}
  for at, share in take shares {
    spec (before, later) = (whole, share)
    whole.append(share)
    proof shares_join(before, later, whole, lesson, deck, top, bounds[at], bounds[at + 1])
  }

  spec all = Hands { list: hands_of(deck, 0, deck.count_of(deck.hand_size)) }
  spec before = whole
  whole.keep_best(top)
  proof ranks_are_all_hands(deck, lesson)
  proof dropping_keeps_order(before, whole, all.list, lesson, top)
  proof ends_exact(whole, all, lesson, top)
  whole
}

fn Survey.append(edit self, take later: Survey) {
  claim @has_appended(old self, later)

  @hand_count += later.hand_count
  @useful_count += later.useful_count
  for at, count in later.tally.by_grade { @tally.by_grade[at] += count }
  @best.append(take later.best)
}

spec fn Survey.has_appended(self, before: Survey, later: Survey) -> Bool {
  @hand_count == before.hand_count + later.hand_count
    and @useful_count == before.useful_count + later.useful_count
    and (every at in 0..3 {
      @tally.by_grade[at] == before.tally.by_grade[at] + later.tally.by_grade[at]
    })
    and @best == before.best + later.best
}

proof fn shares_join(
  before: Survey,
  later: Survey,
  whole: Survey,
  lesson: Lesson,
  deck: Deck,
  top: Int,
  middle: Int,
  end: Int,
) {
  require top >= 0,
    before.is_share(lesson, deck, top, 0, middle),
    later.is_share(lesson, deck, top, middle, end)
  require whole.has_appended(before, later)
  claim whole.is_share(lesson, deck, top, 0, end)

  hands_join(deck, 0, middle, end)
  rankings_join(
    before.best,
    hands_of(deck, 0, middle),
    later.best,
    hands_of(deck, middle, end),
    lesson,
    top,
  )
}

// The best of the hands with ranks from `first` on. One with fewer puzzles than `least_total` isn't
// among them.
type Share {
  lesson: read Lesson,
  deck: read Deck,
  top: RowCount,
  first: Size,
  survey: Survey = Survey {},
  least_total: Int = 1,
}

spec fn Share.has_ranked(self, end: Int) -> Bool {
  @lesson.has_deck(@deck)
    and @first <= end
    and is_ranking(@survey.best, hands_of(@deck, @first, end), @lesson, @top)
    and (@least_total == 1 or @least_total > 1 and at_least(@survey.best, @least_total) >= @top)
}

spec fn Share.is_same_as(self, other: Share) -> Bool {
  @lesson == other.lesson and @deck == other.deck and @top == other.top and @first == other.first
}

fn Share.nominate(edit self, run: Run, lowest: Kind, tally: Tally) {
  spec rank = run.rank + lowest - run.first
  spec hand = run.pile(old @deck, lowest)
  proved require run.is_of(@deck) and run.size == @deck.hand_size and run.first <= lowest < run.end
  proved require @has_ranked(rank) and tally.is_of(hand, @lesson) and @lesson.puzzle_total(hand) > 0
  claim @is_same_as(old self) and @has_ranked(rank + 1)

  var kinds = run.kinds
  kinds[0] = lowest
  rating = Rating { hand: @deck.cards(kinds[..run.size]), tally }
  prove rating.hand == hand
  proof @deck.hand_has_its_rank(hand)
  proof one_more_hand(@deck, @first, rank)
  proof ranking_takes(@survey.best, hands_of(@deck, @first, rank), rating, @lesson, @top)
  @survey.best.push(rating)
  if @survey.best.size / 2 < @top { return }

  spec before = @survey.best
  @survey.keep_best(@top)
  proof ranking_drops(before, @survey.best, hands_of(@deck, @first, rank + 1), @lesson, @top)
  @least_total = @survey.best.last()?.tally.total() else Int.max_value()
}

spec fn Tally.is_of(self, hand: [Value], lesson: Lesson) -> Bool {
  every grade: Grade { @by_grade[Int(grade)] == lesson.puzzle_count(hand, grade) }
}

// How many hands have a puzzle, and how many of their puzzles take each number of cards at most.
data Counts { useful: Int = 0, total: Int = 0, easy: Int = 0, not_hard: Int = 0 }

spec fn are_counts(
  useful: Int,
  total: Int,
  easy: Int,
  not_hard: Int,
  hands: [[Value]],
  lesson: Lesson,
) -> Bool {
  useful == hands.count(hand => lesson.puzzle_total(hand) > 0)
    and easy == hands.sum(hand => lesson.puzzle_count(hand, :easy))
    and not_hard == easy + hands.sum(hand => lesson.puzzle_count(hand, :medium))
    and total == not_hard + hands.sum(hand => lesson.puzzle_count(hand, :hard))
}

spec fn Counts.are_of(self, hands: [[Value]], lesson: Lesson) -> Bool {
  are_counts(@useful, @total, @easy, @not_hard, hands, lesson)
}

fn Share.finish(take self, end: Size, counts: Counts) -> Survey {
  proved require @has_ranked(end) and counts.are_of(hands_of(@deck, @first, end), @lesson)
  claim result.is_share(@lesson, @deck, @top, @first, end)

  spec hands = hands_of(@deck, @first, end)
  spec (lesson, top) = (@lesson, @top)
  var survey = Survey {
    hand_count: end - @first,
    useful_count: counts.useful,
    tally: Tally.of(counts.total, counts.easy, counts.not_hard),
    best: take @survey.best,
  }

  spec before = survey
  survey.keep_best(@top)
  proof dropping_keeps_order(before, survey, hands, lesson, top)
  survey
}
