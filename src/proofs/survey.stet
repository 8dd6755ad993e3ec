// Why a survey may drop all but its best hands as it goes.
part of survey

// Counts the ratings that have at least this many puzzles.
spec fn at_least(ratings: [Rating], total: Int) -> Int {
  ratings.count(rating => rating.total() >= total)
}

// A useful hand is only off the list if `top` others on it are as good.
spec fn is_ranking(best: [Rating], hands: [[Value]], lesson: Lesson, top: Int) -> Bool {
  useful_count = hands.count(hand => lesson.puzzle_total(hand) > 0)
  (every rating in best { rating.is_right(lesson) and rating.total() > 0 })
    and (every hand: Cards { rows_for(best, hand) <= hands.count_of(hand) })
    and min(top, useful_count) <= best.size <= useful_count
    and every hand in hands {
      lesson.puzzle_total(hand) == 0
        or (any rating in best { rating.hand == hand })
        or at_least(best, lesson.puzzle_total(hand)) >= top
    }
}

spec fn Survey.is_so_far(self, hands: [[Value]], lesson: Lesson, top: Int) -> Bool {
  @has_counted(hands, lesson) and is_ranking(@best, hands, lesson, top)
}

spec fn Survey.has_added(self, before: Survey, rating: Rating) -> Bool {
  @hand_count == before.hand_count + 1
    and @useful_count == before.useful_count + Int(rating.total() > 0)
    and (every at in 0..3 {
      @tally.by_grade[at] == before.tally.by_grade[at] + rating.tally.by_grade[at]
    })
    and @best == if rating.total() > 0 { before.best + [rating] } else { before.best }
}

proof fn adding_keeps_order(
  before: Survey,
  after: Survey,
  hands: [[Value]],
  hand: Cards,
  lesson: Lesson,
  top: Int,
) {
  require before.is_so_far(hands, lesson, top)
  require any rating: Rating {
    rating.hand == hand and rating.is_right(lesson) and after.has_added(before, rating)
  }

  claim after.is_so_far(hands + [hand], lesson, top)
}

spec fn Survey.has_kept_best(self, before: Survey, top: Int) -> Bool {
  @hand_count == before.hand_count
    and @useful_count == before.useful_count
    and @tally == before.tally
    and are_best_of(@best, before.best, top)
}

// Their totals can't overflow.
spec fn are_small(ratings: [Rating]) -> Bool {
  every rating in ratings {
    every at in 0..3 { 0 <= rating.tally.by_grade[at] <= 1 << 32 }
  }
}

spec fn are_best_of(kept: [Rating], all: [Rating], top: Int) -> Bool {
  kept.size == min(top, all.size)
    and is_ranked(kept)
    and (every rating in kept { all.has(rating) })
    and (every hand: Cards { rows_for(kept, hand) <= rows_for(all, hand) })
    and (every rating in all { kept.has(rating) or at_least(kept, rating.total()) >= top })
    and every total: Int { at_least(kept, total) == min(top, at_least(all, total)) }
}

proof fn keeps_best(before: Survey, sorted: Survey, top: Int) {
  require is_permutation(sorted.best, before.best)
  require is_ranked(sorted.best)

  spec kept = sorted.best[..min(max(top, 0), sorted.best.size)]
  claim if top >= 0 { are_best_of(kept, before.best, top) }
}

proof fn dropping_keeps_order(
  before: Survey,
  after: Survey,
  hands: [[Value]],
  lesson: Lesson,
  top: Int,
) {
  require top >= 0, before.is_so_far(hands, lesson, top)
  require if are_small(before.best) { after.has_kept_best(before, top) }
  claim after.is_so_far(hands, lesson, top) and after.best.size <= top and is_ranked(after.best)

  prove are_small(before.best)
}

proof fn ends_exact(survey: Survey, all: Hands, lesson: Lesson, top: Int) {
  require survey.is_so_far(all.list, lesson, top),
    survey.best.size <= top,
    is_ranked(survey.best),
    all.are_those_of(lesson)
  claim survey.is_exact(lesson, top)

  prove every hand: Cards {
    if lesson.deals(hand) and not survey.lists(hand) {
      every rating in survey.best { rating.total() >= lesson.puzzle_total(hand) }
    }
  } by {
    if lesson.puzzle_total(hand) > 0 { all_are_at_least(survey.best, lesson.puzzle_total(hand)) }
  }
}

proof fn all_are_at_least(ratings: [Rating], total: Int) {
  require at_least(ratings, total) >= ratings.size
  claim every rating in ratings { rating.total() >= total }
}

// The hands with ranks in `first..end`.
spec fn hands_of(deck: Deck, first: Int, end: Int) -> [[Value]] {
  opaque

  claim result.size == max(end - first, 0)
  claim every at, hand in result { hand == deck.hand_at(first + at) }

  range_list(first, end).map(rank => deck.hand_at(rank))
}

proof fn hands_join(deck: Deck, first: Int, middle: Int, end: Int) {
  require first <= middle <= end
  claim hands_of(deck, first, end) == hands_of(deck, first, middle) + hands_of(deck, middle, end)
}

proof fn one_more_hand(deck: Deck, first: Int, rank: Int) {
  require first <= rank
  claim hands_of(deck, first, rank + 1) == hands_of(deck, first, rank) + [deck.hand_at(rank)]
}

proof fn ranks_are_all_hands(deck: Deck, lesson: Lesson) {
  require lesson.has_deck(deck)

  spec all = hands_of(deck, 0, deck.count_of(deck.hand_size))
  claim Hands { list: all }.are_those_of(lesson)

  prove every hand: Cards { all.count_of(hand) == Int(lesson.deals(hand)) } by {
    if lesson.deals(hand) {
      deck.hand_has_its_rank(hand)
      rank = deck.rank_of(hand)
      prove all[..rank].count_of(hand) == 0 and all[rank + 1..].count_of(hand) == 0
      prove all == all[..rank] + [hand[..]] + all[rank + 1..]
    }
  }
}

proof fn rankings_join(
  best: [Rating],
  hands: [[Value]],
  more: [Rating],
  later: [[Value]],
  lesson: Lesson,
  top: Int,
) {
  require top >= 0, is_ranking(best, hands, lesson, top), is_ranking(more, later, lesson, top)
  claim is_ranking(best + more, hands + later, lesson, top)
}

proof fn ranking_takes(best: [Rating], hands: [[Value]], rating: Rating, lesson: Lesson, top: Int) {
  require is_ranking(best, hands, lesson, top), rating.is_right(lesson), rating.total() > 0
  claim is_ranking(best + [rating], hands + [rating.hand[..]], lesson, top)
    and are_small(best + [rating])
}

proof fn ranking_drops(best: [Rating], kept: [Rating], hands: [[Value]], lesson: Lesson, top: Int) {
  require top >= 0, is_ranking(best, hands, lesson, top), are_best_of(kept, best, top)
  claim is_ranking(kept, hands, lesson, top)
  claim if kept.last() is some(last) {
    at_least(kept, last.total()) == kept.size and last.total() > 0
  }
}

proof fn ranking_passes(
  best: [Rating],
  hands: [[Value]],
  hand: [Value],
  least: Int,
  lesson: Lesson,
  top: Int,
) {
  require is_ranking(best, hands, lesson, top), lesson.puzzle_total(hand) < least
  require least == 1 or at_least(best, least) >= top
  claim is_ranking(best, hands + [hand], lesson, top)

  prove at_least(best, lesson.puzzle_total(hand)) >= at_least(best, least)
}

proof fn Share.passes(self, rank: Int) {
  require @has_ranked(rank), @lesson.puzzle_total(@deck.hand_at(rank)) < @least_total
  claim @has_ranked(rank + 1)

  ranking_passes(
    @survey.best,
    hands_of(@deck, @first, rank),
    @deck.hand_at(rank),
    @least_total,
    @lesson,
    @top,
  )
}
