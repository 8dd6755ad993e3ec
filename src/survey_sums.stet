// A survey with only addition, or addition and subtraction, whose limit fits in a lane.
part of survey

import ./signed_sums
import ./sums { SumLanes, SumTables }

// The order of the steps does matter for subtraction alone, which teaching addition asks about.
pub fn suits_sums(lesson: Lesson) -> Bool {
  permitted = lesson.rules.permitted()
  lesson.rules.times_tables is none
    and permitted.add
    and not permitted.multiply
    and not permitted.divide
    and lesson.taught is none | some(:operation(:subtract))
    and lesson.rules.limit <= lanes.largest_number
    and lesson.targets.low > 0
}

fn Survey.by_sums(lesson: Lesson, deck: Deck, top: RowCount) -> Survey {
  proved require suits_sums(lesson) and lesson.has_deck(deck)
  claim result.is_exact(lesson, top)

  word_count = lanes.lane_words * deck.numbers.size + sums.word_count
  cards = List.filled_by(word_count, k => u64(deck.numbers.get(k / lanes.lane_words) else 0))
  prepared = SumLesson { lesson, deck, cards, targets: lanes.lane_of(lesson.targets) }
  bounds = share_bounds(deck, 65_536, top)
  shares =
    parallel.filled_by(bounds.size - 1, at => rate_sums(prepared, top, bounds[at], bounds[at + 1]))
  Survey.of_shares(shares, proof_only(lesson), proof_only(deck), proof_only(bounds), top)
}

// `cards` has a lane for each kind.
type SumLesson { lesson: read Lesson, deck: read Deck, cards: List<u64>, targets: lanes.Lane }
  claim suits_sums(@lesson) and @lesson.has_deck(@deck)
  claim every n: Int { has_number(@targets, n) == @lesson.targets.has(n) }
  claim @cards.size >= 2 * @deck.numbers.size and every kind, number in @deck.numbers {
    @cards[2 * kind] == number and @cards[2 * kind + 1] == number
  }

simd fn rate_sums(prepared: SumLesson, top: RowCount, first: Size, end: Size) -> Survey {
  claim result.is_share(prepared.lesson, prepared.deck, top, first, end)

  simd512.enable()
  (lesson, deck) = (prepared.lesson, prepared.deck)
  var tables = SumTables(lesson.rules.permits(:subtract))
  var share = Share { lesson, deck, top, first }, counts = LaneCounts {}
  var run = deck.first_run(deck.hand_size, first, end)
  spec start = share
  loop {
    invariant share.is_same_as(start) and share.has_counted(counts, run.rank)

    tables.start_run(deck, run)
    var lowest = run.first
    while lowest < run.end {
      invariant share.is_same_as(start) and share.has_counted(counts, run.rank + lowest - run.first)

      (puzzles, easy, not_hard) = prepared.puzzles(tables, run, lowest)
      share.add_lanes(edit counts, run, lowest, puzzles, easy, not_hard)
      lowest = min(lowest + sums.lane_count, run.end)
    }

    if not deck.next_run(edit run, end) { return share.finish(end, counts.sum()) }
  }
}

// Returns the puzzles of the run's hands from this one on, and those within two and three cards.
inline fn SumLesson.puzzles(
  self,
  tables: SumTables,
  run: Run,
  lowest: Kind,
) -> (sums.Lanes, sums.Lanes, sums.Lanes) {
  proved require run.is_of(@deck) and run.first <= lowest
  proved require tables.subtracts == @lesson.rules.permits(:subtract)
    and tables.are_for(@deck, run, 1)
  claim are_puzzles(result.0, run, lowest, run.size, @deck, @lesson)
  claim are_puzzles(result.1, run, lowest, 2, @deck, @lesson)
    and are_puzzles(result.2, run, lowest, 3, @deck, @lesson)

  is_teaching = @lesson.taught is not none
  cards: sums.Lanes = lanes.load(@cards, lowest)
  is_low = @deck.numbers[run.end - 1] < 64
  made = if is_low {
    tables.made<1>(cards, is_teaching)
  } else {
    tables.made<2>(cards, is_teaching)
  }

  prove every lane in 0..min(sums.lane_count, run.end - lowest) {
    has_sums(made, lane, run.pile(@deck, lowest + lane), @lesson)
  } by {
    card = @deck.numbers[lowest + lane]
    prove sums.has_card(cards, lane, card, if is_low { 1 } else { 2 })
    prove run.pile(@deck, lowest + lane) == [card] + run.fixed(@deck)
    sums_give_puzzles(made, lane, run.pile(@deck, lowest + lane), @lesson)
  }

  wanted = lanes.first_lanes(lanes.repeated<sums.word_count>(@targets), run.end - lowest)
  puzzles = lanes.difference(lanes.intersection(made.all, wanted), made.excluded)
  (
    puzzles,
    lanes.intersection(puzzles, made.within_two),
    lanes.intersection(puzzles, made.within_three),
  )
}
