// A survey with only addition, or addition and subtraction, whose limit fits in a lane.
part of survey

import ./sums { SumTables }

// The order of the steps does matter for subtraction alone, which teaching addition asks about.
fn suits_sums(lesson: Lesson) -> Bool {
  permitted = lesson.rules.permitted()
  permitted.add
    and not permitted.multiply
    and not permitted.divide
    and lesson.taught is none | some(:subtract)
    and lesson.rules.limit <= lanes.largest_number
    and lesson.targets.low > 0
}

fn Survey.by_sums(lesson: Lesson, deck: Deck, top: RowCount) -> Survey {
  proved require lesson.rules.limit <= lanes.largest_number and lesson.has_deck(deck)

  var cards = deck.numbers.flat_map(number => List.filled(lanes.lane_words, u64(number)))
  cards.grow_by(sums.word_count, 0)
  targets = lanes.lane_of(lesson.targets)
  bounds = share_bounds(deck, 65_536, top)
  shares = parallel.filled_by(
    bounds.size - 1,
    at => rate_sums(lesson, deck, cards, targets, top, bounds[at], bounds[at + 1]),
  )
  Survey.of_shares(shares, proof_only(lesson), proof_only(deck), proof_only(bounds), top)
}

// `cards` has a lane for each kind.
simd fn rate_sums(
  lesson: Lesson,
  deck: Deck,
  cards: [u64],
  targets: lanes.Lane,
  top: RowCount,
  first: Size,
  end: Size,
) -> Survey {
  simd512.enable()
  is_teaching = lesson.taught is not none
  var tables = SumTables(lesson.rules.permits(:subtract))
  var share = Share { lesson, deck, top, first }, counts = LaneCounts {}
  deck.each_run_of_cards(deck.hand_size, first, end, run => {
    tables.start_run(deck.numbers, run)
    for lowest in run.first..run.end by sums.lane_count {
      lowest_cards: sums.Lanes = lanes.load(cards, lowest)
      made = if deck.numbers[run.end - 1] < 64 {
        tables.made<1>(lowest_cards, is_teaching)
      } else {
        tables.made<2>(lowest_cards, is_teaching)
      }

      wanted = lanes.first_lanes(lanes.repeated<sums.word_count>(targets), run.end - lowest)
      puzzles = lanes.difference(lanes.intersection(made.all, wanted), made.excluded)
      easy = lanes.intersection(puzzles, made.within_two)
      not_hard = lanes.intersection(puzzles, made.within_three)
      share.add_lanes(edit counts, run, lowest, puzzles, easy, not_hard)
    }
  })

  share.finish(end, counts.sum())
}
