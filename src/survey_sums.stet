// A survey with only addition, or addition and subtraction, whose limit fits in a lane.
part of survey

import ./sums { SumTables }

// The order of the steps does matter for subtraction alone, which teaching addition asks about.
fn suits_sums(lesson: Lesson) -> Bool {
  permitted = lesson.rules.permitted()
  permitted.add
    and not permitted.multiply
    and not permitted.divide
    and lesson.taught is none | some(:subtract)
    and lesson.rules.limit <= lanes.largest_number
    and lesson.targets.low > 0
}

fn Survey.by_sums(lesson: Lesson, deck: Deck, top: Int) -> Survey {
  proved require lesson.rules.limit <= lanes.largest_number

  var cards = deck.numbers.flat_map(number => List.filled(lanes.lane_words, u64(number)))
  cards.grow_by(sums.word_count, 0)
  targets = lanes.lane_of(lesson.targets)
  Survey.of_shares(deck, 65_536, top, (first, end, edit share) => {
    share.rate_sums(lesson, deck, cards, targets, first, end)
  })
}

// `cards` has a lane for each kind.
simd fn Share.rate_sums(
  edit self,
  lesson: Lesson,
  deck: Deck,
  cards: [u64],
  targets: lanes.Lane,
  first: Int,
  end: Int,
) {
  simd512.enable()
  is_teaching = lesson.taught is not none
  var tables = SumTables(lesson.rules.permits(:subtract)), counts = LaneCounts {}
  deck.each_run_of_cards(deck.hand_size, first, end, run => {
    tables.start_run(deck.numbers, run)
    for lowest in run.first..run.end by sums.lane_count {
      lowest_cards: sums.Lanes = lanes.load(cards, lowest)
      made = if deck.numbers[run.end - 1] < 64 {
        tables.made<1>(lowest_cards, is_teaching)
      } else {
        tables.made<2>(lowest_cards, is_teaching)
      }

      wanted = lanes.first_lanes(lanes.repeated<sums.word_count>(targets), run.end - lowest)
      puzzles = lanes.difference(lanes.intersection(made.all, wanted), made.excluded)
      easy = lanes.intersection(puzzles, made.within_two)
      not_hard = lanes.intersection(puzzles, made.within_three)
      @add_lanes(edit counts, deck, run, lowest, puzzles, easy, not_hard)
    }
  })

  @add_counts(counts)
}
