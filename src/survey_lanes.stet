// A survey whose limit fits in a lane.
part of survey

import cpu/simd512
import ./lane_tables { Combiner, LaneTables, are_made }
import ./lanes { Lanes, lane_count }

// Larger hands have too many operands in their larger piles, and do better in blocks.
const max_lane_hand = 5

data LaneLesson {
  lesson: read Lesson,
  deck: read Deck,
  tables: LaneTables,
  without_taught: LaneTables?,
  targets: lanes.Lane,
}

fn Survey.by_lanes(lesson: Lesson, deck: Deck, top: RowCount) -> Survey {
  proved require lesson.rules.limit <= lanes.largest_number and lesson.has_deck(deck)

  (tables, without_taught) = parallel.both_complete(
    () => LaneTables(deck, lesson.rules),
    () => lesson.taught.map(taught => LaneTables(deck, lesson.rules.without(taught))),
  )

  prepared = LaneLesson {
    lesson,
    deck,
    tables,
    without_taught,
    targets: lanes.lane_of(lesson.targets),
  }

  bounds = share_bounds(deck, 32_768, top)
  shares =
    parallel.filled_by(bounds.size - 1, at => rate_lanes(prepared, top, bounds[at], bounds[at + 1]))
  Survey.of_shares(shares, proof_only(lesson), proof_only(deck), proof_only(bounds), top)
}

simd fn rate_lanes(lesson: LaneLesson, top: RowCount, first: Size, end: Size) -> Survey {
  simd512.enable()
  is_teaching = lesson.without_taught is not none
  var combiner = Combiner(lesson.tables)
  var without_taught = Combiner(lesson.without_taught else lesson.tables)
  var share = Share { lesson: lesson.lesson, deck: lesson.deck, top, first }, counts = LaneCounts {}
  lesson.deck.each_run(lesson.deck.hand_size, first, end, run => {
    combiner.start_run(run)
    if is_teaching { without_taught.start_run(run) }
    for lowest in run.first..run.end by lane_count {
      excluded = if is_teaching {
        without_taught.totals(run, lowest)
      } else {
        lesson.tables.within(1, run, lowest)
      }

      wanted = lanes.first_lanes(lanes.repeated<lanes.word_count>(lesson.targets), run.end - lowest)
      puzzles = lanes.difference(lanes.intersection(combiner.totals(run, lowest), wanted), excluded)
      easy = if run.size > 2 {
        lanes.intersection(puzzles, lesson.tables.within(2, run, lowest))
      } else {
        puzzles
      }

      not_hard = if run.size > 3 {
        lanes.intersection(puzzles, lesson.tables.within(3, run, lowest))
      } else {
        puzzles
      }

      share.add_lanes(edit counts, run, lowest, puzzles, easy, not_hard)
    }
  })

  share.finish(end, counts.sum())
}

// Counts of puzzles and hands, which are only added together at the end of a share.
data LaneCounts {
  puzzles: [u64; 8] = [0; 8],
  easy: [u64; 8] = [0; 8],
  not_hard: [u64; 8] = [0; 8],
  useful: [u64; 8] = [0; 8],  // This counts a hand in both of its words.
}

inline fn Share.add_lanes<n>(
  edit self,
  edit counts: LaneCounts,
  run: Run,
  lowest: Kind,
  puzzles: [u64; n],
  easy: [u64; n],
  not_hard: [u64; n],
) {
  var most = [u64(0); 8], added = LaneCounts {}
  for row in 0..n / 8 {
    var halves = [u64(0); 8]
    for k in 0..8 { halves[k] = u64(puzzles[8 * row + k].count_ones()) }
    for k in 0..8 {
      total = halves[k] + halves[k ^ 1]
      most[k] = max(most[k], total)
      added.useful[k] += min(total, 1)
      added.puzzles[k] += halves[k]
      added.easy[k] += u64(easy[8 * row + k].count_ones())
      added.not_hard[k] += u64(not_hard[8 * row + k].count_ones())
    }
  }

  for k in 0..8 {
    counts.useful[k] += added.useful[k]
    counts.puzzles[k] += added.puzzles[k]
    counts.easy[k] += added.easy[k]
    counts.not_hard[k] += added.not_hard[k]
  }

  var best: u8 = 0
  for k in 0..8 {
    best |= if most[k] >= u64(@least_total) { u8(1) << k } else { 0 }
  }

  if best == 0 { return }

  @nominate_lanes(run, lowest, puzzles, easy, not_hard)
}

simd fn Share.nominate_lanes<n>(
  edit self,
  run: Run,
  lowest: Kind,
  puzzles: [u64; n],
  easy: [u64; n],
  not_hard: [u64; n],
) {
  for lane in 0..n / lanes.lane_words {
    total = lanes.count(puzzles, lane)
    if total < @least_total { continue }

    tally = Tally.of(total, lanes.count(easy, lane), lanes.count(not_hard, lane))
    @nominate(run, lowest + lane, tally)
  }
}

fn LaneCounts.sum(self) -> Counts {
  Counts {
    useful: Int(@useful.sum()) / lanes.lane_words,
    total: Int(@puzzles.sum()),
    easy: Int(@easy.sum()),
    not_hard: Int(@not_hard.sum()),
  }
}
