// A survey whose limit fits in a lane.
part of survey

import cpu/simd512
import ./lane_tables { Combiner, LaneTables, are_made }
import ./lanes { Lanes, lane_count, lane_has }

// Larger hands have too many operands in their larger piles, and do better in blocks.
const max_lane_hand = 5

pub fn suits_lanes(lesson: Lesson) -> Bool {
  lesson.rules.times_tables is none
    and lesson.rules.limit <= lanes.largest_number
    and lesson.hand_size <= max_lane_hand
}

type LaneLesson {
  lesson: read Lesson,
  deck: read Deck,
  tables: LaneTables,
  without_taught: LaneTables?,
  targets: lanes.Lane,
}

spec fn LaneLesson.is_ready(self) -> Bool {
  @lesson.has_deck(@deck)
    and @tables.are_for(@deck, @lesson.rules)
    and (@without_taught is none) == (@lesson.taught is none)
    and (@without_taught is not some(tables)
      or @lesson.taught is not some(taught)
      or tables.are_for(@deck, @lesson.rules.without_topic(taught)))
    and every n: Int { has_number(@targets, n) == @lesson.targets.has(n) }
}

fn Survey.by_lanes(lesson: Lesson, deck: Deck, top: RowCount) -> Survey {
  proved require lesson.rules.limit <= lanes.largest_number and lesson.has_deck(deck)
  proved require lesson.rules.times_tables is none
  claim result.is_exact(lesson, top)

  // This shortens the prover's search at the two calls below, which is one of its longest.
  prove shortcuts.is_within(deck.all_cards, lesson.rules.limit)
  (tables, without_taught) = parallel.both_complete(
    () => LaneTables(deck, lesson.rules),
    () => lesson.taught.map(taught => LaneTables(deck, lesson.rules.without_topic(taught))),
  )

  prepared = LaneLesson {
    lesson,
    deck,
    tables,
    without_taught,
    targets: lanes.lane_of(lesson.targets),
  }

  bounds = share_bounds(deck, 32_768, top)
  shares =
    parallel.filled_by(bounds.size - 1, at => rate_lanes(prepared, top, bounds[at], bounds[at + 1]))
  Survey.of_shares(shares, proof_only(lesson), proof_only(deck), proof_only(bounds), top)
}

simd fn rate_lanes(prepared: LaneLesson, top: RowCount, first: Size, end: Size) -> Survey {
  proved require prepared.is_ready()
  claim result.is_share(prepared.lesson, prepared.deck, top, first, end)

  simd512.enable()
  (lesson, deck) = (prepared.lesson, prepared.deck)
  var combiner = Combiner(prepared.tables)
  var without_taught = Combiner(prepared.without_taught else prepared.tables)
  var share = Share { lesson, deck, top, first }, counts = LaneCounts {}
  var run = deck.first_run(deck.hand_size, first, end)
  spec start = share
  loop {
    invariant run.leads_to(deck, end)
      and run.size == deck.hand_size
      and prepared.is_served(combiner, without_taught)
    invariant share.is_same_as(start) and share.has_counted(counts, run.rank)

    deck.find_slots(edit run)
    prove run.leads_to(deck, end)
    combiner.start_run(run)
    if prepared.without_taught is not none { without_taught.start_run(run) }
    prove prepared.is_served(combiner, without_taught)
    var lowest = run.first
    while lowest < run.end {
      invariant run.first <= lowest <= run.end
      invariant share.is_same_as(start) and share.has_counted(counts, run.rank + lowest - run.first)

      puzzles = prepared.puzzles(combiner, without_taught, run, lowest)
      easy = prepared.within(2, run, lowest, puzzles)
      not_hard = prepared.within(3, run, lowest, puzzles)
      share.add_lanes(edit counts, run, lowest, puzzles, easy, not_hard)
      lowest = min(lowest + lane_count, run.end)
    }

    if not deck.next_run(edit run, end) { return share.finish(end, counts.sum()) }
  }
}

spec fn LaneLesson.is_served(self, combiner: Combiner, without_taught: Combiner) -> Bool {
  combiner.serves(@deck, @lesson.rules, @deck.hand_size)
    and (@lesson.taught is not some(taught)
      or without_taught.serves(@deck, @lesson.rules.without_topic(taught), @deck.hand_size))
}

spec fn LaneLesson.has_hands(self, run: Run, lowest: Kind) -> Bool {
  @is_ready()
    and run.is_of(@deck)
    and run.has_slots(@deck)
    and run.size == @deck.hand_size
    and run.first <= lowest
}

// Returns the puzzles of the run's hands from this one on.
inline fn LaneLesson.puzzles(
  self,
  combiner: Combiner,
  without_taught: Combiner,
  run: Run,
  lowest: Kind,
) -> Lanes {
  proved require @has_hands(run, lowest) and @is_served(combiner, without_taught)
  proved require combiner.is_at(run) and (@without_taught is none or without_taught.is_at(run))
  claim are_puzzles(result, run, lowest, run.size, @deck, @lesson)

  excluded = if @without_taught is none {
    @tables.within(1, run, lowest)
  } else {
    without_taught.totals(run, lowest)
  }

  wanted = lanes.first_lanes(lanes.repeated<lanes.word_count>(@targets), run.end - lowest)
  totals = combiner.totals(run, lowest)
  prove every lane in 0..min(lane_count, run.end - lowest) {
    every n: Int {
      @lesson.has_puzzle(run.pile(@deck, lowest + lane), n)
        == (@lesson.targets.has(n)
          and lane_has(totals, lane, n)
          and not lane_has(excluded, lane, n))
    }
  } by {
    excluded_is_no_puzzle(run.pile(@deck, lowest + lane), n, @lesson)
  }

  lanes.difference(lanes.intersection(totals, wanted), excluded)
}

// Returns those of the puzzles that take no more than this many cards.
inline fn LaneLesson.within(self, most: Int, run: Run, lowest: Kind, puzzles: Lanes) -> Lanes {
  proved require most > 0
    and @has_hands(run, lowest)
    and are_puzzles(puzzles, run, lowest, run.size, @deck, @lesson)
  claim are_puzzles(result, run, lowest, most, @deck, @lesson)

  if most >= run.size { return puzzles }
  made = @tables.within(most, run, lowest)
  lanes.intersection(puzzles, made)
}
