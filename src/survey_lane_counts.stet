// Counts the puzzles of several hands at once, whichever way their lanes were worked out.
part of survey

// Each lane has those of its hand's puzzles that take no more than `most` cards. One that's past
// the run's end is empty.
spec fn are_puzzles(
  words: [u64],
  run: Run,
  lowest: Kind,
  most: Int,
  deck: Deck,
  lesson: Lesson,
) -> Bool {
  every lane in 0..words.size / lanes.lane_words {
    every n: Int {
      lane_has(words, lane, n)
        == (lowest + lane < run.end
          and lesson.has_puzzle(run.pile(deck, lowest + lane), n)
          and makes_within(run.pile(deck, lowest + lane), most, n, lesson.rules))
    }
  }
}

// Counts of puzzles and hands, which are only added together at the end of a share.
data LaneCounts {
  puzzles: Row = [0; 8],
  easy: Row = [0; 8],
  not_hard: Row = [0; 8],
  useful: Row = [0; 8],  // This counts a hand in both of its words.
}

type Row = [u64; 8]

spec fn Share.has_counted(self, counts: LaneCounts, end: Int) -> Bool {
  @has_ranked(end) and counts.are_of(hands_of(@deck, @first, end), @lesson)
}

inline fn Share.add_lanes<n>(
  edit self,
  edit counts: LaneCounts,
  run: Run,
  lowest: Kind,
  puzzles: [u64; n],
  easy: [u64; n],
  not_hard: [u64; n],
) {
  spec rank = run.rank + lowest - run.first
  spec count = min(n / lanes.lane_words, run.end - lowest)
  proved require run.is_of(@deck) and run.size == @deck.hand_size and run.first <= lowest < run.end
  proved require @has_counted(counts, rank)
    and are_puzzles(puzzles, run, lowest, run.size, @deck, @lesson)
  proved require are_puzzles(easy, run, lowest, 2, @deck, @lesson)
    and are_puzzles(not_hard, run, lowest, 3, @deck, @lesson)
  claim @is_same_as(old self) and @has_counted(counts, rank + count)

  spec rated = Rated { run, lowest, puzzles, easy, not_hard }
  most = counts.add(puzzles, easy, not_hard)
  proof @lanes_add_up(old counts, counts, rated)
  var best: u8 = 0
  for k in 0..8 {
    best |= if most[k] >= u64(@least_total) { u8(1) << k } else { 0 }
  }

  if best == 0 {
    prove every k in 0..8 { most[k] < @least_total }
    proof @passes_lanes(rated, count)
    return
  }

  @nominate_lanes(run, lowest, puzzles, easy, not_hard)
}

// Returns the most puzzles that any hand has, in each word of a row.
inline fn LaneCounts.add<n>(
  edit self,
  puzzles: [u64; n],
  easy: [u64; n],
  not_hard: [u64; n],
) -> Row {
  claim @has_added(old self, puzzles, easy, not_hard, n / 2)
  claim every lane in 0..n / 2 { size_of(puzzles, lane) <= result[2 * (lane % 4)] }

  var most: Row = [0; 8], added = LaneCounts {}
  for row in 0..n / 8 {
    invariant added.has_added(LaneCounts {}, puzzles, easy, not_hard, 4 * row)
    invariant every lane in 0..4 * row { size_of(puzzles, lane) <= most[2 * (lane % 4)] }

    var halves: Row = [0; 8]
    for k in 0..8 { halves[k] = u64(puzzles[8 * row + k].count_ones()) }
    spec before = added
    for k in 0..8 {
      total = halves[k] + halves[k ^ 1]
      most[k] = max(most[k], total)
      added.useful[k] += min(total, 1)
      added.puzzles[k] += halves[k]
      added.easy[k] += u64(easy[8 * row + k].count_ones())
      added.not_hard[k] += u64(not_hard[8 * row + k].count_ones())
    }

    proof one_more_row(before.puzzles, added.puzzles, puzzles, row)
    proof one_more_row(before.easy, added.easy, easy, row)
    proof one_more_row(before.not_hard, added.not_hard, not_hard, row)
    proof more_useful(before.useful, added.useful, puzzles, row)
  }

  for k in 0..8 {
    @useful[k] += added.useful[k]
    @puzzles[k] += added.puzzles[k]
    @easy[k] += added.easy[k]
    @not_hard[k] += added.not_hard[k]
  }

  most
}

simd fn Share.nominate_lanes<n>(
  edit self,
  run: Run,
  lowest: Kind,
  puzzles: [u64; n],
  easy: [u64; n],
  not_hard: [u64; n],
) {
  spec rank = run.rank + lowest - run.first
  spec rated = Rated { run, lowest, puzzles, easy, not_hard }
  proved require @has_ranked(rank) and rated.is_right(@deck, @lesson)
  claim @is_same_as(old self) and @has_ranked(rank + rated.count())

  for lane in 0..n / lanes.lane_words {
    invariant @is_same_as(old self) and @has_ranked(rank + min(lane, rated.count()))

    total = lanes.count(puzzles, lane)
    proof rated.lane_is_right(lane, @deck, @lesson)
    if total < @least_total {
      proof if lane < rated.count() { @passes(rank + lane) }
      continue
    }

    tally = Tally.of(total, lanes.count(easy, lane), lanes.count(not_hard, lane))
    @nominate(run, lowest + lane, tally)
  }
}

fn LaneCounts.sum(self) -> Counts {
  claim result.useful == sum_of(@useful) / 2 and result.total == sum_of(@puzzles)
  claim result.easy == sum_of(@easy) and result.not_hard == sum_of(@not_hard)

  Counts {
    useful: row_sum(@useful) / lanes.lane_words,
    total: row_sum(@puzzles),
    easy: row_sum(@easy),
    not_hard: row_sum(@not_hard),
  }
}

fn row_sum(row: Row) -> Int {
  claim result == sum_of(row)

  Int(row.sum())
}
