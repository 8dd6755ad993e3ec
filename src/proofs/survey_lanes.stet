// Why counting the bits of lanes counts their hands' puzzles.
part of survey

spec fn sum_of(row: Row) -> Int {
  Int(row[0])
    + Int(row[1])
    + Int(row[2])
    + Int(row[3])
    + Int(row[4])
    + Int(row[5])
    + Int(row[6])
    + Int(row[7])
}

spec fn size_of(words: [u64], lane: Int) -> Int {
  if 0 <= lane < words.size / 2 {
    words[2 * lane].count_ones() + words[2 * lane + 1].count_ones()
  } else {
    0
  }
}

// These two are about the first `count` lanes.
spec fn members_in(words: [u64], count: Int) -> Int {
  decreases count

  if count <= 0 { 0 } else { members_in(words, count - 1) + size_of(words, count - 1) }
}

spec fn useful_in(words: [u64], count: Int) -> Int {
  decreases count

  if count <= 0 {
    0
  } else {
    useful_in(words, count - 1) + min(size_of(words, count - 1), 1)
  }
}

spec fn LaneCounts.are_of(self, hands: [[Value]], lesson: Lesson) -> Bool {
  are_counts(sum_of(@useful) / 2, sum_of(@puzzles), sum_of(@easy), sum_of(@not_hard), hands, lesson)
}

spec fn LaneCounts.has_added(
  self,
  before: LaneCounts,
  puzzles: [u64],
  easy: [u64],
  not_hard: [u64],
  count: Int,
) -> Bool {
  sum_of(@useful) == sum_of(before.useful) + 2 * useful_in(puzzles, count)
    and sum_of(@puzzles) == sum_of(before.puzzles) + members_in(puzzles, count)
    and sum_of(@easy) == sum_of(before.easy) + members_in(easy, count)
    and sum_of(@not_hard) == sum_of(before.not_hard) + members_in(not_hard, count)
}

proof fn one_more_row(before: Row, after: Row, words: [u64], row: Int) {
  require 0 <= row < words.size / 8,
    every k in 0..8 {
      Int(after[k]) == Int(before[k]) + words[8 * row + k].count_ones()
    }

  claim sum_of(after) - sum_of(before)
    == members_in(words, 4 * row + 4) - members_in(words, 4 * row)

  prove members_in(words, 4 * row + 2)
    == members_in(words, 4 * row) + size_of(words, 4 * row) + size_of(words, 4 * row + 1)
}

proof fn more_useful(before: Row, after: Row, words: [u64], row: Int) {
  require 0 <= row < words.size / 8,
    every k in 0..8 {
      Int(after[k]) == Int(before[k]) + min(size_of(words, 4 * row + k / 2), 1)
    }

  claim sum_of(after) - sum_of(before)
    == 2 * (useful_in(words, 4 * row + 4) - useful_in(words, 4 * row))
}

// The lanes of a run's hands from one on.
spec data Rated { run: Run, lowest: Kind, puzzles: [u64], easy: [u64], not_hard: [u64] }

spec fn Rated.rank(self) -> Int { @run.rank + @lowest - @run.first }

spec fn Rated.count(self) -> Int { min(@puzzles.size / 2, @run.end - @lowest) }

spec fn Rated.is_right(self, deck: Deck, lesson: Lesson) -> Bool {
  opaque
  @run.is_of(deck)
    and @run.size == deck.hand_size
    and @run.first <= @lowest < @run.end
    and @puzzles.size == @easy.size
    and @puzzles.size == @not_hard.size
    and are_puzzles(@puzzles, @run, @lowest, @run.size, deck, lesson)
    and are_puzzles(@easy, @run, @lowest, 2, deck, lesson)
    and are_puzzles(@not_hard, @run, @lowest, 3, deck, lesson)
}

proof fn lane_counts_puzzles(
  words: [u64],
  run: Run,
  lowest: Kind,
  lane: Int,
  most: Int,
  deck: Deck,
  lesson: Lesson,
) {
  require 0 <= lane < words.size / 2, are_puzzles(words, run, lowest, most, deck, lesson)
  claim size_of(words, lane)
    == if lowest + lane < run.end {
      lesson.count_within(run.pile(deck, lowest + lane), most)
    } else {
      0
    }

  pair = [words[2 * lane], words[2 * lane + 1]]
  prove every n: Int { has_number(pair, n) == lane_has(words, lane, n) }
  if lowest + lane < run.end {
    lesson.bits_count_puzzles(pair, run.pile(deck, lowest + lane), most)
  } else {
    bits.count_of_numbers(pair, 0, 0)
  }
}

proof fn Rated.lane_is_right(self, lane: Int, deck: Deck, lesson: Lesson) {
  require @is_right(deck, lesson), 0 <= lane < @puzzles.size / 2

  spec total = size_of(@puzzles, lane)
  spec easy = size_of(@easy, lane)
  spec not_hard = size_of(@not_hard, lane)
  spec hand = deck.hand_at(@rank() + lane)
  claim @run.is_of(deck) and @run.size == deck.hand_size and @run.first <= @lowest < @run.end
  claim if lane < @count() {
    hand == @run.pile(deck, @lowest + lane)
      and easy == lesson.puzzle_count(hand, :easy)
      and not_hard == easy + lesson.puzzle_count(hand, :medium)
      and total == not_hard + lesson.puzzle_count(hand, :hard)
  } else {
    total == 0 and easy == 0 and not_hard == 0
  }

  lane_counts_puzzles(@puzzles, @run, @lowest, lane, @run.size, deck, lesson)
  lane_counts_puzzles(@easy, @run, @lowest, lane, 2, deck, lesson)
  lane_counts_puzzles(@not_hard, @run, @lowest, lane, 3, deck, lesson)
  if lane < @count() {
    deck.hand_has_its_rank(@run.pile(deck, @lowest + lane))
    lesson.grades_from_counts(@run.pile(deck, @lowest + lane))
  }
}

proof fn Share.lanes_add_up(self, before: LaneCounts, after: LaneCounts, rated: Rated) {
  require @has_counted(before, rated.rank()),
    rated.is_right(@deck, @lesson),
    rated.lowest < rated.run.end
  require after.has_added(before, rated.puzzles, rated.easy, rated.not_hard, rated.puzzles.size / 2)
  claim after.are_of(hands_of(@deck, @first, rated.rank() + rated.count()), @lesson)

  @first_lanes_add_up(before, rated, rated.puzzles.size / 2)
}

proof fn Share.first_lanes_add_up(self, before: LaneCounts, rated: Rated, count: Int) {
  require @has_counted(before, rated.rank()),
    rated.is_right(@deck, @lesson),
    rated.lowest < rated.run.end
  require 0 <= count <= rated.puzzles.size / 2
  decreases count
  claim are_counts(
    sum_of(before.useful) / 2 + useful_in(rated.puzzles, count),
    sum_of(before.puzzles) + members_in(rated.puzzles, count),
    sum_of(before.easy) + members_in(rated.easy, count),
    sum_of(before.not_hard) + members_in(rated.not_hard, count),
    hands_of(@deck, @first, rated.rank() + min(count, rated.count())),
    @lesson,
  )

  if count > 0 {
    @first_lanes_add_up(before, rated, count - 1)
    rated.lane_is_right(count - 1, @deck, @lesson)
    one_more_hand(@deck, @first, rated.rank() + count - 1)
  }
}

proof fn Share.passes_lanes(self, rated: Rated, count: Int) {
  require @has_ranked(rated.rank()), rated.is_right(@deck, @lesson), 0 <= count <= rated.count()
  require every lane in 0..count { size_of(rated.puzzles, lane) < @least_total }
  decreases count
  claim @has_ranked(rated.rank() + count)

  if count > 0 {
    @passes_lanes(rated, count - 1)
    rated.lane_is_right(count - 1, @deck, @lesson)
    @passes(rated.rank() + count - 1)
  }
}

// A target is no puzzle if it's a card, or if it can be made without the taught operation.
spec fn excluding_rules(lesson: Lesson) -> Rules {
  if lesson.taught is some(taught) { lesson.rules.without_topic(taught) } else { lesson.rules }
}

proof fn excluded_is_no_puzzle(hand: Cards, n: Int, lesson: Lesson) {
  require lesson.taught is not some(:facts(_))
  claim lesson.has_puzzle(hand, n)
    == (lesson.targets.has(n)
      and can_make(hand, n, lesson.rules)
      and not makes_within(
        hand,
        if lesson.taught is none { 1 } else { hand.size },
        n,
        excluding_rules(lesson),
      ))
}

spec fn has_sums(made: SumLanes, lane: Int, hand: [Value], lesson: Lesson) -> Bool {
  every n in lesson.targets.low..=lesson.targets.high { has_sum(made, lane, hand, lesson, n) }
}

spec fn has_sum(made: SumLanes, lane: Int, hand: [Value], lesson: Lesson, n: Int) -> Bool {
  lesson.has_puzzle(hand, n)
      == (lane_has(made.all, lane, n) and not lane_has(made.excluded, lane, n))
    and lane_has(made.within_two, lane, n) == makes_within(hand, 2, n, lesson.rules)
    and lane_has(made.within_three, lane, n) == makes_within(hand, 3, n, lesson.rules)
}

proof fn sums_give_puzzles(made: SumLanes, lane: Int, hand: Cards, lesson: Lesson) {
  require suits_sums(lesson), cards.is_part_of(hand, lesson.deck)
  require made.are_of(lane, hand, lesson.rules.permits(:subtract), lesson.taught is not none)
  claim has_sums(made, lane, hand, lesson)

  shortcuts.parts_are_within(hand, lesson.deck, lesson.rules.limit)
  prove every n in lesson.targets.low..=lesson.targets.high {
    has_sum(made, lane, hand, lesson, n)
  } by {
    signed_sums.order_does_not_matter(hand, 1, n, lesson.rules)
    signed_sums.order_does_not_matter(hand, hand.size, n, excluding_rules(lesson))
  }
}
