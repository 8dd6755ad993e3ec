// A survey whose limit fits in a block.
part of survey

import ./block_pools { BlockLesson, Finder, is_pool }

fn Survey.by_blocks(lesson: Lesson, deck: Deck, top: RowCount) -> Survey {
  proved require suits_blocks(lesson.rules) and lesson.has_deck(deck)
  claim result.is_exact(lesson, top)

  blocks = BlockLesson(lesson, deck)
  bounds = share_bounds(deck, 256, top)
  shares = parallel.filled_by(
    bounds.size - 1,
    at => rate_blocks(lesson, blocks, top, bounds[at], bounds[at + 1]),
  )
  Survey.of_shares(shares, proof_only(lesson), proof_only(blocks.deck), proof_only(bounds), top)
}

simd fn rate_blocks(
  lesson: Lesson,
  blocks: BlockLesson,
  top: RowCount,
  first: Size,
  end: Size,
) -> Survey {
  proved require blocks.lesson == lesson
  claim result.is_share(lesson, blocks.deck, top, first, end)

  simd512.enable()
  deck = blocks.deck
  var share = Share { lesson, deck, top, first }, counts = Counts {}
  var finder = Finder(blocks), run = deck.first_run(deck.hand_size, first, end)
  spec start = share
  loop {
    invariant finder.is_for(blocks) and run.leads_to(deck, end) and run.size == deck.hand_size
    invariant share.is_same_as(start)
      and share.has_ranked(run.rank)
      and counts.are_of(hands_of(deck, first, run.rank), lesson)

    finder.start_run(edit run)
    for lowest in run.first..run.end {
      spec rank = run.rank + lowest - run.first

      invariant share.is_same_as(start)
        and share.has_ranked(rank)
        and counts.are_of(hands_of(deck, first, rank), lesson)

      share.add_block(edit counts, blocks, run, lowest, finder.puzzles(run, lowest))
    }

    if not deck.next_run(edit run, end) { return share.finish(end, counts) }
  }
}

inline fn Share.add_block(
  edit self,
  edit counts: Counts,
  blocks: BlockLesson,
  run: Run,
  lowest: Kind,
  puzzles: block.Block,
) {
  spec rank = run.rank + lowest - run.first
  spec hand = run.pile(blocks.deck, lowest)
  proved require blocks.lesson == @lesson
    and blocks.deck == @deck
    and is_pool(puzzles, hand, @lesson)
  proved require run.is_of(@deck)
    and run.has_slots(@deck)
    and run.size == @deck.hand_size
    and run.first <= lowest < run.end
  proved require @has_ranked(rank) and counts.are_of(hands_of(@deck, @first, rank), @lesson)
  claim @is_same_as(old self)
    and @has_ranked(rank + 1)
    and counts.are_of(hands_of(@deck, @first, rank + 1), @lesson)

  proof @deck.hand_has_its_rank(hand)
  proof one_more_hand(@deck, @first, rank)
  proof @lesson.grades_from_counts(hand)
  proof @lesson.bits_count_puzzles(puzzles, hand, hand.size)
  total = block.count(puzzles)
  if total == 0 {
    proof @passes(rank)
    return
  }

  not_hard = count_within(blocks, 3, run, lowest, puzzles)
  easy = if not_hard == 0 { 0 } else { count_within(blocks, 2, run, lowest, puzzles) }
  counts.useful += 1
  counts.total += total
  counts.easy += easy
  counts.not_hard += not_hard
  proof if total < @least_total { @passes(rank) }
  if total >= @least_total { @nominate(run, lowest, Tally.of(total, easy, not_hard)) }
}

inline fn count_within(
  blocks: BlockLesson,
  most: Int,
  run: Run,
  lowest: Kind,
  puzzles: block.Block,
) -> Int {
  spec hand = run.pile(blocks.deck, lowest)
  proved require most > 0
    and splits.is_placed(run, blocks.deck, lowest)
    and run.size == blocks.deck.hand_size
    and is_pool(puzzles, hand, blocks.lesson)
  claim result == blocks.lesson.count_within(hand, most)

  within = blocks.within(most, run, lowest, puzzles)
  proof blocks.lesson.bits_count_puzzles(within, hand, most)
  block.count(within)
}
