// A survey whose limit fits in a block.
part of survey

import ./block_pools { BlockLesson, Finder }

fn Survey.by_blocks(lesson: Lesson, deck: Deck, top: Int) -> Survey {
  proved require lesson.rules.limit <= block.largest_number and lesson.has_deck(deck)

  blocks = BlockLesson(lesson, deck)
  Survey.of_shares(deck, 256, top, (first, end, edit share) => {
    share.rate_blocks(blocks, first, end)
  })
}

simd fn Share.rate_blocks(edit self, blocks: BlockLesson, first: Int, end: Int) {
  simd512.enable()
  deck = blocks.deck
  var finder = Finder(blocks), run = deck.first_run(deck.hand_size, first, end)
  loop {
    invariant finder.is_for(blocks) and run.leads_to(deck, end) and run.size == deck.hand_size

    finder.start_run(edit run)
    for lowest in run.first..run.end {
      invariant finder.blocks == blocks and finder.is_at(run)

      @add_block(blocks, run, lowest, finder.puzzles(run, lowest))
    }

    if not deck.next_run(edit run, end) { return }
  }
}

inline fn Share.add_block(
  edit self,
  blocks: BlockLesson,
  run: Run,
  lowest: Kind,
  puzzles: block.Block,
) {
  total = block.count(puzzles)
  if total == 0 { return }

  not_hard = block.count(blocks.within(3, run, lowest, puzzles))
  easy = if not_hard == 0 { 0 } else { block.count(blocks.within(2, run, lowest, puzzles)) }
  tally = Tally.of(total, easy, not_hard)
  @survey.useful_count += 1
  for at, count in tally.by_grade { @survey.tally.by_grade[at] += count }
  if total >= @least_total { @nominate(blocks.deck, run, lowest, tally) }
}
