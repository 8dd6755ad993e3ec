// A survey whose limit fits in a block.
part of survey

import ./block_pools { BlockLesson }

fn Survey.by_blocks(lesson: Lesson, deck: Deck, top: Int) -> Survey {
  proved require lesson.rules.limit <= block.largest_number

  blocks = BlockLesson(lesson, deck)
  Survey.of_shares(deck, 256, top, (first, end, edit share) => {
    share.rate_blocks(blocks, first, end)
  })
}

simd fn Share.rate_blocks(edit self, lesson: BlockLesson, first: Int, end: Int) {
  simd512.enable()
  lesson.each_hand(first, end, (run, lowest, puzzles) => {
    total = block.count(puzzles)
    if total == 0 { return }

    not_hard = block.count(lesson.within(3, run, lowest, puzzles))
    easy = if not_hard == 0 { 0 } else { block.count(lesson.within(2, run, lowest, puzzles)) }
    tally = Tally.of(total, easy, not_hard)
    @survey.useful_count += 1
    for at, count in tally.by_grade { @survey.tally.by_grade[at] += count }
    if total >= @least_total { @nominate(lesson.deck, run, lowest, tally) }
  })
}
