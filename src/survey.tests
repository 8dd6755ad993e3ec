import ./model { SmallLesson, TablesLesson, WideLesson }
import ./range { Range }
import ./rules { Operation, Value }
import ./samples

fn plain_rating(hand: Cards, lesson: Lesson) -> Rating {
  counts = model.lesson_puzzles(hand, lesson).values()
  by_grade = [counts.count(n => n == 2), counts.count(n => n == 3), counts.count(n => n > 3)]
  Rating { hand, tally: Tally { by_grade } }
}

fn expect_ratings(survey: Survey, ratings: [Rating], top: Int) {
  useful = ratings.filter(rating => rating.tally.total() > 0)
  expect survey.hand_count == ratings.size and survey.useful_count == useful.size
  expect survey.best
    == useful.sorted_by(rating => (-rating.tally.total(), rating.hand)).first_items(top)
  for grade in Grade.all {
    expect survey.tally.count(grade) == ratings.sum(rating => rating.tally.count(grade))
  }
}

test "a survey counts and ranks as the plain version does" (small: SmallLesson) {
  lesson = small.lesson()
  ratings = model.lesson_hands(lesson).map(hand => plain_rating(hand, lesson))
  for top in [0, 2, 100] {
    expect_ratings(Survey.of(lesson, top), ratings, top)
    expect_ratings(Survey.by_bitsets(lesson, top), ratings, top)
  }
}

test "a survey of large hands counts and ranks as the plain version does" (drawn: WideLesson) {
  set_time_limit(120s)
  lesson = drawn.lesson()
  ratings = model.lesson_hands(lesson).map(hand => plain_rating(hand, lesson))
  expect_ratings(Survey.of(lesson, 100), ratings, 100)
  expect_ratings(Survey.by_bitsets(lesson, 100), ratings, 100)
}

test "a survey within times tables counts as the plain version does" (drawn: TablesLesson) {
  set_time_limit(120s)
  lesson = drawn.lesson()
  ratings = model.lesson_hands(lesson).map(hand => plain_rating(hand, lesson))
  expect_ratings(Survey.of(lesson, 100), ratings, 100)
}

test "each way of surveying agrees with the general one" (drawn: WideLesson, top: u8) {
  lesson = drawn.lesson()
  expected = Survey.by_bitsets(lesson, top)
  expect Survey.of(lesson, top) == expected
  if Deck.of(lesson.deck, lesson.hand_size) is some(deck) and lesson.rules.limit < 1024 {
    expect Survey.by_blocks(lesson, deck, top) == expected
  }
}

test "a survey in sums is right when running totals leave the range" {
  lesson = Lesson {
    deck: [0, 1, 63, 64, 64, 65, 120, 125, 126, 127, 127],
    hand_size: each(2, 5, 8),
    rules: Rules { operations: Operation.all.first_items(each(1, 2)), limit: 127 },
    targets: Range { low: 1, high: 127 },
    taught: samples.teaching(each(none, :subtract)),
  }

  expect suits_sums(lesson)
  expect Survey.of(lesson, 500) == Survey.by_bitsets(lesson, 500)
}

test "a survey is right for hands of six that miss only large targets" {
  lesson = Lesson {
    deck: [2, 3, 3, 7, 8, 13, 25, 75, 100],
    hand_size: 6,
    rules: samples.rules(each(1000, 1023, 1024)),
    targets: Range { low: each(0, 512, 576), high: 1000 },
    taught: samples.teaching(each(none, :subtract, :divide)),
  }

  expect Survey.of(lesson, 100) == Survey.by_bitsets(lesson, 100)
}

test "a survey is right for runs longer than the lanes, with cards in both words" {
  lesson = Lesson {
    deck: List.filled_by(24, at => Value(at * at / 5)),
    hand_size: 3,
    rules: Rules { operations: Operation.all.filter(_ => each(true, false)), limit: 120 },
    targets: Range { low: 1, high: 120 },
    taught: samples.teaching(each(none, :subtract)),
  }

  expect Survey.of(lesson, 50) == Survey.by_bitsets(lesson, 50)
}

test "the ranking holds across batches and shares" {
  lesson = samples.lesson(130, samples.rules(130, [:subtract, :divide]), hand_size: 2)
  ratings = subsets(lesson.deck, 2).map(hand => plain_rating(hand, lesson))
  expect ratings.size > batch_size
  expect_ratings(Survey.by_bitsets(lesson, 600), ratings, 600)
  for top in [1, 600] { expect_ratings(Survey.of(lesson, top), ratings, top) }
}

test "a survey is the same on both sides of each limit at which it changes its way" {
  (hand_size, limit) = each((5, 127), (6, 127), (5, 128), (3, 1023), (3, 1024), (8, 30), (9, 30))
  lesson = Lesson {
    deck: [1, 1, 1, 2, 2, 2, 3, 3, limit - 1, limit],
    hand_size,
    rules: Rules { operations: Operation.all.first_items(each(2, 4)), limit },
    targets: Range { low: each(0, 1), high: limit },
    taught: samples.teaching(each(none, :add, :subtract)),
  }

  expect Survey.of(lesson, 100) == Survey.by_bitsets(lesson, 100)
}
