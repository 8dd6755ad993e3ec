// Each range starts at 1.
fn is_surveyed(highest_cards: [Value], hand: HandSize) -> Bool {
  ranges = highest_cards.map(high => Range { low: 1, high })
  choices = SurveyOptions { hand, teach: none, teach_table: none }
  options = Options {
    operations: none,
    limit: 20_000,
    targets: none,
    tables: none,
    command: :survey(ranges, choices),
  }

  _ = options.survey_lesson(ranges, choices) catch _ { return false }
  true
}

// There are 99,991,011 pairs of different cards, and each card that's repeated adds one.
test "a survey takes exactly 100,000,000 hands, and no more" {
  expect is_surveyed([14_142, 8989], 2)
  expect not is_surveyed([14_142, 8990], 2)
}

// test/oversize.sh has these decks with one more card.
test "a survey takes the longest deck that's within the bound, for each size of hand" {
  for at, highest in [14_142, 844, 222, 105, 67, 50, 41, 36, 33, 31, 30] {
    expect is_surveyed([highest], at + 2)
  }
}

test "a survey's bound is on different hands, and not on the ways to deal them" {
  expect is_surveyed(List.filled(1000, 10), 12)
}

test "a list of tables takes ranges, repeats and spaces, in any order" {
  expect TableList.read("10, 2-5 ,3") == TableList { rising: [2, 3, 4, 5, 10] }
  expect TableList.read("1-100")?.rising.size == 100
  expect TableList.read(each(" ", "2 5", "2 - 5")) is none
}
