// What a survey can tell a worksheet whose deals keep missing. It rates a hand hundreds of times
// faster than a deal does, but has to rate them all.
import ./block_tables { suits_blocks }
import ./cards { Cards }
import ./deck { Deck }
import ./estimate
import ./grade { Grade }
import ./lesson { Lesson }
import ./survey { Survey, Tally }
import ./work

// These keep a census to about a gigabyte. The first allows hands of five from 1 to 100.
const max_table_count = 1 << 22
const max_listed_hands = 1 << 20

// Returns how many deals should miss before a census is taken, or none if it would cost too much.
pub fn patience(lesson: Lesson) -> Int? {
  deck = try Deck.of(lesson.deck, lesson.hand_size)
  if not suits_blocks(lesson.rules) { return none }
  if deck.first_slot(deck.hand_size) > max_table_count { return none }

  deck.slot_count().ceil_div(256)
}

// `hands` has each hand that has one of the puzzles, if they were worth listing.
pub data Census { puzzle_count: Int, hands: Set<Cards>?, spent: Int }

// Counts the deck's puzzles of these grades, for a sheet that needs `wanted` of them. Returns none
// if that would take more than `most_work`.
pub fn Census.of(lesson: Lesson, grades: [Grade], wanted: Int, most_work: Int) -> Census? {
  survey_work = estimate.survey(lesson, try Deck.of(lesson.deck, lesson.hand_size))
  if survey_work > most_work { return none }

  counted = Survey.of(lesson, 0)
  puzzle_count = count_in(counted.tally, grades)
  unlisted = Census { puzzle_count, hands: none, spent: survey_work }
  if puzzle_count < max(wanted, 1) { return unlisted }

  // A survey lists the hands with a puzzle of any grade, and each costs about as much as a deal.
  deal_count = i128(counted.hand_count) * wanted / puzzle_count
  spent = 2 * survey_work + counted.useful_count * work.per_census_hand
  if counted.useful_count > min(deal_count, max_listed_hands) or spent > most_work {
    return unlisted
  }

  ratings = Survey.of(lesson, counted.useful_count).best
  hands = ratings.filter(rating => count_in(rating.tally, grades) > 0).map(rating => rating.hand)
  Census { puzzle_count, hands: Set.of(hands), spent }
}

fn count_in(tally: Tally, grades: [Grade]) -> Int { grades.sum(grade => tally.count(grade)) }
