// Chooses a worksheet's puzzles, from hands that are dealt at random.
import parallel
import random
import ./block_pools { BlockLesson }
import ./block_setter { set_puzzles, tables_without }
import ./block_tables { suits_blocks }
import ./census { Census }
import ./deck { Deck }
import ./estimate
import ./bitset { Bitset }
import ./cards { Cards, subsets }
import ./grade { Grade, cards_for, grade_of }
import ./lesson { Lesson }
import ./pool { Pool }
import ./puzzle { Puzzle }
import ./stock { DealtStock, Stock, SurveyedStock }
import ./work

// This is how many puzzles the deck's hands have between them.
pub data TooFewPuzzles { available: Int }

// The sheet had this many puzzles so far, and the deck may have more.
pub data GaveUp { found: Int }

pub data Request {
  count: Int,
  seed: u32,
  // With none, the sheet mixes the grades.
  grade: Grade? = none,
  // The sheet gives up if it does more work than this without finding a puzzle. A budget never
  // changes a sheet that's printed.
  budget: Int? = none,
}

fn Request.grades(self) -> List<Grade> {
  Grade.all.filter(grade => @grade is none or @grade == grade)
}

// Returns different puzzles, with the shortest answers first. It uses no port, so neither the clock
// nor the number of cores can change how it ends.
pub fn choose(lesson: Lesson, request: Request) -> List<Puzzle> uses nothing {
  // No answer has fewer cards, and a puzzle needs an operation exactly if every answer uses it.
  claim if succeeds { are_honest(result, lesson) }

  if request.count > 0 and request.grades().all(grade => is_too_hard(grade, lesson.hand_size)) {
    fail TooFewPuzzles { available: 0 }
  }

  match way_for(lesson, request) {
    :after_survey(deck) => {
      check_before_long_survey(lesson, request, deck)
      choose_after_survey(lesson, request, deck)
    }
    :short_answers => choose_short(lesson, request, census.patience(lesson))
    :short_answers_until_miss => choose_short_until_miss(lesson, request)
      else choose_from_whole_hands(lesson, request, census.patience(lesson))
    :whole_hands => choose_from_whole_hands(lesson, request, census.patience(lesson))
  }
}

spec fn are_honest(puzzles: [Puzzle], lesson: Lesson) -> Bool {
  every puzzle in puzzles { puzzle.is_honest() and puzzle.answer.rules == lesson.rules }
}

// An answer has fewer steps than the hand has cards.
fn is_too_hard(grade: Grade, hand_size: Size) -> Bool {
  grade_of(hand_size - 1) is not some(hardest) or Int(grade) > Int(hardest)
}

// How a sheet finds out which puzzles a hand has. A seed sets the same puzzles in every way.
type Way =
  // Rates every hand of the deck before it deals any.
  | after_survey(Deck)
  // Rates each hand as it's dealt, with only the tables that an easy or medium answer takes.
  | short_answers
  // The same, for a sheet that may give up. That goes by the work of whole hands, which only adds
  // up once a deal misses. So if one does, the sheet starts again with whole hands.
  | short_answers_until_miss
  // Rates each hand as it's dealt, for every grade.
  | whole_hands

fn way_for(lesson: Lesson, request: Request) -> Way {
  claim if result is :after_survey(deck) { suits_blocks(lesson.rules) and lesson.has_deck(deck) }

  if suits_blocks(lesson.rules)
      and Deck.of(lesson.deck, lesson.hand_size) is some(deck)
      and is_worth_surveying(deck, request.count) {
    :after_survey(deck)
  } else if request.grade is some(grade) and saves_many_tables(lesson, grade) {
    if request.budget is none { :short_answers } else { :short_answers_until_miss }
  } else {
    :whole_hands
  }
}

// A survey builds a table for each subset of the deck, so it only pays if dealing would build as
// many. Its slots also have to fit in 32 bits.
fn is_worth_surveying(deck: Deck, puzzle_count: Int) -> Bool {
  subsets_per_puzzle = 1 << (deck.hand_size - 1)
  u32.of(deck.slot_count()) is not none and deck.slot_count() / subsets_per_puzzle <= puzzle_count
}

// A whole hand is slow to rate if it has this many cards more than the answer takes, and the limit
// is above this. Short of either, too little is saved to risk having to start again.
const least_spare_cards = 3
const highest_quick_limit = 1000

fn saves_many_tables(lesson: Lesson, grade: Grade) -> Bool {
  cards_for(grade) is some(card_count)
    and lesson.hand_size >= card_count + least_spare_cards
    and lesson.rules.limit > highest_quick_limit
}

// Nothing can stop a survey. So if this one might outlast the budget, first deal for one puzzle,
// and fail as that does if there's none to be found.
fn check_before_long_survey(lesson: Lesson, request: Request, deck: Deck) {
  if request.budget is some(most) and work_to_exhaust(lesson, deck) > most {
    _ = choose_from_whole_hands(lesson, Request { ..request, count: 1 }, census.patience(lesson))
  }
}

// After the survey, it takes a deal and a second look for each hand to show that none has a puzzle.
fn work_to_exhaust(lesson: Lesson, deck: Deck) -> Int {
  per_hand = work.per_dealt_card * deck.hand_size + 2 * work.per_surveyed_hand
  estimate.blocks(lesson, deck) + per_hand * deck.subset_count(deck.hand_size)
}

fn choose_after_survey(lesson: Lesson, request: Request, deck: Deck) -> List<Puzzle> {
  proved require suits_blocks(lesson.rules) and lesson.has_deck(deck)
  claim if succeeds { are_honest(result, lesson) }

  blocks = BlockLesson(lesson, deck)
  var draft = new_draft(lesson, request, SurveyedStock(blocks))

  // Each deal depends on those before it, so the other cores prepare for the answers meanwhile.
  (choices, without) = parallel.both_complete(
    () => {
      draft.fill(patience: none)
      draft.stock.finish()
    },
    () => tables_without(lesson, deck),
  )

  set_puzzles(lesson, blocks, without, choices)
}

fn choose_short(lesson: Lesson, request: Request, patience: Int? = none) -> List<Puzzle> {
  claim if succeeds { are_honest(result, lesson) }

  var draft = new_draft(lesson, request, DealtStock(lesson, only: request.grade))
  draft.fill(patience)
  draft.stock.finish()
}

// Returns none if a deal misses.
fn choose_short_until_miss(lesson: Lesson, request: Request) -> List<Puzzle>? {
  claim if succeeds and result is some(puzzles) { are_honest(puzzles, lesson) }

  var draft = new_draft(lesson, request, DealtStock(lesson, only: request.grade))
  while not draft.is_full() {
    if not draft.deal() { return none }
  }

  draft.stock.finish()
}

fn choose_from_whole_hands(
  lesson: Lesson,
  request: Request,
  patience: Int? = none,
) -> List<Puzzle> {
  claim if succeeds { are_honest(result, lesson) }

  var draft = new_draft(lesson, request, DealtStock(lesson))
  draft.fill(patience)
  draft.stock.finish()
}

type Draft<S: Stock> {
  lesson: read Lesson,
  request: Request,
  grades: List<Grade>,
  stock: S,
  rng: random.Rng,
  // The work that's been done since a hand last had a puzzle.
  spent: Int = 0,
  count: Int = 0,
  grade_counts: [Int; 3] = [0; 3],
  used_targets: Bitset = Bitset(),
  // The unused targets of the hand that was last looked at.
  pool: Pool = Pool(),
  // If this is known, no other hand has a puzzle.
  useful_hands: Set<Cards>? = none,
}

fn new_draft<S: Stock>(lesson: Lesson, request: Request, take stock: S) -> Draft<S> {
  Draft { lesson, request, grades: request.grades(), stock, rng: random.new(request.seed) }
}

fn Draft.is_full(self) -> Bool { @count >= @request.count }

// Takes a census once `patience` deals have missed. That saves time and never changes the sheet, so
// that a seed always prints the same one.
fn Draft.fill(edit self, patience: Int?) {
  // Dealing can't show that no puzzles are left. Once it has missed as many times as there are
  // hands, it costs no more to go through them all.
  var allowance = subsets(@lesson.deck, @lesson.hand_size), miss_count = 0
  while not @is_full() {
    if @deal() { continue }
    if allowance.next() is none { break }

    miss_count += 1
    if miss_count == patience { @take_census() }
  }

  if not @is_full() { @fill_from_every_hand() }
  if not @is_full() { fail TooFewPuzzles { available: @count } }
}

// Deals a hand and takes a puzzle from it. Returns false for a miss, when it has none left.
fn Draft.deal(edit self) -> Bool {
  hand = @rng.sample(@lesson.deck, @lesson.hand_size).sorted()
  @spent += work.per_dealt_card * hand.size

  // allow(slow-guard): checking that a hand is sorted takes a dozen steps at most.
  @add_from(hand)
}

fn Draft.take_census(edit self) {
  (wanted, left) = (@request.count, @work_left())
  Census { puzzle_count, hands, spent } = Census.of(@lesson, @grades, wanted, left) else return
  if puzzle_count < wanted { fail TooFewPuzzles { available: puzzle_count } }
  @useful_hands = hands

  // The puzzles are there, so the census mustn't be what stops a sheet that keeps finding them.
  @spent += min(spent, left / 2)
}

// Takes a puzzle from each hand in turn, until there are enough or the hands run out.
fn Draft.fill_from_every_hand(edit self) {
  var hands = subsets(@lesson.deck, @lesson.hand_size).filter(hand => @look_at(hand) is not none)
  @rng.shuffle(edit hands)
  while not hands.is_empty() { hands.retain(hand => not @is_full() and @add_from(hand)) }
}

// Returns false if the hand has no puzzle left. For variety, it prefers a target that isn't on the
// sheet yet.
fn Draft.add_from(edit self, hand: Cards) -> Bool {
  grade = @look_at(hand) else return false
  targets = @pool.targets(grade)
  nothing = Bitset()
  avoided = if targets.count_outside(@used_targets) > 0 { @used_targets } else { nothing }
  place = @rng.below(targets.count_outside(avoided))
  target = targets.nth_outside(avoided, place) else panic("it's one of those that were counted")

  @stock.choose(hand, target)
  @count += 1
  @grade_counts[Int(grade)] += 1
  @used_targets.add(target)
  true
}

// Of the grades in which the hand has a puzzle left, returns the one that the sheet has least of.
fn Draft.look_at(edit self, hand: Cards) -> Grade? {
  if @work_left() < 0 { fail GaveUp { found: @count } }
  if @useful_hands is some(hands) and not hands.has(hand) {
    @spent += work.per_listed_hand
    return none
  }

  @spent += @stock.look_at(hand, edit @pool)
  var rarest: Grade? = none
  for grade in @grades {
    if @pool.targets(grade).is_empty() { continue }
    if rarest is not some(other) or @grade_counts[Int(grade)] < @grade_counts[Int(other)] {
      rarest = grade
    }
  }

  if rarest is not none { @spent = 0 }
  rarest
}

fn Draft.work_left(self) -> Int {
  if @request.budget is some(most) { most - @spent } else { Int.max_value() }
}
