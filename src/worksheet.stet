// Chooses a worksheet's puzzles, from hands that are dealt at random.
import parallel
import random
import ./block_pools { BlockLesson }
import ./block_setter { set_puzzles, tables_without }
import ./block_tables { suits_blocks }
import ./census { Census }
import ./deck { Deck }
import ./estimate
import ./bitset { Bitset }
import ./cards { Cards, subsets }
import ./puzzle { Grade, Lesson, Pool, Puzzle, cards_for, grade_of }
import ./stock { DealtStock, Stock, SurveyedStock }
import ./work

// This is how many puzzles the deck's hands have between them.
pub data TooFewPuzzles { available: Int }

// The sheet had this many puzzles so far, and the deck may have more.
pub data GaveUp { found: Int }

// Returns different puzzles of the given grades, with the shortest answers first. It gives up if it
// does more work than the budget without finding one. A budget never changes the sheet. It
// uses no port, so neither the clock nor the number of cores can change how it ends.
pub fn choose(
  lesson: Lesson,
  grades: [Grade],
  count: Int,
  seed: u32,
  budget: Int? = none,
) -> List<Puzzle> uses nothing {
  // No answer has fewer cards, and a puzzle needs an operation exactly if every answer uses it.
  claim if succeeds {
    every puzzle in result { puzzle.is_honest() and puzzle.answer.rules == lesson.rules }
  }

  if count > 0 and grades.all(grade => is_too_hard(grade, lesson.hand_size)) {
    fail TooFewPuzzles { available: 0 }
  }

  // Surveying the deck only pays if it isn't much larger than the sheet.
  if suits_blocks(lesson.rules)
      and Deck.of(lesson.deck, lesson.hand_size) is some(deck)
      and u32.of(deck.slot_count()) is not none
      and deck.slot_count() / subsets_per_puzzle(deck) <= count {
    // Nothing can stop a long survey, so first make sure that it has puzzles to find.
    if budget is some(most) and work_to_exhaust(lesson, deck) > most {
      _ = choose_as_dealt(lesson, grades, 1, seed, census.patience(lesson), budget)
    }

    return choose_after_survey(lesson, deck, grades, count, seed, budget)
  }

  if grades is [grade]
      and has_many_spare_cards(lesson, grade)
      and choose_short(lesson, grade, count, seed, budget) is some(puzzles) {
    return puzzles
  }

  choose_as_dealt(lesson, grades, count, seed, census.patience(lesson), budget)
}

// Otherwise, `choose_short` would save too little to risk having to start again.
fn has_many_spare_cards(lesson: Lesson, grade: Grade) -> Bool {
  cards_for(grade) is some(card_count)
    and lesson.hand_size >= card_count + 3
    and lesson.rules.limit > 1000
}

// Only builds the tables that a short answer takes. Where a sheet gives up goes by the work of
// whole hands, which only counts once a deal misses. So with a budget, it returns none if one does.
fn choose_short(
  lesson: Lesson,
  grade: Grade,
  count: Int,
  seed: u32,
  budget: Int?,
) -> List<Puzzle>? {
  claim if succeeds and result is some(puzzles) {
    every puzzle in puzzles { puzzle.is_honest() and puzzle.answer.rules == lesson.rules }
  }

  one_deal = budget.map(most => min(most, work.per_dealt_card * lesson.hand_size))
  patience = if budget is none { census.patience(lesson) } else { none }
  choose_as_dealt(lesson, [grade], count, seed, patience, one_deal, only: grade) catch GaveUp(_) {
    return none
  }
}

// An answer has fewer steps than the hand has cards.
fn is_too_hard(grade: Grade, hand_size: Size) -> Bool {
  grade_of(hand_size - 1) is not some(hardest) or Int(grade) > Int(hardest)
}

// Without a survey, each puzzle takes tables for about this many new subsets.
fn subsets_per_puzzle(deck: Deck) -> Int { 1 << (deck.hand_size - 1) }

// After the survey, it takes a deal and a second look for each hand to show that none has a puzzle.
fn work_to_exhaust(lesson: Lesson, deck: Deck) -> Int {
  per_hand = work.per_dealt_card * deck.hand_size + 2 * work.per_surveyed_hand
  estimate.blocks(lesson, deck) + per_hand * deck.subset_count(deck.hand_size)
}

fn choose_as_dealt(
  lesson: Lesson,
  grades: [Grade],
  count: Int,
  seed: u32,
  patience: Int? = none,
  budget: Int? = none,
  only: Grade? = none,
) -> List<Puzzle> {
  claim if succeeds {
    every puzzle in result { puzzle.is_honest() and puzzle.answer.rules == lesson.rules }
  }

  stock = DealtStock(lesson, only)
  var draft = Draft { lesson, grades, stock, rng: random.new(seed), budget }
  draft.deal(count, patience)
  draft.stock.finish().sorted_by(puzzle => puzzle.answer.card_count())
}

fn choose_after_survey(
  lesson: Lesson,
  deck: Deck,
  grades: [Grade],
  count: Int,
  seed: u32,
  budget: Int? = none,
) -> List<Puzzle> {
  proved require suits_blocks(lesson.rules) and lesson.has_deck(deck)
  claim if succeeds {
    every puzzle in result { puzzle.is_honest() and puzzle.answer.rules == lesson.rules }
  }

  blocks = BlockLesson(lesson, deck)
  var draft = Draft { lesson, grades, stock: SurveyedStock(blocks), rng: random.new(seed), budget }

  // Each deal depends on those before it, so the other cores prepare for the answers meanwhile.
  (choices, without) = parallel.both_complete(
    () => {
      draft.deal(count, none)
      draft.stock.finish()
    },
    () => tables_without(lesson, deck),
  )

  set_puzzles(lesson, blocks, without, choices)
}

type Draft<S: Stock> {
  lesson: read Lesson,
  grades: [Grade],
  stock: S,
  rng: random.Rng,
  budget: Int?,
  // The work that's been done since a hand last had a puzzle.
  spent: Int = 0,
  count: Int = 0,
  grade_counts: [Int; 3] = [0; 3],
  used_targets: Bitset = Bitset(),
  // The unused targets of the hand that was last looked at.
  pool: Pool = Pool(),
  // If this is known, no other hand has a puzzle.
  useful_hands: Set<Cards>? = none,
}

// Takes a census once `patience` deals have missed. That saves time and never changes the sheet, so
// that a seed always prints the same one.
fn Draft.deal(edit self, count: Int, patience: Int?) {
  // Dealing can't show that no puzzles are left. Once it has missed as many times as there are
  // hands, it costs no more to go through them all.
  var allowance = subsets(@lesson.deck, @lesson.hand_size), miss_count = 0
  while @count < count {
    hand = @rng.sample(@lesson.deck, @lesson.hand_size).sorted()
    @spent += work.per_dealt_card * hand.size
    if @add_from(hand) { continue }
    if allowance.next() is none { break }

    miss_count += 1
    if miss_count == patience { @take_census(count) }
  }

  if @count < count { @fill_from_every_hand(count) }
  if @count < count { fail TooFewPuzzles { available: @count } }
}

fn Draft.take_census(edit self, count: Int) {
  left = @work_left()
  Census { puzzle_count, hands, spent } = Census.of(@lesson, @grades, count, left) else return
  if puzzle_count < count { fail TooFewPuzzles { available: puzzle_count } }
  @useful_hands = hands

  // The puzzles are there, so the census mustn't be what stops a sheet that keeps finding them.
  @spent += min(spent, left / 2)
}

// Takes a puzzle from each hand in turn, until there are enough or the hands run out.
fn Draft.fill_from_every_hand(edit self, count: Int) {
  var hands = subsets(@lesson.deck, @lesson.hand_size).filter(hand => @look_at(hand) is not none)
  @rng.shuffle(edit hands)
  while not hands.is_empty() { hands.retain(hand => @count < count and @add_from(hand)) }
}

// Returns false if the hand has no puzzle left. For variety, it prefers a target that isn't on the
// sheet yet.
fn Draft.add_from(edit self, hand: Cards) -> Bool {
  grade = @look_at(hand) else return false
  targets = @pool.targets(grade)
  nothing = Bitset()
  avoided = if targets.count_outside(@used_targets) > 0 { @used_targets } else { nothing }
  place = @rng.below(targets.count_outside(avoided))
  target = targets.nth_outside(avoided, place) else panic("it's one of those that were counted")

  @stock.choose(hand, target)
  @count += 1
  @grade_counts[Int(grade)] += 1
  @used_targets.add(target)
  true
}

// Of the grades in which the hand has a puzzle left, returns the one that the sheet has least of.
fn Draft.look_at(edit self, hand: Cards) -> Grade? {
  if @work_left() < 0 { fail GaveUp { found: @count } }
  if @useful_hands is some(hands) and not hands.has(hand) {
    @spent += work.per_listed_hand
    return none
  }

  @spent += @stock.look_at(hand, edit @pool)
  var rarest: Grade? = none
  for grade in @grades {
    if @pool.targets(grade).is_empty() { continue }
    if rarest is not some(other) or @grade_counts[Int(grade)] < @grade_counts[Int(other)] {
      rarest = grade
    }
  }

  if rarest is not none { @spent = 0 }
  rarest
}

fn Draft.work_left(self) -> Int {
  if @budget is some(most) { most - @spent } else { Int.max_value() }
}
