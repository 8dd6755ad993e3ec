// The plain version, written from the spec's words. It calls none of the program's code. Hands that
// are too large for it go to test/plain.
import random
import /test/plain
import ./cards { Cards }
import ./lesson { Lesson }
import ./puzzle { Puzzle }
import ./range { Range }
import ./rules { Operation, Rules, Value }
import ./samples
import ./times_tables { Facts, TimesTable }
import ./topic { Topic }

type Pip = Int where 0 <= it <= 12
type Headroom = Int where 0 <= it <= 200

// A hand and rules that are small enough for the plain version.
pub type Game { pips: [Pip; 4], is_short: Bool, is_permitted: [Bool; 4], headroom: Headroom }

pub fn Game.hand(self) -> Cards {
  @pips[..if @is_short { 3 } else { 4 }].map(pip => Value(pip)).sorted()
}

pub fn Game.rules(self) -> Rules {
  operations = Operation.all.filter(operation => @is_permitted[Int(operation)])
  Rules { operations, limit: 12 + @headroom }
}

// A game whose hand is dealt from a deck with one more card.
pub type SmallLesson { game: Game, extra: Pip, taught: Operation?, lowest: Pip }

pub fn SmallLesson.lesson(self) -> Lesson {
  (hand, rules) = (@game.hand(), @game.rules())
  Lesson {
    deck: (hand + [Value(@extra)]).sorted(),
    hand_size: hand.size,
    rules,
    targets: Range { low: @lowest, high: max(@lowest, rules.limit / 2) },
    taught: samples.teaching(@taught),
  }
}

// A lesson with hands of two to nine cards. Its limit is often next to one at which the program
// changes its way.
pub type WideLesson { seed: u32 }

pub fn WideLesson.lesson(self) -> Lesson {
  var rng = random.new(@seed)
  limits = [1 + rng.below(1100), 1 + rng.below(130), 63, 64, 100, 127, 128, 1000, 1023, 1024]
  limit = limits[rng.below(limits.size)]
  hand_size = 2 + rng.below(5) + (if rng.below(8) == 0 { 3 } else { 0 })
  deck_size = hand_size + rng.below(max(1, 22 / hand_size - 1))
  largest = min(limit, [4, 12, 30, 100, limit][rng.below(5)])
  deck = List.filled_by(deck_size, _ => {
    Value(rng.below(1 + (if rng.below(5) == 0 { limit } else { largest })))
  })

  operations = Operation.all.filter(_ => rng.below(4) > 0)
  low = [0, 1, rng.below(limit + 1)][rng.below(3)]
  Lesson {
    deck: deck.sorted(),
    hand_size,
    rules: Rules { operations, limit },
    targets: Range { low, high: if rng.below(3) > 0 { limit } else { rng.between(low, limit) } },
    taught: samples.teaching(operations.get(rng.below(5))),
  }
}

// A lesson with times tables, and hands of two to six cards. Many of its cards are multiples of a
// table, some just beyond the last one.
pub type TablesLesson { seed: u32 }

pub fn TablesLesson.lesson(self) -> Lesson {
  var rng = random.new(@seed)
  limit = [1 + rng.below(130), 100, 144, 1000, 1300][rng.below(5)]
  known = List.filled_by(1 + rng.below(6), _ => {
    TimesTable(1 + rng.below(if rng.below(6) == 0 { 100 } else { 13 }))
  })

  hand_size = 2 + rng.below(3) + (if rng.below(6) == 0 { 2 } else { 0 })
  deck = List.filled_by(hand_size + rng.below(3), _ => {
    table = known[rng.below(known.size)]
    Value(min(limit, [rng.below(14), table, table * rng.below(14)][rng.below(3)]))
  })

  operations = Operation.all.filter(_ => rng.below(5) > 0)
  taught_table = known.get(rng.below(2 * known.size))
  teachable = operations.filter(operation => taught_table is none or operation.scales())
  targets = Range { low: rng.below(2), high: limit }
  operation = teachable.get(rng.below(2 * teachable.size + 1))
  facts = taught_table.map(table => Topic.facts(Facts { table, operation }))
  Lesson {
    deck: deck.sorted(),
    hand_size,
    rules: samples.rules(limit, operations, tables: known),
    targets,
    taught: facts else samples.teaching(operation),
  }
}

// Returns the outcome of a step, if the rules allow it.
pub fn plain_step(left: Int, operation: Operation, right: Int, rules: Rules) -> Int? {
  outcome = try plain_outcome(left, operation, right, rules.limit)
  tables = rules.times_tables else return outcome
  is_known = operation is :add | :subtract
    or tables.known.any(table => plain.is_fact(left, operation, right, table))
  if is_known { outcome } else { none }
}

pub fn plain_outcome(left: Int, operation: Operation, right: Int, limit: Int) -> Int? {
  outcome = match operation {
    :add => left + right
    :subtract => left - right
    :multiply => left * right
    :divide => if right != 0 and left % right == 0 { left / right } else { return none }
  }

  if 0 <= outcome <= limit { outcome } else { none }
}

// Returns the fewest cards that make each total.
pub fn fewest_cards(hand: [Value], rules: Rules) -> Map<Int, Int> {
  if hand.size <= 4 { play_every_game(hand, rules) } else { plain.fewest_cards(hand, rules) }
}

// Plays as a child could, with no subsets and no tables: pick up two numbers, put down their
// outcome, and go on.
pub fn play_every_game(hand: [Value], rules: Rules) -> Map<Int, Int> {
  var fewest = Map<Int, Int>()
  for card in hand { fewest[card] = 1 }
  play(hand.map(card => Pile { total: card, card_count: 1 }), rules, edit fewest)
  fewest
}

data Pile { total: Int, card_count: Int }

fn play(piles: [Pile], rules: Rules, edit fewest: Map<Int, Int>) {
  for i, left in piles {
    for j, right in piles {
      if i == j { continue }
      for operation in rules.operations {
        total = plain_step(left.total, operation, right.total, rules) else continue
        card_count = left.card_count + right.card_count
        fewest[total] = min(fewest.get(total) else card_count, card_count)

        var next = copy piles
        next[i] = Pile { total, card_count }
        next.remove(j)
        play(next, rules, edit fewest)
      }
    }
  }
}

pub fn totals_without(banned: Operation, hand: [Value], rules: Rules) -> Set<Int> {
  operations = rules.operations.filter(operation => operation != banned)
  Set.of(fewest_cards(hand, Rules { ..rules, operations }).keys())
}

// Returns the fewest cards for each target that makes a puzzle for the lesson.
pub fn lesson_puzzles(hand: [Value], lesson: Lesson) -> Map<Int, Int> {
  var puzzles = fewest_cards(hand, lesson.rules)
  puzzles.retain((target, card_count) => {
    card_count > 1 and lesson.targets.low <= target <= lesson.targets.high
  })

  if lesson.taught is some(:facts(facts)) {
    label = plain.Label { table: facts.table, operation: facts.operation }
    otherwise = plain.fewest_cards(hand, lesson.rules, label)
    puzzles.retain((target, _) => not otherwise.has(target))
  } else if lesson.taught is some(:operation(taught)) {
    otherwise = totals_without(taught, hand, lesson.rules)
    puzzles.retain((target, _) => not otherwise.has(target))
  }

  puzzles
}

// Expects each answer to have the fewest cards, and each puzzle to need just what it's said to.
pub fn expect_plain_labels(puzzles: [Puzzle], rules: Rules) {
  for hand, of_hand in puzzles.group_by(puzzle => copy puzzle.answer.hand) {
    fewest = fewest_cards(hand, rules)
    otherwise = Operation.all.map(banned => totals_without(banned, hand, rules))
    for Puzzle { answer, needs, needed_facts: _ } in of_hand {
      expect answer.rules == rules and answer.card_count() == fewest.get(answer.target)
      expect needs == Operation.all.filter(banned => not otherwise[Int(banned)].has(answer.target))
    }
  }
}

// Returns each different hand, in rising order.
pub fn lesson_hands(lesson: Lesson) -> List<List<Value>> {
  var hands = Set<List<Value>>()
  for mask in 0..1 << lesson.deck.size {
    var hand = List<Value>()
    for at, card in lesson.deck {
      if (mask >> at) & 1 == 1 { hand.push(card) }
    }

    if hand.size == lesson.hand_size { hands.add(hand) }
  }

  hands.keys().sorted()
}

fn expect_agreement(lesson: Lesson) {
  hand = lesson.deck.last_items(min(lesson.hand_size, 5))
  expect plain.fewest_cards(hand, lesson.rules) == play_every_game(hand, lesson.rules)
}

test "the two plain versions agree, on hands of up to five cards" (drawn: WideLesson) {
  expect_agreement(drawn.lesson())
}

test "the two plain versions agree within times tables" (drawn: TablesLesson) {
  expect_agreement(drawn.lesson())
}
