// What a teacher asks for, and which of a hand's targets count as puzzles for that.
import ./bits { has_number }
import ./cards { Cards, is_part_of }
import ./deck { Deck }
import ./grade { Grade, has_grade }
import ./range { Range }
import ./rules { Rules, Value }
import ./solvable { can_make, makes_within }
import ./topic { Topic }

// What a teacher wants from the hands of a deck. If a topic is being taught, a target only counts
// as a puzzle if it needs that.
pub data Lesson { deck: Cards, hand_size: Size, rules: Rules, targets: Range, taught: Topic? }
  where 2 <= hand_size <= deck.size,
    deck[deck.size - 1] <= rules.limit,
    targets.high <= rules.limit,
    taught is not some(topic) or rules.can_ban(topic)

// Returns the rules that ban what's being taught, if anything is.
pub fn Lesson.rules_without_taught(self) -> Rules? { @rules.without_topic(try @taught) }

// The hand and the target make a puzzle of this grade for the lesson.
pub spec fn Lesson.is_puzzle(self, hand: [Value], target: Int, grade: Grade) -> Bool {
  @is_wanted(hand, target) and has_grade(hand, target, @rules, grade)
}

// The same, for any grade.
pub spec fn Lesson.has_puzzle(self, hand: [Value], target: Int) -> Bool {
  @is_wanted(hand, target)
    and can_make(hand, target, @rules)
    and not makes_within(hand, 1, target, @rules)
}

pub spec fn Lesson.is_wanted(self, hand: [Value], target: Int) -> Bool {
  is_avoidable = match @taught {
    none => false
    some(:operation(operation)) => can_make(hand, target, @rules.without(operation))
    some(:facts(facts)) => can_make(hand, target, @rules.without_facts(facts))
  }

  @targets.has(target) and not is_avoidable
}

pub spec fn Lesson.puzzle_count(self, hand: [Value], grade: Grade) -> Int {
  claim 0 <= result <= 1 << 32

  @targets.count(target => @is_puzzle(hand, target, grade))
}

pub spec fn Lesson.puzzle_total(self, hand: [Value]) -> Int {
  @puzzle_count(hand, :easy) + @puzzle_count(hand, :medium) + @puzzle_count(hand, :hard)
}

pub spec fn Lesson.has_deck(self, deck: Deck) -> Bool {
  deck.all_cards == @deck and deck.hand_size == @hand_size
}

pub spec fn Lesson.deals(self, hand: [Value]) -> Bool {
  hand.size == @hand_size and is_part_of(hand, @deck)
}

// Counts a hand's puzzles that take no more than this many cards.
pub spec fn Lesson.count_within(self, hand: [Value], most: Int) -> Int {
  opaque

  claim result >= 0

  @targets.count(n => @has_puzzle(hand, n) and makes_within(hand, most, n, @rules))
}

// The words have just those puzzles.
pub spec fn Lesson.are_within(self, words: [u64], hand: [Value], most: Int) -> Bool {
  every n: Int {
    has_number(words, n) == (@has_puzzle(hand, n) and makes_within(hand, most, n, @rules))
  }
}

pub proof fn Lesson.bits_count_puzzles(self, words: [u64], hand: [Value], most: Int) {
  require @are_within(words, hand, most), words.size <= 1 << 48
  claim words.sum(word => word.count_ones()) == @count_within(hand, most)

  bits.count_of_numbers(words, @targets.low, @targets.high + 1)
}

pub proof fn Lesson.grades_from_counts(self, hand: Cards) {
  claim @puzzle_count(hand, :easy) == @count_within(hand, 2)
  claim @puzzle_count(hand, :medium) == @count_within(hand, 3) - @count_within(hand, 2)
  claim @puzzle_count(hand, :hard) == @count_within(hand, hand.size) - @count_within(hand, 3)

  prove every n: Int {
    if makes_within(hand, 3, n, @rules) { can_make(hand, n, @rules) }
  } by {
    solvable.within_the_hand(hand, 3, n, @rules)
  }

  prove every n: Int {
    if makes_within(hand, 2, n, @rules) { makes_within(hand, 3, n, @rules) }
  }

  prove every n: Int {
    if makes_within(hand, 1, n, @rules) { makes_within(hand, 2, n, @rules) }
  }
}
