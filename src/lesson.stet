// What a teacher asks for, and which of a hand's targets count as puzzles for that.
import ./bits { has_number }
import ./cards { Cards, is_part_of }
import ./deck { Deck }
import ./grade { Grade, has_grade }
import ./range { Range }
import ./rules { Operation, Rules, Value }
import ./solvable { can_make, makes_within }
import ./times_tables { Facts, TimesTable }

// What a teacher wants from the hands of a deck. If an operation or a table is being taught, a
// target only counts as a puzzle if it needs that. If both are, it has to need them in one step.
pub data Lesson {
  deck: Cards,
  hand_size: Size,
  rules: Rules,
  targets: Range,
  taught: Operation?,
  taught_table: TimesTable? = none,
}
  where 2 <= hand_size <= deck.size,
    deck[deck.size - 1] <= rules.limit,
    targets.high <= rules.limit,
    taught_table is none or rules.can_ban_facts()

pub fn Lesson.taught_facts(self) -> Facts? {
  Facts { table: try @taught_table, operation: @taught }
}

// Returns the rules that ban what's being taught, if anything is.
pub fn Lesson.rules_without_taught(self) -> Rules? {
  if @taught_facts() is some(facts) { return @rules.without_facts(facts) }
  @rules.without(try @taught)
}

// The hand and the target make a puzzle of this grade for the lesson.
pub spec fn Lesson.is_puzzle(self, hand: [Value], target: Int, grade: Grade) -> Bool {
  @is_wanted(hand, target) and has_grade(hand, target, @rules, grade)
}

// The same, for any grade.
pub spec fn Lesson.has_puzzle(self, hand: [Value], target: Int) -> Bool {
  @is_wanted(hand, target)
    and can_make(hand, target, @rules)
    and not makes_within(hand, 1, target, @rules)
}

pub spec fn Lesson.is_wanted(self, hand: [Value], target: Int) -> Bool {
  is_avoidable = if @taught_table is some(table) {
    can_make(hand, target, @rules.without_facts(Facts { table, operation: @taught }))
  } else {
    @taught is some(operation) and can_make(hand, target, @rules.without(operation))
  }

  @targets.has(target) and not is_avoidable
}

pub spec fn Lesson.puzzle_count(self, hand: [Value], grade: Grade) -> Int {
  claim 0 <= result <= 1 << 32

  @targets.count(target => @is_puzzle(hand, target, grade))
}

pub spec fn Lesson.puzzle_total(self, hand: [Value]) -> Int {
  @puzzle_count(hand, :easy) + @puzzle_count(hand, :medium) + @puzzle_count(hand, :hard)
}

pub spec fn Lesson.has_deck(self, deck: Deck) -> Bool {
  deck.all_cards == @deck and deck.hand_size == @hand_size
}

pub spec fn Lesson.deals(self, hand: [Value]) -> Bool {
  hand.size == @hand_size and is_part_of(hand, @deck)
}

// Counts a hand's puzzles that take no more than this many cards.
pub spec fn Lesson.count_within(self, hand: [Value], most: Int) -> Int {
  opaque

  claim result >= 0

  @targets.count(n => @has_puzzle(hand, n) and makes_within(hand, most, n, @rules))
}

// The words have just those puzzles.
pub spec fn Lesson.are_within(self, words: [u64], hand: [Value], most: Int) -> Bool {
  every n: Int {
    has_number(words, n) == (@has_puzzle(hand, n) and makes_within(hand, most, n, @rules))
  }
}

pub proof fn Lesson.bits_count_puzzles(self, words: [u64], hand: [Value], most: Int) {
  require @are_within(words, hand, most), words.size <= 1 << 48
  claim words.sum(word => word.count_ones()) == @count_within(hand, most)

  bits.count_of_numbers(words, @targets.low, @targets.high + 1)
}

pub proof fn Lesson.grades_from_counts(self, hand: Cards) {
  claim @puzzle_count(hand, :easy) == @count_within(hand, 2)
  claim @puzzle_count(hand, :medium) == @count_within(hand, 3) - @count_within(hand, 2)
  claim @puzzle_count(hand, :hard) == @count_within(hand, hand.size) - @count_within(hand, 3)

  prove every n: Int {
    if makes_within(hand, 3, n, @rules) { can_make(hand, n, @rules) }
  } by {
    solvable.within_the_hand(hand, 3, n, @rules)
  }

  prove every n: Int {
    if makes_within(hand, 2, n, @rules) { makes_within(hand, 3, n, @rules) }
  }

  prove every n: Int {
    if makes_within(hand, 1, n, @rules) { makes_within(hand, 2, n, @rules) }
  }
}
