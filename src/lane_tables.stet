// The tables of every part of every hand from a deck, for a limit that fits in a lane. Each has the
// totals of any of its subset's cards. A run's tables lie side by side, and are built together.
import parallel
import cpu/simd512
import ./deck { Deck, Kind, Kinds, Run }
import ./lanes { Lane, Lanes, Number, Shifts, Shuffles, lane_count, lane_words }
import ./queue { Queue, SlotLists }
import ./range { Range }
import ./rules { Permitted, Rules }
import ./splits { SplitList }

pub type LaneTables { pub readonly words: List<u64>, parts: Parts }

// The last step of any answer joins a total of some of a run's fixed cards with the table of the
// other pile, which has the lowest card. This has what those totals do to that table.
type Parts {
  permitted: Permitted,
  allowed: Lane,
  // If the lowest card is alone, its outcomes with each number are looked up here. Each number has
  // a row of slots, which the card's kind picks from.
  with_card: List<u64>,
  row_size: Size,
  // A sum or a difference is no term, as its two numbers can be added or taken away in turn.
  terms: SlotLists = SlotLists(),
  product_patterns: SlotLists = SlotLists(),
  quotient_patterns: SlotLists = SlotLists(),
}

pub fn LaneTables.new(deck: Deck, rules: Rules) -> LaneTables {
  require rules.limit <= lanes.largest_number
  proved require rules.limit <= lanes.largest_number

  var parts = Parts(deck, rules)
  var words = List.filled(lane_words * deck.first_slot(deck.hand_size), u64(0))
  for kind, number in deck.numbers {
    words[lane_words * (deck.first_slot(1) + kind) + (number >> 6)] = u64(1) << (number & 63)
  }

  for size in 2..deck.hand_size {
    parts.list_operands(deck, size - 1, words)
    start = lane_words * deck.first_slot(size)
    end = start + lane_words * deck.subset_count(size)
    build(deck, size, parts, words[..start], edit words[start..end])
  }

  LaneTables { words, parts }
}

fn build(deck: Deck, size: Size, parts: Parts, smaller: [u64], edit words: [u64]) {
  bounds = deck.shares(size, 4096)
  parallel.parts(edit words, bounds.map(rank => lane_words * rank), (share, edit out) => {
    var combiner = Combiner { words: smaller, parts }, at = 0
    deck.each_run(size, bounds[share], bounds[share + 1], run => {
      combiner.start_run(run)
      for lowest in run.first..run.end by lane_count {
        count = lane_words * min(lane_count, run.end - lowest)
        out[at..at + count].copy_from(combiner.totals(run, lowest)[..count])
        at += count
      }
    })
  })
}

fn Parts.new(deck: Deck, rules: Rules) -> Parts {
  permitted = rules.permitted()
  row_size = deck.numbers.size.round_up(lane_count) + lane_count
  var with_card = List.filled(lane_words * row_size * (rules.limit + 1), u64(0))
  for number in 1..=rules.limit {
    for kind, card in deck.numbers {
      slot = row_size * number + kind
      each_outcome(permitted, u32(max(number, card)), u32(min(number, card)), outcome => {
        if outcome > rules.limit { return }
        with_card[lane_words * slot + (outcome >> 6)] |= u64(1) << (outcome & 63)
      })
    }
  }

  allowed = lanes.lane_of(Range { low: 0, high: rules.limit })
  var parts = Parts { permitted, allowed, with_card, row_size }
  parts.skip_to(deck.first_slot(1))
  parts
}

inline fn each_outcome(permitted: Permitted, high: u32, low: u32, visit: fn(Int)) {
  if permitted.add { visit(high + low) }
  if permitted.subtract { visit(high - low) }
  if permitted.multiply { visit(high * low) }
  if permitted.divide and low != 0 and high % low == 0 { visit(high / low) }
}

fn Parts.skip_to(edit self, slot: Int) {
  @terms.skip_to(slot)
  @product_patterns.skip_to(slot)
  @quotient_patterns.skip_to(slot)
}

// Lists what each subset of this size does as a fixed pile.
fn Parts.list_operands(edit self, deck: Deck, size: Size, words: [u64]) {
  if size == 1 {
    for number in deck.numbers {
      if number > 0 { @push_operand(number, true) }
      @end_slot()
    }
  } else {
    deck.each_run(size, 0, deck.subset_count(size), run => {
      for lowest in run.first..run.end { @list_subset(deck, run, lowest, words) }
    })
  }

  @skip_to(deck.first_slot(size + 1))
}

inline fn Parts.list_subset(edit self, deck: Deck, run: Run, lowest: Kind, words: [u64]) {
  var fresh = lanes.load_one(words, run.moving_slots[run.all_fixed()] + lowest)
  var sums: Lane = [0; lane_words]
  for card in 0..run.size {
    (kind, slot) = if card == 0 {
      (lowest, run.fixed_slots[run.all_fixed()])
    } else {
      (run.kinds[card], run.moving_slots[run.all_fixed() ^ (1 << (card - 1))] + lowest)
    }

    others = lanes.load_one(words, slot)
    fresh = [fresh[0] & ~others[0], fresh[1] & ~others[1]]
    if not @permitted.add { continue }

    number = deck.numbers[kind]
    for other in lanes.positives(others) {
      if other + number <= lanes.largest_number { lanes.add(edit sums, other + number) }
      if @permitted.subtract { lanes.add(edit sums, (other - number).abs()) }
    }
  }

  for total in lanes.positives(fresh) { @push_operand(total, not lanes.has(sums, total)) }
  @end_slot()
}

inline fn Parts.push_operand(edit self, operand: Number, is_term: Bool) {
  if is_term { @terms.push(operand) }
  if @permitted.multiply {
    range = lanes.product_patterns(operand)
    for pattern in range.first..range.end { @product_patterns.push(pattern) }
  }

  if @permitted.divide {
    range = lanes.quotient_patterns(operand)
    for pattern in range.first..range.end { @quotient_patterns.push(pattern) }
  }
}

fn Parts.end_slot(edit self) {
  @terms.end_slot()
  @product_patterns.end_slot()
  @quotient_patterns.end_slot()
}

// Works out what a run's subsets make, from the tables of their parts.
pub type Combiner {
  words: [u64],
  parts: read Parts,
  splits: SplitList = SplitList(),
  terms: Queue = Queue(),
  product_patterns: Queue = Queue(),
  quotient_patterns: Queue = Queue(),
  // The totals that take all of the fixed cards.
  fresh: Lane = [0; lane_words],
}

pub fn Combiner.new(tables: LaneTables) -> Combiner {
  Combiner { words: tables.words, parts: tables.parts }
}

pub simd fn Combiner.start_run(edit self, run: Run) {
  simd512.enable()
  @splits.find_lowest_in_many(run, run.size - 2)
  splits = @splits.up_to(run.size - 2)
  @terms.start_run(@parts.terms, splits)
  if @parts.permitted.multiply { @product_patterns.start_run(@parts.product_patterns, splits) }

  if @parts.permitted.divide {
    @quotient_patterns.start_run(@parts.quotient_patterns, splits)
  }

  @fresh = lanes.load_one(@words, run.fixed_slots[run.all_fixed()])
  for card in 0..run.size - 1 {
    others = lanes.load_one(@words, run.fixed_slots[run.all_fixed() ^ (1 << card)])
    @fresh = [@fresh[0] & ~others[0], @fresh[1] & ~others[1]]
  }
}

// Returns the totals of the run's subsets from this one on. Lanes past its end hold anything.
pub simd fn Combiner.totals(self, run: Run, lowest: Kind) -> Lanes {
  simd512.enable()
  words = @words[lane_words * lowest..]
  permitted = @parts.permitted
  var shifts = Shifts()
  @terms.each((term, slot) => {
    others: Lanes = lanes.load(words, slot)
    if permitted.add { shifts.add_sums(others, term) }
    if permitted.subtract { shifts.add_differences(others, term) }
  })

  var totals = shifts.magnitudes(), products = Shuffles(), quotients = Shuffles()
  @product_patterns.each((pattern, slot) => products.add(lanes.load(words, slot), pattern))
  lanes.add_all(edit totals, products.products())
  if permitted.divide {
    @quotient_patterns.each((pattern, slot) => quotients.add(lanes.load(words, slot), pattern))
    lanes.add_all(edit totals, quotients.quotients())
  }

  with_card = @parts.with_card[lane_words * lowest..]
  for total in lanes.positives(@fresh) {
    lanes.add_all(edit totals, lanes.load(with_card, @parts.row_size * total))
  }

  lanes.add_all(edit totals, made_by(@words, run.size - 1, run, lowest))
  lanes.intersection(totals, lanes.repeated<lanes.word_count>(@parts.allowed))
}

// Returns what any part of this size makes, for each of the run's subsets from this one on.
pub inline fn made_by(words: [u64], size: Int, run: Run, lowest: Kind) -> Lanes {
  var fixed: Lane = [0; lane_words]
  for pile in run.piles(size, size) {
    lane = lanes.load_one(words, run.fixed_slots[pile])
    fixed = [fixed[0] | lane[0], fixed[1] | lane[1]]
  }

  var made = lanes.repeated<lanes.word_count>(fixed)
  for pile in run.piles(size - 1, size - 1) {
    lanes.add_all(edit made, lanes.load(words, run.moving_slots[pile] + lowest))
  }

  made
}
