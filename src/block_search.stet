// Finds the same answers as src/search does, in tables of blocks. A pile of a hand's cards is a bit
// for each, so nothing is copied or allocated on the way.
import masks
import cpu/simd512
import ./block { Block, Number, largest_number }
import ./block_tables { BlockTables }
import ./deck { Deck, Kinds, max_hand_size }
import ./rules { Operation, Permitted, Step }

const pile_count = 1 << max_hand_size

type Pile = Int where 0 <= it < pile_count

// It serves one hand at a time.
pub type BlockSearch {
  deck: read Deck,
  tables: read BlockTables,
  slots: [u32; pile_count] = [0; pile_count],
  // This has the bit of each card that's the same as the next.
  repeats: Pile = 0,
  // The routes that were found last, each in a place that its key picks.
  routes: [Route; route_count] = [Route {}; route_count],
  hand_count: Int = 0,
}

const route_bits = 8
const route_count = 1 << route_bits

// The gentlest way to a total of a pile, by its last step.
data Route {
  key: Int = -1,
  cost: u32 = u32.max_value(),
  left: u16 = 0,
  right: u16 = 0,
  operation: Operation = :add,
  left_pile: u8 = 0,
  // This has the bit of each operation that every way uses, gentle or not.
  always_used: u8 = 0b1111,
}

pub fn BlockSearch.new(deck: Deck, tables: BlockTables) -> BlockSearch {
  BlockSearch { deck, tables }
}

pub simd fn BlockSearch.start_hand(edit self, hand: Kinds) {
  proved require @deck.has_kinds(hand[..@deck.hand_size])

  @repeats = 0
  for at in 1..@deck.hand_size { @repeats |= Int(hand[at - 1] == hand[at]) << (at - 1) }
  @deck.find_all_slots(hand, edit @slots)
  @hand_count += 1
}

// Adds the steps of the gentlest of the shortest answers. The hand has to make the target. Returns
// the bit of each operation that all of the shortest answers use.
pub simd fn BlockSearch.find_steps(edit self, target: Number, edit steps: List<Step>) -> u8 {
  if not @is_made_by_fewer(@tables, target) { return @add_steps(@whole_hand(), target, edit steps) }

  var best = @whole_hand(), least_cost = u32.max_value(), always_used: u8 = 0b1111
  for pile in piles_in_order(@deck.hand_size) {
    if pile.count_ones() > best.count_ones() { break }
    if not @has(@tables, pile, target) or not @is_distinct(pile, @whole_hand()) { continue }

    route = @route(pile, target)
    always_used &= route.always_used
    if route.cost < least_cost { (best, least_cost) = (pile, route.cost) }
  }

  _ = @add_steps(best, target, edit steps)
  always_used
}

// Returns whether the hand makes the target under the rules of some other tables of this deck.
pub simd fn BlockSearch.is_made_in(self, tables: BlockTables, target: Number) -> Bool {
  if @is_made_by_fewer(tables, target) { return true }

  for few in splits_of(@whole_hand()) {
    if not @is_distinct(few, @whole_hand()) { continue }

    var is_made = false
    each_last_step(tables, @slots[few], @slots[@whole_hand() ^ few], target, (_, _, _) => {
      is_made = true
    })

    if is_made { return true }
  }

  false
}

inline fn BlockSearch.whole_hand(self) -> Pile { (1 << @deck.hand_size) - 1 }

inline fn BlockSearch.has(self, tables: BlockTables, pile: Pile, total: Number) -> Bool {
  block.has(tables.words, @slots[pile], total)
}

inline fn BlockSearch.is_made_by_fewer(self, tables: BlockTables, target: Number) -> Bool {
  var is_made = false
  for card in 0..@deck.hand_size { is_made |= @has(tables, @whole_hand() ^ (1 << card), target) }
  is_made
}

// A pile that takes a card, and leaves the same card before it, is like one that came earlier.
inline fn BlockSearch.is_distinct(self, few: Pile, pile: Pile) -> Bool {
  (few >> 1) & ~few & pile & @repeats == 0
}

// Returns the operations that every route uses.
simd fn BlockSearch.add_steps(edit self, pile: Pile, total: Number, edit steps: List<Step>) -> u8 {
  if pile.is_power_of_two() { return 0 }

  Route { left, right, operation, left_pile, always_used, .. } = @route(pile, total)
  _ = @add_steps(left_pile, left, edit steps)
  _ = @add_steps(pile ^ left_pile, right, edit steps)
  steps.push(Step { left, operation, right, outcome: total })
  always_used
}

// No part of the pile may make the total. That holds for every total in a shortest answer, so these
// tables give just the steps that those of src/tables do.
inline fn BlockSearch.route(edit self, pile: Pile, total: Number) -> Route {
  if pile.is_power_of_two() { return Route { cost: 0, always_used: 0 } }

  question = pile_count * total + pile
  key = pile_count * (largest_number + 1) * @hand_count + question
  place = Int((u32(question) *% 0x9e37_79b1) >> (32 - route_bits))
  if @routes[place].key != key { @routes[place] = @find_route(key, pile, total) }
  @routes[place]
}

simd fn BlockSearch.find_route(edit self, key: Int, pile: Pile, total: Number) -> Route {
  var best = Route {}, always_used: u8 = 0b1111
  tables = @tables
  for few in splits_of(pile) {
    if not @is_distinct(few, pile) { continue }

    many = pile ^ few
    each_last_step(tables, @slots[few], @slots[many], total, (known, partner, operations) => {
      (to_known, to_partner) = (@route(few, known), @route(many, partner))
      (left, right) = (u16(max(known, partner)), u16(min(known, partner)))
      operation = Operation.all[operations.trailing_zeros()]
      cost = step_cost(operation, left, total) + to_known.cost + to_partner.cost
      if cost < best.cost {
        left_pile = u8(if known >= partner { few } else { many })
        best = Route { key, cost, left, right, operation, left_pile }
      }

      only_operation = if operations.is_power_of_two() { operations } else { 0 }
      always_used &= only_operation | to_known.always_used | to_partner.always_used
    })
  }

  if best.key != key { panic("a total that's in a table can be made") }
  Route { ..best, always_used }
}

// A step's operation counts for more than all of the numbers of an answer together.
inline fn step_cost(operation: Operation, left: u16, outcome: Number) -> u32 {
  u32(Int(operation) * max_hand_size * (largest_number + 1) + max(Int(left), outcome))
}

// Visits a number from each slot's table and the bits of the operations by which they make the
// total, in the order of `search.endings`.
inline fn each_last_step(
  tables: BlockTables,
  few: Int,
  many: Int,
  total: Number,
  visit: fn(Number, Number, u8),
) {
  partners = block.load(tables.words, many)
  operands = tables.operands.all.of(few)
  for first in 0..operands.size by row_size {
    row = tables.operands.all.padded(few, first, row_size)
    var found =
      possible_operands(row, partners, total) & ((1 << min(operands.size - first, row_size)) - 1)
    while found != 0 {
      known = Number(row[found.trailing_zeros()])
      found &= found - 1
      quotient = if total == 0 { 0 } else { Int(u32(max(known, total)) / u32(min(known, total))) }
      candidates = [(total - known).abs(), total + known, total * known, quotient]
      var present = 0
      for at, partner in candidates {
        is_present = block.has(tables.words, many, min(partner, largest_number))
        present |= Int(is_present & (0 < partner) & (partner <= largest_number)) << at
      }

      while present != 0 {
        partner = Number(candidates[present.trailing_zeros()])
        present &= present - 1
        (left, right) = (max(known, partner), min(known, partner))
        operations = operations_for(tables.permitted, left, right, total)
        if operations != 0 { visit(known, partner, operations) }
      }
    }
  }
}

// Returns the bit of each permitted operation that gives the outcome. `right` isn't zero.
inline fn operations_for(permitted: Permitted, left: Number, right: Number, outcome: Number) -> u8 {
  u8(permitted.add & (left + right == outcome))
    | (u8(permitted.subtract & (left - right == outcome)) << 1)
    | (u8(permitted.multiply & (left * right == outcome)) << 2)
    | (u8(permitted.divide & (outcome * right == left)) << 3)
}

const row_size = 16

// Returns a bit for each of a row of operands that might make the total with one of the partners.
inline fn possible_operands(row: [u16], partners: Block, total: Number) -> u32 {
  require row.size == row_size

  simd512.enable()
  var words = [u32(0); 32], found = [u32(0); row_size]
  for k in 0..32 { words[k] = u32.wrap(partners[k >> 1] >> (32 * (k & 1))) }
  for k in 0..row_size {
    (high, low) = (max(u32(row[k]), u32(total)), min(u32(row[k]), u32(total)))
    quotient = u32.wrap((F32(high) / F32(max(low, 1))).to_int_clamped(0, 65_535))
    found[k] = has_bit(words, high - low)
      | has_bit(words, high + low)
      | has_bit(words, high * low)
      | (if quotient * low == high { has_bit(words, quotient) } else { 0 })
  }

  u32(masks.bitmask_x16(k => found[k] & 1 != 0))
}

// Any number that's too large for a block counts as its largest.
inline fn has_bit(words: [u32; 32], n: u32) -> u32 {
  bit = min(n, largest_number)
  words[Int(bit >> 5)] >> Int(bit & 31)
}

// Returns the smaller pile of each way to divide a pile, in the order of `cards.splits`.
inline fn splits_of(pile: Pile) -> [u8] { all_splits[pile] }

// Returns each pile that isn't empty or the whole hand, in the order of `cards.subsets`, by size.
inline fn piles_in_order(hand_size: Int) -> [u8] { all_piles[hand_size] }

const all_piles = List.filled_by(max_hand_size + 1, size => parts_of((1 << size) - 1))

const all_splits = List.filled_by(pile_count, pile => {
  // Of two equal piles, the one with the first card comes first.
  parts_of(pile).filter(few => {
    (few.count_ones(), few.trailing_zeros())
      < ((pile ^ few).count_ones(), (pile ^ few).trailing_zeros())
  })
})

fn parts_of(pile: Int) -> List<u8> {
  List
    .filled_by(pile, part => u8(part))
    .filter(part => part != 0 and Int(part) & ~pile == 0)
    .sorted_by(part => (part.count_ones(), ~part.reverse_bits()))
}
