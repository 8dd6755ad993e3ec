// Finds the same answers as src/search does, in tables of blocks. A pile of a hand's cards is a bit
// for each, so nothing is copied or allocated on the way.
part block_last_steps, proofs/block_search

import masks
import cpu/simd512
import ./bits { has_number }
import ./block { Block, Number, largest_number, slot_has }
import ./block_tables { BlockTables, is_table }
import ./cards { Cards, is_part_of, is_rising, is_split }
import ./deck { Deck, Kinds, max_subset_size }
import ./operands { has_item }
import ./picks { is_picked, picked }
import ./queue { SlotLists }
import ./rules { Operation, Permitted, Rules, Step, Value }
import ./shortcuts { Way, gives, is_fresh, is_step_of }
import ./solvable { can_make, makes_within, takes }

const pile_count = 1 << max_subset_size

type Pile = Int where 0 <= it < pile_count

// It serves one hand at a time.
pub type BlockSearch {
  pub readonly deck: read Deck,
  tables: read BlockTables,
  pub readonly rules: ProofOnly<Rules>,
  pub readonly hand: ProofOnly<Cards> = proof_only([]),
  slots: [u32; pile_count] = [0; pile_count],
  // This has the bit of each card that's the same as the next.
  repeats: Pile = 0,
  // The routes that were found last, each in a place that its key picks.
  routes: [Route; route_count] = [Route {}; route_count],
  hand_count: Size = 0,
}
  claim @tables.are_for(@deck, @rules)
  claim @hand.size == 0 or is_laid_out(@hand, @deck, @slots, @repeats)
  // A route is only ever used for the hand that it was found for.
  claim every route in @routes { route.is_kept_for(@hand_count, @hand, @rules) }

const route_bits = 8
const route_count = 1 << route_bits
const keys_per_hand = pile_count * (largest_number + 1)

// The gentlest way to a total of a pile, by its last step.
data Route {
  key: Int = -1,
  cost: u32 = u32.max_value(),
  left: u16 = 0,
  right: u16 = 0,
  operation: Operation = :add,
  left_pile: u8 = 0,
  // This has the bit of each operation that every way uses, gentle or not.
  always_used: u8 = 0b1111,
}

pub spec fn has_operation(operations: u8, operation: Operation) -> Bool {
  (operations >> Int(operation)) & 1 == 1
}

pub fn BlockSearch.new(deck: Deck, tables: BlockTables, rules: Rules) -> BlockSearch {
  proved require tables.are_for(deck, rules)
  claim result.deck == deck and result.rules == rules

  BlockSearch { deck, tables, rules: proof_only(rules) }
}

pub simd fn BlockSearch.start_hand(edit self, kinds: Kinds) {
  spec hand = old @deck.pile_of(kinds[..@deck.hand_size])
  proved require @deck.has_kinds(kinds[..@deck.hand_size]) and @deck.has(hand)
  claim @deck == old @deck and @rules == old @rules and @hand == hand

  var repeats: Pile = 0
  for at in 1..@deck.hand_size { repeats |= Int(kinds[at - 1] == kinds[at]) << (at - 1) }

  @deck.find_all_slots(kinds, edit @slots)
  (@repeats, @hand) = (repeats, proof_only(hand))
  @hand_count += 1
}

// Adds the steps of the gentlest of the shortest answers. The hand has to make the target. Returns
// the bit of each operation that all of the shortest answers use.
pub simd fn BlockSearch.find_steps(edit self, target: Number, edit steps: List<Step>) -> u8 {
  proved require @hand.size > 0
  claim @is_same_as(old self)
  claim if can_make(@hand, target, @rules) {
    takes(@hand, steps.size - old steps.size + 1, target, @rules)
      and are_needed_within(result, @hand, steps.size - old steps.size + 1, target, @rules)
  }

  whole = @whole_hand()
  proof picks.whole_row(@hand)
  proof picks.size_of_picked(@hand, whole)
  if not @is_made_by_fewer(@tables, target) { return @add_steps(whole, target, edit steps) }

  spec fewest = fewest_cards(@hand, target, @rules)
  var best = whole, least_cost = u32.max_value(), always_used: u8 = 0b1111
  piles = piles_in_order(@deck.hand_size)
  proof @shortest_piles_are_listed(target)
  spec start = self
  spec first = piles.find_where(pile => start.is_shortest(pile, target, fewest)) else 0
  prove first < piles.size and start.is_shortest(piles[first], target, fewest)
  for at, pile in piles {
    invariant if least_cost == u32.max_value() {
      best == whole
    } else {
      0 < best < whole and best.count_ones() == fewest
    }

    invariant at <= first or least_cost < u32.max_value()

    invariant every operation: Operation {
      has_operation(always_used, operation)
        == not start.has_avoider(piles[..at], target, fewest, operation)
    }

    prove every i in at..piles.size { piles[i].count_ones() >= pile.count_ones() }
    if pile.count_ones() > best.count_ones() {
      prove every i in at..piles.size { not start.is_shortest(piles[i], target, fewest) }
      break
    }

    prove pile.count_ones() <= fewest
    proof @pile_is_served(@tables, @rules, pile)
    if not @has(@tables, pile, target) or not @is_distinct(pile, whole) { continue }

    proof @no_pile_is_shorter(pile, target)
    prove start.is_shortest(pile, target, fewest)
    route = @route(pile, target)
    always_used &= route.always_used
    if route.cost < least_cost { (best, least_cost) = (pile, route.cost) }
  }

  prove best.count_ones() == fewest
  prove every operation: Operation {
    has_operation(always_used, operation) == not start.has_avoider(piles, target, fewest, operation)
  }

  prove are_needed_within(always_used, @hand, fewest, target, @rules)
  _ = @add_steps(best, target, edit steps)
  always_used
}

// Returns whether the hand makes the target under the rules of some other tables of this deck.
pub simd fn BlockSearch.is_made_in(self, tables: BlockTables, target: Number) -> Bool {
  claim every rules: Rules {
    if @hand.size > 0 and tables.are_for(@deck, rules) and target <= rules.limit {
      result == can_make(@hand, target, rules)
    }
  } by {
    @last_steps_make(tables, rules, target)
  }

  if @is_made_by_fewer(tables, target) { return true }

  whole = @whole_hand()
  splits = splits_of(whole)
  for few in splits {
    if @is_distinct(few, whole)
        and has_last_step(tables, @slots[few], @slots[whole ^ few], target) {
      return true
    }
  }

  false
}

inline fn BlockSearch.whole_hand(self) -> Pile { (1 << @deck.hand_size) - 1 }

inline fn BlockSearch.has(self, tables: BlockTables, pile: Pile, total: Number) -> Bool {
  block.has(tables.words, @slots[pile], total)
}

inline fn BlockSearch.is_made_by_fewer(self, tables: BlockTables, target: Number) -> Bool {
  claim every rules: Rules {
    if @hand.size > 0 and tables.are_for(@deck, rules) {
      result == makes_within(@hand, @hand.size - 1, target, rules)
    }
  } by {
    @fewer_make(tables, rules, target)
  }

  var is_made = false
  for card in 0..@deck.hand_size {
    invariant is_made == any at in 0..card { @is_spare(tables, at, target) }

    is_made |= @has(tables, @whole_hand() ^ (1 << card), target)
  }

  is_made
}

// A pile that takes a card, and leaves the same card before it, is like one that came earlier.
inline fn BlockSearch.is_distinct(self, few: Pile, pile: Pile) -> Bool {
  (few >> 1) & ~few & pile & @repeats == 0
}

// Returns the operations that every route uses.
simd fn BlockSearch.add_steps(edit self, pile: Pile, total: Number, edit steps: List<Step>) -> u8 {
  proved require @has_pile(pile)
  claim @is_same_as(old self) and steps.size == old steps.size + pile.count_ones() - 1
  claim are_needed(result, picked(@hand, pile), total, @rules)

  proof @one_card_needs_nothing(pile, total)
  if pile.is_power_of_two() { return 0 }

  Route { left, right, operation, left_pile, always_used, .. } = @route(pile, total)
  proof parts_of_pile(left_pile, pile)
  _ = @add_steps(left_pile, left, edit steps)
  _ = @add_steps(pile ^ left_pile, right, edit steps)
  steps.push(Step { left, operation, right, outcome: total })
  always_used
}

// No part of the pile may make the total. That holds for every total in a shortest answer, so these
// tables give just the steps that those of src/tables do.
inline fn BlockSearch.route(edit self, pile: Pile, total: Number) -> Route {
  proved require @has_pile(pile)
  claim @is_same_as(old self) and result.is_for(@hand, pile, total, @rules)

  proof @one_card_needs_nothing(pile, total)
  if pile.is_power_of_two() { return Route { cost: 0, always_used: 0 } }

  question = pile_count * total + pile
  key = keys_per_hand * @hand_count + question
  place = Int((u32(question) *% 0x9e37_79b1) >> (32 - route_bits))
  if @routes[place].key != key { @routes[place] = @find_route(key, pile, total) }
  @routes[place]
}

simd fn BlockSearch.find_route(edit self, key: Size, pile: Pile, total: Number) -> Route {
  proved require @has_pile(pile) and not pile.is_power_of_two()
  claim @is_same_as(old self) and result.key == key and result.is_for(@hand, pile, total, @rules)

  var best = Route {}, always_used: u8 = 0b1111
  splits = splits_of(pile)
  for at, few in splits {
    invariant if is_fresh(picked(@hand, pile), total, @rules) {
      every operation: Operation {
        has_operation(always_used, operation) == every i in 0..at {
          not (@is_distinct(splits[i], pile)
            and joins(@hand, splits[i], pile, total, @rules.without(operation)))
        }
      }
    }

    if @is_distinct(few, pile) {
      @try_split(edit best, edit always_used, key, few, pile, total)
    }
  }

  if best.key != key { panic("a total that's in a table can be made") }
  proof @splits_show_needs(always_used, pile, total)
  Route { ..best, always_used }
}

// Tries each last step that joins a total of `few` with one of the rest of the pile.
inline fn BlockSearch.try_split(
  edit self,
  edit best: Route,
  edit always_used: u8,
  key: Size,
  few: Pile,
  pile: Pile,
  total: Number,
) {
  proved require @has_pile(pile) and is_smaller_part(few, pile) and best.is_so_far(key, pile)
  claim @is_same_as(old self) and best.is_so_far(key, pile)
  claim if is_fresh(picked(@hand, pile), total, @rules) {
    every operation: Operation {
      has_operation(always_used, operation)
        == (has_operation(old always_used, operation)
          and not joins(@hand, few, pile, total, @rules.without(operation)))
    }
  }

  proof @steps_are_listed(few, pile, total)
  (tables, many) = (@tables, pile ^ few)
  (few_slot, many_slot) = (@slots[few], @slots[many])
  spec counts = is_fresh(picked(@hand, pile), total, @rules)
  for known in operands_for(tables, few_slot, many_slot, total) {
    invariant if counts {
      every operation: Operation {
        if has_operation(always_used, operation) {
          has_operation(old always_used, operation) and every done: Number {
            every partner: Number {
              _rest.has_left(done)
                or not joins_by(@hand, few, pile, done, partner, total, @rules.without(operation))
            }
          }
        } else {
          not has_operation(old always_used, operation)
            or joins(@hand, few, pile, total, @rules.without(operation))
        }
      }
    }

    @try_operand(edit best, edit always_used, key, few, pile, known, total)
  }
}

inline fn BlockSearch.try_operand(
  edit self,
  edit best: Route,
  edit always_used: u8,
  key: Size,
  few: Pile,
  pile: Pile,
  known: Number,
  total: Number,
) {
  proved require @has_pile(pile) and is_smaller_part(few, pile) and best.is_so_far(key, pile)
  proved require has_item(@tables.operands.all.list(@slots[few]), known)
  claim @is_same_as(old self) and best.is_so_far(key, pile)
  claim if is_fresh(picked(@hand, pile), total, @rules) {
    every operation: Operation {
      has_operation(always_used, operation)
        == (has_operation(old always_used, operation) and not any partner: Number {
          joins_by(@hand, few, pile, known, partner, total, @rules.without(operation))
        })
    }
  }

  proof parts_of_pile(few, pile)
  proof @steps_are_listed(few, pile, total)
  (tables, many) = (@tables, pile ^ few)
  many_slot = @slots[many]
  spec counts = is_fresh(picked(@hand, pile), total, @rules)
  for partner in partners_for(tables.words, many_slot, known, total) {
    invariant every n: Int {
      if _rest.has_left(n) { n > 0 and slot_has(tables.words, many_slot, n) }
    }

    invariant if counts {
      every operation: Operation {
        (if has_operation(always_used, operation) {
          has_operation(old always_used, operation) and every done: Number {
            _rest.has_left(done)
              or not joins_by(@hand, few, pile, known, done, total, @rules.without(operation))
          }
        } else {
          not has_operation(old always_used, operation) or any done: Number {
            joins_by(@hand, few, pile, known, done, total, @rules.without(operation))
          }
        })
      }
    }

    (left, right) = (max(known, partner), min(known, partner))
    operations = operations_for(tables.permitted, left, right, total)
    proof if counts { @step_avoids(few, pile, known, partner, total, operations) }
    if operations == 0 { continue }

    (to_known, to_partner) = (@route(few, known), @route(many, partner))
    operation = Operation.all[operations.trailing_zeros()]
    cost = step_cost(operation, u16(left), total) + to_known.cost + to_partner.cost
    if cost < best.cost {
      left_pile = u8(if known >= partner { few } else { many })
      best = Route { key, cost, left: u16(left), right: u16(right), operation, left_pile }
    }

    only_operation = if operations.is_power_of_two() { operations } else { 0 }
    proof bits_of_step(always_used, operations, to_known.always_used, to_partner.always_used)
    always_used &= only_operation | to_known.always_used | to_partner.always_used
  }
}

// A step's operation counts for more than all of the numbers of an answer together.
inline fn step_cost(operation: Operation, left: u16, outcome: Number) -> u32 {
  u32(Int(operation) * max_subset_size * (largest_number + 1) + max(Int(left), outcome))
}

// Returns the smaller pile of each way to divide a pile, in the order of `cards.splits`.
inline fn splits_of(pile: Pile) -> [u8] {
  claim result == all_splits[pile] and are_splits_of(result, pile)

  all_splits[pile]
}

// Returns each pile that isn't empty or the whole hand, in the order of `cards.subsets`, by size.
inline fn piles_in_order(hand_size: Int) -> [u8] {
  claim result == all_piles[hand_size] and are_piles_in(result, (1 << hand_size) - 1)

  all_piles[hand_size]
}

// The build tests these two.
type AllPiles = List<List<u8>>
  where it.size == max_subset_size + 1
    and every size in 0..max_subset_size + 1 { are_piles_in(it[size], (1 << size) - 1) }

type AllSplits = List<List<u8>>
  where it.size == pile_count and every pile in 0..pile_count { are_splits_of(it[pile], pile) }

const all_piles: AllPiles = List.filled_by(max_subset_size + 1, size => parts_of((1 << size) - 1))

const all_splits: AllSplits = List.filled_by(pile_count, pile => {
  // Of two equal piles, the one with the first card comes first.
  parts_of(pile).filter(few => {
    (few.count_ones(), few.trailing_zeros())
      < ((pile ^ few).count_ones(), (pile ^ few).trailing_zeros())
  })
})

fn parts_of(pile: Int) -> List<u8> {
  List
    .filled_by(pile, part => u8(part))
    .filter(part => part != 0 and Int(part) & ~pile == 0)
    .sorted_by(part => (part.count_ones(), ~part.reverse_bits()))
}
