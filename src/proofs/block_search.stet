// Why the search's answer has the fewest cards, and why it knows which operations they all use.
part of block_search

spec fn are_repeats(repeats: Pile, hand: [Value]) -> Bool {
  every at in 0..8 {
    if is_picked(repeats, at) { at + 1 < hand.size and hand[at] == hand[at + 1] }
  }
}

spec fn is_laid_out(hand: [Value], deck: Deck, slots: [u32; pile_count], repeats: Pile) -> Bool {
  hand.size == deck.hand_size
    and deck.has(hand)
    and are_repeats(repeats, hand)
    and every pile in 0..1 << hand.size { slots[pile] == deck.slot_of(picked(hand, pile)) }
}

pub spec fn BlockSearch.is_same_as(self, other: BlockSearch) -> Bool {
  @deck == other.deck
    and @tables == other.tables
    and @rules == other.rules
    and @hand == other.hand
    and @slots == other.slots
    and @repeats == other.repeats
    and @hand_count == other.hand_count
}

spec fn BlockSearch.has_pile(self, pile: Pile) -> Bool {
  0 < @hand.size <= max_subset_size and 0 < pile < 1 << @hand.size
}

// The bits are those of the operations that the total can't do without, if it has so few cards.
pub spec fn are_needed_within(
  operations: u8,
  hand: [Value],
  most: Int,
  total: Int,
  rules: Rules,
) -> Bool {
  every operation: Operation {
    has_operation(operations, operation)
      == not makes_within(hand, most, total, rules.without(operation))
  }
}

spec fn are_needed(operations: u8, cards: [Value], total: Int, rules: Rules) -> Bool {
  not is_fresh(cards, total, rules)
    or are_needed_within(operations, cards, cards.size, total, rules)
}

spec fn avoids(hand: [Value], pile: Pile, total: Int, rules: Rules, operation: Operation) -> Bool {
  can_make(picked(hand, pile), total, rules.without(operation))
}

fn is_part(few: Pile, pile: Pile) -> Bool { few != 0 and few != pile and few & pile == few }

fn is_smaller_part(few: Pile, pile: Pile) -> Bool {
  is_part(few, pile) and 2 * few.count_ones() <= pile.count_ones()
}

// Of two equal parts, this is the one that has the pile's first card.
fn is_first_part(few: Pile, pile: Pile) -> Bool {
  is_smaller_part(few, pile)
    and (2 * few.count_ones() < pile.count_ones() or (few >> pile.trailing_zeros()) & 1 == 1)
}

fn are_splits_of(parts: [u8], pile: Pile) -> Bool {
  parts.all(few => is_smaller_part(few, pile))
    and every few in 0..pile_count { not is_first_part(few, pile) or parts.has(u8(few)) }
}

fn are_piles_in(piles: [u8], whole: Pile) -> Bool {
  piles.all(pile => 0 < pile < whole)
    and (every pile in 1..whole { piles.has(u8(pile)) })
    and every j in 0..piles.size {
      every i in 0..j { piles[i].count_ones() <= piles[j].count_ones() }
    }
}

proof fn has_every_pile(piles: [u8], whole: Pile, pile: Pile) {
  require are_piles_in(piles, whole), 0 < pile < whole
  claim any listed in piles { listed == pile }

  prove piles.has(u8(pile))
}

proof fn parts_of_pile(few: Pile, pile: Pile) {
  require is_part(few, pile)
  claim 0 < few < pile and 0 < pile ^ few < pile and is_part(pile ^ few, pile) by bits
  claim few.count_ones() + (pile ^ few).count_ones() == pile.count_ones() by bits
  claim few.count_ones() > 0 and (pile ^ few).count_ones() > 0 by bits
}

spec fn Route.is_for(self, hand: [Value], pile: Pile, total: Int, rules: Rules) -> Bool {
  opaque
  @cost < u32.max_value()
    and (pile.is_power_of_two() or is_part(@left_pile, pile))
    and are_needed(@always_used, picked(hand, pile), total, rules)
}

spec fn Route.is_so_far(self, key: Int, pile: Pile) -> Bool {
  @key != key or @cost < u32.max_value() and is_part(@left_pile, pile)
}

spec fn Route.is_kept_for(self, hand_count: Int, hand: [Value], rules: Rules) -> Bool {
  question = @key - keys_per_hand * hand_count
  question < 0
    or question < keys_per_hand
      and @is_for(hand, question % pile_count, question / pile_count, rules)
}

spec fn has_other(operations: u8, operation: Operation) -> Bool {
  operations & ~(u8(1) << Int(operation)) != 0
}

proof fn bits_of_step(used: u8, operations: u8, first: u8, second: u8) {
  require operations != 0

  spec only = if operations.is_power_of_two() { operations } else { 0 }
  claim every operation: Operation {
    has_operation(used & (only | first | second), operation)
      == (has_operation(used, operation)
        and not (has_other(operations, operation)
          and not has_operation(first, operation)
          and not has_operation(second, operation)))
  }
}

proof fn BlockSearch.one_card_needs_nothing(self, pile: Pile, total: Int) {
  require @has_pile(pile)
  claim pile.is_power_of_two() == (pile.count_ones() == 1)
  claim if pile.is_power_of_two() { are_needed(0, picked(@hand, pile), total, @rules) }

  @pile_is_dealt(pile)
  if pile.is_power_of_two() {
    prove every operation: Operation {
      if can_make(picked(@hand, pile), total, @rules) {
        avoids(@hand, pile, total, @rules, operation)
      }
    } by {
      shortcuts.cards_need_no_step(picked(@hand, pile), total, @rules, @rules.without(operation))
    }
  }
}

proof fn BlockSearch.pile_is_dealt(self, pile: Pile) {
  require @has_pile(pile)

  spec cards = picked(@hand, pile)
  claim @deck.has(cards) and is_part_of(cards, @hand) and @slots[pile] == @deck.slot_of(cards)
  claim cards.size == pile.count_ones() and cards.size > 0
  claim (cards.size < @hand.size) == (pile < (1 << @hand.size) - 1)

  picks.picked_in_order(@hand, pile)
  picks.size_of_picked(@hand, pile)
}

proof fn BlockSearch.pile_is_served(self, tables: BlockTables, rules: Rules, pile: Pile) {
  require @has_pile(pile), pile < (1 << @hand.size) - 1, tables.are_for(@deck, rules)

  spec cards = picked(@hand, pile)
  claim every n: Int {
    slot_has(tables.words, @slots[pile], n) == can_make(cards, n, rules)
  }

  claim if 2 * pile.count_ones() <= @hand.size {
    every n: Int {
      has_item(tables.operands.all.list(@slots[pile]), n) == (n > 0 and is_fresh(cards, n, rules))
    }
  }

  @pile_is_dealt(pile)
  prove is_table(tables.words, @deck.slot_of(cards), cards, rules)
  if 2 * cards.size <= @hand.size {
    prove tables.operands.at(@deck.slot_of(cards)).are_of(cards, rules)
  }
}

spec fn BlockSearch.is_spare(self, tables: BlockTables, at: Int, total: Int) -> Bool {
  0 <= at < @deck.hand_size
    and slot_has(tables.words, @slots.get(((1 << @deck.hand_size) - 1) ^ (1 << at)) else 0, total)
}

proof fn BlockSearch.fewer_make(self, tables: BlockTables, rules: Rules, total: Int) {
  require @hand.size > 0, tables.are_for(@deck, rules)
  claim (any at in 0..@hand.size { @is_spare(tables, at, total) })
    == makes_within(@hand, @hand.size - 1, total, rules)

  shortcuts.spares_a_card(@hand, total, rules)
  prove every at in 0..@hand.size {
    @is_spare(tables, at, total) == can_make(@hand.without(at), total, rules)
  } by {
    others = ((1 << @hand.size) - 1) ^ (1 << at)
    picks.all_but_one(@hand, at)
    @pile_is_served(tables, rules, others)
  }
}

// A total of `few` and one of the rest of the pile give the total in one step.
spec fn joins_by(
  hand: [Value],
  few: Pile,
  pile: Pile,
  known: Int,
  partner: Int,
  total: Int,
  rules: Rules,
) -> Bool {
  opaque
  is_part(few, pile)
    and can_make(picked(hand, few), known, rules)
    and can_make(picked(hand, pile ^ few), partner, rules)
    and is_step_of(total, known, partner, rules)
}

spec fn joins(hand: [Value], few: Pile, pile: Pile, total: Int, rules: Rules) -> Bool {
  any known: Number {
    any partner: Number { joins_by(hand, few, pile, known, partner, total, rules) }
  }
}

proof fn BlockSearch.parts_split(self, few: Pile, pile: Pile) {
  require @has_pile(pile), is_part(few, pile)
  claim @has_pile(few)
    and @has_pile(pile ^ few)
    and few < (1 << @hand.size) - 1
    and pile ^ few < (1 << @hand.size) - 1
  claim is_rising(picked(@hand, few))
    and is_rising(picked(@hand, pile ^ few))
    and is_rising(picked(@hand, pile))
  claim is_split(picked(@hand, pile), picked(@hand, few), picked(@hand, pile ^ few))
  claim pile.count_ones() <= @hand.size

  @pile_is_dealt(pile)
  @pile_is_dealt(few)
  @pile_is_dealt(pile ^ few)
  picks.picks_divide(@hand, few, pile)
}

// If the total takes all of the pile's cards, its two numbers take all of their parts'.
proof fn BlockSearch.join_makes(
  self,
  few: Pile,
  pile: Pile,
  known: Number,
  partner: Number,
  total: Int,
  rules: Rules,
) {
  require @has_pile(pile), joins_by(@hand, few, pile, known, partner, total, rules)
  claim is_part(few, pile) and can_make(picked(@hand, pile), total, rules)
  claim if is_fresh(picked(@hand, pile), total, rules) {
    known > 0
      and partner > 0
      and is_fresh(picked(@hand, few), known, rules)
      and is_fresh(picked(@hand, pile ^ few), partner, rules)
  }

  @parts_split(few, pile)
  way = Way { few: picked(@hand, few), operand: known, many: picked(@hand, pile ^ few), partner }
  shortcuts.way_makes(picked(@hand, pile), way, total, rules)
}

// The tables' last steps are the legal ones, apart from some for a total that fewer cards make.
proof fn BlockSearch.last_step_joins(
  self,
  tables: BlockTables,
  rules: Rules,
  few: Pile,
  pile: Pile,
  known: Number,
  partner: Number,
  total: Number,
) {
  require @has_pile(pile),
    is_smaller_part(few, pile),
    tables.are_for(@deck, rules),
    total <= rules.limit

  spec is_found = is_last_step(tables, @slots[few], @slots[pile ^ few], known, partner, total)
  claim if is_found { joins_by(@hand, few, pile, known, partner, total, rules) }
  claim if is_fresh(picked(@hand, pile), total, rules)
      and joins_by(@hand, few, pile, known, partner, total, rules) {
    is_found
  }

  @parts_split(few, pile)
  @pile_is_dealt(few)
  @pile_is_dealt(pile ^ few)
  @pile_is_served(tables, rules, few)
  @pile_is_served(tables, rules, pile ^ few)
  block_tables.is_in_range(picked(@hand, few), @deck, known, rules)
  block_tables.is_in_range(picked(@hand, pile ^ few), @deck, partner, rules)
  larger_goes_left(tables.permitted, known, partner, total, rules)
  if joins_by(@hand, few, pile, known, partner, total, rules) {
    @join_makes(few, pile, known, partner, total, rules)
  }
}

proof fn larger_goes_left(permitted: Permitted, a: Int, b: Int, total: Int, rules: Rules) {
  require permitted.is_of(rules), a >= 0, b >= 0, total >= 0

  spec (left, right) = (max(a, b), min(a, b))
  claim if right > 0 and left <= rules.limit and total <= rules.limit {
    is_step_of(total, a, b, rules)
      == any operation: Operation { is_permitted_step(permitted, left, operation, right, total) }
  }
}

proof fn BlockSearch.split_is_served(
  self,
  tables: BlockTables,
  rules: Rules,
  few: Pile,
  pile: Pile,
  total: Number,
) {
  require @has_pile(pile),
    is_smaller_part(few, pile),
    tables.are_for(@deck, rules),
    total <= rules.limit
  claim 0 < pile ^ few < pile
  claim every known: Number {
    every partner: Number {
      if is_last_step(tables, @slots[few], @slots[pile ^ few], known, partner, total) {
        can_make(picked(@hand, pile), total, rules)
      } else {
        not (is_fresh(picked(@hand, pile), total, rules)
          and joins_by(@hand, few, pile, known, partner, total, rules))
      }
    }
  } by {
    @last_step_joins(tables, rules, few, pile, known, partner, total)
    if joins_by(@hand, few, pile, known, partner, total, rules) {
      @join_makes(few, pile, known, partner, total, rules)
    }
  }
}

spec fn BlockSearch.splits_to(self, tables: BlockTables, few: Pile, total: Int) -> Bool {
  whole = (1 << @deck.hand_size) - 1
  @is_distinct(few, whole) and any known: Number {
    any partner: Number {
      is_last_step(tables, @slots[few], @slots[whole ^ few], known, partner, total)
    }
  }
}

proof fn BlockSearch.last_steps_make(self, tables: BlockTables, rules: Rules, total: Number) {
  require @hand.size > 0, tables.are_for(@deck, rules), total <= rules.limit

  spec whole = (1 << @hand.size) - 1
  claim can_make(@hand, total, rules)
    == (makes_within(@hand, @hand.size - 1, total, rules)
      or any few in all_splits[whole] { @splits_to(tables, few, total) })

  picks.whole_row(@hand)
  @some_split_joins(whole, total, rules)
  prove are_splits_of(all_splits[whole], whole)
  prove every few in all_splits[whole] {
    if @splits_to(tables, few, total) {
      can_make(@hand, total, rules)
    } else {
      not (is_fresh(@hand, total, rules)
        and @is_distinct(few, whole)
        and joins(@hand, few, whole, total, rules))
    }
  } by {
    @split_is_served(tables, rules, few, whole, total)
  }
}

// Any step that avoids an operation is among the last steps of the search's own tables.
proof fn BlockSearch.steps_are_listed(self, few: Pile, pile: Pile, total: Number) {
  require @has_pile(pile), is_smaller_part(few, pile)
  claim 0 < pile ^ few < pile
  claim every operation: Operation {
    every known: Number {
      every partner: Number {
        if is_fresh(picked(@hand, pile), total, @rules)
            and joins_by(@hand, few, pile, known, partner, total, @rules.without(operation)) {
          has_item(@tables.operands.all.list(@slots[few]), known)
            and slot_has(@tables.words, @slots[pile ^ few], partner)
            and is_any_step(total, known, partner)
        }
      }
    }
  } by {
    @stricter_join(few, pile, known, partner, total, operation)
    @last_step_joins(@tables, @rules, few, pile, known, partner, total)
  }
}

proof fn BlockSearch.stricter_join(
  self,
  few: Pile,
  pile: Pile,
  known: Int,
  partner: Int,
  total: Int,
  operation: Operation,
) {
  spec others = @rules.without(operation)

  require joins_by(@hand, few, pile, known, partner, total, others)

  claim joins_by(@hand, few, pile, known, partner, total, @rules) and total <= @rules.limit

  (first, second) = (picked(@hand, few), picked(@hand, pile ^ few))
  shortcuts.stricter_rules_make_less(first, first.size, known, others, @rules)
}

// A step avoids an operation if another one gives its outcome, and both of its numbers avoid it.
proof fn BlockSearch.step_avoids(
  self,
  few: Pile,
  pile: Pile,
  known: Number,
  partner: Number,
  total: Number,
  operations: u8,
) {
  require @has_pile(pile),
    is_smaller_part(few, pile),
    is_fresh(picked(@hand, pile), total, @rules),
    known > 0,
    partner > 0
  require has_item(@tables.operands.all.list(@slots[few]), known),
    slot_has(@tables.words, @slots[pile ^ few], partner)
  require operations
    == operations_for(@tables.permitted, max(known, partner), min(known, partner), total)
  claim if operations != 0 {
    is_fresh(picked(@hand, few), known, @rules)
      and is_fresh(picked(@hand, pile ^ few), partner, @rules)
  }

  claim every operation: Operation {
    joins_by(@hand, few, pile, known, partner, total, @rules.without(operation))
      == (has_other(operations, operation)
        and avoids(@hand, few, known, @rules, operation)
        and avoids(@hand, pile ^ few, partner, @rules, operation))
  } by {
    other_operation_gives(@tables.permitted, known, partner, total, @rules, operation)
  }

  @parts_split(few, pile)
  @pile_is_dealt(pile)
  @pile_is_dealt(few)
  @pile_is_served(@tables, @rules, few)
  @pile_is_served(@tables, @rules, pile ^ few)
  block_tables.is_in_range(picked(@hand, pile), @deck, total, @rules)
  block_tables.is_in_range(picked(@hand, few), @deck, known, @rules)
  block_tables.is_in_range(picked(@hand, pile ^ few), @deck, partner, @rules)
  if operations != 0 { @join_makes(few, pile, known, partner, total, @rules) }
}

proof fn other_operation_gives(
  permitted: Permitted,
  a: Number,
  b: Number,
  total: Number,
  rules: Rules,
  banned: Operation,
) {
  require permitted.is_of(rules), 0 < a <= rules.limit, 0 < b <= rules.limit, total <= rules.limit

  spec operations = operations_for(permitted, max(a, b), min(a, b), total)
  claim has_other(operations, banned) == is_step_of(total, a, b, rules.without(banned))

  other_bits(operations, banned)
}

proof fn other_bits(operations: u8, banned: Operation) {
  require operations < 16
  claim has_other(operations, banned)
    == any operation: Operation { operation != banned and has_operation(operations, operation) }
}

proof fn BlockSearch.part_has_mask(self, cards: Cards, pile: Pile) {
  require @has_pile(pile), is_part_of(cards, picked(@hand, pile))

  spec mask = picks.mask_for(@hand, cards, pile)
  claim mask & pile == mask
    and picked(@hand, mask) == cards
    and mask.count_ones() == cards.size
    and @is_distinct(mask, pile)

  picks.every_part_has_a_mask(@hand, cards, pile)
  picks.size_of_picked(@hand, mask)
  picks.is_first_copies(mask, pile, @repeats)
}

// A total that takes all of a pile's cards has a last step in one of the splits that are tried.
proof fn BlockSearch.some_split_joins(self, pile: Pile, total: Int, rules: Rules) {
  require @has_pile(pile), rules.limit <= largest_number, rules.times_tables is none

  spec cards = picked(@hand, pile)
  claim if cards.size > 1 and is_fresh(cards, total, rules) { @has_join(pile, total, rules) }

  @pile_is_dealt(pile)
  if cards.size > 1 and is_fresh(cards, total, rules) {
    shortcuts.fresh_has_a_way(cards, total, rules)
    first = @hand[picks.first_pick(@hand, pile)]
    prove every way: Way {
      if way.is_in(cards, rules) and is_step_of(total, way.operand, way.partner, rules) {
        @has_join(pile, total, rules)
      }
    } by {
      is_first = way.few.size < way.many.size
        or way.few.size == way.many.size and way.few.count_of(first) > 0
      @way_joins(if is_first { way } else { way.flipped() }, pile, total, rules)
    }
  }
}

spec fn BlockSearch.has_join(self, pile: Pile, total: Int, rules: Rules) -> Bool {
  any few in all_splits[pile] {
    @is_distinct(few, pile) and joins(@hand, few, pile, total, rules)
  }
}

proof fn BlockSearch.way_joins(self, way: Way, pile: Pile, total: Int, rules: Rules) {
  require @has_pile(pile), rules.limit <= largest_number
  require way.is_in(picked(@hand, pile), rules), is_step_of(total, way.operand, way.partner, rules)
  require way.few.size < way.many.size
    or way.few.size == way.many.size and way.few.count_of(@hand[picks.first_pick(@hand, pile)]) > 0
  claim @has_join(pile, total, rules)

  few = picks.mask_for(@hand, way.few, pile)
  @pile_is_dealt(pile)
  @part_has_mask(way.few, pile)
  picks.mask_takes_first_pick(@hand, way.few, pile)
  prove is_first_part(few, pile)
  prove are_splits_of(all_splits[pile], pile)
  prove all_splits[pile].has(u8(few))
  @parts_split(few, pile)
  cards.same_counts_are_equal(picked(@hand, pile ^ few), way.many)
  prove joins_by(@hand, few, pile, way.operand, way.partner, total, rules)
}

proof fn BlockSearch.splits_show_needs(self, used: u8, pile: Pile, total: Int) {
  spec cards = picked(@hand, pile)

  require @has_pile(pile), not pile.is_power_of_two()
  require if is_fresh(cards, total, @rules) {
    every operation: Operation {
      has_operation(used, operation) == not @has_join(pile, total, @rules.without(operation))
    }
  }

  claim are_needed(used, cards, total, @rules)

  @pile_is_dealt(pile)
  @one_card_needs_nothing(pile, total)
  if is_fresh(cards, total, @rules) {
    prove every operation: Operation {
      @has_join(pile, total, @rules.without(operation))
        == can_make(cards, total, @rules.without(operation))
    } by {
      others = @rules.without(operation)
      shortcuts.stricter_rules_make_less(cards, cards.size - 1, total, others, @rules)
      @some_split_joins(pile, total, others)
      prove every few: Pile {
        every known: Number {
          every partner: Number {
            if joins_by(@hand, few, pile, known, partner, total, others) {
              can_make(cards, total, others)
            }
          }
        }
      } by {
        @join_makes(few, pile, known, partner, total, others)
      }
    }
  }
}

// Returns the fewest cards that make the total, or one more than there are.
spec fn fewest_cards(hand: [Value], total: Int, rules: Rules) -> Int {
  opaque

  claim result > 0 and not makes_within(hand, result - 1, total, rules)
  claim if can_make(hand, total, rules) {
    result <= hand.size and makes_within(hand, result, total, rules)
  }

  for count in 1..hand.size + 1 {
    invariant not makes_within(hand, count - 1, total, rules)

    if makes_within(hand, count, total, rules) { return count }
  }

  hand.size + 1
}

spec fn BlockSearch.is_shortest(self, pile: Pile, total: Int, fewest: Int) -> Bool {
  opaque

  claim if result { pile.count_ones() == fewest }

  pile.count_ones() == fewest
    and @is_distinct(pile, (1 << @deck.hand_size) - 1)
    and is_fresh(picked(@hand, pile), total, @rules)
}

spec fn BlockSearch.has_avoider(
  self,
  piles: [u8],
  total: Int,
  fewest: Int,
  operation: Operation,
) -> Bool {
  any pile in piles {
    @is_shortest(pile, total, fewest) and avoids(@hand, pile, total, @rules, operation)
  }
}

proof fn BlockSearch.no_pile_is_shorter(self, pile: Pile, total: Int) {
  require @has_pile(pile), can_make(picked(@hand, pile), total, @rules)

  spec fewest = fewest_cards(@hand, total, @rules)
  claim pile.count_ones() >= fewest
  claim if pile.count_ones() == fewest { is_fresh(picked(@hand, pile), total, @rules) }

  @pile_is_dealt(pile)
}

// If some cards can be spared, the shortest answers are those of the listed piles of one size.
proof fn BlockSearch.shortest_piles_are_listed(self, total: Int) {
  require @hand.size > 0, makes_within(@hand, @hand.size - 1, total, @rules)

  spec fewest = fewest_cards(@hand, total, @rules)
  spec piles = all_piles[@hand.size]
  claim fewest < @hand.size and takes(@hand, fewest, total, @rules)
  claim any pile in piles { @is_shortest(pile, total, fewest) }
  claim every operation: Operation {
    makes_within(@hand, fewest, total, @rules.without(operation))
      == @has_avoider(piles, total, fewest, operation)
  } by {
    @shortest_piles_make(total, @rules.without(operation))
  }

  @shortest_piles_make(total, @rules)
}

proof fn BlockSearch.shortest_piles_make(self, total: Int, rules: Rules) {
  spec fewest = fewest_cards(@hand, total, @rules)

  require fewest < @hand.size, shortcuts.is_stricter(rules, @rules)

  spec piles = all_piles[@hand.size]
  claim makes_within(@hand, fewest, total, rules) == any pile in piles {
    @is_shortest(pile, total, fewest) and can_make(picked(@hand, pile), total, rules)
  }

  whole = (1 << @hand.size) - 1
  picks.whole_row(@hand)
  shortcuts.some_part_makes(@hand, fewest, total, rules)
  prove are_piles_in(piles, whole)
  prove every pile in piles {
    if pile.count_ones() == fewest and can_make(picked(@hand, pile), total, rules) {
      makes_within(@hand, fewest, total, rules)
    }
  } by {
    @pile_is_dealt(pile)
  }

  prove every cards: Cards {
    if cards.size == fewest and is_part_of(cards, @hand) and can_make(cards, total, rules) {
      any pile in piles {
        @is_shortest(pile, total, fewest) and can_make(picked(@hand, pile), total, rules)
      }
    }
  } by {
    mask = picks.mask_for(@hand, cards, whole)
    @part_has_mask(cards, whole)
    shortcuts.stricter_rules_make_less(cards, fewest, total, rules, @rules)
    @no_pile_is_shorter(mask, total)
    has_every_pile(piles, whole, mask)
  }
}
