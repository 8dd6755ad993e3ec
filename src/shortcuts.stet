// Why the fixed-size tables may skip most steps. Each total that takes all of a pile's cards has a
// last step of one of a few kinds, and those are all that they try. Nothing here runs.
import ./cards { Cards, is_part_of, is_split, merged }
import ./rules { Operation, Rules, Step, Value, is_legal, is_outcome }
import ./solvable { all_make, can_make, makes_within, piles_join, within_the_hand }

// The total takes every one of the pile's cards.
pub spec fn is_fresh(pile: [Value], total: Int, rules: Rules) -> Bool {
  can_make(pile, total, rules) and not makes_within(pile, pile.size - 1, total, rules)
}

pub spec fn is_within(pile: [Value], limit: Int) -> Bool {
  every card in pile { card <= limit }
}

// This is `is_legal`, for any numbers, and only for rules with no times tables.
pub spec fn gives(left: Int, operation: Operation, right: Int, outcome: Int, rules: Rules) -> Bool {
  rules.times_tables is none
    and rules.operations.has(operation)
    and 0 <= left <= rules.limit
    and 0 <= right <= rules.limit
    and 0 <= outcome <= rules.limit
    and is_outcome(outcome, left, operation, right)
}

// The total is the sum of two numbers, or their difference either way around.
pub spec fn is_sum_of(total: Int, a: Int, b: Int, rules: Rules) -> Bool {
  gives(a, :add, b, total, rules)
    or gives(a, :subtract, b, total, rules)
    or gives(b, :subtract, a, total, rules)
}

pub spec fn is_step_of(total: Int, a: Int, b: Int, rules: Rules) -> Bool {
  is_sum_of(total, a, b, rules)
    or gives(a, :multiply, b, total, rules)
    or gives(a, :divide, b, total, rules)
    or gives(b, :divide, a, total, rules)
}

// The two numbers of a last step, and the piles that make them.
pub spec data Way { few: Cards, operand: Value, many: Cards, partner: Value }

pub spec fn Way.is_in(self, pile: [Value], rules: Rules) -> Bool {
  is_split(pile, @few, @many)
    and can_make(@few, @operand, rules)
    and can_make(@many, @partner, rules)
}

pub spec fn Way.flipped(self) -> Way {
  Way { few: @many, operand: @partner, many: @few, partner: @operand }
}

pub spec fn is_sum(pile: [Value], total: Int, rules: Rules) -> Bool {
  any way: Way {
    way.is_in(pile, rules) and is_sum_of(total, way.operand, way.partner, rules)
  }
}

pub spec fn is_product(pile: [Value], total: Int, rules: Rules) -> Bool {
  any way: Way {
    way.is_in(pile, rules) and gives(way.operand, :multiply, way.partner, total, rules)
  }
}

// It's worth adding or taking away. A sum or a difference isn't, if it can be taken apart.
pub spec fn is_term(pile: [Value], total: Int, rules: Rules) -> Bool {
  total > 0
    and is_fresh(pile, total, rules)
    and not (rules.operations.has(:add) and is_sum(pile, total, rules))
}

// It's worth multiplying or dividing by.
pub spec fn is_factor(pile: [Value], total: Int, rules: Rules) -> Bool {
  total > 1 and is_fresh(pile, total, rules) and not is_product(pile, total, rules)
}

// The operand multiplies or divides its partner.
pub spec fn Way.scales_to(self, total: Int, rules: Rules) -> Bool {
  gives(@operand, :multiply, @partner, total, rules)
    or gives(@partner, :divide, @operand, total, rules)
}

pub proof fn more_cards_make_more(pile: Cards, hand: Cards, total: Int, rules: Rules) {
  require is_part_of(pile, hand)
  claim if can_make(pile, total, rules) {
    makes_within(hand, pile.size, total, rules) and can_make(hand, total, rules)
  }

  within_the_hand(hand, pile.size, total, rules)
}

pub proof fn parts_are_within(pile: [Value], hand: [Value], limit: Int) {
  require is_part_of(pile, hand), is_within(hand, limit)
  claim is_within(pile, limit)
}

pub proof fn one_card(pile: Cards, total: Int, rules: Rules) {
  require pile.size == 1
  claim can_make(pile, total, rules) == (total == pile[0])
  claim not makes_within(pile, 0, total, rules) and not is_sum(pile, total, rules)
}

// Fewer cards make a total just if the pile can spare one.
pub proof fn spares_a_card(pile: Cards, total: Int, rules: Rules) {
  claim makes_within(pile, pile.size - 1, total, rules)
    == any at in 0..pile.size { can_make(pile.without(at), total, rules) }

  prove every at in 0..pile.size { is_part_of(pile.without(at), pile) }
  prove every used: Cards {
    if used.size < pile.size and is_part_of(used, pile) {
      any at in 0..pile.size { is_part_of(used, pile.without(at)) }
    }
  } by {
    cards.smaller_part_leaves_a_card(used, pile)
  }
}

pub proof fn steps_add_cards(
  pile: Cards,
  way: Way,
  few_count: Int,
  many_count: Int,
  total: Int,
  rules: Rules,
) {
  require is_split(pile, way.few, way.many), is_step_of(total, way.operand, way.partner, rules)
  claim if makes_within(way.few, few_count, way.operand, rules)
      and makes_within(way.many, many_count, way.partner, rules) {
    makes_within(pile, few_count + many_count, total, rules)
  }

  prove every first: Cards {
    every second: Cards {
      if first.size <= few_count
          and is_part_of(first, way.few)
          and all_make(first, way.operand, rules)
          and second.size <= many_count
          and is_part_of(second, way.many)
          and all_make(second, way.partner, rules) {
        makes_within(pile, few_count + many_count, total, rules)
      }
    }
  } by {
    cards.part_is_no_larger(first, way.few)
    cards.part_is_no_larger(second, way.many)
    both: Cards = merged(first, second)
    step_joins(both, Way { ..way, few: first, many: second }, total, rules)
  }
}

proof fn step_joins(pile: Cards, way: Way, total: Value, rules: Rules) {
  require is_split(pile, way.few, way.many), is_step_of(total, way.operand, way.partner, rules)
  require all_make(way.few, way.operand, rules), all_make(way.many, way.partner, rules)
  claim all_make(pile, total, rules)
}

// If the step's total takes every card, so do its two numbers, and it's neither of them.
pub proof fn way_makes(pile: Cards, way: Way, total: Int, rules: Rules) {
  require way.is_in(pile, rules), is_step_of(total, way.operand, way.partner, rules)
  claim can_make(pile, total, rules)
  claim if is_fresh(pile, total, rules) {
    is_fresh(way.few, way.operand, rules)
      and is_fresh(way.many, way.partner, rules)
      and total != way.operand
      and total != way.partner
      and way.operand > 0
      and way.partner > 0
  }

  steps_add_cards(pile, way, way.few.size, way.many.size, total, rules)
  steps_add_cards(pile, way, way.few.size - 1, way.many.size, total, rules)
  steps_add_cards(pile, way, way.few.size, way.many.size - 1, total, rules)
  more_cards_make_more(way.few, pile, total, rules)
  more_cards_make_more(way.many, pile, total, rules)
}

pub proof fn fresh_has_a_way(pile: Cards, total: Int, rules: Rules) {
  require pile.size > 1, is_fresh(pile, total, rules), rules.times_tables is none
  claim any way: Way {
    way.is_in(pile, rules) and is_step_of(total, way.operand, way.partner, rules)
  }

  prove all_make(pile, total, rules) by {
    prove every used: Cards {
      if is_part_of(used, pile) and used.size == pile.size { used == pile }
    } by {
      cards.part_is_no_larger(used, pile)
    }
  }

  prove every few: Cards {
    every many: Cards {
      every step: Step {
        if is_split(pile, few, many)
            and is_legal(step, rules)
            and step.outcome == total
            and all_make(few, step.left, rules)
            and all_make(many, step.right, rules) {
          any way: Way {
            way.is_in(pile, rules) and is_step_of(total, way.operand, way.partner, rules)
          }
        }
      }
    }
  } by {
    found = Way { few, operand: step.left, many, partner: step.right }
    prove found.is_in(pile, rules) and is_step_of(total, found.operand, found.partner, rules)
  }
}

// The way is `first`, or has moved some of the cards of its `few` pile over to the other.
pub spec fn Way.refines(self, first: Way) -> Bool {
  self == first or @few.size < first.few.size and is_part_of(first.many, @many)
}

// Takes the operand apart: its own operand stays, and its partner goes into a step with the way's.
spec fn regrouped(way: Way, inner: Way, middle: Value) -> Way {
  require inner.many.size + way.many.size <= 1 << 48

  Way {
    few: inner.few,
    operand: inner.operand,
    many: merged(inner.many, way.many),
    partner: middle,
  }
}

proof fn regroups(pile: Cards, way: Way, inner: Way, middle: Value, rules: Rules) {
  require way.is_in(pile, rules),
    inner.is_in(way.few, rules),
    is_step_of(middle, inner.partner, way.partner, rules)

  spec next = regrouped(way, inner, middle)
  claim next.is_in(pile, rules) and next.few.size < way.few.size and is_part_of(way.many, next.many)

  way_makes(
    next.many,
    Way { few: inner.many, operand: inner.partner, many: way.many, partner: way.partner },
    middle,
    rules,
  )
}

// A sum or a difference can be added or taken away a number at a time, in an order that stays
// within the limit.
pub proof fn some_term_will_do(pile: Cards, way: Way, total: Int, rules: Rules) {
  require is_fresh(pile, total, rules),
    way.is_in(pile, rules),
    is_sum_of(total, way.operand, way.partner, rules)
  decreases way.few.size
  claim has_term(pile, way, total, rules)

  way_makes(pile, way, total, rules)
  if not is_term(way.few, way.operand, rules) {
    prove every found: Way {
      if found.is_in(way.few, rules)
          and is_sum_of(way.operand, found.operand, found.partner, rules) {
        has_term(pile, way, total, rules)
      }
    } by {
      inner = if goes_between(total, found, way.partner, rules) { found } else { found.flipped() }

      // One of the two orders always stays within the limit.
      prove goes_between(total, inner, way.partner, rules)
      middle: Value = middle_of(total, inner, way.partner, rules)
      regroups(pile, way, inner, middle, rules)
      some_term_will_do(pile, regrouped(way, inner, middle), total, rules)
    }
  }
}

pub spec fn has_term(pile: [Value], first: Way, total: Int, rules: Rules) -> Bool {
  any way: Way {
    way.refines(first)
      and way.is_in(pile, rules)
      and is_term(way.few, way.operand, rules)
      and is_sum_of(total, way.operand, way.partner, rules)
  }
}

// The inner partner can go first, and the inner operand last.
spec fn goes_between(total: Int, inner: Way, partner: Int, rules: Rules) -> Bool {
  middle = middle_of(total, inner, partner, rules)
  is_sum_of(middle, inner.partner, partner, rules)
    and is_sum_of(total, inner.operand, middle, rules)
}

spec fn middle_of(total: Int, inner: Way, partner: Int, rules: Rules) -> Int {
  sum = inner.partner + partner
  if is_sum_of(total, inner.operand, sum, rules) {
    sum
  } else {
    max(inner.partner - partner, partner - inner.partner)
  }
}

// A product can multiply or divide a factor at a time.
pub proof fn some_factor_will_do(pile: Cards, way: Way, total: Int, rules: Rules) {
  require is_fresh(pile, total, rules), way.is_in(pile, rules), way.scales_to(total, rules)
  decreases way.few.size
  claim has_factor(pile, way, total, rules)

  way_makes(pile, way, total, rules)
  if not is_factor(way.few, way.operand, rules) {
    prove every inner: Way {
      if inner.is_in(way.few, rules)
          and gives(inner.operand, :multiply, inner.partner, way.operand, rules) {
        has_factor(pile, way, total, rules)
      }
    } by {
      is_multiplied = gives(way.operand, :multiply, way.partner, total, rules)
      middle: Value = if is_multiplied {
        inner.partner * way.partner
      } else {
        total * inner.operand
      }

      regroups(pile, way, inner, middle, rules)
      some_factor_will_do(pile, regrouped(way, inner, middle), total, rules)
    }
  }
}

pub spec fn has_factor(pile: [Value], first: Way, total: Int, rules: Rules) -> Bool {
  any way: Way {
    way.refines(first)
      and way.is_in(pile, rules)
      and is_factor(way.few, way.operand, rules)
      and way.scales_to(total, rules)
  }
}

// Whatever a few cards make, some part of each larger size makes too.
pub proof fn some_part_makes(hand: Cards, size: Int, total: Int, rules: Rules) {
  require 0 < size <= hand.size
  decreases hand.size
  claim makes_within(hand, size, total, rules) == any pile: Cards {
    pile.size == size and is_part_of(pile, hand) and can_make(pile, total, rules)
  }

  if size < hand.size {
    prove every used: Cards {
      if used.size <= size and is_part_of(used, hand) and all_make(used, total, rules) {
        any pile: Cards {
          pile.size == size and is_part_of(pile, hand) and can_make(pile, total, rules)
        }
      }
    } by {
      cards.smaller_part_leaves_a_card(used, hand)
      prove every at in 0..hand.size {
        if is_part_of(used, hand.without(at)) {
          any pile: Cards {
            pile.size == size and is_part_of(pile, hand) and can_make(pile, total, rules)
          }
        }
      } by {
        cards.card_splits_off(hand, at)
        some_part_makes(hand.without(at), size, total, rules)
      }
    }
  }
}

// One card makes the same whatever the rules are.
pub proof fn cards_need_no_step(hand: Cards, total: Int, rules: Rules, others: Rules) {
  claim if makes_within(hand, 1, total, rules) { can_make(hand, total, others) }
}

// The rules have the same limit and tables, and permit nothing that the others don't.
pub spec fn is_stricter(rules: Rules, others: Rules) -> Bool {
  rules.limit == others.limit
    and rules.times_tables == others.times_tables
    and every operation in rules.operations { others.operations.has(operation) }
}

pub proof fn stricter_rules_make_less(
  hand: [Value],
  most: Int,
  total: Int,
  rules: Rules,
  others: Rules,
) {
  require is_stricter(rules, others)
  claim if makes_within(hand, most, total, rules) { makes_within(hand, most, total, others) }

  prove every pile: Cards {
    if all_make(pile, total, rules) { all_make(pile, total, others) }
  } by {
    steps_stay_legal(pile, total, rules, others)
  }
}

proof fn steps_stay_legal(pile: Cards, total: Int, rules: Rules, others: Rules) {
  require is_stricter(rules, others), all_make(pile, total, rules)
  decreases pile.size
  claim all_make(pile, total, others)

  if pile.size > 1 {
    prove every first: Cards {
      every second: Cards {
        every step: Step {
          if is_split(pile, first, second)
              and is_legal(step, rules)
              and all_make(first, step.left, rules)
              and all_make(second, step.right, rules) {
            is_legal(step, others)
              and all_make(first, step.left, others)
              and all_make(second, step.right, others)
          }
        }
      }
    } by {
      steps_stay_legal(first, step.left, rules, others)
      steps_stay_legal(second, step.right, rules, others)
    }
  }
}
