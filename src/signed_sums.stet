// Why the order of the steps doesn't matter if they only add, or add and subtract. Nothing here
// runs.
import ./cards { Cards, is_part_of, is_rising, is_split }
import ./rules { Rules, Step, Value, is_legal }
import ./shortcuts { Way, is_within }
import ./solvable { all_make, makes_within }

// At most `most` of the cards come to the total, each added or perhaps taken away. No limit is
// kept.
pub spec fn sums_to(cards: [Value], most: Int, total: Int, subtracts: Bool) -> Bool {
  decreases cards.size
  claim if result { most >= 0 and (subtracts or total >= 0) }

  if cards.size == 0 { return most >= 0 and total == 0 }

  sums_to(cards[1..], most, total, subtracts)
    or sums_to(cards[1..], most - 1, total - cards[0], subtracts)
    or subtracts and sums_to(cards[1..], most - 1, total + cards[0], subtracts)
}

pub spec fn only_sums(rules: Rules) -> Bool {
  rules.times_tables is none
    and rules.operations.has(:add)
    and not rules.operations.has(:multiply)
    and not rules.operations.has(:divide)
}

// Such a sum can always be had by steps that stay from 0 to the limit.
pub proof fn order_does_not_matter(hand: Cards, most: Int, total: Int, rules: Rules) {
  require only_sums(rules), is_within(hand, rules.limit), 0 < total <= rules.limit
  claim makes_within(hand, most, total, rules)
    == sums_to(hand, most, total, rules.operations.has(:subtract))

  subtracts = rules.operations.has(:subtract)
  if sums_to(hand, most, total, subtracts) { sum_has_steps(hand, most, total, rules) }
  prove every pile: Cards {
    if pile.size <= most and is_part_of(pile, hand) and all_make(pile, total, rules) {
      sums_to(hand, most, total, subtracts)
    }
  } by {
    steps_give_sum(pile, total, rules)
    sums_add(hand, pile, pile.size, total, [], most - pile.size, 0, subtracts)
  }
}

pub proof fn no_cards_give_zero(cards: [Value], total: Int, subtracts: Bool) {
  decreases cards.size
  claim sums_to(cards, 0, total, subtracts) == (total == 0)

  if cards.size > 0 { no_cards_give_zero(cards[1..], total, subtracts) }
}

pub proof fn all_cards_are_enough(cards: [Value], most: Int, total: Int, subtracts: Bool) {
  require most >= cards.size
  decreases cards.size
  claim sums_to(cards, most, total, subtracts) == sums_to(cards, cards.size, total, subtracts)

  if cards.size > 0 {
    all_cards_are_enough(cards[1..], most, total, subtracts)
    all_cards_are_enough(cards[1..], cards.size, total, subtracts)
    all_cards_are_enough(cards[1..], most - 1, total - cards[0], subtracts)
    all_cards_are_enough(cards[1..], most - 1, total + cards[0], subtracts)
  }
}

proof fn signs_can_flip(cards: [Value], most: Int, total: Int) {
  decreases cards.size
  claim sums_to(cards, most, total, true) == sums_to(cards, most, -total, true)

  if cards.size > 0 {
    signs_can_flip(cards[1..], most, total)
    signs_can_flip(cards[1..], most - 1, total - cards[0])
    signs_can_flip(cards[1..], most - 1, total + cards[0])
  }
}

// Returns the position of a card that's added, in a sum above zero.
spec fn added_card(cards: [Value], most: Int, total: Int, subtracts: Bool) -> Int {
  decreases cards.size

  if cards.size == 0 or sums_to(cards[1..], most - 1, total - cards[0], subtracts) { return 0 }

  if sums_to(cards[1..], most, total, subtracts) {
    1 + added_card(cards[1..], most, total, subtracts)
  } else {
    1 + added_card(cards[1..], most - 1, total + cards[0], subtracts)
  }
}

proof fn some_card_is_added(cards: [Value], most: Int, total: Int, subtracts: Bool) {
  require sums_to(cards, most, total, subtracts), total > 0
  decreases cards.size

  spec at = added_card(cards, most, total, subtracts)
  claim 0 <= at < cards.size and sums_to(cards.without(at), most - 1, total - cards[at], subtracts)

  if not sums_to(cards[1..], most - 1, total - cards[0], subtracts) {
    if sums_to(cards[1..], most, total, subtracts) {
      some_card_is_added(cards[1..], most, total, subtracts)
    } else {
      some_card_is_added(cards[1..], most - 1, total + cards[0], subtracts)
    }
  }
}

// The last step brings in a card that's added. What the others come to is then no further from zero
// than the limit, and if it's below zero they make its opposite, which the step takes from the
// card.
proof fn sum_has_steps(hand: Cards, most: Int, total: Int, rules: Rules) {
  require only_sums(rules), is_within(hand, rules.limit), 0 < total <= rules.limit
  require sums_to(hand, most, total, rules.operations.has(:subtract))
  decreases hand.size
  claim makes_within(hand, most, total, rules)

  subtracts = rules.operations.has(:subtract)
  some_card_is_added(hand, most, total, subtracts)
  at = added_card(hand, most, total, subtracts)
  (card, rest) = (hand[at], total - hand[at])
  if rest == 0 {
    solvable.card_makes_itself(hand, card, rules)
  } else {
    way = Way { few: [card], operand: card, many: hand.without(at), partner: max(rest, -rest) }
    signs_can_flip(way.many, most - 1, rest)
    sum_has_steps(way.many, most - 1, way.partner, rules)
    shortcuts.steps_add_cards(hand, way, 1, most - 1, total, rules)
  }
}

proof fn steps_give_sum(pile: Cards, total: Int, rules: Rules) {
  require only_sums(rules), all_make(pile, total, rules)
  decreases pile.size

  spec subtracts = rules.operations.has(:subtract)
  claim sums_to(pile, pile.size, total, subtracts)

  if pile.size > 1 {
    prove every first: Cards {
      every second: Cards {
        every step: Step {
          if is_split(pile, first, second)
              and is_legal(step, rules)
              and step.outcome == total
              and all_make(first, step.left, rules)
              and all_make(second, step.right, rules) {
            sums_to(pile, pile.size, total, subtracts)
          }
        }
      }
    } by {
      steps_give_sum(first, step.left, rules)
      steps_give_sum(second, step.right, rules)
      signs_can_flip(second, second.size, step.right)
      sums_add(
        pile,
        first,
        first.size,
        step.left,
        second,
        second.size,
        total - step.left,
        subtracts,
      )
    }
  }
}

// The sums of two piles of a hand's cards add up.
proof fn sums_add(
  hand: [Value],
  a: [Value],
  a_most: Int,
  a_total: Int,
  b: [Value],
  b_most: Int,
  b_total: Int,
  subtracts: Bool,
) {
  require is_rising(hand), is_rising(a), is_rising(b)
  require every n: Value { a.count_of(n) + b.count_of(n) <= hand.count_of(n) }
  require sums_to(a, a_most, a_total, subtracts), sums_to(b, b_most, b_total, subtracts)
  decreases hand.size
  claim sums_to(hand, a_most + b_most, a_total + b_total, subtracts)

  cards.skip_lowest(a, hand)
  if hand.size > 0 {
    (card, rest) = (hand[0], hand[1..])
    if a.size > 0 and a[0] == card {
      (most, total) = after_first(a, a_most, a_total, subtracts)
      sums_add(rest, a[1..], most, total, b, b_most, b_total, subtracts)
    } else if b.size > 0 and b[0] == card {
      (most, total) = after_first(b, b_most, b_total, subtracts)
      sums_add(rest, a, a_most, a_total, b[1..], most, total, subtracts)
    } else {
      sums_add(rest, a, a_most, a_total, b, b_most, b_total, subtracts)
    }
  }
}

// Returns how many of the other cards a sum may take, and what they come to.
spec fn after_first(cards: [Value], most: Int, total: Int, subtracts: Bool) -> (Int, Int) {
  require cards.size > 0

  if sums_to(cards[1..], most, total, subtracts) { return (most, total) }
  (
    most - 1,
    if sums_to(cards[1..], most - 1, total - cards[0], subtracts) {
      total - cards[0]
    } else {
      total + cards[0]
    },
  )
}
