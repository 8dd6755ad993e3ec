// What it means for cards to make a total. Every table is proved against these words, and the two
// lemmas at the end tie them to the answers that a child could write. Nothing here runs.
part proofs/solvable

import ./answer { can_take, left_over, solves, uses_nothing_twice }
import ./cards { Cards, is_part_of, is_split }
import ./rules { Rules, Step, Value, is_legal }

// One card makes its own number. More make a total if a legal step gives it, from what two piles of
// them make. Every card is used.
pub spec fn all_make(cards: [Value], total: Int, rules: Rules) -> Bool {
  decreases cards.size
  claim if result { cards.size > 0 and 0 <= total < 1 << 32 }

  if cards.size == 1 { return cards[0] == total }

  any first: Cards {
    any second: Cards {
      any step: Step {
        is_split(cards, first, second)
          and is_legal(step, rules)
          and step.outcome == total
          and all_make(first, step.left, rules)
          and all_make(second, step.right, rules)
      }
    }
  }
}

// Some of the hand's cards make the total, and there are no more of them than `most`.
pub spec fn makes_within(hand: [Value], most: Int, total: Int, rules: Rules) -> Bool {
  any pile: Cards {
    pile.size <= most and is_part_of(pile, hand) and all_make(pile, total, rules)
  }
}

pub spec fn can_make(hand: [Value], total: Int, rules: Rules) -> Bool {
  makes_within(hand, hand.size, total, rules)
}

// The total takes this many of the hand's cards, and can't be made with fewer.
pub spec fn takes(hand: [Value], card_count: Int, total: Int, rules: Rules) -> Bool {
  makes_within(hand, card_count, total, rules)
    and not makes_within(hand, card_count - 1, total, rules)
}

// These words leave out no answer, even one with steps that lead nowhere.
pub proof fn every_answer_counts(steps: [Step], hand: Cards, target: Value, rules: Rules) {
  require solves(steps, hand, target, rules)
  claim makes_within(hand, steps.size + 1, target, rules) and can_make(hand, target, rules)

  if steps.size == 0 {
    card_makes_itself(hand, target, rules)
  } else {
    last_heap_is_made(steps, hand, rules)
  }

  within_the_hand(hand, steps.size + 1, target, rules)
}

// Nor do they count a total that has no answer.
pub proof fn every_total_has_an_answer(hand: Cards, most: Int, target: Value, rules: Rules) {
  require makes_within(hand, most, target, rules)
  claim any steps: List<Step> { solves(steps, hand, target, rules) and steps.size < most }

  prove every pile: Cards {
    if pile.size <= most and is_part_of(pile, hand) and all_make(pile, target, rules) {
      any steps: List<Step> { solves(steps, hand, target, rules) and steps.size < most }
    }
  } by {
    has_steps(pile, target, rules)
    prove every steps: List<Step> {
      if uses_up(steps, pile, target, rules) { solves(steps, hand, target, rules) }
    } by {
      spare_cards_do_no_harm(steps, pile, hand, target, rules)
    }
  }
}
