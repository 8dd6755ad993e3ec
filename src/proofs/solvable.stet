// Why playing steps one after another makes the same totals as splitting the cards into piles.
part of solvable

pub proof fn card_makes_itself(hand: [Value], card: Value, rules: Rules) {
  require hand.has(card)
  claim makes_within(hand, 1, card, rules)
}

pub proof fn within_the_hand(hand: Cards, most: Int, total: Int, rules: Rules) {
  claim if makes_within(hand, most, total, rules) { can_make(hand, total, rules) }

  prove every pile: Cards {
    if is_part_of(pile, hand) { pile.size <= hand.size }
  } by {
    cards.part_is_no_larger(pile, hand)
  }
}

// A number on the table, and the cards that have gone into it.
spec data Heap { total: Value, cards: [Value] }

spec fn is_made(heap: Heap, rules: Rules) -> Bool {
  heap.cards.size <= 1 << 48
    and cards.is_rising(heap.cards)
    and all_make(heap.cards, heap.total, rules)
}

// Returns what's on the table after the steps, with the latest outcome last.
spec fn heaps_after(steps: [Step], hand: [Value]) -> [Heap] {
  step = steps.last() else return hand.map(card => Heap { total: card, cards: [card] })
  played(heaps_after(steps[..steps.size - 1], hand), step)
}

spec fn played(heaps: [Heap], step: Step) -> [Heap] {
  opaque
  left = heaps.find_where(heap => heap.total == step.left) else return heaps
  rest = heaps.without(left)
  right = rest.find_where(heap => heap.total == step.right) else return heaps
  rest.without(right)
    + [Heap { total: step.outcome, cards: cards.merged(heaps[left].cards, rest[right].cards) }]
}

spec fn showing(heaps: [Heap], n: Int) -> Int { heaps.count(heap => heap.total == n) }

spec fn holding(heaps: [Heap], n: Value) -> Int { heaps.sum(heap => heap.cards.count_of(n)) }

// This counts the steps that have gone into the heaps.
spec fn joins(heaps: [Heap]) -> Int { heaps.sum(heap => heap.cards.size - 1) }

proof fn step_keeps_heaps(heaps: [Heap], step: Step, rules: Rules) {
  require is_legal(step, rules), every heap in heaps { is_made(heap, rules) }
  require joins(heaps) + heaps.size <= 1 << 48
  require showing(heaps, step.left) >= 1 + Int(step.left == step.right),
    showing(heaps, step.right) >= 1

  spec after = played(heaps, step)
  claim after.size == heaps.size - 1
    and after.size > 0
    and after[after.size - 1].total == step.outcome
  claim every heap in after { is_made(heap, rules) }
  claim joins(after) == joins(heaps) + 1
  claim every n: Value { holding(after, n) == holding(heaps, n) }
  claim every n: Value {
    showing(after, n)
      == showing(heaps, n) + Int(n == step.outcome) - Int(n == step.left) - Int(n == step.right)
  }

  if heaps.find_where(heap => heap.total == step.left) is some(left) {
    rest = heaps.without(left)
    if rest.find_where(heap => heap.total == step.right) is some(right) {
      prove joins(rest.without(right)) >= 0
      piles_join(heaps[left].cards, rest[right].cards, step, rules)
    }
  }
}

pub proof fn piles_join(first: Cards, second: Cards, step: Step, rules: Rules) {
  require first.size + second.size <= 1 << 48, is_legal(step, rules)
  require all_make(first, step.left, rules), all_make(second, step.right, rules)
  claim all_make(cards.merged(first, second), step.outcome, rules)
}

proof fn heaps_follow_steps(steps: [Step], hand: Cards, rules: Rules) {
  require uses_nothing_twice(steps, hand), every step in steps { is_legal(step, rules) }
  decreases steps.size

  spec heaps = heaps_after(steps, hand)
  claim every heap in heaps { is_made(heap, rules) }
  claim heaps.size == hand.size - steps.size and joins(heaps) == steps.size
  claim every n: Value { holding(heaps, n) == hand.count_of(n) }
  claim every n: Value { showing(heaps, n) == left_over(n, hand, steps) }
  claim if steps.last() is some(step) {
    heaps.size > 0 and heaps[heaps.size - 1].total == step.outcome
  }

  if steps.last() is some(step) {
    earlier = steps[..steps.size - 1]
    heaps_follow_steps(earlier, hand, rules)
    step_keeps_heaps(heaps_after(earlier, hand), step, rules)
  }
}

proof fn last_heap_is_made(steps: [Step], hand: Cards, rules: Rules) {
  require steps.size > 0,
    uses_nothing_twice(steps, hand),
    every step in steps { is_legal(step, rules) }
  claim makes_within(hand, steps.size + 1, steps[steps.size - 1].outcome, rules)

  heaps_follow_steps(steps, hand, rules)
  heaps = heaps_after(steps, hand)
  last = heaps[heaps.size - 1]
  prove is_made(last, rules)
  prove joins(heaps[..heaps.size - 1]) >= 0
  prove every n: Value { last.cards.count_of(n) <= holding(heaps, n) }
}

// The steps leave nothing on the table but the total.
spec fn uses_up(steps: [Step], pile: [Value], total: Value, rules: Rules) -> Bool {
  solves(steps, pile, total, rules)
    and steps.size == pile.size - 1
    and every n: Value { left_over(n, pile, steps) == Int(n == total) }
}

proof fn has_steps(pile: Cards, total: Value, rules: Rules) {
  require all_make(pile, total, rules)
  decreases pile.size
  claim any steps: List<Step> { uses_up(steps, pile, total, rules) }

  if pile.size == 1 {
    prove uses_up([], pile, total, rules)
  } else {
    prove every first: Cards {
      every second: Cards {
        every step: Step {
          if is_split(pile, first, second)
              and is_legal(step, rules)
              and step.outcome == total
              and all_make(first, step.left, rules)
              and all_make(second, step.right, rules) {
            any steps: List<Step> { uses_up(steps, pile, total, rules) }
          }
        }
      }
    } by {
      has_steps(first, step.left, rules)
      has_steps(second, step.right, rules)
      prove every lefts: List<Step> {
        every rights: List<Step> {
          if uses_up(lefts, first, step.left, rules)
              and uses_up(rights, second, step.right, rules) {
            uses_up(lefts + rights + [step], pile, total, rules)
          }
        }
      } by {
        steps_join(pile, first, second, lefts, rights, step, rules)
      }
    }
  }
}

proof fn steps_join(
  pile: [Value],
  first: [Value],
  second: [Value],
  lefts: [Step],
  rights: [Step],
  step: Step,
  rules: Rules,
) {
  require is_split(pile, first, second), is_legal(step, rules)
  require uses_up(lefts, first, step.left, rules), uses_up(rights, second, step.right, rules)

  spec steps = lefts + rights + [step]
  claim uses_up(steps, pile, step.outcome, rules)

  prove every n: Value {
    left_over(n, pile, []) == left_over(n, first, []) + left_over(n, second, [])
  } by {
    copies_are_counts(pile, n)
    copies_are_counts(first, n)
    copies_are_counts(second, n)
  }

  prove every i in 0..steps.size { can_take(steps[i], pile, steps[..i]) } by {
    if i < lefts.size {
      prove steps[..i] == lefts[..i] and can_take(lefts[i], first, lefts[..i])
    } else if i < lefts.size + rights.size {
      prove steps[..i] == lefts + rights[..i - lefts.size]
      prove can_take(rights[i - lefts.size], second, rights[..i - lefts.size])
    } else {
      prove steps[..i] == lefts + rights
    }
  }
}

proof fn copies_are_counts(cards: [Value], n: Value) {
  claim left_over(n, cards, []) == cards.count_of(n)
}

proof fn spare_cards_do_no_harm(
  steps: [Step],
  pile: [Value],
  hand: [Value],
  total: Value,
  rules: Rules,
) {
  require solves(steps, pile, total, rules), is_part_of(pile, hand)
  claim solves(steps, hand, total, rules)

  prove every n: Value { left_over(n, pile, []) <= left_over(n, hand, []) }
}
