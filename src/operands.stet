// The totals of small subsets as lists, which hold only those that are worth trying in a step.
import ./bits { has_number, is_set }
import ./block { Block, Number, block_words, largest_number, largest_small_factor }
import ./cards { Cards }
import ./queue { SlotLists }
import ./range { Range }
import ./rules { Rules, Value }
import ./shortcuts { is_factor, is_fresh, is_product, is_sum, is_term }
import ./solvable { can_make }

// The lists are in rising order. None has zero, or a total that fewer of the cards make, since a
// shorter answer then does as well.
pub data Operands {
  all: SlotLists = SlotLists(),
  // To add or subtract. A sum or a difference is left out, as its two numbers can be added or
  // taken away in turn, in whichever order stays from 0 to the limit.
  // A single card below 64 is left out too, as it has a quicker way.
  terms: SlotLists = SlotLists(),
  // To multiply or divide by. A product is left out, as its two factors can be used in turn.
  small_factors: SlotLists = SlotLists(),
  small_factor_bits: List<u32> = [],
  // The same, for the rest of the numbers that can be doubled.
  large_factors: SlotLists = SlotLists(),
}

// The operands of one slot.
pub spec data Lists {
  all: [u16],
  terms: [u16],
  small_factors: [u16],
  small_factor_bits: u32,
  large_factors: [u16],
}

pub spec fn Operands.at(self, slot: Int) -> Lists {
  Lists {
    all: @all.list(slot),
    terms: @terms.list(slot),
    small_factors: @small_factors.list(slot),
    small_factor_bits: @small_factor_bits.get(slot) else 0,
    large_factors: @large_factors.list(slot),
  }
}

// It has just this many slots, and the next one is still empty.
pub spec fn Operands.ends_at(self, slot: Int) -> Bool {
  @small_factor_bits.size == slot
    and list_ends_at(@all, slot)
    and list_ends_at(@terms, slot)
    and list_ends_at(@small_factors, slot)
    and list_ends_at(@large_factors, slot)
}

pub spec fn list_ends_at(lists: SlotLists, slot: Int) -> Bool {
  lists.slot_count() == slot and lists.pending().size == 0
}

pub spec fn Operands.slot_count(self) -> Int { @small_factor_bits.size }

pub spec fn Operands.keeps(self, before: Operands) -> Bool {
  every slot in 0..before.slot_count() { @at(slot) == before.at(slot) }
}

pub spec fn has_item(list: [u16], n: Int) -> Bool {
  any item in list { item == n }
}

pub spec fn is_ordered(list: [u16]) -> Bool {
  every j in 0..list.size {
    every i in 0..j { list[i] <= list[j] }
  }
}

// The pile makes each of them, and they include all that are worth trying.
pub spec fn Lists.are_of(self, pile: [Value], rules: Rules) -> Bool {
  is_ordered(@all)
    and (every n: Int { has_item(@all, n) == (n > 0 and is_fresh(pile, n, rules)) })
    and (every n: Int {
      if has_item(@terms, n) or has_item(@small_factors, n) or has_item(@large_factors, n) {
        can_make(pile, n, rules)
      }
    })
    and (every n in 0..32 {
      has_bit32(@small_factor_bits, n) == has_item(@small_factors, n)
    })
    and (every n: Int {
      if is_term(pile, n, rules) and (pile.size > 1 or n >= 64) { has_item(@terms, n) }
    })
    and every n in 0..=largest_number / 2 {
      if is_factor(pile, n, rules) {
        has_item(if n <= largest_small_factor { @small_factors } else { @large_factors }, n)
      }
    }
}

// These are what `push` takes for the pile. What it leaves out may be any of the sums and products.
pub spec fn are_parts(
  fresh: Block,
  sums: Block,
  products: Block,
  pile: [Value],
  rules: Rules,
) -> Bool {
  every n: Int {
    has_number(fresh, n) == is_fresh(pile, n, rules)
      and if has_number(fresh, n) {
        (not has_number(sums, n) or not is_term(pile, n, rules) or pile.size == 1 and n < 64)
          and (not has_number(products, n) or not is_factor(pile, n, rules))
      }
  }
}

// Fills the next slot. `fresh` has the totals that take all of its subset's cards.
pub simd fn Operands.push(edit self, fresh: Block, sums: Block, products: Block) {
  proved require @ends_at(@slot_count())
  claim @ends_at(old @slot_count() + 1) and @keeps(old self)
  claim every pile: Cards {
    every rules: Rules {
      if are_parts(fresh, sums, products, pile, rules) {
        @at(old @slot_count()).are_of(pile, rules)
      }
    }
  }

  factors = block.difference(fresh, products)
  push_list(edit @all, fresh, block.positive)
  push_list(edit @terms, block.difference(fresh, sums), block.positive)
  push_list(edit @small_factors, factors, small_numbers)
  proof low_word_has_numbers(factors[0] & small_numbers[0])
  @small_factor_bits.push(u32(factors[0] & small_numbers[0]))
  push_list(edit @large_factors, factors, large_numbers)
}

proof fn low_word_has_numbers(word: u64) {
  claim if word < 1 << 32 {
    every n in 0..32 { has_bit32(u32(word), n) == is_set(word, n) }
  }
}

pub fn Operands.append(edit self, later: Operands) {
  proved require @ends_at(@slot_count()) and later.ends_at(later.slot_count())
  claim @ends_at(old @slot_count() + later.slot_count()) and @keeps(old self)
  claim every slot in 0..later.slot_count() { @at(old @slot_count() + slot) == later.at(slot) }

  @all.append(later.all)
  @terms.append(later.terms)
  @small_factors.append(later.small_factors)
  @small_factor_bits.extend(later.small_factor_bits)
  @large_factors.append(later.large_factors)
}

pub fn Operands.skip_to(edit self, slot: Int) {
  proved require @ends_at(@slot_count()) and slot > @slot_count()
  claim @ends_at(slot) and @keeps(old self)

  @all.skip_to(slot)
  @terms.skip_to(slot)
  @small_factors.skip_to(slot)
  @small_factor_bits.grow_to(slot, 0)
  @large_factors.skip_to(slot)
}

// The build tests these two.
type SmallNumbers = Block where block.is_range(it, 2, largest_small_factor)
type LargeNumbers = Block where block.is_range(it, largest_small_factor + 1, largest_number / 2)

const small_numbers: SmallNumbers = block.of_range(Range { low: 2, high: largest_small_factor })

const large_numbers: LargeNumbers =
  block.of_range(Range { low: largest_small_factor + 1, high: largest_number / 2 })

inline fn push_list(edit lists: SlotLists, totals: Block, wanted: Block) {
  proved require lists.pending().size == 0
  claim list_ends_at(lists, old lists.slot_count() + 1) and lists.keeps(old lists)
  claim is_ordered(lists.list(old lists.slot_count()))
  claim every n: Int {
    has_item(lists.list(old lists.slot_count()), n)
      == (has_number(totals, n) and has_number(wanted, n))
  }

  members = block.intersection(totals, wanted)
  for member in block.rising(members) {
    invariant lists.slot_count() == old lists.slot_count()
      and lists.keeps(old lists)
      and is_ordered(lists.pending())
    invariant every n: Int {
      has_number(members, n) == (has_item(lists.pending(), n) or _rest.has_left(n))
    }

    invariant every n: Int {
      every item in lists.pending() {
        if _rest.has_left(n) { item < n }
      }
    }

    lists.push(member)
  }

  lists.end_slot()
}
