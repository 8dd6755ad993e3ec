// The totals that cards can make. A subset's table has the totals that use all of its cards, and
// depends on nothing but those cards and the rules, so every hand that holds them shares it.
import parallel
import ./bitset { Bitset }
import ./range { Range }
import ./cards { Cards, Split, splits, subsets }
import ./rules { Rules }

pub type Tables { pub readonly rules: Rules, by_cards: Map<Cards, Bitset> }

// The targets that a hand can make. `by_steps[n]` has those whose shortest answer takes n steps,
// and so n + 1 cards. The list ends early once every target has been made.
pub data Reach { by_steps: List<Bitset>, all: Bitset }

pub fn Tables.new(rules: Rules) -> Tables { Tables { rules, by_cards: Map() } }

// Only builds the tables that it needs and doesn't have.
pub fn Tables.explore(edit self, hand: Cards, targets: Range) -> Reach {
  Reach.gather(hand, targets, size => {
    if size < hand.size { @build(hand, size) }
    @totals_of_any(hand, size)
  })
}

// Builds all that `reach` needs for any hand from this deck.
pub fn Tables.prepare(edit self, deck: Cards, hand_size: Size) {
  for size in 1..hand_size { @build(deck, size) }
}

// This is `explore` for a hand whose tables are prepared. It only reads, so threads can share it.
pub fn Tables.reach(self, hand: Cards, targets: Range) -> Reach {
  Reach.gather(hand, targets, size => @totals_of_any(hand, size))
}

pub fn Tables.totals(self, cards: Cards) -> read Bitset {
  @by_cards.get(cards) else panic("a table is built before those of larger subsets")
}

// Builds the table of each subset of this size, from those of the smaller ones.
fn Tables.build(edit self, cards: Cards, size: Size) {
  missing = subsets(cards, size).filter(subset => not @by_cards.has(subset))
  built = parallel.map(missing, subset => @combine(subset))
  for at, totals in take built { @by_cards[missing[at]] = totals }
}

// The last step of any answer joins a total of some of the cards with a total of the others.
fn Tables.combine(self, cards: Cards) -> Bitset {
  if cards.size == 1 { return Bitset.of(cards) }

  var totals = Bitset()
  for Split { few, many } in splits(cards) {
    few_totals = @totals(few)
    many_totals = @totals(many)
    for operation in @rules.operations {
      totals.add_outcomes(operation, few_totals, many_totals, @rules.limit)
    }
  }

  totals
}

// Returns the totals that take exactly `size` of the hand's cards. The whole hand's table isn't
// kept, as it's no part of any other hand.
fn Tables.totals_of_any(self, hand: Cards, size: Size) -> Bitset {
  if size == hand.size { return @combine(hand) }

  var totals = Bitset()
  for subset in subsets(hand, size) { totals.add_all(@totals(subset)) }
  totals
}

fn Reach.gather(hand: Cards, targets: Range, totals_of_any: fn(Size) -> Bitset) -> Reach {
  var reach = Reach { by_steps: [], all: Bitset() }
  for size in 1..=hand.size {
    var fresh = totals_of_any(size)
    fresh.keep_within(targets)
    fresh.remove_all(reach.all)
    reach.all.add_all(fresh)
    reach.by_steps.push(fresh)
    if reach.all.count() == targets.size() { break }
  }

  reach
}
