// Short lists of numbers for each slot, and a queue that strings those of many slots together. One
// long loop over a queue is much faster than many short ones, whose ends are hard to predict.
import cpu/simd512
import ./deck { Kind }
import ./splits { Split }

const item_bits = 10

pub type Item = Int where 0 <= it < 1 << item_bits

// A queue copies this many items at once.
const stride = 8

// Each slot's list ends where the next one's starts.
pub type SlotLists { starts: List<u32> = [0], items: List<u16> = [] }
  claim @starts.size > 0 and @starts[0] == 0
  claim are_lists(@starts, @items)

spec fn are_lists(starts: [u32], items: [u16]) -> Bool {
  (every start in starts { start <= items.size })
    and (every slot in 1..starts.size { starts[slot - 1] <= starts[slot] })
    and every item in items { item < 1 << item_bits }
}

spec fn list_in(starts: [u32], items: [u16], slot: Int) -> [u16] {
  if 0 <= slot < starts.size - 1 and starts[slot] <= starts[slot + 1] <= items.size {
    items[Int(starts[slot])..Int(starts[slot + 1])]
  } else {
    []
  }
}

pub spec fn SlotLists.list(self, slot: Int) -> [u16] { list_in(@starts, @items, slot) }

pub spec fn SlotLists.slot_count(self) -> Int { @starts.size - 1 }

// What has been pushed since the last slot ended.
pub spec fn SlotLists.pending(self) -> [u16] { @items[Int(@starts[@starts.size - 1])..] }

pub spec fn SlotLists.keeps(self, before: SlotLists) -> Bool {
  every slot in 0..before.slot_count() { @list(slot) == before.list(slot) }
}

pub fn SlotLists.new() -> SlotLists {
  claim result.slot_count() == 0 and result.pending().size == 0

  SlotLists {}
}

pub inline fn SlotLists.of(self, slot: Int) -> [u16] {
  claim result == @list(slot)

  @items[Int(@starts[slot])..Int(@starts[slot + 1])]
}

// Returns some items from a place in a slot's list on, even if that goes a little past its end.
pub inline fn SlotLists.padded(self, slot: Int, first: Int, count: Int) -> [u16] {
  claim result.size == count
  claim every at in 0..count {
    if 0 <= first + at < @list(slot).size { result[at] == @list(slot)[first + at] }
  }

  start = Int(@starts[slot]) + first
  @items[start..start + count]
}

pub inline fn SlotLists.push(edit self, item: Item) {
  claim @slot_count() == old @slot_count() and @keeps(old self)
  claim @pending() == old @pending() + [u16(item)]

  @items.push(u16(item))
}

// What's pushed after this goes in the next slot's list.
pub inline fn SlotLists.end_slot(edit self) {
  claim @slot_count() == old @slot_count() + 1 and @keeps(old self)
  claim @list(old @slot_count()) == old @pending() and @pending().size == 0

  @starts.push(u32(@items.size))
}

pub fn SlotLists.append(edit self, later: SlotLists) {
  claim @slot_count() == old @slot_count() + later.slot_count() and @keeps(old self)
  claim if old @pending().size == 0 {
    @pending() == later.pending() and every slot in 0..later.slot_count() {
      @list(old @slot_count() + slot) == later.list(slot)
    }
  }

  for at, start in later.starts[1..] {
    invariant @starts.size == old @starts.size + at and @starts[..old @starts.size] == old @starts
    invariant every i in old @starts.size..@starts.size {
      @starts[i] == @items.size + later.starts[i - old @starts.size + 1]
    }

    @starts.push(u32(@items.size) + start)
  }

  @items.extend(later.items)
}

// Passes over the spare slots before this one, and uses them for what a queue reads past a list.
pub fn SlotLists.skip_to(edit self, slot: Int) {
  claim @keeps(old self)
  claim if slot > old @slot_count() { @slot_count() == slot and @pending().size == 0 }

  @items.grow_by(2 * stride, 0)
  @starts.grow_to(slot + 1, u32(@items.size))
}

// The items of some splits' `few` piles, each with the slot of the `many` pile. The first ones
// serve a whole run, and the rest one subset. An entry has the item in its low bits, and then the
// slot less the kind of the lowest card.
pub type Queue { entries: List<u64>, size: Size, run_size: Size }
  claim @run_size <= @size <= @entries.size

pub spec fn Queue.of_run(self) -> [u64] { @entries[..@run_size] }

pub spec fn Queue.of_subset(self) -> [u64] { @entries[@run_size..@size] }

pub spec fn Queue.queued(self) -> [u64] { @of_run() + @of_subset() }

pub spec fn has_entry(entries: [u64], item: Int, slot: Int) -> Bool {
  any entry in entries { item_of(entry) == item and slot_of(entry) == slot }
}

// One of the splits has the item in the list of its `few` pile, and this slot.
pub spec fn is_listed(
  lists: SlotLists,
  splits: [Split],
  lowest: Int,
  item: Int,
  slot: Int,
) -> Bool {
  any split in splits {
    Int(split.many) - lowest == slot
      and any listed in lists.list(Int(split.few) + lowest) { listed == item }
  }
}

pub spec fn are_entries(entries: [u64], lists: SlotLists, splits: [Split], lowest: Int) -> Bool {
  every item: Int {
    every slot: Int {
      has_entry(entries, item, slot) == is_listed(lists, splits, lowest, item, slot)
    }
  }
}

pub fn Queue.new() -> Queue { Queue { entries: [], size: 0, run_size: 0 } }

// In these splits, the lowest card is in `many`.
pub inline fn Queue.start_run(edit self, lists: SlotLists, splits: [Split]) {
  claim are_entries(@of_run(), lists, splits, 0) and @of_subset().size == 0

  @run_size = fill(edit @entries, 0, lists, splits, 0)
  @size = @run_size
}

// In these, it's in `few`.
pub inline fn Queue.start_subset(edit self, lists: SlotLists, splits: [Split], lowest: Kind) {
  claim @of_run() == old @of_run() and are_entries(@of_subset(), lists, splits, lowest)

  @size = fill(edit @entries, @run_size, lists, splits, lowest)
}

pub inline fn Queue.all(self) -> [u64] {
  claim result == @queued()

  @entries[..@size]
}

pub inline fn item_of(entry: u64) -> Item { Int(entry & ((1 << item_bits) - 1)) }

// Returns the slot less the kind of the lowest card.
pub inline fn slot_of(entry: u64) -> Size { Int(entry >> item_bits) }

// Returns where the entries end.
inline fn fill(
  edit entries: List<u64>,
  at: Size,
  lists: SlotLists,
  splits: [Split],
  lowest: Kind,
) -> Size {
  proved require at <= entries.size
  claim at <= result <= entries.size and entries[..at] == (old entries)[..at]
  claim are_entries(entries[at..result], lists, splits, lowest)

  loop {
    starts = lists.starts[lowest..]

    if try_fill(edit entries, at, starts, lists.items, splits, lowest) is some(end) { return end }
    entries.grow_by(entries.size + 16 * stride, 0)
  }
}

// Returns none if there's no room.
simd fn try_fill(
  edit entries: [u64],
  at: Size,
  starts: [u32],
  items: [u16],
  splits: [Split],
  lowest: Kind,
) -> Size? {
  proved require at <= entries.size and are_lists(starts, items)
  claim entries[..at] == (old entries)[..at]
  claim if result is some(end) {
    at <= end <= entries.size and are_filled(entries[at..end], starts, items, splits, lowest)
  }

  simd512.enable()
  var to: Int = at
  for done, split in splits {
    (start, end) = (Int(starts[split.few]), Int(starts[Int(split.few) + 1]))
    if to + end - start + stride > entries.size { return none }

    spec before = entries
    slot = u64(Int(split.many) - lowest)
    copy_list(edit entries, to, items, start, end, slot << item_bits)
    proof one_more_list(
      before[at..to],
      entries[to..to + end - start],
      starts,
      items,
      splits[..done],
      split,
      lowest,
    )
    to += end - start
  }

  to
}

spec fn are_filled(
  entries: [u64],
  starts: [u32],
  items: [u16],
  splits: [Split],
  lowest: Int,
) -> Bool {
  every item: Int {
    every slot: Int {
      has_entry(entries, item, slot) == any split in splits {
        Int(split.many) - lowest == slot
          and any listed in list_in(starts, items, split.few) { listed == item }
      }
    }
  }
}

proof fn one_more_list(
  entries: [u64],
  more: [u64],
  starts: [u32],
  items: [u16],
  splits: [Split],
  split: Split,
  lowest: Kind,
) {
  spec list = list_in(starts, items, split.few)

  require are_filled(entries, starts, items, splits, lowest),
    more.size == list.size,
    split.many >= lowest
  require every at in 0..list.size {
    list[at] < 1 << item_bits
      and more[at] == (u64(Int(split.many) - lowest) << item_bits) | u64(list[at])
  }

  claim are_filled(entries + more, starts, items, splits + [split], lowest)
}

// Copies the items in `start..end`, and may write up to a stride past them.
inline fn copy_list(edit entries: [u64], to: Int, items: [u16], start: Int, end: Int, slot: u64) {
  claim to >= 0 and entries[..to] == (old entries)[..to]
  claim every k in 0..end - start { entries[to + k] == slot | u64(items[start + k]) }

  copy_entries(edit entries[to..to + stride], items[start..start + stride], slot)
  if end - start > stride {
    for k in stride..end - start { entries[to + k] = slot | u64(items[start + k]) }
  }
}

inline fn copy_entries(edit entries: [u64], items: [u16], slot: u64) {
  claim every k in 0..stride { entries[k] == slot | u64(items[k]) }

  var row = [u64(0); stride]
  for k in 0..stride { row[k] = slot | u64(items[k]) }
  for k in 0..stride { entries[k] = row[k] }
}
