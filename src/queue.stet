// Short lists of numbers for each slot, and a queue that strings those of many slots together. One
// long loop over a queue is much faster than many short ones, whose ends are hard to predict.
import cpu/simd512
import ./deck { Kind }
import ./splits { Split }

const item_bits = 10

pub type Item = Int where 0 <= it < 1 << item_bits

// A queue copies this many items at once.
const stride = 8

// Each slot's list ends where the next one's starts.
pub type SlotLists { starts: List<u32> = [0], items: List<u16> = [] }

pub fn SlotLists.new() -> SlotLists { SlotLists {} }

pub inline fn SlotLists.of(self, slot: Int) -> [u16] {
  @items[Int(@starts[slot])..Int(@starts[slot + 1])]
}

// Returns some items from a place in a slot's list on, even if that goes a little past its end.
pub inline fn SlotLists.padded(self, slot: Int, first: Int, count: Int) -> [u16] {
  start = Int(@starts[slot]) + first
  @items[start..start + count]
}

pub inline fn SlotLists.push(edit self, item: Item) { @items.push(u16(item)) }

// What's pushed after this goes in the next slot's list.
pub inline fn SlotLists.end_slot(edit self) { @starts.push(u32(@items.size)) }

pub fn SlotLists.append(edit self, later: SlotLists) {
  for start in later.starts[1..] { @starts.push(u32(@items.size) + start) }
  @items.extend(later.items)
}

// Passes over the spare slots before this one, and uses them for what a queue reads past a list.
pub fn SlotLists.skip_to(edit self, slot: Int) {
  @items.grow_by(2 * stride, 0)
  @starts.grow_to(slot + 1, u32(@items.size))
}

// The items of some splits' `few` piles, each with the slot of the `many` pile. The first ones
// serve a whole run, and the rest one subset. An entry has the item in its low bits, and then the
// slot less the kind of the lowest card.
pub type Queue { entries: List<u64>, size: Size, run_size: Size }

pub fn Queue.new() -> Queue { Queue { entries: [], size: 0, run_size: 0 } }

// In these splits, the lowest card is in `many`.
pub inline fn Queue.start_run(edit self, lists: SlotLists, splits: [Split]) {
  @run_size = fill(edit @entries, 0, lists, splits, 0)
  @size = @run_size
}

// In these, it's in `few`.
pub inline fn Queue.start_subset(edit self, lists: SlotLists, splits: [Split], lowest: Kind) {
  @size = fill(edit @entries, @run_size, lists, splits, lowest)
}

// Visits each item, with its slot less the kind of the lowest card.
pub inline fn Queue.each(self, visit: fn(Item, Size)) {
  for entry in @entries[..@size] {
    visit(Int(entry & ((1 << item_bits) - 1)), Int(entry >> item_bits))
  }
}

// Returns where the entries end.
inline fn fill(
  edit entries: List<u64>,
  at: Size,
  lists: SlotLists,
  splits: [Split],
  lowest: Kind,
) -> Size {
  loop {
    starts = lists.starts[lowest..]
    if try_fill(edit entries, at, starts, lists.items, splits, lowest) is some(end) { return end }
    entries.grow_by(entries.size + 16 * stride, 0)
  }
}

// Returns none if there's no room.
simd fn try_fill(
  edit entries: [u64],
  at: Size,
  starts: [u32],
  items: [u16],
  splits: [Split],
  lowest: Kind,
) -> Size? {
  simd512.enable()
  var to: Int = at
  for split in splits {
    (start, end) = (Int(starts[split.few]), Int(starts[Int(split.few) + 1]))
    if to + end - start + stride > entries.size { return none }

    slot = u64(Int(split.many) - lowest) << item_bits
    copy_entries(edit entries[to..to + stride], items[start..start + stride], slot)
    if end - start > stride {
      for k in stride..end - start { entries[to + k] = slot | u64(items[start + k]) }
    }

    to += end - start
  }

  to
}

inline fn copy_entries(edit entries: [u64], items: [u16], slot: u64) {
  var row = [u64(0); stride]
  for k in 0..stride { row[k] = slot | u64(items[k]) }
  for k in 0..stride { entries[k] = row[k] }
}
