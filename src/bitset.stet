// A set of numbers, with one bit for each: n is bit n % 64 of word n / 64.
part bitset_arithmetic

import ./range { Range }
import ./rules { Operation, Value }

const all_ones = ~u64(0)

// The last word is never zero, so a set of small numbers is short whatever the limit is.
pub type Bitset { words: List<u64> }

pub fn Bitset.new() -> Bitset { Bitset { words: [] } }

pub fn Bitset.of(numbers: [Value]) -> Bitset {
  var set = Bitset()
  for n in numbers { set.add(n) }
  set
}

pub fn Bitset.is_empty(self) -> Bool { @words.is_empty() }

pub fn Bitset.count(self) -> Int { @words.sum(word => word.count_ones()) }

pub fn Bitset.has(self, n: Int) -> Bool {
  n >= 0 and @words.get(n >> 6) is some(word) and word & bit(n) != 0
}

pub fn Bitset.largest(self) -> Value? {
  last = try @words.last()
  64 * (@words.size - 1) + last.bit_width() - 1
}

// Visits the members in rising order.
pub inline fn Bitset.each(self, visit: fn(Value)) {
  for at, word in @words { each_bit(word, position => visit(64 * at + position)) }
}

inline fn Bitset.each_up_to(self, top: Value, visit: fn(Value)) {
  for at, word in @words.first_items((top >> 6) + 1) {
    wanted = if at == top >> 6 { word & bits_up_to(top) } else { word }
    each_bit(wanted, position => visit(64 * at + position))
  }
}

// Counts the members that `other` doesn't have.
pub simd fn Bitset.count_outside(self, other: Bitset) -> Int {
  var count = 0
  for at, word in @words { count += (word & ~(other.words.get(at) else 0)).count_ones() }
  count
}

// Returns one of those, by how many of them are smaller.
pub simd fn Bitset.nth_outside(self, other: Bitset, place: Size) -> Value? {
  var left: Int = place
  for at, word in @words {
    var outside = word & ~(other.words.get(at) else 0)
    if left < outside.count_ones() {
      for _ in 0..left { outside &= outside - 1 }
      return 64 * at + outside.trailing_zeros()
    }

    left -= outside.count_ones()
  }

  none
}

pub fn Bitset.members(self) -> List<Value> {
  var members = List<Value>()
  @each(n => members.push(n))
  members
}

pub fn Bitset.add(edit self, n: Value) {
  @make_room_for(n)
  @words[n >> 6] |= bit(n)
}

// Makes this the set that has these words, and keeps its memory.
pub inline fn Bitset.set_words(edit self, words: [u64]) {
  @words.clear()
  @words.extend(words)
  @trim()
}

pub fn Bitset.add_all(edit self, other: Bitset) {
  @words.grow_to(other.words.size, 0)
  for at, word in other.words { @words[at] |= word }
}

pub fn Bitset.remove_all(edit self, other: Bitset) {
  for at, word in other.words.first_items(@words.size) { @words[at] &= ~word }
  @trim()
}

pub fn Bitset.keep_within(edit self, range: Range) {
  @words.first_items(range.low >> 6).fill(0)
  if edit @words.get(range.low >> 6) is some(word) { word &= all_ones <<% (range.low & 63) }
  @drop_above(range.high)
}

fn Bitset.make_room_for(edit self, n: Value) { @words.grow_to((n >> 6) + 1, 0) }

fn Bitset.drop_above(edit self, limit: Value) {
  @words.truncate((limit >> 6) + 1)
  if edit @words.get(limit >> 6) is some(word) { word &= bits_up_to(limit) }
  @trim()
}

fn Bitset.trim(edit self) {
  while @words.last() == 0 { @words.pop() }
}

// Returns n's bit in the word that holds it.
inline fn bit(n: Int) -> u64 { u64(1) << (n & 63) }

// Returns n's bit and those below it, in the word that holds it.
inline fn bits_up_to(n: Int) -> u64 { all_ones >> (63 - (n & 63)) }

inline fn each_bit(word: u64, visit: fn(Int)) {
  var remaining = word
  while remaining != 0 {
    visit(remaining.trailing_zeros())
    remaining &= remaining - 1
  }
}
