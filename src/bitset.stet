// A set of numbers, with one bit for each: n is bit n % 64 of word n / 64.
part bitset_arithmetic

import ./bits { has_number, is_set }
import ./range { Range }
import ./rules { Operation, Value, is_outcome }
import ./work

const all_ones = ~u64(0)

pub type Bitset { words: List<u64> }
  // The last word is never zero, so a set of small numbers is short whatever the limit is.
  claim @words.size == 0 or @words[@words.size - 1] != 0

pub spec fn Bitset.holds(self, n: Int) -> Bool { has_number(@words, n) }

pub fn Bitset.new() -> Bitset {
  claim every n: Int { not result.holds(n) }

  Bitset { words: [] }
}

pub fn Bitset.of(numbers: [Value]) -> Bitset {
  claim every n: Int {
    result.holds(n) == any number in numbers { number == n }
  }

  var set = Bitset()
  for number in numbers { set.add(number) }

  set
}

pub fn Bitset.is_empty(self) -> Bool { @words.is_empty() }

// Leaves out the room that a set keeps when it loses members, until it's `compacted`.
pub fn Bitset.byte_count(self) -> Int { 8 * @words.size }

pub fn Bitset.compacted(take self) -> Bitset {
  claim every n: Int { result.holds(n) == (old self).holds(n) }

  var words = take @words
  words.shrink_to_fit()
  Bitset { words }
}

pub fn Bitset.count(self) -> Int {
  claim every range: Range {
    if every n: Int {
      if @holds(n) { range.has(n) }
    } {
      result == range.count(n => @holds(n))
    }
  } by {
    bits.count_of_numbers(@words, range.low, range.high + 1)
  }

  @words.sum(word => word.count_ones())
}

pub fn Bitset.has(self, n: Int) -> Bool {
  claim result == @holds(n)

  n >= 0 and @words.get(n >> 6) is some(word) and word & bit(n) != 0
}

pub fn Bitset.largest(self) -> Value? {
  claim if result is some(top) { @holds(top) }
  claim every n: Int {
    if @holds(n) { result is some(top) and n <= top }
  }

  last = try @words.last()
  64 * (@words.size - 1) + last.bit_width() - 1
}

// Lists the members in rising order.
pub inline fn Bitset.rising(self) -> Members {
  claim every n: Int { result.has_left(n) == @holds(n) }

  Members { words: @words, at: 0, remaining: @words.first() else 0 }
}

// `remaining` has the bits of the word `at` that are still to come.
pub type Members { words: [u64], at: Size, remaining: u64 }

pub spec fn Members.has_left(self, n: Int) -> Bool {
  n >= 64 * @at and if n / 64 == @at { is_set(@remaining, n % 64) } else { has_number(@words, n) }
}

pub Members is Iterator {
  inline fn next(edit self) -> Value? {
    claim every n: Int { (old self).has_left(n) == (@has_left(n) or result == n) }
    claim every n: Int {
      if @has_left(n) { result is some(least) and least < n }
    }

    while @remaining == 0 {
      @remaining = try @words.get(@at + 1)
      @at += 1
    }

    proof bits.lowest_bit(@remaining)
    least = 64 * @at + @remaining.trailing_zeros()
    @remaining &= @remaining - 1
    least
  }
}

// Counts the members that `other` doesn't have.
pub simd fn Bitset.count_outside(self, other: Bitset) -> Int {
  var count = 0
  for at, word in @words { count += (word & ~(other.words.get(at) else 0)).count_ones() }
  count
}

// Returns one of those, by how many of them are smaller.
pub simd fn Bitset.nth_outside(self, other: Bitset, place: Size) -> Value? {
  var left: Int = place
  for at, word in @words {
    var outside = word & ~(other.words.get(at) else 0)
    if left < outside.count_ones() {
      for _ in 0..left { outside &= outside - 1 }
      return 64 * at + outside.trailing_zeros()
    }

    left -= outside.count_ones()
  }

  none
}

pub fn Bitset.members(self) -> List<Value> { @rising().list() }

pub fn Bitset.add(edit self, number: Value) {
  claim every n: Int { @holds(n) == ((old self).holds(n) or n == number) }

  make_room_for(edit @words, number)
  set_bit(edit @words, number)
}

// Makes this the set that has these words, and keeps its memory.
pub inline fn Bitset.set_words(edit self, words: [u64]) {
  @words.clear()
  @words.extend(words)
  trim(edit @words)
}

pub fn Bitset.add_all(edit self, other: Bitset) {
  claim every n: Int { @holds(n) == ((old self).holds(n) or other.holds(n)) }

  @words.grow_to(other.words.size, 0)
  for at, word in other.words { @words[at] |= word }
}

pub fn Bitset.remove_all(edit self, other: Bitset) {
  claim every n: Int { @holds(n) == ((old self).holds(n) and not other.holds(n)) }

  for at, word in other.words.first_items(@words.size) { @words[at] &= ~word }
  trim(edit @words)
}

pub fn Bitset.keep_within(edit self, range: Range) {
  claim every n: Int {
    @holds(n) == ((old self).holds(n) and range.low <= n <= range.high)
  }

  drop_below(edit @words, range.low)
  drop_above(edit @words, range.high)
}

// The helpers from here on take the words, since a set isn't whole until they're trimmed.
fn make_room_for(edit words: List<u64>, number: Value) {
  claim words.size == max(old words.size, number / 64 + 1)
  claim words.size == old words.size or words[words.size - 1] == 0
  claim words[..old words.size] == old words
  claim every n: Int { has_number(words, n) == has_number(old words, n) }

  words.grow_to((number >> 6) + 1, 0)
}

inline fn set_bit(edit words: [u64], number: Size) {
  claim every n: Int {
    has_number(words, n) == (has_number(old words, n) or n == number)
  }

  words[number >> 6] |= bit(number)
}

fn drop_below(edit words: [u64], low: Value) {
  claim every n: Int {
    has_number(words, n) == (has_number(old words, n) and n >= low)
  }

  words.first_items(low >> 6).fill(0)
  if edit words.get(low >> 6) is some(word) { word &= all_ones <<% (low & 63) }
}

fn drop_above(edit words: List<u64>, limit: Value) {
  claim words.size == 0 or words[words.size - 1] != 0
  claim every n: Int {
    has_number(words, n) == (has_number(old words, n) and n <= limit)
  }

  words.truncate((limit >> 6) + 1)
  if edit words.get(limit >> 6) is some(word) { word &= bits_up_to(limit) }
  trim(edit words)
}

fn trim(edit words: List<u64>) {
  claim words.size <= old words.size
  claim words.size == 0 or words[words.size - 1] != 0
  claim every n: Int { has_number(words, n) == has_number(old words, n) }

  while words.last() == 0 { words.pop() }
}

// Returns n's bit in the word that holds it.
inline fn bit(n: Int) -> u64 {
  claim every k in 0..64 { is_set(result, k) == (k == n & 63) }

  u64(1) << (n & 63)
}

// Returns n's bit and those below it, in the word that holds it.
inline fn bits_up_to(n: Int) -> u64 {
  claim every k in 0..64 { is_set(result, k) == (k <= n & 63) }

  all_ones >> (63 - (n & 63))
}
