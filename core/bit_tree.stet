// A set of granules that can say whether a range has any of them, in a time that doesn't depend on
// the range or the set.
//
// The lowest row has a bit for each granule. Each row above has a bit for each word of the one
// below, which is set unless that word is zero. Five rows bring the largest heap down to one word.

import ./records { Granule }

const row_count = 5

pub type BitTree { pub readonly limit: Granule, rows: [Row; row_count] }
  claim @rows[0].fits(@limit)
  claim every level in 1..row_count { @rows[level].sums_up(@rows[level - 1]) }

// Makes an empty set, with room for the granules below `limit`.
pub fn BitTree.new(limit: Granule) -> BitTree {
  claim result.limit == limit
  claim every granule: Int { not result.has(granule) }

  BitTree {
    limit,
    rows: [Row(limit), Row(limit >> 6), Row(limit >> 12), Row(limit >> 18), Row(limit >> 24)],
  }
}

pub fn BitTree.has(self, granule: Int) -> Bool { @rows[0].has(granule) }

pub fn BitTree.is_empty(self) -> Bool {
  claim if result {
    every granule: Int { not @has(granule) }
  }

  @rows[row_count - 1].words[0] == 0
}

// Adds a granule or removes it.
pub fn BitTree.set(edit self, granule: Granule, is_member: Bool) {
  require granule < @limit
  claim every other: Int {
    @has(other) == if other == granule { is_member } else { (old self).has(other) }
  }

  claim map_visits() <= row_count

  var index: Int = granule, bit = is_member
  for level in 0..row_count {
    was_in_use = @rows[level].words[index / 64] != 0
    @rows[level].set(index, bit)
    index /= 64
    bit = @rows[level].words[index] != 0
    if bit == was_in_use { return }
  }
}

// Returns whether the set has no granule from `from` up to `to`.
pub fn BitTree.is_clear(self, from: Granule, to: Granule) -> Bool {
  require to <= @limit
  claim result == every granule in from..to { not @has(granule) }
  claim map_visits() <= row_count

  // Each row answers for the words at the two ends, and leaves those between to the row above.
  var low: Int = from, high: Int = to
  for level in 0..row_count {
    invariant @rows[0].is_clear(from, to)
      == if level < row_count { @rows[level].is_clear(low, high) } else { true }

    if low >= high { break }
    proof if level + 1 < row_count { middle_is_above(@rows[level], @rows[level + 1], low, high) }
    if not @rows[level].has_clear_ends(low, high) { return false }
    low = low / 64 + 1
    high = (high - 1) / 64
  }

  true
}

// How many rows the current call has changed or looked up a range in. Each is a word or two. The
// other methods have no loop, and read one word.
pub spec fn map_visits() -> Int { Row.set.calls.size + Row.has_clear_ends.calls.size }

// A plain row of bits, which is also a set if it needn't answer for a range.
pub type Row { words: List<u64> }

pub fn Row.new(last: Granule) -> Row { Row { words: List.filled(last / 64 + 1, u64(0)) } }

pub fn Row.has(self, index: Int) -> Bool {
  0 <= index < 64 * @words.size and (@words[index / 64] >> (index % 64)) & 1 == 1
}

pub fn Row.set(edit self, index: Int, bit: Bool) {
  require 0 <= index < 64 * @words.size

  mask = u64(1) << (index % 64)
  if bit { @words[index / 64] |= mask } else { @words[index / 64] &= ~mask }
}

// Returns whether a range has no bit set in its first word or its last.
fn Row.has_clear_ends(self, from: Int, to: Int) -> Bool {
  require 0 <= from < to <= 64 * @words.size
  claim result
    == (@is_clear(from, min(to, from / 64 * 64 + 64))
      and @is_clear(max(from, (to - 1) / 64 * 64), to))

  (first, last) = (from / 64, (to - 1) / 64)
  head = u64.max_value() <<% (from % 64)
  tail = u64.max_value() >> (63 - (to - 1) % 64)
  if first == last { return @words[first] & head & tail == 0 }
  (@words[first] & head) | (@words[last] & tail) == 0
}

pub spec fn Row.fits(self, last: Int) -> Bool { @words.size == last / 64 + 1 }

spec fn Row.sums_up(self, below: Row) -> Bool {
  @fits(below.words.size - 1) and every index in 0..64 * @words.size {
    @has(index) == (index < below.words.size and below.words[index] != 0)
  }
}

spec fn Row.is_clear(self, from: Int, to: Int) -> Bool {
  every index in from..to { not @has(index) }
}

proof fn middle_is_above(row: Row, above: Row, from: Int, to: Int) {
  require above.sums_up(row), 0 <= from < to <= 64 * row.words.size
  claim above.is_clear(from / 64 + 1, (to - 1) / 64)
    == row.is_clear(from / 64 * 64 + 64, (to - 1) / 64 * 64)

  // A word that isn't zero has a member, at its lowest set bit.
  prove every word in 0..row.words.size {
    row.words[word] == 0 or row.has(64 * word + row.words[word].trailing_zeros())
  }
}
