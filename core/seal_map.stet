// The sealed spans, kept beside the heap's memory as two bits for each granule.
//
// A seal can't wipe the records inside its span, since it can't tell them from payloads. If a
// flipped bit there flips back, or an old copy is written back, they agree again. Memory alone then
// shows a sound block, so this map has the last word on what's sealed.

import ./bit_tree { BitTree, map_visits }
import ./records { Description, Granule }

pub type SealMap { sealed: BitTree, starts: BitTree } where starts.limit == sealed.limit
  // Each row of sealed granules begins with the start of a span.
  claim every granule: Int, next: Int {
    if next == granule + 1 and @is_inside(next) { @has(granule) }
  }
  claim not @is_inside(0)

pub fn SealMap.new(granules: Granule) -> SealMap {
  claim result.granules() == granules
  claim every granule: Int { not result.has(granule) }

  SealMap { sealed: BitTree(granules), starts: BitTree(granules) }
}

pub fn SealMap.granules(self) -> Granule { @sealed.limit }

// Returns whether a granule is in a sealed span.
pub fn SealMap.has(self, granule: Int) -> Bool { @sealed.has(granule) }

// Returns whether it's in one, and isn't the first there.
pub fn SealMap.is_inside(self, granule: Int) -> Bool { @has(granule) and not @starts.has(granule) }

// Returns whether a block is as the map has it: exactly one span if it's sealed, and otherwise
// clear of them all.
pub inline fn SealMap.admits(self, block: Description) -> Bool {
  require block.end() <= @granules()
  claim result
    == if block.state is :sealed {
      @covers(block.start, block.end())
        and not @is_inside(block.start)
        and not @is_inside(block.end())
    } else {
      @is_clear_of(block)
    }

  claim map_visits() <= 5

  if block.state is :sealed { return @is_span(block.start, block.end()) }
  @sealed.is_empty() or @sealed.is_clear(block.start, block.end())
}

// Seals the granules from `from` up to `to`, as one span with any that they overlap.
pub fn SealMap.add(edit self, from: Granule, to: Granule) {
  require from < to <= @granules()
  claim @granules() == (old self).granules()
  claim every granule: Int {
    @has(granule) == ((old self).has(granule) or from <= granule < to)
  }

  claim every granule: Int {
    @is_inside(granule) == ((old self).is_inside(granule) or from < granule < to)
  }

  claim map_visits() <= 10 * (to - from)

  @starts.set(from, not @is_inside(from))
  @sealed.set(from, true)
  for granule in from + 1..to {
    @starts.set(granule, false)
    @sealed.set(granule, true)
  }
}

fn SealMap.is_span(self, start: Granule, end: Granule) -> Bool {
  require start < end <= @granules()
  claim result == (@covers(start, end) and not @is_inside(start) and not @is_inside(end))

  proof sealed_back_to_start(self, start, end - 1)
  @has(end - 1) and @starts.has(start) and @starts.is_clear(start + 1, end) and not @is_inside(end)
}

// Whether one span takes in all the granules from `from` up to `to`.
pub spec fn SealMap.covers(self, from: Int, to: Int) -> Bool {
  (from >= to or @has(from)) and every granule in from + 1..to { @is_inside(granule) }
}

pub spec fn SealMap.is_clear_of(self, block: Description) -> Bool {
  every granule in block.start..block.end() { not @has(granule) }
}

// Whether none of the granules that a block gains by a resize is sealed.
pub spec fn SealMap.is_clear_of_gain(self, from: Description, to: Description) -> Bool {
  every granule in to.start..to.end() { from.start <= granule < from.end() or not @has(granule) }
}

pub spec fn SealMap.includes(self, before: SealMap) -> Bool {
  every granule: Granule {
    if before.has(granule) { @has(granule) }
  }
}

proof fn sealed_back_to_start(map: SealMap, start: Granule, last: Granule) {
  require start <= last
  claim if map.has(last)
      and (every granule in start + 1..last + 1 { not map.starts.has(granule) }) {
    map.covers(start, last + 1)
  }

  decreases last

  if start < last { sealed_back_to_start(map, start, last - 1) }
}
