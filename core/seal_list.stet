// The sealed spans, in order of address, kept beside the heap's memory.
//
// A seal can't wipe the records inside its span, since it can't tell them from payloads. If a
// flipped bit there flips back, they agree again, and a second flip in the directory lands on the
// very signpost that says to ignore them. Memory alone then shows a block with one bad record.
//
// The list has a fixed size, so that sealing never needs memory. A span that finds it full has only
// its signposts.

import ./records { Description, Granule }

// The granules from `start` up to `end`.
data Extent { start: Granule, end: Granule } where start < end

pub type SealList { slots: List<Extent>, count: Size = 0 } where count <= slots.size
  claim every j in 0..@count {
    every i in 0..j { @slots[i].end <= @slots[j].start }
  }

pub fn SealList.new(capacity: Size) -> SealList {
  claim result.room() == capacity

  SealList { slots: List.filled(capacity, Extent { start: 0, end: 1 }) }
}

// Returns whether a block is clear of every listed span, or is one of them.
pub inline fn SealList.admits(self, block: Description) -> Bool {
  claim if result and block.state is not :sealed { @is_clear_of(block) }
  claim if @is_clear_of(block) { result }
  claim if result and @start_of(block.start) is some(start) { start == block.start }

  span = @first_past(block.start) else return true
  prove span.start >= block.end() or @has(max(span.start, block.start))
  span.start >= block.end()
    or (block.state is :sealed and span.start == block.start and span.end == block.end())
}

// Returns the start of the listed span that a granule lies in.
pub fn SealList.start_of(self, granule: Granule) -> Granule? {
  claim (result is not none) == @has(granule)

  span = try @first_past(granule)
  if span.start <= granule { span.start } else { none }
}

// Lists a span in place of any that it takes in, or else in a slot of its own if one is left.
pub fn SealList.add(edit self, span: Description) {
  claim @includes(old self)
  claim if (old self).room() > 0 { @covers(span) }
  claim @room() >= (old self).room() - 1
  claim every granule: Granule {
    if @has(granule) {
      (old self).has(granule) or span.start <= granule < span.end()
    }
  }

  first = @count_before(span.start)
  past = first + @slots[first..@count].partition_point(each => each.start < span.end())
  if first == past and @count == @slots.size { return }

  start = if first < past { min(span.start, @slots[first].start) } else { span.start }
  end = if first < past { max(span.end(), @slots[past - 1].end) } else { span.end() }
  spec before = self
  @slots.copy_items(past, first + 1, @count - past)
  @slots[first] = Extent { start, end }
  @count += first + 1 - past

  // Each span that was listed is inside one that still is.
  prove every i in 0..before.count {
    now = @slots[if i < first { i } else if i < past { first } else { i + first + 1 - past }]
    now.start <= before.slots[i].start and before.slots[i].end <= now.end
  }
}

// Returns the first listed span that ends after this granule starts.
inline fn SealList.first_past(self, granule: Granule) -> Extent? {
  index = @count_before(granule)
  if index < @count { @slots[index] } else { none }
}

inline fn SealList.count_before(self, granule: Granule) -> Size {
  @slots[..@count].partition_point(each => each.end <= granule)
}

pub spec fn SealList.room(self) -> Int { @slots.size - @count }

pub spec fn SealList.has(self, granule: Int) -> Bool {
  any i in 0..@count { @slots[i].start <= granule < @slots[i].end }
}

pub spec fn SealList.covers(self, span: Description) -> Bool {
  every granule in span.start..span.end() { @has(granule) }
}

pub spec fn SealList.is_clear_of(self, block: Description) -> Bool {
  every granule in block.start..block.end() { not @has(granule) }
}

pub spec fn SealList.includes(self, before: SealList) -> Bool {
  every granule: Granule {
    if before.has(granule) { @has(granule) }
  }
}
