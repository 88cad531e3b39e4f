// Scribbles anywhere in a busy heap, with no regard for where records lie, and looks only for harm.

import random { Rng }
import spareheap { Block, Record, SpareHeap }
import ./drills { events, exhaust, offset_of }

type Storm {
  heap: SpareHeap,
  rng: Rng,
  // What the owners and the stray writes have put in memory. The heap's own writes aren't in it.
  shadow: List<u8>,
  owned: List<Block> = [],
  sealed: List<Block> = [],
  // The share of new blocks that are checked, and what was last written to each that's owned.
  checked_share: F64,
  written: Map<Block, List<u8>> = Map(),
  // The offsets of the bytes that `flip_row` has flipped a bit in, and that bit.
  flipped: List<(Size, u8)> = [],
}

fn overlap(a: Block, b: Block) -> Bool {
  a.offset - 8 < b.offset + b.size + 8 and b.offset - 8 < a.offset + a.size + 8
}

fn covers(outer: Block, inner: Block) -> Bool {
  outer.offset <= inner.offset and inner.offset + inner.size <= outer.offset + outer.size
}

fn Storm.put(edit self, offset: Size, bytes: [u8]) {
  @heap.memory()[offset..][..bytes.size].copy_from(bytes)
  @shadow[offset..][..bytes.size].copy_from(bytes)
}

fn Storm.read_log(edit self) {
  for event in events(edit @heap) {
    if event is :sealed(span) { @sealed.push(span) }
  }
}

fn Storm.allocate(edit self) {
  size = @rng.below(if @rng.chance(0.05) { 12_000 } else { 150 })
  is_checked = @checked_share > 0.0 and @rng.chance(@checked_share)
  block = (if is_checked { @heap.allocate_checked(size) } else { @heap.allocate(size) }) catch _ {
    return
  }

  @read_log()
  expect not (@owned + @sealed).any(other => overlap(block, other))
  @owned.push(block)
  if not is_checked { return @put(block.offset, @rng.bytes(size)) }
  @written[block] = List.filled(size, u8(0))
  @shadow[block.offset..][..size].fill(0)
}

// Writes part of a checked block, and reads each piece of it. Anything may be refused.
fn Storm.use_checked(edit self) {
  block = @rng.choice(@written.keys()) else return
  at = @rng.below(block.size + 1)
  data = @rng.bytes(@rng.below(block.size - at + 1))
  if @heap.write(block, at, data) succeeds {
    @written[block][at..][..data.size].copy_from(data)
    @shadow[block.offset + at..][..data.size].copy_from(data)
  }

  for from in 0..block.size by 64 {
    size = min(64, block.size - from)
    bytes = @heap.read(block, from, size) catch :damaged | :not_found { continue }
    expect bytes == @written[block][from..][..size]
  }
}

fn Storm.free(edit self) {
  if @owned.is_empty() { return }
  i = @rng.below(@owned.size)
  @heap.free(@owned[i]) catch _ { return }
  _ = @written.swap_remove(@owned.remove(i))
}

fn Storm.resize(edit self) {
  if @owned.is_empty() { return }
  i = @rng.below(@owned.size)
  size = @rng.below(if @rng.chance(0.05) { 12_000 } else { 150 })
  block = @heap.resize(@owned[i], size) catch _ { return }
  before = @owned.remove(i)
  @read_log()
  expect not (@owned + @sealed).any(other => overlap(block, other))
  @owned.push(block)

  kept = min(before.size, size)
  @shadow.copy_items(before.offset, block.offset, kept)
  written =
    @written.swap_remove(before) else return @put(block.offset + kept, @rng.bytes(size - kept))
  @written[block] = written[..kept] + List.filled(size - kept, u8(0))
  @shadow[block.offset..][kept..size].fill(0)
}

fn Storm.scribble(edit self) {
  size = 1 + @rng.below(if @rng.chance(0.2) { 300 } else { 20 })

  // Most of a heap is payload, so half of the writes are aimed near a block's edge.
  var offset = @rng.below(@shadow.size - size + 1)
  if @rng.chance(0.5) and @rng.choice(@owned) is some(block) {
    offset = (block.offset - @rng.below(40)).clamp(0, @shadow.size - size)
  }

  // Copies only go forward, since one that came back could restore two old records together.
  @put(offset, match @rng.below(5) {
    0 => List.filled(size, u8(0))
    1 => List.filled(size, u8(@rng.below(256)))
    2 => List.filled_by(size, i => if (offset + i) % 4 == 0 { u8(@rng.below(16)) } else { 0 })
    3 => copy @heap.memory()[max(0, offset - 32 * @rng.below(8))..][..size]
    else => @rng.bytes(size)
  })
}

fn Storm.flip(edit self, offset: Size, bit: u8) { @put(offset, [@heap.memory()[offset] ^ bit]) }

// Flips a bit in most of the records of a few blocks in a row.
fn Storm.flip_row(edit self) {
  row = @owned.sorted_by(block => block.offset)
  for block in row[@rng.below(row.size + 1)..].first_items(4) {
    for record in Record.all {
      if @rng.chance(0.2) { continue }
      start = offset_of(@heap, block, record)
      (offset, bit) = (start + @rng.below(4), u8(1) << @rng.below(8))
      @flip(offset, bit)
      @flipped.push((offset, bit))
    }
  }
}

// Flips some of those bits again, whatever the heap has put there since.
fn Storm.flip_back(edit self) {
  for _ in 0..@rng.below(@flipped.size + 1) {
    (offset, bit) = @flipped.swap_remove(@rng.below(@flipped.size))
    @flip(offset, bit)
  }
}

fn Storm.expect_payloads_untouched(self) {
  for block in @owned {
    expect @heap.memory()[block.offset..][..block.size] == @shadow[block.offset..][..block.size]
  }
}

// After a patrol, every byte is accounted for, and there's nothing left to mend.
fn Storm.expect_recovery(edit self, capacity: Size) {
  spans = @heap.survey()
  @read_log()
  expect spans.sum(span => span.block.size + 16) == capacity
  for span in spans {
    expect (span.state is :sealed) == @sealed.any(sealed => overlap(sealed, span.block))
    owners = @owned.filter(block => overlap(block, span.block))
    match span.state {
      :free => expect owners == []
      :live => expect owners.size == 1 and covers(span.block, owners[0])
      :sealed => expect owners.all(block => covers(span.block, block))
    }
  }

  expect @heap.survey() == spans
  room = spans.filter(span => span.state is :free).sum(span => span.block.size + 16)
  expect exhaust(edit @heap).size * 32 == room
  expect @heap.allocate(0) fails :full
  expect events(edit @heap) == [] and @heap.totals().missed == 0
}

fn weather(seed: u64, key: u64, checked_share: F64, harm: fn(edit Storm)) {
  var rng = random.new(seed)
  capacity = [1024, 8192, 32_768][rng.below(3)]
  scribbles = [1, 4, 15][rng.below(3)]
  heap = SpareHeap(capacity, log_capacity: 2048, key: key)
  var storm = Storm { shadow: copy heap.memory(), heap, rng, checked_share }
  for _ in 0..300 {
    match storm.rng.below(100) {
      n if n < scribbles => harm(edit storm)
      0..=54 => storm.allocate()
      55..=84 => storm.free()
      else => _ = storm.heap.patrol(storm.rng.below(6))
    }

    if storm.rng.chance(0.2) { storm.resize() }
    storm.use_checked()
    storm.read_log()
    storm.expect_payloads_untouched()
  }

  storm.expect_recovery(capacity)
  storm.expect_payloads_untouched()
}

test "stray writes never lead the heap to harm a payload or reuse a sealed span" (
  seed: u64,
  key: u64,
) {
  weather(seed, key, 0.0, (edit storm) => storm.scribble())
}

test "bits that flip and flip back never lead the heap to harm a payload or reuse a sealed span" (
  seed: u64,
  key: u64,
) {
  weather(seed, key, 0.0, (edit storm) => match storm.rng.below(5) {
    0 => storm.scribble()
    1 | 2 => storm.flip_row()
    else => storm.flip_back()
  })
}

test "stray writes and flipped bits never make `read` give anything but what was written" (
  seed: u64,
  key: u64,
) {
  weather(seed, key, 0.7, (edit storm) => match storm.rng.below(5) {
    0..=2 => storm.scribble()
    3 => storm.flip_row()
    else => storm.flip_back()
  })
}
