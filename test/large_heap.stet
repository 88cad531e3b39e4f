// Damages heaps of a million blocks, and checked blocks of two million pieces.

import spareheap { Record, SpareHeap }

const block_count = 1_000_000
const long_span = 128 << 20

data Wrong { what: Text }

fn check(holds: Bool, what: Str) {
  if not holds { fail Wrong { what } }
}

fn flip_record(edit heap: SpareHeap, block: spareheap.Block, record: Record) {
  offset = heap.record_offset(block, record) else panic("the block is in the heap")
  heap.memory()[offset] ^= 0x40
}

fn steps_in_a_round(edit heap: SpareHeap) -> Int {
  var steps = 1
  while not heap.patrol(1) { steps += 1 }
  steps
}

// Damages a record of every block, loses a span of 128 MiB, and checks that a patrol puts it right
// in the number of steps that's promised.
fn repair_every_block() {
  var heap = SpareHeap(long_span + block_count * 128)
  lost = heap.allocate(long_span - 16)
  blocks = List.filled_by(block_count, _ => heap.allocate(112))
  for i, block in blocks {
    if i % 2 == 0 { heap.bytes(block).fill(u8.wrap(i)) } else { heap.free(block) }
  }

  for i, block in blocks { flip_record(edit heap, block, Record.all[i % 3]) }
  for record in [Record.header, :directory] { flip_record(edit heap, lost, record) }

  steps = steps_in_a_round(edit heap)
  check(steps == block_count + long_span / 8192, "a round took {steps} steps")
  check(heap.totals().repairs == block_count, "there were {heap.totals().repairs} repairs")
  check(heap.totals().seals == 1 and heap.totals().cut_links == 0, "more than one span was lost")

  for i in 0..block_count by 2 {
    check(heap.bytes(blocks[i]).all(byte => byte == u8.wrap(i)), "a payload changed")
    heap.free(blocks[i])
  }

  rest = heap.allocate(block_count * 128 - 16)
  check(rest.offset == lost.offset + long_span, "the sealed span was allocated")
}

// Seals every other block, and then writes back old copies of the memory.
fn keep_every_seal() {
  var heap = SpareHeap(block_count * 32)
  when_empty = copy heap.memory()
  blocks = List.filled_by(block_count, _ => heap.allocate(16))
  when_full = copy heap.memory()
  for i in 0..block_count by 2 {
    for record in [Record.header, :directory] { flip_record(edit heap, blocks[i], record) }
  }

  heap.patrol_all()
  check(heap.totals().seals == block_count / 2, "there were {heap.totals().seals} seals")

  heap.memory().copy_from(when_full)
  for i, block in blocks {
    var is_refused = false
    heap.free(block) catch :sealed { is_refused = true }
    check(is_refused == (i % 2 == 0), "{block} was wrongly refused or accepted")
  }

  // This copy has one free block, with all of the seals inside it.
  heap.memory().copy_from(when_empty)
  check(heap.survey().map(span => span.state) == [:sealed], "a sealed span is free again")
}

// Damages every other piece of a block of 128 MiB, has the patrol find them, and replaces them.
fn check_every_piece() {
  var heap = SpareHeap(long_span + long_span / 8)
  block = heap.allocate_checked(long_span)
  contents = List.filled_by(long_span, i => u8.wrap(i / 64))
  heap.write(block, 0, contents)
  for at in 0..long_span by 128 { heap.memory()[block.offset + at + at / 128 % 64] ^= 0x04 }

  steps = steps_in_a_round(edit heap)
  check(steps == long_span / 8192 + 1, "a round took {steps} steps")
  check(heap.totals().damaged == long_span / 128, "{heap.totals().damaged} pieces were damaged")

  for at in 0..long_span by 64 {
    var is_refused = false
    _ = heap.read(block, at, 64) catch :damaged { is_refused = true }
    check(is_refused == (at % 128 == 0), "the piece at {at} was wrongly refused or accepted")
    if is_refused { heap.write(block, at, contents[at..at + 64]) }
  }

  check(heap.read(block, 0, long_span) == contents, "the payload isn't what was written")
  check(heap.totals().damaged == long_span / 128, "a piece was logged twice")
}

// Moves a damaged block of 128 MiB, trims it, and grows it back where it is.
fn resize_every_piece() {
  var heap = SpareHeap(long_span * 2 + long_span / 4)
  first = heap.allocate_checked(long_span)
  _ = heap.allocate(16)
  contents = List.filled_by(long_span, i => u8.wrap(i / 64))
  heap.write(first, 0, contents)
  for at in 0..long_span by 128 { heap.memory()[first.offset + at] ^= 0x04 }

  moved = heap.resize(first, long_span + 64)
  block = heap.resize(heap.resize(moved, long_span / 2), long_span)
  check(moved.offset > first.offset and block.offset == moved.offset, "it ended up as {block}")
  for at in 0..long_span / 2 by 64 {
    is_intact = (heap.read(block, at, 64) == contents[at..at + 64]) catch :damaged { false }
    check(is_intact == (at % 128 != 0), "the piece at {at} was wrongly refused or accepted")
  }

  check(heap.read(block, long_span / 2, long_span / 2).all(byte => byte == 0), "it grew with data")
  heap.patrol_all()
  check(heap.totals().damaged == long_span / 128, "{heap.totals().damaged} pieces were logged")
}

fn main() {
  repair_every_block()
  keep_every_seal()
  check_every_piece()
  resize_every_piece()
}
