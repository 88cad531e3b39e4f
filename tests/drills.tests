// Helpers for tests that damage a heap from outside, as a user would.

import spareheap { BadBlock, Block, Event, Record, SpareHeap }

// Fills a heap with blocks of these sizes, each with its own pattern, and leaves no room over.
pub fn packed(sizes: [Size], key: u64 = 0) -> (SpareHeap, List<Block>) {
  var heap = SpareHeap(sizes.sum(size => (size + 16).round_up(32)), key: key)
  blocks = sizes.map(size => heap.allocate(size))
  for block in blocks { heap.bytes(block).copy_from(pattern(block)) }
  (heap, blocks)
}

pub fn pattern(block: Block) -> List<u8> {
  List.filled_by(block.size, i => u8.wrap(block.offset / 32 + i * 7))
}

pub fn has_pattern(heap: SpareHeap, block: Block) -> Bool {
  contents(heap, block) == pattern(block)
}

// Returns a block's bytes straight from memory, so that the heap examines nothing.
pub fn contents(heap: SpareHeap, block: Block) -> edit [u8] {
  heap.memory()[block.offset..][..block.size]
}

pub fn offset_of(heap: SpareHeap, block: Block, record: Record) -> Size {
  heap.record_offset(block, record) else panic("the block is in the heap")
}

// Fills each of these records with a fixed byte. One is repaired, and any two lose the block.
pub fn overwrite_records(edit heap: SpareHeap, block: Block, records: [Record]) {
  for record in records {
    offset = offset_of(heap, block, record)
    heap.memory()[offset..][..if record is :directory { 4 } else { 8 }].fill(0xa5)
  }
}

// Flips a bit of the size in each of these records, so any two lose the block here too. Doing it
// again undoes that, unless one has been rewritten.
pub fn flip_records(edit heap: SpareHeap, block: Block, records: [Record]) {
  for record in records {
    offset = offset_of(heap, block, record)
    heap.memory()[offset] ^= 0x40
  }
}

// Loses a block in another way than `flip_records` does: its header keeps the right size, but has a
// bit flipped in its check, and its directory entry has one flipped far up in its size.
pub fn flip_check_and_entry(edit heap: SpareHeap, block: Block) {
  for (record, byte) in [(Record.header, 7), (:directory, 1)] {
    offset = offset_of(heap, block, record)
    heap.memory()[offset + byte] ^= 0x40
  }
}

// Flips bit 0x04 at each of these offsets in memory, whatever lies there.
pub fn flip_bytes(edit heap: SpareHeap, offsets: [Size]) {
  for offset in offsets { heap.memory()[offset] ^= 0x04 }
}

// Overwrites the directory's cells for all of a span's granules but the first and the last.
pub fn overwrite_inner_cells(edit heap: SpareHeap, span: Block, byte: u8) {
  entry = offset_of(heap, span, :directory)
  heap.memory()[entry + 4..entry + (span.size + 16) / 8 - 4].fill(byte)
}

// Each way to leave a block without two good records.
pub const losses: List<List<Record>> = [
  [:header, :footer],
  [:header, :directory],
  [:footer, :directory],
  [:header, :footer, :directory],
]

// Patrols to the end of the round, this many steps at a time, and returns how many calls that took.
pub fn finish_round(edit heap: SpareHeap, steps: Size = 8) -> Int {
  var calls = 1
  while not heap.patrol(steps) { calls += 1 }
  calls
}

// Allocates the smallest blocks until there's no room.
pub fn exhaust(edit heap: SpareHeap) -> List<Block> {
  var blocks = List<Block>()
  loop {
    blocks.push(heap.allocate(16) catch _ { return blocks })
  }
}

// Returns a live or sealed block as a survey would give it, without patrolling.
pub fn with_all_room(heap: SpareHeap, block: Block) -> Block {
  Block { ..block, size: offset_of(heap, block, :footer) - block.offset }
}

// Returns why `read`, `write`, `resize` and `free` refuse a block, and leaves out any that doesn't.
pub fn refusals(edit heap: SpareHeap, block: Block) -> List<BadBlock> {
  var reasons = List<BadBlock>()
  _ = heap.read(block, 0, 0) catch reason { reasons.push(reason) }
  heap.write(block, 0, []) catch reason { reasons.push(reason) }
  _ = heap.resize(block, 0) catch BadBlock(reason) { reasons.push(reason) }
  heap.free(block) catch reason { reasons.push(reason) }
  reasons
}

// Returns the pieces that `read` refuses.
pub fn refused_pieces(edit heap: SpareHeap, block: Block) -> List<Int> {
  List
    .filled_by(block.size.ceil_div(64), piece => piece)
    .filter(piece => heap.read(block, 64 * piece, 1) fails :damaged)
}

pub fn events(edit heap: SpareHeap) -> List<Event> {
  var found = List<Event>()
  while heap.next_event() is some(event) { found.push(event) }
  found
}

pub fn logged(edit heap: SpareHeap) -> List<Text> { events(edit heap).map(event => "{event}") }

pub fn zeros(size: Size) -> List<u8> { List.filled(size, u8(0)) }

pub fn counting(from: Size, to: Size) -> List<u8> { List.filled_by(to - from, i => u8(from + i)) }

// Makes a heap whose first block is a checked one, with the bytes 0 to 199. Its pieces are at 520,
// 584, 648 and 712.
pub fn with_table(key: u64 = 0) -> (SpareHeap, Block) {
  var heap = SpareHeap(4096, key: key)
  block = heap.allocate_checked(200)
  expect block == Block { offset: 520, size: 200 }
  heap.write(block, 0, counting(0, 200))
  (heap, block)
}
