import spareheap { Block, Record, SpareHeap }
import ./drills { events, has_pattern, offset_of, overwrite_records, packed }

test "one block can take the whole heap, and no more" {
  capacity = each(32, 64, 1000 * 32, 1023 * 32)
  var heap = SpareHeap(capacity + each(0, 31))
  expect heap.allocate(capacity - 15) fails :full
  expect heap.allocate(1 << 56) fails :full
  block = heap.allocate(capacity - 16)
  expect heap.bytes(block).size == capacity - 16 and block.offset % 8 == 0
  expect heap.allocate(0) fails :full
}

test "freed neighbors are joined, in whatever order they're freed" {
  var (heap, blocks) = packed([0, 100, 16, 17])
  for left in reverse 1..=4 { heap.free(blocks.remove(each(0..left))) }
  expect heap.allocate(256 - 16) succeeds
  expect events(edit heap) == []
}

test "a block that was freed is refused, even once it's inside a new one" {
  var (heap, blocks) = packed([16, 16, 16])
  heap.free(blocks[1])
  expect heap.free(blocks[1]) fails :not_found
  heap.free(blocks[0])
  heap.free(blocks[2])
  _ = heap.allocate(80)
  before = copy heap.memory()
  for block in blocks {
    expect heap.free(block) fails :not_found
    expect heap.bytes(block) fails :not_found
  }

  expect heap.memory() == before and events(edit heap) == []
}

test "a made-up block is refused, and nothing is written" {
  var (heap, blocks) = packed([112, 16])
  before = copy heap.memory()
  for offset in 0..before.size + 64 {
    for size in [0, 48, 1 << 56] {
      if offset == blocks[1].offset and size == 0 { continue }
      expect heap.free(Block { offset, size }) fails :not_found
    }
  }

  expect heap.memory() == before and events(edit heap) == []
}

test "using a block repairs it" {
  var (heap, blocks) = packed([48, 48, 48])
  before = copy heap.memory()
  record = each(Record.all)
  overwrite_records(edit heap, blocks[1], [record])
  expect heap.bytes(blocks[1]).size == 48
  expect heap.memory() == before
  expect events(edit heap) == [:repaired(blocks[1], record)]
}

test "freeing a block repairs it and both of its neighbors, live or free" {
  var (heap, blocks) = packed([each(16, 80), 48, each(16, 80)])
  if each(false, true) {
    for side in [0, 2] { heap.free(blocks[side]) }
  }

  var twin = copy heap
  victim = blocks[each(0..3)]
  record = each(Record.all)
  overwrite_records(edit heap, victim, [record])
  heap.free(blocks[1])
  twin.free(blocks[1])
  expect heap.memory() == twin.memory()
  expect events(edit heap) == [:repaired(victim, record)]
}

test "allocating repairs the free block that it takes" {
  var (heap, blocks) = packed([48, 208, 48])
  heap.free(blocks[1])
  record = each(Record.all)
  overwrite_records(edit heap, blocks[1], [record])
  expect heap.allocate(10).offset == blocks[1].offset
  expect events(edit heap) == [:repaired(blocks[1], record)]
}

test "an overrun through a footer and the next header costs nothing" {
  var (heap, blocks) = packed([48, 48])
  heap.memory()[blocks[0].offset + 48..][..16].fill('x')
  heap.free(blocks[0])
  expect events(edit heap) == [:repaired(blocks[0], :footer), :repaired(blocks[1], :header)]
  expect has_pattern(heap, blocks[1])
}

test "a block's old header, which calls it free, doesn't get it allocated twice" {
  var heap = SpareHeap(64)
  before = copy heap.memory()
  first = heap.allocate(16)
  second = heap.allocate(16)
  header = offset_of(heap, first, :header)
  heap.memory()[header..][..8].copy_from(before[header..][..8])
  heap.free(second)
  expect heap.allocate(48) fails :full
  expect events(edit heap) == [:repaired(first, :header)]
}

test "a neighbor whose signpost is damaged is found by its footer, repaired and joined" {
  var (heap, blocks) = packed([80, 16])
  heap.free(blocks[0])
  heap.memory()[8..12].fill(each(0, 4, 0xff))
  heap.free(blocks[1])
  expect events(edit heap) == [:repaired(blocks[0], :directory)]
  expect heap.allocate(112) succeeds
}

test "no record outlives its block, to side with an old one that's written back" {
  var (heap, blocks) = packed([16, 48, 16])
  before = copy heap.memory()
  for i in [0, 2, 1] { heap.free(blocks[i]) }
  _ = heap.allocate(112)
  record = each(Record.all)
  offset = offset_of(heap, blocks[1], record)
  size = if record is :directory { 4 } else { 8 }
  heap.memory()[offset..][..size].copy_from(before[offset..][..size])
  expect heap.free(blocks[1]) fails :not_found
  expect events(edit heap) == []
}
