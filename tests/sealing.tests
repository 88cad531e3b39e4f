import spareheap { Block, Record, SpareHeap }
import ./drills { events, exhaust, has_pattern, losses, overwrite_records, packed }

test "a live block without two good records is sealed, alone and with its payload untouched" {
  var (heap, blocks) = packed([48, each(16, 400), 48])
  lost = blocks.remove(each(0..3))
  overwrite_records(edit heap, lost, each(losses))
  expect heap.free(lost) fails :sealed
  expect heap.bytes(lost) fails :sealed
  for block in blocks { heap.free(block) }
  expect events(edit heap) == [:sealed(lost)]
  expect exhaust(edit heap).size == blocks.sum(block => (block.size + 16) / 32)
  expect has_pattern(heap, lost)
}

test "a free block without two good records is sealed, and another is allocated" {
  var (heap, blocks) = packed([48, 16, 48, 16])
  heap.free(blocks[0])
  heap.free(blocks[2])
  overwrite_records(edit heap, blocks[2], each(losses))
  expect heap.allocate(48) == blocks[0]
  expect events(edit heap) == [:sealed(blocks[2])]
  expect exhaust(edit heap) == []
}

test "lost neighbors are sealed as one span, which ends at a block that can be repaired" {
  var (heap, blocks) = packed([16, 48, 48, 16])
  for lost in [1, 2] { overwrite_records(edit heap, blocks[lost], each(losses)) }
  record = each(Record.all)
  overwrite_records(edit heap, blocks[3], [record])

  // Until the first is sealed, nothing shows that a block ever started where the second did.
  expect heap.free(blocks[2]) fails :not_found
  expect heap.free(blocks[1]) fails :sealed
  expect heap.free(blocks[2]) fails :sealed
  expect heap.free(blocks[3]) succeeds
  span = Block { offset: blocks[1].offset, size: 112 }
  expect events(edit heap) == [:sealed(span), :repaired(blocks[3], record)]
  expect has_pattern(heap, blocks[1]) and has_pattern(heap, blocks[2])
}

test "a sealed span's own records are repaired, or it's sealed again" {
  var (heap, blocks) = packed([48, 16])
  overwrite_records(edit heap, blocks[0], [:header, :footer])
  expect heap.free(blocks[0]) fails :sealed
  sealed = copy heap.memory()
  overwrite_records(edit heap, blocks[0], each(losses + [[:header], [:footer], [:directory]]))
  expect heap.free(blocks[0]) fails :sealed
  expect heap.memory() == sealed
}

test "a block in a sealed span stays there, even if its flipped bits flip back" {
  var (heap, blocks) = packed([16, 48, 16])
  before = copy heap.memory()
  for block in blocks { overwrite_records(edit heap, block, [:header, :directory]) }
  expect heap.free(blocks[0]) fails :sealed
  header = blocks[1].offset - 8
  heap.memory()[header..][..8].copy_from(before[header..][..8])
  expect heap.free(blocks[1]) fails :sealed
  expect exhaust(edit heap) == []
}

test "a span that's too long for one call to seal is out of use all the same" {
  var (heap, blocks) = packed([32 * 300 - 16, 16, 32 * 300 - 16])
  heap.free(blocks[2])
  loss = each(losses)
  for lost in [0, 2] { overwrite_records(edit heap, blocks[lost], loss) }
  expect heap.free(blocks[0]) fails :sealed
  expect heap.allocate(16) fails :needs_patrol
  heap.free(blocks[1])
  expect exhaust(edit heap) == [blocks[1]]
  expect events(edit heap) == [] and has_pattern(heap, blocks[0])
}

// This number, twice over, is a valid header for a free block that would start 25,167 granules in.
test "a lost buffer that's filled with one number is sealed whole" {
  var heap = SpareHeap(2 << 20)
  buffer = heap.allocate((2 << 20) - 16)
  for at in 0..buffer.size by 4 { heap.bytes(buffer).store_le32(at, 44_777) }
  readings = copy heap.bytes(buffer)
  overwrite_records(edit heap, buffer, each(losses))
  heap.patrol_all()
  expect events(edit heap) == [:sealed(buffer)]
  expect heap.allocate(0) fails :full
  expect heap.memory()[buffer.offset..][..buffer.size] == readings
}
