// A plain block changes its size where it is if it can, and otherwise moves.

import spareheap { Block, Record, Span, SpareHeap }
import ./drills { events, exhaust, has_pattern, losses, overwrite_records, packed, pattern }

fn span(offset: Size, size: Size, state: spareheap.State) -> Span {
  Span { block: Block { offset, size }, state }
}

test "a block grows into the free one after it, and moves when that's taken" {
  var heap = SpareHeap(4096)
  first = heap.allocate(16)
  expect first.offset == 520
  heap.bytes(first).copy_from("pressure 212 bar")
  grown = heap.resize(first, 100)
  expect grown == Block { offset: 520, size: 100 }
  expect heap.bytes(grown).size == 100 and heap.bytes(grown).starts_with("pressure 212 bar")
  expect heap.allocate(16).offset == 648

  moved = heap.resize(grown, 200)
  expect moved == Block { offset: 680, size: 200 }
  expect heap.bytes(moved).starts_with("pressure 212 bar")
  expect heap.bytes(grown) fails :not_found
  expect heap.survey()
    == [span(520, 112, :free), span(648, 16, :live), span(680, 208, :live), span(904, 3696, :free)]
  expect events(edit heap) == []
}

test "a block is trimmed in a full heap, and a size of 0 doesn't free it" {
  var heap = SpareHeap(4096)
  whole = heap.allocate(4080)
  trimmed = heap.resize(whole, 16)
  expect trimmed == Block { offset: 520, size: 16 }
  expect heap.allocate(4048).offset == 552
  empty = heap.resize(trimmed, 0)
  expect empty == Block { offset: 520, size: 0 } and heap.bytes(empty).is_empty()
  heap.free(empty)
  expect heap.resize(empty, 16) fails :not_found
}

test "a block that has no room to grow is left as it was" {
  var heap = SpareHeap(4096)
  (first, second) = (heap.allocate(2000), heap.allocate(16))
  expect first.offset == 520 and second.offset == 2536
  heap.bytes(first).fill(0xff)
  before = copy heap.memory()
  expect heap.resize(first, each(3000, 4081, 1 << 56)) fails :full
  expect heap.bytes(first) == List.filled(2000, u8(0xff)) and heap.memory() == before

  heap.free(second)
  grown = heap.resize(first, 4080)
  expect grown == Block { offset: 520, size: 4080 }
  expect heap.bytes(grown)[..2000] == List.filled(2000, u8(0xff))
}

test "a bad header is repaired first" {
  var heap = SpareHeap(4096)
  first = heap.allocate(16)
  expect first.offset == 520 and heap.allocate(16).offset == 552
  heap.memory()[519] ^= 0x04
  expect heap.resize(first, 10) == Block { offset: 520, size: 10 }
  expect events(edit heap) == [:repaired(first, :header)]
}

test "a block that `free` would refuse is refused in the same way" {
  var (heap, blocks) = packed([48, 48, 48])
  size = each(0, 48, 100, 1 << 56)
  expect heap.resize(Block { ..blocks[0], size: 100 }, size) fails :not_found
  expect heap.resize(Block { offset: each(0, 1 << 56), size: 48 }, size) fails :not_found

  heap.free(blocks[2])
  overwrite_records(edit heap, blocks[1], each(losses))
  expect heap.resize(blocks[1], size) fails :sealed
  expect events(edit heap) == [:sealed(blocks[1])] and has_pattern(heap, blocks[1])
}

test "the block after a resized one is repaired before it's joined to either part" {
  var (heap, blocks) = packed([48, 48, 16])
  heap.free(blocks[1])
  record = each(Record.all)
  overwrite_records(edit heap, blocks[1], [record])
  (size, left) = each((16, 3), (80, 1), (112, 0))
  expect heap.resize(blocks[0], size) == Block { ..blocks[0], size }
  expect exhaust(edit heap).size == left
  expect events(edit heap) == [:repaired(blocks[1], record)]
}

test "a lost block after a resized one is sealed, and never grown into" {
  var (heap, blocks) = packed([48, 48, 16, 200])
  for i in [1, 3] { heap.free(blocks[i]) }
  overwrite_records(edit heap, blocks[1], each(losses))
  (size, offset) = each((16, blocks[0].offset), (80, blocks[3].offset))
  resized = heap.resize(blocks[0], size)
  expect resized.offset == offset and heap.bytes(resized)[..16] == pattern(blocks[0])[..16]
  expect events(edit heap) == [:sealed(blocks[1])]
}

test "resize fails as allocate does when damage hides the room" {
  var (heap, blocks) = packed([16, 16, 200])
  heap.free(blocks[2])
  overwrite_records(edit heap, blocks[2], [:header, :footer])
  expect heap.resize(blocks[0], 100) fails :needs_patrol
  expect heap.bytes(blocks[0]) == pattern(blocks[0])
}

test "a free block before a resized one is only used if it can hold the whole new size" {
  var (heap, blocks) = packed([80, 48])
  heap.free(blocks[0])
  expect heap.resize(blocks[1], 81) fails :full
  moved = heap.resize(blocks[1], 80)
  expect moved.offset == blocks[0].offset and heap.bytes(moved)[..48] == pattern(blocks[1])
  expect heap.allocate(48) == blocks[1]
}

test "the patrol goes on from a boundary that a resize has taken away" {
  var (heap, blocks) = packed([48, 48, 16])
  heap.free(blocks[1])
  expect not heap.patrol(1)
  resized = heap.resize(blocks[0], each(16, 80, 112))
  heap.bytes(resized).fill(0xff)
  expect heap.patrol(3)
  expect events(edit heap) == [] and heap.bytes(resized).all(byte => byte == 0xff)
}

test "a plain block stays plain, even if an old copy of memory puts it where a checked one was" {
  var heap = SpareHeap(4096)
  plain = heap.allocate(16)
  if each(false, true) { _ = heap.allocate(16) }
  before = copy heap.memory()
  _ = heap.allocate_checked(200)
  heap.memory().copy_from(before)
  heap.patrol_all()
  resized = heap.resize(plain, each(240, 272))
  expect heap.bytes(resized).size == resized.size
}
