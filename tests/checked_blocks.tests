// A checked block is allocated, found and freed like any other.

import spareheap { Block, Record, Span, SpareHeap }
import ./drills { events, exhaust, losses, overwrite_records, packed }

test "a checked block is all zeros, and takes no more room than 8 bytes for each piece" {
  for size in 0..700 {
    room = size + 8 * size.ceil_div(64)
    var (heap, blocks) = packed([room])
    heap.free(blocks[0])
    block = heap.allocate_checked(size)
    expect block == Block { offset: blocks[0].offset, size }
    expect heap.memory()[block.offset..][..size].all(byte => byte == 0)
  }
}

test "allocate_checked fails as allocate does" {
  var (heap, blocks) = packed([32 * 300 - 16])
  expect heap.allocate_checked(each(0, 1, 1 << 56)) fails :full
  heap.free(blocks[0])
  overwrite_records(edit heap, blocks[0], [:header, :footer])
  expect heap.allocate_checked(16) fails :needs_patrol
}

test "a checked block isn't lent, and its room can be reused for a plain one" {
  var heap = SpareHeap(4096)
  checked = heap.allocate_checked(each(0, 8, 16, 200))
  whole = heap.survey()[0].block
  expect heap.bytes(checked) fails :wrong_kind
  expect heap.bytes(whole) fails :wrong_kind

  heap.free(each(checked, whole))
  expect heap.free(checked) fails :not_found
  expect heap.bytes(checked) fails :not_found
  plain = heap.allocate(each(checked.size, whole.size))
  expect plain.offset == checked.offset and heap.bytes(plain).size == plain.size
  heap.free(plain)
  expect exhaust(edit heap).size == 128 and events(edit heap) == []
}

test "a checked block's records are found and repaired, by its own size or a survey's" {
  var heap = SpareHeap(4096)
  blocks = List.filled_by(3, _ => heap.allocate_checked(each(8, 16, 200)))
  whole = heap.survey()[1].block
  before = copy heap.memory()
  record = each(Record.all)
  overwrite_records(edit heap, each(blocks[1], whole), [record])
  expect heap.bytes(blocks[1]) fails :wrong_kind
  expect events(edit heap) == [:repaired(whole, record)] and heap.memory() == before
}

test "a checked block without two good records is sealed" {
  var heap = SpareHeap(4096)
  block = heap.allocate_checked(each(8, 200))
  whole = heap.survey()[0].block
  overwrite_records(edit heap, block, each(losses))
  expect heap.free(block) fails :sealed
  expect heap.bytes(block) fails :sealed
  expect events(edit heap) == [:sealed(whole)]
  expect heap.survey()[0] == Span { block: whole, state: :sealed }
}

test "a plain block is plain, even if an old copy of memory puts it where a checked one was" {
  var heap = SpareHeap(4096)
  when_empty = copy heap.memory()
  checked = heap.allocate_checked(each(8, 200))
  whole = heap.survey()[0].block
  heap.memory().copy_from(when_empty)
  heap.patrol_all()
  plain = heap.allocate(each(checked.size, whole.size))
  expect plain.offset == checked.offset and heap.bytes(plain).size == plain.size
}
