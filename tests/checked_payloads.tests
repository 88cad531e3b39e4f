// `read` and `write` refuse what has been damaged, and only that.

import spareheap { Block, SpareHeap, Totals }
import ./drills { contents, counting, events, flip_bytes, logged, with_all_room, with_table }

test "one flipped bit doesn't turn 212 bar into 612" {
  var heap = SpareHeap(4096)
  reading = heap.allocate_checked(16)
  expect reading.offset == 520 and heap.read(reading, 0, 16) == List.filled(16, u8(0))
  heap.write(reading, 0, "pressure 212 bar")
  expect heap.read(reading, 0, 16).utf8_lossy() == "pressure 212 bar"

  flip_bytes(edit heap, [529])
  expect heap.read(reading, 0, 16) fails :damaged
  expect events(edit heap) is [:damaged(Block { offset: 520, .. })]
  expect heap.totals() == Totals { damaged: 1 }
  expect heap.memory()[520..536].utf8_lossy() == "pressure 612 bar"
}

test "a stray frame isn't read as good, though it and the right one end in their own CRC-32C" {
  frame = concat(["pressure 212 bar", [0x90, 0x12, 0xef, 0x8e]])
  var heap = SpareHeap(4096)
  reading = heap.allocate_checked(20)
  expect reading.offset == 520
  heap.write(reading, 0, frame)

  heap.memory()[520..540].copy_from(concat(["pressure 612 bar", [0x41, 0xd7, 0x0f, 0x2b]]))
  expect heap.read(reading, 0, 16) fails :damaged
  expect logged(edit heap) == ["found damage in 44 bytes at 520"]
  heap.write(reading, 0, frame)
  expect heap.read(reading, 0, 20) == frame
}

test "failures come in order, and a damaged block's room is reused for either kind" {
  var (heap, block) = with_table()
  flip_bytes(edit heap, [530, 590])
  expect heap.read(block, 193, 8) fails :out_of_range
  expect heap.write(block, 1, counting(0, 200)) fails :out_of_range
  expect heap.read(block, 201, 0) fails :out_of_range
  expect heap.read(block, 1 << 56, 1 << 56) fails :out_of_range
  expect heap.read(block, 200, 0).is_empty()
  expect heap.write(block, each(0, 70, 200), []) succeeds
  expect heap.bytes(block) fails :wrong_kind
  expect logged(edit heap) == []

  expect heap.read(block, 0, 200) fails :damaged
  expect logged(edit heap) == ["found damage in 128 bytes at 520"]
  heap.free(block)
  expect heap.read(block, 0, each(200, 201)) fails :not_found
  expect heap.write(block, 0, [1]) fails :not_found

  plain = heap.allocate(200)
  expect plain.offset == 520 and heap.bytes(plain).size == 200
  expect heap.read(plain, 0, each(200, 201)) fails :wrong_kind
  expect heap.write(plain, 0, [1]) fails :wrong_kind
  heap.free(plain)

  again = heap.allocate_checked(200)
  expect again.offset == 520 and heap.read(again, 0, 200) == List.filled(200, u8(0))
}

test "a piece stays damaged until it's replaced, even if all of memory changes back" {
  var heap = SpareHeap(4096)
  blocks = List.filled_by(4, _ => heap.allocate_checked(each(1, 12, 64)))
  block = blocks[each(1, 2)]
  before = copy heap.memory()
  flip_bytes(edit heap, [block.offset])
  expect heap.read(block, 0, 1) fails :damaged

  heap.memory().copy_from(before)
  for other in blocks {
    expect (heap.read(other, 0, 1) fails :damaged) == (other == block)
  }

  heap.write(block, 0, counting(0, block.size))
  expect heap.read(block, 0, block.size) == counting(0, block.size)
  expect heap.totals() == Totals { damaged: 1 }

  flip_bytes(edit heap, [block.offset])
  expect heap.read(block, 0, 1) fails :damaged
  expect heap.totals() == Totals { damaged: 2 }
}

test "a call logs each run of pieces that's newly found" {
  var (heap, block) = with_table()
  flip_bytes(edit heap, [590])
  expect heap.read(block, 64, 1) fails :damaged
  flip_bytes(edit heap, [520, 650, 719])
  expect heap.read(block, 0, 200) fails :damaged
  expect logged(edit heap) == [
    "found damage in 64 bytes at 584",
    "found damage in 64 bytes at 520",
    "found damage in 96 bytes at 648",
  ]
}

test "a write checks the pieces at both of its ends, and not those between" {
  var (heap, block) = with_table()
  flip_bytes(edit heap, [530, 590, 650])
  before = copy heap.memory()
  size = each(10, 70)
  expect heap.write(block, 60, counting(0, size)) fails :damaged
  expect heap.memory() == before
  if size == 10 {
    expect logged(edit heap) == ["found damage in 128 bytes at 520"]
  } else {
    expect logged(edit heap)
      == ["found damage in 64 bytes at 520", "found damage in 64 bytes at 648"]
  }
}

test "a change through what `read` lends is damage" {
  var (heap, block) = with_table()
  heap.read(block, 0, 8)[3] = 9
  expect heap.read(block, 0, 8) fails :damaged
}

test "a survey's block reaches the pieces, and not their checks" {
  var (heap, block) = with_table()
  whole = heap.survey()[0].block
  expect heap.read(whole, 0, 200) == counting(0, 200)
  expect heap.read(whole, 0, whole.size) fails :out_of_range
  expect heap.write(whole, whole.size - 1, [1]) fails :out_of_range
  heap.write(whole, 199, [7])
  expect heap.read(block, 198, 2) == [198, 7] and logged(edit heap) == []
}

test "another block's pieces and checks don't pass, and nor do zeros" {
  var heap = SpareHeap(4096)
  (first, second) = (heap.allocate_checked(64), heap.allocate_checked(64))
  heap.write(first, 0, "a".repeat(64))
  heap.write(second, 0, "b".repeat(64))
  copied = copy contents(heap, with_all_room(heap, first))
  contents(edit heap, with_all_room(heap, second)).copy_from(copied)
  expect heap.read(first, 0, 64).utf8_lossy() == "a".repeat(64)
  expect heap.read(second, 0, 64) fails :damaged

  contents(edit heap, with_all_room(heap, first)).fill(0)
  expect heap.read(first, 0, 64) fails :damaged
}

test "pieces and checks from the same place under another key don't pass" {
  var (first, block) = with_table(key: 1)
  var (second, _) = with_table(key: 2)
  first.write(block, 0, "a".repeat(200))
  whole = with_all_room(first, block)
  contents(edit second, whole).copy_from(contents(first, whole))
  for at in 0..200 by 64 { expect second.read(block, at, 1) fails :damaged }
}
