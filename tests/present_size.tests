// A checked block answers to its present size or to all its room, and ends where that size does.

import spareheap { Block, SpareHeap }
import ./drills { events, flip_bytes, logged }

test "a Block from before a block grew can't pass its damage as good" {
  var heap = SpareHeap(4096)
  short = heap.allocate_checked(16)
  grown = heap.resize(short, 32)
  expect short.offset == 520 and grown.offset == 520
  heap.write(grown, 16, "pressure 212 bar")
  flip_bytes(edit heap, [545])
  expect heap.write(short, 0, "pressure 214 bar") fails :not_found
  expect heap.read(grown, 16, 16) fails :damaged
  expect logged(edit heap) == ["found damage in 44 bytes at 520"]
}

test "a Block from before a trim is refused, even without a directory" {
  var heap = SpareHeap(4096)
  long = heap.allocate_checked(1000)
  trimmed = heap.resize(long, 930)
  if each(false, true) { heap.memory()[..512].fill(0) }
  expect heap.write(long, 935, "abcd") fails :not_found
  expect heap.read(long, 0, 1) fails :not_found
  expect heap.resize(long, 0) fails :not_found
  expect heap.free(long) fails :not_found
  expect heap.read(trimmed, 0, 930) == List.filled(930, u8(0))

  heap.free(trimmed)
  next = heap.allocate_checked(925)
  expect next.offset == 520
  expect heap.free(trimmed) fails :not_found
  expect heap.free(next) succeeds
}

test "a survey's Block doesn't reach a stray byte in the spare room" {
  var heap = SpareHeap(4096)
  reading = heap.allocate_checked(16)
  flip_bytes(edit heap, [540])
  heap.patrol_all()
  heap.write(reading, 0, "pressure 212 bar")

  whole = heap.survey()[0].block
  expect whole == Block { offset: 520, size: 48 }
  expect heap.read(whole, 0, 16).utf8_lossy() == "pressure 212 bar"
  expect heap.read(whole, 16, 8) fails :out_of_range
  expect heap.write(whole, 16, [1]) fails :out_of_range

  grown = heap.resize(whole, 100)
  expect grown.offset == 520
  expect heap.read(grown, 0, 100) == concat(["pressure 212 bar", List.filled(84, u8(0))])
}

test "a sealed block keeps its present size" {
  var heap = SpareHeap(4096)
  reading = heap.allocate_checked(16)
  expect reading.offset == 520 and heap.allocate(16).offset == 584
  heap.write(reading, 0, "pressure 212 bar")
  flip_bytes(edit heap, [519, 568])
  heap.patrol_all()
  whole = Block { offset: 520, size: 48 }
  expect events(edit heap) == [:sealed(whole)]

  expect heap.read(each(reading, whole), 0, 16).utf8_lossy() == "pressure 212 bar"
  expect heap.read(whole, 16, 8) fails :out_of_range
  expect heap.read(Block { offset: 520, size: 20 }, 0, 16) fails :sealed
}
