// A checked block keeps its kind, its contents and its damage when it changes size.

import spareheap { Block, SpareHeap }
import ./drills {
  counting, events, exhaust, finish_round, flip_bytes, logged, losses, overwrite_records,
  refused_pieces, with_table, zeros,
}

test "a checked block shrinks, grows with zeros, and moves" {
  var (heap, block) = with_table()
  expect heap.allocate(16).offset == 776
  trimmed = heap.resize(block, 70)
  expect trimmed == Block { offset: 520, size: 70 }
  expect heap.read(trimmed, 0, 70) == counting(0, 70)
  expect heap.read(trimmed, 70, 1) fails :out_of_range

  grown = heap.resize(trimmed, 200)
  expect grown == Block { offset: 520, size: 200 }
  expect heap.read(grown, 0, 200) == counting(0, 70) + zeros(130)

  moved = heap.resize(grown, 1000)
  expect moved == Block { offset: 808, size: 1000 }
  expect heap.read(moved, 0, 1000) == counting(0, 70) + zeros(930)
  expect heap.bytes(moved) fails :wrong_kind
  heap.patrol_all()
  expect events(edit heap) == []
}

test "a resized checked block takes the room of a new one, and shows no byte that was cut off" {
  (from, is_hemmed_in) = (each(0, 12, 13, 64, 65, 128, 200), each(false, true))
  var start = SpareHeap(1024)
  block = start.allocate_checked(from)
  start.write(block, 0, counting(1, from + 1))
  if is_hemmed_in { _ = start.allocate(0) }
  for size in 0..300 {
    var heap = copy start, fresh = SpareHeap(1024)
    _ = fresh.allocate_checked(size)
    resized = heap.resize(block, size)
    whole = heap.survey().first_where(span => span.block.offset == resized.offset)
    expect whole?.block.size == fresh.survey()[0].block.size

    kept = min(from, size)
    expect heap.read(resized, 0, size) == counting(1, kept + 1) + zeros(size - kept)
    expect heap.read(heap.resize(resized, 300), 0, 300) == counting(1, kept + 1) + zeros(300 - kept)
    expect events(edit heap) == []
  }
}

test "resize accepts a survey's size, and doesn't take the checks for contents" {
  var (heap, _) = with_table()
  resized = heap.resize(heap.survey()[0].block, 300)
  expect heap.read(resized, 0, 300) == counting(0, 200) + zeros(100)
}

test "a damaged piece stays damaged and is logged once, whether or not it had been found" {
  var (heap, block) = with_table()
  if each(false, true) { _ = heap.allocate(16) }
  flip_bytes(edit heap, [590])
  if each(false, true) {
    heap.patrol_all()
    if each(false, true) { flip_bytes(edit heap, [590]) }
  }

  resized = heap.resize(block, each(65, 128, 199, 200, 201, 1000))
  expect logged(edit heap) == ["found damage in 64 bytes at 584"]
  expect refused_pieces(edit heap, resized) == [1] and heap.read(resized, 0, 64) == counting(0, 64)
  heap.write(resized, 64, counting(64, min(128, resized.size)))
  heap.patrol_all()
  expect refused_pieces(edit heap, resized) == [] and events(edit heap) == []
}

test "a damaged piece that's cut off whole is forgotten" {
  var (heap, block) = with_table()
  size = each(0, 64)
  flip_bytes(edit heap, [520 + size, 715])
  if each(false, true) {
    heap.patrol_all()
    _ = events(edit heap)
  }

  grown = heap.resize(heap.resize(block, size), 200)
  heap.patrol_all()
  expect heap.read(grown, 0, 200) == counting(0, size) + zeros(200 - size)
  expect events(edit heap) == []
}

test "damage to the smallest block goes with it, and so does damage that's trimmed into one" {
  var heap = SpareHeap(4096)
  block = heap.allocate_checked(each(8, 200))
  if each(false, true) { _ = heap.allocate(16) }
  flip_bytes(edit heap, [block.offset])
  resized = heap.resize(block, each(4, 40, 500))
  expect refused_pieces(edit heap, resized) == [0] and heap.totals().damaged == 1
}

test "a checked block that can't be resized is left as it was" {
  var (heap, block) = with_table()
  expect heap.resize(block, each(3900, 1 << 56)) fails :full
  expect heap.read(block, 0, 200) == counting(0, 200) and events(edit heap) == []

  overwrite_records(edit heap, block, each(losses))
  expect heap.resize(block, 70) fails :sealed
  expect heap.read(block, 0, 200) == counting(0, 200)
}

test "the room that a checked block gives up can be used for plain ones" {
  var (heap, block) = with_table()
  _ = heap.allocate(16)
  _ = heap.resize(block, each(0, 70, 1000))
  for plain in exhaust(edit heap) { heap.bytes(plain).fill(0xff) }
  heap.patrol_all()
  expect events(edit heap) == []
}

test "a resize while the patrol is partway through neither hides damage nor makes any up" {
  var heap = SpareHeap(131_072)
  block = heap.allocate_checked(30_000)
  if each(false, true) { _ = heap.allocate(16) }
  expect not heap.patrol(1)
  flip_bytes(edit heap, [block.offset + 19_200])
  resized = heap.resize(block, each(20_000, 30_000, 40_000))
  for plain in exhaust(edit heap) { heap.bytes(plain).fill(0xff) }
  _ = finish_round(edit heap)
  expect events(edit heap) == [:damaged(Block { offset: block.offset + 19_200, size: 64 })]
  expect refused_pieces(edit heap, resized) == [300]
}
