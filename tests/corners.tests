// Finer rules from README.md and NOTES.md, each with the exact offsets and events that it gives.

import spareheap { Block, Record, SpareHeap, Totals }
import ./drills { events, flip_bytes, logged, zeros }

test "a full log drops its oldest event, and counts it" {
  var heap = SpareHeap(4096, log_capacity: 2)
  blocks = List.filled_by(3, _ => heap.allocate(16))
  expect blocks.map(block => block.offset) == [520, 552, 584]
  flip_bytes(edit heap, [519, 551, 583])
  heap.patrol_all()
  expect events(edit heap) == [:repaired(blocks[1], :header), :repaired(blocks[2], :header)]
  expect heap.totals() == Totals { repairs: 3, missed: 1 }
}

test "only the first free block of a size class is tried" {
  var heap = SpareHeap(4096)
  sizes: List<Size> = [528, 16, 496, 16, 2960]
  blocks = sizes.map(size => heap.allocate(size))
  expect blocks[0].offset == 520 and blocks[2].offset == 1096
  expect heap.allocate(0) fails :full

  for i in [0, 2] { heap.free(blocks[i]) }
  expect heap.allocate(528) fails :full
  expect heap.allocate(496).offset == 1096
  expect heap.allocate(528).offset == 520
  expect events(edit heap) == []
}

test "a call that refuses a checked block's size repairs its records, and skips its pieces" {
  var heap = SpareHeap(4096)
  block = heap.allocate_checked(16)
  expect block.offset == 520
  flip_bytes(edit heap, [519, 529])
  expect heap.read(Block { offset: 520, size: 20 }, 0, 16) fails :not_found
  expect logged(edit heap) == ["repaired the header record of 48 bytes at 520"]
  expect heap.read(block, 0, 16) fails :damaged
  expect logged(edit heap) == ["found damage in 44 bytes at 520"]
}

test "damage to an empty checked block is logged, and is gone once the block grows" {
  var heap = SpareHeap(4096)
  empty = heap.allocate_checked(0)
  expect empty.offset == 520
  flip_bytes(edit heap, [520])
  heap.patrol_all()
  expect logged(edit heap) == ["found damage in 12 bytes at 520"]
  expect heap.read(empty, 0, 0) succeeds

  grown = heap.resize(empty, 16)
  expect grown.offset == 520 and heap.read(grown, 0, 16) == zeros(16)
  expect events(edit heap) == []
}

test "a resize that finds no room has still checked the pieces that it would keep" {
  var heap = SpareHeap(4096)
  block = heap.allocate_checked(200)
  expect block.offset == 520
  flip_bytes(edit heap, [590])
  expect heap.resize(block, 3900) fails :full
  expect logged(edit heap) == ["found damage in 64 bytes at 584"]
  expect heap.read(block, 64, 1) fails :damaged
  expect heap.read(block, 0, 64) == zeros(64)
  expect events(edit heap) == []
}

test "a move logs damage at the old place, and bytes added to a damaged piece are refused" {
  var heap = SpareHeap(4096)
  block = heap.allocate_checked(200)
  expect block.offset == 520 and heap.allocate(16).offset == 776
  flip_bytes(edit heap, [715])
  moved = heap.resize(block, 400)
  expect moved.offset == 808
  expect logged(edit heap) == ["found damage in 32 bytes at 712"]
  expect heap.write(moved, 200, zeros(16)) fails :damaged
  expect heap.read(moved, 200, 8) fails :damaged
  expect heap.read(moved, 256, 144) == zeros(144)

  heap.write(moved, 192, zeros(64))
  expect heap.read(moved, 0, 400) == zeros(400)
  heap.patrol_all()
  expect events(edit heap) == []
}

test "damage that's found in a lost block is remembered, and never logged, after the block heals" {
  var heap = SpareHeap(65_536)
  block = heap.allocate_checked(30_000)
  expect block.offset == 8200
  flip_bytes(edit heap, [1, 8199, 8200])
  expect heap.free(block) fails :sealed
  expect heap.read(block, 0, 1) fails :damaged

  flip_bytes(edit heap, [1, 8199, 8200])
  heap.patrol_all()
  expect heap.read(block, 0, 1) fails :damaged
  expect heap.read(block, 64, 1) == [0]
  expect heap.write(block, 0, zeros(64)) succeeds
  expect heap.free(block) succeeds
  expect events(edit heap) == [] and heap.totals() == Totals {}
}

test "record_offset answers for any block that could lie in the heap, and for no other" {
  var heap = SpareHeap(4096)
  _ = heap.allocate(16)
  block = heap.allocate(48)
  expect block.offset == 552
  expect heap.record_offset(block, :header) == 544
  expect heap.record_offset(block, :footer) == 600
  expect heap.record_offset(block, :directory) == 4
  for record in Record.all {
    expect heap.record_offset(Block { offset: 553, size: 48 }, record) is none
    expect heap.record_offset(Block { offset: 552, size: 4049 }, record) is none
  }

  expect heap.record_offset(Block { offset: 552, size: 4048 }, :footer) == 4600
}
