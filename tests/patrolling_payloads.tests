// The patrol checks the pieces of checked blocks, 8 KiB a step.

import spareheap { Block, SpareHeap, Totals }
import ./drills {
  counting, events, finish_round, flip_bytes, logged, losses, overwrite_records, refused_pieces,
  with_table,
}

fn damaged_offsets(edit heap: SpareHeap) -> List<Int> {
  events(edit heap).filter_map(event => if event is :damaged(run) { Int(run.offset) } else { none })
}

fn with_a_mebibyte() -> (SpareHeap, Block) {
  var heap = SpareHeap(4_194_304)
  block = heap.allocate_checked(1_048_576)
  expect block.offset == 524_296
  (heap, block)
}

test "the patrol finds a damaged piece once, and only a write of all of it makes it good" {
  var (heap, block) = with_table()
  flip_bytes(edit heap, [590])
  heap.patrol_all()
  expect logged(edit heap) == ["found damage in 64 bytes at 584"]
  expect heap.read(block, 0, 64) == counting(0, 64)
  expect heap.read(block, 128, 72) == counting(128, 200)
  expect heap.read(block, 70, 0).is_empty()
  expect heap.read(block, 63, 2) fails :damaged
  flip_bytes(edit heap, [590])
  expect heap.read(block, 64, 1) fails :damaged
  heap.patrol_all()

  expect heap.write(block, 60, List.filled(10, u8(0xff))) fails :damaged
  expect heap.write(block, 64, List.filled(63, u8(0xff))) fails :damaged
  expect heap.memory()[520..720] == counting(0, 200)
  heap.write(block, 60, List.filled(70, u8(0xff)))
  flip_bytes(edit heap, [715])
  heap.write(block, 192, List.filled(8, u8(0)))
  expect heap.read(block, 0, 200)
    == counting(0, 60) + List.filled(70, u8(0xff)) + counting(130, 192) + List.filled(8, u8(0))
  heap.patrol_all()
  expect logged(edit heap) == []
}

test "a large block is checked in order, and a read doesn't look at the rest of it" {
  var (heap, block) = with_a_mebibyte()
  flip_bytes(edit heap, [block.offset + block.size - 1])
  expect heap.read(block, 0, 64) succeeds
  for _ in 0..100 { expect not heap.patrol(1) }
  expect events(edit heap) == []
  expect finish_round(edit heap, 1) == 29
  expect events(edit heap) is [:damaged(Block { offset: 1_572_808, .. })]
}

test "the patrol leaves a block that's freed while it's partway through" {
  var (heap, block) = with_a_mebibyte()
  whole = heap.survey()[0].block
  for _ in 0..10 { _ = heap.patrol(1) }
  heap.free(block)
  plain = heap.allocate(each(block.size, whole.size))
  expect plain.offset == 524_296
  heap.bytes(plain).fill(0xff)
  _ = finish_round(edit heap, 1)
  heap.patrol_all()
  expect events(edit heap) == [] and heap.bytes(plain).all(byte => byte == 0xff)
}

test "the patrol leaves a block that's lost while it's partway through, sealed yet or not" {
  var heap = SpareHeap(65_536)
  block = heap.allocate_checked(30_000)
  expect not heap.patrol(1)
  overwrite_records(edit heap, block, each(losses))
  flip_bytes(edit heap, [block.offset + 9000])
  if each(false, true) { _ = finish_round(edit heap, 1) }
  heap.patrol_all()
  expect heap.totals() == Totals { seals: 1 }
}

test "a step logs one event for its 8 KiB, and the round lasts until the heap's last piece" {
  var heap = SpareHeap(21_792)
  block = heap.allocate_checked(20_480)
  expect heap.allocate(0) fails :full
  heap.memory()[block.offset..][..block.size].fill(1)
  for step, size in [8192, 8192, 4096] {
    expect heap.patrol(1) == (step == 2)
    expect events(edit heap) == [:damaged(Block { offset: block.offset + 8192 * step, size })]
  }
}

test "patrol_all checks the pieces that the patrol had already passed" {
  var heap = SpareHeap(65_536)
  blocks = [heap.allocate_checked(8), heap.allocate_checked(30_000)]
  _ = heap.patrol(3)
  offsets: List<Size> = [blocks[0].offset, blocks[1].offset, blocks[1].offset + 20_480]
  flip_bytes(edit heap, offsets)
  heap.patrol_all()
  expect damaged_offsets(edit heap) == offsets
}

test "a hit anywhere in a block's room costs at most one of its pieces, which a write replaces" {
  size = each(1, 12, 64, 65, 128, 192, 193, 250)
  var healthy = SpareHeap(512)
  block = healthy.allocate_checked(size)
  for at in 0..healthy.survey()[0].block.size {
    var heap = copy healthy
    flip_bytes(edit heap, [block.offset + at])
    heap.patrol_all()
    refused = refused_pieces(edit heap, block)
    expect refused.size <= 1 and (at >= size or refused == [at / 64])
    expect damaged_offsets(edit heap) == refused.map(piece => block.offset + 64 * piece)

    heap.write(block, 0, counting(0, size))
    heap.patrol_all()
    expect heap.read(block, 0, size) == counting(0, size) and events(edit heap) == []
  }
}
