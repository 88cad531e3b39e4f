// A checked block's good pieces can still be read after it's sealed.

import spareheap { Block, SpareHeap, Totals }
import ./drills {
  counting, events, flip_bytes, flip_records, losses, overwrite_records, with_table,
}

test "a checked block is repaired, and then sealed, and its good pieces are rescued" {
  var (heap, block) = with_table()
  _ = heap.allocate(16)
  flip_bytes(edit heap, [519])
  expect heap.read(block, 0, 200) == counting(0, 200)
  expect events(edit heap) is [:repaired(Block { offset: 520, .. }, :header)]

  flip_bytes(edit heap, [590, 519, 1])
  heap.patrol_all()
  expect heap.write(block, 0, counting(0, each(200, 201))) fails :sealed
  expect heap.bytes(block) fails :sealed
  expect heap.free(block) fails :sealed
  expect heap.read(block, 0, 64) == counting(0, 64)
  expect heap.read(block, 128, 72) == counting(128, 200)
  expect heap.read(block, 64, 1) fails :damaged
  expect heap.read(block, 64, 137) fails :out_of_range
  expect heap.totals() == Totals { repairs: 1, seals: 1 }
}

test "a sealed block's piece stays damaged, whether it was found before the seal or after" {
  var (heap, block) = with_table()
  flip_bytes(edit heap, [530, 590])
  expect heap.read(block, 0, 1) fails :damaged
  overwrite_records(edit heap, block, each(losses))
  expect heap.read(block, 64, 1) fails :damaged

  flip_bytes(edit heap, [530, 590])
  before = copy heap.memory()
  for at in [0, 64] { expect heap.read(block, at, 1) fails :damaged }
  expect heap.totals() == Totals { seals: 1, damaged: 1 } and heap.memory() == before
}

test "in a sealed row, only the blocks that were live and checked can be read" {
  var heap = SpareHeap(4096)
  size = each(8, 200)
  (first, plain) = (heap.allocate_checked(size), heap.allocate(size))
  (freed, last) = (heap.allocate_checked(size), heap.allocate_checked(size))
  for block in [first, last] { heap.write(block, 0, counting(0, size)) }
  heap.free(freed)
  for span in heap.survey()[..4] { overwrite_records(edit heap, span.block, [:header, :footer]) }
  row = heap.survey()[0].block
  expect events(edit heap) == [:sealed(row)]

  // A wrong size mustn't get the real pieces taken for damaged.
  for block in [plain, freed, row, Block { ..first, size: size + 64 }] {
    expect heap.read(block, 0, size) fails :sealed
  }

  for block in [first, last] { expect heap.read(block, 0, size) == counting(0, size) }
}

test "a block that's too long for a call to seal can be read before, during and after its seal" {
  var heap = SpareHeap(65_536)
  block = heap.allocate_checked(30_000)
  heap.write(block, 29_800, counting(0, 200))
  flip_records(edit heap, block, each(losses))
  flip_bytes(edit heap, [block.offset])
  for _ in 0..6 {
    expect heap.write(block, 0, []) fails :sealed
    expect heap.read(block, 29_800, 200) == counting(0, 200)
    expect heap.read(block, 0, 1) fails :damaged
    _ = heap.patrol(1)
  }

  expect heap.totals() == Totals { seals: 1 }
}
