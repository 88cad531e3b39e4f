import spareheap { Block, Event, Record, Span, SpareHeap }
import ./drills {
  events, exhaust, finish_round, has_pattern, losses, overwrite_inner_cells, overwrite_records,
  packed, pattern,
}

// Makes a heap in which every other block is free, and all are in one list.
fn checkered() -> (SpareHeap, List<Block>) {
  var (heap, blocks) = packed([16; 10])
  for i in 0..10 by 2 { heap.free(blocks[i]) }
  (heap, blocks)
}

test "a patrol checks only as many blocks as it's asked to, and carries on from there" {
  var (heap, blocks) = packed([48; 5])
  record = each(Record.all)
  for block in blocks { overwrite_records(edit heap, block, [record]) }
  expect not heap.patrol(0) and events(edit heap) == []
  for pair in blocks.chunks(2) {
    expect heap.patrol(2) == (pair.size == 1)
    expect events(edit heap) == pair.map(block => Event.repaired(block, record))
  }

  expect finish_round(edit heap, 1) == 5 and events(edit heap) == []
}

test "a directory that's wiped out is rebuilt" {
  var (heap, blocks) = packed([16, 500, 48, 0, 100])
  heap.free(blocks[2])
  before = heap.survey()
  heap.memory()[..blocks[0].offset - 8].fill(each(0, 0x04, 0x55, 0xff))
  expect heap.survey() == before
  expect heap.totals() == spareheap.Totals { repairs: 5 }
}

test "free memory behind a broken link comes back" {
  var (heap, blocks) = checkered()
  heap.memory()[blocks[each(2, 4, 6, 8)].offset..][..8].fill(each(0, 0xff))
  var found = exhaust(edit heap)
  expect found.size < 5 and heap.allocate(16) fails :needs_patrol
  if each(false, true) {
    heap.patrol_all()
  } else {
    for _ in 0..2 { _ = finish_round(edit heap, 3) }
  }

  found.append(exhaust(edit heap))
  expect found.sorted_by(block => block.offset) == [0, 2, 4, 6, 8].map(i => blocks[i])
  expect heap.allocate(16) fails :full
  expect heap.totals().cut_links >= 1 and heap.totals().seals == 0
}

test "one round rebuilds a list that has lost every link" {
  var (heap, blocks) = checkered()
  for i in 0..10 by 2 { heap.memory()[blocks[i].offset..][..16].fill(0) }
  _ = finish_round(edit heap, 1)
  _ = events(edit heap)
  expect exhaust(edit heap).size == 5 and events(edit heap) == []
}

test "a long lost span is sealed a stretch at a time, and logged once" {
  var (heap, blocks) = packed([16, 32 * 1000 - 16, 16])
  overwrite_records(edit heap, blocks[1], each(losses))
  expect finish_round(edit heap, 1) == 1 + 4 + 1
  expect finish_round(edit heap, 1) == 1 + 4 + 1  // This one checks its signposts.
  expect events(edit heap) == [:sealed(blocks[1])]
  expect blocks.all(block => has_pattern(heap, block))
}

test "a lost span that ends where a step does isn't sealed with its neighbor" {
  var (heap, blocks) = packed([32 * each(256, 257, 258, 513) - 16, 16])
  overwrite_records(edit heap, blocks[0], each(losses))
  heap.patrol_all()
  expect events(edit heap) == [:sealed(blocks[0])]
}

test "a patrol restores a sealed span's signposts, and logs each 8 KiB that needed it" {
  (granules, stretches) = each((3, 1), (257, 1), (258, 1), (259, 2), (1000, 4))
  var (heap, blocks) = packed([32 * (granules - 2) - 16, 16, 16])
  for block in blocks { overwrite_records(edit heap, block, [:header, :footer]) }
  span = heap.survey()[0].block
  expect events(edit heap) == [:sealed(span)]
  sealed = copy heap.memory()

  overwrite_inner_cells(edit heap, span, each(0, 0xff))
  if each(false, true) { heap.patrol_all() } else { _ = finish_round(edit heap, 1) }
  expect blocks.all(block => heap.free(block) fails :sealed)
  expect heap.memory() == sealed
  expect events(edit heap) == List.filled(stretches, Event.repaired(span, :directory))
}

test "a sealed span that's lost while the patrol is partway through it is sealed again, whole" {
  var (heap, blocks) = packed([32 * 1000 - 16, 16])
  overwrite_records(edit heap, blocks[0], [:header, :footer])
  heap.patrol_all()
  sealed = copy heap.memory()
  expect not heap.patrol(each(1..4))
  overwrite_records(edit heap, blocks[0], each(losses))
  _ = finish_round(edit heap, 1)
  expect heap.memory() == sealed
  expect events(edit heap) == [:sealed(blocks[0]), :sealed(blocks[0])]
}

test "a sealed span is still a sound neighbor while the patrol is partway through it" {
  var (heap, blocks) = packed([32 * 1000 - 16, 16])
  overwrite_records(edit heap, blocks[0], [:header, :footer])
  heap.patrol_all()
  expect not heap.patrol(1)
  heap.free(blocks[1])
  expect heap.allocate(48) fails :full
}

test "a heap that's wiped out is one sealed span, and is full" {
  var (heap, blocks) = checkered()
  heap.memory().fill(each(0, 0xff))
  whole = Block { offset: blocks[0].offset, size: 320 - 16 }
  expect heap.survey() == [Span { block: whole, state: :sealed }]
  expect heap.allocate(0) fails :full
  expect blocks.all(block => heap.free(block) fails :sealed)
}

test "the patrol keeps its place when the blocks around it are joined and reused" {
  var (heap, blocks) = packed([16, 16, 16, 16])
  expect not heap.patrol(each(1..4))
  for block in blocks { heap.free(block) }
  block = heap.allocate(112)
  heap.bytes(block).copy_from(pattern(block))
  _ = finish_round(edit heap, 1)
  expect events(edit heap) == [] and has_pattern(heap, block)
}

test "the patrol keeps its place when a call seals a span around it" {
  var (heap, blocks) = packed([16, 16, 16])
  expect not heap.patrol(1)
  for lost in [0, 1] {
    overwrite_records(edit heap, blocks[lost], [:header, :footer])
  }

  expect heap.free(blocks[0]) fails :sealed
  expect finish_round(edit heap, 1) == 1
  expect events(edit heap) == [:sealed(Block { offset: blocks[0].offset, size: 48 })]
}

test "free neighbors that damage kept apart are joined by the patrol" {
  var (heap, blocks) = packed([48, 48])
  heap.free(blocks[0])
  overwrite_records(edit heap, blocks[0], [:footer])
  heap.memory()[4..8].fill(0xff)  // This is the first block's signpost.
  heap.free(blocks[1])
  expect heap.allocate(112) fails :needs_patrol
  heap.patrol_all()
  expect heap.allocate(112) succeeds
}
