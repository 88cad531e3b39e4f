// Damage can undo itself, as when the same bit flips twice. A block that the heap has given up on
// then has two agreeing records again.

import spareheap { Block, Span, SpareHeap }
import ./drills {
  events, exhaust, finish_round, flip_records, has_pattern, losses, overwrite_inner_cells, packed,
}

const long = 32 * 600 - 16

fn spanning(first: Block, last: Block) -> Block {
  Block { offset: first.offset, size: last.offset + last.size - first.offset }
}

test "a span that the patrol has begun to seal stays out of use, even if its blocks heal" {
  var (heap, blocks) = packed([16, 48, 48, long, 16])
  if each(false, true) { heap.free(blocks[each(1, 2)]) }
  loss = each(losses)
  for lost in 1..=3 { flip_records(edit heap, blocks[lost], loss) }
  expect not heap.patrol(2)

  for healed in [1, 2] {
    flip_records(edit heap, blocks[healed], loss)
    expect heap.free(blocks[healed]) fails :sealed
  }

  heap.free(blocks[0])
  expect exhaust(edit heap) == [blocks[0]]
  if each(false, true) { _ = finish_round(edit heap) }
  heap.patrol_all()
  span = spanning(blocks[1], blocks[3])
  expect heap.next_event() == :sealed(span)

  // The second flip in the directory hit a signpost.
  if loss.has(:directory) { expect heap.next_event() == :repaired(span, :directory) }
  expect heap.next_event() is none
  expect exhaust(edit heap) == [] and has_pattern(heap, blocks[3])
}

test "a span that's being sealed stays out of use if it starts with an older one, which heals" {
  var (heap, blocks) = packed([16, 48, long, 16])
  heap.free(blocks[1])
  flip_records(edit heap, blocks[0], [:header, :footer])
  heap.patrol_all()
  expect events(edit heap) == [:sealed(blocks[0])]

  for lost in 0..3 { flip_records(edit heap, blocks[lost], [:header, :footer]) }
  expect not heap.patrol(1)
  expect heap.bytes(blocks[2]) fails :sealed
  for healed in 0..2 { flip_records(edit heap, blocks[healed], [:header, :footer]) }
  heap.patrol_all()
  expect exhaust(edit heap) == []
  expect events(edit heap) == [:sealed(spanning(blocks[0], blocks[2]))]
}

test "a free block that heals while it's being sealed isn't joined to its neighbor" {
  var (heap, blocks) = packed([long, 16])
  heap.free(blocks[0])
  loss = each(losses)
  flip_records(edit heap, blocks[0], loss)
  expect not heap.patrol(1)
  flip_records(edit heap, blocks[0], loss)
  heap.free(blocks[1])
  _ = finish_round(edit heap)
  expect events(edit heap) == [:sealed(blocks[0])]
  expect exhaust(edit heap) == [blocks[1]]
}

test "a call doesn't seal the tail of a span that the patrol has begun to seal" {
  var (heap, blocks) = packed([32 * 200 - 16, 16, 32 * 100 - 16])
  for block in blocks { flip_records(edit heap, block, [:header, :footer]) }
  expect not heap.patrol(1)
  flip_records(edit heap, blocks[0], [:header, :footer])
  expect blocks.all(block => heap.free(block) fails :sealed)
  _ = finish_round(edit heap)
  expect events(edit heap) == [:sealed(spanning(blocks[0], blocks[2]))]
}

test "a call that can't find the end of a lost span leaves it as it was" {
  var (heap, blocks) = packed([48, 48, long])
  loss = each(losses)
  for block in blocks { flip_records(edit heap, block, loss) }
  before = copy heap.memory()
  expect heap.free(blocks[0]) fails :sealed
  expect heap.memory() == before

  for block in blocks { flip_records(edit heap, block, loss) }
  expect heap.survey() == blocks.map(block => Span { block, state: :live })
  expect events(edit heap) == []
}

// The first three blocks are one sealed span, before a patrol and after it, and the last is sound.
fn expect_sealed_for_good(edit heap: SpareHeap, blocks: [Block]) {
  for _ in 0..2 {
    expect exhaust(edit heap) == []
    expect blocks[..3].all(block => heap.free(block) fails :sealed)
    expect heap.survey() == [
      Span { block: spanning(blocks[0], blocks[2]), state: :sealed },
      Span { block: blocks[3], state: :live },
    ]
  }

  expect [0, 2, 3].all(i => has_pattern(heap, blocks[i]))
}

test "a span stays sealed if the bits that got it sealed flip again" {
  size = each(16, 80)
  var (heap, blocks) = packed([size, size, size, 16])
  if each(false, true) { heap.free(blocks[1]) }
  loss = each(losses)
  for lost in 0..3 { flip_records(edit heap, blocks[lost], loss) }
  heap.patrol_all()

  for lost in 0..3 {
    if each(false, true) { flip_records(edit heap, blocks[lost], loss) }
  }

  if each(false, true) {
    overwrite_inner_cells(edit heap, spanning(blocks[0], blocks[2]), 0)
  }

  expect_sealed_for_good(edit heap, blocks)
}

test "a span stays sealed if all of memory goes back to how it was" {
  var (heap, blocks) = packed([48, 48, 48, 16])
  if each(false, true) { heap.free(blocks[1]) }
  before = copy heap.memory()
  for lost in 0..3 { flip_records(edit heap, blocks[lost], [:header, :footer]) }
  heap.patrol_all()
  heap.memory().copy_from(before)
  expect_sealed_for_good(edit heap, blocks)
}
