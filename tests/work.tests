// Counts the blocks that a call examines. Each block has one bad record, so each that's examined
// shows up as a repair.

import spareheap { SpareHeap }
import ./drills { overwrite_records, packed }

fn examined_by<E>(edit heap: SpareHeap, call: fn(edit SpareHeap) fails E) -> u64 fails E {
  for span in heap.survey() { overwrite_records(edit heap, span.block, [:header]) }
  before = heap.totals().repairs
  call(edit heap)
  heap.totals().repairs - before
}

test "the blocks that a call examines are few, however many there are" {
  count = each(40, 4000)
  var (heap, blocks) = packed(List.filled(count, 48))
  for i in 0..count by 2 { heap.free(blocks[i]) }

  // The block alone.
  expect examined_by(edit heap, (edit it) => { _ = it.bytes(blocks[5]) }) == 1

  // The block that's taken, and the next in its list.
  expect examined_by(edit heap, (edit it) => { _ = it.allocate(16) }) == 2

  // The block, its two free neighbors, and the next in the list on the far side of each.
  expect examined_by(edit heap, (edit it) => it.free(blocks[count / 2 + 1])) == 5

  // The block, the free one that it grows into, and that one's two neighbors in its list.
  expect examined_by(edit heap, (edit it) => { _ = it.resize(blocks[11], 112) }) == 4

  // A free block, the block after it, its one neighbor in the list, and the list's first.
  expect examined_by(edit heap, (edit it) => { _ = it.patrol(1) }) == 4
}
