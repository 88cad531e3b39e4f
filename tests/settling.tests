// After `patrol_all`, until there's new damage, no call logs anything or asks for a patrol.

import spareheap { Block, SpareHeap }
import ./drills { events, flip_bytes, packed }

test "a list whose first block was sealed raises no alarm after the patrol" {
  var (heap, blocks) = packed([16, 16, 16, 3984])
  for i in [0, 2] { heap.free(blocks[i]) }
  flip_bytes(edit heap, [583, 600])
  heap.patrol_all()
  logged = events(edit heap)
  expect logged.filter(event => event is not :cut_link(_))
    == [:sealed(Block { offset: 584, size: 16 })]
  expect logged.size <= 2

  if each(false, true) { heap.patrol_all() }
  expect heap.allocate(16).offset == 520
  expect heap.allocate(16) fails :full
  expect events(edit heap) == []
}
