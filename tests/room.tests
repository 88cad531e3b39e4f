// `:full` tells a caller that no patrol will help, so damage mustn't hide room behind it.

import spareheap { Block }
import ./drills { events, exhaust, packed }

// The link leads from granule 2 to granule 0, which differ in one bit.
test "a link that's flipped to lead to its own block is cut and logged" {
  var (heap, blocks) = packed([16; 4])
  for i in [0, 2] { heap.free(blocks[i]) }
  heap.memory()[blocks[2].offset] ^= 2
  expect exhaust(edit heap) == [blocks[2]]
  expect heap.allocate(16) fails :needs_patrol
  expect events(edit heap) == [:cut_link(blocks[2])]
  heap.patrol_all()
  expect exhaust(edit heap) == [blocks[0]]
}
