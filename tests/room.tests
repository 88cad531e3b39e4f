// `:full` tells a caller that no patrol will help, so damage mustn't hide room behind it.

import random
import spareheap { Block, SpareHeap }
import ./drills { events, exhaust, flip, losses, packed }

// The link leads from granule 2 to granule 0, which differ in one bit.
test "a link that's flipped to lead to its own block is cut and logged" {
  var (heap, blocks) = packed([16; 4])
  for i in [0, 2] { heap.free(blocks[i]) }
  heap.memory()[blocks[2].offset] ^= 2
  expect exhaust(edit heap) == [blocks[2]]
  expect heap.allocate(16) fails :needs_patrol
  expect events(edit heap) == [:cut_link(blocks[2])]
  heap.patrol_all()
  expect exhaust(edit heap) == [blocks[0]]
}

test "a link that's overwritten by its block's other link is cut and logged" {
  var (heap, blocks) = packed([16; 128])
  for i in 0..128 by 2 { heap.free(blocks[i]) }
  heap.memory().copy_items(4556, 4552, 12)
  expect heap.allocate(16).offset == 4552
  expect heap.allocate(16) fails :needs_patrol
  expect events(edit heap) == [:cut_link(Block { offset: 4552, size: 16 })]
  heap.patrol_all()
  expect exhaust(edit heap).size == 63 and heap.allocate(16) fails :full
}

// Makes a heap of blocks with these sizes in granules, and frees about half, in any order. Returns
// it with the number of granules that are free.
fn fragmented(sizes: [Size], edit rng: random.Rng) -> (SpareHeap, Int) {
  var (heap, blocks) = packed(sizes.map(size => 32 * size - 16))
  rng.shuffle(edit blocks)
  freed = blocks[..blocks.size / 2]
  for block in freed { heap.free(block) }
  (heap, freed.sum(block => (block.size + 16) / 32))
}

test "no flipped bit hides room without a word in the log and in the failure" (seed: u64) {
  var rng = random.new(seed)
  (healthy, room) = fragmented(List.filled_by(8, _ => 1 + rng.below(2)), edit rng)
  for bit in 0..8 * healthy.memory().size {
    var heap = copy healthy
    heap.memory()[bit / 8] ^= u8(1) << (bit % 8)
    if exhaust(edit heap).size == room { continue }
    expect heap.allocate(16) fails :needs_patrol
    expect heap.totals().cut_links > 0
  }
}

test "a block that's freed before a long lost one needs a patrol to join it, once that heals" {
  var (heap, blocks) = packed([16, 32 * 600 - 16])
  heap.free(blocks[1])
  loss = each(losses)
  flip(edit heap, blocks[1], loss)
  heap.free(blocks[0])
  flip(edit heap, blocks[1], loss)
  expect heap.allocate(32 * 601 - 16) fails :needs_patrol
  heap.patrol_all()
  expect heap.allocate(32 * 601 - 16) succeeds
}

test "whatever is lost and heals, a patrol finds no room after `:full`" (seed: u64) {
  var rng = random.new(seed)
  for _ in 0..20 {
    var (heap, blocks) = packed(List.filled_by(5, _ => 32 * [1, 2, 200, 300][rng.below(4)] - 16))
    for block in blocks.filter(_ => rng.chance(0.5)) { heap.free(block) }

    lost = blocks.filter(_ => rng.chance(0.3))
    loss = losses[rng.below(losses.size)]
    for block in lost { flip(edit heap, block, loss) }
    for block in blocks.filter(_ => rng.chance(0.5)) {
      heap.free(block) catch _ {}
    }

    _ = heap.patrol(rng.below(4))
    for block in lost { flip(edit heap, block, loss) }
    _ = heap.patrol(rng.below(4))

    // A free block that's less than an eighth larger than what's asked for may be passed over.
    var patrolled = copy heap
    for span in patrolled.survey().filter(each => each.state is :free) {
      var untried = copy heap
      expect not (untried.allocate(span.block.size * 7 / 8) fails :full)
    }
  }
}
