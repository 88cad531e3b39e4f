// `:full` tells a caller that no patrol will help, so damage mustn't hide room behind it.

import random
import spareheap { Block, SpareHeap }
import ./drills { events, exhaust, flip_records, losses, packed }

// The link leads from granule 2 to granule 0, which differ in one bit.
test "a link that's flipped to lead to its own block is cut and logged" {
  var (heap, blocks) = packed([16; 4])
  for i in [0, 2] { heap.free(blocks[i]) }
  heap.memory()[blocks[2].offset] ^= 2
  expect exhaust(edit heap) == [blocks[2]]
  expect heap.allocate(16) fails :needs_patrol
  expect events(edit heap) == [:cut_link(blocks[2])]
  heap.patrol_all()
  expect exhaust(edit heap) == [blocks[0]]
}

test "a link that's overwritten by its block's other link is cut and logged" {
  var (heap, blocks) = packed([16; 128])
  for i in 0..128 by 2 { heap.free(blocks[i]) }
  heap.memory().copy_items(4556, 4552, 12)
  expect heap.allocate(16).offset == 4552
  expect heap.allocate(16) fails :needs_patrol
  expect events(edit heap) == [:cut_link(Block { offset: 4552, size: 16 })]
  heap.patrol_all()
  expect exhaust(edit heap).size == 63 and heap.allocate(16) fails :full
}

// Makes a heap of blocks with these sizes in granules, and frees about half, in any order. Returns
// it with the number of granules that are free.
fn fragmented(sizes: [Size], edit rng: random.Rng, key: u64 = 0) -> (SpareHeap, Int) {
  var (heap, blocks) = packed(sizes.map(size => 32 * size - 16), key)
  rng.shuffle(edit blocks)
  freed = blocks[..blocks.size / 2]
  for block in freed { heap.free(block) }
  (heap, freed.sum(block => (block.size + 16) / 32))
}

fn expect_no_hidden_room(take heap: SpareHeap, room: Int) {
  if exhaust(edit heap).size == room { return }
  expect heap.allocate(16) fails :needs_patrol
  expect heap.totals().cut_links > 0
}

test "no flipped bit hides room without a word in the log and in the failure" (seed: u64) {
  var rng = random.new(seed)
  (healthy, room) = fragmented(List.filled_by(8, _ => 1 + rng.below(2)), edit rng)
  for bit in 0..8 * healthy.memory().size {
    var heap = copy healthy
    heap.memory()[bit / 8] ^= u8(1) << (bit % 8)
    expect_no_hidden_room(heap, room)
  }
}

// Returns where the free blocks' links are.
fn link_offsets(take heap: SpareHeap) -> List<Size> {
  heap.survey()
    .filter(span => span.state is :free)
    .flat_map(span => [span.block.offset, span.block.offset + 4])
}

test "no word from this heap or another silently hides room if it's copied over a link" (
  seed: u64,
) {
  var rng = random.new(seed)
  sizes: List<Size> = List.filled_by(8, _ => 1 + rng.below(2))
  key: u64 = if rng.chance(0.5) { 0 } else { rng.next() }

  (healthy, room) = fragmented(sizes, edit rng, key)
  (other, _) = fragmented(sizes, edit rng, key ^ (u64(1) << rng.below(64)))
  for link in link_offsets(healthy) {
    for source in [healthy.memory(), other.memory()] {
      for from in 0..=source.size - 4 {
        var heap = copy healthy
        heap.memory()[link..link + 4].copy_from(source[from..from + 4])
        expect_no_hidden_room(heap, room)
      }
    }
  }
}

// Two of them can agree with each other, as when stale code unlinks a block.
test "two links that are copied over two others don't silently hide room" {
  var (healthy, blocks) = packed([16; 8])
  for i in 0..8 by 2 { healthy.free(blocks[i]) }
  links = link_offsets(healthy)
  moves = links.flat_map(from => links.map(to => (from, to)))
  for first in moves {
    for second in moves {
      var heap = copy healthy
      for (from, to) in [first, second] {
        heap.memory().store_le32(to, healthy.memory().load_le32(from))
      }

      expect_no_hidden_room(heap, 4)
    }
  }
}

test "arithmetic on a link doesn't silently hide room" (seed: u64) {
  var rng = random.new(seed)
  (healthy, room) = fragmented(List.filled_by(8, _ => 1 + rng.below(2)), edit rng)
  for link in link_offsets(healthy) {
    word = healthy.memory().load_le32(link)
    for base in [0, word, ~word, word.swap_bytes(), word.rotate_left(16)] {
      for step in -16..=16 {
        var heap = copy healthy
        heap.memory().store_le32(link, base +% u32.wrap(step))
        expect_no_hidden_room(heap, room)
      }
    }
  }
}

test "a block that's freed before a long lost one needs a patrol to join it, once that heals" {
  var (heap, blocks) = packed([16, 32 * 600 - 16])
  heap.free(blocks[1])
  loss = each(losses)
  flip_records(edit heap, blocks[1], loss)
  heap.free(blocks[0])
  flip_records(edit heap, blocks[1], loss)
  expect heap.allocate(32 * 601 - 16) fails :needs_patrol
  heap.patrol_all()
  expect heap.allocate(32 * 601 - 16) succeeds
}

test "whatever is lost and heals, a patrol finds no room after `:full`" (seed: u64) {
  var rng = random.new(seed)
  for _ in 0..20 {
    var (heap, blocks) = packed(List.filled_by(5, _ => 32 * [1, 2, 200, 300][rng.below(4)] - 16))
    for block in blocks.filter(_ => rng.chance(0.5)) { heap.free(block) }

    lost = blocks.filter(_ => rng.chance(0.3))
    loss = losses[rng.below(losses.size)]
    for block in lost { flip_records(edit heap, block, loss) }
    for block in blocks.filter(_ => rng.chance(0.5)) {
      heap.free(block) catch _ {}
    }

    _ = heap.patrol(rng.below(4))
    for block in lost { flip_records(edit heap, block, loss) }
    _ = heap.patrol(rng.below(4))

    // A free block that's less than an eighth larger than what's asked for may be passed over.
    var patrolled = copy heap
    for span in patrolled.survey().filter(each => each.state is :free) {
      var untried = copy heap
      expect not (untried.allocate(span.block.size * 7 / 8) fails :full)
    }
  }
}
