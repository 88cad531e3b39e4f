// A seal lasts for the life of the heap, however many there are and whatever is written later.

import random
import spareheap { Block, Span, SpareHeap }
import ./drills { events, exhaust, flip_check_and_entry, offset_of, packed }

const row = Block { offset: 1_179_400, size: 176 }
const middle = Block { offset: 1_179_464, size: 48 }

fn full_heap() -> (SpareHeap, List<Block>) {
  var heap = SpareHeap(1_048_576)
  blocks = List.filled_by(16_384, _ => heap.allocate(48))
  (heap, blocks)
}

// Seals every other block, up to this count, and then the three in `row`. Returns them all.
fn seal_many(edit heap: SpareHeap, blocks: [Block], count: Size) -> List<Block> {
  singles = List.filled_by(count, i => blocks[2 * i])
  in_row = List.filled_by(3, i => Block { offset: row.offset + 64 * i, size: 48 })
  for lost in [singles, in_row] {
    for block in lost { flip_check_and_entry(edit heap, block) }
    heap.patrol_all()
  }

  singles + in_row
}

test "a block that heals in a sealed span is refused, after any number of earlier seals" {
  earlier = each(255, 256, 8000)
  var (heap, blocks) = full_heap()
  _ = seal_many(edit heap, blocks, earlier)
  expect events(edit heap).last() == :sealed(row) and heap.totals().seals == earlier + 1

  heap.memory()[middle.offset - 1] ^= 0x40
  entry = offset_of(heap, middle, :directory)
  heap.memory()[entry..][..4].fill(0)
  expect heap.free(middle) fails :sealed
  expect heap.bytes(middle) fails :sealed
  expect heap.allocate(48) fails :full
  expect heap.survey().has(Span { block: row, state: :sealed })
}

test "thousands of seals outlast an old copy of all of memory" {
  var (heap, blocks) = full_heap()
  before = copy heap.memory()
  sealed = Set.of(seal_many(edit heap, blocks, 8000))
  heap.memory().copy_from(before)
  for block in blocks {
    if sealed.has(block) { expect heap.free(block) fails :sealed } else { heap.free(block) }
  }

  heap.patrol_all()
  given = List.filled_by(8381, _ => heap.allocate(48))
  expect Set.of(given) == Set.of(blocks).difference(sealed)
  expect heap.allocate(48) fails :full
}

test "a span whose records say that it's sealed is sealed for good, if it wasn't already" {
  var (heap, blocks) = packed([48, 48])
  heap.free(blocks[0])
  before = copy heap.memory()
  var twin = copy heap
  flip_check_and_entry(edit twin, blocks[0])
  twin.patrol_all()

  heap.memory().copy_from(twin.memory())
  expect heap.survey()[0] == Span { block: blocks[0], state: :sealed }
  expect events(edit heap) == [:sealed(blocks[0])]
  heap.memory().copy_from(before)
  heap.patrol_all()
  expect heap.allocate(0) fails :full
}

// Returns the granules that a block lies in, counted from the start of memory.
fn granules_of(block: Block) -> List<Int> {
  List.filled_by((block.size + 16).ceil_div(32), i => block.offset / 32 + i)
}

test "nothing that the log calls sealed is used again, whatever is written back" (seed: u64) {
  var rng = random.new(seed)
  sizes = List.filled_by(1 + rng.below(1500), _ => if rng.chance(0.002) { 600 } else { 1 })
  var heap = SpareHeap(32 * sizes.sum(), log_capacity: 8192)
  var copies: List<List<u8>> = [copy heap.memory()], sealed = Set<Int>()
  blocks = sizes.map(size => heap.allocate(32 * size - 16))
  for _ in 0..3 {
    copies.push(copy heap.memory())
    for block in blocks.filter(_ => rng.chance(0.4)) { flip_check_and_entry(edit heap, block) }
    if rng.chance(0.7) { heap.patrol_all() } else { _ = heap.patrol(rng.below(blocks.size)) }
    for event in events(edit heap) {
      if event is :sealed(span) { sealed.extend(granules_of(span)) }
    }

    past = copies[rng.below(copies.size)]
    to = if rng.chance(0.5) { past.size } else { rng.below(past.size) }
    heap.memory()[..to].copy_from(past[..to])
    for block in blocks {
      if sealed.has(block.offset / 32) {
        expect heap.bytes(block) fails :sealed
        expect heap.free(block) fails :sealed
      } else {
        heap.free(block) catch _ {}
      }
    }

    copies.push(copy heap.memory())
    heap.patrol_all()
    expect exhaust(edit heap).all(block => not sealed.has(block.offset / 32))
  }
}
