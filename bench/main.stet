// Times the heap at several sizes. Each is about half full of blocks of up to 256 bytes.

import random
import spareheap { Block, SpareHeap }

const calls = 2_000_000

fn per_item(started: MonotonicTime, count: Int) -> Text {
  nanoseconds = (Clock.monotonic() - started).float_seconds() * 1e9 / F64(count)
  "{nanoseconds.to_fixed(1)} ns".pad_start(12)
}

fn measure(capacity: spareheap.Capacity) -> Text {
  var heap = SpareHeap(capacity), rng = random.new(1)
  var blocks = List.filled_by(capacity / 320, _ => heap.allocate(rng.between(1, 256)))
  var row = "{capacity >> 10} KiB".pad_start(12)

  var started = Clock.monotonic()
  for _ in 0..calls {
    i = rng.below(blocks.size)
    heap.free(blocks[i])
    blocks[i] = heap.allocate(rng.between(1, 256))
  }

  row += per_item(started, calls)

  started = Clock.monotonic()
  for _ in 0..calls { heap.bytes(blocks[rng.below(blocks.size)])[0] ^= 1 }
  row += per_item(started, calls)

  started = Clock.monotonic()
  for _ in 0..calls { _ = heap.patrol(1) }
  row + per_item(started, calls)
}

// The same with checked blocks. `read` and `write` are of a whole block.
fn measure_checked(capacity: spareheap.Capacity) -> Text {
  var heap = SpareHeap(capacity), rng = random.new(1)
  var blocks = List.filled_by(capacity / 320, _ => heap.allocate_checked(rng.between(1, 256)))
  var row = "{capacity >> 10} KiB".pad_start(12)

  var started = Clock.monotonic()
  for _ in 0..calls {
    i = rng.below(blocks.size)
    heap.free(blocks[i])
    blocks[i] = heap.allocate_checked(rng.between(1, 256))
  }

  row += per_item(started, calls)

  started = Clock.monotonic()
  for _ in 0..calls {
    block = blocks[rng.below(blocks.size)]
    _ = heap.read(block, 0, block.size)
  }

  row += per_item(started, calls)

  data = rng.bytes(256)
  started = Clock.monotonic()
  for _ in 0..calls {
    block = blocks[rng.below(blocks.size)]
    heap.write(block, 0, data[..block.size])
  }

  row += per_item(started, calls)

  started = Clock.monotonic()
  for _ in 0..calls { _ = heap.patrol(1) }
  row + per_item(started, calls)
}

// Gives blocks new sizes, so that some shrink, some grow where they are, and some move.
fn measure_resize(capacity: spareheap.Capacity, is_checked: Bool) -> Text {
  var heap = SpareHeap(capacity), rng = random.new(1)
  var blocks = List.filled_by(capacity / 320, _ => {
    size = rng.between(1, 256)
    if is_checked { heap.allocate_checked(size) } else { heap.allocate(size) }
  })

  started = Clock.monotonic()
  for _ in 0..calls {
    i = rng.below(blocks.size)
    blocks[i] = heap.resize(blocks[i], rng.between(1, 256))
  }

  per_item(started, calls)
}

fn measure_longest_step() -> Text {
  var heap = SpareHeap(2 << 20)
  _ = heap.allocate_checked(1 << 20)
  started = Clock.monotonic()
  for _ in 0..1000 { heap.patrol_all() }
  per_item(started, 1000 * 128)
}

fn main() {
  Console.print("    capacity  free+alloc       bytes patrol step")
  for power in [16, 20, 26, 30] { Console.print(measure(1 << power)) }

  Console.print("     checked  free+alloc        read       write patrol step")
  for power in [16, 20, 26, 30] { Console.print(measure_checked(1 << power)) }
  Console.print("A step over 8 KiB of payload: {measure_longest_step().trim()}")

  Console.print("      resize       plain     checked")
  for power in [16, 20, 26, 30] {
    label = "{1 << (power - 10)} KiB".pad_start(12)
    Console.print(label + measure_resize(1 << power, false) + measure_resize(1 << power, true))
  }
}
