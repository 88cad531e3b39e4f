// Times the heap at several sizes. Each is about half full of blocks of up to 256 bytes.

import random { Rng }
import spareheap { Block, Capacity, SpareHeap }

const calls = 2_000_000
const capacities: List<Capacity> = [1 << 16, 1 << 20, 1 << 26, 1 << 30]

// A heap whose blocks are all plain, or all checked.
type Workload { heap: SpareHeap, rng: Rng, is_checked: Bool, blocks: List<Block> = [] }

fn Workload.new(capacity: Capacity, is_checked: Bool) -> Workload {
  var workload = Workload { heap: SpareHeap(capacity), rng: random.new(1), is_checked }
  workload.blocks = List.filled_by(capacity / 320, _ => workload.allocate())
  workload
}

inline fn Workload.allocate(edit self) -> Block {
  size = @rng.between(1, 256)
  if @is_checked { @heap.allocate_checked(size) } else { @heap.allocate(size) }
}

inline fn Workload.any_block(edit self) -> Block { @blocks[@rng.below(@blocks.size)] }

fn Workload.time_free_and_allocate(edit self) -> Text {
  time(() => {
    i = @rng.below(@blocks.size)
    @heap.free(@blocks[i])
    @blocks[i] = @allocate()
  })
}

fn Workload.time_bytes(edit self) -> Text {
  time(() => {
    block = @any_block()
    @heap.bytes(block)[0] ^= 1
  })
}

// `read` and `write` are of a whole block.
fn Workload.time_read(edit self) -> Text {
  time(() => {
    block = @any_block()
    _ = @heap.read(block, 0, block.size)
  })
}

fn Workload.time_write(edit self) -> Text {
  data = @rng.bytes(256)
  time(() => {
    block = @any_block()
    @heap.write(block, 0, data[..block.size])
  })
}

fn Workload.time_patrol_step(edit self) -> Text {
  time(() => { _ = @heap.patrol(1) })
}

// Gives blocks new sizes, so that some shrink, some grow where they are, and some move.
fn Workload.time_resize(edit self) -> Text {
  time(() => {
    i = @rng.below(@blocks.size)
    @blocks[i] = @heap.resize(@blocks[i], @rng.between(1, 256))
  })
}

// A round over 1 MiB of payload is 128 steps.
fn time_longest_step() -> Text {
  var heap = SpareHeap(2 << 20)
  _ = heap.allocate_checked(1 << 20)
  time(() => heap.patrol_all(), repeats: 1000, items: 128)
}

// Repeats some work, and returns the time for each of the items in it, as a cell of a table.
fn time<E>(work: fn() fails E, repeats: Size = calls, items: Size = 1) -> Text fails E {
  started = Clock.monotonic()
  for _ in 0..repeats { work() }
  nanoseconds = (Clock.monotonic() - started).float_seconds() * 1e9 / F64(repeats * items)
  "{nanoseconds.to_fixed(1)} ns".pad_start(12)
}

fn print_row(capacity: Capacity, cells: [Text]) {
  Console.print("{capacity >> 10} KiB".pad_start(12) + cells.join(""))
}

fn main() {
  Console.print("    capacity  free+alloc       bytes patrol step")
  for capacity in capacities {
    var plain = Workload(capacity, is_checked: false)
    print_row(capacity, [
      plain.time_free_and_allocate(),
      plain.time_bytes(),
      plain.time_patrol_step(),
    ])
  }

  Console.print("     checked  free+alloc        read       write patrol step")
  for capacity in capacities {
    var checked = Workload(capacity, is_checked: true)
    print_row(capacity, [
      checked.time_free_and_allocate(),
      checked.time_read(),
      checked.time_write(),
      checked.time_patrol_step(),
    ])
  }

  Console.print("A step over 8 KiB of payload: {time_longest_step().trim()}")

  Console.print("      resize       plain     checked")
  for capacity in capacities {
    print_row(capacity, [false, true].map(is_checked => {
      var workload = Workload(capacity, is_checked)
      workload.time_resize()
    }))
  }
}
