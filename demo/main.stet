// A platform's monitor keeps its readings in a heap, and carries on through three stray writes.

import spareheap { Block, SpareHeap }

fn store(edit heap: SpareHeap, reading: Str) -> Block {
  block = heap.allocate(reading.size)
  heap.bytes(block).copy_from(reading.bytes)
  block
}

// A real monitor would patrol a few blocks in each pass of its main loop.
fn patrol_and_report(edit heap: SpareHeap) {
  while not heap.patrol(2) {}
  while heap.next_event() is some(event) { Console.print("  log: {event}") }
}

fn show(edit heap: SpareHeap, block: Block) {
  bytes = heap.bytes(block) catch problem {
    salvaged = heap.memory()[block.offset..][..block.size].utf8_lossy()
    return Console.print("  {salvaged} ({problem})")
  }

  Console.print("  {bytes.utf8_lossy()}")
}

fn main() {
  var heap = SpareHeap(1024)
  pressure = store(edit heap, "pressure 212 bar")
  flow = store(edit heap, "flow 4810 m3/day")
  gas = store(edit heap, "methane 0.02 LEL")

  Console.print("A write runs 16 bytes past the end of the first reading.")
  heap.memory()[pressure.offset + pressure.size..][..16].fill('#')
  patrol_and_report(edit heap)

  Console.print("Another wipes out the directory.")
  heap.memory()[..pressure.offset - 8].fill(0)
  patrol_and_report(edit heap)

  Console.print("A third hits two of the second reading's records.")
  for record in [spareheap.Record.header, :footer] {
    if heap.record_offset(flow, record) is some(offset) { heap.memory()[offset] ^= 0x10 }
  }

  patrol_and_report(edit heap)

  Console.print("All three readings are still there.")
  for block in [pressure, flow, gas] { show(edit heap, block) }

  Console.print("The sealed span stays out of use when the others are freed.")
  heap.free(pressure)
  heap.free(gas)
  for span in heap.survey() { Console.print("  {span.state.name}: {span.block}") }
}
