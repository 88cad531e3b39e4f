# spareheap
An allocator for programs that can't restart when a stray write damages their heap. Each block's
extent and state are recorded three times: in a header, in a footer, and in a directory at the
start of the heap's memory. Each call compares the records that it relies on, and a patrol checks
the rest a few blocks at a time. A record that's outvoted is rewritten. Where no two agree, the span
is sealed and never allocated again. A log says which happened.

Add it to a project with `stet add PATH/TO/THIS/FOLDER local/spareheap`, and then:

```stet
import local/spareheap { SpareHeap }

fn main() {
  var heap = SpareHeap(4096)
  reading = heap.allocate(16)
  heap.bytes(reading).copy_from("pressure 212 bar")

  heap.memory()[reading.offset - 1] ^= 0xff  // A stray write hits the header.
  _ = heap.patrol()  // Call this regularly, as in each pass of a main loop.
  while heap.next_event() is some(event) { Console.print("{event}") }

  Console.print(heap.bytes(reading).utf8_lossy())
  heap.free(reading)
}
```
```text
repaired the header record of 16 bytes at 520
pressure 212 bar
```
demo/main.stet goes on to a wiped directory and a sealed block. Build it with
`stet build demo/main.stet -o tmp/demo`, and run `tmp/demo`.

| Call | What it does |
|-|-|
| `SpareHeap(capacity, log_capacity = 256, seal_capacity = 256)` | Makes a heap of up to 32 GiB. The directory adds an eighth. Up to `seal_capacity` sealed spans are also listed outside its memory. |
| `allocate(size)` | Returns a `Block`, which is an offset and a size. It fails with `:full`, or with `:needs_patrol` if damage may be hiding some room. |
| `bytes(block)` | Returns the payload, to read or change in place. It fails with `:not_found` or `:sealed`. |
| `free(block)` | Gives a block back, and fails in the same ways. |
| `patrol(steps = 8)` | Checks the next few blocks, and rebuilds their part of the free lists. Returns true at the end of a round. |
| `patrol_all()`, `survey()` | Check the whole heap at once. `survey` also lists its blocks. |
| `next_event()`, `totals()` | Read the log. An event is `:repaired`, `:sealed` or `:cut_link`. |
| `memory()`, `record_offset(block, record)` | Reach the raw bytes, to rescue a sealed block's payload or to rehearse damage. |

A block uses its size plus 16 bytes, rounded up to a multiple of 32. Payloads aren't protected: the
heap never changes a live one, but nor does it notice if a stray write does. A small block's header
and footer are close together, so one long write can take both and get it sealed. NOTES.md has the
finer rules, and the damage that no vote can detect.

## What's proved
These hold whatever is in the heap's memory.
- No call panics, even on a block that the caller made up. A size or a capacity that's outside its
  type's range, such as a negative one, is the caller's to check.
- `allocate`, `free`, `bytes`, `patrol`, `patrol_all` and `survey` always come to an end. All but
  `survey` take no memory from the system.
- Two good records win the vote, whatever the third has become, as long as no footer has been forged
  for a block of another size from the same start. When a call looks up that block by its address,
  or the patrol reaches it, it's the block that they find, unless the directory places it inside a
  sealed span.
- A block that's found by examining it had two agreeing records, or else is sealed. Afterward all
  three are exact.
- Examining a block, whether that repairs or seals it, writes only to the directory and to the
  header and footer of the block that's found.

## What's only tested
The proofs are about one block at a time. These depend on the whole heap:
- No byte has two owners, and no sealed span is allocated.
- A seal covers just the lost blocks, so its header and footer never land in a payload. Nor do the
  writes that split, join and link free blocks.
- A forged footer doesn't stop one bad record from being repaired.
- A full patrol brings all free memory back within reach.
- `allocate`, `free`, `bytes` and each step of `patrol` examine only a few sound blocks, however
  large the heap is, and search at most 8 KiB of a lost span at a time.
- The log is right and complete, until it overflows.

tests/model.tests runs the heap beside a plain list that knows what was damaged, and
tests/stray_writes.tests scribbles anywhere in a busy heap. test/large_heap.stet damages a million
blocks at once.

## Speed
These are rough times from bench/main.stet, for random blocks of up to 256 bytes in a half-full
heap. They were up to twice as long when the machine was busy. The larger heaps do the same work,
but wait for cache misses.

| Capacity | `free` and `allocate` | `bytes` | A step of `patrol` |
|-|-|-|-|
| 1 MiB | 70 ns | 8 ns | 8 ns |
| 64 MiB | 280 ns | 45 ns | 14 ns |
| 1 GiB | 670 ns | 150 ns | 45 ns |
