# spareheap
An allocator for programs that can't restart when a stray write damages their heap. Each block's
extent and state are recorded three times: in a header, in a footer, and in a directory at the
start of the heap's memory. Each call compares the records that it relies on, and a patrol checks
the rest a few blocks at a time. A record that's outvoted is rewritten. Where no two agree, the span
is sealed and never allocated again. A log says which happened.

Add it to a project with `stet add PATH/TO/THIS/FOLDER local/spareheap`, and then:

```stet
import local/spareheap { SpareHeap }

fn main() {
  var heap = SpareHeap(4096)
  reading = heap.allocate(16)
  heap.bytes(reading).copy_from("pressure 212 bar")

  heap.memory()[reading.offset - 1] ^= 0xff  // A stray write hits the header.
  _ = heap.patrol()  // Call this regularly, as in each pass of a main loop.
  while heap.next_event() is some(event) { Console.print("{event}") }

  Console.print(heap.bytes(reading).utf8_lossy())
  heap.free(reading)
}
```
```text
repaired the header record of 16 bytes at 520
pressure 212 bar
```
demo/main.stet goes on to a wiped directory and a sealed block. Build it with
`stet build demo/main.stet -o tmp/demo`, and run `tmp/demo`.

| Call | What it does |
|-|-|
| `SpareHeap(capacity, log_capacity = 256, key = 0)` | Makes a heap of up to 32 GiB. The directory adds an eighth, and the seal map 0.8%. |
| `allocate(size)` | Returns a `Block`, which is an offset and a size. It fails with `:full`, or with `:needs_patrol` if damage may be hiding some room. |
| `bytes(block)` | Returns the payload, to read or change in place. It fails with `:not_found` or `:sealed`. |
| `free(block)` | Gives a block back, and fails in the same ways. |
| `patrol(steps = 8)` | Checks the next few blocks, and rebuilds their part of the free lists. Returns true at the end of a round. |
| `patrol_all()`, `survey()` | Check the whole heap at once. `survey` also lists its blocks. |
| `next_event()`, `totals()` | Read the log. An event is `:repaired`, `:sealed` or `:cut_link`. |
| `memory()`, `record_offset(block, record)` | Reach the raw bytes, to rescue a sealed block's payload or to rehearse damage. |

A block uses its size plus 16 bytes, rounded up to a multiple of 32. Payloads aren't protected: the
heap never changes a live one, but nor does it notice if a stray write does. A small block's header
and footer are close together, so one long write can take both and get it sealed. NOTES.md has the
finer rules, and the damage that no vote can detect.

## Give each heap its own key
If a payload may hold outside data, such as a memory dump from another unit, give each heap a key.
It's any `u64`, and the package draws none itself.

```stet
var heap = SpareHeap(4096, key: Random.bytes(8).load_le64(0))
```
A unit's serial number will do too, if no other heap has it, including one from an earlier run.
Headers and footers that were made under another key then count for nothing, so a dump is like any
other payload. Nothing else depends on the key. It has these limits:
- A header or a footer from another key matches by chance about once in 2^32. A block needs both,
  which is about once in 2^63.
- Heaps with one key still believe each other's records. That includes all that have the default,
  and a copy of a heap. If a buffer holds such a heap's bytes at the same offset and is then lost,
  the heap may write in it and allocate part of it.
- It doesn't withstand a forger who can read the heap's memory. The checks aren't cryptographic, and
  the key can be worked out from them.

## What's kept beside the heap
Some state lies outside `memory()`, and is trusted: the key, the free lists' heads, the patrol's
position, the log and the seal map. All of it is reserved when the heap is made, and it never grows.

The seal map is why a seal lasts for the life of the heap, however many there are and whatever is
written to its memory. It has two bits for each 32 bytes, and an index over them. That's 0.8% of the
capacity, or 8 KiB for each MiB, and up to 80 bytes for rounding. The rest doesn't depend on the
capacity.

## What's proved
These hold for any key and whatever is in the heap's memory, unless they say otherwise. What's said
of `bytes` is proved of its check of the block, which is all that it does before it lends the
payload.

**Calls**
- No call panics, even on a block that the caller made up. A size or a capacity that's outside its
  type's range, such as a negative one, is the caller's to check.
- `allocate`, `free`, `bytes`, `patrol`, `patrol_all` and `survey` always come to an end. All but
  `survey` ask the system for no memory, though it may supply the heap's pages as they're first used.
- `allocate` gives a block of the size that was asked for, or fails.

**Repairs**
- Two good records win the vote, whatever the third has become, as long as no footer has been forged
  for a block of another size from the same start. `free` and `bytes` accept that block if it's live,
  and the patrol finds it on reaching it, unless it overlaps a span that's sealed or being sealed.
- No 8 bytes are both a block's header and its footer, so a payload that repeats them isn't a block.
- A block that's found by examining it had two agreeing records, or else is sealed. Afterward all
  three are exact.
- Examining a block, whether that repairs or seals it, writes only to the directory and to the
  header and footer of the block that's found.

**Seals**
- Every span that's logged as sealed is in the seal map, and so is all that the patrol has searched of
  one that it's still sealing. No call takes anything out of the map.
- No later call allocates any part of such a span. `free` and `bytes` refuse any block that overlaps
  it, with `:sealed` if the block starts there and fits in the heap.
- The search for a lost span's end stops at the first block that wins a vote and isn't in a span
  that's sealed or being sealed.
- When the patrol finishes a span that it has searched part of, all of that part is sealed.
- The patrol restores a sealed span's inner directory cells as it passes them.

**Payloads.** A block is *undisputed* if the patrol isn't inside it, and no two records agree on
another block that overlaps it, apart from a sealed span that takes in all of it. Its own records may
all be gone. So it only comes into dispute if two such records are written, by a stray write or as
part of a payload. NOTES.md says how that can happen.
- No call changes the payload of an undisputed block that's live or sealed, allocates any part of it,
  or brings it into dispute, until it's freed. That covers splitting, joining, linking and sealing.
- A new heap's one free block is undisputed, and so is a block that's allocated from an undisputed one.

**The log**
- Examining a block logs a repair for just those records that were wrong, if it won the vote, and
  otherwise one seal, of the span that's then sealed. If a call's examination logs nothing, it has
  written nothing. The patrol also logs a repair when it restores a sealed span's cells. Nothing else
  logs a repair or a seal.
- Events come out in the order that they went in. One is only dropped when the log is full, and then
  it's counted. Each total counts the events of its own kind.

**Work.** A call reads and writes at most this many words of the heap's memory, whatever the size of
the heap or the block. The last column allows for the first block of all 224 lists being lost at once.

| Call | If all that it looks for is intact | If no list has lost its first block | Always |
|-|-|-|-|
| `bytes` | 36 | 2,000 | 2,000 |
| `free` | 125 | 16,000 | 16,000 |
| `allocate` | 50 | 12,000 | 1,000,000 |
| A step of `patrol` | 125, or 520 in a sealed span | 20,000 | 500,000 |

That counts what goes through the four loads and stores in core/region.stet, and nothing checks that
new code uses those.

Work on the seal map is counted in the rows of it that a call changes or looks up a range in, at a
word or two each. Looking a block up takes at most 5, whatever its size. With the worst damage, in
any heap and with any number of seals, the limits are 4,000 for `bytes`, 33,000 for `free`,
2,000,000 for `allocate`, and 1,000,000 for a step of `patrol`. That leaves out reads of a single
word of the map, and work on the log and the lists' heads.

## What's only tested
- The free blocks that splitting and joining leave are undisputed, so that every live block is. "No
  byte has two owners" rests on that, as well as on the proofs above.
- A seal covers just the lost blocks, and no other block is taken to be inside it.
- Records made under another key count for nothing, and a heap's answers don't otherwise depend on
  its key. The chances above are worked out, and only their rough size is tested, a byte at a time.
- A forged footer doesn't stop one bad record from being repaired.
- `free` makes its block available again. `allocate` succeeds when there's room, and gives
  `:needs_patrol` and not `:full` when damage hides it. A full patrol reaches every block and brings
  all free memory back within reach.
- Cut links are logged, and a call's log as a whole matches the damage that was done.

tests/model.tests runs the heap beside a plain list that knows what was damaged, and
tests/stray_writes.tests scribbles anywhere in a busy heap. Both also undo their damage, as
tests/healing.tests does case by case. tests/lasting_seals.tests writes old copies back over many
seals, and tests/keys.tests puts one heap's memory in another's payload. tests/room.tests looks for
room that damage has hidden, and test/large_heap.stet damages a million blocks at once, and keeps
half a million seals.

## Speed
These are rough times from bench/main.stet, for random blocks of up to 256 bytes in a half-full
heap. They were up to twice as long when the machine was busy. The larger heaps do the same work,
but wait for cache misses.

| Capacity | `free` and `allocate` | `bytes` | A step of `patrol` |
|-|-|-|-|
| 1 MiB | 70 ns | 8 ns | 8 ns |
| 64 MiB | 280 ns | 45 ns | 14 ns |
| 1 GiB | 670 ns | 150 ns | 45 ns |

At 1 MiB, a key other than 0 adds about a tenth to `free` and `allocate`. Having any seals adds about
two fifths, however many there are.
