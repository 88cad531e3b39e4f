# spareheap
An allocator for programs that can't restart when a stray write damages their heap. Each block's
extent and state are recorded three times: in a header, in a footer, and in a directory at the
start of the heap's memory. Each call compares the records that it relies on, and a patrol checks
the rest a few blocks at a time. A record that's outvoted is rewritten. Where no two agree, the span
is sealed and never allocated again. A log says which happened. A block's payload can be checked too.

Add it to a project with `stet add PATH/TO/THIS/FOLDER local/spareheap`, and then:

```stet
import local/spareheap { SpareHeap }

fn main() {
  var heap = SpareHeap(4096)
  reading = heap.allocate(16)
  heap.bytes(reading).copy_from("pressure 212 bar")

  heap.memory()[reading.offset - 1] ^= 0xff  // A stray write hits the header.
  _ = heap.patrol()  // Call this regularly, as in each pass of a main loop.
  while heap.next_event() is some(event) { Console.print("{event}") }

  Console.print(heap.bytes(reading).utf8_lossy())
  heap.free(reading)
}
```
```text
repaired the header record of 16 bytes at 520
pressure 212 bar
```
demo/main.stet goes on to a wiped directory and a sealed block. Build it with
`stet build demo/main.stet -o tmp/demo`, and run `tmp/demo`.

| Call | What it does |
|-|-|
| `SpareHeap(capacity, log_capacity = 256, key = 0)` | Makes a heap of under 32 GiB. The directory adds an eighth, and two maps 5.1%. |
| `allocate(size)` | Returns a `Block`, which is an offset and a size. It fails with `:full`, or with `:needs_patrol` if damage may be hiding some room. |
| `bytes(block)` | Returns the payload, to read or change in place. It fails with `:not_found` or `:sealed`, or with `:wrong_kind` for a checked block. |
| `allocate_checked(size)` | Returns a checked block of zeros, and fails as `allocate` does. |
| `read(block, at, size)`, `write(block, at, data)` | Return or change a range of a checked block. They fail with the first that applies of `:not_found` or `:sealed`, `:wrong_kind`, `:out_of_range` and `:damaged`. |
| `resize(block, size)` | Changes the size of a block of either kind, and returns the `Block` to use from then on. It fails as `free` does, or as `allocate` does if it needs room that isn't there. |
| `free(block)` | Gives a block of either kind back. It fails with `:not_found` or `:sealed`. |
| `patrol(steps = 8)` | Checks the next few blocks and their pieces, and rebuilds their part of the free lists. Returns true at the end of a round. |
| `patrol_all()`, `survey()` | Check the whole heap at once. `survey` also lists its blocks. |
| `next_event()`, `totals()` | Read the log. An event is `:repaired`, `:sealed`, `:cut_link` or `:damaged`. |
| `memory()`, `record_offset(block, record)` | Reach the raw bytes, to rescue a sealed block's payload or to rehearse damage. |

A plain block uses its size plus 16 bytes, rounded up to a multiple of 32. Its payload isn't
protected: the heap never changes a live one, but nor does it notice if a stray write does. A small
block's header and footer are close together, so one long write can take both and get it sealed.
NOTES.md has the finer rules, and the damage that no vote can detect.

**Drop a `Block` once you've freed or resized it.** A plain block answers to any size that rounds to
its room, even in an old `Block` from a checked one. So if a plain block now lies at that offset, the
old `Block` may lend its bytes, trim it or free it, with nothing logged. Its owner can then lose its
contents, or share them with the next block that's allocated.

## Checked blocks
A checked block's payload has a check for each *piece* of 64 bytes, and the last may be shorter. If
anything but `write` or `resize` changes a piece, `read` refuses it.

```stet
var heap = SpareHeap(4096)
reading = heap.allocate_checked(16)
heap.write(reading, 0, "pressure 212 bar")

heap.memory()[reading.offset + 9] ^= 0x04  // A stray write makes it "pressure 612 bar".
text = heap.read(reading, 0, 16).utf8_lossy() catch :damaged { "no reading" }
Console.print(text)
while heap.next_event() is some(event) { Console.print("{event}") }

heap.write(reading, 0, "pressure 214 bar")  // That covers the whole piece, so it's good again.
Console.print(heap.read(reading, 0, 16).utf8_lossy())
```
```text
no reading
found damage in 44 bytes at 520
pressure 214 bar
```
The 44 bytes take in the last piece's spare room. A damaged piece is logged once, by the call or the
patrol step that finds it, and the other pieces stay usable. It stays damaged until a `write` covers
all of it, and one that covers only part is refused. If the block is sealed, `read` alone still
works, so that its good pieces can be rescued.

A checked block answers only to its present size, or to all its room, as a survey or a seal's event
gives it. Either way it ends where its present size does. `read`, `write`, `resize` and `free` refuse
any other size with `:not_found`, or with `:sealed` if the block is sealed.

**Costs.** Each piece's check takes 4 bytes of the capacity. Some sizes round up by another 32, but
a block never takes more than a plain one that's 8 bytes longer for each piece. `allocate_checked`
takes time for each piece, and `read` and `write` for each that they touch. A patrol step checks up
to 8 KiB of payload, so a round takes more steps, and longer ones.

**Limits**
- Damage is noticed, and not repaired. Keep what you need to write a piece again.
- A change to one byte is always caught. Others are missed about once in 2^32, under any key. That
  includes zeros, frames that end in a CRC or a sum of their own, and pieces that were copied with
  their checks from another place or from under another key.
- An old copy of a piece and its check, from the same place, passes unless the piece has been found
  damaged. So does one from another heap with the same key.
- The check is a weighted sum of the piece's words under a mask, so it doesn't withstand a forger.
- A hit on a check or on the last piece's spare room counts as damage to that piece.
- `read` lends the bytes where they lie, so they're only known to be good when it returns. Stet can't
  make that loan read-only, and a change through it is a stray write.
- An old `Block` still passes for a new checked block that has its offset, if its size is one of the
  two that the new one answers to.

## Resizing
`resize` returns a block of the new size and the same kind. It begins with the old contents, up to
the shorter of the two sizes. Added bytes are zeros in a checked block, and aren't cleared in a plain
one. A size of 0 doesn't free the block.

```stet
var heap = SpareHeap(4096)
var history = heap.allocate(16)
heap.bytes(history).copy_from("pressure 212 bar")

history = heap.resize(history, 4080)  // That fills the heap.
history = heap.resize(history, 8)
Console.print("{heap.bytes(history).utf8_lossy()}: {history}")
```
```text
pressure: 8 bytes at 520
```
- The block takes as much room as a new one would, and what it gives up can be allocated at once.
- It keeps its offset if its own room is enough, or if a free block just after it has the rest. So
  trimming works in a full heap.
- Otherwise it moves to where a new block would go while the old one is still held. If there's no
  room for that, it fails, and the block is as it was.
- A checked block's pieces are checked on the way, and damage doesn't make it fail. A damaged piece
  stays damaged unless all of it is cut off, and so do any bytes that are added to it.
- A plain block only takes time for its bytes if it moves. A checked one takes time for each piece,
  however little its size changes, so grow a long one in large steps.

## Give each heap its own key
If a payload may hold outside data, such as a memory dump from another unit, give each heap a key.
It's any `u64`, and the package draws none itself.

```stet
var heap = SpareHeap(4096, key: Random.bytes(8).load_le64(0))
```
A unit's serial number will do too, if no other heap has it, including one from an earlier run.
Headers and footers that were made under another key then count for nothing, so a dump is like any
other payload. Nor do a checked block's pieces or a free block's links pass under another key.
Nothing else depends on it. It has these limits:
- A header or a footer from another key matches by chance about once in 2^32. A block needs both,
  which is about once in 2^63.
- Heaps with one key still believe each other's records. That includes all that have the default,
  and a copy of a heap. If a buffer holds such a heap's bytes at the same offset and is then lost,
  the heap may write in it and allocate part of it.
- It doesn't withstand a forger who can read the heap's memory. The checks aren't cryptographic, and
  the key can be worked out from them.

## What's kept beside the heap
Some state lies outside `memory()`, and is trusted: the key, the free lists' heads, the patrol's
position, the log, the seal map and the map of checked blocks. All of it is reserved when the heap is
made, and it never grows.

The seal map is why a seal lasts for the life of the heap, however many there are and whatever is
written to its memory. It has two bits for each 32 bytes, and an index over them. That's 0.8% of the
capacity, or 8 KiB for each MiB, and up to 80 bytes for rounding.

The map of checked blocks says where each one lies, what size it has, and which pieces have been
found damaged, so no stray write can change those. It has 11 bits for each 32 bytes, and an index.
That's 4.3% of the capacity, and up to 88 bytes for rounding. The rest doesn't depend on the
capacity.

## What's proved
These hold for any key and whatever is in the heap's memory, unless they say otherwise. What's said
of `bytes` and `read` is proved of their checks, which are all that they do before they lend the
bytes.

Many of the rules are about an *undisputed* block. That means that the patrol isn't inside it, and
that no two records agree on another block that overlaps it, apart from a sealed span that takes in
all of it. Its own records may all be gone. Every live block is meant to be undisputed, unless a
stray write or a payload holds two false records that agree. NOTES.md says how that can happen.
Where a call is said to accept a checked block, that's by its present size or by all its room.

The rules share three gaps.
- It's only partly proved that live blocks are undisputed. The rest is tested for plain blocks. For
  checked ones, only the results are tested, such as that they keep their contents.
- It's only tested that a new or resized block is recorded with the right room, so that later calls
  accept the `Block` that was returned.
- It's only tested that a checked block keeps its size while others are allocated, resized or freed.

**Calls**
- No call panics, even on a block that the caller made up. A size or a capacity that's outside its
  type's range, such as a negative one, is the caller's to check.
- `allocate`, `allocate_checked`, `resize`, `free`, `bytes`, `read`, `write`, `patrol`, `patrol_all`
  and `survey` always come to an end. All but `survey` ask the system for no memory, though it may
  supply the heap's pages as they're first used.
- `allocate` gives a plain block of the size that was asked for, or fails. `bytes` lends no checked
  block.

**Repairs**
- Two good records win the vote, whatever the third has become, as long as no footer has been forged
  for a block of another size from the same start. `free` accepts that block if it's live, as does
  `bytes` if it's plain, and the patrol finds it on reaching it, unless it overlaps a span that's
  sealed or being sealed.
- No 8 bytes are both a block's header and its footer, so a payload that repeats them isn't a block.
- A block that's found by examining it had two agreeing records, or else is sealed. Afterward all
  three are exact.
- Examining a block, whether that repairs or seals it, writes only to the directory and to the
  header and footer of the block that's found.

**Seals**
- Every span that's logged as sealed is in the seal map, and so is all that the patrol has searched
  of one that it's still sealing. No call takes anything out of the map.
- No later call allocates any part of such a span. `free`, `resize` and `bytes` refuse any block that
  overlaps it, with `:sealed` if the block starts there and fits in the heap.
- The search for a lost span's end stops at the first block that wins a vote and isn't in a span
  that's sealed or being sealed.
- When the patrol finishes a span that it has searched part of, all of that part is sealed.
- The patrol restores a sealed span's inner directory cells as it passes them.

**Payloads**
- No call changes the payload of an undisputed block that's live or sealed, allocates any part of it,
  or brings it into dispute, until it's freed. That covers splitting, joining, linking and sealing,
  and a `write` or a `resize` that fails.
- Three calls are exceptions. A `write` that succeeds changes its own block. That and
  `allocate_checked` might bring a block into dispute, since the bytes that they store could look
  like records. A `resize` that succeeds has its own rules, below.
- A new heap's one free block is undisputed, and so is a plain block that's allocated from an
  undisputed one.

**Checked blocks.** A piece is *good* if it matches its check and isn't marked as damaged.
- `allocate_checked` gives the size that was asked for, all zeros and with every piece good, or
  fails. The block is no longer than a plain one with 8 more bytes for each piece.
- A block's present size is the one that `allocate_checked` or `resize` was asked for. Only the calls
  that allocate, resize or free change any, and nothing in the heap's memory has a say.
- `read`, `write`, `resize` and `free` refuse a checked block unless they're given that size or all
  its room. `read` and `write` stop at that size, and `resize` keeps no more.
- After a change to one byte of a piece that matched its check, it doesn't match.
- `read` lends only a range that's inside the block, and whose pieces are all good. In an undisputed
  checked block that wins its vote or is sealed, it lends every such range.
- A `write` that succeeds has put its data in that range, and the pieces that it touched are good.
- In an undisputed checked block that wins its vote, a `write` that's in range is refused just if it
  would keep part of a piece that isn't good. Otherwise it leaves the other bytes of the payload as
  they were, and the other pieces as good or bad as they were.
- Checking some pieces, for a call or the patrol, marks just those that don't match, and unmarks none
  of that block's. It logs nothing if they're all good.

**Resizing**
- `resize` gives a block of the same kind and of the size that was asked for, or fails. If it fails,
  an undisputed block has the same room and payload as before.
- A live block that wins its vote, and overlaps no sealed span, is resized where it is if its own
  room is enough. The same goes if its records are intact, and the next block is free, wins its vote
  and has the rest.
- Otherwise such a block can only fail with `:full` or `:needs_patrol`. That it moves when there's
  room is only tested.
- `resize` takes no part of another undisputed block that's live or sealed, and doesn't change its
  payload. An undisputed block begins with its old contents, if it stays where it is or moves to an
  undisputed free one. Payloads and contents aren't covered if the moved bytes look like two agreeing
  records in their new place, as a dump made under the same key can.
- The bytes that are added to a checked block are zeros. If the block is undisputed and wins its
  vote, each piece that keeps any old bytes is as good or bad as it was, and the new pieces are good.

**Free lists**
- A link reads back as it was written, so a neighbor is never taken for the end of a list.
- Putting a block in a list never links it to itself.

**The log**
- Examining a block logs a repair for just those records that were wrong, if it won the vote, and
  otherwise one seal, of the span that's then sealed. If a call's examination logs nothing, it has
  written nothing. The patrol also logs a repair when it restores a sealed span's cells. Nothing else
  logs a repair or a seal.
- Events come out in the order that they went in. One is only dropped when the log is full, and then
  it's counted. Each total counts the events of its own kind.

**Work.** Apart from pieces, their checks and the payload that `resize` moves, a call reads and
writes at most this many words of the heap's memory, whatever the size of the heap or the block. The
last column allows for the first block of all 224 lists being lost at once.

| Call | If all that it looks for is intact | If no list has lost its first block | Always |
|-|-|-|-|
| `bytes`, `read`, `write` | 36 | 2,000 | 2,000 |
| `free` | 125 | 16,000 | 16,000 |
| `allocate`, `allocate_checked` | 50 | 12,000 | 1,000,000 |
| `resize` | 200 | 30,000 | 1,000,000 |
| A step of `patrol` | 125, or 520 in a sealed span | 20,000 | 500,000 |

That counts what goes through the four loads and stores in core/region.stet, and nothing checks that
new code uses those.

Work on pieces is counted in the checks that a call works out. That's at most one for each 64 bytes
that it's asked for, and 1 more for `allocate_checked`, 2 for `read` and 4 for `write`. A step of
`patrol` works out at most 128, and `resize` one for each 32 bytes of the new size, and 3 more.

Work on the two maps is counted in the rows of them that a call changes or looks up a range in, at a
word or two each. Looking a block up in one takes at most 5, whatever its size. With the worst
damage, in any heap and with any number of seals, the limits are 4,000 for `bytes`, 33,000 for
`free`, 2,000,000 for `allocate`, and 1,000,000 for a step of `patrol`. That leaves out reads of a
single word of a map, and work on the log and the lists' heads. No such limit is proved for
`allocate_checked`, `resize`, `read` or `write`.

## What's only tested
- The free blocks that splitting and joining leave are undisputed, so that every live plain block
  is. "No byte has two owners" rests on that, as well as on the proofs above.
- A seal covers just the lost blocks, and no other block is taken to be inside it.
- Records made under another key count for nothing, and a heap's answers don't otherwise depend on
  its key. The chances above are worked out, and only their rough size is tested, a byte at a time.
- A forged footer doesn't stop one bad record from being repaired.
- `free` makes its block available again. `allocate` succeeds when there's room, and gives
  `:needs_patrol` and not `:full` when damage hides it. A full patrol reaches every block and brings
  all free memory back within reach.
- A link that's flipped, changed by arithmetic or overwritten by another word hides no room without a
  cut link and `:needs_patrol`. The chance of a miss is worked out, and not measured.
- After `patrol_all`, until there's new damage, no call logs anything or gives `:needs_patrol`.
- Over a whole run, `read` gives only what was last written, and nothing is called damaged without a
  stray write. The proofs are of one call each, and leave out that a call on one block keeps
  another's kind and marks.
- Changes to more than one byte of a piece are caught, as are hits on its check. The chance of a miss
  is worked out. test/frames.stet bounds it for frames that end in each of ten common checksums, by
  allowing one miss in two million.
- The patrol reaches every piece of a live block, in order, and none of a sealed one. Damage is
  logged once, in runs, and not at all in a sealed block.
- `read` and `write` give their failures in the order above, and `write` refuses a sealed block. A
  checked block's wrong size gives `:not_found`, or `:sealed` if it's sealed.
- A resized block takes the room of a new one, and what it gives up is available. `resize` moves a
  block to where `allocate` would put one, and fails as that would. It gives the same refusal as
  `free`, and resizing plain blocks brings none into dispute. One that fails leaves a checked block's
  good pieces good.
- Cut links are logged, and a call's log as a whole matches the damage that was done.

tests/model.tests runs the heap beside a plain list that knows what was damaged, and
tests/stray_writes.tests scribbles anywhere in a busy heap. Both also undo their damage, as
tests/healing.tests does case by case. tests/lasting_seals.tests writes old copies back over many
seals, and tests/keys.tests puts one heap's memory in another's payload. tests/room.tests looks for
room that damage has hidden, and tests/piece_model.tests runs checked blocks beside plain copies.
tests/present_size.tests uses old `Block`s, and tests/settling.tests looks for false alarms.
test/large_heap.stet damages a million blocks at once, keeps half a million seals, and finds and
moves a million damaged pieces.

## Speed
These are rough times from bench/main.stet, for random blocks of up to 256 bytes in a half-full
heap. They were up to twice as long when the machine was busy. The larger heaps do the same work,
but wait for cache misses.

| Capacity | `free` and `allocate` | `bytes` | A step of `patrol` |
|-|-|-|-|
| 1 MiB | 70 ns | 8 ns | 8 ns |
| 64 MiB | 280 ns | 45 ns | 14 ns |
| 1 GiB | 670 ns | 150 ns | 45 ns |

At 1 MiB, a key other than 0 adds about a tenth to `free` and `allocate`. Having any seals adds about
two fifths, however many there are.

Checked blocks of the same sizes were timed on a slower machine, where a plain `free` and `allocate`
took about 150 ns at 1 MiB. `read` and `write` are of a whole block.

| Capacity | `free` and `allocate_checked` | `read` | `write` | A step of `patrol` |
|-|-|-|-|-|
| 1 MiB | 310 ns | 110 ns | 110 ns | 70 ns |
| 1 GiB | 1,400 ns | 1,000 ns | 870 ns | 85 ns |

A step over a full 8 KiB took 2 µs. A block of 3 GiB took 3 s to allocate, and 1.5 s to read or to
patrol. A heap with only plain blocks pays a few tests of whether it has any others, which is about
5% of the instructions in `free` and `allocate`, and under 20 instructions in `bytes` or a patrol
step.

A `resize` to another such size takes about as long as a `free` and an allocation of that kind, and a
fifth longer for a checked block at 1 MiB. A plain block of 3 GiB took 3 s to move to fresh pages,
and a checked one took 2 s to trim from 3 GiB to 2.
