# spareheap
This is an allocator for programs that can't restart when a stray write damages their heap. It
records each block's extent and state three times: in a header, in a footer and in a directory. Each
call compares the records that it relies on, and a patrol checks the rest a few blocks at a time. A
record that's outvoted is repaired. Where no two agree, the block is lost, and its span is sealed so
that it's never allocated again. A log says which happened.

There are two choices to make.
- **Choose a checked block if a wrong value would be worse than a missing one.** The heap doesn't
  notice when a stray write changes a plain block's contents. It does in a checked block, and then
  refuses to read the damaged part. Checked blocks are slower, and take a little more room.
- **Give each heap its own key if a block may hold outside data,** such as a memory dump from
  another unit. Without one, the heap can take the records in that dump for its own.

## Getting started
Add it to a project with `stet add PATH/TO/THIS/FOLDER local/spareheap`, and then run this with
`stet run`.

```stet
import local/spareheap { SpareHeap }

fn main() {
  var heap = SpareHeap(4096)
  reading = heap.allocate(16)
  heap.bytes(reading).copy_from("pressure 212 bar")

  heap.memory()[reading.offset - 1] ^= 0xff  // A stray write hits the header.
  _ = heap.patrol()  // Call this regularly, as in each pass of a main loop.
  while heap.next_event() is some(event) { Console.print("{event}") }

  Console.print(heap.bytes(reading).utf8_lossy())
  heap.free(reading)
}
```
```text
repaired the header record of 16 bytes at 520
pressure 212 bar
```
In this folder, `stet run demo/main.stet` goes on to a wiped directory and a sealed block.

| Call | What it does |
|-|-|
| `SpareHeap(capacity, log_capacity = 256, key = 0)` | Makes a heap of under 32 GiB. |
| `allocate(size)`, `allocate_checked(size)` | Return a `Block`, which is an offset and a size. They fail with `:full`, or with `:needs_patrol` if damage may be hiding some room. |
| `bytes(block)` | Lends a plain block's contents, to read or change in place. |
| `read(block, at, size)`, `write(block, at, data)` | Lend or change a range of a checked block. |
| `resize(block, size)` | Changes a block's size, and returns the `Block` to use from then on. It keeps the offset if it can, and otherwise moves the contents or fails as `allocate` does. |
| `free(block)` | Gives a block back. |
| `patrol(steps = 8)` | Checks the next few blocks, and returns true at the end of a round. |
| `patrol_all()`, `survey()` | Check the whole heap at once. `survey` also lists its blocks. |
| `next_event()`, `totals()` | Read the log. An event is `:repaired`, `:sealed`, `:cut_link` or `:damaged`. |
| `memory()`, `record_offset(block, record)` | Reach the raw bytes, to rescue a sealed block's contents or to rehearse damage. |

A call that refuses a block gives the first that applies of `:not_found` or `:sealed`,
`:wrong_kind`, `:out_of_range` and `:damaged`. A checked block's new bytes are zeros, and a plain
one's aren't cleared.

A checked block has a check for each *piece* of 64 bytes. A damaged piece is logged once, and is
refused until a `write` covers all of it. The other pieces stay usable, and `read` can rescue them
even if the block is sealed. This example has a key too, which is any `u64`. A serial number will do
if no other heap has had it, even in an earlier run.

```stet
import local/spareheap { SpareHeap }

fn main() {
  var heap = SpareHeap(4096, key: Random.bytes(8).load_le64(0))
  reading = heap.allocate_checked(16)
  heap.write(reading, 0, "pressure 212 bar")

  heap.memory()[reading.offset + 9] ^= 0x04  // A stray write makes it "pressure 612 bar".
  text = heap.read(reading, 0, 16).utf8_lossy() catch :damaged { "no reading" }
  Console.print(text)

  heap.write(reading, 0, "pressure 214 bar")  // That covers the whole piece, so it's good again.
  Console.print(heap.read(reading, 0, 16).utf8_lossy())
}
```
```text
no reading
pressure 214 bar
```

## What's proved
These hold under any key, and whatever is written to the heap's memory.
- **No call crashes,** even on a `Block` that you made up, though passing a size or a capacity
  that's in range is up to you. The calls that allocate, use, resize, free or patrol blocks always
  come to an end, and all but `survey` ask the system for no memory.
- **One damaged record is repaired exactly** when its block is examined, unless the block is in a
  span that the heap has begun to seal, or a second footer has been forged for it.
- **A seal is for good.** No part of a sealed span is allocated again, and `free`, `resize` and
  `bytes` refuse any block that overlaps it.
- **`read` only lends pieces that match their checks** and haven't been found damaged. A change to
  one byte of a good piece always spoils the match. A `write` that succeeds has stored its data.
- **The log tells repairs from seals.** Examining a block logs just the records that were wrong, or
  else the span that was sealed. Events come out in order, and any that's dropped is counted.
- **A checked block is held to its present size.** `read`, `write`, `resize` and `free` refuse any
  other, apart from all of its room, which is how a survey gives it.

The next two are proved only for a block that no false records contradict. That means that no two
records agree on another block that overlaps it, and the patrol hasn't stopped in the middle of it.
A stray write, or the bytes that you store, could make such records.
- **Your contents are left alone.** No call allocates any part of a live or sealed block, or changes
  its contents, unless you write, resize or free that block. If that call fails, it changes none.
- **`resize` keeps the contents,** up to the shorter size, and a damaged piece that it keeps stays
  damaged. The same condition applies to the free block that it moves to.

Neither covers a `resize` whose moved bytes look like two agreeing records in their new place.

**Work is bounded.** Whatever the size of the heap or the block, a call reads and writes at most
this many of the heap's records and links. Checking pieces and moving contents come on top. A patrol
step checks at most 8 KiB of pieces, and other calls a number that's in proportion to the size you
give.

| Call | If all that it looks for is intact | With the worst damage |
|-|-|-|
| `bytes`, `read`, `write` | 36 | 2,000 |
| `free` | 125 | 16,000 |
| `allocate`, `allocate_checked` | 50 | 1,000,000 |
| `resize` | 200 | 1,000,000 |
| A step of `patrol` | 125, or 520 in a sealed span | 500,000 |

That counts four loads and stores in core/region.stet, and nothing checks that new code uses those.
Work on the maps beside the heap has a proved limit only in `allocate`, `free`, `bytes` and
`patrol`.

`stet prove --list-claims` gives every claim in full. Those about `bytes` and `read` are on their
checks, which are all that they do before they lend the bytes.

## What's only tested
The proofs are of one call each. These rest on tests, many of which run the heap beside a simple
model or scribble over a busy one.
- **No byte ever has two owners.** That needs the heap never to leave false records itself, which is
  only partly proved. For checked blocks the tests look at just the results, such as contents.
- **Over a whole run, `read` gives only what was last written,** and nothing is called damaged
  without a stray write. That includes a block keeping its kind, size and damage while others are
  used, and changes to several bytes or to a check being caught.
- **Room isn't lost.** `allocate` and `resize` succeed when there's room, within the limits below.
  Freed room can be used again, and room that damage hides gives `:needs_patrol` until a full patrol
  brings it back.
- A new or resized block is recorded with the right room, so that later calls accept its `Block`.
- A seal covers just the lost blocks, and `write` refuses them. A forged footer doesn't stop a
  repair.
- The patrol reaches every block and every live piece. After `patrol_all`, no call logs anything or
  gives `:needs_patrol` until there's new damage.
- Failures come in the order above, damaged pieces and cut links are logged, and a `resize` that
  fails leaves good pieces good.
- Records made under another key count for nothing, and no answer otherwise depends on the key.

The chances below are worked out, and only roughly tested if at all. The tests use heaps of up to
288 MiB, and none over 18 GiB has been tried by hand.

## Limits
**Damage**
- Contents are never repaired, so keep what you need to write a piece again.
- A small block's header and footer are close together, so one long write can get it sealed.
- Two false records that agree win the vote. If 32 bytes of an old copy of memory are written back,
  a small live block can get a second owner, with only a repair in the log. A checked block whose
  room is given out in that way can lose its record of damage too.
- An old copy of a piece and its check passes in the same place, unless the piece was found damaged
  first. Other changes to several bytes are missed about once in 2^32, even in frames that carry a
  checksum of their own.
- An old copy of a free block's link can hide room behind `:full`, unlogged, until the next patrol.
  Any other change to a link does that about once in 2^32.
- The key, the log, the patrol's position, the free lists' heads and the maps of seals and checked
  blocks lie outside `memory()`. They're trusted, so a stray write there isn't covered.

**Keys**
- Heaps with one key believe each other's records and pieces. That includes all that have the
  default, and a copy of a heap. If a block holds such a heap's bytes at the same offset, or
  `resize` moves them there, `free` accepts the blocks in them. If it's then lost, the heap may
  write in it and allocate part of it.
- Under another key, a record or a piece matches by chance about once in 2^32, and a whole block
  about once in 2^63. Nothing here withstands a forger who can read the heap's memory.

**Calls**
- **Drop a `Block` once you've freed or resized it.** A plain block answers to any size that rounds
  to its room, and a checked one to the two sizes above. So an old `Block` can read, trim or free
  another owner's block at the same offset, with nothing logged.
- **Read the log often.** When it's full it drops its oldest event, and counts that in
  `totals().missed`. That may be the only event that says where a piece is damaged, and then only
  reading the checked blocks will find it. `survey` still lists every sealed span.
- `read` lends the bytes where they lie, so they're only known to be good when it returns. A change
  through that loan is a stray write.
- `:full` can come with room free. A request for over 496 bytes may pass over a free block that fits
  exactly, or is up to an eighth larger. `resize` doesn't use a free block just before its own,
  unless that could hold all of the new size.
- Resizing a checked block checks all that it keeps, so grow a long one in large steps. Growing one
  to 1 MiB by 16 bytes at a time took 16 s.
- Bytes that `resize` adds to a damaged last piece are refused with it, so you can't append there
  until you write that whole piece. Damage that a move finds is logged at the block's old place.
- The system may supply the heap's pages only as they're first written, so a machine that's short of
  memory can still end the program later.
- If your own program says `must not panic`, `stet prove` still reports guards inside this package,
  though the package's own proof rules them out.

## Costs
A plain block uses its size plus 16 bytes, rounded up to a multiple of 32. A checked one uses 4 more
for each piece, and rounding never makes that more than 8. On top of the capacity, the directory
takes an eighth and the two maps about 5.1%. None of it grows.

These are median times from bench/main.stet, all on one machine, a shared Intel Xeon on which runs
differ by a third or more. The heap is half full of blocks of up to 256 bytes, and `read` and
`write` are of a whole block. The larger heap does the same work, but waits for cache misses.

| Call | Plain, 1 MiB heap | Checked, 1 MiB | Plain, 1 GiB | Checked, 1 GiB |
|-|-|-|-|-|
| `free` and an allocation | 130 ns | 240 ns | 660 ns | 920 ns |
| `bytes` or `read` | 15 ns | 100 ns | 180 ns | 480 ns |
| `write` | | 90 ns | | 460 ns |
| `resize` | 160 ns | 380 ns | 620 ns | 930 ns |
| A step of `patrol` | 17 ns | 80 ns | 35 ns | 90 ns |

A step over a full 8 KiB of pieces takes about 1.6 µs. In separate runs on that machine, a key added
under a tenth to a plain `free` and `allocate`, and having a seal added a fifth. A checked block of
3 GiB took 3 s to allocate, and 1 s to read or to patrol.

## Working on it
spareheap.stet has the public calls and their claims. Its parts in heap/ find, split, join and move
blocks, and the modules in core/ hold the records, the free lists, the maps and the log. NOTES.md
has the rules that must always hold, and the finer ones. To check a change, run
`stet prove --thorough` and then `stet test --thorough --scripts`. To time it, run
`stet build bench/main.stet -o tmp/bench` and then `tmp/bench`.
