# Notes

## Rules that must always hold
A stray write may hit any byte of the heap's memory. These hold within the limits that README.md
gives, such as that two false records which agree are beyond any vote.

1. No byte is ever given to two owners at once.
2. The heap never changes a live block's payload, whatever it's repairing or sealing, except when
   `write` or `resize` is called on that block. If either fails, the block's offset, size and
   contents are as they were.
3. Damage to any one of a block's three records is repaired exactly when the block is next examined,
   under any key and after any number of seals.
4. A span without two agreeing records is sealed, and its healthy neighbors aren't sealed with it.
   No byte of it is ever allocated again, and `free`, `resize`, `bytes` and `write` refuse every
   block in it, however many seals there are and whatever is later written to the heap's memory,
   even false records that agree.
5. No damage makes a call crash or hang, and the work for each block has a bound that doesn't depend
   on the size of the heap or the block, or on the number of seals. `allocate_checked`, `read` and
   `write` also work on the bytes that they're asked for, and not on the rest of the block. The work
   of `resize` may grow with the block's old and new sizes.
6. A full patrol makes all free memory that isn't sealed available again. After `patrol_all`, until
   there's new damage, no call logs anything or gives `:needs_patrol`.
7. The log says what was repaired, what was sealed and what was found damaged, and never passes one
   off as another. Without a stray write, nothing is ever called damaged, however calls and patrol
   steps are interleaved.
8. A payload that holds records made under another key is treated like any other payload, and no
   piece or link passes under another key. Otherwise a heap answers the same whatever its key, and
   all 64 bits of the key matter.
9. `read` gives only what was last written there, or the zeros that those bytes began as. A piece
   that has been found damaged stays so until it's replaced or cut off whole, even if its block
   moves, and the block's other pieces stay usable.
10. `read`, `write`, `resize` and `free` accept a checked block only by its present size or by all
    its room, and either way it ends where its present size does. No stray write changes those
    sizes.

## Other rules that a user would notice
**Lost blocks and seals**
- A call seals a lost span at once if it's at most 8 KiB and the block before it can be read.
  Otherwise the patrol seals it, 8 KiB a step, and it's logged when that's finished. Until then, a
  lost block gives `:sealed` if the block before it can be read or the patrol has searched past its
  start, and otherwise `:not_found`.
- A lost block whose damage undoes itself is back in use, unless the heap has begun to seal it.
- Lost blocks that lie side by side are sealed as one span, or two if the patrol is between them.
- A sealed span that loses its own records is sealed and logged again. So is a span whose records
  call it sealed, when this heap never sealed it.
- The patrol doesn't look for records inside a sound block. So a call that's pointed at two false
  ones there may log them, or give `:needs_patrol`, even after `patrol_all`.

**Room**
- Only the first free block of each size class is tried, and the patrol reorders the free lists, so
  it affects which block is allocated next.
- `:needs_patrol` lasts until `patrol_all`, or until a whole round of `patrol` has passed that began
  after the damage was found and met no more of it. It doesn't promise that there will be room.
- A resized block keeps its kind and takes as much room as a new one would, and what it gives up can
  be allocated at once. A size of 0 doesn't free it.
- `resize` keeps the offset if the block's own room is enough, or a free block just after it has the
  rest, so trimming works in a full heap. Otherwise the block moves to where a new one would go
  while the old one is still held.

**Which `Block`s are accepted**
- `resize` refuses a block as `free` does. It takes a plain `Block`'s size at its word, and keeps no
  more bytes than that.
- A checked block's wrong size gives `:not_found`, or `:sealed` if it's sealed. The call still
  examines its records, and may repair or seal it, but doesn't look at its pieces.
- `bytes` and `record_offset` go by a checked block's room. For any size that rounds to that, one
  gives `:wrong_kind` and the other finds its records.

**Pieces**
- A hit on a piece's check counts as damage to that piece, and one on the spare room after the last
  piece as damage to that. An empty checked block has only spare room, where the patrol may log
  damage.
- `read` checks every piece in its range, and `write` those that it covers only part of, even after
  one has turned out to be damaged. A piece that's copied with its check from another place is
  damaged, and so is one that's zeroed with its check.
- `resize` checks each piece that it keeps any of, even if it then finds no room, and damage doesn't
  make it fail. It doesn't look at those that it cuts off. If it changes a block's room while the
  patrol is partway through the pieces, the patrol leaves the rest for its next round.
- A checked block counts as sealed for `read` whenever `free` would give `:sealed`. The patrol skips
  its pieces. Damage that `read` finds then is remembered, and is never logged, even if the block
  comes back into use.

**The log**
- The size in a survey, or in an event about a block, is all the room in the block, with any checks.
  Damage is logged as a run of pieces, with the last one's spare room, and the patrol logs a run
  once for each step of 8 KiB that it's in.
- A damaged piece isn't logged again if it's hit again. It has to be replaced first.
- The directory also has cells that point to a block's start, and have no vote: one at the end of a
  block of over 16 bytes, and one for every 32 bytes of a sealed span. Damage to them is logged as a
  repair of the directory record. The patrol checks a sealed span's in each round, and logs that
  once for each step of 8 KiB that restores some.
