# Notes

## Open questions about the spec
None.

## Rules that must always hold
1. No byte is ever given to two owners at once.
2. The heap never changes a live block's payload, whatever it's repairing or sealing. It changes a
   checked payload only in `write` and `resize`, which never change another block's payload. If
   either fails, the block's offset, size and contents are as they were.
3. Damage to any one of a block's three records is repaired exactly when the block is next examined,
   under any key and after any number of seals.
4. A span without two agreeing records is sealed, and its healthy neighbors aren't sealed with it.
   No byte of it is ever allocated again, and `free`, `resize`, `bytes` and `write` refuse every
   block in it, however many seals there are and whatever is later written to the heap's memory.
5. No damage makes a call crash or hang, and the work for each block has a bound that doesn't depend
   on the size of the heap or the block, or on the number of seals. `allocate_checked`, `read` and
   `write` also work on the bytes that they're asked for, and not on the rest of the block. The work
   of `resize` may grow with the block's old and new sizes.
6. A full patrol makes all free memory that isn't sealed available again.
7. The log says what was repaired, what was sealed and what was found damaged, and never passes one
   off as another.
8. A payload that holds records made under another key is treated like any other payload. Otherwise
   a heap answers the same whatever its key, and all 64 bits of the key matter.
9. `read` gives only what was last written there, or the zeros that those bytes began as, whichever
   `Block` it accepts. A piece that has been found damaged stays so until it's replaced or cut off
   whole, even if its block moves, and the block's other pieces stay usable.
10. Without a stray write, nothing is ever called damaged, however calls and patrol steps are
    interleaved.
11. `read`, `write`, `resize` and `free` accept a checked block only by its present size or by all
    its room, and no stray write changes which sizes those are.
12. After `patrol_all`, until there's new damage, no call logs anything or gives `:needs_patrol`.

Those rules have these limits.
- A stray write may hit any byte of the heap's memory. The state beside it is trusted, and README.md
  says what's there.
- Two false records that agree under the heap's own key are beyond any vote, though seals outlast
  even that. If 32 bytes of an old copy are written back, a small live block can be allocated again,
  with only a repair in the log. If a payload has such a header and footer, `free` accepts them as a
  block, and so does the patrol once the payload's own block is lost. The patrol doesn't look inside
  a sound block, so a call may meet such records there, and log them, even after `patrol_all`.
- An old copy of a link, back in its own place, can end a free list early, unlogged, until the next
  patrol. Any other change to a link does that about once in 2^32.
- A change to one byte of a piece is always caught, and others are missed about once in 2^32,
  whatever common checksum the payload carries. An old copy of a piece and its check may pass in the
  same place, unless it was found damaged first.

## Other rules that a user would notice
- A new heap reserves its memory, and doesn't touch it. The system may supply each page only when
  it's first written, so a machine that's short of memory can still end the program later.
- A call seals a lost span at once if it's at most 8 KiB and the block before it can be read.
  Otherwise the patrol seals it, 8 KiB a step, and it's logged when that's finished.
- Until then, a lost block gives `:sealed` if the block before it can be read or the patrol has
  searched past its start, and otherwise `:not_found`.
- A lost block whose damage undoes itself is back in use, unless the heap has begun to seal it.
- Lost blocks that lie side by side are sealed as one span, or two if the patrol is between them. A
  sealed span that loses its own records is sealed and logged again.
- Records that call a span sealed, when this heap never sealed it, count as lost. So it's sealed and
  logged then.
- Only the first block of each size class is tried. So `allocate` can give `:full` for a block of
  over 496 bytes while a free one that's up to an eighth larger would have done.
- `:needs_patrol` lasts until `patrol_all`, or until a whole round of `patrol` has passed that began
  after the damage was found and met no more of it. It doesn't promise that there will be room.
- The patrol reorders the free lists, so it affects which free block is allocated next.
- A `Block` that has been freed or resized is refused, unless the block that's now at its offset
  answers to its size. The two can't be told apart then.
- A block of over 16 bytes also has a directory cell at its end, which points to its start and has
  no vote. Damage to that is logged as a repair of the directory record.
- Every cell of a sealed span points to its start. The patrol checks them in each round, 8 KiB of the
  span a step, and logs a repair of the directory record for each step that restores some.
- A full log drops its oldest event, and counts it in `totals().missed`. `survey` still lists every
  sealed span.
- The size in an event or a survey is all the room in the block, and not the size that was asked for.
  For a checked block, that takes in its checks.
- `bytes` and `record_offset` don't hold a checked block to its present size. For any size that
  rounds to its room, one gives `:wrong_kind` and the other finds its records.
- A call that refuses a checked block for its size still examines its records, and may repair or
  seal it. It doesn't look at its pieces.
- A hit on a piece's check counts as damage to that piece, and one on the last piece's spare room as
  damage to that. An empty checked block has only spare room, where the patrol may log damage.
- A damaged piece isn't logged again if it's hit again. It has to be replaced first.
- `read` checks every piece in its range, and `write` both of the pieces at its ends, even after one
  has turned out to be damaged.
- `patrol` and `patrol_all` log a run of damaged pieces once for each step of 8 KiB that it's in.
- A checked block counts as sealed for `read` whenever `free` would give `:sealed`. Damage that's
  found then is remembered, and is never logged, even if the block comes back into use.
- `resize` checks each piece that it keeps any of, even if it then finds no room. It logs damage at
  the place where the block was, and doesn't look at the pieces that it cuts off.
- Bytes that `resize` adds to a damaged last piece are refused with the rest of that piece.
- If `resize` changes a checked block's room while the patrol is partway through its pieces, the
  patrol leaves the rest of them for its next round, since `resize` has just checked them.
- `resize` takes a plain `Block`'s size at its word, and keeps no more bytes than that.
- `resize` never uses a free block just before the block, unless that could hold all of the new size.
