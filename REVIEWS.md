# Reviews

## 2027-01-08, after `resize` (8bdb0be)
There are two small bugs. Both need a `Block` other than the one that the heap last returned. I found
none for a caller that keeps to that one.

### What I tried
- 50,000 random runs of 300 calls beside a model of my own, with 5 million resizes, both kinds of
  block, and many keys. They had no damage, or one bad record in half of the blocks before each call,
  or an old copy of the directory, or damaged pieces, lost blocks or wild writes. Contents, overlap
  and the room left at the end were always right. So were place, room and refusals, which the model
  gave exactly in the runs with no lost blocks or wild writes.
- A heap of 32 bytes, sizes and offsets of 2^56, and a checked block of 5 GiB that was damaged past
  4 GiB and then grown to 6 GiB. I didn't try a heap of over 10 GiB.
- Old `Block`s, a survey's `Block`s, a dump that's moved into line with its own records, and the gaps
  below.

Each case starts with `SpareHeap(4096)`, unless it says otherwise.

### Bugs
1. **A checked block's old `Block` is accepted after its room has changed, and can cut down another
   owner's block.**
   - Input: `a = allocate_checked(200)`, which has 240 bytes of room at 520. Then `allocate(16)`,
     `resize(a, 1000)`, which moves it, and `other = allocate(195)`, which has 208 bytes of room at
     520. Now call `resize(a, 0)` with the old `Block`.
   - Right answer: `:not_found`. NOTES.md says that the `Block` from before a resize "is refused
     afterward, unless its offset and its rounded size still match". Here the room, the size and the
     kind all differ.
   - What it did: it succeeded, and trimmed `other` to nothing. `bytes(other)` then gave
     `:not_found`, and nothing was logged.
   - A trim is enough too. After `a = allocate_checked(1000)` and `b = resize(a, 930)`, the room has
     gone from 1,072 to 1,008. Yet `write(a, 935, "abcd")` succeeds, past the block's end, and
     `free(a)` frees `b`.
2. **`read` passes a stray byte as good, in a last piece's spare room.**
   - Input: `a = allocate_checked(16)`, and flip bit 0x04 of the byte at 540. `patrol_all` logs the
     damage. Replace the piece by `write(a, 0, "pressure 212 bar")`. Then `read(s, 16, 8)`, where `s`
     is the survey's `Block`, of 48 bytes at 520.
   - Right answer: eight zeros, or a refusal. NOTES.md lets `read` take that `Block`, and by its rule
     9 `read` "gives only what was last written there, or the zeros that those bytes began as".
   - What it did: it gave 0, 0, 0, 0, 4, 0, 0, 0. `resize(s, 100)` keeps that byte as good contents,
     though `resize(a, 100)` doesn't.

### For the owner to decide
README.md, NOTES.md or the ticket allows each of these, but they could hurt.
1. **An old, shorter `Block` can pass damage as good.** Take `a = allocate_checked(16)` and
   `b = resize(a, 32)`, and write "pressure 212 bar" to `b` at 16. Flip bit 0x04 at 545, and write 16
   bytes to `a` at 0. `b` then reads "pressure 612 bar", and nothing is ever logged. That used to need
   a `Block` that was shortened by hand, and now a copy from before a resize will do.
2. **With the default key, a move can bring another unit's dump into line with its records.** I moved
   bytes 968 to 1368 of another heap to 968, and then flipped a bit in the block's header and its
   directory entry. The patrol wrote in the payload, and `allocate` gave out part of it. With a key of
   its own, the block was sealed whole. Should the key be required?
3. **32 bytes of an old copy, written back, give a live block a second owner.** The log has only a
   repair of its directory record.
4. **Growing a checked block a reading at a time takes quadratic time.** In steps of 16 bytes in a
   heap of 64 MiB, it took 0.55 s to reach 256 KiB, 9 s for 1 MiB and 36 s for 2 MiB. A plain one took
   3 ms for 2 MiB. The ticket allows that, but a growing history is what it asks `resize` for.
5. **A history whose last piece is damaged can grow, but can't be appended to.** With a hit on byte
   195 of 200, `resize` to 400 succeeds, and a `write` of 16 bytes at 200 gives `:damaged`. This is
   the open question in NOTES.md.
6. **Damage that a move finds is logged at the old place.** In that case the block moved to 808, and
   the log said 712, which by then was in another, healthy block. No patrol logged the new place.
7. **`:full` can come with an exact fit free.** With 528 bytes of room freed, and then 496 elsewhere,
   `allocate(528)` and a `resize` to 528 both gave `:full`. `allocate` still did after `patrol_all`.
   Nor can a block of 2,064 bytes grow by one byte when the other 2,000 are free just before it.

### What's called proved
I planted three slips in copies of the project, one in each. All 426 claims were still proved each
time, and the tests caught each one. README.md now says that these things are only tested.
- A block that grows where it is doesn't get its new records.
- A checked block's usable size is rounded down to whole pieces, so `read` and `write` refuse its
  last bytes and `resize` drops them. The claims take that limit from the code's own `usable_size`.
- Every move to over 32,000 bytes gives `:full`, whatever room there is.

## 2027-01-08, a second look (0a3f294)
There are two new bugs. The first gives a wrong reading with no warning, and the second is a false
alarm. The code hasn't changed since the review above, so its two bugs are still open.

### What I tried
- Payloads that carry a checksum of their own, as frames from a sensor do.
- 60,000 random runs of 400 steps, from a program that imports the package. They lost and healed
  live and free blocks, with the patrol stopped partway through spans and pieces. Of 670,000 seals,
  140,000 were of over 8 KiB. No run had an overlap, a changed payload, a healthy block sealed, a
  seal left unlogged, or free room out of reach after `patrol_all`. They only found bug 2.
- Every checked size below 20,000, with all of its room overwritten and then written again.
- A heap of 18 GiB, with repairs, a move, a checked block at its far end, and a seal of nearly all of
  it, which took 15 s. All was right. This machine couldn't reserve the largest heap.

Each case starts with `SpareHeap(4096)`, unless it says otherwise.

### Bugs
1. **If readings end in their own CRC-32C, a stray write of one over another is always missed.**
   - Input: a frame is 16 bytes of text and then their `crc.crc32c`, low byte first. So "pressure 212
     bar" ends in 90 12 ef 8e, and "pressure 612 bar" in 41 d7 0f 2b. Take
     `a = allocate_checked(20)`, and `write` the first frame to it. Copy the second over it through
     `memory`, at 520, as a stale address or a wrong index would. Then `read(a, 0, 16)`.
   - Right answer: `:damaged`, and an event. README.md says that changes to more than one byte "are
     missed about once in 2^32", as do NOTES.md and the ticket for checked blocks. README.md leaves
     out a forger, but this write knows nothing of the heap, its checks or its key.
   - What it did: it gave "pressure 612 bar". `patrol_all` logged nothing, and all totals were 0.
   - With random frames and a random key, it missed 10,000,000 such writes of 10,000,000. In a
     history of frames of 8, 16, 32 or 64 bytes, it missed 10,000 of 10,000 for each size. With the
     CRC's high byte first, it missed 153 of 10,000,000, which is about once in 2^16. It caught all
     the frames that ended in `crc.crc32`, and those of 128 bytes, which span two pieces.
2. **After `patrol_all`, with no new damage, the heap can log a broken link and ask for a patrol.**
   - Input: allocate 16 bytes three times, at 520, 552 and 584, and then 3,984 to fill the heap. Free
     the block at 520, and then the one at 584. Flip bit 0x04 at 583 and 600, in the latter's header
     and footer. `patrol_all` seals it, and logs a cut link at 520. Now `allocate(16)` twice.
   - Right answer: 520 and then `:full`, with nothing more logged. NOTES.md says that `:needs_patrol`
     "lasts until `patrol_all`", and nothing has been damaged since.
   - What it did: the first call gave 520, and logged "cut a broken free-list link of 16 bytes at
     520" again. The second gave `:needs_patrol`. A second `patrol_all` in their place logs that event
     too. With `patrol`, `:needs_patrol` lasts a round longer. I saw no room lost.

Bug 1 of the review above doesn't need `resize`. After `a = allocate_checked(200)`, `free(a)` and
`other = allocate(195)`, a second `free(a)` succeeds, though the kind and the room differ. The next
`allocate(195)` is given `other`'s bytes.

### For the owner to decide
1. **A write to a freed block can hide free room behind `:full`, with nothing logged.** Fill the heap
   with 128 blocks of 16 bytes, and free every other one, from the first. In the last one freed, move
   the 12 bytes at 4556 down to 4552, as code that drops its oldest 4-byte reading would. One
   `allocate(16)` succeeds, and the next gives `:full` with 63 blocks free, until a patrol. NOTES.md
   allows that for an old copy of a link, but this needs no old copy.
2. **A full log can lose the only report of where a payload is damaged.** In a heap of 65,536 bytes,
   make a checked block and then 300 plain ones. Flip a bit in the first's payload, and zero the
   directory. The 302 repairs push the `:damaged` event out, and it's never logged again. `totals`
   counts it, but `survey` shows the block as live, so only reading every block would find it.
3. **README.md says "up to 32 GiB", but a capacity of exactly 32 GiB ends the program.** The most is
   one byte less, as the comment on `Capacity` says.
