# Reviews

## 2027-01-08, after `resize` (8bdb0be)
There are two small bugs. Both need a `Block` other than the one that the heap last returned. I found
none for a caller that keeps to that one.

### What I tried
- 50,000 random runs of 300 calls beside a model of my own, with 5 million resizes, both kinds of
  block, and many keys. They had no damage, or one bad record in half of the blocks before each call,
  or an old copy of the directory, or damaged pieces, lost blocks or wild writes. Contents, overlap
  and the room left at the end were always right. So were place, room and refusals, which the model
  gave exactly in the runs with no lost blocks or wild writes.
- A heap of 32 bytes, sizes and offsets of 2^56, and a checked block of 5 GiB that was damaged past
  4 GiB and then grown to 6 GiB. I didn't try a heap of over 10 GiB.
- Old `Block`s, a survey's `Block`s, a dump that's moved into line with its own records, and the gaps
  below.

Each case starts with `SpareHeap(4096)`, unless it says otherwise.

### Bugs
1. **A checked block's old `Block` is accepted after its room has changed, and can cut down another
   owner's block.**
   - Input: `a = allocate_checked(200)`, which has 240 bytes of room at 520. Then `allocate(16)`,
     `resize(a, 1000)`, which moves it, and `other = allocate(195)`, which has 208 bytes of room at
     520. Now call `resize(a, 0)` with the old `Block`.
   - Right answer: `:not_found`. NOTES.md says that the `Block` from before a resize "is refused
     afterward, unless its offset and its rounded size still match". Here the room, the size and the
     kind all differ.
   - What it did: it succeeded, and trimmed `other` to nothing. `bytes(other)` then gave
     `:not_found`, and nothing was logged.
   - A trim is enough too. After `a = allocate_checked(1000)` and `b = resize(a, 930)`, the room has
     gone from 1,072 to 1,008. Yet `write(a, 935, "abcd")` succeeds, past the block's end, and
     `free(a)` frees `b`.
2. **`read` passes a stray byte as good, in a last piece's spare room.**
   - Input: `a = allocate_checked(16)`, and flip bit 0x04 of the byte at 540. `patrol_all` logs the
     damage. Replace the piece by `write(a, 0, "pressure 212 bar")`. Then `read(s, 16, 8)`, where `s`
     is the survey's `Block`, of 48 bytes at 520.
   - Right answer: eight zeros, or a refusal. NOTES.md lets `read` take that `Block`, and by its rule
     9 `read` "gives only what was last written there, or the zeros that those bytes began as".
   - What it did: it gave 0, 0, 0, 0, 4, 0, 0, 0. `resize(s, 100)` keeps that byte as good contents,
     though `resize(a, 100)` doesn't.

### For the owner to decide
README.md, NOTES.md or the ticket allows each of these, but they could hurt.
1. **An old, shorter `Block` can pass damage as good.** Take `a = allocate_checked(16)` and
   `b = resize(a, 32)`, and write "pressure 212 bar" to `b` at 16. Flip bit 0x04 at 545, and write 16
   bytes to `a` at 0. `b` then reads "pressure 612 bar", and nothing is ever logged. That used to need
   a `Block` that was shortened by hand, and now a copy from before a resize will do.
2. **With the default key, a move can bring another unit's dump into line with its records.** I moved
   bytes 968 to 1368 of another heap to 968, and then flipped a bit in the block's header and its
   directory entry. The patrol wrote in the payload, and `allocate` gave out part of it. With a key of
   its own, the block was sealed whole. Should the key be required?
3. **32 bytes of an old copy, written back, give a live block a second owner.** The log has only a
   repair of its directory record.
4. **Growing a checked block a reading at a time takes quadratic time.** In steps of 16 bytes in a
   heap of 64 MiB, it took 0.55 s to reach 256 KiB, 9 s for 1 MiB and 36 s for 2 MiB. A plain one took
   3 ms for 2 MiB. The ticket allows that, but a growing history is what it asks `resize` for.
5. **A history whose last piece is damaged can grow, but can't be appended to.** With a hit on byte
   195 of 200, `resize` to 400 succeeds, and a `write` of 16 bytes at 200 gives `:damaged`. This is
   the open question in NOTES.md.
6. **Damage that a move finds is logged at the old place.** In that case the block moved to 808, and
   the log said 712, which by then was in another, healthy block. No patrol logged the new place.
7. **`:full` can come with an exact fit free.** With 528 bytes of room freed, and then 496 elsewhere,
   `allocate(528)` and a `resize` to 528 both gave `:full`. `allocate` still did after `patrol_all`.
   Nor can a block of 2,064 bytes grow by one byte when the other 2,000 are free just before it.

### What's called proved
I planted three slips in copies of the project, one in each. All 426 claims were still proved each
time, and the tests caught each one. README.md now says that these things are only tested.
- A block that grows where it is doesn't get its new records.
- A checked block's usable size is rounded down to whole pieces, so `read` and `write` refuse its
  last bytes and `resize` drops them. The claims take that limit from the code's own `usable_size`.
- Every move to over 32,000 bytes gives `:full`, whatever room there is.
