// The terms that the heap's claims are written in. None of this runs. Some of it looks like the
// code that it checks, and has to stay apart from that, or one slip would change both.

part of spareheap

// Whether a block is a checked one, and this piece of it matches its check and isn't known to be
// damaged.
spec fn SpareHeap.is_good(self, block: Block, piece: Size) -> Bool {
  found = @as_live(block) else return false
  @checker.map.has(found) and @checker.is_good(@keeper, Pieces(@keeper.region, found), piece)
}

// Whether a block wins the vote, and has a size that it answers to.
spec fn SpareHeap.is_live(self, block: Block) -> Bool {
  @as_live(block) is some(found) and @keeper.believes(found) and @has_right_size(block)
}

// How many granules a new block of this one's kind would take.
spec fn SpareHeap.room_for(self, live: Description, size: Size) -> Int {
  if @checker.map.has(live) { granules_for_checked(size) } else { (size + 16).ceil_div(32) }
}

// How many bytes a resize keeps.
spec fn SpareHeap.kept_size(self, block: Block, live: Description, size: Size) -> Int {
  min(if @checker.map.has(live) { @present_size(block) } else { block.size }, size)
}

// A checked block's present size, which is how far it may be read or written.
spec fn SpareHeap.present_size(self, block: Block) -> Int {
  found = @as_live(block) else return 0
  @checker.present_size(Pieces(@keeper.region, found)) else 0
}

// Whether a block has the present size or all the room of any checked one that starts there.
spec fn SpareHeap.has_right_size(self, block: Block) -> Bool {
  start = @keeper.region.granule_of_payload(block.offset) else return true
  if not @checker.map.has_start(start) { return true }
  @as_live(block) is some(found)
    and @checker.present_size(Pieces(@keeper.region, found)) is some(present)
    and (block.size == present or block.size == 32 * found.size - 16)
}

// Whether a range lies in a checked block that's undisputed, and is live or sealed.
spec fn SpareHeap.is_usable(self, block: Block, at: Int, size: Int) -> Bool {
  found = @as_live(block) else return false
  @checker.map.has(found)
    and @has_right_size(block)
    and @keeper.is_undisputed(found)
    and (@keeper.believes(found) or @keeper.seals.has(found.start))
    and at + size <= @present_size(block)
}
