// Splits free blocks to make live ones, and joins them again when they're given back.

part of spareheap

// Finds a free block, and cuts a live one from it.
fn SpareHeap.reserve(edit self, wanted: Int) -> Description fails NoRoom {
  require wanted >= 1

  if wanted > @keeper.region.granules { fail :full }
  found = @lists.find(edit @keeper, wanted) else {
    fail if @lists.is_complete() { NoRoom.full } else { :needs_patrol }
  }

  @cut_from(found, wanted)
}

// Makes the first granules of a free block a live one, and leaves the rest free. It takes the
// accesses of `remove`, a write and `add_free`, which is 34, or 7,808 with damage.
inline fn SpareHeap.cut_from(edit self, found: Description, wanted: Int) -> Description {
  require @keeper.region.holds(found), found.state is :free, 1 <= wanted <= found.size

  @lists.remove(edit @keeper, found)
  block = Description { start: found.start, size: wanted, state: :live }
  @keeper.write(block)
  if found.size > wanted {
    @add_free(Description { start: block.end(), size: found.size - wanted, state: :free })
  }

  block
}

// Makes a block free, and joins it to any free neighbors. It mustn't be in a list.
fn SpareHeap.release(edit self, block: Description) {
  require @keeper.region.holds(block)
  claim @keeper.is_not_behind(old @keeper)
  claim every kept: Description {
    kept.state is :free or kept.overlaps(block) or @keeper.has_spared(old @keeper, kept)
  }

  // It examines two neighbors (28 and 5), unlists them (18 each), erases two boundaries (4 each)
  // and calls `add_free` (12). With damage that's 28 + 1,900 + 2 * 3,900 + 8 + 3,904, rounded up.
  // The same calls make 10 + 3,950 + 3 * 8,000 visits.
  claim met_damage() or accesses() <= 89
  claim accesses() <= 13_700
  claim map_visits() <= 28_100

  // A neighbor may be too damaged to find from here. If it turns out to be free, the patrol joins
  // them.
  left = @keeper.examine_before(block.start)
  if left is none and block.start > 0 { @lists.mark_incomplete() }
  before = @unlist_if_free(left)

  right = @keeper.examine(block.end())
  if right is none and block.end() < @keeper.region.granules { @lists.mark_incomplete() }
  after = @unlist_if_free(right)

  if before is not none { @keeper.erase_boundary(block.start) }
  if after is not none { @keeper.erase_boundary(block.end()) }

  start = (before else block).start
  end = (after else block).end()
  @add_free(Description { start, size: end - start, state: :free })
}

fn SpareHeap.unlist_if_free(edit self, neighbor: Description?) -> Description? {
  require if neighbor is some(block) { @keeper.region.holds(block) }

  block = try neighbor
  if block.state is not :free { return none }
  @lists.remove(edit @keeper, block)
  block
}

fn SpareHeap.add_free(edit self, block: Description) {
  require @keeper.region.holds(block), block.state is :free
  claim every kept: Description {
    if kept.fits_with(block) { @keeper.has_spared(old @keeper, kept) }
  }

  // Writing the records takes 4, and `push` takes 8, or 3,900 with damage.
  claim met_damage() or accesses() <= 12
  claim accesses() <= 3904

  @keeper.write(block)
  @lists.push(edit @keeper, block)
}
