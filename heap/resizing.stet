// Gives a live block another size, by trimming it, extending it or moving it.

part of spareheap

fn SpareHeap.resize_plain(edit self, live: Description, size: Size, kept_size: Size) -> Description
    fails NoRoom {
  require @keeper.region.holds(live), live.state is :live
  require kept_size <= min(@keeper.region.payload(live).size, size)
  proved require @keeper.region.is_agreed(live)
  claim if succeeds {
    @as_live(Block { offset: @keeper.region.payload(result).offset, size }) == result
      and not @checker.map.has(result)
  }

  claim if granules_for_plain(size) <= live.size { succeeds and result.start == live.start }
  claim if succeeds and (old @keeper).may_carry(live, result) and not copy_made_records() {
    @keeper.has_carried(old @keeper, live, result, kept_size)
  }

  claim if succeeds { (old @keeper.seals).is_clear_of_gain(live, result) }

  resized = @change_room(live, granules_for_plain(size), kept_size)

  // As in `allocate`, the map may still have a checked block there.
  @checker.remove(resized)
  resized
}

fn SpareHeap.resize_checked(
  edit self,
  live: Description,
  size: Size,
  kept_size: Size,
) -> Description fails NoRoom {
  require @keeper.region.holds(live), live.state is :live
  require kept_size <= min(Pieces(@keeper.region, live).size_with_spare(), size)
  proved require @keeper.region.is_agreed(live) and @checker.map.has(live)
  claim if succeeds {
    @as_live(Block { offset: @keeper.region.payload(result).offset, size }) == result
      and @checker.present_size(Pieces(@keeper.region, result)) == size
  }

  claim if granules_for_checked(size) <= live.size { succeeds and result.start == live.start }

  claim copy_made_records()
    or every kept: Description { kept == live or @keeper.has_kept_payload(old @keeper, kept) }

  claim if succeeds and (old @keeper).may_carry(live, result) and not copy_made_records() {
    @keeper.has_carried(old @keeper, live, result, kept_size)
  }

  claim if succeeds and (old @keeper).is_undisputed(live) {
    every piece in 0..size.ceil_div(64) {
      @checker.is_good(@keeper, Pieces(@keeper.region, result), piece)
        == (64 * piece >= kept_size
          or (old @checker).is_good(old @keeper, Pieces(@keeper.region, live), piece))
    }
  }

  claim if succeeds { (old @keeper.seals).is_clear_of_gain(live, result) }
  claim checksums() <= size / 32 + 3

  // This marks any damage, which has to come before the old checks are overwritten.
  _ = @checker.inspect_range(edit @keeper, Pieces(@keeper.region, live), 0, kept_size)
  resized = @change_room(live, granules_for_checked(size), kept_size)
  proof pieces.layout_fits(Pieces(@keeper.region, resized), size)
  @checker.resize(edit @keeper, live, Pieces(@keeper.region, resized), size, kept_size)
  resized
}

// Gives a live block this many granules, and keeps the first bytes of its payload.
fn SpareHeap.change_room(edit self, live: Description, wanted: Int, kept_size: Size) -> Description
    fails NoRoom {
  require @keeper.region.holds(live), live.state is :live, wanted >= 1
  require kept_size <= min(live.size, wanted) * granule_size - 2 * tag_size
  proved require @keeper.region.is_agreed(live)
  claim if succeeds {
    result.size == wanted and result.state is :live and @keeper.region.holds(result)
  }

  claim if wanted <= live.size { succeeds and result.start == live.start }
  claim if (old @keeper).has_free_after(live, wanted - live.size) {
    succeeds and result.start == live.start
  }

  claim if succeeds { (old @keeper.seals).is_clear_of_gain(live, result) }
  claim if fails { @keeper.has_spared_all(old @keeper) }
  claim if succeeds {
    every kept: Description {
      if (old @keeper).is_undisputed(kept) and kept.overlaps(result) {
        kept.state is :free or (kept == live and result.start == live.start)
      }
    }
  }

  claim copy_made_records()
    or every kept: Description { kept == live or @keeper.has_kept_payload(old @keeper, kept) }

  claim if succeeds and (old @keeper).may_carry(live, result) and not copy_made_records() {
    @keeper.has_carried(old @keeper, live, result, kept_size)
  }

  // A move is the most work: an `extend` that fails, `FreeLists.find`, `cut_from` and `release`.
  // That's 5 + 10 + 34 + 89, or with damage 1,900 + 4,000 + 7,808 + 13,700, rounded up. If lists
  // have lost their first blocks, the 4,000 may be needed for each of the 224.
  claim met_damage() or accesses() <= 160
  claim accesses() <= 990_000
  claim FreeLists.skip_lost_head called or accesses() <= 28_000

  if wanted == live.size { return live }
  if wanted < live.size { return @trim(live, wanted) }
  if @extend(live, wanted) is some(extended) { return extended }

  moved = @reserve(wanted)

  // Both blocks are undisputed, so the old payload lasts until it's copied, and the copy after
  // that.
  spec is_carried = (old @keeper).may_carry(live, moved)
  prove if is_carried { @keeper.is_undisputed(moved) and not moved.overlaps(live) }
  prove if is_carried { @keeper.region.has_same_payload(old @keeper.region, live) }

  _ = @keeper.copy_payload(live, moved, kept_size)
  spec copied = @keeper
  prove if is_carried { copied.has_carried(old @keeper, live, moved, kept_size) }
  prove if is_carried and not copy_made_records() { copied.is_undisputed(moved) }

  @release(live)
  prove if is_carried and not copy_made_records() {
    @keeper.region.has_same_payload(copied.region, moved)
  }

  moved
}

// Splits a live block in two, and frees the second.
fn SpareHeap.trim(edit self, live: Description, wanted: Int) -> Description {
  require @keeper.region.holds(live), 1 <= wanted < live.size
  proved require @keeper.region.is_agreed(live) and live.state is :live
  claim result == Description { ..live, size: wanted }
  claim every kept: Description {
    kept == live or kept.state is :free or @keeper.has_spared(old @keeper, kept)
  }

  claim if (old @keeper).is_undisputed(live) {
    @keeper.region.has_same_payload(old @keeper.region, result)
  }

  // Writing two blocks' records takes 8, and `release` takes 89, or 13,700 with damage.
  claim met_damage() or accesses() <= 97
  claim accesses() <= 13_708

  trimmed = Description { ..live, size: wanted }
  rest = Description { ..live, start: trimmed.end(), size: live.size - wanted }
  @keeper.write(trimmed)

  // Without records here, a lost block after it couldn't be told from part of a payload.
  @keeper.write(rest)
  @release(rest)
  trimmed
}

// Joins a live block to the first granules of the next, if that's free and has enough.
fn SpareHeap.extend(edit self, live: Description, wanted: Int) -> Description? {
  require @keeper.region.holds(live), wanted > live.size
  proved require @keeper.region.is_agreed(live) and live.state is :live
  claim if result is some(block) {
    block.start == live.start
      and block.size == wanted
      and block.state is :live
      and @keeper.region.holds(block)
  } else {
    every kept: Description { @keeper.has_spared(old @keeper, kept) }
  }

  claim if (old @keeper).has_free_after(live, wanted - live.size) { result is not none }
  claim if result is some(block) { (old @keeper.seals).is_clear_of_gain(live, block) }
  claim if result is some(block) {
    every kept: Description {
      if (old @keeper).is_undisputed(kept) and kept.state is not :free {
        @keeper.region.has_same_payload(old @keeper.region, kept)
          and (kept == live or not kept.overlaps(block))
      }
    }
  }

  // It examines the next block (5), cuts from it (34), and erases and writes records (8). With
  // damage that's 1,900 + 7,808 + 8, rounded up.
  claim met_damage() or accesses() <= if result is none { 5 } else { 47 }
  claim accesses() <= if result is none { 1900 } else { 9800 }

  next = try @keeper.examine(live.end())
  if next.state is not :free or next.size < wanted - live.size { return none }
  _ = @cut_from(next, wanted - live.size)
  @keeper.erase_boundary(live.end())
  extended = Description { ..live, size: wanted }
  @keeper.write(extended)
  extended
}
