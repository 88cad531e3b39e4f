// All that `bytes` and `read` do before they lend a payload. What's claimed of those two calls is
// claimed here.

part of spareheap

fn SpareHeap.check_lendable(edit self, block: Block) fails BadBlock {
  claim if succeeds { block.offset + block.size <= @keeper.memory().size }

  // It accepts and refuses what `free` does, but no checked block.
  spec given = (old self).as_live(block)
  claim if given is some(live) and (old @keeper).believes(live) {
    if (old @checker).map.has(live) { fails :wrong_kind } else { succeeds }
  }

  claim if given is some(live) and (old @keeper.seals).has(live.start) { fails :sealed }
  claim if succeeds {
    given is some(live) and (old @keeper.seals).is_clear_of(live) and not @checker.map.has(live)
  }

  claim @checker.map.has_same_blocks(old @checker.map)
  claim @keeper.has_spared_all(old @keeper)
  claim never allocates
  claim terminates

  // These allow for `confirm`, and for the votes that explain a refusal.
  claim met_damage() or accesses() <= 36
  claim accesses() <= 2000
  claim map_visits() <= 4000

  found = @find(block, :lend)
  if @checker.map.has(found.block) { fail :wrong_kind }
}

fn SpareHeap.check_readable(edit self, block: Block, at: Size, size: Size) fails BadBlock {
  claim if succeeds { block.offset + at + size <= @keeper.memory().size }

  // What's lent is in the block, and matches its checks.
  claim if succeeds {
    (old self).has_right_size(block) and at + size <= @present_size(block)
  }

  claim if succeeds {
    every piece: Size {
      if touches(at, size, piece) { @is_good(block, piece) }
    }
  }

  claim @checker.map.has_same_blocks(old @checker.map)

  // In an undisputed block that's live or sealed, a range is refused only for a bad piece in it.
  claim if (old self).is_usable(block, at, size) {
    succeeds == every piece: Size {
      not touches(at, size, piece) or (old self).is_good(block, piece)
    }
  }

  claim @keeper.has_spared_all(old @keeper)
  claim never allocates
  claim terminates

  // These allow for `confirm`, and for the votes that explain a refusal.
  claim met_damage() or accesses() <= 36
  claim accesses() <= 2000
  claim checksums() <= size / 64 + 2

  found = @find(block, :read)
  present_size = found.present_size else fail :wrong_kind
  checked = Pieces(@keeper.region, found.block)
  proof if (old @keeper).is_undisputed(found.block) {
    pieces.same_room_same_pieces(checked, @keeper.memory(), (old @keeper).memory())
  }

  if at + size > present_size { fail :out_of_range }
  is_logged = not found.is_sealed
  if not @checker.inspect_range(edit @keeper, checked, at, size, is_logged) { fail :damaged }
}
