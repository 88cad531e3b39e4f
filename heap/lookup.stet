// Finds the block that a caller's `Block` stands for. `find` has all the rules for which are
// accepted, and every call that examines a caller's block goes through it.

part of spareheap

// What a call wants a block for. `bytes` lends it, and `write`, `resize` and `free` change it.
type Purpose = lend | read | change

// A block that has been accepted. `present_size` is only there if it was held to that size, as a
// checked block is unless it's to be lent.
data Found { block: Description, present_size: Size? = none, is_sealed: Bool = false }

// Decides whether a caller's `Block` is accepted, and if not, why.
//
// It's inline so that each call pays only for the rules of its own purpose.
inline fn SpareHeap.find(edit self, block: Block, purpose: Purpose) -> Found fails BadBlock {
  // A block that wins the vote is accepted if its size will do. One that starts in a sealed span
  // gives `:sealed`, unless it's a checked one that's to be read.
  spec given = (old self).as_live(block)
  spec will_size_do = purpose is :lend or (old self).has_right_size(block)
  claim if given is some(live) and (old @keeper).believes(live) and will_size_do {
    succeeds and not result.is_sealed
  }

  claim if given is some(live) and (old @keeper.seals).has(live.start) {
    if purpose is :read and will_size_do and @checker.map.has(live) {
      succeeds and result.is_sealed
    } else {
      fails :sealed
    }
  }

  claim if succeeds { will_size_do and given == result.block }
  claim if succeeds { block.offset + block.size <= @keeper.memory().size }
  claim if succeeds { block.offset == @keeper.region.payload(result.block).offset }
  claim if succeeds and purpose is not :lend {
    result.present_size == @checker.present_size(Pieces(@keeper.region, result.block))
  }

  // No payload can start at any other offset.
  start = @keeper.region.granule_of_payload(block.offset) else fail :not_found

  // A plain block answers to any size that rounds to its room, and a checked one only to its
  // present size or all its room. `bytes` refuses every checked block, so it doesn't look closer.
  found = if purpose is not :lend and @checker.map.has_start(start) {
    @as_checked(block) else {
      _ = @keeper.examine(start)  // This may seal it, which changes the refusal.
      fail @refusal_at(start)
    }
  } else {
    Found { block: @as_live(block) else fail :not_found }
  }

  // Its records have to agree that it's live, and has that room.
  if @confirm(found.block) { return found }

  // The one exception lets `read` rescue the good pieces of a checked block that's sealed.
  refusal = @refusal_at(start)
  if purpose is :read and refusal is :sealed and found.present_size is not none {
    return Found { ..found, is_sealed: true }
  }

  fail refusal
}

// Returns the checked block at the caller's offset, if the caller gave its present size or all its
// room. This doesn't look at the heap's memory, so no stray write can change the answer.
inline fn SpareHeap.as_checked(self, block: Block) -> Found? {
  claim if @keeper.region.granule_of_payload(block.offset) is some(start) {
    if @checker.map.has_start(start) { (result is not none) == @has_right_size(block) }
  }

  live = try @as_live(block)
  present_size = try @checker.present_size(Pieces(@keeper.region, live))
  is_right = block.size == present_size or block == @keeper.region.payload(live)
  if is_right { Found { block: live, present_size } } else { none }
}

// Returns what a caller's block would have in its records. A checked block is longer than its size
// says, unless that came from a survey or an event.
fn SpareHeap.as_live(self, block: Block) -> Description? {
  start = try @keeper.region.granule_of_payload(block.offset)
  if not @checker.map.is_empty()
      and @extent(start, granules_for_checked(block.size)) is some(checked)
      and @checker.map.has(checked) {
    return checked
  }

  @extent(start, granules_for_plain(block.size))
}

fn SpareHeap.extent(self, start: Granule, size: Int) -> Description? {
  require size >= 1

  if size > @keeper.region.granules - start { return none }
  Description { start, size, state: :live }
}

// Examines the block where this one should start, which may repair or seal it, and returns whether
// it's the one that was expected. It's inline because it's most of the work in `bytes`.
inline fn SpareHeap.confirm(edit self, expected: Description) -> Bool {
  require @keeper.region.holds(expected), expected.state is :live
  claim if (old @keeper).believes(expected) { result }
  claim if result {
    @keeper.region.votes_for(expected) == 3 and (old @keeper.seals).is_clear_of(expected)
  }

  claim @keeper.has_spared_all(old @keeper)
  claim if result {
    every kept: Description { (old @keeper).may_find(expected, kept) }
  }

  claim never allocates
  claim terminates

  // `is_whole` takes 4 accesses and `admits` 5 visits, on top of the limits of `examine`.
  claim met_damage() or accesses() <= 9
  claim accesses() <= 1904
  claim map_visits() <= 3955

  // The caller has said where all three records are, so they can be fetched at the same time.
  if @keeper.region.is_whole(expected) and @keeper.admits(expected) { return true }
  @keeper.examine(expected.start) == expected
}

fn SpareHeap.refusal_at(self, start: Granule) -> BadBlock {
  require start < @keeper.region.granules

  if @keeper.is_lost(start) { :sealed } else { :not_found }
}
