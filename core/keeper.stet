// Examines blocks, repairs the records that lose a vote, seals the spans where there's no majority,
// and logs it all.

import hint
import ./journal { Journal }
import ./records { Description, Granule }
import ./region { Record, Region }

// The most granules that are searched at a time for the end of a lost span.
pub const search_limit = 256

type Search = sealed(Description) | stopped_at(Granule)

pub data Keeper { region: Region, journal: Journal }

// Returns the block that starts at this granule, after repairing or sealing it if it needs that.
// Any granule may be asked about, and nothing is written unless a block is known to start there.
pub inline fn Keeper.examine(edit self, start: Granule) -> Description? {
  claim if result is some(block) { block.start == start and @region.holds(block) }

  if start >= @region.granules { return none }
  @region.intact_block(start) else @recover(start)
}

// Returns the block that ends at this granule, after repairing it if it needs that.
pub fn Keeper.examine_before(edit self, end: Granule) -> Description? {
  require end <= @region.granules
  claim if result is some(block) { block.end() == end }

  if end == 0 { return none }
  start = @region.follow_signpost(end - 1)
  if @region.intact_block(start) is some(block) and block.end() == end { return block }
  block = try @region.vote_before(end)
  @repair(block)
  block
}

// Returns whether a granule is in a sealed span, or starts one that's too long for a call to seal.
pub fn Keeper.is_lost(self, granule: Granule) -> Bool {
  require granule < @region.granules

  @region.is_sealed(granule) or (@region.vote(granule) is none and @region.is_boundary(granule))
}

fn Keeper.recover(edit self, start: Granule) -> Description? {
  require start < @region.granules
  claim if result is some(block) { block.start == start and @region.holds(block) }

  hint.no_inline()
  if @region.follow_signpost(start) != start and @region.is_sealed(start) { return none }
  if @region.vote(start) is some(block) {
    @repair(block)
    return block
  }

  // A stale address or link gets no majority either, but it may point into someone's payload.
  if not @region.is_boundary(start) { return none }
  if @seal(start, start + 1) is :sealed(span) { span } else { none }
}

// Seals from a boundary up to the next block that wins a vote, if that's found soon enough. The
// span's header and footer then take the places of lost ones, so any payloads in it are untouched.
fn Keeper.seal(edit self, start: Granule, search_from: Granule) -> Search {
  require start < search_from <= @region.granules
  claim if result is :sealed(span) { span.start == start and @region.holds(span) }

  var end = search_from
  while end < @region.granules and @region.vote(end) is none {
    if end - search_from >= search_limit { return :stopped_at(end) }
    @region.write_signpost(end, start)
    end += 1
  }

  span = Description { start, size: end - start, state: :sealed }
  @region.write(span)
  @journal.add(:sealed(@region.payload(span)))
  :sealed(span)
}

fn Keeper.repair(edit self, block: Description) {
  require @region.holds(block)

  for record in Record.all {
    if not @region.is_intact(block, record) {
      @journal.add(:repaired(@region.payload(block), record))
    }
  }

  @region.write(block)
}
