// Examines blocks, repairs the records that lose a vote, and logs it.

import hint
import ./journal { Journal }
import ./records { Description, Granule }
import ./region { Record, Region }

pub data Keeper { region: Region, journal: Journal }

// Returns the block that starts at this granule, after repairing it if it needs that. Any granule
// may be asked about, and nothing is written unless a block is known to start there.
pub inline fn Keeper.examine(edit self, start: Granule) -> Description? {
  claim if result is some(block) { block.start == start and @region.holds(block) }

  if start >= @region.granules { return none }
  @region.intact_block(start) else @recover(start)
}

// Returns the block that ends at this granule, after repairing it if it needs that.
pub fn Keeper.examine_before(edit self, end: Granule) -> Description? {
  require end <= @region.granules
  claim if result is some(block) { block.end() == end }

  if end == 0 { return none }
  start = @region.follow_signpost(end - 1)
  if @region.intact_block(start) is some(block) and block.end() == end { return block }
  block = try @region.vote_before(end)
  @repair(block)
  block
}

fn Keeper.recover(edit self, start: Granule) -> Description? {
  require start < @region.granules
  claim if result is some(block) { block.start == start and @region.holds(block) }

  hint.no_inline()
  block = try @region.vote(start)
  @repair(block)
  block
}

fn Keeper.repair(edit self, block: Description) {
  require @region.holds(block)

  for record in Record.all {
    if not @region.is_intact(block, record) {
      @journal.add(:repaired(@region.payload(block), record))
    }
  }

  @region.write(block)
}
