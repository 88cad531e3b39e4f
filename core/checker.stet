// Keeps track of the checked blocks and their pieces.

import ./checked_map { CheckedMap }
import ./keeper { Keeper }
import ./pieces { Pieces }
import ./records { Description, Granule }

pub type Checker { pub readonly map: CheckedMap }

pub fn Checker.new(granules: Granule) -> Checker { Checker { map: CheckedMap(granules) } }

// Makes a block that has just been allocated a checked one, and fills it with zeros.
pub fn Checker.add(edit self, edit keeper: Keeper, block: Description) {
  require keeper.region.holds(block), block.end() <= @map.granules()

  @map.add(block)
  Pieces(keeper.region, block).clear(edit keeper.memory())
}

pub inline fn Checker.remove(edit self, block: Description) {
  require block.end() <= @map.granules()

  @map.remove(block)
}
