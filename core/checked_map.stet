// Where the checked blocks are, what size they have, and which of their pieces have been found
// damaged.
//
// It's kept beside the heap's memory, so that a block keeps its kind and its size when its records
// are lost, and so that damage can't be undone. It has three bits and a byte for each granule.
//
// A block's first granule is in `starts`, and its last is in `ends`. Its pieces have a mark each in
// `damaged`, from its first granule's bit on. That granule's byte in `spare_room` says how much of
// the last piece lies past the block's present size. pieces.stet has the rest of the layout.

import ./bit_tree { BitTree, Row }
import ./pieces { marks_for }
import ./records { Description, Granule }

pub type CheckedMap { starts: BitTree, ends: BitTree, damaged: Row, spare_room: List<u8> }
  claim @starts.limit == @ends.limit and @spare_room.size == @ends.limit
  claim @damaged.fits(@ends.limit)

pub fn CheckedMap.new(granules: Granule) -> CheckedMap {
  CheckedMap {
    starts: BitTree(granules),
    ends: BitTree(granules),
    damaged: Row(granules),
    spare_room: List.filled(granules, u8(0)),
  }
}

pub fn CheckedMap.granules(self) -> Granule { @ends.limit }

pub fn CheckedMap.is_empty(self) -> Bool { @starts.is_empty() }

// Returns whether a checked block of any extent starts at this granule.
pub inline fn CheckedMap.has_start(self, granule: Granule) -> Bool {
  not @is_empty() and @starts.has(granule)
}

// Returns whether a checked block has just this extent.
pub inline fn CheckedMap.has(self, block: Description) -> Bool {
  require block.end() <= @granules()

  last = block.end() - 1
  @has_start(block.start) and @ends.has(last) and @ends.is_clear(block.start, last)
}

pub fn CheckedMap.spare_room_of(self, block: Description) -> u8 {
  require block.end() <= @granules()

  @spare_room[block.start]
}

// Adds a block with no damage, in place of whatever was there.
pub fn CheckedMap.add(edit self, block: Description, spare_room: u8) {
  require block.end() <= @granules()
  claim @granules() == (old self).granules() and @has(block) and @spare_room_of(block) == spare_room
  claim every piece in 0..marks_for(block) { not @is_damaged(block, piece) }

  @place(block, spare_room)
  for piece in 0..marks_for(block) { @set_damaged(block, piece, false) }
}

// Puts a block in place of one that starts where it does, or lies clear of it. Its first pieces
// are as damaged as they were there, and the rest aren't.
pub fn CheckedMap.resize(
  edit self,
  from: Description,
  to: Description,
  spare_room: u8,
  kept_pieces: Size,
) {
  require from.end() <= @granules(), to.end() <= @granules(), kept_pieces <= marks_for(from)
  claim @granules() == (old self).granules() and @has(to) and @spare_room_of(to) == spare_room
  spec is_orderly = from.start == to.start or not from.overlaps(to)
  claim if is_orderly {
    every piece in 0..marks_for(to) {
      @is_damaged(to, piece) == (piece < kept_pieces and (old self).is_damaged(from, piece))
    }
  }

  @remove(from)
  @place(to, spare_room)
  for piece in 0..marks_for(to) {
    invariant if is_orderly {
      every done in 0..piece {
        @is_damaged(to, done) == (done < kept_pieces and (old self).is_damaged(from, done))
      }
    }

    invariant if is_orderly {
      every left in piece..kept_pieces {
        @is_damaged(from, left) == (old self).is_damaged(from, left)
      }
    }

    @set_damaged(to, piece, piece < kept_pieces and @is_damaged(from, piece))
  }
}

// Makes a block plain. Its marks are left for `add` to clear, since they may be many.
pub inline fn CheckedMap.remove(edit self, block: Description) {
  require block.end() <= @granules()

  if not @has_start(block.start) { return }
  @starts.set(block.start, false)
  @ends.set(block.end() - 1, false)
}

pub fn CheckedMap.is_damaged(self, block: Description, piece: Size) -> Bool {
  @damaged.has(block.start + piece)
}

pub fn CheckedMap.set_damaged(edit self, block: Description, piece: Size, is_damaged: Bool) {
  require block.end() <= @granules(), piece < marks_for(block)
  claim @has_same_blocks(old self)
  claim every other in 0..marks_for(block) {
    @is_damaged(block, other)
      == if other == piece { is_damaged } else { (old self).is_damaged(block, other) }
  }

  @damaged.set(block.start + piece, is_damaged)
}

fn CheckedMap.place(edit self, block: Description, spare_room: u8) {
  require block.end() <= @granules()
  claim @granules() == (old self).granules() and @has(block) and @spare_room_of(block) == spare_room

  @spare_room[block.start] = spare_room
  for granule in block.start..block.end() {
    invariant granule == block.start or @starts.has(block.start)

    @starts.set(granule, granule == block.start)
    @ends.set(granule, granule == block.end() - 1)
  }
}

// Whether the same blocks are checked, and have the same sizes.
pub spec fn CheckedMap.has_same_blocks(self, before: CheckedMap) -> Bool {
  identical(@starts, before.starts)
    and identical(@ends, before.ends)
    and identical(@spare_room, before.spare_room)
}
