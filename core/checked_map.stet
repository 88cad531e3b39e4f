// Where the checked blocks are, and which of their pieces have been found damaged.
//
// It's kept beside the heap's memory, so that a block keeps its kind when its records are lost, and
// so that damage can't be undone. It has two and a half bits for each granule, which is all that
// fits in 1% of the capacity.
//
// A block's first granule is in `starts`, and its last is in `ends`. Each piece has a bit in
// `damaged`, which has one for every two granules. A block of one granule can't have one of those
// to itself, so it's known by its end alone, and loses its start when it's damaged.

import ./bit_tree { BitTree, Row }
import ./records { Description, Granule }

pub type CheckedMap { starts: Row, ends: BitTree, damaged: Row }
  claim @starts.fits(@ends.limit) and @damaged.fits(@ends.limit / 2)

pub fn CheckedMap.new(granules: Granule) -> CheckedMap {
  CheckedMap { starts: Row(granules), ends: BitTree(granules), damaged: Row(granules / 2) }
}

pub fn CheckedMap.granules(self) -> Granule { @ends.limit }

pub fn CheckedMap.is_empty(self) -> Bool { @ends.is_empty() }

// Returns whether a checked block has just this extent. The last granule of a longer one also
// passes for a block, whose piece is damaged.
pub inline fn CheckedMap.has(self, block: Description) -> Bool {
  require block.end() <= @granules()

  last = block.end() - 1
  if @is_empty() or not @ends.has(last) { return false }
  block.size == 1 or (@starts.has(block.start) and @ends.is_clear(block.start, last))
}

// Adds a block with no damage, in place of whatever was there.
pub fn CheckedMap.add(edit self, block: Description) {
  require block.end() <= @granules()
  claim @granules() == (old self).granules() and @has(block)
  claim every piece in 0..max(block.size / 2, 1) { not @is_damaged(block, piece) }

  @set_extent(block)
  for pair in block.start / 2..block.start / 2 + block.size / 2 {
    invariant every done in block.start / 2..pair { not @damaged.has(done) }

    @damaged.set(pair, false)
  }
}

// Puts a block in place of one that starts where it does, or lies clear of it. Its first pieces
// are as damaged as they were there, and the rest aren't.
pub fn CheckedMap.resize(edit self, from: Description, to: Description, kept_pieces: Size) {
  require from.end() <= @granules(), to.end() <= @granules(), kept_pieces <= max(from.size / 2, 1)
  claim @granules() == (old self).granules() and @has(to)
  spec is_orderly = from.start == to.start or not from.overlaps(to)
  claim if is_orderly {
    every piece in 0..max(to.size / 2, 1) {
      @is_damaged(to, piece) == (piece < kept_pieces and (old self).is_damaged(from, piece))
    }
  }

  // A block of one granule has this in its extent, which is about to change.
  is_first_damaged = @is_damaged(from, 0)
  @remove(from)
  @set_extent(to)
  @set_damaged(to, 0, kept_pieces > 0 and is_first_damaged)
  for piece in 1..to.size / 2 {
    invariant if is_orderly {
      every done in 0..piece {
        @is_damaged(to, done) == (done < kept_pieces and (old self).is_damaged(from, done))
      }
    }

    invariant if is_orderly {
      every left in piece..kept_pieces {
        @is_damaged(from, left) == (old self).is_damaged(from, left)
      }
    }

    @set_damaged(to, piece, piece < kept_pieces and @is_damaged(from, piece))
  }
}

// Makes a block plain. Its pieces' bits are left for `add` to clear, since they may be many.
pub inline fn CheckedMap.remove(edit self, block: Description) {
  require block.end() <= @granules()

  if @is_empty() { return }
  @starts.set(block.start, false)
  @ends.set(block.end() - 1, false)
}

pub fn CheckedMap.is_damaged(self, block: Description, piece: Size) -> Bool {
  if block.size == 1 { not @starts.has(block.start) } else { @damaged.has(block.start / 2 + piece) }
}

pub fn CheckedMap.set_damaged(edit self, block: Description, piece: Size, is_damaged: Bool) {
  require block.end() <= @granules(), piece < max(block.size / 2, 1)
  claim @granules() == (old self).granules()
  claim if (old self).has(block) { @has_same_blocks(old self) }
  claim every other in 0..max(block.size / 2, 1) {
    @is_damaged(block, other)
      == if other == piece { is_damaged } else { (old self).is_damaged(block, other) }
  }

  if block.size == 1 {
    @starts.set(block.start, not is_damaged)
  } else {
    @damaged.set(block.start / 2 + piece, is_damaged)
  }
}

fn CheckedMap.set_extent(edit self, block: Description) {
  require block.end() <= @granules()
  claim @granules() == (old self).granules() and @has(block) and @starts.has(block.start)

  for granule in block.start..block.end() {
    invariant granule == block.start or @starts.has(block.start)

    @starts.set(granule, granule == block.start)
    @ends.set(granule, granule == block.end() - 1)
  }
}

pub spec fn CheckedMap.has_same_blocks(self, before: CheckedMap) -> Bool {
  identical(@ends, before.ends) and every granule: Granule {
    @ends.has(granule) or @starts.has(granule) == before.starts.has(granule)
  }
}
