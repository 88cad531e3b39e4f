// How a checked block's room is divided into pieces and their checks.
//
//   | header | piece, piece, …, last piece and spare room | check, check, …, check | unused | footer |
//
// All of that follows from the block's extent, apart from where the spare room begins.
// A check is the piece's digest, under a mask that depends on its place and on the heap's key.

import ./digest { digest, shows_change }
import ./records { Description }
import ./region { Block, Region, granule_size, tag_size }

pub const piece_size = 64
const check_size = 4

// Returns how many granules a checked block of this size takes, with its checks.
pub fn granules_for_checked(size: Size) -> Int {
  count = size.ceil_div(piece_size)
  needed = (size + count * check_size + 2 * tag_size).ceil_div(granule_size)
  if count <= 1 { return needed }

  // It has to be longer than any block with fewer pieces, so that its extent tells them apart.
  fewer = ((count - 1) * (piece_size + check_size) + 2 * tag_size).ceil_div(granule_size)
  max(needed, fewer + 1)
}

// Returns how many marks for damage the map of checked blocks keeps for a block. A whole piece is
// two granules long, so one mark for every two is enough, though a long block has a few to spare.
pub fn marks_for(block: Description) -> Size {
  // They fit in the map's bits for the block's own granules.
  claim result <= block.size

  max(block.size / 2, 1)
}

// One checked block's pieces. `offset` is where the first starts in the heap's memory.
pub type Pieces { pub readonly block: Description, pub readonly offset: Size, key: u64 }
  where offset + block.size * granule_size <= 1 << 56

pub fn Pieces.new(region: Region, block: Description) -> Pieces {
  require region.holds(block)

  Pieces { block, offset: region.payload(block).offset, key: region.key }
}

// An empty block has one piece too, which is all spare room.
pub fn Pieces.count(self) -> Size {
  claim result <= marks_for(@block)

  max(@room() - granule_size, 0) / (piece_size + check_size) + 1
}

// Returns how many bytes the pieces have, which is the block's present size and its spare room.
pub fn Pieces.size_with_spare(self) -> Size {
  min(@count() * piece_size, @room() - @count() * check_size)
}

// Returns how much of the last piece lies past this size.
pub fn Pieces.spare_room(self, size: Size) -> u8 {
  require @block.size == granules_for_checked(size)
  claim size + result == @size_with_spare()

  u8(@size_with_spare() - size)
}

// Returns the bytes of the pieces from `first` up to `past`.
pub fn Pieces.span(self, first: Size, past: Size) -> Block {
  require first < past <= @count()

  from = first * piece_size
  Block { offset: @offset + from, size: min(past * piece_size, @size_with_spare()) - from }
}

pub fn Pieces.lie_in(self, memory: [u8]) -> Bool { @offset + @room() <= memory.size }

// Returns whether a piece matches its check.
pub fn Pieces.is_sound(self, memory: [u8], piece: Size) -> Bool {
  require @lie_in(memory), piece < @count()

  memory.load_le32(@check_offset(piece)) == @checksum(memory, piece)
}

// Fills the pieces with zeros from this byte on, and makes them all sound, whatever is before it.
pub fn Pieces.clear(self, edit memory: [u8], from: Size = 0) {
  require @lie_in(memory), from <= @size_with_spare()
  claim every i in @offset + from..@offset + @size_with_spare() { memory[i] == 0 }
  claim every piece in 0..@count() { @is_sound(memory, piece) }
  claim @differ_only_in(memory, old memory, from, @size_with_spare() - from)
  claim checksums() <= @count()

  memory[@offset + from..@offset + @size_with_spare()].fill(0)
  @renew_checks(edit memory, 0, @count())
}

// Writes a range, and makes each piece that it touches sound, whatever else is in that piece.
pub fn Pieces.write(self, edit memory: [u8], at: Size, data: [u8]) {
  require @lie_in(memory), at + data.size <= @size_with_spare()
  claim memory[@offset + at..@offset + at + data.size] == data
  claim @differ_only_in(memory, old memory, at, data.size)
  claim every piece in 0..@count() {
    @is_sound(memory, piece) == (touches(at, data.size, piece) or @is_sound(old memory, piece))
  }

  claim checksums() <= data.size / piece_size + 2

  memory[@offset + at..@offset + at + data.size].copy_from(data)
  (first, past) = touched_by(at, data.size)
  @renew_checks(edit memory, first, past)
}

// Returns the first piece that a range touches, and the one after the last.
pub fn touched_by(at: Size, size: Size) -> (Size, Size) {
  claim every piece: Size { (result.0 <= piece < result.1) == touches(at, size, piece) }

  if size == 0 { (0, 0) } else { (at / piece_size, (at + size).ceil_div(piece_size)) }
}

fn Pieces.renew_checks(self, edit memory: [u8], first: Size, past: Size) {
  require @lie_in(memory), past <= @count()
  claim memory.size == (old memory).size
  claim every i in 0..memory.size {
    @check_offset(first) <= i < @check_offset(past) or memory[i] == (old memory)[i]
  }

  claim every piece in first..past { @is_sound(memory, piece) }
  claim checksums() <= max(past - first, 0)

  for piece in first..past {
    invariant every done in first..piece {
      memory.load_le32(@check_offset(done)) == @checksum(old memory, done)
    }

    proof same_bytes_same_checksum(self, memory, old memory, piece)
    memory.store_le32(@check_offset(piece), @checksum(memory, piece))
  }
}

fn Pieces.checksum(self, memory: [u8], piece: Size) -> u32 {
  require @lie_in(memory), piece < @count()

  Block { offset, size } = @span(piece, piece + 1)
  granule = @block.start + piece * (piece_size / granule_size)
  digest(memory[offset..offset + size], records.piece_mask(granule, @key))
}

fn Pieces.check_offset(self, piece: Size) -> Int {
  @offset + @size_with_spare() + piece * check_size
}

fn Pieces.room(self) -> Size { @block.size * granule_size - 2 * tag_size }

// Whether a range of a payload shares a byte with a piece.
pub spec fn touches(at: Int, size: Int, piece: Int) -> Bool {
  max(at, 64 * piece) < min(at + size, 64 * piece + 64)
}

// Whether all is as it was, apart from a range of the payload and the block's checks.
pub spec fn Pieces.differ_only_in(self, after: [u8], before: [u8], at: Int, size: Int) -> Bool {
  after.size == before.size and every i in 0..after.size {
    @offset + at <= i < @offset + at + size
      or @offset + @size_with_spare() <= i < @offset + @room()
      or after[i] == before[i]
  }
}

// How many pieces the current call has worked out a check for.
pub spec fn checksums() -> Int { Pieces.checksum.calls.size }

// A block has the pieces that were asked for, and is no longer than a plain one with 8 more bytes
// for each.
pub proof fn layout_fits(pieces: Pieces, size: Size) {
  require pieces.block.size == granules_for_checked(size)
  claim pieces.count() == max((size + 63) / 64, 1) and size <= pieces.size_with_spare()
  claim 32 * pieces.block.size < size + 8 * ((size + 63) / 64) + 16 + 32
}

// A change to one byte of a sound piece is always caught.
pub proof fn one_changed_byte_is_caught(pieces: Pieces, memory: [u8], at: Size, byte: u8) {
  require pieces.lie_in(memory), at < pieces.size_with_spare(), pieces.is_sound(memory, at / 64)
  require byte != memory[pieces.offset + at]
  claim not pieces.is_sound(memory.with_item_at(pieces.offset + at, byte), at / 64)

  Block { offset, size } = pieces.span(at / 64, at / 64 + 1)
  changed = memory.with_item_at(pieces.offset + at, byte)
  mask = records.piece_mask(pieces.block.start + at / 64 * 2, pieces.key)
  shows_change(changed[offset..offset + size], memory[offset..offset + size], mask, at % 64)
}

// Whether a piece is sound depends only on its block's room.
pub proof fn same_room_same_pieces(pieces: Pieces, a: [u8], b: [u8]) {
  require pieces.lie_in(a), pieces.lie_in(b)
  require every i in pieces.offset..pieces.offset + 32 * pieces.block.size - 16 { a[i] == b[i] }
  claim every piece in 0..pieces.count() { pieces.is_sound(a, piece) == pieces.is_sound(b, piece) }
}

proof fn same_bytes_same_checksum(pieces: Pieces, a: [u8], b: [u8], piece: Size) {
  require pieces.lie_in(a), pieces.lie_in(b), piece < pieces.count()
  require every i in pieces.offset + 64 * piece
      ..pieces.offset + min(64 * piece + 64, pieces.size_with_spare()) {
    a[i] == b[i]
  }

  claim pieces.checksum(a, piece) == pieces.checksum(b, piece)
}
