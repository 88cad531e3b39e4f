// How a checked block's room is divided into pieces and their checks.
//
//   | header | piece, piece, …, last piece and spare room | check, check, …, check | unused | footer |
//
// All of that follows from the block's extent, since the size that was asked for isn't recorded.
// A check is the piece's CRC-32C, under a mask that depends on its place and on the heap's key.

import crc
import ./records { Description }
import ./region { Block, Region, granule_size, tag_size }

pub const piece_size = 64
const check_size = 4

// Returns how many granules a checked block of this size takes.
pub fn granules_for(size: Size) -> Int {
  count = size.ceil_div(piece_size)
  needed = (size + count * check_size + 2 * tag_size).ceil_div(granule_size)
  if count <= 1 { return needed }

  // It has to be longer than any block with fewer pieces, so that its extent tells them apart.
  fewer = ((count - 1) * (piece_size + check_size) + 2 * tag_size).ceil_div(granule_size)
  max(needed, fewer + 1)
}

// One checked block's pieces. `offset` is where the first starts in the heap's memory.
pub type Pieces { pub readonly block: Description, pub readonly offset: Size, key: u64 }

pub fn Pieces.new(region: Region, block: Description) -> Pieces {
  Pieces { block, offset: region.payload(block).offset, key: region.key }
}

// An empty block has one piece too, which is all spare room.
pub fn Pieces.count(self) -> Size {
  max(@room() - granule_size, 0) / (piece_size + check_size) + 1
}

// Returns how many bytes the pieces have, with the spare room.
pub fn Pieces.size(self) -> Size { min(@count() * piece_size, @room() - @count() * check_size) }

// Returns the bytes of the pieces from `first` up to `past`.
pub fn Pieces.span(self, first: Size, past: Size) -> Block {
  require first < past <= @count()

  from = first * piece_size
  Block { offset: @offset + from, size: min(past * piece_size, @size()) - from }
}

pub fn Pieces.lie_in(self, memory: [u8]) -> Bool { @offset + @room() <= memory.size }

// Returns whether a piece matches its check.
pub fn Pieces.is_sound(self, memory: [u8], piece: Size) -> Bool {
  require @lie_in(memory), piece < @count()

  memory.load_le32(@check_offset(piece)) == @checksum(memory, piece)
}

// Fills the pieces with zeros, and makes them all sound.
pub fn Pieces.clear(self, edit memory: [u8]) {
  require @lie_in(memory)

  memory[@offset..@offset + @size()].fill(0)
  @renew_checks(edit memory, 0, @count())
}

// Writes a range, and makes each piece that it touches sound, whatever else is in that piece.
pub fn Pieces.write(self, edit memory: [u8], at: Size, data: [u8]) {
  require @lie_in(memory), at + data.size <= @size()

  memory[@offset + at..@offset + at + data.size].copy_from(data)
  (first, past) = touched_by(at, data.size)
  @renew_checks(edit memory, first, past)
}

// Returns the first piece that a range touches, and the one after the last.
pub fn touched_by(at: Size, size: Size) -> (Size, Size) {
  if size == 0 { (0, 0) } else { (at / piece_size, (at + size).ceil_div(piece_size)) }
}

fn Pieces.renew_checks(self, edit memory: [u8], first: Size, past: Size) {
  require @lie_in(memory), past <= @count()

  for piece in first..past {
    memory.store_le32(@check_offset(piece), @checksum(memory, piece))
  }
}

fn Pieces.checksum(self, memory: [u8], piece: Size) -> u32 {
  require @lie_in(memory), piece < @count()

  Block { offset, size } = @span(piece, piece + 1)
  granule = @block.start + piece * (piece_size / granule_size)
  crc.crc32c(0, memory[offset..offset + size]) ^ records.piece_mask(granule, @key)
}

fn Pieces.check_offset(self, piece: Size) -> Int { @offset + @size() + piece * check_size }

fn Pieces.room(self) -> Size { @block.size * granule_size - 2 * tag_size }
