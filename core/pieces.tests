import random

fn pieces_for(size: Size, start: Size = 0, key: u64 = 0) -> Pieces {
  block = Description { start, size: granules_for_checked(size), state: :live }
  Pieces { block, offset: 32 * start + 8, key }
}

fn Pieces.unsound(self, memory: [u8]) -> List<Int> {
  List.filled_by(@count(), piece => piece).filter(piece => not @is_sound(memory, piece))
}

test "a block's extent gives its pieces back, and has at most 8 more bytes for each" {
  for size in 0..5000 {
    (pieces, count) = (pieces_for(size), size.ceil_div(64))
    expect pieces.count() == max(count, 1) and size <= pieces.size_with_spare()
    expect pieces.block.size <= (size + 8 * count + 16).ceil_div(32)
  }
}

test "every change to one byte spoils just its own piece, or is in unused room" {
  pieces = pieces_for(each(0, 1, 64, 65, 128), key: 7)
  var memory = random.new(1).bytes(32 * pieces.block.size)
  pieces.write(edit memory, 0, random.new(2).bytes(pieces.size_with_spare()))
  for at in 0..pieces.room() {
    check = (at - pieces.size_with_spare()) / 4
    spoiled: List<Int> = if at < pieces.size_with_spare() {
      [at / 64]
    } else if check < pieces.count() {
      [check]
    } else {
      []
    }

    for bits in 1..=255 {
      memory[8 + at] ^= u8(bits)
      expect pieces.unsound(memory) == spoiled
      memory[8 + at] ^= u8(bits)
    }
  }
}

test "one repeated byte doesn't pass for a piece and its check" {
  for start in 0..64 {
    pieces = pieces_for(100, start)
    for byte in 0..256 { expect pieces.unsound(List.filled(4096, u8(byte))) == [0, 1] }
  }
}

test "pieces that are copied with their checks don't pass in another place" (key: u64) {
  var memory = List.filled(4096, u8(0))
  pieces_for(200, 0, key).clear(edit memory)
  for start in 1..120 {
    moved = List.filled(32 * start, u8(0)) + memory
    expect pieces_for(200, start, key).unsound(moved) == [0, 1, 2, 3]
  }
}

test "pieces and their checks don't pass under a key that differs in any bit" (key: u64) {
  var memory = List.filled(256, u8(0))
  pieces_for(200, 0, key).clear(edit memory)
  expect pieces_for(200, 0, key).unsound(memory) == []
  for bit in 0..64 {
    expect pieces_for(200, 0, key ^ (u64(1) << bit)).unsound(memory) == [0, 1, 2, 3]
  }
}
