// Copies one frame over another in a checked block, two million times for each common checksum that
// a frame may end in. The heap's own check mustn't be blind to any of them.

import crc
import random { Rng }
import spareheap { SpareHeap }

const trials = 2_000_000
const modbus = crc.Crc.of(0xa001)
const ccitt = crc.HighCrc.of(0x1021, 16)

table Checksum | size: Size {
  crc32c       | 4
  crc32        | 4
  crc16_modbus | 2
  crc16_ccitt  | 2
  byte_sum     | 1
  byte_xor     | 1
  short_sum    | 2
  short_xor    | 2
  word_sum     | 4
  word_xor     | 4
}

data TooManyMissed { checksums: List<Text> }

// Returns a number whose low bytes are the checksum. A sum or an exclusive-or is of units of its
// own size.
fn Checksum.value(self, body: [u8], is_high_first: Bool) -> u32 {
  match self {
    :crc32c => crc.crc32c(0, body)
    :crc32 => crc.crc32(0, body)
    :crc16_modbus => modbus.update_raw(0xffff, body)
    :crc16_ccitt => ccitt.update_raw(0xffff, body)
    :byte_sum | :short_sum | :word_sum => {
      var total: u32 = 0
      for i, byte in body { total = total +% (u32(byte) << @shift_for(i, is_high_first)) }
      total
    }
    :byte_xor | :short_xor | :word_xor => {
      var total: u32 = 0
      for i, byte in body { total ^= u32(byte) << @shift_for(i, is_high_first) }
      total
    }
  }
}

fn Checksum.shift_for(self, byte: Size, is_high_first: Bool) -> Int {
  8 * if is_high_first { @size - 1 - byte % @size } else { byte % @size }
}

fn Checksum.frame(self, size: Size, is_high_first: Bool, edit rng: Rng) -> List<u8> {
  var frame = rng.bytes(size - @size)
  value = @value(frame, is_high_first)
  for i in 0..@size { frame.push(u8.wrap(value >> @shift_for(i, is_high_first))) }
  frame
}

// Returns how many of a hundred stray frames are read as good, in two pieces full of frames.
fn missed_in_one_heap(
  checksum: Checksum,
  size: Size,
  is_high_first: Bool,
  key: u64,
  edit rng: Rng,
) -> Int {
  var heap = SpareHeap(4096, key: key), contents = List<u8>(), missed = 0
  block = heap.allocate_checked(128 / size * size)
  while contents.size < block.size {
    contents.append(checksum.frame(size, is_high_first, edit rng))
  }

  for _ in 0..100 {
    heap.write(block, 0, contents)
    at = size * rng.below(block.size / size)
    contents[at..at + size].copy_from(checksum.frame(size, is_high_first, edit rng))
    heap.memory()[block.offset..][..block.size].copy_from(contents)
    _ = heap.read(block, 0, block.size) catch :damaged { continue }
    missed += 1
  }

  missed
}

fn main() {
  var rng = random.new(1), failed = List<Text>()
  for checksum in Checksum.all {
    var missed = 0
    for round in 0..trials / 100 {
      size = [8, 16, 20, 32, 64][round % 5]
      key = if round % 4 < 2 { 0 } else { rng.next() }
      missed += missed_in_one_heap(checksum, size, is_high_first: round % 2 == 1, key, edit rng)
    }

    if missed > 1 { failed.push("{checksum.name}: {missed} of {trials}") }
  }

  if not failed.is_empty() { fail TooManyMissed { checksums: failed } }
}
