import random

test "two flipped bits don't cancel out" {
  mask: u32 = each(0, 0x5555_5555)
  var bytes = each(List.filled(64, u8(0)), random.new(1).bytes(64))
  before = digest(bytes, mask)
  for first in 0..512 {
    for second in 0..first {
      for bit in [first, second] { bytes[bit / 8] ^= u8(1) << (bit % 8) }
      expect digest(bytes, mask) != before
      for bit in [first, second] { bytes[bit / 8] ^= u8(1) << (bit % 8) }
    }
  }
}

test "the order of the words matters" {
  bytes = random.new(1).bytes(64)
  for first in 0..64 by 4 {
    for second in 0..first by 4 {
      var swapped = copy bytes
      for i in 0..4 { swapped.swap(first + i, second + i) }
      expect digest(swapped, 0) != digest(bytes, 0)
    }
  }
}
