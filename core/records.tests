const samples: List<Description> = [
  Description { start: 0, size: 1, state: :free },
  Description { start: 7, size: 300, state: :live },
  Description { start: 0, size: max_granules, state: :sealed },
  Description { start: max_granules - 1, size: 1, state: :live },
]

test "a tag with one or two flipped bits is no record at all" {
  for block in samples {
    for first in 0..64 {
      for second in 0..=first {
        flips = (u64(1) << first) | (u64(1) << second)
        expect from_header(to_header(block) ^ flips, block.start) is none
      }
    }
  }
}

test "a record that's copied to another place doesn't describe a block there" {
  block = Description { start: 500, size: 3, state: :free }
  for start in 0..500 {
    expect from_header(to_header(block), start) is none
    expect from_entry(to_entry(block), start) != Description { ..block, start }
  }
}

test "memory that's filled with one byte has no tags" {
  for byte in 0..256 {
    for start in 0..64 {
      expect from_header(u64(byte) * 0x0101_0101_0101_0101, start) is none
    }
  }
}
