const samples: List<Description> = [
  Description { start: 0, size: 1, state: :free },
  Description { start: 7, size: 300, state: :live },
  Description { start: 0, size: max_granules, state: :sealed },
  Description { start: max_granules - 1, size: 1, state: :live },
]

test "a tag with one or two flipped bits is no record at all" {
  key: u64 = each(0, 1, u64.max_value())
  for block in samples {
    for first in 0..64 {
      for second in 0..=first {
        flips = (u64(1) << first) | (u64(1) << second)
        expect from_header(to_header(block, key) ^ flips, block.start, key) is none
      }
    }
  }
}

test "a record that's copied to another place doesn't describe a block there" {
  key: u64 = each(0, 1, u64.max_value())
  block = Description { start: 500, size: 3, state: :free }
  for start in 0..500 {
    expect from_header(to_header(block, key), start, key) is none
    expect from_entry(to_entry(block), start) != Description { ..block, start }
  }
}

test "memory that's filled with one byte has no tags" {
  key: u64 = each(0, 1, u64.max_value())
  for byte in 0..256 {
    for start in 0..64 {
      expect from_header(u64(byte) * 0x0101_0101_0101_0101, start, key) is none
    }
  }
}

test "with key 0, a header and a footer have no pad" {
  expect to_header(samples[1], 0) == 0xdacd_699f_0000_04b2
  expect to_footer(samples[1], 0) == 0xb0c4_8ff8_0000_04b2
}

// A match of all 32 bits is too rare to count, so this counts matches of each byte of the checks.
test "two keys' checks match no more often than chance has it" {
  (first, second): (u64, u64) =
    each((0, 1), (1, 2), (0, 1 << 32), (7, 7 + (1 << 63)), (0, u64.max_value()))
  var matches = [0; 8]
  for start in 0..25_600 {
    block = Description { start, size: 2, state: :live }
    in_header = to_header(block, first) ^ to_header(block, second)
    in_footer = to_footer(block, first) ^ to_footer(block, second)
    for i, byte in (in_header | (in_footer >> 32)).le_bytes() {
      if byte == 0 { matches[i] += 1 }
    }

    expect in_header != in_footer
  }

  expect matches.all(count => count < 150)
}
