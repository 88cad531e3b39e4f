type Place = Int where 0 <= it < 12
type Length = Int where 1 <= it <= 5
type Step = add(Place, Length) | remove(u8) | mark(u8, u8, Bool)

data Entry { block: Description, damaged: List<Bool> }

test "the map agrees with a list of blocks" (steps: List<Step>) {
  var map = CheckedMap(16), entries = List<Entry>()
  for step in steps {
    match step {
      :add(start, size) => {
        block = Description { start, size, state: :live }
        if entries.any(it => it.block.start < block.end() and start < it.block.end()) { continue }
        map.add(block)
        entries.push(Entry { block, damaged: List.filled(max(size / 2, 1), false) })
      }
      :remove(pick) => if not entries.is_empty() {
        map.remove(entries.remove(Int(pick) % entries.size).block)
      }
      :mark(pick, which, is_damaged) => if not entries.is_empty() {
        edit entry = entries[Int(pick) % entries.size]
        piece = Int(which) % entry.damaged.size
        map.set_damaged(entry.block, piece, is_damaged)
        entry.damaged[piece] = is_damaged
      }
    }

    expect_agreement(map, entries)
  }
}

fn expect_agreement(map: CheckedMap, entries: [Entry]) {
  expect map.is_empty() == entries.is_empty()
  for Entry { block, damaged } in entries {
    expect List.filled_by(damaged.size, piece => map.is_damaged(block, piece)) == damaged
  }

  for start in 0..16 {
    for size in 1..=16 - start {
      block = Description { start, size, state: :live }
      if size == 1 and entries.any(it => it.block.size > 1 and it.block.end() == block.end()) {
        expect map.has(block) and map.is_damaged(block, 0)
      } else {
        expect map.has(block) == entries.any(it => it.block == block)
      }
    }
  }
}
