type Place = Int where 0 <= it < 12
type Length = Int where 1 <= it <= 5
type Step = add(Place, Length) | resize(u8, Place?, Length, u8) | remove(u8) | mark(u8, u8, Bool)

data Entry { block: Description, spare_room: u8, damaged: List<Bool> }

fn Entry.is_under(self, block: Description) -> Bool {
  @block.start < block.end() and block.start < @block.end()
}

test "the map agrees with a list of blocks" (steps: List<Step>) {
  var map = CheckedMap(16), entries = List<Entry>()
  for i, step in steps {
    spare_room = u8.wrap(i)
    match step {
      :add(start, size) => {
        block = Description { start, size, state: :live }
        if entries.any(it => it.is_under(block)) { continue }
        map.add(block, spare_room)
        entries.push(Entry { block, spare_room, damaged: List.filled(max(size / 2, 1), false) })
      }
      :resize(pick, place, size, keep) => if not entries.is_empty() {
        at = Int(pick) % entries.size
        from = entries[at]
        block = Description { start: place else from.block.start, size, state: :live }
        if block.end() > 16 { continue }
        if entries.any(it => it.block.start != block.start and it.is_under(block)) { continue }
        if entries.any(it => it.block.start == block.start and it != from) { continue }
        count = max(size / 2, 1)
        kept = from.damaged.first_items(Int(keep) % (count + 1))
        map.resize(from.block, block, spare_room, kept.size)
        entries[at] = Entry {
          block,
          spare_room,
          damaged: kept + List.filled(count - kept.size, false),
        }
      }
      :remove(pick) => if not entries.is_empty() {
        map.remove(entries.remove(Int(pick) % entries.size).block)
      }
      :mark(pick, which, is_damaged) => if not entries.is_empty() {
        edit entry = entries[Int(pick) % entries.size]
        piece = Int(which) % entry.damaged.size
        map.set_damaged(entry.block, piece, is_damaged)
        entry.damaged[piece] = is_damaged
      }
    }

    expect_agreement(map, entries)
  }
}

test "a block keeps the marks of its first pieces, whatever its old and new extents" {
  from = Description { start: each(6, 7), size: each(1, 2, 5), state: :live }
  to = Description { start: each(0, 1, from.start, 12), size: each(1, 3, 4), state: :live }
  (count, kept_pieces) = (max(to.size / 2, 1), each(0..=max(min(from.size, to.size) / 2, 1)))
  marked = each(0..max(from.size / 2, 1))
  var map = CheckedMap(16)
  map.add(from, 3)
  map.set_damaged(from, marked, true)
  map.resize(from, to, 7, kept_pieces)
  damaged = List.filled_by(count, piece => piece == marked and piece < kept_pieces)
  expect_agreement(map, [Entry { block: to, spare_room: 7, damaged }])
}

fn expect_agreement(map: CheckedMap, entries: [Entry]) {
  expect map.is_empty() == entries.is_empty()
  for Entry { block, spare_room, damaged } in entries {
    expect map.spare_room_of(block) == spare_room
    expect List.filled_by(damaged.size, piece => map.is_damaged(block, piece)) == damaged
  }

  for start in 0..16 {
    expect map.has_start(start) == entries.any(it => it.block.start == start)
    for size in 1..=16 - start {
      block = Description { start, size, state: :live }
      expect map.has(block) == entries.any(it => it.block == block)
    }
  }
}
