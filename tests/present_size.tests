// A checked block answers to its present size or to all its room, and ends where that size does.

import random
import spareheap { BadBlock, Block, SpareHeap }
import ./drills { events, flip_bytes, logged, refusals, with_all_room }

test "a Block from before a block grew can't pass its damage as good" {
  var heap = SpareHeap(4096)
  short = heap.allocate_checked(16)
  grown = heap.resize(short, 32)
  expect short.offset == 520 and grown.offset == 520
  heap.write(grown, 16, "pressure 212 bar")
  flip_bytes(edit heap, [545])
  expect heap.write(short, 0, "pressure 214 bar") fails :not_found
  expect heap.read(grown, 16, 16) fails :damaged
  expect logged(edit heap) == ["found damage in 44 bytes at 520"]
}

test "a Block from before a trim is refused, even without a directory" {
  var heap = SpareHeap(4096)
  long = heap.allocate_checked(1000)
  trimmed = heap.resize(long, 930)
  if each(false, true) { heap.memory()[..512].fill(0) }
  expect heap.write(long, 935, "abcd") fails :not_found
  expect heap.read(long, 0, 1) fails :not_found
  expect heap.resize(long, 0) fails :not_found
  expect heap.free(long) fails :not_found
  expect heap.read(trimmed, 0, 930) == List.filled(930, u8(0))

  heap.free(trimmed)
  next = heap.allocate_checked(925)
  expect next.offset == 520
  expect heap.free(trimmed) fails :not_found
  expect heap.free(next) succeeds
}

test "an old Block still finds a checked block's records, and is the wrong kind for `bytes`" {
  var heap = SpareHeap(4096)
  short = heap.allocate_checked(16)
  grown = heap.resize(short, 32)
  expect heap.record_offset(short, :footer) == heap.record_offset(grown, :footer)
  expect heap.bytes(short) fails :wrong_kind
}

test "a plain block answers to any size that rounds to its room, even from a checked one" {
  var heap = SpareHeap(4096)
  checked = heap.allocate_checked(200)
  heap.free(checked)
  plain = heap.allocate(195)
  expect heap.free(checked) succeeds
  expect heap.bytes(plain) fails :not_found
}

test "a survey's Block doesn't reach a stray byte in the spare room" {
  var heap = SpareHeap(4096)
  reading = heap.allocate_checked(16)
  flip_bytes(edit heap, [540])
  heap.patrol_all()
  heap.write(reading, 0, "pressure 212 bar")

  whole = heap.survey()[0].block
  expect whole == Block { offset: 520, size: 48 }
  expect heap.read(whole, 0, 16).utf8_lossy() == "pressure 212 bar"
  expect heap.read(whole, 16, 8) fails :out_of_range
  expect heap.write(whole, 16, [1]) fails :out_of_range

  grown = heap.resize(whole, 100)
  expect grown.offset == 520
  expect heap.read(grown, 0, 100) == concat(["pressure 212 bar", List.filled(84, u8(0))])
}

test "a sealed block keeps its present size" {
  var heap = SpareHeap(4096)
  reading = heap.allocate_checked(16)
  expect reading.offset == 520 and heap.allocate(16).offset == 584
  heap.write(reading, 0, "pressure 212 bar")
  flip_bytes(edit heap, [519, 568])
  heap.patrol_all()
  whole = Block { offset: 520, size: 48 }
  expect events(edit heap) == [:sealed(whole)]

  expect heap.read(each(reading, whole), 0, 16).utf8_lossy() == "pressure 212 bar"
  expect heap.read(whole, 16, 8) fails :out_of_range
  expect heap.read(Block { offset: 520, size: 20 }, 0, 16) fails :sealed
  expect refusals(edit heap, Block { offset: 520, size: 1 << 56 }) == [BadBlock.sealed; 4]
}

test "no stray write makes a checked block answer to another size" (seed: u64, key: u64) {
  var rng = random.new(seed), heap = SpareHeap(512, key: key)
  var block = heap.allocate_checked(rng.below(200)), copies = List<List<u8>>()
  for _ in 0..4 {
    copies.push(copy heap.memory())
    block = heap.resize(block, rng.below([13, 200][rng.below(2)]))
  }

  // An old copy of all of memory has three records that agree on the block's old room.
  whole = with_all_room(heap, block)
  for stray in copies + [rng.bytes(heap.memory().size), List.filled(heap.memory().size, u8(0))] {
    var hit = copy heap
    to = if rng.chance(0.5) { stray.size } else { rng.below(stray.size) }
    hit.memory()[..to].copy_from(stray[..to])
    for size in 0..256 {
      if size == block.size or size == whole.size { continue }
      reasons = refusals(edit hit, Block { ..block, size })
      expect reasons == [BadBlock.not_found; 4] or reasons == [BadBlock.sealed; 4]
    }
  }
}

test "whichever Block is used, and wherever its room was hit, `read` gives what was written" (
  seed: u64,
) {
  var rng = random.new(seed), heap = SpareHeap(512)
  var block = heap.allocate_checked(0), written = List<u8>(), known = List<Block>()
  for _ in 0..40 {
    whole = with_all_room(heap, block)
    known += [block, whole]
    heap.memory()[block.offset + rng.below(whole.size)] ^= u8(1 + rng.below(255))

    given = known[known.size - 1 - rng.below(min(known.size, 6))]
    if rng.chance(0.5) {
      data = rng.bytes(known[rng.below(known.size)].size)
      if heap.write(given, 0, data) succeeds {
        expect data.size <= written.size
        written[..data.size].copy_from(data)
      }
    } else {
      block = heap.resize(given, rng.below(150)) catch _ { block }
      written.truncate(block.size)
      written.grow_to(block.size, 0)
    }

    for reader in known.last_items(4) + [block] {
      for at in 0..reader.size {
        bytes = heap.read(reader, at, 1) catch _ { continue }
        expect written.get(at) == bytes[0]
      }
    }
  }
}
