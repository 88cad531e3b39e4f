// A payload may hold a dump of another heap, whose records were made under another key.

import random
import spareheap { Block, Span, SpareHeap }
import ./drills { contents, events, flip_check_and_entry, losses, overwrite_records }

const buffer = Block { offset: 520, size: 496 }
const rest = Block { offset: 1032, size: 3568 }

const key_pairs: List<(u64, u64)> = [
  (1, 2),
  (0, 1),
  (0, 1 << 32),
  (0, 1 << 63),
  (0, u64.max_value()),
]

// Makes a full heap whose buffer has another heap's bytes from the same offset.
fn holding_a_dump(keys: (u64, u64)) -> SpareHeap {
  var other = SpareHeap(4096, key: keys.0), heap = SpareHeap(4096, key: keys.1)
  blocks = List.filled_by(4, _ => other.allocate(48))
  expect blocks.map(block => block.offset) == [520, 584, 648, 712]
  other.free(blocks[2])
  expect heap.allocate(496) == buffer and heap.allocate(3568) == rest
  heap.bytes(buffer).copy_from(contents(other, buffer))
  heap
}

test "a lost buffer that holds another heap's records is sealed whole" {
  var heap = holding_a_dump(each(key_pairs))
  dump = copy contents(heap, buffer)
  flip_check_and_entry(edit heap, buffer)
  expect heap.survey()
    == [Span { block: buffer, state: :sealed }, Span { block: rest, state: :live }]
  expect events(edit heap) == [:sealed(buffer)]
  expect contents(heap, buffer) == dump
  expect heap.allocate(48) fails :full
}

test "another heap's block can't be freed from inside a buffer" {
  var heap = holding_a_dump(each(key_pairs))
  dump = copy contents(heap, buffer)
  expect heap.free(Block { offset: 584, size: 48 }) fails :not_found
  expect events(edit heap) == [] and contents(heap, buffer) == dump
}

test "the first example in README.md gives the same with any key" {
  var heap = each(SpareHeap(4096), SpareHeap(4096, key: u64.max_value()))
  reading = heap.allocate(16)
  heap.bytes(reading).copy_from("pressure 212 bar")
  heap.memory()[reading.offset - 1] ^= 0xff
  _ = heap.patrol()
  expect events(edit heap).map(event => "{event}")
    == ["repaired the header record of 16 bytes at 520"]
  expect heap.bytes(reading).utf8_lossy() == "pressure 212 bar"
  heap.free(reading)
}

// Returns the memory of a heap with live, free and sealed blocks.
fn busy_memory(key: u64, edit rng: random.Rng) -> List<u8> {
  var heap = SpareHeap(2048, key: key)
  for block in List.filled_by(16, _ => heap.allocate(rng.below(100))) {
    match rng.below(4) {
      0 => heap.free(block)
      1 => flip_check_and_entry(edit heap, block)
      else => {}
    }
  }

  heap.patrol_all()
  copy heap.memory()
}

test "records made under any other key are like any other payload" (key: u64, seed: u64) {
  var rng = random.new(seed)

  // The keys differ in each single bit, and in ways that cancel if a key's halves are folded.
  others = List.filled_by(64, bit => key ^ (u64(1) << bit))
    + [key ^ 0x1_0000_0001, key +% 0xffff_ffff, key.rotate_left(32), ~key, seed]
  for other in others.filter(each => each != key) {
    var heap = SpareHeap(2048, key: key)
    whole = heap.allocate(2048 - 16)
    from = whole.offset - if rng.chance(0.7) { 0 } else { 32 * rng.below(8) }
    dump = copy busy_memory(other, edit rng)[from..][..whole.size]
    heap.bytes(whole).copy_from(dump)
    for at in 32..whole.size by 32 {
      inner = Block { offset: whole.offset + at, size: rng.below(100) }
      expect heap.free(inner) fails :not_found
    }

    overwrite_records(edit heap, whole, losses[rng.below(losses.size)])
    expect heap.survey() == [Span { block: whole, state: :sealed }]
    expect events(edit heap) == [:sealed(whole)] and contents(heap, whole) == dump
  }
}
