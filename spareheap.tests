import random
import ./tests/drills { offset_of }

// The claims about payloads are about undisputed blocks. They'd say nothing if the heap itself left
// old records behind to dispute them.
test "no vote is at odds with a live block, however bits flip and flip back" (seed: u64) {
  var heap = SpareHeap(2048), rng = random.new(seed)
  var owned = List<Block>(), flipped = List<Size>()
  for _ in 0..150 {
    match rng.below(10) {
      0..=3 => owned.push(heap.allocate(rng.below(100)) catch _ { continue })
      4..=6 => if rng.choice(owned) is some(block) {
        heap.free(block) catch _ { continue }
        owned.retain(other => other != block)
      }
      7 => if rng.choice(owned) is some(block) {
        for record in Record.all.filter(_ => rng.chance(0.5)) {
          offset = offset_of(heap, block, record)
          heap.memory()[offset] ^= 4
          flipped.push(offset)
        }
      }
      8 => if flipped.pop() is some(offset) { heap.memory()[offset] ^= 4 }
      else => _ = heap.patrol(3)
    }

    if not owned.is_empty() and rng.chance(0.3) {
      i = rng.below(owned.size)
      owned[i] = heap.resize(owned[i], rng.below(150)) catch _ { owned[i] }
    }

    agreed = List.filled_by(64, start => heap.keeper.region.vote(start)).filter_map(vote => vote)
    for live in owned.filter_map(block => heap.as_live(block)) {
      for other in agreed.filter(each => each.start < live.end() and live.start < each.end()) {
        expect other == live
          or (other.state is :sealed and other.start <= live.start and live.end() <= other.end())
      }
    }
  }
}
