import random

// Returns a place that's at or beside the edge of a word, in any row.
fn near_edge(edit rng: random.Rng, limit: Granule) -> Granule {
  (rng.below(limit + 1).round_down(1 << (6 * rng.below(row_count))) + rng.between(-1, 1)).clamp(
    0,
    limit,
  )
}

test "the tree agrees with a list, up to a size that needs every row" (seed: u64) {
  var rng = random.new(seed)
  limit = [1, 63, 64, 65, 4096, 300_000, 3 << 24][rng.below(7)]
  var tree = BitTree(limit), members = List<Int>()
  for _ in 0..40 {
    if rng.chance(0.4) and rng.choice(members) is some(granule) {
      tree.set(granule, false)
      members.retain(other => other != granule)
    } else {
      granule = min(near_edge(edit rng, limit), limit - 1)
      tree.set(granule, true)
      members.push(granule)
    }

    expect tree.is_empty() == members.is_empty()
    for _ in 0..10 {
      (from, to) = (near_edge(edit rng, limit), near_edge(edit rng, limit))
      expect tree.has(from) == members.has(from)
      expect tree.is_clear(from, to) == not members.any(granule => from <= granule < to)
    }
  }
}
