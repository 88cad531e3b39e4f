type Place = Int where 0 <= it < 24
type Length = Int where 1 <= it <= 6

test "the list agrees with a label on each granule" (spans: List<(Place, Length)>) {
  capacity = each(0, 1, 3, 30)
  var list = SealList(capacity), starts: List<Granule?> = List.filled(30, none)
  for (start, size) in spans {
    list.add(Description { start, size, state: :sealed })
    met = starts[start..start + size].filter_map(label => label)
    if met.is_empty() and Set.of(starts.filter_map(label => label)).size == capacity { continue }
    for granule in 0..30 {
      if start <= granule < start + size or (starts[granule] is some(label) and met.has(label)) {
        starts[granule] = min(start, met.min() else start)
      }
    }
  }

  expect List.filled_by(30, granule => list.start_of(granule)) == starts
  for start in 0..24 {
    for size in 1..=6 {
      labels = starts[start..start + size]
      is_clear = labels.all(label => label is none)
      is_listed = starts.count(label => label == start) == size
      expect list.admits(Description { start, size, state: :free }) == is_clear
      expect list.admits(Description { start, size, state: :sealed }) == (is_clear or is_listed)
    }
  }
}
