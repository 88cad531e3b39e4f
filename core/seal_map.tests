type Place = Int where 0 <= it < 24
type Length = Int where 1 <= it <= 6

test "the map agrees with a label on each granule" (spans: List<(Place, Length)>) {
  var map = SealMap(30), starts: List<Granule?> = List.filled(30, none)
  for (start, size) in spans {
    map.add(start, start + size)
    met = starts[start..start + size].filter_map(label => label)
    for granule in 0..30 {
      if start <= granule < start + size or (starts[granule] is some(label) and met.has(label)) {
        starts[granule] = min(start, met.min() else start)
      }
    }
  }

  for granule, label in starts {
    expect map.has(granule) == (label is not none)
    expect map.is_inside(granule) == (label is some(start) and start < granule)
  }

  for start in 0..24 {
    for size in 1..=6 {
      is_clear = starts[start..start + size].all(label => label is none)
      is_span = starts.count(label => label == start) == size
      expect map.admits(Description { start, size, state: :free }) == is_clear
      expect map.admits(Description { start, size, state: :sealed }) == is_span
    }
  }
}
