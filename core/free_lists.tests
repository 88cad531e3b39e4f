const live = Description { start: 8, size: 2, state: :live }

fn free_at(start: Granule) -> Description { Description { start, size: 2, state: :free } }

// Makes a list of the blocks at 0, 2, 4 and 6, in that order, with a live block after them.
fn four_in_a_list() -> (FreeLists, Keeper) {
  var lists = FreeLists(), keeper = Keeper(10, 16, 0)
  keeper.write(live)
  for start in [6, 4, 2, 0] {
    keeper.write(free_at(start))
    lists.push(edit keeper, free_at(start))
  }

  (lists, keeper)
}

// Removes every block that can be found, and returns where they start.
fn FreeLists.drain(edit self, edit keeper: Keeper) -> List<Int> {
  var starts = List<Int>()
  while @find(edit keeper, 1) is some(block) {
    @remove(edit keeper, block)
    starts.push(block.start)
  }

  starts
}

test "removing any block leaves the others in order" {
  var (lists, keeper) = four_in_a_list()
  removed = each(0, 2, 4, 6)
  lists.remove(edit keeper, free_at(removed))
  expect lists.find(edit keeper, 3) is none
  expect lists.drain(edit keeper) == [0, 2, 4, 6].filter(start => start != removed)
  expect lists.is_complete() and keeper.next_event() is none
}

test "a link that leads anywhere but to the next block is cut and logged" {
  var (lists, keeper) = four_in_a_list()
  keeper.write_link(free_at(2), :next, each(0, 2, 3, 6, 8, 10, records.max_granules))
  expect lists.drain(edit keeper) == [0, 2]
  expect not lists.is_complete()
  expect keeper.next_event() == :cut_link(keeper.region.payload(free_at(2)))
}

test "a live block isn't linked to, even if its payload links back" {
  var (lists, keeper) = four_in_a_list()
  keeper.write_link(free_at(0), :next, live.start)
  keeper.write_link(Description { ..live, state: :free }, :previous, 0)
  offset = keeper.region.offset_of(live.start)
  before = copy keeper.memory()[offset..]
  expect lists.drain(edit keeper) == [0]
  expect keeper.memory()[offset..] == before
}

test "a list outlives the loss of its first block" {
  var (lists, keeper) = four_in_a_list()
  for record in [region.Record.header, :footer] {
    offset = keeper.region.record_offset(free_at(0), record)
    keeper.memory()[offset] ^= 1
  }

  expect lists.drain(edit keeper) == [2, 4, 6]
}

test "a free block of another class isn't linked to, even if it links back" {
  var (lists, keeper) = four_in_a_list()
  other = Description { start: 8, size: 1, state: :free }
  for block in [other, Description { start: 9, size: 1, state: :live }] { keeper.write(block) }
  keeper.write_link(free_at(0), :next, other.start)
  keeper.write_link(other, :previous, 0)
  lists.remove(edit keeper, free_at(0))
  expect lists.heads.get(class_of(2)) is none
  expect keeper.next_event() == :cut_link(keeper.region.payload(free_at(0)))
}

test "a block isn't its own neighbor, even if it links back" {
  var (lists, keeper) = four_in_a_list()
  for link in Link.all { keeper.write_link(free_at(0), link, 0) }
  expect lists.drain(edit keeper) == [0]
  expect keeper.next_event() == :cut_link(keeper.region.payload(free_at(0)))
}
