import random
import ./journal { Event }

// Makes live blocks of these sizes, with noise in their payloads.
fn keeper_of(sizes: [Granule]) -> (Keeper, List<Description>) {
  var keeper = Keeper(sizes.sum(), 16, 0)
  var blocks = List<Description>(), rng = random.new(1)
  for i, size in sizes {
    block = Description { start: sizes[..i].sum(), size, state: :live }
    keeper.region.write(block)
    payload = keeper.region.payload(block)
    keeper.region.bytes()[payload.offset..][..payload.size].copy_from(rng.bytes(payload.size))
    blocks.push(block)
  }

  (keeper, blocks)
}

fn Keeper.flip(edit self, block: Description, record: Record, bit: Size = 5) {
  offset = @region.record_offset(block, record)
  @region.bytes()[offset + bit / 8] ^= u8(1) << (bit % 8)
}

fn Keeper.events(edit self) -> List<Event> {
  var events = List<Event>()
  while @next_event() is some(event) { events.push(event) }
  events
}

test "every flipped bit of every record is repaired exactly, and logged once" {
  (healthy, blocks) = keeper_of([1, 2, 9, 1])
  block = blocks[each(0..4)]
  record = each(Record.all)
  for bit in 0..if record is :directory { 32 } else { 64 } {
    var keeper = copy healthy
    keeper.flip(block, record, bit)
    expect keeper.examine(block.start) == block and keeper.examine(block.start) == block
    expect keeper.region.bytes() == healthy.region.bytes()
    expect keeper.events() == [:repaired(keeper.region.payload(block), record)]
  }
}

test "a damaged signpost is repaired as part of the directory" {
  (healthy, blocks) = keeper_of([3])
  var keeper = copy healthy
  keeper.region.bytes()[2 * region.cell_size] = 0xff
  expect keeper.examine(0) == blocks[0]
  expect keeper.region.bytes() == healthy.region.bytes()
  expect keeper.events() == [:repaired(keeper.region.payload(blocks[0]), :directory)]
}

test "examining the middle of a block finds nothing and writes nothing" {
  (healthy, _) = keeper_of([1, 6, 1])
  var keeper = copy healthy
  for start in 2..7 { expect keeper.examine(start) is none }
  expect keeper.region.bytes() == healthy.region.bytes() and keeper.events() == []
}
