// An allocator that survives stray writes.
//
// Each block's extent and state are recorded three times: in a header, a footer and a directory.
// Every call compares the records of the blocks that it relies on, and rewrites one that's
// outvoted. If no two agree, the span is sealed, and is never allocated again.
//
// This file has the public calls and their claims. The parts in heap/ do their work, apart from
// heap/specs.stet, which defines the terms in the claims.
//
// A limit on `accesses()` or `map_visits()` bounds a call's work. Each is the sum of the limits of
// what the call uses, often rounded up, and matters only in that it doesn't grow with the heap.
// With damage, nearly all of it comes from `Keeper.examine`, which may search 256 granules to seal
// a lost span. The largest allow for that at the head of each of the 224 free lists.

pub module

part heap/lookup, heap/lending, heap/blocks, heap/resizing, heap/patrolling, heap/specs

// No contents of memory, and no block that a caller makes up, may crash the program.
must not panic

import ./core/bit_tree { map_visits }
import ./core/checker { Checker, keeps_part_of }
import ./core/free_lists { FreeLists, met_damage }
import ./core/journal
import ./core/keeper { Keeper, copy_made_records }
import ./core/pieces { Pieces, checksums, granules_for_checked, touches }
import ./core/records { Description, Granule }
import ./core/region { accesses, granule_size, granules_for_plain, tag_size }

// Each of these claims what it logs, and the last two can only log a cut link or damaged pieces.
claim never uses journal.Journal.add except [
  Keeper.repair,
  Keeper.seal,
  Keeper.pass_sealed,
  Keeper.log_cut_link,
  Keeper.log_damage,
]

// Records are only rewritten by those, or for a block that's being allocated, resized or freed.
claim never uses region.Region.write except [Keeper.repair, Keeper.write]

claim never uses Keeper.write except [
  Keeper.seal,
  SpareHeap.cut_from,
  SpareHeap.trim,
  SpareHeap.extend,
  SpareHeap.add_free,
]

// A block's address and size in the heap's memory. It's plain data, so it can be kept anywhere,
// even in another block.
pub type Block = region.Block

// One of a block's three records: `header`, `footer` or `directory`.
pub type Record = region.Record

// `free`, `live` or `sealed`.
pub type State = records.State

// A block as a survey finds it. Its size is all the room that it has, so it may be more than was
// asked for.
pub data Span { block: Block, state: State }

pub type Event = journal.Event
pub type Totals = journal.Totals

// Bytes for blocks, from 32 to just under 32 GiB, which is the most that a record can describe.
pub type Capacity = Int where granule_size <= it < (records.max_granules + 1) * granule_size

// How many unread events the log holds.
pub type LogCapacity = journal.Capacity

pub type NoRoom =
  | full
  // Damage has put some free memory out of reach, so there may be room after a patrol.
  | needs_patrol

NoRoom is Shown {
  fn text(self) -> Text {
    match self {
      :full => "the heap has no room for a block of that size"
      :needs_patrol => "the heap has no room within reach until a patrol rebuilds its free lists"
    }
  }
}

pub type BadBlock =
  // No live block of that size is known at that offset. It may have been freed or resized.
  | not_found
  // Its records were lost. Its payload is still in `memory`, where the heap will never touch it.
  // `read` doesn't give this for a checked block.
  | sealed
  // A checked block was given to `bytes`, or a plain one to `read` or `write`.
  | wrong_kind
  // The range runs past the block's present size.
  | out_of_range
  // Something other than `write` or `resize` has changed a piece that the call needs.
  | damaged

BadBlock is Shown {
  fn text(self) -> Text {
    match self {
      :not_found => "no live block of that size is known at that offset"
      :sealed => "the block's records were lost, and its span is sealed"
      :wrong_kind => "a plain block is only for `bytes`, and a checked one for `read` and `write`"
      :out_of_range => "the range runs past the end of the block"
      :damaged => "a piece of the block's payload is damaged"
    }
  }
}

pub type SpareHeap { keeper: Keeper, lists: FreeLists, checker: Checker }
  claim @checker.map.granules() == @keeper.region.granules
  // No call unseals anything. `bytes` changes the heap only through `check_lendable`, and `read`
  // through `check_readable`.
  claim every method except [bytes, read, memory] { @keeper.seals.includes(old @keeper.seals) }
  // No call changes the payload of an undisputed block that's live or sealed, or brings it into
  // dispute. `free` claims that of all but the block that it's given. The three calls that fill a
  // payload have their own claims.
  claim every pub method except [free, resize, allocate_checked, write, bytes, read, memory] {
    @keeper.has_spared_all(old @keeper)
  }
  // Only the calls that give or take back room change where a checked block is, or its size.
  claim every pub method except [allocate, allocate_checked, resize, free, bytes, read, memory] {
    @checker.map.has_same_blocks(old @checker.map)
  }

// Makes a heap, and reserves all the memory that it will ever use. The capacity is rounded down to
// a multiple of 32, and the directory adds an eighth to it. Seals are also mapped outside the
// heap's memory, in another 0.8%, so that nothing that's written there can undo them. So are
// checked blocks, their sizes and their damaged pieces, in 4.3%.
//
// Headers and footers that were made under another key count for nothing. So give each heap its own
// if a payload may hold another heap's memory.
pub fn SpareHeap.new(
  capacity: Capacity,
  log_capacity: LogCapacity = 256,
  key: u64 = 0,
) -> SpareHeap {
  claim result.keeper.is_undisputed(Description { start: 0, size: capacity / 32, state: :free })

  granules = capacity / granule_size
  keeper = Keeper(granules, log_capacity, key)
  var heap = SpareHeap { keeper, lists: FreeLists(), checker: Checker(granules) }
  heap.add_free(Description { start: 0, size: granules, state: :free })
  heap
}

// Returns a block of `size` bytes, at an offset that's a multiple of 8. It isn't cleared. It uses
// `size + 16` bytes of the capacity, rounded up to a multiple of 32.
pub fn SpareHeap.allocate(edit self, size: Size) -> Block fails NoRoom {
  claim if succeeds { result.size == size }
  claim if succeeds {
    @as_live(result) is some(block) and not @checker.map.has_start(block.start)
  }

  // No part of a sealed span is allocated, whatever is in memory.
  claim if succeeds {
    @as_live(result) is some(block) and (old @keeper.seals).is_clear_of(block)
  }

  // Nor is any part of an undisputed block that's live or sealed. A block that's cut from an
  // undisputed free one is undisputed itself.
  claim if succeeds and @as_live(result) is some(block) {
    every kept: Description {
      if (old @keeper).is_undisputed(kept) and kept.overlaps(block) {
        kept.state is :free and @keeper.is_undisputed(block)
      }
    }
  }

  claim never allocates
  claim terminates
  claim met_damage() or accesses() <= 50
  claim accesses() <= 1_000_000
  claim map_visits() <= 2_000_000
  claim FreeLists.skip_lost_head called or accesses() <= 12_000

  block = @reserve(granules_for_plain(size))

  // An old copy of memory can bring back a free block where the map still has a checked one.
  @checker.remove(block)
  Block { offset: @keeper.region.payload(block).offset, size }
}

// Returns a block of `size` zeros, whose payload is checked in pieces of 64 bytes. Each piece adds
// 4 bytes to the capacity that it uses, and rounding never makes that more than 8.
pub fn SpareHeap.allocate_checked(edit self, size: Size) -> Block fails NoRoom {
  claim if succeeds {
    result.size == size
      and every i in result.offset..result.offset + size { @keeper.memory()[i] == 0 }
  }

  claim if succeeds {
    every piece in 0..size.ceil_div(64) { @is_good(result, piece) }
  }

  claim if succeeds { @has_right_size(result) and @present_size(result) == size }

  // It takes nothing that's sealed or has an owner, and changes no one else's payload.
  claim if succeeds {
    @as_live(result) is some(block) and (old @keeper.seals).is_clear_of(block)
  }

  claim if succeeds and @as_live(result) is some(block) {
    every kept: Description {
      if (old @keeper).is_undisputed(kept) and kept.overlaps(block) { kept.state is :free }
    }
  }

  claim every kept: Description { @keeper.has_kept_payload(old @keeper, kept) }

  claim never allocates
  claim terminates
  claim met_damage() or accesses() <= 50
  claim accesses() <= 1_000_000
  claim FreeLists.skip_lost_head called or accesses() <= 12_000
  claim checksums() <= size / 64 + 1

  block = @reserve(granules_for_checked(size))
  proof pieces.layout_fits(Pieces(@keeper.region, block), size)
  @checker.add(edit @keeper, Pieces(@keeper.region, block), size)
  Block { offset: @keeper.region.payload(block).offset, size }
}

// Gives a block back.
pub fn SpareHeap.free(edit self, block: Block) fails BadBlock {
  // A block that wins the vote is accepted if its size is right, and none that overlaps a sealed
  // span is.
  spec given = (old self).as_live(block)
  claim if (old self).is_live(block) { succeeds }
  claim if succeeds { (old self).has_right_size(block) }
  claim if given is some(live) and (old @keeper.seals).has(live.start) { fails :sealed }
  claim if succeeds {
    given is some(live) and (old @keeper.seals).is_clear_of(live) and not @checker.map.has(live)
  }

  claim every kept: Description {
    kept.state is :free or (succeeds and given == kept) or @keeper.has_spared(old @keeper, kept)
  }

  claim never allocates
  claim terminates
  claim met_damage() or accesses() <= 125
  claim accesses() <= 16_000
  claim map_visits() <= 33_000

  live = @find(block, :change).block
  @checker.remove(live)
  @release(live)
}

// Changes the size of a block of either kind, and returns the block to use from then on. That
// begins with the old contents, up to the shorter of the two sizes. Added bytes are zeros in a
// checked block, and aren't cleared in a plain one. A damaged piece stays so unless it's cut off.
//
// It keeps its offset if its own room is enough, or a free block just after it has the rest.
// Otherwise it moves to where a new block would go. If it fails, the block is as it was.
pub fn SpareHeap.resize(edit self, block: Block, size: Size) -> Block fails BadBlock | NoRoom {
  // It accepts and refuses the blocks that `free` does.
  spec given = (old self).as_live(block)
  claim if (old self).is_live(block) { never fails BadBlock }
  claim if succeeds { (old self).has_right_size(block) }
  claim if given is some(live) and (old @keeper.seals).has(live.start) { fails :sealed }
  claim if succeeds {
    given is some(live) and (old @keeper.seals).is_clear_of(live)
  }

  // The result has that size, the same kind, and the room of a new block. None of it is sealed.
  claim if succeeds and given is some(live) {
    result.size == size
      and @as_live(result) is some(resized)
      and @checker.map.has(resized) == (old @checker).map.has(live)
      and resized.size == (old self).room_for(live, size)
  }

  claim if succeeds and given is some(live) and (old @checker).map.has(live) {
    @present_size(result) == size
  }

  claim if succeeds and @as_live(result) is some(resized) {
    (old @keeper.seals).is_clear_of(resized)
  }

  // If it has enough room already, it stays where it is, however full the heap is.
  claim if given is some(live) and (old self).is_live(block) {
    if (old self).room_for(live, size) <= live.size { succeeds and result.offset == block.offset }
  }

  // So it does if a free block just after it has the rest, and its own records need no repair.
  claim if given is some(live)
      and (old self).is_live(block)
      and (old @keeper.region).is_whole(live) {
    if (old @keeper).has_free_after(live, (old self).room_for(live, size) - live.size) {
      succeeds and result.offset == block.offset
    }
  }

  // A failure changes no payload, and no block's kind or room.
  claim if fails {
    @keeper.has_spared_all(old @keeper) and @as_live(block) == given
  }

  // It takes no part of another block, and changes no other payload.
  claim if succeeds and @as_live(result) is some(resized) {
    every kept: Description {
      if (old @keeper).is_undisputed(kept) and kept.overlaps(resized) {
        kept.state is :free or given == kept
      }
    }
  }

  claim copy_made_records()
    or every kept: Description { given == kept or @keeper.has_kept_payload(old @keeper, kept) }

  // It begins with the old contents. In a checked block the rest is zeros, and a piece is good
  // unless it keeps part of one that wasn't.
  claim if succeeds and given is some(live) and @as_live(result) is some(resized) {
    if (old @keeper).may_carry(live, resized) and not copy_made_records() {
      @keeper.has_carried(old @keeper, live, resized, (old self).kept_size(block, live, size))
    }
  }

  claim if succeeds and given is some(live) and (old @checker).map.has(live) {
    every i in result.offset + (old self).kept_size(block, live, size)..result.offset + size {
      @keeper.memory()[i] == 0
    }
  }

  claim if succeeds and given is some(live) and (old self).is_usable(block, 0, 0) {
    every piece in 0..size.ceil_div(64) {
      @is_good(result, piece)
        == (64 * piece >= (old self).kept_size(block, live, size)
          or (old self).is_good(block, piece))
    }
  }

  claim never allocates
  claim terminates
  claim met_damage() or accesses() <= 200
  claim accesses() <= 1_000_000
  claim FreeLists.skip_lost_head called or accesses() <= 30_000
  claim checksums() <= size / 32 + 3

  found = @find(block, :change)
  live = found.block
  spec examined = @keeper
  spec checked = Pieces(@keeper.region, live)
  resized = if found.present_size is some(present_size) {
    proof if (old @keeper).is_undisputed(live) {
      pieces.same_room_same_pieces(checked, @keeper.memory(), (old @keeper).memory())
    }

    @resize_checked(live, size, min(present_size, size))
  } else {
    @resize_plain(live, size, min(block.size, size))
  }

  // Examining the block changed neither its payload nor what's undisputed.
  prove if (old @keeper).may_carry(live, resized) {
    examined.may_carry(live, resized) and examined.region.has_same_payload(old @keeper.region, live)
  }

  Block { offset: @keeper.region.payload(resized).offset, size }
}

// Checks a plain block's records, and returns its payload, to read or to change in place.
pub fn SpareHeap.bytes(edit self, block: Block) -> edit [u8] fails BadBlock {
  @check_lendable(block)
  @keeper.memory()[block.offset..block.offset + block.size]
}

// Returns a range of a checked block's payload, unless it touches a damaged piece. It works on a
// sealed block too, so that its good pieces can be rescued, though damage there isn't logged.
//
// The bytes are lent where they lie, and Stet can't make that read-only. A change to them is a
// stray write.
pub fn SpareHeap.read(edit self, block: Block, at: Size, size: Size) -> edit [u8] fails BadBlock {
  @check_readable(block, at, size)
  @keeper.memory()[block.offset + at..block.offset + at + size]
}

// Changes a range of a checked block's payload, unless it covers only part of a damaged piece. A
// piece that it covers whole is good again. If it fails, the payload is as it was.
pub fn SpareHeap.write(edit self, block: Block, at: Size, data: [u8]) fails BadBlock {
  claim if succeeds {
    (old self).has_right_size(block) and at + data.size <= @present_size(block)
  }

  claim if succeeds { @keeper.memory()[block.offset + at..][..data.size] == data }

  claim if succeeds {
    every piece: Size {
      if touches(at, data.size, piece) { @is_good(block, piece) }
    }
  }

  // In an undisputed block, it keeps no part of a bad piece, and leaves the rest as it was.
  claim if (old self).is_usable(block, at, data.size) and (old self).is_live(block) {
    succeeds == every piece: Size {
      not keeps_part_of((old self).present_size(block), at, data.size, piece)
        or (old self).is_good(block, piece)
    }
  }

  claim if succeeds and (old self).is_usable(block, at, data.size) {
    every i in block.offset..block.offset + (old self).present_size(block) {
      at <= i - block.offset < at + data.size or @keeper.memory()[i] == (old @keeper).memory()[i]
    }
  }

  claim if succeeds and (old self).is_usable(block, at, data.size) {
    every piece: Size {
      touches(at, data.size, piece) or @is_good(block, piece) == (old self).is_good(block, piece)
    }
  }

  // It changes no other block's payload, and none at all if it fails.
  claim if fails { @keeper.has_spared_all(old @keeper) }
  claim every kept: Description {
    (old self).as_live(block) == kept or @keeper.has_kept_payload(old @keeper, kept)
  }

  claim never allocates
  claim terminates
  claim met_damage() or accesses() <= 36
  claim accesses() <= 2000
  claim checksums() <= data.size / 64 + 4

  found = @find(block, :change)
  present_size = found.present_size else fail :wrong_kind
  checked = Pieces(@keeper.region, found.block)
  proof if (old @keeper).is_undisputed(checked.block) {
    pieces.same_room_same_pieces(checked, @keeper.memory(), (old @keeper).memory())
  }

  if at + data.size > present_size { fail :out_of_range }
  if not @checker.write(edit @keeper, checked, present_size, at, data) { fail :damaged }
}

// Checks the next few blocks in order of address, and rebuilds their part of the free lists. A lost
// or sealed span, or a checked payload, takes a step for each 8 KiB. Returns true, perhaps early,
// when it has finished a round of the heap, and then the next call starts another.
pub fn SpareHeap.patrol(edit self, steps: Size = 8) -> Bool {
  claim never allocates
  claim terminates
  claim accesses() <= 500_000 * steps
  claim map_visits() <= 1_000_000 * steps
  claim SpareHeap.patrol_step.calls.size <= steps

  for _ in 0..steps {
    @patrol_step()
    if @is_round_over() {
      @keeper.rewind()
      @lists.finish_round()
      return true
    }
  }

  false
}

// Patrols the whole heap at once. Afterward all records are sound, all free blocks are in reach,
// and every checked payload that isn't sealed has been checked. So until there's new damage, no
// call logs anything or gives `:needs_patrol`.
pub fn SpareHeap.patrol_all(edit self) {
  claim never allocates
  claim terminates

  // Starting again would forget a seal that has been begun.
  while @keeper.is_in_span() {
    decreases (@keeper.left_to_pass(), @keeper.left_to_search(), @checker.left_to_check())

    @patrol_step()
  }

  @keeper.rewind()
  @checker.rewind()
  while not @is_round_over() {
    decreases (@keeper.left_to_pass(), @keeper.left_to_search(), @checker.left_to_check())

    @patrol_step()
  }

  @keeper.rewind()
  @lists.finish_unbroken_round(edit @keeper)
}

// Patrols the whole heap, and returns its blocks in order of address.
pub fn SpareHeap.survey(edit self) -> List<Span> {
  claim terminates

  @patrol_all()
  var spans = List<Span>(), start: Granule = 0
  while @keeper.examine(start) is some(block) {
    decreases records.max_granules - start

    spans.push(Span { block: @keeper.region.payload(block), state: block.state })
    start = block.end()
  }

  spans
}

// Removes and returns the oldest event in the log.
pub fn SpareHeap.next_event(edit self) -> Event? { @keeper.next_event() }

pub fn SpareHeap.totals(self) -> Totals { @keeper.journal.totals }

// Returns all of the heap's memory, unchecked: the directory, the records and the payloads. A write
// here that's outside your own blocks is a stray write, so this is also how to rehearse one.
pub fn SpareHeap.memory(self) -> edit [u8] { @keeper.memory() }

// Returns where in `memory` a block keeps one of its records, or none if no block could lie there.
// A header or a footer has 8 bytes, and a directory entry has 4.
pub fn SpareHeap.record_offset(self, block: Block, record: Record) -> Size? {
  @keeper.region.record_offset(try @as_live(block), record)
}
