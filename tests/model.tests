// Runs the heap beside a plain list of blocks, which knows which records have been damaged. The
// heap may choose where to allocate and when to notice damage, and the model checks each choice.

import random
import spareheap { BadBlock, Block, Event, NoRoom, Record, Span, SpareHeap, State, Totals }
import ./drills { events, exhaust, has_pattern, offset_of, pattern }

// Some bits that were flipped in a record.
data Flip { record: Record, offset: Size, bits: u32 }

fn Flip.apply(self, edit heap: SpareHeap) {
  word = heap.memory().load_le32(@offset)
  heap.memory().store_le32(@offset, word ^ @bits)
}

// A block or a sealed span, as the model knows it.
data Extent {
  // These are byte offsets, and take in the header and the footer.
  start: Size,
  end: Size,
  state: State,
  damaged: List<Record> = [],
  flips: List<Flip> = [],
  // A sealed span has the flips of the blocks that it took in, wherever it has no record of its
  // own.
  buried: List<Flip> = [],
  has_bad_signposts: Bool = false,
}

fn Extent.block(self) -> Block { Block { offset: @start + 8, size: @end - @start - 16 } }
fn Extent.is_lost(self) -> Bool { @damaged.size >= 2 }
fn Extent.is_usable(self) -> Bool { @state is :free and not @is_lost() }

fn seal(lost: [Extent]) -> Extent {
  var span = Extent { start: lost[0].start, end: lost[lost.size - 1].end, state: :sealed }
  for extent in lost {
    span.buried += extent.buried + extent.flips.filter(flip => match flip.record {
      :header => extent.start > span.start
      :footer => extent.end < span.end
      :directory => span.start < extent.start < span.end - 32
    })
  }

  span
}

type Model { extents: List<Extent> }

fn Model.find(self, block: Block) -> Size? {
  @extents.find_where(extent => extent.start + 8 == block.offset)
}

fn Model.expect_event(edit self, event: Event) {
  match event {
    :repaired(block, record) => {
      edit extent = @extents[@find(block) else panic("{event}, where no block starts")]
      expect extent.block() == block
      if extent.damaged == [] and extent.has_bad_signposts {
        expect record is :directory
        extent.has_bad_signposts = false
      } else {
        expect extent.damaged == [record]
        extent.damaged = []
        extent.flips = []
      }
    }
    :sealed(span) => {
      first = @find(span) else panic("{event}, where no block starts")
      var past = first
      while past < @extents.size and @extents[past].is_lost() { past += 1 }
      expect past > first
      sealed = seal(@extents[first..past])
      expect span == sealed.block()
      @extents.remove_range(first, past)
      @extents.insert(first, sealed)
    }
    :cut_link(block) => expect @find(block) is some(i) and @extents[i].state is :free
    :damaged(_) => panic("{event}, though no payload was hit")
  }
}

fn Model.read_log(edit self, edit heap: SpareHeap) {
  for event in events(edit heap) { @expect_event(event) }
}

fn Model.allocate(edit self, edit heap: SpareHeap, size: Size) -> Block? {
  needed = (size + 16).round_up(32)
  block = heap.allocate(size) catch reason {
    @read_log(edit heap)
    enough = if needed <= 512 { needed } else { needed + needed / 8 + 1 }
    has_room = @extents.any(extent => extent.is_usable() and extent.end - extent.start >= enough)
    expect not has_room or reason == NoRoom.needs_patrol
    return none
  }

  @read_log(edit heap)
  expect block.size == size
  @place(block)
  block
}

// Cuts a live extent from the free one that starts where it does.
fn Model.place(edit self, block: Block) {
  needed = (block.size + 16).round_up(32)
  i = @find(block) else panic("{block} was allocated, where no block starts")
  Extent { start, end, state, damaged, .. } = @extents[i]
  expect state is :free and damaged == [] and start + needed <= end
  @extents[i] = Extent { start, end: start + needed, state: :live }
  if start + needed < end {
    @extents.insert(i + 1, Extent { start: start + needed, end, state })
  }
}

fn Model.is_sound(self, block: Block) -> Bool {
  @find(block) is some(at) and @extents[at].state is :live and not @extents[at].is_lost()
}

fn Model.free(edit self, edit heap: SpareHeap, block: Block) -> Bool {
  is_sound = @is_sound(block)
  expect (heap.free(block) succeeds) == is_sound
  @read_log(edit heap)
  if is_sound {
    @release(@find(block) else panic("a sound block was sealed"))
  }

  is_sound
}

fn Model.release(edit self, i: Size) {
  @extents[i].state = :free
  for extent in @extents[max(i - 1, 0)..min(i + 2, @extents.size)] {
    expect extent.damaged.size != 1
  }

  for right in [i + 1, i] { @join(right) }
}

// A copy of the heap says what `free` and `allocate` would have done.
fn Model.resize(edit self, edit heap: SpareHeap, block: Block, size: Size) -> Block? {
  var twin = copy heap
  is_sound = @is_sound(block)
  var refusal: BadBlock? = none, no_room: NoRoom? = none, resized: Block? = none
  resized = heap.resize(block, size) catch problem {
    match problem {
      BadBlock(reason) => refusal = reason
      NoRoom(reason) => no_room = reason
    }

    none
  }

  @read_log(edit heap)
  expect (refusal is none) == is_sound
  if not is_sound {
    twin.free(block) catch reason { expect refusal == reason }
    return none
  }

  i = @find(block) else panic("a sound block was sealed")
  Extent { start, end, damaged, .. } = @extents[i]
  expect damaged == []
  new_end = start + (size + 16).round_up(32)
  if new_end < end {
    @extents.insert(i + 1, Extent { start: new_end, end, state: :live })
    @extents[i].end = new_end
    @release(i + 1)
  } else if @extents.get(i + 1) is some(next) and next.is_usable() and end < new_end <= next.end {
    @place(Block { offset: end + 8, size: new_end - end - 16 })
    @extents[i].end = @extents.remove(i + 1).end
  } else if new_end > end {
    moved = twin.allocate(size) catch reason {
      expect no_room == reason
      return none
    }

    expect resized == moved
    @place(moved)
    @release(@find(block) else panic("a sound block was sealed"))
    return moved
  }

  expect resized == Block { ..block, size }
  resized
}

fn Model.can_join(self, right: Size) -> Bool {
  0 < right < @extents.size and @extents[right - 1].is_usable() and @extents[right].is_usable()
}

// Joins an extent to the one before it, if both are free.
fn Model.join(edit self, right: Size) {
  if not @can_join(right) { return }
  joined = @extents.remove(right)
  @extents[right - 1].end = joined.end
}

// Flips the same bits again, in one of an extent's records and in those of that kind that it
// buried.
fn Model.heal(edit self, edit heap: SpareHeap, i: Size, record: Record) {
  edit extent = @extents[i]
  for flip in extent.flips + extent.buried {
    if flip.record == record { flip.apply(edit heap) }
  }

  if record is :directory and extent.buried.any(flip => flip.record == record) {
    extent.has_bad_signposts = true
  }

  extent.damaged.retain(each => each != record)
  extent.flips.retain(flip => flip.record != record)
  extent.buried.retain(flip => flip.record != record)

  // It was lost when its neighbor was freed, so it takes a patrol to join them.
  if @can_join(i) or @can_join(i + 1) {
    heap.patrol_all()
    start = @extents[i].start
    @read_log(edit heap)
    moved = @extents.find_where(each => each.start == start) else panic("a sound block was sealed")
    for right in [moved + 1, moved] { @join(right) }
  }
}

fn Model.survey(edit self, edit heap: SpareHeap) {
  spans = heap.survey()
  @read_log(edit heap)
  expect @extents.all(extent => extent.damaged == [] and not extent.has_bad_signposts)
  expect spans == @extents.map(extent => Span { block: extent.block(), state: extent.state })
}

type Step =
  | allocate(u8)
  | allocate_large(u8)
  | free(u8)
  | resize(u8, u8)
  | damage(u8, Record)
  | lose(u8, Record)
  | heal(u8, Record)
  | use_after_free(u8)
  | patrol(u8)
  | survey

// Returns the blocks that are left, and the log's totals.
fn run(steps: [Step], seed: u64, key: u64) -> (List<Span>, Totals) {
  var heap = SpareHeap(4096, key: key)
  var rng = random.new(seed), owned = List<Block>()
  first = heap.survey()[0].block.offset - 8
  var model = Model { extents: [Extent { start: first, end: first + 4096, state: :free }] }
  for step in steps {
    match step {
      :allocate(n) | :allocate_large(n) => {
        size = if step is :allocate(_) { Int(n) / 2 } else { Int(n) * 5 }
        block = model.allocate(edit heap, size) else continue
        heap.bytes(block).copy_from(pattern(block))
        owned.push(block)
      }
      :free(pick) => if not owned.is_empty() {
        i = Int(pick) % owned.size
        if model.free(edit heap, owned[i]) { _ = owned.remove(i) }
      }
      :resize(pick, n) => if not owned.is_empty() {
        i = Int(pick) % owned.size
        size = if n % 8 == 7 { Int(n) * 5 } else { Int(n) / 2 }
        if model.resize(edit heap, owned[i], size) is some(block) {
          kept = min(owned[i].size, size)
          expect heap.bytes(block)[..kept] == pattern(owned[i])[..kept]
          heap.bytes(block).copy_from(pattern(block))
          owned[i] = block
        }
      }
      :damage(pick, chosen) | :lose(pick, chosen) => {
        edit extent = model.extents[Int(pick) % model.extents.size]
        for record in Record.all.filter(each => (each == chosen) == (step is :damage(_, _))) {
          offset = offset_of(heap, extent.block(), record)
          flip = Flip { record, offset, bits: u32(1 + rng.below(0xffff_ffff)) }
          flip.apply(edit heap)
          extent.flips.push(flip)
          extent.damaged.push_unique(record)
        }
      }
      :heal(pick, record) => {
        hurt = List
          .filled_by(model.extents.size, i => i)
          .filter(i => model.extents[i].flips + model.extents[i].buried != [])
        if not hurt.is_empty() { model.heal(edit heap, hurt[Int(pick) % hurt.size], record) }
      }
      :use_after_free(pick) => {
        extent = model.extents[Int(pick) % model.extents.size]
        if extent.state is :free {
          heap.memory()[extent.start + 8..][..8].copy_from(rng.bytes(8))
        }
      }
      :patrol(count) => {
        _ = heap.patrol(Int(count) % 8)
        model.read_log(edit heap)
      }
      :survey => model.survey(edit heap)
    }

    expect owned.all(block => has_pattern(heap, block))
  }

  model.survey(edit heap)
  usable =
    model.extents.filter(extent => extent.is_usable()).sum(extent => extent.end - extent.start)
  outcome = (heap.survey(), heap.totals())
  expect exhaust(edit heap).size * 32 == usable
  outcome
}

// The model leaves the heap some choices, and the key mustn't sway them.
fn expect_agreement(steps: [Step], seed: u64, key: u64) {
  expect run(steps, seed, key) == run(steps, seed, 0)
}

test "the heap agrees with a plain list" (steps: List<Step>, seed: u64, key: u64) {
  expect_agreement(steps, seed, key)
}

// Generated lists are short and full of damage, so they never get to a busy, fragmented heap.
test "the heap agrees with a plain list over a long run with rare damage" (seed: u64, key: u64) {
  var rng = random.stream(seed, 1), steps = List<Step>()
  for _ in 0..300 {
    n = u8(rng.below(256))
    record = Record.all[rng.below(3)]
    steps.push(match rng.below(100) {
      0..=37 => :allocate(n)
      38..=41 => :allocate_large(n)
      42..=76 => :free(n)
      77..=86 => :damage(n, record)
      87 => :lose(n, record)
      88..=90 => :use_after_free(n)
      else => :patrol(n)
    })

    if rng.chance(0.25) { steps.push(:resize(u8(rng.below(256)), n)) }
  }

  expect_agreement(steps, seed, key)
}

test "the heap agrees with a plain list when rows of blocks are lost, and then heal" (
  seed: u64,
  key: u64,
) {
  var rng = random.stream(seed, 1), steps = List<Step>()
  for _ in 0..300 {
    n = u8(rng.below(250))
    record = Record.all[rng.below(3)]
    steps.append(match rng.below(100) {
      0..=44 => [:allocate(n)]
      45..=69 => [:free(n)]
      70..=72 if steps.size > 60 =>
        List.filled_by(1 + rng.below(4), i => Step.lose(n + u8(i), record))
      73..=87 => [:heal(n, record)]
      else => [:patrol(n)]
    })

    if rng.chance(0.25) { steps.push(:resize(u8(rng.below(256)), n)) }
  }

  expect_agreement(steps, seed, key)
}
