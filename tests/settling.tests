// After `patrol_all`, until there's new damage, no call logs anything or asks for a patrol.

import random { Rng }
import spareheap { Block, SpareHeap }
import ./drills { events, exhaust, flip_bytes, flip_records, losses, packed }

test "a list whose first block was sealed raises no alarm after the patrol" {
  var (heap, blocks) = packed([16, 16, 16, 3984])
  for i in [0, 2] { heap.free(blocks[i]) }
  flip_bytes(edit heap, [583, 600])
  heap.patrol_all()
  logged = events(edit heap)
  expect logged.filter(event => event is not :cut_link(_))
    == [:sealed(Block { offset: 584, size: 16 })]
  expect logged.size <= 2

  if each(false, true) { heap.patrol_all() }
  expect heap.allocate(16).offset == 520
  expect heap.allocate(16) fails :full
  expect events(edit heap) == []
}

test "a list that an old copy of memory has emptied raises no alarm after the patrol" {
  var (heap, blocks) = packed([16, 16])
  when_full = copy heap.memory()
  heap.free(blocks[0])
  heap.memory().copy_from(when_full)
  heap.patrol_all()
  expect heap.allocate(16) fails :full
}

type Trial {
  heap: SpareHeap,
  rng: Rng,
  // Every block that has been given out. Those that have been freed or resized are used again too.
  blocks: List<Block> = [],
  copies: List<List<u8>> = [],
  flipped: List<(Block, Size)> = [],
}

// Most sizes are alike, so that the lists are long. A few are too long for a call to seal.
fn Trial.any_size(edit self) -> Size {
  if @rng.chance(0.03) { 9000 } else { @rng.below([13, 100][@rng.below(2)]) }
}

// Makes any call, and returns whether it asked for a patrol.
fn Trial.call(edit self) -> Bool {
  block = @rng.choice(@blocks.last_items(30)) else Block { offset: 0, size: 0 }
  size = @any_size()
  {
    match @rng.below(20) {
      0..=4 => @blocks.push(@heap.allocate(size))
      5..=6 => @blocks.push(@heap.allocate_checked(size))
      7..=13 => @heap.free(block)
      14..=15 => @blocks.push(@heap.resize(block, size))
      16 => _ = @heap.bytes(block)
      17 => _ = @heap.read(block, 0, block.size)
      18 => @heap.write(block, block.size / 2, @rng.bytes(block.size / 4))
      else => _ = @heap.patrol(@rng.below(6))
    }
  } catch problem {
    return problem is spareheap.NoRoom(:needs_patrol)
  }

  false
}

fn Trial.harm(edit self) {
  var twin = copy @heap
  block = (@rng.choice(twin.survey()) else panic("a heap has a block")).block
  match @rng.below(10) {
    0..=3 => {
      loss = @rng.below(losses.size)
      flip_records(edit @heap, block, losses[loss])
      @flipped.push((block, loss))
    }
    4 => if @flipped.pop() is some((lost, loss)) { flip_records(edit @heap, lost, losses[loss]) }
    5 => @heap.memory()[block.offset + @rng.below(16)] ^= u8(1 + @rng.below(255))
    6 => @heap.memory()[@rng.below(@heap.memory().size)] ^= u8(1 + @rng.below(255))
    7 => if @rng.choice(@copies) is some(past) {
      @heap.memory()[block.offset..][..8].copy_from(past[block.offset..][..8])
    }
    8 => if @rng.choice(@copies) is some(past) { @heap.memory().copy_from(past) }
    else => @copies.push(copy @heap.memory())
  }
}

test "whatever the damage was, one patrol_all settles it" (seed: u64, key: u64) {
  var rng = random.new(seed)
  var trial = Trial { heap: SpareHeap([512, 2048, 16_384][rng.below(3)], key: key), rng }
  for _ in 0..6 {
    for _ in 0..40 {
      if trial.rng.chance(0.1) { trial.harm() } else { _ = trial.call() }
    }

    trial.heap.patrol_all()
    _ = events(edit trial.heap)
    var drained = copy trial.heap
    _ = exhaust(edit drained)
    expect drained.allocate(0) fails :full
    expect events(edit drained) == []

    for _ in 0..20 { expect not trial.call() }
    expect events(edit trial.heap) == []
  }
}
