// Runs checked blocks beside a plain copy of what was written to each, which knows the bytes that
// have been hit. It knows nothing of checks, so it says exactly what each call gives and logs.

import random { Rng }
import spareheap { BadBlock, Block, SpareHeap }
import ./drills { events, has_pattern, overwrite_records, pattern, refusals, with_all_room }

data Model {
  block: Block,
  written: List<u8>,
  // What the payload holds, with the stray writes.
  actual: List<u8>,
  found: Set<Int> = Set(),
  is_sealed: Bool = false,
}

fn Model.bytes_of(self, piece: Int) -> (Int, Int) {
  (64 * piece, min(64 * piece + 64, @block.size))
}

fn Model.is_changed(self, piece: Int) -> Bool {
  (from, to) = @bytes_of(piece)
  @actual[from..to] != @written[from..to]
}

// Returns the pieces that share a byte with a range.
fn Model.touched(self, at: Int, size: Int) -> List<Int> {
  List.filled_by(@block.size.ceil_div(64), piece => piece).filter(piece => {
    (from, to) = @bytes_of(piece)
    max(from, at) < min(to, at + size)
  })
}

// Looks at these pieces, and returns the runs of damage that are new, as an offset and a count.
fn Model.look_at(edit self, pieces: [Int]) -> List<(Int, Int)> {
  var runs = List<(Int, Int)>()
  for piece in pieces.filter(each => @is_changed(each) and not @found.has(each)) {
    @found.add(piece)
    offset = @block.offset + 64 * piece
    if edit runs.last() is some(run) and run.0 + 64 * run.1 == offset {
      run.1 += 1
    } else {
      runs.push((offset, 1))
    }
  }

  if @is_sealed { [] } else { runs }
}

type Trial { heap: SpareHeap, rng: Rng, models: List<Model> = [], plain: List<Block> = [] }

fn Trial.damage_logged(edit self) -> List<(Int, Int)> {
  events(edit @heap).filter_map(event => if event is :damaged(run) {
    (Int(run.offset), run.size.ceil_div(64))
  } else {
    none
  })
}

fn Trial.any_size(edit self) -> Size {
  if @rng.chance(0.03) { @rng.below(20_000) } else { @rng.below([13, 70, 400][@rng.below(3)]) }
}

fn Trial.allocate(edit self) {
  size = @any_size()
  if @rng.chance(0.3) {
    block = @heap.allocate(size) catch _ { return }
    @heap.bytes(block).copy_from(pattern(block))
    @plain.push(block)
  } else {
    block = @heap.allocate_checked(size) catch _ { return }
    zeros = List.filled(size, u8(0))
    @models.push(Model { block, written: zeros, actual: zeros })
  }
}

// Ranges often begin and end at the edge of a piece or of the block, and sometimes run past it.
fn Trial.range_in(edit self, block: Block) -> (Size, Size) {
  ends = List
    .filled_by(2, _ => match @rng.below(20) {
      0 => block.size + 1
      1..=4 => block.size
      5..=11 => @rng.below(block.size + 1) / 64 * 64
      else => @rng.below(block.size + 1)
    })
    .sorted()
  (ends[0], ends[1] - ends[0])
}

// Returns a block as its owner has it, or as a survey would give it. No answer depends on which.
fn Trial.either_block(edit self, i: Size) -> Block {
  if @rng.chance(0.7) { @models[i].block } else { with_all_room(@heap, @models[i].block) }
}

// Tries a size that's near the block's own, as one from before a resize often is.
fn Trial.use_wrong_size(edit self, i: Size) {
  block = @models[i].block
  wrong = Block { ..block, size: @rng.between(max(block.size - 70, 0), block.size * 9 / 8 + 70) }
  if wrong == block or wrong == with_all_room(@heap, block) { return }
  expect refusals(edit @heap, wrong)
    == [if @models[i].is_sealed { BadBlock.sealed } else { :not_found }; 4]
}

fn Trial.read(edit self, i: Size) {
  (at, size) = @range_in(@models[i].block)
  block = @either_block(i)
  if at + size > @models[i].block.size {
    expect @heap.read(block, at, size) fails :out_of_range
    return
  }

  touched = @models[i].touched(at, size)
  runs = @models[i].look_at(touched)
  if touched.any(piece => @models[i].found.has(piece)) {
    expect @heap.read(block, at, size) fails :damaged
  } else {
    expect @heap.read(block, at, size) == @models[i].written[at..at + size]
  }

  expect @damage_logged() == runs
}

fn Trial.write(edit self, i: Size) {
  (at, size) = @range_in(@models[i].block)
  data = @rng.bytes(size)
  var refusal: BadBlock? = none
  block = @either_block(i)
  @heap.write(block, at, data) catch problem { refusal = problem }
  logged = @damage_logged()

  edit model = @models[i]
  if model.is_sealed or at + size > model.block.size {
    expect refusal == if model.is_sealed { BadBlock.sealed } else { :out_of_range }
    expect logged == []
    return
  }

  touched = model.touched(at, size)
  partly =
    touched.filter(piece => model.bytes_of(piece).0 < at or at + size < model.bytes_of(piece).1)
  expect logged == model.look_at(partly)
  if partly.any(piece => model.found.has(piece)) {
    expect refusal == :damaged
    return
  }

  expect refusal is none
  model.written[at..at + size].copy_from(data)
  model.actual[at..at + size].copy_from(data)
  model.found.retain(piece => not touched.has(piece))
}

fn Trial.resize(edit self, i: Size) {
  size = @any_size()
  block = @models[i].block
  given = @either_block(i)
  if @models[i].is_sealed {
    expect @heap.resize(given, size) fails :sealed
    return
  }

  kept = min(block.size, size)
  touched = @models[i].touched(0, kept)
  runs = @models[i].look_at(touched)
  resized = @heap.resize(given, size) catch :full {
    expect size > block.size and @damage_logged() == runs
    return
  }

  expect resized.size == size and @damage_logged() == runs
  edit model = @models[i]
  zeros = List.filled(size - kept, u8(0))
  model.block = resized
  model.written = model.written[..kept] + zeros
  model.actual = model.actual[..kept] + zeros
  model.found.retain(piece => touched.has(piece))
}

// Changes one byte, or puts a whole payload back as it was written.
fn Trial.hit(edit self, i: Size) {
  edit model = @models[i]
  if model.block.size == 0 or @rng.chance(0.2) {
    model.actual = model.written
  } else {
    model.actual[@rng.below(model.block.size)] ^= u8(1 + @rng.below(255))
  }

  @heap.memory()[model.block.offset..][..model.block.size].copy_from(model.actual)
}

// The heap chooses which pieces a step gets to, and each that it logs has to be newly damaged.
fn Trial.follow_patrol(edit self) {
  for (offset, count) in @damage_logged() {
    edit model = @models.first_where(each => 0 <= offset - each.block.offset < each.block.size)
      else panic("damage was logged outside the checked blocks")
    first = (offset - model.block.offset) / 64
    expect model.look_at(List.filled_by(count, i => first + i)) == [(offset, count)]
  }
}

fn Trial.patrol_all(edit self) {
  @heap.patrol_all()
  @follow_patrol()
  for edit model in @models {
    if not model.is_sealed {
      expect model.look_at(model.touched(0, model.block.size)) == []
    }
  }
}

fn Trial.seal(edit self, i: Size) {
  if @models[i].is_sealed { return }
  @patrol_all()
  overwrite_records(edit @heap, @models[i].block, [:header, :footer])
  @models[i].is_sealed = true
  @patrol_all()
}

fn Trial.step(edit self, has_stray_writes: Bool) {
  if @models.is_empty() { return @allocate() }
  i = @rng.below(@models.size)
  match @rng.below(if has_stray_writes { 100 } else { 80 }) {
    0..=14 => @allocate()
    15..=22 => if not @models[i].is_sealed {
      block = @either_block(i)
      @heap.free(block)
      _ = @models.remove(i)
    }
    23..=25 => if @plain.pop() is some(block) { @heap.free(block) }
    26..=44 => @read(i)
    45..=63 => @write(i)
    64..=77 => {
      _ = @heap.patrol(@rng.below(6))
      @follow_patrol()
    }
    78..=79 => @patrol_all()
    80..=94 => @hit(i)
    95..=98 => if not @models[i].is_sealed {
      overwrite_records(edit @heap, @models[i].block, [:header])
    }
    else => @seal(i)
  }

  if not @models.is_empty() and @rng.chance(0.15) { @resize(@rng.below(@models.size)) }
  if not @models.is_empty() { @use_wrong_size(@rng.below(@models.size)) }
  expect @damage_logged() == [] and @plain.all(block => has_pattern(@heap, block))
  for model in @models {
    expect @heap.memory()[model.block.offset..][..model.block.size] == model.actual
  }
}

test "checked blocks agree with plain copies" (seed: u64, key: u64, has_stray_writes: Bool) {
  var trial = Trial { heap: SpareHeap(32_768, key: key), rng: random.new(seed) }
  for _ in 0..300 { trial.step(has_stray_writes) }
  trial.patrol_all()
  expect has_stray_writes or trial.heap.totals() == spareheap.Totals {}
}
