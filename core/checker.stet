// Checks the pieces of checked blocks, remembers those that are damaged, and logs each once.

import ./bit_tree { map_visits }
import ./checked_map { CheckedMap }
import ./keeper { Keeper }
import ./pieces { Pieces, checksums, granules_for_checked, piece_size, touched_by, touches }
import ./records { Description, Granule }
import ./region { accesses }

// The most pieces that a step of the patrol checks, which is 8 KiB of them.
const pieces_per_step = 128

// A block that the patrol has moved past, and how many of its pieces it has checked so far.
type Progress { block: Description, checked: Size }

pub type Checker { pub readonly map: CheckedMap, unfinished: Progress? = none }
  claim if @unfinished is some(progress) { progress.block.end() <= @map.granules() }

pub fn Checker.new(granules: Granule) -> Checker { Checker { map: CheckedMap(granules) } }

// Returns the size that a block was last given, or none if it isn't a checked one.
pub inline fn Checker.present_size(self, pieces: Pieces) -> Size? {
  require pieces.block.end() <= @map.granules()

  if not @map.has(pieces.block) { return none }
  Size.of(pieces.size_with_spare() - @map.spare_room_of(pieces.block))
}

// Makes a block that has just been allocated a checked one, and fills it with zeros.
pub fn Checker.add(edit self, edit keeper: Keeper, pieces: Pieces, size: Size) {
  require @can_reach(keeper, pieces), pieces.block.size == granules_for_checked(size)

  @map.add(pieces.block, pieces.spare_room(size))
  pieces.clear(edit keeper.memory())
}

// Makes a block that has just been resized a checked one, with zeros after the bytes that were
// kept. Every piece gets a new check, so those bytes must have been checked first: only its mark
// keeps a damaged piece from passing.
pub fn Checker.resize(
  edit self,
  edit keeper: Keeper,
  from: Description,
  to: Pieces,
  size: Size,
  kept_size: Size,
) {
  require keeper.region.holds(from), from.end() <= @map.granules()
  require @can_reach(keeper, to),
    to.block.size == granules_for_checked(size),
    kept_size <= to.size_with_spare()
  require kept_size <= Pieces(keeper.region, from).size_with_spare()
  claim @map.granules() == (old @map).granules() and @present_size(to) == size
  claim every i in to.offset + kept_size..to.offset + to.size_with_spare() {
    keeper.memory()[i] == 0
  }

  claim to.differ_only_in(
    keeper.memory(),
    (old keeper).memory(),
    kept_size,
    to.size_with_spare() - kept_size,
  )
  claim if from.start == to.block.start or not from.overlaps(to.block) {
    every piece in 0..to.count() {
      @is_good(keeper, to, piece)
        == (64 * piece >= kept_size or not (old @map).is_damaged(from, piece))
    }
  }

  claim checksums() <= to.count()

  @map.resize(from, to.block, to.spare_room(size), kept_size.ceil_div(piece_size))
  to.clear(edit keeper.memory(), kept_size)
}

pub inline fn Checker.remove(edit self, block: Description) {
  require block.end() <= @map.granules()

  @map.remove(block)
}

// Checks the pieces that a range touches, marks and logs any new damage, and returns whether
// they're all good.
pub fn Checker.inspect_range(
  edit self,
  edit keeper: Keeper,
  pieces: Pieces,
  at: Size,
  size: Size,
  is_logged: Bool = true,
) -> Bool {
  require @can_reach(keeper, pieces), at + size <= pieces.size_with_spare()

  (first, past) = touched_by(at, size)
  @inspect(edit keeper, pieces, first, past, is_logged)
}

// Writes a range of a payload. Returns false, and writes nothing, if that would keep any part of a
// damaged piece.
pub fn Checker.write(
  edit self,
  edit keeper: Keeper,
  pieces: Pieces,
  present_size: Size,
  at: Size,
  data: [u8],
) -> Bool {
  require @can_reach(keeper, pieces), at + data.size <= present_size <= pieces.size_with_spare()
  claim result == every piece in 0..pieces.count() {
    not keeps_part_of(present_size, at, data.size, piece)
      or (old self).is_good(old keeper, pieces, piece)
  }

  claim if result {
    keeper.memory()[pieces.offset + at..pieces.offset + at + data.size] == data
      and pieces.differ_only_in(keeper.memory(), (old keeper).memory(), at, data.size)
  } else {
    keeper.has_only_logged(old keeper)
  }

  claim if result {
    every piece in 0..pieces.count() {
      @is_good(keeper, pieces, piece)
        == (touches(at, data.size, piece) or (old self).is_good(old keeper, pieces, piece))
    }
  }

  claim @map.has_same_blocks(old @map)
  claim checksums() <= data.size / piece_size + 4

  (first, past) = touched_by(at, data.size)
  first_whole = at.ceil_div(piece_size)
  past_whole = if at + data.size == present_size { past } else { (at + data.size) / piece_size }
  is_allowed = if first_whole < past_whole {
    @inspect(edit keeper, pieces, first, first_whole)
      & @inspect(edit keeper, pieces, past_whole, past)
  } else {
    @inspect(edit keeper, pieces, first, past)
  }

  if not is_allowed { return false }
  pieces.write(edit keeper.memory(), at, data)
  spec marked = @map
  for piece in first..past {
    invariant every other in 0..pieces.count() {
      @map.is_damaged(pieces.block, other)
        == (marked.is_damaged(pieces.block, other) and not first <= other < piece)
    }

    @map.set_damaged(pieces.block, piece, false)
  }

  true
}

// Checks the first pieces of a live block that the patrol has just examined, if it has any.
pub inline fn Checker.begin_patrol(edit self, edit keeper: Keeper, block: Description) {
  require keeper.region.holds(block), keeper.region.granules == @map.granules()

  if @map.has(block) { @patrol_from(edit keeper, block, 0) }
}

// Checks the next pieces of that block, unless it has since been freed, resized, lost or sealed.
pub fn Checker.resume_patrol(edit self, edit keeper: Keeper) {
  require keeper.region.granules == @map.granules()

  Progress { block, checked } = @unfinished.take() else return
  if @map.has(block) and keeper.verdict(block.start) == block {
    @patrol_from(edit keeper, block, checked)
  }
}

// Returns whether the patrol is partway through a block's pieces.
pub fn Checker.is_in_block(self) -> Bool { @unfinished is not none }

pub fn Checker.rewind(edit self) { @unfinished = none }

fn Checker.patrol_from(edit self, edit keeper: Keeper, block: Description, first: Size) {
  require keeper.region.holds(block), block.end() <= @map.granules()
  claim accesses() == 0

  pieces = Pieces(keeper.region, block)
  past = min(first + pieces_per_step, pieces.count())
  _ = @inspect(edit keeper, pieces, first, past)
  if past < pieces.count() { @unfinished = Progress { block, checked: past } }
}

// Checks the pieces from `first` up to `past`, and returns whether they're all good. Each run of
// newly found damage makes one event.
fn Checker.inspect(
  edit self,
  edit keeper: Keeper,
  pieces: Pieces,
  first: Size,
  past: Size,
  is_logged: Bool = true,
) -> Bool {
  require @can_reach(keeper, pieces), past <= pieces.count()
  claim result == every piece in first..past { (old self).is_good(old keeper, pieces, piece) }

  // It marks just the pieces that don't match their checks, and logs nothing if they're all good.
  claim every piece in 0..pieces.count() {
    @map.is_damaged(pieces.block, piece)
      == ((old @map).is_damaged(pieces.block, piece)
        or (first <= piece < past and not pieces.is_sound(keeper.memory(), piece)))
  }

  claim before Keeper.log_damage(_, _) { is_logged }
  claim if result { Keeper.log_damage never called }
  claim @map.has_same_blocks(old @map) and @unfinished == old @unfinished
  claim keeper.has_only_logged(old keeper)
  claim checksums() <= max(past - first, 0) and map_visits() <= max(past - first, 0)

  var all_good = true, run_start = first
  for piece in first..past {
    invariant if all_good { run_start == piece and Keeper.log_damage never called }
    invariant checksums() <= piece - first and map_visits() <= piece - first

    if @map.is_damaged(pieces.block, piece) {
      all_good = false
    } else if not pieces.is_sound(keeper.memory(), piece) {
      all_good = false
      @map.set_damaged(pieces.block, piece, true)
      continue
    }

    if is_logged and run_start < piece { keeper.log_damage(pieces.span(run_start, piece)) }
    run_start = piece + 1
  }

  if is_logged and run_start < past { keeper.log_damage(pieces.span(run_start, past)) }
  all_good
}

fn Checker.can_reach(self, keeper: Keeper, pieces: Pieces) -> Bool {
  pieces.block.end() <= @map.granules() and pieces.lie_in(keeper.memory())
}

// A limit on the pieces that the patrol has left to check in its block, or 0 if it isn't in one.
pub spec fn Checker.left_to_check(self) -> Int {
  progress = @unfinished else return 0
  max(progress.block.size - progress.checked, 0) + 1
}

// Whether a piece matches its check, and hasn't been found damaged since it was last replaced.
pub spec fn Checker.is_good(self, keeper: Keeper, pieces: Pieces, piece: Size) -> Bool {
  pieces.lie_in(keeper.memory())
    and piece < pieces.count()
    and not @map.is_damaged(pieces.block, piece)
    and pieces.is_sound(keeper.memory(), piece)
}

// Whether a write touches a piece, and doesn't cover all of it.
pub spec fn keeps_part_of(present_size: Int, at: Int, size: Int, piece: Int) -> Bool {
  touches(at, size, piece) and (64 * piece < at or at + size < min(64 * piece + 64, present_size))
}
