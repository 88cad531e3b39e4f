// Examines blocks, repairs the records that lose a vote, seals the spans where there's no majority,
// and logs it all.

import ./bit_tree { map_visits }
import ./journal { Event, Journal }
import ./links { Link }
import ./records { Description, Granule }
import ./region { Block, Record, Region, accesses }
import ./seal_map { SealMap }

// The most granules of a lost or sealed span that are looked at in one go, which is a stretch.
pub const search_limit = 256

type Search = ends_at(Granule) | stopped_at(Granule)

// Where the patrol is. `at` is always a boundary between blocks, which is what lets the patrol seal
// there. If it's the start of a lost or sealed span, `searched_to` is how far into that it has got.
type Cursor { at: Granule = 0, searched_to: Granule = 0 }

pub type Keeper {
  pub readonly region: Region,
  // Only this module can add to the log.
  pub readonly journal: Journal,
  pub readonly seals: SealMap,
  cursor: Cursor = Cursor {},
}
  claim @seals.granules() == @region.granules and @cursor.searched_to <= @region.granules
  // What the patrol has searched of a span is out of use already.
  claim @seals.covers(@cursor.at, @cursor.searched_to)

pub fn Keeper.new(granules: Granule, log_capacity: journal.Capacity, key: u64) -> Keeper {
  Keeper { region: Region(granules, key), journal: Journal(log_capacity), seals: SealMap(granules) }
}

// Writes a block's records. If it swallows the boundary that the patrol is at, that moves on.
pub fn Keeper.write(edit self, block: Description) {
  require @region.holds(block)
  claim every kept: Description {
    if kept.fits_with(block) { @has_spared(old self, kept) }
  }

  claim every whole: Description {
    if whole.start == block.start and whole.size >= block.size {
      if (old self).is_undisputed(whole) { @is_undisputed(block) }
    }
  }

  claim accesses() <= 4

  @region.write(block)
  if block.start < @cursor.at < block.end() { @cursor = Cursor { at: block.end() } }
}

// Returns the block that starts at this granule, after repairing or sealing it if it needs that.
// Any granule may be asked about, and nothing is written unless a block is known to start there.
pub inline fn Keeper.examine(edit self, start: Granule) -> Description? {
  claim if result is some(block) { block.start == start and @region.holds(block) }
  claim is_agreed_or_sealed(old @region, @region, result)
  claim touches_only_records(old @region, @region, result)
  claim @has_logged(old self, result)
  claim every kept: Description {
    @has_spared(old self, kept) and (old self).may_find(result, kept)
  }

  claim @is_not_behind(old self)
  claim @seals.includes(old @seals) and (old self).has_not_sealed(result)
  claim if start < @region.granules and (old @seals).is_inside(start) { result is none }
  claim if start < @region.granules and (old self).verdict(start) is some(block) { result == block }

  // Sealing is the most work. For each of 256 granules, it takes a vote (6 accesses and 5 visits),
  // writes a signpost (1 access) and adds to the seal map (10 visits). The rest is a few votes.
  claim accesses() <= 1900
  claim map_visits() <= 3950
  claim Keeper.recover called or accesses() <= 5
  claim every block: Description {
    if block.start == start and @region.holds(block) and (old @region).is_whole(block) {
      if (old self).admits(block) { Keeper.recover never called }
    }
  }

  if start >= @region.granules { return none }
  @intact_block(start) else @recover(start)
}

// Returns the block that ends at this granule, after repairing it if it needs that.
pub fn Keeper.examine_before(edit self, end: Granule) -> Description? {
  require end <= @region.granules
  claim if result is some(block) { block.end() == end }
  claim is_agreed_or_sealed(old @region, @region, result)
  claim touches_only_records(old @region, @region, result)
  claim @has_logged(old self, result)
  claim every kept: Description {
    @has_spared(old self, kept) and (old self).may_find(result, kept)
  }

  claim identical(@seals, old @seals)
  claim accesses() <= 28
  claim map_visits() <= 10

  if end == 0 { return none }
  start = @region.follow_signpost(end - 1)
  if @intact_block(start) is some(block) and block.end() == end { return block }
  @repair(try @if_admitted(@region.vote_before(end)))
}

// Examines the block that the patrol is at, and moves past it, or past a stretch of a long span
// that's lost or sealed. Returns none at the end of the heap, and until a lost span's end is found.
pub fn Keeper.examine_next(edit self) -> Description? {
  claim if result is some(block) { @region.holds(block) }
  claim is_agreed_or_sealed(old @region, @region, result)
  claim touches_only_records(old @region, @region, result)
  claim @journal.history
    == old @journal.history + (old self).events_for(result) + signpost_repairs(@region, result)

  claim @has_sealed_if_lost(old self, result)
  claim if result is some(span) and span.state is :sealed { Keeper.pass_sealed called }

  // All that the patrol has searched of a span ends up sealed, whatever heals in the meantime.
  claim if (old self).is_in_span() and result is some(span) {
    span.state is :sealed and span.start == old @cursor.at and span.end() >= old @cursor.searched_to
  }

  claim every kept: Description {
    @has_spared(old self, kept) and (old self).may_find(result, kept)
  }

  claim @seals.includes(old @seals)
  claim (old self).is_at_end() or @is_ahead_of(old self)
  claim if not (old self).is_at_end() and (old self).verdict(old @cursor.at) is some(block) {
    result == block
  }

  claim accesses() <= 2400
  claim map_visits() <= 4000
  claim Keeper.recover_at_cursor called or Keeper.pass_sealed called or accesses() <= 5
  claim Keeper.recover_at_cursor called
    or accesses() <= if result?.state == :sealed { 520 } else { 5 }

  start = @cursor.at
  if start >= @region.granules { return none }
  block = @intact_block(start) else try @recover_at_cursor()
  if block.state is :sealed { @pass_sealed(block) } else { @cursor = Cursor { at: block.end() } }
  block
}

pub fn Keeper.memory(self) -> edit [u8] { @region.bytes() }

// Copies the first bytes of one block's payload to another's. Its result is only for claims, and
// says whether they look like records there, so that two now agree that didn't before.
pub fn Keeper.copy_payload(
  edit self,
  from: Description,
  to: Description,
  size: Size,
) -> ProofOnly<Bool> {
  require @region.holds(from), @region.holds(to)
  require size <= min(@region.payload(from).size, @region.payload(to).size)
  claim @has_carried(old self, from, to, size)
  spec target = (old @region).payload(to).offset
  claim every i in 0..@memory().size {
    target <= i < target + size or @memory()[i] == (old self).memory()[i]
  }

  claim result != @region.agrees_on_nothing_new(old @region)

  @memory().copy_items(@region.payload(from).offset, @region.payload(to).offset, size)
  proof_only(not @region.agrees_on_nothing_new(old @region))
}

pub fn Keeper.write_link(edit self, block: Description, link: Link, target: Granule?) {
  require @region.holds(block), block.state is :free

  @region.write_link(block, link, target)
}

pub fn Keeper.erase_boundary(edit self, boundary: Granule) {
  require 0 < boundary < @region.granules
  claim accesses() <= 4

  @region.erase_boundary(boundary)
}

pub fn Keeper.next_event(edit self) -> Event? { @journal.next() }

pub fn Keeper.log_cut_link(edit self, block: Description) {
  claim @journal.history == old @journal.history + [:cut_link(@region.payload(block))]

  @journal.add(:cut_link(@region.payload(block)))
}

pub fn Keeper.log_damage(edit self, pieces: Block) {
  claim @journal.history == old @journal.history + [:damaged(pieces)]

  @journal.add(:damaged(pieces))
}

pub fn Keeper.is_at_end(self) -> Bool { @cursor.at >= @region.granules }

// Returns whether the patrol is partway through a span that's lost or sealed.
pub fn Keeper.is_in_span(self) -> Bool { @cursor.at < @cursor.searched_to }

pub fn Keeper.rewind(edit self) { @cursor = Cursor {} }

// Returns whether a granule is in a sealed span, or starts one that's too long for a call to seal.
pub fn Keeper.is_lost(self, granule: Granule) -> Bool {
  require granule < @region.granules

  @seals.has(granule) or (@verdict(granule) is none and @region.is_boundary(granule))
}

// Returns whether a block may be believed if its records agree. Damage can undo itself, so they may
// agree again after the heap has given up on it.
pub inline fn Keeper.admits(self, block: Description) -> Bool {
  require @region.holds(block)

  @seals.admits(block)
}

inline fn Keeper.if_admitted(self, candidate: Description?) -> Description? {
  require if candidate is some(block) { @region.holds(block) }

  block = try candidate
  if @admits(block) { block } else { none }
}

inline fn Keeper.intact_block(self, start: Granule) -> Description? {
  require start < @region.granules

  @if_admitted(@region.intact_block(start))
}

// Returns the block that wins the vote at this granule, unless it has been given up on.
pub fn Keeper.verdict(self, start: Granule) -> Description? {
  require start < @region.granules

  @if_admitted(@region.vote(start))
}

fn Keeper.recover(edit self, start: Granule) -> Description? {
  require start < @region.granules
  claim if result is some(block) { block.start == start and @region.holds(block) }
  claim touches_only_records(old @region, @region, result)
  claim @has_logged(old self, result)
  claim every kept: Description {
    @has_spared(old self, kept) and (old self).may_find(result, kept)
  }

  claim is_agreed_or_sealed(old @region, @region, result)
  claim @is_not_behind(old self) and @seals.includes(old @seals)
  claim if (old @seals).is_inside(start) {
    result is none
  } else if (old self).verdict(start) is some(block) {
    result == block
  }

  claim accesses() <= 1850
  claim map_visits() <= 3900

  if @seals.is_inside(start) { return none }
  if @verdict(start) is some(block) { return @repair(block) }

  // A stale address or link gets no majority either, but it may point into someone's payload.
  if not @region.is_boundary(start) { return none }
  :ends_at(end) = @search(start + 1) else return none
  @give_up(start, start + 1, end)
  @seal(start, end)
}

fn Keeper.recover_at_cursor(edit self) -> Description? {
  require @cursor.at < @region.granules
  claim if result is some(block) { block.start == old @cursor.at and @region.holds(block) }
  claim touches_only_records(old @region, @region, result)
  claim @journal.history == old @journal.history + (old self).events_for(result)
  claim every kept: Description {
    @has_spared(old self, kept) and (old self).may_find(result, kept)
  }

  claim is_agreed_or_sealed(old @region, @region, result)
  claim @has_sealed_if_lost(old self, result) and @seals.includes(old @seals)
  claim if (old self).verdict(old @cursor.at) is some(block) { result == block }
  claim if result is none { @is_ahead_of(old self) } else { @cursor == old @cursor }
  claim accesses() <= 1850
  claim map_visits() <= 3900

  start = @cursor.at
  if @verdict(start) is some(block) { return @repair(block) }
  from = max(start + 1, @cursor.searched_to)
  match @search(from) {
    :ends_at(end) => {
      @give_up(start, from, end)
      @seal(start, end)
    }
    :stopped_at(granule) => {
      @give_up(start, from, granule)
      @cursor.searched_to = granule
      none
    }
  }
}

// Moves the patrol past the next stretch of a sealed span, and restores the signposts there.
fn Keeper.pass_sealed(edit self, span: Description) {
  require @region.holds(span), span.start == @cursor.at
  proved require @seals.covers(span.start, span.end())
  claim @region.differs_only_in_directory(old @region)
  claim @region.votes_for(span) == (old @region).votes_for(span)
  claim every kept: Description {
    if kept.fits_with(span) { @has_spared(old self, kept) }
  }

  claim @journal.history == old @journal.history + signpost_repairs(@region, span)

  // All that it moves past has its signposts, and nothing is written unless that's logged.
  spec first = max(span.start + 1, old @cursor.searched_to)
  claim @region.has_signposts(span.start, first, max(@cursor.at, @cursor.searched_to))
  claim signpost_repairs(@region, span) != [] or identical(@region, old @region)
  claim accesses() <= 2 * 256

  from = max(span.start + 1, @cursor.searched_to)
  to = min(from + search_limit, span.end())
  if not @region.has_signposts(span.start, from, to) {
    @region.write_signposts(span.start, from, to)
    @journal.add(:repaired(@region.payload(span), :directory))
  }

  if to < span.end() { @cursor.searched_to = to } else { @cursor = Cursor { at: span.end() } }
}

// Looks for the end of a lost span, which is the next block that wins a vote, or the end of the
// heap.
fn Keeper.search(self, from: Granule) -> Search {
  claim if result is :ends_at(end) { min(from, @region.granules) <= end <= @region.granules }
  claim if result is :ends_at(end) and end < @region.granules { @verdict(end) is not none }
  claim every granule in from..match result {
    :ends_at(end) | :stopped_at(end) => end
  } {
    @verdict(granule) is none
  }

  claim if result is :stopped_at(granule) { from < granule < @region.granules }
  claim if result is :ends_at(end) | :stopped_at(end) { end <= from + search_limit }
  claim accesses() <= 6 * 256
  claim map_visits() <= 5 * 256

  for granule in from..min(from + search_limit, @region.granules) {
    invariant accesses() <= 6 * (granule - from)
    invariant map_visits() <= 5 * (granule - from)

    if @verdict(granule) is not none { return :ends_at(granule) }
  }

  reached = from + search_limit
  if reached < @region.granules { :stopped_at(reached) } else { :ends_at(@region.granules) }
}

// Takes the next stretch of a lost span out of use for good. A stretch overlaps the one before it
// by a granule, which joins them in the map.
fn Keeper.give_up(edit self, start: Granule, from: Granule, to: Granule) {
  require start < from <= to <= @region.granules, to - from <= search_limit
  claim map_visits() <= 10 * 257

  @region.write_signposts(start, from, to)
  @seals.add(from - 1, to)
}

// Both ends must be boundaries. The span's header and footer then take the places of lost ones, so
// any payloads in it are untouched.
fn Keeper.seal(edit self, start: Granule, end: Granule) -> Description {
  require start < end <= @region.granules
  proved require @seals.covers(start, end)
  claim every kept: Description {
    if kept.fits_with(result) { @has_spared(old self, kept) }
  }

  claim @journal.history == old @journal.history + [:sealed(@region.payload(result))]

  span = Description { start, size: end - start, state: :sealed }
  @write(span)
  @journal.add(:sealed(@region.payload(span)))
  span
}

// Rewrites the records of a block that has won a vote, and returns it.
fn Keeper.repair(edit self, block: Description) -> Description {
  require @region.holds(block)
  claim result == block and @region.votes_for(block) == 3
  claim @region.differs_only_in_records(old @region, block)
  claim every kept: Description {
    if kept.fits_with(block) { @has_spared(old self, kept) }
  }

  claim @journal.history == old @journal.history + repairs_for(old @region, block)
  claim repairs_for(old @region, block) != [] or identical(@region, old @region)
  claim accesses() <= 8

  for record in Record.all {
    if not @region.is_intact(block, record) {
      @journal.add(:repaired(@region.payload(block), record))
    }
  }

  @region.write(block)
  block
}

// What the patrol has left to do in this round: granules to pass, and then granules to search.
pub spec fn Keeper.left_to_pass(self) -> Int { max(@region.granules - @cursor.at, 0) }
pub spec fn Keeper.left_to_search(self) -> Int { max(@region.granules - @cursor.searched_to, 0) }

// Whether the patrol has passed more granules, or is where it was and has searched more.
pub spec fn Keeper.is_ahead_of(self, before: Keeper) -> Bool {
  @cursor.at > before.cursor.at
    or (@cursor.at == before.cursor.at
      and before.cursor.searched_to < @cursor.searched_to <= @region.granules)
}

pub spec fn Keeper.is_level_with(self, before: Keeper) -> Bool { @cursor == before.cursor }

pub spec fn Keeper.has_only_logged(self, before: Keeper) -> Bool {
  identical(@region, before.region) and identical(@seals, before.seals) and @cursor == before.cursor
}

pub spec fn Keeper.is_not_behind(self, before: Keeper) -> Bool {
  @cursor.at > before.cursor.at or @cursor == before.cursor
}

// Whether nothing that the heap believes is at odds with this block: no two records agree on a
// block that doesn't fit with it, and the patrol isn't inside it. Its own records may all be gone.
pub spec fn Keeper.is_undisputed(self, kept: Description) -> Bool {
  @region.holds(kept) and not (kept.start < @cursor.at < kept.end()) and every other: Description {
    if @region.is_agreed(other) { kept.fits_with(other) }
  }
}

// Whether a block that was undisputed still is, and has the same payload unless it's free.
pub spec fn Keeper.has_spared(self, before: Keeper, kept: Description) -> Bool {
  if not before.is_undisputed(kept) { return true }
  @is_undisputed(kept) and (kept.state is :free or @region.has_same_payload(before.region, kept))
}

// The same, of every block that's live or sealed.
pub spec fn Keeper.has_spared_all(self, before: Keeper) -> Bool {
  every kept: Description { kept.state is :free or @has_spared(before, kept) }
}

// Whether a block has the same payload, if it was undisputed and live or sealed. That's all that
// can be said after a payload is filled, since its new bytes may look like records.
pub spec fn Keeper.has_kept_payload(self, before: Keeper, kept: Description) -> Bool {
  kept.state is :free
    or not before.is_undisputed(kept)
    or @region.has_same_payload(before.region, kept)
}

// Whether one block's payload begins with the bytes that another's did.
pub spec fn Keeper.has_carried(
  self,
  before: Keeper,
  from: Description,
  to: Description,
  size: Int,
) -> Bool {
  if not (before.region.holds(from) and @region.holds(to)) { return false }
  (source, target) = (before.region.payload(from).offset, @region.payload(to).offset)
  source + size <= before.memory().size
    and target + size <= @memory().size
    and every i in target..target + size { @memory()[i] == before.memory()[i - target + source] }
}

// Whether a block is undisputed, and either stays where it is or goes to an undisputed free one.
pub spec fn Keeper.may_carry(self, from: Description, to: Description) -> Bool {
  @is_undisputed(from)
    and (from.start == to.start or any whole: Description {
      whole.state is :free and @is_undisputed(whole) and whole.overlaps(to)
    })
}

// Whether the current call has moved a payload to where its bytes look like records.
pub spec fn copy_made_records() -> Bool {
  any Keeper.copy_payload(_, _, _, _) returned made { made }
}

// Whether a block that was found fits with one that's undisputed.
pub spec fn Keeper.may_find(self, found: Description?, kept: Description) -> Bool {
  block = found else return true
  kept.fits_with(block) or not @is_undisputed(kept)
}

// Whether a block that was found is clear of every sealed span, unless it's sealed itself.
pub spec fn Keeper.has_not_sealed(self, found: Description?) -> Bool {
  block = found else return true
  block.state is :sealed or @seals.is_clear_of(block)
}

// Whether the log has gained just the events for this block, and memory is unchanged if that's
// none.
spec fn Keeper.has_logged(self, before: Keeper, found: Description?) -> Bool {
  events = before.events_for(found)
  @journal.history == before.journal.history + events
    and (events != [] or identical(@region, before.region))
    and @has_sealed_if_lost(before, found)
}

// Whether a block that was found is sealed for good, or else won the vote and isn't sealed.
spec fn Keeper.has_sealed_if_lost(self, before: Keeper, found: Description?) -> Bool {
  span = found else return true
  if span.state is :sealed { @seals.covers(span.start, span.end()) } else { before.believes(span) }
}

// Whether a block wins the vote, and the seal map has nothing against it.
pub spec fn Keeper.believes(self, block: Description) -> Bool {
  block.start < @region.granules and @verdict(block.start) == block
}

// Whether a free block of at least this size wins the vote just after this one.
pub spec fn Keeper.has_free_after(self, block: Description, size: Int) -> Bool {
  block.end() < @region.granules
    and @verdict(block.end()) is some(next)
    and next.state is :free
    and next.size >= size
}

// What has to be logged on finding a block: its repairs if it wins the vote, and otherwise a seal.
spec fn Keeper.events_for(self, found: Description?) -> [Event] {
  block = found else return []
  if @believes(block) { repairs_for(@region, block) } else { [:sealed(@region.payload(block))] }
}

spec fn repairs_for(damaged: Region, block: Description) -> [Event] {
  Record.all
    .filter(record => not damaged.is_exact(block, record))
    .map(record => Event.repaired(damaged.payload(block), record))
}

// What has to be logged if this call has found a bad signpost in a sealed span.
spec fn signpost_repairs(layout: Region, found: Description?) -> [Event] {
  if found is some(span) and Region.has_signposts returned false {
    [:repaired(layout.payload(span), :directory)]
  } else {
    []
  }
}

// Whether a block that was found now has three good records, and had two unless it's sealed.
spec fn is_agreed_or_sealed(before: Region, after: Region, found: Description?) -> Bool {
  block = found else return true
  after.votes_for(block) == 3 and (block.state is :sealed or before.is_agreed(block))
}

// Whether examining left every payload alone, and every header and footer but the block's own.
spec fn touches_only_records(before: Region, after: Region, found: Description?) -> Bool {
  match found {
    some(block) => after.differs_only_in_records(before, block)
    none => after.differs_only_in_directory(before)
  }
}
