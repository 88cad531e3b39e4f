// The heap's memory, and the vote that reads a block's description out of it.
//
//   | directory: a cell for each granule | header, payload, footer | header, payload, footer | …
//
// A block's directory entry is in the cell of its first granule. If it has more granules, the cell
// of the last holds a signpost, so that it can be found from its end even if its footer is damaged.
// A signpost only says where to look, and has no vote.
//
// The directory comes first, so that writing past the end of a payload leads away from it.

import ./links { Link }
import ./records { Description, Granule }

pub const granule_size = 32
pub const tag_size = 8
pub const cell_size = 4

pub table Record {
  header
  footer
  directory
}

// The part of the heap's memory that lies between a header and a footer, in bytes.
pub data Block { offset: Size, size: Size }

Block is Shown {
  fn text(self) -> Text { "{@size} bytes at {@offset}" }
}

// Returns how many granules a plain block of this size takes, with its header and its footer.
pub fn granules_for_plain(size: Size) -> Int { (size + 2 * tag_size).ceil_div(granule_size) }

// Any of the bytes may change between two calls, so nothing that's read from them is trusted.
pub type Region {
  memory: List<u8>,
  pub readonly granules: Granule,
  first_header: Size,
  pub readonly key: u64,
  link_key: u64,
} where first_header >= granules * cell_size, memory.size == first_header + granules * granule_size

pub fn Region.new(granules: Granule, key: u64) -> Region {
  claim every block: Description { not result.is_agreed(block) }

  first_header = (granules * cell_size).round_up(granule_size)
  memory = List.filled(first_header + granules * granule_size, u8(0))
  Region { memory, granules, first_header, key, link_key: links.to_link_key(key) }
}

pub fn Region.bytes(self) -> edit [u8] { @memory[..] }

pub fn Region.holds(self, block: Description) -> Bool { block.end() <= @granules }

// Returns the byte offset at which a granule starts.
pub fn Region.offset_of(self, granule: Granule) -> Size { @first_header + granule * granule_size }

pub fn Region.record_offset(self, block: Description, record: Record) -> Size {
  match record {
    :header => @offset_of(block.start)
    :footer => @offset_of(block.end()) - tag_size
    :directory => block.start * cell_size
  }
}

pub fn Region.payload(self, block: Description) -> Block {
  Block {
    offset: @offset_of(block.start) + tag_size,
    size: block.size * granule_size - 2 * tag_size,
  }
}

// Returns the granule of a block whose payload would start at this byte offset.
pub fn Region.granule_of_payload(self, offset: Size) -> Granule? {
  distance = offset - tag_size - @first_header
  is_possible = 0 <= distance < @granules * granule_size and distance % granule_size == 0
  if is_possible { distance / granule_size } else { none }
}

// Writes all three of a block's records.
pub fn Region.write(edit self, block: Description) {
  require @holds(block)
  claim @votes_for(block) == 3
  claim @differs_only_in_records(old self, block)
  claim if (old self).is_whole(block) { @memory == old @memory }
  claim every other: Description {
    if @is_agreed(other) and other != block {
      (old self).is_agreed(other) and other.start != block.start
    }
  }

  @store_tag(@record_offset(block, :header), records.to_header(block, @key))
  @store_tag(@record_offset(block, :footer), records.to_footer(block, @key))

  // In a block of one granule, the entry takes the signpost's place.
  @write_signpost(block.end() - 1, block.start)
  @store_word(@record_offset(block, :directory), records.to_entry(block))

  prove every other: Description { other == block or @has_no_new_vote(old self, other) } by {
    records.records_are_distinct(block, other, @key)
    records.signposts_have_no_vote(other, block.size - 1)
  }

  prove every other: Description {
    other == block or other.start != block.start or @votes_for(other) < 2
  } by {
    records.records_are_distinct(block, other, @key)
  }
}

// Points a granule's cell at the start of the span that it lies in.
fn Region.write_signpost(edit self, granule: Granule, start: Granule) {
  require start <= granule < @granules
  claim @differs_only_in_directory(old self)
  claim @agrees_on_nothing_new(old self)

  @store_word(granule * cell_size, records.to_signpost(granule - start))
  prove every block: Description { @has_no_new_vote(old self, block) } by {
    records.signposts_have_no_vote(block, granule - start)
  }
}

// Points the cells from `from` up to `to` at the start of their span.
pub fn Region.write_signposts(edit self, start: Granule, from: Granule, to: Granule) {
  require start < from, to <= @granules
  claim @differs_only_in_directory(old self)
  claim @agrees_on_nothing_new(old self)
  claim @has_signposts(start, from, to)
  claim every i in 0..4 * min(from, to) { @memory[i] == (old @memory)[i] }
  claim accesses() <= max(to - from, 0)

  for granule in from..to {
    invariant every i in from..granule { @memory.load_le32(4 * i) == 4 * (i - start) }

    @write_signpost(granule, start)
  }
}

// Returns whether those cells are exactly as `write_signposts` leaves them.
pub fn Region.has_signposts(self, start: Granule, from: Granule, to: Granule) -> Bool {
  require start < from, to <= @granules
  claim result == every i in from..to { @memory.load_le32(4 * i) == 4 * (i - start) }
  claim accesses() <= max(to - from, 0)

  every granule in from..to { @cell(granule) == records.to_signpost(granule - start) }
}

// Wipes the records on both sides of a boundary, when the blocks there are joined. If they were
// left, they could win a vote later, in the middle of someone's payload.
pub fn Region.erase_boundary(edit self, boundary: Granule) {
  require 0 < boundary < @granules
  claim @agrees_on_nothing_new(old self)
  claim every kept: Description {
    kept.start < boundary < kept.end() or @has_same_payload(old self, kept)
  }

  @store_tag(@offset_of(boundary) - tag_size, 0)
  @store_tag(@offset_of(boundary), 0)
  @store_word((boundary - 1) * cell_size, 0)
  @store_word(boundary * cell_size, 0)
  prove every block: Description { @has_no_new_vote(old self, block) } by {
    records.zeros_have_no_vote(block, @key)
  }
}

// Returns the granule that a link names, which may be any number if it's damaged.
pub fn Region.read_link(self, start: Granule, link: Link) -> u32 {
  require start < @granules

  offset = @link_offset(start, link)
  links.from_word(@load_word(offset), offset, @link_key)
}

// Returns whether a link says that its block has no neighbor on that side.
pub fn Region.ends_list(self, start: Granule, link: Link) -> Bool {
  require start < @granules

  offset = @link_offset(start, link)
  links.is_end(@load_word(offset), offset, @link_key)
}

// A link lies in a payload, where it would overwrite an owner's bytes, so this insists on a free
// block.
pub fn Region.write_link(edit self, block: Description, link: Link, target: Granule?) {
  require @holds(block), block.state is :free
  claim @agrees_on_nothing_new(old self)
  claim every kept: Description { kept.overlaps(block) or @has_same_payload(old self, kept) }

  // It reads back, and no neighbor is taken for the end of the list.
  claim @ends_list(block.start, link) == (target is none)
  claim if target is some(granule) { @read_link(block.start, link) == granule }

  offset = @link_offset(block.start, link)
  @store_word(offset, links.to_word(target, offset, @link_key))
}

inline fn Region.link_offset(self, start: Granule, link: Link) -> Size {
  require start < @granules

  @offset_of(start) + tag_size + link.offset
}

// Returns whether one of a block's records is exactly as `write` leaves it.
pub inline fn Region.is_intact(self, block: Description, record: Record) -> Bool {
  require @holds(block)
  claim result == @is_exact(block, record)

  offset = @record_offset(block, record)
  match record {
    :header => @load_tag(offset) == records.to_header(block, @key)
    :footer => @load_tag(offset) == records.to_footer(block, @key)
    :directory => (@cell(block.start) == records.to_entry(block))
      & ((block.size == 1) | (@cell(block.end() - 1) == records.to_signpost(block.size - 1)))
  }
}

// Returns whether all three records are intact. It has no branches, so the loads overlap.
pub inline fn Region.is_whole(self, block: Description) -> Bool {
  require @holds(block)

  @is_intact(block, :header) & @is_intact(block, :footer) & @is_intact(block, :directory)
}

// Returns the block at this granule if none of its records is damaged. It's the usual case, and is
// quicker than a vote.
pub fn Region.intact_block(self, start: Granule) -> Description? {
  require start < @granules
  claim if result is some(block) { block.start == start and @holds(block) }
  claim if result is some(block) { @vote(start) == block and @follow_signpost(start) == start }
  claim every block: Description {
    if block.start == start and @holds(block) and @is_whole(block) { result == block }
  } by {
    records.records_read_back(block, 0, @key)
  }

  block = try @read_entry(start)
  proof records.records_read_back(block, 0, @key)
  if @is_whole(block) { block } else { none }
}

// Returns the description that two records agree on, for a block that starts at this granule.
pub fn Region.vote(self, start: Granule) -> Description? {
  require start < @granules
  claim if result is some(block) { block.start == start and @holds(block) }
  claim if result is some(block) { @is_agreed(block) }
  claim accesses() <= 6

  by_header = @read_header(start)
  by_entry = @read_entry(start)
  if by_header == by_entry { return by_header }

  // They may disagree on where the footer is, so each gets to look for its own.
  match (@if_footer_agrees(by_header), @if_footer_agrees(by_entry)) {
    (some(first), some(second)) => @break_tie(first, second)
    (some(block), none) | (none, some(block)) => block
    (none, none) => none
  }
}

// Returns the block that ends here. Either its signpost or its footer is enough to find it.
pub fn Region.vote_before(self, end: Granule) -> Description? {
  require 0 < end <= @granules
  claim if result is some(block) { block.end() == end and @vote(block.start) == block }
  claim accesses() <= 14

  footer = @load_tag(@offset_of(end) - tag_size)
  for start in [@follow_signpost(end - 1), end - records.size_in_footer(footer)] {
    if 0 <= start < end and @vote(start) is some(block) and block.end() == end { return block }
  }

  none
}

// Returns whether a block must start here, because the heap does, or another block ends here.
pub fn Region.is_boundary(self, granule: Granule) -> Bool {
  require granule < @granules

  granule == 0 or @vote_before(granule) is not none
}

// Returns where a granule's cell says that its block starts, or the granule itself if the cell has
// no usable signpost.
pub fn Region.follow_signpost(self, granule: Granule) -> Granule {
  require granule < @granules
  claim result <= granule

  distance = records.from_signpost(@cell(granule)) else return granule
  if distance <= granule { granule - distance } else { granule }
}

// Two footers were found, so one is really part of a payload. The directory has no entry for the
// place after that one, since it's in the middle of a block.
fn Region.break_tie(self, first: Description, second: Description) -> Description? {
  first_is_whole = @directory_shows_boundary(first.end())
  if first_is_whole == @directory_shows_boundary(second.end()) { return none }
  if first_is_whole { first } else { second }
}

fn Region.directory_shows_boundary(self, granule: Granule) -> Bool {
  granule >= @granules or @read_entry(granule) is not none
}

fn Region.if_footer_agrees(self, candidate: Description?) -> Description? {
  claim result == if candidate is some(block) and @footer_says(block) { candidate } else { none }

  block = try candidate
  if @holds(block) and @is_intact(block, :footer) { block } else { none }
}

fn Region.read_header(self, start: Granule) -> Description? {
  require start < @granules
  claim if result is some(block) { block.start == start and @header_says(block) }

  block = try records.from_header(@load_tag(@offset_of(start)), start, @key)
  if @holds(block) { block } else { none }
}

fn Region.read_entry(self, start: Granule) -> Description? {
  require start < @granules
  claim if result is some(block) { block.start == start and @entry_says(block) }

  block = try records.from_entry(@cell(start), start)
  if @holds(block) { block } else { none }
}

fn Region.cell(self, granule: Granule) -> u32 {
  require granule < @granules

  @load_word(granule * cell_size)
}

// Records, signposts and links are only read and written through these four, so that `accesses`
// counts them. `Pieces` and `Keeper.copy_payload` work on payloads directly, and aren't counted.
inline fn Region.load_word(self, offset: Int) -> u32 {
  require 0 <= offset <= @memory.size - cell_size

  count_access()
  @memory.load_le32(offset)
}

inline fn Region.load_tag(self, offset: Int) -> u64 {
  require 0 <= offset <= @memory.size - tag_size

  count_access()
  @memory.load_le64(offset)
}

inline fn Region.store_word(edit self, offset: Int, word: u32) {
  require 0 <= offset <= @memory.size - cell_size

  count_access()
  @memory.store_le32(offset, word)
}

inline fn Region.store_tag(edit self, offset: Int, tag: u64) {
  require 0 <= offset <= @memory.size - tag_size

  count_access()
  @memory.store_le64(offset, tag)
}

// This does nothing when it runs. A claim can count its calls, and can't count those of std's
// loads.
inline fn count_access() {}

// These say whether a record is, bit for bit, what would be written for a block.
spec fn Region.header_says(self, block: Description) -> Bool {
  @holds(block)
    and @memory.load_le64(@first_header + 32 * block.start) == records.to_header(block, @key)
}

spec fn Region.footer_says(self, block: Description) -> Bool {
  @holds(block)
    and @memory.load_le64(@first_header + 32 * block.end() - 8) == records.to_footer(block, @key)
}

spec fn Region.entry_says(self, block: Description) -> Bool {
  @holds(block) and @memory.load_le32(4 * block.start) == records.to_entry(block)
}

// The directory's record takes in the signpost at the block's end.
pub spec fn Region.is_exact(self, block: Description, record: Record) -> Bool {
  match record {
    :header => @header_says(block)
    :footer => @footer_says(block)
    :directory => @entry_says(block)
      and (block.size == 1 or @memory.load_le32(4 * block.end() - 4) == 4 * (block.size - 1))
  }
}

pub spec fn Region.votes_for(self, block: Description) -> Int {
  Int(@header_says(block)) + Int(@footer_says(block)) + Int(@entry_says(block))
}

pub spec fn Region.is_agreed(self, block: Description) -> Bool {
  opaque
  @votes_for(block) >= 2
}

spec fn Region.has_no_new_vote(self, before: Region, block: Description) -> Bool {
  (before.header_says(block) or not @header_says(block))
    and (before.footer_says(block) or not @footer_says(block))
    and (before.entry_says(block) or not @entry_says(block))
}

pub spec fn Region.agrees_on_nothing_new(self, before: Region) -> Bool {
  every block: Description {
    if @is_agreed(block) { before.is_agreed(block) }
  }
}

pub spec fn Region.has_same_payload(self, before: Region, block: Description) -> Bool {
  first = @first_header + 32 * block.start
  @first_header == before.first_header
    and @memory.size == before.memory.size
    and every i in first + 8..min(first + 32 * block.size - 8, @memory.size) {
      @memory[i] == before.memory[i]
    }
}

// Whether no block of another size from the same start has a valid footer, as it would if one were
// forged in a payload.
pub spec fn Region.has_no_rival_footer(self, block: Description) -> Bool {
  every rival: Description {
    if rival.start == block.start and rival.size != block.size { not @footer_says(rival) }
  }
}

pub spec fn Region.differs_only_in_directory(self, before: Region) -> Bool {
  @memory.size == before.memory.size
    and every i in @first_header..@memory.size { @memory[i] == before.memory[i] }
}

// Whether all is as it was, apart from the directory and one block's header and footer.
pub spec fn Region.differs_only_in_records(self, before: Region, block: Description) -> Bool {
  first = @first_header + 32 * block.start
  past = first + 32 * block.size
  @memory.size == before.memory.size and every i in @first_header..@memory.size {
    first <= i < first + 8 or past - 8 <= i < past or @memory[i] == before.memory[i]
  }
}

// Two good records win the vote, whatever the third has become.
pub proof fn one_bad_record_is_outvoted(region: Region, block: Description) {
  require region.votes_for(block) >= 2, region.has_no_rival_footer(block)
  claim region.vote(block.start) == block

  records.records_read_back(block, 0, region.key)
  by_header = region.read_header(block.start)
  by_entry = region.read_entry(block.start)
  prove if region.header_says(block) { by_header == block }
  prove if region.entry_says(block) { by_entry == block }

  // A bad header can't get the footer's vote.
  if by_header is some(other) { only_footer(region, block, other) }

  // Nor can a bad directory entry.
  if by_entry is some(other) { only_footer(region, block, other) }
}

// One word can't be both a header and a footer, so a payload or a stray write that repeats a value
// never makes up a block, whatever the value is.
pub proof fn repeated_word_is_no_block(region: Region, block: Description) {
  require region.header_says(block), region.footer_says(block)
  claim region.memory.load_le64(region.record_offset(block, :header))
    != region.memory.load_le64(region.record_offset(block, :footer))
}

proof fn only_footer(region: Region, block: Description, other: Description) {
  require region.has_no_rival_footer(block), other.start == block.start
  claim if region.footer_says(block) and region.footer_says(other) { other == block }

  records.records_read_back(block, 0, region.key)  // With no rival, the two share one footer,
  records.records_read_back(other, 0, region.key)  // which reads back as only one block.
}

// How many records, signposts and links the current call has read or written. It's the measure of a
// call's work, apart from that on payloads.
pub spec fn accesses() -> Int { count_access.calls.size }
