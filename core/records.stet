// How a block's description is written down.
//
// Memory is counted in granules of 32 bytes. A description has a 32-bit summary, with the size in
// the upper 30 bits and the state in the lower two. The start isn't stored, since a record's
// position gives it, but it's mixed in so that a record means nothing anywhere else.
//
//   a header            64 bits: a check of the start, the summary and the key, and then the summary
//   a footer            64 bits: the header, with its check under a mask
//   a directory entry   32 bits: the summary, with its size scrambled by the start
//   a signpost          32 bits: the number of granules back to the block's start, and two zeros
//
// A directory cell holds an entry or a signpost, or else zero.

pub const max_granules = (1 << 30) - 1

// A position or a size, in granules.
pub type Granule = Int where 0 <= it <= max_granules

pub type State = free | live | sealed

pub data Description { start: Granule, size: Granule, state: State }
  where size >= 1, start + size <= max_granules

pub fn Description.end(self) -> Granule { @start + @size }

pub spec fn Description.overlaps(self, other: Description) -> Bool {
  @start < other.end() and other.start < @end()
}

// Whether another block leaves room for this one: it's the same, lies elsewhere, or seals all of
// it.
pub spec fn Description.fits_with(self, other: Description) -> Bool {
  other == self
    or not @overlaps(other)
    or (other.state is :sealed and other.start <= @start and @end() <= other.end())
}

// A payload often repeats one value, which is a valid header at one place in 2^32. This keeps it
// from being that block's footer too.
const footer_mask: u32 = 0x6a09_e667

pub fn to_header(block: Description, key: u64) -> u64 {
  claim u32.wrap(result) == to_summary(block)

  summary = to_summary(block)
  (u64(check(block.start, summary, key)) << 32) | u64(summary)
}

// The footer takes the other half of the pad, so that a chance match of the header doesn't bring
// one of the footer with it. One bit of the mask is kept, so that the two always differ.
pub fn to_footer(block: Description, key: u64) -> u64 {
  claim u32.wrap(result) == to_summary(block) by bits
  claim result != to_header(block, key) by bits

  mask = (footer_mask ^ u32.wrap(pad(block.start, key))) | 1
  to_header(block, key) ^ (u64(mask) << 32)
}

pub fn from_header(tag: u64, start: Granule, key: u64) -> Description? {
  claim if result is some(block) { block.start == start and to_header(block, key) == tag }

  summary = u32.wrap(tag)
  if tag >> 32 != check(start, summary, key) { return none }
  from_summary(summary, start)
}

// Returns the size that a footer gives, unchecked, since checking it needs the block's start.
pub fn size_in_footer(tag: u64) -> Granule { Int(u32.wrap(tag) >> 2) }

pub fn to_entry(block: Description) -> u32 { to_summary(block) ^ scramble(block.start) }

pub fn from_entry(cell: u32, start: Granule) -> Description? {
  claim if result is some(block) { block.start == start and to_entry(block) == cell }

  from_summary(cell ^ scramble(start), start)
}

pub fn to_signpost(distance: Granule) -> u32 { u32(distance) << 2 }

pub fn from_signpost(cell: u32) -> Granule? {
  if cell & 3 == 0 { Int(cell >> 2) } else { none }
}

// What the check of a payload's piece is worked out under, if the piece starts in this granule.
pub fn piece_mask(granule: Granule, key: u64) -> u32 { check(granule, 0, key) }

fn to_summary(block: Description) -> u32 {
  code: u32 = match block.state {
    :free => 1
    :live => 2
    :sealed => 3
  }

  (u32(block.size) << 2) | code
}

fn from_summary(summary: u32, start: Granule) -> Description? {
  size = Int(summary >> 2)
  if size == 0 or start + size > max_granules { return none }
  state: State = match summary & 3 {
    1 => :free
    2 => :live
    3 => :sealed
    else => return none
  }

  Description { start, size, state }
}

fn check(start: Granule, summary: u32, key: u64) -> u32 {
  mix(start, summary) ^ u32(pad(start, key) >> 32)
}

// What a key does to the checks of a block that starts here. It leaves out the summary, so the same
// flipped bits are caught under every key. Each step can be undone, so no two keys have one pad at
// any place, and key 0's is 0.
fn pad(start: Granule, key: u64) -> u64 {
  if key == 0 { return 0 }  // The steps would give that too, but take time.
  spread(key *% u64(2 * start + 1))
}

// This is MurmurHash3's finalizer.
pub inline fn spread(word: u64) -> u64 {
  var bits = (word ^ (word >> 33)) *% 0xff51_afd7_ed55_8ccd
  bits = (bits ^ (bits >> 33)) *% 0xc4ce_b9fe_1a85_ec53
  bits ^ (bits >> 33)
}

// Multiplying spreads any change over the result, so the same bit flipped in a header and in its
// footer doesn't make two valid records.
fn mix(start: Granule, summary: u32) -> u32 {
  u32((((u64(start + 1) << 32) | u64(summary)) *% 0x9e37_79b9_7f4a_7c15) >> 32)
}

// The state's bits are left alone, so that they tell an entry from a signpost.
fn scramble(start: Granule) -> u32 { mix(start, 0) & 0xffff_fffc }

// What's written can be read back.
pub proof fn records_read_back(block: Description, distance: Granule, key: u64) {
  claim from_header(to_header(block, key), block.start, key) == block
  claim size_in_footer(to_footer(block, key)) == block.size
  claim from_entry(to_entry(block), block.start) == block
  claim from_signpost(to_signpost(distance)) == distance
}

// A directory cell can't be read both as an entry and as a signpost.
pub proof fn cells_are_unambiguous(cell: u32, start: Granule) {
  claim from_entry(cell, start) is none or from_signpost(cell) is none
}

// A record in one place speaks for only one block.
pub proof fn records_are_distinct(a: Description, b: Description, key: u64) {
  claim if to_header(a, key) == to_header(b, key) and a.start == b.start { a == b }
  claim if to_footer(a, key) == to_footer(b, key) and (a.start == b.start or a.end() == b.end()) {
    a == b
  }

  claim if to_entry(a) == to_entry(b) and a.start == b.start { a == b }

  records_read_back(a, 0, key)
  records_read_back(b, 0, key)
}

pub proof fn signposts_have_no_vote(block: Description, distance: Granule) {
  claim to_signpost(distance) != to_entry(block)
}

pub proof fn zeros_have_no_vote(block: Description, key: u64) {
  claim to_header(block, key) != 0 and to_footer(block, key) != 0 and to_entry(block) != 0
}
