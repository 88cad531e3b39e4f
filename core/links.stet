// How a free block's links to its neighbors in a list are written down.
//
// A link is one 32-bit word, with no check and no spare. So it's stored in a way that makes a
// damaged one lead nowhere, where it's noticed, and not end its list early, where it wouldn't be.
// Each place has a 64-bit pad, which comes from its byte offset and the heap's key.
//
//   a link to a block   the number of its first granule ^ mask
//   no neighbor         end_of_list ^ mask, which is just the pad's top half
//
//   end_of_list         the pad's bottom half, with its top two bits set
//   mask                the pad's top half ^ end_of_list

import ./records { Granule }

// A free block's payload starts with these two links.
pub table Link | offset: Size {
  next         | 0
  previous     | 4
}

// Spreads a heap's key over all 64 bits, even if it's 0 or a small serial number. The functions
// below take the result as their `link_key`.
pub fn to_link_key(key: u64) -> u64 { records.spread(~key) }

// Returns the word to store at this byte offset.
pub inline fn to_word(target: Granule?, offset: Size, link_key: u64) -> u32 {
  value = if target is some(granule) { u32(granule) } else { end_of_list(offset, link_key) }
  value ^ mask(offset, link_key)
}

// Returns the granule that a word names, which may be any number if it's damaged.
pub inline fn from_word(word: u32, offset: Size, link_key: u64) -> u32 {
  word ^ mask(offset, link_key)
}

// Returns whether a word says that its block has no neighbor on that side.
pub inline fn is_end(word: u32, offset: Size, link_key: u64) -> Bool {
  from_word(word, offset, link_key) == end_of_list(offset, link_key)
}

// Each link has a mask of its own, so that it means nothing in another place or heap. It cancels
// `end_of_list`, so that a list's end is stored as a word that differs widely from place to place.
inline fn mask(offset: Size, link_key: u64) -> u32 {
  u32(pad(offset, link_key) >> 32) ^ end_of_list(offset, link_key)
}

// This is at least two bits from every granule's number, and otherwise scrambled, so that no simple
// change makes one into the other.
inline fn end_of_list(offset: Size, link_key: u64) -> u32 {
  u32.wrap(pad(offset, link_key)) | 0xc000_0000
}

fn pad(offset: Size, link_key: u64) -> u64 { (u64(offset) ^ link_key) *% 0x9e37_79b9_7f4a_7c15 }
