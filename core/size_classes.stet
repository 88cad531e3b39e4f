// Sorts free blocks by size, as TLSF does, so that one that fits is found in constant time.
//
// Sizes under 16 granules have a class each. After that, each power of two has eight classes.

import ./records { Granule }

pub const class_count = 224

pub type Class = Int where 0 <= it < class_count

pub fn class_of(size: Granule) -> Class {
  shift = shift_for(size)
  shift * 8 + (size >> shift)
}

// Returns how many low bits to drop to leave at most four.
fn shift_for(size: Granule) -> Int { (u64(size) | 8).bit_width() - 4 }

// Any block of a higher class is large enough.
pub proof fn higher_classes_fit(wanted: Granule, size: Granule) {
  claim if class_of(size) > class_of(wanted) { size > wanted }

  prove (size >> shift_for(size)) < 16 by bits
  prove shift_for(wanted) == 0 or (wanted >> shift_for(wanted)) >= 8 by bits
}

// A block that's more than an eighth larger than what's wanted is in a higher class.
pub proof fn roomy_blocks_are_higher(wanted: Granule, size: Granule) {
  claim if size > wanted + wanted / 8 { class_of(size) > class_of(wanted) } by bits
}

// The first block of each class's list, and a bit for each class that has one.
pub type Heads {
  starts: [Granule?; class_count] = [none; class_count],
  occupied: [u64; 4] = [0; 4],
}

pub fn Heads.new() -> Heads { Heads {} }

pub fn Heads.get(self, class: Class) -> Granule? { @starts[class] }

pub fn Heads.set(edit self, class: Class, start: Granule?) {
  @starts[class] = start
  bit = u64(1) << (class % 64)
  if start is none { @occupied[class / 64] &= ~bit } else { @occupied[class / 64] |= bit }
}

// Returns the lowest class above this one whose list isn't empty.
pub fn Heads.next_occupied(self, class: Class) -> Class? {
  claim if result is some(next) { next > class }

  var wanted = u64.max_value() <<% ((class + 1) % 64)
  for word in (class + 1) / 64..4 {
    found = @occupied[word] & wanted
    if found != 0 { return Class.of(word * 64 + found.trailing_zeros()) }
    wanted = u64.max_value()
  }

  none
}
