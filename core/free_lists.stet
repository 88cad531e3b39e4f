// A doubly linked list of free blocks for each size class.
//
// The links lie in the heap's memory and have no spares, so they're only hints. One is followed
// only if it leads to a block that's voted free, is of the same class and links back. Otherwise the
// list is cut there, and what lay beyond is out of reach until the patrol puts it back.

import ./bit_tree { map_visits }
import ./keeper { Keeper }
import ./links { Link }
import ./records { Description, Granule }
import ./region { accesses }
import ./size_classes { Class, Heads, class_count, class_of }

// What damage puts out of reach is back after the first round of the patrol that starts later.
pub type FreeLists {
  heads: Heads = Heads(),
  lost_this_round: Bool = false,
  lost_last_round: Bool = false,
}

pub fn FreeLists.new() -> FreeLists { FreeLists {} }

// Returns false if damage may have put some free blocks out of reach.
pub fn FreeLists.is_complete(self) -> Bool { not @lost_this_round and not @lost_last_round }

pub fn FreeLists.mark_incomplete(edit self) { @lost_this_round = true }

// Notes that a round has ended in which every free block was removed and pushed again.
pub fn FreeLists.finish_round(edit self) {
  @lost_last_round = replace(edit @lost_this_round, false)
}

// Notes the same of a round that ran without a pause, and so can't have had damage behind it.
pub fn FreeLists.finish_unbroken_round(edit self, edit keeper: Keeper) {
  claim keeper.seals.includes(old keeper.seals)
  claim every kept: Description { keeper.has_spared(old keeper, kept) }

  // A list that got no block may still have a stale head. Looking at it now drops it, so that it
  // isn't taken for new damage later.
  for class in 0..class_count { _ = @first(edit keeper, class) }
  @lost_this_round = false
  @lost_last_round = false
}

// Returns a free block of at least this size, and leaves it in its list.
pub fn FreeLists.find(edit self, edit keeper: Keeper, size: Granule) -> Description? {
  claim if result is some(block) {
    block.state is :free and block.size >= size and keeper.region.holds(block)
  }

  claim keeper.seals.includes(old keeper.seals) and (old keeper).has_not_sealed(result)
  claim every kept: Description {
    keeper.has_spared(old keeper, kept) and (old keeper).may_find(result, kept)
  }

  // It may look at the first block of every list.
  claim met_damage() or accesses() <= 10
  claim accesses() <= 4000 * class_count
  claim map_visits() <= 8000 * class_count
  claim FreeLists.skip_lost_head called or accesses() <= 4000

  // A block of the size's own class may be too small, but any of a higher class will do. The loop
  // goes on past that only if a list turns out to be lost.
  var class = class_of(size)
  prove every other: Granule { class_of(other) <= class or other > size } by {
    size_classes.higher_classes_fit(size, other)
  }

  for tried in 0..class_count {
    invariant class >= class_of(size) + tried and accesses() <= 4000 * tried
    invariant FreeLists.skip_lost_head called or accesses() <= 2000
    invariant met_damage() or accesses() <= 5
    invariant map_visits() <= 8000 * tried

    if @first(edit keeper, class) is some(block) and block.size >= size { return block }
    class = try @heads.next_occupied(class)
  }

  none
}

// Puts a free block at the front of its list.
pub fn FreeLists.push(edit self, edit keeper: Keeper, block: Description) {
  require keeper.region.holds(block), block.state is :free
  claim keeper.is_not_behind(old keeper) and keeper.seals.includes(old keeper.seals)
  claim every kept: Description {
    if kept.fits_with(block) { keeper.has_spared(old keeper, kept) }
  }

  // It never becomes its own neighbor.
  claim before Keeper.write_link(_, linked, _, target) { target != linked.start }

  // It examines at most two blocks, at 1,900 accesses each, and the rest is for links.
  claim met_damage() or accesses() <= 8
  claim accesses() <= 3900
  claim map_visits() <= 8000

  class = class_of(block.size)

  // After damage, a list can still lead to a block that has been taken out of it.
  var next = @first(edit keeper, class)
  if next?.start == block.start { next = none }
  if next is some(after) { keeper.write_link(after, :previous, block.start) }
  keeper.write_link(block, :next, next?.start)
  keeper.write_link(block, :previous, none)
  @heads.set(class, block.start)
}

// Takes a free block out of its list. It needn't be within reach of the list's head.
pub fn FreeLists.remove(edit self, edit keeper: Keeper, block: Description) {
  require keeper.region.holds(block), block.state is :free
  claim keeper.is_not_behind(old keeper) and keeper.seals.includes(old keeper.seals)
  claim every kept: Description {
    if kept.fits_with(block) { keeper.has_spared(old keeper, kept) }
  }

  // It examines both neighbors in the list, at 1,900 accesses each, and the rest is for links.
  claim met_damage() or accesses() <= 18
  claim accesses() <= 3900
  claim map_visits() <= 8000

  class = class_of(block.size)
  next = @follow(edit keeper, block, :next)
  if @heads.get(class) == block.start { return @start_list_at(edit keeper, class, next) }

  previous = @follow(edit keeper, block, :previous)
  if previous is some(before) { keeper.write_link(before, :next, next?.start) }
  if next is some(after) { keeper.write_link(after, :previous, previous?.start) }
}

// Moves on any list whose first block has been lost in this sealed span.
pub fn FreeLists.leave_out(edit self, edit keeper: Keeper, span: Description) {
  claim keeper.is_not_behind(old keeper) and keeper.seals.includes(old keeper.seals)
  claim every kept: Description { keeper.has_spared(old keeper, kept) }
  claim accesses() <= 2000 * class_count
  claim map_visits() <= 4000 * class_count
  claim FreeLists.skip_lost_head called or accesses() == 0

  for class in 0..class_count {
    invariant keeper.is_not_behind(old keeper) and accesses() <= 2000 * class
    invariant map_visits() <= 4000 * class

    if @heads.get(class) is some(start) and span.start <= start < span.end() {
      _ = @skip_lost_head(edit keeper, start, class)
    }
  }
}

// Returns the first block of a list.
fn FreeLists.first(edit self, edit keeper: Keeper, class: Class) -> Description? {
  claim if result is some(block) { block.state is :free and keeper.region.holds(block) }
  claim every kept: Description {
    keeper.has_spared(old keeper, kept) and (old keeper).may_find(result, kept)
  }

  claim accesses() <= 3850
  claim map_visits() <= 8000
  claim met_damage() or accesses() <= 5
  claim FreeLists.skip_lost_head called
    or if result is some(block) {
      class_of(block.size) == class and accesses() <= 1900
    } else {
      accesses() == 0
    }

  start = try @heads.get(class)
  member(edit keeper, start, class) else @skip_lost_head(edit keeper, start, class)
}

// The first block's records are gone, but its link may still lead to the rest of the list.
fn FreeLists.skip_lost_head(
  edit self,
  edit keeper: Keeper,
  start: Granule,
  class: Class,
) -> Description? {
  claim if result is some(block) { block.state is :free and keeper.region.holds(block) }
  claim every kept: Description {
    keeper.has_spared(old keeper, kept) and (old keeper).may_find(result, kept)
  }

  next = linked_member(edit keeper, start, :next, class)
  @start_list_at(edit keeper, class, next)
  @mark_incomplete()
  next
}

fn FreeLists.start_list_at(edit self, edit keeper: Keeper, class: Class, head: Description?) {
  require if head is some(block) { block.state is :free and keeper.region.holds(block) }
  claim every kept: Description {
    if (old keeper).may_find(head, kept) { keeper.has_spared(old keeper, kept) }
  }

  if head is some(block) { keeper.write_link(block, :previous, none) }
  @heads.set(class, head?.start)
}

// Returns a block's neighbor in its list, or none if it has none or the link is broken.
fn FreeLists.follow(
  edit self,
  edit keeper: Keeper,
  block: Description,
  link: Link,
) -> Description? {
  require keeper.region.holds(block)
  claim if result is some(other) { other.state is :free and keeper.region.holds(other) }
  claim every kept: Description {
    keeper.has_spared(old keeper, kept) and (old keeper).may_find(result, kept)
  }

  if keeper.region.ends_list(block.start, link) { return none }
  neighbor = linked_member(edit keeper, block.start, link, class_of(block.size))
  if neighbor is none {
    keeper.log_cut_link(block)
    @mark_incomplete()
  }

  neighbor
}

// Returns the member of a list that a link leads to, if that links back.
fn linked_member(edit keeper: Keeper, start: Granule, link: Link, class: Class) -> Description? {
  claim if result is some(block) { block.state is :free and keeper.region.holds(block) }
  claim every kept: Description {
    keeper.has_spared(old keeper, kept) and (old keeper).may_find(result, kept)
  }

  // A list's head is a hint like any other, so this doesn't assume that it's inside the heap.
  if start >= keeper.region.granules { return none }
  target = try Granule.of(keeper.region.read_link(start, link))
  if target == start { return none }
  block = try member(edit keeper, target, class)
  back: Link = if link is :next { :previous } else { :next }
  if keeper.region.read_link(target, back) == start { block } else { none }
}

// Returns the block at this granule, if it belongs in this class's list.
inline fn member(edit keeper: Keeper, start: Granule, class: Class) -> Description? {
  block = try keeper.examine(start)
  if block.state is :free and class_of(block.size) == class { block } else { none }
}

// Whether the current call has looked for a block and found no intact one, or has lost a list's
// head.
pub spec fn met_damage() -> Bool {
  Keeper.recover called or Keeper.recover_at_cursor called or FreeLists.skip_lost_head called
}
