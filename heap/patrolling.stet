// One step of the patrol.

part of spareheap

fn SpareHeap.is_round_over(self) -> Bool { @keeper.is_at_end() and not @checker.is_in_block() }

fn SpareHeap.patrol_step(edit self) {
  claim if (old @checker).is_in_block() {
    @keeper.is_level_with(old @keeper) and @checker.left_to_check() < (old @checker).left_to_check()
  } else {
    (old @keeper).is_at_end() or @keeper.is_ahead_of(old @keeper)
  }

  claim @keeper.has_spared_all(old @keeper)
  claim checksums() <= 128

  // A free block takes `examine_next`, `remove` and `release`, which is 5 + 18 + 89, or with damage
  // 2,400 + 3,900 + 13,700. In a sealed span, a step may read and rewrite 256 signposts, and
  // `leave_out` may take 2,000 accesses and 4,000 visits for each of the 224 lists.
  claim met_damage() or accesses() <= 520
  claim accesses() <= 500_000
  claim map_visits() <= 1_000_000
  claim FreeLists.skip_lost_head called or accesses() <= 20_000
  claim met_damage() or Keeper.pass_sealed called or accesses() <= 125

  if @checker.is_in_block() { return @checker.resume_patrol(edit @keeper) }
  block = @keeper.examine_next() else return
  match block.state {
    :live => @checker.begin_patrol(edit @keeper, block)
    :sealed => @lists.leave_out(edit @keeper, block)

    // Sound links don't show that a block can be reached, since its part of the list may have been
    // cut off. So each one is moved to the front, where it certainly can.
    :free => {
      @lists.remove(edit @keeper, block)
      @release(block)
    }
  }
}
