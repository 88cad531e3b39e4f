// The log of damage. It has a fixed size, so that logging never needs memory.

import ./region { Block, Record }

pub type Event =
  // One record was outvoted and rewritten, and nothing was lost.
  | repaired(Block, Record)
  // No two records agreed, so this span is out of use for good.
  | sealed(Block)
  // A free block's link led nowhere, and was cut. The patrol rebuilds the list.
  | cut_link(Block)
  // These pieces of a checked block don't match their checks, and are refused until they're
  // replaced.
  | damaged(Block)

Event is Shown {
  fn text(self) -> Text {
    match self {
      :repaired(block, record) => "repaired the {record.name} record of {block}"
      :sealed(span) => "sealed {span}"
      :cut_link(block) => "cut a broken free-list link of {block}"
      :damaged(pieces) => "found damage in {pieces}"
    }
  }
}

// How many events there have ever been. `missed` counts those that were pushed out of the log
// before they were read. Each count stops at the largest u64.
pub data Totals {
  repairs: u64 = 0,
  seals: u64 = 0,
  cut_links: u64 = 0,
  damaged: u64 = 0,
  missed: u64 = 0,
}

pub type Capacity = Size where it >= 1

pub type Journal {
  slots: List<Event?>,
  oldest: Size = 0,
  unread: Size = 0,
  pub readonly totals: Totals = Totals {},
  // Every event that has ever been added.
  pub readonly history: ProofOnly<List<Event>> = proof_only([]),
} where oldest < slots.size, unread <= slots.size
  // The unread events are the newest ones, in order.
  claim @unread <= @history.size
  claim every slot, event in @slots {
    turn = if slot >= @oldest { slot - @oldest } else { slot + @slots.size - @oldest }
    turn >= @unread or event == @history[@history.size - @unread + turn]
  }
  // Each total counts the events of its own kind.
  claim @totals.repairs == capped(@history.count(event => event is :repaired(_, _)))
  claim @totals.seals == capped(@history.count(event => event is :sealed(_)))
  claim @totals.cut_links == capped(@history.count(event => event is :cut_link(_)))
  claim @totals.damaged == capped(@history.count(event => event is :damaged(_)))

spec fn capped(count: Int) -> Int {
  if count < 1 << 64 { count } else { (1 << 64) - 1 }
}

pub fn Journal.new(capacity: Capacity) -> Journal { Journal { slots: List.filled(capacity, none) } }

// Adds an event, in place of the oldest if the log is full.
pub fn Journal.add(edit self, event: Event) {
  claim @history == old @history + [event]

  // An event is only missed when the log is full, and then it's counted.
  claim @unread == min(old @unread + 1, @slots.size)
  claim @totals.missed == capped(old @totals.missed + Int(old @unread == @slots.size))

  match event {
    :repaired(_, _) => @totals.repairs = @totals.repairs.saturating_add(1)
    :sealed(_) => @totals.seals = @totals.seals.saturating_add(1)
    :cut_link(_) => @totals.cut_links = @totals.cut_links.saturating_add(1)
    :damaged(_) => @totals.damaged = @totals.damaged.saturating_add(1)
  }

  @history = proof_only(@history + [event])
  @slots[(@oldest + @unread) % @slots.size] = event
  if @unread < @slots.size {
    @unread += 1
  } else {
    @oldest = (@oldest + 1) % @slots.size
    @totals.missed = @totals.missed.saturating_add(1)
  }
}

// Removes and returns the oldest event.
pub fn Journal.next(edit self) -> Event? {
  claim @history == old @history and @totals == old @totals
  claim result == @history.get(@history.size - old @unread)
  claim @unread == max(old @unread - 1, 0)

  if @unread == 0 { return none }
  event = @slots[@oldest]
  @oldest = (@oldest + 1) % @slots.size
  @unread -= 1
  event
}
