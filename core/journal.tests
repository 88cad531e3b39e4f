type Step = repair(u8) | seal(u8) | cut(u8) | damage(u8) | read

test "the log keeps the newest events, and counts them all" (steps: List<Step>) {
  capacity = each(1, 2, 5)
  var journal = Journal(capacity), kept = List<Event>(), missed: u64 = 0
  for step in steps {
    event: Event = match step {
      :repair(offset) => :repaired(Block { offset, size: 16 }, :footer)
      :seal(offset) => :sealed(Block { offset, size: 16 })
      :cut(offset) => :cut_link(Block { offset, size: 16 })
      :damage(offset) => :damaged(Block { offset, size: 64 })
      :read => {
        expect journal.next() == if kept.is_empty() { none } else { some(kept.remove(0)) }
        continue
      }
    }

    journal.add(event)
    kept.push(event)
    if kept.size > capacity {
      _ = kept.remove(0)
      missed += 1
    }
  }

  expect journal.totals == Totals {
    repairs: u64(steps.count(step => step is :repair(_))),
    seals: u64(steps.count(step => step is :seal(_))),
    cut_links: u64(steps.count(step => step is :cut(_))),
    damaged: u64(steps.count(step => step is :damage(_))),
    missed,
  }
}

expect "{Event.damaged(Block { offset: 584, size: 64 })}" == "found damage in 64 bytes at 584"
