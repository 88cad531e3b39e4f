import ./records { State }

const key: u64 = 0x1234_5678_9abc_def0
const left = Description { start: 0, size: 1, state: :live }
const middle = Description { start: 1, size: 4, state: :live }
const right = Description { start: 5, size: 3, state: :free }

fn three_blocks() -> Region {
  var region = Region(8, key)
  for block in [left, middle, right] { region.write(block) }
  region
}

fn Region.overwrite(edit self, block: Description, record: Record, word: u64) {
  offset = @record_offset(block, record)
  if record is :directory {
    @memory.store_le32(offset, u32.wrap(word))
  } else {
    @memory.store_le64(offset, word)
  }
}

fn encoded(block: Description, record: Record) -> u64 {
  match record {
    :header => records.to_header(block, key)
    :footer => records.to_footer(block, key)
    :directory => records.to_entry(block)
  }
}

test "a vote finds each block at its start, and nothing in between" {
  region = three_blocks()
  expect List.filled_by(8, start => region.vote(start))
    == [left, middle, none, none, none, right, none, none]
}

test "any word in place of one record is outvoted" (record: Record, word: u64) {
  for block in [left, middle, right] {
    var region = three_blocks()
    region.overwrite(block, record, word)
    expect region.vote(block.start) == block
    expect Record.all.all(other => other == record or region.is_intact(block, other))
  }
}

test "a valid record of another size or state is outvoted, even if a payload backs it up" {
  var region = three_blocks()
  rival = Description { start: 1, size: each(1..=7), state: each(State.all) }
  if not [middle.end(), right.end()].has(rival.end()) {
    region.overwrite(rival, :footer, encoded(rival, :footer))
  }

  record = each(Record.all)
  region.overwrite(middle, record, encoded(rival, record))
  expect region.vote(1) == middle
}

test "one record can't win a vote alone" {
  var region = three_blocks()
  survivor = each(Record.all)
  word = each(0, u64.max_value(), 0x0123_4567_89ab_cdef)
  for record in Record.all {
    if record != survivor { region.overwrite(middle, record, word) }
  }

  expect region.vote(1) is none
  expect region.vote(0) == left and region.vote(5) == right
}

test "three valid records that all differ give no answer" {
  var region = three_blocks()
  region.overwrite(middle, :header, encoded(Description { ..middle, state: :free }, :header))
  region.overwrite(middle, :directory, encoded(Description { ..middle, size: 7 }, :directory))
  expect region.vote(1) is none
}

test "two rival pairs of records give no answer, if the directory supports both" {
  var region = three_blocks()
  rival = Description { ..middle, size: 7 }
  for record in [Record.header, :footer] { region.overwrite(rival, record, encoded(rival, record)) }
  expect region.vote(1) is none
}

test "a valid record of a block that would run past the end of the heap is outvoted" {
  var region = three_blocks()
  record = each(Record.all)
  region.overwrite(right, record, encoded(Description { ..right, size: 4 }, record))
  expect region.vote(5) == right
}
