test class_of {
  1                    => 1
  15                   => 15
  16                   => 16
  17                   => 16
  18                   => 17
  32                   => 24
  records.max_granules => 223
}

test "the next occupied class is the one that a search finds" (changes: List<(Class, Bool)>) {
  var heads = Heads()
  for (class, is_occupied) in changes {
    heads.set(class, if is_occupied { 0 } else { none })
  }

  var expected: Class? = none
  for class in reverse 0..class_count {
    expect heads.next_occupied(class) == expected
    if heads.get(class) is not none { expected = class }
  }
}
