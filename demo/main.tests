import system { FakeLog, FakeStdout }

test "the monitor keeps all three readings" {
  var stdout = FakeStdout.new()
  code = with Console = edit stdout, Log = FakeLog.new() { main() }
  expect code == 0
  expect stdout.out.utf8_lossy() == """
    A write runs 16 bytes past the end of the first reading.
      log: repaired the footer record of 16 bytes at 136
      log: repaired the header record of 16 bytes at 168
    Another wipes out the directory.
      log: repaired the directory record of 16 bytes at 136
      log: repaired the directory record of 16 bytes at 168
      log: repaired the directory record of 16 bytes at 200
      log: repaired the directory record of 912 bytes at 232
    A third hits two of the second reading's records.
      log: sealed 16 bytes at 168
    All three readings are still there.
      pressure 212 bar
      flow 4810 m3/day (the block's records were lost, and its span is sealed)
      methane 0.02 LEL
    The sealed span stays out of use when the others are freed.
      free: 16 bytes at 136
      sealed: 16 bytes at 168
      free: 944 bytes at 200

    """
}
