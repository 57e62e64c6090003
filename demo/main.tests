import system { FakeLog, FakeStdout }

test "the demo frees one string, and keeps the other for good" {
  var stdout = FakeStdout.new()
  code = with Console = edit stdout, Log = FakeLog.new() { main() }
  expect code == 0
  expect stdout.out.utf8_lossy().lines() == [
    "new string: tag 3, count 1",
    "stored in 1000 slots: tag 3, count 1001",
    "refused: can't release 5000 from a reference count of 1001",
    "array freed: tag 3, count 1",
    "string freed: tag 3, count 0",
    "popular string: tag 3, immortal",
  ]
}
