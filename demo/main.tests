import system { FakeLog, FakeStdout }

test "the logger gets every message but the one that hung"
    with Console = FakeStdout.new(), Log = FakeLog.new() {
  expect main() == 0
  expect Console.out.utf8_lossy().lines().sorted() == [
    "sensor 1, reading 1",
    "sensor 1, reading 2",
    "sensor 2 was too late with reading 1",
    "sensor 2, reading 2",
    "sensor 3, reading 1",
    "sensor 3, reading 2",
  ]
}
