import system { FakeLog, FakeStdout }

test "the lamp post is the only obstacle in the way" {
  var stdout = FakeStdout.new()
  code = with Console = edit stdout, Log = FakeLog.new() { main() }
  expect code == 0
  expect stdout.out.utf8_lossy().lines() == [
    "lamp post: 3.329 m, not clear, left at station 140.178",
    "telegraph pole: 4.504 m, clear, left at station 241.551",
    "churchyard wall: 3.739 m, clear, right at station 230.431",
  ]
}
