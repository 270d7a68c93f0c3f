import system { FakeLog, FakeStdout }

test "the lamp post is the only obstacle in the way" {
  var stdout = FakeStdout.new()
  code = with Console = edit stdout, Log = FakeLog.new() { main() }
  expect code == 0
  expect stdout.out.utf8_lossy().lines() == [
    "lamp post: 3.328 m left at station 140.178, NOT CLEAR",
    "telegraph pole: 4.504 m left at station 241.551, clear",
    "churchyard wall: 3.738 m right at station 230.431, clear",
  ]
}
