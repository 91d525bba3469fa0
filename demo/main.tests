import system { FakeLog, FakeStdout }

test "players get only changes, unless their round trip is longer than the history" {
  var stdout = FakeStdout.new()
  code = with Console = edit stdout, Log = FakeLog.new() { main() }
  expect code == 0
  expect stdout.out.utf8_lossy().lines() == [
    "600 ticks of a 16000-byte world",
    "next door    475 bytes a tick, 536 states applied",
    "bad wifi     684 bytes a tick, 414 states applied",
    "on the moon  16010 bytes a tick, 458 states applied",
  ]
}
