import system { FakeLog, FakeStdout }

test "players get only changes, unless their round trip is longer than the history" {
  var stdout = FakeStdout.new()
  code = with Console = edit stdout, Log = FakeLog.new() { main() }
  expect code == 0
  expect stdout.out.utf8_lossy().lines() == [
    "600 ticks of a 16000-byte world",
    "next door    474 bytes a tick in packets of up to 16010, 534 states applied",
    "bad wifi     1074 bytes a tick in packets of up to 1185, 391 states applied",
    "on the moon  17158 bytes a tick in packets of up to 1186, 518 states applied",
  ]
}
