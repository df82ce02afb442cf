import system { FakeLog, FakeStdout }

test "following the table beats every fixed number of steps" {
  set_time_limit(120s)
  var stdout = FakeStdout.new()
  code = with Console = edit stdout, Log = FakeLog.new() { main() }
  expect code == 0
  expect stdout.out.utf8_lossy().lines().last_items(3) == [
    "  67.3 by following the table",
    "  65.8 by always taking 10 steps, the best fixed number",
    "  52.9 by running to the deadline",
  ]
}
