import system { FakeLog, FakeStdout }

test "the demo reports its morning" {
  var stdout = FakeStdout.new()
  code = with Console = edit stdout, Log = FakeLog.new() { main() }
  expect code == 0
  expect stdout.out.utf8_lossy() == """
    537.8 liters, give or take 80.8
    110 minutes covered, 70 uncovered
      80 to 120: too_long
      150 to 180: outside_readings
    Running total:
      minute 30: 210.3 (parabola)
      minute 60: 418.2 (decay)
      minute 90: 431.0 (uncovered)
      minute 120: 431.0 (uncovered)
      minute 150: 537.8 (parabola)
    400 liters had passed by minute 52

    """
}
