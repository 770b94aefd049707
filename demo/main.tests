import system { FakeStdout }

test "the bad setpoint and the fault each stop one axis for one cycle" {
  var stdout = FakeStdout.new()
  code = with Console = edit stdout { main() }
  expect code == 0
  expect stdout.out.utf8_lossy().lines() == [
    "cycle 0: speeds    400  -1200    800",
    "cycle 1: speeds    200      0    400",
    "  50600 doesn't fit speed of drive 1, in axes",
    "cycle 2: speeds    100   -600 braked",
    "cycle 3: speeds     50   -300    200",
    "cycle 4: speeds     25   -150    100",
  ]
}
