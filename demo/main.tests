import system { FakeLog, FakeStdout }

test "the demo finds where the driver went back" {
  var stdout = FakeStdout.new()
  code = with Console = edit stdout, Log = FakeLog.new() { main() }
  expect code == 0
  expect stdout.out.utf8_lossy().lines() == [
    "A leash of 50 m is too short.",
    "A leash of 75 m is enough.",
    "The distance is 60.21 m.",
    "  planned (0, 0)      driven (0, 5)       5.00 m",
    "  planned (200, 0)    driven (260, 5)    60.21 m  <- tautest",
    "  planned (200, 0)    driven (140, -5)   60.21 m",
    "  planned (400, 0)    driven (395, 5)     7.07 m",
    "  planned (400, 5)    driven (395, 5)     5.00 m",
    "  planned (400, 300)  driven (405, 300)   5.00 m",
    "Hopping from point to point needs 260.05 m.",
  ]
}
