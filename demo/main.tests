import system { FakeLog, FakeStdout }

test "the closing applies back after a retry, and the late recovery applies forward" {
  var stdout = FakeStdout.new()
  code = with Console = edit stdout, Log = FakeLog.new() { main() }
  expect code == 0
  expect stdout.out.utf8_lossy().lines() == [
    "T-1: still pending, as the policy systems are unavailable: closed for maintenance",
    "T-1: mod 1.04, back to 2026-07-01",
    "T-2: mod 0.92, forward from 2027-02-10",
  ]
}
