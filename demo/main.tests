import sim
import system { FakeLog, FakeStdout }

with Console = FakeStdout.new(), Log = FakeLog.new()

test "the trip is priced without waiting for the slowest shops" {
  sim.set_max_delay(0ms)
  start = Clock.monotonic()
  expect main() == 0
  expect Clock.monotonic() - start == 300ms
  expect Console.out.utf8_lossy().lines()
    == ["Tern Air offers 240", "The Bell offers 95", "The Anchor offers 80", "The trip costs 320"]
}
