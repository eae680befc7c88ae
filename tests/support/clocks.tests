// The tests' clocks.
//
// The simulator's clock moves when everything waits, but it also creeps on by a millisecond for
// about every four thousand turns that tasks take at one instant. So a test that checks exact times
// keeps its load small, and one with a large load measures in coarser units.

import sim

pub fn ms(count: Int) -> Duration { Duration.from_ms(count) }

pub data Watch { start: MonotonicTime? = none }

// The first call starts it.
pub fn Watch.ms_at(edit self, time: MonotonicTime) -> Int {
  start = @start else time
  @start = start
  (time - start).ms()
}

pub locked port Stopwatch = Watch { ms_at }

// Starts the stopwatch, and stops the simulator from resuming tasks late.
pub fn start_clock() {
  sim.set_max_delay(0ms)
  _ = now()
}

// The milliseconds since `start_clock`.
pub fn now() -> Int { Stopwatch.ms_at(Clock.monotonic()) }

// A clock that moves only when a test moves it.
pub shared type ManualClock { pub time: MonotonicTime = MonotonicTime.distant_past() }

pub ManualClock is Clock {
  fn monotonic(self) -> MonotonicTime { @time }
  forward now, monotonic_micros
}
