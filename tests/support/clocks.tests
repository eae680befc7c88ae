// A clock that moves only when a test moves it.
pub shared type ManualClock { pub time: MonotonicTime = MonotonicTime.distant_past() }

pub ManualClock is Clock {
  fn monotonic(self) -> MonotonicTime { @time }
  forward now, monotonic_micros
}
