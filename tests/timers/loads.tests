// Generated mixes of pauses, limits and steps that sleep or wait, with several threads setting and
// firing timers at once.

import futures { Input, Outcome, Reply, Table }
import tasks
import /tests/support/clocks { Stopwatch, Watch, now }
import /tests/support/harness { race_with_workers, with_workers }
import /tests/support/notes { Notes }

// A step that begins after `pause` and then takes `time`, under `limit`. All are in seconds,
// which hides the clock's creep (clocks.tests).
data Errand { pause: u8, time: u8, limit: u8, is_waiting: Bool }

data Step { id: Int, errand: Errand, set_at: MonotonicTime }

locked port Futures = Table<Int, Text, Step>

type Starts { ids: Set<Int> = Set() }

fn Starts.add(edit self, id: Int) -> Bool { @ids.add(id) }
fn Starts.has(self, id: Int) -> Bool { @ids.has(id) }

locked port Begun = Starts { add, has }

with futures.TaskNote = Notes {}, Stopwatch = Watch {}
with Futures = Table<Int, Text, Step>.new(), Begun = Starts {}

fn seconds(count: Int) -> Duration { Duration.from_seconds(count) }

fn perform(step: Step, _input: Input<Int, Text>) -> Reply<Int, Text> {
  expect Begun.add(step.id) and Clock.monotonic() - step.set_at >= seconds(step.errand.pause)
  if step.errand.is_waiting {
    _ = futures.wait(Futures, Futures.promise().1, seconds(step.errand.time)) catch _ { 0 }
  } else {
    _ = tasks.sleep(seconds(step.errand.time))
  }

  :value(step.id)
}

// Returns the errand's outcome, and how long that took.
fn run(id: Int, errand: Errand) -> (Outcome<Int, Text>, Duration) {
  set_at = Clock.monotonic()
  paused = Futures.pause(seconds(errand.pause), Step { id, errand, set_at })
  value = futures.wait(Futures, Futures.time_limit(seconds(errand.limit), paused)) catch failure {
    return (:failure(failure), Clock.monotonic() - set_at)
  }

  (:value(value), Clock.monotonic() - set_at)
}

test "in any order of tasks, no timer fires early or twice, and none is lost" (
  errands: List<Errand>,
) {
  race_with_workers(Futures, perform, () => {
    tasks.each_index(errands.size, id => {
      (outcome, time) = run(id, errands[id])
      expect outcome == :value(id)
        or (outcome == :failure(:timed_out) and time >= seconds(errands[id].limit))
    })
  })
}

test "no limit is late, however few places there are" (errands: List<Errand>, more_steps: Bool) {
  with_workers(Futures, perform, max_steps: 1 + Int(more_steps), () => {
    tasks.each_index(errands.size, id => {
      Errand { pause, time, limit, .. } = errands[id]
      (outcome, taken) = run(id, errands[id])
      if outcome == :value(id) {
        expect Int(pause) + time <= taken.seconds() <= limit
      } else {
        expect outcome == :failure(:timed_out) and taken.seconds() == limit
      }
    })
  })

  // Nothing was kept alive past its limit, and no pause that was cut short has fired since.
  expect now() / 1000 <= (errands.map(errand => errand.limit).max() else 0)
  for id, errand in errands { expect errand.pause <= errand.limit or not Begun.has(id) }
}
