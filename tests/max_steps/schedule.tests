// Any limit on steps works, and only the steps that are under way cost anything.

import futures { Future, Reply, Table }
import sim
import tasks
import /tests/support/clocks { ms }
import /tests/support/notes { Notes }

// A nap replies with how long after `start` it ended, in milliseconds.
type Step = give(Int) | nap(Duration, MonotonicTime)

locked port Futures = Table<Int, Text, Step>

with futures.TaskNote = Notes {}
with Futures = Table<Int, Text, Step>.new()

fn perform(step: Step) -> Reply<Int, Text> {
  match step {
    :give(n) => :value(n)
    :nap(time, start) => {
      _ = tasks.sleep(time)
      :value((Clock.monotonic() - start).ms())
    }
  }
}

test "one step runs at once under a huge limit" {
  sim.set_max_delay(0ms)
  start = Clock.monotonic()
  future = Futures.start(:give(7))
  Futures.close()
  futures.work(Futures, (step, _) => perform(step), each(tasks.unlimited, 1_000_000))
  expect Futures.collect(future) == :value(7) and Futures.slots_in_use() == 0
  expect Clock.monotonic() == start
}

// A step that's started `gap` after the one before it, and sleeps for `time`, in milliseconds.
data Nap { gap: u8, time: u8 }

// Returns when each nap ends, if `limit` of them run at once. It also returns the most that do.
fn schedule(naps: [Nap], limit: Size) -> (List<Int>, Int) {
  var queued = 0, ends = List<Int>(), peak = 0
  for nap in naps {
    queued += nap.gap
    begin = if ends.size < limit { queued } else { max(queued, ends.sorted()[ends.size - limit]) }
    ends.push(begin + nap.time)
    peak = max(peak, min(limit, ends.count(end => end >= begin)))
  }

  (ends, peak)
}

// Returns when each one ended.
fn run_naps(naps: [Nap], limit: Size) -> List<Int> {
  sim.set_max_delay(0ms)
  start = Clock.monotonic()
  var started = List<Future>()
  _ = tasks.all(
    () => {
      for nap in naps {
        if nap.gap > 0 { _ = tasks.sleep(ms(nap.gap)) }
        started.push(Futures.start(:nap(ms(nap.time), start)))
      }

      Futures.close()
    },
    () => futures.work(Futures, (step, _) => perform(step), limit),
  )

  var ends = List<Int>()
  for future in take started {
    ends.push(futures.wait(Futures, future) catch _ { -1 })
  }

  expect Futures.slots_in_use() == 0
  ends
}

// The clock creeps under this load (clocks.tests), so it counts whole tenths of a second.
test "thousands of steps start together, or in batches as large as the limit" {
  (limit, batches) = each((tasks.unlimited, List.filled(1, 10_000)), (1000, [1000, 1000, 500]))
  ends = run_naps(List.filled(batches.sum(), Nap { gap: 0, time: 100 }), limit)
  for at, size in batches { expect ends.count(end => end / 100 == at + 1) == size }
}

// Each worker sets its note once.
fn workers_hired() -> Int { futures.TaskNote.set.calls.size }

test "under any limit, steps start as soon as it allows, and the workers are in proportion" (
  naps: List<Nap>,
  extra_places: u16?,
) {
  limit: Size = if extra_places is some(extra) { 1 + Int(extra) } else { tasks.unlimited }
  (ends, peak) = schedule(naps, limit)
  expect run_naps(naps, limit) == ends
  expect workers_hired() <= 2 * peak + 3
}

test "steps that are only queued need no workers" {
  for n in 0..10_000 { Futures.detach(Futures.start(:give(n))) }
  Futures.close()
  futures.work(Futures, (step, _) => perform(step), tasks.unlimited)
  expect workers_hired() <= 3 and Futures.slots_in_use() == 0
}
