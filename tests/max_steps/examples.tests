// Which steps count against `max_steps`, and which give up their places.

import cores
import futures { Future, Input, Promise, Reply, Table }
import sim
import tasks
import /tests/support/clocks { Stopwatch, Watch, now, start_clock }
import /tests/support/harness { with_workers }
import /tests/support/history { History }
import /tests/support/notes { Notes }

type Step =
  | nest(Int)
  | sum
  // These reply with the time at which they end, in milliseconds.
  | nap(Duration)
  | wait_then_nap(Duration, Duration)
  | wait_twice(Duration)
  | wait_elsewhere(Duration)
  | wait_forever

locked port Futures = Table<Int, Text, Step>

locked port Others = Table<Int, Text, Step>

// The promises that steps wait for forever.
locked port Promises = History<Promise> { add, all }

with futures.TaskNote = Notes {}, Stopwatch = Watch {}

with Futures = Table<Int, Text, Step>.new(),
  Others = Table<Int, Text, Step>.new(),
  Promises = History<Promise> {}

fn nap(time: Duration) -> Reply<Int, Text> {
  _ = tasks.sleep(time)
  :value(now())
}

fn wait_for_promise(settled_after: Duration) {
  (promise, future) = Futures.promise()
  _ = tasks.all(
    () => value_of(Futures.share(future)),
    () => {
      _ = tasks.sleep(settled_after)
      expect Futures.settle(promise, :value(0))
    },
  )

  Futures.release(future)
}

fn perform(step: Step, input: Input<Int, Text>) -> Reply<Int, Text> {
  match step {
    :nest(0) => :value(0)
    :nest(depth) => :value(value_of(Futures.start(:nest(depth - 1))) + 1)
    :sum => if input is :values(values) { :value(values.sum()) } else { :error("no values") }
    :nap(time) => nap(time)
    :wait_then_nap(wait, time) => {
      wait_for_promise(wait)
      nap(time)
    }
    :wait_twice(time) => {
      tasks.each_index(2, _ => wait_for_promise(time))
      :value(now())
    }
    :wait_elsewhere(time) => {
      _ = futures.wait(Others, Others.promise().1, time) catch _ { 0 }
      :value(now())
    }
    :wait_forever => {
      (promise, future) = Futures.promise()
      Promises.add(promise)
      :value(futures.wait(Futures, future) catch _ { -1 })
    }
  }
}

// Returns -1 if the wait fails.
fn value_of(take future: Future) -> Int {
  futures.wait(Futures, future, 3s) catch _ { -1 }
}

test "more steps than there are places can each wait for another" {
  (threads, count) = each((1, 256), (3, 10_000))
  with_workers(Futures, perform, threads, () => {
    expect value_of(Futures.all(List.filled_by(count, _ => Futures.start(:nest(1))), :sum)) == count
  })
}

test "waits can nest far deeper than the limit" {
  with_workers(Futures, perform, max_steps: 1, () => {
    expect value_of(Futures.start(:nest(1000))) == 1000
  })
}

// Queues the steps in order, and has a task outside any step wait for each.
fn expect_ends(max_steps: Size, steps: [Step], times: [Int]) {
  with_workers(Futures, perform, max_steps: max_steps, () => {
    started = steps.map(step => Futures.start(step))
    expect tasks.map_index(steps.size, at => value_of(Futures.share(started[at]))) == times
    for future in take started { Futures.release(future) }
  })
}

test "neither a sleep nor a wait outside any step makes room" {
  expect_ends(2, [:nap(100ms); 6], [100, 100, 200, 200, 300, 300])
}

test "a step whose wait ends goes on at once, and counts again" {
  expect_ends(1, [:wait_then_nap(30ms, 100ms), :nap(100ms), :nap(100ms)], [130, 100, 230])
}

test "a step gives up one place, however many of its tasks wait" {
  expect_ends(1, [:wait_twice(500ms), :nap(100ms), :nap(100ms)], [500, 100, 200])
}

test "a wait on another table makes no room" {
  expect_ends(1, [:wait_elsewhere(500ms), :nap(100ms)], [500, 600])
}

test "a wait makes room only in its own step's call of work" {
  start_clock()
  steps: List<Step> = [:nap(1s), :wait_twice(500ms), :nap(100ms), :nap(100ms)]
  started = steps.map(step => Futures.start(step))
  Futures.close()
  tasks.each_index(2, _ => futures.work(Futures, perform, max_steps: 1))
  expect started.map(future => Futures.peek(future))
    == [:value(1000), :value(500), :value(100), :value(200)]
}

test "steps in wait are interrupted if their call of work is canceled or crashes" {
  sim.set_max_delay(0ms)
  sim.allow_panics(1)
  crashes = each(false, true)
  started = List.filled_by(300, _ => Futures.start(:wait_forever))
  tasks.isolated(
    () => tasks.cancel_when(
      () => futures.work(Futures, perform),
      () => {
        _ = tasks.sleep(10ms)
        if crashes { panic("a bug") }
      },
    )
  ) catch tasks.StopReport(_) {}

  // Only a crash leaves anything for the next call to clear up.
  expect Promises.all().size == 300
  expect Promises.all().all(promise => Futures.is_wanted(promise) == crashes)
  Futures.close()
  futures.work(Futures, perform)
  expect not Promises.all().any(promise => Futures.is_wanted(promise))
  for future in take started { expect Futures.collect(future) == :failure(:interrupted) }
  expect Futures.slots_in_use() == 0
}

test "a step that's abandoned in wait is canceled, and leaves the limit as it was" {
  with_workers(Futures, perform, max_steps: 1, () => {
    expect futures.wait(Futures, Futures.start(:wait_forever), 10ms) fails :timed_out
    (first, second) = (Futures.start(:nap(100ms)), Futures.start(:nap(100ms)))
    expect value_of(first) == 110 and value_of(second) == 210
    expect Promises.all().map(promise => Futures.is_wanted(promise)) == [false]
  })
}

// The first step runs the second from a call of `work` of its own, which is then full.
test "a step is in wait while a step that it runs is" {
  start_clock()
  steps: List<Step> = [:sum, :wait_twice(500ms), :nap(100ms), :nap(100ms)]
  started = steps.map(step => Futures.start(step))
  Futures.close()
  futures.work(Futures, (step, input) => {
    if step == :sum {
      tasks.limit_waits(1s, () => futures.work(Futures, perform, max_steps: 1))
    }

    perform(step, input)
  }, max_steps: 1)

  expect Futures.peek(started[2]) == :value(100) and Futures.peek(started[3]) == :value(100)
}

test "steps that wait still end if they're added as a closed table's workers leave" {
  start = Clock.monotonic()
  simulate(only: [], () => cores.each(3, core => if core == 0 {
    Futures.close()
    for _ in 0..2 { Futures.detach(Futures.start(:nest(2))) }
  } else {
    futures.work(Futures, perform, max_steps: 2)
  }))

  futures.work(Futures, perform)

  // No wait has timed out.
  expect Clock.monotonic() - start < 3s and Futures.slots_in_use() == 0
}

// Some of the workers have left their places by the time that the steps are added.
test "a closed table that's given more steps has all of its places again" {
  sim.set_max_delay(0ms)
  start = Clock.monotonic()
  first = Futures.start(:nap(10ms))
  Futures.close()
  turns = each(0..4)
  _ = tasks.all(
    () => {
      _ = value_of(Futures.share(first))
      for _ in 0..turns { _ = tasks.sleep(0s) }
      for _ in 0..4 { Futures.detach(Futures.start(:nap(100ms))) }
    },
    () => futures.work(Futures, perform, max_steps: 4),
  )

  // This runs them if the first call had returned by then.
  Futures.release(first)
  futures.work(Futures, perform)
  expect Clock.monotonic() - start == 110ms and Futures.slots_in_use() == 0
}

// The workers of both tables have the same numbers, so each table needs a note of its own.
test "a step is in wait while a step that it runs for another table waits on its own" {
  start_clock()
  Futures.detach(Futures.start(:sum))
  queued = Futures.start(:nap(100ms))
  Futures.close()
  futures.work(Futures, (step, input) => {
    if step == :sum {
      Others.detach(Others.start(:nap(50ms)))
      Others.detach(Others.start(:wait_twice(500ms)))
      Others.close()
      futures.work(Others, perform, max_steps: 1)
    }

    perform(step, input)
  }, max_steps: 1)

  expect Futures.collect(queued) == :value(150)
}

test "a task that has called work is outside any step again" {
  Futures.close()
  futures.work(Futures, perform, max_steps: 1)
  expect futures.TaskNote.set.calls.size == 1
  expect futures.TaskNote.get(futures.TaskNote.set.calls[0].args.table) == 0
}
