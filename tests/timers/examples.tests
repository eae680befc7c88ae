// When workers fire timers, and what that starts and cancels.

import cores
import futures { Future, Input, Outcome, Reply, Table }
import sim
import tasks
import /tests/support/clocks { Stopwatch, Watch, ms, now, start_clock }
import /tests/support/harness { with_workers }
import /tests/support/history { History }
import /tests/support/notes { Notes }

type Step =
  | give(Int)
  | nap(Duration, Int)
  | sum
  | attempt(Int)
  // It's given the failure of the attempt with this number.
  | retry(Int)

type Numbers = Table<Int, Text, Step>

locked port Futures = Numbers

type Event = began(Step) | canceled(Step)

// Each event has its time.
locked port Events = History<(Event, Int)> { add, all }

with futures.TaskNote = Notes {}, Stopwatch = Watch {}
with Futures = Numbers.new(), Events = History<(Event, Int)> {}

fn times_of(event: Event) -> List<Int> {
  Events.all().filter_map(((other, time)) => if other == event { some(time) } else { none })
}

fn perform(step: Step, input: Input<Int, Text>) -> Reply<Int, Text> {
  Events.add((:began(step), now()))
  match (step, input) {
    (:give(n), :nothing) => :value(n)
    (:nap(time, n), :nothing) => {
      if tasks.sleep(time) != :woke { Events.add((:canceled(step), now())) }
      :value(n)
    }
    (:sum, :values(values)) => :value(values.sum())
    (:attempt(n), :nothing) =>
      :follow(Futures.recover(Futures.time_limit(100ms, Futures.start(:nap(1s, 1))), :retry(n)))
    (:retry(3), :failure(failure)) => :failure(failure)
    (:retry(n), :failure(_)) => :follow(Futures.pause(50ms * n, :attempt(n + 1)))
    else => :error("the step got the wrong kind of input")
  }
}

// Returns the future's outcome, and when that arrived.
fn ending(take future: Future) -> (Outcome<Int, Text>, Int) {
  value = futures.wait(Futures, future) catch failure { return (:failure(failure), now()) }
  (:value(value), now())
}

// The next two tests have loads large enough for the clock to creep (clocks.tests).
fn in_seconds(ended: (Outcome<Int, Text>, Int)) -> (Outcome<Int, Text>, Int) {
  (ended.0, ended.1 / 1000)
}

test "a limit runs out on time while every place is taken" {
  nap = Step.nap(2000s, 1)
  with_workers(Futures, perform, threads: 3, () => {
    total = Futures.all(List.filled_by(1000, _ => Futures.start(nap)), :sum)
    expect in_seconds(ending(Futures.time_limit(50s, total))) == (:failure(:timed_out), 50)
  })

  expect times_of(:began(nap)).size == 768
  expect times_of(:canceled(nap)).map(time => time / 1000) == List.filled(768, 50)
}

test "pauses take no place" {
  with_workers(Futures, perform, max_steps: 1, () => {
    total = Futures.all(List.filled_by(10_000, _ => Futures.pause(100s, :give(1))), :sum)
    _ = tasks.sleep(10s)
    expect in_seconds(ending(Futures.start(:give(2)))) == (:value(2), 10)
    expect in_seconds(ending(total)) == (:value(10_000), 100)
  })
}

test "paused steps run in the order that they're due" {
  with_workers(Futures, perform, max_steps: 1, () => {
    for n, time in [30ms, 10ms, 30ms, 0ms] { Futures.detach(Futures.pause(time, :give(n))) }
  })

  expect Events.all() == [
    (:began(:give(3)), 0),
    (:began(:give(1)), 10),
    (:began(:give(0)), 30),
    (:began(:give(2)), 30),
  ]
}

test "a retry pauses between its attempts, and passes the last failure on" {
  with_workers(Futures, perform, () => {
    expect ending(Futures.start(:attempt(1))) == (:failure(:timed_out), 450)
  })

  expect times_of(:began(:nap(1s, 1))) == [0, 150, 350]
  expect times_of(:canceled(:nap(1s, 1))) == [100, 250, 450]
}

test "a limit covers a whole loop of retries" {
  with_workers(Futures, perform, () => {
    limited = Futures.time_limit(200ms, Futures.start(:attempt(1)))
    expect ending(limited) == (:failure(:timed_out), 200)
  })

  expect times_of(:began(:nap(1s, 1))) == [0, 150]
  expect times_of(:canceled(:nap(1s, 1))) == [100, 200] and now() == 200
}

test "a closed table's workers stay for a timer that's wanted, and for no other" {
  has_detached = each(false, true)
  with_workers(Futures, perform, () => {
    first = Futures.first_success([Futures.start(:nap(30ms, 1)), Futures.pause(1h, :give(2))])
    if has_detached { Futures.detach(Futures.pause(200ms, :give(3))) }
    Futures.close()
    expect ending(first) == (:value(1), 30)
  })

  expect now() == if has_detached { 200 } else { 30 }
  expect times_of(:began(:give(2))).is_empty()
  expect times_of(:began(:give(3))) == List.filled(Int(has_detached), 200)
}

test "idle workers of a closed table return when its last timer is abandoned" {
  time = each(2h, forever)
  with_workers(Futures, perform, threads: 2, max_steps: 2, () => {
    future = Futures.pause(time, :give(1))
    Futures.close()
    _ = tasks.sleep(1h)
    expect ending(Futures.start(:give(2))) == (:value(2), 1h.ms())
    _ = tasks.sleep(1s)
    Futures.release(future)
  })

  expect now() == (1h + 1s).ms() and times_of(:began(:give(1))).is_empty()
}

test "each handle to a future can have its own limit" {
  with_workers(Futures, perform, () => {
    future = Futures.start(:nap(200ms, 7))
    short = Futures.time_limit(50ms, Futures.share(future))
    long = Futures.time_limit(300ms, future)
    expect ending(short) == (:failure(:timed_out), 50) and ending(long) == (:value(7), 200)
  })

  expect now() == 200
}

test "timers outlast the workers that are canceled or crash, and wait for the next" {
  start_clock()
  sim.allow_panics(1)
  crashes = each(false, true)
  (paused, limited) =
    (Futures.pause(100ms, :give(1)), Futures.time_limit(50ms, Futures.promise().1))
  tasks.isolated(
    () => tasks.cancel_when(
      () => futures.work(Futures, perform),
      () => {
        _ = tasks.sleep(20ms)
        if crashes { panic("a bug") }
      },
    )
  ) catch tasks.StopReport(_) {}

  _ = tasks.sleep(280ms)
  expect Futures.peek(paused) is none and Futures.peek(limited) is none
  Futures.close()
  futures.work(Futures, perform)
  expect Futures.collect(paused) == :value(1) and Futures.collect(limited) == :failure(:timed_out)
  expect now() == 300 and Futures.slots_in_use() == 0
}

test "a wait fires no timer" {
  start_clock()
  limited = Futures.time_limit(50ms, Futures.promise().1)
  expect futures.wait(Futures, Futures.share(limited), 200ms) fails :timed_out
  expect now() == 200 and Futures.peek(limited) is none
  expect Futures.fire_timers() is none and Futures.collect(limited) == :failure(:timed_out)
  expect Futures.slots_in_use() == 0
}

test "a limit runs out on time while a step holds one of two threads" {
  start_clock()
  holder = each(1, 2)
  Futures.detach(Futures.start(:give(0)))
  cores.each(3, core => if core == 0 {
    _ = tasks.sleep(10ms)
    expect ending(Futures.time_limit(50ms, Futures.promise().1)) == (:failure(:timed_out), 60)
    Futures.close()
  } else {
    if core != holder { _ = tasks.sleep(1ms) }
    futures.work(Futures, (_, _) => {
      expect core == holder and now() == 0

      // `sim.block_core` would hold every thread. The clock creeps on in here (clocks.tests).
      while now() < 200 {}
      :value(0)
    })
  })

  expect now() == 200 and Futures.slots_in_use() == 0
}

test "idle workers notice a sooner timer that another thread sets" {
  with_workers(Futures, perform, threads: 2, max_steps: 2, () => {
    later = Futures.pause(1h, :give(1))
    _ = tasks.sleep(10ms)
    expect ending(Futures.pause(20ms, :give(2))) == (:value(2), 30)
    expect ending(later) == (:value(1), 1h.ms())
  })

  // Each has looked a few times, and hasn't polled.
  expect Futures.fire_timers.calls.size <= 20
}

test "a timer fires on time while the queue never empties" (loops: u8, more_steps: u8, due: u8) {
  start_clock()
  for _ in 0..=Int(loops) { Futures.detach(Futures.start(:give(0))) }
  limited = Futures.time_limit(ms(due), Futures.promise().1)
  Futures.close()
  futures.work(Futures, (_, _) => {
    if Futures.peek(limited) is not none { return :value(0) }
    expect now() < due
    sim.block_core(250us)
    :follow(Futures.start(:give(0)))
  }, max_steps: 1 + Int(more_steps))

  expect Futures.collect(limited) == :failure(:timed_out) and Futures.slots_in_use() == 0
}

// They're all ahead of the task that keeps time, in the thread's line.
test "a crowd of steps that go on at once doesn't hold up a timer" {
  start_clock()
  is_waiting = each(false, true)
  is_abandoned = each(false, true)
  for _ in 0..100 {
    step = Futures.start(:give(0))
    Futures.detach(if is_abandoned { Futures.time_limit(10ms, step) } else { step })
  }

  time = if is_abandoned { 1h } else { 10ms }
  limited = Futures.time_limit(15ms, Futures.promise().1)
  Futures.close()
  futures.work(Futures, (_, _) => {
    if is_waiting {
      _ = futures.wait(Futures, Futures.promise().1, time) catch _ { 0 }
    } else {
      _ = tasks.sleep(time)
    }

    expect (Futures.peek(limited) is none) == (now() < 15)
    sim.block_core(1ms)
    :value(0)
  })

  expect Futures.collect(limited) == :failure(:timed_out) and Futures.slots_in_use() == 0
}

test "the reply of a step that made a timer late still stands" {
  start_clock()
  limited = Futures.time_limit(50ms, Futures.start(:give(7)))
  Futures.close()
  futures.work(Futures, (step, input) => {
    sim.block_core(100ms)
    perform(step, input)
  })

  expect Futures.collect(limited) == :value(7)
}
