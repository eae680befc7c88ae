// The shutdown that README.md shows, with requests under way.

import cores
import futures { Reply, Table }
import sim
import tasks
import /tests/support/clocks { Stopwatch, Watch, ms, now, start_clock }
import /tests/support/history { History }
import /tests/support/notes { Notes }

const grace_period = 1s

type Step = refresh | poll | relaunch | nap(Duration) | deep_sleep | give(Int) | tidy(Duration)

locked port Futures = Table<Int, Text, Step>

// It has the times at which each cleanup began and ended, unless it was cut short.
locked port Events = History<(Int, Int)> { add, all }

with futures.TaskNote = Notes {}, Stopwatch = Watch {}
with Futures = Table<Int, Text, Step>.new(), Events = History<(Int, Int)> {}

fn perform(step: Step) -> Reply<Int, Text> {
  match step {
    :refresh => :follow(Futures.pause(1h, :refresh))
    :poll => :follow(Futures.pause(10ms, :poll))
    :relaunch => {
      _ = tasks.sleep(1h)
      Futures.detach(Futures.start(:relaunch))
      :value(0)
    }
    :nap(time) => if tasks.sleep(time) == :woke { :value(1) } else { :error("canceled") }
    :deep_sleep => {
      _ = as_cleanup(() => tasks.sleep(3s))
      :value(0)
    }
    :give(n) => :value(n)
    :tidy(time) => {
      began = now()
      if tasks.sleep(time) == :woke { Events.add((began, now())) }
      :value(0)
    }
  }
}

// Returns -1 if the step fails or is never run.
fn ask(step: Step) -> Int {
  futures.wait(Futures, Futures.start(step), 1m) catch _ { -1 }
}

// test/grant.sh checks that this is the same as in README.md.
fn run_and_shut_down(run_workers: fn(), take_requests: concurrent fn()) {
  tasks.cancel_when(run_workers, () => {
    take_requests()
    Console.print("stopped {Futures.stop_background()}")
    Futures.close()

    // If the workers return, this sleep is canceled. If it ends first, they are.
    if tasks.sleep(grace_period) == :woke { Console.print("canceled the workers that remained") }
  })
}

// Begins to shut down at `time`, and returns when the last of the workers did.
fn shut_down_at(time: Duration, threads: Int, max_steps: Size, requests: concurrent fn()) -> Int {
  start_clock()
  Futures.detach(Futures.start(:refresh))
  run_and_shut_down(
    () => cores.each(threads + 1, core => if core > 0 {
      tasks.limit_waits(2m, () => futures.work(Futures, (step, _) => perform(step), max_steps))
    }),
    () => { _ = tasks.all(() => tasks.sleep(time), requests) },
  )

  now()
}

fn has_reported_a_cancel() -> Bool {
  Console.print.calls.any(call => call.args.t.contains("canceled the workers"))
}

test "a request that's between steps at a shutdown still gets its answer" {
  (threads, max_steps) = each((1, 256), (3, 256), (1, 1))
  end = shut_down_at(50ms, threads, max_steps, () => {
    expect ask(:nap(200ms)) == 1
    _ = tasks.sleep(10ms)
    expect ask(:give(7)) == 7 and now() == 210
  })

  expect end == 210 and Futures.slots_in_use() == 0 and not has_reported_a_cancel()
}

test "a promise that a request detaches during a shutdown has its cleanup run" {
  end = shut_down_at(50ms, 1, 256, () => {
    expect ask(:nap(200ms)) == 1
    _ = tasks.sleep(10ms)
    Futures.detach(Futures.promise_with_cleanup(:tidy(30ms)).1)
  })

  expect Events.all() == [(210, 240)]
  expect end == 240 and Futures.slots_in_use() == 0 and not has_reported_a_cancel()
}

// A request that panics after `time`, with a handle to this step.
fn panic_holding(step: Step, time: Duration) {
  expect tasks.isolated(() => {
    future = Futures.start(step)
    if tasks.sleep(time) == :woke { panic("a bug") }
    Futures.release(future)
  }) fails tasks.StopReport { reason: :panic, .. }
}

test "a request that panics with a handle holds up a shutdown only for the grace period" {
  sim.allow_panics(1)
  expect shut_down_at(50ms, 1, 256, () => panic_holding(:poll, 20ms)) == 1050
  expect has_reported_a_cancel()
}

test "the grace period lets a cleanup that fits finish, and cuts a longer one short" {
  end = shut_down_at(50ms, 1, 256, () => {
    for time in [999ms, 1001ms] { Futures.detach(Futures.promise_with_cleanup(:tidy(time)).1) }
  })

  expect Events.all() == [(50, 1049)] and end == 1050 and has_reported_a_cancel()
}

test "a cleanup that has no place within the grace period is left queued" {
  end = shut_down_at(50ms, 1, 1, () => {
    _ = Futures.start(:nap(48h))
    Futures.detach(Futures.promise_with_cleanup(:tidy(1ms)).1)
  })

  expect Events.all().is_empty() and end == 1050 and has_reported_a_cancel()
  expect Futures.next_job()?.step == :tidy(1ms)
}

test "a step that no cancel reaches keeps the workers past the grace period" {
  start_clock()
  Futures.detach(Futures.start(:deep_sleep))
  _ = tasks.all(
    () => run_and_shut_down(
      () => cores.each(2, core => if core > 0 {
        futures.work(Futures, (step, _) => perform(step))
      }),
      () => { _ = tasks.sleep(50ms) },
    ),
    () => {
      _ = tasks.sleep(1050ms - 1us)
      expect Console.print.calls.map(call => call.args.t) == ["stopped 1"]
      _ = tasks.sleep(2us)
      expect has_reported_a_cancel()
    },
  )

  expect now() == 3000 and Futures.slots_in_use() == 0
}

// What a request does next. Each u8 is a time in milliseconds.
type Act = step(u8) | sleep(u8) | detach_promise(u8) | release_promise(u8) | detach_refresh

fn carry_out(act: Act) {
  match act {
    :step(time) => expect ask(:nap(ms(time))) == 1
    :sleep(time) => expect tasks.sleep(ms(time)) == :woke
    :detach_promise(time) => Futures.detach(Futures.promise_with_cleanup(:tidy(ms(time))).1)
    :release_promise(time) => Futures.release(Futures.promise_with_cleanup(:tidy(ms(time))).1)
    :detach_refresh => Futures.detach(Futures.start(:refresh))
  }
}

// Work that never ends, and that a stop can't reach.
type Leftover = dropped_poll | dropped_sleep | dropped_promise | cycle | relaunch

// It takes a millisecond, by when the work has begun.
fn leave_behind(leftover: Leftover) {
  match leftover {
    :dropped_poll => return panic_holding(:poll, 1ms)
    :dropped_sleep => return panic_holding(:nap(48h), 1ms)
    :dropped_promise => { _ = Futures.promise() }
    :cycle => {
      (promise, future) = Futures.promise()
      either = Futures.first_success([Futures.share(future), Futures.start(:refresh)])
      expect Futures.settle(promise, :follow(either))
      Futures.detach(future)
    }
    :relaunch => Futures.detach(Futures.start(:relaunch))
  }

  _ = tasks.sleep(1ms)
}

// Expects nothing to be lost, and returns when the last of the workers did.
fn shut_down_among(requests: [List<Act>], leftover: Leftover?, time: u8) -> Int {
  sim.allow_panics(1)
  end = simulate(only: [], () => shut_down_at(ms(time), 2, 256, () => {
    if leftover is some(work) { leave_behind(work) }
    tasks.each_index(requests.size, at => {
      for act in requests[at] { carry_out(act) }
    })
  }))

  promises =
    requests.sum(acts => acts.count(act => act is :detach_promise(_) | :release_promise(_)))
  expect Events.all().size == promises and has_reported_a_cancel() == (leftover is not none)
  expect leftover is not none or Futures.slots_in_use() == 0
  end
}

test "a shutdown answers every request, runs every cleanup once, and ends whatever is left" (
  requests: List<List<Act>>,
  leftover: Leftover?,
  time: u8,
) {
  expect shut_down_among(requests, leftover, time) < 120_000  // That's the helper's own limit.
}

fn time_of(act: Act) -> Int {
  if act is :step(time) | :sleep(time) { time } else { 0 }
}

// There are few requests, so that the clock doesn't creep (clocks.tests).
test "a shutdown ends with its last cleanup, or a grace period after the close" (
  requests: [[Act; 3]; 3],
  leftover: Leftover?,
  time: u8,
) {
  end = shut_down_among(requests.map(acts => acts.list()), leftover, time)
  longest = requests.map(acts => acts.sum(act => time_of(act))).max() else 0
  if leftover is none {
    tidied = Events.all().map(cleanup => cleanup.1).max() else 0
    expect end == max(Int(time), max(longest, tidied))
  } else {
    expect end == max(Int(time), 1 + longest) + 1000
  }
}
