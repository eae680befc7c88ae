// What `stop_background` does to workers and their steps.

import futures { Input, Reply, Table }
import tasks
import /tests/support/clocks { Stopwatch, Watch, now }
import /tests/support/harness { beside_workers }
import /tests/support/history { History }
import /tests/support/notes { Notes }

type Step =
  | give(Int)
  | nap(Duration, Int)
  | refresh
  // A cleanup that sleeps and then follows a pause.
  | tidy
  // A cleanup that detaches a pause and then sleeps.
  | detach_and_tidy
  | stop_and_nap
  | wait_for_nap
  // It detaches a nap, and waits for a share of that.
  | wait_for_detached_nap
  // It holds a handle for 50 ms, even if it's canceled, and then follows it.
  | linger

locked port Futures = Table<Int, Text, Step>

type Event = began(Step) | woke(Step) | canceled(Step)

// Each event has its time.
locked port Events = History<(Event, Int)> { add, all }

with futures.TaskNote = Notes {}, Stopwatch = Watch {}
with Futures = Table<Int, Text, Step>.new(), Events = History<(Event, Int)> {}

fn sleep_in(step: Step, time: Duration) {
  event: Event = if tasks.sleep(time) == :woke { :woke(step) } else { :canceled(step) }
  Events.add((event, now()))
}

fn perform(step: Step, _input: Input<Int, Text>) -> Reply<Int, Text> {
  Events.add((:began(step), now()))
  match step {
    :give(n) => :value(n)
    :nap(time, n) => {
      sleep_in(step, time)
      :value(n)
    }
    :refresh => :follow(Futures.pause(1h, :refresh))
    :tidy => {
      sleep_in(step, 100ms)
      :follow(Futures.pause(50ms, :give(1)))
    }
    :detach_and_tidy => {
      Futures.detach(Futures.pause(1h, :give(1)))
      sleep_in(step, 100ms)
      :value(0)
    }
    :stop_and_nap => {
      expect Futures.stop_background() == 1
      sleep_in(step, 1h)
      :follow(Futures.pause(1ms, :give(1)))
    }
    :linger => {
      next = Futures.pause(20ms, :nap(1h, 1))
      _ = as_cleanup(() => tasks.sleep(50ms))
      :follow(next)
    }
    :wait_for_nap => :value(futures.wait(Futures, Futures.start(:nap(1h, 1))) catch _ { 0 })
    :wait_for_detached_nap => {
      nap = Futures.start(:nap(1h, 1))
      shared = Futures.share(nap)
      Futures.detach(nap)
      :value(futures.wait(Futures, shared) catch _ { 0 })
    }
  }
}

test "a stop ends an endless refresh, and leaves a request to finish" {
  request = Step.nap(200ms, 7)
  end = beside_workers(Futures, perform, () => {
    Futures.detach(Futures.start(:refresh))
    kept = Futures.start(request)
    Futures.close()
    _ = tasks.sleep(50ms)
    expect Futures.stop_background() == 1
    expect futures.wait(Futures, kept) == 7 and now() == 200
  })

  expect end == 200
  expect Events.all() == [(:began(:refresh), 0), (:began(request), 0), (:woke(request), 200)]
}

test "the idle workers of a table that was closed once return when its pause is given up" {
  is_detached = each(true, false)
  end = beside_workers(Futures, perform, () => {
    future = Futures.pause(2h, :give(1))
    if is_detached {
      Futures.detach(future)
      Futures.close()
      _ = tasks.sleep(1s)
      expect Futures.stop_background() == 1
    } else {
      Futures.close()
      _ = tasks.sleep(1s)
      Futures.release(future)
    }
  })

  expect end == 1000 and Events.all().is_empty()
}

test "a closed table's workers stay for a detached pause of forever, until a stop" {
  end = beside_workers(Futures, perform, () => {
    Futures.detach(Futures.pause(forever, :give(1)))
    Futures.close()
    _ = tasks.sleep(1s)
    expect Futures.stop_background() == 1
  })

  expect end == 1000 and Events.all().is_empty()
}

test "a stop cancels the steps that are running, and the queued ones never start" {
  nap = Step.nap(1h, 1)
  end = beside_workers(Futures, perform, max_steps: 2, () => {
    for _ in 0..5 { Futures.detach(Futures.start(nap)) }
    _ = tasks.sleep(10ms)
    expect Futures.stop_background() == 5 and Futures.stop_background() == 0
    Futures.close()
  })

  expect end == 10
  expect Events.all()
    == [(:began(nap), 0), (:began(nap), 0), (:canceled(nap), 10), (:canceled(nap), 10)]
}

test "a cleanup runs to its end through a stop, along with what it follows" {
  end = beside_workers(Futures, perform, () => {
    Futures.release(Futures.promise_with_cleanup(:tidy).1)
    _ = tasks.sleep(10ms)
    expect Futures.stop_background() == 0
    _ = tasks.sleep(110ms)
    expect Futures.stop_background() == 0
    Futures.close()
  })

  expect end == 150
  expect Events.all() == [(:began(:tidy), 0), (:woke(:tidy), 100), (:began(:give(1)), 150)]
}

test "a closed table's workers stay for a cleanup that a stop has queued" {
  end = beside_workers(Futures, perform, () => {
    Futures.detach(Futures.time_limit(1h, Futures.promise_with_cleanup(:tidy).1))
    Futures.close()
    _ = tasks.sleep(10ms)
    expect Futures.stop_background() == 1
  })

  expect end == 160
  expect Events.all() == [(:began(:tidy), 10), (:woke(:tidy), 110), (:began(:give(1)), 160)]
}

test "a stop reaches what a cleanup has detached, and lets that cleanup finish" {
  end = beside_workers(Futures, perform, () => {
    Futures.release(Futures.promise_with_cleanup(:detach_and_tidy).1)
    _ = tasks.sleep(10ms)
    expect Futures.stop_background() == 1
    Futures.close()
  })

  expect end == 100
  expect Events.all() == [(:began(:detach_and_tidy), 0), (:woke(:detach_and_tidy), 100)]
}

test "work that's detached after a stop runs as usual" {
  nap = Step.nap(10ms, 1)
  end = beside_workers(Futures, perform, () => {
    Futures.detach(Futures.start(nap))
    _ = tasks.sleep(20ms)
    expect Futures.stop_background() == 0
    Futures.detach(Futures.pause(30ms, :give(1)))
    Futures.close()
  })

  expect end == 50
  expect Events.all() == [(:began(nap), 0), (:woke(nap), 10), (:began(:give(1)), 50)]
}

test "a detached step can stop itself, and its reply is dropped" {
  Futures.detach(Futures.start(:stop_and_nap))
  expect beside_workers(Futures, perform, () => Futures.close()) == 0
  expect Events.all() == [(:began(:stop_and_nap), 0), (:canceled(:stop_and_nap), 0)]
}

test "a stop reaches the work that a detached step is in wait for" {
  nap = Step.nap(1h, 1)
  end = beside_workers(Futures, perform, max_steps: 1, () => {
    Futures.detach(Futures.start(:wait_for_nap))
    Futures.close()
    _ = tasks.sleep(10ms)
    expect Futures.stop_background() == 1
  })

  expect end == 10
  expect Events.all() == [(:began(:wait_for_nap), 0), (:began(nap), 0), (:canceled(nap), 10)]
}

test "a stop ends a detached step that another is in wait for, and doesn't count it" {
  nap = Step.nap(1h, 1)
  end = beside_workers(Futures, perform, threads: each(1, 3), () => {
    Futures.detach(Futures.start(:wait_for_detached_nap))
    _ = tasks.sleep(10ms)
    expect Futures.stop_background() == 1
    Futures.close()
  })

  expect end == 10
  expect Events.all()
    == [(:began(:wait_for_detached_nap), 0), (:began(nap), 0), (:canceled(nap), 10)]
}

test "a stop doesn't wait for a step, whose own handle keeps its work until it returns" {
  nap = Step.nap(1h, 1)
  end = beside_workers(Futures, perform, () => {
    Futures.detach(Futures.start(:linger))
    Futures.close()
    _ = tasks.sleep(10ms)
    expect Futures.stop_background() == 1 and now() == 10
  })

  expect end == 50
  expect Events.all() == [(:began(:linger), 0), (:began(nap), 20), (:canceled(nap), 50)]
}

test "a stop spares a prefetch that a request is in wait for, but only for that long" {
  patience = each(100ms, 1s)
  prefetch = Step.nap(200ms, 7)
  end = beside_workers(Futures, perform, () => {
    (value, stopped) = tasks.all(
      () => {
        future = Futures.start(prefetch)
        Futures.detach(Futures.share(future))
        Futures.close()
        futures.wait(Futures, future, patience) catch :timed_out { 0 }
      },
      () => {
        _ = tasks.sleep(10ms)
        Futures.stop_background()
      },
    )

    expect stopped == 0 and value == if patience == 1s { 7 } else { 0 }
  })

  ending: Event = if patience == 1s { :woke(prefetch) } else { :canceled(prefetch) }
  expect end == min(patience.ms(), 200) and Events.all() == [(:began(prefetch), 0), (ending, end)]
}
