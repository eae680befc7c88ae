// How workers run, cancel and interrupt steps, when they return, and what `wait` gives.

import cores
import futures { Future, Input, Reply, Table }
import sim
import tasks
import /tests/support/harness { race_with_workers }
import /tests/support/history { History }
import /tests/support/notes { Notes }

type Step = give(Int) | add(Int) | slow(Duration, Int) | spin | wait_for_slow(Int)

locked port Futures = Table<Int, Text, Step>

// What the steps did. A slow one is only listed as `canceled` if its sleep was.
type Event = ran(Step) | canceled(Step) | finished(Step)

locked port Events = History<Event> { add, count }

with futures.TaskNote = Notes {}
with Futures = Table<Int, Text, Step>.new(), Events = History<Event> {}

fn perform(step: Step, input: Input<Int, Text>) -> Reply<Int, Text> {
  if step != :spin { Events.add(:ran(step)) }
  match step {
    :give(n) => :value(n)
    :add(n) => if input is :value(value) { :value(value + n) } else { :error("no value") }
    :slow(time, n) => {
      if tasks.sleep(time) != :woke { Events.add(:canceled(step)) }
      :value(n)
    }
    :wait_for_slow(n) => {
      value = futures.wait(Futures, Futures.start(:slow(1h, n))) catch _ { return :error("no") }
      :value(value)
    }
    :spin => :follow(Futures.start(:spin))
  }
}

test "a continuation runs once, even if it's attached as a worker settles its future" {
  race_with_workers(Futures, perform, () => {
    future = Futures.start(:give(1))
    for n in 0..4 { Futures.detach(Futures.then(Futures.share(future), :add(n))) }
    Futures.release(future)
  })

  expect Events.count(:ran(:give(1))) == 1
  for n in 0..4 { expect Events.count(:ran(:add(n))) == 1 }
}

test "of the threads that race to settle a promise, one wins" {
  (promise, future) = Futures.promise()
  wins = simulate(only: [], () => cores.map([0, 1, 2], n => Futures.settle(promise, :value(n))))
  expect wins.count(has_won => has_won) == 1
  expect Futures.collect(future) == :value(wins.find(true) else panic("one has won"))
}

test "a race cancels its loser, but not a loser that something else waits for" {
  race_with_workers(Futures, perform, () => {
    shared = Futures.start(:slow(1h, 1))
    Futures.detach(Futures.then(Futures.share(shared), :add(1)))
    loser = Futures.then(Futures.start(:slow(1h, 2)), :add(2))
    Futures.detach(Futures.first_success([shared, loser, Futures.start(:slow(10m, 3))]))
  })

  expect Events.count(:canceled(:slow(1h, 1))) == 0 and Events.count(:ran(:add(1))) == 1
  expect Events.count(:canceled(:slow(1h, 2))) == 1 and Events.count(:ran(:add(2))) == 0
}

test "abandoning a step as it ends never cancels the worker's next one" {
  race_with_workers(Futures, perform, () => {
    unwanted = List.filled_by(4, n => Futures.start(:slow(0s, n)))
    for n in 0..4 {
      Futures.detach(Futures.then(Futures.start(:slow(1s, n)), :add(n)))
    }

    for future in take unwanted { Futures.release(future) }
  })

  for n in 0..4 {
    expect Events.count(:canceled(:slow(1s, n))) == 0 and Events.count(:ran(:add(n))) == 1
  }
}

test "workers of a closed table stay for a promise, and for its cleanup" {
  is_settled = each(true, false)
  race_with_workers(Futures, perform, () => {
    (promise, future) = Futures.promise_with_cleanup(:give(0))
    chained = Futures.then(future, :add(1))
    Futures.close()
    _ = tasks.sleep(1h)
    if is_settled {
      Futures.detach(chained)
      expect Futures.settle(promise, :value(1))
    } else {
      Futures.release(chained)
    }
  })

  expect Events.count(:ran(:add(1))) == Int(is_settled)
  expect Events.count(:ran(:give(0))) == Int(not is_settled)
}

test "one thread waits for many slow steps at once" {
  sim.set_max_delay(0ms)
  for n in 0..200 { Futures.detach(Futures.start(:slow(1s, n))) }
  Futures.close()
  start = Clock.monotonic()
  futures.work(Futures, perform)
  expect Clock.monotonic() - start == 1s and Futures.slots_in_use() == 0
}

test "an endless loop of steps doesn't starve the others, and can be abandoned" {
  Futures.detach(Futures.first_success([Futures.start(:spin), Futures.start(:slow(0s, 1))]))
  Futures.close()
  futures.work(Futures, perform, max_steps: 2)
  expect Futures.slots_in_use() == 0
}

test "a canceled worker fails its running step, and leaves the queued ones to the next" {
  running = Futures.start(:slow(1h, 1))
  queued = Futures.start(:give(2))
  _ = tasks.within(1s, () => futures.work(Futures, perform, max_steps: 1))
  expect Futures.collect(running) == :failure(:interrupted) and Futures.peek(queued) is none

  Futures.close()
  futures.work(Futures, perform)
  expect Futures.collect(queued) == :value(2)
}

test "tasks that wait for one future each get its value" {
  race_with_workers(Futures, perform, () => {
    future = Futures.then(Futures.start(:give(1)), :add(2))
    values = tasks.map_index(3, _ => futures.wait(Futures, Futures.share(future)) catch _ { 0 })
    expect values == [3, 3, 3]
    Futures.release(future)
  })
}

test "wait fails as its future does" {
  expect futures.wait(Futures, Futures.failed("no")) fails :error("no")
  expect futures.wait(Futures, Futures.first_success([])) fails :too_few_inputs
}

test "a wait that gives up abandons only the work that nothing else wants" {
  (promise, future) = Futures.promise()
  expect futures.wait(Futures, Futures.share(future), timeout: 1s) fails :timed_out
  expect tasks.limit_waits(
    1s,
    () => futures.wait(Futures, Futures.share(future)),
  ) fails :interrupted
  expect Futures.is_wanted(promise)
  expect futures.wait(Futures, future, timeout: 1s) fails :timed_out
  expect not Futures.is_wanted(promise) and Futures.slots_in_use() == 0
}

test "abandoning a step abandons what it's waiting for" {
  race_with_workers(Futures, perform, () => {
    expect futures.wait(Futures, Futures.start(:wait_for_slow(1)), timeout: 10m) fails :timed_out
  })

  expect Events.count(:canceled(:slow(1h, 1))) == 1
}

test "a step that's isolated can panic, and only its own future fails" {
  sim.allow_panics(1)
  (broken, sound) = (Futures.start(:give(0)), Futures.start(:give(1)))
  Futures.close()
  futures.work(Futures, (step, _) => {
    value = tasks.isolated(() => if step == :give(0) { panic("a bug") } else { 1 }) catch _ {
      return :error("panicked")
    }

    :value(value)
  })

  expect Futures.collect(broken) == :failure(:error("panicked"))
  expect Futures.collect(sound) == :value(1)
}

test "a step that's interrupted has its recover run, and the future that it follows released" {
  recovered = Futures.recover(Futures.start(:give(1)), :give(2))
  _ = tasks.within(1s, () => futures.work(Futures, (_, _) => {
    _ = tasks.sleep(1h)
    :follow(Futures.start(:give(3)))
  }))

  Futures.close()
  futures.work(Futures, perform)
  expect Futures.collect(recovered) == :value(2)
  expect Events.count(:ran(:give(3))) == 0 and Futures.slots_in_use() == 0
}

test "a step that's abandoned has the future that it follows released" {
  Futures.detach(Futures.first_success([Futures.start(:give(1)), Futures.start(:slow(1s, 2))]))
  Futures.close()
  futures.work(Futures, (step, input) => {
    if step != :give(1) { return perform(step, input) }
    _ = tasks.sleep(1h)
    :follow(Futures.start(:give(3)))
  })

  expect Events.count(:ran(:give(3))) == 0 and Futures.slots_in_use() == 0
}

// Two calls of `work` share a thread, so the step's wake goes to only one of them. The thread is
// then busy until the deadline of one has passed.
test "a worker that's canceled as it's woken passes the wake on" {
  sim.set_max_delay(0ms)
  other_delay = each(1s, 3s)
  _ = tasks.all(
    () => {
      _ = tasks.sleep(4s)
      future = Futures.start(:give(1))
      sim.block_core(1m)
      expect futures.wait(Futures, future, timeout: 1h) == 1
      Futures.close()
    },
    () => {
      _ = tasks.sleep(2s)
      _ = tasks.within(10s, () => futures.work(Futures, perform, max_steps: 1))
    },
    () => {
      _ = tasks.sleep(other_delay)
      futures.work(Futures, perform, max_steps: 1)
    },
  )
}

test "a burst of steps wakes as many idle workers as it needs" {
  sim.set_max_delay(0ms)
  start = Clock.monotonic()
  _ = tasks.all(
    () => {
      _ = tasks.sleep(1s)
      for n in 0..10 { Futures.detach(Futures.start(:slow(1s, n))) }
      Futures.close()
    },
    () => futures.work(Futures, perform),
  )

  expect Clock.monotonic() - start == 2s
}

test "idle workers of a closed table return when its last promise ends" {
  is_settled = each(true, false)
  ending = tasks.within(
    1h,
    () => tasks.all(
      () => {
        (promise, future) = Futures.promise()
        Futures.close()
        _ = tasks.sleep(1s)
        if is_settled { expect Futures.settle(promise, :value(1)) }
        Futures.release(future)
      },
      () => futures.work(Futures, perform),
    ),
  )

  expect ending is :whole(_)
}

test "a worker whose steps never wait lets a timer fire within its time slice" {
  sim.set_max_delay(0ms)
  start = Clock.monotonic()
  endless = Futures.start(:spin)
  _ = tasks.race(
    () => {
      _ = tasks.sleep(10ms)
      expect Clock.monotonic() - start <= 12ms
    },
    () => futures.work(Futures, (step, input) => {
      sim.block_core(1ms)
      perform(step, input)
    }, max_steps: 1),
  )

  // It was canceled between two steps, so it had none in hand to interrupt.
  expect Futures.collect(endless) is none
}

test "workers of a closed table stay for an abandoned step, and run what it starts as it ends" {
  sim.set_max_delay(0ms)
  _ = tasks.all(
    () => {
      expect futures.wait(Futures, Futures.start(:give(0)), timeout: 1s) fails :timed_out
      Futures.close()
    },
    () => futures.work(Futures, (step, input) => {
      if step != :give(0) { return perform(step, input) }
      _ = tasks.sleep(1h)
      as_cleanup(() => {
        _ = tasks.sleep(10ms)
        :value(futures.wait(Futures, Futures.start(:give(1)), timeout: 1s) catch _ { 0 })
      })
    }),
  )

  expect Events.count(:ran(:give(1))) == 1
}

test "a backlog of steps doesn't keep the thread from its other tasks" {
  sim.set_max_delay(0ms)
  for _ in 0..300 { Futures.detach(Futures.start(:spin)) }
  _ = tasks.race(
    () => {
      _ = tasks.sleep(1s)
      start = Clock.monotonic()
      _ = tasks.sleep(0s)
      expect Clock.monotonic() - start <= 2ms
    },
    () => futures.work(Futures, (step, input) => {
      sim.block_core(1ms)
      perform(step, input)
    }),
  )
}

test "a wait whose request crashes abandons its work" {
  sim.allow_panics(1)
  race_with_workers(Futures, perform, () => {
    expect tasks.isolated(
      () => tasks.all(
        () => futures.wait(Futures, Futures.start(:slow(1h, 1))) catch _ { 0 },
        () => if tasks.sleep(10m) == :woke { panic("a bug") },
      ).0
    ) fails tasks.StopReport { reason: :panic, .. }
  })

  expect Events.count(:canceled(:slow(1h, 1))) == 1
}

test "a call of work that crashes has its running steps interrupted" {
  sim.allow_panics(1)
  (broken, bystander) = (Futures.start(:give(0)), Futures.start(:slow(1h, 1)))
  Futures.close()
  expect tasks.isolated(() => futures.work(Futures, (step, input) => {
    if step == :give(0) and tasks.sleep(10m) == :woke { panic("a bug") }
    perform(step, input)
  })) fails tasks.StopReport { reason: :panic, .. }

  expect tasks.within(1h, () => futures.work(Futures, perform)) is :whole(_)
  expect Futures.collect(broken) == :failure(:interrupted)
  expect Futures.collect(bystander) == :failure(:interrupted)
}

test "a call of work that crashes leaves another call's step alone" {
  sim.set_max_delay(0ms)
  sim.allow_panics(1)
  start = Clock.monotonic()
  cores.each(3, core => if core == 0 {
    expect futures.wait(Futures, Futures.start(:slow(200ms, 7))) == 7
    expect Clock.monotonic() - start == 200ms
    Futures.close()
  } else if core == 1 {
    futures.work(Futures, perform)
  } else {
    _ = tasks.sleep(20ms)
    expect tasks.isolated(
      () => tasks.cancel_when(
        () => futures.work(Futures, perform),
        () => if tasks.sleep(20ms) == :woke { panic("a bug") },
      )
    ) fails tasks.StopReport { reason: :panic, .. }
  })

  expect Futures.slots_in_use() == 0
}

test "a call of work that crashes cuts a cleanup short, and it doesn't run again" {
  sim.set_max_delay(0ms)
  sim.allow_panics(1)
  start = Clock.monotonic()
  cleanup = Step.slow(100ms, 1)
  cores.each(2, core => if core == 0 {
    Futures.release(Futures.promise_with_cleanup(cleanup).1)
    expect futures.wait(Futures, Futures.start(:give(0))) fails :interrupted
    expect Clock.monotonic() - start == 20ms
    Futures.close()
  } else {
    loop {
      tasks.isolated(() => futures.work(Futures, (step, input) => {
        if step == :give(0) and tasks.sleep(20ms) == :woke { panic("a bug") }
        reply = perform(step, input)
        Events.add(:finished(step))
        reply
      })) catch tasks.StopReport(_) {
        continue
      }

      break
    }
  })

  expect Events.count(:ran(cleanup)) == 1 and Events.count(:finished(cleanup)) == 0
  expect Clock.monotonic() - start == 20ms and Futures.slots_in_use() == 0
}
