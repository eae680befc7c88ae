// Generated workloads, for the ways that a step, a wait and a call of `work` can end.

import cores
import futures { Input, Reply, Table }
import sim
import tasks
import /tests/support/clocks { ms }
import /tests/support/harness { race_with_workers }
import /tests/support/notes { Notes }

// A step takes `time` unless it's canceled, and then `wind_down` in any case. Its caller waits for
// as long as `patience`. All are in milliseconds.
data Errand { time: u8, wind_down: u8, patience: u8 }

type Step = run(Errand) | tidy

locked port Futures = Table<Int, Text, Step>

type Counter { count: Int = 0 }

fn Counter.add(edit self, amount: Int) { @count += amount }
fn Counter.total(self) -> Int { @count }

// The steps that have begun and haven't returned.
locked port UnderWay = Counter { add, total }

locked port Begun = Counter { add, total }

with futures.TaskNote = Notes {}
with Futures = Table<Int, Text, Step>.new(), UnderWay = Counter {}, Begun = Counter {}

fn perform(step: Step, _input: Input<Int, Text>) -> Reply<Int, Text> {
  UnderWay.add(1)
  if step is :run(errand) {
    _ = tasks.sleep(ms(errand.time))
    _ = as_cleanup(() => tasks.sleep(ms(errand.wind_down)))
    Futures.detach(Futures.start(:tidy))
  }

  UnderWay.add(-1)
  :value(1)
}

fn ask(errand: Errand) {
  _ = futures.wait(Futures, Futures.start(:run(errand)), ms(errand.patience)) catch :timed_out { 0 }
}

test "no call of work returns while a step is under way or still to come" (errands: List<Errand>) {
  simulate(only: [], () => cores.each(3, core => if core == 0 {
    tasks.each_index(errands.size, at => ask(errands[at]))
    Futures.close()
  } else {
    futures.work(Futures, perform, max_steps: 2)
    expect UnderWay.total() == 0 and Futures.slots_in_use() == 0
  }))
}

// What cuts a call short, and after how many milliseconds. A panic ends it with no more of its
// code run, as one in a server's request does.
type Ending = deadline(u8) | cancel(u8) | panic(u8)

fn run_until(ending: Ending, call: concurrent fn()) {
  match ending {
    :deadline(time) => tasks.limit_waits(ms(time), call)
    :cancel(time) => tasks.cancel_when(call, () => { _ = tasks.sleep(ms(time)) })
    :panic(time) => tasks.isolated(() => tasks.cancel_when(call, () => {
      if tasks.sleep(ms(time)) == :woke { panic("a bug") }
    })) catch tasks.StopReport(_) {}
  }
}

test "however a wait ends, its work is abandoned and its slot recycled" (endings: List<Ending>) {
  sim.allow_panics(endings.size)
  race_with_workers(Futures, perform, () => {
    tasks.each_index(endings.size, at => run_until(endings[at], () => {
      _ = futures.wait(Futures, Futures.promise().1) catch :interrupted { 0 }
    }))
  })
}

// One thread's calls of `work` are cut short, one after another. The other's lasts, or begins only
// after them.
test "however a call of work ends, no future is left waiting" (
  errands: List<Errand>,
  endings: List<Ending>,
  has_relief: Bool,
) {
  sim.allow_panics(endings.size)
  simulate(only: [], () => cores.each(3, core => if core == 0 {
    tasks.each_index(errands.size, at => {
      future = Futures.start(:run(errands[at]))
      _ = futures.wait(Futures, Futures.share(future), ms(errands[at].patience)) catch _ { 0 }
      if at % 2 == 0 { return Futures.release(future) }
      _ = futures.wait(Futures, future, timeout: 24h) catch :interrupted { 0 }
    })

    Futures.close()
  } else {
    if core == 1 {
      for ending in endings {
        run_until(ending, () => futures.work(Futures, perform, max_steps: 2))
      }
    }

    if has_relief == (core == 2) {
      expect tasks.within(24h, () => futures.work(Futures, perform, max_steps: 2)) is :whole(_)
    }
  }))

  expect Futures.slots_in_use() == 0
}

// Each errand's step is under way in the call that lasts before any of the others begins.
test "however a call of work ends, the steps of the others run on" (
  errands: List<Errand>,
  endings: List<Ending>,
) {
  sim.allow_panics(endings.size)
  simulate(only: [], () => cores.each(3, core => if core == 0 {
    tasks.each_index(errands.size, at => {
      expect (futures.wait(Futures, Futures.start(:run(errands[at]))) catch _ { 0 }) == 1
    })

    Futures.close()
  } else if core == 1 {
    futures.work(Futures, (step, input) => {
      if step is :run(_) {
        Begun.add(1)
        expect tasks.sleep(1s) == :woke
      }

      perform(step, input)
    }, max_steps: errands.size + 1)
  } else {
    while Begun.total() < errands.size { _ = tasks.sleep(10ms) }
    for ending in endings {
      run_until(ending, () => futures.work(Futures, perform, max_steps: 2))
    }
  }))

  expect Futures.slots_in_use() == 0
}
