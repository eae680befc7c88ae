// Generated workloads, for the ways that a step, a wait and a call of `work` can end.

import cores
import futures { Input, Reply, Table }
import tasks

// A step takes `time` unless it's canceled, and then `wind_down` in any case. Its caller waits for
// as long as `patience`. All are in milliseconds.
data Errand { time: u8, wind_down: u8, patience: u8 }

type Step = run(Errand) | tidy

locked port Futures = Table<Int, Text, Step>

type Counter { count: Int = 0 }

fn Counter.add(edit self, amount: Int) { @count += amount }
fn Counter.total(self) -> Int { @count }

// The steps that have begun and haven't returned.
locked port UnderWay = Counter { add, total }

with Futures = Table<Int, Text, Step>.new(), UnderWay = Counter {}

fn ms(count: u8) -> Duration { Duration.from_ms(count) }

fn perform(step: Step, _input: Input<Int, Text>) -> Reply<Int, Text> {
  UnderWay.add(1)
  if step is :run(errand) {
    _ = tasks.sleep(ms(errand.time))
    _ = as_cleanup(() => tasks.sleep(ms(errand.wind_down)))
    Futures.detach(Futures.start(:tidy))
  }

  UnderWay.add(-1)
  :value(1)
}

fn ask(errand: Errand) {
  _ = futures.wait(Futures, Futures.start(:run(errand)), ms(errand.patience)) catch :timed_out { 0 }
}

test "no call of work returns while a step is under way or still to come" (errands: List<Errand>) {
  simulate(only: [], () => cores.each(3, core => if core == 0 {
    tasks.each_index(errands.size, at => ask(errands[at]))
    Futures.close()
  } else {
    futures.work(Futures, perform, max_steps: 2)
    expect UnderWay.total() == 0 and Futures.slots_in_use() == 0
  }))
}
