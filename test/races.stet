// Runs many races on real threads, where a lost wake or a stray cancel would show up. Each race has
// a loser that must be canceled, and an input that something else needs and so mustn't be. Timers
// take part too, and nothing ends within an hour unless the right one fires.

import cores
import futures { Input, Reply, Table }
import tasks
import /tests/support/checks { Wrong, check }
import /tests/support/notes { Notes }

const callers = 20
const rounds = 1000

type Step =
  | nap(Duration)
  | nap_alone(Duration)
  | add_one
  | spin
  | confirm(futures.Promise)
  | compute_until_unwanted(futures.Promise)

locked port Futures = Table<Int, Text, Step>

fn perform(step: Step, input: Input<Int, Text>) -> Reply<Int, Text> {
  match step {
    :nap(time) => if tasks.sleep(time) == :woke { :value(1) } else { :error("canceled") }
    :nap_alone(time) => {
      tasks.cancel_siblings()
      if tasks.sleep(time) == :woke { :value(1) } else { :error("canceled") }
    }
    :add_one => if input is :value(n) { :value(n + 1) } else { :error("no value") }
    :confirm(promise) => :value(Int(Futures.settle(promise, :follow(Futures.start(:nap(20us))))))
    :spin => :follow(Futures.start(:spin))
    :compute_until_unwanted(promise) => {
      start = Clock.monotonic()
      while Futures.is_wanted(promise) {
        if Clock.monotonic() - start > 1m { return :error("no other thread fired the timer") }
      }

      :value(1)
    }
  }
}

fn race(round: Int) {
  needed = Futures.start(:nap(20us * (round % 7)))
  kept = Futures.then(Futures.share(needed), :add_one)
  rivals: List<futures.Future> = [
    Futures.start(:nap(1h)),
    needed,
    Futures.start(:nap(20us * (round % 5))),
  ]

  winner = futures.wait(Futures, Futures.first_success(rivals))
  check(winner == 1 and futures.wait(Futures, kept) == 2, "a race has the right values")
}

// Both steps cancel their siblings. One still has to finish, and the other to be canceled.
fn race_siblings(round: Int) {
  rivals = [1h, 20us * (round % 7)].map(time => Futures.start(:nap_alone(time)))
  value = futures.wait(Futures, Futures.then(Futures.first_success(rivals), :add_one))
  check(value == 2, "a step that cancels its siblings has the right value")
}

// Waits for `future` under a limit that has to run out, and no sooner than it's due.
fn time_out(time: Duration, take future: futures.Future) {
  start = Clock.monotonic()
  _ = futures.wait(Futures, Futures.time_limit(time, future)) catch :timed_out {
    check(Clock.monotonic() - start >= time, "no limit runs out early")
    return
  }

  fail Wrong { what: "a limit runs out" }
}

fn race_timers(round: Int) {
  start = Clock.monotonic()
  time = 20us * (round % 7)
  paused = Futures.pause(time, :nap(0s))
  rival = Futures.time_limit(20us * (round % 5), Futures.share(paused))
  _ = futures.wait(Futures, Futures.first_success([rival, paused, Futures.pause(1h, :nap(0s))]))
  check(Clock.monotonic() - start >= time, "no pause ends early")
  time_out(time, Futures.start(:nap(1h)))
}

fn fire_past_obstacles() {
  // There are more steps than places.
  time_out(50ms, Futures.all(List.filled_by(1000, _ => Futures.start(:nap(1h))), :add_one))

  // The step holds its thread until the limit has run out.
  (promise, future) = Futures.promise()
  computing = Futures.start(:compute_until_unwanted(promise))
  time_out(50ms, future)
  _ = futures.wait(Futures, computing)
}

// None of the detached work would end within an hour, and the cleanup has to outlast two stops.
fn race_stops(round: Int) {
  needed = Futures.start(:nap(20us * (round % 7)))
  Futures.detach(Futures.all([Futures.share(needed), Futures.start(:nap(1h))], :add_one))
  Futures.detach(Futures.start(:spin))
  (promise, cleaned) = Futures.promise()
  Futures.detach(Futures.promise_with_cleanup(:confirm(promise)).1)
  _ = tasks.sleep(20us * (round % 5))
  check(Futures.stop_background() == 3 and Futures.stop_background() == 0, "a stop counts right")
  values = (futures.wait(Futures, needed), futures.wait(Futures, cleaned))
  check(values == (1, 1), "a stop spares the work that's wanted")
}

fn main() {
  with Futures = Table<Int, Text, Step>.new(), futures.TaskNote = Notes {} {
    // The workers can't return while a loser is still asleep.
    ending = tasks.within(5m, () => cores.each(4, core => if core == 0 {
      tasks.each_index(callers, _ => {
        for round in 0..rounds { race(round) }
      })

      tasks.each_index(callers, _ => {
        for round in 0..rounds { race_timers(round) }
      })

      for round in 0..rounds { race_stops(round) }
      for round in 0..rounds { race_siblings(round) }
      fire_past_obstacles()
      Futures.close()
    } else {
      futures.work(Futures, perform)
    }))

    check(ending is :whole(_), "the workers finish")
    check(Futures.slots_in_use() == 0, "no slot leaks")
    Console.print("{(2 * callers + 2) * rounds} races in {Futures.capacity()} slots")
  }
}
