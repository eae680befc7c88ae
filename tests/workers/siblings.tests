// A step has no siblings but those that it starts itself.

import futures { Future, Input, Reply, Table }
import tasks
import /tests/support/clocks { Stopwatch, Watch, ms, now }
import /tests/support/harness { with_workers }
import /tests/support/history { History }
import /tests/support/notes { Notes }

// What a step does next. Each u8 is a time in milliseconds.
type Act =
  | sleep(u8)
  | wait_for_pause(u8)
  | cancel_siblings
  | cancel_in_cleanup
  | cancel_under_deadline
  | cancel_in_isolation
  // It starts two tasks, and the one that has slept this long cancels the other.
  | take_first_answer(u8)

// It replies with its `id`, whatever becomes of its acts.
data Step { id: Int, acts: List<Act> }

locked port Futures = Table<Int, Text, Step>

// It has the step and the time of each wait that was cut short.
locked port Cancels = History<(Int, Int)> { add, all }

with futures.TaskNote = Notes {}, Stopwatch = Watch {}
with Futures = Table<Int, Text, Step>.new(), Cancels = History<(Int, Int)> {}

// Returns false if it was cut short.
fn carry_out(act: Act) -> Bool {
  match act {
    :sleep(time) => return tasks.sleep(ms(time)) == :woke
    :wait_for_pause(time) => return value_of(Futures.pause(ms(time), Step { id: 0, acts: [] })) == 0
    :cancel_siblings => tasks.cancel_siblings()
    :cancel_in_cleanup => as_cleanup(() => tasks.cancel_siblings())
    :cancel_under_deadline => tasks.limit_waits(1h, () => tasks.cancel_siblings())
    :cancel_in_isolation => tasks.isolated(() => tasks.cancel_siblings()) catch _ { return false }
    :take_first_answer(time) => {
      return tasks.map([ms(time), 1h], delay => answer_after(delay)) == [true, false]
    }
  }

  true
}

fn answer_after(delay: Duration) -> Bool {
  if tasks.sleep(delay) != :woke { return false }
  tasks.cancel_siblings()
  true
}

fn perform(step: Step, _input: Input<Int, Text>) -> Reply<Int, Text> {
  if not step.acts.all(act => carry_out(act)) { Cancels.add((step.id, now())) }
  :value(step.id)
}

// Returns -1 if the wait fails.
fn value_of(take future: Future) -> Int {
  futures.wait(Futures, future, 1h) catch _ { -1 }
}

test "a step that cancels its siblings leaves its continuation and the workers alone" {
  (threads, max_steps) = each((1, 256), (3, 256), (1, 1))
  with_workers(Futures, perform, threads, max_steps, () => {
    first = Futures.start(Step { id: 1, acts: [:sleep(10), :cancel_siblings] })
    expect value_of(Futures.then(first, Step { id: 2, acts: [:sleep(50)] })) == 2 and now() == 60
  })

  expect Cancels.all().is_empty() and now() == 60
}

const sleeps_on = Step { id: 1, acts: [:sleep(10), :cancel_siblings, :sleep(50)] }

test "a step that cancels its siblings leaves its own later waits and its reply alone" {
  with_workers(Futures, perform, () => {
    expect value_of(Futures.start(sleeps_on)) == 1 and now() == 60
  })

  expect Cancels.all().is_empty() and now() == 60
}

test "a step that has canceled its siblings is still canceled when it's abandoned" {
  with_workers(Futures, perform, () => {
    future = Futures.start(sleeps_on)
    _ = tasks.sleep(30ms)
    Futures.release(future)
  })

  expect Cancels.all() == [(1, 30)] and now() == 30
}

// Its caller gives the step up if it takes more than `patience` milliseconds. It has few acts, so
// that the clock doesn't creep (clocks.tests).
data Errand { acts: List<Act>, patience: Int } where acts.size <= 8 and 1 <= patience <= 255

fn time_of(act: Act) -> Int {
  if act is :sleep(time) | :wait_for_pause(time) | :take_first_answer(time) { time } else { 0 }
}

// Runs an errand, and expects its step to be cut short when it's given up, and at no other time.
fn ask(id: Int, errand: Errand) {
  start = now()
  time = errand.acts.sum(act => time_of(act))
  patience = errand.patience
  future = Futures.start(Step { id, acts: errand.acts })
  if time <= patience {
    expect value_of(future) == id and now() == start + time
  } else {
    expect futures.wait(Futures, Futures.time_limit(ms(patience), future)) fails :timed_out
  }

  _ = tasks.sleep(1ms)
  expect Cancels.all().filter(cancel => cancel.0 == id)
    == if time <= patience { [] } else { [(id, start + patience)] }
}

// Each caller has a place, and runs its errands in turn, so a worker gets one step after another.
test "whatever steps do to their siblings, one is canceled just when it's abandoned" (
  callers: [[Errand; 3]; 2],
  has_two_threads: Bool,
) {
  threads = 1 + Int(has_two_threads)
  simulate(only: [], () => with_workers(Futures, perform, threads, max_steps: callers.size, () => {
    tasks.each_index(callers.size, caller => {
      for at, errand in callers[caller] { ask(1 + 3 * caller + at, errand) }
    })
  }))
}
