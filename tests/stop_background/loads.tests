// Generated background work, which several threads stop at once while requests are being answered.

import cores
import futures { Future, Reply, Table }
import sim
import tasks
import /tests/support/clocks { ms }
import /tests/support/history { History }
import /tests/support/notes { Notes }

// No chore ends by itself. Each u8 is a time in milliseconds.
type Chore =
  | repeat(u8)
  | sleep
  | wait
  | promise(u8)
  // It needs the answer to a request, and then a promise that's never settled.
  | prefetch(u8)

// Each Int is the chore's position.
type Step =
  | round(Int, u8)
  | sleep
  | wait
  | cleanup(Int, u8)
  | last_word(Int)
  | answer(u8)
  | never_run

locked port Futures = Table<Int, Text, Step>

locked port Begun = History<Step> { add, count }

with futures.TaskNote = Notes {}
with Futures = Table<Int, Text, Step>.new(), Begun = History<Step> {}

fn perform(step: Step) -> Reply<Int, Text> {
  Begun.add(step)
  match step {
    :round(_, time) => return :follow(Futures.pause(ms(Int(time) + 10), step))
    :sleep => expect tasks.sleep(48h) == :canceled
    :wait => expect futures.wait(Futures, Futures.promise().1) fails :interrupted
    :cleanup(id, time) => {
      expect tasks.sleep(ms(time)) == :woke
      return :follow(Futures.pause(ms(time), :last_word(id)))
    }
    :answer(time) => expect tasks.sleep(ms(time)) == :woke
    :last_word(_) | :never_run => {}
  }

  :value(1)
}

// Detaches a chore, and returns the request that shares its work, if it has one.
fn begin(id: Int, chore: Chore) -> Future? {
  var request: Future? = none
  future = match chore {
    :repeat(time) => Futures.start(:round(id, time))
    :sleep => Futures.start(:sleep)
    :wait => Futures.start(:wait)
    :promise(time) => Futures.time_limit(48h, Futures.promise_with_cleanup(:cleanup(id, time)).1)
    :prefetch(time) => {
      answer = Futures.start(:answer(time))
      both = Futures.all([Futures.share(answer), Futures.promise().1], :never_run)
      request = answer
      both
    }
  }

  Futures.detach(Futures.after(future, :never_run))
  request
}

// Returns how many futures it stopped.
fn stop_after(time: u8, chores: [Chore], can_stall: Bool) -> Int {
  _ = tasks.sleep(ms(time))
  stopped = Futures.stop_background()

  // A worker on another thread may have just taken a round. That round holds the handle to the next
  // until its reply is dropped, so there's no other unless its thread stalls for a whole pause.
  if can_stall { return stopped }
  before = count_rounds(chores)
  _ = tasks.sleep(1s)
  for id, rounds in count_rounds(chores) { expect rounds <= before[id] + 1 }
  stopped
}

fn count_rounds(chores: [Chore]) -> List<Int> {
  List.filled_by(chores.size, id => {
    if chores[id] is :repeat(time) { Begun.count(:round(id, time)) } else { 0 }
  })
}

test "in any order of tasks, a shutdown stops each chore once, and spares requests and cleanups" (
  chores: List<Chore>,
  stops: [u8; 2],
  close: u8,
  can_stall: Bool,
) {
  if not can_stall { sim.set_max_delay(0ms) }
  var requests = List<Future>()
  for id, chore in chores {
    if begin(id, chore) is some(request) { requests.push(request) }
  }

  counts = simulate(only: [], () => cores.map([0, 1, 2, 3], core => {
    if core < 2 { return stop_after(stops[core], chores, can_stall) }
    _ = tasks.all(
      () => {
        expect tasks.within(24h, () => futures.work(Futures, (step, _) => perform(step), 2))
          is :whole(_)
      },
      () => if core == 2 {
        _ = tasks.sleep(ms(close))
        Futures.close()
      },
    )

    0
  }))

  expect counts.sum() == chores.size and Begun.count(:never_run) == 0
  for request in take requests { expect Futures.collect(request) == :value(1) }
  for id, chore in chores {
    if chore is :promise(time) {
      expect Begun.count(:cleanup(id, time)) == 1 and Begun.count(:last_word(id)) == 1
    }
  }

  expect Futures.slots_in_use() == 0 and Futures.fire_timers() is none
}
