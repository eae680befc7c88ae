import sim
import tasks
import ./tests/support/clocks { ManualClock }
import ./tests/support/notes

type Step = give(Int) | add(Int) | refuse(Text) | count_down(Int) | digits
type Numbers = Table<Int, Text, Step>

fn as_number(digits: [Int]) -> Int {
  var number = 0
  for digit in digits { number = number * 10 + digit }
  number
}

// Whether everything that the table keeps for a future has been recycled, and not only its slot.
fn Table.is_empty(self) -> Bool {
  @slots_in_use() == 0
    and @graph.links.size == 0
    and @graph.open_promises == 0
    and @graph.timers.is_empty()
    and @graph.watchers.is_empty()
    and @graph.staff.workers.is_empty()
    and @graph.staff.crews.all(state => state is none)
    and @graph.staff.abandoned.is_empty()
    and @graph.announcing.is_empty()
    and @graph.dropping.is_empty()
}

// Runs steps until none is ready, and returns them in the order that they ran.
fn run_steps(edit table: Numbers) -> List<Step> {
  var ran = List<Step>()
  while table.next_job() is some(job) {
    reply: Reply<Int, Text> = match (job.step, job.input) {
      (:give(n), _) => :value(n)
      (:add(n), :value(value)) => :value(value + n)
      (:add(_), _) => :error("no value")
      (:refuse(why), _) => :error(why)
      (:digits, :values(digits)) => :value(as_number(digits))
      (:digits, _) => :error("no values")
      (:count_down(0), _) => :value(0)
      (:count_down(n), _) => :follow(table.then(table.start(:give(n)), :count_down(n - 1)))
    }

    expect table.settle(job.promise, reply)
    ran.push(job.step)
  }

  ran
}

test "a future settles once" {
  var table = Numbers.new()
  (promise, future) = table.promise()
  expect table.peek(future) is none
  expect table.settle(promise, :value(1))
  expect not table.settle(promise, :value(2)) and not table.settle(promise, :error("late"))
  expect table.collect(future) == :value(1)
  expect table.is_empty()
}

test "a future can begin settled" {
  var table = Numbers.new()
  expect table.collect(table.succeeded(7)) == :value(7)
  expect table.collect(table.failed("no")) == :failure(:error("no"))
}

test "each handle gets the result, whenever it was shared" {
  var table = Numbers.new()
  (promise, first) = table.promise()
  early = table.share(first)
  expect table.settle(promise, :error("no"))
  late = table.share(first)
  handles: List<Future> = [first, early, late]
  for future in take handles { expect table.collect(future) == :failure(:error("no")) }
}

test "a promise is wanted until its last handle goes" {
  var table = Numbers.new()
  (promise, first) = table.promise()
  second = table.share(first)
  table.release(first)
  expect table.is_wanted(promise)
  expect table.collect(second) is none
  expect not table.is_wanted(promise) and not table.settle(promise, :value(1))
}

test "an old promise can't settle the next future in its slot" {
  var table = Numbers.new()
  (stale, abandoned) = table.promise()
  table.release(abandoned)
  (fresh, future) = table.promise()
  expect fresh.slot == stale.slot and table.capacity() == 1
  expect not table.settle(stale, :value(1)) and table.peek(future) is none
}

test "the slots of released futures are used again" {
  var table = Numbers.new()
  for _ in 0..2 {
    made = List.filled_by(1000, n => table.succeeded(n))
    for future in take made { table.release(future) }
    expect table.capacity() == 1000 and table.is_empty()
  }
}

test "each step of a chain gets the value of the one before" {
  var table = Numbers.new()
  future = table.then(table.then(table.start(:give(1)), :add(10)), :add(100))
  expect run_steps(edit table) == [:give(1), :add(10), :add(100)]
  expect table.collect(future) == :value(111) and table.is_empty()
}

test "a failure skips to the next recover, and a value skips that" {
  var table = Numbers.new()
  skipped = table.then(table.start(:refuse("no")), :add(1))
  future = table.recover(table.recover(table.share(skipped), :give(2)), :give(3))
  expect run_steps(edit table) == [:refuse("no"), :give(2)]
  expect table.collect(skipped) == :failure(:error("no")) and table.collect(future) == :value(2)
}

test "after is given either outcome" {
  var table = Numbers.new()
  table.detach(table.after(table.succeeded(1), :give(0)))
  table.detach(table.after(table.failed("no"), :give(0)))
  expect table.next_job()?.input == :value(1)
  expect table.next_job()?.input == :failure(:error("no"))
}

test "a step can pass on any failure unchanged" (failure: Failure<Text>) {
  var table = Numbers.new()
  (promise, first) = table.promise()
  future = table.recover(first, :give(0))
  expect table.settle(promise, :failure(failure))
  job = table.next_job() else panic("a step is ready")
  expect job.input is :failure(given) and table.settle(job.promise, :failure(given))
  expect table.collect(future) == :failure(failure) and table.is_empty()
}

test "continuations run once and in order, if attached before, during or after a step" {
  var table = Numbers.new()
  future = table.start(:give(1))
  (second, first) = (table.share(future), table.share(future))
  table.detach(table.then(first, :add(1)))
  job = table.next_job() else panic("a step is ready")
  table.detach(table.then(second, :add(2)))
  expect table.settle(job.promise, :value(1))
  table.detach(table.then(future, :add(3)))
  expect run_steps(edit table) == [:add(1), :add(2), :add(3)]
  expect table.is_empty()
}

test "a continuation keeps its turn when the follower that it waits through is recycled" {
  var table = Numbers.new()
  (inner, followed) = table.promise()
  (outer, follower) = table.promise()
  table.detach(table.then(table.share(followed), :add(1)))
  table.detach(table.then(table.share(follower), :add(2)))
  expect table.settle(outer, :follow(table.share(followed)))
  table.detach(table.then(followed, :add(3)))
  table.release(follower)
  expect table.settle(inner, :value(0))
  expect run_steps(edit table) == [:add(1), :add(2), :add(3)] and table.is_empty()
}

test "abandoning stops at a future that something else waits for" {
  var table = Numbers.new()
  trunk = table.start(:give(1))
  branch = table.then(table.then(table.share(trunk), :add(1)), :add(2))
  kept = table.then(trunk, :add(3))
  table.release(branch)
  expect run_steps(edit table) == [:give(1), :add(3)]
  expect table.collect(kept) == :value(4)
}

test "an abandoned step leaves the queue, and a running one is no longer wanted" {
  var table = Numbers.new()
  running = table.start(:give(1))
  job = table.next_job() else panic("a step is ready")
  table.release(table.then(table.succeeded(1), :add(1)))
  table.release(running)
  expect table.next_job() is none and table.is_empty()
  expect not table.settle(job.promise, :value(1))
}

test "a promise's cleanup runs only if it's abandoned unused" {
  var table = Numbers.new()
  (promise, used) = table.promise_with_cleanup(:give(1))
  (_, unused) = table.promise_with_cleanup(:give(2))
  expect table.settle(promise, :value(0))
  table.release(used)
  table.release(table.then(unused, :add(1)))
  expect run_steps(edit table) == [:give(2)] and table.is_empty()
}

type Ending = succeed | refuse | abandon

// test/ has the same chains at a million steps.
test "a long chain needs no stack, however it ends" {
  length = 100_000
  var table = Numbers.new()
  (promise, head) = table.promise()
  var tail = head
  for _ in 0..length { tail = table.then(tail, :add(1)) }
  match each(Ending.all) {
    :succeed => {
      expect table.settle(promise, :value(0)) and run_steps(edit table).size == length
      expect table.collect(tail) == :value(length)
    }
    :refuse => {
      expect table.settle(promise, :error("no"))
      expect table.collect(tail) == :failure(:error("no"))
    }
    :abandon => table.release(tail)
  }

  expect table.is_empty() and not table.is_wanted(promise)
}

test "a loop needs only a few slots, however many wait for it" {
  var table = Numbers.new()
  future = table.start(:count_down(10_000))
  others = List.filled_by(each(0, 3), _ => table.share(future))
  expect run_steps(edit table).size == 20_001
  expect table.capacity() <= 4 and table.graph.links.size == others.size + 1
  for other in take others { expect table.collect(other) == :value(0) }
  expect table.collect(future) == :value(0) and table.is_empty()
}

test "a loop recycles the rounds that were watched for a while" {
  var table = Numbers.new()
  (first, future) = table.promise()
  var promise = first, watched = table.share(future)
  for _ in 0..100 {
    (next, round) = table.promise()
    shared = table.share(round)
    expect table.settle(promise, :follow(round))
    table.release(replace(edit watched, shared))
    promise = next
  }

  expect table.capacity() == 2 and table.graph.links.size == 2
  expect table.settle(promise, :value(1)) and table.collect(future) == :value(1)
}

test "following uses up the promise, and abandoning reaches the future that's followed" {
  var table = Numbers.new()
  (outer, future) = table.promise_with_cleanup(:give(1))
  (inner, followed) = table.promise_with_cleanup(:give(2))
  expect table.settle(outer, :follow(followed)) and not table.settle(outer, :value(1))
  expect table.is_wanted(inner)
  table.release(future)
  expect run_steps(edit table) == [:give(2)]
}

test "a reply that comes too late has its future released" {
  var table = Numbers.new()
  (promise, future) = table.promise()
  table.release(future)
  expect not table.settle(promise, :follow(table.start(:give(1))))
  expect table.is_empty()
}

test "a future that follows itself never settles, and harms no other" {
  var table = Numbers.new()
  (promise, future) = table.promise()
  expect table.settle(promise, :follow(table.share(future)))
  expect table.collect(future) is none
  other = table.start(:give(1))
  expect run_steps(edit table) == [:give(1)] and table.collect(other) == :value(1)
}

fn promises(edit table: Numbers, count: Size) -> (List<Promise>, List<Future>) {
  var made = List<Promise>(), futures = List<Future>()
  for _ in 0..count {
    (promise, future) = table.promise()
    made.push(promise)
    futures.push(future)
  }

  (made, futures)
}

test "all gives the values in the order of its inputs" {
  var table = Numbers.new()
  (inputs, futures) = promises(edit table, 3)
  future = table.all(futures, :digits)
  for at in [2, 0, 1] {
    expect run_steps(edit table).is_empty() and table.settle(inputs[at], :value(at + 1))
  }

  expect run_steps(edit table) == [:digits] and table.collect(future) == :value(123)
  expect table.is_empty()
}

test "all fails at the first failure, and abandons the inputs that nothing else wants" {
  var table = Numbers.new()
  (inputs, futures) = promises(edit table, 3)
  table.detach(table.share(futures[2]))
  future = table.all(futures, :digits)
  expect table.settle(inputs[1], :error("no"))
  expect table.collect(future) == :failure(:error("no"))
  expect not table.is_wanted(inputs[0]) and table.is_wanted(inputs[2])
}

test "first_success passes over failures, until there's nothing else" {
  var table = Numbers.new()
  (inputs, futures) = promises(edit table, 2)
  future = table.first_success(futures)
  expect table.settle(inputs[1], :error("early")) and table.peek(future) is none
  if each(true, false) {
    expect table.settle(inputs[0], :value(5)) and table.collect(future) == :value(5)
  } else {
    expect table.settle(inputs[0], :error("late"))
    expect table.collect(future) == :failure(:error("late"))
  }

  expect table.is_empty()
}

test "a quorum takes the first values to arrive, and abandons the rest" {
  var table = Numbers.new()
  (inputs, futures) = promises(edit table, 4)
  future = table.quorum(2, futures, :digits)
  expect table.settle(inputs[3], :value(4)) and table.settle(inputs[2], :error("no"))
  expect table.settle(inputs[1], :value(2)) and not table.is_wanted(inputs[0])
  expect run_steps(edit table) == [:digits] and table.collect(future) == :value(24)
}

test "a quorum fails as soon as too few inputs remain" {
  var table = Numbers.new()
  (inputs, futures) = promises(edit table, 5)
  future = table.quorum(4, futures, :digits)
  expect table.settle(inputs[0], :error("one")) and table.peek(future) is none
  expect table.settle(inputs[4], :error("two"))
  expect table.collect(future) == :failure(:error("two")) and table.is_empty()
}

test "inputs that have already settled count in their order" {
  var table = Numbers.new()
  futures: List<Future> = [
    table.failed("no"),
    table.succeeded(1),
    table.succeeded(2),
    table.succeeded(3),
  ]
  future = table.quorum(2, futures, :digits)
  expect run_steps(edit table) == [:digits] and table.collect(future) == :value(12)
}

test "wanting no results succeeds at once, and wanting too many fails at once" {
  var table = Numbers.new()
  expect table.collect(table.first_success([])) == :failure(:too_few_inputs)
  too_many = table.quorum(each(2, 1 << 40), [table.start(:give(1))], :digits)
  expect table.collect(too_many) == :failure(:too_few_inputs)

  table.detach(table.all([], :digits))
  table.detach(table.quorum(0, [table.start(:give(1))], :digits))
  for _ in 0..2 { expect table.next_job()?.input == :values([]) }
  expect table.next_job() is none
}

test "one future can be several inputs" {
  var table = Numbers.new()
  input = table.start(:give(7))
  future = table.quorum(2, [table.share(input), table.share(input), input], :digits)
  expect run_steps(edit table) == [:give(7), :digits] and table.collect(future) == :value(77)
  expect table.is_empty()
}

test "pauses end in the order that they're due, and ties in the order that they were set" {
  sim.set_max_delay(0ms)
  var table = Numbers.new()
  for n, time in [30ms, 10ms, 30ms, 0ms, -1s] { table.detach(table.pause(time, :give(n))) }
  _ = tasks.sleep(1s)
  table.detach(table.start(:give(5)))
  expect table.fire_timers() is none
  expect run_steps(edit table) == [:give(3), :give(4), :give(5), :give(1), :give(0), :give(2)]
  expect table.is_empty()
}

test "a loop of your own is told how long it is until the next timer" {
  sim.set_max_delay(0ms)
  var table = Numbers.new()
  future = table.pause(100ms, :give(1))
  _ = tasks.sleep(40ms)
  expect table.fire_timers() == 60ms and table.next_job() is none
  _ = tasks.sleep(60ms)
  expect table.fire_timers() is none and run_steps(edit table) == [:give(1)]
  expect table.collect(future) == :value(1) and table.is_empty()
}

test "a pause that's abandoned leaves nothing behind, and never fires" {
  var table = Numbers.new()
  table.release(table.then(table.pause(each(1s, forever), :give(1)), :add(1)))
  expect table.is_empty()
  _ = tasks.sleep(1h)
  expect table.fire_timers() is none and table.next_job() is none
}

test "a timer fires when it's due and not a microsecond sooner" with Clock = ManualClock {} {
  var table = Numbers.new()
  time = each(1us, 1h, forever - 1us)
  table.detach(table.pause(time, :give(1)))
  Clock.time += time - 1us
  expect table.fire_timers() == 1us and table.next_job() is none
  Clock.time += 1us
  expect table.fire_timers() is none and run_steps(edit table) == [:give(1)]
}

test "a pause of forever never ends" with Clock = ManualClock {} {
  var table = Numbers.new()
  future = table.pause(each(forever, Duration.from_ms(Int.max_value())), :give(1))
  Clock.time = MonotonicTime.distant_future()
  expect table.fire_timers() is none and table.next_job() is none
  expect table.collect(future) is none and table.is_empty()
}

test "a limit has its future's outcome unchanged, even if its timer is late" (
  outcome: Outcome<Int, Text>,
) {
  var table = Numbers.new()
  (promise, future) = table.promise()
  limited = table.time_limit(each(1s, 1h, forever), future)
  _ = tasks.sleep(1m)
  expect table.settle(promise, match outcome {
    :value(value) => :value(value)
    :failure(failure) => :failure(failure)
  })

  expect table.slots_in_use() == 1 and table.graph.timers.is_empty()
  expect table.fire_timers() is none and table.collect(limited) == outcome and table.is_empty()
}

test "a limit that runs out abandons only the work that nothing else wants" {
  var table = Numbers.new()
  (promise, future) = table.promise()
  (short, long) = (table.time_limit(1s, table.share(future)), table.time_limit(1h, future))
  _ = tasks.sleep(1m)
  expect table.fire_timers() is not none and table.collect(short) == :failure(:timed_out)
  expect table.is_wanted(promise) and table.peek(long) is none
  _ = tasks.sleep(1h)
  expect table.fire_timers() is none and not table.is_wanted(promise)
  expect table.collect(long) == :failure(:timed_out) and table.is_empty()
}

test "a limit of zero or less is decided at once" {
  var table = Numbers.new()
  time = each(0s, -1s)
  expect table.collect(table.time_limit(time, table.succeeded(5))) == :value(5)
  (_, unused) = table.promise_with_cleanup(:give(1))
  expect table.collect(table.time_limit(time, unused)) == :failure(:timed_out)
  expect run_steps(edit table) == [:give(1)] and table.is_empty()
}

test "a limit that's abandoned leaves nothing behind, and never fires" {
  var table = Numbers.new()
  table.release(table.recover(table.time_limit(1s, table.pause(1h, :give(1))), :give(2)))
  expect table.is_empty()
  _ = tasks.sleep(2h)
  expect table.fire_timers() is none and table.next_job() is none
}

test "a loop under a limit still needs only a few slots" {
  var table = Numbers.new()
  future = table.time_limit(1h, table.start(:count_down(10_000)))
  expect run_steps(edit table).size == 20_001 and table.capacity() <= 5
  expect table.collect(future) == :value(0) and table.is_empty()
}

test "a limit ends a future that follows that limit" {
  var table = Numbers.new()
  (promise, future) = table.promise()
  limited = table.time_limit(1s, future)
  expect table.settle(promise, :follow(table.share(limited)))
  _ = tasks.sleep(1m)
  expect table.fire_timers() is none and table.collect(limited) == :failure(:timed_out)
  expect table.is_empty()
}

test "stopping the background runs no continuation, and keeps only the cleanup" {
  var table = Numbers.new()
  (promise, future) = table.promise_with_cleanup(:give(1))
  table.detach(table.after(table.time_limit(1h, future), :give(2)))
  expect table.stop_background() == 1
  expect not table.is_wanted(promise) and not table.settle(promise, :value(0))
  expect table.graph.timers.is_empty() and table.slots_in_use() == 1
  expect table.stop_background() == 0
  expect run_steps(edit table) == [:give(1)] and table.is_empty()
}

test "stopping the background spares the work behind it that something else waits for" {
  var table = Numbers.new()
  trunk = table.start(:give(1))
  table.detach(table.then(table.share(trunk), :add(1)))
  kept = table.then(trunk, :add(2))
  expect table.stop_background() == 1
  expect run_steps(edit table) == [:give(1), :add(2)]
  expect table.collect(kept) == :value(3) and table.is_empty()
}

test "a detached future that a handle needs outlasts the stop, but not that handle" {
  var table = Numbers.new()
  (promise, kept) = table.promise()
  table.detach(table.share(kept))
  expect table.stop_background() == 0
  expect table.is_wanted(promise)
  if each(true, false) {
    expect table.settle(promise, :value(1)) and table.collect(kept) == :value(1)
  } else {
    table.release(kept)
  }

  expect table.is_empty()
}

test "stopping the background spares what a cleanup follows, even if that's detached too" {
  var table = Numbers.new()
  table.release(table.promise_with_cleanup(:give(1)).1)
  cleanup = table.next_job() else panic("a step is ready")
  followed = table.start(:give(2))
  table.detach(table.share(followed))
  table.detach(table.start(:give(3)))
  expect table.settle(cleanup.promise, :follow(followed))
  expect table.stop_background() == 1
  expect run_steps(edit table) == [:give(2)] and table.is_empty()
}

test "a stop counts each detached future once, even if it's behind another" {
  var table = Numbers.new()
  expect table.stop_background() == 0
  for _ in 0..3 { table.detach(table.start(:give(0))) }
  first = table.start(:give(1))
  for _ in 0..2 { table.detach(table.share(first)) }
  table.detach(table.all([table.then(first, :add(1)), table.pause(1h, :give(2))], :digits))
  table.detach(table.succeeded(3))
  expect table.stop_background() == 5 and table.is_empty()
}

test "a stop counts the futures that follow the same work apart, whenever they were detached" {
  var table = Numbers.new()
  (_, followed) = table.promise()
  (early, detached) = table.promise()
  table.detach(detached)
  expect table.settle(early, :follow(table.share(followed)))
  (late, held) = table.promise()
  expect table.settle(late, :follow(followed)) and table.slots_in_use() == 1
  table.detach(table.share(held))
  table.detach(held)
  expect table.stop_background() == 2 and table.is_empty()
}

test "a stop counts followers apart that were detached before any shared future was" {
  var table = Numbers.new()
  (_, followed) = table.promise()
  (followers, futures) = promises(edit table, 2)
  for future in take futures { table.detach(future) }
  for follower in followers {
    expect table.settle(follower, :follow(table.share(followed)))
  }

  table.detach(table.share(followed))
  table.detach(followed)
  expect table.stop_background() == 3 and table.is_empty()
}

test "a stop doesn't count a follower that a handle needs, though its slot is recycled" {
  var table = Numbers.new()
  (promise, kept) = table.promise()
  table.detach(table.share(kept))
  expect table.settle(promise, :follow(table.start(:give(1))))
  expect table.stop_background() == 0 and table.slots_in_use() == 1
  expect run_steps(edit table) == [:give(1)] and table.collect(kept) == :value(1)
}

test "a stop doesn't count a cycle, and gets past it" {
  var table = Numbers.new()
  (promise, future) = table.promise()
  expect table.settle(promise, :follow(table.share(future)))
  table.detach(future)
  table.detach(table.start(:give(1)))
  expect table.stop_background() == 1 and table.slots_in_use() == 1 and table.next_job() is none
}

test "a wait leaves nothing behind, whether or not its future settles" {
  var table = Numbers.new()
  (promise, future) = table.promise()
  expect not table.watch(future, tasks.Notify.new(), 0)
  is_settled = each(true, false)
  if is_settled { expect table.settle(promise, :value(1)) }
  expect (table.end_watch(future) is not none) == is_settled and table.is_empty()
}

test "a worker leaves nothing behind, whether its step is abandoned or interrupted" {
  var table = Numbers.new()
  crew = table.form_crew(1, 0)
  worker = table.enlist(crew)
  future = table.start(:give(1))
  expect table.take_place(crew) == true
  some(:run(job)) = table.next_turn(worker) else panic("a step is ready")
  reply: Reply<Int, Text> = :follow(table.start(:give(2)))
  if each(true, false) {
    table.release(future)
    expect table.is_abandoned(worker)
      and table.finish(worker, job.promise, reply, true) is :abandoned
  } else {
    expect table.interrupt(worker, job.promise, reply) is :rest
    expect table.collect(future) == :failure(:interrupted)
  }

  expect not table.is_abandoned(worker)
  table.dismiss(worker)
  table.disband(crew)
  expect table.is_empty()
}

locked port Futures = Numbers

// tests/workers/examples.tests has the harm that this prevents, and passes either way. That's
// because `wait_for_item` wakes one other task when it's canceled, though it doesn't promise to.
test "a call of work that's canceled wakes all the other workers"
    with Futures = Numbers.new(), TaskNote = notes.Notes {} {
  (endings, _) = tasks.all(
    () => tasks.map_index(3, _ => Futures.work_signal().wait(1h)),
    () => tasks.within(1s, () => work(Futures, (_, _) => :value(0), max_steps: 1)),
  )

  expect endings == [:woke, :woke, :woke]
}

test "a handle or a promise from another table panics, and doesn't reach a stranger's future" {
  sim.allow_panics(1)
  is_promise = each(true, false)
  expect tasks.isolated(() => {
    var ours = Numbers.new(), theirs = Numbers.new()
    (_, own_future) = ours.promise()
    (promise, future) = theirs.promise()
    if is_promise { _ = ours.settle(promise, :value(1)) } else { ours.release(future) }
    ours.release(own_future)
  }) fails tasks.StopReport { reason: :panic, .. }
}

// Only a bug in the table could make such a handle, since users can't copy or build one.
test "a handle that has been given up panics" {
  sim.allow_panics(1)
  is_input = each(true, false)
  expect tasks.isolated(() => {
    var table = Numbers.new()
    future = table.start(:give(1))
    stale = Future { table: future.table, link: future.link, stop_key: future.stop_key }
    table.release(future)
    if is_input { table.detach(table.all([stale], :digits)) } else { table.release(stale) }
  }) fails tasks.StopReport { reason: :panic, .. }
}

test "a failure prints its error, or says what happened" {
  expect "{Failure<Text>.error("sold out")}" == "sold out"
  expect "{Failure<Text>.too_few_inputs}" == "a combinator wanted more results than it had inputs"
  expect "{Failure<Text>.interrupted}" == "a step or a wait was canceled"
  expect "{Failure<Text>.timed_out}" == "the wait for a future timed out"
}
