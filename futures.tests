type Step = give(Int) | add(Int) | refuse(Text) | count_down(Int)
type Numbers = Table<Int, Text, Step>

// Runs steps until none is ready, and returns them in the order that they ran.
fn run_steps(edit table: Numbers) -> List<Step> {
  var ran = List<Step>()
  while table.next_job() is some(job) {
    reply: Reply<Int, Text> = match (job.step, job.input) {
      (:give(n), _) => :value(n)
      (:add(n), :value(value)) => :value(value + n)
      (:add(_), _) => :error("no value")
      (:refuse(why), _) => :error(why)
      (:count_down(0), _) => :value(0)
      (:count_down(n), _) => :follow(table.then(table.start(:give(n)), :count_down(n - 1)))
    }

    expect table.settle(job.promise, reply)
    ran.push(job.step)
  }

  ran
}

test "a future settles once" {
  var table = Numbers.new()
  (promise, future) = table.promise()
  expect table.peek(future) is none
  expect table.settle(promise, :value(1))
  expect not table.settle(promise, :value(2)) and not table.settle(promise, :error("late"))
  expect table.collect(future) == :value(1)
  expect table.slots_in_use() == 0
}

test "a future can begin settled" {
  var table = Numbers.new()
  expect table.collect(table.succeeded(7)) == :value(7)
  expect table.collect(table.failed("no")) == :failure(:error("no"))
}

test "each handle gets the result, whenever it was shared" {
  var table = Numbers.new()
  (promise, first) = table.promise()
  early = table.share(first)
  expect table.settle(promise, :error("no"))
  late = table.share(first)
  handles: List<Future> = [first, early, late]
  for future in take handles { expect table.collect(future) == :failure(:error("no")) }
}

test "a promise is wanted until its last handle goes" {
  var table = Numbers.new()
  (promise, first) = table.promise()
  second = table.share(first)
  table.release(first)
  expect table.is_wanted(promise)
  expect table.collect(second) is none
  expect not table.is_wanted(promise) and not table.settle(promise, :value(1))
}

test "an old promise can't settle the next future in its slot" {
  var table = Numbers.new()
  (stale, abandoned) = table.promise()
  table.release(abandoned)
  (fresh, future) = table.promise()
  expect fresh.slot == stale.slot and table.capacity() == 1
  expect not table.settle(stale, :value(1)) and table.peek(future) is none
}

test "each step of a chain gets the value of the one before" {
  var table = Numbers.new()
  future = table.then(table.then(table.start(:give(1)), :add(10)), :add(100))
  expect run_steps(edit table) == [:give(1), :add(10), :add(100)]
  expect table.collect(future) == :value(111) and table.slots_in_use() == 0
}

test "a failure skips to the next recover, and a value skips that" {
  var table = Numbers.new()
  skipped = table.then(table.start(:refuse("no")), :add(1))
  future = table.recover(table.recover(table.share(skipped), :give(2)), :give(3))
  expect run_steps(edit table) == [:refuse("no"), :give(2)]
  expect table.collect(skipped) == :failure(:error("no")) and table.collect(future) == :value(2)
}

test "after is given either outcome" {
  var table = Numbers.new()
  table.detach(table.after(table.succeeded(1), :give(0)))
  table.detach(table.after(table.failed("no"), :give(0)))
  expect table.next_job()?.input == :value(1)
  expect table.next_job()?.input == :failure(:error("no"))
}

test "continuations run once and in order, if attached before, during or after a step" {
  var table = Numbers.new()
  future = table.start(:give(1))
  (second, first) = (table.share(future), table.share(future))
  table.detach(table.then(first, :add(1)))
  job = table.next_job() else panic("a step is ready")
  table.detach(table.then(second, :add(2)))
  expect table.settle(job.promise, :value(1))
  table.detach(table.then(future, :add(3)))
  expect run_steps(edit table) == [:add(1), :add(2), :add(3)]
  expect table.slots_in_use() == 0
}

test "abandoning stops at a future that something else waits for" {
  var table = Numbers.new()
  trunk = table.start(:give(1))
  branch = table.then(table.then(table.share(trunk), :add(1)), :add(2))
  kept = table.then(trunk, :add(3))
  table.release(branch)
  expect run_steps(edit table) == [:give(1), :add(3)]
  expect table.collect(kept) == :value(4)
}

test "an abandoned step leaves the queue, and a running one is no longer wanted" {
  var table = Numbers.new()
  running = table.start(:give(1))
  job = table.next_job() else panic("a step is ready")
  table.release(table.then(table.succeeded(1), :add(1)))
  table.release(running)
  expect table.next_job() is none and table.slots_in_use() == 0
  expect not table.settle(job.promise, :value(1))
}

test "a promise's cleanup runs only if it's abandoned unused" {
  var table = Numbers.new()
  (promise, used) = table.promise_with_cleanup(:give(1))
  (_, unused) = table.promise_with_cleanup(:give(2))
  expect table.settle(promise, :value(0))
  table.release(used)
  table.release(table.then(unused, :add(1)))
  expect run_steps(edit table) == [:give(2)] and table.slots_in_use() == 0
}

type Ending = succeed | refuse | abandon

// test/ has the same chains at a million steps.
test "a long chain needs no stack, however it ends" {
  length = 100_000
  var table = Numbers.new()
  (promise, head) = table.promise()
  var tail = head
  for _ in 0..length { tail = table.then(tail, :add(1)) }
  match each(Ending.all) {
    :succeed => {
      expect table.settle(promise, :value(0)) and run_steps(edit table).size == length
      expect table.collect(tail) == :value(length)
    }
    :refuse => {
      expect table.settle(promise, :error("no"))
      expect table.collect(tail) == :failure(:error("no"))
    }
    :abandon => table.release(tail)
  }

  expect table.slots_in_use() == 0 and not table.is_wanted(promise)
}

test "a loop needs only a few slots, however many wait for it" {
  var table = Numbers.new()
  future = table.start(:count_down(10_000))
  others = List.filled_by(each(0, 3), _ => table.share(future))
  expect run_steps(edit table).size == 20_001
  expect table.capacity() <= 4
  for other in take others { expect table.collect(other) == :value(0) }
  expect table.collect(future) == :value(0) and table.slots_in_use() == 0
}

test "a loop recycles the rounds that were watched for a while" {
  var table = Numbers.new()
  (first, future) = table.promise()
  var promise = first, watched = table.share(future)
  for _ in 0..100 {
    (next, round) = table.promise()
    shared = table.share(round)
    expect table.settle(promise, :follow(round))
    table.release(replace(edit watched, shared))
    promise = next
  }

  expect table.capacity() == 2
  expect table.settle(promise, :value(1)) and table.collect(future) == :value(1)
}

test "following uses up the promise, and abandoning reaches the future that's followed" {
  var table = Numbers.new()
  (outer, future) = table.promise_with_cleanup(:give(1))
  (inner, followed) = table.promise_with_cleanup(:give(2))
  expect table.settle(outer, :follow(followed)) and not table.settle(outer, :value(1))
  expect table.is_wanted(inner)
  table.release(future)
  expect run_steps(edit table) == [:give(2)]
}

test "a reply that comes too late has its future released" {
  var table = Numbers.new()
  (promise, future) = table.promise()
  table.release(future)
  expect not table.settle(promise, :follow(table.start(:give(1))))
  expect table.slots_in_use() == 0
}

test "a future that follows itself never settles, and harms no other" {
  var table = Numbers.new()
  (promise, future) = table.promise()
  expect table.settle(promise, :follow(table.share(future)))
  expect table.collect(future) is none
  other = table.start(:give(1))
  expect run_steps(edit table) == [:give(1)] and table.collect(other) == :value(1)
}
