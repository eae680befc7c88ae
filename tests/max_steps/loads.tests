// Generated steps that sleep and wait in any mix. They keep their own count of who's outside
// `wait`, and that alone decides whether a queued step should start.

import futures { Future, Reply, Table }
import sim
import tasks
import /tests/support/notes { Notes }

type Ticks = Int where 0 <= it <= 5
type Limit = Int where 1 <= it <= 3

type Act =
  | sleep(Ticks)
  | time_out(Ticks)
  // It waits for a new step, which sleeps.
  | delegate(Ticks)
  | delegate_in_isolation(Ticks)
  | delegate_twice(Ticks, Ticks)
  | delegate_and_sleep(Ticks, Ticks)
  // A panic ends the `isolated` call that it's waiting in.
  | crash_in_wait(Ticks)

data Step { id: Int, acts: List<Act> }

locked port Futures = Table<Int, Text, Step>

// `waits` has each step that's under way, and how many of its tasks are in `wait`.
type Tally { last_id: Int = 0, queued: Int = 0, waits: Map<Int, Int> = Map() }

fn Tally.queue(edit self) -> Int {
  @queued += 1
  @last_id += 1
  @last_id
}

fn Tally.begin(edit self, id: Int) {
  @queued -= 1
  @waits[id] = 0
}

fn Tally.add_waits(edit self, id: Int, count: Int) { @waits.get_or_insert(id, 0) += count }
fn Tally.end(edit self, id: Int) { _ = @waits.swap_remove(id) }
fn Tally.counted(self) -> Int { @waits.count((_, waits) => waits == 0) }
fn Tally.has_queued(self) -> Bool { @queued > 0 }

locked port Census = Tally { queue, begin, add_waits, end, counted, has_queued }

with futures.TaskNote = Notes {}
with Futures = Table<Int, Text, Step>.new(), Census = Tally {}

// Steps act at even milliseconds, so all is still at the odd ones.
fn time(ticks: Ticks) -> Duration { 2ms * ticks }

fn start(take acts: List<Act>) -> Future { Futures.start(Step { id: Census.queue(), acts }) }

fn wait_as(id: Int, take future: Future, timeout: Duration = forever) {
  Census.add_waits(id, 1)
  _ = futures.wait(Futures, future, timeout) catch _ { 0 }
  Census.add_waits(id, -1)
}

fn delegate(id: Int, ticks: Ticks) { wait_as(id, start([:sleep(ticks)])) }

fn carry_out(id: Int, act: Act) {
  match act {
    :sleep(ticks) => { _ = tasks.sleep(time(ticks)) }
    :time_out(ticks) => wait_as(id, Futures.promise().1, time(ticks))
    :delegate(ticks) => delegate(id, ticks)
    :delegate_in_isolation(ticks) => tasks.isolated(() => delegate(id, ticks)) catch _ {}
    :delegate_twice(first, second) => {
      _ = tasks.all(() => delegate(id, first), () => delegate(id, second))
    }
    :delegate_and_sleep(first, second) => {
      _ = tasks.all(() => delegate(id, first), () => tasks.sleep(time(second)))
    }
    :crash_in_wait(ticks) => {
      Census.add_waits(id, 1)
      tasks.isolated(
        () => tasks.cancel_when(
          () => {
            _ = futures.wait(Futures, Futures.promise().1) catch _ { 0 }
          },
          () => if tasks.sleep(time(ticks)) == :woke { panic("a bug") },
        )
      ) catch _ {}

      Census.add_waits(id, -1)
    }
  }
}

fn perform(step: Step, limit: Size) -> Reply<Int, Text> {
  expect Census.counted() < limit
  Census.begin(step.id)
  for act in step.acts { carry_out(step.id, act) }
  Census.end(step.id)
  :value(0)
}

// Each step also has a task outside any step that waits for it.
fn run_load(scripts: [List<Act>], limit: Size) {
  sim.allow_panics(scripts.sum(acts => acts.count(act => act is :crash_in_wait(_))))
  _ = tasks.all(
    () => {
      tasks.each_index(scripts.size, at => {
        expect (futures.wait(Futures, start(scripts[at]), 1h) catch _ { -1 }) == 0
      })

      Futures.close()
    },
    () => futures.work(Futures, (step, _) => perform(step, limit), max_steps: limit),
  )

  expect Futures.slots_in_use() == 0
}

// With more, the clock could creep (clocks.tests).
fn is_small(scripts: [List<Act>]) -> Bool { scripts.sum(acts => 1 + acts.size) <= 64 }

// A creep can reach an odd millisecond while the steps are still acting. So under a large load, a
// queued step has until the clock next moves to start.
fn expect_no_step_held_up(limit: Size, may_creep: Bool) {
  look = Clock.monotonic()
  while Census.has_queued() and Census.counted() < limit {
    _ = tasks.sleep(0s)
    expect may_creep and Clock.monotonic() == look
  }
}

fn run_load_with_no_step_held_up(scripts: [List<Act>], limit: Size) {
  sim.set_max_delay(0ms)
  tasks.cancel_when(
    () => run_load(scripts, limit),
    () => {
      _ = tasks.sleep(1ms)
      while tasks.sleep(2ms) == :woke { expect_no_step_held_up(limit, not is_small(scripts)) }
    },
  )
}

test "a step stays queued only while max_steps are outside wait" (
  scripts: List<List<Act>>,
  limit: Limit,
) {
  run_load_with_no_step_held_up(scripts, limit)
}

type FewScripts = List<List<Act>> where is_small(it)

test "a step isn't held up under a limit that's seldom or never reached" (
  scripts: FewScripts,
  is_unlimited: Bool,
) {
  run_load_with_no_step_held_up(scripts, if is_unlimited { tasks.unlimited } else { 8 })
}

test "in any order of tasks, every step ends and none starts over the limit" (
  scripts: [[Act; 2]; 3],
  limit: Limit,
) {
  simulate(only: [], () => run_load(scripts.map(acts => acts.list()), limit))
}

test "a step isn't held up under a load that makes the clock creep" {
  acts: List<Act> = [:crash_in_wait(1), :delegate_and_sleep(0, 0), :time_out(0), :delegate(0)]
  run_load_with_no_step_held_up(List.filled(200, acts), 1)
}
