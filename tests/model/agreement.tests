// Makes the same calls on a table and on the model, and compares all that a user can see.

import futures { Failure, Future, Input, Promise, Reply, Table }
import random
import /tests/support/clocks { ManualClock }
import ./model { Candidate, Combinator, Kind, Model }

with Clock = ManualClock {}

// They're close together, so that many timers tie.
const times: List<Duration> = [-1s, 0s, 1s, 1s, 2s, 2s, 3s, 10s, forever]

// A u8 picks one of the handles, promises or times.
type Action =
  | promise(Bool)
  | start
  | succeeded
  | failed
  | share(u8)
  | release(u8)
  | collect(u8)
  | detach(u8)
  | stop_background
  | chain(Kind, u8)
  | all(List<u8>)
  | first_success(List<u8>)
  | quorum(u8, List<u8>)
  | pause(u8)
  | time_limit(u8, u8)
  | tick
  | fire_timers
  | take_jobs
  | succeed(u8)
  | refuse(u8)
  | pass_on(u8, Failure<Int>)
  | follow(u8, u8)

// A step is named after the future that it was made for.
type Step = step(Int) | cleanup(Int)

// `handles` lines up with the model's `held`.
type Pair {
  table: Table<Int, Int, Step>,
  model: Model = Model {},
  handles: List<Future> = [],
  promises: List<(Promise, Int)> = [],
  followers: List<Int> = [],
}

fn Pair.give_up(edit self, pick: u8) -> (Future, Int)? {
  if @handles.is_empty() { return none }
  at = Int(pick) % @handles.size
  (@handles.remove(at), @model.held.remove(at))
}

fn Pair.give_up_inputs(edit self, picks: [u8]) -> (List<Future>, List<Int>) {
  var handles = List<Future>(), ids = List<Int>()
  for pick in picks {
    (handle, id) = @give_up(pick) else break
    handles.push(handle)
    ids.push(id)
  }

  (handles, ids)
}

fn Pair.act(edit self, action: Action) {
  new = @model.nodes.size
  now = @model.now
  match action {
    :promise(has_cleanup) => {
      (promise, future) = if has_cleanup {
        @table.promise_with_cleanup(:cleanup(new))
      } else {
        @table.promise()
      }

      @promises.push((promise, new))
      @add(future, :open(has_cleanup))
    }
    :start => @add(@table.start(:step(new)), :ready(:nothing, []))
    :succeeded => @add(@table.succeeded(now), :done(:value(now), now))
    :failed => @add(@table.failed(now), :done(:failure(:error(now)), now))
    :share(pick) => if not @handles.is_empty() {
      at = Int(pick) % @handles.size
      @handles.push(@table.share(@handles[at]))
      @model.held.push(@model.held[at])
    }
    :release(pick) => if @give_up(pick) is some((handle, _)) { @table.release(handle) }
    :collect(pick) => if @give_up(pick) is some((handle, id)) {
      expect @table.collect(handle) == @model.outcome(id)
    }
    :detach(pick) => if @give_up(pick) is some((handle, id)) {
      @table.detach(handle)
      @model.detached.push(id)
    }
    :stop_background => {
      (fewest, most) = @model.stop_background()
      expect fewest <= @table.stop_background() <= most
    }
    :chain(kind, pick) => if @give_up(pick) is some((handle, id)) {
      future = match kind {
        :then => @table.then(handle, :step(new))
        :recover => @table.recover(handle, :step(new))
        :after => @table.after(handle, :step(new))
      }

      @add(future, :chained(kind, id))
    }
    :all(picks) => {
      (handles, inputs) = @give_up_inputs(picks)
      @add_combinator(@table.all(handles, :step(new)), inputs.size, inputs, has_step: true)
    }
    :first_success(picks) => {
      (handles, inputs) = @give_up_inputs(picks)
      @add_combinator(@table.first_success(handles), 1, inputs, has_step: false)
    }
    :quorum(pick, picks) => {
      (handles, inputs) = @give_up_inputs(picks)
      wanted = Int(pick) % (inputs.size + 2)
      @add_combinator(@table.quorum(wanted, handles, :step(new)), wanted, inputs, has_step: true)
    }
    :pause(pick) => {
      time = times[Int(pick) % times.size]
      future = @table.pause(time, :step(new))
      @add(future, if time <= 0s { :ready(:nothing, []) } else { :paused(@model.due_after(time)) })
    }
    :time_limit(pick, other) => if @give_up(other) is some((handle, id)) {
      time = times[Int(pick) % times.size]
      has_settled = @model.outcome(id) is not none
      node: model.Node = if time <= 0s and not has_settled {
        :done(:failure(:timed_out), now)
      } else {
        :limited(id, @model.due_after(time))
      }

      // A limit on a future that has settled may share its slot.
      if has_settled { @followers.push(new) }
      @add(@table.time_limit(time, handle), node)
    }
    :tick => {
      Clock.time += 1s
      @model.seconds += 1
    }
    :fire_timers => expect @table.fire_timers() == @model.fire_timers()
    :take_jobs => @take_jobs()
    :succeed(pick) => @settle(pick, :value(now), :done(:value(now), now))
    :refuse(pick) => @settle(pick, :error(now), :done(:failure(:error(now)), now))
    :pass_on(pick, failure) => @settle(pick, :failure(failure), :done(:failure(failure), now))
    :follow(pick, other) => if not @promises.is_empty() and @give_up(other) is some((handle, id)) {
      @settle(pick, :follow(handle), :following(id))
    }
  }

  @model.update()
  @compare()
}

fn Pair.add(edit self, take future: Future, take node: model.Node) {
  @handles.push(future)
  @model.add(node)
}

fn Pair.add_combinator(edit self, take future: Future, wanted: Int, inputs: [Int], has_step: Bool) {
  @add(future, :combining(Combinator { wanted, inputs, has_step, made_at: @model.now }))
}

// Picks from the newest promises, so that most are still open and some aren't.
fn Pair.settle(edit self, pick: u8, take reply: Reply<Int, Int>, take node: model.Node) {
  if @promises.is_empty() { return }
  recent = @promises.last_items(8)
  (promise, id) = recent[Int(pick) % recent.size]
  is_open = @model.nodes[id] is :open(_)
  expect @table.settle(promise, reply) == is_open
  if not is_open { return }
  if node is :following(_) { @followers.push(id) }
  @model.nodes[id] = node
}

// Every step that's ready is handed out once, in its turn and with the right input, and no other
// is.
fn Pair.take_jobs(edit self) {
  var expected = Map<Step, (Int, Input<Int, Int>)>()
  for id, node in @model.nodes {
    if node is :ready(input, _) {
      step: Step = if @model.cleanups.get(id) is some(of) { :cleanup(of) } else { :step(id) }
      expected[step] = (id, input)
    }
  }

  while @table.next_job() is some(job) {
    (id, input) = expected.swap_remove(job.step) else panic("this step isn't ready")
    expect not expected.any((_, (other, _)) => @model.goes_first(other, id))
    if @model.ties.get(id) is some(candidates) and input is :values(wanted) {
      expect job.input is :values(got) and got.size == wanted.size and can_choose(got, candidates)
    } else {
      expect job.input == input
    }

    @model.nodes[id] = :open(false)
    @promises.push((job.promise, id))
  }

  expect expected.is_empty()
}

// Whether the values are the candidates, in order, but for some of those that tied.
fn can_choose(values: [Int], candidates: [Candidate]) -> Bool {
  first = candidates.first() else return values.is_empty()
  (values.first() == first.value and can_choose(values[1..], candidates[1..]))
    or (first.is_tied and can_choose(values, candidates[1..]))
}

fn Pair.compare(self) {
  for at, handle in @handles {
    expect @table.peek(handle) == @model.outcome(@model.held[at])
  }

  for (promise, id) in @promises {
    expect @table.is_wanted(promise) == (@model.nodes[id] is :open(_))
  }

  // A future that follows another may share its slot, even once both have settled. After a tie, a
  // step that's queued may hold other slots than in the model, but never more than one for each
  // input that tied.
  alive = @model.nodes.count(node => node != :gone)
  ties = @model.ties
    .filter((id, _) => @model.nodes[id] is :ready(_, _))
    .values()
    .sum(candidates => candidates.count(candidate => candidate.is_tied))
  followers = @followers.count(id => @model.nodes[id] != :gone)
  expect alive - followers - ties <= @table.slots_in_use() <= alive + ties
}

test "the table agrees with the model" (actions: List<Action>) {
  var pair = Pair { table: Table.new() }
  for action in actions { pair.act(action) }
  pair.act(:take_jobs)
}

fn random_action(edit rng: random.Rng) -> Action {
  pick = u8(rng.below(256))
  picks = List.filled_by(rng.below(5), _ => u8(rng.below(256)))
  match rng.below(28) {
    0..=3 => :promise(rng.below(2) == 0)
    4 => :start
    5 => if rng.below(2) == 0 { :succeeded } else { :failed }
    6..=11 => :share(pick)
    12 => :release(pick)
    13 => if rng.below(2) == 0 { :collect(pick) } else { :detach(pick) }
    14..=16 => :chain(Kind.all[rng.below(3)], pick)
    17 => :all(picks)
    18 => :first_success(picks)
    19 => :quorum(pick, picks)
    20 => :take_jobs
    21..=22 => :succeed(pick)
    23 => :refuse(pick)
    else => :follow(pick, u8(rng.below(256)))
  }
}

// Generated lists are short, and seldom build a deep graph with shared branches.
test "the table agrees with the model over a long run" (seed: u32) {
  var pair = Pair { table: Table.new() }, rng = random.new(seed)
  for _ in 0..200 { pair.act(random_action(edit rng)) }
  while not pair.handles.is_empty() { pair.act(:release(0)) }
  pair.act(:take_jobs)
}

// Those runs seldom have several continuations and followers in line for one future.
test "the table agrees with the model on a few crowded futures" (seed: u32) {
  var pair = Pair { table: Table.new() }, rng = random.new(seed)
  for _ in 0..4 { pair.act(:promise(false)) }
  for _ in 0..16 {
    if pair.handles.is_empty() { break }
    pick = u8(rng.below(256))
    newest = u8(pair.handles.size)
    if rng.below(4) == 0 {
      pair.act(:release(pick))
      continue
    }

    pair.act(:share(pick))
    if rng.below(2) == 0 {
      pair.act(:follow(u8(rng.below(4)), newest))
    } else {
      pair.act(:chain(:after, newest))
      pair.act(:detach(newest))
    }
  }

  for promise in 0..4 { pair.act(:succeed(u8(promise))) }
  pair.act(:take_jobs)
}

fn random_timing(edit rng: random.Rng) -> Action {
  match rng.below(5) {
    0 => :tick
    1 => :fire_timers
    2 => :pause(u8(rng.below(256)))
    else => :time_limit(u8(rng.below(256)), u8(rng.below(256)))
  }
}

test "the table agrees with the model over a long run with timers" (seed: u32) {
  var pair = Pair { table: Table.new() }, rng = random.new(seed)
  for _ in 0..200 {
    pair.act(if rng.below(2) == 0 { random_timing(edit rng) } else { random_action(edit rng) })
  }

  while not pair.handles.is_empty() { pair.act(:release(0)) }
  pair.act(:fire_timers)
  pair.act(:take_jobs)
}

// Those runs detach few futures, and the generated lists seldom stop any that share their work.
test "the table agrees with the model over a long run with stops" (seed: u32) {
  var pair = Pair { table: Table.new() }, rng = random.new(seed)
  for _ in 0..200 {
    pair.act(match rng.below(24) {
      0 => :stop_background
      1..=5 => :detach(u8(rng.below(256)))
      6..=8 => random_timing(edit rng)
      else => random_action(edit rng)
    })
  }

  while not pair.handles.is_empty() { pair.act(:detach(0)) }
  pair.act(:stop_background)
  pair.act(:take_jobs)
}
