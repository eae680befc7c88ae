// A slow and obvious version of the table, written from the spec. It never recycles anything, and
// after each call it applies the rules to every future until nothing changes.

import futures { Input, Outcome }

pub type Kind = then | recover | after

pub type Node =
  // A promise or a running step, and whether it has a cleanup.
  | open(Bool)
  | chained(Kind, Int)
  | following(Int)
  | combining(Combinator)
  // A pause, and the second at which it's due, unless it never is.
  | paused(Int?)
  // A time limit's input, and when it's due.
  | limited(Int, Int?)
  // A step that's ready, with its input and the futures that this came from.
  | ready(Input<Int, Int>, List<Int>)
  // The outcome, and when it arrived.
  | done(Outcome<Int, Int>, Int)
  | gone

pub data Combinator { wanted: Int, inputs: List<Int>, has_step: Bool, made_at: Int }

pub data Wait { input: Int, since: Int, is_following: Bool }

pub data Candidate { value: Int, is_tied: Bool }

// A future is its position in `nodes`. `held` has one for each handle.
pub data Model {
  nodes: List<Node> = [],
  held: List<Int> = [],
  detached: List<Int> = [],
  // The cleanup of each abandoned promise, by the future that it runs as.
  cleanups: Map<Int, Int> = Map(),
  // What each future began to wait for, and when. A combinator isn't listed.
  waits: Map<Int, Wait> = Map(),
  // When each step became ready.
  ready_at: Map<Int, Int> = Map(),
  // The inputs that each quorum had to choose from, if one call settled more than it wanted.
  ties: Map<Int, List<Candidate>> = Map(),
  // This counts calls, and `seconds` is the time on the clock.
  now: Int = 0,
  seconds: Int = 0,
}

pub fn Model.add(edit self, take node: Node) {
  @held.push(@nodes.size)
  @nodes.push(node)
}

pub fn Model.outcome(self, id: Int) -> Outcome<Int, Int>? {
  if @nodes[id] is :done(outcome, _) { outcome } else { none }
}

// Applies the rules after a call.
pub fn Model.update(edit self) {
  for id, node in @nodes {
    if node is :chained(_, input) | :following(input) | :limited(input, _) and not @waits.has(id) {
      @waits[id] = Wait { input, since: @now, is_following: node is not :chained(_, _) }
    }
  }

  combining = @nodes
  var before = List<Node>()
  while before != @nodes {
    before = @nodes
    for id in 0..@nodes.size {
      if @advanced(@nodes[id]) is some(node) { @nodes[id] = node }
    }
  }

  for id, node in combining {
    if node is :combining(combinator) and @nodes[id] is :ready(_, _) {
      if @find_tie(combinator) is some(candidates) { @ties[id] = candidates }
    }
  }

  while @find_unwanted() is some(id) {
    if @nodes[id] is :open(true) {
      @cleanups[@nodes.size] = id
      @detached.push(@nodes.size)
      @nodes.push(:ready(:nothing, []))
    }

    @nodes[id] = :gone
  }

  for id, node in @nodes {
    if node is :ready(_, _) and not @ready_at.has(id) { @ready_at[id] = @now }
  }

  @now += 1
}

// Returns the second at which a timer that's set now is due.
pub fn Model.due_after(self, time: Duration) -> Int? {
  if time == forever { none } else { @seconds + time.seconds() }
}

// Fires the timers that are due, one at a time, and returns the time until the next.
pub fn Model.fire_timers(edit self) -> Duration? {
  loop {
    var timers = List<(Int, Int)>()
    for id, node in @nodes {
      if node is :paused(some(due)) | :limited(_, some(due)) { timers.push((due, id)) }
    }

    (due, id) = try timers.min()
    if due > @seconds { return Duration.from_seconds(due - @seconds) }
    is_pause = @nodes[id] is :paused(_)
    @nodes[id] = if is_pause { :ready(:nothing, []) } else { :done(:failure(:timed_out), @now) }
    @update()
  }
}

// Gives up the detached futures, but not the cleanups. Returns the fewest and the most that may be
// counted as stopped.
pub fn Model.stop_background(edit self) -> (Int, Int) {
  before = @nodes
  background = Set.of(@detached.filter(id => not @cleanups.has(id)))
    .filter(id => before[id] is not (:done(_, _) | :gone))
  @detached.retain(id => not background.has(id))
  @update()
  stopped = background.filter(id => @nodes[id] == :gone)
  (stopped.count(id => not @only_followed_wanted_work(before, id)), stopped.size)
}

fn Model.only_followed_wanted_work(self, before: [Node], id: Int) -> Bool {
  before[id] is :following(input)
    and (@nodes[input] != :gone or @only_followed_wanted_work(before, input))
}

// Whether one step has to be handed out before another.
pub fn Model.goes_first(self, one: Int, other: Int) -> Bool {
  if @ready_at[one] != @ready_at[other] { return @ready_at[one] < @ready_at[other] }

  // One call made both ready, so what counts is which began to wait first for the same future.
  if @waits.get(other) is some(wait) and @waits_through(one, wait.input) is some(waits) {
    if waits.all(earlier => earlier.since < wait.since) { return true }
  }

  if @waits.get(one) is some(wait) and @waits_through(other, wait.input) is some([.., last]) {
    return wait.since < last.since
  }

  false
}

// Returns the waits that lead from a continuation to `target`, if only followers are in between.
fn Model.waits_through(self, continuation: Int, target: Int) -> List<Wait>? {
  var wait = try @waits.get(continuation), path = List<Wait>()
  loop {
    path.push(wait)
    if wait.input == target { return path }
    wait = try @waits.get(wait.input)
    if not wait.is_following { return none }
  }
}

fn Model.find_unwanted(self) -> Int? {
  var wanted = Set.of(@held)
  wanted.extend(@detached.filter(id => @outcome(id) is none))
  for node in @nodes {
    match node {
      :chained(_, input) | :following(input) | :limited(input, _) => wanted.extend([input])
      :combining(combinator) => wanted.extend(combinator.inputs)
      :ready(_, inputs) => wanted.extend(inputs)
      :open(_) | :paused(_) | :done(_, _) | :gone => {}
    }
  }

  for id, node in @nodes {
    if node != :gone and not wanted.has(id) { return id }
  }

  none
}

fn Model.advanced(self, node: Node) -> Node? {
  match node {
    :following(input) | :limited(input, _) => :done(try @outcome(input), @now)
    :chained(kind, input) => match try @outcome(input) {
      :value(value) if kind != :recover => :ready(:value(value), [input])
      :failure(failure) if kind != :then => :ready(:failure(failure), [input])
      outcome => :done(outcome, @now)
    }
    :combining(combinator) => @combined(combinator)
    else => none
  }
}

data Arrival { time: Int, position: Int, outcome: Outcome<Int, Int> }

// Returns the inputs that have settled, in the order that the combinator counts them.
fn Model.arrivals(self, combinator: Combinator) -> List<Arrival> {
  var arrivals = List<Arrival>()
  for position, input in combinator.inputs {
    if @nodes[input] is :done(outcome, time) {
      arrivals.push(Arrival { time: max(time, combinator.made_at), position, outcome })
    }
  }

  arrivals.sorted_by(arrival => arrival.time)
}

// If this call gave a quorum more values than it wanted, returns them all, in the inputs' order.
fn Model.find_tie(self, combinator: Combinator) -> List<Candidate>? {
  candidates = @arrivals(combinator).sorted_by(arrival => arrival.position).filter_map(arrival => {
    :value(value) = arrival.outcome else return none
    some(Candidate { value, is_tied: arrival.time == @now })
  })

  if combinator.made_at < @now and candidates.size > combinator.wanted { candidates } else { none }
}

fn Model.combined(self, combinator: Combinator) -> Node? {
  Combinator { wanted, inputs, has_step, .. } = combinator
  if wanted > inputs.size { return :done(:failure(:too_few_inputs), @now) }

  arrivals = @arrivals(combinator)
  successes = arrivals.filter(arrival => arrival.outcome is :value(_))
  failures = arrivals.filter(arrival => arrival.outcome is :failure(_))
  if inputs.size - failures.size < wanted {
    return :done(failures[inputs.size - wanted].outcome, @now)
  }

  if successes.size < wanted { return none }
  if not has_step { return :done(successes[0].outcome, @now) }
  chosen = successes[..wanted].sorted_by(arrival => arrival.position)
  values = chosen.filter_map(arrival => if arrival.outcome is :value(n) { some(n) } else { none })
  :ready(:values(values), chosen.map(arrival => inputs[arrival.position]))
}
