// A slow and obvious version of the table, written from the spec. It never recycles anything, and
// after each call it applies the rules to every future until nothing changes.

import futures { Input, Outcome }

pub type Kind = then | recover | after

pub type Node =
  // A promise or a running step, and whether it has a cleanup.
  | open(Bool)
  | chained(Kind, Int)
  | following(Int)
  | combining(Combinator)
  // A step that's ready, with its input and the futures that this came from.
  | ready(Input<Int, Int>, List<Int>)
  // The outcome, and when it arrived.
  | done(Outcome<Int, Int>, Int)
  | gone

pub data Combinator { wanted: Int, inputs: List<Int>, has_step: Bool, made_at: Int }

// A future is its position in `nodes`. `held` has one for each handle.
pub data Model {
  nodes: List<Node> = [],
  held: List<Int> = [],
  detached: List<Int> = [],
  // The cleanup of each abandoned promise, by the future that it runs as.
  cleanups: Map<Int, Int> = Map(),
  now: Int = 0,
}

pub fn Model.add(edit self, take node: Node) {
  @held.push(@nodes.size)
  @nodes.push(node)
}

pub fn Model.outcome(self, id: Int) -> Outcome<Int, Int>? {
  if @nodes[id] is :done(outcome, _) { outcome } else { none }
}

// Applies the rules after a call.
pub fn Model.update(edit self) {
  var before = List<Node>()
  while before != @nodes {
    before = @nodes
    for id in 0..@nodes.size {
      if @advanced(@nodes[id]) is some(node) { @nodes[id] = node }
    }
  }

  while @find_unwanted() is some(id) {
    if @nodes[id] is :open(true) {
      @cleanups[@nodes.size] = id
      @detached.push(@nodes.size)
      @nodes.push(:ready(:nothing, []))
    }

    @nodes[id] = :gone
  }

  @now += 1
}

fn Model.find_unwanted(self) -> Int? {
  var wanted = Set.of(@held)
  wanted.extend(@detached.filter(id => @outcome(id) is none))
  for node in @nodes {
    match node {
      :chained(_, input) | :following(input) => wanted.extend([input])
      :combining(combinator) => wanted.extend(combinator.inputs)
      :ready(_, inputs) => wanted.extend(inputs)
      :open(_) | :done(_, _) | :gone => {}
    }
  }

  for id, node in @nodes {
    if node != :gone and not wanted.has(id) { return id }
  }

  none
}

fn Model.advanced(self, node: Node) -> Node? {
  match node {
    :following(input) => :done(try @outcome(input), @now)
    :chained(kind, input) => match try @outcome(input) {
      :value(value) if kind != :recover => :ready(:value(value), [input])
      :failure(failure) if kind != :then => :ready(:failure(failure), [input])
      outcome => :done(outcome, @now)
    }
    :combining(combinator) => @combined(combinator)
    else => none
  }
}

data Arrival { time: Int, position: Int, outcome: Outcome<Int, Int> }

fn Model.combined(self, combinator: Combinator) -> Node? {
  Combinator { wanted, inputs, has_step, made_at } = combinator
  if wanted > inputs.size { return :done(:failure(:too_few_inputs), @now) }

  var arrivals = List<Arrival>()
  for position, input in inputs {
    if @nodes[input] is :done(outcome, time) {
      arrivals.push(Arrival { time: max(time, made_at), position, outcome })
    }
  }

  arrivals.sort_by(arrival => arrival.time)
  successes = arrivals.filter(arrival => arrival.outcome is :value(_))
  failures = arrivals.filter(arrival => arrival.outcome is :failure(_))
  if inputs.size - failures.size < wanted {
    return :done(failures[inputs.size - wanted].outcome, @now)
  }

  if successes.size < wanted { return none }
  if not has_step { return :done(successes[0].outcome, @now) }
  chosen = successes[..wanted].sorted_by(arrival => arrival.position)
  values = chosen.filter_map(arrival => if arrival.outcome is :value(n) { some(n) } else { none })
  :ready(:values(values), chosen.map(arrival => inputs[arrival.position]))
}
