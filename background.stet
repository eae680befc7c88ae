// How background work is detached and stopped, and how a stop is counted. Detached links are found
// by a search, so that a program that never stops them doesn't pay to keep a list.

part of futures

// A stop counts a future once, however many of its handles were detached. So those handles have the
// same key, which no other future's have. Their slot wouldn't do, since a follower's handle may be
// moved to the slot that it follows.
type StopKey = Int

type StopKeys {
  last: StopKey = 0,
  // The key of each detached link. A link that's past the end was its future's only one.
  by_link: List<StopKey> = [],
}

fn StopKeys.issue(edit self) -> StopKey {
  @last += 1
  @last
}

// The list grows only for a link that's shared, so most programs never pay for it. Each link that
// it grows past gets a key of its own.
fn StopKeys.record(edit self, link: u32, key: StopKey, is_shared: Bool) {
  if link >= @by_link.size {
    if not is_shared { return }
    @by_link.reserve(Int(link) + 1 - @by_link.size)
    while link >= @by_link.size { @by_link.push(@issue()) }
  }

  @by_link[link] = key
}

// Whether another link leads to the same slot.
fn Graph.is_shared(self, link: u32) -> Bool { @slots[@links.at(link).source].holds > 1 }

fn Graph.is_detached(self, link: u32) -> Bool {
  @links.is_in_use(link) and @links.at(link).role == :detached
}

fn Graph.detach(edit self, link: u32, stop_key: StopKey) {
  proved require @is_at_rest() and @is_handle(link)
  claim @is_at_rest() and @does_only(old self, [link], no_node)
  claim (old self).has_settled(link) or (@role(link) == :detached and @keeps_source(old self, link))
  claim @only_abandons(old self)

  if @has_settled(link) { return @drop_link(link) }
  @stop_keys.record(link, stop_key, is_shared: @is_shared(link))
  @set_role(link, :detached)
}

// Returns how many detached futures would go if every detached link were dropped. It's worked out
// beforehand, since a slot that's recycled may be a follower's, or be used again at once.
fn Graph.count_stoppable(self) -> Size {
  claim result == 0 or any link: u32 { @is_detached(link) }

  var detached = List<u32>()
  for link in 0..@links.capacity() {
    invariant every found in detached { @is_detached(found) }

    if @is_detached(u32(link)) { detached.push(u32(link)) }
  }

  holds = @holds_without(detached)
  detached.retain(link => holds[@links.at(link).source] == 0)
  detached.size - @count_repeats(detached)
}

// Returns how many of these detached links are for the same future as an earlier one. Only those
// that share a slot can be.
fn Graph.count_repeats(self, links: [u32]) -> Size {
  var keys = links.filter_map(link => {
    key = try @stop_keys.by_link.get(link)
    if @is_shared(link) { some(key) } else { none }
  })

  keys.sort_by_int(key => key)
  count = keys.size
  keys.dedup()
  count - keys.size
}

// Returns the holds that each slot would have left if these links were dropped. This is a dry run
// of `drop_links`, and the two have to agree on what's abandoned. No proof ties them together, so
// tests/model/agreement.tests compares both with the model.
fn Graph.holds_without(self, links: [u32]) -> List<u32> {
  var holds = @slots.map(slot => slot.holds), dropping = List<u32>()
  for first in links {
    var link = first
    loop {
      if link == no_node { link = dropping.pop() else break }
      Link { source, sibling, .. } = @links.at(link)
      link = sibling
      holds[source] -= 1
      if holds[source] > 0 { continue }
      inputs = first_input(@slots[source].state)
      if inputs != no_node { dropping.push(inputs) }
    }
  }

  holds
}

fn Graph.drop_detached(edit self) {
  proved require @is_at_rest()
  claim @is_at_rest() and @follows_from(old self) and @only_abandons(old self)
  claim @keeps_cleanups(old self) and every link: u32 { @role(link) != :detached }
  claim if every link: u32 { (old self).role(link) != :detached } { identical(self, old self) }

  proof sources_are_in_use(self)
  for at in 0..@links.capacity() {
    invariant @is_at_rest() and @follows_from(old self) and @only_abandons(old self)
    invariant @keeps_cleanups(old self) and @detaches_nothing(old self)
    invariant every other: u32 { other >= at or @role(other) != :detached }

    link = u32(at)
    if not @is_detached(link) { continue }
    spec start = self
    @let_go(link, proof_only(true))
    spec given_up = self
    proof did_only(start, self, [], no_node)
    @drop_links(link)
    proof in_turn(start, given_up, self, [], no_node)
  }
}
