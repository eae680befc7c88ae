// How background work is stopped. Detached links are found by a search, so that a program that
// never stops them doesn't pay to keep a list.

part of futures

fn Graph.is_detached(self, link: u32) -> Bool {
  @links.is_in_use(link) and @links.at(link).role == :detached
}

// Notes which future a link is being detached from. The list grows only for one that may be shared,
// since no other can be counted twice.
fn Graph.note_number(edit self, link: u32, number: Int) {
  if link >= @detached_numbers.size {
    if @slots[@links.at(link).source].holds == 1 { return }
    @detached_numbers.grow_to(Int(link) + 1, 0)
  }

  @detached_numbers[link] = number
}

// Returns how many detached futures would go if every detached link were dropped. It's worked out
// beforehand, since a slot that's recycled may be a follower's, or be used again at once.
fn Graph.count_stoppable(self) -> Size {
  claim result == 0 or any link: u32 { @is_detached(link) }

  var detached = List<u32>()
  for link in 0..@links.capacity() {
    invariant every found in detached { @is_detached(found) }

    if @is_detached(u32(link)) { detached.push(u32(link)) }
  }

  var holds = @slots.map(slot => slot.holds), dropping = copy detached
  while dropping.pop() is some(link) {
    if link == no_node { continue }
    Link { source, sibling, .. } = @links.at(link)
    dropping.push(sibling)
    holds[source] -= 1
    if holds[source] == 0 { dropping.push(first_input(@slots[source].state)) }
  }

  detached.retain(link => holds[@links.at(link).source] == 0)
  numbers = detached.filter_map(link => @detached_numbers.get(link)).filter(number => number != 0)
  repeats = numbers.size - Set.of(numbers).size
  detached.size - repeats
}

fn Graph.drop_detached(edit self) {
  proved require @is_at_rest()
  claim @is_at_rest() and @follows_from(old self) and @only_abandons(old self)
  claim @keeps_cleanups(old self) and every link: u32 { @role(link) != :detached }
  claim if every link: u32 { (old self).role(link) != :detached } { identical(self, old self) }

  proof sources_are_in_use(self)
  for at in 0..@links.capacity() {
    invariant @is_at_rest() and @follows_from(old self) and @only_abandons(old self)
    invariant @keeps_cleanups(old self) and @detaches_nothing(old self)
    invariant every other: u32 { other >= at or @role(other) != :detached }

    link = u32(at)
    if not @is_detached(link) { continue }
    spec start = self
    @let_go(link, proof_only(true))
    spec given_up = self
    proof did_only(start, self, [], no_node)
    @drop_links(link)
    proof in_turn(start, given_up, self, [], no_node)
  }
}
