// How background work is stopped. Detached links are found by a search, so that a program that
// never stops them doesn't pay to keep a list.

part of futures

fn Graph.is_detached(self, link: u32) -> Bool {
  @links.is_in_use(link) and @links.at(link).role == :detached
}

// Notes which future a link is being detached from. The list grows only for one that may be shared,
// since no other can be counted twice.
fn Graph.note_number(edit self, link: u32, number: Int) {
  if link >= @detached_numbers.size {
    if @slots[@links.at(link).source].holds == 1 { return }
    @detached_numbers.grow_to(Int(link) + 1, 0)
  }

  @detached_numbers[link] = number
}

// Returns how many detached futures would go if every detached link were dropped. It's worked out
// beforehand, since a slot that's recycled may be a follower's, or be used again at once.
fn Graph.count_stoppable(self) -> Size {
  var detached = List<u32>()
  for link in 0..@links.capacity() {
    if @is_detached(u32(link)) { detached.push(u32(link)) }
  }

  var holds = @slots.map(slot => slot.holds), dropping = copy detached
  while dropping.pop() is some(link) {
    if link == no_node { continue }
    Link { source, sibling, .. } = @links.at(link)
    dropping.push(sibling)
    holds[source] -= 1
    if holds[source] == 0 { dropping.push(first_input(@slots[source].state)) }
  }

  detached.retain(link => holds[@links.at(link).source] == 0)
  numbers = detached.filter_map(link => @detached_numbers.get(link)).filter(number => number != 0)
  repeats = numbers.size - Set.of(numbers).size
  detached.size - repeats
}

fn Graph.drop_detached(edit self) {
  proved require @is_at_rest()
  claim @is_at_rest()

  for at in 0..@links.capacity() {
    link = u32(at)
    if not @is_detached(link) { continue }
    @let_go(link, proof_only(true))
    @drop_links(link)
  }
}
