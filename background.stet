// How background work is stopped. Detached links are found by a search, so that a program that
// never stops them doesn't pay to keep a list.

part of futures

fn Graph.is_detached(self, link: u32) -> Bool {
  @links.is_in_use(link) and @links.at(link).role == :detached
}

fn Graph.drop_detached(edit self) {
  proved require @is_at_rest()
  claim @is_at_rest()

  for at in 0..@links.capacity() {
    link = u32(at)
    if not @is_detached(link) { continue }
    @let_go(link, proof_only(true))
    @drop_links(link)
  }
}
