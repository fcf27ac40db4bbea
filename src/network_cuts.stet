// Why a search that doesn't reach the sink shows that there's no way at all. The nodes that it
// reached already send out all that their links can carry, and take nothing in from outside. Some
// of their bytes are still waiting, so no routing can get any more of them out.
part of network

// Whether every link out of a set of nodes is full, and every link into it is empty.
spec fn is_sealed(links: [Link], inside: [Bool]) -> Bool {
  every link in links {
    link.from < inside.size
      and link.to < inside.size
      and (if inside[link.from] and not inside[link.to] { link.flow == link.capacity })
      and (if inside[link.to] and not inside[link.from] { link.flow == 0 })
  }
}

// The outflow of those of the first `count` nodes that are inside.
spec fn total_outflow(links: [Link], inside: [Bool], count: Int) -> Int {
  if not 0 < count <= inside.size { return 0 }
  total_outflow(links, inside, count - 1)
    + if inside[count - 1] { outflow(links, count - 1) } else { 0 }
}

// What one link adds to that.
spec fn Link.crossing(self, inside: [Bool], count: Int) -> Int {
  leaves = @from < count and inside.get(@from) == true
  enters = @to < count and inside.get(@to) == true
  (if leaves { @flow } else { 0 }) - (if enters { @flow } else { 0 })
}

// A link within the set cancels out, so only those that cross its edge count.
proof fn outflow_by_links(links: [Link], inside: [Bool], count: Int) {
  require 0 <= count <= inside.size
  claim total_outflow(links, inside, count) == links.sum(link => link.crossing(inside, count))

  if count > 0 { outflow_by_links(links, inside, count - 1) }
}

proof fn sealed_sends_most(links: [Link], other: [Link], inside: [Bool], count: Int) {
  require is_sealed(links, inside), same_limits(links, other), count == inside.size
  claim other.sum(link => link.crossing(inside, count))
    <= links.sum(link => link.crossing(inside, count))

  if links.size > 0 {
    sealed_sends_most(links[..links.size - 1], other[..links.size - 1], inside, count)
  }
}

proof fn no_way_out(links: [Link], waiting: [Amount], inside: [Bool], other: [Link]) {
  require is_sealed(links, inside), inside.size == waiting.size, inside.size > 0, not inside[sink]
  require every node in 1..waiting.size { waiting[node] == 0 or inside[node] }
  claim not delivers_more(links, waiting, other)

  if delivers_more(links, waiting, other) {
    outflow_by_links(links, inside, inside.size)
    outflow_by_links(other, inside, inside.size)  // Both routings are measured at the set's edge.
    sealed_sends_most(links, other, inside, inside.size)
    sends_more(links, other, inside, inside.size)
  }
}

proof fn sends_more(links: [Link], other: [Link], inside: [Bool], count: Int) {
  require 0 <= count <= inside.size
  require every node in 0..count {
    not inside[node] or outflow(other, node) >= outflow(links, node)
  }

  spec gain = total_outflow(other, inside, count) - total_outflow(links, inside, count)
  claim gain >= 0
  claim every node in 0..count {
    not inside[node] or gain >= outflow(other, node) - outflow(links, node)
  }

  if count > 0 { sends_more(links, other, inside, count - 1) }
}
