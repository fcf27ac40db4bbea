// A flow network that grows a few bytes at a time. Bytes enter at some node, and travel along links
// to the sink. To make room for more, bytes that are already there may be sent another way.
//
// The library's graph.Network doesn't suit: its capacities end at 4 GiB, and it always starts from
// an empty flow, so it would forget who was paying.
part network_search, network_terms, network_cuts

pub type Amount = Int where it >= 0

pub data Link { from: Size, to: Size, capacity: Amount, flow: Amount = 0 } where flow <= capacity

// The node where all bytes end up.
pub const sink = 0

// The positions of the links that leave a node, and of those that enter it.
data Junction { outgoing: List<Size> = [], incoming: List<Size> = [] }

pub type Network {
  pub readonly links: List<Link>,

  // The bytes at each node. The sink's have arrived, and the others have yet to be sent on.
  pub readonly waiting: List<Amount>,

  // Whether it's known that every byte has arrived.
  pub readonly is_drained: Bool = true,

  junctions: List<Junction>,
  search: Search,
}
  claim @waiting.size == @junctions.size, @waiting.size > 0
  claim is_indexed(@links, @junctions)
  claim if @is_drained {
    every node in 1..@waiting.size { @waiting[node] == 0 }
  }

// Whether each link is listed at both of its ends, so that a search can't miss it.
spec fn is_indexed(links: [Link], junctions: [Junction]) -> Bool {
  every id, link in links {
    link.from < junctions.size
      and link.to < junctions.size
      and junctions[link.from].outgoing.has(id)
      and junctions[link.to].incoming.has(id)
  }
}

// How many more bytes leave a node than arrive there.
pub spec fn outflow(links: [Link], node: Int) -> Int { links.sum(link => link.outflow(node)) }

pub spec fn Link.outflow(self, node: Int) -> Int {
  (if @from == node { @flow } else { 0 }) - (if @to == node { @flow } else { 0 })
}

// Whether two lists have the same links, whatever flows along them.
pub spec fn same_limits(a: [Link], b: [Link]) -> Bool {
  a.size == b.size and every id in 0..a.size {
    a[id].from == b[id].from and a[id].to == b[id].to and a[id].capacity == b[id].capacity
  }
}

// Whether the second state only has its bytes in other places: no limit has changed, and what was
// supplied at each node is still accounted for, once.
pub spec fn only_moved(
  old_links: [Link],
  old_waiting: [Amount],
  links: [Link],
  waiting: [Amount],
) -> Bool {
  same_limits(old_links, links)
    and waiting.size == old_waiting.size
    and every node in 0..waiting.size {
      outflow(links, node) + waiting[node] == outflow(old_links, node) + old_waiting[node]
    }
}

// Whether `other` takes all the bytes to the sink, including those that are waiting.
pub spec fn delivers_all(links: [Link], waiting: [Amount], other: [Link]) -> Bool {
  same_limits(links, other) and every node in 1..waiting.size {
    outflow(other, node) == outflow(links, node) + waiting[node]
  }
}

// Whether `other` sends on some of the bytes that are waiting, and no fewer from any node.
spec fn delivers_more(links: [Link], waiting: [Amount], other: [Link]) -> Bool {
  same_limits(links, other)
    and (every node in 1..waiting.size { outflow(other, node) >= outflow(links, node) })
    and any node in 1..waiting.size {
      waiting[node] > 0 and outflow(other, node) > outflow(links, node)
    }
}

// Whether `links` is a way to take all of this network's bytes to the sink, and `amount` more from
// `source`, within the same limits. A Link's flow is always within its capacity.
pub spec fn Network.is_routing(self, links: [Link], source: Int, amount: Int) -> Bool {
  same_limits(@links, links) and every node in 1..@waiting.size {
    added = if node == source { amount } else { 0 }
    outflow(links, node) == outflow(@links, node) + @waiting[node] + added
  }
}

// The same, but `links` may take even more from any node.
pub spec fn Network.is_covered_by(self, links: [Link], source: Int, amount: Int) -> Bool {
  same_limits(@links, links) and every node in 1..@waiting.size {
    added = if node == source { amount } else { 0 }
    outflow(links, node) >= outflow(@links, node) + @waiting[node] + added
  }
}

// Whether each link starts where the one before it ends, and the last one ends at the sink.
pub spec fn leads_to_sink(links: [Link], route: [Size]) -> Bool {
  route.size > 0
    and (every id in route { id < links.size })
    and (every at in 1..route.size { links[route[at - 1]].to == links[route[at]].from })
    and (every later in 0..route.size {
      every at in 0..later { route[at] != route[later] }
    })
    and (every id in route { links[id].from != links[id].to })
    and links[route[route.size - 1]].to == sink
}

pub spec fn Network.is_empty(self) -> Bool {
  (every link in @links { link.flow == 0 }) and every bytes in @waiting { bytes == 0 }
}

// Why some bytes can't be placed.
pub data Blockage {
  // How many of them there's no room for.
  short_by: Amount,

  // The links that were full once the others had been placed, and that stand between those bytes
  // and the sink, in order.
  links: List<Size>,
}

// Returns a network that has only the sink.
pub fn Network.new() -> Network {
  Network { links: [], waiting: [0], junctions: [Junction {}], search: Search {} }
}

pub fn Network.node_count(self) -> Size { @junctions.size }

pub fn Network.add_node(edit self) -> Size {
  @waiting.push(0)
  @junctions.push(Junction {})
  @junctions.size - 1
}

// A node's links are tried in the order that they were added.
pub fn Network.add_link(edit self, from: Size, to: Size, capacity: Amount) -> Size {
  require from < @node_count(), to < @node_count(), from != sink, from != to

  id = @links.size
  @links.push(Link { from, to, capacity })
  @junctions[from].outgoing.push(id)
  @junctions[to].incoming.push(id)
  id
}

pub fn Network.set_capacity(edit self, id: Size, capacity: Amount) {
  require id < @links.size, @links[id].flow <= capacity

  @links[id].capacity = capacity
}

// Takes all the bytes out, and keeps the nodes and links.
pub fn Network.clear(edit self) {
  claim @is_empty(), same_limits(old @links, @links), @waiting.size == (old @waiting).size

  for edit link in @links { link.flow = 0 }
  @waiting = List.filled(@waiting.size, 0)
  @is_drained = true
}

// Adds bytes at a node, where they wait to be sent on.
pub fn Network.supply(edit self, node: Size, amount: Amount) {
  require sink < node < @node_count()

  @is_drained = false
  @waiting[node] += amount
}

// Passes up to `most` of the bytes that wait at the start of a route along it, as many as fit.
pub fn Network.pass(edit self, route: [Size], most: Amount = Int.max_value()) {
  require route.size > 0
  claim only_moved(old @links, old @waiting, @links, @waiting)

  // No bytes are left along the way.
  claim if leads_to_sink(old @links, route) {
    every node in 1..@waiting.size { @waiting[node] <= (old @waiting)[node] }
  }

  @is_drained = false
  var amount = min(most, @waiting[@links[route[0]].from])
  for at, id in route {
    invariant every done in route[..at] {
      done < @links.size and amount <= @links[done].capacity - @links[done].flow
    }

    amount = min(amount, @links[id].room(is_forward: true))
  }

  for at, id in route {
    invariant if leads_to_sink(old @links, route) {
      (every next in route[at..] { @links[next] == (old @links)[next] })
        and every node in 1..@waiting.size {
          is_here = at < route.size and node == @links[route[at]].from
          @waiting[node] <= (old @waiting)[node] + if is_here { amount } else { 0 }
        }
    }

    move(edit @links, edit @waiting, id, true, amount)
  }
}

// Brings as many bytes as it can back along a route, so that they wait at its start again.
pub fn Network.take_back(edit self, route: [Size]) {
  claim only_moved(old @links, old @waiting, @links, @waiting)

  // No bytes are left along the way.
  claim if leads_to_sink(old @links, route) {
    every node in 1..@waiting.size {
      node == @links[route[0]].from or @waiting[node] <= (old @waiting)[node]
    }
  }

  @is_drained = false
  var amount: Amount = Int.max_value()
  for at, id in route {
    invariant every done in route[..at] { done < @links.size and amount <= @links[done].flow }

    amount = min(amount, @links[id].flow)
  }

  for at, id in reverse route {
    invariant if leads_to_sink(old @links, route) {
      (every next in route[..at] { @links[next] == (old @links)[next] })
        and every node in 1..@waiting.size {
          is_here = at < route.size and node == @links[route[at]].from
          @waiting[node] <= (old @waiting)[node] + if is_here { amount } else { 0 }
        }
    }

    move(edit @links, edit @waiting, id, false, amount)
  }
}

// Forgets the bytes that are still waiting. The links that brought them keep their flow.
pub fn Network.write_off(edit self) {
  claim @is_drained, @links == old @links, @waiting.size == (old @waiting).size

  for node in 1..@waiting.size { @waiting[node] = 0 }
  @is_drained = true
}

// Sends as many of the waiting bytes to the sink as any rerouting allows.
pub fn Network.drain(edit self) {
  claim only_moved(old @links, old @waiting, @links, @waiting)

  // Bytes are only left waiting if there's no way to deliver them all.
  claim @is_drained or every links: List<Link> { not delivers_all(@links, @waiting, links) }

  var sources = List<Size>(), earlier_flows = Map<Size, Amount>()
  for node in 1..@node_count() {
    if @waiting[node] > 0 { sources.push(node) }
  }

  @drain_from(edit sources, edit earlier_flows)
}

// Whether the bytes that `drain` has just left waiting could be shifted to this node. If so, it has
// no way to the sink either.
pub fn Network.is_congested(self, node: Size) -> Bool {
  not @is_drained and @search.has_reached(node)
}

// Sends `amount` more bytes from `source` to the sink. If they can't all get there, it changes
// nothing and says why.
pub fn Network.place(edit self, source: Size, amount: Amount) -> Blockage? {
  require sink < source < @node_count(), @is_drained
  claim @is_drained

  // The new bytes all reach the sink, and so do all that were there.
  claim if result is none { (old self).is_routing(@links, source, amount) }

  // A refusal leaves every byte where it was.
  claim if result is not none { @links == old @links and @waiting == old @waiting }

  // They're only refused if there's no way at all to route them along with the others.
  claim if result is not none {
    every links: List<Link> { not (old self).is_routing(links, source, amount) }
  }

  // Nor is there a way if fewer than `short_by` of them are left out.
  claim if result is some(blockage) {
    least = min(amount, amount - blockage.short_by + 1)
    every links: List<Link> { not (old self).is_covered_by(links, source, least) }
  }

  if amount == 0 { return none }

  delivered = @waiting[sink]
  var sources: List<Size> = [source], earlier_flows = Map<Size, Amount>()
  @supply(source, amount)
  @drain_from(edit sources, edit earlier_flows)
  if sources.is_empty() { return none }

  blockage = Blockage { short_by: @waiting[source], links: @search.boundary(@junctions, @links) }
  spec least = min(amount, amount - blockage.short_by + 1)
  prove every links: List<Link> {
    if (old self).is_covered_by(links, source, least) { delivers_more(@links, @waiting, links) }
  }

  restore_flows(edit @links, earlier_flows)
  for at, node in sources {
    invariant every other in 1..@waiting.size { @waiting[other] == 0 or sources[at..].has(other) }

    @waiting[node] = 0
  }

  @waiting[sink] = delivered
  @is_drained = true
  blockage
}

fn restore_flows(edit links: [Link], flows: Map<Size, Amount>) {
  claim same_limits(old links, links)
  claim every id in 0..links.size { links[id].flow == (flows.get(id) else (old links)[id].flow) }

  for id, flow in flows {
    invariant every other in 0..links.size {
      is_done = flows.has(other) and not _rest.has(other)
      if is_done {
        flows.get(other) == links[other].flow
      } else {
        links[other] == (old links)[other]
      }
    }

    links[id].flow = flow
  }
}

// `sources` lists the nodes where bytes wait, both before and after. If any are left, the search
// has all that they can reach. The first time that a link changes, `earlier_flows` gets its flow.
fn Network.drain_from(edit self, edit sources: List<Size>, edit earlier_flows: Map<Size, Amount>) {
  proved require lists_waiting(sources, @waiting), earlier_flows.is_empty()
  claim only_moved(old @links, old @waiting, @links, @waiting)
  claim lists_waiting(sources, @waiting), @is_drained == sources.is_empty()
  claim can_undo(earlier_flows, old @links, @links)
  claim every other: List<Link> { not delivers_more(@links, @waiting, other) }

  @is_drained = false

  // Most bytes fit as things are, and then there's no need to look at all that could be shifted.
  var may_shift = false
  while not sources.is_empty() {
    @search.run(@links, @junctions, sources, may_shift)
    if @search.has_route() {
      @search.send(edit @links, edit @waiting, edit earlier_flows)
      sources = @search.nodes_with_bytes(@waiting)
    } else if not may_shift {
      may_shift = true
    } else {
      spec inside = range_list(0, @waiting.size).map(node => @search.is_reached(node))

      // The search crossed every link that had room, so nothing more can leave those nodes.
      prove is_sealed(@links, inside)
      prove every other: List<Link> { not delivers_more(@links, @waiting, other) } by {
        no_way_out(@links, @waiting, inside, other)
      }

      return
    }
  }

  @is_drained = true
}

// How many bytes can cross a link. Going backward takes bytes off it.
fn Link.room(self, is_forward: Bool) -> Amount {
  if is_forward { @capacity - @flow } else { @flow }
}

// The node that crossing a link arrives at.
fn Link.end(self, is_forward: Bool) -> Size {
  if is_forward { @to } else { @from }
}

// Moves up to `most` waiting bytes across a link. It's the only way that bytes get anywhere.
fn move(edit links: [Link], edit waiting: [Amount], id: Size, is_forward: Bool, most: Amount) {
  claim only_moved(old links, old waiting, links, waiting)
  claim every other in 0..links.size { other == id or links[other] == (old links)[other] }
  claim every node in 0..waiting.size {
    node == links[id].end(is_forward) or waiting[node] <= (old waiting)[node]
  }

  // It takes all that it may, and no more than that arrives.
  spec crossed = (old links)[id]
  claim waiting[crossed.end(is_forward)] <= (old waiting)[crossed.end(is_forward)] + most
  claim if crossed.from != crossed.to and most <= crossed.room(is_forward) {
    waiting[crossed.end(not is_forward)]
      == max(0, (old waiting)[crossed.end(not is_forward)] - most)
  }

  link = links[id]
  from = link.end(not is_forward)
  to = link.end(is_forward)
  amount = min(most, min(waiting[from], link.room(is_forward)))
  links[id].flow = if is_forward { link.flow + amount } else { link.flow - amount }
  waiting[from] -= amount
  waiting[to] += amount
}
