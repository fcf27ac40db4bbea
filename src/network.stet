// A flow network that grows a few bytes at a time. Bytes enter at some node, and travel along links
// to the sink. To make room for more, bytes that are already there may be sent another way.
//
// The library's graph.Network doesn't suit: its capacities end at 4 GiB, and it always starts from
// an empty flow, so it would forget who was paying.
part network_search

pub type Amount = Int where it >= 0

pub data Link { from: Size, to: Size, capacity: Amount, flow: Amount = 0 } where flow <= capacity

// The node where all bytes end up.
pub const sink = 0

// The positions of the links that leave a node, and of those that enter it.
data Junction { outgoing: List<Size> = [], incoming: List<Size> = [] }

pub type Network { pub readonly links: List<Link>, junctions: List<Junction>, search: Search }

// Why some bytes can't be placed.
pub data Blockage {
  // How many of them there's no room for.
  short_by: Amount,

  // The links that were full once the others had been placed, and that stand between those bytes
  // and the sink, in order.
  links: List<Size>,
}

// Returns a network that has only the sink.
pub fn Network.new() -> Network {
  Network { links: [], junctions: [Junction {}], search: Search {} }
}

pub fn Network.node_count(self) -> Size { @junctions.size }

pub fn Network.add_node(edit self) -> Size {
  @junctions.push(Junction {})
  @junctions.size - 1
}

// A node's links are tried in the order that they were added.
pub fn Network.add_link(edit self, from: Size, to: Size, capacity: Amount) -> Size {
  require from < @node_count(), to < @node_count(), from != sink, from != to

  id = @links.size
  @links.push(Link { from, to, capacity })
  @junctions[from].outgoing.push(id)
  @junctions[to].incoming.push(id)
  id
}

pub fn Network.set_capacity(edit self, id: Size, capacity: Amount) {
  require id < @links.size, @links[id].flow <= capacity

  @links[id].capacity = capacity
}

// Adds as many bytes as fit, up to `amount`, to each link of a route, and returns how many.
pub fn Network.fill(edit self, route: [Size], amount: Amount) -> Amount {
  var sent = amount
  for id in route { sent = min(sent, @links[id].room(is_forward: true)) }
  for id in route { @links[id].flow += sent }
  sent
}

// Sends as many of `amount` bytes as it can from `source` to the sink, and returns how many are
// left. `stuck` gathers the nodes that turn out to have no route, so that later calls can skip
// them. It stays true until a capacity is raised or a link is added.
pub fn Network.place_most(
  edit self,
  source: Size,
  amount: Amount,
  edit stuck: Set<Size>,
) -> Amount {
  require sink < source < @node_count()

  var earlier_flows = Map<Size, Amount>(), left = amount
  while left > 0 {
    @search.run(@links, @junctions, source, left, stuck)
    if @search.exits.is_empty() {
      for step in @search.steps { stuck.add(step.node) }
      break
    }

    left -= @search.send(edit @links, left, edit earlier_flows)
  }

  left
}

// Sends `amount` more bytes from `source` to the sink. If they can't all get there, it changes
// nothing and says why.
pub fn Network.place(edit self, source: Size, amount: Amount) -> Blockage? {
  require sink < source < @node_count()

  var earlier_flows = Map<Size, Amount>(), left = amount
  while left > 0 {
    @search.run(@links, @junctions, source, left, avoided: Set())
    if @search.exits.is_empty() {
      blockage = Blockage { short_by: left, links: @search.boundary(@junctions, @links) }
      for id, flow in earlier_flows { @links[id].flow = flow }
      return blockage
    }

    left -= @search.send(edit @links, left, edit earlier_flows)
  }

  none
}
