// A flow network that grows a few bytes at a time. Bytes enter at some node, and travel along links
// to the sink. To make room for more, bytes that are already there may be sent another way.
//
// The library's graph.Network doesn't suit: its capacities end at 4 GiB, and it always starts from
// an empty flow, so it would forget who was paying.
part network_search

pub type Amount = Int where it >= 0

pub data Link { from: Size, to: Size, capacity: Amount, flow: Amount = 0 } where flow <= capacity

// The node where all bytes end up.
pub const sink = 0

// The positions of the links that leave a node, and of those that enter it.
data Junction { outgoing: List<Size> = [], incoming: List<Size> = [] }

pub type Network { pub readonly links: List<Link>, junctions: List<Junction>, search: Search }

// Why some bytes can't be placed.
pub data Blockage {
  // How many of them there's no room for.
  short_by: Amount,

  // The links that were full once the others had been placed, and that stand between those bytes
  // and the sink, in order.
  links: List<Size>,
}

// Returns a network that has only the sink.
pub fn Network.new() -> Network {
  Network { links: [], junctions: [Junction {}], search: Search {} }
}

pub fn Network.node_count(self) -> Size { @junctions.size }

pub fn Network.add_node(edit self) -> Size {
  @junctions.push(Junction {})
  @junctions.size - 1
}

// A node's links are tried in the order that they were added.
pub fn Network.add_link(edit self, from: Size, to: Size, capacity: Amount) -> Size {
  require from < @node_count(), to < @node_count(), from != sink, from != to

  id = @links.size
  @links.push(Link { from, to, capacity })
  @junctions[from].outgoing.push(id)
  @junctions[to].incoming.push(id)
  id
}

// Sends `amount` more bytes from `source` to the sink. If they can't all get there, it changes
// nothing and says why.
pub fn Network.place(edit self, source: Size, amount: Amount) -> Blockage? {
  require sink < source < @node_count()

  var earlier_flows = Map<Size, Amount>(), left = amount
  while left > 0 {
    @search.run(@links, @junctions, source, left)
    if @search.exits.is_empty() {
      blockage = Blockage { short_by: left, links: @search.boundary(@junctions, @links) }
      for id, flow in earlier_flows { @links[id].flow = flow }
      return blockage
    }

    left -= @search.send(edit @links, left, edit earlier_flows)
  }

  none
}
