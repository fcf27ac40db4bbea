// Returns a network with these links, given as (from, to, capacity).
fn network_of(node_count: Size, links: [(Size, Size, Amount)]) -> Network {
  var network = Network.new()
  while network.node_count() < node_count { _ = network.add_node() }
  for (from, to, capacity) in links { _ = network.add_link(from, to, capacity) }
  network
}

fn Network.flows(self) -> List<Int> { @links.map(link => Int(link.flow)) }

// Node 1 can go through 3 or 4, and node 2 only through 3.
fn crossroads() -> Network {
  network_of(5, [(1, 3, 99), (1, 4, 99), (2, 3, 99), (3, sink, 10), (4, sink, 10)])
}

test "earlier bytes are moved only as far as they have to be" {
  var network = crossroads()
  expect network.place(1, 8) is none
  expect network.flows() == [8, 0, 0, 8, 0]
  expect network.place(2, 5) is none
  expect network.flows() == [5, 3, 5, 10, 3]
}

test "bytes that don't all fit change nothing" {
  var network = crossroads()
  expect network.place(1, 8) is none
  expect network.place(2, 11) == Blockage { short_by: 1, links: [3] }
  expect network.flows() == [8, 0, 0, 8, 0]
}

test "a route is filled as far as its narrowest link allows" {
  var network = crossroads()
  network.supply(1, 50)
  network.pass([1, 4], most: 4)
  expect network.waiting == [4, 46, 0, 0, 0]
  network.pass([1, 4])
  expect network.waiting == [10, 40, 0, 0, 0]
  network.set_capacity(4, 11)
  network.pass([1, 4])
  expect network.flows() == [0, 11, 0, 0, 11]
}

test "bytes can be taken back along a route, and written off" {
  var network = crossroads()
  expect network.place(1, 3) is none and network.place(2, 4) is none
  network.take_back([2, 3])
  expect network.flows() == [3, 0, 0, 3, 0] and network.waiting == [3, 0, 4, 0, 0]
  network.write_off()
  expect network.flows() == [3, 0, 0, 3, 0] and network.waiting == [3, 0, 0, 0, 0]
}

// Adds a route of this many links from node 1 to the sink, and returns its last link.
fn Network.add_route(edit self, length: Size, capacity: Amount) -> Size {
  var from: Size = 1
  for _ in 1..length {
    to = @add_node()
    _ = @add_link(from, to, capacity)
    from = to
  }

  @add_link(from, sink, capacity)
}

test "a longer route only goes first past 32 links, and never if it's over twice as long" {
  for (long, short, takes_long) in [(33, 32, false), (66, 33, true), (67, 33, false)] {
    var network = network_of(2, [])
    ends = [network.add_route(long, 5), network.add_route(short, 5)]
    expect network.place(1, 7) is none
    expect ends.map(id => network.flows()[id]) == if takes_long { [5, 2] } else { [2, 5] }
  }
}

const model_nodes = 6

type Node = Int where 0 <= it < model_nodes
type Source = Int where 1 <= it < model_nodes
type Few = Int where 0 <= it <= 9

// The most by which any set of nodes has more to send than its links can carry away.
fn worst_excess(links: [Link], supplies: [Int]) -> Int {
  var worst = 0
  for set in 0..(1 << model_nodes) by 2 {
    var excess = 0
    for node, supply in supplies { excess += supply * ((set >> node) & 1) }
    for link in links {
      if (set >> link.from) & 1 > (set >> link.to) & 1 { excess -= link.capacity }
    }

    worst = max(worst, excess)
  }

  worst
}

fn Network.net_outflow(self, node: Int) -> Int {
  @links.sum(link => link.flow * (Int(link.from == node) - Int(link.to == node)))
}

fn small_network(links: [(Source, Node, Few)]) -> Network {
  var network = network_of(model_nodes, [])
  for (from, to, capacity) in links {
    if from != to { _ = network.add_link(from, to, capacity) }
  }

  network
}

test "bytes are placed exactly when no set of nodes is overloaded" (
  links: [(Source, Node, Few); 12],
  demands: List<(Source, Few)>,
) {
  var network = small_network(links), supplies = [0; model_nodes]
  for (source, amount) in demands {
    before = network.flows()
    supplies[source] += amount
    excess = worst_excess(network.links, supplies)
    blockage = network.place(source, amount)
    expect blockage?.short_by == if excess > 0 { excess } else { none }
    if excess > 0 {
      supplies[source] -= amount
      expect network.flows() == before
    }

    for node in 1..model_nodes { expect network.net_outflow(node) == supplies[node] }
  }
}

test "draining leaves as few bytes waiting as possible, and where they entered" (
  links: [(Source, Node, Few); 12],
  demands: List<(Source, Few, Bool)>,
) {
  var network = small_network(links), supplies = [0; model_nodes]
  for (source, amount, drains_now) in demands {
    supplies[source] += amount
    network.supply(source, amount)
    if not drains_now { continue }

    network.drain()
    expect network.waiting[1..].sum() == worst_excess(network.links, supplies)
    for node, supply in supplies {
      expect network.net_outflow(node) + network.waiting[node] == supply
      expect node == sink or network.waiting[node] <= supply
    }
  }
}

fn Network.sources(self) -> List<Size> {
  nodes: List<Size> = List.filled_by(@node_count(), node => node)
  nodes.filter(node => node != sink and @waiting[node] > 0)
}

// The fewest links that any waiting byte has to cross to reach the sink.
fn Network.shortest_route(self) -> Int? {
  var near = Set.of(@sources())
  for length in 1..@node_count() {
    var next = near
    for link in @links {
      if near.has(link.from) and link.flow < link.capacity { next.add(link.to) }
      if near.has(link.to) and link.flow > 0 { next.add(link.from) }
    }

    if next.has(sink) { return length }
    near = next
  }

  none
}

// This is what keeps the number of searches small, however many routes there are.
test "one search uses up all of the shortest routes" (
  links: [(Source, Node, Few); 12],
  batches: List<[(Source, Few); 2]>,
) {
  var network = small_network(links), earlier_flows = Map<Size, Amount>()
  for batch in batches {
    for (source, amount) in batch { network.supply(source, amount) }
    while network.shortest_route() is some(length) {
      network.search.run(network.links, network.junctions, network.sources(), may_shift: true)
      network.search.send(edit network.links, edit network.waiting, edit earlier_flows)
      if network.shortest_route() is some(next) { expect next > length }
    }
  }
}
