// Finds routes to the sink, by Dinic's method. A route goes forward along a link that has room, or
// backward along one that has flow, which takes those bytes off it and sends them another way.
//
// The routes with the fewest links are used first, and those of one length in the links' order.
part of network

// Past this many links, one search also takes routes up to twice as long as the shortest. A long
// chain with a little room at each node would otherwise need a search for every node.
const strict_length = 32

// A node that was reached, and the fewest links that lead to it from a source.
data Stop { node: Size, distance: Size }

// A move along a link, to the sink or to a node that's one link further from the sources.
data Step {
  node: Size,  // Where it arrives.
  link: Size,
  is_forward: Bool,
  room: Amount,
}

type Search {
  // The nearest come first. The sink isn't among them.
  stops: List<Stop> = [],

  // Those from the stop at `at` are `steps[first_steps[at]..first_steps[at + 1]]`.
  steps: List<Step> = [],
  first_steps: List<Size> = [],

  // The most links that a route may have. It's none until a route is found.
  longest_route: Int? = none,

  // Where each node is in `stops`. It's never cleared, since a stale entry points past the end or
  // at another node. So a search only takes time for the nodes that it reaches.
  positions: List<Size> = [],
}

fn Search.has_reached(self, node: Size) -> Bool {
  claim result == @is_reached(node)

  at = @positions[node]
  at < @stops.size and @stops[at].node == node
}

fn Search.has_route(self) -> Bool { @longest_route is not none }

fn Search.is_too_long(self, length: Int) -> Bool { @longest_route is some(most) and length > most }

fn Junction.links(self, is_forward: Bool) -> [Size] {
  if is_forward { @outgoing } else { @incoming }
}

// Finds all of the shortest routes from the sources to the sink. If there's none, it ends with
// every node that they can reach. They only go backward if `may_shift`.
fn Search.run(edit self, links: [Link], junctions: [Junction], sources: [Size], may_shift: Bool) {
  proved require not sources.has(sink)
  claim @follows(links), every node in sources { @is_reached(node) }
  claim not @is_reached(sink)
  claim if may_shift and not @has_route() { @has_followed(links, junctions, @stops.size) }

  @positions.grow_to(junctions.size, 0)
  @stops.clear()
  @steps.clear()
  @first_steps.clear()
  @longest_route = none
  for at, node in sources {
    invariant not @is_reached(sink), every done in sources[..at] { @is_reached(done) }

    @visit(node, 0)
  }

  var done: Size = 0
  while done < @stops.size and not @is_too_long(@stops[done].distance + 1) {
    invariant if may_shift and not @has_route() { @has_followed(links, junctions, done) }

    from = @stops[done]
    @first_steps.push(@steps.size)
    @follow(links, junctions[from.node], from.distance + 1, is_forward: true)
    if may_shift {
      @follow(links, junctions[from.node], from.distance + 1, is_forward: false)
    }

    done += 1
  }

  @first_steps.grow_to(@stops.size + 1, @steps.size)
}

// Goes along each of a node's links that has room in one direction, to this distance.
fn Search.follow(edit self, links: [Link], junction: Junction, distance: Size, is_forward: Bool) {
  proved require @follows(links), not @is_reached(sink)
  claim @follows(links), not @is_reached(sink), @extends(old self)
  claim if not @has_route() { @has_tried(links, junction.links(is_forward), is_forward) }

  ids = junction.links(is_forward)
  for id in ids {
    room = links[id].room(is_forward)
    if room == 0 { continue }

    node = links[id].end(is_forward)
    if node == sink {
      if not @has_route() {
        @longest_route = if distance <= strict_length { distance } else { 2 * distance }
      }
    } else {
      if @is_too_long(distance + 1) { continue }
      @visit(node, distance)
      if @stops[@positions[node]].distance < distance { continue }
    }

    @steps.push(Step { node, link: id, is_forward, room })
  }
}

fn Search.visit(edit self, node: Size, distance: Size) {
  if @has_reached(node) { return }

  @positions[node] = @stops.size
  @stops.push(Stop { node, distance })
}

// Bytes that have got as far as the stop at `at`, and have no way on yet.
data Parcel { at: Size, bytes: Amount }

// For each step, how many bytes can cross it and go on to the sink. Each source's bytes try the
// steps in order, depth first, and those that get no further come back to try the next.
fn Search.loads(self, waiting: [Amount]) -> List<Amount> {
  var loads = List<Amount>.filled(@steps.size, 0), path = List<Parcel>()

  // Each stop's first step that isn't yet known to be full or a dead end.
  var next_steps = copy @first_steps
  for source_at, source in @stops {
    if source.distance > 0 { break }

    var here = Parcel { at: source_at, bytes: waiting[source.node] }
    loop {
      next = next_steps[here.at]
      if here.bytes > 0 and next < @first_steps[here.at + 1] {
        step = @steps[next]
        bytes = min(here.bytes, step.room - loads[next])
        if bytes == 0 {
          next_steps[here.at] += 1
          continue
        }

        loads[next] += bytes
        here.bytes -= bytes
        if step.node != sink {
          path.push(here)
          here = Parcel { at: @positions[step.node], bytes }
        }
      } else {
        stuck = here.bytes
        here = path.pop() else break
        here.bytes += stuck
        loads[next_steps[here.at]] -= stuck
        if stuck > 0 { next_steps[here.at] += 1 }
      }
    }
  }

  loads
}

// Sends bytes along all the routes at once, so a link that many of them share is crossed once.
fn Search.send(
  self,
  edit links: [Link],
  edit waiting: [Amount],
  edit earlier_flows: Map<Size, Amount>,
) {
  proved require @follows(links)
  claim only_moved(old links, old waiting, links, waiting)
  claim every node in 1..waiting.size { waiting[node] <= (old waiting)[node] or @is_reached(node) }
  claim keeps_first(old earlier_flows, old links, earlier_flows, links)

  loads = @loads(waiting)
  for at, step in @steps {
    if loads[at] == 0 { continue }

    if not earlier_flows.has(step.link) { earlier_flows[step.link] = links[step.link].flow }
    move(edit links, edit waiting, step.link, step.is_forward, loads[at])
  }
}

// The nodes that were reached and have bytes waiting.
fn Search.nodes_with_bytes(self, waiting: [Amount]) -> List<Size> {
  claim every node in result { sink < node < waiting.size and waiting[node] > 0 }
  claim every node in 1..waiting.size {
    if @is_reached(node) and waiting[node] > 0 { result.has(node) }
  }

  var nodes = List<Size>()
  for stop in @stops {
    if stop.node != sink and waiting[stop.node] > 0 { nodes.push(stop.node) }
  }

  nodes
}

// The links that lead out of the nodes that were reached, in order.
fn Search.boundary(self, junctions: [Junction], links: [Link]) -> List<Size> {
  var ids = List<Size>()
  for stop in @stops {
    for id in junctions[stop.node].outgoing {
      if not @has_reached(links[id].to) { ids.push(id) }
    }
  }

  ids.sort()
  ids
}
