// Finds routes to the sink. A route goes forward along a link that has room, or backward along one
// that has flow, which takes those bytes off it and sends them another way.
part of network

// A move along a link, in a tree of routes that starts at a source.
data Step {
  node: Size,    // Where it arrives.
  root: Size,    // The position of its source's step.
  parent: Size,  // The position of the step before it.
  link: Size,
  is_forward: Bool,
  width: Amount,  // The most that the route up to here should carry.
}

type Search {
  // A step for each node that was reached, and for each arrival at the sink. The sources come
  // first, and their parents and links mean nothing.
  steps: List<Step> = [],
  has_reached_sink: Bool = false,

  // For each source, how many of its bytes have no route yet.
  wanted: List<Amount> = [],

  // Where each node but the sink is in `steps`. It's never cleared, since a stale entry points past
  // the end or at another node. So a search only takes time for the nodes that it reaches.
  positions: List<Size> = [],
}

fn Search.has_reached(self, node: Size) -> Bool {
  claim result == @is_reached(node)

  at = @positions[node]
  at < @steps.size and @steps[at].node == node
}

fn Junction.links(self, is_forward: Bool) -> [Size] {
  if is_forward { @outgoing } else { @incoming }
}

// Looks for routes until they might carry all that waits at the sources, or there are no more.
// Those with the fewest backward steps come first, and none has any while there's one without. So
// bytes are only moved when they have to be.
fn Search.run(edit self, links: [Link], junctions: [Junction], waiting: [Amount], sources: [Size]) {
  proved require lists_waiting(sources, waiting)
  claim @follows(links), every node in sources { @has_step(node) and @is_reached(node) }
  claim if not @has_reached_sink {
    not @is_reached(sink)
      and @has_followed(links, junctions, @steps.size, true)
      and @has_followed(links, junctions, @steps.size, false)
  }

  @positions.grow_to(junctions.size, 0)
  @steps.clear()
  @wanted.clear()
  @has_reached_sink = false
  for root, node in sources {
    invariant @steps.size <= @wanted.size,
      every done in sources[..root] { @has_step(done) and @is_reached(done) }

    @wanted.push(waiting[node])
    @visit(Step { node, root, parent: root, link: 0, is_forward: true, width: waiting[node] })
  }

  var forward_done: Size = 0, backward_done: Size = 0
  while backward_done < @steps.size {
    invariant backward_done <= forward_done <= @steps.size
    invariant if not @has_reached_sink {
      @is_eager()
        and @has_followed(links, junctions, forward_done, true)
        and @has_followed(links, junctions, backward_done, false)
    }

    if forward_done < @steps.size {
      @follow(links, junctions, forward_done, is_forward: true)
      forward_done += 1
    } else if backward_done == 0 and @has_reached_sink {
      // A node is only reached one way at a time, so there may be more room that needs no shifting.
      return
    } else {
      @follow(links, junctions, backward_done, is_forward: false)
      backward_done += 1
    }
  }
}

// Goes on from the step at `parent`, along each link that has room in the given direction.
fn Search.follow(edit self, links: [Link], junctions: [Junction], parent: Size, is_forward: Bool) {
  proved require @follows(links)
  claim @follows(links), @extends(old self), parent < (old @steps).size
  claim if (old self).is_eager() and not @has_reached_sink {
    node = @steps[parent].node
    node < junctions.size and @has_tried(links, junctions[node].links(is_forward), is_forward)
  }

  from = @steps[parent]
  if from.node == sink { return }

  ids = junctions[from.node].links(is_forward)
  for at, id in ids {
    invariant if (old self).is_eager() and not @has_reached_sink {
      @has_tried(links, ids[..at], is_forward)
    }

    if @wanted[from.root] == 0 { return }

    link = links[id]
    width = min(from.width, link.room(is_forward))
    node = link.end(is_forward)
    if width > 0 {
      @visit(Step { node, root: from.root, parent, link: id, is_forward, width })
    }
  }
}

fn Search.visit(edit self, step: Step) {
  if step.node == sink {
    width = min(step.width, @wanted[step.root])
    @wanted[step.root] -= width
    @steps.push(Step { ..step, width })
    @has_reached_sink = true
  } else if not @has_reached(step.node) {
    @positions[step.node] = @steps.size
    @steps.push(step)
  }
}

// For each step, how many bytes can cross it and go on to the sink.
fn Search.loads(self) -> List<Amount> {
  var loads = List<Amount>.filled(@steps.size, 0)
  for at in reverse @wanted.size..@steps.size {
    step = @steps[at]
    loads[at] = if step.node == sink { step.width } else { min(loads[at], step.width) }
    loads[step.parent] += loads[at]
  }

  loads
}

// Sends bytes along all the routes at once, so a link that many of them share is crossed once.
fn Search.send(
  self,
  edit links: [Link],
  edit waiting: [Amount],
  edit earlier_flows: Map<Size, Amount>,
) {
  proved require @follows(links)
  claim only_moved(old links, old waiting, links, waiting)
  claim every node in 0..waiting.size { waiting[node] <= (old waiting)[node] or @has_step(node) }
  claim keeps_first(old earlier_flows, old links, earlier_flows, links)

  loads = @loads()
  for at in @wanted.size..@steps.size {
    if loads[at] == 0 { continue }

    step = @steps[at]
    if not earlier_flows.has(step.link) { earlier_flows[step.link] = links[step.link].flow }
    move(edit links, edit waiting, step.link, step.is_forward, loads[at])
  }
}

// The nodes that were reached and have bytes waiting, apart from the sink.
fn Search.nodes_with_bytes(self, waiting: [Amount]) -> List<Size> {
  claim every node in result { sink < node < waiting.size and waiting[node] > 0 }
  claim every node in 1..waiting.size {
    if @has_step(node) and waiting[node] > 0 { result.has(node) }
  }

  var nodes = List<Size>()
  for step in @steps {
    if step.node != sink and waiting[step.node] > 0 { nodes.push(step.node) }
  }

  nodes
}

// The links that lead out of the nodes that were reached, in order.
fn Search.boundary(self, junctions: [Junction], links: [Link]) -> List<Size> {
  var ids = List<Size>()
  for step in @steps {
    for id in junctions[step.node].outgoing {
      if not @has_reached(links[id].to) { ids.push(id) }
    }
  }

  ids.sort()
  ids
}
