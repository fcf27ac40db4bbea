// Finds routes to the sink. A route goes forward along a link that has room, or backward along one
// that has flow, which takes those bytes off it and sends them another way.
part of network

// A move along a link, in a tree of routes.
data Step {
  node: Size,    // Where it arrives.
  parent: Size,  // The position of the step before it.
  link: Size,
  is_forward: Bool,
  width: Amount,  // The most that the route up to here could carry, when it was found.
}

type Search {
  // A step for each node that was reached, apart from the sink. The first is the source, and only
  // its node and width mean anything.
  steps: List<Step> = [],

  // The steps that arrive at the sink, best first.
  exits: List<Step> = [],

  // How much more the exits would have to carry.
  wanted: Amount = 0,

  // Where each node is in `steps`. It's never cleared, since a stale entry points past the end or
  // at another node. So a search only takes time for the nodes that it reaches.
  positions: List<Size> = [],
}

fn Search.has_reached(self, node: Size) -> Bool {
  at = @positions[node]
  at < @steps.size and @steps[at].node == node
}

// Looks for routes until they might carry `wanted` bytes, or there are no more. Routes with the
// fewest backward steps come first, so that bytes are only moved when they have to be.
// It doesn't go on from a node in `avoided`.
fn Search.run(
  edit self,
  links: [Link],
  junctions: [Junction],
  source: Size,
  wanted: Amount,
  avoided: Set<Size>,
) {
  @positions.grow_to(junctions.size, 0)
  @steps.clear()
  @exits.clear()
  @wanted = wanted
  @visit(Step { node: source, parent: 0, link: 0, is_forward: true, width: wanted })

  var forward_done: Size = 0, backward_done: Size = 0
  while @wanted > 0 and backward_done < @steps.size {
    is_forward = forward_done < @steps.size
    at = if is_forward { forward_done } else { backward_done }
    node = @steps[at].node
    if not avoided.has(node) {
      @follow(links, junctions[node].links(is_forward), at, is_forward)
    }

    if is_forward { forward_done += 1 } else { backward_done += 1 }
  }
}

fn Junction.links(self, is_forward: Bool) -> [Size] {
  if is_forward { @outgoing } else { @incoming }
}

// Goes on from the step at `parent`, along each of these links that can be used.
fn Search.follow(edit self, links: [Link], ids: [Size], parent: Size, is_forward: Bool) {
  for id in ids {
    link = links[id]
    width = min(@steps[parent].width, link.room(is_forward))
    node = if is_forward { link.to } else { link.from }
    if width > 0 { @visit(Step { node, parent, link: id, is_forward, width }) }
  }
}

fn Search.visit(edit self, step: Step) {
  if step.node == sink {
    @exits.push(step)
    @wanted -= min(@wanted, step.width)
  } else if not @has_reached(step.node) {
    @positions[step.node] = @steps.size
    @steps.push(step)
  }
}

fn Link.room(self, is_forward: Bool) -> Amount {
  if is_forward { @capacity - @flow } else { @flow }
}

// Sends up to `limit` bytes along the routes that were found, and returns how many went. The first
// time that a link changes, its flow is kept in `earlier_flows`.
fn Search.send(
  self,
  edit links: [Link],
  limit: Amount,
  edit earlier_flows: Map<Size, Amount>,
) -> Amount {
  var sent: Amount = 0
  for exit in @exits {
    // Routes share links, so the ones before may have left less than this one's width.
    amount = min(limit - sent, @room_to(exit, links))
    if amount > 0 { @send_to(exit, amount, edit links, edit earlier_flows) }
    sent += amount
  }

  sent
}

// The most that the route to an exit can carry now.
fn Search.room_to(self, exit: Step, links: [Link]) -> Amount {
  var step = exit, room = exit.width
  loop {
    room = min(room, links[step.link].room(step.is_forward))
    if step.parent == 0 or room == 0 { return room }
    step = @steps[step.parent]
  }
}

fn Search.send_to(
  self,
  exit: Step,
  amount: Amount,
  edit links: [Link],
  edit earlier_flows: Map<Size, Amount>,
) {
  var step = exit
  loop {
    flow = links[step.link].flow
    if not earlier_flows.has(step.link) { earlier_flows[step.link] = flow }
    links[step.link].flow = if step.is_forward { flow + amount } else { flow - amount }
    if step.parent == 0 { return }
    step = @steps[step.parent]
  }
}

// The links that lead out of the nodes that were reached, in order.
fn Search.boundary(self, junctions: [Junction], links: [Link]) -> List<Size> {
  var ids = List<Size>()
  for step in @steps {
    for id in junctions[step.node].outgoing {
      if not @has_reached(links[id].to) { ids.push(id) }
    }
  }

  ids.sort()
  ids
}
