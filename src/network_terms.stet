// Terms for the proofs about a search. None of this is built.
part of network

// Whether `sources` has just the nodes where bytes wait to be sent on.
spec fn lists_waiting(sources: [Size], waiting: [Amount]) -> Bool {
  (every node in 1..waiting.size { waiting[node] == 0 or sources.has(node) })
    and every node in sources { sink < node < waiting.size and waiting[node] > 0 }
}

// Whether putting these flows back would give the old links.
spec fn can_undo(earlier_flows: Map<Size, Amount>, old_links: [Link], links: [Link]) -> Bool {
  old_links.size == links.size and every id in 0..links.size {
    old_links[id].flow == (earlier_flows.get(id) else links[id].flow)
  }
}

// Whether putting the flows back would give the same links as before.
spec fn keeps_first(
  old_flows: Map<Size, Amount>,
  old_links: [Link],
  flows: Map<Size, Amount>,
  links: [Link],
) -> Bool {
  old_links.size == links.size and every id in 0..links.size {
    (old_flows.get(id) else old_links[id].flow) == (flows.get(id) else links[id].flow)
  }
}

spec fn Search.is_reached(self, node: Int) -> Bool {
  0 <= node < @positions.size
    and @positions[node] < @stops.size
    and @stops[@positions[node]].node == node
}

// Every step arrives where its link leads, which is the sink or a node that was reached.
spec fn Search.follows(self, links: [Link]) -> Bool {
  every step in @steps {
    step.link < links.size
      and step.node == links[step.link].end(step.is_forward)
      and (step.node == sink or @is_reached(step.node))
  }
}

// Whether this search has all that `earlier` had, in the same places.
spec fn Search.extends(self, earlier: Search) -> Bool {
  earlier.stops.is_prefix_of(@stops)
    and @positions.size == earlier.positions.size
    and (if earlier.has_route() { @has_route() })
    and every node in 0..@positions.size {
      if earlier.is_reached(node) { @is_reached(node) }
    }
}

// Whether each of these links has no room, or leads to a node that was reached.
spec fn Search.has_tried(self, links: [Link], ids: [Size], is_forward: Bool) -> Bool {
  every id in ids {
    id < links.size and (links[id].room(is_forward) == 0 or @is_reached(links[id].end(is_forward)))
  }
}

// Whether it has gone on from its first `count` stops, in both directions.
spec fn Search.has_followed(self, links: [Link], junctions: [Junction], count: Int) -> Bool {
  count <= @stops.size and every at in 0..count {
    node = @stops[at].node
    node < junctions.size
      and @has_tried(links, junctions[node].outgoing, true)
      and @has_tried(links, junctions[node].incoming, false)
  }
}
