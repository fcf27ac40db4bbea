// Terms for the proofs about a search. None of this is built.
part of network

// Whether `sources` has just the nodes where bytes wait to be sent on.
spec fn lists_waiting(sources: [Size], waiting: [Amount]) -> Bool {
  (every node in 1..waiting.size { waiting[node] == 0 or sources.has(node) })
    and every node in sources { sink < node < waiting.size and waiting[node] > 0 }
}

// Whether putting these flows back would give the old links.
spec fn can_undo(earlier_flows: Map<Size, Amount>, old_links: [Link], links: [Link]) -> Bool {
  old_links.size == links.size and every id in 0..links.size {
    old_links[id].flow == (earlier_flows.get(id) else links[id].flow)
  }
}

// Whether putting the flows back would give the same links as before.
spec fn keeps_first(
  old_flows: Map<Size, Amount>,
  old_links: [Link],
  flows: Map<Size, Amount>,
  links: [Link],
) -> Bool {
  old_links.size == links.size and every id in 0..links.size {
    (old_flows.get(id) else old_links[id].flow) == (flows.get(id) else links[id].flow)
  }
}

spec fn Search.is_reached(self, node: Int) -> Bool {
  0 <= node < @positions.size
    and @positions[node] < @steps.size
    and @steps[@positions[node]].node == node
}

spec fn Search.has_step(self, node: Int) -> Bool {
  any step in @steps { step.node == node }
}

// Every step after the sources' arrives where its link leads.
spec fn Search.follows(self, links: [Link]) -> Bool {
  every at in @wanted.size..@steps.size {
    step = @steps[at]
    step.link < links.size and step.node == links[step.link].end(step.is_forward)
  }
}

// Until the sink is reached, nothing cuts the search short.
spec fn Search.is_eager(self) -> Bool {
  (every wanted in @wanted { wanted > 0 })
    and every step in @steps { step.width > 0 and step.node != sink }
}

// Whether this search has all that `earlier` had, in the same places.
spec fn Search.extends(self, earlier: Search) -> Bool {
  earlier.steps.is_prefix_of(@steps)
    and @positions.size == earlier.positions.size
    and (if earlier.has_reached_sink { @has_reached_sink })
    and (if earlier.is_eager() { @has_reached_sink or @is_eager() })
    and every node in 0..@positions.size {
      if earlier.is_reached(node) { @is_reached(node) }
    }
}

// Whether each of these links has no room, or leads to a node that was reached.
spec fn Search.has_tried(self, links: [Link], ids: [Size], is_forward: Bool) -> Bool {
  every id in ids {
    id < links.size and (links[id].room(is_forward) == 0 or @is_reached(links[id].end(is_forward)))
  }
}

// Whether it has gone on from its first `count` steps, in one direction.
spec fn Search.has_followed(
  self,
  links: [Link],
  junctions: [Junction],
  count: Int,
  is_forward: Bool,
) -> Bool {
  count <= @steps.size and every at in 0..count {
    node = @steps[at].node
    node < junctions.size and @has_tried(links, junctions[node].links(is_forward), is_forward)
  }
}
