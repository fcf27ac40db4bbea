// Terms for the proofs about stored files. None of this is built.
part of stored_files

pub spec fn is_laid_out(layout: Layout, network: Network) -> Bool {
  layout.has_links(network.links) and network.waiting.size == layout.node_count()
}

// The bytes that entered at a node, whether they've gone on or not.
pub spec fn supplied(network: Network, node: Int) -> Int {
  outflow(network.links, node) + (network.waiting.get(node) else 0)
}

// Whether the network has just the stored files in it, each from its own account or folder.
pub spec fn is_loaded(layout: Layout, network: Network) -> Bool {
  is_laid_out(layout, network)
    and (every node in 1..1 + layout.storage.pools.size { supplied(network, node) == 0 })
    and (every at, payer in layout.payers {
      supplied(network, payer.node) == layout.storage.accounts[at].private
        and supplied(network, payer.sponsor_node) == 0
    })
    and every at, share in layout.shares {
      supplied(network, share.node) == layout.storage.folders[at].size
    }
}

// Whether the only bytes that haven't reached the sink are at the accounts that are to pay for
// them.
pub spec fn waits_at_accounts(layout: Layout, network: Network) -> Bool {
  network.waiting.size == layout.node_count()
    and (every node in 1..1 + layout.storage.pools.size { network.waiting[node] == 0 })
    and (every payer in layout.payers { network.waiting[payer.sponsor_node] == 0 })
    and every share in layout.shares { network.waiting[share.node] == 0 }
}

spec fn only_shifted(before: Network, after: Network) -> Bool {
  only_moved(before.links, before.waiting, after.links, after.waiting)
}

// Whether the bytes that moved all went to the sink.
spec fn only_paid(before: Network, after: Network) -> Bool {
  only_shifted(before, after)
    and every node in 1..after.waiting.size { after.waiting[node] <= before.waiting[node] }
}

// Whether the files of the first few accounts and folders are waiting at them, and nothing else is.
spec fn has_supplies(layout: Layout, waiting: [Amount], accounts: Int, folders: Int) -> Bool {
  waiting.size == layout.node_count()
    and (every node in 1..1 + layout.storage.pools.size { waiting[node] == 0 })
    and (every at, payer in layout.payers {
      waiting[payer.sponsor_node] == 0
        and waiting[payer.node]
          == if at < accounts { layout.storage.accounts[at].private } else { 0 }
    })
    and every at, share in layout.shares {
      waiting[share.node] == if at < folders { layout.storage.folders[at].size } else { 0 }
    }
}

// An account's allowance and its pool both lead from it to the sink.
proof fn has_routes(layout: Layout, links: [Link], at: Size) {
  require layout.has_links(links), at < layout.payers.size

  spec payer = layout.payers[at]
  claim leads_to_sink(links, [payer.allowance_link]), links[payer.allowance_link].from == payer.node
  claim if payer.pool_route is some(route) {
    leads_to_sink(links, route) and links[route[0]].from == payer.node
  }
}

spec fn is_drained_or_stuck(network: Network) -> Bool {
  network.is_drained
    or every links: List<Link> { not delivers_all(network.links, network.waiting, links) }
}

// Whether each allowance's link has room for all that its account could need, if it were this far
// over quota.
spec fn has_room_for(layout: Layout, links: [Link], allowed: [Amount]) -> Bool {
  allowed.size == layout.payers.size and every at, payer in layout.payers {
    links.get(payer.allowance_link) is some(link)
      and link.capacity >= min(
        layout.storage.accounts[at].allowance + allowed[at],
        rules.total_bytes(layout.storage, []),
      )
  }
}

proof fn drains_if_it_fits(layout: Layout, network: Network, allowed: [Amount]) {
  require is_loaded(layout, network), is_drained_or_stuck(network)
  require has_room_for(layout, network.links, allowed)
  claim if rules.fits(layout.storage, [], allowed) { network.is_drained }

  prove every after: Storage {
    every usage: List<Usage> {
      if rules.is_way_to_fit(layout.storage, [], allowed, after, usage) { network.is_drained }
    }
  } by {
    way_delivers_all(layout, network, allowed, after, usage)
  }
}

proof fn way_delivers_all(
  layout: Layout,
  network: Network,
  allowed: [Amount],
  after: Storage,
  usage: [Usage],
) {
  require is_loaded(layout, network), has_room_for(layout, network.links, allowed)
  require rules.is_way_to_fit(layout.storage, [], allowed, after, usage)

  spec other = layout.flows_for(network.links, after, usage)
  claim delivers_all(network.links, network.waiting, other)

  permitted_is_flow(layout, network.links, after, usage)
  prove every at, payer in layout.payers {
    left_over(usage[at], network.links[payer.allowance_link]) == 0
  } by {
    sponsors_at_most_all(layout.storage.folders, after.folders, after.accounts[at].name)
    prove layout.storage.accounts[at].private
      <= layout.storage.accounts.sum(account => account.private)
  }

  prove every node in 1..layout.node_count() {
    outflow(other, node) == supplied(network, node)
  } by {
    has_a_part(layout, node)
  }
}

proof fn sponsors_at_most_all(before: [Folder], after: [Folder], account: Text) {
  require before.size == after.size
  require every at, folder in after {
    rules.is_sponsored(folder) and folder.size == before[at].size
  }

  claim rules.sponsored(after, account) <= before.sum(folder => folder.size)

  if after.size > 0 {
    last = after.size - 1
    sponsors_at_most_all(before[..last], after[..last], account)
  }
}
