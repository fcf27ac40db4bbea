// Terms for the proofs about stored files. None of this is built.
part of stored_files

pub spec fn is_laid_out(layout: Layout, network: Network) -> Bool {
  layout.has_links(network.links) and network.waiting.size == layout.node_count()
}

// The bytes that entered at a node, whether they've gone on or not.
pub spec fn supplied(network: Network, node: Int) -> Int {
  outflow(network.links, node) + (network.waiting.get(node) else 0)
}

// Whether the network has just the stored files in it, each from its own account or folder.
pub spec fn is_loaded(layout: Layout, network: Network) -> Bool {
  is_laid_out(layout, network)
    and (every node in 1..1 + layout.storage.pools.size { supplied(network, node) == 0 })
    and (every at, payer in layout.payers {
      supplied(network, payer.node) == layout.storage.accounts[at].private
        and supplied(network, payer.sponsor_node) == 0
    })
    and every at, share in layout.shares {
      supplied(network, share.node) == layout.storage.folders[at].size
    }
}

// Whether the only bytes that haven't reached the sink are at the accounts that are to pay for
// them.
pub spec fn waits_at_accounts(layout: Layout, network: Network) -> Bool {
  network.waiting.size == layout.node_count()
    and (every node in 1..1 + layout.storage.pools.size { network.waiting[node] == 0 })
    and (every payer in layout.payers { network.waiting[payer.sponsor_node] == 0 })
    and every share in layout.shares { network.waiting[share.node] == 0 }
}

spec fn only_shifted(before: Network, after: Network) -> Bool {
  only_moved(before.links, before.waiting, after.links, after.waiting)
}

// Whether the bytes that moved all went to the sink.
spec fn only_paid(before: Network, after: Network) -> Bool {
  only_shifted(before, after)
    and every node in 1..after.waiting.size { after.waiting[node] <= before.waiting[node] }
}

// Whether the files of the first few accounts and folders are waiting at them, and nothing else is.
spec fn has_supplies(layout: Layout, waiting: [Amount], accounts: Int, folders: Int) -> Bool {
  waiting.size == layout.node_count()
    and (every node in 1..1 + layout.storage.pools.size { waiting[node] == 0 })
    and (every at, payer in layout.payers {
      waiting[payer.sponsor_node] == 0
        and waiting[payer.node]
          == if at < accounts { layout.storage.accounts[at].private } else { 0 }
    })
    and every at, share in layout.shares {
      waiting[share.node] == if at < folders { layout.storage.folders[at].size } else { 0 }
    }
}

// An account's allowance and its pool both lead from it to the sink.
proof fn has_routes(layout: Layout, links: [Link], at: Size) {
  require layout.has_links(links), at < layout.payers.size

  spec payer = layout.payers[at]
  claim leads_to_sink(links, [payer.allowance_link]), links[payer.allowance_link].from == payer.node
  claim if payer.pool_route is some(route) {
    leads_to_sink(links, route) and links[route[0]].from == payer.node
  }
}
