// Why the network stands for the storage: every flow is a permitted way to charge, and every
// permitted way is a flow.
part of layout

pub proof fn flow_is_permitted(layout: Layout, links: [Link], storage: Storage, usage: [Usage]) {
  require layout.has_links(links), layout.has_allowances(links)
  require layout.reads_as(links, storage, usage)
  require layout.carries(
    links,
    storage.accounts.map(account => account.private),
    storage.folders.map(folder => folder.size),
    usage.map(each => each.overdraft),
  )
  require every at, payer in layout.payers {
    usage[at].account == storage.accounts[at].name
      and usage[at].from_allowance == flow(links, payer.allowance_link)
  }

  claim rules.is_permitted(storage, usage)

  prove every at, folder in storage.folders { rules.is_sponsored(folder) } by {
    folder_outflow(layout, links, folder.members, at)
  }

  prove every at, account in storage.accounts {
    rules.is_paid_for(account, usage[at], storage.folders)
  } by {
    account_outflow(layout, links, at)
    sponsor_outflow(layout, links, storage, usage, at)
  }

  prove every at, pool in storage.pools {
    rules.drawn(storage.accounts, usage, pool.name) <= pool.size
  } by {
    pool_outflow(layout, links, storage, usage, at)
  }
}

// The flows that stand for some charges. An allowance takes as much of an overdraft as it can.
pub spec fn Layout.flows_for(self, links: [Link], storage: Storage, usage: [Usage]) -> [Link] {
  range_list(0, min(links.size, @barriers.size)).map(id => {
    wanted = bytes_at(@barriers[id], storage, usage)
    Link { ..links[id], flow: max(0, min(wanted, links[id].capacity)) }
  })
}

spec fn bytes_at(barrier: Barrier, storage: Storage, usage: [Usage]) -> Int {
  match barrier {
    :pool(at) => if at < storage.pools.size {
      rules.drawn(storage.accounts, usage, storage.pools[at].name)
    } else {
      0
    }
    :sponsor_limit(at) => if at < usage.size { usage[at].sponsored } else { 0 }
    :allowance(at) => if at < usage.size {
      usage[at].from_allowance + usage[at].overdraft
    } else {
      0
    }
    :pool_limit(at) => if at < usage.size { usage[at].from_pool } else { 0 }
    :member_limit(folder, at) => storage.folders.get(folder)?.members.get(at)?.charged else 0
  }
}

// What an account's allowance link can't carry of the bytes that no pool pays for.
pub spec fn left_over(usage: Usage, link: Link) -> Int {
  max(0, usage.from_allowance + usage.overdraft - link.capacity)
}

pub proof fn permitted_is_flow(layout: Layout, links: [Link], storage: Storage, usage: [Usage]) {
  require layout.has_links(links)
  require rules.same_terms(layout.storage, storage), rules.is_permitted(storage, usage)

  spec other = layout.flows_for(links, storage, usage)
  claim same_limits(links, other)
  claim every node in 1..1 + storage.pools.size { outflow(other, node) == 0 }
  claim every at, payer in layout.payers {
    left = left_over(usage[at], links[payer.allowance_link])
    outflow(other, payer.node) == storage.accounts[at].private - left
      and outflow(other, payer.sponsor_node) == 0
  }

  claim every at, share in layout.shares { outflow(other, share.node) == storage.folders[at].size }

  prove same_limits(links, other)
  prove layout.has_links(other)
  prove every at, share in layout.shares { share.reads_as(other, storage.folders[at].members) }
  prove layout.reads_as(other, storage, usage)
  prove every node in 1..1 + storage.pools.size { outflow(other, node) == 0 } by {
    pool_outflow(layout, other, storage, usage, node - 1)
  }

  prove every at, payer in layout.payers {
    left = left_over(usage[at], links[payer.allowance_link])
    outflow(other, payer.node) == storage.accounts[at].private - left
      and outflow(other, payer.sponsor_node) == 0
  } by {
    account_outflow(layout, other, at)
    sponsor_outflow(layout, other, storage, usage, at)
  }

  prove every at, share in layout.shares {
    outflow(other, share.node) == storage.folders[at].size
  } by {
    folder_outflow(layout, other, storage.folders[at].members, at)
  }
}

// Every node but the sink is a pool's, an account's or a folder's.
pub proof fn has_a_part(layout: Layout, node: Int) {
  require 0 < node < layout.node_count()
  claim node <= layout.storage.pools.size
    or (any payer in layout.payers { node == payer.node or node == payer.sponsor_node })
    or any share in layout.shares { node == share.node }

  past_pools = node - 1 - layout.storage.pools.size
  if past_pools >= 2 * layout.payers.size {
    prove layout.shares[past_pools - 2 * layout.payers.size].node == node
  } else if past_pools >= 0 {
    payer = layout.payers[past_pools / 2]
    prove node == payer.node or node == payer.sponsor_node
  }
}
