// Terms for the claims about a layout. None of this is built.
part of layout

pub spec fn Layout.node_count(self) -> Int {
  1 + @storage.pools.size + 2 * @storage.accounts.size + @storage.folders.size
}

// Whether this is the payer for the account at `at`, and its links stand for that account's limits.
spec fn Payer.is_for(self, storage: Storage, at: Size, barriers: [Barrier]) -> Bool {
  at < storage.accounts.size
    and @node == 1 + storage.pools.size + 2 * at
    and @sponsor_node == @node + 1
    and barriers.get(@sponsor_link) == Barrier.sponsor_limit(at)
    and barriers.get(@allowance_link) == Barrier.allowance(at)
    and if @pool_route is some(route) {
      barriers.get(route[0]) == Barrier.pool_limit(at)
        and route[1] < storage.pools.size
        and storage.accounts[at].pool == storage.pools[route[1]].name
    } else {
      storage.accounts[at].pool is none
    }
}

spec fn Share.is_for(self, storage: Storage, at: Size, barriers: [Barrier]) -> Bool {
  at < storage.folders.size
    and @node == 1 + storage.pools.size + 2 * storage.accounts.size + at
    and @seats.size == storage.folders[at].members.size
    and every member_at, seat in @seats {
      seat.is_for(storage, storage.folders[at].members[member_at], at, member_at, barriers)
    }
}

spec fn Seat.is_for(
  self,
  storage: Storage,
  member: Member,
  folder_at: Size,
  member_at: Size,
  barriers: [Barrier],
) -> Bool {
  @payer < storage.accounts.size
    and storage.accounts[@payer].name == member.account
    and if @link is some(id) {
      barriers.get(id) == Barrier.member_limit(folder_at, member_at)
    } else {
      member.limit == 0
    }
}

// Whether each barrier's link is the one that its payer or its seat has, so that none has two.
spec fn are_listed(barriers: [Barrier], pool_count: Int, payers: [Payer], shares: [Share]) -> Bool {
  pool_count <= barriers.size and every id, barrier in barriers {
    (barrier is :pool(_)) == (id < pool_count) and match barrier {
      :pool(at) => at == id
      :sponsor_limit(at) => at < payers.size and payers[at].sponsor_link == id
      :allowance(at) => at < payers.size and payers[at].allowance_link == id
      :pool_limit(at) => at < payers.size and payers[at].pool_link() == id
      :member_limit(folder, at) => folder < shares.size
        and at < shares[folder].seats.size
        and shares[folder].seats[at].link == id
    }
  }
}

// The same, for the barriers from `start` on, which belong to one folder.
spec fn are_seated(barriers: [Barrier], start: Size, folder_at: Size, seats: [Seat]) -> Bool {
  every id in start..barriers.size {
    barriers[id] is :member_limit(folder, at)
      and folder == folder_at
      and at < seats.size
      and seats[at].link == id
  }
}

pub spec fn Payer.pool_link(self) -> Size? {
  if @pool_route is some(route) { route[0] } else { none }
}

// Whether a link joins the nodes that it should, and has its limit as its capacity. An allowance's
// capacity is left open, since it's lifted for a while if the stored files don't fit.
spec fn Layout.is_link_for(self, barrier: Barrier, link: Link) -> Bool {
  match barrier {
    :pool(at) => @storage.pools.get(at) is some(pool)
      and link.from == 1 + at
      and link.to == sink
      and link.capacity == pool.size
    :sponsor_limit(at) => @payers.get(at) is some(payer)
      and link.from == payer.sponsor_node
      and link.to == payer.node
      and link.capacity == (@storage.accounts[at].sponsor_limit else unlimited)
    :allowance(at) => @payers.get(at) is some(payer) and link.from == payer.node and link.to == sink
    :pool_limit(at) => @payers.get(at) is some(payer)
      and payer.pool_route is some(route)
      and link.from == payer.node
      and link.to == 1 + route[1]
      and link.capacity == (@storage.accounts[at].pool_limit else unlimited)
    :member_limit(folder, at) => @shares.get(folder) is some(share)
      and share.seats.get(at) is some(seat)
      and link.from == share.node
      and link.to == @payers[seat.payer].sponsor_node
      and link.capacity == @storage.folders[folder].members[at].limit
  }
}

// Whether these are the layout's links, whatever flows along them.
pub spec fn Layout.has_links(self, links: [Link]) -> Bool {
  links.size == @barriers.size and every id, link in links { @is_link_for(@barriers[id], link) }
}

pub spec fn Layout.has_allowances(self, links: [Link]) -> Bool {
  links.size == @barriers.size and every at, payer in @payers {
    links[payer.allowance_link].capacity == @storage.accounts[at].allowance
  }
}

// A link that isn't there carries nothing.
pub spec fn flow(links: [Link], link: Size?) -> Int {
  if link is some(id) and id < links.size { links[id].flow } else { 0 }
}

// Whether the flows are the charges of a storage that has this layout's terms, and what its
// accounts sponsor and draw.
pub spec fn Layout.reads_as(self, links: [Link], storage: Storage, usage: [Usage]) -> Bool {
  rules.same_terms(@storage, storage)
    and usage.size == @payers.size
    and (every at, share in @shares { share.reads_as(links, storage.folders[at].members) })
    and every at, payer in @payers {
      usage[at].sponsored == flow(links, payer.sponsor_link)
        and usage[at].from_pool == flow(links, payer.pool_link())
    }
}

pub spec fn Share.reads_as(self, links: [Link], members: [Member]) -> Bool {
  members.size == @seats.size
    and every at, seat in @seats { members[at].charged == flow(links, seat.link) }
}

// Whether the flows take files of these sizes to the sink, apart from each account's overdraft.
pub spec fn Layout.carries(
  self,
  links: [Link],
  private_sizes: [Amount],
  folder_sizes: [Amount],
  overdrafts: [Amount],
) -> Bool {
  private_sizes.size == @payers.size
    and overdrafts.size == @payers.size
    and folder_sizes.size == @shares.size
    and (every node in 1..1 + @storage.pools.size { outflow(links, node) == 0 })
    and (every at, payer in @payers {
      outflow(links, payer.node) == private_sizes[at] - overdrafts[at]
        and outflow(links, payer.sponsor_node) == 0
    })
    and every at, share in @shares { outflow(links, share.node) == folder_sizes[at] }
}
