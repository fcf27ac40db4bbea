// What the links at each kind of node add up to, in the storage's own terms.
part of layout

spec fn item(values: [Int], id: Size?) -> Int {
  if id is some(at) and at < values.size { values[at] } else { 0 }
}

spec fn are_distinct(ids: [Size?]) -> Bool {
  every later in 0..ids.size {
    every earlier in 0..later { ids[later] is none or ids[earlier] != ids[later] }
  }
}

// A sum only needs the items that aren't 0, in any order.
proof fn sum_of_some(values: [Int], ids: [Size?]) {
  require are_distinct(ids)
  require every at, value in values {
    value == 0 or any id in ids { id == at }
  }

  decreases ids.size
  claim values.sum() == ids.sum(id => item(values, id))

  if ids.size > 0 {
    rest = ids[..ids.size - 1]
    if ids[ids.size - 1] is some(at) and at < values.size {
      others = values.with_item_at(at, 0)
      sum_of_some(others, rest)
    } else {
      sum_of_some(values, rest)
    }
  }
}

// The flow on the links that leave a node, or on those that enter it.
spec fn flow_at(links: [Link], node: Int, leaves: Bool) -> Int {
  links.sum(link => if is_at(link, node, leaves) { link.flow } else { 0 })
}

spec fn is_at(link: Link, node: Int, leaves: Bool) -> Bool {
  node == if leaves { link.from } else { link.to }
}

// A node's outflow is what leaves it less what enters it, given a list of each kind of link.
proof fn outflow_by_lists(links: [Link], node: Int, leaving: [Size?], entering: [Size?]) {
  require lists_links(links, node, true, leaving), lists_links(links, node, false, entering)
  claim outflow(links, node)
    == leaving.sum(id => flow(links, id)) - entering.sum(id => flow(links, id))

  flow_by_list(links, node, true, leaving)
  flow_by_list(links, node, false, entering)  // Each side is added up over its own list.
}

spec fn lists_links(links: [Link], node: Int, leaves: Bool, ids: [Size?]) -> Bool {
  are_distinct(ids)
    and (every id in ids {
      if id is some(at) { at < links.size and is_at(links[at], node, leaves) }
    })
    and every at, link in links {
      not is_at(link, node, leaves) or any id in ids { id == at }
    }
}

proof fn flow_by_list(links: [Link], node: Int, leaves: Bool, ids: [Size?]) {
  require lists_links(links, node, leaves, ids)
  claim flow_at(links, node, leaves) == ids.sum(id => flow(links, id))

  values = links.map(link => if is_at(link, node, leaves) { Int(link.flow) } else { 0 })
  sum_of_some(values, ids)
}

// Two lists with the same items, term by term, have the same sum.
proof fn same_flows(links: [Link], ids: [Size?], amounts: [Int]) {
  require ids.size == amounts.size, every at, id in ids { flow(links, id) == amounts[at] }
  claim ids.sum(id => flow(links, id)) == amounts.sum()

  if ids.size > 0 {
    same_flows(links, ids[..ids.size - 1], amounts[..ids.size - 1])
  }
}

proof fn account_outflow(layout: Layout, links: [Link], at: Size) {
  require layout.has_links(links), at < layout.payers.size

  spec payer = layout.payers[at]
  claim outflow(links, payer.node)
    == flow(links, payer.allowance_link)
      + flow(links, payer.pool_link())
      - flow(links, payer.sponsor_link)

  outflow_by_lists(
    links,
    payer.node,
    [payer.allowance_link, payer.pool_link()],
    [payer.sponsor_link],
  )
}

proof fn folder_outflow(layout: Layout, links: [Link], members: [Member], at: Size) {
  require layout.has_links(links),
    at < layout.shares.size,
    layout.shares[at].reads_as(links, members)
  claim outflow(links, layout.shares[at].node) == members.sum(member => member.charged)

  share = layout.shares[at]
  ids = share.seats.map(seat => seat.link)

  outflow_by_lists(links, share.node, ids, [])
}

proof fn pool_outflow(layout: Layout, links: [Link], storage: Storage, usage: [Usage], at: Size) {
  require layout.has_links(links), layout.reads_as(links, storage, usage), at < storage.pools.size
  claim outflow(links, 1 + at)
    == flow(links, at) - rules.drawn(storage.accounts, usage, storage.pools[at].name)

  name = storage.pools[at].name
  ids = layout.payers.map(payer => payer.link_to_pool(at))

  outflow_by_lists(links, 1 + at, [at], ids)
  same_flows(links, ids, range_list(0, usage.size).map(who => {
    if storage.accounts[who].pool == name { Int(usage[who].from_pool) } else { 0 }
  }))
}

spec fn Payer.link_to_pool(self, pool: Size) -> Size? {
  if @pool_route is some(route) and route[1] == pool { route[0] } else { none }
}

proof fn sponsor_outflow(
  layout: Layout,
  links: [Link],
  storage: Storage,
  usage: [Usage],
  at: Size,
) {
  require layout.has_links(links), layout.reads_as(links, storage, usage), at < layout.payers.size
  claim outflow(links, layout.payers[at].sponsor_node)
    == usage[at].sponsored - rules.sponsored(storage.folders, storage.accounts[at].name)

  name = storage.accounts[at].name
  payer = layout.payers[at]
  ids = range_list(0, layout.shares.size).map(folder => layout.member_link(folder, name))
  prove every id, link in links {
    if link.to == payer.sponsor_node {
      layout.barriers[id] is :member_limit(folder, _) and ids.get(folder) == some(id)
    }
  }

  outflow_by_lists(links, payer.sponsor_node, [payer.sponsor_link], ids)
  prove every folder, id in ids {
    flow(links, id) == rules.charge_of(storage.folders[folder].members, name)
  } by {
    only_charge(storage.folders[folder].members, name, layout.directory.members[folder].get(name))
  }

  same_flows(links, ids, storage.folders.map(folder => rules.charge_of(folder.members, name)))
}

spec fn Layout.member_link(self, folder: Int, account: Text) -> Size? {
  members = try @directory.members.get(folder)
  share = try @shares.get(folder)
  seat = try share.seats.get(try members.get(account))
  seat.link
}

// An account that's listed at most once has just that member's charge.
proof fn only_charge(members: [Member], account: Text, position: Size?) {
  require every at, member in members { (member.account == account) == (position == at) }
  claim rules.charge_of(members, account)
    == if position is some(at) and at < members.size { members[at].charged } else { 0 }

  if members.size > 0 { only_charge(members[..members.size - 1], account, position) }
}
