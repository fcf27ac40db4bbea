// Keeps the charges as a flow in a network, whose links are the limits:
//
//   folder --member's limit--> sponsor --sponsor limit--> account --allowance--> sink
//                                                            |                     ^
//                                                            +--pool limit--> pool-+
//
// Shared bytes enter at their folder, and private ones at their account. A member's charge is the
// flow on the link from the folder, so every flow is a permitted way to charge, and vice versa.
import ./network { Network, sink }
import ./storage { Account, Amount, Folder, Pool, Problem, Storage, Usage }
import ./uploads { Group, Limit, Shortage, Upload, Verdict }

// No flow exceeds the size of all the files, which fits in an Int.
const unlimited = Int.max_value()

// Where a pool is in the network.
data Reserve { node: Size, link: Size }

// Where an account is in the network. Its route through a pool is the link there and the one on.
data Payer {
  node: Size,
  sponsor_node: Size,
  sponsor_link: Size,
  allowance_link: Size,
  pool_route: [Size; 2]?,
}

// Where a folder is in the network. A member who sponsors nothing has no link.
data Share { node: Size, member_links: Map<Text, Size?> }

// What a link's capacity stands for.
type Barrier = allowance(account: Text) | pool(name: Text) | limit(Limit)

pub type Ledger {
  // Its sizes are kept up to date, but its charges aren't.
  storage: Storage,
  total_size: Amount,

  network: Network,
  barriers: List<Barrier> = [],  // One for each link.

  // These are in the same order as the storage's lists.
  payers: List<Payer> = [],
  shares: List<Share> = [],
  overdrafts: List<Amount> = [],

  reserves: Map<Text, Reserve> = Map(),
  account_positions: Map<Text, Size> = Map(),
  folder_positions: Map<Text, Size> = Map(),

  // The groups behind the refusals so far, and each one's position by its links.
  pub readonly groups: List<Group> = [],
  group_positions: Map<List<Size>, Size> = Map(),
}

// Charges all that's stored.
pub fn Ledger.new(storage: Storage) -> Ledger {
  total_size = storage.total_size() else fail Problem.too_much_stored
  var ledger = Ledger { storage, total_size, network: Network.new() }
  for pool in storage.pools { ledger.add_pool(pool) }
  for account in storage.accounts { ledger.add_account(account) }
  for folder in storage.folders { ledger.add_folder(folder) }
  ledger.charge_stored_files()
  ledger
}

fn Ledger.add_pool(edit self, pool: Pool) {
  if @reserves.has(pool.name) { fail Problem.duplicate_pool(pool.name) }

  node = @network.add_node()
  link = @add_link(node, sink, pool.size, :pool(pool.name))
  @reserves[pool.name] = Reserve { node, link }
}

fn Ledger.add_account(edit self, account: Account) {
  name = account.name
  if @account_positions.has(name) { fail Problem.duplicate_account(name) }

  node = @network.add_node()
  sponsor_node = @network.add_node()
  sponsor_link = @add_link(sponsor_node, node, account.sponsor_limit, :limit(:sponsor_limit(name)))
  allowance_link = @add_link(node, sink, account.allowance, :allowance(name))
  pool_route: [Size; 2]? = if account.pool is some(pool) {
    reserve = @reserves.get(pool) else fail Problem.unknown_pool(name, pool)
    [@add_link(node, reserve.node, account.pool_limit, :limit(:pool_limit(name))), reserve.link]
  } else {
    none
  }

  @account_positions[name] = @payers.size
  @payers.push(Payer { node, sponsor_node, sponsor_link, allowance_link, pool_route })
}

fn Ledger.add_folder(edit self, folder: Folder) {
  if @folder_positions.has(folder.name) { fail Problem.duplicate_folder(folder.name) }

  var share = Share { node: @network.add_node(), member_links: Map() }
  for member in folder.members {
    name = member.account
    at = @account_positions.get(name) else fail Problem.unknown_member(folder.name, name)
    if share.member_links.has(name) { fail Problem.duplicate_member(folder.name, name) }
    share.member_links[name] = if member.limit > 0 {
      barrier = Barrier.limit(:member_limit(folder.name, name))
      @add_link(share.node, @payers[at].sponsor_node, member.limit, barrier)
    } else {
      none
    }
  }

  @folder_positions[folder.name] = @shares.size
  @shares.push(share)
}

fn Ledger.add_link(edit self, from: Size, to: Size, limit: Amount?, take barrier: Barrier) -> Size {
  @barriers.push(barrier)
  @network.add_link(from, to, limit else unlimited)
}

fn Ledger.charge_stored_files(edit self) {
  @charge_what_fits(short_pools: Set())

  // A sponsor who was charged because their pool had room may lose that room to an account that's
  // listed earlier. So if a pool turns out to be too small, start again without counting on it.
  short_pools = Set.of(@reserves.filter_map((_, pool) => if @network.is_congested(pool.node) {
    pool.link
  } else {
    none
  }))

  if not short_pools.is_empty() { @charge_what_fits(short_pools) }
  if not @network.is_drained { @overdraw() }

  // An overdraft takes no further part, so no upload can add to it.
  @overdrafts = @payers.map(payer => @network.waiting[payer.node])
  @network.write_off()
}

fn Ledger.charge_what_fits(edit self, short_pools: Set<Size>) {
  @network.clear()
  for at, payer in @payers { @network.supply(payer.node, @storage.accounts[at].private) }
  for at, share in @shares { @network.supply(share.node, @storage.folders[at].size) }

  // Private files come first, and then the charges that stood before.
  @pay_for_private_files()
  @restore_charges()

  // Nothing is shifted until all that can be paid for without shifting has been.
  @pay_directly()
  for at in 0..@shares.size { @sponsor_directly(at, short_pools) }
  for at in 0..@shares.size { @hand_to_sponsors(at) }
  @network.drain()
}

// Stored files are never dropped, so the bytes that there's no room for go to a sponsor anyway.
// They're left waiting at the accounts that are over quota.
fn Ledger.overdraw(edit self) {
  for payer in @payers { @network.set_capacity(payer.allowance_link, unlimited) }
  @pay_directly()
  for at in 0..@shares.size { @sponsor_directly(at, short_pools: Set()) }
  @network.drain()
  for at, share in @shares {
    bytes = @network.waiting[share.node]
    if bytes > 0 { fail Problem.unsponsored(@storage.folders[at].name, bytes) }
  }

  // So far, a pool has served whichever bytes got there first. Now that the charges are known,
  // everything is paid for again, in the proper order.
  for at, payer in @payers {
    @network.take_back([payer.allowance_link])
    if payer.pool_route is some(route) { @network.take_back(route) }
    @network.set_capacity(payer.allowance_link, @storage.accounts[at].allowance)
  }

  @pay_for_private_files()
  @pay_directly()
}

fn Ledger.pay_for_private_files(edit self) {
  for at, payer in @payers {
    account = @storage.accounts[at]
    @network.pass([payer.allowance_link], account.private)
    if payer.pool_route is some(route) {
      @network.pass(route, max(account.private - account.allowance, 0))
    }
  }
}

// Passes each earlier charge to its account, as far as the folder's size and the limits allow.
fn Ledger.restore_charges(edit self) {
  for at, folder in @storage.folders {
    for member in folder.members {
      if @shares[at].link_of(member.account) is some(link) {
        @network.pass([link, @payer(member.account).sponsor_link], member.charged)
      }
    }
  }
}

// Passes the bytes that wait at a folder to its sponsors, whether they have room or not. A search
// takes only one source through each account, so it would otherwise be run for each of an
// account's folders in turn.
fn Ledger.hand_to_sponsors(edit self, at: Size) {
  for name, member_link in @shares[at].member_links {
    if member_link is some(link) { @network.pass([link, @payer(name).sponsor_link]) }
  }
}

// Pays for the bytes that wait at each account, from its allowance and then from its pool.
fn Ledger.pay_directly(edit self) {
  for payer in @payers {
    @network.pass([payer.allowance_link])
    if payer.pool_route is some(route) { @network.pass(route) }
  }
}

// Pays for the bytes that wait at a folder, from its sponsors' allowances and then their pools.
fn Ledger.sponsor_directly(edit self, at: Size, short_pools: Set<Size>) {
  if @network.waiting[@shares[at].node] == 0 { return }

  for from_pool in [false, true] {
    for name, member_link in @shares[at].member_links {
      link = member_link else continue
      payer = @payer(name)
      if not from_pool {
        @network.pass([link, payer.sponsor_link, payer.allowance_link])
      } else if payer.pool_route is some(route) and not short_pools.has(route[1]) {
        @network.pass([link, payer.sponsor_link, route[0], route[1]])
      }
    }
  }
}

fn Ledger.payer(self, member: Str) -> Payer {
  @payers[@account_positions.get(member) else panic("add_folder checks the members")]
}

// Stores and charges the whole upload, or none of it.
pub fn Ledger.admit(edit self, upload: Upload) -> Verdict {
  account_at = @account_positions.get(upload.account) else return :unknown_account
  if upload.folder is some(name) {
    at = @folder_positions.get(name) else return :unknown_folder
    if not @shares[at].member_links.has(upload.account) { return :not_a_member }
    verdict = @charge(@shares[at].node, upload.size)
    if verdict is :accepted { @storage.folders[at].size += upload.size }
    verdict
  } else {
    verdict = @charge(@payers[account_at].node, upload.size)
    if verdict is :accepted { @storage.accounts[account_at].private += upload.size }
    verdict
  }
}

fn Ledger.charge(edit self, node: Size, size: Amount) -> Verdict {
  total_size = @total_size.checked_add(size) else return :too_large
  if @network.place(node, size) is some(blockage) {
    return :no_space(Shortage { short_by: blockage.short_by, group: @group_of(blockage.links) })
  }

  @total_size = total_size
  :accepted
}

// Returns the position of the group that these full links stand for, and adds it if it's new.
fn Ledger.group_of(edit self, links: List<Size>) -> Size {
  if @group_positions.get(links) is some(at) { return at }

  var group = Group {}
  for link in links {
    match @barriers[link] {
      :allowance(account) => group.full_accounts.push(account)
      :pool(name) => group.full_pools.push(name)
      :limit(limit) => group.limits.push(limit)
    }
  }

  @group_positions[links] = @groups.size
  @groups.push(group)
  @groups.size - 1
}

fn Share.link_of(self, member: Str) -> Size? { try @member_links.get(member) }

// A link that isn't there carries nothing.
fn Ledger.flow(self, link: Size?) -> Amount {
  if link is some(id) { @network.links[id].flow } else { 0 }
}

// The storage as it is now, with each member's charge.
pub fn Ledger.charged_storage(self) -> Storage {
  var storage = @storage
  for at, share in @shares {
    for edit member in storage.folders[at].members {
      member.charged = @flow(share.link_of(member.account))
    }
  }

  storage
}

pub fn Ledger.usage(self) -> List<Usage> {
  List.filled_by(@payers.size, at => {
    payer = @payers[at]
    Usage {
      account: @storage.accounts[at].name,
      sponsored: @flow(payer.sponsor_link),
      from_allowance: @flow(payer.allowance_link),
      from_pool: @flow(payer.pool_route.map(route => route[0])),
      overdraft: @overdrafts[at],
    }
  })
}
