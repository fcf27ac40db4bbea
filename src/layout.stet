// Lays a storage out as a network, whose links are the limits:
//
//   folder --member's limit--> sponsor --sponsor limit--> account --allowance--> sink
//                                                            |                     ^
//                                                            +--pool limit--> pool-+
//
// Shared bytes enter at their folder, and private ones at their account. A member's charge is the
// flow on the link from the folder, so every flow is a permitted way to charge, and vice versa.
part layout_terms, layout_sums, layout_flows

import ./directory { Directory }
import ./network { Link, Network, outflow, same_limits, sink }
import ./rules
import ../storage { Amount, Member, Storage, Usage }

// No flow exceeds the size of all the files, which fits in an Int.
pub const unlimited = Int.max_value()

// Where an account is in the network. Its route through a pool is the link there and the one on.
pub data Payer {
  node: Size,
  sponsor_node: Size,
  sponsor_link: Size,
  allowance_link: Size,
  pool_route: [Size; 2]?,
}

// Where a folder is in the network, with a seat for each member.
pub data Share { node: Size, seats: List<Seat> }

// The position of a member's account, and the link to it. One who sponsors nothing has no link.
pub data Seat { payer: Size, link: Size? }

// What a link's capacity stands for, by positions in the storage.
pub type Barrier =
  | pool(Size)
  | sponsor_limit(Size)
  | allowance(Size)
  | pool_limit(Size)
  | member_limit(folder: Size, member: Size)

pub type Layout {
  pub readonly storage: Storage,
  pub readonly directory: Directory,

  // One for each link. The pools' come first, so a pool's position is also its link's.
  pub readonly barriers: List<Barrier>,

  // These are in the same order as the storage's lists.
  pub readonly payers: List<Payer>,
  pub readonly shares: List<Share>,
}
  claim @directory.describes(@storage)
  claim @payers.size == @storage.accounts.size, @shares.size == @storage.folders.size
  claim every at, payer in @payers { payer.is_for(@storage, at, @barriers) }
  claim every at, share in @shares { share.is_for(@storage, at, @barriers) }
  claim are_listed(@barriers, @storage.pools.size, @payers, @shares)

// After the sink's node come one for each pool, two for each account and one for each folder.
pub fn pool_node(at: Size) -> Size { 1 + at }

pub fn Layout.new(storage: Storage) -> Layout {
  claim succeeds == rules.has_good_names(storage)
  claim if succeeds { result.storage == storage }

  directory = Directory.new(storage)
  var barriers = List.filled_by(storage.pools.size, at => Barrier.pool(at))
  var payers = List<Payer>(), shares = List<Share>()
  for at in 0..storage.accounts.size {
    invariant payers.size == at, are_listed(barriers, storage.pools.size, payers, shares)

    payers.push(add_payer(edit barriers, storage, directory, at))
  }

  for at in 0..storage.folders.size {
    invariant shares.size == at, are_listed(barriers, storage.pools.size, payers, shares)

    shares.push(add_share(edit barriers, storage, directory, at))
  }

  Layout { storage, directory, barriers, payers, shares }
}

fn add_payer(
  edit barriers: List<Barrier>,
  storage: Storage,
  directory: Directory,
  at: Size,
) -> Payer {
  proved require directory.describes(storage)
  claim (old barriers).is_prefix_of(barriers), result.is_for(storage, at, barriers)
  claim every id in (old barriers).size..barriers.size {
    id == result.sponsor_link or id == result.allowance_link or result.pool_link() == id
  }

  node = 1 + storage.pools.size + 2 * at
  sponsor_link = add_barrier(edit barriers, :sponsor_limit(at))
  allowance_link = add_barrier(edit barriers, :allowance(at))
  pool_route: [Size; 2]? = if storage.accounts[at].pool is some(pool) {
    [add_barrier(edit barriers, :pool_limit(at)), directory.pools[pool]]
  } else {
    none
  }

  Payer { node, sponsor_node: node + 1, sponsor_link, allowance_link, pool_route }
}

fn add_share(
  edit barriers: List<Barrier>,
  storage: Storage,
  directory: Directory,
  at: Size,
) -> Share {
  proved require directory.describes(storage)
  claim (old barriers).is_prefix_of(barriers), result.is_for(storage, at, barriers)
  claim are_seated(barriers, (old barriers).size, at, result.seats)

  members = storage.folders[at].members
  var seats = List<Seat>()
  for member_at, member in members {
    invariant seats.size == member_at, (old barriers).is_prefix_of(barriers)

    barrier = Barrier.member_limit(at, member_at)
    link: Size? = if member.limit > 0 { add_barrier(edit barriers, barrier) } else { none }
    seats.push(Seat { payer: directory.accounts[member.account], link })
  }

  Share { node: 1 + storage.pools.size + 2 * storage.accounts.size + at, seats }
}

fn add_barrier(edit barriers: List<Barrier>, barrier: Barrier) -> Size {
  barriers.push(barrier)
  barriers.size - 1
}

// The network that this layout describes, with no bytes in it.
pub fn Layout.empty_network(self) -> Network {
  claim @has_links(result.links), @has_allowances(result.links)
  claim result.waiting.size == @node_count(), result.is_empty()

  var network = Network.new()
  for added in 0..@storage.pools.size + 2 * @payers.size + @shares.size {
    invariant network.waiting.size == 1 + added, network.links.size == 0, network.is_empty()

    _ = network.add_node()
  }

  for at, barrier in @barriers {
    invariant network.waiting.size == @node_count(), network.links.size == at, network.is_empty()
    invariant every id, link in network.links {
      @is_link_for(@barriers[id], link)
        and if @barriers[id] is :allowance(who) {
          link.capacity == @storage.accounts[who].allowance
        }
    }

    (from, to) = @ends(barrier)
    _ = network.add_link(from, to, @capacity(barrier))
  }

  network
}

fn Layout.ends(self, barrier: Barrier) -> (Size, Size) {
  match barrier {
    :pool(at) => (pool_node(at), sink)
    :sponsor_limit(at) => (@payers[at].sponsor_node, @payers[at].node)
    :allowance(at) => (@payers[at].node, sink)
    :pool_limit(at) => {
      route = @payers[at].pool_route else panic("only an account with a pool has this link")
      (@payers[at].node, pool_node(route[1]))
    }
    :member_limit(folder, at) =>
      (@shares[folder].node, @payers[@shares[folder].seats[at].payer].sponsor_node)
  }
}

fn Layout.capacity(self, barrier: Barrier) -> Amount {
  match barrier {
    :pool(at) => @storage.pools[at].size
    :sponsor_limit(at) => @storage.accounts[at].sponsor_limit else unlimited
    :allowance(at) => @storage.accounts[at].allowance
    :pool_limit(at) => @storage.accounts[at].pool_limit else unlimited
    :member_limit(folder, at) => @storage.folders[folder].members[at].limit
  }
}
