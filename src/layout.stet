// Lays a storage out as a network, whose links are the limits:
//
//   folder --member's limit--> sponsor --sponsor limit--> account --allowance--> sink
//                                                            |                     ^
//                                                            +--pool limit--> pool-+
//
// Shared bytes enter at their folder, and private ones at their account. A member's charge is the
// flow on the link from the folder, so every flow is a permitted way to charge, and vice versa.
import ./directory { Directory }
import ./network { Network, sink }
import ./storage { Account, Amount, Folder, Storage }

// No flow exceeds the size of all the files, which fits in an Int.
pub const unlimited = Int.max_value()

// Where an account is in the network. Its route through a pool is the link there and the one on.
pub data Payer {
  node: Size,
  sponsor_node: Size,
  sponsor_link: Size,
  allowance_link: Size,
  pool_route: [Size; 2]?,
}

// Where a folder is in the network, with a seat for each member.
pub data Share { node: Size, seats: List<Seat> }

// The position of a member's account, and the link to it. One who sponsors nothing has no link.
pub data Seat { payer: Size, link: Size? }

// What a link's capacity stands for, by positions in the storage.
pub type Barrier =
  | pool(Size)
  | sponsor_limit(Size)
  | allowance(Size)
  | pool_limit(Size)
  | member_limit(folder: Size, member: Size)

pub type Layout {
  pub readonly storage: Storage,
  pub readonly directory: Directory,

  // One for each link. The pools' come first, so a pool's position is also its link's.
  pub readonly barriers: List<Barrier>,

  // These are in the same order as the storage's lists.
  pub readonly payers: List<Payer>,
  pub readonly shares: List<Share>,
}

// After the sink's node come one for each pool, two for each account and one for each folder.
pub fn pool_node(at: Size) -> Size { 1 + at }

pub fn Layout.new(storage: Storage) -> Layout {
  directory = Directory.new(storage)
  var barriers = List.filled_by(storage.pools.size, at => Barrier.pool(at))
  var payers = List<Payer>(), shares = List<Share>()
  for at, account in storage.accounts {
    node = 1 + storage.pools.size + 2 * at
    payers.push(add_payer(edit barriers, directory, account, at, node))
  }

  for at, folder in storage.folders {
    node = 1 + storage.pools.size + 2 * payers.size + at
    shares.push(Share { node, seats: add_seats(edit barriers, directory, folder, at) })
  }

  Layout { storage, directory, barriers, payers, shares }
}

fn add_payer(
  edit barriers: List<Barrier>,
  directory: Directory,
  account: Account,
  at: Size,
  node: Size,
) -> Payer {
  sponsor_link = add_barrier(edit barriers, :sponsor_limit(at))
  allowance_link = add_barrier(edit barriers, :allowance(at))
  pool_route: [Size; 2]? = if account.pool is some(pool) {
    [add_barrier(edit barriers, :pool_limit(at)), directory.pools[pool]]
  } else {
    none
  }

  Payer { node, sponsor_node: node + 1, sponsor_link, allowance_link, pool_route }
}

fn add_seats(
  edit barriers: List<Barrier>,
  directory: Directory,
  folder: Folder,
  folder_at: Size,
) -> List<Seat> {
  var seats = List<Seat>()
  for at, member in folder.members {
    link: Size? = if member.limit > 0 {
      add_barrier(edit barriers, :member_limit(folder_at, at))
    } else {
      none
    }

    seats.push(Seat { payer: directory.accounts[member.account], link })
  }

  seats
}

fn add_barrier(edit barriers: List<Barrier>, barrier: Barrier) -> Size {
  barriers.push(barrier)
  barriers.size - 1
}

// The network that this layout describes, with no bytes in it.
pub fn Layout.empty_network(self) -> Network {
  var network = Network.new()
  for _ in 0..@storage.pools.size + 2 * @payers.size + @shares.size { _ = network.add_node() }
  for barrier in @barriers {
    (from, to) = @ends(barrier)
    _ = network.add_link(from, to, @capacity(barrier))
  }

  network
}

fn Layout.ends(self, barrier: Barrier) -> (Size, Size) {
  match barrier {
    :pool(at) => (pool_node(at), sink)
    :sponsor_limit(at) => (@payers[at].sponsor_node, @payers[at].node)
    :allowance(at) => (@payers[at].node, sink)
    :pool_limit(at) => {
      route = @payers[at].pool_route else panic("only an account with a pool has this link")
      (@payers[at].node, pool_node(route[1]))
    }
    :member_limit(folder, at) =>
      (@shares[folder].node, @payers[@shares[folder].seats[at].payer].sponsor_node)
  }
}

fn Layout.capacity(self, barrier: Barrier) -> Amount {
  match barrier {
    :pool(at) => @storage.pools[at].size
    :sponsor_limit(at) => @storage.accounts[at].sponsor_limit else unlimited
    :allowance(at) => @storage.accounts[at].allowance
    :pool_limit(at) => @storage.accounts[at].pool_limit else unlimited
    :member_limit(folder, at) => @storage.folders[folder].members[at].limit
  }
}
