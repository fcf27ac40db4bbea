// Charges the files that are already stored.
import ./layout { Layout, Share, pool_node, unlimited }
import ./network { Network }
import ./storage { Problem }

// Returns the network with every stored byte in it. Those that there's no room for are left waiting
// at the accounts that are over quota.
pub fn charge(layout: Layout) -> Network {
  var network = layout.empty_network()
  pool_count = layout.storage.pools.size
  charge_what_fits(layout, edit network, is_short: List.filled(pool_count, false))

  // A sponsor who was charged because their pool had room may lose that room to an account that's
  // listed earlier. So if a pool turns out to be too small, start again without counting on it.
  is_short = List.filled_by(pool_count, at => network.is_congested(pool_node(at)))
  if is_short.has(true) {
    network.clear()
    charge_what_fits(layout, edit network, is_short)
  }

  if not network.is_drained {
    charge_the_rest(layout, edit network, is_short)
    pay_again(layout, edit network)
  }

  network
}

fn charge_what_fits(layout: Layout, edit network: Network, is_short: [Bool]) {
  supply_files(layout, edit network)

  // Private files come first, and then the charges that stood before.
  pay_for_private_files(layout, edit network)
  restore_charges(layout, edit network)
  charge_waiting_bytes(layout, edit network, is_short)
}

fn supply_files(layout: Layout, edit network: Network) {
  for at, payer in layout.payers {
    network.supply(payer.node, layout.storage.accounts[at].private)
  }

  for at, share in layout.shares { network.supply(share.node, layout.storage.folders[at].size) }
}

// Stored files are never dropped, so the bytes that there's no room for go to a sponsor anyway.
fn charge_the_rest(layout: Layout, edit network: Network, is_short: [Bool]) {
  for payer in layout.payers { network.set_capacity(payer.allowance_link, unlimited) }
  charge_waiting_bytes(layout, edit network, is_short)
  for at, share in layout.shares {
    bytes = network.waiting[share.node]
    if bytes > 0 {
      fail Problem.unsponsored(layout.storage.folders[at].name, bytes)
    }
  }
}

// So far, a pool has served whichever bytes got there first. Now that the charges are known,
// everything is paid for again, in the proper order and within the real allowances.
fn pay_again(layout: Layout, edit network: Network) {
  for at, payer in layout.payers {
    network.take_back([payer.allowance_link])
    if payer.pool_route is some(route) { network.take_back(route) }
    network.set_capacity(payer.allowance_link, layout.storage.accounts[at].allowance)
  }

  pay_for_private_files(layout, edit network)
  pay_directly(layout, edit network)
}

fn pay_for_private_files(layout: Layout, edit network: Network) {
  for at, payer in layout.payers {
    account = layout.storage.accounts[at]
    network.pass([payer.allowance_link], account.private)
    if payer.pool_route is some(route) {
      network.pass(route, max(account.private - account.allowance, 0))
    }
  }
}

// Pays for the bytes that wait at each account, from its allowance and then from its pool.
fn pay_directly(layout: Layout, edit network: Network) {
  for payer in layout.payers {
    network.pass([payer.allowance_link])
    if payer.pool_route is some(route) { network.pass(route) }
  }
}

// Passes each earlier charge to its account, as far as the folder's size and the limits allow.
fn restore_charges(layout: Layout, edit network: Network) {
  for folder_at, folder in layout.storage.folders {
    for at, seat in layout.shares[folder_at].seats {
      if seat.link is some(link) {
        network.pass([link, layout.payers[seat.payer].sponsor_link], folder.members[at].charged)
      }
    }
  }
}

// Nothing is shifted until all that can be paid for without shifting has been.
fn charge_waiting_bytes(layout: Layout, edit network: Network, is_short: [Bool]) {
  pay_directly(layout, edit network)
  for share in layout.shares { sponsor_directly(layout, edit network, share, is_short) }
  for share in layout.shares { hand_to_sponsors(layout, edit network, share) }
  network.drain()
}

// Pays for the bytes that wait at a folder, from its sponsors' allowances and then their pools.
fn sponsor_directly(layout: Layout, edit network: Network, share: Share, is_short: [Bool]) {
  if network.waiting[share.node] == 0 { return }

  for from_pool in [false, true] {
    for seat in share.seats {
      link = seat.link else continue
      payer = layout.payers[seat.payer]
      if not from_pool {
        network.pass([link, payer.sponsor_link, payer.allowance_link])
      } else if payer.pool_route is some(route) and not is_short[route[1]] {
        network.pass([link, payer.sponsor_link, route[0], route[1]])
      }
    }
  }
}

// Passes the bytes that wait at a folder to its sponsors, whether they have room or not. A search
// takes only one source through each account, so it would otherwise be run for each of an
// account's folders in turn.
fn hand_to_sponsors(layout: Layout, edit network: Network, share: Share) {
  for seat in share.seats {
    if seat.link is some(link) { network.pass([link, layout.payers[seat.payer].sponsor_link]) }
  }
}
