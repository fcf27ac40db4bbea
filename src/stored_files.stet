// Charges the files that are already stored.
part stored_files_terms

import ./layout { Layout, Share, has_a_part, left_over, permitted_is_flow, pool_node, unlimited }
import ./network { Link, Network, delivers_all, leads_to_sink, only_moved, outflow, same_limits }
import ./rules
import ../storage { Amount, Folder, Problem, Storage, Usage }

// Returns the network with every stored byte in it. Those that there's no room for are left waiting
// at the accounts that are over quota.
pub fn charge(layout: Layout) -> Network {
  proved require rules.total_bytes(layout.storage, []) <= Int.max_value()
  claim if rules.can_be_sponsored(layout.storage) { succeeds }
  claim if succeeds and rules.fits_in_quota(layout.storage) { result.is_drained }
  claim if succeeds {
    is_loaded(layout, result)
      and layout.has_allowances(result.links)
      and waits_at_accounts(layout, result)
  }

  var network = layout.empty_network()
  pool_count = layout.storage.pools.size
  charge_what_fits(layout, edit network, is_short: List.filled(pool_count, false))

  // A sponsor who was charged because their pool had room may lose that room to an account that's
  // listed earlier. So if a pool turns out to be too small, start again without counting on it.
  is_short = List.filled_by(pool_count, at => network.is_congested(pool_node(at)))
  if is_short.has(true) {
    network.clear()
    charge_what_fits(layout, edit network, is_short)
  }

  if not network.is_drained {
    charge_the_rest(layout, edit network, is_short)
    pay_again(layout, edit network)
    check_overdrafts(edit network)
  }

  network
}

fn charge_what_fits(layout: Layout, edit network: Network, is_short: [Bool]) {
  proved require is_laid_out(layout, network), network.is_empty()
  proved require layout.has_allowances(network.links)
  claim is_loaded(layout, network), same_limits(old network.links, network.links)
  claim if rules.fits_in_quota(layout.storage) { network.is_drained }

  supply_files(layout, edit network)

  // Private files come first, and then the charges that stood before.
  pay_for_private_files(layout, edit network)
  restore_charges(layout, edit network)
  charge_waiting_bytes(layout, edit network, is_short)
  proof drains_if_it_fits(layout, network, layout.storage.accounts.map(_ => Amount(0)))
}

fn supply_files(layout: Layout, edit network: Network) {
  proved require is_laid_out(layout, network), network.is_empty()
  claim is_loaded(layout, network), network.links == old network.links

  for at, payer in layout.payers {
    invariant network.links == old network.links, has_supplies(layout, network.waiting, at, 0)

    network.supply(payer.node, layout.storage.accounts[at].private)
  }

  for at, share in layout.shares {
    invariant has_supplies(layout, network.waiting, layout.payers.size, at)

    network.supply(share.node, layout.storage.folders[at].size)
  }

  prove every node in 0..network.waiting.size { outflow(network.links, node) == 0 }
}

// Stored files are never dropped, so the bytes that there's no room for go to a sponsor anyway.
fn charge_the_rest(layout: Layout, edit network: Network, is_short: [Bool]) {
  proved require is_loaded(layout, network)
  proved require rules.total_bytes(layout.storage, []) <= Int.max_value()
  claim if succeeds { is_loaded(layout, network) and network.is_drained }
  claim if rules.can_be_sponsored(layout.storage) { succeeds }

  for at, payer in layout.payers {
    invariant is_loaded(layout, network)
    invariant every done in layout.payers[..at] {
      network.links[done.allowance_link].capacity == unlimited
    }

    network.set_capacity(payer.allowance_link, unlimited)
  }

  charge_waiting_bytes(layout, edit network, is_short)
  proof drains_if_it_fits(layout, network, layout.storage.accounts.map(_ => Amount(unlimited)))
  for at, share in layout.shares {
    bytes = network.waiting[share.node]
    if bytes > 0 {
      fail Problem.unsponsored(layout.storage.folders[at].name, bytes)
    }
  }

  if not network.is_drained { panic("every account has room now") }
}

// So far, a pool has served whichever bytes got there first. Now that the charges are known,
// everything is paid for again, in the proper order and within the real allowances.
fn pay_again(layout: Layout, edit network: Network) {
  proved require is_loaded(layout, network), network.is_drained
  claim is_loaded(layout, network), layout.has_allowances(network.links)
  claim waits_at_accounts(layout, network)

  for at, payer in layout.payers {
    invariant is_loaded(layout, network), waits_at_accounts(layout, network)
    invariant every done in 0..at {
      network.links[layout.payers[done].allowance_link].capacity
        == layout.storage.accounts[done].allowance
    }

    spec before = network
    proof has_routes(layout, network.links, at)
    network.take_back([payer.allowance_link])
    proof has_routes(layout, network.links, at)
    if payer.pool_route is some(route) { network.take_back(route) }
    prove only_shifted(before, network)
    network.set_capacity(payer.allowance_link, layout.storage.accounts[at].allowance)
    prove every done in 0..at { layout.payers[done].allowance_link != payer.allowance_link }
  }

  pay_for_private_files(layout, edit network)
  pay_directly(layout, edit network)
}

// Panics rather than leave anybody over quota while there's room that their bytes could reach,
// since an upload could then take that room from files that were there first.
fn check_overdrafts(edit network: Network) {
  claim only_shifted(old network, network), network.waiting == old network.waiting

  before = network.waiting
  network.drain()
  if network.waiting != before { panic("shifting would lessen an overdraft") }
}

fn pay_for_private_files(layout: Layout, edit network: Network) {
  proved require is_laid_out(layout, network)
  claim only_paid(old network, network)

  for at, payer in layout.payers {
    invariant only_paid(old network, network)

    proof has_routes(layout, old network.links, at)
    account = layout.storage.accounts[at]
    network.pass([payer.allowance_link], account.private)
    if payer.pool_route is some(route) {
      network.pass(route, max(account.private - account.allowance, 0))
    }
  }
}

// Pays for the bytes that wait at each account, from its allowance and then from its pool.
fn pay_directly(layout: Layout, edit network: Network) {
  proved require is_laid_out(layout, network)
  claim only_paid(old network, network)

  for at, payer in layout.payers {
    invariant only_paid(old network, network)

    proof has_routes(layout, old network.links, at)
    network.pass([payer.allowance_link])
    if payer.pool_route is some(route) { network.pass(route) }
  }
}

// Passes each earlier charge to its account, as far as the folder's size and the limits allow.
fn restore_charges(layout: Layout, edit network: Network) {
  claim only_shifted(old network, network)

  for folder_at, folder in layout.storage.folders {
    for at, seat in layout.shares[folder_at].seats {
      if seat.link is some(link) {
        network.pass([link, layout.payers[seat.payer].sponsor_link], folder.members[at].charged)
      }
    }
  }
}

// Nothing is shifted until all that can be paid for without shifting has been.
fn charge_waiting_bytes(layout: Layout, edit network: Network, is_short: [Bool]) {
  proved require is_laid_out(layout, network)
  claim only_shifted(old network, network), is_drained_or_stuck(network)

  pay_directly(layout, edit network)
  for share in layout.shares { sponsor_directly(layout, edit network, share, is_short) }
  for share in layout.shares { hand_to_sponsors(layout, edit network, share) }
  network.drain()
}

// Pays for the bytes that wait at a folder, from its sponsors' allowances and then their pools.
fn sponsor_directly(layout: Layout, edit network: Network, share: Share, is_short: [Bool]) {
  claim only_shifted(old network, network)

  if network.waiting[share.node] == 0 { return }

  for from_pool in [false, true] {
    for seat in share.seats {
      link = seat.link else continue
      payer = layout.payers[seat.payer]
      if not from_pool {
        network.pass([link, payer.sponsor_link, payer.allowance_link])
      } else if payer.pool_route is some(route) and not is_short[route[1]] {
        network.pass([link, payer.sponsor_link, route[0], route[1]])
      }
    }
  }
}

// Passes the bytes that wait at a folder to its sponsors, whether they have room or not. A search
// takes only one source through each account, so it would otherwise be run for each of an
// account's folders in turn.
fn hand_to_sponsors(layout: Layout, edit network: Network, share: Share) {
  claim only_shifted(old network, network)

  for seat in share.seats {
    if seat.link is some(link) { network.pass([link, layout.payers[seat.payer].sponsor_link]) }
  }
}
