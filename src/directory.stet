// Checks a storage's names, and finds where each one is listed.
import ./storage { Account, Folder, Pool, Problem, Storage }

pub type Positions = Map<Text, Size>

pub data Directory {
  pools: Positions,
  accounts: Positions,
  folders: Positions,
  members: List<Positions>,  // One for each folder.
}

pub fn Directory.new(storage: Storage) -> Directory {
  pools = index_pools(storage.pools)
  accounts = index_accounts(storage.accounts, pools)
  var folders = Positions(), members = List<Positions>()
  for at, folder in storage.folders {
    if folders.has(folder.name) { fail Problem.duplicate_folder(folder.name) }
    members.push(index_members(folder, accounts))
    folders[folder.name] = at
  }

  Directory { pools, accounts, folders, members }
}

fn index_pools(pools: [Pool]) -> Positions {
  var positions = Positions()
  for at, pool in pools {
    if positions.has(pool.name) { fail Problem.duplicate_pool(pool.name) }
    positions[pool.name] = at
  }

  positions
}

fn index_accounts(accounts: [Account], pools: Positions) -> Positions {
  var positions = Positions()
  for at, account in accounts {
    if positions.has(account.name) { fail Problem.duplicate_account(account.name) }
    if account.pool is some(pool) and not pools.has(pool) {
      fail Problem.unknown_pool(account.name, pool)
    }

    positions[account.name] = at
  }

  positions
}

fn index_members(folder: Folder, accounts: Positions) -> Positions {
  var positions = Positions()
  for at, member in folder.members {
    name = member.account
    if not accounts.has(name) { fail Problem.unknown_member(folder.name, name) }
    if positions.has(name) { fail Problem.duplicate_member(folder.name, name) }
    positions[name] = at
  }

  positions
}
