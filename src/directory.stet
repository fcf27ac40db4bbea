// Checks a storage's names, and finds where each one is listed.
import ./rules { account_names, folder_names, has_repeats, member_names, pool_names }
import ../storage { Account, Folder, Pool, Problem, Storage }

pub type Positions = Map<Text, Size>

pub data Directory {
  pools: Positions,
  accounts: Positions,
  folders: Positions,
  members: List<Positions>,  // One for each folder.
}

// Whether each of the names, and no other, has its position.
pub spec fn is_index(positions: Positions, names: [Text]) -> Bool {
  (every at, name in names { positions.get(name) == at })
    and every name, at in positions { at < names.size and names[at] == name }
}

pub spec fn Directory.describes(self, storage: Storage) -> Bool {
  is_index(@pools, pool_names(storage.pools))
    and is_index(@accounts, account_names(storage.accounts))
    and is_index(@folders, folder_names(storage.folders))
    and @members.size == storage.folders.size
    and every at, folder in storage.folders { is_index(@members[at], member_names(folder)) }
}

pub fn Directory.new(storage: Storage) -> Directory {
  claim succeeds == rules.has_good_names(storage)
  claim if succeeds { result.describes(storage) }

  pools = index_pools(storage.pools)
  accounts = index_accounts(storage.accounts, pools)
  var folders = Positions(), members = List<Positions>()
  for at, folder in storage.folders {
    invariant is_index(folders, folder_names(storage.folders)[..at]), members.size == at
    invariant every done in 0..at {
      is_index(members[done], member_names(storage.folders[done]))
        and rules.has_good_members(storage.folders[done], storage.accounts)
    }

    if folders.has(folder.name) { fail Problem.duplicate_folder(folder.name) }
    members.push(index_members(folder, accounts))
    folders[folder.name] = at
  }

  Directory { pools, accounts, folders, members }
}

fn index_pools(pools: [Pool]) -> Positions {
  claim fails == has_repeats(pool_names(pools))
  claim if succeeds { is_index(result, pool_names(pools)) }

  var positions = Positions()
  for at, pool in pools {
    invariant is_index(positions, pool_names(pools)[..at])

    if positions.has(pool.name) { fail Problem.duplicate_pool(pool.name) }
    positions[pool.name] = at
  }

  positions
}

fn index_accounts(accounts: [Account], pools: Positions) -> Positions {
  claim succeeds
    == (not has_repeats(account_names(accounts)) and every account in accounts {
      if account.pool is some(name) { pools.has(name) }
    })

  claim if succeeds { is_index(result, account_names(accounts)) }

  var positions = Positions()
  for at, account in accounts {
    invariant is_index(positions, account_names(accounts)[..at])

    if positions.has(account.name) { fail Problem.duplicate_account(account.name) }
    if account.pool is some(pool) and not pools.has(pool) {
      fail Problem.unknown_pool(account.name, pool)
    }

    positions[account.name] = at
  }

  positions
}

fn index_members(folder: Folder, accounts: Positions) -> Positions {
  claim succeeds
    == (not has_repeats(member_names(folder))
      and every member in folder.members { accounts.has(member.account) })
  claim if succeeds { is_index(result, member_names(folder)) }

  var positions = Positions()
  for at, member in folder.members {
    invariant is_index(positions, member_names(folder)[..at])

    name = member.account
    if not accounts.has(name) { fail Problem.unknown_member(folder.name, name) }
    if positions.has(name) { fail Problem.duplicate_member(folder.name, name) }
    positions[name] = at
  }

  positions
}
