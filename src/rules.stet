// The rules in NOTES.md, as terms for claims. They know nothing of flows, and none of this is
// built.
import ./storage { Account, Folder, Pool, Storage }

pub spec fn has_repeats(names: [Text]) -> Bool {
  any later in 0..names.size {
    any earlier in 0..later { names[earlier] == names[later] }
  }
}

pub spec fn pool_names(pools: [Pool]) -> [Text] { pools.map(pool => pool.name) }
pub spec fn account_names(accounts: [Account]) -> [Text] { accounts.map(account => account.name) }
pub spec fn folder_names(folders: [Folder]) -> [Text] { folders.map(folder => folder.name) }
pub spec fn member_names(folder: Folder) -> [Text] { folder.members.map(member => member.account) }

// Whether no name is repeated, and every pool and account that's named exists.
pub spec fn has_good_names(storage: Storage) -> Bool {
  not has_repeats(pool_names(storage.pools))
    and has_good_accounts(storage.accounts, storage.pools)
    and not has_repeats(folder_names(storage.folders))
    and every folder in storage.folders { has_good_members(folder, storage.accounts) }
}

pub spec fn has_good_accounts(accounts: [Account], pools: [Pool]) -> Bool {
  not has_repeats(account_names(accounts)) and every account in accounts {
    if account.pool is some(name) { pool_names(pools).has(name) }
  }
}

pub spec fn has_good_members(folder: Folder, accounts: [Account]) -> Bool {
  not has_repeats(member_names(folder))
    and every member in folder.members { account_names(accounts).has(member.account) }
}
