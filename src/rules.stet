// The rules in NOTES.md, as terms for claims. They know nothing of flows, and none of this is
// built.
import ../storage { Account, Amount, Folder, Member, Pool, Storage, Usage }
import ../uploads { Upload, Verdict }

pub spec fn has_repeats(names: [Text]) -> Bool {
  any later in 0..names.size {
    any earlier in 0..later { names[earlier] == names[later] }
  }
}

pub spec fn pool_names(pools: [Pool]) -> [Text] { pools.map(pool => pool.name) }
pub spec fn account_names(accounts: [Account]) -> [Text] { accounts.map(account => account.name) }
pub spec fn folder_names(folders: [Folder]) -> [Text] { folders.map(folder => folder.name) }
pub spec fn member_names(folder: Folder) -> [Text] { folder.members.map(member => member.account) }

// Whether no name is repeated, and every pool and account that's named exists.
pub spec fn has_good_names(storage: Storage) -> Bool {
  not has_repeats(pool_names(storage.pools))
    and has_good_accounts(storage.accounts, storage.pools)
    and not has_repeats(folder_names(storage.folders))
    and every folder in storage.folders { has_good_members(folder, storage.accounts) }
}

pub spec fn has_good_accounts(accounts: [Account], pools: [Pool]) -> Bool {
  not has_repeats(account_names(accounts)) and every account in accounts {
    if account.pool is some(name) { pool_names(pools).has(name) }
  }
}

pub spec fn has_good_members(folder: Folder, accounts: [Account]) -> Bool {
  not has_repeats(member_names(folder))
    and every member in folder.members { account_names(accounts).has(member.account) }
}

// Whether two storages have the same people, folders and limits, whatever their files and charges.
pub spec fn same_terms(a: Storage, b: Storage) -> Bool {
  a.pools == b.pools
    and a.accounts.size == b.accounts.size
    and a.folders.size == b.folders.size
    and (every at, account in a.accounts {
      b.accounts[at] == Account { ..account, private: b.accounts[at].private }
    })
    and every at, folder in a.folders { same_members(folder, b.folders[at]) }
}

pub spec fn same_members(a: Folder, b: Folder) -> Bool {
  a.name == b.name and a.members.size == b.members.size and every at, member in a.members {
    b.members[at].account == member.account and b.members[at].limit == member.limit
  }
}

// What an account pays for in one folder, and in all of them.
pub spec fn charge_of(members: [Member], account: Text) -> Int {
  members.sum(member => if member.account == account { member.charged } else { 0 })
}

pub spec fn sponsored(folders: [Folder], account: Text) -> Int {
  folders.sum(folder => charge_of(folder.members, account))
}

// What all of a pool's accounts draw from it.
pub spec fn drawn(accounts: [Account], usage: [Usage], pool: Text) -> Int {
  range_list(0, min(accounts.size, usage.size)).sum(at => {
    if accounts[at].pool == pool { usage[at].from_pool } else { 0 }
  })
}

// Whether the charges and the usage are a permitted way to pay for the storage's files.
pub spec fn is_permitted(storage: Storage, usage: [Usage]) -> Bool {
  usage.size == storage.accounts.size
    and (every folder in storage.folders { is_sponsored(folder) })
    and (every at, account in storage.accounts { is_paid_for(account, usage[at], storage.folders) })
    and every pool in storage.pools { drawn(storage.accounts, usage, pool.name) <= pool.size }
}

// Every byte of the folder is charged once, to a member who agreed to it.
pub spec fn is_sponsored(folder: Folder) -> Bool {
  folder.members.sum(member => member.charged) == folder.size
    and every member in folder.members { member.charged <= member.limit }
}

// Every byte that the account stores or sponsors is counted once, and within its limits.
pub spec fn is_paid_for(account: Account, usage: Usage, folders: [Folder]) -> Bool {
  usage.account == account.name
    and usage.sponsored == sponsored(folders, account.name)
    and usage.from_allowance + usage.from_pool + usage.overdraft
      == account.private + usage.sponsored
    and usage.from_allowance <= account.allowance
    and (if account.sponsor_limit is some(limit) { usage.sponsored <= limit })
    and (if account.pool_limit is some(limit) { usage.from_pool <= limit })
    and (if account.pool is none { usage.from_pool == 0 })
}

// The bytes that some uploads add to an account's private files, and to a folder.
pub spec fn private_bytes(uploads: [Upload], account: Text) -> Int {
  uploads.sum(each => if each.folder is none and each.account == account { each.size } else { 0 })
}

pub spec fn folder_bytes(uploads: [Upload], folder: Text) -> Int {
  uploads.sum(each => if each.folder == folder { each.size } else { 0 })
}

// Whether `after` has the same terms as `before`, all of its files, and just these uploads besides.
pub spec fn has_files(before: Storage, uploads: [Upload], after: Storage) -> Bool {
  same_terms(before, after)
    and (every at, account in before.accounts {
      after.accounts[at].private == account.private + private_bytes(uploads, account.name)
    })
    and every at, folder in before.folders {
      after.folders[at].size == folder.size + folder_bytes(uploads, folder.name)
    }
}

pub spec fn overdrafts(usage: [Usage]) -> [Amount] { usage.map(each => each.overdraft) }

// Whether there's any permitted way to charge the stored files and these uploads, with no account
// further over quota than `allowed` says. Any charge may move.
pub spec fn fits(before: Storage, uploads: [Upload], allowed: [Amount]) -> Bool {
  any after: Storage {
    any usage: List<Usage> { is_way_to_fit(before, uploads, allowed, after, usage) }
  }
}

pub spec fn is_way_to_fit(
  before: Storage,
  uploads: [Upload],
  allowed: [Amount],
  after: Storage,
  usage: [Usage],
) -> Bool {
  has_files(before, uploads, after)
    and is_permitted(after, usage)
    and allowed.size == usage.size
    and every at, each in usage { each.overdraft <= allowed[at] }
}

// Whether the stored files can be paid for with nobody over quota.
pub spec fn fits_in_quota(storage: Storage) -> Bool {
  fits(storage, [], storage.accounts.map(_ => Amount(0)))
}

// Whether every stored byte can be given a sponsor, however far over quota that takes them.
pub spec fn can_be_sponsored(storage: Storage) -> Bool {
  fits(storage, [], storage.accounts.map(_ => Amount(Int.max_value())))
}

// Whether any answer could keep the rules.
pub spec fn can_be_charged(storage: Storage) -> Bool {
  total_bytes(storage, []) <= Int.max_value()
    and has_good_names(storage)
    and can_be_sponsored(storage)
}

pub spec fn total_bytes(storage: Storage, uploads: [Upload]) -> Int {
  storage.accounts.sum(account => account.private)
    + storage.folders.sum(folder => folder.size)
    + uploads.sum(upload => upload.size)
}

// The batch's private or shared uploads that were accepted, in order.
pub spec fn accepted(batch: [Upload], verdicts: [Verdict?], is_shared: Bool) -> [Upload] {
  upload = batch.last() else return []
  at = batch.size - 1
  is_accepted = at < verdicts.size and verdicts[at] == Verdict.accepted
  accepted(batch[..at], verdicts, is_shared)
    + if is_accepted and (upload.folder is not none) == is_shared { [upload] } else { [] }
}

// Why an upload has to be refused whatever room there is, once the `earlier` ones are stored.
pub spec fn objection(storage: Storage, earlier: [Upload], upload: Upload) -> Verdict? {
  if not account_names(storage.accounts).has(upload.account) { return :unknown_account }
  if upload.folder is some(name) {
    if not folder_names(storage.folders).has(name) { return :unknown_folder }
    is_member = any folder in storage.folders {
      folder.name == name and member_names(folder).has(upload.account)
    }

    if not is_member { return :not_a_member }
  }

  if total_bytes(storage, earlier) + upload.size > Int.max_value() { :too_large } else { none }
}

// Whether an upload was either accepted, or refused for a true reason. For space, that means that
// nothing would make it fit, even if it were smaller by anything less than `short_by`.
pub spec fn is_justified(
  verdict: Verdict,
  storage: Storage,
  earlier: [Upload],
  upload: Upload,
  allowed: [Amount],
) -> Bool {
  if objection(storage, earlier, upload) is some(reason) { return verdict == reason }
  :no_space(shortage) = verdict else return verdict is :accepted
  every size: Amount {
    if size == upload.size or size > upload.size - shortage.short_by {
      not fits(storage, earlier + [Upload { ..upload, size }], allowed)
    }
  }
}
