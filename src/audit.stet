// Checks the charges before they leave the library. It goes by the storage's own fields, and knows
// nothing of the network that they were read from.
import ../storage { Account, Amount, Folder, Storage, Usage }
import ../uploads { Upload }

// Every byte of the folder is charged once, and no member pays for more than they agreed to.
pub fn is_sponsored(folder: Folder) -> Bool {
  folder.members.sum(member => i128(member.charged)) == folder.size
    and folder.members.all(member => member.charged <= member.limit)
}

// What each account pays for in all folders, by its name.
fn sponsored_bytes(storage: Storage) -> Map<Text, Amount> {
  var sponsored = Map<Text, Amount>()
  for folder in storage.folders {
    for member in folder.members { sponsored.get_or_insert(member.account, 0) += member.charged }
  }

  sponsored
}

// No account sponsors more in all than it agreed to.
pub fn keeps_sponsor_limits(storage: Storage) -> Bool {
  sponsored = sponsored_bytes(storage)
  storage.accounts.all(account => {
    limit = account.sponsor_limit else return true
    (sponsored.get(account.name) else 0) <= limit
  })
}

// The only usage that these charges allow. Each account fills its allowance, then draws what its
// pool has left for it, and is over quota by the rest.
pub fn usage_due(storage: Storage) -> List<Usage> {
  sponsored = sponsored_bytes(storage)
  var left = Map.of(storage.pools, pool => (pool.name, pool.size))
  private_draws = storage.accounts.map(account => draw(edit left, account, account.private, 0))

  var usages = List<Usage>()
  for at, account in storage.accounts {
    shared = sponsored.get(account.name) else 0
    used = account.private + shared
    from_allowance = min(used, account.allowance)
    from_pool = draw(edit left, account, used, private_draws[at])
    overdraft = used - from_allowance - from_pool
    usages.push(Usage {
      account: account.name,
      sponsored: shared,
      from_allowance,
      from_pool,
      overdraft,
    })
  }

  usages
}

// Draws on an account's pool for what its allowance doesn't cover, and returns its whole draw.
fn draw(edit left: Map<Text, Amount>, account: Account, used: Amount, drawn: Amount) -> Amount {
  pool = account.pool else return 0
  wanted = (used - account.allowance).clamp(0, account.pool_limit else used)
  more = min(wanted - drawn, left[pool])
  left[pool] -= more
  drawn + more
}

// All that was stored is still there, and just the accepted uploads have been added to it.
pub fn keeps_files(before: Storage, accepted: [Upload], after: Storage) -> Bool {
  var private = Map.of(before.accounts, account => (account.name, Int(account.private)))
  var shared = Map.of(before.folders, folder => (folder.name, Int(folder.size)))
  for upload in accepted {
    if upload.folder is some(name) {
      shared.get_or_insert(name, 0) += upload.size
    } else {
      private.get_or_insert(upload.account, 0) += upload.size
    }
  }

  private == Map.of(after.accounts, account => (account.name, Int(account.private)))
    and shared == Map.of(after.folders, folder => (folder.name, Int(folder.size)))
}
