// Checks the charges before they leave the library. It goes by the storage's own fields, and knows
// nothing of the network that they were read from.
import ./storage { Folder, Storage }
import ./uploads { Upload }

// Every byte of the folder is charged once, and no member pays for more than they agreed to.
pub fn is_sponsored(folder: Folder) -> Bool {
  folder.members.sum(member => i128(member.charged)) == folder.size
    and folder.members.all(member => member.charged <= member.limit)
}

// No account sponsors more in all than it agreed to.
pub fn keeps_sponsor_limits(storage: Storage) -> Bool {
  var sponsored = Map<Text, Int>()
  for folder in storage.folders {
    for member in folder.members { sponsored.get_or_insert(member.account, 0) += member.charged }
  }

  storage.accounts.all(account => {
    limit = account.sponsor_limit else return true
    (sponsored.get(account.name) else 0) <= limit
  })
}

// All that was stored is still there, and just the accepted uploads have been added to it.
pub fn keeps_files(before: Storage, accepted: [Upload], after: Storage) -> Bool {
  var private = Map.of(before.accounts, account => (account.name, Int(account.private)))
  var shared = Map.of(before.folders, folder => (folder.name, Int(folder.size)))
  for upload in accepted {
    if upload.folder is some(name) {
      shared.get_or_insert(name, 0) += upload.size
    } else {
      private.get_or_insert(upload.account, 0) += upload.size
    }
  }

  private == Map.of(after.accounts, account => (account.name, Int(account.private)))
    and shared == Map.of(after.folders, folder => (folder.name, Int(folder.size)))
}
