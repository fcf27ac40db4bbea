// Short ways to write a test's storage.
import ../storage { Account, Amount, Folder, Member, Storage }
import ../uploads { Upload }

pub fn account(name: Str, allowance: Amount, private: Amount = 0) -> Account {
  Account { name, allowance, private }
}

// Each member is (account, limit, charged).
pub fn folder(name: Str, size: Amount, members: [(Str, Amount, Amount)]) -> Folder {
  Folder {
    name,
    size,
    members: members.map(((account, limit, charged)) => Member { account, limit, charged }),
  }
}

pub fn upload(id: Str, account: Str, folder: Str?, size: Amount) -> Upload {
  Upload { id, account, folder, size }
}

// What each member of each folder pays for.
pub fn charges(storage: Storage) -> List<List<Int>> {
  storage.folders.map(folder => folder.members.map(member => Int(member.charged)))
}
