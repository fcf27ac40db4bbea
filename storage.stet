// What's stored, and who has agreed to pay for it. Every amount is in bytes.
pub module

import ./src/network

pub type Amount = network.Amount

pub data Storage { pools: List<Pool> = [], accounts: List<Account>, folders: List<Folder> = [] }

// Space that a family or a team shares. An account draws on it once its own allowance is used up.
pub data Pool { name: Text, size: Amount }

pub data Account {
  name: Text,
  allowance: Amount,

  // The size of its private files, which nobody else pays for.
  private: Amount = 0,

  // The most that it will sponsor in all folders together.
  sponsor_limit: Amount? = none,

  // The pool that it draws on, and the most that it may draw.
  pool: Text? = none,
  pool_limit: Amount? = none,
}

// Where there's a choice, the members that are listed first are charged first.
pub data Folder { name: Text, size: Amount = 0, members: List<Member> }

pub data Member {
  account: Text,

  // The most of this folder that the member will sponsor. Any member may upload.
  limit: Amount = 0,

  // What the member pays for. It's kept from one settlement to the next where it can be.
  charged: Amount = 0,
}

// What pays for an account's private files and its charges.
pub data Usage {
  account: Text,
  sponsored: Amount,
  from_allowance: Amount,
  from_pool: Amount,

  // Bytes that were already stored, and that no shifting can find room for.
  overdraft: Amount,
}

// Why a request has no answer.
pub type Problem =
  | duplicate_pool(Text)
  | duplicate_account(Text)
  | duplicate_folder(Text)
  | duplicate_upload(Text)
  | duplicate_member(folder: Text, account: Text)
  | unknown_pool(account: Text, pool: Text)
  | unknown_member(folder: Text, account: Text)
  | unsponsored(folder: Text, bytes: Amount)
  | too_much_stored

Problem is Shown {
  fn text(self) -> Text {
    match self {
      :duplicate_pool(name) => "there are two pools named {name}"
      :duplicate_account(name) => "there are two accounts named {name}"
      :duplicate_folder(name) => "there are two folders named {name}"
      :duplicate_upload(id) => "there are two uploads with the id {id}"
      :duplicate_member(folder, account) => "folder {folder} lists {account} twice"
      :unknown_pool(account, pool) => "{account} draws on pool {pool}, which doesn't exist"
      :unknown_member(folder, account) => "folder {folder} lists {account}, who has no account"
      :unsponsored(folder, bytes) =>
        "nobody has agreed to sponsor {bytes.with_noun("byte", "bytes")} of folder {folder}"
      :too_much_stored => "the stored files add up to more than {Int.max_value()} bytes"
    }
  }
}

// The size of all the files, or none if it's too large for an Int.
pub fn Storage.total_size(self) -> Amount? {
  spec exact = @accounts.sum(account => account.private) + @folders.sum(folder => folder.size)
  claim if result is some(size) { size == exact } else { exact > Int.max_value() }

  var total: Amount = 0
  for account in @accounts { total = try total.checked_add(account.private) }
  for folder in @folders { total = try total.checked_add(folder.size) }
  total
}
