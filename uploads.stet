// Pending uploads, and the answers that they get.
pub module

import ./storage { Amount }

pub data Upload {
  id: Text,
  account: Text,

  // Without a folder, it's one of the account's private files.
  folder: Text? = none,
  size: Amount,
}

pub type Verdict =
  | accepted
  | no_space(Shortage)
  | unknown_account
  | unknown_folder
  | not_a_member
  | too_large  // With it, the size of all the files wouldn't fit in an Int.

pub data Shortage {
  // The upload would have been accepted if it were this much smaller, and no less.
  short_by: Amount,

  // A position in the settlement's `groups`. Refusals with the same cause share one.
  group: Size,
}

// What stands in an upload's way, after all the shifting that could help it. "Full" counts the
// part of the upload that would have fitted. Each list is in the storage's order.
pub data Group {
  // More allowance for any of these would make more room, once any overdraft in the group is paid
  // off. For any other account, it wouldn't.
  full_accounts: List<Text> = [],

  // The same is true of the size of these pools.
  full_pools: List<Text> = [],

  // The limits that keep the bytes from reaching anybody else.
  limits: List<Limit> = [],
}

pub type Limit =
  | sponsor_limit(account: Text)
  | pool_limit(account: Text)
  | member_limit(folder: Text, account: Text)
