import ./samples { account, charges, folder }
import ./storage { Account, Folder, Problem }

fn settle_stored(accounts: List<Account>, folders: List<Folder>) -> Settlement {
  settle(Storage { accounts, folders })
}

fn Settlement.overdrafts(self) -> List<Int> { @usage.map(usage => Int(usage.overdraft)) }

test "private files come first, and then sponsors are filled in order, up to their limits" {
  settled = settle_stored(
    [account("ann", 10, private: 7), account("bob", 99), account("cy", 99), account("di", 99)],
    [folder("f", 20, [("ann", 99, 0), ("di", 0, 0), ("bob", 5, 0), ("cy", 99, 0)])],
  )
  expect charges(settled.storage) == [[3, 0, 5, 12]]
  expect settled.usage[0]
    == Usage { account: "ann", sponsored: 3, from_allowance: 10, overdraft: 0 }
}

test "a sponsor limit covers all of an account's folders" {
  settled = settle_stored(
    [Account { ..account("ann", 99, private: 50), sponsor_limit: 6 }, account("bob", 99)],
    [folder("f", 5, [("ann", 9, 0), ("bob", 9, 0)]), folder("g", 4, [("ann", 9, 0)])],
  )
  expect charges(settled.storage) == [[2, 3], [4]]
}

test "earlier charges are kept as far as they're still permitted and needed" {
  accounts = [account("ann", 99), account("bob", 10)]
  for (size, limit, charged, expected) in [
    (9, 9, 7, [2, 7]),
    (9, 3, 7, [6, 3]),       // Bob lowered his limit.
    (9, 0, 7, [9, 0]),       // He withdrew.
    (4, 9, 7, [2, 2]),       // The folder shrank.
    (20, 20, 18, [10, 10]),  // His allowance did.
  ] {
    settled =
      settle_stored(accounts, [folder("f", size, [("ann", 99, 2), ("bob", limit, charged)])])
    expect charges(settled.storage) == [expected]
  }
}

test "files that no longer fit are an overdraft of the account that was paying" {
  settled = settle_stored(
    [account("ann", 4), account("bob", 1), account("cy", 2, private: 5)],
    [folder("f", 10, [("ann", 10, 0), ("bob", 10, 10)])],
  )
  expect charges(settled.storage) == [[4, 6]]
  expect settled.overdrafts() == [0, 5, 3]
}

test "bytes that nobody agreed to sponsor aren't charged to anybody" {
  expect settle_stored(
    [account("ann", 99)],
    [folder("f", 10, [("ann", 7, 10)])],
  ) fails Problem.unsponsored("f", 3)
}

test "names have to be known, and used once" {
  ann = account("ann", 1)
  empty = folder("f", 0, [])
  expect settle_stored([ann, ann], []) fails Problem.duplicate_account("ann")
  expect settle_stored([], [empty, empty]) fails Problem.duplicate_folder("f")
  expect settle_stored(
    [ann],
    [folder("f", 0, [("ann", 0, 0), ("ann", 1, 0)])],
  ) fails Problem.duplicate_member("f", "ann")
  expect settle_stored([ann], [folder("f", 0, [("bob", 0, 0)])]) fails Problem.unknown_member(
    "f",
    "bob",
  )
}

test "the files may add up to the largest Int, and no more" {
  most = Int.max_value()
  folders = [folder("f", most - 1, [("ann", most, most)])]
  expect settle_stored([account("ann", 0, private: 1)], folders).overdrafts() == [most]
  expect settle_stored([account("ann", 0, private: 2)], folders) fails Problem.too_much_stored
}
