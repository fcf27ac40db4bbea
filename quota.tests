import ./src/samples { account, charges, folder, upload }
import ./storage { Account, Folder, Member, Pool, Problem }
import ./uploads { Shortage }

fn settle_stored(accounts: List<Account>, folders: List<Folder>) -> Settlement {
  settle(Storage { accounts, folders }, [])
}

fn Settlement.overdrafts(self) -> List<Int> { @usage.map(usage => Int(usage.overdraft)) }

test "private files come first, and then sponsors are filled in order, up to their limits" {
  settled = settle_stored(
    [account("ann", 10, private: 7), account("bob", 99), account("cy", 99), account("di", 99)],
    [folder("f", 20, [("ann", 99, 0), ("di", 0, 0), ("bob", 5, 0), ("cy", 99, 0)])],
  )
  expect charges(settled.storage) == [[3, 0, 5, 12]]
  expect settled.usage[0]
    == Usage { account: "ann", sponsored: 3, from_allowance: 10, from_pool: 0, overdraft: 0 }
}

test "a sponsor limit covers all of an account's folders" {
  settled = settle_stored(
    [Account { ..account("ann", 99, private: 50), sponsor_limit: 6 }, account("bob", 99)],
    [folder("f", 5, [("ann", 9, 0), ("bob", 9, 0)]), folder("g", 4, [("ann", 9, 0)])],
  )
  expect charges(settled.storage) == [[2, 3], [4]]
}

test "earlier charges are kept as far as they're still permitted and needed" {
  accounts = [account("ann", 99), account("bob", 10)]
  for (size, limit, charged, expected) in [
    (9, 9, 7, [2, 7]),
    (9, 3, 7, [6, 3]),       // Bob lowered his limit.
    (9, 0, 7, [9, 0]),       // He withdrew.
    (4, 9, 7, [2, 2]),       // The folder shrank.
    (20, 20, 18, [10, 10]),  // His allowance did.
  ] {
    settled =
      settle_stored(accounts, [folder("f", size, [("ann", 99, 2), ("bob", limit, charged)])])
    expect charges(settled.storage) == [expected]
  }
}

test "bytes that nobody pays for yet don't push out an earlier charge" {
  settled = settle_stored(
    [account("ann", 10), account("bob", 99)],
    [
      folder("f", 10, [("ann", 99, 10), ("bob", 99, 0)]),
      folder("g", 5, [("ann", 99, 0), ("bob", 99, 0)]),
    ],
  )
  expect charges(settled.storage) == [[10, 0], [0, 5]]
}

test "files that no longer fit are an overdraft of the account that was paying" {
  settled = settle_stored(
    [account("ann", 4), account("bob", 1), account("cy", 2, private: 5)],
    [folder("f", 10, [("ann", 10, 0), ("bob", 10, 10)])],
  )
  expect charges(settled.storage) == [[4, 6]]
  expect settled.overdrafts() == [0, 5, 3]
}

test "bytes that nobody agreed to sponsor aren't charged to anybody" {
  expect settle_stored(
    [account("ann", 99)],
    [folder("f", 10, [("ann", 7, 10)])],
  ) fails Problem.unsponsored("f", 3)
}

test "names have to be known, and used once" {
  ann = account("ann", 1)
  empty = folder("f", 0, [])
  expect settle_stored([ann, ann], []) fails Problem.duplicate_account("ann")
  expect settle_stored([], [empty, empty]) fails Problem.duplicate_folder("f")
  expect settle_stored(
    [ann],
    [folder("f", 0, [("ann", 0, 0), ("ann", 1, 0)])],
  ) fails Problem.duplicate_member("f", "ann")
  expect settle_stored([ann], [folder("f", 0, [("bob", 0, 0)])]) fails Problem.unknown_member(
    "f",
    "bob",
  )
}

test "the files may add up to the largest Int, and no more" {
  most = Int.max_value()
  folders = [folder("f", most - 1, [("ann", most, most)])]
  expect settle_stored([account("ann", 0, private: 1)], folders).overdrafts() == [most]
  expect settle_stored([account("ann", 0, private: 2)], folders) fails Problem.too_much_stored
}

test "names are compared exactly, and only with others of their kind" {
  storage = Storage {
    pools: [Pool { name: "ann", size: 1 }],
    accounts: [Account { ..account("ann", 0), pool: "ann" }, account("Ann", 0), account("", 2)],
    folders: [folder("ann", 0, [("", 9, 0), ("ann", 0, 0)])],
  }

  batch = [upload("a", "Ann", none, 1), upload("A", "ann", none, 1), upload("", "ann", "ann", 2)]
  expect settle(storage, batch).verdicts() == [short(1), :accepted, :accepted]
  expect settle(storage, [upload("a", "ann ", none, 0)]).verdicts() == [:unknown_account]
}

fn Settlement.verdicts(self) -> List<Verdict> { @decisions.map(decision => decision.verdict) }

fn short(short_by: Size, group: Size = 0) -> Verdict { :no_space(Shortage { short_by, group }) }

// Ann and Bob are full. Cy has 6 bytes free, but shares no folder with Ann. Di is full too.
fn chain() -> Storage {
  Storage {
    accounts: [account("ann", 10), account("bob", 10), account("cy", 6), account("di", 0)],
    folders: [
      folder("solo", 0, [("ann", 99, 0), ("di", 0, 0)]),
      folder("near", 10, [("ann", 99, 10), ("bob", 99, 0)]),
      folder("far", 10, [("bob", 99, 10), ("cy", 99, 0)]),
    ],
  }
}

test "charges shift along a chain of folders, even for a member who's full and pays nothing" {
  settled = settle(chain(), [upload("a", "di", "solo", 4)])
  expect settled.verdicts() == [:accepted]
  expect charges(settled.storage) == [[4, 0], [6, 4], [6, 4]]
  expect settled.storage.folders[0].size == 4
}

test "shared charges move out of a private upload's way" {
  settled = settle(chain(), [upload("a", "ann", none, 6)])
  expect charges(settled.storage) == [[0, 0], [4, 6], [4, 6]]
  expect settled.storage.accounts[0].private == 6
}

test "nothing shifts while one of the folder's own sponsors has room" {
  expect charges(settle(chain(), [upload("a", "bob", "far", 6)]).storage)
    == [[0, 0], [10, 0], [10, 6]]
}

test "charges shift along a short chain before a long one" {
  var storage = chain()
  storage.accounts[3].allowance = 3
  storage.folders[1].members.push(Member { account: "di", limit: 99 })
  expect charges(settle(storage, [upload("a", "ann", none, 4)]).storage)
    == [[0, 0], [6, 1, 3], [9, 1]]
}

test "a second short chain to the same account is used before a long one" {
  storage = Storage {
    accounts: [account("ann", 10), account("bob", 99), account("cy", 6), account("di", 99)],
    folders: [
      folder("narrow", 1, [("ann", 99, 1), ("bob", 99, 0)]),
      folder("wide", 3, [("ann", 99, 3), ("bob", 99, 0)]),
      folder("near", 6, [("ann", 99, 6), ("cy", 99, 0)]),
      folder("far", 6, [("cy", 99, 6), ("di", 99, 0)]),
    ],
  }

  expect charges(settle(storage, [upload("a", "ann", none, 4)]).storage)
    == [[0, 1], [0, 3], [6, 0], [6, 0]]
}

test "a refusal names the whole chain, changes nothing, and lets a smaller upload through" {
  batch = [upload("a", "ann", "solo", 7), upload("b", "ann", "solo", 9)]
  refused = settle(chain(), batch)
  expect refused.verdicts() == [short(1), short(3)]
  expect refused.groups == [Group { full_accounts: ["ann", "bob", "cy"] }]
  expect refused.storage == chain()
  expect settle(chain(), batch + [upload("c", "ann", "solo", 6)]).verdicts()[2] == :accepted
}

test "a refusal names the limits that kept the bytes from an account with room" {
  var storage = chain()
  storage.folders[2].members[1].limit = 2
  expect settle(storage, [upload("a", "ann", "solo", 3)]).groups
    == [Group { full_accounts: ["ann", "bob"], limits: [:member_limit("far", "cy")] }]

  storage.accounts[2].sponsor_limit = 1
  expect settle(storage, [upload("a", "ann", "solo", 3)]).groups
    == [Group { full_accounts: ["ann", "bob"], limits: [:sponsor_limit("cy")] }]
}

test "private uploads are decided first, and answered in the batch's order" {
  batch = [upload("a", "ann", "solo", 4), upload("b", "cy", none, 4), upload("c", "cy", none, 4)]
  settled = settle(chain(), batch)
  expect settled.verdicts() == [short(2, group: 1), :accepted, short(2)]
  expect settled.decisions.map(decision => decision.upload) == ["a", "b", "c"]
}

test "an overdrawn account goes no further over, and blocks nobody else" {
  storage = Storage {
    accounts: [account("ann", 1, private: 5), account("bob", 9)],
    folders: [folder("f", 0, [("ann", 99, 0), ("bob", 99, 0)])],
  }

  batch = [upload("a", "ann", none, 1), upload("b", "ann", none, 0), upload("c", "ann", "f", 9)]
  settled = settle(storage, batch)
  expect settled.verdicts() == [short(1), :accepted, :accepted]
  expect settled.overdrafts() == [4, 0]
}

test "a bad upload is refused by itself" {
  settled = settle(chain(), [
    upload("a", "eve", none, 1),
    upload("b", "ann", "gone", 1),
    upload("c", "cy", "solo", 1),
    upload("d", "ann", "solo", Int.max_value()),
    upload("e", "ann", "solo", 1),
  ])
  expect settled.verdicts()
    == [:unknown_account, :unknown_folder, :not_a_member, :too_large, :accepted]
}

test "two uploads can't have one id" {
  expect settle(chain(), [
    upload("a", "ann", none, 1),
    upload("a", "bob", none, 1),
  ]) fails Problem.duplicate_upload("a")
}

// Ann and Bob share a pool, and Bob shares a folder with Cy.
fn family() -> Storage {
  Storage {
    pools: [Pool { name: "family", size: 10 }],
    accounts: [
      Account { ..account("ann", 5), pool: "family" },
      Account { ..account("bob", 0), pool: "family" },
      account("cy", 3),
    ],
    folders: [folder("f", 8, [("bob", 99, 8), ("cy", 99, 0)])],
  }
}

fn Settlement.draws(self) -> List<Int> { @usage.map(usage => Int(usage.from_pool)) }

test "an account uses its allowance, then its pool, and only then has others' charges shifted" {
  for (size, draws, paid) in [
    (5, [0, 8, 0], [8, 0]),
    (7, [2, 8, 0], [8, 0]),
    (9, [4, 6, 0], [6, 2]),
  ] {
    settled = settle(family(), [upload("a", "ann", none, size)])
    expect settled.draws() == draws
    expect charges(settled.storage) == [paid]
  }
}

test "new shared bytes use every sponsor's allowance before anybody's pool" {
  is_stored = each(true, false)
  storage = Storage {
    ..family(),
    folders: [
      folder("f", if is_stored { 9 } else { 0 }, [("bob", 99, 0), ("ann", 99, 0), ("cy", 99, 0)]),
    ],
  }

  settled = settle(storage, [upload("a", "bob", "f", if is_stored { 0 } else { 9 })])
  expect charges(settled.storage) == [[1, 5, 3]]
}

test "sponsors draw on their pools in the folder's order, even if two of them share one" {
  is_stored = each(true, false)
  storage = Storage {
    pools: [Pool { name: "family", size: 99 }, Pool { name: "team", size: 99 }],
    accounts: [
      Account { ..account("ann", 0), pool: "family" },
      Account { ..account("bob", 0), pool: "family" },
      Account { ..account("cy", 0), pool: "team" },
    ],
    folders: [
      folder("f", if is_stored { 10 } else { 0 }, [("ann", 1, 0), ("bob", 99, 0), ("cy", 99, 0)]),
    ],
  }

  settled = settle(storage, [upload("a", "ann", "f", if is_stored { 0 } else { 10 })])
  expect charges(settled.storage) == [[1, 9, 0]]
}

test "nothing shifts while a pool has room, even if only a later sponsor can use it all" {
  storage = Storage {
    ..family(),
    folders: [
      folder("f", 3, [("bob", 99, 3), ("cy", 99, 0)]),
      folder("g", 5, [("ann", 6, 5), ("bob", 99, 0)]),
    ],
  }

  expect charges(settle(storage, [upload("a", "bob", "g", 4)]).storage) == [[3, 0], [6, 3]]
}

test "a refusal names a full pool and the accounts that draw on it, or the limit on a draw" {
  var storage = family()
  settled = settle(storage, [upload("a", "ann", none, 11)])
  expect settled.verdicts() == [short(1)]
  expect settled.groups == [Group { full_accounts: ["ann", "bob", "cy"], full_pools: ["family"] }]

  storage.accounts[0].pool_limit = 1
  expect settle(storage, [upload("a", "ann", none, 7)]).groups
    == [Group { full_accounts: ["ann"], limits: [:pool_limit("ann")] }]
}

test "a pool that's too small pays for private files first" {
  var storage = family()
  storage.accounts.swap(0, 1)
  storage.accounts[1].private = 14
  settled = settle(storage, [])
  expect settled.draws() == [1, 9, 0]
  expect settled.overdrafts() == [4, 0, 0]
}

test "when private files take a pool's room, it's the last account's charge that moves" {
  storage = Storage {
    pools: [Pool { name: "family", size: 10 }],
    accounts: [
      Account { ..account("ann", 0), pool: "family" },
      Account { ..account("bob", 0), pool: "family" },
      Account { ..account("cy", 0, private: 5), pool: "family" },
      account("di", 99),
    ],
    folders: [
      folder("f", 5, [("ann", 9, 5), ("di", 9, 0)]),
      folder("g", 5, [("bob", 9, 5), ("di", 9, 0)]),
    ],
  }

  expect charges(settle(storage, []).storage) == [[5, 0], [0, 5]]
}

// Ann and Bob have only a pool, which is too small for both of their folders.
fn crowded(band: Folder) -> Storage {
  Storage {
    pools: [Pool { name: "family", size: 10 }],
    accounts: [
      Account { ..account("ann", 0), pool: "family" },
      Account { ..account("bob", 0), pool: "family" },
      account("cy", 0),
    ],
    folders: [band, folder("photos", 10, [("ann", 10, 0)])],
  }
}

test "a pool that's too small serves its accounts in order, whichever folder comes first" {
  settled = settle(crowded(folder("band", 10, [("bob", 10, each(0, 10))])), [])
  expect settled.draws() == [10, 0, 0]
  expect settled.overdrafts() == [0, 10, 0]
  expect settle(settled.storage, []) == settled
}

test "a later sponsor isn't charged on the strength of a pool that has nothing left for them" {
  settled = settle(crowded(folder("band", 10, [("cy", 10, 0), ("bob", 10, 0)])), [])
  expect charges(settled.storage) == [[10, 0], [10]]
  expect settled.overdrafts() == [0, 0, 10]
}

test "a pool has to exist, once" {
  expect settle(Storage { ..family(), pools: [] }, []) fails Problem.unknown_pool("ann", "family")
  expect settle(
    Storage { ..family(), pools: family().pools + family().pools },
    [],
  ) fails Problem.duplicate_pool("family")
}
