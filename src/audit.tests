import ./samples { account, folder, upload }
import ../storage { Pool }

test "a byte that's charged twice, not at all or without consent is caught" {
  expect is_sponsored(folder("f", 5, [("ann", 3, 3), ("bob", 9, 2)]))
  expect not is_sponsored(folder("f", 5, [("ann", 3, 3), ("bob", 9, each(1, 3))]))
  expect not is_sponsored(folder("f", 5, [("ann", 2, 3), ("bob", 9, 2)]))
}

test "a sponsor limit is checked across folders" {
  limit: Size = each(5, 6)
  storage = Storage {
    accounts: [Account { ..account("ann", 9), sponsor_limit: limit }],
    folders: [folder("f", 3, [("ann", 9, 3)]), folder("g", 3, [("ann", 9, 3)])],
  }

  expect keeps_sponsor_limits(storage) == (limit == 6)
}

test "the usage that's due keeps to allowances, pool limits and the pool's size, in order" {
  storage = Storage {
    pools: [Pool { name: "team", size: 10 }],
    accounts: [
      Account { ..account("ann", 2, private: 1), pool: "team", pool_limit: 3 },
      Account { ..account("bob", 0), pool: "team" },
      Account { ..account("cy", 1, private: 5), pool: "team" },
      account("di", 9, private: 1),
    ],
    folders: [folder("f", 16, [("cy", 9, 1), ("bob", 9, 7), ("ann", 9, 6), ("di", 9, 2)])],
  }

  expect usage_due(storage).map(due => [due.from_allowance, due.from_pool, due.overdraft])
    == [[2, 3, 2], [0, 3, 4], [1, 4, 1], [3, 0, 0]]
}

fn holding(private: Size, shared: Size) -> Storage {
  Storage { accounts: [account("ann", 9, private)], folders: [folder("f", shared, [])] }
}

test "a lost file or a lost upload is caught" {
  accepted = [upload("a", "ann", none, 1), upload("b", "ann", "f", 2)]
  expect keeps_files(holding(3, 4), accepted, holding(4, 6))
  expect not keeps_files(holding(3, 4), accepted, holding(3, 6))
  expect not keeps_files(holding(3, 4), accepted, holding(4, 4))
  expect not keeps_files(holding(3, 4), accepted, Storage { ..holding(4, 6), folders: [] })
}
