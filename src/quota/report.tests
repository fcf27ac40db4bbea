import quota
import quota/storage { Pool }
import ../samples { account, folder, upload }

test "every kind of refusal and limit has its words" {
  storage = Storage {
    pools: [Pool { name: "team", size: 9 }],
    accounts: [
      Account { ..account("ann", 1, private: 2000), pool: "team", pool_limit: 0 },
      Account { ..account("bob", 9), sponsor_limit: 0 },
      account("cy", 9),
    ],
    folders: [
      folder("f", 0, [("ann", 9, 0), ("bob", 9, 0), ("cy", 1, 0)]),
      folder("g", 0, [("ann", 0, 0)]),
    ],
  }

  batch = [
    upload("a", "ann", "f", 2),
    upload("b", "ann", "g", 2),
    upload("c", "bob", "g", 2),
    upload("d", "bob", "h", 2),
    upload("e", "eve", none, 2),
    upload("f", "ann", none, Int.max_value()),
  ]
  expect text(storage, quota.settle(storage, batch)) == """
    Uploads
      a: refused, 1 byte short, see group 0
      b: refused, 2 bytes short, see group 1
      c: refused, not a member of the folder
      d: refused, no such folder
      e: refused, no such account
      f: refused, too large to count
    Groups
      0: full accounts: ann; limits reached: ann's pool limit, bob's sponsor limit, cy's limit for f
      1: the folder has no sponsor
    Folders
      f: 0 bytes
      g: 0 bytes
    Accounts
      ann: 2,000 private and 0 sponsored, using 1 of 1 and 0 from team, over quota by 1,999
      bob: 0 private and 0 sponsored, using 0 of 9
      cy: 0 private and 0 sponsored, using 0 of 9

    """
}

test "a name can't forge a line" {
  storage = Storage { accounts: [] }
  settled = quota.settle(storage, [upload("a: accepted\n  b", "eve", none, 1)])
  expect text(storage, settled).lines().size == 2
}
