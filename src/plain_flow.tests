// A model for storages that are too large to try every split of. It's the textbook way to find a
// largest flow, starts from nothing every time, and shares no code with the library.
import ../storage { Storage }

// How many bytes can still go from one place to each of the next.
type Pipes = Map<Text, Map<Text, Int>>

fn widen(edit pipes: Pipes, from: Str, to: Str, bytes: Int) {
  pipes.get_or_insert(from, Map()).get_or_insert(to, 0) += bytes
}

// The steps of a shortest path that has room, from its end back to its start.
fn shortest_path(pipes: Pipes) -> List<(Text, Text)>? {
  var came_from = Map<Text, Text>(), queue = Deque<Text>()
  queue.push_back("start")
  while not came_from.has("end") {
    from = try queue.pop_front()
    for to, room in pipes.get(from) else continue {
      if room > 0 and not came_from.has(to) {
        came_from[to] = from
        queue.push_back(to)
      }
    }
  }

  var path = List<(Text, Text)>(), at: Text = "end"
  while at != "start" {
    path.push((came_from[at], at))
    at = came_from[at]
  }

  path
}

// The bytes that can't be paid for, if every allowance is this much larger.
fn unpaid(storage: Storage, all: Int, extra: Int) -> Int {
  var pipes = Pipes()
  for pool in storage.pools { widen(edit pipes, "pool {pool.name}", "end", pool.size) }
  for account in storage.accounts {
    payer = "payer {account.name}"
    widen(edit pipes, "start", payer, account.private)
    widen(edit pipes, "sponsor {account.name}", payer, account.sponsor_limit else all)
    widen(edit pipes, payer, "end", account.allowance + extra)
    if account.pool is some(pool) {
      widen(edit pipes, payer, "pool {pool}", account.pool_limit else all)
    }
  }

  for folder in storage.folders {
    widen(edit pipes, "start", "folder {folder.name}", folder.size)
    for member in folder.members {
      widen(edit pipes, "folder {folder.name}", "sponsor {member.account}", member.limit)
    }
  }

  var left = all
  while shortest_path(pipes) is some(path) {
    bytes = path.map(((from, to)) => pipes[from][to]).min() else panic("a path has steps")
    for (from, to) in path {
      widen(edit pipes, from, to, -bytes)
      widen(edit pipes, to, from, bytes)
    }

    left -= bytes
  }

  left
}

// The best that any permitted charges can do, or none if there aren't any.
pub fn least_overdraft(storage: Storage) -> Int? {
  all = storage.accounts.sum(account => account.private) + storage.folders.sum(each => each.size)
  overdraft = unpaid(storage, all, extra: 0)
  if overdraft > 0 and unpaid(storage, all, extra: all) > 0 { none } else { overdraft }
}
