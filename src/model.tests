// Compares `settle` with a model that knows nothing of flows. It tries every way to split each
// folder among its members. In larger worlds, plain_flow.tests stands in for that.
import random
import ./plain_flow
import ../quota { Settlement, settle }
import ../storage { Account, Amount, Folder, Member, Pool, Problem, Storage }
import ../uploads { Group, Limit, Upload }

// How many accounts a world has, and as many folders and uploads. Its amounts are a few units each.
data Scale { count: Size, unit: Amount }

const tiny = Scale { count: 4, unit: 1 }

// More than any of these worlds can hold.
const plenty = 1 << 62

// What each account sponsors.
type Totals = List<Int>

// Each pool, account and folder is named after its position.
fn position(name: Str) -> Size { name.to_int() else panic("it's a number") }

fn nothing_sponsored(storage: Storage) -> Totals { List.filled(storage.accounts.size, 0) }

// Adds every outcome of splitting `bytes` among these members, within their limits.
fn add_splits(members: [Member], bytes: Int, totals: Totals, edit outcomes: Set<Totals>) {
  member = members.first() else {
    if bytes == 0 { outcomes.add(totals) }
    return
  }

  for share in 0..=min(bytes, member.limit) {
    var next = totals
    next[position(member.account)] += share
    add_splits(members[1..], bytes - share, next, edit outcomes)
  }
}

// The bytes that no allowance or pool covers, or none if somebody sponsors more than they agreed.
fn overdraft(storage: Storage, totals: Totals) -> Int? {
  var uncovered = 0, wanted_of_pool = Map<Text, Int>()
  for at, account in storage.accounts {
    if totals[at] > (account.sponsor_limit else plenty) { return none }
    over = max(0, account.private + totals[at] - account.allowance)
    uncovered += over
    if account.pool is some(pool) {
      wanted_of_pool.get_or_insert(pool, 0) += min(over, account.pool_limit else plenty)
    }
  }

  uncovered - storage.pools.sum(pool => min(pool.size, wanted_of_pool.get(pool.name) else 0))
}

// The best that any permitted charges can do, or none if there aren't any.
fn least_overdraft(storage: Storage) -> Int? {
  if storage.accounts.size > tiny.count { return plain_flow.least_overdraft(storage) }

  var outcomes = Set<Totals>()
  outcomes.add(nothing_sponsored(storage))
  for folder in storage.folders {
    var next = Set<Totals>()
    for totals in outcomes { add_splits(folder.members, folder.size, totals, edit next) }
    outcomes = next
  }

  outcomes.filter_map(totals => overdraft(storage, totals)).min()
}

fn with_upload(take storage: Storage, upload: Upload, size: Int) -> Storage {
  if upload.folder is some(name) {
    storage.folders[position(name)].size += size
  } else {
    storage.accounts[position(upload.account)].private += size
  }

  storage
}

// Whether this many of an upload's bytes can be stored without more overdraft.
fn fits(storage: Storage, upload: Upload, size: Int) -> Bool {
  least_overdraft(with_upload(storage, upload, size)) == least_overdraft(storage)
}

// The storage with no limit on anything that the group doesn't name. Nobody becomes a sponsor.
fn limited_only_by(take storage: Storage, group: Group) -> Storage {
  for edit pool in storage.pools {
    if not group.full_pools.has(pool.name) { pool.size = plenty }
  }

  for edit account in storage.accounts {
    if not group.full_accounts.has(account.name) { account.allowance = plenty }
    if not group.limits.has(:sponsor_limit(account.name)) { account.sponsor_limit = none }
    if not group.limits.has(:pool_limit(account.name)) { account.pool_limit = none }
  }

  for edit folder in storage.folders {
    for edit member in folder.members {
      is_named = group.limits.has(:member_limit(folder.name, member.account))
      if member.limit > 0 and not is_named { member.limit = plenty }
    }
  }

  storage
}

// Checks the group behind an upload of which `size` bytes are one too many.
fn check_group(storage: Storage, upload: Upload, size: Int, group: Group) {
  for at, account in storage.accounts {
    var larger = copy storage
    larger.accounts[at].allowance += 1
    expect fits(larger, upload, size) == group.full_accounts.has(account.name)
  }

  for at, pool in storage.pools {
    var larger = copy storage
    larger.pools[at].size += 1
    expect fits(larger, upload, size) == group.full_pools.has(pool.name)
  }

  // The group explains the refusal by itself, and needs each of its limits to do so.
  expect not fits(limited_only_by(storage, group), upload, size)
  for limit in group.limits {
    fewer = Group { ..group, limits: group.limits.filter(other => other != limit) }
    expect fits(limited_only_by(storage, fewer), upload, size)
  }
}

// What an account would like from its pool, if it had this many bytes to pay for.
fn wish(account: Account, bytes: Int) -> Int {
  (bytes - account.allowance).clamp(0, account.pool_limit else plenty)
}

// What an account gets from its pool. The wishes stand in a queue, those for private files first.
fn draw_of(storage: Storage, totals: Totals, who: Size) -> Int {
  name = storage.accounts[who].pool else return 0
  var left: Int = storage.pools[position(name)].size, drawn = 0
  for is_private in [true, false] {
    for at, account in storage.accounts {
      if account.pool != name { continue }

      for_private = wish(account, account.private)
      for_all = wish(account, account.private + totals[at])
      given = min(left, if is_private { for_private } else { for_all - for_private })
      left -= given
      if at == who { drawn += given }
    }
  }

  drawn
}

// Checks that the charges add up, and are within every limit.
fn check_charges(settled: Settlement) {
  var totals = nothing_sponsored(settled.storage)
  for folder in settled.storage.folders {
    expect folder.members.sum(member => member.charged) == folder.size
    for member in folder.members {
      expect member.charged <= member.limit
      totals[position(member.account)] += member.charged
    }
  }

  expect overdraft(settled.storage, totals) == settled.usage.sum(usage => usage.overdraft)
  expect overdraft(settled.storage, totals) == least_overdraft(settled.storage)
  for at, account in settled.storage.accounts {
    usage = settled.usage[at]
    used = account.private + totals[at]
    expect usage.account == account.name and usage.sponsored == totals[at]
    expect usage.from_allowance == min(used, account.allowance)
    expect usage.from_pool == draw_of(settled.storage, totals, at)
    expect usage.from_allowance + usage.from_pool + usage.overdraft == used
  }
}

fn without_charges(take storage: Storage) -> Storage {
  for edit folder in storage.folders {
    for edit member in folder.members { member.charged = 0 }
  }

  storage
}

// Checks one request, and returns how many uploads were refused.
fn check_request(storage: Storage, batch: [Upload]) -> Int {
  if least_overdraft(storage) is none {
    expect settle(storage, batch) fails Problem.unsponsored(_, _)
    return 0
  }

  before = settle(storage, [])
  settled = settle(storage, batch)
  check_charges(before)
  check_charges(settled)
  expect settled.usage.map(usage => usage.overdraft) == before.usage.map(usage => usage.overdraft)

  var stored = copy storage, accepted = List<Upload>()
  for at in List.filled_by(batch.size, at => at).sorted_by(at => batch[at].folder is not none) {
    upload = batch[at]
    verdict = settled.decisions[at].verdict
    if fits(stored, upload, upload.size) {
      expect verdict is :accepted
      stored = with_upload(stored, upload, upload.size)
      accepted.push(upload)
      continue
    }

    :no_space(shortage) = verdict else panic("{upload.id} doesn't fit, but is {verdict}")
    room = upload.size - shortage.short_by
    expect fits(stored, upload, room) and not fits(stored, upload, room + 1)

    // A group is about the room for new files, so it takes the overdrafts as given.
    var forgiven = copy stored
    for who, usage in before.usage { forgiven.accounts[who].allowance += usage.overdraft }
    check_group(forgiven, upload, room + 1, settled.groups[shortage.group])
  }

  expect without_charges(settled.storage) == without_charges(stored)

  // The refused uploads left no trace, and settling again moves nothing.
  for again in [settle(storage, accepted), settle(settled.storage, [])] {
    expect again.storage == settled.storage and again.usage == settled.usage
  }

  batch.size - accepted.size
}

// Up to `most` units. It's usually a whole number of them, so that there are ties and exact fits.
fn draw(edit rng: random.Rng, scale: Scale, most: Size) -> Amount {
  whole = rng.below(most + 1) * scale.unit
  if scale.unit > 1 and rng.below(4) == 0 { whole + rng.below(scale.unit) } else { whole }
}

fn sometimes(edit rng: random.Rng, scale: Scale, most: Size) -> Amount? {
  if rng.below(4) == 0 { draw(edit rng, scale, most) } else { none }
}

fn random_storage(edit rng: random.Rng, scale: Scale) -> Storage {
  names = List.filled_by(scale.count, at => "{at}")
  pools = names[..scale.count.isqrt()].map(name => Pool { name, size: draw(edit rng, scale, 4) })
  accounts = names.map(name => Account {
    name,
    allowance: draw(edit rng, scale, 6),
    private: draw(edit rng, scale, 2),
    sponsor_limit: sometimes(edit rng, scale, 5),
    pool: if rng.below(2) == 0 { names[rng.below(pools.size)] } else { none },
    pool_limit: sometimes(edit rng, scale, 2),
  })

  folders = names.map(name => {
    var people = copy names
    rng.shuffle(edit people)
    members = people[..2 + Int(rng.below(4) == 0)].map(account => Member {
      account,
      limit: sometimes(edit rng, scale, 3) else plenty,
      charged: draw(edit rng, scale, 3),
    })

    Folder { name, size: draw(edit rng, scale, 3), members }
  })

  Storage { pools, accounts, folders }
}

fn random_batch(edit rng: random.Rng, scale: Scale, storage: Storage) -> List<Upload> {
  List.filled_by(scale.count, at => {
    folder = storage.folders[rng.below(scale.count)]
    Upload {
      id: "{at}",
      account: folder.members[rng.below(2)].account,
      folder: if rng.below(3) > 0 { folder.name } else { none },
      size: draw(edit rng, scale, 5),
    }
  })
}

fn check_seed(seed: u64, scale: Scale = tiny) -> Int {
  var rng = random.new(seed)
  storage = random_storage(edit rng, scale)
  check_request(storage, random_batch(edit rng, scale, storage))
}

test "every answer agrees with trying all the ways to charge" (seed: u64) { _ = check_seed(seed) }

test "the random requests have plenty of both answers" {
  set_time_limit(120s)
  var refused = 0
  for seed in 0..500 { refused += check_seed(u64(seed)) }
  expect 500 <= refused <= 1500
}

test "the plain flow agrees with trying all the ways to charge" (seed: u64) {
  var rng = random.new(seed)
  storage = random_storage(edit rng, tiny)
  expect plain_flow.least_overdraft(storage) == least_overdraft(storage)
}

test "larger worlds agree with the plain flow, from bytes to petabytes" {
  set_time_limit(120s)
  scale = Scale { count: each(7, 16), unit: each(1, 5_000_000_000, 1 << 54) }
  var refused = 0
  for seed in 0..8 { refused += check_seed(u64(seed), scale) }
  expect scale.count <= refused <= 6 * scale.count
}

// What each account would sponsor if the earlier charges stood, and the other bytes went to the
// first members whose limits allow it.
fn first_in_line(storage: Storage) -> Totals {
  var totals = nothing_sponsored(storage)
  for folder in storage.folders {
    var left: Int = folder.size, charges = List.filled(folder.members.size, 0)
    for is_earlier in [true, false] {
      for at, member in folder.members {
        most = if is_earlier { min(member.charged, member.limit) } else { member.limit }
        taken = min(left, most - charges[at])
        charges[at] += taken
        totals[position(member.account)] += taken
        left -= taken
      }
    }
  }

  totals
}

// Takes away some of each allowance and pool, so that there's often an overdraft.
fn after_lapses(edit rng: random.Rng, take storage: Storage) -> Storage {
  for edit pool in storage.pools { pool.size = rng.below(pool.size + 1) }
  for edit account in storage.accounts { account.allowance = rng.below(account.allowance / 2 + 1) }
  storage
}

fn check_carriers(seed: u64, scale: Scale) {
  var rng = random.new(seed)
  var storage = after_lapses(edit rng, random_storage(edit rng, scale))
  if rng.below(2) == 0 { storage = without_charges(storage) }

  // With a sponsor limit, who's first in line would depend on the other folders.
  for edit account in storage.accounts { account.sponsor_limit = none }
  if least_overdraft(storage) is none { return }

  settled = settle(storage, [])
  check_charges(settled)
  totals = first_in_line(storage)
  for at, account in storage.accounts {
    expect settled.usage[at].overdraft <= max(0, account.private - account.allowance) + totals[at]
  }
}

test "an overdraft is only for bytes that the account was paying for, or was first in line for" {
  set_time_limit(120s)
  for seed in 0..3000 { check_carriers(u64(seed), tiny) }
  for seed in 0..200 {
    check_carriers(u64(seed), Scale { count: 12, unit: 5_000_000_000 })
  }
}

test "uploads are answered rightly beside overdrafts and pools that are too small" {
  set_time_limit(120s)
  for seed in 0..500 {
    var rng = random.new(u64(seed))
    storage = after_lapses(edit rng, random_storage(edit rng, tiny))
    _ = check_request(storage, random_batch(edit rng, tiny, storage))
  }
}

fn check_lapse(seed: u64, scale: Scale) {
  var rng = random.new(seed)
  paid = settle(random_storage(edit rng, scale), []) catch :unsponsored(_, _) { return }
  storage = after_lapses(edit rng, paid.storage)
  settled = settle(storage, [])
  check_charges(settled)

  totals = first_in_line(storage)
  for at, account in storage.accounts {
    over = max(0, account.private + totals[at] - account.allowance)
    expect settled.usage[at].overdraft <= over - draw_of(storage, totals, at)
  }

  if overdraft(storage, totals) == least_overdraft(storage) { expect settled.storage == storage }
}

test "when plans lapse, charges only move if that helps, and nobody ends up further over" {
  set_time_limit(120s)
  for seed in 0..3000 { check_lapse(u64(seed), tiny) }
  for seed in 0..200 {
    check_lapse(u64(seed), Scale { count: 12, unit: 5_000_000_000 })
  }
}

// The same storage, but its charges can't move, since they count as their payers' private files.
fn pinned(settled: Settlement) -> Storage {
  var storage = settled.storage
  for at, usage in settled.usage {
    edit account = storage.accounts[at]
    account.private += usage.sponsored
    account.sponsor_limit = account.sponsor_limit.map(limit => limit - usage.sponsored)
  }

  for edit folder in storage.folders {
    folder.size = 0
    for edit member in folder.members {
      member.limit -= member.charged
      member.charged = 0
    }
  }

  storage
}

fn check_calm(seed: u64, scale: Scale) {
  var rng = random.new(seed)
  var storage = random_storage(edit rng, scale)

  // Often, several of a folder's sponsors lead to the same pool.
  if rng.below(2) == 0 {
    storage.pools[0].size += 9 * scale.unit
    for edit account in storage.accounts[1..] {
      account.pool = "0"
      account.allowance /= 3
    }
  }

  before = settle(storage, []) catch :unsponsored(_, _) { return }
  for upload in random_batch(edit rng, scale, before.storage) {
    if not fits(pinned(before), upload, upload.size) { continue }

    after = settle(before.storage, [upload])
    for folder_at, folder in before.storage.folders {
      for at, member in folder.members {
        expect after.storage.folders[folder_at].members[at].charged >= member.charged
      }
    }
  }
}

test "no charge shifts for an upload that fits without that" {
  set_time_limit(120s)
  for seed in 0..3000 { check_calm(u64(seed), tiny) }
}

// Most accounts have little of their own and draw on a roomy pool, and most folders have many
// members with low limits. So an upload has many routes, and they often meet.
fn crowded_storage(edit rng: random.Rng, scale: Scale) -> Storage {
  var storage = random_storage(edit rng, scale)
  for edit pool in storage.pools { pool.size += draw(edit rng, scale, 30) }
  for edit account in storage.accounts {
    account.allowance /= 2
    if rng.below(4) > 0 { account.pool = "{rng.below(storage.pools.size)}" }
  }

  for edit folder in storage.folders {
    for account in storage.accounts {
      if rng.below(2) == 0 and not folder.members.any(member => member.account == account.name) {
        folder.members.insert(0, Member { account: account.name, limit: draw(edit rng, scale, 2) })
      }
    }
  }

  storage
}

// The folder's charges once its sponsors have taken `size` more bytes, in order: from their
// allowances, and then from their pools. It's none if that doesn't make enough room.
fn filled_in_order(settled: Settlement, folder_at: Size, size: Amount) -> List<Member>? {
  var members = settled.storage.folders[folder_at].members, usage = copy settled.usage
  var pools = copy settled.storage.pools, left: Int = size
  for at, account in settled.storage.accounts {
    if account.pool is some(name) { pools[position(name)].size -= usage[at].from_pool }
  }

  for from_pool in [false, true] {
    for edit member in members {
      account = settled.storage.accounts[position(member.account)]
      edit used = usage[position(member.account)]
      unsponsored = (account.sponsor_limit else plenty) - used.sponsored
      var taken = min(left, min(member.limit - member.charged, unsponsored))
      if from_pool {
        edit pool = pools[position(account.pool else continue)]
        taken = min(taken, min(pool.size, (account.pool_limit else plenty) - used.from_pool))
        pool.size -= taken
      } else {
        taken = min(taken, account.allowance - used.from_allowance)
      }

      member.charged += taken
      used.sponsored += taken
      left -= taken
    }
  }

  if left == 0 { members } else { none }
}

// Returns how many uploads the folders' own sponsors had room for.
fn check_order(seed: u64, scale: Scale) -> Int {
  var rng = random.new(seed), checked = 0
  before = settle(crowded_storage(edit rng, scale), []) catch :unsponsored(_, _) { return 0 }
  for upload in random_batch(edit rng, scale, before.storage) {
    at = position(upload.folder else continue)
    members = filled_in_order(before, at, upload.size) else continue
    var expected = with_upload(before.storage, upload, upload.size)
    expected.folders[at].members = members
    expect settle(before.storage, [upload]).storage == expected
    checked += 1
  }

  checked
}

test "an upload fills its sponsors' allowances in order, and then their pools in order" {
  set_time_limit(120s)
  scale = Scale { count: 7, unit: each(1, 5_000_000_000) }
  var checked = 0
  for seed in 0..300 { checked += check_order(u64(seed), scale) }
  expect checked >= 300
}

// A single byte takes the first of the shortest routes. So should each byte of a larger upload.
fn check_split(seed: u64) {
  var rng = random.new(seed)
  scale = Scale { count: 7, unit: 1 }
  storage = if rng.below(2) == 0 {
    crowded_storage(edit rng, scale)
  } else {
    random_storage(edit rng, scale)
  }

  for upload in random_batch(edit rng, scale, storage) {
    whole = settle(storage, [upload]) catch :unsponsored(_, _) { return }
    if whole.decisions[0].verdict is not :accepted { continue }

    bytes = List.filled_by(upload.size, at => Upload { ..upload, id: "{at}", size: 1 })
    expect settle(storage, bytes).storage == whole.storage
  }
}

test "who pays is the same whether bytes are uploaded together or one at a time" {
  set_time_limit(120s)
  for seed in 0..500 { check_split(u64(seed)) }
}

// Each limit is often as large as it can be, and the files add up to nearly the largest Int.
fn check_extremes(seed: u64) {
  var rng = random.new(seed)
  scale = Scale { count: 5, unit: Int.max_value() / 16 }
  var storage = random_storage(edit rng, scale)
  most = Int.max_value()
  for edit pool in storage.pools {
    if rng.below(4) == 0 { pool.size = most }
  }

  for edit account in storage.accounts {
    if rng.below(4) == 0 { account.allowance = most }
  }

  for edit folder in storage.folders {
    for edit member in folder.members {
      if rng.below(2) == 0 { member.limit = most }
      if rng.below(4) == 0 { member.charged = most }
    }
  }

  batch = random_batch(edit rng, scale, storage)
  settled = settle(storage, batch) catch :unsponsored(_, _) | :too_much_stored { return }
  again = settle(settled.storage, [])
  expect again.storage == settled.storage and again.usage == settled.usage
}

test "amounts near the largest Int overflow nothing" {
  set_time_limit(120s)
  for seed in 0..2000 { check_extremes(u64(seed)) }
}
