// Keeps the charges as a flow in a network, and takes uploads one at a time.
import ./layout { Layout }
import ./network { Network }
import ./storage { Amount, Problem, Storage, Usage }
import ./stored_files
import ./uploads { Group, Shortage, Upload, Verdict }

pub type Ledger {
  layout: Layout,
  network: Network,

  // How far each account was over quota before any upload.
  overdrafts: List<Amount>,

  // The size of each account's private files, of each folder, and of them all.
  private_sizes: List<Amount>,
  folder_sizes: List<Amount>,
  total_size: Amount,

  // The groups behind the refusals so far, and each one's position by its links.
  pub readonly groups: List<Group> = [],
  group_positions: Map<List<Size>, Size> = Map(),
}

// Charges all that's stored.
pub fn Ledger.new(storage: Storage) -> Ledger {
  total_size = storage.total_size() else fail Problem.too_much_stored
  layout = Layout.new(storage)
  var network = stored_files.charge(layout)

  // An overdraft takes no further part, so no upload can add to it.
  overdrafts = layout.payers.map(payer => network.waiting[payer.node])
  network.write_off()

  private_sizes = storage.accounts.map(account => account.private)
  folder_sizes = storage.folders.map(folder => folder.size)
  Ledger { layout, network, overdrafts, private_sizes, folder_sizes, total_size }
}

// Stores and charges the whole upload, or none of it.
pub fn Ledger.admit(edit self, upload: Upload) -> Verdict {
  account_at = @layout.directory.accounts.get(upload.account) else return :unknown_account
  if upload.folder is some(name) {
    at = @layout.directory.folders.get(name) else return :unknown_folder
    if not @layout.directory.members[at].has(upload.account) { return :not_a_member }
    verdict = @charge(@layout.shares[at].node, upload.size)
    if verdict is :accepted { @folder_sizes[at] += upload.size }
    verdict
  } else {
    verdict = @charge(@layout.payers[account_at].node, upload.size)
    if verdict is :accepted { @private_sizes[account_at] += upload.size }
    verdict
  }
}

fn Ledger.charge(edit self, node: Size, size: Amount) -> Verdict {
  total_size = @total_size.checked_add(size) else return :too_large
  if @network.place(node, size) is some(blockage) {
    return :no_space(Shortage { short_by: blockage.short_by, group: @group_of(blockage.links) })
  }

  @total_size = total_size
  :accepted
}

// Returns the position of the group that these full links stand for, and adds it if it's new.
fn Ledger.group_of(edit self, links: List<Size>) -> Size {
  if @group_positions.get(links) is some(at) { return at }

  @group_positions[links] = @groups.size
  @groups.push(name_group(@layout, links))
  @groups.size - 1
}

fn name_group(layout: Layout, links: [Size]) -> Group {
  storage = layout.storage
  var group = Group {}
  for link in links {
    match layout.barriers[link] {
      :allowance(at) => group.full_accounts.push(storage.accounts[at].name)
      :pool(at) => group.full_pools.push(storage.pools[at].name)
      :sponsor_limit(at) => group.limits.push(:sponsor_limit(storage.accounts[at].name))
      :pool_limit(at) => group.limits.push(:pool_limit(storage.accounts[at].name))
      :member_limit(folder_at, at) => {
        folder = storage.folders[folder_at]
        group.limits.push(:member_limit(folder.name, folder.members[at].account))
      }
    }
  }

  group
}

// A link that isn't there carries nothing.
fn Ledger.flow(self, link: Size?) -> Amount {
  if link is some(id) { @network.links[id].flow } else { 0 }
}

// The storage as it is now, with each member's charge.
pub fn Ledger.charged_storage(self) -> Storage {
  var storage = @layout.storage
  for at, size in @private_sizes { storage.accounts[at].private = size }
  for folder_at, share in @layout.shares {
    edit folder = storage.folders[folder_at]
    folder.size = @folder_sizes[folder_at]
    for at, seat in share.seats { folder.members[at].charged = @flow(seat.link) }
  }

  storage
}

pub fn Ledger.usage(self) -> List<Usage> {
  List.filled_by(@layout.payers.size, at => {
    payer = @layout.payers[at]
    Usage {
      account: @layout.storage.accounts[at].name,
      sponsored: @flow(payer.sponsor_link),
      from_allowance: @flow(payer.allowance_link),
      from_pool: @flow(payer.pool_route.map(route => route[0])),
      overdraft: @overdrafts[at],
    }
  })
}
