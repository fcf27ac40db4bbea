// Keeps the charges as a flow in a network, and takes uploads one at a time.
part ledger_refusals

import ./layout { Layout, Share, flow_is_permitted, has_a_part, permitted_is_flow }
import ./network { Link, Network, outflow }
import ./rules
import ../storage { Account, Amount, Folder, Member, Problem, Storage, Usage }
import ./stored_files
import ../uploads { Group, Shortage, Upload, Verdict }

pub type Ledger {
  pub readonly layout: Layout,
  network: Network,

  // How far each account was over quota before any upload.
  pub readonly overdrafts: List<Amount>,

  // The size of each account's private files, of each folder, and of them all.
  private_sizes: List<Amount>,
  folder_sizes: List<Amount>,
  total_size: Amount,

  pub readonly accepted: ProofOnly<List<Upload>> = proof_only([]),

  // The groups behind the refusals so far, and each one's position by its links.
  pub readonly groups: List<Group> = [],
  group_positions: Map<List<Size>, Size> = Map(),
}
  // The network takes every byte to the sink within the limits, apart from the overdrafts.
  claim stored_files.is_laid_out(@layout, @network), @layout.has_allowances(@network.links)
  claim @network.is_drained
  claim @layout.carries(@network.links, @private_sizes, @folder_sizes, @overdrafts)

  // The files are those that were stored, and the uploads that were accepted.
  claim @total_size == rules.total_bytes(@layout.storage, @accepted)
  claim every at, account in @layout.storage.accounts {
    @private_sizes[at] == account.private + rules.private_bytes(@accepted, account.name)
  }
  claim every at, folder in @layout.storage.folders {
    @folder_sizes[at] == folder.size + rules.folder_bytes(@accepted, folder.name)
  }

// Charges all that's stored.
pub fn Ledger.new(storage: Storage) -> Ledger {
  claim if rules.can_be_charged(storage) { succeeds }
  claim if succeeds { rules.has_good_names(storage) }
  claim if succeeds and rules.fits_in_quota(storage) {
    every bytes in result.overdrafts { bytes == 0 }
  }

  claim if succeeds {
    result.layout.storage == storage and result.accepted.size == 0
  }

  total_size = storage.total_size() else fail Problem.too_much_stored
  layout = Layout.new(storage)
  var network = stored_files.charge(layout)

  // An overdraft takes no further part, so no upload can add to it.
  overdrafts = layout.payers.map(payer => network.waiting[payer.node])
  network.write_off()

  private_sizes = storage.accounts.map(account => account.private)
  folder_sizes = storage.folders.map(folder => folder.size)
  Ledger { layout, network, overdrafts, private_sizes, folder_sizes, total_size }
}

// Stores and charges the whole upload, or none of it.
pub fn Ledger.admit(edit self, upload: Upload) -> Verdict {
  claim identical(@layout, old @layout), @overdrafts == old @overdrafts
  claim @accepted == if result is :accepted { old @accepted + [upload] } else { old @accepted }
  claim rules.is_justified(result, @layout.storage, old @accepted, upload, @overdrafts)

  // A refused upload changes nobody's charges.
  claim if result is not :accepted { @network.links == old @network.links }

  account_at = @layout.directory.accounts.get(upload.account) else return :unknown_account
  var folder_at: Size? = none
  if upload.folder is some(name) {
    at = @layout.directory.folders.get(name) else return :unknown_folder
    if not @layout.directory.members[at].has(upload.account) { return :not_a_member }
    folder_at = at
  }

  total_size = @total_size.checked_add(upload.size) else return :too_large
  node = if folder_at is some(at) {
    @layout.shares[at].node
  } else {
    @layout.payers[account_at].node
  }

  prove rules.objection(@layout.storage, @accepted, upload) is none, @is_entry(upload, node)
  if @network.place(node, upload.size) is some(blockage) {
    spec least = min(upload.size, upload.size - blockage.short_by + 1)
    prove every size: Amount {
      if size >= least {
        not rules.fits(@layout.storage, @accepted + [Upload { ..upload, size }], @overdrafts)
      }
    } by {
      cannot_fit(old self, Upload { ..upload, size }, node, least)
    }

    return :no_space(Shortage { short_by: blockage.short_by, group: @group_of(blockage.links) })
  }

  if folder_at is some(at) {
    @folder_sizes[at] += upload.size
  } else {
    @private_sizes[account_at] += upload.size
  }

  @total_size = total_size
  @accepted = proof_only(@accepted + [upload])
  :accepted
}

// Returns the position of the group that these full links stand for, and adds it if it's new.
fn Ledger.group_of(edit self, links: List<Size>) -> Size {
  if @group_positions.get(links) is some(at) { return at }

  @group_positions[links] = @groups.size
  @groups.push(name_group(@layout, links))
  @groups.size - 1
}

fn name_group(layout: Layout, links: [Size]) -> Group {
  storage = layout.storage
  var group = Group {}
  for link in links {
    match layout.barriers[link] {
      :allowance(at) => group.full_accounts.push(storage.accounts[at].name)
      :pool(at) => group.full_pools.push(storage.pools[at].name)
      :sponsor_limit(at) => group.limits.push(:sponsor_limit(storage.accounts[at].name))
      :pool_limit(at) => group.limits.push(:pool_limit(storage.accounts[at].name))
      :member_limit(folder_at, at) => {
        folder = storage.folders[folder_at]
        group.limits.push(:member_limit(folder.name, folder.members[at].account))
      }
    }
  }

  group
}

// The storage as it is now, with each member's charge, and what pays for each account's bytes.
pub fn Ledger.bill(self) -> (Storage, List<Usage>) {
  claim rules.is_permitted(result.0, result.1)
  claim rules.has_files(@layout.storage, @accepted, result.0)
  claim rules.overdrafts(result.1) == @overdrafts

  links = @network.links
  before = @layout.storage
  accounts = List.filled_by(before.accounts.size, at => Account {
    ..before.accounts[at],
    private: @private_sizes[at],
  })

  folders = List.filled_by(before.folders.size, at => {
    charged_folder(before.folders[at], @folder_sizes[at], @layout.shares[at], links)
  })

  usage = List.filled_by(accounts.size, at => {
    payer = @layout.payers[at]
    Usage {
      account: accounts[at].name,
      sponsored: links[payer.sponsor_link].flow,
      from_allowance: links[payer.allowance_link].flow,
      from_pool: if payer.pool_route is some(route) { links[route[0]].flow } else { 0 },
      overdraft: @overdrafts[at],
    }
  })

  after = Storage { pools: before.pools, accounts, folders }
  proof flow_is_permitted(@layout, links, after, usage)
  (after, usage)
}

fn charged_folder(folder: Folder, size: Amount, share: Share, links: [Link]) -> Folder {
  claim rules.same_members(folder, result), result.size == size
  claim if share.seats.size == folder.members.size { share.reads_as(links, result.members) }

  members = List.filled_by(folder.members.size, at => {
    charged: Amount = if share.seats[at].link is some(id) { links[id].flow } else { 0 }
    Member { ..folder.members[at], charged }
  })

  Folder { name: folder.name, size, members }
}
