// Why the network stands for the storage: every flow is a permitted way to charge.
part of layout

pub proof fn flow_is_permitted(layout: Layout, links: [Link], storage: Storage, usage: [Usage]) {
  require layout.has_links(links), layout.has_allowances(links)
  require layout.reads_as(links, storage, usage)
  require layout.carries(
    links,
    storage.accounts.map(account => account.private),
    storage.folders.map(folder => folder.size),
    usage.map(each => each.overdraft),
  )
  require every at, payer in layout.payers {
    usage[at].account == storage.accounts[at].name
      and usage[at].from_allowance == flow(links, payer.allowance_link)
  }

  claim rules.is_permitted(storage, usage)

  prove every at, folder in storage.folders { rules.is_sponsored(folder) } by {
    folder_outflow(layout, links, folder.members, at)
  }

  prove every at, account in storage.accounts {
    rules.is_paid_for(account, usage[at], storage.folders)
  } by {
    account_outflow(layout, links, at)
    sponsor_outflow(layout, links, storage, usage, at)
  }

  prove every at, pool in storage.pools {
    rules.drawn(storage.accounts, usage, pool.name) <= pool.size
  } by {
    pool_outflow(layout, links, storage, usage, at)
  }
}
