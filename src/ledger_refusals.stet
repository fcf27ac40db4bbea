// Why an upload that the network can't place doesn't fit under any permitted charges.
part of ledger

// Whether this is the node where an upload's bytes enter.
spec fn Ledger.is_entry(self, upload: Upload, node: Int) -> Bool {
  (every at, payer in @layout.payers {
    (payer.node == node)
        == (upload.folder is none and upload.account == @layout.storage.accounts[at].name)
      and payer.sponsor_node != node
  })
    and (every at, share in @layout.shares {
      (share.node == node) == (upload.folder == @layout.storage.folders[at].name)
    })
    and node > @layout.storage.pools.size
}

proof fn way_is_routing(
  ledger: Ledger,
  upload: Upload,
  node: Int,
  least: Int,
  after: Storage,
  usage: [Usage],
) {
  require ledger.is_entry(upload, node), least <= upload.size
  require rules.is_way_to_fit(
    ledger.layout.storage,
    ledger.accepted + [upload],
    ledger.overdrafts,
    after,
    usage,
  )

  spec other = ledger.layout.flows_for(ledger.network.links, after, usage)
  claim ledger.network.is_covered_by(other, node, least)

  layout = ledger.layout
  links = ledger.network.links
  permitted_is_flow(layout, links, after, usage)
  prove every at, payer in layout.payers {
    after.accounts[at].private
      == ledger.private_sizes[at] + if payer.node == node { upload.size } else { 0 }
  }

  prove every payer in layout.payers {
    outflow(other, payer.node)
      >= outflow(links, payer.node) + if payer.node == node { least } else { 0 }
  }

  prove every each in 1..layout.node_count() {
    outflow(other, each) >= outflow(links, each) + if each == node { least } else { 0 }
  } by {
    has_a_part(layout, each)
  }
}

proof fn cannot_fit(ledger: Ledger, upload: Upload, node: Int, least: Int) {
  require ledger.is_entry(upload, node), least <= upload.size
  require every links: List<Link> { not ledger.network.is_covered_by(links, node, least) }
  claim not rules.fits(ledger.layout.storage, ledger.accepted + [upload], ledger.overdrafts)

  prove every after: Storage {
    every usage: List<Usage> {
      not rules.is_way_to_fit(
        ledger.layout.storage,
        ledger.accepted + [upload],
        ledger.overdrafts,
        after,
        usage,
      )
    }
  } by {
    way_is_routing(ledger, upload, node, least, after, usage)
  }
}
