// Terms and lemmas about deciding a batch in two passes. None of this is built.
part of quota

// Whether the ledger went from `before` to `after` by deciding one kind of upload, as far into the
// batch as there are verdicts.
spec fn has_decided(
  before: Ledger,
  after: Ledger,
  batch: [Upload],
  verdicts: [Verdict?],
  is_shared: Bool,
) -> Bool {
  verdicts.size <= batch.size
    and after.layout.storage == before.layout.storage
    and after.overdrafts == before.overdrafts
    and after.accepted
      == before.accepted + rules.accepted(batch[..verdicts.size], verdicts, is_shared)
    and every at, each in verdicts {
      (each is not none) == ((batch[at].folder is not none) == is_shared)
        and if each is some(verdict) {
          earlier = before.accepted + rules.accepted(batch[..at], verdicts, is_shared)
          rules.is_justified(verdict, before.layout.storage, earlier, batch[at], before.overdrafts)
        }
    }
}

proof fn merges_turns(batch: [Upload], private: [Verdict?], shared: [Verdict?], all: [Verdict?]) {
  require private.size == batch.size, shared.size == batch.size, all.size == batch.size
  require every at, upload in batch {
    all[at] == if upload.folder is none { private[at] } else { shared[at] }
  }

  claim every count in 0..=batch.size {
    rules.accepted(batch[..count], all, false) == rules.accepted(batch[..count], private, false)
      and rules.accepted(batch[..count], all, true) == rules.accepted(batch[..count], shared, true)
  }
}
