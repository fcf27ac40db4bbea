// Decides whose allowance pays for each shared folder, and which uploads there's room for. This is
// the library's entry point.
pub module

part quota_turns

import json { Json }
import ./src/audit
import ./src/ledger { Ledger }
import ./src/rules
import ./storage { Problem, Storage, Usage }
import ./uploads { Group, Upload, Verdict }

pub data Decision { upload: Text, verdict: Verdict }

pub data Settlement {
  // One for each upload, in the batch's order.
  decisions: List<Decision>,

  // The groups that refusals for space refer to.
  groups: List<Group>,

  // The storage with the accepted uploads and the new charges. Pass it to the next call.
  storage: Storage,

  // One for each account, in the same order.
  usage: List<Usage>,
}

pub Settlement is Json

// The uploads that were accepted, in the order that they were decided.
pub spec fn Settlement.accepted(self, batch: [Upload]) -> [Upload] {
  verdicts = @decisions.map(decision => some(decision.verdict))
  rules.accepted(batch, verdicts, is_shared: false)
    + rules.accepted(batch, verdicts, is_shared: true)
}

// Those that had been accepted when it was the turn of the upload at `at`.
pub spec fn Settlement.accepted_before(self, batch: [Upload], at: Int) -> [Upload] {
  require 0 <= at < batch.size

  verdicts = @decisions.map(decision => some(decision.verdict))
  if batch[at].folder is none {
    return rules.accepted(batch[..at], verdicts, is_shared: false)
  }

  rules.accepted(batch, verdicts, is_shared: false)
    + rules.accepted(batch[..at], verdicts, is_shared: true)
}

// Charges every stored byte, and then decides the uploads: the private ones first, and each kind in
// the batch's order. It fails with a Problem if the request as a whole has no answer.
pub fn settle(storage: Storage, batch: [Upload]) -> Settlement fails Problem {
  // It fails only if an id is repeated, or no answer could keep the rules.
  spec has_repeated_id = rules.has_repeats(batch.map(upload => upload.id))
  claim if rules.can_be_charged(storage) and not has_repeated_id { succeeds }
  claim if has_repeated_id or not rules.has_good_names(storage) { fails }

  // Every byte is charged exactly once, to someone who agreed to it, and within every limit.
  claim if succeeds { rules.is_permitted(result.storage, result.usage) }

  // No file is lost and no limit changes. An upload is stored whole if it's accepted, or not at
  // all.
  claim if succeeds {
    rules.has_files(storage, result.accepted(batch), result.storage)
  }

  // The overdrafts are fixed before any upload is looked at, and there's none if the files can fit.
  claim if succeeds {
    rules.overdrafts(result.usage) == Ledger.new(storage).overdrafts
  }

  claim if succeeds and rules.fits_in_quota(storage) {
    every usage in result.usage { usage.overdraft == 0 }
  }

  // An upload is refused for space only if, at its turn, no permitted charges would make it fit.
  claim if succeeds {
    result.decisions.size == batch.size and every at, decision in result.decisions {
      earlier = result.accepted_before(batch, at)
      allowed = rules.overdrafts(result.usage)
      decision.upload == batch[at].id
        and rules.is_justified(decision.verdict, storage, earlier, batch[at], allowed)
    }
  }

  check_ids(batch)
  var ledger = Ledger.new(storage)
  private = admit_each(edit ledger, batch, is_shared: false)
  shared = admit_each(edit ledger, batch, is_shared: true)
  decisions = List.filled_by(batch.size, at => {
    verdict = private[at] else shared[at] else panic("an upload is either private or shared")
    Decision { upload: batch[at].id, verdict }
  })

  (after, usage) = ledger.bill()
  settled = Settlement { decisions, groups: ledger.groups, storage: after, usage }
  proof merges_turns(
    batch,
    private,
    shared,
    settled.decisions.map(decision => some(decision.verdict)),
  )
  check_answer(storage, batch, settled)
  settled
}

// However many uploads there are, nobody ends up further over quota than they would with none.
pub proof fn uploads_add_no_overdraft(storage: Storage, batch: [Upload]) {
  claim if settle(storage, batch) returns settled and settle(storage, []) returns without {
    rules.overdrafts(settled.usage) == rules.overdrafts(without.usage)
  }
}

fn check_ids(batch: [Upload]) {
  spec all = batch.map(upload => upload.id)
  claim fails == rules.has_repeats(all)

  var ids = Set<Text>()
  for at, upload in batch {
    invariant not rules.has_repeats(all[..at]), every id: Text { ids.has(id) == all[..at].has(id) }

    if ids.has(upload.id) { fail Problem.duplicate_upload(upload.id) }
    ids.add(upload.id)
  }
}

// Decides the uploads of one kind, in order. The others get no verdict.
fn admit_each(edit ledger: Ledger, batch: [Upload], is_shared: Bool) -> List<Verdict?> {
  claim result.size == batch.size, has_decided(old ledger, ledger, batch, result, is_shared)

  var verdicts = List<Verdict?>()
  for at, upload in batch {
    invariant verdicts.size == at, has_decided(old ledger, ledger, batch, verdicts, is_shared)

    spec before = verdicts
    verdicts.push(
      if (upload.folder is not none) == is_shared { ledger.admit(upload) } else { none }
    )
    prove every done in 0..=at {
      rules.accepted(batch[..done], verdicts, is_shared)
        == rules.accepted(batch[..done], before, is_shared)
    }
  }

  verdicts
}

// Panics rather than let a wrong bill out.
fn check_answer(storage: Storage, batch: [Upload], settled: Settlement) {
  var accepted = List<Upload>()
  for at, upload in batch {
    if settled.decisions[at].verdict is :accepted { accepted.push(upload) }
  }

  after = settled.storage
  if not after.folders.all(audit.is_sponsored) { panic("a folder's charges are wrong") }
  if not audit.keeps_sponsor_limits(after) { panic("an account sponsors more than it agreed to") }
  if not audit.keeps_files(storage, accepted, after) { panic("the files don't add up") }
  if settled.usage != audit.usage_due(after) { panic("the usage doesn't follow from the charges") }
}
