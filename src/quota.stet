// Decides whose allowance pays for each shared folder, and which uploads there's room for. This is
// the library's entry point.
import json { Json }
import ./ledger { Ledger }
import ./storage { Problem, Storage, Usage }
import ./uploads { Group, Upload, Verdict }

pub data Decision { upload: Text, verdict: Verdict }

pub data Settlement {
  // One for each upload, in the batch's order.
  decisions: List<Decision>,

  // The groups that refusals for space refer to.
  groups: List<Group>,

  // The storage with the accepted uploads and the new charges. Pass it to the next call.
  storage: Storage,

  // One for each account, in the same order.
  usage: List<Usage>,
}

pub Settlement is Json

// Charges every stored byte, and then decides the uploads: the private ones first, and each kind in
// the batch's order. It fails with a Problem if the request as a whole has no answer.
pub fn settle(storage: Storage, batch: [Upload]) -> Settlement {
  var ids = Set<Text>()
  for upload in batch {
    if ids.has(upload.id) { fail Problem.duplicate_upload(upload.id) }
    ids.add(upload.id)
  }

  var ledger = Ledger.new(storage)
  private_verdicts =
    batch.map(upload => if upload.folder is none { ledger.admit(upload) } else { none })
  var decisions = List<Decision>()
  for at, upload in batch {
    verdict = private_verdicts[at] else ledger.admit(upload)
    decisions.push(Decision { upload: upload.id, verdict })
  }

  Settlement {
    decisions,
    groups: ledger.groups,
    storage: ledger.charged_storage(),
    usage: ledger.usage(),
  }
}
