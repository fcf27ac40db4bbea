// Decides whose allowance pays for each shared folder, and which uploads there's room for. This is
// the library's entry point.
import json { Json }
import ./audit
import ./ledger { Ledger }
import ./storage { Problem, Storage, Usage }
import ./uploads { Group, Upload, Verdict }

pub data Decision { upload: Text, verdict: Verdict }

pub data Settlement {
  // One for each upload, in the batch's order.
  decisions: List<Decision>,

  // The groups that refusals for space refer to.
  groups: List<Group>,

  // The storage with the accepted uploads and the new charges. Pass it to the next call.
  storage: Storage,

  // One for each account, in the same order.
  usage: List<Usage>,
}

pub Settlement is Json

// Charges every stored byte, and then decides the uploads: the private ones first, and each kind in
// the batch's order. It fails with a Problem if the request as a whole has no answer.
pub fn settle(storage: Storage, batch: [Upload]) -> Settlement {
  // Every shared byte is charged exactly once, to a member who agreed to sponsor it.
  claim if succeeds {
    every folder in result.storage.folders {
      folder.members.sum(member => member.charged) == folder.size
        and every member in folder.members { member.charged <= member.limit }
    }
  }

  var ids = Set<Text>()
  for upload in batch {
    if ids.has(upload.id) { fail Problem.duplicate_upload(upload.id) }
    ids.add(upload.id)
  }

  var ledger = Ledger.new(storage)
  private_verdicts =
    batch.map(upload => if upload.folder is none { ledger.admit(upload) } else { none })
  var decisions = List<Decision>(), accepted = List<Upload>()
  for at, upload in batch {
    verdict = private_verdicts[at] else ledger.admit(upload)
    if verdict is :accepted { accepted.push(upload) }
    decisions.push(Decision { upload: upload.id, verdict })
  }

  (after, usage) = ledger.bill()
  if not after.folders.all(audit.is_sponsored) { panic("a folder's charges are wrong") }
  if not audit.keeps_sponsor_limits(after) { panic("an account sponsors more than it agreed to") }
  if not audit.keeps_files(storage, accepted, after) { panic("the files don't add up") }
  if usage != audit.usage_due(after) { panic("the usage doesn't follow from the charges") }

  Settlement { decisions, groups: ledger.groups, storage: after, usage }
}
