# quota

Decides whose storage allowance pays for each shared folder, and which pending uploads there's room
for. When a sponsor is full, it shifts charges along chains of folders to other willing members. A
refusal says how many bytes were missing, and which full accounts are behind it.

## The command

    stet build src/quota/main.stet -o tmp/quota
    tmp/quota examples/holiday.json

```text
Uploads
  thesis: accepted
  film: refused, 35 bytes short, see group 0
  song: accepted
Groups
  0: full accounts: ann, bob, cy; full pools: family
Folders
  photos: 40 bytes, ann pays 15 (was 40), bob pays 25 (was 0)
  band: 55 bytes, bob pays 25 (was 50), cy pays 30 (was 0)
Accounts
  ann: 85 private and 15 sponsored, using 100 of 100
  bob: 0 private and 50 sponsored, using 50 of 50
  cy: 10 private and 30 sponsored, using 30 of 30 and 10 from family
```

Ann was full, so Bob took over part of the photos, and Cy took over part of Bob's band folder.

With no file, it reads standard input. `--json` prints the settlement as JSON, whose `storage` can
go in the next request. It exits with 0 even if uploads were refused, with 1 for a bad request, 2
for a bad option or a file that can't be read, 3 if the settlement couldn't be written, and 141 if
its reader went away.

A request is `{"storage": {"pools": […], "accounts": […], "folders": […]}, "uploads": […]}`, where
only `accounts` is required. All amounts are in bytes.

| Item | Required | Optional |
|-|-|-|
| pool | `name`, `size` | |
| account | `name`, `allowance` | `private`: the size of its private files. `sponsor_limit`: the most it sponsors in all folders. `pool`, and `pool_limit`: the most it draws from that |
| folder | `name`, `members` | `size` |
| member | `account` | `limit`: the most of this folder it sponsors, by default nothing. `charged`: what it pays now |
| upload | `id`, `account`, `size` | `folder`. Without one, the upload is private |

## The library

It's one function, `settle` in quota.stet, which uses no files and keeps no state. Its inputs and
answers are described in storage.stet and uploads.stet. In your project, run `stet add DIR me/quota`
with this folder as DIR, and then:

```stet
import me/quota
import me/quota/storage { Account, Folder, Member, Storage }
import me/quota/uploads { Upload }

fn main() {
  members = [Member { account: "ann", limit: 50 }, Member { account: "bob", limit: 50 }]
  before = Storage {
    accounts: [Account { name: "ann", allowance: 10 }, Account { name: "bob", allowance: 30 }],
    folders: [Folder { name: "photos", members }],
  }

  settled = quota.settle(before, [Upload { id: "a", account: "ann", folder: "photos", size: 25 }])
  for member in settled.storage.folders[0].members {
    Console.print("{member.account} pays {member.charged}")  // Ann pays 10, and Bob 15.
  }
}
```

## What's proved, checked and tested

The claims are on `settle`, in quota.stet, except that a refusal moves no charge, which is on
`Ledger.admit`. Their terms, in src/rules.stet, speak only of accounts, pools and folders. The proof
shows that the flows in a network (src/layout.stet) are just the permitted ways to charge.

**Proved,** for every call of `settle` that doesn't panic or run forever:
- Each folder's charges add up to its size, and nobody sponsors more than they agreed to, in one
  folder or in all.
- Each account's bytes are counted once, as paid by its allowance, paid by its pool, or overdraft.
  No allowance, pool limit or pool size is exceeded.
- The answer's storage has the same names and limits, all the bytes that were stored, and the whole
  of each accepted upload. A refused upload adds nothing, and deciding it moves no charge.
- Each account's overdraft is what it would be with no uploads. If the stored files can be charged
  with nobody over quota, then nobody is.
- An upload is refused for space only if, at its turn, no charges at all would make it fit without
  taking someone further over quota. Private uploads have their turns first. At least as many bytes
  are missing as the refusal says.
- The other four refusals are given just when their reasons are true.
- A request with a repeated name or id, or whose storage names an unknown account or pool, fails.
  Any other fails only if its stored files are too large to count, or can't all be given a sponsor.

**Checked on every call,** which panics rather than return a wrong bill: an account uses its
allowance before its pool, and its pool before an overdraft. A pool that's too small pays for
private files first, and then in the accounts' order. The same audit checks the charges and the
files again, though the proofs don't rest on it. When the stored files can't fit, one more search
checks that no shifting would lessen the overdraft, so that no upload gets room that they could use.

**Only tested:**
- That `settle` ends, and doesn't panic.
- Which accounts, pools and limits a refusal's group names (rule 6 in NOTES.md), and that no more
  bytes are missing than it says.
- When the stored files can't fit, who carries the overdraft.
- Who pays when there's a choice, that nothing shifts for an upload that fits as things are, and
  that settling an answer again changes neither its charges nor its usage.
- Which problem a failed request names, the JSON, the report and the exit codes.

Drawn requests with four accounts are compared with a model that tries every way to split the
folders. Those with up to 16 accounts, and amounts up to petabytes, are compared with a plain flow.
test/large.py runs 20,000 accounts through the built program, checks every limit, and checks by
counting that each refusal's group lacks the bytes that it says. Drawn uploads are checked to fill
their sponsors in order, and to cost each person what their bytes would one at a time. The order of
chains, the problems and the output are tested by examples.

## Speed

100,000 accounts, with 200,000 folders and 100,000 uploads that fit, take about 4 s. A lapse or one
large upload that shifts 100,000 charges through one folder, pool or sponsor takes under 1 s.

But each upload is a search of its own, so a long batch in one large group takes time that grows
with the product of the two:
- A refusal searches its whole group, which takes 6 ms if that has 5,000 accounts, and 0.2 s if it
  has 100,000. If 20,000 accounts share a full pool and each is refused once, that's 17 s.
- An upload looks at every sponsor of its folder. If it needs a shift, it also looks at all the
  folders and pool members within the chain's reach. 20,000 of either take up to 2 ms.
- Each different group is listed in full. 5,000 refusals along one chain of 5,000 accounts make
  100 MB of JSON.
