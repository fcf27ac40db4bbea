# quota

Decides whose storage allowance pays for each shared folder, and which pending uploads there's room
for. When a sponsor is full, it shifts charges along chains of folders to other willing members. A
refusal says how many bytes were missing, and which full accounts are behind it.

## The command

    stet build
    tmp/main examples/holiday.json

```text
Uploads
  thesis: accepted
  film: refused, 35 bytes short, see group 0
  song: accepted
Groups
  0: full accounts: ann, bob, cy; full pools: family
Folders
  photos: 40 bytes, ann pays 15 (was 40), bob pays 25 (was 0)
  band: 55 bytes, bob pays 25 (was 50), cy pays 30 (was 0)
Accounts
  ann: 85 private and 15 sponsored, using 100 of 100
  bob: 0 private and 50 sponsored, using 50 of 50
  cy: 10 private and 30 sponsored, using 30 of 30 and 10 from family
```

Ann was full, so Bob took over part of the photos, and Cy took over part of Bob's band folder.

With no file, it reads standard input. `--json` prints the settlement as JSON, whose `storage` can
go in the next request. It exits with 0 even if uploads were refused, with 1 for a bad request, 2
for a bad option or a file that can't be read, and 3 if output was lost.

A request is `{"storage": {"pools": […], "accounts": […], "folders": […]}, "uploads": […]}`, where
only `accounts` is required. All amounts are in bytes.

| Item | Required | Optional |
|-|-|-|
| pool | `name`, `size` | |
| account | `name`, `allowance` | `private`: the size of its private files. `sponsor_limit`: the most it sponsors in all folders. `pool`, and `pool_limit`: the most it draws from that |
| folder | `name`, `members` | `size` |
| member | `account` | `limit`: the most of this folder it sponsors, by default nothing. `charged`: what it pays now |
| upload | `id`, `account`, `size` | `folder`. Without one, the upload is private |

## The library

It's one function, `settle` in src/quota.stet, which uses no files and keeps no state. Its inputs
and answers are described in src/storage.stet and src/uploads.stet. From a file in src/:

```stet
import ./quota
import ./storage { Account, Folder, Member, Storage }
import ./uploads { Upload }

fn main() {
  members = [Member { account: "ann", limit: 50 }, Member { account: "bob", limit: 50 }]
  before = Storage {
    accounts: [Account { name: "ann", allowance: 10 }, Account { name: "bob", allowance: 30 }],
    folders: [Folder { name: "photos", members }],
  }

  settled = quota.settle(before, [Upload { id: "a", account: "ann", folder: "photos", size: 25 }])
  for member in settled.storage.folders[0].members {
    Console.print("{member.account} pays {member.charged}")  // Ann pays 10, and Bob 15.
  }
}
```

## What's proved, checked and tested

The charges are a flow in a network (src/network.stet), whose links are the allowances and limits.

**Proved** of that network, for calls that return:
- Shifting never loses or repeats a byte, and never changes a limit.
- When new bytes are accepted, they and all the earlier ones are paid for, within the limits.
- New bytes are refused only if no way at all of routing every byte would fit, and a refusal leaves
  every byte where it was.

Turning accounts and folders into the network, and reading the answers from it, isn't proved.

**Checked on every call,** which panics rather than return a wrong bill: each folder's charges add
up to its size, nobody sponsors more than they agreed to, and the files are those that were there
plus the accepted uploads.

**Only tested,** against a model that tries every way to split small folders: the verdicts from end
to end, the bytes missing, the groups, each account's use of its allowance and pool, and that the
overdraft is as small as it can be. Who pays when there's a choice, the JSON and the report are
tested by examples.

## Speed

100,000 accounts, with 200,000 folders and 100,000 uploads that fit, take about 3 s. But each
refusal searches its whole group, which takes 4 ms if that has 5,000 accounts, and 0.3 s if it has
100,000. An upload to a folder with 50,000 sponsors takes about 6 ms.
