# Notes

## Open questions about the spec
- **Does "private files first" cover the batch too?** Taken as yes. Private uploads are decided
  first and shared ones after them, each kind in the batch's order.
- **What if the stored files no longer fit,** as when a plan lapses? They stay, and are still
  charged to people who agreed. The part that no shifting can place is reported as those accounts'
  overdraft, so that one such account doesn't block everybody.
- **What if a folder holds more than its members agreed to sponsor?** No answer could keep rule 1,
  so the whole request fails, and names the folder. So one member who lowers a limit below what
  nobody else will take blocks every upload, even a stranger's. The alternative is to report those
  bytes as unsponsored and decide the rest, which makes an exception to rule 1.
- **Is a sponsor's limit for one folder or for all?** There's one of each. A member who gives no
  limit for a folder sponsors none of it.
- **Does "spreads" mean evenly?** Taken as no. Sponsors are filled in the order that the folder
  lists them. That costs nobody an upload, since a charge moves when its room is needed.
- **Who's over quota when a pool is too small:** is it the account that's listed last, or the one
  that came to the pool last? Taken as the one listed last, since a storage doesn't record who drew
  on a pool. So an account can lose its draw to the stored files of one that's listed earlier, but
  never to an upload.
- **How many refusals may one batch have in one large group?** The spec gives no sizes. Each refusal
  gets its exact shortfall and its own group, which costs a search (see Speed in README.md). To be
  much faster, later refusals would have to share an earlier one's group, which may name too many
  accounts, and give only a lower bound for the missing bytes.

## Rules that must always hold
1. Every stored byte is charged exactly once, to someone who agreed to sponsor it.
2. Nobody is charged for more shared bytes than they agreed to, in one folder or in all.
3. A new upload never displaces existing files, and never takes anyone over quota, or further over.
4. An upload is refused for space only when no permitted shifting of charges would make room.
5. An upload is taken whole or not at all, and a refused one changes nobody's charges.
6. A refusal names the full accounts that are behind it, and no others.

## Other rules
- A folder's bytes can be split among its sponsors at any byte.
- Any member may upload to a folder, even one who's full or sponsors nothing.
- An account uses its own allowance before its pool, and draws on at most one pool. A pool pays for
  private files and sponsored bytes alike.
- New shared bytes go to the sponsors' own allowances first, and then to their pools. Existing
  charges shift only when those are full.
- Charges shift along the shortest chain that has room, where a pool on the way counts as three
  folders. If even that one has more than 14 folders, a chain up to about twice as long may be used.
- An earlier charge stays unless its room is needed, or it's over a limit or an allowance. If a
  folder has shrunk, the members who are listed last are relieved first.
- An overdraft stays with the account that was paying. Bytes that nobody was paying for go to the
  first sponsor whose limits allow it, if no shifting finds room for them. If sponsor limits leave
  no such sponsor, charges shift to make one, and the overdraft may move with them.
- A pool that's too small pays for private files first, and serves its accounts in the order that
  they're listed, whoever drew on it before. So the usage follows from the charges alone, and
  settling an answer's storage again changes neither.
- An upload from an unknown account, to an unknown folder or from a non-member is refused by
  itself. A repeated name or upload id, or a storage that names an unknown account or pool, fails
  the whole request. Names are compared exactly.
- An empty upload needs no room, so even an overdrawn account may make one.
- A group describes the moment of the refusal, and its accounts count as full with the part of the
  upload that would have fitted. So they may show some room in the final usage.
- All the files together must fit in 2^63 - 1 bytes. An upload that would pass that is refused as
  too large, and a storage that already does fails the request.
- The command refuses a request with a field that it doesn't know.
