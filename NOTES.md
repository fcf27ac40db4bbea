# Notes

## Open questions about the spec
- **Does "private files first" cover the batch too?** Taken as yes. Private uploads are decided
  first and shared ones after them, each kind in the batch's order.
- **What if the stored files no longer fit,** as when a plan lapses? They stay, and are still
  charged to people who agreed. The part that no shifting can place is reported as those accounts'
  overdraft, so that one such account doesn't block everybody.
- **What if a folder holds more than its members agreed to sponsor?** No answer could keep rule 1,
  so the whole request fails, and names the folder.
- **Is a sponsor's limit for one folder or for all?** There's one of each. A member who gives no
  limit for a folder sponsors none of it.
- **Does "spreads" mean evenly?** Taken as no. Sponsors are filled in the order that the folder
  lists them. That costs nobody an upload, since a charge moves when its room is needed.

## Rules that must always hold
1. Every stored byte is charged exactly once, to someone who agreed to sponsor it.
2. Nobody is charged for more shared bytes than they agreed to, in one folder or in all.
3. A new upload never displaces existing files, and never takes anyone over quota, or further over.
4. An upload is refused for space only when no permitted shifting of charges would make room.
5. An upload is taken whole or not at all, and a refused one changes nobody's charges.
6. A refusal names the full accounts that are behind it, and no others.
