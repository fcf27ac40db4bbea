// Writes a settlement for a person to read.
import printf
import quota { Settlement }
import quota/storage { Account, Folder, Storage, Usage }
import quota/uploads { Group, Limit, Verdict }

// `before` is the storage that was settled, which shows whose charges have changed.
pub fn text(before: Storage, settled: Settlement) -> Text {
  after = settled.storage
  uploads = settled.decisions.map(decision => "{decision.upload}: {verdict_text(decision.verdict)}")
  groups = List.filled_by(settled.groups.size, at => "{at}: {group_text(settled.groups[at])}")
  folders =
    List.filled_by(after.folders.size, at => folder_text(before.folders[at], after.folders[at]))
  accounts =
    List.filled_by(after.accounts.size, at => usage_text(after.accounts[at], settled.usage[at]))

  section("Uploads", uploads)
    + section("Groups", groups)
    + section("Folders", folders)
    + section("Accounts", accounts)
}

// Names come from other people, and mustn't be able to forge a line.
fn section(title: Str, lines: [Text]) -> Text {
  if lines.is_empty() { return "" }

  var out = "{title}\n"
  for line in lines { out.add("  {printf.replace_control_chars(line)}\n") }
  out
}

fn verdict_text(verdict: Verdict) -> Text {
  match verdict {
    :accepted => "accepted"
    :no_space(shortage) => "refused, {bytes(shortage.short_by)} short, see group {shortage.group}"
    :unknown_account => "refused, no such account"
    :unknown_folder => "refused, no such folder"
    :not_a_member => "refused, not a member of the folder"
    :too_large => "refused, too large to count"
  }
}

fn group_text(group: Group) -> Text {
  var parts = List<Text>()
  if not group.full_accounts.is_empty() {
    parts.push("full accounts: {group.full_accounts.join(", ")}")
  }

  if not group.full_pools.is_empty() { parts.push("full pools: {group.full_pools.join(", ")}") }
  if not group.limits.is_empty() {
    parts.push("limits reached: {group.limits.map(limit_text).join(", ")}")
  }

  if parts.is_empty() { "the folder has no sponsor" } else { parts.join("; ") }
}

fn limit_text(limit: Limit) -> Text {
  match limit {
    :sponsor_limit(account) => "{account}'s sponsor limit"
    :pool_limit(account) => "{account}'s pool limit"
    :member_limit(folder, account) => "{account}'s limit for {folder}"
  }
}

fn folder_text(before: Folder, after: Folder) -> Text {
  var out = "{after.name}: {bytes(after.size)}"
  for at, member in after.members {
    was = before.members[at].charged
    if member.charged > 0 or was > 0 {
      out.add(", {member.account} pays {member.charged.with_commas()}")
    }

    if member.charged != was { out.add(" (was {was.with_commas()})") }
  }

  out
}

fn usage_text(account: Account, usage: Usage) -> Text {
  var out = "{account.name}: {account.private.with_commas()} private"
  out.add(" and {usage.sponsored.with_commas()} sponsored")
  out.add(", using {usage.from_allowance.with_commas()} of {account.allowance.with_commas()}")
  if account.pool is some(pool) { out.add(" and {usage.from_pool.with_commas()} from {pool}") }
  if usage.overdraft > 0 { out.add(", over quota by {usage.overdraft.with_commas()}") }
  out
}

fn bytes(count: Int) -> Text { count.with_noun("byte", "bytes") }
