// These tests run the real main on a simulated machine.
import quota { Settlement }
import server/scenarios { CommandResult, run_command, start_command }

const holiday: [u8] = embed "../../examples/holiday.json"

fn with_tool(scene: fn()) {
  scenarios.run(main, autostart: false, files: [("holiday.json", holiday.utf8_lossy())], scene)
}

fn with_accounts(accounts: Str) -> Text { `{"storage": {"accounts": [` + accounts + `]}}` }

const holiday_report = """
  Uploads
    thesis: accepted
    film: refused, 35 bytes short, see group 0
    song: accepted
  Groups
    0: full accounts: ann, bob, cy; full pools: family
  Folders
    photos: 40 bytes, ann pays 15 (was 40), bob pays 25 (was 0)
    band: 55 bytes, bob pays 25 (was 50), cy pays 30 (was 0)
  Accounts
    ann: 85 private and 15 sponsored, using 100 of 100
    bob: 0 private and 50 sponsored, using 50 of 50
    cy: 10 private and 30 sponsored, using 30 of 30 and 10 from family

  """

test "the README's example" with scenarios {
  with_tool(() => {
    expect run_command("holiday.json") == CommandResult { stdout: holiday_report }
  })
}

test "the settlement can be printed as JSON" with scenarios {
  with_tool(() => {
    output = run_command("--json holiday.json").stdout
    for part in [
      `{"decisions":[{"upload":"thesis","verdict":"accepted"},`,
      `{"upload":"film","verdict":{"no_space":{"short_by":35,"group":0}}}`,
      `"groups":[{"full_accounts":["ann","bob","cy"],"full_pools":["family"],"limits":[]}]`,
      `{"name":"band","size":55,"members":[{"account":"bob","limit":100,"charged":25},`,
      `{"account":"cy","sponsored":30,"from_allowance":30,"from_pool":10,"overdraft":0}`,
    ] {
      expect output.contains(part)
    }
  })
}

test "a settlement's storage can go in the next request" with scenarios {
  with_tool(() => {
    first = json.decode<Settlement>(run_command("--json holiday.json").stdout)
    next = run_command("--json -", input: json.encode(Request { storage: first.storage }))
    expect json.decode<Settlement>(next.stdout) == Settlement { ..first, decisions: [], groups: [] }
  })
}

test "a bad request exits with 1, and says what's wrong" with scenarios {
  ann = `{"name": "ann", "allowance": 1}`
  with_tool(() => {
    for (accounts, message) in [
      (`{"name": "ann", "allowance": -1}`, `"storage.accounts[0].allowance": must be at least 0`),
      (
        `{"name": "ann", "allowance": 1, "sponser_limit": 0}`,
        `"storage.accounts[0]": line 1: sponser_limit isn't allowed here. Did you mean sponsor_limit?`,
      ),
      (ann + "," + ann, "there are two accounts named ann"),
    ] {
      expect run_command("", input: with_accounts(accounts))
        == CommandResult { exit_code: 1, stderr: "quota: {message}\n" }
    }
  })
}

test "a file that can't be read exits with 2" with scenarios {
  with_tool(() => {
    expect run_command("x")
      == CommandResult { exit_code: 2, stderr: "quota: \"x\": no such file or folder\n" }
  })
}

// Changes one byte of a valid request, or cuts it off there.
test "a damaged request is answered or refused" (position: u16, new_byte: u8?) {
  var input = copy holiday
  index = Int(position) % input.size
  if new_byte is some(byte) { input[index] = byte } else { input.truncate(index) }
  request = json.decode_strict<Request>(input) catch _ { return }
  settled = quota.settle(request.storage, request.uploads) catch _ { return }
  expect settled.decisions.size == request.uploads.size
}

test "a reader that goes away ends the tool with 141" with scenarios {
  with_tool(() => {
    process = start_command("holiday.json")
    process.close_output()
    expect process.wait_for_exit(1m) == 141
  })
}
