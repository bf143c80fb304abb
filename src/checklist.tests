import ./helpers { period }

fn with_clients(clients: Str) -> Checklist {
  read_checklist(`{"year": 2026, "clients": [` + clients + "]}")
}

fn with_account(fields: Str) -> Account {
  account = `{"name": "Chase", "patterns": ["*"]` + fields + "}"
  with_clients(
    `{"name": "Ann", "folder": "ann", "accounts": [` + account + "]}"
  ).clients[0].accounts[0]
}

fn refusal(clients: Str) -> Text {
  _ = with_clients(clients) catch e { return e.reason }
  "accepted"
}

test "an account needs the whole tax year unless it says otherwise" {
  expect with_account("").required(2026) == period("2026-01-01", "2026-12-31")
  expect with_account(`, "from": "2026-03-15"`).required(2026) == period("2026-03-15", "2026-12-31")
  expect with_account(`, "to": "2027-01-31"`).required(2026) == period("2026-01-01", "2027-01-31")
  expect with_account(`, "to": "2025-12-31"`) fails InvalidChecklist {
    reason: `Ann's "Chase" ends before it starts`,
  }
}

fn closing_on(day: Str, fields: Str) -> Period? {
  with_account(fields).days_covered(period(day, day))
}

test "a closing date covers the days since the one before" {
  monthly = `, "closes": "monthly"`
  expect closing_on("2026-01-14", monthly) == period("2025-12-15", "2026-01-14")
  expect closing_on("2026-02-28", monthly) == period("2026-02-01", "2026-02-28")
  expect closing_on("2026-03-30", monthly) == period("2026-03-01", "2026-03-30")
  expect closing_on("2026-06-30", `, "closes": "quarterly"`) == period("2026-04-01", "2026-06-30")
  expect closing_on("2026-06-30", "") is none
}

test "a mistake is refused with its place" {
  ann = `{"name": "Ann", "folder": "ann"`
  item = `{"name": "W-2", "patterns": ["*w2*"]}`
  expect refusal(ann + "}, " + ann + "}") == `two clients have the folder "ann"`
  expect refusal(ann + `, "documents": [` + item + `], "accounts": [` + item + "]}")
    == `Ann has two items named "W-2"`
  expect refusal(ann + `, "acounts": []}`).contains("acounts")
  expect refusal(ann + `, "documents": [{"name": "W-2", "patterns": []}]}`)
    == `"clients[0].documents[0].patterns": needs at least one pattern`
  expect refusal(ann + `, "documents": [{"name": "W-2", "patterns": ["*\u0000"]}]}`)
    == `"clients[0].documents[0].patterns[0]": must be one line of text`
  expect refusal(`{"name": "Ann", "folder": "` + each("", ".", "..", "ann/", "../bob") + `"}`)
    == `"clients[0].folder": must be the name of one folder`
}

test "a pattern to skip is one line" {
  pattern = each("", " ", `*.heic\n*.gif`, `*\u0000`)
  expect refusal(`{"name": "Ann", "folder": "ann", "skip": ["` + pattern + `"]}`)
    == `"clients[0].skip[0]": must be one line of text`
}

fn refusal_of_decisions(decisions: [Str]) -> Text {
  ann = `
    {"name": "Ann", "folder": "ann",
      "documents": [{"name": "W-2", "patterns": ["*"]}, {"name": "1098", "patterns": ["*"]}],
      "accounts": [{"name": "Chase", "patterns": ["*"]}], "decisions": [
    `
  refusal(ann + decisions.map(fields => "\{{fields}}").join(", ") + "]}")
}

test "a mistake in a decision is refused, with its client and its file" {
  days = `"from": "2026-03-01", "to": "2026-03-31"`
  no_account = `gives days without an account as its "item"`
  mistakes: List<(Text, Str)> = [
    (`"item": "w-2"`, `names an unknown item, "w-2"`),
    (`"item": "", "reject": "blurred"`, `names an unknown item, ""`),
    (`"item": null`, `has neither "item" nor "reject"`),
    (`"item": "Chase", "from": "2026-03-01"`, `has only one of "from" and "to"`),
    (`"item": "Chase", "to": "2026-03-01"`, `has only one of "from" and "to"`),
    (`"item": "Chase", "from": "2026-03-02", "to": "2026-03-01"`, "ends before it starts"),
    (`"item": "W-2", ` + days, no_account),
    (`"reject": "blurred", ` + days, no_account),
  ]
  (fields, mistake) = each(mistakes)
  expect refusal_of_decisions([`"file": "a.pdf", ` + fields])
    == `Ann's decision on "a.pdf" ` + mistake
}

test "a reason for rejecting a file is one line" {
  expect refusal_of_decisions([`"file": "a", "reject": "` + each("", `no\n- your password`) + `"`])
    == `"clients[0].decisions[0].reject": must be one line of text`
}

test "a file has one decision, and a document has one assigned file" {
  expect refusal_of_decisions([`"file": "e\u0301", "reject": "torn"`, `"file": "é", "item": "W-2"`])
    == `Ann's decision on "é" isn't the only one on that file`
  expect refusal_of_decisions([`"file": "a", "item": "W-2"`, `"file": "b", "item": "W-2"`])
    == `Ann's decision on "b" assigns it to the same document as "a"`
  expect refusal_of_decisions([
    `"file": "a", "item": "W-2", "reject": "torn"`,
    `"file": "A", "item": "W-2"`,
    `"file": "b", "item": "W-2", "reject": "torn"`,
    `"file": "c", "item": "1098"`,
    `"file": "d", "item": "Chase"`,
    `"file": "e", "item": "Chase", "from": "2026-03-01", "to": "2026-03-01"`,
  ]) == "accepted"
}
