import ./helpers { period }

fn with_clients(clients: Str) -> Checklist {
  read_checklist(`{"year": 2026, "clients": [` + clients + "]}")
}

fn with_account(fields: Str) -> Account {
  account = `{"name": "Chase", "patterns": ["*"]` + fields + "}"
  with_clients(
    `{"name": "Ann", "folder": "ann", "accounts": [` + account + "]}"
  ).clients[0].accounts[0]
}

fn refusal(clients: Str) -> Text {
  _ = with_clients(clients) catch e { return e.reason }
  "accepted"
}

test "an account needs the whole tax year unless it says otherwise" {
  expect with_account("").required(2026) == period("2026-01-01", "2026-12-31")
  expect with_account(`, "from": "2026-03-15"`).required(2026) == period("2026-03-15", "2026-12-31")
  expect with_account(`, "to": "2027-01-31"`).required(2026) == period("2026-01-01", "2027-01-31")
  expect with_account(`, "to": "2025-12-31"`) fails InvalidChecklist {
    reason: `Ann's "Chase" ends before it starts`,
  }
}

fn closing_on(day: Str, fields: Str) -> Period? {
  with_account(fields).days_covered(period(day, day))
}

test "a closing date covers the days since the one before" {
  monthly = `, "closes": "monthly"`
  expect closing_on("2026-01-14", monthly) == period("2025-12-15", "2026-01-14")
  expect closing_on("2026-02-28", monthly) == period("2026-02-01", "2026-02-28")
  expect closing_on("2026-03-30", monthly) == period("2026-03-01", "2026-03-30")
  expect closing_on("2026-06-30", `, "closes": "quarterly"`) == period("2026-04-01", "2026-06-30")
  expect closing_on("2026-06-30", "") is none
}

test "a mistake is refused with its place" {
  ann = `{"name": "Ann", "folder": "ann"`
  item = `{"name": "W-2", "patterns": ["*w2*"]}`
  expect refusal(ann + "}, " + ann + "}") == `two clients have the folder "ann"`
  expect refusal(ann + `, "documents": [` + item + `], "accounts": [` + item + "]}")
    == `Ann has two items named "W-2"`
  expect refusal(ann + `, "acounts": []}`).contains("acounts")
  expect refusal(ann + `, "documents": [{"name": "W-2", "patterns": []}]}`)
    == `"clients[0].documents[0].patterns": needs at least one pattern`
  expect refusal(ann + `, "documents": [{"name": "W-2", "patterns": ["*\u0000"]}]}`)
    == `"clients[0].documents[0].patterns[0]": must be one line of text`
  expect refusal(`{"name": "Ann", "folder": "` + each("", ".", "..", "ann/", "../bob") + `"}`)
    == `"clients[0].folder": must be the name of one folder`
}
