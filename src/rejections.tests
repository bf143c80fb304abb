// Checks that a rejected file never counts, and what becomes of its fresh copies.
import server/scenarios { CommandResult }
import ./checklist { Decision }
import ./command {
  checking, list_with, one_w2, printed_for, run_for, thanks, two_w2s, w2_and_mortgage,
  with_decisions,
}
import ./decisions { assign, deciding, give_days, outcomes, reject }
import ./helpers { asking_for, printed_of }

// Rejected files.

test "a rejected correction still replaces its original, and a fresh copy counts" with scenarios {
  decisions = `
    {"file": "W2 corrected.pdf", "reject": "page 2 is missing"},
    {"file": "mortgage.pdf", "reject": "it needs a password"}
    `
  paths: List<Text> = ["W2.pdf", "W2 corrected.pdf", "mortgage.pdf", "mortgage (1).pdf"]
  expect printed_for(with_decisions(w2_and_mortgage, decisions), paths) == asking_for("""
    - W-2
        ("W2 corrected.pdf" can't be used: page 2 is missing.)
        ("W2.pdf" is replaced by "W2 corrected.pdf".)
    """)
}

test "a rejected file isn't the correction of another item's" with scenarios {
  decisions = `
    {"file": "W2 J Smith.pdf", "item": "First W-2"},
    {"file": "W2 C Smith.pdf", "item": "Second W-2", "reject": "page 2 is missing"}
    `
  paths: List<Text> = ["W2 J Smith.pdf", "W2 C Smith.pdf"]
  expect printed_for(with_decisions(two_w2s, decisions), paths, "--explain") == """
    "W2 C Smith.pdf" can't be used: page 2 is missing.
    "W2 J Smith.pdf" counts as First W-2. Assigned.

    """
}

test "a rejected file's days give no closing date" {
  rejected = Decision { ..give_days("scan", "02-01", "02-27"), reject: "it's torn" }
  expect outcomes([rejected], ["scan", "chase 2026-03-31"])
    == ["can't be used: it's torn.", "counts as chase*, March 2026."]
}

test "a rejected file neither replaces another item's file nor is replaced by one" {
  paths: List<Text> = ["w2", "w2c"]
  expect outcomes([assign("w2", "w2*"), reject("w2c", "*1099*")], paths)[0]
    == "counts as w2*. Assigned."
  later = each(assign("w2c", "*1099*"), reject("w2c", "*1099*"))
  expect outcomes([reject("w2", "w2*"), later], paths)[0] == "can't be used: it's torn."
}

test "a rejected correction replaces an assigned file if it names the same item, or none" {
  rejected = each(reject("w2c", "w2*"), reject("w2c"))
  expect outcomes([assign("w2", "w2*"), rejected], ["w2", "w2c"])[0] == `is replaced by "w2c".`
}

// Their fresh copies.

test "a rejected file's fresh copy fills its item, with a warning" with scenarios {
  decision = `{"file": "photo.jpg", "item": "W-2", "reject": "it's too blurred to read"}`
  warning = `"photo (1).jpg" counts as W-2 in place of the rejected "photo.jpg".`
  expect run_for(list_with(with_decisions(one_w2, decision)), ["photo.jpg", "photo (1).jpg"])
    == CommandResult {
      stdout: thanks,
      stderr: "missing-papers: check a copy from Ann: {warning}\n",
    }
}

test "a rejected file's fresh copy isn't the correction of another item's" with scenarios {
  decisions = `
    {"file": "W2 J Smith.pdf", "item": "First W-2"},
    {"file": "W2 C Smith.pdf", "item": "Second W-2", "reject": "it's blurred"}
    `
  paths: List<Text> = ["W2 J Smith.pdf", "W2 C Smith.pdf", "W2 C Smith (1).pdf"]
  warning = `"W2 C Smith (1).pdf" counts as Second W-2 in place of the rejected "W2 C Smith.pdf".`
  expect run_for(list_with(with_decisions(two_w2s, decisions)), paths) == CommandResult {
    stdout: thanks,
    stderr: checking(`"W2 C Smith.pdf" can't be used: it's blurred.`)
      + "missing-papers: check a copy from Ann: {warning}\n",
  }
}

test "a rejected file's fresh copy matches its item" {
  again = each("photo (1).jpg", "2027-02-10/photo.jpg", "photo corrected.pdf")
  rejected: Text = if again.contains("corrected") {
    "is replaced by \"{again}\"."
  } else {
    "can't be used: it's torn."
  }

  expect outcomes([reject("photo.jpg", "w2*")], ["photo.jpg", again, "photo 2.jpg"])
    == [rejected, "counts as w2*.", "matches nothing on the checklist."]

  path = "2025/bank 2026-01-31"
  expect outcomes([reject(path, "chase*")], [path, "{path} (1)"])[1]
    == "counts as chase*, January 2026."
}

test "a fresh copy neither replaces another item's file nor is replaced by one" {
  decisions: List<Decision> = [assign("w2", "w2*"), reject("w2c", "*1099*")]
  expect outcomes(decisions, ["w2", "w2c", each("w2c (1)", "empty/w2c (1)")])[0]
    == "counts as w2*. Assigned."
  expect outcomes([reject("w2", "w2*"), assign("w2c", "*1099*")], ["w2 (1)", "w2", "w2c"])[0]
    == "counts as w2*."
}

test "a fresh copy doesn't take over another item, even from a correction that took it over" {
  decisions: List<Decision> = [assign("scan", "w2*"), reject("scan v3", "*1099*")]
  expect outcomes(decisions, ["scan v3 (1)", "scan", "scan v2", "scan v3"])[0]
    == "counts as *1099*."
}

test "the fresh copies of two items' rejected files each match their own item" {
  decisions: List<Decision> = [reject("scan", "w2*"), reject("scan v2", "*1099*")]
  expect outcomes(decisions, ["scan (1)", "scan v2 (1)", "scan", "scan v2"])[..2]
    == ["counts as w2*.", "counts as *1099*."]
}

fn copies_to_check(decisions: List<Decision>, paths: List<Text>) -> List<Text> {
  printed_of(deciding(decisions), paths).warnings
    .filter_map(warning => Text(try warning.strip_prefix("check a copy from Ann: ")))
}

test "a fresh copy is warned of when it counts for the rejected file's item" {
  (path, item) = each(("photo", "w2*"), ("w2", "w2*"), ("bank 2026-03", "chase*"))
  fresh = each("{path} (1)", "2027-02-10/{path}", "{path} corrected")
  expect copies_to_check([reject(path, item)], [path, fresh])
    == ["\"{fresh}\" counts as {item} in place of the rejected \"{path}\"."]
}

test "a fresh copy is warned of though it also takes over" {
  decisions: List<Decision> = [assign("scan", "w2*"), reject("scan v2", "w2*")]
  expect copies_to_check(decisions, ["scan", "scan v2", "scan v2 (1)"])
    == [`"scan v2 (1)" counts as w2* in place of the rejected "scan v2".`]
}

test "a fresh copy isn't warned of if it's assigned, or doesn't count for that item" {
  paths: List<Text> = ["photo", "photo (1)", "w2"]
  holder = assign(each("photo (1)", "w2"), "w2*")
  expect copies_to_check([reject("photo", "w2*"), holder], paths) == []
  expect copies_to_check([each(reject("w2"), reject("w2", "chase*"))], ["w2", "w2 (1)"]) == []
}
