// Checks that a correction takes over the decision on the file that it replaces.
import server/scenarios { CommandResult }
import ./checklist { Decision }
import ./command { checking, list_with, run_for, thanks, two_w2s, w2_and_mortgage, with_decisions }
import ./decisions { assign, give_days, outcomes, reject, request_for }
import ./helpers { asking_for }

test "a correction takes over from an assigned file, with a warning" with scenarios {
  decisions = `
    {"file": "W2 Acme.pdf", "item": "Second W-2"}, {"file": "W2 Globex (1).pdf", "item": "First W-2"}
    `
  paths: List<Text> = [
    "W2 Acme.pdf",
    "W2 Acme corrected.pdf",
    "W2 Globex (1).pdf",
    "2027-02-10/W2 Globex.pdf",
  ]
  expect run_for(list_with(with_decisions(two_w2s, decisions)), paths, "--explain")
    == CommandResult {
      stdout: """
        "2027-02-10/W2 Globex.pdf" seems to be a copy of "W2 Globex (1).pdf".
        "W2 Acme corrected.pdf" counts as Second W-2.
        "W2 Acme.pdf" is replaced by "W2 Acme corrected.pdf".
        "W2 Globex (1).pdf" counts as First W-2. Assigned.

        """,
      stderr: checking(`"W2 Acme corrected.pdf" takes over Second W-2 from "W2 Acme.pdf".`),
    }
}

test "a correction of several assigned files takes over from the first listed" with scenarios {
  decisions =
    `{"file": "W2 Globex", "item": "Second W-2"}, {"file": "W2 Acme", "item": "First W-2"}`
  paths: List<Text> = ["W2 Acme", "W2 Globex", "W2c"]
  expect run_for(list_with(with_decisions(two_w2s, decisions)), paths) == CommandResult {
    stdout: asking_for("- First W-2\n    (\"W2 Acme\" is replaced by \"W2c\".)"),
    stderr: checking(`"W2c" takes over Second W-2 from "W2 Globex". It also replaces "W2 Acme".`),
  }
}

test "a correction with its day before its mark takes over from an assigned scan" with scenarios {
  items = with_decisions(w2_and_mortgage, `{"file": "scan001.pdf", "item": "Mortgage"}`)
  correction = "scan001 2027-02-10 corrected.pdf"
  expect run_for(list_with(items), ["scan001.pdf", correction], "--explain") == CommandResult {
    stdout: """
      "{correction}" counts as Mortgage.
      "scan001.pdf" is replaced by "{correction}".

      """,
    stderr: checking("\"{correction}\" takes over Mortgage from \"scan001.pdf\"."),
  }
}

test "a correction takes over a statement's days and its precedence" {
  correction = each("chase June v2", "chase 2026-06 v2")
  paths: List<Text> = ["chase June", correction, "chase savings 2026-06 v2"]
  expect outcomes([give_days(paths[0], "06-01", "06-30")], paths)
    == ["is replaced by \"{correction}\".", "counts as chase*, June 2026.", "isn't needed."]
}

test "a correction that can't be used takes over too, so the request says why it asks" {
  expect request_for([assign("scan", "w2*")], ["scan", "empty/scan v2"])
    .contains("- w2*\n    (\"scan\" is replaced by \"scan v2\".)\n    (\"scan v2\" is empty.)")

  decisions: List<Decision> = [give_days("scan", "06-01", "06-30"), reject("scan v2")]
  expect request_for(decisions, ["scan", "scan v2", "chase Jan-Dec 2026"]).contains("""
    - chase*, the corrected statement again, with its month and year in its name
        ("scan v2" can't be used: it's torn.)
    """)
}

test "a correction's own correction takes over in turn" {
  paths: List<Text> = ["w2", "w2 acme corrected", "w2 acme corrected 2", "1099 corrected 3"]
  expect outcomes([assign("w2", "*1099*")], paths)[2..] == ["counts as *1099*.", "isn't needed."]
}

test "a correction that takes over doesn't count beside its assigned copy" {
  paths: List<Text> = ["w2", "w2c", "w2c (1)"]
  expect outcomes([assign("w2", "w2*"), assign("w2c (1)", "*1099*")], paths)
    == [`is replaced by "w2c".`, `seems to be a copy of "w2c (1)".`, "counts as *1099*. Assigned."]
}

test "a replaced file's line names the assigned copy of its correction" {
  paths: List<Text> = ["bank 2026-03", "bank 2026-03 v2", "bank 2026-03 v2 (1)"]
  expect outcomes([assign(paths[0], "chase*"), assign(paths[2], "chase*")], paths)[0]
    == `is replaced by "bank 2026-03 v2 (1)".`
}

test "a statement's correction keeps its closing day, beside a scan that has none" {
  paths: List<Text> = ["scan", "scan 2027-01-14 corrected", "scan 2027-01-14"]
  decisions: List<Decision> = [
    give_days("scan", "03-01", "03-31"),
    assign(paths[each(1, 2)], "chase*"),
  ]
  lines = outcomes(decisions, paths)
  expect lines[0] == "counts as chase*, March 2026. Assigned."
  expect lines[1].starts_with("counts as chase*, December 15, 2026 through January 14, 2027.")
}

test "a correction whose name doesn't tie it to an assigned scan may fill a second item"
    with scenarios {
  items = with_decisions(two_w2s, `{"file": "scan001.pdf", "item": "First W-2"}`)
  expect run_for(list_with(items), ["scan001.pdf", "W2 Acme corrected.pdf"])
    == CommandResult { stdout: thanks }
}
