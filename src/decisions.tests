// Checks that an assigned file goes to its item, and which decisions are ignored or refused.
// given_days, takeovers, rejections and decision_mixes have the other tests of decisions, and share
// these helpers.
import server/scenarios { CommandResult }
import ./command {
  ignoring, list_with, one_w2, printed_for, run_for, two_w2s, w2_and_mortgage, with_decisions,
}
import ./helpers { asked_for, asking_for, client, date, uploads_of }
import ./letter { explanation, request }
import ./review { review }

pub fn assign(file: Str, item: Str) -> Decision {
  Decision { file, item, reject: none, from: none, to: none }
}

// The days are in 2026.
pub fn give_days(file: Str, from: Str, to: Str, item: Str = "chase*") -> Decision {
  Decision { ..assign(file, item), from: date("2026-{from}"), to: date("2026-{to}") }
}

pub fn reject(file: Str, item: Text? = none) -> Decision {
  Decision { file, item, reject: "it's torn", from: none, to: none }
}

pub fn deciding(decisions: List<Decision>) -> Client {
  var ann = client(["w2*", "*1099*"], ["chase*", "ally*"])
  ann.accounts[0].closes = :monthly
  ann.decisions = decisions
  ann
}

// Returns what --explain says of each path, in their order.
pub fn outcomes(decisions: List<Decision>, paths: List<Text>) -> List<Text> {
  ann = deciding(decisions)
  explained = explanation(ann, review(ann, 2026, uploads_of(ann, paths)))
  paths.flat_map(path => {
    start = "\"{path.trim_prefix("empty/")}\" "
    explained.lines().filter_map(line => Text(try line.strip_prefix(start)))
  })
}

pub fn request_for(decisions: List<Decision>, paths: List<Text>) -> Text {
  ann = deciding(decisions)
  request(ann, 2026, review(ann, 2026, uploads_of(ann, paths)))
}

// Assigned files.

test "a request follows the decisions" with scenarios {
  items = `
    "documents": [
      {"name": "W-2", "patterns": ["*w2*"]}, {"name": "Mortgage", "patterns": ["*mortgage*"]},
      {"name": "Pension", "patterns": ["*1099*"]}],
    "accounts": [{"name": "Chase", "patterns": ["*chase*"], "to": "2026-06-30"}],
    "decisions": [
      {"file": "scan001.pdf", "item": "Mortgage"},
      {"file": "1099-R 2027-01-31.pdf", "item": "Pension"},
      {"file": "chase June.pdf", "item": "Chase", "from": "2026-06-01", "to": "2026-06-30"},
      {"file": "photo.jpg", "item": "W-2", "reject": "it's too blurred to read"}]
    `
  paths: List<Text> = [
    "scan001.pdf",
    "1099-R 2027-01-31.pdf",
    "chase Q1 2026.pdf",
    "chase June.pdf",
    "photo.jpg",
  ]
  expect printed_for(items, paths) == asking_for("""
    - W-2
        ("photo.jpg" can't be used: it's too blurred to read.)
    - Chase, statements covering:
        April through May 2026
    """)
}

test "an assigned file goes to its item, and isn't the correction of another item's"
    with scenarios {
  items = `
    "documents": [
      {"name": "First W-2", "patterns": ["*w2*"]}, {"name": "Second W-2", "patterns": ["*w2*"]},
      {"name": "Interest", "patterns": ["*1099*"]},
      {"name": "Dividends", "patterns": ["*fidelity*"]}],
    "decisions": [
      {"file": "W2 J Smith.pdf", "item": "First W-2"},
      {"file": "W2 C Smith.pdf", "item": "Second W-2"},
      {"file": "fidelity 1099.pdf", "item": "Interest"}]
    `
  paths: List<Text> = ["W2 J Smith.pdf", "W2 C Smith.pdf", "fidelity 1099.pdf", "ally 1099.pdf"]
  expect printed_for(items, paths) == asking_for("- Dividends")
  expect printed_for(items, paths, "--explain") == """
    "W2 C Smith.pdf" counts as Second W-2. Assigned.
    "W2 J Smith.pdf" counts as First W-2. Assigned.
    "ally 1099.pdf" isn't needed.
    "fidelity 1099.pdf" counts as Interest. Assigned.

    """
}

test "a correction in another folder isn't warned of once it's another item's" with scenarios {
  decisions = `{"file": "ann/W2", "item": "First W-2"}, {"file": "bob/W2c", "item": "Second W-2"}`
  expect run_for(list_with(with_decisions(two_w2s, decisions)), ["ann/W2", "bob/W2c"]).stderr == ""
}

test "an assigned file fills its document, whatever its name, and ahead of any other" {
  path = each("scan001", "2024/1099 2025", "chase Jan-Dec 2026", "chase rev 2 March 2026")
  expect outcomes([assign(path, "w2*")], [path, "w2 corrected"])
    == ["counts as w2*. Assigned.", "isn't needed."]
}

test "an assigned statement counts ahead of any other" {
  paths: List<Text> = ["ally 2026-03", "chase Q1 2026", "chase 2026-03 corrected"]
  expect outcomes([assign(paths[0], "chase*")], paths) == [
    "counts as chase*, March 2026. Assigned.",
    "counts as chase*, January through March 2026.",
    "isn't needed.",
  ]
}

test "an assigned statement's name is read as if it matched just that account" {
  name = each(
    "2025/X 2026-01-14",
    "X K 1 March 2026",
    "X rev 2 March 2026",
    "X 2026 revised 2026-10-01",
    "X 2027-01-14 corrected",
    "X 2025",
    "X",
  )
  (path, usual) = (name.replace("X", each("bank", "1099")), name.replace("X", "chase"))
  expect outcomes([assign(path, "chase*")], [path])[0].trim_suffix(" Assigned.")
    == outcomes([], [usual])[0]
  expect asked_for(request_for([assign(path, "chase*")], [path, "chase Jan-Dec 2026"]))
    == asked_for(request_for([], [usual, "chase Jan-Dec 2026"]))
}

test "an assigned file is kept ahead of its copies, unless one is another item's" {
  paths: List<Text> = ["w2 1099 (1)", "2027-02-10/w2 1099"]
  expect outcomes([assign(paths[0], "w2*")], paths)
    == ["counts as w2*. Assigned.", `seems to be a copy of "w2 1099 (1)".`]
  expect outcomes([assign(paths[0], "w2*"), assign(paths[1], "*1099*")], paths)
    == ["counts as w2*. Assigned.", "counts as *1099*. Assigned."]
}

test "a reworded correction goes by what the names match, and not by decisions" {
  expect outcomes([assign("w2 acme corrected", "*1099*")], ["w2", "w2 acme corrected"])[0]
    == `is replaced by "w2 acme corrected".`
  expect outcomes([assign("scan", "w2*")], ["scan", "w2 corrected"])[0]
    == "counts as w2*. Assigned."
}

// Which file a decision names.

test "two decisions on one file stop the run" with scenarios {
  decisions = `
    {"file": "everything.pdf", "item": "W-2"}, {"file": "everything.pdf", "item": "Mortgage"}
    `
  mistake = `Ann's decision on "everything.pdf" isn't the only one on that file`
  expect run_for(list_with(with_decisions(w2_and_mortgage, decisions)), ["everything.pdf"])
    == CommandResult { exit_code: 2, stderr: "missing-papers: list.json: {mistake}\n" }
}

test "a decision on an absent or empty file is ignored, with a warning" with scenarios {
  decisions = `{"file": "scan009.pdf", "item": "Mortgage"}, {"file": "W2.pdf", "item": "W-2"}`
  expect run_for(list_with(with_decisions(w2_and_mortgage, decisions)), ["empty/W2.pdf"])
    == CommandResult {
      stdout: asking_for("- W-2\n    (\"W2.pdf\" is empty.)\n- Mortgage"),
      stderr: ignoring(`"scan009.pdf" isn't a file in their folder`)
        + ignoring(`"W2.pdf" is empty`),
    }
}

test "a decision needs the exact path of a whole file that isn't hidden" with scenarios {
  paths: List<Text> = ["job/W2.pdf", ".trash/W2.pdf", "mortgage.pdf.part"]
  (file, why) = each(
    (".trash/W2.pdf", "is hidden"),
    ("mortgage.pdf.part", "is a download that didn't finish"),
    (each("job", "W2.pdf", "job/w2.pdf", "job/*", "mortgage.pdf"), "isn't a file in their folder"),
  )
  decision = `{"file": "` + file + `", ` + each(`"item": "Mortgage"}`, `"reject": "torn"}`)
  expect run_for(list_with(with_decisions(w2_and_mortgage, decision)), paths) == CommandResult {
    stdout: printed_for(w2_and_mortgage, paths),
    stderr: ignoring("\"{file}\" {why}"),
  }
}

test "a decision finds its file, however either encodes its accents" with scenarios {
  paths: List<Text> = each(["W2 é"], ["W2 e\u{301}"], ["W2 e\u{301}", "W2 é"])
  decision = `{"file": "` + each("W2 é", "W2 e\u{301}") + `", "reject": "it's torn"}`
  expect run_for(list_with(with_decisions(one_w2, decision)), paths, "--explain") == CommandResult {
    stdout: paths.map(path => "\"{path}\" can't be used: it's torn.\n").join(""),
  }
}
