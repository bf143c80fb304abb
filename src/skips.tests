// Checks which files are skipped, and that only a skipped correction changes anything else.
import server/scenarios { CommandResult, run_command, write_file }
import ./checklist { Decision }
import ./command {
  chase_only, checking, ignoring, list_skipping, list_with, one_account, one_w2, run_for, thanks,
  two_w2s, w2_and_mortgage, with_decisions,
}
import ./drawn { Mark }
import ./helpers { Printed, asked_for, asking_for, client, date, printed_of, uploads_of }
import ./main { with_uploads }

const three_forms = `
  "documents": [
    {"name": "W-2", "patterns": ["*w2*"]}, {"name": "Mortgage", "patterns": ["*mortgage*"]},
    {"name": "Interest", "patterns": ["*1099*"]}]
  `

fn skipping(decisions: List<Decision>) -> Client {
  var ann = client(["w2*", "*1099*"], ["chase*"])
  ann.accounts[0].closes = :monthly
  ann.skip = ["*.heic"]
  ann.decisions = decisions
  ann
}

fn printed_skipping(paths: List<Text>, decisions: List<Decision> = []) -> Printed {
  printed_of(skipping(decisions), paths)
}

fn skipped_line(path: Str) -> Text { "\"{path.trim_prefix("empty/")}\" is skipped by \"*.heic\"." }

fn skipped_warning(path: Str) -> Text { "check a correction from Ann: {skipped_line(path)}" }

fn for_march(file: Str) -> Decision {
  Decision { file, item: "chase*", reject: none, from: date("2026-03-01"), to: date("2026-03-31") }
}

// What would be printed if the skipped files were hidden, but still listed, and those in `warned`
// were warned of.
fn as_if_hidden(paths: List<Text>, warned: List<Text>, decisions: List<Decision> = []) -> Printed {
  var printed = printed_skipping(paths.filter(path => not path.ends_with(".heic")), decisions)
  printed.explained += paths.filter(path => path.ends_with(".heic")).map(path => skipped_line(path))
  printed.explained.sort_by(line => line[1..].cut('"').0)
  printed.warnings += warned.sorted().map(path => skipped_warning(path))
  printed.warnings.sort_by(warning => warning.starts_with("check a copy"))
  printed
}

fn outcome_of(printed: Printed, path: Str) -> Text {
  printed.explained.filter_map(line => line.strip_prefix("\"{path}\" "))[0]
}

// The file counts, or would if others didn't.
fn would_use(printed: Printed, path: Str) -> Bool {
  outcome = outcome_of(printed, path)
  if outcome.strip_prefix(`seems to be a copy of "`) is some(kept) {
    return would_use(printed, kept.trim_suffix(`".`))
  }

  outcome.starts_with("counts") or outcome == "isn't needed."
}

// Skipped files.

test "a skipped file fills no document, and isn't remarked on" with scenarios {
  list = list_skipping(`"*instructions*", "*.heic"`, three_forms + `, "skip": []`)
  expect run_for(list, ["W2 instructions.pdf", "mortgage.HEIC", "1099 Ally.pdf"])
    == CommandResult { stdout: asking_for("- W-2\n- Mortgage") }
}

test "an explanation names the first pattern that skips a file" with scenarios {
  list = list_skipping(`"*.heic", "*Blank*"`, three_forms + `, "skip": ["drafts/*", "w2*.heic"]`)
  paths: List<Text> = [
    "1099 (1).pdf",
    "1099.heic",
    "W2 blank.heic",
    "drafts/W2 blank.pdf",
    "drafts/mortgage.pdf",
    "empty/mortgage.heic",
    "notes.txt",
  ]
  expect run_for(list, paths, "--explain") == CommandResult {
    stdout: """
      "1099 (1).pdf" counts as Interest.
      "1099.heic" is skipped by "*.heic".
      "W2 blank.heic" is skipped by "*.heic".
      "drafts/W2 blank.pdf" is skipped by "*Blank*".
      "drafts/mortgage.pdf" is skipped by "drafts/*".
      "mortgage.heic" is skipped by "*.heic".
      "notes.txt" matches nothing on the checklist.

      """,
  }
}

test "a pattern to skip is matched as an item's is, and named as it's written" with scenarios {
  (pattern, path) = each(
    ("w2*", "job/W2.pdf"),
    ("*.heic", "W2.heic.part"),
    ("*e\u{301}", "W2 é"),
    ("*é", "W2 e\u{301}"),
  )
  expect run_for(list_skipping("\"{pattern}\"", one_w2), [path], "--explain")
    == CommandResult { stdout: "\"{path}\" is skipped by \"{pattern}\".\n" }
}

test "a skipped statement covers nothing, and gives no closing date" with scenarios {
  list = list_skipping(`"*.heic"`, one_account("Chase", `"closes": "monthly", "to": "2026-03-31"`))
  paths: List<Text> = [
    "chase 2026-01-31.pdf",
    "chase 2026-02-27.heic",
    "chase 2026-03-31.pdf",
    "chase June.heic",
  ]
  expect run_for(list, paths)
    == CommandResult { stdout: asking_for("- Chase, statements covering:\n    February 2026") }
}

test "a file that a decision names isn't skipped" with scenarios {
  decisions = `
    {"file": "IMG_0412.heic", "item": "W-2"},
    {"file": "mortgage.heic", "reject": "it's too blurred to read"}
    `
  list = list_skipping(`"*.heic"`, with_decisions(three_forms, decisions))
  expect run_for(list, ["IMG_0412.heic", "mortgage.heic", "1099.heic"]) == CommandResult {
    stdout: asking_for("""
      - Mortgage
          ("mortgage.heic" can't be used: it's too blurred to read.)
      - Interest
      """),
  }
}

test "a decision that's ignored still names its file" with scenarios {
  list = list_skipping(`"*"`, with_decisions(one_w2, `{"file": "é", "item": "W-2"}`))
  expect run_for(list, ["empty/e\u{301}"], "--explain")
    == CommandResult { stdout: "\"e\u{301}\" is empty.\n", stderr: ignoring(`"é" is empty`) }
}

test "one client's patterns skip nothing of another's" with scenarios {
  with_uploads(["ann/W2.jpg", "bob/W2.jpg"], () => {
    bob = `{"name": "Bob", "folder": "bob", ` + one_w2
    write_file("list.json", list_with(one_w2 + `, "skip": ["*.jpg"]}, ` + bob))
    expect run_command("list.json up") == CommandResult {
      stdout: "== ann ==\n{asking_for("- W-2")}\n"
        + "== bob ==\nDear Bob,\n\nWe have everything on your 2026 checklist. Thank you.\n",
    }
  })
}

test "a blank pattern to skip stops the run" with scenarios {
  expect run_for(list_skipping(`"*.heic", " "`, one_w2), ["W2.pdf"]) == CommandResult {
    exit_code: 2,
    stderr: "missing-papers: list.json: \"skip[1]\": must be one line of text\n",
  }
}

test "a skipped original doesn't change what other files match or replace" {
  paths: List<Text> = each(
    ["w2 acme.heic", "acme w2"],
    ["w2 acme.heic", "acme w2", "w2 v2.heic"],
    ["w2.heic", "w2c", "w2 acme"],
    ["Wells Fargo.heic", "1099 wellsfargo", "1099 wells corrected"],
  )
  expect printed_skipping(paths)
    == as_if_hidden(paths, warned: paths.filter(path => path == "w2 v2.heic"))
}

// Skipped corrections.

test "a skipped correction still replaces its original, with a warning" with scenarios {
  expect run_for(list_skipping(`"*.heic"`, one_w2), ["W2.pdf", "W2 corrected.heic"])
    == CommandResult {
      stdout: asking_for("- W-2\n    (\"W2.pdf\" is replaced by \"W2 corrected.heic\".)"),
      stderr: checking(`"W2 corrected.heic" is skipped by "*.heic".`),
    }
}

test "a skipped correction isn't mentioned once it has come in another form" with scenarios {
  paths: List<Text> = ["W2.pdf", "W2 corrected.heic", "W2 corrected.pdf"]
  expect run_for(list_skipping(`"*.heic"`, two_w2s), paths) == CommandResult {
    stdout: asking_for("""
      - Second W-2
          ("W2 corrected.pdf" counts as First W-2.)
          ("W2.pdf" is replaced by "W2 corrected.pdf".)
      """),
  }
}

test "a skipped correction is warned of, though it replaces nothing" with scenarios {
  expect run_for(list_skipping(`"*.heic"`, one_w2), ["jan/W2.pdf", "feb/W2 corrected.heic"])
    == CommandResult {
      stdout: thanks,
      stderr: checking(`"feb/W2 corrected.heic" is skipped by "*.heic".`),
    }
}

test "a request remarks on a skipped correction's original, and on a rejected file" with scenarios {
  items =
    with_decisions(w2_and_mortgage, `{"file": "mortgage.pdf", "reject": "Page 2 is missing."}`)
  expect run_for(list_skipping(`"*.heic"`, items), ["W2.pdf", "W2 corrected.heic", "mortgage.pdf"])
    == CommandResult {
      stdout: asking_for("""
        - W-2
            ("W2.pdf" is replaced by "W2 corrected.heic".)
        - Mortgage
            ("mortgage.pdf" can't be used: Page 2 is missing.)
        """),
      stderr: checking(`"W2 corrected.heic" is skipped by "*.heic".`),
    }
}

test "a skipped correction replaces its original, however it's worded" {
  (original, correction) = each(
    ("w2 acme", each("w2c.heic", "acme w2 v2.heic")),
    ("paypal 1099", "PayPal 1099 corrected.heic"),
    ("PayPal 1099", "paypal 1099 corrected.heic"),
    ("chase 2026-03", "chase checking March 2026 revised.heic"),
  )
  printed = printed_skipping([original, each("{correction}", "empty/{correction}")])
  expect printed.explained.has("\"{original}\" is replaced by \"{correction}\".")
  expect printed.warnings == [skipped_warning(correction)]
}

test "a skipped correction replaces an assigned file, without taking over or being remarked on" {
  printed = printed_skipping(["scan", "scan v2.heic", "scan v3.heic"], [for_march("scan")])
  skipped = ["scan v2.heic", "scan v3.heic"]
  expect printed.explained[0].starts_with(`"scan" is replaced by`)
  expect printed.explained[1..] == skipped.map(path => skipped_line(path))
  expect printed.warnings == skipped.map(path => skipped_warning(path))
  expect printed.request == printed_skipping([]).request
}

test "a skipped correction is only warned of if it replaces nothing that could count" {
  paths: List<Text> = each(
    ["chase Jan-Dec 2026", "chase 2026-03 corrected.heic", "chase corrected.heic"],
    ["chase Jan-Dec 2026", "chase v2", "chase v3.heic"],
    ["w2 2025", "w2 2025 corrected.heic"],
    ["w2 2025", "w2 2025 (1)", "w2 acme v2.heic"],
    ["empty/w2", "w2c.heic"],
    ["w2.heic", "w2c.heic", "w2 spouse"],
  )
  corrections = paths.filter(path => path.ends_with(".heic") and path != "w2.heic")
  expect printed_skipping(paths) == as_if_hidden(paths, warned: corrections)
}

test "a skipped correction replaces the copy of a file that it replaces by its days" {
  paths: List<Text> = ["chase 2026-02", "chase 2026-02 (1)", "chase 2026-03 v2.heic"]
  expect printed_skipping(paths, [for_march(paths[0])]).explained[..2]
    == paths[..2].map(path => "\"{path}\" is replaced by \"{paths[2]}\".")
}

test "a copy that has a skipped correction of its own isn't replaced by its twin's days" {
  (name, outcome) = each(
    ("chase 2026-02", `is replaced by "chase 2026-02 corrected.heic".`),
    ("chase", "doesn't say clearly in its name which dates it covers."),
  )
  paths: List<Text> = ["{name} v2", "{name} v2 (1)", "chase 2026-03 corrected"]
  decisions: List<Decision> = [Decision { ..for_march(paths[1]), reject: "it's torn" }]
  expect outcome_of(printed_skipping(paths, decisions), paths[0])
    == "is replaced by \"{paths[2]}\"."
  expect outcome_of(printed_skipping(paths + ["{name} corrected.heic"], decisions), paths[0])
    == outcome
}

// Generated folders.

table Subject | stem: Str       | is_listed: Bool {
  january_w2  | "jan/W2"        | true
  february_w2 | "feb/W2"        | true
  statement   | "chase 2026-03" | true
  undated     | "chase March"   | true
  unlisted    | "letter"        | false
}

data Photo { subject: Subject, mark: Mark, is_skipped: Bool }
type Photos = List<Photo> where it.size <= 6

fn Photo.path(self) -> Text {
  "{@subject.stem}{@mark.text}.{if @is_skipped { "heic" } else { "jpg" }}"
}

test "a listed paper's skipped correction is warned of, unless it or a later one counts" (
  photos: Photos,
) with scenarios {
  list = list_skipping(`"*.heic"`, "{one_w2}, {chase_only}")
  ran = run_for(list, photos.map(photo => photo.path()), "--explain")
  counted = photos.filter(photo => ran.stdout.contains("\"{photo.path()}\" counts"))
  for photo in photos.filter(each => each.is_skipped) {
    has_come =
      counted.any(other => other.subject == photo.subject and Int(other.mark) >= Int(photo.mark))
    is_missed = photo.subject.is_listed and photo.mark is not :original and not has_come
    expect ran.stderr.count("\"{photo.path()}\" is skipped") == if is_missed { 1 } else { 0 }
  }
}

table Paper | text: Str {
  form      | "w2"
  longer    | "w2 acme"
  reordered | "acme w2"
  last_year | "w2 2025"
  february  | "chase 2026-02-27"
  march     | "chase 2026-03-31"
  month     | "chase 2026-03"
  savings   | "chase savings 2026-03"
  undated   | "chase"
}

type State = whole | empty | assigned | rejected | skipped | skipped_and_empty
data Sent { paper: Paper, mark: Mark, state: State }
type Folder = List<Sent> where it.size <= 8

test "skipped files only add warnings, unless one corrects a file that would be used" (
  files: Folder,
) {
  var paths = List<Text>(), decisions = List<Decision>()
  for at, sent in files {
    ending = if sent.state is :skipped | :skipped_and_empty { "heic" } else { "pdf" }
    path = "{sent.paper.text}{sent.mark.text} ({at}).{ending}"
    paths.push(if sent.state is :empty | :skipped_and_empty { "empty/{path}" } else { path })
    if sent.state is :assigned { decisions.push(for_march(path)) }
    if sent.state is :rejected {
      decisions.push(Decision { ..for_march(path), reject: "it's torn" })
    }
  }

  // A skipped file is read as it would be with no patterns to skip, and the rest by themselves.
  plain = Client { ..skipping(decisions), skip: [] }
  unskipped = uploads_of(plain, paths)
  skipped = unskipped.filter(upload => upload.file.path.ends_with(".heic"))
  rest = uploads_of(plain, paths.filter(path => not path.ends_with(".heic")))

  // A skipped correction that replaces a file by its days replaces that file's copies too.
  copies = unskipped
    .filter(upload => upload.replaced_twin is not none)
    .filter(upload => not upload.file.path.ends_with(".heic"))
  outdated = (rest + copies)
    .filter(upload => skipped.any(other => other.corrects(upload)))
    .map(upload => upload.file.path)

  // A correction that matches an item is warned of, unless a copy or a later revision of it counts.
  printed = printed_skipping(paths, decisions)
  uploads = uploads_of(skipping(decisions), paths)
  counted = uploads.filter(upload => outcome_of(printed, upload.file.path).starts_with("counts"))
  warned = List.filled_by(files.size, at => at).filter_map(at => {
    upload = uploads[at]
    is_warned = files[at].state is :skipped | :skipped_and_empty
      and files[at].mark is not :original
      and not (upload.by_name.documents.is_empty() and upload.by_name.accounts.is_empty())
      and not counted.any(other => other.is_same_paper_as(upload) or other.corrects(upload))
    if is_warned { Text(upload.file.path) } else { none }
  })

  hidden = as_if_hidden(paths, warned, decisions)
  expect not outdated.any(path => would_use(printed, path))
  if not outdated.any(path => would_use(hidden, path)) {
    // README.md gives this case as a limit, and a test above has its exact answers.
    has_copy_with_two_corrections =
      rest.any(upload => upload.replaced_twin is not none and outdated.has(upload.file.path))
    expect printed == hidden
      or (has_copy_with_two_corrections and asked_for(printed.request) == asked_for(hidden.request))
  }

  expect printed.explained.size == paths.size
  for path in paths.filter(path => path.ends_with(".heic")) {
    expect printed.explained.has(skipped_line(path))
    expect not printed.request.contains("(\"{path.trim_prefix("empty/")}\"")
  }
}
