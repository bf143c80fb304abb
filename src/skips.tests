import ./checklist { Decision }
import ./drawn { Mark }
import ./helpers { Printed, asked_for, client, date, printed_of, uploads_of }

fn skipping(decisions: List<Decision>) -> Client {
  var ann = client(["w2*", "*1099*"], ["chase*"])
  ann.accounts[0].closes = :monthly
  ann.skip = ["*.heic"]
  ann.decisions = decisions
  ann
}

fn printed_for(paths: List<Text>, decisions: List<Decision> = []) -> Printed {
  printed_of(skipping(decisions), paths)
}

fn skipped_line(path: Str) -> Text { "\"{path.trim_prefix("empty/")}\" is skipped by \"*.heic\"." }

fn skipped_warning(path: Str) -> Text { "check a correction from Ann: {skipped_line(path)}" }

fn for_march(file: Str) -> Decision {
  Decision { file, item: "chase*", reject: none, from: date("2026-03-01"), to: date("2026-03-31") }
}

// What would be printed if the skipped files were hidden, but still listed, and those in `warned`
// were warned of.
fn as_if_hidden(paths: List<Text>, warned: List<Text>, decisions: List<Decision> = []) -> Printed {
  var printed = printed_for(paths.filter(path => not path.ends_with(".heic")), decisions)
  printed.explained += paths.filter(path => path.ends_with(".heic")).map(path => skipped_line(path))
  printed.explained.sort_by(line => line[1..].cut('"').0)
  printed.warnings += warned.sorted().map(path => skipped_warning(path))
  printed.warnings.sort_by(warning => warning.starts_with("check a copy"))
  printed
}

test "a skipped correction replaces its original, however it's worded" {
  (original, correction) = each(
    ("w2 acme", each("w2c.heic", "acme w2 v2.heic")),
    ("paypal 1099", "PayPal 1099 corrected.heic"),
    ("PayPal 1099", "paypal 1099 corrected.heic"),
    ("chase 2026-03", "chase checking March 2026 revised.heic"),
  )
  printed = printed_for([original, each("{correction}", "empty/{correction}")])
  expect printed.explained.has("\"{original}\" is replaced by \"{correction}\".")
  expect printed.warnings == [skipped_warning(correction)]
}

test "a skipped correction replaces an assigned file, without taking over or being remarked on" {
  printed = printed_for(["scan", "scan v2.heic", "scan v3.heic"], [for_march("scan")])
  skipped = ["scan v2.heic", "scan v3.heic"]
  expect printed.explained[0].starts_with(`"scan" is replaced by`)
  expect printed.explained[1..] == skipped.map(path => skipped_line(path))
  expect printed.warnings == skipped.map(path => skipped_warning(path))
  expect printed.request == printed_for([]).request
}

test "a skipped correction is only warned of if it replaces nothing that could count" {
  paths: List<Text> = each(
    ["chase Jan-Dec 2026", "chase 2026-03 corrected.heic", "chase corrected.heic"],
    ["chase Jan-Dec 2026", "chase v2", "chase v3.heic"],
    ["w2 2025", "w2 2025 corrected.heic"],
    ["w2 2025", "w2 2025 (1)", "w2 acme v2.heic"],
    ["empty/w2", "w2c.heic"],
    ["w2.heic", "w2c.heic", "w2 spouse"],
  )
  corrections = paths.filter(path => path.ends_with(".heic") and path != "w2.heic")
  expect printed_for(paths) == as_if_hidden(paths, warned: corrections)
}

test "a skipped original doesn't change what other files match or replace" {
  paths: List<Text> = each(
    ["w2 acme.heic", "acme w2"],
    ["w2 acme.heic", "acme w2", "w2 v2.heic"],
    ["w2.heic", "w2c", "w2 acme"],
    ["Wells Fargo.heic", "1099 wellsfargo", "1099 wells corrected"],
  )
  expect printed_for(paths)
    == as_if_hidden(paths, warned: paths.filter(path => path == "w2 v2.heic"))
}

table Paper | text: Str {
  form      | "w2"
  longer    | "w2 acme"
  reordered | "acme w2"
  last_year | "w2 2025"
  february  | "chase 2026-02-27"
  march     | "chase 2026-03-31"
  month     | "chase 2026-03"
  savings   | "chase savings 2026-03"
  undated   | "chase"
}

type State = whole | empty | assigned | rejected | skipped | skipped_and_empty
data Sent { paper: Paper, mark: Mark, state: State }
type Folder = List<Sent> where it.size <= 8

test "skipped files only add warnings, unless one corrects a file that would be used" (
  files: Folder,
) {
  var paths = List<Text>(), decisions = List<Decision>()
  for at, sent in files {
    ending = if sent.state is :skipped | :skipped_and_empty { "heic" } else { "pdf" }
    path = "{sent.paper.text}{sent.mark.text} ({at}).{ending}"
    paths.push(if sent.state is :empty | :skipped_and_empty { "empty/{path}" } else { path })
    if sent.state is :assigned { decisions.push(for_march(path)) }
    if sent.state is :rejected {
      decisions.push(Decision { ..for_march(path), reject: "it's torn" })
    }
  }

  // A skipped file is read as it would be with no patterns to skip, and the rest by themselves.
  plain = Client { ..skipping(decisions), skip: [] }
  unskipped = uploads_of(plain, paths)
  skipped = unskipped.filter(upload => upload.file.path.ends_with(".heic"))
  rest = uploads_of(plain, paths.filter(path => not path.ends_with(".heic")))

  // A skipped correction that replaces a file by its days replaces that file's copies too.
  copies = unskipped
    .filter(upload => upload.replaced_twin is not none)
    .filter(upload => not upload.file.path.ends_with(".heic"))
  outdated = (rest + copies)
    .filter(upload => skipped.any(other => other.corrects(upload)))
    .map(upload => upload.file.path)

  // A correction that matches an item is warned of, unless a copy or a later revision of it counts.
  printed = printed_for(paths, decisions)
  uploads = uploads_of(skipping(decisions), paths)
  counted = uploads.filter(upload => outcome_of(printed, upload.file.path).starts_with("counts"))
  warned = List.filled_by(files.size, at => at).filter_map(at => {
    upload = uploads[at]
    is_warned = files[at].state is :skipped | :skipped_and_empty
      and files[at].mark is not :original
      and not (upload.by_name.documents.is_empty() and upload.by_name.accounts.is_empty())
      and not counted.any(other => other.is_same_paper_as(upload) or other.corrects(upload))
    if is_warned { Text(upload.file.path) } else { none }
  })

  hidden = as_if_hidden(paths, warned, decisions)
  expect not outdated.any(path => would_use(printed, path))
  if not outdated.any(path => would_use(hidden, path)) {
    // README.md gives this case as a limit, and the next test has its exact answers.
    has_copy_with_two_corrections =
      rest.any(upload => upload.replaced_twin is not none and outdated.has(upload.file.path))
    expect printed == hidden
      or (has_copy_with_two_corrections and asked_for(printed.request) == asked_for(hidden.request))
  }

  expect printed.explained.size == paths.size
  for path in paths.filter(path => path.ends_with(".heic")) {
    expect printed.explained.has(skipped_line(path))
    expect not printed.request.contains("(\"{path.trim_prefix("empty/")}\"")
  }
}

test "a copy that has a skipped correction of its own isn't replaced by its twin's days" {
  (name, outcome) = each(
    ("chase 2026-02", `is replaced by "chase 2026-02 corrected.heic".`),
    ("chase", "doesn't say clearly in its name which dates it covers."),
  )
  paths: List<Text> = ["{name} v2", "{name} v2 (1)", "chase 2026-03 corrected"]
  decisions: List<Decision> = [Decision { ..for_march(paths[1]), reject: "it's torn" }]
  expect outcome_of(printed_for(paths, decisions), paths[0]) == "is replaced by \"{paths[2]}\"."
  expect outcome_of(printed_for(paths + ["{name} corrected.heic"], decisions), paths[0]) == outcome
}

fn outcome_of(printed: Printed, path: Str) -> Text {
  printed.explained.filter_map(line => line.strip_prefix("\"{path}\" "))[0]
}

// The file counts, or would if others didn't.
fn would_use(printed: Printed, path: Str) -> Bool {
  outcome = outcome_of(printed, path)
  if outcome.strip_prefix(`seems to be a copy of "`) is some(kept) {
    return would_use(printed, kept.trim_suffix(`".`))
  }

  outcome.starts_with("counts") or outcome == "isn't needed."
}

test "a skipped correction replaces the copy of a file that it replaces by its days" {
  paths: List<Text> = ["chase 2026-02", "chase 2026-02 (1)", "chase 2026-03 v2.heic"]
  expect printed_for(paths, [for_march(paths[0])]).explained[..2]
    == paths[..2].map(path => "\"{path}\" is replaced by \"{paths[2]}\".")
}
