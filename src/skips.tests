import ./checklist { Decision }
import ./helpers { client, date, uploads_of }
import ./letter { explanation, request, stray_corrections, takeovers }
import ./review { review }

data Printed { request: Text, explained: List<Text>, warnings: List<Text> }

fn skipping(decisions: List<Decision>) -> Client {
  var ann = client(["w2*", "*1099*"], ["chase*"])
  ann.accounts[0].closes = :monthly
  ann.skip = ["*.heic"]
  ann.decisions = decisions
  ann
}

fn printed_for(paths: List<Text>, decisions: List<Decision> = []) -> Printed {
  ann = skipping(decisions)
  sifted = sift(uploads_of(ann, paths), ann, 2026)
  found = review(ann, 2026, sifted.reviewed)
  Printed {
    request: request(ann, 2026, found),
    explained: explanation(ann, found, sifted.left_out).lines().map(line => Text(line)),
    warnings: takeovers(ann, found) + stray_corrections(ann, found),
  }
}

fn skipped_line(path: Str) -> Text { "\"{path.trim_prefix("empty/")}\" is skipped by \"*.heic\"." }

fn for_march(file: Str) -> Decision {
  Decision { file, item: "chase*", reject: none, from: date("2026-03-01"), to: date("2026-03-31") }
}

// What would be printed if the skipped files were hidden, but still listed.
fn as_if_hidden(paths: List<Text>, decisions: List<Decision> = []) -> Printed {
  var printed = printed_for(paths.filter(path => not path.ends_with(".heic")), decisions)
  printed.explained += paths.filter(path => path.ends_with(".heic")).map(path => skipped_line(path))
  printed.explained.sort_by(line => line[1..].cut('"').0)
  printed
}

test "a skipped correction replaces its original, however it's worded" {
  (original, correction) = each(
    ("w2 acme", each("w2c.heic", "acme w2 v2.heic")),
    ("paypal 1099", "PayPal 1099 corrected.heic"),
    ("PayPal 1099", "paypal 1099 corrected.heic"),
    ("chase 2026-03", "chase checking March 2026 revised.heic"),
  )
  printed = printed_for([original, each("{correction}", "empty/{correction}")])
  expect printed.explained.has("\"{original}\" is replaced by \"{correction}\".")
  expect printed.warnings == [skipped_line(correction)]
}

test "a skipped correction replaces an assigned file, without taking over or being remarked on" {
  printed = printed_for(["scan", "scan v2.heic", "scan v3.heic"], [for_march("scan")])
  skipped = ["scan v2.heic", "scan v3.heic"].map(path => skipped_line(path))
  expect printed.explained[0].starts_with(`"scan" is replaced by`)
  expect printed.explained[1..] == skipped
  expect printed.warnings == skipped
  expect printed.request == printed_for([]).request
}

test "a skipped correction is left out if it replaces nothing that could count" {
  paths: List<Text> = each(
    ["chase Jan-Dec 2026", "chase 2026-03 corrected.heic", "chase corrected.heic"],
    ["chase Jan-Dec 2026", "chase v2", "chase v3.heic"],
    ["w2 2025", "w2 2025 corrected.heic"],
    ["w2 2025", "w2 2025 (1)", "w2 acme v2.heic"],
    ["empty/w2", "w2c.heic"],
    ["w2.heic", "w2c.heic", "w2 spouse"],
  )
  expect printed_for(paths) == as_if_hidden(paths)
}

test "a skipped original doesn't change what other files match or replace" {
  paths: List<Text> = each(
    ["w2 acme.heic", "acme w2"],
    ["w2 acme.heic", "acme w2", "w2 v2.heic"],
    ["w2.heic", "w2c", "w2 acme"],
    ["Wells Fargo.heic", "1099 wellsfargo", "1099 wells corrected"],
  )
  expect printed_for(paths) == as_if_hidden(paths)
}

table Paper | text: Str {
  form      | "w2"
  longer    | "w2 acme"
  reordered | "acme w2"
  last_year | "w2 2025"
  february  | "chase 2026-02-27"
  march     | "chase 2026-03-31"
  month     | "chase 2026-03"
  savings   | "chase savings 2026-03"
  undated   | "chase"
}

table Mark  | text: Str {
  original  | ""
  second    | " v2"
  corrected | " corrected"
}

type State = whole | empty | assigned | rejected | skipped | skipped_and_empty
data Sent { paper: Paper, mark: Mark, state: State }
type Folder = List<Sent> where it.size <= 8

test "skipped files change nothing, unless one corrects a file that would be used" (files: Folder) {
  var paths = List<Text>(), decisions = List<Decision>()
  for at, sent in files {
    ending = if sent.state is :skipped | :skipped_and_empty { "heic" } else { "pdf" }
    path = "{sent.paper.text}{sent.mark.text} ({at}).{ending}"
    paths.push(if sent.state is :empty | :skipped_and_empty { "empty/{path}" } else { path })
    if sent.state is :assigned { decisions.push(for_march(path)) }
    if sent.state is :rejected {
      decisions.push(Decision { ..for_march(path), reject: "it's torn" })
    }
  }

  // A skipped file is read as it would be with no patterns to skip, and the rest by themselves.
  plain = Client { ..skipping(decisions), skip: [] }
  unskipped = uploads_of(plain, paths)
  outdated = uploads_of(plain, paths.filter(path => not path.ends_with(".heic")))
    .filter(
      upload => unskipped.any(
        other => other.file.path.ends_with(".heic") and other.corrects(upload)
      )
    )
    .map(upload => upload.file.path)

  (printed, hidden) = (printed_for(paths, decisions), as_if_hidden(paths, decisions))
  expect not outdated.any(path => printed.would_use(path))
  if not outdated.any(path => hidden.would_use(path)) { expect printed == hidden }

  expect printed.explained.size == paths.size
  for path in paths.filter(path => path.ends_with(".heic")) {
    expect printed.explained.has(skipped_line(path))
    expect not printed.request.contains("(\"{path.trim_prefix("empty/")}\"")
  }
}

// The file counts, or would if others didn't.
fn Printed.would_use(self, path: Str) -> Bool {
  outcome = @explained.filter_map(line => line.strip_prefix("\"{path}\" "))[0]
  if outcome.strip_prefix(`seems to be a copy of "`) is some(kept) {
    return @would_use(kept.trim_suffix(`".`))
  }

  outcome.starts_with("counts") or outcome == "isn't needed."
}

test "a skipped correction replaces the copy of a file that it replaces by its days" {
  paths: List<Text> = ["chase 2026-02", "chase 2026-02 (1)", "chase 2026-03 v2.heic"]
  expect printed_for(paths, [for_march(paths[0])]).explained[..2]
    == paths[..2].map(path => "\"{path}\" is replaced by \"{paths[2]}\".")
}
