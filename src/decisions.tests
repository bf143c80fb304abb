import ./checklist { Decision }
import ./drawn { Mark }
import ./helpers { asked_for, client, date, printed_of, uploads_of }
import ./letter { explanation, request }
import ./review { review }

fn assign(file: Str, item: Str) -> Decision {
  Decision { file, item, reject: none, from: none, to: none }
}

// The days are in 2026.
fn give_days(file: Str, from: Str, to: Str, item: Str = "chase*") -> Decision {
  Decision { ..assign(file, item), from: date("2026-{from}"), to: date("2026-{to}") }
}

fn reject(file: Str, item: Text? = none) -> Decision {
  Decision { file, item, reject: "it's torn", from: none, to: none }
}

fn deciding(decisions: List<Decision>) -> Client {
  var ann = client(["w2*", "*1099*"], ["chase*", "ally*"])
  ann.accounts[0].closes = :monthly
  ann.decisions = decisions
  ann
}

// Returns what --explain says of each path, in their order.
fn outcomes(decisions: List<Decision>, paths: List<Text>) -> List<Text> {
  ann = deciding(decisions)
  explained = explanation(ann, review(ann, 2026, uploads_of(ann, paths)))
  paths.flat_map(path => {
    start = "\"{path.trim_prefix("empty/")}\" "
    explained.lines().filter_map(line => Text(try line.strip_prefix(start)))
  })
}

fn request_for(decisions: List<Decision>, paths: List<Text>) -> Text {
  ann = deciding(decisions)
  request(ann, 2026, review(ann, 2026, uploads_of(ann, paths)))
}

test "an assigned file fills its document, whatever its name, and ahead of any other" {
  path = each("scan001", "2024/1099 2025", "chase Jan-Dec 2026", "chase rev 2 March 2026")
  expect outcomes([assign(path, "w2*")], [path, "w2 corrected"])
    == ["counts as w2*. Assigned.", "isn't needed."]
}

test "an assigned statement counts ahead of any other" {
  paths: List<Text> = ["ally 2026-03", "chase Q1 2026", "chase 2026-03 corrected"]
  expect outcomes([assign(paths[0], "chase*")], paths) == [
    "counts as chase*, March 2026. Assigned.",
    "counts as chase*, January through March 2026.",
    "isn't needed.",
  ]
}

test "an assigned statement's name is read as if it matched just that account" {
  name = each(
    "2025/X 2026-01-14",
    "X K 1 March 2026",
    "X rev 2 March 2026",
    "X 2026 revised 2026-10-01",
    "X 2027-01-14 corrected",
    "X 2025",
    "X",
  )
  (path, usual) = (name.replace("X", each("bank", "1099")), name.replace("X", "chase"))
  expect outcomes([assign(path, "chase*")], [path])[0].trim_suffix(" Assigned.")
    == outcomes([], [usual])[0]
  expect asked_for(request_for([assign(path, "chase*")], [path, "chase Jan-Dec 2026"]))
    == asked_for(request_for([], [usual, "chase Jan-Dec 2026"]))
}

test "an assigned file is kept ahead of its copies, unless one is another item's" {
  paths: List<Text> = ["w2 1099 (1)", "2027-02-10/w2 1099"]
  expect outcomes([assign(paths[0], "w2*")], paths)
    == ["counts as w2*. Assigned.", `seems to be a copy of "w2 1099 (1)".`]
  expect outcomes([assign(paths[0], "w2*"), assign(paths[1], "*1099*")], paths)
    == ["counts as w2*. Assigned.", "counts as *1099*. Assigned."]
}

test "a reworded correction goes by what the names match, and not by decisions" {
  expect outcomes([assign("w2 acme corrected", "*1099*")], ["w2", "w2 acme corrected"])[0]
    == `is replaced by "w2 acme corrected".`
  expect outcomes([assign("scan", "w2*")], ["scan", "w2 corrected"])[0]
    == "counts as w2*. Assigned."
}

test "a file covers just the day that it's given, whatever its name and its account's cycle" {
  (path, item) =
    (each("scan", "chase 2025", "chase Q1 2026", "ally 2026-03-31"), each("chase*", "ally*"))
  expect outcomes([give_days(path, "03-31", "03-31", item)], [path, "chase 2026-03-28"])[0]
    == "counts as {item}, March 31, 2026. Assigned."
}

test "an assigned statement that adds no day isn't marked" {
  expect outcomes([give_days("a", "03-01", "03-31"), give_days("b", "01-01", "03-31")], ["a", "b"])
    == ["isn't needed.", "counts as chase*, January through March 2026. Assigned."]
}

test "a rejected file's days give no closing date" {
  rejected = Decision { ..give_days("scan", "02-01", "02-27"), reject: "it's torn" }
  expect outcomes([rejected], ["scan", "chase 2026-03-31"])
    == ["can't be used: it's torn.", "counts as chase*, March 2026."]
}

type Wording = chase | chase_savings | bank | bank_savings
type Dates = nothing | year | last_year | unclear | march | april
type Given = march | april

fn Given.decision(self, path: Str) -> Decision {
  if self is :march { give_days(path, "03-01", "03-31") } else { give_days(path, "04-01", "04-30") }
}

data Statement { wording: Wording, dates: Dates, mark: Mark, given: Given? }
type Statements = List<Statement> where it.size <= 8

fn Statement.has_other_days_than(self, other: Statement) -> Bool {
  @given is some(ours) and other.given is some(theirs) and ours != theirs
}

// Its number only makes it a copy.
fn Statement.path(self, number: Int) -> Text {
  dates = ["", "2026", "2025", "June 5", "2026-03", "April 2026"][Int(@dates)]
  "{@wording.name} {dates}{@mark.text} ({number})"
}

test "a file also replaces, and is replaced, as it would be if it were renamed with its days" (
  statements: Statements,
) {
  var paths = List<Text>(), new_paths = List<Text>(), decisions = List<Decision>()
  for at, statement in statements {
    paths.push(statement.path(at))
    var renamed = statement
    if statement.given is some(month) {
      decisions.push(month.decision(paths[at]))
      renamed.dates = if month is :march { :march } else { :april }
    }

    new_paths.push(renamed.path(at))
  }

  decided = uploads_of(deciding(decisions), paths)
  (plain, renamed) = (uploads_of(deciding([]), paths), uploads_of(deciding([]), new_paths))
  files = List.filled_by(statements.size, at => at)
  corrections = files.map(b => files.filter(a => {
    has_days = statements[a].given is not none or statements[b].given is not none
    not statements[a].has_other_days_than(statements[b])
      and (plain[a].corrects(plain[b]) or (has_days and renamed[a].corrects(renamed[b])))
  }))

  for b, earlier in statements {
    // A copy that would be the last one left is replaced by the days given to its first twin.
    twins =
      files.filter(at => statements[at].given is not none and plain[at].is_whole_copy_of(plain[b]))
    is_left = earlier.given is none
      and corrections[b].is_empty()
      and twins.all(at => not corrections[at].is_empty())
    expected = if is_left and twins.first() is some(twin) {
      corrections[twin].filter(a => renamed[a].corrects(renamed[twin]))
    } else {
      corrections[b]
    }

    for a, later in statements {
      expect decided[a].corrects(decided[b]) == expected.has(a)
      expect decided[a].is_whole_copy_of(decided[b])
        == (not later.has_other_days_than(earlier) and plain[a].is_whole_copy_of(plain[b]))
    }
  }
}

test "a copy isn't lost to another year's correction, which replaces its twin by name" {
  paths: List<Text> = ["chase 2026", "chase", "chase 2025 corrected"]
  expect outcomes([give_days("chase", "04-01", "04-30")], paths)[0] == outcomes([], paths)[0]
}

test "one file's days don't make two others one paper" {
  paths: List<Text> = ["chase June 5", "chase v2", "chase 2025"]
  expect outcomes([give_days(paths[2], "04-01", "04-30")], paths)[0] == outcomes([], paths)[0]
}

test "a correction that has its own original leaves alone a file that's given the same days" {
  paths: List<Text> = ["chase 2026-04", "chase savings 2026-04", "chase savings 2026-04 corrected"]
  expect outcomes([give_days(paths[0], "04-01", "04-30")], paths)[0]
    == "counts as chase*, April 2026. Assigned."
}

test "a correction takes over a statement's days and its precedence" {
  correction = each("chase June v2", "chase 2026-06 v2")
  paths: List<Text> = ["chase June", correction, "chase savings 2026-06 v2"]
  expect outcomes([give_days(paths[0], "06-01", "06-30")], paths)
    == ["is replaced by \"{correction}\".", "counts as chase*, June 2026.", "isn't needed."]
}

test "a correction that can't be used takes over too, so the request says why it asks" {
  expect request_for([assign("scan", "w2*")], ["scan", "empty/scan v2"])
    .contains("- w2*\n    (\"scan\" is replaced by \"scan v2\".)\n    (\"scan v2\" is empty.)")

  decisions: List<Decision> = [give_days("scan", "06-01", "06-30"), reject("scan v2")]
  expect request_for(decisions, ["scan", "scan v2", "chase Jan-Dec 2026"]).contains("""
    - chase*, the corrected statement again, with its month and year in its name
        ("scan v2" can't be used: it's torn.)
    """)
}

test "a correction's own correction takes over in turn" {
  paths: List<Text> = ["w2", "w2 acme corrected", "w2 acme corrected 2", "1099 corrected 3"]
  expect outcomes([assign("w2", "*1099*")], paths)[2..] == ["counts as *1099*.", "isn't needed."]
}

test "a correction that takes over doesn't count beside its assigned copy" {
  paths: List<Text> = ["w2", "w2c", "w2c (1)"]
  expect outcomes([assign("w2", "w2*"), assign("w2c (1)", "*1099*")], paths)
    == [`is replaced by "w2c".`, `seems to be a copy of "w2c (1)".`, "counts as *1099*. Assigned."]
}

test "a replaced file's line names the assigned copy of its correction" {
  paths: List<Text> = ["bank 2026-03", "bank 2026-03 v2", "bank 2026-03 v2 (1)"]
  expect outcomes([assign(paths[0], "chase*"), assign(paths[2], "chase*")], paths)[0]
    == `is replaced by "bank 2026-03 v2 (1)".`
}

test "a rejected file's fresh copy matches its item" {
  again = each("photo (1).jpg", "2027-02-10/photo.jpg", "photo corrected.pdf")
  rejected: Text = if again.contains("corrected") {
    "is replaced by \"{again}\"."
  } else {
    "can't be used: it's torn."
  }

  expect outcomes([reject("photo.jpg", "w2*")], ["photo.jpg", again, "photo 2.jpg"])
    == [rejected, "counts as w2*.", "matches nothing on the checklist."]

  path = "2025/bank 2026-01-31"
  expect outcomes([reject(path, "chase*")], [path, "{path} (1)"])[1]
    == "counts as chase*, January 2026."
}

fn copies_to_check(decisions: List<Decision>, paths: List<Text>) -> List<Text> {
  printed_of(deciding(decisions), paths).warnings
    .filter_map(warning => Text(try warning.strip_prefix("check a copy from Ann: ")))
}

test "a fresh copy is warned of when it counts for the rejected file's item" {
  (path, item) = each(("photo", "w2*"), ("w2", "w2*"), ("bank 2026-03", "chase*"))
  fresh = each("{path} (1)", "2027-02-10/{path}", "{path} corrected")
  expect copies_to_check([reject(path, item)], [path, fresh])
    == ["\"{fresh}\" counts as {item} in place of the rejected \"{path}\"."]
}

test "a fresh copy is warned of though it also takes over" {
  decisions: List<Decision> = [assign("scan", "w2*"), reject("scan v2", "w2*")]
  expect copies_to_check(decisions, ["scan", "scan v2", "scan v2 (1)"])
    == [`"scan v2 (1)" counts as w2* in place of the rejected "scan v2".`]
}

test "a fresh copy isn't warned of if it's assigned, or doesn't count for that item" {
  paths: List<Text> = ["photo", "photo (1)", "w2"]
  holder = assign(each("photo (1)", "w2"), "w2*")
  expect copies_to_check([reject("photo", "w2*"), holder], paths) == []
  expect copies_to_check([each(reject("w2"), reject("w2", "chase*"))], ["w2", "w2 (1)"]) == []
}

test "a rejected file neither replaces another item's file nor is replaced by one" {
  paths: List<Text> = ["w2", "w2c"]
  expect outcomes([assign("w2", "w2*"), reject("w2c", "*1099*")], paths)[0]
    == "counts as w2*. Assigned."
  later = each(assign("w2c", "*1099*"), reject("w2c", "*1099*"))
  expect outcomes([reject("w2", "w2*"), later], paths)[0] == "can't be used: it's torn."
}

test "a fresh copy neither replaces another item's file nor is replaced by one" {
  decisions: List<Decision> = [assign("w2", "w2*"), reject("w2c", "*1099*")]
  expect outcomes(decisions, ["w2", "w2c", each("w2c (1)", "empty/w2c (1)")])[0]
    == "counts as w2*. Assigned."
  expect outcomes([reject("w2", "w2*"), assign("w2c", "*1099*")], ["w2 (1)", "w2", "w2c"])[0]
    == "counts as w2*."
}

test "a fresh copy doesn't take over another item, even from a correction that took it over" {
  decisions: List<Decision> = [assign("scan", "w2*"), reject("scan v3", "*1099*")]
  expect outcomes(decisions, ["scan v3 (1)", "scan", "scan v2", "scan v3"])[0]
    == "counts as *1099*."
}

test "the fresh copies of two items' rejected files each match their own item" {
  decisions: List<Decision> = [reject("scan", "w2*"), reject("scan v2", "*1099*")]
  expect outcomes(decisions, ["scan (1)", "scan v2 (1)", "scan", "scan v2"])[..2]
    == ["counts as w2*.", "counts as *1099*."]
}

test "a rejected correction replaces an assigned file if it names the same item, or none" {
  rejected = each(reject("w2c", "w2*"), reject("w2c"))
  expect outcomes([assign("w2", "w2*"), rejected], ["w2", "w2c"])[0] == `is replaced by "w2c".`
}

// What a file may be said to be, and how --explain puts that.
table Target | text: Str {
  wages      | "w2*"
  interest   | "*1099*"
  march      | "chase*, March 2026"
  april      | "chase*, April 2026"
}

// No two of these are alike enough for one's correction to replace the other.
table Paper | text: Str {
  scan      | "scan001"
  form      | "w2 acme 1099"
  statement | "chase 2026-03"
}

data Sent { paper: Paper, mark: Mark, is_sent_late: Bool, target: Target?, is_rejected: Bool }
type Folder = List<Sent> where it.size <= 7

fn Sent.path(self, number: Int) -> Text {
  "{if @is_sent_late { "2027-02-10/" } else { "" }}{@paper.text}{@mark.text} ({number})"
}

fn Sent.decision(self, path: Str) -> Decision? {
  var decision = match @target {
    none => return if @is_rejected { reject(path) } else { none }
    some(:march) => give_days(path, "03-01", "03-31")
    some(:april) => give_days(path, "04-01", "04-30")
    some(document) => assign(path, document.text)
  }

  if @is_rejected { decision.reject = "it's torn" }
  decision
}

fn Sent.is_assigned(self) -> Bool { @target is not none and not @is_rejected }

// The item that its own decision names, or else those of the rejected files that it's a copy of.
fn Sent.items(self, files: [Sent]) -> List<Text> {
  rejected =
    files.filter(other => other.is_rejected and other.paper == @paper and other.mark == @mark)
  targets: List<Target> = if @target is some(own) {
    [own]
  } else {
    rejected.filter_map(other => other.target)
  }

  targets.map(target => Text(target.text.cut(',').0))
}

fn Sent.is_paper_of(self, other: Sent, files: [Sent]) -> Bool {
  (ours, theirs) = (@items(files), other.items(files))
  @paper == other.paper
    and (@target == other.target or @target is none or other.target is none)
    and (ours.is_empty() or theirs.is_empty() or ours.any(item => theirs.has(item)))
}

fn Sent.replaces(self, other: Sent, files: [Sent]) -> Bool {
  @is_paper_of(other, files) and Int(@mark) > Int(other.mark)
}

test "any mix of decisions, copies and corrections keeps to the rules" (drawn: Folder) {
  // The checklist is refused if a document has two assigned files.
  var files = List<Sent>()
  for sent in drawn {
    is_second = sent.is_assigned()
      and sent.target is some(:wages | :interest)
      and files.any(other => other.is_assigned() and other.target == sent.target)
    files.push(if is_second { Sent { ..sent, target: none } } else { sent })
  }

  paths = List.filled_by(files.size, at => files[at].path(at))
  decisions = List.filled_by(files.size, at => files[at].decision(paths[at]))
  lines = outcomes(decisions.filter_map(decision => decision), paths)
  targets = files.map(sent => {
    sent.target
      else files.first_where(other => other.is_assigned() and sent.replaces(other, files))?.target
  })

  for at, sent in files {
    line = lines[at]
    counts = line.starts_with("counts")
    expect line.starts_with("is replaced") == files.any(other => other.replaces(sent, files))
    expect line.ends_with(" Assigned.") == (counts and sent.is_assigned())
    expect not (counts and sent.is_rejected)
    for earlier, other in files[..at] {
      expect not (counts
        and lines[earlier].starts_with("counts")
        and sent.is_paper_of(other, files))
    }

    target = targets[at] else continue
    if sent.is_rejected or line.starts_with("is replaced") { continue }
    if line.starts_with("seems to be a copy") {
      kept = paths.find_where(path => line.contains("\"{path}\"")) else panic("it names a file")
      expect if sent.is_assigned() { files[kept].is_assigned() } else { targets[kept] is not none }
      continue
    }

    // It counts for just its target, unless a file with as good a claim does.
    expect lines.find_where(each => each.starts_with("counts as {target.text}.")) is some(holder)
      and targets[holder] == target
      and (holder == at or line == "isn't needed.")
  }
}

test "a rejected file is treated just as an empty one is" (files: Folder) {
  paths = List.filled_by(files.size, at => files[at].path(at)) + each([], ["chase Jan-Dec 2026"])
  var emptied = copy paths, decisions = List<Decision>()
  for at, sent in files {
    if not sent.is_rejected { continue }
    emptied[at] = "empty/{paths[at]}"
    decisions.push(reject(paths[at]))
  }

  printed = outcomes(decisions, paths) + [request_for(decisions, paths)]
  expect printed.map(text => text.replace("can't be used: it's torn", "is empty"))
    == outcomes([], emptied) + [request_for([], emptied)]
}

type Place = Int where 0 <= it <= 1

test "a decided paper's correction is treated the same, wherever it gives the day it was made" (
  target: Target,
  first_is_rejected: Bool,
  first_is_dated: Bool,
  is_rejected: Bool,
  places: (Place, Place),
) {
  // A day in the name of an account's own file is when the statement closed.
  is_dated = first_is_dated and target is :wages | :interest
  decided = Sent {
    paper: :scan,
    mark: :original,
    is_sent_late: false,
    target,
    is_rejected: first_is_rejected,
  }

  var explained = List<Text>()
  for (first_place, later_place) in [(2, 2), (Int(places.0), Int(places.1))] {
    earlier = if is_dated { scan_with_day("v2", "2027-01-20", first_place) } else { "scan001" }
    later = scan_with_day("corrected", "2027-02-10", later_place)
    var decisions: List<Decision> = [decided.decision(earlier) else panic("it has a target")]
    if is_rejected { decisions.push(reject(later)) }

    lines = outcomes(decisions, [earlier, later])
    expect lines[0] == "is replaced by \"{later}\"."
    explained.push(lines[1])
  }

  // With no days to take over, a statement goes by its own.
  if not (decided.is_rejected and decided.target is some(:march | :april)) {
    expect explained[0] == explained[1]
  }
}

fn scan_with_day(mark: Str, day: Str, place: Int) -> Text {
  var words: List<Text> = ["scan001", mark]
  words.insert(place, day)
  words.join(" ")
}

test "a statement's correction keeps its closing day, beside a scan that has none" {
  paths: List<Text> = ["scan", "scan 2027-01-14 corrected", "scan 2027-01-14"]
  decisions: List<Decision> = [
    give_days("scan", "03-01", "03-31"),
    assign(paths[each(1, 2)], "chase*"),
  ]
  lines = outcomes(decisions, paths)
  expect lines[0] == "counts as chase*, March 2026. Assigned."
  expect lines[1].starts_with("counts as chase*, December 15, 2026 through January 14, 2027.")
}

test "a sentence ends with just one mark, whatever the accountant's words end with" {
  (words, ending) = each(
    (each("Acme Inc.", "Sign it!", "Whose is it?", "Wait..."), ""),
    (each("Acme", "p. 2", "Acme (Inc.)"), "."),
  )
  ann = Client {
    ..client([words]),
    decisions: [assign("a", words), Decision { ..reject("b"), reject: words }],
  }

  expect explanation(ann, review(ann, 2026, uploads_of(ann, ["a", "b"]))) == """
    "a" counts as {words}{ending} Assigned.
    "b" can't be used: {words}{ending}

    """
}

test "a second download of a file that's given days never counts, whatever else is sent" (
  first: Statement,
  given: Given,
  others: Statements,
) {
  again = Statement { ..first, given: none }
  correction = Statement { ..again, dates: each(Dates.all), mark: :corrected }
  statements = [Statement { ..first, given }, again, correction] + others
  paths = List.filled_by(statements.size, at => statements[at].path(at))
  decisions = List.filled_by(statements.size, at => statements[at].given?.decision(paths[at]))
  expect not outcomes(decisions.filter_map(decision => decision), paths)[1].starts_with("counts")
}
