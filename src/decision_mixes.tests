// Checks that the rules on decisions hold for any mix of decisions, copies and corrections.
import ./checklist { Decision }
import ./decisions { assign, give_days, outcomes, reject, request_for }
import ./drawn { Mark }

// What a file may be said to be, and how --explain puts that.
table Target | text: Str {
  wages      | "w2*"
  interest   | "*1099*"
  march      | "chase*, March 2026"
  april      | "chase*, April 2026"
}

// No two of these are alike enough for one's correction to replace the other.
table Paper | text: Str {
  scan      | "scan001"
  form      | "w2 acme 1099"
  statement | "chase 2026-03"
}

data Sent { paper: Paper, mark: Mark, is_sent_late: Bool, target: Target?, is_rejected: Bool }
type Folder = List<Sent> where it.size <= 7

fn Sent.path(self, number: Int) -> Text {
  "{if @is_sent_late { "2027-02-10/" } else { "" }}{@paper.text}{@mark.text} ({number})"
}

fn Sent.decision(self, path: Str) -> Decision? {
  var decision = match @target {
    none => return if @is_rejected { reject(path) } else { none }
    some(:march) => give_days(path, "03-01", "03-31")
    some(:april) => give_days(path, "04-01", "04-30")
    some(document) => assign(path, document.text)
  }

  if @is_rejected { decision.reject = "it's torn" }
  decision
}

fn Sent.is_assigned(self) -> Bool { @target is not none and not @is_rejected }

// The item that its own decision names, or else those of the rejected files that it's a copy of.
fn Sent.items(self, files: [Sent]) -> List<Text> {
  rejected =
    files.filter(other => other.is_rejected and other.paper == @paper and other.mark == @mark)
  targets: List<Target> = if @target is some(own) {
    [own]
  } else {
    rejected.filter_map(other => other.target)
  }

  targets.map(target => Text(target.text.cut(',').0))
}

fn Sent.is_paper_of(self, other: Sent, files: [Sent]) -> Bool {
  (ours, theirs) = (@items(files), other.items(files))
  @paper == other.paper
    and (@target == other.target or @target is none or other.target is none)
    and (ours.is_empty() or theirs.is_empty() or ours.any(item => theirs.has(item)))
}

fn Sent.replaces(self, other: Sent, files: [Sent]) -> Bool {
  @is_paper_of(other, files) and Int(@mark) > Int(other.mark)
}

test "any mix of decisions, copies and corrections keeps to the rules" (drawn: Folder) {
  // The checklist is refused if a document has two assigned files.
  var files = List<Sent>()
  for sent in drawn {
    is_second = sent.is_assigned()
      and sent.target is some(:wages | :interest)
      and files.any(other => other.is_assigned() and other.target == sent.target)
    files.push(if is_second { Sent { ..sent, target: none } } else { sent })
  }

  paths = List.filled_by(files.size, at => files[at].path(at))
  decisions = List.filled_by(files.size, at => files[at].decision(paths[at]))
  lines = outcomes(decisions.filter_map(decision => decision), paths)
  targets = files.map(sent => {
    sent.target
      else files.first_where(other => other.is_assigned() and sent.replaces(other, files))?.target
  })

  for at, sent in files {
    line = lines[at]
    counts = line.starts_with("counts")
    expect line.starts_with("is replaced") == files.any(other => other.replaces(sent, files))
    expect line.ends_with(" Assigned.") == (counts and sent.is_assigned())
    expect not (counts and sent.is_rejected)
    for earlier, other in files[..at] {
      expect not (counts
        and lines[earlier].starts_with("counts")
        and sent.is_paper_of(other, files))
    }

    target = targets[at] else continue
    if sent.is_rejected or line.starts_with("is replaced") { continue }
    if line.starts_with("seems to be a copy") {
      kept = paths.find_where(path => line.contains("\"{path}\"")) else panic("it names a file")
      expect if sent.is_assigned() { files[kept].is_assigned() } else { targets[kept] is not none }
      continue
    }

    // It counts for just its target, unless a file with as good a claim does.
    expect lines.find_where(each => each.starts_with("counts as {target.text}.")) is some(holder)
      and targets[holder] == target
      and (holder == at or line == "isn't needed.")
  }
}

test "a rejected file is treated just as an empty one is" (files: Folder) {
  paths = List.filled_by(files.size, at => files[at].path(at)) + each([], ["chase Jan-Dec 2026"])
  var emptied = copy paths, decisions = List<Decision>()
  for at, sent in files {
    if not sent.is_rejected { continue }
    emptied[at] = "empty/{paths[at]}"
    decisions.push(reject(paths[at]))
  }

  printed = outcomes(decisions, paths) + [request_for(decisions, paths)]
  expect printed.map(text => text.replace("can't be used: it's torn", "is empty"))
    == outcomes([], emptied) + [request_for([], emptied)]
}

type Place = Int where 0 <= it <= 1

fn scan_with_day(mark: Str, day: Str, place: Int) -> Text {
  var words: List<Text> = ["scan001", mark]
  words.insert(place, day)
  words.join(" ")
}

test "a decided paper's correction is treated the same, wherever it gives the day it was made" (
  target: Target,
  first_is_rejected: Bool,
  first_is_dated: Bool,
  is_rejected: Bool,
  places: (Place, Place),
) {
  // A day in the name of an account's own file is when the statement closed.
  is_dated = first_is_dated and target is :wages | :interest
  decided = Sent {
    paper: :scan,
    mark: :original,
    is_sent_late: false,
    target,
    is_rejected: first_is_rejected,
  }

  var explained = List<Text>()
  for (first_place, later_place) in [(2, 2), (Int(places.0), Int(places.1))] {
    earlier = if is_dated { scan_with_day("v2", "2027-01-20", first_place) } else { "scan001" }
    later = scan_with_day("corrected", "2027-02-10", later_place)
    var decisions: List<Decision> = [decided.decision(earlier) else panic("it has a target")]
    if is_rejected { decisions.push(reject(later)) }

    lines = outcomes(decisions, [earlier, later])
    expect lines[0] == "is replaced by \"{later}\"."
    explained.push(lines[1])
  }

  // With no days to take over, a statement goes by its own.
  if not (decided.is_rejected and decided.target is some(:march | :april)) {
    expect explained[0] == explained[1]
  }
}
