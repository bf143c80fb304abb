// Checks decisions that give a statement its days: what it covers, and what it replaces or is
// replaced by.
import server/scenarios { CommandResult }
import ./checklist { Decision }
import ./command {
  chase_only, checking, list_with, one_account, printed_for, run_for, warning_across_folders,
  with_decisions,
}
import ./decisions { deciding, give_days, outcomes }
import ./drawn { Mark }
import ./helpers { asking_for, uploads_of }

const for_march = `"item": "Chase", "from": "2026-03-01", "to": "2026-03-31"`

// What it covers.

test "a file that's given days never reaches back, but the next may reach back to it"
    with scenarios {
  decisions = `
    {"file": "statement.pdf", "item": "Chase", "from": "2026-01-01", "to": "2026-01-28"},
    {"file": "statement (1).pdf", "item": "Chase", "from": "2026-01-31", "to": "2026-02-27"},
    {"file": "eStmt 2026-04-30.pdf", "item": "Chase"}
    `
  items = with_decisions(one_account("Chase", `"closes": "monthly"`), decisions)
  paths: List<Text> = [
    "statement.pdf",
    "statement (1).pdf",
    "chase 2026-03-31.pdf",
    "eStmt 2026-04-30.pdf",
  ]
  expect printed_for(items, paths, "--explain") == """
    "chase 2026-03-31.pdf" counts as Chase, February 28, 2026 through March 31, 2026.
    "eStmt 2026-04-30.pdf" counts as Chase, April 2026. Assigned.
    "statement (1).pdf" counts as Chase, January 31, 2026 through February 27, 2026. Assigned.
    "statement.pdf" counts as Chase, January 1, 2026 through January 28, 2026. Assigned.

    """
}

test "a file covers just the day that it's given, whatever its name and its account's cycle" {
  (path, item) =
    (each("scan", "chase 2025", "chase Q1 2026", "ally 2026-03-31"), each("chase*", "ally*"))
  expect outcomes([give_days(path, "03-31", "03-31", item)], [path, "chase 2026-03-28"])[0]
    == "counts as {item}, March 31, 2026. Assigned."
}

test "an assigned statement that adds no day isn't marked" {
  expect outcomes([give_days("a", "03-01", "03-31"), give_days("b", "01-01", "03-31")], ["a", "b"])
    == ["isn't needed.", "counts as chase*, January through March 2026. Assigned."]
}

// Its corrections and copies.

test "a correction that's given days replaces the statement for those days" with scenarios {
  items = with_decisions(chase_only, `{"file": "chase corrected.pdf", ` + for_march + "}")
  paths: List<Text> = ["chase 2026-03.pdf", "chase 2026-04.pdf", "chase corrected.pdf"]
  expect printed_for(items, paths, "--explain") == """
    "chase 2026-03.pdf" is replaced by "chase corrected.pdf".
    "chase 2026-04.pdf" counts as Chase, April 2026.
    "chase corrected.pdf" counts as Chase, March 2026. Assigned.

    """
}

test "a correction in another folder is warned of by the days that a file is given" with scenarios {
  items = with_decisions(chase_only, `{"file": "old/chase March", ` + for_march + "}")
  correction = each("new/chase 2026-03 corrected", "new/chase checking 2026-03 corrected")
  expect run_for(list_with(items), ["old/chase March", correction]).stderr
    .contains(warning_across_folders(correction, "old/chase March"))
}

test "a copy doesn't count once its twin is replaced by the days it was given" with scenarios {
  decision =
    `{"file": "chase 2026-05.pdf", "item": "Chase", "from": "2026-06-01", "to": "2026-06-30"}`
  paths: List<Text> = ["chase 2026-05.pdf", "chase 2026-05 (1).pdf", "chase 2026-06 corrected.pdf"]
  expect printed_for(with_decisions(chase_only, decision), paths, "--explain") == """
    "chase 2026-05 (1).pdf" is replaced by "chase 2026-06 corrected.pdf".
    "chase 2026-05.pdf" is replaced by "chase 2026-06 corrected.pdf".
    "chase 2026-06 corrected.pdf" counts as Chase, June 2026.

    """
}

test "a replaced file's copy leaves the month in its name to be asked for" with scenarios {
  decision =
    `{"file": "chase 2026-05.pdf", "item": "Chase", "from": "2026-06-01", "to": "2026-06-30"}`
  items = with_decisions(one_account("Chase", `"from": "2026-05-01", "to": "2026-06-30"`), decision)
  paths: List<Text> = ["chase 2026-05.pdf", "chase 2026-05 (1).pdf", "chase 2026-06 corrected.pdf"]
  expect run_for(list_with(items), paths) == CommandResult {
    stdout: asking_for("- Chase, statements covering:\n    May 2026"),
    stderr: checking(`"chase 2026-06 corrected.pdf" takes over Chase from "chase 2026-05.pdf".`),
  }
}

test "a copy isn't lost to another year's correction, which replaces its twin by name" {
  paths: List<Text> = ["chase 2026", "chase", "chase 2025 corrected"]
  expect outcomes([give_days("chase", "04-01", "04-30")], paths)[0] == outcomes([], paths)[0]
}

test "one file's days don't make two others one paper" {
  paths: List<Text> = ["chase June 5", "chase v2", "chase 2025"]
  expect outcomes([give_days(paths[2], "04-01", "04-30")], paths)[0] == outcomes([], paths)[0]
}

test "a correction that has its own original leaves alone a file that's given the same days" {
  paths: List<Text> = ["chase 2026-04", "chase savings 2026-04", "chase savings 2026-04 corrected"]
  expect outcomes([give_days(paths[0], "04-01", "04-30")], paths)[0]
    == "counts as chase*, April 2026. Assigned."
}

type Wording = chase | chase_savings | bank | bank_savings
type Dates = nothing | year | last_year | unclear | march | april
type Given = march | april

fn Given.decision(self, path: Str) -> Decision {
  if self is :march { give_days(path, "03-01", "03-31") } else { give_days(path, "04-01", "04-30") }
}

data Statement { wording: Wording, dates: Dates, mark: Mark, given: Given? }
type Statements = List<Statement> where it.size <= 8

fn Statement.has_other_days_than(self, other: Statement) -> Bool {
  @given is some(ours) and other.given is some(theirs) and ours != theirs
}

// Its number only makes it a copy.
fn Statement.path(self, number: Int) -> Text {
  dates = ["", "2026", "2025", "June 5", "2026-03", "April 2026"][Int(@dates)]
  "{@wording.name} {dates}{@mark.text} ({number})"
}

test "a file also replaces, and is replaced, as it would be if it were renamed with its days" (
  statements: Statements,
) {
  var paths = List<Text>(), new_paths = List<Text>(), decisions = List<Decision>()
  for at, statement in statements {
    paths.push(statement.path(at))
    var renamed = statement
    if statement.given is some(month) {
      decisions.push(month.decision(paths[at]))
      renamed.dates = if month is :march { :march } else { :april }
    }

    new_paths.push(renamed.path(at))
  }

  decided = uploads_of(deciding(decisions), paths)
  (plain, renamed) = (uploads_of(deciding([]), paths), uploads_of(deciding([]), new_paths))
  files = List.filled_by(statements.size, at => at)
  corrections = files.map(b => files.filter(a => {
    has_days = statements[a].given is not none or statements[b].given is not none
    not statements[a].has_other_days_than(statements[b])
      and (plain[a].corrects(plain[b]) or (has_days and renamed[a].corrects(renamed[b])))
  }))

  for b, earlier in statements {
    // A copy that would be the last one left is replaced by the days given to its first twin.
    twins =
      files.filter(at => statements[at].given is not none and plain[at].is_whole_copy_of(plain[b]))
    is_left = earlier.given is none
      and corrections[b].is_empty()
      and twins.all(at => not corrections[at].is_empty())
    expected = if is_left and twins.first() is some(twin) {
      corrections[twin].filter(a => renamed[a].corrects(renamed[twin]))
    } else {
      corrections[b]
    }

    for a, later in statements {
      expect decided[a].corrects(decided[b]) == expected.has(a)
      expect decided[a].is_whole_copy_of(decided[b])
        == (not later.has_other_days_than(earlier) and plain[a].is_whole_copy_of(plain[b]))
    }
  }
}

test "a second download of a file that's given days never counts, whatever else is sent" (
  first: Statement,
  given: Given,
  others: Statements,
) {
  again = Statement { ..first, given: none }
  correction = Statement { ..again, dates: each(Dates.all), mark: :corrected }
  statements = [Statement { ..first, given }, again, correction] + others
  paths = List.filled_by(statements.size, at => statements[at].path(at))
  decisions = List.filled_by(statements.size, at => statements[at].given?.decision(paths[at]))
  expect not outcomes(decisions.filter_map(decision => decision), paths)[1].starts_with("counts")
}
