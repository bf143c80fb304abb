// Checks that a document's latest correction counts, wherever its name says when it was made.
import server/scenarios
import ./command { one_w2, printed_for, run_for, two_w2s }
import ./drawn { ClearSpelling, DayOfYear, Gap, PaperYear, Payer, day_in }
import ./helpers { asking_for, client, counted_paths, date, uploads_of }
import ./review { review }

test "a correction that starts with its day replaces the original" with scenarios {
  paths: List<Text> = ["W2 Acme 2026.pdf", "2027-02-10 W2 Acme corrected.pdf"]
  expect printed_for(one_w2, paths, "--explain") == """
    "2027-02-10 W2 Acme corrected.pdf" counts as W-2.
    "W2 Acme 2026.pdf" is replaced by "2027-02-10 W2 Acme corrected.pdf".

    """
}

test "the original of a dated correction doesn't fill a second item" with scenarios {
  paths: List<Text> = ["2027-01-20 W2 Acme 2026.pdf", "2027-02-10 W2 Acme 2026 corrected.pdf"]
  expect printed_for(two_w2s, paths) == asking_for("""
    - Second W-2
        ("2027-01-20 W2 Acme 2026.pdf" is replaced by "2027-02-10 W2 Acme 2026 corrected.pdf".)
        ("2027-02-10 W2 Acme 2026 corrected.pdf" counts as First W-2.)
    """)
}

test "a dated correction that's empty is asked for again" with scenarios {
  paths: List<Text> = ["W2 Acme 2026.pdf", "empty/W2 Acme 2027-02-10 corrected.pdf"]
  expect printed_for(one_w2, paths) == asking_for("""
    - W-2
        ("W2 Acme 2026.pdf" is replaced by "W2 Acme 2027-02-10 corrected.pdf".)
        ("W2 Acme 2027-02-10 corrected.pdf" is empty.)
    """)
}

test "an unfinished correction replaces just what the whole file would" with scenarios {
  items = `
    "documents": [{"name": "First", "patterns": ["w2*.pdf"]}, {"name": "Second", "patterns": ["w2*.pdf"]}]
    `
  correction = "w2 corrected.pdf.{each("crdownload", "part")}"
  expect printed_for(items, ["w2.pdf", "w2 spouse.pdf", correction], "--explain") == """
    "{correction}" is a download that didn't finish.
    "w2 spouse.pdf" counts as First. It also matches Second.
    "w2.pdf" is replaced by "{correction}".

    """
}

test "a correction that matches no pattern is read as its original is" with scenarios {
  items = `
    "documents": [{"name": "W-2", "patterns": ["w2*"]}],
    "accounts": [{"name": "Chase", "patterns": ["chase*"], "closes": "monthly"}]
    `
  paths: List<Text> = [
    "w2 acme 2026.pdf",
    "2027-02-10 w2 acme corrected.pdf",
    "2025/chase 2026-01-14.pdf",
    "2025/2026-01-14 chase corrected.pdf",
  ]
  expect printed_for(items, paths, "--explain") == """
    "2025/2026-01-14 chase corrected.pdf" counts as Chase, December 15, 2025 through January 14, 2026.
    "2025/chase 2026-01-14.pdf" is replaced by "2025/2026-01-14 chase corrected.pdf".
    "2027-02-10 w2 acme corrected.pdf" counts as W-2.
    "w2 acme 2026.pdf" is replaced by "2027-02-10 w2 acme corrected.pdf".

    """
}

test "a later year, or a statement's later day, isn't when a correction was made" with scenarios {
  items = `
    "documents": [{"name": "W-2", "patterns": ["*w2*"]}],
    "accounts": [{"name": "Visa", "patterns": ["*visa*"], "closes": "monthly", "from": "2026-12-20"}]
    `
  paths: List<Text> = [
    "W2 Acme 2026.pdf",
    "W2 Acme 2027 corrected.pdf",
    "visa 2027-01-14.pdf",
    "visa 2027-01-14 corrected.pdf",
  ]
  expect printed_for(items, paths, "--explain") == """
    "W2 Acme 2026.pdf" counts as W-2.
    "W2 Acme 2027 corrected.pdf" seems to be for other dates.
    "visa 2027-01-14 corrected.pdf" counts as Visa, December 15, 2026 through January 14, 2027.
    "visa 2027-01-14.pdf" is replaced by "visa 2027-01-14 corrected.pdf".

    """
}

table LaterMark | text: Str {
  corrected     | "corrected"
  amended       | "Amended"
  second        | "corrected 2"
  v2            | "v2"
  rev3          | "rev 3"
}

// What all of a client's names start with, whether or not they're corrections.
table Prefix | text: Str {
  nothing    | ""
  employer   | "Corrections Dept "
  updated    | "updated/"
  version    | "taxes v3/"
  dated      | "Amended 2027-06-30/"
}

type Place = Int where 0 <= it <= 4

// A W-2 as it was first sent, or a correction that was made some weeks after the W-2's year.
data Sending {
  payer: Payer,
  weeks_later: u8?,
  has_year: Bool,
  mark_place: Place,
  day_place: Place,
  spelling: ClearSpelling,
  separator: Gap,
}

type Sendings = List<Sending> where it.size <= 6

// Only the tax year may be left out of a name.
fn Sending.path(self, year: PaperYear, prefix: Prefix, mark: LaterMark) -> Text {
  has_year = @has_year or year < 2026
  var words: List<Text> = ["W2", @payer.name]
  if has_year { words.push("{year}") }
  if @weeks_later is some(weeks) {
    day = date("{year + 1}-01-01").plus_days(7 * Int(weeks)) else panic("that's within five years")
    written = @spelling.text_of(day)

    // "corrected 2-2026" reads two ways, as its number could be a month, so it follows the year.
    place = @mark_place % (words.size + 1)
    is_unclear = mark is :second and @separator is :dash and place == 2 and has_year
    words.insert(if is_unclear { 3 } else { place }, mark.text)
    words.insert(@day_place % (words.size + 1), written)
  }

  prefix.text + words.join(@separator.text) + ".pdf"
}

test "only a payer's latest W-2 counts, wherever its name says when it was made" (
  sendings: Sendings,
  year: PaperYear,
  prefix: Prefix,
  mark: LaterMark,
) {
  var ann = client(["*w2*", "*w2*", "*w2*"])
  for edit document in ann.documents { document.year = year }
  paths = Set.of(sendings.map(sending => sending.path(year, prefix, mark))).keys()
  found = review(ann, 2026, uploads_of(ann, paths))
  counted = found.holders.filter_map(holder => found.uploads[try holder].file.path)

  for payer in Payer.all {
    sent = sendings.filter(sending => sending.payer == payer)
    latest = sent.filter_map(sending => sending.weeks_later).max()
    own = counted.filter(path => path.contains(payer.name))
    expect own.size == min(sent.size, 1)
    expect own.all(
      path => sent.any(each => each.weeks_later == latest and each.path(year, prefix, mark) == path)
    )
  }
}

// Corrections that were made in the tax year.

test "the later of two corrections counts, though both were made in the paper's year"
    with scenarios {
  items = `"documents": [{"name": "Property tax", "patterns": ["*property*"]}]`
  paths: List<Text> = [
    "property tax 2026.pdf",
    "property tax 2026 revised 2026-10-01.pdf",
    "property tax 2026 revised 2026-11-15.pdf",
  ]
  expect printed_for(items, paths, "--explain") == """
    "property tax 2026 revised 2026-10-01.pdf" is replaced by "property tax 2026 revised 2026-11-15.pdf".
    "property tax 2026 revised 2026-11-15.pdf" counts as Property tax.
    "property tax 2026.pdf" is replaced by "property tax 2026 revised 2026-11-15.pdf".

    """
}

test "the later of two corrections counts, where the names give an earlier year" with scenarios {
  items = `"documents": [{"name": "Return", "patterns": ["return*"], "year": 2025}]`
  paths: List<Text> = ["return 2025 amended 2026-06-10", "return 2025 amended 2026-09-01"]
  expect printed_for(items, paths, "--explain") == """
    "return 2025 amended 2026-06-10" is replaced by "return 2025 amended 2026-09-01".
    "return 2025 amended 2026-09-01" counts as Return.

    """
}

test "an earlier year's correction that may have lost to its original is reported" with scenarios {
  list = `
    {"year": 2026, "clients": [{"name": "Ann", "folder": "ann", "documents": [
      {"name": "Return", "patterns": ["return*"], "year": 2025}]}]}
    `
  warning = "missing-papers: check a correction from Ann:"
  expect run_for(list, ["return 2025", "return amended 2026-06-10"]).stderr
    == "{warning} \"return amended 2026-06-10\" seems to be for other dates.\n"
}

type YearPlace = Int where 0 <= it <= 3

// A bill as it was first issued, or as it was revised in its own year or the next.
data Bill { revised: (Bool, DayOfYear)?, spelling: ClearSpelling, year_place: YearPlace }
type Bills = List<Bill> where 1 <= it.size <= 5

fn Bill.path(self, year: PaperYear, mark: Str) -> Text {
  var words: List<Text> = ["property", "tax"]
  if @revised is some((is_next_year, day)) {
    words.push(
      "{mark} {@spelling.text_of(day_in(if is_next_year { year + 1 } else { year }, day))}"
    )
  }

  words.insert(@year_place % (words.size + 1), "{year}")
  words.join(" ") + ".pdf"
}

test "only the last revision of a bill counts, whichever year each was made in" (
  bills: Bills,
  year: PaperYear,
) {
  mark = each("revised", "corrected on", "v2")
  var ann = client(["*tax*", "*tax*"])
  for edit document in ann.documents { document.year = year }

  last_day = bills.filter_map(bill => bill.revised).max()
  latest = bills.filter(bill => bill.revised == last_day).map(bill => bill.path(year, mark))
  expect counted_paths(ann, bills.map(bill => bill.path(year, mark))) is [only] and latest.has(only)
}
