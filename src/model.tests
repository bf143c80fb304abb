// Makes up papers, gives them names in several styles, and compares the request with one that's
// worked out from the papers themselves.
import time { Date }
import ./checklist { Cycle }
import ./drawn { ClearSpelling, Gap, PaperYear }
import ./helpers { asked_for, client, date, uploads_of }
import ./letter { request }
import ./periods { Period }
import ./review { Outcome, review }

type Style = Int where 0 <= it <= 2
type Revision = Int where 0 <= it <= 2

fn mark(revision: Revision) -> Str { ["", " corrected", " Corrected 2"][revision] }

type Form = wages | interest | pension
type Payer = acme | globex
data Paper { form: Form, payer: Payer, revision: Revision, style: Style, is_last_year: Bool }
type Papers = List<Paper> where it.size <= 8

fn Paper.path(self) -> Text {
  year = if @is_last_year { 2025 } else { 2026 }
  match @style {
    0 => "{@form.name} {@payer.name} {year}{mark(@revision)}.pdf"
    1 => "{year}/{@payer.name.upper_ascii()}_{@form.name}{mark(@revision)} (1).jpg"
    else => "{mark(@revision)} {@form.name} from {@payer.name}-{year}.PDF"
  }
}

const wanted: List<Text> = ["wages", "acme", "wages", "globex", "interest"]

fn most_filled(items: [Text], papers: List<(Form, Payer)>) -> Int {
  item = items.first() else return 0
  var most = most_filled(items[1..], papers)
  for (form, payer) in papers {
    if item != form.name and item != payer.name { continue }
    most = max(most, 1 + most_filled(items[1..], papers.filter(other => other != (form, payer))))
  }

  most
}

test "the most documents are filled, each by the latest copy of its own paper" (papers: Papers) {
  ann = client(wanted.map(word => "*{word}*"))
  paths = Set.of(papers.map(paper => paper.path())).keys()
  found = review(ann, 2026, uploads_of(ann, paths))

  current = papers.filter(paper => not paper.is_last_year)
  var used = Set<(Form, Payer)>(), missing = List<Text>()
  for item, holder in found.holders {
    file = holder else {
      missing.push("- *{wanted[item]}*")
      continue
    }

    paper = current.first_where(paper => paper.path() == found.uploads[file].file.path)
      else panic("last year's paper was used")
    expect wanted[item] == paper.form.name or wanted[item] == paper.payer.name
    expect not used.has((paper.form, paper.payer))
    expect not current.any(other => {
      other.form == paper.form and other.payer == paper.payer and other.revision > paper.revision
    })

    used.add((paper.form, paper.payer))
  }

  expect used.size == most_filled(wanted, current.map(paper => (paper.form, paper.payer)))
  expect asked_for(request(ann, 2026, found)) == missing
}

table LaterMark | text: Str {
  corrected     | "corrected"
  amended       | "Amended"
  second        | "corrected 2"
  v2            | "v2"
  rev3          | "rev 3"
}

// What all of a client's names start with, whether or not they're corrections.
table Prefix | text: Str {
  nothing    | ""
  employer   | "Corrections Dept "
  updated    | "updated/"
  version    | "taxes v3/"
  dated      | "Amended 2027-06-30/"
}

type Place = Int where 0 <= it <= 4

// A W-2 as it was first sent, or a correction that was made some weeks after the W-2's year.
data Sending {
  payer: Payer,
  weeks_later: u8?,
  has_year: Bool,
  mark_place: Place,
  day_place: Place,
  spelling: ClearSpelling,
  separator: Gap,
}

type Sendings = List<Sending> where it.size <= 6

// Only the tax year may be left out of a name.
fn Sending.path(self, year: PaperYear, prefix: Prefix, mark: LaterMark) -> Text {
  has_year = @has_year or year < 2026
  var words: List<Text> = ["W2", @payer.name]
  if has_year { words.push("{year}") }
  if @weeks_later is some(weeks) {
    day = date("{year + 1}-01-01").plus_days(7 * Int(weeks)) else panic("that's within five years")
    written = @spelling.text_of(day)

    // "corrected 2-2026" reads two ways, as its number could be a month, so it follows the year.
    place = @mark_place % (words.size + 1)
    is_unclear = mark is :second and @separator is :dash and place == 2 and has_year
    words.insert(if is_unclear { 3 } else { place }, mark.text)
    words.insert(@day_place % (words.size + 1), written)
  }

  prefix.text + words.join(@separator.text) + ".pdf"
}

test "only a payer's latest W-2 counts, wherever its name says when it was made" (
  sendings: Sendings,
  year: PaperYear,
  prefix: Prefix,
  mark: LaterMark,
) {
  var ann = client(["*w2*", "*w2*", "*w2*"])
  for edit document in ann.documents { document.year = year }
  paths = Set.of(sendings.map(sending => sending.path(year, prefix, mark))).keys()
  found = review(ann, 2026, uploads_of(ann, paths))
  counted = found.holders.filter_map(holder => found.uploads[try holder].file.path)

  for payer in Payer.all {
    sent = sendings.filter(sending => sending.payer == payer)
    latest = sent.filter_map(sending => sending.weeks_later).max()
    own = counted.filter(path => path.contains(payer.name))
    expect own.size == min(sent.size, 1)
    expect own.all(
      path => sent.any(each => each.weeks_later == latest and each.path(year, prefix, mark) == path)
    )
  }
}

type Bank = chase | ally
data Statement { bank: Bank, month: time.Month, is_quarter: Bool, revision: Revision, style: Style }

fn quarter_of(month: Int) -> Int { (month + 2) / 3 }

fn Statement.covers(self, month: Int) -> Bool {
  if @is_quarter { quarter_of(month) == quarter_of(@month) } else { month == @month }
}

fn Statement.path(self) -> Text {
  quarter = quarter_of(@month)
  months = time.month_names
  date = match (@is_quarter, @style) {
    (true, 0) => "Q{quarter} 2026"
    (true, 1) => "2026q{quarter}"
    (true, _) => "{months[3 * quarter - 3]}-{months[3 * quarter - 1][..3]} 2026"
    (false, 0) => "2026-{@month.zero_pad(2)}"
    (false, 1) => "2026{@month.zero_pad(2)}"
    (false, _) => "{months[@month - 1]} 2026"
  }

  "{@bank.name}_{date}{mark(@revision)}.pdf"
}

test "a request names just the months that no statement covers" (statements: List<Statement>) {
  var expected = List<Text>()
  for bank in Bank.all {
    is_missing = List.filled_by(14, month => {
      1 <= month <= 12 and not statements.any(each => each.bank == bank and each.covers(month))
    })

    if is_missing.has(true) { expected.push("- {bank.name}*, statements covering:") }
    var start = ""
    for month in 1..=12 {
      if not is_missing[month] { continue }
      name = time.month_names[month - 1]
      if not is_missing[month - 1] {
        start = if is_missing[month + 1] { "{name} through " } else { "" }
      }

      if not is_missing[month + 1] { expected.push("{start}{name} 2026") }
    }
  }

  ann = client([], ["chase*", "ally*"])
  paths = Set.of(statements.map(statement => statement.path())).keys()
  expect asked_for(request(ann, 2026, review(ann, 2026, uploads_of(ann, paths)))) == expected
}

type Arrival = whole | twice | empty | corrected | corrected_but_empty | named_by_month
type Drift = Int where -6 <= it <= 6
type Slot = Int where 0 <= it <= 4

// "chase ally" matches both accounts, and "chase letter" a document as well.
table Heading | text: Str {
  chase       | "chase"
  ally        | "ally"
  both        | "chase ally"
  letter      | "chase letter"
}

// A statement that closes near the end of a month or a quarter. Slot 0 is the last one of 2025.
data Closing { heading: Heading, slot: Slot, drift: Drift, arrival: Arrival }
type Closings = List<Closing> where it.size <= 12

fn end_of_slot(slot: Int, cycle: Cycle) -> Date {
  date("2025-12-31").plus_months(slot * cycle.months) else panic("that's before 2027")
}

fn Closing.day(self, cycle: Cycle) -> Date {
  end_of_slot(@slot, cycle).plus_days(@drift) else panic("that's before 2028")
}

// The file that should count comes first. Each statement has a number, so that it's its own paper.
fn Closing.paths(self, number: Int, cycle: Cycle) -> List<Text> {
  day = "{@day(cycle)}"
  name = "{@heading.text} no{100 + number} {if @arrival is :named_by_month { day[..7] } else { day[..] }}"
  match @arrival {
    :whole | :named_by_month => [name]
    :twice => [name, "{name} (1)"]
    :empty => ["empty/{name}"]
    :corrected => ["{name} corrected", name]
    :corrected_but_empty => ["empty/{name} corrected", name]
  }
}

fn Closing.days(self, cycle: Cycle, closing_days: [Int]) -> List<Int> {
  day = @day(cycle)
  month = day.year_month()
  if @arrival is :named_by_month { return days_between(month.first_day(), month.last_day()) }

  earlier = day.plus_months(-cycle.months) else panic("that's after 2024")
  start = if day == month.last_day() { earlier.year_month().last_day() } else { earlier }
  previous = closing_days.filter(other => other < day.day_number()).max() else start.day_number()
  is_near = 1 <= start.day_number() - previous <= 7
  after = if is_near { previous } else { start.day_number() }
  List.filled_by(day.day_number() - after, at => after + 1 + at)
}

fn days_between(first: Date, last: Date) -> List<Int> {
  first.through(last).map(day => Int(day.day_number()))
}

fn Period.days(self) -> List<Int> { List.filled_by(@day_count(), at => @first + at) }

test "an account lacks just the days that its run of closing dates leaves" (
  closings: Closings,
  cycle: Cycle,
) {
  var ann = client(["*letter*"], ["*chase*", "*ally*"])
  for edit account in ann.accounts {
    account.closes = cycle
    account.to = end_of_slot(3, cycle)
  }

  paths = List.filled_by(closings.size, at => closings[at].paths(at, cycle))
  found = review(ann, 2026, uploads_of(ann, paths.flat_map(each => each)))

  for account, bank in ["chase", "ally"] {
    // Which item an ambiguous file counts for is the program's choice.
    var own = List<(Closing, Outcome)>()
    for at, closing in closings {
      if closing.arrival is :empty | :corrected_but_empty { continue }
      file = found.uploads.find_where(upload => upload.file.path == paths[at][0])
        else panic("it was uploaded")
      outcome = found.outcomes[file]
      is_elsewhere =
        outcome is :fills(_) or (outcome is :covers(offer) and offer.account != account)
      if closing.heading.text.contains(bank) and not is_elsewhere { own.push((closing, outcome)) }
    }

    closing_days = own
      .filter(((closing, _)) => closing.arrival is not :named_by_month)
      .map(((closing, _)) => Int(closing.day(cycle).day_number()))
    var lacking = days_between(date("2026-01-01"), end_of_slot(3, cycle))
    for (closing, outcome) in own {
      days = closing.days(cycle, closing_days)
      if outcome is :covers(offer) { expect offer.period.days() == days }
      lacking.retain(day => not days.has(day))
    }

    expect found.gaps[account].flat_map(gap => gap.days()) == lacking
  }
}
