// Makes up papers, files them as a client might, and checks which of them count against what the
// papers really are.
import time { Date }
import ./checklist { Client }
import ./drawn { ClearSpelling, DayOfYear, Mark, PaddedSpelling, PaperYear, Separator, day_in }
import ./helpers { client, uploads_of }
import ./readings { identify }
import ./review { review }
import ./uploads { File }
import ./words { Year }

// Returns the paths of the files that fill a document.
fn counted(client: Client, paths: List<Text>) -> List<Text> {
  found = review(client, 2026, uploads_of(client, Set.of(paths).keys()))
  found.holders.filter_map(holder => found.uploads[try holder].file.path)
}

type Owner = ann | bob

// Where a path gives the day that its file was sent.
type Layout = above_owner | below_owner | after_owner | after_year | below_another_day

data Delivery {
  owner: Owner,
  mark: Mark,
  sent: DayOfYear?,
  layout: Layout,
  spelling: ClearSpelling,
  is_empty: Bool,
}

type Deliveries = List<Delivery> where it.size <= 8

fn Delivery.folder(self) -> Text {
  sent = @sent else return @owner.name
  day = @spelling.text_of(day_in(2027, sent))
  match @layout {
    :above_owner => "{day}/{@owner.name}"
    :below_owner => "{@owner.name}/{day}"
    :after_owner => "{@owner.name} {day}"
    :after_year => "2026 {day}/{@owner.name}"
    :below_another_day => "2027-07-01/{@owner.name}/{day}"
  }
}

fn Delivery.path(self) -> Text {
  name = "{@folder()}/W2{@mark.text}"
  if @is_empty { "empty/{name}.jpg" } else { "{name}.pdf" }
}

test "a paper counts once, in the last whole copy of its latest revision, whenever each was sent" (
  deliveries: Deliveries,
) {
  paths = counted(client(["*w2*", "*w2*", "*w2*"]), deliveries.map(delivery => delivery.path()))
  for owner in Owner.all {
    own = deliveries.filter(delivery => delivery.owner == owner)
    latest = own.map(delivery => Int(delivery.mark)).max()
    whole = own.filter(delivery => Int(delivery.mark) == latest and not delivery.is_empty)
    last_day = whole.filter_map(delivery => delivery.sent).max()
    wanted = whole.filter(delivery => delivery.sent == last_day).map(delivery => delivery.path())

    chosen = paths.filter(path => path.contains(owner.name))
    expect chosen.size == min(wanted.size, 1) and chosen.all(path => wanted.has(path))
  }
}

type Filing = bare | nested | under_another_year | above_a_day | beside_a_day

fn Filing.folder(self, year: PaperYear) -> Text {
  match self {
    :bare => "{year}"
    :nested => "Taxes {year}/jobs"
    :under_another_year => "2026/{year} papers"
    :above_a_day => "{year}/2027-01-20"
    :beside_a_day => "{year} {year}-12-31"
  }
}

test "a form that's filed under its year, and named with a later date, fills just that year's item" (
  year: PaperYear,
  wanted: PaperYear,
  filing: Filing,
  issued: DayOfYear,
  spelling: ClearSpelling,
  mark: Mark,
) {
  day = day_in(year + 1, issued)
  written = each(
    spelling.text_of(day),
    "{day.year_month()}",
    "{day.month}-{day.day}-{day.year}",
    "{day} 10.15.32",
  )
  name = each("W2 {written}{mark.text}", "W2{mark.text} {written}")

  var ann = client(["*w2*"], each([], ["*w2*"]))
  ann.documents[0].year = wanted
  expect counted(ann, ["{filing.folder(year)}/{name}.pdf"]).is_empty() == (year != wanted)
}

type Place = Int where 0 <= it <= 3

// A bill as it was first issued, or as it was revised in its own year or the next.
data Bill { revised: (Bool, DayOfYear)?, spelling: ClearSpelling, year_place: Place }
type Bills = List<Bill> where 1 <= it.size <= 5

fn Bill.path(self, year: PaperYear, mark: Str) -> Text {
  var words: List<Text> = ["property", "tax"]
  if @revised is some((is_next_year, day)) {
    words.push(
      "{mark} {@spelling.text_of(day_in(if is_next_year { year + 1 } else { year }, day))}"
    )
  }

  words.insert(@year_place % (words.size + 1), "{year}")
  words.join(" ") + ".pdf"
}

test "only the last revision of a bill counts, whichever year each was made in" (
  bills: Bills,
  year: PaperYear,
) {
  mark = each("revised", "corrected on", "v2")
  var ann = client(["*tax*", "*tax*"])
  for edit document in ann.documents { document.year = year }

  last_day = bills.filter_map(bill => bill.revised).max()
  latest = bills.filter(bill => bill.revised == last_day).map(bill => bill.path(year, mark))
  expect counted(ann, bills.map(bill => bill.path(year, mark))) is [only] and latest.has(only)
}

test "a statement with any year beside its one day covers nothing, and is asked about" (
  month: time.Month,
  number: time.Day,
  spelling: PaddedSpelling,
  other_year: Year,
) {
  day = spelling.text_of(Date { year: 2026, month, day: 1 }.with_day(number))
  (year, between) = (each(2026, other_year), each(" ", "_", "-"))
  path = each("chase {year}{between}{day}.pdf", "chase {day}{between}{year}.pdf")

  var ann = client([], ["chase*"])
  ann.accounts[0].closes = :monthly
  expect review(ann, 2026, uploads_of(ann, [path])).outcomes == [:unused(:undated)]
}

// What may stand beside a year or a day, which goes in place of the #.
table Clutter    | text: Str {
  nothing        | "#"
  digit_before   | "Fund 2 #"
  digit_after    | "#_1"
  number_after   | "# 12"
  time_after     | "# 10.15.22"
  time_before    | "10.11.12 #"
  time_like_year | "#_2045"
  recipient      | "# to Bob"
  word           | "received #"
}

type EarlierYear = Int where 2024 <= it <= 2025

test "a paper that's named with its year and a later day fills just that year's item" (
  year: EarlierYear,
  saved: DayOfYear,
  spelling: PaddedSpelling,
  by_year: Clutter,
  by_day: Clutter,
) {
  stated = by_year.text.replace("#", "{year}")
  day = by_day.text.replace("#", spelling.text_of(day_in(year + 1, saved)))
  name = each("{stated} {day}", "{day} {stated}", "{stated} - {day}")
  path = each("W2 {name}.pdf", "{name}/W2.pdf", "2023/W2 {name}.pdf")

  // "2024 12" is a month, and a name with only dates takes its folder's year.
  if path.starts_with("2023/") and (name.contains("{year} 12") or name.contains(" 12 {year}")) {
    return
  }

  var ann = client(["*w2*"], each([], ["*w2*"]))
  for wanted in [year, year + 1] {
    ann.documents[0].year = wanted
    expect counted(ann, [path]).has(path) == (wanted == year)
  }
}

type LaterVersion = Int where 2 <= it <= 99

test "a statement is replaced by its later version, whatever whole date follows the number" (
  number: LaterVersion,
  is_padded: Bool,
  closed: DayOfYear,
  spelling: PaddedSpelling,
  before: Separator,
  after: Separator,
) {
  day = day_in(2026, closed)
  dates = each(spelling.text_of(day), "{day.year_month()}", "{spelling.text_of(day)} to 2027-01-31")
  digits = if is_padded { number.zero_pad(2) } else { "{number}" }
  between = if after is :nothing { " - " } else { after.text }
  paths: List<Text> = [
    "chase {dates}.pdf",
    "chase {each("v", "rev")}{before.text}{digits}{between}{dates}.pdf",
  ]

  var ann = client([], ["chase*"])
  ann.accounts[0].closes = :monthly
  uploads = identify(paths.map(path => File { path }), ann, 2026, spelling.date_order())
  [:covers(offer)] = review(ann, 2026, uploads[..1]).outcomes else panic("it counts by itself")

  // "rev 2-15 Jan 2026" may be for January 2 to 15, so it's asked about.
  may_be_first_day = before is not :nothing | :dash
    and after is :dash
    and number < day.day
    and spelling.month is not :digits
    and dates.starts_with("{day.day.zero_pad(2)} ")
  found = review(ann, 2026, uploads)
  expect (found.uploads[0].file.path, found.outcomes)
    == if may_be_first_day {
      (paths[0], [:covers(offer), :unused(:undated)])
    } else {
      (paths[1], [:covers(offer), :unused(:superseded(0))])
    }
}

type WholeVersion = Int where 0 <= it <= 999
type Digit = Int where 0 <= it <= 9
type Width = Int where 1 <= it <= 3
type VersionWord = v | ver | version | rev

data Version {
  word: VersionWord,
  separator: Separator,
  whole: WholeVersion,
  width: Width,
  tenth: Digit?,
}

fn Version.text(self) -> Text {
  whole = "{@word.name}{@separator.text}{@whole.zero_pad(@width)}"
  if @tenth is some(digit) { "{whole}.{digit}" } else { whole }
}

// A name with no version is the first.
fn order_of(version: Version?) -> (Int, Int) { (version?.whole else 1, version?.tenth else 0) }

type Versions = List<Version?> where 1 <= it.size <= 5

test "of a paper's versions, just the highest counts" (versions: Versions) {
  name = each(
    "W2 #.pdf",
    "W2 # 2026.pdf",
    "W2 # Dec 2026.pdf",
    "W2-#-Dec-2026.pdf",
    "W2 # 12-2026.pdf",
    "W2 # corrected.pdf",
    "taxes #/W2.pdf",
    "chase 2026-03 #.pdf",
    "chase # 2026-03.pdf",
    "chase_#_Q1_2026.pdf",
    "chase # March 31 2026.pdf",
    "chase # 03-31-2026.pdf",
  )

  // "rev 02 2026" is February, which README.md gives as a limit.
  is_month = versions.any(each => {
    each is some(version)
      and version.separator is not :nothing
      and version.tenth is none
      and 1 <= version.whole <= 12
      and version.whole.zero_pad(version.width).size == 2
  })

  if is_month and name == "W2 # 2026.pdf" { return }

  paths = versions.map(version => name.replace("#", version?.text() else ""))

  var ann = client(["*w2*", "*w2*"], ["chase*", "chase*"])
  for edit account in ann.accounts { account.closes = :monthly }
  found = review(ann, 2026, uploads_of(ann, Set.of(paths).keys()))

  expect found.outcomes.count(outcome => outcome is not :unused(_)) == 1
  for file, upload in found.uploads {
    version = versions[paths.find(upload.file.path) else panic("it was uploaded")]
    expect (found.outcomes[file] is :unused(:superseded(_)))
      == versions.any(other => order_of(other) > order_of(version))
  }
}
