// Checks that a document only counts for its own year, wherever its name or its folder gives that.
import time
import server/scenarios
import ./command { printed_for }
import ./drawn { ClearSpelling, DayOfYear, Gap, Mark, PaddedSpelling, PaperYear, day_in }
import ./helpers { asking_for, client, counted_paths, uploads_of }
import ./review { review }

// A year in its name.

test "last year's paper doesn't count, whatever stands beside its year or its day" with scenarios {
  items = `
    "documents": [
      {"name": "W-2", "patterns": ["*w2*"]}, {"name": "K-1", "patterns": ["*k-1*"]},
      {"name": "Insurance", "patterns": ["*insurance*"]}, {"name": "Mortgage", "patterns": ["*1098*"]}]
    `
  paths: List<Text> = [
    "W2_2025_20260131_1.pdf",
    "W2 Acme 2025 2026-01-31 10.15.22.pdf",
    "W2 2025 to Bob 2026-01-31.pdf",
    "W2 Globex 2025 02-05-2026.pdf",
    "K-1 Fund 2 2025 received 2026-03-15.pdf",
    "insurance 2025-07-01 to 2026-06-30.pdf",
    "1098_2026_20270131_1.pdf",
  ]
  expect printed_for(items, paths) == asking_for("""
    - W-2
        ("W2 2025 to Bob 2026-01-31.pdf" seems to be for other dates.)
        ("W2 Acme 2025 2026-01-31 10.15.22.pdf" seems to be for other dates.)
        ("W2 Globex 2025 02-05-2026.pdf" seems to be for other dates.)
        ("W2_2025_20260131_1.pdf" seems to be for other dates.)
    - K-1
        ("K-1 Fund 2 2025 received 2026-03-15.pdf" seems to be for other dates.)
    """)
}

type YearPlace = before_date | after_date | apart | in_folder

// A W-2 has its own year in its name, and the date when it was saved, in the next year. Or it's in
// a folder that's named for a part of its own year.
test "a W-2 counts just if it's the tax year's, whatever date is beside its year" (
  year: PaperYear,
  place: YearPlace,
  month: time.Month,
  separator: Gap,
) {
  digits = month.zero_pad(2)
  name = time.month_names[month - 1]
  at = if place is :in_folder { year } else { year + 1 }
  saved = each(
    "{at}-{digits}-05",
    "{at}{digits}28",
    "{digits}.05.{at}",
    "{name} 5, {at}",
    "{at}-{digits}",
    "{name} {at}",
  )
  words: List<Text> = match place {
    :before_date => ["W2", "{year}", saved]
    :after_date => [saved, "{year}", "W2"]
    :apart => ["{year}", "W2", saved]
    :in_folder => ["Taxes", "{saved}/W2"]
  }

  ann = client(["*w2*"])
  found = review(ann, 2026, uploads_of(ann, [words.join(separator.text) + ".pdf"]))
  expect (found.holders == [0]) == (year == 2026)
}

// What may stand beside a year or a day, which goes in place of the #.
table Clutter    | text: Str {
  nothing        | "#"
  digit_before   | "Fund 2 #"
  digit_after    | "#_1"
  number_after   | "# 12"
  time_after     | "# 10.15.22"
  time_before    | "10.11.12 #"
  time_like_year | "#_2045"
  recipient      | "# to Bob"
  word           | "received #"
}

type EarlierYear = Int where 2024 <= it <= 2025

test "a paper that's named with its year and a later day fills just that year's item" (
  year: EarlierYear,
  saved: DayOfYear,
  spelling: PaddedSpelling,
  by_year: Clutter,
  by_day: Clutter,
) {
  stated = by_year.text.replace("#", "{year}")
  day = by_day.text.replace("#", spelling.text_of(day_in(year + 1, saved)))
  name = each("{stated} {day}", "{day} {stated}", "{stated} - {day}")
  path = each("W2 {name}.pdf", "{name}/W2.pdf", "2023/W2 {name}.pdf")

  // "2024 12" is a month, and a name with only dates takes its folder's year.
  if path.starts_with("2023/") and (name.contains("{year} 12") or name.contains(" 12 {year}")) {
    return
  }

  var ann = client(["*w2*"], each([], ["*w2*"]))
  for wanted in [year, year + 1] {
    ann.documents[0].year = wanted
    expect counted_paths(ann, [path]).has(path) == (wanted == year)
  }
}

// The year that it's filed under.

test "a form that's named for the day it was issued is for its folder's year" with scenarios {
  items = `
    "documents": [
      {"name": "W-2", "patterns": ["*w2*"]},
      {"name": "Old return", "patterns": ["*return*"], "year": 2025}],
    "accounts": [{"name": "Chase", "patterns": ["*chase*"], "closes": "monthly"}]
    `
  paths: List<Text> = [
    "2025/W2 2026-01-31.pdf",
    "2026/W2 2027-01-31.pdf",
    "2025/return 2026-04-15.pdf",
    "2025/chase 2026-01-14.pdf",
  ]
  expect printed_for(items, paths, "--explain") == """
    "2025/W2 2026-01-31.pdf" seems to be for other dates.
    "2025/chase 2026-01-14.pdf" counts as Chase, December 15, 2025 through January 14, 2026.
    "2025/return 2026-04-15.pdf" counts as Old return.
    "2026/W2 2027-01-31.pdf" counts as W-2.

    """
}

test "a year reaches down through other folders, but not past a file's own year" with scenarios {
  items = `
    "documents": [
      {"name": "W-2", "patterns": ["*w2*"]}, {"name": "Mortgage", "patterns": ["*mortgage*"]}]
    `
  paths: List<Text> = ["Taxes 2025/jobs/W2 2026-01-31.pdf", "Taxes 2025/mortgage 2026.pdf"]
  expect printed_for(items, paths) == asking_for("""
    - W-2
        ("Taxes 2025/jobs/W2 2026-01-31.pdf" seems to be for other dates.)
    """)
}

type Filing = bare | nested | under_another_year | above_a_day | beside_a_day

fn Filing.folder(self, year: PaperYear) -> Text {
  match self {
    :bare => "{year}"
    :nested => "Taxes {year}/jobs"
    :under_another_year => "2026/{year} papers"
    :above_a_day => "{year}/2027-01-20"
    :beside_a_day => "{year} {year}-12-31"
  }
}

test "a form that's filed under its year, and named with a later date, fills just that year's item" (
  year: PaperYear,
  wanted: PaperYear,
  filing: Filing,
  issued: DayOfYear,
  spelling: ClearSpelling,
  mark: Mark,
) {
  day = day_in(year + 1, issued)
  written = each(
    spelling.text_of(day),
    "{day.year_month()}",
    "{day.month}-{day.day}-{day.year}",
    "{day} 10.15.32",
  )
  name = each("W2 {written}{mark.text}", "W2{mark.text} {written}")

  var ann = client(["*w2*"], each([], ["*w2*"]))
  ann.documents[0].year = wanted
  expect counted_paths(ann, ["{filing.folder(year)}/{name}.pdf"]).is_empty() == (year != wanted)
}
