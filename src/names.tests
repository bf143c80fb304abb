import time
import ./drawn { Piece, Spelling }
import ./helpers { date, period }
import ./words { first_version }

fn read_name(path: Str, conventions: Conventions) -> Name { Reader(path, conventions).name() }

fn read_dated_correction(path: Str, conventions: Conventions) -> Name? {
  Reader(path, conventions).dated_correction()
}

fn read(path: Str, not_dates: List<Text> = []) -> Name {
  read_name(path, Conventions { tax_year: 2026, not_dates })
}

fn as_correction(path: Str) -> Name? { read_dated_correction(path, Conventions { tax_year: 2026 }) }

fn march() -> Dating { :dated(period("2026-03-01", "2026-03-31")) }

// Dates.

test "a name with one date is dated" {
  path = each(
    "chase 2026-03.pdf",
    "chase 2026-03 (1).pdf",
    "chase copy 2 2026-03.webp",
    "chase copy 03-2026.pdf",
    "chase 2026.march",
    "2026 taxes - chase Mar 2026.pdf",
    "2026 Q1/chase Mar 2026.pdf",
    "chase corrected 03-2026.pdf",
    "chase v2 2026-03.pdf",
    "chase 2026-03 corrected 2026-04-10.pdf",
  )
  expect read(path).dating == march()
}

test "anything else that looks like a date leaves it unclear" {
  path = each(
    "chase Jan & Mar 2026.pdf",
    "chase 2026-03 page 1.pdf",
    "chase Mar 2026 (1-15).pdf",
    "chase 2026-03 printed 2027-01-05.pdf",
    "chase 2025 printed Jan 2026.pdf",
    "2026 Q1/chase jan.pdf",
  )
  expect read(path).dating == :unclear
}

test "neither a year nor a folder gives a period" {
  expect read(each("chase.pdf", "chase 2026.pdf", "2026-03/chase.pdf")).dating == :undated
}

test "the checklist can say what isn't a date" {
  expect read("chase 1987 2026-03.pdf").dating == :unclear
  expect read("chase 1987 2026-03.pdf", ["1987"]).dating == march()
  expect read("April_Diaz Mar 2026.pdf", ["April Diaz", ""]).dating == march()
  expect read("April Diaz April 2026.pdf", ["April Diaz"]).dating
    == :dated(period("2026-04-01", "2026-04-30"))
}

test "a statement's day is read whole, whatever name, initial or form comes before it" (
  month: time.Month,
  number: time.Day,
  drawn: Spelling,
) {
  day = Date { year: 2026, month, day: 1 }.with_day(number)
  before = each(
    "Chase ",
    "Ann K ",
    "Bob W. ",
    "Circle_K_",
    "401k ",
    "401k",
    "401-K-",
    "401(k) ",
    "403b ",
    "1099-K ",
    "W2 ",
    "W-2 ",
    "K1_",
    "K-1 ",
  )
  spelling = Spelling { ..drawn, separator: each(:dash, :underscore, :space) }
  path = "{before}{spelling.text_of(day)}.pdf"

  // Only a day that could read two ways is given its order.
  is_clear = spelling.month is not :digits or spelling.order is :year_first
  expect read_name(path, Conventions {
    tax_year: 2026,
    date_order: if is_clear { :unknown } else { spelling.date_order() },
    matches_account: true,
  }).dating == :dated(period("{day}", "{day}"))
}

test "any name can be read" (pieces: List<Piece>, ending: Text, phrase: Text) {
  path = pieces.map(piece => piece.text).join("") + ending
  name = read(path, [phrase])
  if name.dating is :dated(_) { expect not name.years.is_empty() }
  expect as_correction(path)?.revision.is_original() != true
}

// Years.

test "a year that's stated counts before one in a date, and a file's before its folder's" {
  expect read("w2 2025 scanned 2026-02-01.pdf").years == [2025]
  expect read("2025/w2.pdf").years == [2025]
  expect read("2025/W-2 2026.pdf").years == [2026]
  expect read(each("tuition 2025-2026.pdf", "tuition 2025-26.pdf", "2025-26/tuition.pdf")).years
    == [2025, 2026]
  expect read("chase 2025-12_2026-01.pdf").years == [2025, 2026]
  expect read(each("1099.pdf", "2027-01-05/w2.pdf", "w2 corrected 2027-02-10.pdf")).years == []
}

test "a day keeps its year beside another day, and so does a span or a month beside a day" {
  path = each(
    "policy 2025_07_01_2026_06_30",
    "policy 2025 Jul 1-2026 Jun 30",
    "policy 2025-12-31 Jan 2026",
    "tuition 2025-2026 Aug 15 2025",
    "tuition 2025-26 2026-01-15",
    "tuition 2025-26 2027-01-15",
  )
  expect read(path).years == [2025, 2026]
}

test "a later day still gives an account its year" {
  conventions = Conventions {
    tax_year: 2026,
    matches_document: each(false, true),
    matches_account: true,
  }

  expect read_name("chase 2025 to Bob 2026-01-31", conventions).years == [2025, 2026]
}

test "a time of day isn't a second day" {
  path = each(
    "w2_2025_01_31_2026_10_15_22",
    "w2 2025 Jan 31 2026 10.15",
    "w2 2025 12 10.11.12 01_01_2026",
  )
  expect read(path).years == [2025]
}

test "a name with only a later date is read as if it stated its folder's year" {
  name = each(
    "W-2 2026-12-31",
    "2026-06-10 return amended",
    "return amended June 2026",
    "w2 2025-12-31 scanned 2026-01-31",
  )
  expect read("2025/{name}") == read("{name} (2025)")
  expect as_correction("2025/{name}") == as_correction("{name} (2025)")
  expect read("{each("2024-25", "2024-25 2027-01-20")}/{name}").years == [2024, 2025]
}

test "a folder's year gives way to a name's own, and to a date that isn't later" {
  path = each(
    "2025/w2 2026 2026-12-31",
    "2025/w2 2026 2",
    "2025/w2 rev 3 2026",
    "2027/w2 2026-01-31",
    "2025/2026/w2 2026-01-31",
    "2025-26/w2 2026-01-31",
    "2025-12/w2 2026-01-31",
  )
  expect read(path).years == [2026]
  expect read("2025/policy Jul 2025 to Jun 2026").years == [2025, 2026]
  expect read("2026/w2 2025-12-31 scanned 2027-01-31").years == [2025, 2027]
}

// When a correction was made.

test "a correction's later day reads as it does after the mark" {
  day = each("2027-02-10", "20270210", "Feb 10th, 2027", "10Feb2027")
  own = each("", "2026", "2025", "2026-03", "2026-12-20", "box 12")
  path = each(
    "{day} w2 {own} corrected.pdf",
    "w2 {own} {day} corrected.pdf",
    "w2 {day} {own} corrected.pdf",
    "w2 {own} corrected {day}.pdf",
    "corrected/{day} w2 {own}.pdf",
  )
  var expected = read("w2 {own} corrected {day}.pdf")
  if path.starts_with("corrected/") {
    expected.own.revision = Revision {
      ..expected.revision,
      is_corrected: false,
      highest: none,
      steps: 0,
    }
  }

  expect as_correction(path) == expected
}

test "nothing but one whole later day, in a correction's own name, is read that way" {
  path = each(
    "2027-02-10 w2.pdf",
    "2027-02-10 w2 v1.pdf",
    "2027 w2 corrected.pdf",
    "Feb 2027 w2 corrected.pdf",
    "w2 corrected v2 Feb 2027.pdf",
    "2026-12-31 w2 corrected.pdf",
    "2026-03-15 2027 w2 corrected.pdf",
    "2027-02-45 w2 corrected.pdf",
    "02-10-2027 w2 corrected.pdf",
    "2027-01-20 w2 corrected 2027-02-10.pdf",
    "2026-12-15 - 2027-01-14 w2 corrected.pdf",
    "2027-01-14 to 2027-02 w2 corrected.pdf",
    "2027-02-10/w2 corrected.pdf",
  )
  expect as_correction(path) is none
}

test "a date in the tax year is when a correction was made only if the name has the paper's year" {
  expect read("return 2025 amended June 2026").revision.made_on
    == period("2026-06-01", "2026-06-30")
  path = each(
    "return amended 2026-06-10",
    "2026/return amended 2026-06-10",
    "return 2027 amended 2026-06-10",
    "return 2026 amended June 2026",
    "2026 return 2026-06-10 amended",
    "return 2026 v1 2026-06-10",
  )
  expect read(path).revision.made_on is none and as_correction(path) is none
}

test "a day in the name's own year dates the mark before it, unless the file matches an account" {
  path = each("return 2026 amended 2026-06-10", "2025-2026 v2 2026-06-10")
  day = period("2026-06-10", "2026-06-10")
  expect read(path).revision.made_on == day and read(path).dating == :undated
  expect read("return amended 2026-06-10 2026") == read("return 2026 amended 2026-06-10")

  conventions = Conventions {
    tax_year: 2026,
    matches_document: each(false, true),
    matches_account: true,
  }

  statement = read_name(path, conventions)
  expect statement.revision.made_on is none and statement.dating == :dated(day)
  expect read_dated_correction(path, conventions) is none
}

test "a name's period is never the later of its two dates, wherever its mark is" (
  month: time.Month,
  days_later: u8,
) {
  own = Date { year: 2026, month, day: 1 }.year_month()
  later = own.last_day().plus_days(Int(days_later) + 1) else panic("that's before 2028")
  var words: List<Text> =
    each(["chase", "{own}", "saved", "{later}"], ["{later}", "chase", "{own}"])
  words.insert(each(0..=words.size), each("corrected", "v2"))
  dating = read(words.join(" ")).dating
  expect dating is :unclear or dating == :dated(Period.of_month(own))
}

// Days in folders' names.

test "a folder's full day after the tax year is when its files were sent, and says nothing else" {
  folder = each("2027-02-10", "2027-03-01/20270210", "2027-02-10 (2027-01-20)", "Feb 10th, 2027")
  expect read("{folder}/w2") == Name { ..read("w2"), sent_on: date("2027-02-10").day_number() }
}

test "any other date in a folder still tells papers apart" {
  folder = each("2026-12-31", "2027-02", "2027-02-30", "02-10-2027", "2027-01-20 to 2027-02-10")
  name = read("{folder}/w2")
  expect name.sent_on is none and name.labels != read("w2").labels
}

test "a day after a folder's mark is when the correction was made" {
  name = read("2027-03-01/corrected 2027-02-10/w2")
  expect name.revision.made_on == period("2027-02-10", "2027-02-10")
  expect name.sent_on == date("2027-03-01").day_number()
}

// Marks and their numbers.

test "revisions rank in this order" {
  ranks = [
    "w2 rev 0.pdf",
    "w2 v0.9.pdf",
    "w2.pdf",
    "w2 v1.1.pdf",
    "w2 v2.pdf",
    "w2 version 3.0.1.pdf",
    "w2 rev 10.pdf",
    "w2 v100.pdf",
    "w2 revision 0.pdf",
    "w2 corrected.pdf",
    "w2 corrected 2027-02-10.pdf",
    "w2 corrected 2027-03-01.pdf",
    "w2 corrected 2.pdf",
    "w2 v3 amended.pdf",
  ].map(path => read(path).revision.rank())
  for at in 1..ranks.size { expect ranks[at - 1] < ranks[at] }

  expect read(each("w2 uncorrected.pdf", "w2 v1.pdf", "w2 (2).pdf")).revision.is_original()
}

test "one digit between a mark and a year is the mark's number" {
  expect read(each("w2 rev 3 2026", "w2_rev_3_2026", "w2-rev 3-2026")) == read("w2 2026 rev 3")
  expect read("chase corrected 2 2026-03") == read("chase 2026-03 corrected 2")
  expect read(each("w2 corrected 3-2026", "w2 rev 03 2026", "w2 rev 3 15 2026")).revision.number()
    == first_version
}

type Version = Int where 1 <= it <= 99

test "a version that's written as one word reads the same on either side of a date" (
  number: Version,
  is_padded: Bool,
) {
  version = each("v", "Rev") + if is_padded { number.zero_pad(2) } else { "{number}" }
  date = each("2026", "2026-03", "03-2026", "202603", "March 2026", "Q1 2026", "3-31-2026")
  between = each(" ", "_")
  first = read(["chase", version, date].join(between))
  expect first.revision.number() == 10 * number
  expect first == read(["chase", date, version].join(between))
}

test "a number after a version's word is read as usual, unless it could be a statement's day" {
  conventions = Conventions { tax_year: 2026, date_order: :month_first }
  path = each(
    "chase v2 March 2026",
    "chase v2.0 March 2026",
    "chase rev 002 March 2026",
    "chase rev 0 March 2026",
    "chase rev 3.31.2026",
    "chase rev 3-31-2026",
    "chase_rev_3_31_2026",
    "chase rev 3-10-2026",
    "chase rev 02 2026",
    "chase rev 2 2026-03",
    "chase revised 2 March 2026",
    "chase rev 2 March 2026 to 1 April 2026",
    "rev 2 March 2026/chase 2026-03",
  )
  name = read_name(path, Conventions { ..conventions, matches_account: true })
  expect name.dating is :dated(_) and name == read_name(path, conventions)
}

test "a number that could be a version or a day makes a correction with no dates" {
  conventions = Conventions { tax_year: 2026, matches_account: true }
  path = each(
    "chase rev 1 March 2026",
    "chase rev 1-15 March 2026",
    "chase v2.1 March 2026",
    "chase version 002.1 03-2026",
    "chase v2.3-10-2026",
    "chase v2.1 March 2026 to 1 April 2026",
    "chase ver. 14 Jan 2027",
    "chase rev #2 Mar-2026",
    "2026 chase v 2 March",
  )
  name = read_name(path, conventions)
  expect name.dating == :unclear and name.revision.is_corrected
  expect name.revision.made_on is none and read_dated_correction(path, conventions) is none
}

test "a number between a version's word and a quarter is the version" (number: Version) {
  conventions = Conventions { tax_year: 2026, matches_account: each(false, true) }
  quarter = each("Q1 2026", "Q04-2026", "quarter 2 2026", "Q1-Q3 2026")
  words: List<Text> = ["chase", each("v", "ver", "Version", "rev"), "{number}", quarter]
  name = read_name(words.join(each(" ", "_", "-")), conventions)
  expect name.revision.number() == 10 * number and name.dating is :dated(_)
  expect name == read_name("chase {quarter} v{number}", conventions)
}

test "a number that can't be part of the date after it is the version" {
  conventions = Conventions { tax_year: 2026, matches_account: each(false, true) }
  (number, date) = each(
    ("2", each("03-04-2026", "March 31", "03-31-26", "2026-3-31", "03-31-2026 10.15.22")),
    ("02", each("2026 March", "202603", "2026 Q1", "31st March 2026")),
    ("13", "2026"),
    ("32", "March 2026"),
  )
  name = read_name("chase rev {number} {date}", conventions)
  expect name == read_name("chase {date} v{number}", conventions)
  expect not name.revision.is_original()
}

test "the first number of a date that can't be read is no version, and leaves no period" {
  conventions = Conventions { tax_year: 2026, date_order: :month_first, matches_account: true }
  path = each(
    "chase rev 31-04-2026",
    "chase_rev_15_03_2026",
    "chase rev31022026",
    "chase rev 3-15-26",
    "chase rev 45-03-2026",
    "chase rev 03-2026 01",
  )
  name = read_name(path, conventions)
  expect name.dating == :unclear and name.revision.is_original()
}

test "the checklist can say that a number isn't a version" {
  expect read("trust v 529", ["529"]).revision.is_original()
}

test "a document's day in digits isn't split to make a version" {
  path = each("w2 rev 3-10-2026", "w2 rev 3.10.2026", "w2 rev 03102026", "w2 rev03102026")
  expect read(path).revision.is_original()
}
