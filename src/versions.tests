// Checks that a later version replaces an earlier one, and that its number is never taken for a
// day.
import time { Date }
import server/scenarios { CommandResult }
import ./command { checking, list_with, one_account, printed_for, run_for, two_w2s, unclear }
import ./dates { DateOrder }
import ./drawn { DayOfYear, Gap, PaddedSpelling, Separator, day_in }
import ./helpers { asked_for, asking_for, client, period, uploads_of }
import ./letter { request }
import ./periods { Period, gaps_in }
import ./readings { identify }
import ./review { review }
import ./uploads { File }

// Documents.

test "a document is replaced by its later version, in any form" with scenarios {
  (earlier, later) = each(
    ("version 1.0", "version 2.0"),
    ("v1.0", "v1.1"),
    ("v001", "v002"),
    ("rev 0", "rev 1"),
    ("v9.5", "v10"),
    ("rev 0-Dec-2026", "Dec-2026"),
    ("Dec 2026", "rev 2 Dec 2026"),
  )
  explained = printed_for(two_w2s, ["W2 {earlier}.pdf", "W2 {later}.pdf"], "--explain").lines()
  expect explained.has("\"W2 {earlier}.pdf\" is replaced by \"W2 {later}.pdf\".")
  expect explained.has("\"W2 {later}.pdf\" counts as First W-2. It also matches Second W-2.")
}

type WholeVersion = Int where 0 <= it <= 999
type Digit = Int where 0 <= it <= 9
type Width = Int where 1 <= it <= 3
type VersionWord = v | ver | version | rev

data Version {
  word: VersionWord,
  separator: Separator,
  whole: WholeVersion,
  width: Width,
  tenth: Digit?,
}

fn Version.text(self) -> Text {
  whole = "{@word.name}{@separator.text}{@whole.zero_pad(@width)}"
  if @tenth is some(digit) { "{whole}.{digit}" } else { whole }
}

// A name with no version is the first.
fn order_of(version: Version?) -> (Int, Int) { (version?.whole else 1, version?.tenth else 0) }

type Versions = List<Version?> where 1 <= it.size <= 5

test "of a paper's versions, just the highest counts" (versions: Versions) {
  name = each(
    "W2 #.pdf",
    "W2 # 2026.pdf",
    "W2 # Dec 2026.pdf",
    "W2-#-Dec-2026.pdf",
    "W2 # 12-2026.pdf",
    "W2 # corrected.pdf",
    "taxes #/W2.pdf",
    "chase 2026-03 #.pdf",
    "chase # 2026-03.pdf",
    "chase_#_Q1_2026.pdf",
    "chase # March 31 2026.pdf",
    "chase # 03-31-2026.pdf",
  )

  // "rev 02 2026" is February, which README.md gives as a limit.
  is_month = versions.any(each => {
    each is some(version)
      and version.separator is not :nothing
      and version.tenth is none
      and 1 <= version.whole <= 12
      and version.whole.zero_pad(version.width).size == 2
  })

  if is_month and name == "W2 # 2026.pdf" { return }

  paths = versions.map(version => name.replace("#", version?.text() else ""))

  var ann = client(["*w2*", "*w2*"], ["chase*", "chase*"])
  for edit account in ann.accounts { account.closes = :monthly }
  found = review(ann, 2026, uploads_of(ann, Set.of(paths).keys()))

  expect found.outcomes.count(outcome => outcome is not :unused(_)) == 1
  for file, upload in found.uploads {
    version = versions[paths.find(upload.file.path) else panic("it was uploaded")]
    expect (found.outcomes[file] is :unused(:superseded(_)))
      == versions.any(other => order_of(other) > order_of(version))
  }
}

// Statements.

test "a version that stands apart before a quarter replaces that quarter's statement"
    with scenarios {
  paths: List<Text> = ["chase Q1 2026.pdf", "chase rev 2 Q1 2026.pdf"]
  expect printed_for(one_account("Chase", `"closes": "monthly"`), paths, "--explain") == """
    "chase Q1 2026.pdf" is replaced by "chase rev 2 Q1 2026.pdf".
    "chase rev 2 Q1 2026.pdf" counts as Chase, January through March 2026.

    """
}

test "a version that stands apart before a whole date replaces that statement" with scenarios {
  paths: List<Text> = [
    "chase 2026-01.pdf",
    "chase rev 02 2026-01.pdf",
    "chase February 28 2026.pdf",
    "chase version 2 February 28 2026.pdf",
    "chase 03-31-2026.pdf",
    "chase rev 2 03-31-2026.pdf",
    "chase rev 4-30-2026.pdf",
    "chase.v2.5.31.2026.pdf",
  ]
  expect printed_for(one_account("Chase", `"closes": "monthly"`), paths, "--explain") == """
    "chase 03-31-2026.pdf" is replaced by "chase rev 2 03-31-2026.pdf".
    "chase 2026-01.pdf" is replaced by "chase rev 02 2026-01.pdf".
    "chase February 28 2026.pdf" is replaced by "chase version 2 February 28 2026.pdf".
    "chase rev 02 2026-01.pdf" counts as Chase, January 2026.
    "chase rev 2 03-31-2026.pdf" counts as Chase, March 2026.
    "chase rev 4-30-2026.pdf" counts as Chase, April 2026.
    "chase version 2 February 28 2026.pdf" counts as Chase, February 2026.
    "chase.v2.5.31.2026.pdf" counts as Chase, May 2026.

    """
}

type LaterVersion = Int where 2 <= it <= 99

test "a statement is replaced by its later version, whatever whole date follows the number" (
  number: LaterVersion,
  is_padded: Bool,
  closed: DayOfYear,
  spelling: PaddedSpelling,
  before: Separator,
  after: Separator,
) {
  day = day_in(2026, closed)
  dates = each(spelling.text_of(day), "{day.year_month()}", "{spelling.text_of(day)} to 2027-01-31")
  digits = if is_padded { number.zero_pad(2) } else { "{number}" }
  between = if after is :nothing { " - " } else { after.text }
  paths: List<Text> = [
    "chase {dates}.pdf",
    "chase {each("v", "rev")}{before.text}{digits}{between}{dates}.pdf",
  ]

  var ann = client([], ["chase*"])
  ann.accounts[0].closes = :monthly
  uploads = identify(paths.map(path => File { path }), ann, 2026, spelling.date_order())
  [:covers(offer)] = review(ann, 2026, uploads[..1]).outcomes else panic("it counts by itself")

  // "rev 2-15 Jan 2026" may be for January 2 to 15, so it's asked about.
  may_be_first_day = before is not :nothing | :dash
    and after is :dash
    and number < day.day
    and spelling.month is not :digits
    and dates.starts_with("{day.day.zero_pad(2)} ")
  found = review(ann, 2026, uploads)
  expect (found.uploads[0].file.path, found.outcomes)
    == if may_be_first_day {
      (paths[0], [:covers(offer), :unused(:undated)])
    } else {
      (paths[1], [:covers(offer), :unused(:superseded(0))])
    }
}

// A number that could be a statement's day.

test "a number that may be a version isn't a statement's closing day" with scenarios {
  items = one_account("Chase", `"closes": "monthly", "from": "2026-02-03", "to": "2026-03-31"`)
  remark = `"chase rev 2 March 2026.pdf" doesn't say clearly in its name which dates it covers.`
  paths: List<Text> = ["chase March 2026.pdf", "chase rev 2 March 2026.pdf"]
  expect run_for(list_with(items), paths) == CommandResult {
    stdout: asking_for("""
      - Chase, statements covering:
          February 3, 2026 through February 28, 2026
          ({remark})
      """),
    stderr: "missing-papers: check a correction from Ann: {remark}\n",
  }
}

test "the digit after a version's point isn't a statement's closing day" with scenarios {
  items = one_account("Chase", `"closes": "monthly", "to": "2026-03-31"`)
  paths: List<Text> = ["chase 2026-01-31.pdf", "chase 2026-03-31.pdf", "chase v2.1 March 2026.pdf"]
  expect run_for(list_with(items), paths) == CommandResult {
    stdout: asking_for("""
      - Chase, statements covering:
          February 2026
          ({unclear(paths[2])})
      """),
    stderr: checking(unclear(paths[2])),
  }
}

type Number = Int where 1 <= it <= 99

test "a version up to 31 before a month covers no day, and is asked about if it may be one" (
  number: Number,
  month: time.Month,
  order: DateOrder,
  separator: Gap,
  is_named: Bool,
) {
  var ann = client(each([], ["*chase*"]), ["chase*"])
  ann.accounts[0].closes = :monthly
  written = if is_named { Text(time.month_names[month - 1]) } else { month.zero_pad(2) }
  words: List<Text> = ["chase", each("v", "ver", "Version", "rev"), "{number}", written, "2026"]

  // The letter is there to fill the document.
  var files: List<File> = [
    File { path: words.join(separator.text) },
    File { path: "letter from chase" },
  ]
  found = review(ann, 2026, identify(files, ann, 2026, order))
  year = period("2026-01-01", "2026-12-31")
  if number <= 31 {
    expect found.gaps == [[year]]
  } else {
    expect found.gaps == [gaps_in(year, [Period.of_month(time.YearMonth { year: 2026, month })])]
  }

  may_be_day = if is_named or order is not :month_first {
    Date.of(2026, month, number) is not none
  } else {
    number <= 12
  }

  if may_be_day {
    files.push(File { path: "chase Jan-Dec 2026" })
    expect asked_for(request(ann, 2026, review(ann, 2026, identify(files, ann, 2026, order))))
      == ["- chase*, the corrected statement again, with its month and year in its name"]
  }
}
