// Checks that a request is right whichever style a client names their papers in. It's compared with
// one that's worked out from the papers themselves.
import time
import ./drawn { Payer }
import ./helpers { asked_for, client, uploads_of }
import ./letter { request }
import ./review { review }

type NamingStyle = Int where 0 <= it <= 2
type Corrections = Int where 0 <= it <= 2

fn mark(revision: Corrections) -> Str { ["", " corrected", " Corrected 2"][revision] }

type Form = wages | interest | pension

data Paper {
  form: Form,
  payer: Payer,
  revision: Corrections,
  style: NamingStyle,
  is_last_year: Bool,
}

type Papers = List<Paper> where it.size <= 8

fn Paper.path(self) -> Text {
  year = if @is_last_year { 2025 } else { 2026 }
  match @style {
    0 => "{@form.name} {@payer.name} {year}{mark(@revision)}.pdf"
    1 => "{year}/{@payer.name.upper_ascii()}_{@form.name}{mark(@revision)} (1).jpg"
    else => "{mark(@revision)} {@form.name} from {@payer.name}-{year}.PDF"
  }
}

const wanted: List<Text> = ["wages", "acme", "wages", "globex", "interest"]

fn most_filled(items: [Text], papers: List<(Form, Payer)>) -> Int {
  item = items.first() else return 0
  var most = most_filled(items[1..], papers)
  for (form, payer) in papers {
    if item != form.name and item != payer.name { continue }
    most = max(most, 1 + most_filled(items[1..], papers.filter(other => other != (form, payer))))
  }

  most
}

test "the most documents are filled, each by the latest copy of its own paper" (papers: Papers) {
  ann = client(wanted.map(word => "*{word}*"))
  paths = Set.of(papers.map(paper => paper.path())).keys()
  found = review(ann, 2026, uploads_of(ann, paths))

  current = papers.filter(paper => not paper.is_last_year)
  var used = Set<(Form, Payer)>(), missing = List<Text>()
  for item, holder in found.holders {
    file = holder else {
      missing.push("- *{wanted[item]}*")
      continue
    }

    paper = current.first_where(paper => paper.path() == found.uploads[file].file.path)
      else panic("last year's paper was used")
    expect wanted[item] == paper.form.name or wanted[item] == paper.payer.name
    expect not used.has((paper.form, paper.payer))
    expect not current.any(other => {
      other.form == paper.form and other.payer == paper.payer and other.revision > paper.revision
    })

    used.add((paper.form, paper.payer))
  }

  expect used.size == most_filled(wanted, current.map(paper => (paper.form, paper.payer)))
  expect asked_for(request(ann, 2026, found)) == missing
}

type Bank = chase | ally

data Statement {
  bank: Bank,
  month: time.Month,
  is_quarter: Bool,
  revision: Corrections,
  style: NamingStyle,
}

fn quarter_of(month: Int) -> Int { (month + 2) / 3 }

fn Statement.covers(self, month: Int) -> Bool {
  if @is_quarter { quarter_of(month) == quarter_of(@month) } else { month == @month }
}

fn Statement.path(self) -> Text {
  quarter = quarter_of(@month)
  months = time.month_names
  date = match (@is_quarter, @style) {
    (true, 0) => "Q{quarter} 2026"
    (true, 1) => "2026q{quarter}"
    (true, _) => "{months[3 * quarter - 3]}-{months[3 * quarter - 1][..3]} 2026"
    (false, 0) => "2026-{@month.zero_pad(2)}"
    (false, 1) => "2026{@month.zero_pad(2)}"
    (false, _) => "{months[@month - 1]} 2026"
  }

  "{@bank.name}_{date}{mark(@revision)}.pdf"
}

test "a request names just the months that no statement covers" (statements: List<Statement>) {
  var expected = List<Text>()
  for bank in Bank.all {
    is_missing = List.filled_by(14, month => {
      1 <= month <= 12 and not statements.any(each => each.bank == bank and each.covers(month))
    })

    if is_missing.has(true) { expected.push("- {bank.name}*, statements covering:") }
    var start = ""
    for month in 1..=12 {
      if not is_missing[month] { continue }
      name = time.month_names[month - 1]
      if not is_missing[month - 1] {
        start = if is_missing[month + 1] { "{name} through " } else { "" }
      }

      if not is_missing[month + 1] { expected.push("{start}{name} 2026") }
    }
  }

  ann = client([], ["chase*", "ally*"])
  paths = Set.of(statements.map(statement => statement.path())).keys()
  expect asked_for(request(ann, 2026, review(ann, 2026, uploads_of(ann, paths)))) == expected
}
