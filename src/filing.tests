// Makes up papers, files them as a client might, and checks which of them count against what the
// papers really are.
import time { Date }
import ./drawn { ClearSpelling, DayOfYear, PaddedSpelling, PaperYear, day_in }
import ./helpers { client, counted_paths, uploads_of }
import ./review { review }
import ./words { Year }

type Place = Int where 0 <= it <= 3

// A bill as it was first issued, or as it was revised in its own year or the next.
data Bill { revised: (Bool, DayOfYear)?, spelling: ClearSpelling, year_place: Place }
type Bills = List<Bill> where 1 <= it.size <= 5

fn Bill.path(self, year: PaperYear, mark: Str) -> Text {
  var words: List<Text> = ["property", "tax"]
  if @revised is some((is_next_year, day)) {
    words.push(
      "{mark} {@spelling.text_of(day_in(if is_next_year { year + 1 } else { year }, day))}"
    )
  }

  words.insert(@year_place % (words.size + 1), "{year}")
  words.join(" ") + ".pdf"
}

test "only the last revision of a bill counts, whichever year each was made in" (
  bills: Bills,
  year: PaperYear,
) {
  mark = each("revised", "corrected on", "v2")
  var ann = client(["*tax*", "*tax*"])
  for edit document in ann.documents { document.year = year }

  last_day = bills.filter_map(bill => bill.revised).max()
  latest = bills.filter(bill => bill.revised == last_day).map(bill => bill.path(year, mark))
  expect counted_paths(ann, bills.map(bill => bill.path(year, mark))) is [only] and latest.has(only)
}

test "a statement with any year beside its one day covers nothing, and is asked about" (
  month: time.Month,
  number: time.Day,
  spelling: PaddedSpelling,
  other_year: Year,
) {
  day = spelling.text_of(Date { year: 2026, month, day: 1 }.with_day(number))
  (year, between) = (each(2026, other_year), each(" ", "_", "-"))
  path = each("chase {year}{between}{day}.pdf", "chase {day}{between}{year}.pdf")

  var ann = client([], ["chase*"])
  ann.accounts[0].closes = :monthly
  expect review(ann, 2026, uploads_of(ann, [path])).outcomes == [:unused(:undated)]
}
