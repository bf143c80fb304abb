// Reads the dates in a file's name, with strptime.
//
// strptime is content to read the start of a text, so "2026-03-45" would pass for March, or for
// March 4. Here the words that could belong to a date are gathered into runs first, and a run only
// counts if all of it is read, in exactly one way.
import json { Json }
import time { Date, YearMonth }
import ./glibc { Glibc, Scanned }
import ./periods { Period }
import ./words { Word, Year }

// How to read 03-04-2026. With `unknown`, it's only read if just one order makes a date.
pub type DateOrder = unknown | month_first | day_first

pub DateOrder is Json

pub fn DateOrder.possible(self) -> List<DateOrder> {
  if self is :unknown { [:month_first, :day_first] } else { [self] }
}

// The words at `start..end`, and the days that they name, if they can be read.
pub data Run { start: Size, end: Size, period: Period? }

type Unit = day | month | quarter
data Reading { unit: Unit, period: Period }

const formats_in_any_order: List<Text> = [
  "%Y-%m-%d", "%Y-%b-%d", "%b-%d-%Y", "%d-%b-%Y",
  "%Y-%m", "%m-%Y", "%Y-%b", "%b-%Y",
]

table numeric_formats(order: DateOrder) -> List<Text> {
  :unknown     => ["%m-%d-%Y", "%d-%m-%Y"]
  :month_first => ["%m-%d-%Y"]
  :day_first   => ["%d-%m-%Y"]
}

pub fn runs_in(words: [Word], order: DateOrder) -> List<Run> {
  var runs = List<Run>(), start = 0
  while start < words.size {
    if not words[start].is_part_of_date() {
      start += 1
      continue
    }

    var end = start + 1
    while continues_run(words[end..]) { end += 1 }
    run = words[start..end]
    runs.push(Run {
      start,
      end,
      period: read_single(run, order)?.period else read_range(run, order),
    })

    start = end
  }

  runs
}

// Returns the single days that the words name, even where one runs into something else, as in
// "2026 2027-02-10". The end of a range isn't one.
pub fn days_in(words: [Word], order: DateOrder) -> List<Run> {
  runs_in(words, order).flat_map(run => {
    var days = List<Run>()
    if run.period is some(period) {
      if period.day_count() == 1 { days.push(run) }
    } else if not words[run.start..run.end].any(word => word.kind is :through) {
      for start in run.start..run.end - 2 {
        three = words[start..start + 3]

        // "2026-03-15 2027" doesn't name March 15, 2027.
        if three[1].joint != three[2].joint and not three.any(word => word.kind is :month) {
          continue
        }

        if read_single(three, order) is some(reading) and reading.unit is :day {
          days.push(Run { start, end: start + 3, period: reading.period })
        }
      }
    }

    days
  })
}

// A run takes in a "to" whatever follows it, so that "March 2026 to date" isn't read as March.
fn continues_run(rest: [Word]) -> Bool {
  rest.first() is some(next) and next.joint is not :other and next.kind is not :label
}

// Reads one day, month or quarter.
fn read_single(words: [Word], order: DateOrder) -> Reading? {
  if words.any(word => word.kind is :doubtful) { return none }
  match words.map(word => word.kind) {
    [:year(year), :quarter(month)] | [:quarter(month), :year(year)] => {
      first = YearMonth { year, month }
      last = first.plus_months(2) else panic("a quarter ends in its own year")
      return Reading {
        unit: :quarter,
        period: try Period.between(first.first_day(), last.last_day()),
      }
    }
    // "Chase 2 2026" is likelier to be a second account than to be February.
    [:year(_), :number] | [:number, :year(_)] if words.any(word => word.text.size == 1) =>
      return none
    // "2026-03 2" is what a Mac calls a copy of "2026-03".
    [:year(_), :number, :number] if words[1].joint != words[2].joint => return none
    [_] => return none
    else => {}
  }

  text = words.map(word => word.text).join("-")
  var readings = List<Reading>()
  for scanned in Glibc.strptime(text, formats_in_any_order + numeric_formats(order)) {
    if scanned is some(fields) and whole_reading(fields, text.size) is some(reading) {
      readings.push_unique(reading)
    }
  }

  [only] = readings else return none
  only
}

// Accepts what strptime read only if it used the whole text, and the date exists.
fn whole_reading(scanned: Scanned, text_size: Size) -> Reading? {
  claim if scanned.size != text_size { result is none }

  // It's the very day or month that was read, so February 30 never turns into another day.
  claim if result is some(reading) {
    scanned.year is some(y)
      and scanned.month is some(m)
      and Date.of(y, m, scanned.day else 1)?.day_number() == reading.period.first
      and Date.of(y, m, scanned.day else time.month_length(y, m))?.day_number()
        == reading.period.last
  }

  if scanned.size != text_size { return none }
  year = try Year.of(try scanned.year)
  date = try Date.of(year, try scanned.month, scanned.day else 1)
  if scanned.day is none {
    return Reading { unit: :month, period: Period.of_month(date.year_month()) }
  }

  Reading { unit: :day, period: try Period.between(date, date) }
}

// Reads two days, two months or two quarters, with a dash or a word such as "to" between them.
fn read_range(words: [Word], order: DateOrder) -> Period? {
  // "2026 01-12-2026" is a year beside a day, whichever way that day is read.
  if words.map(word => word.kind) is [:year(_), :number, :number | :month, :year(_)]
      | [:year(_), :month, :number, :year(_)] {
    return none
  }

  var periods = List<Period>()
  for at in 1..words.size {
    if words[at].kind is not :through and words[at].joint is not :dash { continue }
    left = words[..at]
    right = if words[at].kind is :through { words[at + 1..] } else { words[at..] }
    from = read_single(with_year_from(left, right), order) else continue
    to = read_single(with_year_from(right, left), order) else continue
    if from.unit == to.unit and from.period.first < to.period.first {
      periods.push_unique(Period { first: from.period.first, last: to.period.last })
    }
  }

  [only] = periods else return none
  only
}

// In "Jan-Mar 2026" one year serves both ends. Bare numbers can't share one, since "03-04-2026"
// isn't March and April.
fn with_year_from(end: [Word], other_end: [Word]) -> List<Word> {
  var words = copy end
  needs_year = end.any(word => word.kind is :month | :quarter(_))
    and not end.any(word => word.kind is :year(_))
  if needs_year and other_end.first_where(word => word.kind is :year(_)) is some(year) {
    words.push(year)
  }

  words
}
