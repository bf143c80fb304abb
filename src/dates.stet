// Reads the dates in a file's name, with strptime.
//
// strptime is content to read the start of a text, so "2026-03-45" would pass for March, or for
// March 4. Here the words that could belong to a date are gathered into runs first, and a run only
// counts if all of it is read, in exactly one way.
import json { Json }
import time { Date, YearMonth }
import ./glibc { Glibc, Scanned }
import ./periods { Period }
import ./words { Word, Year }

// How to read 03-04-2026. With `unknown`, it's only read if just one order makes a date.
pub type DateOrder = unknown | month_first | day_first

pub DateOrder is Json

pub fn DateOrder.possible(self) -> List<DateOrder> {
  if self is :unknown { [:month_first, :day_first] } else { [self] }
}

// The words at `start..end`, and the days that they name, if they can be read.
pub data Run { start: Size, end: Size, period: Period? }

type Unit = day | month | quarter
data Reading { unit: Unit, period: Period }

const formats_in_any_order: List<Text> = [
  "%Y-%m-%d", "%Y-%b-%d", "%b-%d-%Y", "%d-%b-%Y",
  "%Y-%m", "%m-%Y", "%Y-%b", "%b-%Y",
]

table numeric_formats(order: DateOrder) -> List<Text> {
  :unknown     => ["%m-%d-%Y", "%d-%m-%Y"]
  :month_first => ["%m-%d-%Y"]
  :day_first   => ["%d-%m-%Y"]
}

pub fn runs_in(words: [Word], order: DateOrder) -> List<Run> {
  var runs = List<Run>(), start = 0
  while start < words.size {
    if not words[start].is_part_of_date() {
      start += 1
      continue
    }

    var end = start + 1
    while continues_run(words[end..]) { end += 1 }
    run = words[start..end]
    runs.push(Run {
      start,
      end,
      period: read_single(run, order)?.period else read_range(run, order),
    })

    start = end
  }

  runs
}

// Returns the single days that the words name, even where one runs into something else, as in
// "2026 2027-02-10". The end of a range isn't one.
pub fn days_in(words: [Word], order: DateOrder) -> List<Run> {
  runs_in(words, order).flat_map(run => {
    var days = List<Run>()
    if run.period is some(period) {
      if period.day_count() == 1 { days.push(run) }
    } else if not words[run.start..run.end].any(word => word.kind is :through) {
      for start in run.start..run.end - 2 {
        three = words[start..start + 3]

        // "2026-03-15 2027" doesn't name March 15, 2027.
        if three[1].joint != three[2].joint and not three.any(word => word.kind is :month) {
          continue
        }

        if read_single(three, order) is some(reading) and reading.unit is :day {
          days.push(Run { start, end: start + 3, period: reading.period })
        }
      }
    }

    days
  })
}

// Says whether the words are just one day, in this order of month and day or in either.
pub fn is_day(words: [Word], order: DateOrder = :unknown) -> Bool {
  words.size == 3 and order.possible().any(each => read_single(words, each)?.unit == Unit.day)
}

// If the runs have just one full day, returns each place where it may start. Unlike `days_in`, this
// finds a day that reads two ways, and one that shares words with another reading, as in
// "2025 Jan 31 2026".
pub fn starts_of_only_day(words: [Word], runs: [Run]) -> List<Size> {
  var found = List<Size>()
  for run in runs {
    for start in run.start..run.end - 2 {
      if not (holds_together(words, run, start) and is_day(words[start..start + 3])) { continue }

      // A range has another day at its other end.
      if run.period is some(period) and period.day_count() > 1 { return [] }

      // In "01_31_2026_10_15_22", the year belongs to the day before it.
      if not (found.any(other => other == start - 2) and is_time(words[start + 1..run.end])) {
        found.push(start)
      }
    }
  }

  // "2025-12-31 Jan 2026" doesn't name January 31.
  starts = found.filter(start => {
    found.all(
      other => (other - start).abs() >= 3 or spread(words[start..]) <= spread(words[other..])
    )
  })

  if starts.all(start => start < starts[0] + 3) { starts } else { [] }
}

// Says whether three of a run's words may be taken out of it together.
fn holds_together(words: [Word], run: Run, start: Size) -> Bool {
  if run.end - run.start == 3 { return true }
  three = words[start..start + 3]

  // Neither "2026 10.15.22" nor "2026 1 10.15.22" takes part of a day from its time.
  if not three.any(word => word.kind is :month) {
    last = words[start + 2..run.end]
    starts_time =
      is_time(last) and last[0].separator != "." and last[1..3].all(word => word.separator == ".")
    return three[1].separator == three[2].separator and not starts_time
  }

  // "2025-2026 Aug 15" starts with a span of years.
  ends_span = start > run.start
    and words[start - 1..start + 1].all(word => word.kind is :year(_))
    and three[0].joint is :dash
    and three[0].distance() < spread(three)

  not ends_span
}

fn is_time(words: [Word]) -> Bool {
  words.size >= 3 and words[..3].all(word => word.kind is :number and word.text.size == 2)
}

// How far apart the first three words stand.
fn spread(words: [Word]) -> Int { max(words[1].distance(), words[2].distance()) }

// A run takes in a "to" whatever follows it, so that "March 2026 to date" isn't read as March.
fn continues_run(rest: [Word]) -> Bool {
  rest.first() is some(next) and next.joint is not :other and next.kind is not :label
}

// Reads one day, month or quarter.
fn read_single(words: [Word], order: DateOrder) -> Reading? {
  if words.any(word => word.kind is :bad_quarter | :version_or_day) { return none }
  match words.map(word => word.kind) {
    [:year(year), :quarter(month)] | [:quarter(month), :year(year)] => {
      first = YearMonth { year, month }
      last = first.plus_months(2) else panic("a quarter ends in its own year")
      return Reading {
        unit: :quarter,
        period: try Period.between(first.first_day(), last.last_day()),
      }
    }
    // "Chase 2 2026" is likelier to be a second account than to be February.
    [:year(_), :number] | [:number, :year(_)] if words.any(word => word.text.size == 1) =>
      return none
    // "2026-03 2" is what a Mac calls a copy of "2026-03".
    [:year(_), :number, :number] if words[1].joint != words[2].joint => return none
    [_] => return none
    else => {}
  }

  text = words.map(word => word.text).join("-")
  var readings = List<Reading>()
  for scanned in Glibc.strptime(text, formats_in_any_order + numeric_formats(order)) {
    if scanned is some(fields) and whole_reading(fields, text.size) is some(reading) {
      readings.push_unique(reading)
    }
  }

  [only] = readings else return none
  only
}

// Accepts what strptime read only if it used the whole text, and the date exists.
fn whole_reading(scanned: Scanned, text_size: Size) -> Reading? {
  claim if scanned.size != text_size { result is none }

  // It's the very day or month that was read, so February 30 never turns into another day.
  claim if result is some(reading) {
    scanned.year is some(y)
      and scanned.month is some(m)
      and Date.of(y, m, scanned.day else 1)?.day_number() == reading.period.first
      and Date.of(y, m, scanned.day else time.month_length(y, m))?.day_number()
        == reading.period.last
  }

  if scanned.size != text_size { return none }
  year = try Year.of(try scanned.year)
  date = try Date.of(year, try scanned.month, scanned.day else 1)
  if scanned.day is none {
    return Reading { unit: :month, period: Period.of_month(date.year_month()) }
  }

  Reading { unit: :day, period: try Period.between(date, date) }
}

// Reads two days, two months or two quarters, with a dash or a word such as "to" between them.
fn read_range(words: [Word], order: DateOrder) -> Period? {
  // "2026 01-12-2026" is a year beside a day, whichever way that day is read.
  if words.map(word => word.kind) is [:year(_), :number, :number | :month, :year(_)]
      | [:year(_), :month, :number, :year(_)] {
    return none
  }

  var periods = List<Period>()
  for at in 1..words.size {
    if words[at].kind is not :through and words[at].joint is not :dash { continue }
    left = words[..at]
    right = if words[at].kind is :through { words[at + 1..] } else { words[at..] }
    from = read_single(with_year_from(left, right), order) else continue
    to = read_single(with_year_from(right, left), order) else continue
    if from.unit == to.unit and from.period.first < to.period.first {
      periods.push_unique(Period { first: from.period.first, last: to.period.last })
    }
  }

  [only] = periods else return none
  only
}

// In "Jan-Mar 2026" one year serves both ends. Bare numbers can't share one, since "03-04-2026"
// isn't March and April.
fn with_year_from(end: [Word], other_end: [Word]) -> List<Word> {
  var words = copy end
  needs_year = end.any(word => word.kind is :month | :quarter(_))
    and not end.any(word => word.kind is :year(_))
  if needs_year and other_end.first_where(word => word.kind is :year(_)) is some(year) {
    words.push(year)
  }

  words
}
