// Which years a paper is for.
//
// A name *states* a year that stands alone, or beside a later date, which is when the paper was
// saved. Stated years count ahead of those in dates. That's all that an account goes by. A document
// also gets no year from the day that it was saved, and may take the year that it's filed under.
part of names

fn Part.years_for_account(self) -> List<Year> {
  stated = @stated_years()
  if stated.is_empty() { @years_in(@runs) } else { stated }
}

fn Part.years_for_document(self, conventions: Conventions) -> List<Year> {
  rest = @without_day_saved(conventions) else return @years_for_account()
  elsewhere = rest.years_in(rest.runs) + @filed_years
  stated = @stated_years().filter(year => elsewhere.has(year))
  if stated.is_empty() { elsewhere } else { stated }
}

fn Part.stated_years(self) -> List<Year> {
  var years = @years_in(@runs.filter(run => @is_only_years(run)))
  for year in @filed_years { years.push_unique(year) }
  for run in @runs {
    if @year_beside_date(run) is some((year, date))
        and Date.from_day_number(date.first).year > year {
      years.push_unique(year)
    }
  }

  years.sorted()
}

// A form is issued after its year. So a name that has only a later date is filed under the years of
// the nearest folder that has any apart from a date. Returns no years for any other name.
fn filed_years_of(words: [Word], path: Str, conventions: Conventions) -> List<Year> {
  latest = words.filter_map(word => word.year()).max() else return []
  for folder in reverse folders_in(path) {
    var part = conventions.unmarked(words_in(folder, :folder, conventions))
    _ = part.take_day_sent(conventions)
    filed = part.years_outside_dates(conventions)
    year = filed.max() else continue
    is_issued_later =
      latest > year and conventions.unmarked(words).is_only_dated_after(year, conventions)
    return if is_issued_later { filed } else { [] }
  }

  []
}

// It has a date that's after the year, none before it, and no year apart from them.
fn Part.is_only_dated_after(self, year: Year, conventions: Conventions) -> Bool {
  starts = @runs.filter_map(run => @years_in([run]).min())
  starts.any(start => start > year)
    and starts.all(start => start >= year)
    and @years_outside_dates(conventions).is_empty()
}

// Only filing goes by these. Besides the stated years, they include a span such as "2025-26", a
// year that a stray number runs into, and one beside a date that isn't later.
fn Part.years_outside_dates(self, conventions: Conventions) -> List<Year> {
  rest = @without_day_saved(conventions)
  part = rest else self
  var years = List<Year>()
  for run in part.runs {
    may_be_day =
      rest is none and part.words[run.start..run.end].count(word => word.is_part_of_date()) >= 3
    if part.is_only_years(run) or (run.period is none and not may_be_day) {
      years.append(part.years_in([run]))
    } else if part.year_beside_date(run) is some((year, _)) {
      years.push(year)
    }
  }

  years
}

// A name's only full day is when the paper was saved, if there's an earlier year elsewhere.
// Returns none for any other name.
fn Part.without_day_saved(self, conventions: Conventions) -> Part? {
  years = @years_in(@runs) + @filed_years
  if years.size < 2 { return none }

  // Most papers are saved just after the tax year, so that settles which year is the day's.
  (start, year) = try starts_of_only_day(@words, @runs)
    .map(at => (at, @words[at..at + 3].filter_map(word => word.year())[0]))
    .min_by(((_, each)) => (each - (conventions.tax_year + 1)).abs())
  if year == years.min() { return none }
  conventions.part_without(@words, Run { start, end: start + 3, period: none })
}

// Returns every year that these runs mention, in order.
fn Part.years_in(self, runs: [Run]) -> List<Year> {
  var years = List<Year>()
  for run in runs {
    for word in @words[run.start..run.end] {
      if word.year() is some(year) { years.push_unique(year) }
    }

    if end_of_span(@words[run.start..run.end]) is some(year) { years.push_unique(year) }
  }

  years.sorted()
}

// "2025-26" ends in 2026, but "2011-12" is a month.
fn end_of_span(words: [Word]) -> Year? {
  [first, last] = words else return none
  :year(year) = first.kind else return none
  next = try Year.of(year + 1)
  if last.joint is :dash and last.text.to_int() == next % 100 and next % 100 > 12 {
    next
  } else {
    none
  }
}

fn Part.is_only_years(self, run: Run) -> Bool {
  @words[run.start..run.end].all(word => word.kind is :year(_))
}

// In "2025 2026-01-31", a year runs into a date. If either end could be that year, as in
// "2025 Jan 2026", it's the earlier.
fn Part.year_beside_date(self, run: Run) -> (Year, Period)? {
  if run.period is not none { return none }
  words = @words[run.start..run.end]
  var splits = List<(Year, Period)>()
  for (end, rest) in [(words.first(), words[1..]), (words.last(), words[..words.size - 1])] {
    some(:year(year)) = end?.kind else continue
    for order in [DateOrder.month_first, :day_first] {
      if runs_in(rest, order) is [only] and only.period is some(date) { splits.push((year, date)) }
    }
  }

  splits.min_by(((year, _)) => year)
}

fn Conventions.unmarked(self, words: [Word]) -> Part {
  rest = without_marks(words)
  runs = runs_in(rest, @date_order)
  Part { words: rest, runs }
}
