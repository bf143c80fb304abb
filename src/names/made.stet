// When a correction was made. That date goes into its revision, and is no longer the paper's own.
//
// A name can give it in three ways, which `read_part` applies in this order:
// 1. `day_made_anywhere`, though only where ./readings chooses that reading
// 2. `day_made_in_stated_year`, for a file that matches no account
// 3. `date_made_after_mark`, unless the first applied
part of names

// Moves the marks and the date when it was made into the revision, and reads the dates that are
// left.
fn read_part(
  take draft: Draft,
  conventions: Conventions,
  made_anywhere: Run?,
  edit revision: Revision,
) -> Part {
  if made_anywhere is some(day) { blank_out_date_made(edit draft.words, day, edit revision) }

  mark_ends = blank_out_marks(edit draft.words, edit revision)
  if not conventions.matches_account and not revision.is_original() {
    for end in mark_ends {
      day = draft.day_made_in_stated_year(end, conventions) else continue
      blank_out_date_made(edit draft.words, day, edit revision)
    }
  }

  runs = runs_in(draft.words, conventions.date_order)
  Draft { words, filed_years } = take draft
  var part = Part { words, runs, filed_years }
  if made_anywhere is none and part.date_made_after_mark(mark_ends, conventions) is some(date) {
    blank_out_date_made(edit part.words, date, edit revision)
    part.runs.retain(run => run != date)
  }

  part
}

fn blank_out_date_made(edit words: List<Word>, made: Run, edit revision: Revision) {
  date = made.period else panic("only a date that can be read says when a correction was made")
  revision.add_date_made(date)
  for edit word in words[made.start..made.end] { word.blank_out() }
}

// Returns the name's one day after the tax year, wherever that stands. If the name has no such
// year, one day after the year that it states will do.
fn Draft.day_made_anywhere(self, conventions: Conventions) -> Run? {
  years = @words.filter_map(word => word.year()) + @filed_years
  has_later_year = years.any(year => year > conventions.tax_year)
  if not has_later_year and years.size < 2 { return none }

  words = without_marks(@words)
  [made] = days_in(words, conventions.date_order).filter(run => {
    if has_later_year {
      conventions.is_after_tax_year(run)
    } else {
      is_after(run, conventions.stated_beside(run, words, @filed_years))
    }
  }) else return none

  made
}

// A document that states its year has no need of a day in it, so that dates the mark before it.
fn Draft.day_made_in_stated_year(self, mark_end: Size, conventions: Conventions) -> Run? {
  day = try conventions.day_at(@words, mark_end)
  year = try year_of(day)
  stated = conventions.stated_beside(day, @words, @filed_years)
  if stated.any(each => each == year) { day } else { none }
}

// Any other date just after a mark says when it was made, unless it could be the paper's own.
fn Part.date_made_after_mark(self, mark_ends: [Size], conventions: Conventions) -> Run? {
  made = try @runs.first_where(run => mark_ends.has(run.start))
  date = try made.period
  others = Part { ..self, runs: @runs.filter(run => run != made) }

  // Nothing is corrected before its period starts.
  if others.dating() is :dated(own) and date.last < own.first { return none }

  has_own_date = others.runs.any(run => not @is_only_years(run))
  is_later = conventions.is_after_tax_year(made)
    or is_after(made, conventions.stated_beside(made, @words, @filed_years))
  if has_own_date or is_later { made } else { none }
}

// Returns the years that a name states once this date is left out.
fn Conventions.stated_beside(self, date: Run, words: [Word], filed_years: [Year]) -> List<Year> {
  Part { ..@part_without(words, date), filed_years }.stated_years()
}

fn is_after(date: Run, stated: [Year]) -> Bool {
  year_of(date) is some(year) and stated.max() is some(latest) and year > latest
}

fn Conventions.is_after_tax_year(self, date: Run) -> Bool {
  year_of(date) is some(year) and year > @tax_year
}

// Returns the year that the date starts in, if it can be read.
fn year_of(date: Run) -> Int? { Date.from_day_number((try date.period).first).year }

// Returns the day that starts at this word, if one does.
fn Conventions.day_at(self, words: [Word], start: Size) -> Run? {
  runs = runs_in(words, @date_order)
  run = try runs.first_where(each => each.start == start)

  // Once a year after it is cut off, a day's parts needn't be joined alike.
  has_year_after = run.end == start + 4 and words[start + 3].kind is :year(_)
  days = days_in(words[..if has_year_after { start + 3 } else { run.end }], @date_order)
  days.first_where(day => day.start == start)
}
