// What a file's name says about it: which paper it is, for which dates, and whether it's a
// correction.
import time { Date, DayNumber }
import ./dates { DateOrder, Run, days_in, runs_in, starts_of_only_day }
import ./marks { Named, apart_from_mark, blank_out_marks, mark_long_versions, with_versions }
import ./periods { Period }
import ./revisions { Revision }
import ./words { Word, Year, words_of }

// What it takes to read a name.
pub data Conventions {
  tax_year: Year,
  date_order: DateOrder = :unknown,
  not_dates: List<Text> = [],  // Phrases that only look like dates, such as an account's number.
  matches_document: Bool = false,
  matches_account: Bool = false,
}

fn Conventions.is_statement(self) -> Bool { @matches_account and not @matches_document }

pub type Dating = undated | unclear | dated(Period)

// What the last name in a path says.
pub data OwnName { labels: List<Text>, years: List<Year>, revision: Revision }

pub data Name {
  labels: List<Text>,  // The words that say which paper this is, along with any fillers.
  years: List<Year>,
  as_document: List<Year>,  // Its years for a document, where those differ from an account's.
  dating: Dating,
  day_beside_year: Date?,   // A day that gives no period, because a year runs into it.
  has_quarter: Bool,        // Its own name has one, even if that gives no period.
  date_labels: List<Text>,  // The labels that are parts of its own date, if that's unclear.
  revision: Revision,
  sent_on: DayNumber?,  // From the nearest folder that gives the day.
  own: OwnName,
}

pub fn Name.date(self) -> Period? {
  if @dating is :dated(period) { period } else { none }
}

// The words of a file's or a folder's name, with what they say about the revision taken out.
data Part { words: List<Word>, runs: List<Run> }

pub fn read_name(path: Str, conventions: Conventions) -> Name { read_path(path, conventions, none) }

// Reads a correction's one day after the tax year as when it was made, wherever that day stands. If
// the name has no such year, one day after the year that it states will do.
// Returns none for any other name.
pub fn read_dated_correction(path: Str, conventions: Conventions) -> Name? {
  var words = own_words(path, conventions)
  years = years_in(words)
  has_later_year = years.any(year => year > conventions.tax_year)
  if not has_later_year and years.size < 2 { return none }

  // A mark's own number, as in "v2 Feb 2027", is no part of a day.
  var revision = Revision {}
  _ = blank_out_marks(edit words, edit revision)
  [made] = days_in(words, conventions.date_order).filter(run => {
    if has_later_year {
      run.period is some(day) and conventions.is_after_tax_year(day)
    } else {
      conventions.is_after_stated_year(words, run)
    }
  }) else return none

  name = read_path(path, conventions, made)
  if name.revision.is_original() { none } else { name }
}

fn Conventions.is_after_tax_year(self, date: Period) -> Bool {
  Date.from_day_number(date.first).year > @tax_year
}

// The rest of the words say which year the paper is for, and this date is in a later one.
fn Conventions.is_after_stated_year(self, words: [Word], run: Run) -> Bool {
  date = run.period else return false
  stated = @part_without(words, run).stated_years()
  stated.max() is some(year) and Date.from_day_number(date.first).year > year
}

// Returns the day that starts at this word, if one does.
fn Conventions.day_at(self, words: [Word], start: Size) -> Run? {
  runs = runs_in(words, @date_order)
  run = try runs.first_where(each => each.start == start)

  // Once a year after it is cut off, a day's parts needn't be joined alike.
  has_year_after = run.end == start + 4 and words[start + 3].kind is :year(_)
  days = days_in(words[..if has_year_after { start + 3 } else { run.end }], @date_order)
  days.first_where(day => day.start == start)
}

fn Conventions.is_in_stated_year(self, words: [Word], run: Run) -> Bool {
  run.period is some(date)
    and @part_without(words, run)
      .stated_years()
      .any(year => year == Date.from_day_number(date.first).year)
}

fn Conventions.part_without(self, words: [Word], run: Run) -> Part {
  var rest = copy words
  for edit word in rest[run.start..run.end] { word.blank_out() }
  Part { words: rest, runs: runs_in(rest, @date_order) }
}

// `path` is below the client's folder. The folders in it can give a year, mark a correction and say
// when the file was sent. They never give a period, since a folder for one quarter may hold a
// statement for one month.
// `made` is where the file's own name says when it was made, if that's already known.
fn read_path(path: Str, conventions: Conventions, made: Run?) -> Name {
  var revision = Revision {}, labels = List<Text>(), years = List<Year>()
  var sent_on: DayNumber? = none
  for folder in folders_in(path) {
    var marks = Revision {}
    var part = read_part(words_in(folder, :folder, conventions), conventions, none, edit marks)
    revision = revision.followed_by(marks)

    // A folder's date may be when its files were sent, but nobody sends a paper before its year.
    given = conventions.document_years(part)
    if not part.stated_years().is_empty() or given.any(year => year < conventions.tax_year) {
      years = if conventions.is_statement() { part.own_years() } else { given }
    }

    sent_on = part.take_day_sent(conventions) else sent_on
    labels.append(part.labels(keeps_dates: true))
  }

  var marks = Revision {}
  words = own_words(path, conventions)
  part = read_part(words, conventions, made, edit marks)
  document_years = conventions.document_years(part)
  own_years = if conventions.matches_account { part.own_years() } else { document_years }

  var as_document = List<Year>()
  if conventions.matches_account { as_document = years_gained(words, path, conventions) }
  if as_document.is_empty() and document_years != own_years { as_document = document_years }

  dating = part.dating()
  own = OwnName {
    labels: part.labels(keeps_dates: dating is :unclear),
    years: own_years,
    revision: marks,
  }

  Name {
    labels: labels + own.labels,
    years: if own.years.is_empty() { years } else { own.years },
    as_document,
    dating,
    day_beside_year: part.day_beside_year(),
    has_quarter: part.words.any(word => word.kind is :quarter(_)),
    date_labels: if dating is :unclear { part.date_labels() } else { [] },
    revision: revision.followed_by(marks),
    sent_on,
    own,
  }
}

fn folders_in(path: Str) -> List<Str> {
  (folders, some(_)) = path.cut_last('/') else return []
  folders.split('/').list()
}

// Returns the words of the last name in the path.
fn own_words(path: Str, conventions: Conventions) -> List<Word> {
  name = without_file_type(path.cut_last('/').1 else path)
  if conventions.matches_account { return words_in(name, :statement, conventions) }

  words = words_in(name, :document, conventions)
  gained = years_gained(words, path, conventions)
  words + gained.map(year => Word { text: "{year}", joint: :other, kind: :year(year) })
}

// A form is issued after its year, so a name with only a later date gains the year it's filed
// under.
fn years_gained(words: [Word], path: Str, conventions: Conventions) -> List<Year> {
  latest = years_in(words).max() else return []
  filed = years_filed_under(path, conventions)
  year = filed.max() else return []
  if latest > year and conventions.is_only_dated_after(words, year) { filed } else { [] }
}

fn years_in(words: [Word]) -> List<Year> {
  words.filter_map(word => if word.kind is :year(year) { year } else { none })
}

// Goes by the nearest folder that has a year apart from any date.
fn years_filed_under(path: Str, conventions: Conventions) -> List<Year> {
  for folder in reverse folders_in(path) {
    var part = conventions.unmarked(words_in(folder, :folder, conventions))
    _ = part.take_day_sent(conventions)
    years = conventions.years_apart_from_dates(part)
    if not years.is_empty() { return years }
  }

  []
}

// A mark's own number, as in "v2 Feb 2027", is no part of a date.
fn Conventions.unmarked(self, take words: List<Word>) -> Part {
  var revision = Revision {}
  _ = blank_out_marks(edit words, edit revision)
  runs = runs_in(words, @date_order)
  Part { words, runs }
}

// Takes each day after the tax year out of a folder's words, and returns the latest.
fn Part.take_day_sent(edit self, conventions: Conventions) -> DayNumber? {
  var days = List<DayNumber>()
  while @years(@runs).any(year => year > conventions.tax_year) {
    found = days_in(@words, conventions.date_order)
    run = found.first_where(each => each.period is some(day) and conventions.is_after_tax_year(day))
      else break
    days.push(run.period?.first else panic("a day has a period"))
    self = conventions.part_without(@words, run)
  }

  days.max()
}

fn words_in(text: Str, named: Named, conventions: Conventions) -> List<Word> {
  var words = words_of(without_copy_numbers(text), conventions.is_statement())
    .flat_map(word => apart_from_mark(word))
  mark_long_versions(edit words)
  for phrase in conventions.not_dates { mark_as_labels(edit words, words_of(phrase)) }
  for at in 1..words.size {
    if words[at - 1].text == "copy" and starts_with_lone_number(words[at..]) {
      words[at].blank_out()
    }
  }

  with_versions(words, named, conventions.date_order)
}

// The number isn't the start of a date, as it is in "copy 3-15-2026".
fn starts_with_lone_number(words: [Word]) -> Bool {
  if words[0].kind is not :number { return false }
  next = words.get(1) else return true
  next.joint is :other
    or not next.is_part_of_date()
    or (words[0].text.size == 1 and next.kind is :year(_))
}

// Any short ending is a type of file, unless it's a month, as in "chase 2026.mar".
fn without_file_type(path: Str) -> Str {
  (stem, some(ending)) = path.cut_last('.') else return path
  is_type = 2 <= ending.size <= 5
    and ending.bytes.all(byte => byte.is_letter())
    and not words_of(ending).any(word => word.kind is :month)
  if is_type { stem } else { path }
}

fn read_part(
  take words: List<Word>,
  conventions: Conventions,
  made: Run?,
  edit revision: Revision,
) -> Part {
  if made is some(run) { blank_out_date_made(edit words, run, edit revision) }

  mark_ends = blank_out_marks(edit words, edit revision)

  // A document that states its year has no need of a day in it, so that dates the mark before it.
  if not conventions.matches_account and not revision.is_original() {
    for end in mark_ends {
      if conventions.day_at(words, end) is some(day) and conventions.is_in_stated_year(words, day) {
        blank_out_date_made(edit words, day, edit revision)
      }
    }
  }

  var runs = runs_in(words, conventions.date_order)
  part = Part { words, runs }

  // So does any other date just after a mark, unless it could be the paper's own.
  if made is none
      and runs.find_where(run => mark_ends.has(run.start)) is some(at)
      and runs[at].period is some(date) {
    has_own_date = runs.count(run => not part.is_only_years(run)) > 1
    is_later =
      conventions.is_after_tax_year(date) or conventions.is_after_stated_year(words, runs[at])

    // Nothing is corrected before its period starts.
    others = Part { words, runs: runs.filter(run => run != runs[at]) }
    is_too_early = others.dating() is :dated(own) and date.last < own.first
    if (has_own_date or is_later) and not is_too_early {
      blank_out_date_made(edit words, runs.remove(at), edit revision)
    }
  }

  Part { words, runs }
}

// A browser saves a second download of "w2.pdf" as "w2 (1).pdf".
fn without_copy_numbers(text: Str) -> Text {
  var kept = ""
  for at, piece in text.split('(').list() {
    (inside, after) = piece.cut(')')
    if at > 0 and inside.size <= 2 and inside.to_u64() is not none and after is some(rest) {
      kept.add("({rest}")
    } else {
      kept.add(if at > 0 { "({piece}" } else { piece })
    }
  }

  kept
}

fn mark_as_labels(edit words: List<Word>, phrase: [Word]) {
  texts = words.map(word => word.text)
  wanted = phrase.map(word => word.text)
  for start in 0..words.size - phrase.size + 1 {
    end = start + phrase.size
    if texts[start..end] != wanted { continue }
    for edit word in words[start..end] { word.kind = :label }
  }
}

// Moves the date when a correction was made into the revision.
fn blank_out_date_made(edit words: List<Word>, made: Run, edit revision: Revision) {
  date = made.period else panic("only a date that can be read says when a correction was made")
  revision.add_date_made(date)
  for edit word in words[made.start..made.end] { word.blank_out() }
}

fn Part.is_only_years(self, run: Run) -> Bool {
  @words[run.start..run.end].all(word => word.kind is :year(_))
}

fn Part.years(self, runs: [Run]) -> List<Year> {
  var years = List<Year>()
  for run in runs {
    for word in @words[run.start..run.end] {
      if word.kind is :year(year) { years.push_unique(year) }
    }

    if end_of_span(@words[run.start..run.end]) is some(year) { years.push_unique(year) }
  }

  years.sorted()
}

// "2025-26" ends in 2026, but "2011-12" is a month.
fn end_of_span(words: [Word]) -> Year? {
  [first, last] = words else return none
  :year(year) = first.kind else return none
  next = try Year.of(year + 1)
  if last.joint is :dash and last.text.to_int() == next % 100 and next % 100 > 12 {
    next
  } else {
    none
  }
}

// Returns the years that stand alone, or beside a later date, which is when the paper was saved.
fn Part.stated_years(self) -> List<Year> {
  var years = @years(@runs.filter(run => @is_only_years(run)))
  for run in @runs {
    if @year_beside_date(run) is some((year, date))
        and Date.from_day_number(date.first).year > year {
      years.push_unique(year)
    }
  }

  years.sorted()
}

fn Part.own_years(self) -> List<Year> {
  stated = @stated_years()
  if stated.is_empty() { @years(@runs) } else { stated }
}

// The day when a document was saved gives it no year.
fn Conventions.document_years(self, part: Part) -> List<Year> {
  rest = @without_day_saved(part) else return part.own_years()
  elsewhere = rest.years(rest.runs)
  stated = part.stated_years().filter(year => elsewhere.has(year))
  if stated.is_empty() { elsewhere } else { stated }
}

// A name's only full day is when the paper was saved, if there's an earlier year elsewhere.
// Returns none for any other name.
fn Conventions.without_day_saved(self, part: Part) -> Part? {
  [earliest, _, ..] = part.years(part.runs) else return none

  // Most papers are saved just after the tax year, so that settles which year is the day's.
  (start, year) = try starts_of_only_day(part.words, part.runs)
    .map(at => (at, years_in(part.words[at..at + 3])[0]))
    .min_by(((_, each)) => (each - (@tax_year + 1)).abs())
  if year == earliest { return none }
  @part_without(part.words, Run { start, end: start + 3, period: none })
}

// Unlike `stated_years`, these include a span such as "2025-26", a year that a stray number runs
// into, and one beside a date that isn't later.
fn Conventions.years_apart_from_dates(self, whole: Part) -> List<Year> {
  rest = @without_day_saved(whole)
  part = rest else whole
  var years = List<Year>()
  for run in part.runs {
    may_be_day =
      rest is none and part.words[run.start..run.end].count(word => word.is_part_of_date()) >= 3
    if part.is_only_years(run) or (run.period is none and not may_be_day) {
      years.append(part.years([run]))
    } else if part.year_beside_date(run) is some((year, _)) {
      years.push(year)
    }
  }

  years
}

// In "2025 2026-01-31", a year runs into a date. If either end could be that year, as in
// "2025 Jan 2026", it's the earlier.
fn Part.year_beside_date(self, run: Run) -> (Year, Period)? {
  if run.period is not none { return none }
  words = @words[run.start..run.end]
  var splits = List<(Year, Period)>()
  for (end, rest) in [(words.first(), words[1..]), (words.last(), words[..words.size - 1])] {
    some(:year(year)) = end?.kind else continue
    for order in [DateOrder.month_first, :day_first] {
      if runs_in(rest, order) is [only] and only.period is some(date) { splits.push((year, date)) }
    }
  }

  splits.min_by(((year, _)) => year)
}

fn Part.day_beside_year(self) -> Date? {
  dates = @runs.filter_map(run => (try @year_beside_date(run)).1)
  Date.from_day_number((try dates.first_where(date => date.day_count() == 1)).first)
}

// The words have a date that's after the year, none before it, and no year apart from them.
fn Conventions.is_only_dated_after(self, words: [Word], year: Year) -> Bool {
  part = @unmarked(words)
  starts = part.runs.filter_map(run => part.years([run]).min())
  starts.any(start => start > year)
    and starts.all(start => start >= year)
    and @years_apart_from_dates(part).is_empty()
}

// A name is dated only if it has one date, and nothing else in it looks like part of another.
fn Part.dating(self) -> Dating {
  dates = @runs.filter(run => not @is_only_years(run))
  if dates.is_empty() { return :undated }
  [date] = dates else return :unclear
  period = date.period else return :unclear

  stated = @years(@runs.filter(run => @is_only_years(run)))
  if stated.is_empty() or @years(dates).any(year => stated.has(year)) {
    :dated(period)
  } else {
    :unclear
  }
}

// A date that gives no period still tells two papers apart, so `keeps_dates` keeps its words.
fn Part.labels(self, keeps_dates: Bool) -> List<Text> {
  @words
    .filter(word => word.kind is not :year(_) and (keeps_dates or not word.is_part_of_date()))
    .map(word => word.text)
    .filter(text => not text.is_empty())
}

fn Part.date_labels(self) -> List<Text> {
  @words.filter(word => word.is_part_of_date() and word.kind is not :year(_)).map(word => word.text)
}
