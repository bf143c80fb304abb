// What a file's name says about it: which paper it is, for which dates, and whether it's a
// correction.
part names/made, names/years

import time { Date, DayNumber }
import ./dates { DateOrder, Run, days_in, runs_in, starts_of_only_day }
import ./marks {
  Named, apart_from_mark, blank_out_marks, mark_long_versions, with_versions, without_marks,
}
import ./periods { Period }
import ./revisions { Revision }
import ./words { Word, Year, words_of }

// What it takes to read a name.
pub data Conventions {
  tax_year: Year,
  date_order: DateOrder = :unknown,
  not_dates: List<Text> = [],  // Phrases that only look like dates, such as an account's number.
  matches_document: Bool = false,
  matches_account: Bool = false,
}

fn Conventions.is_statement(self) -> Bool { @matches_account and not @matches_document }

pub type Dating = undated | unclear | dated(Period)

// What the last name in a path says.
pub data OwnName {
  labels: List<Text>,
  years: List<Year>,
  document_years: List<Year>,
  revision: Revision,
}

pub data Name {
  labels: List<Text>,  // The words that say which paper this is, along with any fillers.
  years: List<Year>,   // An account's, if it matches one, and otherwise a document's.
  document_years: List<Year>,
  has_date_issued: Bool,  // An account goes by its date, but for a document that gives no year.
  dating: Dating,
  day_beside_year: Date?,   // A day that gives no period, because a year runs into it.
  has_quarter: Bool,        // Its own name has one, even if that gives no period.
  date_labels: List<Text>,  // The labels that are parts of its own date, if that's unclear.
  revision: Revision,
  sent_on: DayNumber?,  // From the nearest folder that gives the day.
  own: OwnName,
}

// A name that says nothing of any date or year.
pub const no_dates = Name {
  labels: [],
  years: [],
  document_years: [],
  has_date_issued: false,
  dating: :undated,
  day_beside_year: none,
  has_quarter: false,
  date_labels: [],
  revision: Revision {},
  sent_on: none,
  own: OwnName { labels: [], years: [], document_years: [], revision: Revision {} },
}

pub fn Name.date(self) -> Period? {
  if @dating is :dated(period) { period } else { none }
}

// The words of a file's or a folder's name, with what they say about the revision taken out. It's
// read as if it also stated `filed_years`.
data Part { words: List<Word>, runs: List<Run>, filed_years: List<Year> = [] }

// The same, before anything is taken out or any date is read.
data Draft { words: List<Word>, filed_years: List<Year> = [] }

// Splits a file's name into words once, though it may be read in two ways.
pub type Reader { path: Str, conventions: read Conventions, draft: Draft }

pub fn Reader.new(path: Str, conventions: Conventions) -> Reader {
  Reader { path, conventions, draft: own_draft(path, conventions) }
}

pub fn Reader.name(self) -> Name { read_path(@path, @draft, @conventions, none) }

// Reads a correction that gives the day it was made anywhere in its name. Returns none for any
// other name.
pub fn Reader.dated_correction(self) -> Name? {
  name = read_path(@path, @draft, @conventions, try @draft.day_made_anywhere(@conventions))
  if name.revision.is_original() { none } else { name }
}

fn Conventions.part_without(self, words: [Word], run: Run) -> Part {
  var rest = copy words
  for edit word in rest[run.start..run.end] { word.blank_out() }
  Part { words: rest, runs: runs_in(rest, @date_order) }
}

// `path` is below the client's folder. The folders in it can give a year, mark a correction and say
// when the file was sent. They never give a period, since a folder for one quarter may hold a
// statement for one month.
// `draft` is the file's own name, and `made` is its `day_made_anywhere`, if that's to be heeded.
fn read_path(path: Str, draft: Draft, conventions: Conventions, made: Run?) -> Name {
  var revision = Revision {}, labels = List<Text>(), years = List<Year>()
  var sent_on: DayNumber? = none
  for folder in folders_in(path) {
    var marks = Revision {}
    var part = read_part(
      Draft { words: words_in(folder, :folder, conventions) },
      conventions,
      none,
      edit marks,
    )
    revision = revision.followed_by(marks)

    // A folder's date may be when its files were sent, but nobody sends a paper before its year.
    given = part.years_for_document(conventions)
    if not part.stated_years().is_empty() or given.any(year => year < conventions.tax_year) {
      years = if conventions.is_statement() { part.years_for_account() } else { given }
    }

    sent_on = part.take_day_sent(conventions) else sent_on
    labels.append(part.labels(keeps_dates: true))
  }

  var marks = Revision {}
  part = read_part(draft, conventions, made, edit marks)
  dating = part.dating()
  document_years = part.years_for_document(conventions)
  var own = OwnName {
    labels: part.labels(keeps_dates: dating is :unclear),
    years: document_years,
    document_years,
    revision: marks,
  }

  // A file that matches an account keeps its own dates, so only as a document is it filed by year.
  var has_date_issued = false
  if conventions.matches_account {
    own.years = part.years_for_account()
    filed = filed_years_of(draft.words, path, conventions)
    has_date_issued = not filed.is_empty() or own.document_years != own.years
    if not filed.is_empty() { own.document_years = filed }
  }

  Name {
    labels: labels + own.labels,
    years: if own.years.is_empty() { years } else { own.years },
    document_years: if own.document_years.is_empty() { years } else { own.document_years },
    has_date_issued,
    dating,
    day_beside_year: part.day_beside_year(),
    has_quarter: part.words.any(word => word.kind is :quarter(_)),
    date_labels: if dating is :unclear { part.date_labels() } else { [] },
    revision: revision.followed_by(marks),
    sent_on,
    own,
  }
}

fn folders_in(path: Str) -> List<Str> {
  (folders, some(_)) = path.cut_last('/') else return []
  folders.split('/').list()
}

// Returns the last name in the path.
fn own_draft(path: Str, conventions: Conventions) -> Draft {
  name = without_file_type(path.cut_last('/').1 else path)
  if conventions.matches_account {
    return Draft { words: words_in(name, :statement, conventions) }
  }

  words = words_in(name, :document, conventions)
  filed_years = filed_years_of(words, path, conventions)
  Draft { words, filed_years }
}

// Takes each day after the tax year out of a folder's words, and returns the latest.
fn Part.take_day_sent(edit self, conventions: Conventions) -> DayNumber? {
  var days = List<DayNumber>()
  while @years_in(@runs).any(year => year > conventions.tax_year) {
    found = days_in(@words, conventions.date_order)
    run = found.first_where(each => conventions.is_after_tax_year(each)) else break
    days.push(run.period?.first else panic("a day has a period"))
    self = conventions.part_without(@words, run)
  }

  days.max()
}

fn words_in(text: Str, named: Named, conventions: Conventions) -> List<Word> {
  var words = words_of(without_copy_numbers(text), conventions.is_statement())
    .flat_map(word => apart_from_mark(word))
  mark_long_versions(edit words)
  for phrase in conventions.not_dates { mark_as_labels(edit words, words_of(phrase)) }
  for at in 1..words.size {
    if words[at - 1].text == "copy" and starts_with_lone_number(words[at..]) {
      words[at].blank_out()
    }
  }

  with_versions(words, named, conventions.date_order)
}

// The number isn't the start of a date, as it is in "copy 3-15-2026".
fn starts_with_lone_number(words: [Word]) -> Bool {
  if words[0].kind is not :number { return false }
  next = words.get(1) else return true
  next.joint is :other
    or not next.is_part_of_date()
    or (words[0].text.size == 1 and next.kind is :year(_))
}

// Any short ending is a type of file, unless it's a month, as in "chase 2026.mar".
fn without_file_type(path: Str) -> Str {
  (stem, some(ending)) = path.cut_last('.') else return path
  is_type = 2 <= ending.size <= 5
    and ending.bytes.all(byte => byte.is_letter())
    and not words_of(ending).any(word => word.kind is :month)
  if is_type { stem } else { path }
}

// A browser saves a second download of "w2.pdf" as "w2 (1).pdf".
fn without_copy_numbers(text: Str) -> Text {
  var kept = ""
  for at, piece in text.split('(').list() {
    (inside, after) = piece.cut(')')
    if at > 0 and inside.size <= 2 and inside.to_u64() is not none and after is some(rest) {
      kept.add("({rest}")
    } else {
      kept.add(if at > 0 { "({piece}" } else { piece })
    }
  }

  kept
}

fn mark_as_labels(edit words: List<Word>, phrase: [Word]) {
  texts = words.map(word => word.text)
  wanted = phrase.map(word => word.text)
  for start in 0..words.size - phrase.size + 1 {
    end = start + phrase.size
    if texts[start..end] != wanted { continue }
    for edit word in words[start..end] { word.kind = :label }
  }
}

fn Part.day_beside_year(self) -> Date? {
  dates = @runs.filter_map(run => (try @year_beside_date(run)).1)
  Date.from_day_number((try dates.first_where(date => date.day_count() == 1)).first)
}

// A name is dated only if it has one date, and nothing else in it looks like part of another.
fn Part.dating(self) -> Dating {
  dates = @runs.filter(run => not @is_only_years(run))
  if dates.is_empty() { return :undated }
  [date] = dates else return :unclear
  period = date.period else return :unclear

  alone = @years_in(@runs.filter(run => @is_only_years(run))) + @filed_years
  if alone.is_empty() or @years_in(dates).any(year => alone.has(year)) {
    :dated(period)
  } else {
    :unclear
  }
}

// A date that gives no period still tells two papers apart, so `keeps_dates` keeps its words.
fn Part.labels(self, keeps_dates: Bool) -> List<Text> {
  @words
    .filter(word => word.kind is not :year(_) and (keeps_dates or not word.is_part_of_date()))
    .map(word => word.text)
    .filter(text => not text.is_empty())
}

fn Part.date_labels(self) -> List<Text> {
  @words.filter(word => word.is_part_of_date() and word.kind is not :year(_)).map(word => word.text)
}
