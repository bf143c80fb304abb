// Finds the marks in a name, such as "corrected" and "v2", and reads their numbers.
//
// A number after a mark may start a date instead. `with_versions` settles that for a version's word
// before any date is read, and `correction_number` for the other marks as they're taken out.
import ./dates { DateOrder, is_day, runs_in }
import ./revisions { Revision }
import ./words { Kind, Tenths, Word, first_version }

const correction_words: List<Text> = [
  "corrected", "corrections", "correction", "amended", "amendment", "revised", "revision",
  "reissued", "updated",
]

// These only mark a copy if they have a number.
const version_words: List<Text> = ["v", "ver", "version", "rev"]

// Even "revision 0" is this far past a name that lacks it, and so is a version that's in doubt.
const least_step: Tenths = 1

// "acmecorrected" is two words, but "uncorrected" is one.
pub fn apart_from_mark(word: Word) -> List<Word> {
  for mark in correction_words {
    (before, some(after)) = word.text.cut_text(mark) else continue
    if before.ends_with("un") { continue }
    return [before, mark[..], after]
      .filter(text => not text.is_empty())
      .map(text => { Word { text, joint: word.joint } })
  }

  [word]
}

// Moves the marks into the revision, and returns where each one ends.
pub fn blank_out_marks(edit words: List<Word>, edit revision: Revision) -> List<Size> {
  var ends = List<Size>()
  for at in 0..words.size {
    after = words[at + 1..]

    // A doubtful version is a correction. Its number stays, and leaves the date unclear.
    if after.first()?.kind is some(:version_or_day) {
      revision.is_doubtful = true
      revision.is_corrected = true
      revision.steps += least_step
      continue
    }

    var end = at + 2
    if correction_words.has(words[at].text) or ends_in_w2c(words[..at + 1]) {
      given = correction_number(after)
      number = given else first_version
      revision.is_corrected = true
      revision.add_mark(number, steps: max(number, least_step))
      if given is none and after.first()?.text != "on" { end = at + 1 }
    } else if after.first()?.kind is some(:version(number)) {
      revision.add_mark(number, steps: number - first_version)
    } else {
      continue
    }

    for edit word in words[at..end] { word.blank_out() }
    ends.push(end)
  }

  ends
}

// A mark's own number, as in "v2 Feb 2027", is no part of a date.
pub fn without_marks(words: [Word]) -> List<Word> {
  var rest = copy words, revision = Revision {}
  _ = blank_out_marks(edit rest, edit revision)
  rest
}

// Form W-2c corrects a W-2.
fn ends_in_w2c(words: [Word]) -> Bool {
  words.last_items(3) is [w, two, c] and w.text == "w" and two.text == "2" and c.text == "c"
}

// Reads the number after the mark, unless it may start a date, as in "corrected 3-15-2026".
fn correction_number(after: [Word]) -> Tenths? {
  word = try after.first()
  if word.kind is not :number { return none }
  if after.get(1) is some(next) and next.joint is not :other and next.is_part_of_date() {
    // A month needs two digits, so "corrected 3 2026" has none. But "corrected 3-2026" may be the
    // correction of a paper that's named "3-2026".
    is_before_year = next.kind is :year(_) and next.joint == word.joint
    if word.text.size > 1 or not (word.joint is :nothing or is_before_year) { return none }
  }

  10 * try word.text.to_int()
}

// Whose name it is. That settles a number that could be a version or a day.
pub type Named = folder | document | statement

// Three digits are only a number after one of those words.
pub fn mark_long_versions(edit words: List<Word>) {
  for at in 1..words.size {
    if version_words.has(words[at - 1].text) and words[at].text.size == 3 and is_digits(words[at]) {
      words[at].kind = :number
    }
  }
}

// Gives each such number the kind `version` or `version_or_day`, unless it's part of a date. A
// version takes in the digit after its point.
pub fn with_versions(take words: List<Word>, named: Named, order: DateOrder) -> List<Word> {
  for at in reverse 1..words.size {
    if words[at].kind is not :number or not version_words.has(words[at - 1].text) { continue }

    if not has_tenth(words[at..]) {
      words[at].kind = kind_of_whole(words[at..], named, order)
    } else if named is :statement and is_day_of_month_after(words[at + 1..], order) {
      words[at].kind = :version_or_day
    } else {
      tenth = words.remove(at + 1)
      words[at].kind = :version(10 * value_of(words[at]) + value_of(tenth))
    }
  }

  words
}

// "v2.5" has one, but "v2.5.31.2026" has a day.
fn has_tenth(words: [Word]) -> Bool {
  [_, digit, ..] = words else return false
  goes_on = words.get(2) is some(next) and next.separator == "." and is_digits(next)
  digit.separator == "." and digit.kind is :number and digit.text.size == 1 and not goes_on
}

fn kind_of_whole(words: [Word], named: Named, order: DateOrder) -> Kind {
  version = Kind.version(10 * value_of(words[0]))
  if is_plainly_version(words) { return version }

  if reads_both_ways(words, order) {
    if named is :document and not is_written_as_day(words) { return version }
    if named is :statement and words[0].joint is not :nothing { return :version_or_day }
  }

  if belongs_to_date(words, order) { :number } else { version }
}

// After "rev", "2 March 2026" is a day, or else the second version of March's paper.
fn reads_both_ways(words: [Word], order: DateOrder) -> Bool {
  // A range of days can't do without its first number.
  starts_range = runs_in(words, order)[0].period is some(days) and days.day_count() > 1

  // The number in "rev 3-10-2026" doesn't stand apart from its date.
  is_joined = words is [number, month, year, ..]
    and month.kind is :number
    and number.joint is not :dash
    and month.joint is :dash
    and year.joint is :dash
  not starts_range and not is_joined and is_day_of_month_after(words, order)
}

// The digits of "rev 03102026" or "rev 3.10.2026" plainly belong together.
fn is_written_as_day(words: [Word]) -> Bool {
  [number, month, year, ..] = words else return false
  month.kind is :number
    and month.separator == year.separator
    and (month.joint is :nothing or month.separator != number.separator)
    and month.separator != " "
}

// The first word could be a day of the month that follows it.
fn is_day_of_month_after(words: [Word], order: DateOrder) -> Bool {
  number = words[0]
  rest = words[1..runs_in(words, order)[0].end]
  match rest.map(word => word.kind) {
    [:month, :number, ..] => false
    [:month, ..] => is_day_of_month(number)
    // "rev 1-15 March 2026" may have two days of March.
    [:number, :month, ..] => number.joint is :space
      and rest[0].separator == "-"
      and rest[1].separator == " "
      and 1 <= value_of(number) < value_of(rest[0])
    [:number, :year(_), ..] => is_one_date(rest[..2], order) and is_day(words[..3], order)
    else => false
  }
}

// The first word is a version, even if a date could be read with it.
fn is_plainly_version(words: [Word]) -> Bool {
  [number, next, ..] = words else return true
  if next.joint is :other or not next.is_part_of_date() or next.kind is :quarter(_) { return true }

  // A month needs two digits, so "rev 3 2026" and "rev 003 2026" have none.
  if number.text.size == 3 { return true }
  if number.text.size == 1 { return number.joint is :nothing or next.kind is :year(_) }

  // "v10" is one word, unless it runs on into a day, as in "v10-15-2026".
  number.joint is :nothing and (next.joint is :space or next.kind is :year(_))
}

// The first word may belong to the date that follows it, even if that date can't be read.
fn belongs_to_date(words: [Word], order: DateOrder) -> Bool {
  run = runs_in(words, order)[0]
  if run.period is not none or words[1].joint is :nothing { return true }

  rest = words[1..run.end]
  [number, next, third, ..] = words[..run.end] else return rest[0].kind is not :year(_)

  // "rev 31-04-2026" has a day that doesn't exist, and isn't a version of April's.
  is_joined = next.separator is "-" | "." and next.separator != number.separator
  match rest.map(word => word.kind) {
    [:year(_), ..] => {
      // The year in "rev 03-2026 01" stays with the month before it.
      keeps_year = is_joined and next.distance() < third.distance()
      starts_own_date =
        is_day(rest.first_items(3)) or (is_one_date(rest[..2], order) and not keeps_year)
      is_one_date(words[..2], order) and not starts_own_date
    }
    [:number | :month, :number, :year(_), ..] | [:number, :month, ..] => false
    [:month, :number, ..] => is_joined
    [:month, ..] => is_day_of_month(number)
    [:number, :year(_), ..] => {
      looks_like_day = is_joined or (is_day_of_month(number) and next.separator == third.separator)
      looks_like_day or is_day(words[..3], order) or not is_one_date(rest[..2], order)
    }
    // "rev 3-15-26" may be a day, but "version 2.0.1" isn't.
    [:number, :number, ..] => next.distance() <= third.distance() and third.text.size == 2
    else => true
  }
}

fn is_digits(word: Word) -> Bool { word.text.get(0) is some(byte) and byte.is_digit() }

fn value_of(number: Word) -> Int { number.text.to_int() else panic("a number has digits") }

fn is_day_of_month(number: Word) -> Bool { 1 <= value_of(number) <= 31 }

fn is_one_date(words: [Word], order: DateOrder) -> Bool {
  runs_in(words, order) is [run] and run.period is not none
}
