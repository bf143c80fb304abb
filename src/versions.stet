// Tells the number after a word such as "rev" from the start of a date.
import ./dates { DateOrder, is_day, runs_in }
import ./words { Word }

// These only mark a copy if they have a number.
pub const version_words: List<Text> = ["v", "ver", "version", "rev"]

// Whose name it is. That settles a number that could be a version or a day.
pub type Named = folder | document | statement

// Gives each such number the kind `version` or `doubtful`, unless it's part of a date.
pub fn with_versions(take words: List<Word>, named: Named, order: DateOrder) -> List<Word> {
  for at in 1..words.size {
    if words[at].kind is not :number or not version_words.has(words[at - 1].text) { continue }

    if named is :statement and may_be_version_or_day(words[at..], order) {
      words[at].kind = :doubtful
    } else if is_plainly_version(words[at..]) or not may_start_date(words[at..], order) {
      words[at].kind = :version(value_of(words[at]))
    }
  }

  words
}

// After "rev", "2 March 2026" is a day, or else the second version of March's statement.
fn may_be_version_or_day(words: [Word], order: DateOrder) -> Bool {
  number = words[0]
  if number.joint is :nothing { return false }

  // A range of days can't do without its first number.
  run = runs_in(words, order)[0]
  if run.period is some(days) and days.day_count() > 1 { return false }

  rest = words[1..run.end]
  match rest.map(word => word.kind) {
    [:month, :number, ..] => false
    [:month, ..] => is_day_of_month(number)
    // "rev 1-15 March 2026" may have two days of March.
    [:number, :month, ..] => number.joint is :space
      and rest[0].separator == "-"
      and rest[1].separator == " "
      and 1 <= value_of(number) < value_of(rest[0])
    [:number, :year(_), ..] => {
      // The number in "rev 3-10-2026" doesn't stand apart from its date.
      is_joined = number.joint is not :dash and rest[..2].all(word => word.joint is :dash)
      not is_joined
        and is_one_date(rest[..2], order)
        and order.possible().any(each => is_one_date(words[..3], each))
    }
    else => false
  }
}

// The first word is a version, even if a date could be read with it.
fn is_plainly_version(words: [Word]) -> Bool {
  [number, next, ..] = words else return true
  if next.joint is :other or not next.is_part_of_date() or next.kind is :quarter(_) { return true }

  // A month needs two digits, so "rev 3 2026" has none.
  if number.text.size == 1 { return number.joint is :nothing or next.kind is :year(_) }

  // "v10" is one word, unless it runs on into a day, as in "v10-15-2026".
  number.joint is :nothing and (next.joint is :space or next.kind is :year(_))
}

// The first word may belong to the date that follows it, even if that date can't be read.
fn may_start_date(words: [Word], order: DateOrder) -> Bool {
  run = runs_in(words, order)[0]
  if run.period is not none or words[1].joint is :nothing { return true }

  rest = words[1..run.end]
  [number, next, third, ..] = words[..run.end] else return rest[0].kind is not :year(_)

  // "rev 31-04-2026" has a day that doesn't exist, and isn't a version of April's.
  is_joined = next.separator is "-" | "." and next.separator != number.separator
  match rest.map(word => word.kind) {
    [:year(_), ..] => {
      // The year in "rev 03-2026 01" stays with the month before it.
      keeps_year = is_joined and next.distance() < third.distance()
      starts_own_date =
        is_day(rest.first_items(3)) or (is_one_date(rest[..2], order) and not keeps_year)
      is_one_date(words[..2], order) and not starts_own_date
    }
    [:number | :month, :number, :year(_), ..] | [:number, :month, ..] => false
    [:month, :number, ..] => is_joined
    [:month, ..] => is_joined or is_day_of_month(number)
    [:number, :year(_), ..] => {
      looks_like_day = is_joined or (is_day_of_month(number) and next.separator == third.separator)
      looks_like_day or is_day(words[..3], order) or not is_one_date(rest[..2], order)
    }
    else => next.distance() <= third.distance()
  }
}

fn value_of(number: Word) -> Int { number.text.to_int() else panic("a number has digits") }

fn is_day_of_month(number: Word) -> Bool { 1 <= value_of(number) <= 31 }

fn is_one_date(words: [Word], order: DateOrder) -> Bool {
  runs_in(words, order) is [run] and run.period is not none
}
