// Splits a file's name into words, and says which of them could belong to a date.
import time
import unicode

// Other numbers of four digits, such as 1099, are forms and accounts.
pub type Year = Int where 1900 <= it <= 2099

// A revision's number, in tenths. So "v2" and "v2.0" are both 20.
pub type Tenths = Int
pub const first_version: Tenths = 10

// What comes between a word and the one before it.
pub type Joint = nothing | space | dash | other

pub type Kind =
  | year(Year)
  | number               // One or two digits, or a version's three.
  | month                // Its name, in full or cut short.
  | quarter(time.Month)  // It holds the quarter's first month.
  | bad_quarter          // The digits of "Q05". No date is read with them.
  | through              // A word that joins the two ends of a range.
  | version(Tenths)      // The number after a word such as "rev".
  | version_or_day       // Such a number that may be a statement's day. No date is read with it.
  | label                // Anything else.

// `text` is in lower case, and `separator` is the joint as it's written.
pub data Word { text: Text, joint: Joint, separator: Text = "", kind: Kind = :label }

// How far it stands from the word before. Words that stand closer are likelier to belong together.
pub fn Word.distance(self) -> Int {
  match @separator {
    "" => 0
    "-" | "." => 1
    "_" => 2
    else => if @joint is :space { 3 } else { 4 }
  }
}

// A blank word says nothing, but still keeps its neighbors apart.
pub fn Word.blank_out(edit self) { self = Word { text: "", joint: @joint } }

pub fn Word.year(self) -> Year? {
  if @kind is :year(year) { year } else { none }
}

pub fn Word.is_part_of_date(self) -> Bool { @kind is not :through | :version(_) | :label }

pub fn words_of(name: Str, is_statement: Bool = false) -> List<Word> {
  var words = List<Word>()
  pieces = pieces_of(name)
  for at, piece in pieces {
    if is_digit_of_form(pieces[..at], piece, pieces[at + 1..], is_statement) {
      words.push(piece)
    } else if piece.text.to_u64() is not none {
      add_number(edit words, piece, pieces[at + 1..])
    } else if not is_ordinal_ending(piece, words) {
      text = if piece.text == "sept" { "sep" } else { piece.text }
      words.push(Word { ..piece, text, kind: kind_of_letters(text) })
    }
  }

  words
}

type CharClass = digit | upper | lower | separator

fn class_of(c: Char) -> CharClass {
  if c is '0'..='9' { return :digit }
  if c.is_space() or unicode.is_punctuation_or_symbol(c) { return :separator }
  if unicode.is_upper(c) { :upper } else { :lower }
}

// "ChaseMarch2026" has three words.
table continues_word(previous: CharClass, next: CharClass) -> Bool {
  :digit | :digit           => true
  :upper | :upper or :lower => true
  :lower | :lower           => true
  _      | _                => false
}

fn Joint.followed_by(self, c: Char) -> Joint {
  if self is :other { return :other }
  if c is '-' | '–' | '—' { return :dash }
  if not (c.is_space() or c is '_' | '.' | ',') { return :other }
  if self is :dash { :dash } else { :space }
}

fn pieces_of(name: Str) -> List<Word> {
  var pieces = List<Word>(), previous = CharClass.separator, joint = Joint.other, separator = ""
  for c in name.chars {
    class = class_of(c)
    if class is :separator {
      joint = joint.followed_by(c)
      separator.push_char(c)
    } else {
      if not continues_word(previous, class) { pieces.push(Word { text: "", joint, separator }) }
      pieces[pieces.size - 1].text.push_char(unicode.fold_char(c))
      joint = :nothing
      separator.clear()
    }

    previous = class
  }

  pieces
}

fn kind_of_letters(text: Str) -> Kind {
  if text is "to" | "through" | "thru" { return :through }
  is_month = text == "sept" or time.month_names.any(name => {
    text.equals_no_case_ascii(name) or text.equals_no_case_ascii(name.first_bytes(3))
  })

  if is_month { :month } else { :label }
}

fn is_ordinal_ending(piece: Word, before: [Word]) -> Bool {
  may_end_ordinal(piece) and before.last()?.kind == Kind.number
}

fn may_end_ordinal(piece: Word) -> Bool {
  piece.joint is :nothing and piece.text is "st" | "nd" | "rd" | "th"
}

// The digit in W-2 or K1 is part of a form's name. But a statement isn't a form, so the one in
// "Ann K 1-10-2026" starts a day.
fn is_digit_of_form(before: [Word], piece: Word, after: [Word], is_statement: Bool) -> Bool {
  letter = before.last() else return false
  if piece.text.size > 1 or not piece.text[0].is_digit() or piece.joint is :other { return false }
  if letter.text is not "w" | "k" { return false }
  if before.last_items(2) is [number, _] and "{number.text}{letter.text}" is "401k" | "1099k" {
    return false
  }

  rest = if after.first() is some(next) and may_end_ordinal(next) { after[1..] } else { after }
  [middle, year, ..] = rest else return true
  if not may_end_day(middle, year) { return true }

  is_nearer_letter = piece.joint is :nothing or (piece.joint is :dash and middle.joint is not :dash)
  (is_nearer_letter or not is_statement) and "{letter.text}{piece.text}" is "w2" | "k1"
}

fn may_end_day(middle: Word, year: Word) -> Bool {
  (number_in(middle.text, 1, 31) is not none or kind_of_letters(middle.text) is :month)
    and year_in(year.text) is not none
    and middle.joint is not :other
    and year.joint is not :other
}

fn add_number(edit words: List<Word>, piece: Word, after: [Word]) {
  if edit words.last() is some(previous) and is_number_of_quarter(previous, piece, after) {
    if number_in(piece.text, 1, 4) is some(quarter) {
      previous = Word { ..previous, text: "q{quarter}", kind: :quarter(3 * quarter - 2) }
      return
    }

    // "Q05" is no quarter, but it isn't May either.
    if previous.text == "q" and piece.joint is :nothing and piece.text.size == 2 {
      words.push(Word { ..piece, kind: :bad_quarter })
      return
    }
  }

  for at, digits in date_fields(piece.text) {
    kind = kind_of_digits(digits)
    if at == 0 {
      words.push(Word { ..piece, text: digits, kind })
    } else {
      words.push(Word { text: digits, joint: :nothing, kind })
    }
  }
}

// Two digits that stand apart may start a date: "Ann Q 03-2026" has an initial and a month, and
// "quarter 03-31-2026" has a day.
fn is_number_of_quarter(before: Word, piece: Word, after: [Word]) -> Bool {
  if before.text is not "q" | "qtr" | "quarter" { return false }
  if piece.text.size > 2 or piece.joint is :other { return false }
  if piece.text.size == 1 or piece.joint is :nothing { return true }
  if after is [middle, year, ..] and may_end_day(middle, year) { return false }
  before.text != "q" or (piece.joint is :dash and after.first()?.joint != Joint.dash)
}

fn kind_of_digits(digits: Str) -> Kind {
  if digits.size <= 2 { return :number }
  if year_in(digits) is some(year) { :year(year) } else { :label }
}

// Takes apart a date that has no separators. Left to itself, strptime would read 202634 as March 4.
fn date_fields(digits: Str) -> List<Str> {
  if digits.size is 6 | 8 and year_in(digits[..4]) is not none {
    if number_in(digits[4..6], 1, 12) is not none {
      if digits.size == 6 { return [digits[..4], digits[4..]] }
      return [digits[..4], digits[4..6], digits[6..]]
    }
  }

  if digits.size == 8 and year_in(digits[4..]) is not none {
    if number_in(digits[..2], 1, 31) is not none and number_in(digits[2..4], 1, 31) is not none {
      return [digits[..2], digits[2..4], digits[4..]]
    }
  }

  [digits]
}

fn year_in(digits: Str) -> Year? {
  if digits.size == 4 { Year.of(try digits.to_int()) } else { none }
}

fn number_in(digits: Str, low: Int, high: Int) -> Int? {
  number = try digits.to_int()
  if low <= number <= high { number } else { none }
}
