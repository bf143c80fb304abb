// The parts that generated tests draw files' names from.
import time { Date }
import ./dates { DateOrder }
import ./helpers { date }

// These are in order, from the earliest.
pub table Mark | text: Str {
  original     | ""
  second       | " v2"
  corrected    | " corrected"
}

pub table Separator | text: Str {
  dash              | "-"
  point             | "."
  underscore        | "_"
  space             | " "
  nothing           | ""
}

pub type DayOfYear = Int where 0 <= it < 365

pub fn day_in(year: Int, day: DayOfYear) -> Date {
  date("{year}-01-01").plus_days(day) else panic("that's in the same year")
}

pub type PaperYear = Int where 2024 <= it <= 2026

// What may stand between two words.
pub type Gap = Separator where it is :space | :underscore | :dash
pub type Order = year_first | month_first | day_first
pub type MonthForm = digits | short_name | full_name
pub type DayForm = padded | bare | ordinal

// Any way to write a full day, even one that may read two ways.
pub data Spelling { order: Order, separator: Separator, month: MonthForm, day: DayForm }

// These read the same with any `date_order`.
pub type ClearSpelling = Spelling where it.month is not :digits or it.order is :year_first

// Each of these has two digits for its day.
pub type PaddedSpelling = Spelling where it.day is :padded and it.month is not :full_name

pub fn Spelling.date_order(self) -> DateOrder {
  if @order is :day_first { :day_first } else { :month_first }
}

pub fn Spelling.text_of(self, day: Date) -> Text {
  // Digits are always padded where they follow the year, or run together.
  is_padded =
    @day is :padded or @order is :year_first or (@month is :digits and @separator is :nothing)
  width = if is_padded { 2 } else { 1 }
  month: Text = match @month {
    :digits => day.month.zero_pad(width)
    :short_name => time.month_names[day.month - 1][..3]
    :full_name => time.month_names[day.month - 1]
  }

  var number = day.day.zero_pad(width)
  if @day is :ordinal and @month is not :digits and @order is not :year_first { number.add("th") }
  fields: List<Text> = match @order {
    :year_first => ["{day.year}", month, number]
    :month_first => [month, number, "{day.year}"]
    :day_first => [number, month, "{day.year}"]
  }

  // Nobody writes "Jan052026", and a month's full name comes with a comma.
  if @order is :month_first and @month is not :digits and @separator is :nothing | :space {
    return "{month} {number}{if @month is :full_name { "," } else { "" }} {day.year}"
  }

  fields.join(@separator.text)
}

// What drawn names are made of.
pub table Piece | text: Str {
  year          | "2026"
  later         | "2027"
  number        | "03"
  digit         | "2"
  month         | "mar"
  quarter       | "q"
  dash          | "-"
  space         | " "
  to            | " to "
  mark          | "corrected"
  version       | "v"
  open          | "("
  close         | ")"
  slash         | "/"
  form          | "w2c"
}

pub type Payer = acme | globex

// One is a leap year, and one follows it.
pub type TaxYear = Int where 2026 <= it <= 2029
