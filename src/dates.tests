import time
import ./helpers { period }
import ./words { words_of }

fn read(name: Str, order: DateOrder = :unknown) -> List<Period?> {
  runs_in(words_of(name), order).map(run => run.period)
}

test "a month" {
  name =
    each("2026-03", "03_2026", "202603", "Mar 2026", "MARCH2026", "2026.march", "a 2026-03.pdf")
  expect read(name) == [period("2026-03-01", "2026-03-31")]
}

test "a quarter" {
  expect read(each("Q2 2026", "2026Q2", "quarter 2, 2026")) == [period("2026-04-01", "2026-06-30")]
}

test "a day" {
  name = each("2026-09-15", "20260915", "Sept 15th, 2026", "15Sep2026", "9-15-2026", "15.09.2026")
  expect read(name) == [period("2026-09-15", "2026-09-15")]
}

test "a range" {
  months =
    each("Jan-Jun 2026", "2026 Jan to June", "2026-01-2026-06", "Q1–Q2 2026", "202601-202606")
  expect read(months) == [period("2026-01-01", "2026-06-30")]
  days = each("2026-01-15 to 2026-02-14", "20260115-20260214", "Jan 15 through Feb 14, 2026")
  expect read(days) == [period("2026-01-15", "2026-02-14")]
  expect read("Dec 2025 thru Jan 2026") == [period("2025-12-01", "2026-01-31")]
}

test "part of a date isn't a date" {
  expect read(
    each(
      "2026-03-45",
      "2026-20",
      "2026-13",
      "2026-02-29",
      "20260230",
      "2026-00",
      "2026-3",
      "Mar 26",
      "Mar 1-10 2026",
      "2026-03 2",
      "Mar 2026 to date",
      "2026",
      "Q1",
      "2026 Q1 Jan",
    )
  ) == [none]
}

test "two dates aren't always a range" {
  expect read(
    each(
      "Jan Mar 2026",
      "Jan-Mar-May 2026",
      "2026-01_2026-03",
      "Dec-Jan 2026",
      "2026-06 to 2026-01",
      "2026-03 - 2027-01-05",
    )
  ) == [none]
  expect read("Jan & Mar 2026") == [none, period("2026-03-01", "2026-03-31")]
}

test "a day and a month that could be swapped need an order" {
  expect read("03-04-2026") == [none]
  expect read("03-04-2026", :month_first) == [period("2026-03-04", "2026-03-04")]
  expect read("03-04-2026", :day_first) == [period("2026-04-03", "2026-04-03")]
  expect read("04-04-2026") == [period("2026-04-04", "2026-04-04")]
  expect read("15-04-2026", :month_first) == [none]
}

test "of all pairs of two digits, just the real days are read" {
  for month in 0..100 {
    for day in 0..100 {
      expected = Date.of(2028, month, day).map(date => period("{date}", "{date}"))
      expect read("2028-{month.zero_pad(2)}-{day.zero_pad(2)}") == [expected]
    }
  }
}

test "any range of days reads back" (year: Year, day: u8, length: u8) {
  first = Date { year, month: 1, day: 1 }.plus_days(day / 4) else panic("that's in the same year")
  last = first.plus_days(length + 1) else panic("that's in the same year")
  month = time.month_names[last.month - 1]
  name = each("{first} to {last}", "{first}-{last}", "{first} - {last.day} {month} {last.year}")
  expect read(name) == [Period.between(first, last)]
}

test "a Q that's run into two digits is read as that quarter, or else gives no period" {
  name = each(
    "fund # 2026",
    "Fund#_2026",
    "#-2026",
    "2026#",
    "2026-#",
    "Q1-# 2026",
    "# to Q4 2026",
    "# March 2026",
    "#-15-2026",
  )
  for number in 0..100 {
    periods = read(name.replace("#", "Q{number.zero_pad(2)}"))
    if 1 <= number <= 4 {
      expect periods == read(name.replace("#", "Q{number}"))
    } else {
      expect periods.all(each => each is none)
    }
  }
}

test "two digits apart are a quarter's, unless they may follow an initial or start a day" {
  expect read(each("qtr 03 2026", "Quarter-03-2026", "Q-03 2026"))
    == [period("2026-07-01", "2026-09-30")]
  expect read(each("Ann Q 03 2026", "ann-q-03-2026", "HQ03 2026", "Q202603"))
    == [period("2026-03-01", "2026-03-31")]
  expect read(each("Ann Q 03-31-2026", "quarter 03-31-2026"))
    == [period("2026-03-31", "2026-03-31")]
}
