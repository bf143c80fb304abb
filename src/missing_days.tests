// Checks that the command asks for just the days that an account lacks. The model makes up a
// checklist and uploads, and works those days out from README.md's rules, with none of the
// program's code.
import time { Date, YearMonth }
import server/scenarios { CommandResult }
import ./command { checklist_of, run_for }
import ./drawn { TaxYear }
import ./helpers { asked_for }

type Order = month_first | day_first
type Cycle = monthly | quarterly

// Month 0 is January of the tax year.
type MonthOffset = Int where -2 <= it <= 13

// A day as a name gives it. It may not exist, and it starts with its year if it has no order.
data Written { month: MonthOffset, day: time.Day, order: Order? }
type Statement = month(MonthOffset) | quarter(MonthOffset) | day(Written) | range(Written, Written)
type Statements = List<Statement> where it.size <= 12

data AccountSeason {
  year: TaxYear,
  date_order: Order?,
  from: (MonthOffset, time.Day)?,
  to: (MonthOffset, time.Day)?,
  closes: Cycle?,
  statements: Statements,
}

fn AccountSeason.month(self, offset: MonthOffset) -> YearMonth {
  YearMonth { year: @year, month: 1 }.plus_months(offset) else panic("that's near the tax year")
}

fn AccountSeason.first(self) -> Date {
  (month, day) = @from else return Date { year: @year, month: 1, day: 1 }
  @month(month).first_day().with_day(day)
}

fn AccountSeason.last(self) -> Date {
  (month, day) = @to else return Date { year: @year, month: 12, day: 31 }
  @month(month).first_day().with_day(day)
}

fn AccountSeason.ends_before_it_starts(self) -> Bool { @last() < @first() }

fn AccountSeason.checklist(self) -> Text {
  var top = "\"year\": {@year}", account = `"name": "Chase", "patterns": ["chase*"]`
  if @date_order is some(order) { top.add(", \"date_order\": \"{order.name}\"") }
  if @from is not none { account.add(", \"from\": \"{@first()}\"") }
  if @to is not none { account.add(", \"to\": \"{@last()}\"") }
  if @closes is some(cycle) { account.add(", \"closes\": \"{cycle.name}\"") }
  checklist_of(top, `"accounts": [{` + account + "}]")
}

fn AccountSeason.text_of(self, written: Written) -> Text {
  month = @month(written.month)
  match written.order {
    none => "{month}-{written.day.zero_pad(2)}"
    some(:month_first) => "{month.month.zero_pad(2)}-{written.day.zero_pad(2)}-{month.year}"
    some(:day_first) => "{written.day}.{month.month}.{month.year}"
  }
}

fn AccountSeason.paths(self) -> List<Text> {
  @statements.map(statement => {
    date = match statement {
      :month(offset) => "{@month(offset)}"
      :quarter(offset) => "Q{(@month(offset).month + 2) / 3} {@month(offset).year}"
      :day(written) => @text_of(written)
      :range(first, last) => "{@text_of(first)} to {@text_of(last)}"
    }

    "chase {date}.pdf"
  })
}

// The checklist's order decides, whichever the client meant.
fn AccountSeason.read(self, written: Written) -> Date? {
  month = @month(written.month)
  meant = Date.of(month.year, month.month, written.day)
  swapped = Date.of(month.year, written.day, month.month)
  if written.order is none or written.order == @date_order { return meant }
  if @date_order is not none { return swapped }
  if swapped is none or swapped == meant { meant } else { none }
}

fn AccountSeason.days_of(self, statement: Statement) -> List<Date>? {
  match statement {
    :month(offset) => @month(offset).first_day().through(@month(offset).last_day())
    :quarter(offset) => {
      month = @month(offset)
      Date { year: month.year, month: 1, day: 1 }.through(Date {
        year: month.year,
        month: 12,
        day: 31,
      }).filter(day => (day.month - 1) / 3 == (month.month - 1) / 3)
    }
    :day(written) => @days_closing_on(try @read(written), try @closes)
    :range(start, end) => {
      (first, last) = (try @read(start), try @read(end))
      if first < last { first.through(last) } else { none }
    }
  }
}

fn AccountSeason.days_closing_on(self, closing: Date, cycle: Cycle) -> List<Date> {
  month = closing.year_month().plus_months(if cycle is :monthly { -1 } else { -3 })
    else panic("that's near the tax year")
  ends_month = closing.plus_days(1)?.day == 1
  var before = month.first_day().with_day(if ends_month { 31 } else { closing.day })

  previous = @statements
    .filter_map(statement => if statement is :day(written) { @read(written) } else { none })
    .filter(day => day < closing)
    .max()
  if previous is some(day) and 1 <= time.days_between(day, before) <= 7 { before = day }
  before.through(closing).filter(day => day != before)
}

// Returns the lines of the request that ask for something.
fn AccountSeason.lacking(self) -> List<Text> {
  covered = Set.of(@statements.flat_map(statement => @days_of(statement) else []))
  var lines = List<Text>()
  for days in @first().through(@last()).split_where(day => covered.has(day)) {
    if days.is_empty() { continue }
    if lines.is_empty() { lines.push("- Chase, statements covering:") }
    lines.push(in_words(days[0], days[days.size - 1]))
  }

  lines
}

fn in_words(first: Date, last: Date) -> Text {
  (from, to) = (time.month_names[first.month - 1], time.month_names[last.month - 1])
  is_whole_months = first.day == 1 and last.plus_days(1)?.day == 1
  if first == last { return "{to} {last.day}, {last.year}" }
  if not is_whole_months {
    return "{from} {first.day}, {first.year} through {to} {last.day}, {last.year}"
  }

  if first.year != last.year { return "{from} {first.year} through {to} {last.year}" }
  if from == to { "{to} {last.year}" } else { "{from} through {to} {last.year}" }
}

test "an account lacks the model's days, for any period and order of dates" (season: AccountSeason)
    with scenarios {
  ran = run_for(season.checklist(), season.paths())
  if season.ends_before_it_starts() {
    expect ran == CommandResult {
      exit_code: 2,
      stderr: "missing-papers: list.json: Ann's \"Chase\" ends before it starts\n",
    }
  } else {
    lacking = season.lacking()
    expect ran.exit_code == 0 and ran.stderr == ""
    expect asked_for(ran.stdout) == lacking
    expect ran.stdout.contains("We have everything") == lacking.is_empty()
  }
}
