// Checks that a statement reaches back to the previous closing date, and no further.
import time { Date }
import server/scenarios
import ./checklist { Cycle }
import ./command { one_account, printed_for, thanks }
import ./helpers { asking_for, client, date, uploads_of }
import ./review { Outcome, review }

// Placing statements.

// Each account needs days 1 to 60. A file is its first day, its closing date and its accounts.
fn placed(files: [(Int, Int, List<Size>)]) -> List<(Size, Int)?> {
  offers = files.map(((first, last, accounts)) => {
    accounts.map(account => Offer { account, period: Period { first, last }, closing: last })
  })

  place_statements(offers, [Period { first: 1, last: 60 }; 2]).taken
    .map(chosen => chosen.map(offer => (offer.account, Int(offer.period.first))))
}

test "a statement counts if only the days that it reaches back over are required" {
  expect placed([(30, 59, [0]), (61, 90, [0])]) == [(0, 30), (0, 60)]
  expect placed([(61, 90, [0, 1]), (30, 59, [1])]) == [(1, 60), (1, 30)]
}

test "a file that counts for another account gives no closing date" {
  expect placed([(1, 28, [0, 1]), (31, 60, [1])]) == [(0, 1), (1, 31)]
  expect placed([(1, 28, [0]), (6, 35, [0, 1]), (31, 60, [0])]) == [(0, 1), (1, 6), (0, 29)]
  expect placed([(61, 90, [1, 0]), (30, 59, [0, 1])]) == [(0, 60), (0, 30)]
}

test "an ambiguous statement isn't spent on days that another one reaches back over" {
  expect placed([(60, 89, [0, 1]), (30, 59, [0]), (61, 90, [0])]) == [(1, 60), (0, 30), (0, 60)]
}

// The whole command.

fn chase_closing_on(days: Str) -> List<Text> { days.words().map(day => "chase 2026-{day}.pdf") }

test "a year of statements that close on different days is complete" with scenarios {
  days = each(
    "01-30 02-27 03-31 04-30 05-29 06-30 07-31 08-31 09-30 10-30 11-30 12-31",
    "01-30 02-28 03-30 04-30 05-30 06-30 07-30 08-30 09-30 10-30 11-30 12-30",
  )
  last = if days.ends_with("12-30") { "12-30" } else { "12-31" }
  items = one_account("Chase", `"closes": "monthly", "to": "2026-` + last + `"`)
  expect printed_for(items, chase_closing_on(days)) == thanks
}

test "a statement that's missing or empty is still asked for" with scenarios {
  paths = chase_closing_on("01-30 02-27 03-31 04-30 06-30 07-31 08-31 10-30 11-30 12-31")
    + ["empty/chase 2026-05-29.pdf"]
  expect printed_for(one_account("Chase", `"closes": "monthly"`), paths) == asking_for("""
    - Chase, statements covering:
        May 2026
        September 2026
        ("chase 2026-05-29.pdf" is empty.)
    """)
}

test "a statement reaches back seven days to the one before, but not eight" with scenarios {
  items = one_account("Visa", `"closes": "monthly", "to": "2026-03-25"`)
  paths: List<Text> = ["visa 2026-01-10.pdf", "visa 2026-02-17.pdf", "visa 2026-03-25.pdf"]
  expect printed_for(items, paths, "--explain") == """
    "visa 2026-01-10.pdf" counts as Visa, December 11, 2025 through January 10, 2026.
    "visa 2026-02-17.pdf" counts as Visa, January 11, 2026 through February 17, 2026.
    "visa 2026-03-25.pdf" counts as Visa, February 26, 2026 through March 25, 2026.

    """
}

test "a quarterly statement reaches back into last year, and never forward" with scenarios {
  paths = ["2025-12-31", "2026-04-02", "2026-06-29", "2026-09-30", "2026-12-30"].map(
    day => "fund {day}.pdf"
  )
  expect printed_for(one_account("Fund", `"closes": "quarterly"`), paths)
    == asking_for("- Fund, statements covering:\n    December 31, 2026")
}

// Generated runs of statements.

type Arrival = whole | twice | empty | corrected | corrected_but_empty | named_by_month
type Drift = Int where -6 <= it <= 6
type Slot = Int where 0 <= it <= 4

// "chase ally" matches both accounts, and "chase letter" a document as well.
table Heading | text: Str {
  chase       | "chase"
  ally        | "ally"
  both        | "chase ally"
  letter      | "chase letter"
}

// A statement that closes near the end of a month or a quarter. Slot 0 is the last one of 2025.
data Closing { heading: Heading, slot: Slot, drift: Drift, arrival: Arrival }
type Closings = List<Closing> where it.size <= 12

fn end_of_slot(slot: Int, cycle: Cycle) -> Date {
  date("2025-12-31").plus_months(slot * cycle.months) else panic("that's before 2027")
}

fn Closing.day(self, cycle: Cycle) -> Date {
  end_of_slot(@slot, cycle).plus_days(@drift) else panic("that's before 2028")
}

// The file that should count comes first. Each statement has a number, so that it's its own paper.
fn Closing.paths(self, number: Int, cycle: Cycle) -> List<Text> {
  day = "{@day(cycle)}"
  name = "{@heading.text} no{100 + number} {if @arrival is :named_by_month { day[..7] } else { day[..] }}"
  match @arrival {
    :whole | :named_by_month => [name]
    :twice => [name, "{name} (1)"]
    :empty => ["empty/{name}"]
    :corrected => ["{name} corrected", name]
    :corrected_but_empty => ["empty/{name} corrected", name]
  }
}

fn Closing.days(self, cycle: Cycle, closing_days: [Int]) -> List<Int> {
  day = @day(cycle)
  month = day.year_month()
  if @arrival is :named_by_month { return days_between(month.first_day(), month.last_day()) }

  earlier = day.plus_months(-cycle.months) else panic("that's after 2024")
  start = if day == month.last_day() { earlier.year_month().last_day() } else { earlier }
  previous = closing_days.filter(other => other < day.day_number()).max() else start.day_number()
  is_near = 1 <= start.day_number() - previous <= 7
  after = if is_near { previous } else { start.day_number() }
  List.filled_by(day.day_number() - after, at => after + 1 + at)
}

fn days_between(first: Date, last: Date) -> List<Int> {
  first.through(last).map(day => Int(day.day_number()))
}

fn days_of(period: Period) -> List<Int> {
  List.filled_by(period.day_count(), at => period.first + at)
}

test "an account lacks just the days that its run of closing dates leaves" (
  closings: Closings,
  cycle: Cycle,
) {
  var ann = client(["*letter*"], ["*chase*", "*ally*"])
  for edit account in ann.accounts {
    account.closes = cycle
    account.to = end_of_slot(3, cycle)
  }

  paths = List.filled_by(closings.size, at => closings[at].paths(at, cycle))
  found = review(ann, 2026, uploads_of(ann, paths.flat_map(each => each)))

  for account, bank in ["chase", "ally"] {
    // Which item an ambiguous file counts for is the program's choice.
    var own = List<(Closing, Outcome)>()
    for at, closing in closings {
      if closing.arrival is :empty | :corrected_but_empty { continue }
      file = found.uploads.find_where(upload => upload.file.path == paths[at][0])
        else panic("it was uploaded")
      outcome = found.outcomes[file]
      is_elsewhere =
        outcome is :fills(_) or (outcome is :covers(offer) and offer.account != account)
      if closing.heading.text.contains(bank) and not is_elsewhere { own.push((closing, outcome)) }
    }

    closing_days = own
      .filter(((closing, _)) => closing.arrival is not :named_by_month)
      .map(((closing, _)) => Int(closing.day(cycle).day_number()))
    var lacking = days_between(date("2026-01-01"), end_of_slot(3, cycle))
    for (closing, outcome) in own {
      days = closing.days(cycle, closing_days)
      if outcome is :covers(offer) { expect days_of(offer.period) == days }
      lacking.retain(day => not days.has(day))
    }

    expect found.gaps[account].flat_map(gap => days_of(gap)) == lacking
  }
}
