// Stretches of whole days, and the gaps that statements leave in them.
import time { Date, DayNumber, YearMonth }

// Both ends are included.
pub data Period { first: DayNumber, last: DayNumber } where first <= last

// Returns none if the dates are the wrong way round.
pub fn Period.between(first: Date, last: Date) -> Period? {
  if first.day_number() > last.day_number() { return none }
  Period { first: first.day_number(), last: last.day_number() }
}

pub fn Period.of_month(month: YearMonth) -> Period {
  Period.between(month.first_day(), month.last_day()) else panic("a month has days")
}

pub fn Period.day_count(self) -> Int { @last - @first + 1 }

pub fn Period.overlaps(self, other: Period) -> Bool {
  @first <= other.last and other.first <= @last
}

pub fn Period.days_in_common(self, other: Period) -> Int {
  if @overlaps(other) { min(@last, other.last) - max(@first, other.first) + 1 } else { 0 }
}

pub spec fn Period.has(self, day: Int) -> Bool { @first <= day <= @last }

pub spec fn includes(periods: [Period], day: Int) -> Bool {
  any period in periods { period.has(day) }
}

// The periods are in order, and no two of them could be joined into one.
pub spec fn are_apart(periods: [Period]) -> Bool {
  every i in 0..periods.size {
    every j in 0..i { periods[j].last + 1 < periods[i].first }
  }
}

// Returns what's left of the gaps once a statement covers this period.
pub fn without(gaps: [Period], covered: Period) -> List<Period> {
  claim every day: Int {
    includes(result, day) == (includes(gaps, day) and not covered.has(day))
  }

  claim if are_apart(gaps) { are_apart(result) }

  var left = List<Period>()
  for at, gap in gaps {
    invariant if are_apart(gaps) {
      are_apart(left) and every kept in left { at > 0 and kept.last <= gaps[at - 1].last }
    }

    if gap.first < covered.first {
      left.push(Period { first: gap.first, last: min(gap.last, covered.first - 1) })
    }

    if covered.last < gap.last {
      left.push(Period { first: max(gap.first, covered.last + 1), last: gap.last })
    }
  }

  left
}

// Returns the days of the required period that no statement covers.
pub fn gaps_in(required: Period, statements: [Period]) -> List<Period> {
  claim every day: Int {
    includes(result, day) == (required.has(day) and not includes(statements, day))
  }

  claim are_apart(result)

  var gaps: List<Period> = [required]
  for statement in statements { gaps = without(gaps, statement) }

  gaps
}

// Whole months go by their names, and anything else by its first and last days.
pub fn Period.in_words(self) -> Text {
  // A request relies on this being one line, which doesn't look like a remark.
  claim never panics
  claim not result.has('\n') and not result.has('(')

  first = Date.from_day_number(@first)
  last = Date.from_day_number(@last)
  if first == last { return day_in_words(first) }
  if first.day != 1 or last != last.year_month().last_day() {
    return "{day_in_words(first)} through {day_in_words(last)}"
  }

  end = "{month_name(last)} {last.year}"
  if first.year != last.year {
    "{month_name(first)} {first.year} through {end}"
  } else if first.month != last.month {
    "{month_name(first)} through {end}"
  } else {
    end
  }
}

fn day_in_words(date: Date) -> Text { "{month_name(date)} {date.day}, {date.year}" }

fn month_name(date: Date) -> Str { time.month_names[date.month - 1] }
