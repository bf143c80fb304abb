import time { Date }
import ./periods { Period }

pub fn date(text: Str) -> Date { Date.parse(text) else panic("a test's dates are valid") }

pub fn period(first: Str, last: Str) -> Period {
  Period.between(date(first), date(last)) else panic("a test's periods are in order")
}
