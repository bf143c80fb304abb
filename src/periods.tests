import ./helpers { date, period }

test "months and quarters join up, in any order" {
  statements = [
    period("2026-07-01", "2026-09-30"),
    period("2026-01-01", "2026-03-31"),
    period("2026-04-01", "2026-04-30"),
    period("2026-02-01", "2026-02-28"),
  ]
  expect gaps_in(period("2026-01-01", "2026-12-31"), statements)
    == [period("2026-05-01", "2026-06-30"), period("2026-10-01", "2026-12-31")]
}

test "a leap day is a gap like any other" {
  statements = [period("2027-12-15", "2028-02-28"), period("2028-03-01", "2029-01-14")]
  expect gaps_in(period("2028-01-01", "2028-12-31"), statements)
    == [period("2028-02-29", "2028-02-29")]
}

test "a period can't end before it starts" {
  expect Period.between(date("2026-01-02"), date("2026-01-01")) is none
}

test "a period is named as briefly as is exact" {
  expect period("2026-02-01", "2026-02-28").in_words() == "February 2026"
  expect period("2026-04-01", "2026-06-30").in_words() == "April through June 2026"
  expect period("2025-12-01", "2026-12-31").in_words() == "December 2025 through December 2026"
  expect period("2026-12-31", "2026-12-31").in_words() == "December 31, 2026"
  expect period("2028-02-01", "2028-02-28").in_words()
    == "February 1, 2028 through February 28, 2028"
  expect period("2026-03-02", "2026-03-31").in_words() == "March 2, 2026 through March 31, 2026"
}
