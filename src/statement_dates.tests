// Checks that a statement's date is read whole, or else asked about, whatever stands beside it.
import time { Date }
import server/scenarios { CommandResult }
import ./command { list_with, one_account, printed_for, run_for, unclear }
import ./drawn { PaddedSpelling }
import ./helpers { asking_for, client, uploads_of }
import ./review { review }
import ./words { Year }

test "a checklist's date_order and not_dates both reach the names" with scenarios {
  account = one_account("Chase", `"closes": "monthly", "to": "2026-04-30"`)
  items = account + `, "not_dates": ["1987", "April Diaz"]`
  list = `{"date_order": "day_first", ` + list_with(items).trim_prefix(`{`)
  expect run_for(list, ["chase 1987 03-02-2026.pdf", "April Diaz chase 2026-04.pdf"])
    == CommandResult {
      stdout: asking_for("""
        - Chase, statements covering:
            January 1, 2026 through January 3, 2026
            February 4, 2026 through March 31, 2026
        """),
    }
}

test "an initial doesn't take a digit from a statement's date" with scenarios {
  items = one_account("Ann", `"closes": "monthly"`)
  expect printed_for(items, ["Ann K 1 March 2026.pdf"], "--explain")
    == "\"Ann K 1 March 2026.pdf\" counts as Ann, February 2, 2026 through March 1, 2026.\n"
}

test "the k of a 401k doesn't take a digit from the date after it" with scenarios {
  paths: List<Text> = ["401k 3-31-2026.pdf", "401k 5 Jan 2026.pdf", "401k 1-10-2026.pdf"]
  expect printed_for(one_account("401k", `"closes": "monthly"`), paths, "--explain") == """
    "401k 1-10-2026.pdf" doesn't say clearly in its name which dates it covers.
    "401k 3-31-2026.pdf" counts as 401k, March 2026.
    "401k 5 Jan 2026.pdf" counts as 401k, December 6, 2025 through January 5, 2026.

    """
}

test "Q04 is the fourth quarter, and Q05 is no period" with scenarios {
  items = `"accounts": [{"name": "Fund", "patterns": ["*fund*"]}]`
  expect printed_for(items, ["fund Q04 2026.pdf", "fund Q05 2026.pdf"], "--explain") == """
    "fund Q04 2026.pdf" counts as Fund, October through December 2026.
    "fund Q05 2026.pdf" doesn't say clearly in its name which dates it covers.

    """
}

test "a day with a year beside it is asked about, and a range of months still counts"
    with scenarios {
  ranges: List<Text> = ["chase 2026-01-2026-03.pdf", "chase 04_2026-06_2026.pdf"]
  days: List<Text> = [
    "chase 2026 01-12-2026.pdf",
    "chase 2026 05-Dec-2026.pdf",
    "chase 2026-01-05_2045.pdf",
  ]
  expect printed_for(one_account("Chase", `"closes": "monthly"`), ranges + days) == asking_for("""
    - Chase, statements covering:
        July through December 2026
        ({unclear(days[0])})
        ({unclear(days[1])})
        ({unclear(days[2])})
    """)
}

test "a statement with any year beside its one day covers nothing, and is asked about" (
  month: time.Month,
  number: time.Day,
  spelling: PaddedSpelling,
  other_year: Year,
) {
  day = spelling.text_of(Date { year: 2026, month, day: 1 }.with_day(number))
  (year, between) = (each(2026, other_year), each(" ", "_", "-"))
  path = each("chase {year}{between}{day}.pdf", "chase {day}{between}{year}.pdf")

  var ann = client([], ["chase*"])
  ann.accounts[0].closes = :monthly
  expect review(ann, 2026, uploads_of(ann, [path])).outcomes == [:unused(:undated)]
}
