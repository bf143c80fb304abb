// These tests run the real main on a simulated machine.
import server/scenarios { CommandResult, run_command, write_file }
import ./command {
  chase_only, checking, list_with, one_account, one_w2, printed_for, run_for, thanks, two_w2s,
  unclear,
}
import ./helpers { asked_for, asking_for }
import ./seasons { AccountSeason, DocumentSeason }

const two_clients = `
  {"year": 2026, "clients": [
    {"name": "Ann", "folder": "ann", "documents": [{"name": "W-2", "patterns": ["*w2*"]}]},
    {"name": "Bob", "folder": "bob", "accounts": [
      {"name": "Visa", "patterns": ["visa*"], "closes": "monthly", "from": "2026-11-01"}]}
  ]}
  `

fn bob_lacks(dates: Str) -> Text {
  "== bob ==\nDear Bob,\n\nFor your 2026 taxes, please send us:\n\n"
    + "- Visa, statements covering:\n    {dates}\n\nThank you.\n"
}

pub fn with_uploads(paths: [Str], scene: fn()) {
  scenarios.run(main, autostart: false, files: [("list.json", two_clients)], () => {
    for path in paths { write_file("up/{path}", "%PDF") }
    scene()
  })
}

test "each client gets one request" with scenarios {
  with_uploads(["ann/work/W2.pdf", "bob/visa 2026-11-14.pdf", "bob/visa 2026-12-14.pdf"], () => {
    expect run_command("list.json up") == CommandResult {
      stdout: "== ann ==\n{thanks}\n{bob_lacks("December 15, 2026 through December 31, 2026")}",
    }
  })
}

test "hidden files aren't papers" with scenarios {
  hidden = each("._w2.pdf", "__MACOSX/w2.pdf", ".trash/w2.pdf", "a/~$w2.docx")
  with_uploads(["ann/{hidden}"], () => {
    expect run_command("list.json up").stdout.contains("- W-2\n\nThank you.")
  })
}

test "an empty or unfinished file isn't a paper" with scenarios {
  with_uploads(["ann/w2.pdf.crdownload"], () => {
    write_file("up/ann/w2.pdf", "")
    expect run_command("list.json up").stdout.contains("""
      - W-2
          ("w2.pdf" is empty.)
          ("w2.pdf.crdownload" is a download that didn't finish.)
      """)
  })
}

test "a client with no folder is asked for everything" with scenarios {
  with_uploads(["ann/w2.pdf"], () => {
    expect run_command("list.json up") == CommandResult {
      stdout: "== ann ==\n{thanks}\n{bob_lacks("November through December 2026")}",
      stderr: "missing-papers: Bob has no folder \"bob\", so everything is missing\n",
    }
  })
}

test "a client whose folder can't be read gets no request" with scenarios {
  with_uploads(["ann/w2.pdf", "bob"], () => {
    expect run_command("list.json up") == CommandResult {
      exit_code: 1,
      stdout: "== ann ==\n{thanks}",
      stderr: "missing-papers: there's no request for Bob: \"up/bob\": it isn't a folder\n",
    }
  })
}

test "bad input stops the run before any request" with scenarios {
  with_uploads(["ann/w2.pdf"], () => {
    expect run_command("list.json typo") == CommandResult {
      exit_code: 2,
      stderr: "missing-papers: \"typo\": no such file or folder\n",
    }

    expect run_command("typo.json up") == CommandResult {
      exit_code: 2,
      stderr: "missing-papers: \"typo.json\": no such file or folder\n",
    }

    write_file("list.json", `{"year": 26, "clients": []}`)
    expect run_command("list.json up") == CommandResult {
      exit_code: 2,
      stderr: "missing-papers: list.json: \"year\": must be 1900 to 2099\n",
    }
  })
}

test "one client's request can be printed by itself" with scenarios {
  with_uploads(["ann/w2.pdf"], () => {
    expect run_command("--client ann list.json up") == CommandResult { stdout: thanks }
    expect run_command("--client cy list.json up")
      == CommandResult { exit_code: 2, stderr: "missing-papers: no client has the folder \"cy\"\n" }
  })
}

test "the accountant can see what became of each file" with scenarios {
  with_uploads(["ann/w2.pdf", "ann/w2c.pdf", "ann/w2c (1).pdf", "bob/visa Q4 2026.pdf"], () => {
    expect run_command("--explain list.json up") == CommandResult {
      stdout: """
        == ann ==
        "w2.pdf" is replaced by "w2c.pdf".
        "w2c (1).pdf" seems to be a copy of "w2c.pdf".
        "w2c.pdf" counts as W-2.

        == bob ==
        "visa Q4 2026.pdf" counts as Visa, October through December 2026.

        """,
    }
  })
}

test "the accountant is warned of what may have been overlooked" with scenarios {
  with_uploads(["ann/w2.pdf", "ann/wages corrected.pdf", "bob/x", "bobby/x", ".DS_Store"], () => {
    expect run_command("list.json up").stderr == """
      missing-papers: "bobby" isn't any client's folder
      missing-papers: check a correction from Ann: "wages corrected.pdf" matches nothing on the checklist.

      """
  })
}

test "a Safari download counts, even if it didn't finish" with scenarios {
  expect printed_for(one_w2, ["W2.pdf.download/W2.pdf"]).contains("We have everything")
}

test "a correction that starts with its day replaces the original" with scenarios {
  paths: List<Text> = ["W2 Acme 2026.pdf", "2027-02-10 W2 Acme corrected.pdf"]
  expect printed_for(one_w2, paths, "--explain") == """
    "2027-02-10 W2 Acme corrected.pdf" counts as W-2.
    "W2 Acme 2026.pdf" is replaced by "2027-02-10 W2 Acme corrected.pdf".

    """
}

test "the original of a dated correction doesn't fill a second item" with scenarios {
  paths: List<Text> = ["2027-01-20 W2 Acme 2026.pdf", "2027-02-10 W2 Acme 2026 corrected.pdf"]
  expect printed_for(two_w2s, paths) == asking_for("""
    - Second W-2
        ("2027-01-20 W2 Acme 2026.pdf" is replaced by "2027-02-10 W2 Acme 2026 corrected.pdf".)
        ("2027-02-10 W2 Acme 2026 corrected.pdf" counts as First W-2.)
    """)
}

test "a dated correction that's empty is asked for again" with scenarios {
  paths: List<Text> = ["W2 Acme 2026.pdf", "empty/W2 Acme 2027-02-10 corrected.pdf"]
  expect printed_for(one_w2, paths) == asking_for("""
    - W-2
        ("W2 Acme 2026.pdf" is replaced by "W2 Acme 2027-02-10 corrected.pdf".)
        ("W2 Acme 2027-02-10 corrected.pdf" is empty.)
    """)
}

test "a later year, or a statement's later day, isn't when a correction was made" with scenarios {
  items = `
    "documents": [{"name": "W-2", "patterns": ["*w2*"]}],
    "accounts": [{"name": "Visa", "patterns": ["*visa*"], "closes": "monthly", "from": "2026-12-20"}]
    `
  paths: List<Text> = [
    "W2 Acme 2026.pdf",
    "W2 Acme 2027 corrected.pdf",
    "visa 2027-01-14.pdf",
    "visa 2027-01-14 corrected.pdf",
  ]
  expect printed_for(items, paths, "--explain") == """
    "W2 Acme 2026.pdf" counts as W-2.
    "W2 Acme 2027 corrected.pdf" seems to be for other dates.
    "visa 2027-01-14 corrected.pdf" counts as Visa, December 15, 2026 through January 14, 2027.
    "visa 2027-01-14.pdf" is replaced by "visa 2027-01-14 corrected.pdf".

    """
}

fn chase_closing_on(days: Str) -> List<Text> { days.words().map(day => "chase 2026-{day}.pdf") }

test "a year of statements that close on different days is complete" with scenarios {
  days = each(
    "01-30 02-27 03-31 04-30 05-29 06-30 07-31 08-31 09-30 10-30 11-30 12-31",
    "01-30 02-28 03-30 04-30 05-30 06-30 07-30 08-30 09-30 10-30 11-30 12-30",
  )
  last = if days.ends_with("12-30") { "12-30" } else { "12-31" }
  items = one_account("Chase", `"closes": "monthly", "to": "2026-` + last + `"`)
  expect printed_for(items, chase_closing_on(days)) == thanks
}

test "a statement that's missing or empty is still asked for" with scenarios {
  paths = chase_closing_on("01-30 02-27 03-31 04-30 06-30 07-31 08-31 10-30 11-30 12-31")
    + ["empty/chase 2026-05-29.pdf"]
  expect printed_for(one_account("Chase", `"closes": "monthly"`), paths) == asking_for("""
    - Chase, statements covering:
        May 2026
        September 2026
        ("chase 2026-05-29.pdf" is empty.)
    """)
}

test "a statement reaches back seven days to the one before, but not eight" with scenarios {
  items = one_account("Visa", `"closes": "monthly", "to": "2026-03-25"`)
  paths: List<Text> = ["visa 2026-01-10.pdf", "visa 2026-02-17.pdf", "visa 2026-03-25.pdf"]
  expect printed_for(items, paths, "--explain") == """
    "visa 2026-01-10.pdf" counts as Visa, December 11, 2025 through January 10, 2026.
    "visa 2026-02-17.pdf" counts as Visa, January 11, 2026 through February 17, 2026.
    "visa 2026-03-25.pdf" counts as Visa, February 26, 2026 through March 25, 2026.

    """
}

test "a quarterly statement reaches back into last year, and never forward" with scenarios {
  paths = ["2025-12-31", "2026-04-02", "2026-06-29", "2026-09-30", "2026-12-30"].map(
    day => "fund {day}.pdf"
  )
  expect printed_for(one_account("Fund", `"closes": "quarterly"`), paths)
    == asking_for("- Fund, statements covering:\n    December 31, 2026")
}

test "an unfinished correction replaces just what the whole file would" with scenarios {
  items = `
    "documents": [{"name": "First", "patterns": ["w2*.pdf"]}, {"name": "Second", "patterns": ["w2*.pdf"]}]
    `
  correction = "w2 corrected.pdf.{each("crdownload", "part")}"
  expect printed_for(items, ["w2.pdf", "w2 spouse.pdf", correction], "--explain") == """
    "{correction}" is a download that didn't finish.
    "w2 spouse.pdf" counts as First. It also matches Second.
    "w2.pdf" is replaced by "{correction}".

    """
}

test "an account lacks the model's days, for any period and order of dates" (season: AccountSeason)
    with scenarios {
  ran = run_for(season.checklist(), season.paths())
  if season.ends_before_it_starts() {
    expect ran == CommandResult {
      exit_code: 2,
      stderr: "missing-papers: list.json: Ann's \"Chase\" ends before it starts\n",
    }
  } else {
    lacking = season.lacking()
    expect ran.exit_code == 0 and ran.stderr == ""
    expect asked_for(ran.stdout) == lacking
    expect ran.stdout.contains("We have everything") == lacking.is_empty()
  }
}

test "the fewest documents are asked for, whatever years they're for" (season: DocumentSeason)
    with scenarios {
  ran = run_for(season.checklist(), season.paths())
  expect ran.exit_code == 0
  expect season.shortest_requests().has(asked_for(ran.stdout))
  expect ran.stdout.contains("We have everything") == asked_for(ran.stdout).is_empty()
}

test "an earlier year's correction that may have lost to its original is reported" with scenarios {
  list = `
    {"year": 2026, "clients": [{"name": "Ann", "folder": "ann", "documents": [
      {"name": "Return", "patterns": ["return*"], "year": 2025}]}]}
    `
  warning = "missing-papers: check a correction from Ann:"
  expect run_for(list, ["return 2025", "return amended 2026-06-10"]).stderr
    == "{warning} \"return amended 2026-06-10\" seems to be for other dates.\n"
}

test "the later of two corrections counts, where the names give an earlier year" with scenarios {
  items = `"documents": [{"name": "Return", "patterns": ["return*"], "year": 2025}]`
  paths: List<Text> = ["return 2025 amended 2026-06-10", "return 2025 amended 2026-09-01"]
  expect printed_for(items, paths, "--explain") == """
    "return 2025 amended 2026-06-10" is replaced by "return 2025 amended 2026-09-01".
    "return 2025 amended 2026-09-01" counts as Return.

    """
}

test "an initial doesn't take a digit from a statement's date" with scenarios {
  items = one_account("Ann", `"closes": "monthly"`)
  expect printed_for(items, ["Ann K 1 March 2026.pdf"], "--explain")
    == "\"Ann K 1 March 2026.pdf\" counts as Ann, February 2, 2026 through March 1, 2026.\n"
}

test "the k of a 401k doesn't take a digit from the date after it" with scenarios {
  paths: List<Text> = ["401k 3-31-2026.pdf", "401k 5 Jan 2026.pdf", "401k 1-10-2026.pdf"]
  expect printed_for(one_account("401k", `"closes": "monthly"`), paths, "--explain") == """
    "401k 1-10-2026.pdf" doesn't say clearly in its name which dates it covers.
    "401k 3-31-2026.pdf" counts as 401k, March 2026.
    "401k 5 Jan 2026.pdf" counts as 401k, December 6, 2025 through January 5, 2026.

    """
}

test "a corrected statement doesn't cover the month up to the day it was saved" with scenarios {
  items = one_account("Chase", `"closes": "monthly"`)
  correction = "chase revised March 2026 downloaded 2026-12-31.pdf"
  expect printed_for(items, ["chase Jan-Nov 2026.pdf", correction]) == asking_for("""
    - Chase, statements covering:
        December 2026
        ("{correction}" doesn't say clearly in its name which dates it covers.)
    """)
}

test "the later of two corrections counts, though both were made in the paper's year"
    with scenarios {
  items = `"documents": [{"name": "Property tax", "patterns": ["*property*"]}]`
  paths: List<Text> = [
    "property tax 2026.pdf",
    "property tax 2026 revised 2026-10-01.pdf",
    "property tax 2026 revised 2026-11-15.pdf",
  ]
  expect printed_for(items, paths, "--explain") == """
    "property tax 2026 revised 2026-10-01.pdf" is replaced by "property tax 2026 revised 2026-11-15.pdf".
    "property tax 2026 revised 2026-11-15.pdf" counts as Property tax.
    "property tax 2026.pdf" is replaced by "property tax 2026 revised 2026-11-15.pdf".

    """
}

test "Q04 is the fourth quarter, and Q05 is no period" with scenarios {
  items = `"accounts": [{"name": "Fund", "patterns": ["*fund*"]}]`
  expect printed_for(items, ["fund Q04 2026.pdf", "fund Q05 2026.pdf"], "--explain") == """
    "fund Q04 2026.pdf" counts as Fund, October through December 2026.
    "fund Q05 2026.pdf" doesn't say clearly in its name which dates it covers.

    """
}

test "a day with a year beside it is asked about, and a range of months still counts"
    with scenarios {
  ranges: List<Text> = ["chase 2026-01-2026-03.pdf", "chase 04_2026-06_2026.pdf"]
  days: List<Text> = [
    "chase 2026 01-12-2026.pdf",
    "chase 2026 05-Dec-2026.pdf",
    "chase 2026-01-05_2045.pdf",
  ]
  expect printed_for(one_account("Chase", `"closes": "monthly"`), ranges + days) == asking_for("""
    - Chase, statements covering:
        July through December 2026
        ({unclear(days[0])})
        ({unclear(days[1])})
        ({unclear(days[2])})
    """)
}

const fidelity = `
  "documents": [{"name": "1099", "patterns": ["*fidelity*"]}],
  "accounts": [{"name": "Fidelity", "patterns": ["*fidelity*"]}]
  `

const four_quarters: List<Text> = [
  "fidelity Q1 2026.pdf",
  "fidelity Q2 2026.pdf",
  "fidelity Q3 2026.pdf",
  "fidelity Q4 2026.pdf",
]

test "a corrected quarter is asked about, and leaves the document to the 1099" with scenarios {
  correction = "fidelity Q1 corrected.pdf"
  expect run_for(list_with(fidelity), four_quarters + ["fidelity 1099.pdf", correction])
    == CommandResult {
      stdout: asking_for("""
        - Fidelity, the corrected statement again, with its month and year in its name
            ({unclear(correction)})
        """),
      stderr: checking(unclear(correction)),
    }
}

table Unclear  | text: Str      | names_quarter: Bool {
  quarter      | "Q2"           | true
  quarters     | "Q1-Q3"        | true
  year_apart   | "qtr 4 (2026)" | true
  stray_number | "Q3 2026 p 2"  | true
  month        | "March"        | false
  two_ways     | "03-04-2026"   | false
  no_such_day  | "2026-03-45"   | false
}

type Rival = nothing | form | corrected_form | statements

test "a correction that may be a statement's is always warned of, and a quarter's is taken last" (
  dates: Unclear,
  rival: Rival,
  is_version: Bool,
) with scenarios {
  correction = "fidelity {dates.text} {if is_version { "v2" } else { "amended" }}.pdf"
  others: List<Text> = match rival {
    :nothing => []
    :form => ["fidelity consolidated 1099 for 2026.pdf"]
    :corrected_form => ["fidelity 1099 corrected.pdf"]
    :statements => four_quarters
  }

  ran = run_for(list_with(fidelity), others + [correction], "--explain")
  expect ran.stderr.count("\"{correction}\"") == 1
  if rival is :nothing {
    expect ran.stdout.starts_with("\"{correction}\" counts as 1099.")
  } else {
    expect ran.stdout.contains(unclear(correction)) == dates.names_quarter
  }
}

test "a checklist's date_order and not_dates both reach the names" with scenarios {
  account = one_account("Chase", `"closes": "monthly", "to": "2026-04-30"`)
  items = account + `, "not_dates": ["1987", "April Diaz"]`
  list = `{"date_order": "day_first", ` + list_with(items).trim_prefix(`{`)
  expect run_for(list, ["chase 1987 03-02-2026.pdf", "April Diaz chase 2026-04.pdf"])
    == CommandResult {
      stdout: asking_for("""
        - Chase, statements covering:
            January 1, 2026 through January 3, 2026
            February 4, 2026 through March 31, 2026
        """),
    }
}

test "an explanation says when a file had to leave an item to another" with scenarios {
  items = `
    "documents": [
      {"name": "Interest", "patterns": ["*1099*"]}, {"name": "Acme", "patterns": ["*acme*"]}]
    `
  expect printed_for(items, ["1099 acme.pdf", "1099 bank.pdf"], "--explain") == """
    "1099 acme.pdf" counts as Acme. It also matches Interest.
    "1099 bank.pdf" counts as Interest.

    """
}

test "a request remarks on no hidden file, and gives a document's own year" with scenarios {
  with_uploads(["ann/._W2.pdf", "ann/__MACOSX/W2.pdf", "ann/W2.pdf.crdownload"], () => {
    bob = `
      {"name": "Bob", "folder": "bob",
        "documents": [{"name": "Return", "patterns": ["*return*"], "year": 2025}]
      `
    write_file("list.json", list_with(one_w2 + "}, " + bob))
    ann = asking_for("- W-2\n    (\"W2.pdf.crdownload\" is a download that didn't finish.)")
    expect run_command("list.json up") == CommandResult {
      stdout: "== ann ==\n{ann}\n== bob ==\n"
        + asking_for("- Return, for 2025").replace("Ann", "Bob"),
      stderr: "missing-papers: Bob has no folder \"bob\", so everything is missing\n",
    }
  })
}

test "a correction that matches no pattern is read as its original is" with scenarios {
  items = `
    "documents": [{"name": "W-2", "patterns": ["w2*"]}],
    "accounts": [{"name": "Chase", "patterns": ["chase*"], "closes": "monthly"}]
    `
  paths: List<Text> = [
    "w2 acme 2026.pdf",
    "2027-02-10 w2 acme corrected.pdf",
    "2025/chase 2026-01-14.pdf",
    "2025/2026-01-14 chase corrected.pdf",
  ]
  expect printed_for(items, paths, "--explain") == """
    "2025/2026-01-14 chase corrected.pdf" counts as Chase, December 15, 2025 through January 14, 2026.
    "2025/chase 2026-01-14.pdf" is replaced by "2025/2026-01-14 chase corrected.pdf".
    "2027-02-10 w2 acme corrected.pdf" counts as W-2.
    "w2 acme 2026.pdf" is replaced by "2027-02-10 w2 acme corrected.pdf".

    """
}

test "an empty corrected statement is asked for and warned of, though every day is covered"
    with scenarios {
  paths: List<Text> = ["chase Jan-Dec 2026.pdf", "empty/chase 2026-03 corrected.pdf"]
  expect run_for(list_with(chase_only), paths) == CommandResult {
    stdout: asking_for("""
      - Chase, the corrected statement again, with its month and year in its name
          ("chase 2026-03 corrected.pdf" is empty.)
      """),
    stderr: checking(`"chase 2026-03 corrected.pdf" is empty.`),
  }
}

test "a corrected month with no year may fill a document, with a warning" with scenarios {
  paths: List<Text> = ["fidelity Jan-Dec 2026.pdf", "fidelity March corrected.pdf"]
  expect run_for(list_with(fidelity), paths, "--explain") == CommandResult {
    stdout: """
      "fidelity Jan-Dec 2026.pdf" counts as Fidelity, January through December 2026. It also matches 1099.
      "fidelity March corrected.pdf" counts as 1099. It also matches Fidelity.

      """,
    stderr: checking(
      `"fidelity March corrected.pdf" counts as 1099. It may be a corrected statement.`
    ),
  }
}
