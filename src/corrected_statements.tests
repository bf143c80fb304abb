// Checks that a corrected statement that can't be used is asked about, or else warned of.
import server/scenarios { CommandResult }
import ./command { chase_only, checking, list_with, one_account, printed_for, run_for, unclear }
import ./helpers { asking_for }

test "a corrected statement doesn't cover the month up to the day it was saved" with scenarios {
  items = one_account("Chase", `"closes": "monthly"`)
  correction = "chase revised March 2026 downloaded 2026-12-31.pdf"
  expect printed_for(items, ["chase Jan-Nov 2026.pdf", correction]) == asking_for("""
    - Chase, statements covering:
        December 2026
        ("{correction}" doesn't say clearly in its name which dates it covers.)
    """)
}

test "an empty corrected statement is asked for and warned of, though every day is covered"
    with scenarios {
  paths: List<Text> = ["chase Jan-Dec 2026.pdf", "empty/chase 2026-03 corrected.pdf"]
  expect run_for(list_with(chase_only), paths) == CommandResult {
    stdout: asking_for("""
      - Chase, the corrected statement again, with its month and year in its name
          ("chase 2026-03 corrected.pdf" is empty.)
      """),
    stderr: checking(`"chase 2026-03 corrected.pdf" is empty.`),
  }
}

// Where a document and an account share a pattern.

const fidelity = `
  "documents": [{"name": "1099", "patterns": ["*fidelity*"]}],
  "accounts": [{"name": "Fidelity", "patterns": ["*fidelity*"]}]
  `

const four_quarters: List<Text> = [
  "fidelity Q1 2026.pdf",
  "fidelity Q2 2026.pdf",
  "fidelity Q3 2026.pdf",
  "fidelity Q4 2026.pdf",
]

test "a corrected quarter is asked about, and leaves the document to the 1099" with scenarios {
  correction = "fidelity Q1 corrected.pdf"
  expect run_for(list_with(fidelity), four_quarters + ["fidelity 1099.pdf", correction])
    == CommandResult {
      stdout: asking_for("""
        - Fidelity, the corrected statement again, with its month and year in its name
            ({unclear(correction)})
        """),
      stderr: checking(unclear(correction)),
    }
}

test "a corrected month with no year may fill a document, with a warning" with scenarios {
  paths: List<Text> = ["fidelity Jan-Dec 2026.pdf", "fidelity March corrected.pdf"]
  expect run_for(list_with(fidelity), paths, "--explain") == CommandResult {
    stdout: """
      "fidelity Jan-Dec 2026.pdf" counts as Fidelity, January through December 2026. It also matches 1099.
      "fidelity March corrected.pdf" counts as 1099. It also matches Fidelity.

      """,
    stderr: checking(
      `"fidelity March corrected.pdf" counts as 1099. It may be a corrected statement.`
    ),
  }
}

table Unclear  | text: Str      | names_quarter: Bool {
  quarter      | "Q2"           | true
  quarters     | "Q1-Q3"        | true
  year_apart   | "qtr 4 (2026)" | true
  stray_number | "Q3 2026 p 2"  | true
  month        | "March"        | false
  two_ways     | "03-04-2026"   | false
  no_such_day  | "2026-03-45"   | false
}

type Rival = nothing | form | corrected_form | statements

test "a correction that may be a statement's is always warned of, and a quarter's is taken last" (
  dates: Unclear,
  rival: Rival,
  is_version: Bool,
) with scenarios {
  correction = "fidelity {dates.text} {if is_version { "v2" } else { "amended" }}.pdf"
  others: List<Text> = match rival {
    :nothing => []
    :form => ["fidelity consolidated 1099 for 2026.pdf"]
    :corrected_form => ["fidelity 1099 corrected.pdf"]
    :statements => four_quarters
  }

  ran = run_for(list_with(fidelity), others + [correction], "--explain")
  expect ran.stderr.count("\"{correction}\"") == 1
  if rival is :nothing {
    expect ran.stdout.starts_with("\"{correction}\" counts as 1099.")
  } else {
    expect ran.stdout.contains(unclear(correction)) == dates.names_quarter
  }
}
