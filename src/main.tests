// Checks the command itself: its clients, its options, its exit codes and the files that it lists.
// These tests run the real main on a simulated machine.
import server/scenarios { CommandResult, run_command, write_file }
import ./command { list_with, one_w2, printed_for, thanks }
import ./helpers { asking_for }

const two_clients = `
  {"year": 2026, "clients": [
    {"name": "Ann", "folder": "ann", "documents": [{"name": "W-2", "patterns": ["*w2*"]}]},
    {"name": "Bob", "folder": "bob", "accounts": [
      {"name": "Visa", "patterns": ["visa*"], "closes": "monthly", "from": "2026-11-01"}]}
  ]}
  `

fn bob_lacks(dates: Str) -> Text {
  "== bob ==\nDear Bob,\n\nFor your 2026 taxes, please send us:\n\n"
    + "- Visa, statements covering:\n    {dates}\n\nThank you.\n"
}

pub fn with_uploads(paths: [Str], scene: fn()) {
  scenarios.run(main, autostart: false, files: [("list.json", two_clients)], () => {
    for path in paths { write_file("up/{path}", "%PDF") }
    scene()
  })
}

// Clients and exit codes.

test "each client gets one request" with scenarios {
  with_uploads(["ann/work/W2.pdf", "bob/visa 2026-11-14.pdf", "bob/visa 2026-12-14.pdf"], () => {
    expect run_command("list.json up") == CommandResult {
      stdout: "== ann ==\n{thanks}\n{bob_lacks("December 15, 2026 through December 31, 2026")}",
    }
  })
}

test "one client's request can be printed by itself" with scenarios {
  with_uploads(["ann/w2.pdf"], () => {
    expect run_command("--client ann list.json up") == CommandResult { stdout: thanks }
    expect run_command("--client cy list.json up")
      == CommandResult { exit_code: 2, stderr: "missing-papers: no client has the folder \"cy\"\n" }
  })
}

test "a client with no folder is asked for everything" with scenarios {
  with_uploads(["ann/w2.pdf"], () => {
    expect run_command("list.json up") == CommandResult {
      stdout: "== ann ==\n{thanks}\n{bob_lacks("November through December 2026")}",
      stderr: "missing-papers: Bob has no folder \"bob\", so everything is missing\n",
    }
  })
}

test "a client whose folder can't be read gets no request" with scenarios {
  with_uploads(["ann/w2.pdf", "bob"], () => {
    expect run_command("list.json up") == CommandResult {
      exit_code: 1,
      stdout: "== ann ==\n{thanks}",
      stderr: "missing-papers: there's no request for Bob: \"up/bob\": it isn't a folder\n",
    }
  })
}

test "bad input stops the run before any request" with scenarios {
  with_uploads(["ann/w2.pdf"], () => {
    expect run_command("list.json typo") == CommandResult {
      exit_code: 2,
      stderr: "missing-papers: \"typo\": no such file or folder\n",
    }

    expect run_command("typo.json up") == CommandResult {
      exit_code: 2,
      stderr: "missing-papers: \"typo.json\": no such file or folder\n",
    }

    write_file("list.json", `{"year": 26, "clients": []}`)
    expect run_command("list.json up") == CommandResult {
      exit_code: 2,
      stderr: "missing-papers: list.json: \"year\": must be 1900 to 2099\n",
    }
  })
}

// Which files are papers.

test "hidden files aren't papers" with scenarios {
  hidden = each("._w2.pdf", "__MACOSX/w2.pdf", ".trash/w2.pdf", "a/~$w2.docx")
  with_uploads(["ann/{hidden}"], () => {
    expect run_command("list.json up").stdout.contains("- W-2\n\nThank you.")
  })
}

test "an empty or unfinished file isn't a paper" with scenarios {
  with_uploads(["ann/w2.pdf.crdownload"], () => {
    write_file("up/ann/w2.pdf", "")
    expect run_command("list.json up").stdout.contains("""
      - W-2
          ("w2.pdf" is empty.)
          ("w2.pdf.crdownload" is a download that didn't finish.)
      """)
  })
}

test "a Safari download counts, even if it didn't finish" with scenarios {
  expect printed_for(one_w2, ["W2.pdf.download/W2.pdf"]).contains("We have everything")
}

test "a request remarks on no hidden file, and gives a document's own year" with scenarios {
  with_uploads(["ann/._W2.pdf", "ann/__MACOSX/W2.pdf", "ann/W2.pdf.crdownload"], () => {
    bob = `
      {"name": "Bob", "folder": "bob",
        "documents": [{"name": "Return", "patterns": ["*return*"], "year": 2025}]
      `
    write_file("list.json", list_with(one_w2 + "}, " + bob))
    ann = asking_for("- W-2\n    (\"W2.pdf.crdownload\" is a download that didn't finish.)")
    expect run_command("list.json up") == CommandResult {
      stdout: "== ann ==\n{ann}\n== bob ==\n"
        + asking_for("- Return, for 2025").replace("Ann", "Bob"),
      stderr: "missing-papers: Bob has no folder \"bob\", so everything is missing\n",
    }
  })
}

// What the accountant is told.

test "the accountant can see what became of each file" with scenarios {
  with_uploads(["ann/w2.pdf", "ann/w2c.pdf", "ann/w2c (1).pdf", "bob/visa Q4 2026.pdf"], () => {
    expect run_command("--explain list.json up") == CommandResult {
      stdout: """
        == ann ==
        "w2.pdf" is replaced by "w2c.pdf".
        "w2c (1).pdf" seems to be a copy of "w2c.pdf".
        "w2c.pdf" counts as W-2.

        == bob ==
        "visa Q4 2026.pdf" counts as Visa, October through December 2026.

        """,
    }
  })
}

test "an explanation says when a file had to leave an item to another" with scenarios {
  items = `
    "documents": [
      {"name": "Interest", "patterns": ["*1099*"]}, {"name": "Acme", "patterns": ["*acme*"]}]
    `
  expect printed_for(items, ["1099 acme.pdf", "1099 bank.pdf"], "--explain") == """
    "1099 acme.pdf" counts as Acme. It also matches Interest.
    "1099 bank.pdf" counts as Interest.

    """
}

test "the accountant is warned of what may have been overlooked" with scenarios {
  with_uploads(["ann/w2.pdf", "ann/wages corrected.pdf", "bob/x", "bobby/x", ".DS_Store"], () => {
    expect run_command("list.json up").stderr == """
      missing-papers: "bobby" isn't any client's folder
      missing-papers: check a correction from Ann: "wages corrected.pdf" matches nothing on the checklist.

      """
  })
}
