import time { Date }
import ./checklist { Account, Client, Document }
import ./decisions { decide }
import ./periods { Period }
import ./readings { identify }
import ./uploads { File, Upload }

pub fn date(text: Str) -> Date { Date.parse(text) else panic("a test's dates are valid") }

pub fn period(first: Str, last: Str) -> Period {
  Period.between(date(first), date(last)) else panic("a test's periods are in order")
}

// Each item is named for its one pattern.
pub fn client(documents: List<Text>, accounts: List<Text> = []) -> Client {
  Client {
    name: "Ann",
    folder: "ann",
    documents: documents.map(name => Document { name, patterns: [name], year: none }),
    accounts: accounts.map(name => {
      Account { name, patterns: [name], from: none, to: none, closes: none }
    }),
  }
}

// A file whose name starts with "empty/" is empty, and that isn't part of its path.
pub fn uploads_of(client: Client, paths: List<Text>) -> List<Upload> {
  files = paths.map(path => {
    if path.strip_prefix("empty/") is some(rest) {
      File { path: rest, defect: :empty }
    } else {
      File { path }
    }
  })

  decide(identify(files, client, 2026, :unknown), client, 2026, :unknown)
}

// Leaves out the greeting and the remarks on files.
pub fn asked_for(letter: Str) -> List<Text> {
  letter.lines()
    .filter(line => line.starts_with("- ") or line.starts_with("    "))
    .filter_map(line => {
      if line.contains("(") { none } else { Text(line.trim()) }
    })
}

// What drawn names are made of.
pub table Piece | text: Str {
  year          | "2026"
  later         | "2027"
  number        | "03"
  digit         | "2"
  month         | "mar"
  quarter       | "q"
  dash          | "-"
  space         | " "
  to            | " to "
  mark          | "corrected"
  version       | "v"
  open          | "("
  close         | ")"
  slash         | "/"
  form          | "w2c"
}
