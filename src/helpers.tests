import time { Date }
import ./checklist { Account, Client, Document }
import ./decisions { decide }
import ./letter { explanation, request }
import ./periods { Period }
import ./readings { identify }
import ./review { review }
import ./skips { sift }
import ./uploads { File, Upload }
import ./warnings { warnings_for }

pub fn date(text: Str) -> Date { Date.parse(text) else panic("a test's dates are valid") }

pub fn period(first: Str, last: Str) -> Period {
  Period.between(date(first), date(last)) else panic("a test's periods are in order")
}

// Each item is named for its one pattern.
pub fn client(documents: List<Text>, accounts: List<Text> = []) -> Client {
  Client {
    name: "Ann",
    folder: "ann",
    documents: documents.map(name => Document { name, patterns: [name], year: none }),
    accounts: accounts.map(name => {
      Account { name, patterns: [name], from: none, to: none, closes: none }
    }),
  }
}

// A file whose name starts with "empty/" is empty, and that isn't part of its path.
fn files_at(paths: List<Text>) -> List<File> {
  paths.map(path => {
    if path.strip_prefix("empty/") is some(rest) {
      File { path: rest, defect: :empty }
    } else {
      File { path }
    }
  })
}

pub fn uploads_of(client: Client, paths: List<Text>) -> List<Upload> {
  decide(identify(files_at(paths), client, 2026, :unknown), client, 2026, :unknown)
}

// Returns the paths of the files that fill a document.
pub fn counted_paths(client: Client, paths: List<Text>) -> List<Text> {
  found = review(client, 2026, uploads_of(client, Set.of(paths).keys()))
  found.holders.filter_map(holder => found.uploads[try holder].file.path)
}

pub data Printed { request: Text, explained: List<Text>, warnings: List<Text> }

// Returns all that the command prints for these files, without the time that it takes to run it.
pub fn printed_of(client: Client, paths: List<Text>) -> Printed {
  identified = identify(files_at(paths), client, 2026, :unknown)
  sifted = sift(decide(identified, client, 2026, :unknown), client, 2026)
  found = review(client, 2026, sifted.reviewed)
  Printed {
    request: request(client, 2026, found),
    explained: explanation(client, found, sifted.left_out).lines().map(line => Text(line)),
    warnings: warnings_for(client, identified, found, sifted.left_out),
  }
}

pub fn asking_for(lines: Str) -> Text {
  "Dear Ann,\n\nFor your 2026 taxes, please send us:\n\n{lines}\n\nThank you.\n"
}

// Leaves out the greeting and the remarks on files.
pub fn asked_for(letter: Str) -> List<Text> {
  letter.lines()
    .filter(line => line.starts_with("- ") or line.starts_with("    "))
    .filter_map(line => {
      if line.contains("(") { none } else { Text(line.trim()) }
    })
}
