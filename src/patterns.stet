// Matches files' paths to the checklist's patterns, with fnmatch.
import unicode
import ./checklist { Client, Line }
import ./glibc { Glibc }
import ./uploads { Defect, File }

// Returns the items that each path matches. A pattern may match the path or just its last name.
pub fn items_matching(items: [List<Line>], paths: [Text]) -> List<List<Size>> {
  candidates = paths + paths.map(path => Text(path.cut_last('/').1 else path))
  var matched = List.filled(paths.size, List<Size>())
  for item, patterns in items {
    for pattern in patterns {
      for at, is_match in Glibc.fnmatch(unicode.nfc(pattern), candidates) {
        if is_match { matched[at % paths.size].push_unique(item) }
      }
    }
  }

  matched
}

// `paths` has each file's path as patterns see it.
pub fn reasons_to_skip(
  files: [File],
  paths: [Text],
  client: Client,
  shared_skip: [Line],
) -> List<Defect?> {
  patterns = shared_skip + client.skip
  matches = items_matching(patterns.map(pattern => List.filled(1, pattern)), paths)
  decided = Set.of(client.decisions.map(decision => decision.path()))
  List.filled_by(files.size, at => {
    first = try matches[at].first()
    if decided.has(unicode.nfc(files[at].path)) { none } else { Defect.skipped(patterns[first]) }
  })
}
