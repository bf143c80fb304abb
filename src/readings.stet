// Reads each of a client's file names, and finds the items that it matches.
//
// How a name is read depends on the kind of paper, since a statement's later day may be when it
// closed, and a document's is when it was corrected. Its patterns usually say which kind it is, but
// a correction may have to go by its original. `chosen_reading` settles that.
import unicode
import ./checklist { Client, Line, Matches }
import ./dates { DateOrder }
import ./names { Conventions, Name, Reader }
import ./patterns { items_matching, reasons_to_skip }
import ./titles { Spellings }
import ./uploads { File, Upload }
import ./words { Year, first_version }

pub fn identify(
  files: [File],
  client: Client,
  tax_year: Year,
  date_order: DateOrder,
  shared_skip: [Line] = [],
) -> List<Upload> {
  conventions = conventions_for(client, tax_year, date_order)
  candidates = candidates_of(files, client, conventions, shared_skip)
  spellings = spellings_of(candidates)
  usual = candidates.map(candidate => candidate.read_as(candidate.usual, spellings))
  dated = dated_corrections(candidates, usual, client, spellings)
  statements = usual.filter(upload => not upload.accounts.is_empty())

  var uploads = List<Upload>()
  for at, upload in take usual {
    uploads.push(chosen_reading(candidates[at], upload, dated[at], statements, spellings))
  }

  by_title = uploads.group_by(upload => upload.title)
  for edit upload in uploads {
    add_namesakes(edit upload, by_title.get(upload.title) else panic("every title has a group"))

    var years = upload.documents.map(item => client.documents[item].year else tax_year)
    years.dedup()
    if years is [only] { upload.assumed_year = only }
  }

  uploads
}

// Returns the file with the name that it keeps for good. That's the first of these that applies:
// 1. a statement's reading, if its original matches an account and it doesn't
// 2. `dated`, the reading with the day that it was made, if `dated_corrections` found one
// 3. `usual`, the reading for the items that its own patterns match
//
// A decision may then match it to an account. It counts there by `read_for_decided_account`, but is
// still compared by this name.
fn chosen_reading(
  candidate: Candidate,
  take usual: Upload,
  dated: Upload?,
  statements: [Upload],
  spellings: Spellings,
) -> Upload {
  var upload = usual
  if dated is some(correction) { upload = correction }
  if statements.is_empty() or not upload.accounts.is_empty() { return upload }

  name = statement_name(candidate.path, candidate.conventions, not upload.documents.is_empty())
  if name == upload.name { return upload }
  statement = candidate.read_as(name, spellings)
  if statements.any(other => statement.stands_in_for(other)) { return statement }

  // It only has an original if its number is a version, so that stays in doubt.
  if name.revision.is_doubtful and upload.documents.is_empty() {
    accounts =
      statements.filter(other => upload.stands_in_for(other)).flat_map(other => other.accounts)
    if not accounts.is_empty() {
      return Upload { ..statement, accounts: Set.of(accounts).keys().sorted() }
    }
  }

  upload
}

pub fn conventions_for(client: Client, tax_year: Year, date_order: DateOrder) -> Conventions {
  Conventions { tax_year, date_order, not_dates: client.not_dates.map(text => unicode.nfc(text)) }
}

// Reads a name for the kinds of item that it matches. Only a document's correction may give the day
// that it was made anywhere in its name.
fn usual_name(reader: Reader, matches_document: Bool) -> Name {
  if matches_document and reader.dated_correction() is some(name) { name } else { reader.name() }
}

// Reads the name as if it matched an account.
fn statement_name(path: Str, shared: Conventions, matches_document: Bool) -> Name {
  conventions = Conventions { ..shared, matches_document, matches_account: true }
  usual_name(Reader(path, conventions), matches_document)
}

pub fn read_for_decided_account(upload: Upload, shared: Conventions) -> Name {
  statement_name(unicode.nfc(upload.file.intended_path()), shared, not upload.documents.is_empty())
}

// What's known of a file before the others are looked at.
data Candidate {
  file: File,
  path: Text,  // As patterns see it.
  matches: Matches,
  conventions: Conventions,
  usual: Name,
  dated: Name?,  // With the day that it was made, if it has one but matches no document.
}

fn candidates_of(
  files: [File],
  client: Client,
  shared: Conventions,
  shared_skip: [Line],
) -> List<Candidate> {
  // A Mac writes "é" as two characters, and most other systems as one.
  paths = files.map(file => unicode.nfc(file.intended_path()))
  documents = items_matching(client.documents.map(item => item.patterns), paths)
  accounts = items_matching(client.accounts.map(item => item.patterns), paths)
  skips = reasons_to_skip(files, paths, client, shared_skip)
  List.filled_by(files.size, at => {
    path = paths[at]
    conventions = Conventions {
      ..shared,
      matches_document: not documents[at].is_empty(),
      matches_account: not accounts[at].is_empty(),
    }

    reader = Reader(path, conventions)
    usual = usual_name(reader, conventions.matches_document)
    dated = if conventions.matches_document { none } else { reader.dated_correction() }
    Candidate {
      file: File { ..files[at], defect: skips[at] else files[at].defect },
      path,
      matches: Matches { documents: documents[at], accounts: accounts[at] },
      conventions,
      usual,
      dated,
    }
  })
}

fn Candidate.read_as(self, take name: Name, spellings: Spellings) -> Upload {
  title = spellings.title_of(name.labels)
  own_title = spellings.title_of(name.own.labels)
  Upload {
    file: @file,
    documents: @matches.documents,
    accounts: @matches.accounts,
    name,
    title,
    own_title,
    by_name: @matches,
    assumed_year: @conventions.tax_year,
  }
}

// Titles are needed to choose a reading, so spellings can't wait for that. They go by `dated`
// wherever there is one. A skipped correction has to get the same title as its original.
fn spellings_of(candidates: [Candidate]) -> Spellings {
  lowest =
    candidates.map(each => (each.dated else each.usual).revision.number()).min() else first_version
  Spellings.of(candidates.filter_map(candidate => {
    name = candidate.dated else candidate.usual
    is_skipped = candidate.file.defect is some(:skipped(_))
    if not is_skipped or name.revision.may_replace(lowest) { name.labels[..] } else { none }
  }))
}

// A correction that matches no pattern is read with the day that it was made if its original
// matches a document, if a decision ties it to a document, or if one ties its original to any item.
// Returns that reading for each such file.
fn dated_corrections(
  candidates: [Candidate],
  usual: [Upload],
  client: Client,
  spellings: Spellings,
) -> List<Upload?> {
  possible = candidates.map(candidate => {
    name = try candidate.dated
    if candidate.matches.accounts.is_empty() { candidate.read_as(name, spellings) } else { none }
  })

  var found = possible.map(each => {
    dated = try each
    has_original = usual.any(other => not other.documents.is_empty() and dated.stands_in_for(other))
    if has_original { dated } else { none }
  })

  if client.decisions.is_empty() { return found }

  by_path = Map.of(client.decisions, decision => (decision.path(), client.item_of(decision)))
  items = usual.map(upload => {
    if upload.file.defect is none { try by_path.get(unicode.nfc(upload.file.path)) } else { none }
  })

  // The decided files come first, since the rest go by how those are read.
  files = List.filled_by(usual.size, at => Size(at)).sorted_by(at => items[at] is none)
  decided = files.filter(at => items[at] is not none)
  statements =
    files.filter(at => items[at] is some(:account(_)) or not usual[at].accounts.is_empty())
  for at in files {
    dated = possible[at] else continue
    if found[at] is not none or statements.has(at) { continue }

    // The day is the paper's own if a statement has it too, or if only it ties this to a decision.
    plain = usual[at]
    if statements.any(other => plain.stands_in_for(found[other] else usual[other])) { continue }
    has_day_of_original = decided.any(other => {
      original = found[other] else usual[other]
      other != at and plain.stands_in_for(original) and not dated.stands_in_for(original)
    })

    is_tied =
      decided.any(other => other == at or dated.stands_in_for(found[other] else usual[other]))
    if is_tied and not has_day_of_original { found[at] = dated }
  }

  found
}

// "w2-corrected.pdf" stands in for "w2.pdf", even where a pattern is too exact to match it.
fn add_namesakes(edit upload: Upload, others: [Upload]) {
  for other in others {
    if not upload.stands_in_for(other) { continue }
    if upload.outranks(other) { upload.has_namesake = true }
    upload.add_items_of(other)
  }

  upload.by_name = Matches { documents: upload.documents, accounts: upload.accounts }
}
