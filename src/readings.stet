// Reads each of a client's file names, and finds the items that it matches.
import unicode
import ./checklist { Client, Line, Matches }
import ./dates { DateOrder }
import ./names { Conventions, Name, read_dated_correction, read_name }
import ./patterns { items_matching, reasons_to_skip }
import ./titles { Spellings }
import ./uploads { File, Upload }
import ./words { Year, first_version }

pub fn identify(
  files: [File],
  client: Client,
  tax_year: Year,
  date_order: DateOrder,
  shared_skip: [Line] = [],
) -> List<Upload> {
  // A Mac writes "é" as two characters, and most other systems as one.
  paths = files.map(file => unicode.nfc(file.intended_path()))
  documents = items_matching(client.documents.map(item => item.patterns), paths)
  accounts = items_matching(client.accounts.map(item => item.patterns), paths)
  skips = reasons_to_skip(files, paths, client, shared_skip)
  not_dates = client.not_dates.map(text => unicode.nfc(text))
  conventions = List.filled_by(files.size, at => {
    Conventions {
      tax_year,
      date_order,
      not_dates,
      matches_document: not documents[at].is_empty(),
      matches_account: not accounts[at].is_empty(),
    }
  })

  corrections = List.filled_by(files.size, at => read_dated_correction(paths[at], conventions[at]))
  readings =
    List.filled_by(files.size, at => corrections[at] else read_name(paths[at], conventions[at]))

  // A skipped correction has to get the same title as its original.
  var heeded = List<Name>()
  lowest = readings.map(name => name.revision.number()).min() else first_version
  for at, name in readings {
    if skips[at] is none or name.revision.may_replace(lowest) { heeded.push(name) }
  }

  spellings = Spellings.of(heeded)
  var uploads = List<Upload>()
  for at, name in take readings {
    title = spellings.title_of(name.labels)
    own_title = spellings.title_of(name.own.labels)
    uploads.push(Upload {
      file: File { ..files[at], defect: skips[at] else files[at].defect },
      name,
      title,
      own_title,
      documents: documents[at],
      accounts: accounts[at],
      assumed_year: tax_year,
      by_name: Matches { documents: documents[at], accounts: accounts[at] },
    })
  }

  // That reading is only for a document's correction. A statement's later day may be when it
  // closed.
  for at, correction in corrections {
    if correction is none or is_for_document(uploads[at], uploads) { continue }
    uploads[at] = read_as(uploads[at], read_name(paths[at], conventions[at]), spellings)
  }

  date_decided_corrections(edit uploads, corrections, client, spellings)

  // A file that only matches an account by its original has to be read as that is.
  statements = uploads.filter(upload => not upload.accounts.is_empty())
  for at, edit upload in uploads {
    if statements.is_empty() or not upload.accounts.is_empty() { continue }
    statement = read_as(upload, read_for_account(paths[at], conventions[at]), spellings)
    if statement.name == upload.name { continue }
    if not with_namesakes(statement, statements).accounts.is_empty() {
      upload = statement
    } else if statement.name.revision.is_doubtful and upload.documents.is_empty() {
      // It only has an original if its number is a version, so that stays in doubt.
      matched = with_namesakes(upload, statements).accounts
      if not matched.is_empty() { upload = Upload { ..statement, accounts: matched } }
    }
  }

  by_title = uploads.group_by(upload => upload.title)
  var identified = uploads.map(upload => {
    with_namesakes(upload, by_title.get(upload.title) else panic("every title has a group"))
  })

  for edit upload in identified {
    var years = upload.documents.map(item => client.documents[item].year else tax_year)
    years.dedup()
    if years is [only] { upload.assumed_year = only }
  }

  identified
}

// A correction that matches nothing is also read with the day it was made, if a decision ties it to
// a document, or ties its original to any item. `corrections` has each file's reading with that
// day.
fn date_decided_corrections(
  edit uploads: List<Upload>,
  corrections: [Name?],
  client: Client,
  spellings: Spellings,
) {
  if client.decisions.is_empty() { return }

  by_path = Map.of(client.decisions, decision => (decision.path(), client.item_of(decision)))
  items = uploads.map(upload => {
    if upload.file.defect is none { try by_path.get(unicode.nfc(upload.file.path)) } else { none }
  })

  // The decided files come first, since the rest go by how those are read.
  files = List.filled_by(uploads.size, at => Size(at)).sorted_by(at => items[at] is none)
  decided = files.filter(at => items[at] is not none)
  statements =
    files.filter(at => items[at] is some(:account(_)) or not uploads[at].accounts.is_empty())
  for at in files {
    correction = corrections[at] else continue
    if statements.has(at) or not uploads[at].documents.is_empty() { continue }

    (plain, dated) = (uploads[at], read_as(uploads[at], correction, spellings))
    has_day_of_original = statements.any(other => plain.stands_in_for(uploads[other]))
      or decided.any(other => {
        other != at
          and plain.stands_in_for(uploads[other])
          and not dated.stands_in_for(uploads[other])
      })

    is_tied = decided.any(other => other == at or dated.stands_in_for(uploads[other]))
    if is_tied and not has_day_of_original { uploads[at] = dated }
  }
}

fn read_for_account(path: Str, usual: Conventions) -> Name {
  conventions = Conventions { ..usual, matches_account: true }
  if usual.matches_document and read_dated_correction(path, conventions) is some(name) {
    return name
  }

  read_name(path, conventions)
}

// For a file that a decision has matched to an account.
pub fn read_as_statement(
  upload: Upload,
  client: Client,
  tax_year: Year,
  date_order: DateOrder,
) -> Name {
  read_for_account(unicode.nfc(upload.file.intended_path()), Conventions {
    tax_year,
    date_order,
    not_dates: client.not_dates.map(text => unicode.nfc(text)),
    matches_document: not upload.documents.is_empty(),
  })
}

fn read_as(upload: Upload, name: Name, spellings: Spellings) -> Upload {
  Upload {
    ..upload,
    name,
    title: spellings.title_of(name.labels),
    own_title: spellings.title_of(name.own.labels),
  }
}

// A file that matches nothing itself goes by what its original matches.
fn is_for_document(upload: Upload, uploads: [Upload]) -> Bool {
  not upload.documents.is_empty()
    or (upload.accounts.is_empty() and not with_namesakes(upload, uploads).documents.is_empty())
}

// "w2-corrected.pdf" stands in for "w2.pdf", even where a pattern is too exact to match it.
fn with_namesakes(upload: Upload, uploads: [Upload]) -> Upload {
  var matched = copy upload
  for other in uploads {
    if not upload.stands_in_for(other) { continue }
    if upload.outranks(other) { matched.has_namesake = true }
    matched.add_items_of(other)
  }

  matched.by_name = Matches { documents: matched.documents, accounts: matched.accounts }
  matched
}
