// Applies what the accountant has decided to what was read from the files' names.
import unicode
import ./checklist { Client, Decision }
import ./dates { DateOrder }
import ./names { Conventions }
import ./readings { conventions_for, read_for_decided_account }
import ./uploads { Ruling, Upload }
import ./words { Year }

pub fn decide(
  uploads: [Upload],
  client: Client,
  tax_year: Year,
  date_order: DateOrder,
) -> List<Upload> {
  claim if client.decisions.is_empty() { result == uploads }
  claim result.size == uploads.size
  claim every file, upload in uploads { is_decided(result[file], upload, client) }

  if client.decisions.is_empty() { return uploads }

  paths = client.decisions.map(decision => decision.path())
  listed_at = uploads.map(upload => paths.find(unicode.nfc(upload.file.path)))
  var decided = List.filled_by(uploads.size, file => {
    at = listed_at[file] else return uploads[file]
    with_decision(uploads[file], client.decisions[at], client)
  })

  prove every file, upload in uploads { is_decided(decided[file], upload, client) }

  // These two come first, since `corrects` goes by what they find.
  tie_to_rejected(edit decided)
  find_namesakes_by_days(edit decided)

  // Corrections take over before copies get their twins' days, or they'd take over by those too.
  hand_over(edit decided, listed_at)
  replace_left_copies(edit decided)

  // Only now is it known which files match an account.
  read_statements(edit decided, conventions_for(client, tax_year, date_order))
  decided
}

// A whole file follows its decision, whatever the others say. No decision mends a file, or changes
// what its corrections and copies go by.
spec fn is_decided(upload: Upload, before: Upload, client: Client) -> Bool {
  opaque
  if not is_named_as(upload, before) { return false }
  listed_at =
    client.decisions.find_where(each => unicode.nfc(each.file) == unicode.nfc(before.file.path))
  if before.file.defect is none and listed_at is some(at) {
    follows(upload, client.decisions[at], client)
  } else {
    upload.file.defect == before.file.defect
  }
}

spec fn follows(upload: Upload, decision: Decision, client: Client) -> Bool {
  (upload.file.defect is none) == (decision.reject is none)
    and if client.item_of(decision) is some(item) {
      upload.ruling is some(ruling)
        and ruling.item == item
        and ruling.days == decision.days()
        and ruling.taken_from is none
        and match item {
          :document(document) => upload.documents == [document] and upload.accounts.is_empty()
          :account(account) => upload.accounts == [account] and upload.documents.is_empty()
        }
    }
}

spec fn is_named_as(upload: Upload, other: Upload) -> Bool {
  upload.file.path == other.file.path
    and upload.name == other.name
    and upload.title == other.title
    and upload.by_name == other.by_name
    and upload.assumed_year == other.assumed_year
    and upload.has_namesake == other.has_namesake
}

// The later steps only add to what undecided files match.
spec fn keeps_decisions(uploads: [Upload], before: [Upload]) -> Bool {
  uploads.size == before.size and every file, upload in uploads {
    is_named_as(upload, before[file])
      and upload.file.defect == before[file].file.defect
      and if before[file].ruling is not none {
        upload.ruling == before[file].ruling
          and upload.documents == before[file].documents
          and upload.accounts == before[file].accounts
      }
  }
}

fn with_decision(take upload: Upload, decision: Decision, client: Client) -> Upload {
  if upload.file.defect is not none { return upload }
  if decision.reject is some(reason) { upload.file.defect = :rejected(reason) }
  if client.item_of(decision) is some(item) {
    follow(edit upload, Ruling { item, days: decision.days() })
  }

  upload
}

// A rejected file's fresh copy is a different paper from another item's file, just as that is. Its
// copies and corrections also match its item, as an empty file's would.
fn tie_to_rejected(edit uploads: List<Upload>) {
  claim keeps_decisions(uploads, old uploads)

  rejected = uploads.filter(upload => upload.is_rejected() and upload.ruling is not none)
  for edit upload in uploads {
    if upload.ruling is not none { continue }
    upload.resent_for = rejected.filter_map(other => {
      if upload.is_same_paper_as(other) { other.ruling?.item } else { none }
    })

    for other in rejected {
      if upload.stands_in_for(other) and not upload.is_other_paper_than(other) {
        upload.add_items_of(other)
      }
    }
  }
}

fn find_namesakes_by_days(edit uploads: List<Upload>) {
  claim keeps_decisions(uploads, old uploads)

  found = uploads.map(upload => uploads.any(other => upload.is_later_namesake_by_days(other)))
  for file, edit upload in uploads { upload.has_namesake_by_days = found[file] }
}

// Gives each undecided correction the ruling of the first listed file that it replaces. It then
// joins the end of that list, since its own correction may not replace the file that was assigned.
fn hand_over(edit uploads: List<Upload>, listed_at: [Int?]) {
  claim keeps_decisions(uploads, old uploads)

  var ruled = List
    .filled_by(uploads.size, file => Size(file))
    .filter(file => uploads[file].is_assigned())
    .sorted_by(file => listed_at[file] else panic("an assigned file has a decision"))
  var next = 0
  while ruled.get(next) is some(replaced) {
    next += 1
    original = copy uploads[replaced]
    ruling = original.ruling else panic("each of these files has a ruling")
    for file, edit upload in uploads {
      is_free = upload.ruling is none
        and (upload.resent_for.is_empty() or upload.resent_for.has(ruling.item))
      if is_free and not upload.is_skipped() and upload.corrects(original) {
        follow(edit upload, Ruling { ..ruling, taken_from: original.file.path })
        ruled.push(file)
      }
    }
  }
}

// Where a file is replaced only by the days that it was given, its undecided copies go with it.
fn replace_left_copies(edit uploads: List<Upload>) {
  claim keeps_decisions(uploads, old uploads)

  undecided =
    uploads.filter(upload => upload.own_decision() is none).group_by(upload => upload.title)
  twins = uploads.filter(upload => {
    namesakes = undecided.get(upload.title) else return false
    upload.own_decision() is not none and namesakes.any(other => other.is_same_paper_as(upload))
  })

  replaced = twins.filter(twin => twin.ruling?.days is not none and is_replaced(twin, uploads))
  kept = twins.filter(twin => twin.is_assigned() and not is_replaced(twin, uploads))
  rulings = uploads.map(upload => {
    twin = try replaced.first_where(other => upload.is_same_paper_as(other))
    is_left = upload.own_decision() is none
      and not kept.any(other => upload.is_same_paper_as(other))
      and not is_replaced(upload, uploads)
    if is_left { twin.ruling } else { none }
  })

  for file, edit upload in uploads { upload.replaced_twin = rulings[file] }
}

fn is_replaced(upload: Upload, uploads: [Upload]) -> Bool {
  uploads.any(other => other.corrects(upload))
}

fn read_statements(edit uploads: List<Upload>, conventions: Conventions) {
  claim keeps_decisions(uploads, old uploads)

  for edit upload in uploads {
    if upload.ruling?.item is some(:account(_))
        or upload.accounts.size > upload.by_name.accounts.size {
      upload.as_statement = Frozen.of(read_for_decided_account(upload, conventions))
    }
  }
}

fn follow(edit upload: Upload, take ruling: Ruling) {
  upload.documents = if ruling.item is :document(document) { [document] } else { [] }
  upload.accounts = if ruling.item is :account(account) { [account] } else { [] }
  upload.ruling = ruling
}
