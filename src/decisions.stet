// Applies what the accountant has decided to what was read from the files' names.
import unicode
import ./checklist { Client }
import ./dates { DateOrder }
import ./folders { is_hidden }
import ./uploads { Ruling, Upload }
import ./words { Year }

pub fn decide(
  take uploads: List<Upload>,
  client: Client,
  tax_year: Year,
  date_order: DateOrder,
) -> List<Upload> {
  if client.decisions.is_empty() { return uploads }

  by_path = files_by_path(uploads)
  var assigned = List<Size>()
  for decision in client.decisions {
    for file in by_path.get(decision.path()) else continue {
      edit upload = uploads[file]
      if upload.file.defect is not none { continue }
      if decision.reject is some(reason) { upload.file.defect = :rejected(reason) }
      if client.item_of(decision) is some(item) {
        follow(edit upload, Ruling { item, days: decision.days() })
      }

      if upload.is_assigned() { assigned.push(file) }
    }
  }

  for file in 0..uploads.size {
    uploads[file].has_namesake_by_days =
      uploads.any(other => uploads[file].is_later_namesake_by_days(other))
  }

  hand_over(edit uploads, assigned)
  match_fresh_copies(edit uploads)
  for edit upload in uploads {
    if upload.ruling?.item is some(:account(_))
        or upload.accounts.size > upload.by_name.accounts.size {
      upload.as_statement = Frozen.of(upload.read_as_statement(client, tax_year, date_order))
    }
  }

  uploads
}

// Gives each undecided correction the ruling of the first of these files that it replaces. It then
// joins the end of the list, since its own correction may not replace the file that was assigned.
fn hand_over(edit uploads: List<Upload>, take ruled: List<Size>) {
  var next = 0
  while ruled.get(next) is some(replaced) {
    next += 1
    original = copy uploads[replaced]
    ruling = original.ruling else panic("each of these files has a ruling")
    for file, edit upload in uploads {
      if upload.ruling is none and upload.corrects(original) {
        follow(edit upload, Ruling { ..ruling, taken_from: original.file.path })
        ruled.push(file)
      }
    }
  }
}

// A rejected file's copies and corrections match its item, as an empty file's would.
fn match_fresh_copies(edit uploads: List<Upload>) {
  rejected = uploads.filter(upload => upload.ruling is not none and upload.precedence() == 0)
  for edit upload in uploads {
    if upload.ruling is not none { continue }
    for other in rejected {
      if upload.stands_in_for(other) { upload.add_items_of(other) }
    }
  }
}

fn follow(edit upload: Upload, take ruling: Ruling) {
  upload.documents = if ruling.item is :document(document) { [document] } else { [] }
  upload.accounts = if ruling.item is :account(account) { [account] } else { [] }
  upload.ruling = ruling
}

// Says why each decision that `decide` ignores has no file to apply to.
pub fn ignored_decisions(uploads: [Upload], client: Client) -> List<Text> {
  if client.decisions.is_empty() { return [] }

  by_path = files_by_path(uploads)
  client.decisions.filter_map(decision => {
    why = if by_path.get(decision.path()) is some(files) {
      (try files.filter_map(file => uploads[file].file.defect).first()).description()
    } else if decision.file.split('/').any(name => is_hidden(name) and name is not "." | "..") {
      Text("is hidden")
    } else {
      Text("isn't a file in their folder")
    }

    "\"{decision.file}\" {why}."
  })
}

// Two files share a path if they differ only in how their accents are encoded.
fn files_by_path(uploads: [Upload]) -> Map<Text, List<Size>> {
  List
    .filled_by(uploads.size, file => Size(file))
    .group_by(file => unicode.nfc(uploads[file].file.path))
}
