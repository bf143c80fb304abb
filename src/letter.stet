// Puts a review into words: a request for the client, and an explanation for the accountant.
import printf
import ./checklist { Client, Line }
import ./review { Review }
import ./words { Year }

pub fn request(client: Client, tax_year: Year, review: Review) -> Text {
  var lines = List<Text>()
  for document in 0..client.documents.size {
    lines.append(document_lines(client, review, document))
  }

  for account in 0..client.accounts.size { lines.append(account_lines(client, review, account)) }

  greeting = "Dear {client.name},\n\n"
  if lines.is_empty() {
    return "{greeting}We have everything on your {tax_year} checklist. Thank you.\n"
  }

  "{greeting}For your {tax_year} taxes, please send us:\n\n{lines.join("\n")}\n\nThank you.\n"
}

// The files that came close are listed too, so that the client doesn't just send them again.
fn document_lines(client: Client, review: Review, position: Size) -> List<Text> {
  if review.holders[position] is not none { return [] }
  document = client.documents[position]
  var lines: List<Text> = [
    if document.year is some(year) { "- {document.name}, for {year}" } else { "- {document.name}" },
  ]
  for file in files_by_path(review) {
    if review.uploads[file].documents.has(position) {
      lines.push("    ({sentence(client, review, file)})")
    }
  }

  lines
}

fn account_lines(client: Client, review: Review, position: Size) -> List<Text> {
  name = client.accounts[position].name
  gaps = review.gaps[position]
  var lines = List<Text>()
  if not gaps.is_empty() { lines.push("- {name}, statements covering:") }
  for gap in gaps { lines.push("    {gap.in_words()}") }

  for file in files_by_path(review) {
    upload = review.uploads[file]
    if not upload.accounts.has(position) { continue }
    if review.outcomes[file] is not :unused(:undated) | :unused(:defective(_)) { continue }

    is_wanted = is_wanted_again(review, file)
    if lines.is_empty() and is_wanted {
      lines.push("- {name}, the corrected statement again, with its month and year in its name")
    }

    if not gaps.is_empty() or is_wanted { lines.push("    ({sentence(client, review, file)})") }
  }

  lines
}

// A corrected statement that can't be used may replace one that was counted.
fn is_wanted_again(review: Review, file: Size) -> Bool {
  upload = review.uploads[file]
  if upload.name.revision.is_original() { return false }
  match review.outcomes[file] {
    :unused(:undated) => true
    :unused(:defective(_)) => not review.uploads.any(other => other.is_whole_copy_of(upload))
    else => false
  }
}

// Says what became of every file, and where that was a choice between items.
pub fn explanation(client: Client, review: Review) -> Text {
  var text = ""
  for file in files_by_path(review) {
    text.add(sentence(client, review, file))
    others = other_matches(client, review, file)
    if not others.is_empty() { text.add(" It also matches {others.join("; ")}.") }
    text.add("\n")
  }

  text
}

fn other_matches(client: Client, review: Review, file: Size) -> List<Line> {
  var documents = review.uploads[file].documents, accounts = review.uploads[file].accounts
  match review.outcomes[file] {
    :fills(document) => documents.retain(item => item != document)
    :covers(offer) => accounts.retain(item => item != offer.account)
    :unused(_) => return []
  }

  documents.map(item => client.documents[item].name)
    + accounts.map(item => client.accounts[item].name)
}

// Describes each correction that went unused. It may belong to a file that was counted, under a
// name too different to tell.
pub fn stray_corrections(client: Client, review: Review) -> List<Text> {
  files_by_path(review)
    .filter(file => {
      not review.uploads[file].name.revision.is_original()
        and review.outcomes[file] is :unused(reason)
        and reason is not :superseded(_) | :repeats(_)
    })
    .map(file => sentence(client, review, file))
}

fn files_by_path(review: Review) -> List<Size> {
  List
    .filled_by(review.uploads.size, file => Size(file))
    .sorted_by(file => review.uploads[file].file.path[..])
}

// Says what became of one file.
fn sentence(client: Client, review: Review, file: Size) -> Text {
  outcome = match review.outcomes[file] {
    :fills(document) => "counts as {client.documents[document].name}"
    :covers(offer) => "counts as {client.accounts[offer.account].name}, {offer.period.in_words()}"
    :unused(:superseded(correction)) => "is replaced by {quoted_path(review, correction)}"
    :unused(:repeats(first)) => "seems to be a copy of {quoted_path(review, first)}"
    :unused(:defective(defect)) => "{defect.description}"
    :unused(:unmatched) => "matches nothing on the checklist"
    :unused(:other_year) => "seems to be for other dates"
    :unused(:undated) => "doesn't say clearly in its name which dates it covers"
    :unused(:spare) => "isn't needed"
  }

  "{quoted_path(review, file)} {outcome}."
}

// Clients choose these names, so one mustn't be able to add a line or control a terminal.
fn quoted_path(review: Review, file: Size) -> Text {
  "\"{printf.replace_control_chars(review.uploads[file].file.path)}\""
}
