// Puts a review into words: a request for the client, and an explanation for the accountant.
part proofs/letter

import ./checklist { Client, Line }
import ./review { Review }
import ./sentences { sentence, why_left_out }
import ./uploads { Upload }
import ./words { Year, first_version }

pub fn request(client: Client, tax_year: Year, review: Review) -> Text {
  proved require is_review_of(client, review)

  // A client is told that we have everything just when nothing is missing.
  spec thanks =
    "Dear {client.name},\n\nWe have everything on your {tax_year} checklist. Thank you.\n"
  claim (result == thanks) == is_complete(review)

  // Apart from its remarks on files, any other letter lists just what's missing.
  claim if not is_complete(review) {
    without_remarks(result.parts('\n'))
      == ["Dear {client.name},", "", "For your {tax_year} taxes, please send us:", ""]
        + missing_lines(client, review)
        + ["", "Thank you.", ""]
  }

  lines = item_lines(client, review)
  greeting = "Dear {client.name},"
  if lines.is_empty() {
    return "{greeting}\n\nWe have everything on your {tax_year} checklist. Thank you.\n"
  }

  opening: List<Text> = [greeting, "", "For your {tax_year} taxes, please send us:", ""]
  ending: List<Text> = ["", "Thank you.", ""]
  prove are_single_lines(opening) and are_single_lines(ending)
  proof keeps_all(opening)
  proof keeps_all(ending)
  proof lines_read_back(opening + lines + ending)
  (opening + lines + ending).join("\n")
}

pub spec fn is_review_of(client: Client, review: Review) -> Bool {
  review.holders.size == client.documents.size
    and review.gaps.size == client.accounts.size
    and review.outcomes.size == review.uploads.size
}

spec fn is_complete(review: Review) -> Bool {
  every holder in review.holders { holder is not none } and every account, gaps in review.gaps {
    gaps.is_empty() and not lacks_correction(review, account)
  }
}

spec fn lacks_correction(review: Review, account: Int) -> Bool {
  any file, upload in review.uploads {
    upload.accounts.any(each => each == account) and is_unusable_correction(review, file)
  }
}

// The file is a correction that gives no period, or that hasn't come whole.
spec fn is_unusable_correction(review: Review, file: Size) -> Bool {
  upload = review.uploads.get(file) else return false
  some(:unused(reason)) = review.outcomes.get(file) else return false
  has_come_whole = any other in review.uploads {
    other.is_copy_of(upload) and other.file.defect is none
  }

  (upload.reading().revision.is_corrected or upload.reading().revision.number() > first_version)
    and (reason is :undated or (reason is :defective(_) and not has_come_whole))
}

spec fn missing_lines(client: Client, review: Review) -> [[u8]] {
  range_list(0, client.documents.size).flat_map(at => missing_document(client, review, at))
    + range_list(0, client.accounts.size).flat_map(at => missing_statements(client, review, at))
}

spec fn missing_document(client: Client, review: Review, position: Int) -> [[u8]] {
  document = client.documents.get(position) else return []
  if review.holders.get(position) is some(some(_)) { return [] }
  if document.year is some(year) {
    ["- {document.name}, for {year}"]
  } else {
    ["- {document.name}"]
  }
}

spec fn missing_statements(client: Client, review: Review, position: Int) -> [[u8]] {
  account = client.accounts.get(position) else return []
  gaps = review.gaps.get(position) else return []
  if not gaps.is_empty() {
    ["- {account.name}, statements covering:"] + gaps.map(gap => "    {gap.in_words()}")
  } else if lacks_correction(review, position) {
    ["- {account.name}, the corrected statement again, with its month and year in its name"]
  } else {
    []
  }
}

spec fn without_remarks(lines: [[u8]]) -> [[u8]] {
  lines.filter(line => not line.starts_with("    ("))
}

spec fn are_single_lines(lines: [[u8]]) -> Bool {
  every line in lines { not line.has('\n') }
}

fn item_lines(client: Client, review: Review) -> List<Text> {
  proved require is_review_of(client, review)
  claim without_remarks(result) == missing_lines(client, review) and are_single_lines(result)
  claim result.is_empty() == is_complete(review)

  var lines = List<Text>()
  for document in 0..client.documents.size {
    invariant are_single_lines(lines)
    invariant without_remarks(lines)
      == range_list(0, document).flat_map(at => missing_document(client, review, at))

    lines.append(document_lines(client, review, document))
  }

  spec documents = without_remarks(lines)
  for account in 0..client.accounts.size {
    invariant are_single_lines(lines)
    invariant without_remarks(lines)
      == documents + range_list(0, account).flat_map(at => missing_statements(client, review, at))

    lines.append(account_lines(client, review, account))
  }

  lines
}

// The files that came close are listed too, so that the client doesn't just send them again.
fn document_lines(client: Client, review: Review, position: Size) -> List<Text> {
  proved require is_review_of(client, review) and position < client.documents.size
  claim without_remarks(result) == missing_document(client, review, position)
  claim are_single_lines(result) and result.is_empty() == (review.holders[position] is not none)

  if review.holders[position] is not none { return [] }
  document = client.documents[position]
  heading: List<Text> = [
    if document.year is some(year) { "- {document.name}, for {year}" } else { "- {document.name}" },
  ]
  files = review.files_by_path().filter(file => review.uploads[file].documents.has(position))
  heading + remarks_on(client, review, files)
}

fn account_lines(client: Client, review: Review, position: Size) -> List<Text> {
  proved require is_review_of(client, review) and position < client.accounts.size
  claim without_remarks(result) == missing_statements(client, review, position)
  claim are_single_lines(result)
  claim result.is_empty()
    == (review.gaps[position].is_empty() and not lacks_correction(review, position))

  name = client.accounts[position].name
  gaps = review.gaps[position]
  files = review.files_by_path().filter(file => review.uploads[file].accounts.has(position))
  if gaps.is_empty() {
    wanted = files.filter(file => is_wanted_again(review, file))
    if wanted.is_empty() { return [] }
    heading: List<Text> = [
      "- {name}, the corrected statement again, with its month and year in its name",
    ]
    prove lacks_correction(review, position)
    proof keeps_all(heading)
    return heading + remarks_on(client, review, wanted)
  }

  unusable =
    files.filter(file => review.outcomes[file] is :unused(:undated) | :unused(:defective(_)))
  heading: List<Text> = ["- {name}, statements covering:"]
  dates = gaps.map(gap => "    {gap.in_words()}")
  proof keeps_all(heading)
  proof keeps_all(dates)
  heading + dates + remarks_on(client, review, unusable)
}

fn remarks_on(client: Client, review: Review, files: [Size]) -> List<Text> {
  claim without_remarks(result).is_empty() and are_single_lines(result)

  files.map(file => "    ({sentence(client, review, file)})")
}

// A corrected statement that can't be used may replace one that was counted.
fn is_wanted_again(review: Review, file: Size) -> Bool {
  claim result == is_unusable_correction(review, file)

  upload = review.uploads[file]
  if upload.reading().revision.is_original() { return false }
  match review.outcomes[file] {
    :unused(:undated) => true
    :unused(:defective(_)) => not review.uploads.any(other => other.is_whole_copy_of(upload))
    else => false
  }
}

// Says what became of every file, and where that was a choice between items.
pub fn explanation(client: Client, review: Review, left_out: [Upload] = []) -> Text {
  var lines = left_out.map(upload => (upload.file.path, why_left_out(upload)))
  for file, upload in review.uploads {
    var text = sentence(client, review, file)
    if upload.is_assigned() and review.outcomes[file] is not :unused(_) { text.add(" Assigned.") }

    others = other_matches(client, review, file)
    if not others.is_empty() { text.add(" It also matches {others.join("; ")}.") }
    lines.push((upload.file.path, text))
  }

  lines.sort()
  lines.map(((_, line)) => "{line}\n").join("")
}

fn other_matches(client: Client, review: Review, file: Size) -> List<Line> {
  var documents = review.uploads[file].documents, accounts = review.uploads[file].accounts
  match review.outcomes[file] {
    :fills(document) => documents.retain(item => item != document)
    :covers(offer) => accounts.retain(item => item != offer.account)
    :unused(_) => return []
  }

  documents.map(item => client.documents[item].name)
    + accounts.map(item => client.accounts[item].name)
}
