// What the accountant should check by hand, since names can't settle it.
import unicode
import ./checklist { Client, Item, Line }
import ./folders { is_hidden }
import ./review { Review }
import ./sentences { quoted, quoted_path, sentence, why_left_out }
import ./uploads { Upload, corrections_elsewhere }

// Returns every warning about a client's files, as the command prints them. `identified` has the
// files before any decision was applied, and `left_out` the skipped ones that weren't reviewed.
pub fn warnings_for(
  client: Client,
  identified: [Upload],
  review: Review,
  left_out: [Upload],
) -> List<Text> {
  corrections = takeovers(client, review)
    + stray_corrections(client, review)
    + skipped_corrections(review, left_out)
    + possible_statements(client, review)
    + corrections_in_other_folders(review)

  ignored_decisions(identified, client).map(why => "a decision for {client.name} is ignored: {why}")
    + corrections.map(what => "check a correction from {client.name}: {what}")
    + fresh_copies(client, review).map(what => "check a copy from {client.name}: {what}")
}

// Says why each decision that `decide` ignores has no file to apply to.
fn ignored_decisions(uploads: [Upload], client: Client) -> List<Text> {
  if client.decisions.is_empty() { return [] }

  by_path = files_with_each_path(uploads)
  client.decisions.filter_map(decision => {
    why = if by_path.get(decision.path()) is some(files) {
      (try files.filter_map(file => uploads[file].file.defect).first()).description()
    } else if decision.file.split('/').any(name => is_hidden(name) and name is not "." | "..") {
      Text("is hidden")
    } else {
      Text("isn't a file in their folder")
    }

    "\"{decision.file}\" {why}."
  })
}

// Two files share a path if they differ only in how their accents are encoded.
fn files_with_each_path(uploads: [Upload]) -> Map<Text, List<Size>> {
  List
    .filled_by(uploads.size, file => Size(file))
    .group_by(file => unicode.nfc(uploads[file].file.path))
}

// Describes each correction that took over a decision, since the accountant hasn't seen it.
fn takeovers(client: Client, review: Review) -> List<Text> {
  review.files_by_path().filter_map(file => {
    correction = review.uploads[file]
    ruling = try correction.ruling
    original = try ruling.taken_from
    item = item_name(client, ruling.item)
    var text = "{quoted_path(review, file)} takes over {item} from {quoted(original)}."
    for other in review.uploads {
      if other.is_assigned() and correction.corrects(other) and other.file.path != original {
        text.add(" It also replaces {quoted(other.file.path)}.")
      }
    }

    text
  })
}

// Describes each correction that went unused. It may belong to a file that was counted, under a
// name too different to tell.
fn stray_corrections(client: Client, review: Review) -> List<Text> {
  review.files_by_path()
    .filter(file => {
      not review.uploads[file].reading().revision.is_original()
        and review.outcomes[file] is :unused(reason)
        and reason is not :superseded(_) | :repeats(_)
    })
    .map(file => sentence(client, review, file))
}

// Describes each correction that matches an item but was left out of the review, unless a copy or a
// later revision of it counts.
fn skipped_corrections(review: Review, left_out: [Upload]) -> List<Text> {
  counted = review.files_by_path().filter(file => review.outcomes[file] is not :unused(_))
  left_out
    .filter(skipped => {
      not skipped.name.revision.is_original()
        and not (skipped.by_name.documents.is_empty() and skipped.by_name.accounts.is_empty())
        and not counted.any(file => {
          review.uploads[file].is_whole_copy_of(skipped) or review.uploads[file].corrects(skipped)
        })
    })
    .sorted_by(skipped => skipped.file.path[..])
    .map(skipped => why_left_out(skipped))
}

// Describes each correction that fills a document, though it may be a statement's.
fn possible_statements(client: Client, review: Review) -> List<Text> {
  review.files_by_path()
    .filter(
      file => review.outcomes[file] is :fills(_) and review.uploads[file].is_unclear_correction()
    )
    .map(file => "{sentence(client, review, file)} It may be a corrected statement.")
}

// Describes each correction that only its folder kept from replacing a file that was counted.
fn corrections_in_other_folders(review: Review) -> List<Text> {
  corrections = corrections_elsewhere(review.uploads)
  review.files_by_path().filter(file => review.outcomes[file] is not :unused(_)).flat_map(file => {
    counted = quoted_path(review, file)
    corrections[file].map(later => {
      "{quoted_path(review, later)} would replace {counted} if they shared a folder."
    })
  })
}

// Describes each file that counts for a rejected file's item as its fresh copy. A name such as
// "photo (1).jpg" may be another paper's.
fn fresh_copies(client: Client, review: Review) -> List<Text> {
  rejected = review.uploads.filter(upload => upload.is_rejected())
  review.files_by_path().flat_map(file => {
    fresh = review.uploads[file]
    item = match review.outcomes[file] {
      :fills(document) => Item.document(document)
      :covers(offer) => Item.account(offer.account)
      :unused(_) => return List<Text>()
    }

    rejected
      .filter(
        other => not fresh.is_assigned()
          and other.own_decision()?.item == item
          and fresh.stands_in_for(other)
      )
      .map(other => {
        "{quoted(fresh.file.path)} counts as {item_name(client, item)} "
          + "in place of the rejected {quoted(other.file.path)}."
      })
  })
}

fn item_name(client: Client, item: Item) -> Line {
  match item {
    :document(document) => client.documents[document].name
    :account(account) => client.accounts[account].name
  }
}
