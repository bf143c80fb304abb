// Says what became of one file, in the same words for a request, an explanation and a warning.
import printf
import ./checklist { Client }
import ./review { Review }
import ./uploads { Upload }

// Says what became of one file.
pub fn sentence(client: Client, review: Review, file: Size) -> Text {
  claim not result.has('\n')

  outcome = match review.outcomes[file] {
    :fills(document) => "counts as {client.documents[document].name}"
    :covers(offer) => "counts as {client.accounts[offer.account].name}, {offer.period.in_words()}"
    :unused(:superseded(correction)) => "is replaced by {quoted_path(review, correction)}"
    :unused(:repeats(first)) => "seems to be a copy of {quoted_path(review, first)}"
    :unused(:defective(defect)) => defect.description()
    :unused(:unmatched) => "matches nothing on the checklist"
    :unused(:other_year) => "seems to be for other dates"
    :unused(:undated) => "doesn't say clearly in its name which dates it covers"
    :unused(:spare) => "isn't needed"
  }

  // A reason or an item's name may end the sentence itself.
  stop = if outcome.trim_end().bytes.last() is some('.' | '!' | '?') { "" } else { "." }
  "{quoted_path(review, file)} {outcome}{stop}"
}

pub fn why_left_out(upload: Upload) -> Text {
  why = upload.file.defect else panic("only skipped files are left out")
  "{quoted(upload.file.path)} {why.description()}."
}

pub fn quoted_path(review: Review, file: Size) -> Text { quoted(review.uploads[file].file.path) }

// Clients choose these names, so one mustn't be able to add a line or control a terminal.
pub fn quoted(path: Str) -> Text { "\"{printf.replace_control_chars(path)}\"" }
