// Decides what each of a client's files is used for, and so what's still missing.
part proofs/review

import time { Date, DayNumber }
import ./checklist { Account, Client }
import ./closings {
  Placement, gives_closing, adds_nothing, is_settled, is_taken, is_closing, is_reach_of,
  place_statements, reaching_back,
}
import ./matching { all_fit, are_distinct, fill_most, filled_count }
import ./periods { Period, are_apart, gaps_in, includes }
import ./statements { Offer }
import ./uploads { Defect, Upload }
import ./words { Year }

// Each file has one outcome, so it can't count for two items.
pub type Outcome = fills(document: Size) | covers(Offer) | unused(Reason)

pub type Reason =
  | superseded(by: Size)
  | repeats(Size)
  | defective(Defect)
  | unmatched
  | other_year
  | undated  // It matches an account, but its name gives no period.
  | spare    // Other files have filled what it matches.

// Files, documents and accounts go by their positions.
pub data Review {
  uploads: List<Upload>,
  outcomes: List<Outcome>,   // One for each upload.
  holders: List<Size?>,      // The upload that fills each document.
  gaps: List<List<Period>>,  // What each account lacks.
}

pub fn Review.files_by_path(self) -> List<Size> {
  claim every file: Size { result.has(file) == (file < @uploads.size) }

  List.filled_by(@uploads.size, file => Size(file)).sorted_by(file => @uploads[file].file.path[..])
}

pub fn review(client: Client, tax_year: Year, uploads: [Upload]) -> Review {
  claim is_permutation(result.uploads, uploads) and result.outcomes.size == uploads.size
  claim result.holders.size == client.documents.size and result.gaps.size == client.accounts.size

  // A document is filled by just the file whose one outcome is to fill it.
  claim every document, holder in result.holders {
    every file, outcome in result.outcomes {
      (holder == file) == (outcome is :fills(item) and item == document)
    }
  }

  claim every holder in result.holders {
    if holder is some(file) { file < uploads.size }
  }

  // Sending a paper twice doesn't make it count twice.
  claim every file, upload in result.uploads {
    every at, other in result.uploads {
      if upload.is_copy_of(other) and upload.file.path != other.file.path {
        result.outcomes[file] is :unused(_) or result.outcomes[at] is :unused(_)
      }
    }
  }

  // Nobody works from a copy when a good one has precedence, or has as much and was sent after it.
  claim every file, upload in result.uploads {
    every other in result.uploads {
      if upload.is_copy_of(other)
          and (other.precedence() > upload.precedence()
            or (other.precedence() == upload.precedence() and other.was_sent_after(upload)))
          and is_current(other, result.uploads) {
        result.outcomes[file] is :unused(_)
      }
    }
  }

  // An account's gaps are exactly its required days that none of its own statements covers.
  claim every account, gaps in result.gaps {
    are_apart(gaps) and every day: Int {
      includes(gaps, day)
        == (client.accounts[account].required(tax_year).has(day)
          and not is_covered(result.outcomes, account, day))
    }
  }

  // A file that's used is whole, has no correction, and fits what it's used for.
  claim every file, upload in result.uploads {
    match result.outcomes[file] {
      :fills(document) =>
        is_current(upload, result.uploads) and fits(upload, document, client, tax_year)
      :covers(offer) => is_current(upload, result.uploads) and is_offer_of(upload, offer, client)
      :unused(_) => true
    }
  }

  // A file that was given days never counts for any others.
  claim every file, upload in result.uploads {
    if result.outcomes[file] is :covers(offer) and upload.ruling?.days is some(days) {
      offer.period == days
    }
  }

  // A file is set aside just when it isn't usable, and the reason that's given is true.
  claim every file, upload in result.uploads {
    if result.outcomes[file] is :unused(reason)
        and reason is :superseded(_) | :repeats(_) | :defective(_) {
      rules_out(reason, upload, result.uploads)
    } else {
      is_usable(upload, result.uploads)
    }
  }

  // A request asks about a statement that's called undated, so that has to be true too.
  claim every file, upload in result.uploads {
    if result.outcomes[file] is :unused(:undated) { gives_no_period(upload, client) }
  }

  // Nobody works from a paper when a later revision has come under the same name.
  claim every file, upload in result.uploads {
    every other in result.uploads {
      if other.goes_by_name_of(upload) and other.name.revision.is_later_than(upload.name.revision) {
        result.outcomes[file] is :unused(_)
      }
    }
  }

  // A statement starts earlier than its own date says just where it has to, to meet a previous
  // closing date that's at most seven days away.
  claim every file, outcome in result.outcomes {
    if outcome is :covers(offer) { starts_rightly(result, file, offer, client) }
  }

  // Nobody is asked for a day of a usable statement, unless that counts for another item.
  claim every account, gaps in result.gaps {
    every file, upload in result.uploads {
      if is_usable(upload, result.uploads)
          and not counts_elsewhere(result.outcomes[file], account) {
        is_not_asked_for(upload, client, account, gaps)
      }
    }
  }

  // Nobody is asked for the days between two statements that follow each other.
  claim every account, gaps in result.gaps {
    every file in 0..uploads.size { leaves_no_gap(result, client, account, file, gaps) }
  }

  // A usable file with precedence never loses its document to a file that has none.
  claim every upload in result.uploads {
    if upload.precedence() > 0
        and is_usable(upload, result.uploads)
        and upload.documents is [document] {
      result.holders[document] is some(holder) and result.uploads[holder].precedence() > 0
    }
  }

  // No other choice of files fills more documents.
  claim every rival: List<Size?> {
    if is_allowed(rival, result.uploads, client, tax_year) {
      filled_count(rival) <= filled_count(result.holders)
    }
  }

  sorted = by_preference(uploads, client)
  set_aside = reasons_to_set_aside(sorted)

  options = List.filled_by(sorted.size, file => {
    if set_aside[file] is none { documents_for(sorted[file], client, tax_year) } else { [] }
  })

  holders = fill_most(options, client.documents.size)

  offers = List.filled_by(sorted.size, file => {
    if set_aside[file] is none and not holders.has(file) {
      offers_of(sorted[file], client)
    } else {
      []
    }
  })

  required = client.accounts.map(account => account.required(tax_year))
  placed = place_statements(offers, required)

  outcomes = List.filled_by(sorted.size, file => {
    if holders.find(file) is some(document) { return Outcome.fills(document) }
    if placed.taken[file] is some(offer) { return Outcome.covers(offer) }
    Outcome.unused(set_aside[file] else why_left_over(sorted[file], placed, client, tax_year))
  })

  gaps = List.filled_by(required.size, account => {
    gaps_in(required[account], periods_for(outcomes, account))
  })

  found = Review { uploads: sorted, outcomes, holders, gaps }

  prove every file, upload in found.uploads {
    found.outcomes[file] is :unused(_) or is_usable(upload, found.uploads)
  }

  proof one_copy_is_usable(found.uploads)

  // What ./closings says of the offers holds of the files that they came from.
  prove every file, upload in found.uploads {
    if set_aside[file] is none and not found.holders.has(file) {
      are_offers_of(upload, client, offers[file])
    } else {
      offers[file].is_empty()
    }
  }

  prove every account in 0..required.size {
    every file, upload in found.uploads {
      every day: Int {
        gives_closing(offers[file], placed.taken[file], account, day)
          == has_closing(upload, found.outcomes[file], client, account, day)
      }
    }
  }

  prove every account in 0..required.size {
    every day: Int {
      is_closing(offers, placed.taken, account, day) == closes_on(found, client, account, day)
    }
  }

  prove every file, outcome in found.outcomes {
    if outcome is :covers(longer) { starts_rightly(found, file, longer, client) }
  } by {
    if outcome is :covers(longer) {
      reach_is_right(found, client, file, offers[file], placed.closings[longer.account], longer)
    }
  }

  prove every account in 0..required.size {
    every day: Int {
      if is_taken(placed.taken, account, day) { is_covered(found.outcomes, account, day) }
    }
  }

  // Without this, showing that no day of a usable statement is asked for takes a long search.
  prove every file, choices in offers {
    every offer in choices {
      if not counts_elsewhere(found.outcomes[file], offer.account) {
        adds_nothing(offer, placed.taken, required)
      }
    }
  }

  prove every account, left in found.gaps {
    every file in 0..uploads.size { leaves_no_gap(found, client, account, file, left) }
  } by {
    run_has_no_gap(found, client, account, file, offers, placed, required)
  }

  found
}

spec fn is_current(upload: Upload, uploads: [Upload]) -> Bool {
  upload.file.defect is none and every other in uploads { not other.corrects(upload) }
}

// The file is current, and it's the first of its paper's current copies.
spec fn is_usable(upload: Upload, uploads: [Upload]) -> Bool {
  opaque
  is_current(upload, uploads)
    and every other in uploads { not (upload.repeats(other) and is_current(other, uploads)) }
}

spec fn rules_out(reason: Reason, upload: Upload, uploads: [Upload]) -> Bool {
  opaque
  match reason {
    :superseded(at) => at < uploads.size and uploads[at].corrects(upload)
    :repeats(at) =>
      at < uploads.size and upload.repeats(uploads[at]) and is_current(uploads[at], uploads)
    :defective(defect) => upload.file.defect == defect
    :unmatched | :other_year | :undated | :spare => false
  }
}

spec fn gives_no_period(upload: Upload, client: Client) -> Bool {
  opaque
  any account in upload.accounts {
    account < client.accounts.size and usual_days(upload, client.accounts[account]) is none
  }
}

// The file is a statement that's dated by the day it closed.
spec fn may_reach_back(upload: Upload) -> Bool {
  upload.ruling?.days is none
    and upload.reading().dating is :dated(date)
    and date.first == date.last
}

spec fn counts_elsewhere(outcome: Outcome, account: Size) -> Bool {
  outcome is :fills(_) or (outcome is :covers(offer) and offer.account != account)
}

// If the file is a statement of this account, none of the days that its name gives is in a gap.
spec fn is_not_asked_for(upload: Upload, client: Client, account: Size, gaps: [Period]) -> Bool {
  days = usual_days(upload, client.accounts[account]) else return true
  every day: Int {
    if upload.accounts.has(account) and days.has(day) { not includes(gaps, day) }
  }
}

spec fn fits(upload: Upload, document: Size, client: Client, tax_year: Year) -> Bool {
  document < client.documents.size
    and upload.documents.has(document)
    and (upload.ruling is not none
      or upload.name.document_years.is_empty()
      or upload.name.document_years.has(client.documents[document].year else tax_year))
}

pub spec fn suits_an_item(upload: Upload, client: Client, tax_year: Year) -> Bool {
  suits_document = any document in upload.documents { fits(upload, document, client, tax_year) }
  suits_account = any account in upload.accounts {
    account < client.accounts.size and usual_days(upload, client.accounts[account]) is not none
  }

  upload.file.defect is none and (suits_document or suits_account)
}

spec fn is_offer_of(upload: Upload, offer: Offer, client: Client) -> Bool {
  offer.account < client.accounts.size
    and upload.accounts.has(offer.account)
    and usual_days(upload, client.accounts[offer.account]) is some(usual)
    and offer.period.last == usual.last
    and (offer.period.first == usual.first
      or (may_reach_back(upload) and 1 <= usual.first - offer.period.first <= 7))
}

spec fn starts_rightly(review: Review, file: Size, offer: Offer, client: Client) -> Bool {
  upload = review.uploads[file]
  usual = usual_days(upload, client.accounts[offer.account]) else return false
  if not may_reach_back(upload) { return offer.period.first == usual.first }
  (offer.period.first == usual.first
      or is_previous_closing(review, client, offer.account, usual.last, offer.period.first - 1))
    and every day: Int {
      if 1 <= usual.first - day - 1 <= 7
          and is_previous_closing(review, client, offer.account, usual.last, day) {
        offer.period.first == day + 1
      }
    }
}

spec fn leaves_no_gap(
  review: Review,
  client: Client,
  account: Size,
  file: Size,
  gaps: [Period],
) -> Bool {
  upload = review.uploads[file]
  usual = usual_days(upload, client.accounts[account]) else return true
  every previous: Int {
    if has_closing(upload, review.outcomes[file], client, account, usual.last)
        and may_reach_back(upload)
        and is_previous_closing(review, client, account, usual.last, previous)
        and usual.first - previous - 1 <= 7 {
      every day: Int {
        if previous < day <= usual.last { not includes(gaps, day) }
      }
    }
  }
}

spec fn is_previous_closing(
  review: Review,
  client: Client,
  account: Size,
  closing: Int,
  day: Int,
) -> Bool {
  day < closing and closes_on(review, client, account, day) and every later: Int {
    if day < later < closing { not closes_on(review, client, account, later) }
  }
}

spec fn closes_on(review: Review, client: Client, account: Size, day: Int) -> Bool {
  any file, upload in review.uploads {
    has_closing(upload, review.outcomes[file], client, account, day)
  }
}

// The file gives the account this closing date. A second copy leaves that to the first.
spec fn has_closing(
  upload: Upload,
  outcome: Outcome,
  client: Client,
  account: Size,
  day: Int,
) -> Bool {
  upload.accounts.has(account)
    and (may_reach_back(upload) or upload.ruling?.days is not none)
    and usual_days(upload, client.accounts[account]) is some(usual)
    and usual.last == day
    and match outcome {
      :fills(_) => false
      :covers(offer) => offer.account == account
      :unused(reason) => reason is not :superseded(_) | :repeats(_) | :defective(_)
    }
}

spec fn are_offers_of(upload: Upload, client: Client, offers: [Offer]) -> Bool {
  every offer in offers {
    offer.account < client.accounts.size
      and upload.accounts.has(offer.account)
      and usual_days(upload, client.accounts[offer.account]) == offer.period
      and offer.is_exact == (upload.ruling?.days is not none)
      and offer.closing
        == if offer.is_exact or may_reach_back(upload) { some(offer.period.last) } else { none }
  }
    and every account in upload.accounts {
      if account < client.accounts.size
          and usual_days(upload, client.accounts[account]) is not none {
        any offer in offers { offer.account == account }
      }
    }
}

// Gives documents files of their own, which fit them and are usable.
spec fn is_allowed(holders: [Size?], uploads: [Upload], client: Client, tax_year: Year) -> Bool {
  holders.size == client.documents.size
    and are_distinct(holders)
    and every document, holder in holders {
      if holder is some(file) {
        file < uploads.size
          and fits(uploads[file], document, client, tax_year)
          and is_usable(uploads[file], uploads)
      }
    }
}

spec fn is_covered(outcomes: [Outcome], account: Int, day: Int) -> Bool {
  any outcome in outcomes {
    outcome is :covers(offer) and offer.account == account and offer.period.has(day)
  }
}

fn periods_for(outcomes: [Outcome], account: Size) -> List<Period> {
  claim every day: Int { includes(result, day) == is_covered(outcomes, account, day) }

  outcomes.filter_map(outcome => {
    if outcome is :covers(offer) and offer.account == account { offer.period } else { none }
  })
}

// Files with precedence come first. Statements come last, so that a document only takes one if
// nothing else will do. Just before them are the files that look like statements, but cover no day.
// Then later revisions come first, and files that fewer accounts could claim. A doubtful version
// and a corrected quarter with no period are last of all, since they're only asked about if left
// over.
fn by_preference(uploads: [Upload], client: Client) -> List<Upload> {
  claim is_permutation(result, uploads)
  claim every file, upload in result {
    every earlier in 0..file {
      if upload.precedence() > 0 { result[earlier].precedence() > 0 }
    }
  }

  var sorted = uploads.sorted_by(upload => {
    (
      upload.accounts.size,
      -((upload.ruling?.days else upload.reading().date())?.day_count() else 0),
      upload.file.path.size,
      upload.file.path[..],
    )
  })

  sorted.sort_with((a, b) => a.reading().revision.rank() > b.reading().revision.rank())
  sorted.sort_by(upload => {
    looks_like_statement = not upload.accounts.is_empty() and upload.reading().date() is not none
    (
      upload.precedence() == 0,
      upload.is_corrected_quarter(),
      upload.reading().revision.is_doubtful,
      not offers_of(upload, client).is_empty(),
      looks_like_statement,
    )
  })

  sorted
}

fn reasons_to_set_aside(uploads: [Upload]) -> List<Reason?> {
  claim result.size == uploads.size
  claim every reason in result {
    reason is none or reason is some(:superseded(_) | :repeats(_) | :defective(_))
  }

  claim every file, upload in uploads {
    if result[file] is none { is_current(upload, uploads) }
  }

  claim every file, upload in uploads {
    if result[file] is some(reason) { rules_out(reason, upload, uploads) }
  }

  claim every file, upload in uploads { (result[file] is none) == is_usable(upload, uploads) }

  corrections = uploads.map(upload => uploads.find_where(other => other.corrects(upload)))
  List.filled_by(uploads.size, file => reason_to_set_aside(file, uploads, corrections))
}

// `corrections` has a file that corrects each upload, if any does.
fn reason_to_set_aside(file: Size, uploads: [Upload], corrections: [Int?]) -> Reason? {
  proved require file < uploads.size and corrections.size == uploads.size
  proved require every at, upload in uploads {
    if corrections[at] is some(correction) {
      0 <= correction < uploads.size and uploads[correction].corrects(upload)
    } else {
      every other in uploads { not other.corrects(upload) }
    }
  }

  claim (result is none) == is_usable(uploads[file], uploads)
  claim if result is some(reason) { rules_out(reason, uploads[file], uploads) }

  upload = uploads[file]
  if upload.file.defect is some(defect) and defect is :skipped(_) { return :defective(defect) }
  if corrections[file] is some(first) {
    return :superseded(kept_copy(uploads, first, at => uploads[at].corrects(upload)))
  }

  if upload.file.defect is some(defect) { return :defective(defect) }
  for first, other in uploads {
    if corrections[first] is none and upload.repeats(other) {
      return :repeats(
        kept_copy(uploads, first, at => corrections[at] is none and upload.repeats(uploads[at]))
      )
    }
  }

  none
}

// A reason names the copy that's kept, of those that `will_do`.
fn kept_copy(uploads: [Upload], first: Size, will_do: fn(Size) -> Bool) -> Size {
  proved require first < uploads.size
  claim result < uploads.size and (result == first or will_do(result))

  var kept = first
  for at, other in uploads {
    is_tie = other.name.sent_on == uploads[kept].name.sent_on
      and other.precedence() == uploads[kept].precedence()
    if not is_tie and uploads[kept].repeats(other) and will_do(at) { kept = at }
  }

  kept
}

// Says whether the file has anything to offer an item, whatever the other files are.
pub fn could_count(upload: Upload, client: Client, tax_year: Year) -> Bool {
  claim if suits_an_item(upload, client, tax_year) { result }

  upload.file.defect is none
    and not (documents_for(upload, client, tax_year).is_empty()
      and offers_of(upload, client).is_empty())
}

// A name that gives no year is taken to be for the right one.
fn documents_for(upload: Upload, client: Client, tax_year: Year) -> List<Size> {
  if upload.ruling is not none { return upload.documents }
  years = upload.name.document_years
  upload.documents.filter(
    item => years.is_empty() or years.has(client.documents[item].year else tax_year)
  )
}

fn offers_of(upload: Upload, client: Client) -> List<Offer> {
  claim are_offers_of(upload, client, result)

  is_exact = upload.ruling?.days is not none
  has_closing_date = is_exact or upload.reading().date()?.day_count() == 1
  upload.accounts.filter_map(account => {
    period = try usual_days(upload, client.accounts[account])
    closing = if has_closing_date { some(period.last) } else { none }
    Offer { account, period, closing, is_exact }
  })
}

// Returns the days that the file would cover, before it reaches back.
fn usual_days(upload: Upload, account: Account) -> Period? {
  claim result == match (upload.ruling?.days, upload.reading().dating) {
    (some(given), _) => some(given)
    (none, :dated(date)) => account.days_covered(date)
    else => none
  }

  upload.ruling?.days else account.days_covered(try upload.reading().date())
}

fn why_left_over(upload: Upload, placed: Placement, client: Client, tax_year: Year) -> Reason {
  claim result is :unmatched | :other_year | :undated | :spare
  claim if result is :undated { gives_no_period(upload, client) }

  if upload.documents.is_empty() and upload.accounts.is_empty() { return :unmatched }
  is_in_period = offers_of(upload, client).any(offer => {
    reaching_back(offer, placed.closings[offer.account]).period
      .overlaps(client.accounts[offer.account].required(tax_year))
  })

  is_undated =
    upload.accounts.any(account => lacks_period(upload, client.accounts[account], tax_year))

  // These are taken for statements, even if a document could have had them.
  is_statement = upload.reading().revision.is_doubtful or upload.is_corrected_quarter()
  if is_undated and is_statement { return :undated }
  if is_in_period or not documents_for(upload, client, tax_year).is_empty() { return :spare }
  if is_undated { :undated } else { :other_year }
}

// The file gives the account no period, though as far as its name says, it may be for the right
// year.
fn lacks_period(upload: Upload, account: Account, tax_year: Year) -> Bool {
  if usual_days(upload, account) is not none { return false }
  first_year = Date.from_day_number(account.required(tax_year).first).year
  name = upload.reading()
  name.years.is_empty()
    or name.years.any(year => year >= first_year)
    or (name.day_beside_year is some(day) and day.year >= first_year)
}
