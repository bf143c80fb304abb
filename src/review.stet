// Decides what each of a client's files is used for, and so what's still missing.
import time { Date }
import ./checklist { Account, Client }
import ./matching { all_fit, are_distinct, fill_most, filled_count }
import ./periods { Period, are_apart, gaps_in, includes }
import ./statements { Offer, share_out }
import ./uploads { Defect, Upload }
import ./words { Year }

// Each file has one outcome, so it can't count for two items.
pub type Outcome = fills(document: Size) | covers(Offer) | unused(Reason)

pub type Reason =
  | superseded(by: Size)
  | repeats(Size)
  | defective(Defect)
  | unmatched
  | other_year
  | undated  // It matches an account, but its name gives no period.
  | spare    // Other files have filled what it matches.

// Files, documents and accounts go by their positions.
pub data Review {
  uploads: List<Upload>,
  outcomes: List<Outcome>,   // One for each upload.
  holders: List<Size?>,      // The upload that fills each document.
  gaps: List<List<Period>>,  // What each account lacks.
}

pub fn review(client: Client, tax_year: Year, uploads: [Upload]) -> Review {
  claim is_permutation(result.uploads, uploads) and result.outcomes.size == uploads.size
  claim result.holders.size == client.documents.size and result.gaps.size == client.accounts.size

  // A document is filled by just the file whose one outcome is to fill it.
  claim every document, holder in result.holders {
    every file, outcome in result.outcomes {
      (holder == file) == (outcome is :fills(item) and item == document)
    }
  }

  claim every holder in result.holders {
    if holder is some(file) { file < uploads.size }
  }

  // An account's gaps are exactly its required days that none of its own statements covers.
  claim every account, gaps in result.gaps {
    are_apart(gaps) and every day: Int {
      includes(gaps, day)
        == (client.accounts[account].required(tax_year).has(day)
          and not is_covered(result.outcomes, account, day))
    }
  }

  // A file that's used is whole, has no correction, and fits what it's used for.
  claim every file, upload in result.uploads {
    match result.outcomes[file] {
      :fills(document) =>
        is_current(upload, result.uploads) and fits(upload, document, client, tax_year)
      :covers(offer) => is_current(upload, result.uploads) and is_offer_of(upload, offer, client)
      :unused(_) => true
    }
  }

  // No other choice of files fills more documents.
  claim every rival: List<Size?> {
    if is_allowed(rival, result.uploads, client, tax_year) {
      filled_count(rival) <= filled_count(result.holders)
    }
  }

  sorted = by_preference(uploads)
  set_aside = reasons_to_set_aside(sorted, tax_year)

  options = List.filled_by(sorted.size, file => {
    if set_aside[file] is none { documents_for(sorted[file], client, tax_year) } else { [] }
  })

  holders = fill_most(options, client.documents.size)

  offers = List.filled_by(sorted.size, file => {
    if set_aside[file] is none and not holders.has(file) {
      offers_of(sorted[file], client)
    } else {
      []
    }
  })

  required = client.accounts.map(account => account.required(tax_year))
  taken = share_out(offers, required)

  outcomes = List.filled_by(sorted.size, file => {
    if holders.find(file) is some(document) { return Outcome.fills(document) }
    if taken[file] is some(offer) { return Outcome.covers(offer) }
    Outcome.unused(set_aside[file] else why_left_over(sorted[file], client, tax_year))
  })

  gaps = List.filled_by(required.size, account => {
    gaps_in(required[account], periods_for(outcomes, account))
  })

  Review { uploads: sorted, outcomes, holders, gaps }
}

spec fn is_current(upload: Upload, uploads: [Upload]) -> Bool {
  upload.file.defect is none and every other in uploads { not other.corrects(upload) }
}

spec fn fits(upload: Upload, document: Size, client: Client, tax_year: Year) -> Bool {
  document < client.documents.size
    and upload.documents.has(document)
    and (upload.name.years.is_empty()
      or upload.name.years.has(client.documents[document].year else tax_year))
}

spec fn is_offer_of(upload: Upload, offer: Offer, client: Client) -> Bool {
  offer.account < client.accounts.size
    and upload.accounts.has(offer.account)
    and upload.name.dating is :dated(date)
    and client.accounts[offer.account].days_covered(date) == offer.period
}

// Gives documents files of their own, which fit them, are current and aren't second copies.
spec fn is_allowed(holders: [Size?], uploads: [Upload], client: Client, tax_year: Year) -> Bool {
  holders.size == client.documents.size
    and are_distinct(holders)
    and every document, holder in holders {
      if holder is some(file) {
        file < uploads.size
          and fits(uploads[file], document, client, tax_year)
          and is_current(uploads[file], uploads)
          and every other in uploads { not uploads[file].repeats(other, tax_year) }
      }
    }
}

spec fn is_covered(outcomes: [Outcome], account: Int, day: Int) -> Bool {
  any outcome in outcomes {
    outcome is :covers(offer) and offer.account == account and offer.period.has(day)
  }
}

fn periods_for(outcomes: [Outcome], account: Size) -> List<Period> {
  claim every day: Int { includes(result, day) == is_covered(outcomes, account, day) }

  outcomes.filter_map(outcome => {
    if outcome is :covers(offer) and offer.account == account { offer.period } else { none }
  })
}

// Statements come last, so that a document only takes one if nothing else will do. Then later
// revisions come first, and files that fewer accounts could claim.
fn by_preference(uploads: [Upload]) -> List<Upload> {
  claim is_permutation(result, uploads)

  var sorted = uploads.sorted_by(upload => {
    (
      upload.accounts.size,
      -(upload.date()?.day_count() else 0),
      upload.file.path.size,
      upload.file.path[..],
    )
  })

  sorted.sort_with((a, b) => a.name.revision.rank() > b.name.revision.rank())
  sorted.sort_by(upload => not upload.accounts.is_empty() and upload.date() is not none)
  sorted
}

fn reasons_to_set_aside(uploads: [Upload], tax_year: Year) -> List<Reason?> {
  claim result.size == uploads.size
  claim every file, upload in uploads {
    if result[file] is none { is_current(upload, uploads) }
  }

  claim every file, upload in uploads {
    if result[file] is not none and is_current(upload, uploads) {
      any other in uploads { upload.repeats(other, tax_year) }
    }
  }

  corrections = uploads.map(upload => uploads.find_where(other => other.corrects(upload)))
  List.filled_by(uploads.size, file => {
    if corrections[file] is some(correction) { return Reason.superseded(correction) }
    if uploads[file].file.defect is some(defect) { return Reason.defective(defect) }
    for at, other in uploads {
      if corrections[at] is none and uploads[file].repeats(other, tax_year) {
        return Reason.repeats(at)
      }
    }

    none
  })
}

// A name that gives no year is taken to be for the right one.
fn documents_for(upload: Upload, client: Client, tax_year: Year) -> List<Size> {
  years = upload.name.years
  upload.documents.filter(
    item => years.is_empty() or years.has(client.documents[item].year else tax_year)
  )
}

fn offers_of(upload: Upload, client: Client) -> List<Offer> {
  date = upload.date() else return []
  upload.accounts.filter_map(account => {
    Offer { account, period: try client.accounts[account].days_covered(date) }
  })
}

fn why_left_over(upload: Upload, client: Client, tax_year: Year) -> Reason {
  if upload.documents.is_empty() and upload.accounts.is_empty() { return :unmatched }
  is_in_period = offers_of(upload, client).any(offer => {
    offer.period.overlaps(client.accounts[offer.account].required(tax_year))
  })

  if is_in_period or not documents_for(upload, client, tax_year).is_empty() { return :spare }
  if upload.accounts.any(account => lacks_period(upload, client.accounts[account], tax_year)) {
    :undated
  } else {
    :other_year
  }
}

// The file gives the account no period, though as far as its name says, it may be for the right
// year.
fn lacks_period(upload: Upload, account: Account, tax_year: Year) -> Bool {
  if upload.date() is some(date) and account.days_covered(date) is not none { return false }
  first_year = Date.from_day_number(account.required(tax_year).first).year
  upload.name.years.is_empty() or upload.name.years.any(year => year >= first_year)
}
