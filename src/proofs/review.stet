// Lemmas that carry what ./uploads and ./closings prove over to all of a client's files.
part of review

proof fn one_copy_is_usable(uploads: [Upload]) {
  claim every upload in uploads {
    every other in uploads {
      if upload.is_copy_of(other) and upload.file.path != other.file.path {
        not (is_usable(upload, uploads) and is_usable(other, uploads))
      }
    }
  }
}

proof fn reach_is_right(
  review: Review,
  client: Client,
  file: Size,
  offers: [Offer],
  closings: [DayNumber],
  longer: Offer,
) {
  require file < review.uploads.size and review.outcomes.size == review.uploads.size
  require are_offers_of(review.uploads[file], client, offers)
  require any offer in offers { is_reach_of(offer, closings, longer) }
  require every day: DayNumber {
    closings.has(day) == closes_on(review, client, longer.account, day)
  }

  claim starts_rightly(review, file, longer, client)

  prove every day: Int {
    if closes_on(review, client, longer.account, day) {
      any each in closings { each == day }
    }
  }
}

proof fn run_has_no_gap(
  review: Review,
  client: Client,
  account: Size,
  file: Size,
  offers: [List<Offer>],
  placed: Placement,
  required: [Period],
) {
  require file < review.uploads.size and review.outcomes.size == review.uploads.size
  require offers.size == review.uploads.size and placed.taken.size == offers.size
  require account < client.accounts.size and review.gaps.size == client.accounts.size
  require required.size == client.accounts.size and placed.closings.size == required.size
  require every choices in offers {
    every offer in choices { offer.account < required.size }
  }

  require every day: DayNumber {
    placed.closings[account].has(day) == closes_on(review, client, account, day)
  }

  require every day: Int {
    if includes(review.gaps[account], day) {
      required[account].has(day) and not is_taken(placed.taken, account, day)
    }
  }

  require every day: Int {
    if has_closing(review.uploads[file], review.outcomes[file], client, account, day) {
      are_offers_of(review.uploads[file], client, offers[file])
        and gives_closing(offers[file], placed.taken[file], account, day)
    }
  }

  require if placed.taken[file] is some(longer) {
    any offer in offers[file] { is_reach_of(offer, placed.closings[offer.account], longer) }
  }

  require is_settled(offers, placed, required)
  claim leaves_no_gap(review, client, account, file, review.gaps[account])

  upload = review.uploads[file]
  usual = usual_days(upload, client.accounts[account]) else return
  if not has_closing(upload, review.outcomes[file], client, account, usual.last) { return }
  offer = offers[file].first_where(each => each.account == account) else return
  longer = placed.taken[file] else reaching_back(offer, placed.closings[account])
  reach_is_right(review, client, file, offers[file], placed.closings[account], longer)
  prove adds_nothing(longer, placed.taken, required)
}
