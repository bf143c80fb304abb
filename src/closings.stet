// Banks don't close on the same day of each month, so a statement reaches back a few days to meet
// the one before it. Files and accounts go by their positions.
import time { DayNumber }
import ./periods { Period, includes, without }
import ./statements { Offer, share_out }

// Any more days than this between two statements may belong to one that's missing.
const max_days_between = 7

pub data Placement {
  taken: List<Offer?>,              // What each file counts for, as far back as it reaches.
  closings: List<List<DayNumber>>,  // Each account's closing dates.
}

// Gives statements to accounts. How far one reaches depends on where the earlier ones went, so one
// that's only needed for those days is placed after the rest, the earliest first.
pub fn place_statements(offers: [List<Offer>], required: [Period]) -> Placement {
  claim result.taken.size == offers.size and result.closings.size == required.size
  claim every file, chosen in result.taken {
    if chosen is some(longer) {
      any offer in offers[file] { is_reach_of(offer, result.closings[offer.account], longer) }
    }
  }

  claim every account, days in result.closings {
    every day: DayNumber {
      days.has(day) == is_closing(offers, result.taken, account, day)
    }
  }

  // A file is only left over if it would add no day.
  claim is_settled(offers, result, required)

  shared = share_out(with_sure_days(offers, required.size), required)
  var chosen = List.filled_by(offers.size, file => {
    offers[file].first_where(offer => offer.account == shared[file]?.account)
  })

  loop {
    invariant every file, each in chosen {
      if each is some(offer) { offers[file].has(offer) }
    }

    closings = closing_dates(offers, chosen, required.size)
    taken = chosen.map(each => each.map(offer => reaching_back(offer, closings[offer.account])))
    placement = Placement { taken, closings }
    (file, offer) = earliest_needed(offers, placement, required) else return placement
    chosen[file] = offer
  }
}

// Starts a statement just after the previous of these closing dates, if that's near enough.
pub fn reaching_back(offer: Offer, closings: [DayNumber]) -> Offer {
  claim is_reach_of(offer, closings, result)

  if offer.is_exact { return offer }
  closing = offer.closing else return offer
  previous = closings.filter(day => day < closing).max() else return offer
  if not (1 <= offer.period.first - previous - 1 <= max_days_between) { return offer }
  Offer { ..offer, period: Period { first: previous + 1, last: offer.period.last } }
}

pub spec fn is_reach_of(offer: Offer, closings: [DayNumber], longer: Offer) -> Bool {
  longer.account == offer.account
    and longer.period.last == offer.period.last
    and (longer.period.first == offer.period.first or any day in closings {
      is_near(offer, closings, day) and longer.period.first == day + 1
    })
    and every day in closings {
      if is_near(offer, closings, day) { longer.period.first == day + 1 }
    }
}

spec fn is_near(offer: Offer, closings: [DayNumber], day: Int) -> Bool {
  not offer.is_exact
    and offer.closing is some(closing)
    and day < closing
    and 1 <= offer.period.first - day - 1 <= 7
    and every other in closings { not (day < other < closing) }
}

pub spec fn is_settled(offers: [List<Offer>], placement: Placement, required: [Period]) -> Bool {
  every file, choices in offers {
    if placement.taken[file] is none {
      every offer in choices {
        adds_nothing(
          reaching_back(offer, placement.closings[offer.account]),
          placement.taken,
          required,
        )
      }
    }
  }
}

pub spec fn adds_nothing(offer: Offer, taken: [Offer?], required: [Period]) -> Bool {
  every day: Int {
    if offer.period.has(day) and required[offer.account].has(day) {
      is_taken(taken, offer.account, day)
    }
  }
}

pub spec fn is_taken(taken: [Offer?], account: Int, day: Int) -> Bool {
  any chosen in taken {
    chosen is some(offer) and offer.account == account and offer.period.has(day)
  }
}

// Some file closes on this day, and doesn't count for another account.
pub spec fn is_closing(offers: [List<Offer>], taken: [Offer?], account: Int, day: Int) -> Bool {
  any file, choices in offers { gives_closing(choices, taken[file], account, day) }
}

pub spec fn gives_closing(choices: [Offer], taken: Offer?, account: Int, day: Int) -> Bool {
  (taken is none or taken is some(chosen) and chosen.account == account) and any offer in choices {
    offer.account == account and offer.closing is some(closing) and closing == day
  }
}

fn closing_dates(
  offers: [List<Offer>],
  taken: [Offer?],
  account_count: Size,
) -> List<List<DayNumber>> {
  require taken.size == offers.size
  claim result.size == account_count
  claim every account, days in result {
    every day: DayNumber { days.has(day) == is_closing(offers, taken, account, day) }
  }

  var closings = List.filled(account_count, List<DayNumber>())
  for file, choices in offers {
    for at, offer in choices {
      invariant every account, days in closings {
        every day: DayNumber {
          days.has(day)
            == (is_closing(offers[..file], taken, account, day)
              or gives_closing(choices[..at], taken[file], account, day))
        }
      }

      is_elsewhere = taken[file] is some(chosen) and chosen.account != offer.account
      if not is_elsewhere and offer.closing is some(day) { closings[offer.account].push(day) }
    }
  }

  closings
}

// Files that match just one account reach back to each other wherever the rest go. So the rest
// mustn't be spent on the days between them.
fn with_sure_days(offers: [List<Offer>], account_count: Size) -> List<List<Offer>> {
  sole = offers.map(choices => if choices.size == 1 { copy choices } else { [] })
  closings = closing_dates(sole, List.filled(offers.size, none), account_count)
  offers.map(choices => {
    [only] = choices else return copy choices
    [reaching_back(only, closings[only.account])]
  })
}

// Returns a file that's left over though it would add a day, and the offer that adds the most.
fn earliest_needed(
  offers: [List<Offer>],
  placement: Placement,
  required: [Period],
) -> (Size, Offer)? {
  claim if result is some((file, offer)) { file < offers.size and offers[file].has(offer) }
  claim if result is none { is_settled(offers, placement, required) }

  var gaps: List<List<Period>> = required.map(period => [period])
  for at, chosen in placement.taken {
    invariant every account, left in gaps {
      every day: Int {
        includes(left, day)
          == (required[account].has(day) and not is_taken(placement.taken[..at], account, day))
      }
    }

    if chosen is some(offer) {
      gaps[offer.account] = without(gaps[offer.account], offer.period)
    }
  }

  var needed = List<(Size, Offer, Int)>()
  for file, choices in offers {
    invariant if needed.is_empty() { is_settled(offers[..file], placement, required) }

    if placement.taken[file] is not none { continue }
    for at, offer in choices {
      invariant if needed.is_empty() {
        is_settled(offers[..file], placement, required) and every earlier in choices[..at] {
          adds_nothing(
            reaching_back(earlier, placement.closings[earlier.account]),
            placement.taken,
            required,
          )
        }
      }

      days = reaching_back(offer, placement.closings[offer.account]).new_days(gaps)
      if days > 0 { needed.push((file, offer, days)) }
    }
  }

  (file, offer, _) = try needed.min_by(((_, offer, days)) => (offer.period.last, -days))
  (file, offer)
}
