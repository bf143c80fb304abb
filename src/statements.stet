// Shares statements out among the accounts that they match. Files and accounts go by their
// positions.
import time { DayNumber }
import ./periods { Period, includes, without }

// The days that a file would cover, if it went to this account, and its closing date, if it has
// one.
pub data Offer {
  account: Size,
  period: Period,
  closing: DayNumber? = none,
  is_exact: Bool = false,  // A decision gave its days, so it never reaches back.
}

// Returns the offer that's taken from each file, or none if the file would add no day. Earlier
// files go first, but one that could help several accounts waits while any other is clear-cut.
pub fn share_out(offers: [List<Offer>], required: [Period]) -> List<Offer?> {
  require offers.all(choices => choices.all(offer => offer.account < required.size))
  claim result.size == offers.size
  claim every file, chosen in result {
    if chosen is some(offer) { offers[file].has(offer) }
  }

  var taken: List<Offer?> = List.filled(offers.size, none)
  var gaps: List<List<Period>> = required.map(period => [period])
  var waiting = List.filled_by(offers.size, file => Size(file))
  while not waiting.is_empty() {
    var undecided = List<Size>()
    for file in waiting {
      match offers[file].filter(offer => offer.new_days(gaps) > 0) {
        [] => {}
        [only] => {
          taken[file] = only
          gaps[only.account] = without(gaps[only.account], only.period)
        }
        else => undecided.push(file)
      }
    }

    if undecided.size == waiting.size {
      file = undecided.remove(0)
      best = best_guess(offers[file], undecided, offers, gaps)
      taken[file] = best
      gaps[best.account] = without(gaps[best.account], best.period)
    }

    waiting = undecided
  }

  taken
}

// Picks the account that gains the most days, and then the one that the fewest other files can
// help.
fn best_guess(
  choices: [Offer],
  others: [Size],
  offers: [List<Offer>],
  gaps: [List<Period>],
) -> Offer {
  claim choices.has(result)

  choices.min_by(offer => {
    (
      -offer.new_days(gaps),
      others.count(file => offers[file].any(rival => rival.competes_with(offer))),
    )
  }) else panic("an undecided file has offers")
}

fn Offer.competes_with(self, other: Offer) -> Bool {
  @account == other.account and @period.overlaps(other.period)
}

pub fn Offer.new_days(self, gaps: [List<Period>]) -> Int {
  claim if result <= 0 {
    every day: Int { not (@period.has(day) and includes(gaps[@account], day)) }
  }

  gaps[@account].sum(gap => @period.days_in_common(gap))
}
