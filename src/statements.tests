import ./periods { gaps_in }

// Every account needs days 1 to 6. A file is its first day, its last day and its accounts.
fn offers_of(files: [(Int, Int, List<Size>)]) -> List<List<Offer>> {
  files.map(((first, last, accounts)) => {
    accounts.map(account => Offer { account, period: Period { first, last } })
  })
}

const required = Period { first: 1, last: 6 }

fn accounts_for(files: [(Int, Int, List<Size>)]) -> List<Size?> {
  share_out(offers_of(files), [required; 3]).map(taken => taken?.account)
}

test "a statement that adds no day isn't taken" {
  expect accounts_for([(1, 3, [0]), (2, 2, [0]), (3, 4, [0]), (7, 9, [0]), (5, 5, [])])
    == [0, none, 0, none, none]
}

test "an ambiguous statement goes to the account that lacks it" {
  expect accounts_for([(1, 1, [0, 1]), (1, 3, [0])]) == [1, 0]
  expect accounts_for([(1, 3, [0, 1]), (1, 1, [0])]) == [1, 0]
  expect accounts_for([(1, 1, [0, 1]), (1, 1, [0, 2]), (1, 1, [0, 2])]) == [1, 0, 2]
}

test "a statement that two accounts lack goes to one" {
  expect accounts_for([(1, 6, [0, 1])]) == [0]
}

type Day = Int where 0 <= it <= 7
type Account = Size where it < 3

test "no statement is left over while it could fill a gap" (
  files: List<(Day, Day, List<Account>)>,
) {
  offers = offers_of(files.map(((a, b, accounts)) => {
    (Int(min(a, b)), Int(max(a, b)), accounts.map(account => Size(account)))
  }))

  taken = share_out(offers, [required; 3])
  for file, choices in offers {
    if taken[file] is not none { continue }
    for offer in choices {
      covered = taken.filter_map(each => each).filter(other => other.account == offer.account)
      gaps = gaps_in(required, covered.map(other => other.period))
      expect not gaps.any(gap => gap.overlaps(offer.period))
    }
  }
}
