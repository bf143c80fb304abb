// Each account needs days 1 to 60. A file is its first day, its closing date and its accounts.
fn placed(files: [(Int, Int, List<Size>)]) -> List<(Size, Int)?> {
  offers = files.map(((first, last, accounts)) => {
    accounts.map(account => Offer { account, period: Period { first, last }, closing: last })
  })

  place_statements(offers, [Period { first: 1, last: 60 }; 2]).taken
    .map(chosen => chosen.map(offer => (offer.account, Int(offer.period.first))))
}

test "a statement counts if only the days that it reaches back over are required" {
  expect placed([(30, 59, [0]), (61, 90, [0])]) == [(0, 30), (0, 60)]
  expect placed([(61, 90, [0, 1]), (30, 59, [1])]) == [(1, 60), (1, 30)]
}

test "a file that counts for another account gives no closing date" {
  expect placed([(1, 28, [0, 1]), (31, 60, [1])]) == [(0, 1), (1, 31)]
  expect placed([(1, 28, [0]), (6, 35, [0, 1]), (31, 60, [0])]) == [(0, 1), (1, 6), (0, 29)]
  expect placed([(61, 90, [1, 0]), (30, 59, [0, 1])]) == [(0, 60), (0, 30)]
}

test "an ambiguous statement isn't spent on days that another one reaches back over" {
  expect placed([(60, 89, [0, 1]), (30, 59, [0]), (61, 90, [0])]) == [(1, 60), (0, 30), (0, 60)]
}
