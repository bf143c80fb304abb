type Item = Size where it < 4
type Files = List<List<Item>> where it.size <= 6

test "a file moves along a chain to make room" {
  expect fill_most([[0, 1], [1, 2], [0]], 3) == [2, 0, 1]
}

test "the earlier file and the earlier item win a tie" {
  expect fill_most([[0], [0]], 1) == [0]
  expect fill_most([[0, 1]], 2) == [0, none]
  expect fill_most([[0, 1], [0, 1]], 2) == [0, 1]
}

test "there may be no files or no items" {
  expect fill_most([], 2) == [none, none]
  expect fill_most([[], []], 0) == []
}

// Tries every way to give each of these files an item of its own.
fn can_place_all(files: [List<Size>], taken: List<Size>) -> Bool {
  items = files.first() else return true
  items.any(item => not taken.has(item) and can_place_all(files[1..], taken + [item]))
}

test "a file is used whenever it fits in beside the earlier ones" (files: Files) {
  options: List<List<Size>> = files.map(items => items.map(item => Size(item)))
  holders = fill_most(options, 4)
  var used = List<List<Size>>()
  for file, items in options {
    fits = can_place_all(used + [items], [])
    expect holders.has(file) == fits
    if fits { used.push(items) }
  }
}
