// Shares files out among single-document items, so that as many items as possible are filled. This
// is Kuhn's algorithm for a maximum matching.
//
// Files and items go by their positions. `options[file]` lists the items that a file could fill,
// and `holders[item]` is the file that fills an item.

pub spec fn are_below(options: [List<Size>], item_count: Int) -> Bool {
  every items in options {
    every item in items { item < item_count }
  }
}

// Every item that's filled has a file that fits it.
pub spec fn all_fit(options: [List<Size>], holders: [Size?]) -> Bool {
  every item, holder in holders {
    if holder is some(file) { file < options.size and options[file].has(item) }
  }
}

// No file fills two items.
pub spec fn are_distinct(holders: [Size?]) -> Bool {
  every i in 0..holders.size {
    every j in 0..i { holders[i] is none or holders[i] != holders[j] }
  }
}

pub spec fn filled_count(holders: [Size?]) -> Int { holders.count(holder => holder is not none) }

spec fn items_held(holders: [Size?], file: Size) -> Int { holders.count(holder => holder == file) }

spec fn all_marked(items: [Size], marks: [Bool]) -> Bool {
  every item in items { item < marks.size and marks[item] }
}

// The item is filled by a file that has nowhere to go but to other marked items.
spec fn is_stuck(options: [List<Size>], holder: Size?, marks: [Bool]) -> Bool {
  holder is some(file) and file < options.size and all_marked(options[file], marks)
}

// Returns the file that fills each item. A file is only left out if using it would mean leaving
// out an earlier one.
pub fn fill_most(options: [List<Size>], item_count: Size) -> List<Size?> {
  require options.all(items => items.all(item => item < item_count))
  claim result.size == item_count and all_fit(options, result) and are_distinct(result)
  claim every rival: List<Size?> {
    if rival.size == item_count and all_fit(options, rival) and are_distinct(rival) {
      filled_count(rival) <= filled_count(result)
    }
  }

  // A file that fits just one item never loses it to a later file.
  claim every file, items in options {
    if items.size == 1 { result[items[0]] is some(holder) and holder <= file }
  }

  var holders: List<Size?> = List.filled(item_count, none)

  // Items that no later search could free.
  var is_settled = List.filled(item_count, false)
  for file in 0..options.size {
    invariant every other: Size { items_held(holders, other) <= Int(other < file) }

    // A settled item is held by a file that could only move to other settled items.
    invariant every item in 0..item_count {
      if is_settled[item] { is_stuck(options, holders[item], is_settled) }
    }

    // A file is only left out if all of its items are settled.
    invariant every other in 0..file {
      items_held(holders, other) > 0 or all_marked(options[other], is_settled)
    }

    invariant every other in 0..file {
      items_held(holders, other) > 0
        or every item in options[other] { holders[item] is some(holder) and holder < other }
    }

    prove every holder in holders {
      if holder is some(other) { other < file }
    }

    var is_tried = copy is_settled
    if not place(file, options, edit holders, edit is_tried) { is_settled = is_tried }
  }

  prove every rival: List<Size?> {
    if rival.size == item_count and all_fit(options, rival) and are_distinct(rival) {
      filled_count(rival) <= filled_count(holders)
    }
  } by {
    if rival.size == item_count and all_fit(options, rival) and are_distinct(rival) {
      no_rival_fills_more(options, holders, is_settled, rival)
    }
  }

  holders
}

// Finds the file an item that hasn't been tried, moving other files along if it has to.
fn place(
  file: Size,
  options: [List<Size>],
  edit holders: List<Size?>,
  edit is_tried: List<Bool>,
) -> Bool {
  proved require file < options.size and is_tried.size == holders.size
  proved require are_below(options, holders.size) and all_fit(options, holders)
  claim holders.size == old holders.size and is_tried.size == holders.size
  claim all_fit(options, holders)
  claim every item in 0..holders.size {
    if (old is_tried)[item] { is_tried[item] and holders[item] == (old holders)[item] }
  }

  claim if result {
    every other: Size {
      items_held(holders, other) == items_held(old holders, other) + Int(other == file)
    }
  }

  claim if not result {
    holders == old holders and all_marked(options[file], is_tried)
  }

  claim if not result {
    every item in 0..holders.size {
      if is_tried[item] and not (old is_tried)[item] { is_stuck(options, holders[item], is_tried) }
    }
  }

  // A free item comes first, so that no file moves without need.
  if options[file].first_where(item => holders[item] is none and not is_tried[item]) is some(free) {
    holders[free] = file
    return true
  }

  for item in options[file] {
    invariant holders == old holders and is_tried.size == holders.size
    invariant every other in 0..holders.size {
      if (old is_tried)[other] {
        is_tried[other]
      } else if is_tried[other] {
        holders[other] is some(held) and every next in options[held] { is_tried[next] }
      }
    }

    if is_tried[item] { continue }
    is_tried[item] = true
    holder = holders[item] else panic("no untried item is free")
    if place(holder, options, edit holders, edit is_tried) {
      holders[item] = file
      return true
    }
  }

  false
}

spec fn filled_items(holders: [Size?], end: Int) -> [Int] {
  claim every item in result {
    0 <= item < end and item < holders.size and holders[item] is not none
  }

  claim every item in 0..holders.size {
    if item < end <= holders.size and holders[item] is not none { result.has(item) }
  }

  claim every i in 0..result.size {
    every j in 0..i { result[j] < result[i] }
  }

  claim if 0 <= end <= holders.size { result.size == filled_count(holders[..end]) }

  if end <= 0 or end > holders.size { return [] }
  filled_items(holders, end - 1) + if holders[end - 1] is none { [] } else { [end - 1] }
}

// Pairs an item that the rival fills with one that we fill: the same item if it's settled, and
// otherwise the one that we gave the rival's file.
spec fn counterpart(holders: [Size?], is_settled: [Bool], rival: [Size?], item: Int) -> Int {
  if item < 0 or item >= rival.size or item >= is_settled.size or is_settled[item] { return item }
  holders.find(rival[item]) else item
}

// König's argument: no two of the rival's items have the same counterpart.
proof fn no_rival_fills_more(
  options: [List<Size>],
  holders: [Size?],
  is_settled: [Bool],
  rival: [Size?],
) {
  require rival.size == holders.size and is_settled.size == holders.size
  require all_fit(options, rival) and are_distinct(rival)
  require every item in 0..holders.size {
    if is_settled[item] { is_stuck(options, holders[item], is_settled) }
  }

  require every file in 0..options.size {
    items_held(holders, file) > 0 or all_marked(options[file], is_settled)
  }

  claim filled_count(rival) <= filled_count(holders)

  prove every item in 0..rival.size {
    if rival[item] is not none and not is_settled[item] {
      ours = counterpart(holders, is_settled, rival, item)
      0 <= ours < holders.size and holders[ours] == rival[item] and not is_settled[ours]
    }
  }

  pigeonhole(
    filled_items(rival, rival.size),
    item => counterpart(holders, is_settled, rival, item),
    filled_items(holders, holders.size),
  )
}
