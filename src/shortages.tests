// Each item comes with what it has left and what it has sold.
fn shortages_of(levels: [(Text, Int, ShelfUnits)]) -> Shortages {
  var shortages = Shortages.new()
  for (item, left, sold) in levels { shortages.set(item, Level { left, sold }) }

  shortages
}

expect shortages_of([]).top(3) == []
expect shortages_of([("cap", 1, 2), ("mug", 2, 9), ("pin", 3, 3)]).top(2) == ["mug", "cap"]
expect shortages_of([("cap", 3, 3), ("mug", 4, 3), ("pin", 1, 0)]).top(9) == ["cap"]
expect shortages_of([("cap", 1, 9), ("mug", 1, 2), ("cap", 2, 2)]).top(9) == ["mug", "cap"]

test "less than nothing counts as nothing, which comes first even with no sales" {
  levels: List<(Text, Int, ShelfUnits)> = [
    ("cap", 1, 999),
    ("hat", 0, 0),
    ("mug", -9, 1),
    ("pin", 0, 2),
  ]
  expect shortages_of(levels).top(9) == ["pin", "mug", "hat", "cap"]
}

test "ties go to the larger sales, and then by name, whichever came first" {
  levels: List<(Text, Int, ShelfUnits)> = [("z", 3, 9), ("Z", 1, 3), ("a-10", 1, 3), ("a-9", 1, 3)]
  expect shortages_of(each(levels, levels.reversed())).top(9) == ["z", "Z", "a-10", "a-9"]
}

test "shares are compared exactly, even where floats couldn't tell them apart" {
  most = 1_000_000_000_000
  expect shortages_of([("a", most - 1, most), ("b", most - 2, most - 1)]).top(2) == ["b", "a"]
}

test "an item that's restocked, or whose stock is no longer known, leaves nothing behind" {
  var shortages = shortages_of([("cap", 1, 2)])
  shortages.set("cap", Level { left: each(some(3), none), sold: 2 })
  expect shortages.top(3) == [] and shortages.item_count() == 0
}
