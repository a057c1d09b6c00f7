fn tally_of(changes: [(Text, Int)]) -> Tally {
  var tally = Tally.new()
  for (item, change) in changes {
    if not (0 <= tally.units_of(item) + change <= max_tally_units) {
      panic("a total is out of range")
    }

    tally.add(item, change)
  }

  tally
}

expect tally_of([]).top(3) == []
expect tally_of([("cap", 1), ("mug", 3), ("scarf", 2)]).top(2) == ["mug", "scarf"]
expect tally_of([("cap", 2), ("mug", 3), ("cap", 2)]).top(9) == ["cap", "mug"]
expect tally_of([("cap", 5), ("mug", 3), ("cap", -3)]).top(9) == ["mug", "cap"]

test "ties go by the bytes of the names, whichever sold first" {
  names: List<Text> = ["Z", "a", "shirt-10", "shirt-9"]
  arrivals = each(names, names.reversed())
  expect tally_of(arrivals.map(name => (name, 1))).top(4) == names
}

test "an item whose units are all taken away leaves nothing behind" {
  tally = tally_of([("cap", 2), ("cap", -2)])
  expect tally.top(3) == []
  expect tally.units.is_empty()
}
