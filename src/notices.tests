fn changes_between(before: Str, after: Str, first: Place, last: Place) -> List<Change> {
  var view = View.new(Places { first, last })
  _ = view.catch_up(before.words().map(word => Text(word)))
  view.catch_up(after.words().map(word => Text(word)))
}

expect changes_between("", "cap mug", 1, 3) == [:arrival("cap", 1), :arrival("mug", 2)]
expect changes_between("cap mug", "cap", 1, 3) == [:departure("mug", 2)]

expect changes_between("cap mug pin", "pin mug cap", 1, 3)
  == [:move("pin", 3, 1), :move("cap", 1, 3)]

expect changes_between("cap mug pin", "shirt cap mug pin", 1, 3)
  == [:departure("pin", 3), :arrival("shirt", 1), :move("cap", 1, 2), :move("mug", 2, 3)]

test "an item that climbs out of a runner's places departs from them" {
  expect changes_between("cap mug pin", "mug cap pin", 2, 3)
    == [:departure("mug", 2), :arrival("cap", 2)]
}

test "changes above and below a runner's places aren't mentioned" {
  expect changes_between("a b c d e", "b a c e d", 3, 3) == []
  expect changes_between("a b", "b a", 3, 5) == []
}
