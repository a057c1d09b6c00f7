const ann = Subscriber { client: ClientId(1), name: "top" }
const bo = Subscriber { client: ClientId(2), name: "rest" }

// Ann follows places 1 and 2, and Bo follows 3 and 4. Both are up to date.
fn sample() -> Board {
  var board =
    Board.of_best_sellers(Map.of_pairs([("cap", 40), ("mug", 30), ("pin", 20), ("scarf", 10)]))
  board.subscribe(ann, Places { first: 1, last: 2 })
  board.subscribe(bo, Places { first: 3, last: 4 })
  expect board.take_notice(ann) == [:arrival("cap", 1), :arrival("mug", 2)]
  expect board.take_notice(bo) == [:arrival("pin", 3), :arrival("scarf", 4)]
  board
}

fn Board.woken_by(edit self, item: Text, change: Int) -> List<ClientId> {
  var to_wake = Set<ClientId>()
  @add(item, change, edit to_wake)
  to_wake.keys()
}

test "only the clients whose places changed are woken" {
  var board = sample()
  expect board.woken_by("cap", 1) == []
  expect board.woken_by("shirt", 1) == []
  expect board.woken_by("scarf", 15) == [bo.client]
  expect board.take_notice(ann) == []
  expect board.take_notice(bo) == [:move("scarf", 4, 3), :move("pin", 3, 4)]
  expect board.woken_by("shirt", 99) == [ann.client, bo.client]
}

test "a change that's undone before its notice is taken leaves nothing to say" {
  var board = sample()
  expect board.woken_by("mug", 20) == [ann.client]
  expect board.woken_by("mug", -20) == []
  expect board.take_notice(ann) == []
}

test "units that enter as others leave make one change" {
  var board = sample(), to_wake = Set<ClientId>()
  board.roll(Map.of_pairs([("cap", 35)]), Map.of_pairs([("cap", 40), ("scarf", 10)]), edit to_wake)
  expect to_wake.keys() == [bo.client]
  expect board.take_notice(bo) == [:departure("scarf", 4)]
}

test "a client that has unsubscribed isn't woken" {
  var board = sample()
  board.unsubscribe(ann)
  expect board.woken_by("shirt", 99) == [bo.client]
  expect board.take_notice(ann) is none
}

test "new levels make one change, and wake only the clients whose places they reach" {
  var board = Board.of_shortages(Map.of_pairs([("cap", Level { left: 1, sold: 2 })]))
  board.subscribe(ann, Places { first: 1, last: 2 })
  board.subscribe(bo, Places { first: 3, last: 4 })
  expect board.take_notice(ann) == [:arrival("cap", 1)]

  var to_wake = Set<ClientId>()
  levels: Map<Text, Level> =
    Map.of_pairs([("cap", Level { left: 3, sold: 2 }), ("mug", Level { left: 0, sold: 0 })])
  board.set_levels(levels, edit to_wake)
  expect to_wake.keys() == [ann.client]
  expect board.take_notice(ann) == [:departure("cap", 1), :arrival("mug", 1)]
}
