const caps = Shelf { zone: "north", item: "cap" }

fn sample() -> Flow {
  var flow = Flow.new()
  for (time, units) in [(30, 1), (10, 2), (20, 4), (10, 8)] { flow.add(caps, time, units) }

  flow
}

expect sample().total(caps, Period { start: 10, end: 31 }) == 15
expect sample().total(caps, Period { start: 11, end: 30 }) == 4
expect sample().total(Shelf { ..caps, zone: "south" }, Period { start: 10, end: 31 }) == 0

test "units that are all taken away leave nothing behind" {
  var flow = sample()
  flow.add(caps, 10, -2)
  expect flow.total(caps, Period { start: 10, end: 11 }) == 8

  for (time, units) in [(10, 8), (20, 4), (30, 1)] { flow.add(caps, time, -units) }
  expect flow.timelines.is_empty()
}
