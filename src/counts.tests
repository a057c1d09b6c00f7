const caps = Shelf { zone: "north", item: "cap" }

fn sample() -> Counts {
  var counts = Counts.new()
  for (time, quantity) in [(20, 7), (30, 0), (20, 5), (10, 1), (20, 5)] {
    counts.add(caps, Count { time, quantity }, 1)
  }

  counts.add(Shelf { zone: "north", item: "hat" }, Count { time: 5, quantity: 9 }, 1)
  counts.add(Shelf { zone: "south", item: "hat" }, Count { time: 1, quantity: 9 }, 1)
  counts
}

expect sample().latest(caps, 99, now: 30) == Count { time: 30, quantity: 0 }
expect sample().latest(caps, 10, now: 29) == Count { time: 20, quantity: 5 }
expect sample().latest(caps, 9, now: 29) is none

// The next shelf's counts aren't taken for this one's.
expect sample().latest(caps, 99, now: 9) is none
expect sample().latest(Shelf { zone: "north", item: "hat" }, 99, now: 4) is none

test "a count that was reported twice stands until both are taken away" {
  var counts = sample()
  for quantity in [5, 7] {
    counts.add(caps, Count { time: 20, quantity: 5 }, -1)
    expect counts.latest(caps, 99, now: 29) == Count { time: 20, quantity }
  }
}
