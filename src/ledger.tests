import ./reports { Name, Quantity }

fn record(receipt: Name, zone: Name, item: Name, quantity: Quantity, time: Second) -> Record {
  Record {
    id: ReportId { stand: "s1", receipt },
    report: Report { kind: :sale, zone, item, quantity },
    time,
  }
}

fn sample() -> Ledger {
  var ledger = Ledger.new()
  ledger.add(record("1", "north", "cap", 1, 30))
  ledger.add(record("2", "north", "cap", 2, 10))
  ledger.add(record("3", "south", "cap", 4, 20))
  ledger.add(record("4", "north", "mug", 8, 20))
  ledger
}

fn Ledger.listed(self, area: Area, start: Int, end: Int) -> Text {
  @totals(area, Period { start, end }).map((item, units) => "{item}={units}").sorted().join(" ")
}

expect sample().listed(:stadium, 10, 31) == "cap=7 mug=8"
expect sample().listed(:stadium, 11, 30) == "cap=4 mug=8"
expect sample().listed(:stadium, 30, 10) == ""
expect sample().listed(:zone("north"), 10, 31) == "cap=3 mug=8"
expect sample().listed(:zone("east"), 10, 31) == ""

test "a void changes only the periods that its sale was in" {
  var ledger = sample()
  ledger.void(record("2", "north", "cap", 2, 10))
  expect ledger.listed(:stadium, 0, 15) == ""
  expect ledger.listed(:stadium, 15, 99) == "cap=5 mug=8"
}
