import ./reports { Quantity }

type Item = cap | mug | pin
type SecondsAhead = Int where -2 <= it <= 2
data Sale { item: Item, quantity: Quantity, ahead: SecondsAhead } where quantity > 0

fn memory_kept_for(sales: [Sale]) -> Int {
  var hub = new()
  scope = Scope { subject: :best_sellers(:stadium), window: 2 }
  hub.subscribe(
    scope,
    Subscriber { client: ClientId(1), name: "top" },
    Places { first: 1, last: 2 },
  )
  for number, Sale { item, quantity, ahead } in sales {
    report = Report { kind: :sale, zone: "north", item: item.name, quantity }
    hub.publish(ReportId { stand: "s", receipt: "{number}" }, report, hub.now() + ahead, true)
  }

  hub.memory_to_come(none)
}

test "sales of any quantities keep as much memory free as sales of one unit" (sales: List<Sale>) {
  expect memory_kept_for(sales) == memory_kept_for(sales.map(sale => Sale { ..sale, quantity: 1 }))
}
