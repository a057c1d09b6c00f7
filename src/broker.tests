import ./sales { Name, Quantity }

const kickoff = 1_800_000_000

fn receipt(number: Int) -> SaleId { SaleId { stand: "s1", receipt: "{number}" } }

// Sells in the north concourse.
fn Broker.ring_up(edit self, number: Int, item: Name, quantity: Quantity, time: Second? = none) {
  @sell(receipt(number), Sale { zone: "north", item, quantity }, time)
}

// ## Times

test "a sale can be as old as the longest window, and up to a minute ahead" {
  var broker = Broker.new(kickoff)
  broker.ring_up(1, "cap", 1, kickoff - 21_599)
  broker.ring_up(2, "cap", 1, kickoff + 60)
  expect broker.ring_up(3, "cap", 1, kickoff - 21_600) fails :too_old
  expect broker.ring_up(3, "cap", 1, kickoff + 61) fails :in_the_future
}

test "a repeat can leave out its time, but can't give another" {
  var broker = Broker.new(kickoff)
  broker.ring_up(1, "cap", 1)
  broker.set_time(kickoff + 5)
  broker.ring_up(1, "cap", 1)
  broker.ring_up(1, "cap", 1, kickoff)
  expect broker.ring_up(1, "cap", 1, kickoff + 5) fails :conflict
}

test "a sale is forgotten once no window can reach it" {
  var broker = Broker.new(kickoff)
  broker.ring_up(1, "cap", 1)
  broker.set_time(kickoff + 21_599)
  broker.void(receipt(1))

  broker.set_time(kickoff + 21_600)
  expect broker.void(receipt(1)) fails :unknown_sale
  broker.ring_up(1, "mug", 1)
}

// ## Quotas

test "a full broker refuses new sales, but takes repeats and voids, and recovers in time" {
  var broker = Broker.new(kickoff, Quotas { sales: 2 })
  broker.ring_up(1, "cap", 1, kickoff - 21_599)
  broker.ring_up(2, "cap", 1)
  expect broker.ring_up(3, "cap", 1) fails :too_many_sales
  broker.ring_up(2, "cap", 1)
  broker.void(receipt(2))

  broker.set_time(kickoff + 1)
  broker.ring_up(3, "cap", 1)
}

test "an item takes up room until its last sale is forgotten" {
  var broker = Broker.new(kickoff, Quotas { items: 1 })
  broker.ring_up(1, "cap", 1)
  broker.ring_up(2, "cap", 1, kickoff + 1)
  broker.set_time(kickoff + 21_600)
  expect broker.ring_up(3, "mug", 1) fails :too_many_items

  broker.set_time(kickoff + 21_601)
  broker.ring_up(3, "mug", 1)
}
