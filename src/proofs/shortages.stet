part of shortages

proof fn scaling_keeps_the_order(a: Shortage, b: Shortage) {
  claim (a.scaled_share() < b.scaled_share()) == has_smaller_share(a, b)

  if a.left > 0 and b.left > 0 {
    spec x = a.scaled_share()
    spec y = b.scaled_share()
    floors_compare(a.left, a.sold, x, b.left, b.sold, y, scale)
  }
}

// Here x and y are the two shares, scaled and rounded down.
proof fn floors_compare(a: Int, b: Int, x: i128, c: Int, d: Int, y: i128, m: i128) {
  require b > 0, d > 0, b * d <= m
  require x * b <= m * a < (x + 1) * b
  require y * d <= m * c < (y + 1) * d
  claim (x < y) == (a * d < c * b)
}

proof fn first_entries_are_soonest(shortages: Shortages, items: [Text], size: Int) {
  require items.size == min(size, shortages.order.entries().size)
  require every i, item in items { item == shortages.order.entries()[i].key.2 }
  claim is_soonest(items, size, item => shortages.of(item))

  spec entries = shortages.order.entries()
  shortages.order.is_ascending_when_valid()
  prove every j in 0..entries.size {
    every i in 0..j {
      is_sooner(entries[i].key.2, entries[j].key.2, item => shortages.of(item))
    }
  } by {
    spec a = shortages.items[entries[i].key.2]
    spec b = shortages.items[entries[j].key.2]
    scaling_keeps_the_order(a, b)
    scaling_keeps_the_order(b, a)
  }
}
