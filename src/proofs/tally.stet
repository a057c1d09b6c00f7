part of tally

proof fn first_entries_are_top(tally: Tally, items: [Text], size: Int) {
  require items.size == min(size, tally.order.entries().size)
  require every i, item in items { item == tally.order.entries()[i].key.1 }
  claim is_top(items, size, item => tally.units_of(item))

  spec entries = tally.order.entries()
  tally.order.is_ascending_when_valid()
  prove every entry in entries {
    entry.key.0 == -tally.units_of(entry.key.1) and entry.key.0 < 0
  }

  prove every j in 0..entries.size {
    every i in 0..j {
      is_ahead(entries[i].key.1, entries[j].key.1, item => tally.units_of(item))
    }
  }

  prove every other: Text {
    if tally.units_of(other) > 0 {
      any entry in entries { entry.key.1 == other }
    }
  }
}
