part of ledger

// The entries before `start` and from `end` on are outside the period, so a count can skip them.
proof fn only_the_range_counts(
  entries: [Entry],
  start: Position,
  end: Position,
  area: Area,
  period: Period,
) {
  require sorted.is_ascending(entries)
  require every entry in entries { entry.key.0 == entry.value.time }
  require start == (period.start, "", ""), end == (period.end, "", "")
  claim every item: Text {
    units_among(sorted.entries_below(sorted.entries_from(entries, start), end), area, period, item)
      == units_among(entries, area, period, item)
  }

  spec earlier = sorted.entries_below(entries, start)
  spec rest = sorted.entries_from(entries, start)
  sorted.ranges_split_at_key(entries, sorted.WrappedKey { key: start })
  sorted.ranges_split_at_key(rest, sorted.WrappedKey { key: end })
  prove every entry in earlier { entry.value.time < period.start }

  // The same goes for the other end.
  prove every entry in sorted.entries_from(rest, end) { entry.value.time >= period.end }
}

// When a period moves, its count gains the seconds that enter it and loses those that leave.
pub proof fn Ledger.sold_rolls(self, area: Area, before: Period, after: Period) {
  require before.end - before.start == after.end - after.start
  claim every item: Text {
    @sold(area, after, item) + @sold(area, before.outside(after), item)
      == @sold(area, before, item) + @sold(area, after.outside(before), item)
  }
}
