part of ledger

spec fn is_quiet(ledger: Ledger, shelf: Shelf, period: Period) -> Bool {
  every entry in ledger.by_time.entries() {
    not (entry.value.is_about(shelf) and period.has(entry.value.time))
  }
}

proof fn quiet_shelf_keeps_its_level(
  ledger: Ledger,
  shelf: Shelf,
  window: Window,
  from: Second,
  to: Second,
) {
  require is_quiet(ledger, shelf, reaching_age(0, from, to))
  require is_quiet(ledger, shelf, reaching_age(window, from, to))
  require is_quiet(ledger, shelf, reaching_age(max_window, from, to))
  claim ledger.fresh_level(shelf, window, from) == ledger.fresh_level(shelf, window, to)

  prove every count: Count {
    if ledger.times_counted(shelf, count) > 0 {
      last_seconds(max_window, from).has(count.time) == last_seconds(max_window, to).has(count.time)
    }
  }

  same_records_same_totals(ledger, shelf, last_seconds(window, from), last_seconds(window, to))
  if ledger.latest_count(shelf, from) is some(count) {
    same_records_same_totals(
      ledger,
      shelf,
      Period { start: count.time, end: from + 1 },
      Period { start: count.time, end: to + 1 },
    )
  }
}

proof fn same_records_same_totals(ledger: Ledger, shelf: Shelf, a: Period, b: Period) {
  require every entry in ledger.by_time.entries() {
    if entry.value.is_about(shelf) { a.has(entry.value.time) == b.has(entry.value.time) }
  }

  claim ledger.sold(:zone(shelf.zone), a, shelf.item)
    == ledger.sold(:zone(shelf.zone), b, shelf.item)
  claim ledger.delivered(shelf, a) == ledger.delivered(shelf, b)
}

// A record makes no difference to any other shelf.
pub proof fn other_shelves_keep_their_levels(
  before: Ledger,
  after: Ledger,
  record: Record,
  now: Second,
) {
  require differs_only_by(before, after, record)
  claim every shelf: Shelf, window: Window {
    record.is_about(shelf)
      or after.fresh_level(shelf, window, now) == before.fresh_level(shelf, window, now)
  }
}

// Nor does a sale or a delivery change which count is the latest.
pub proof fn only_counts_change_the_count(
  before: Ledger,
  after: Ledger,
  record: Record,
  now: Second,
) {
  require differs_only_by(before, after, record)
  claim every shelf: Shelf {
    record.report.kind is :count
      or after.latest_count(shelf, now) == before.latest_count(shelf, now)
  }
}

// In its own second, only a delivery can leave more on a shelf than a count saw.
pub proof fn Ledger.only_deliveries_add_to_a_count(self, record: Record) {
  spec shelf = shelf_of(record.report)

  require @find(record.id) == record

  claim if record.report.kind is :count and not record.is_voided {
    @left(shelf, record.time) is some(units)
      and units <= record.report.quantity + @delivered(shelf, last_seconds(1, record.time))
  }

  prove if count_in(record, shelf) is some(count) { @times_counted(shelf, count) > 0 }
}

// What holds of every receipt holds of every shelf.
pub proof fn Ledger.no_count_is_later_than(self, time: Second) {
  claim if @has_no_count_after(time) {
    every shelf: Shelf, count: Count {
      if @times_counted(shelf, count) > 0 { count.time <= time }
    }
  }

  prove every entry in @by_time.entries() { @find(entry.value.id) == entry.value }
}

// Records that are six hours old make no difference to any shelf.
pub proof fn forgetting_keeps_the_levels(before: Ledger, after: Ledger, now: Second) {
  require has_same_stock_from(before, after, now - max_window + 1)
  require every area: Area, period: Period, item: Text {
    if period.start >= now - max_window + 1 {
      after.sold(area, period, item) == before.sold(area, period, item)
    }
  }

  claim every shelf: Shelf, window: Window {
    after.fresh_level(shelf, window, now) == before.fresh_level(shelf, window, now)
  }
}
