// What's left on each shelf, by the ledger's records.
part of ledger

// ## A fresh reckoning
// These look at every record. The claims about stock rest on them.

pub spec fn Record.is_about(self, shelf: Shelf) -> Bool {
  @report.zone == shelf.zone and @report.item == shelf.item
}

spec fn units_delivered(record: Record, shelf: Shelf, period: Period) -> Int {
  is_counted = record.report.kind is :delivery
    and record.is_about(shelf)
    and not record.is_voided
    and period.start <= record.time < period.end

  if is_counted { record.report.quantity } else { 0 }
}

pub spec fn Ledger.delivered(self, shelf: Shelf, period: Period) -> Int {
  claim 0 <= result <= max_reports * max_quantity

  @by_time.entries().sum(entry => units_delivered(entry.value, shelf, period))
}

spec fn count_in(record: Record, shelf: Shelf) -> Count? {
  is_count = record.report.kind is :count and record.is_about(shelf) and not record.is_voided
  if is_count {
    Count { time: record.time, quantity: record.report.quantity }
  } else {
    none
  }
}

spec fn copies_among(entries: [Entry], shelf: Shelf, count: Count) -> Int {
  entries.count(entry => count_in(entry.value, shelf) == count)
}

pub spec fn Ledger.times_counted(self, shelf: Shelf, count: Count) -> Int {
  copies_among(@by_time.entries(), shelf, count)
}

spec fn latest_among(entries: [Entry], shelf: Shelf, period: Period) -> Count? {
  claim is_latest(result, period, count => copies_among(entries, shelf, count))

  last = entries.last() else return none
  others = latest_among(entries[..entries.size - 1], shelf, period)
  count = count_in(last.value, shelf) else return others
  if not period.has(count.time) { return others }
  if others is some(other) and other.overrides(count) { other } else { count }
}

// A count takes part from its own second until it's six hours old.
pub spec fn Ledger.latest_count(self, shelf: Shelf, now: Second) -> Count? {
  opaque

  claim is_latest(result, last_seconds(max_window, now), count => @times_counted(shelf, count))

  latest_among(@by_time.entries(), shelf, last_seconds(max_window, now))
}

pub spec fn Ledger.has_no_count_after(self, time: Second) -> Bool {
  every id: ReportId {
    if @find(id) is some(record) and record.report.kind is :count { record.time <= time }
  }
}

// **What's left.** It's the latest count, plus the deliveries and minus the sales from its second
// on.
pub spec fn Ledger.left(self, shelf: Shelf, now: Second) -> Int? {
  count = try @latest_count(shelf, now)
  since = Period { start: count.time, end: now + 1 }
  count.quantity + @delivered(shelf, since) - @sold(:zone(shelf.zone), since, shelf.item)
}

pub spec fn Ledger.fresh_level(self, shelf: Shelf, window: Window, now: Second) -> Level {
  Level {
    left: @left(shelf, now),
    sold: @sold(:zone(shelf.zone), last_seconds(window, now), shelf.item),
  }
}

// Whether the two agree on all the stock that this record has no part in.
pub spec fn differs_only_by(before: Ledger, after: Ledger, record: Record) -> Bool {
  (every shelf: Shelf, period: Period {
    (record.is_about(shelf) and period.has(record.time))
      or after.delivered(shelf, period) == before.delivered(shelf, period)
  })
    and (every shelf: Shelf, period: Period {
      (record.is_about(shelf) and period.has(record.time))
        or after.sold(:zone(shelf.zone), period, shelf.item)
          == before.sold(:zone(shelf.zone), period, shelf.item)
    })
    and every shelf: Shelf, count: Count {
      (record.is_about(shelf) and record.report.kind is :count)
        or after.times_counted(shelf, count) == before.times_counted(shelf, count)
    }
}

// Whether the two agree on the deliveries and counts from this second on.
pub spec fn has_same_stock_from(before: Ledger, after: Ledger, time: Int) -> Bool {
  (every shelf: Shelf, period: Period {
    if period.start >= time {
      after.delivered(shelf, period) == before.delivered(shelf, period)
    }
  })
    and every shelf: Shelf, count: Count {
      if count.time >= time {
        after.times_counted(shelf, count) == before.times_counted(shelf, count)
      }
    }
}

// ## Levels

pub fn Ledger.level(self, shelf: Shelf, window: Window, now: Second) -> Level {
  claim result == @fresh_level(shelf, window, now)

  @stock.level(shelf, window, now)
}

// Whether a delivery that hasn't been voided is dated in this second.
pub fn Ledger.has_delivery(self, shelf: Shelf, time: Second) -> Bool {
  claim result == (@delivered(shelf, last_seconds(1, time)) > 0)

  @stock.deliveries.total(shelf, last_seconds(1, time)) > 0
}

pub fn Ledger.levels(
  self,
  zone: Name,
  items: [Text],
  window: Window,
  now: Second,
) -> Map<Text, Level> {
  claim every item: Text {
    result.get(item)
      == if items.has(item) { some(@fresh_level(Shelf { zone, item }, window, now)) } else { none }
  }

  var levels = Map<Text, Level>()
  for item in items { levels[item] = @level(Shelf { zone, item }, window, now) }

  levels
}

// The items whose levels in a zone may differ between two times. As the clock moves, a report only
// makes a difference when its second comes, when it leaves the window and when it's forgotten.
pub fn Ledger.items_changing(
  self,
  zone: Name,
  window: Window,
  from: Second,
  to: Second,
) -> List<Text> {
  claim every item: Text {
    shelf = Shelf { zone, item }
    result.has(item) or @fresh_level(shelf, window, from) == @fresh_level(shelf, window, to)
  }

  var items = Set<Text>()
  @add_items_reported(zone, reaching_age(0, from, to), edit items)
  @add_items_reported(zone, reaching_age(window, from, to), edit items)
  @add_items_reported(zone, reaching_age(max_window, from, to), edit items)
  prove every item: Text {
    if not items.has(item) {
      @fresh_level(Shelf { zone, item }, window, from)
        == @fresh_level(Shelf { zone, item }, window, to)
    }
  } by {
    quiet_shelf_keeps_its_level(self, Shelf { zone, item }, window, from, to)
  }

  items.keys()
}

type Age = Int where 0 <= it <= max_window

// The seconds that are at least this old at one of the times, and not at the other.
fn reaching_age(age: Age, from: Second, to: Second) -> Period {
  Period { start: min(from, to) - age + 1, end: max(from, to) - age + 1 }
}

fn Ledger.add_items_reported(self, zone: Name, period: Period, edit items: Set<Text>) {
  claim items.has_all(old items)
  claim every entry in @by_time.entries() {
    if entry.value.report.zone == zone and period.has(entry.value.time) {
      items.has(entry.value.report.item)
    }
  }

  start: Position = (period.start, "", "")
  end: Position = (period.end, "", "")
  for entry in @by_time.iter().at_least(start).less_than(end) {
    invariant _rest.is_valid() and not _rest.is_reversed() and items.has_all(old items)
    invariant every other in @by_time.entries() {
      if other.value.report.zone == zone and period.has(other.value.time) {
        items.has(other.value.report.item) or sorted.has_entry(_rest.entries(), other)
      }
    }

    if entry.value.report.zone == zone { items.add(entry.value.report.item) }
  }
}
