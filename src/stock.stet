// The reports that haven't been voided, arranged by shelf, so that working out what's left of an
// item doesn't visit any other's.
import ./counts { Counts }
import ./flow { Flow }
import ./quotas { max_reports }
import ./reports { Report, Second, Sign }
import ./scopes { Period, Window, max_window, last_seconds }
import ./shelves { Count, Level, Shelf, max_shelf_units, shelf_of }

pub type Stock {
  pub readonly sales: Flow = Flow.new(),
  pub readonly deliveries: Flow = Flow.new(),
  pub readonly counts: Counts = Counts.new(),
}

pub fn Stock.new() -> Stock { Stock {} }

// Adds a report, or takes it away.
pub fn Stock.add(edit self, report: Report, time: Second, sign: Sign) {
  spec shelf_reported = shelf_of(report)
  spec change = if sign == 1 { report.quantity } else { -report.quantity }
  spec counted = Count { time, quantity: report.quantity }

  proved require every period: Period {
    if report.kind is :sale and period.has(time) {
      0 <= @sales.units(shelf_reported, period) + change <= max_shelf_units
    }
  }

  proved require every period: Period {
    if report.kind is :delivery and period.has(time) {
      0 <= @deliveries.units(shelf_reported, period) + change <= max_shelf_units
    }
  }

  proved require if report.kind is :count {
    0 <= @counts.copies_of(shelf_reported, counted) + sign <= max_reports
  }

  claim every other: Shelf, period: Period {
    is_added = report.kind is :sale and other == shelf_reported and period.has(time)
    @sales.units(other, period)
      == (old @sales).units(other, period) + if is_added { change } else { 0 }
  }

  claim every other: Shelf, period: Period {
    is_added = report.kind is :delivery and other == shelf_reported and period.has(time)
    @deliveries.units(other, period)
      == (old @deliveries).units(other, period) + if is_added { change } else { 0 }
  }

  claim every other: Shelf, count: Count {
    is_added = report.kind is :count and other == shelf_reported and count == counted
    @counts.copies_of(other, count)
      == (old @counts).copies_of(other, count) + if is_added { sign } else { 0 }
  }

  shelf = shelf_of(report)
  match report.kind {
    :sale => @sales.add(shelf, time, sign * report.quantity)
    :delivery => @deliveries.add(shelf, time, sign * report.quantity)
    :count => @counts.add(shelf, Count { time, quantity: report.quantity }, sign)
  }
}

pub fn Stock.level(self, shelf: Shelf, window: Window, now: Second) -> Level {
  Level { left: @left(shelf, now), sold: @sales.total(shelf, last_seconds(window, now)) }
}

fn Stock.left(self, shelf: Shelf, now: Second) -> Int? {
  count = try @counts.latest(shelf, max_window, now)
  since = Period { start: count.time, end: now + 1 }
  count.quantity + @deliveries.total(shelf, since) - @sales.total(shelf, since)
}
