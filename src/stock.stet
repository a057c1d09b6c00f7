// The reports that haven't been voided, arranged by shelf, so that working out what's left of an
// item doesn't visit any other's.
import ./counts { Counts }
import ./flow { Flow }
import ./reports { Report, Second, Sign }
import ./scopes { Period, Window, max_window, last_seconds }
import ./shelves { Count, Level, Shelf }

pub type Stock {
  sales: Flow = Flow.new(),
  deliveries: Flow = Flow.new(),
  counts: Counts = Counts.new(),
}

pub fn Stock.new() -> Stock { Stock {} }

// Adds a report, or takes it away.
pub fn Stock.add(edit self, report: Report, time: Second, sign: Sign) {
  shelf = Shelf { zone: report.zone, item: report.item }
  match report.kind {
    :sale => @sales.add(shelf, time, sign * report.quantity)
    :delivery => @deliveries.add(shelf, time, sign * report.quantity)
    :count => @counts.add(shelf, Count { time, quantity: report.quantity }, sign)
  }
}

pub fn Stock.level(self, shelf: Shelf, window: Window, now: Second) -> Level {
  Level { left: @left(shelf, now), sold: @sales.total(shelf, last_seconds(window, now)) }
}

fn Stock.left(self, shelf: Shelf, now: Second) -> Int? {
  count = try @counts.latest(shelf, last_seconds(max_window, now))
  since = Period { start: count.time, end: now + 1 }
  count.quantity + @deliveries.total(shelf, since) - @sales.total(shelf, since)
}
