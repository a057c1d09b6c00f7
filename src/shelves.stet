// The words for a zone's stock.
import ./reports { Name, Quantity, Report, Second }
import ./scopes { Period }

// One item in one zone.
pub data Shelf { zone: Name, item: Text }

pub fn shelf_of(report: Report) -> Shelf {
  // Claims use this as well as the code, so they wouldn't notice a slip in it.
  claim result.zone == report.zone and result.item == report.item

  Shelf { zone: report.zone, item: report.item }
}

// What a shelf held at the start of a second.
pub data Count { time: Second, quantity: Quantity }

// **Latest.** The later count holds, and of two in the same second, the lower.
pub spec fn Count.overrides(self, other: Count) -> Bool {
  @time > other.time or (@time == other.time and @quantity < other.quantity)
}

// Whether this is the count that holds, of those that were made in the period.
pub spec fn is_latest(latest: Count?, period: Period, copies: fn(Count) -> Int) -> Bool {
  (if latest is some(count) { copies(count) > 0 and period.has(count.time) })
    and every other: Count {
      if copies(other) > 0 and period.has(other.time) {
        latest is some(count) and not other.overrides(count)
      }
    }
}

// More than a full ledger can hold of one item.
pub const max_shelf_units = 1 << 40

pub type ShelfUnits = Int where 0 <= it <= max_shelf_units

// What's left on a shelf, which is unknown without a count, and what it sold in some window.
pub data Level { left: Int?, sold: ShelfUnits }
