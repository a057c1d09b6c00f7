// Every shelf's counts, in an order that makes the one that holds quick to find.
import sorted
import ./quotas { max_reports }
import ./reports { Quantity, Second, Sign }
import ./scopes { Window, last_seconds }
import ./shelves { Count, Shelf, is_latest }

// A shelf's counts are together, with the latest first, and then the lowest.
data Position { zone: Text, item: Text, negated_time: Second, quantity: Quantity }
Position is Ordered

// Several stands may report the same count, and it stands until all of them are taken away.
pub type Counts { copies: sorted.SortedMap<Position, Int> = sorted.SortedMap.new() }
  claim @copies.is_valid()
  claim every entry in @copies.entries() { entry.value > 0 }

pub fn Counts.new() -> Counts {
  claim every shelf: Shelf, count: Count { result.copies_of(shelf, count) == 0 }

  Counts {}
}

pub spec fn Counts.copies_of(self, shelf: Shelf, count: Count) -> Int {
  @copies.get(position(shelf, count)) else 0
}

fn position(shelf: Shelf, count: Count) -> Position {
  Position {
    zone: shelf.zone,
    item: shelf.item,
    negated_time: -count.time,
    quantity: count.quantity,
  }
}

// Returns the shelf's latest count in the window, or the lowest of those in the same second.
pub fn Counts.latest(self, shelf: Shelf, window: Window, now: Second) -> Count? {
  claim is_latest(result, last_seconds(window, now), count => @copies_of(shelf, count))

  start = position(shelf, Count { time: now, quantity: 0 })
  var rest = @copies.iter().at_least(start)
  Position { zone, item, negated_time, quantity } = (try rest.next()).key
  time = -negated_time
  if zone != shelf.zone or item != shelf.item or now - time >= window { return none }
  Count { time, quantity }
}

// Adds a copy of a count, or takes one away.
pub fn Counts.add(edit self, shelf: Shelf, count: Count, change: Sign) {
  proved require 0 <= @copies_of(shelf, count) + change <= max_reports
  claim every other_shelf: Shelf, other: Count {
    @copies_of(other_shelf, other)
      == (old self).copies_of(other_shelf, other)
        + if other_shelf == shelf and other == count { change } else { 0 }
  }

  key = position(shelf, count)
  copies = (@copies.get(key) else 0) + change
  _ = if copies == 0 { @copies.remove(key) } else { @copies.put(key, copies) }
}
