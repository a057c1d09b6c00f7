// Every shelf's counts, in an order that makes the one that holds quick to find.
import sorted
import ./scopes { Period }
import ./shelves { Count, Shelf }

// A shelf's counts are together, with the latest first, and then the lowest.
data Position { zone: Text, item: Text, negated_time: Int, quantity: Int }
Position is Ordered

// Several stands may report the same count, and it stands until all of them are taken away.
pub type Counts { copies: sorted.SortedMap<Position, Int> = sorted.SortedMap.new() }

pub fn Counts.new() -> Counts { Counts {} }

fn position(shelf: Shelf, count: Count) -> Position {
  Position {
    zone: shelf.zone,
    item: shelf.item,
    negated_time: -count.time,
    quantity: count.quantity,
  }
}

// Returns the shelf's latest count in the period, or the lowest of those in the same second.
pub fn Counts.latest(self, shelf: Shelf, period: Period) -> Count? {
  start = Position { zone: shelf.zone, item: shelf.item, negated_time: 1 - period.end, quantity: 0 }
  var rest = @copies.iter().at_least(start)
  Position { zone, item, negated_time, quantity } = (try rest.next()).key
  if zone != shelf.zone or item != shelf.item or -negated_time < period.start { return none }
  Count { time: -negated_time, quantity }
}

// A negative `change` takes copies away.
pub fn Counts.add(edit self, shelf: Shelf, count: Count, change: Int) {
  key = position(shelf, count)
  copies = (@copies.get(key) else 0) + change
  _ = if copies == 0 { @copies.remove(key) } else { @copies.put(key, copies) }
}
