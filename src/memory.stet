// How much memory the broker has to keep free, for growth that it can't refuse.
part of broker

const bytes_per_total = 320  // One with the longest name was measured at 250.

// A runner's copy of an item takes up to 100 bytes. Its departure and another's arrival take 152 in
// a notice, whose text can briefly need three times its size as it grows.
const bytes_per_place = 560

// How many more bytes the rankings and runners could need after voids and the passing of time,
// neither of which can be refused. This includes the ranking of a scope that's `wanted`.
pub fn Broker.memory_to_come(self, wanted: Scope?) -> Int {
  new_totals = if wanted is some(scope) { @totals_to_follow(scope) } else { 0 }
  totals = @totals_to_come() + new_totals
  bytes = totals * bytes_per_total + @places_followed() * bytes_per_place
  Int.of(bytes) else panic("subscriptions are refused once there's no memory for them")
}

// The most totals that the passing of time could add, which is when every board gains every item
// that it lacks. Time can't be refused, so there has to be memory for these.
fn Broker.totals_to_come(self) -> Int {
  claim 0 <= result <= @boards.size * @ledger.items().size()

  // With the totals that the boards have, that's enough for each to have every item.
  claim result + @boards.values().sum(board => board.item_count())
    >= @boards.size * @ledger.items().size()

  items = @ledger.item_count()
  var count = 0
  for _, board in @boards { count += max(items - board.item_count(), 0) }

  count
}

// The most totals that a subscription to this scope could add, now or as time passes.
fn Broker.totals_to_follow(self, scope: Scope) -> Size {
  claim result == if @boards.has(scope) { 0 } else { @ledger.items().size() }

  if @boards.has(scope) { 0 } else { @ledger.item_count() }
}

// The places of all subscriptions together.
fn Broker.places_followed(self) -> i128 {
  claim result == @boards.values().sum(board => board.places_followed)

  var count: i128 = 0
  for _, board in @boards { count += board.places_followed }

  count
}
