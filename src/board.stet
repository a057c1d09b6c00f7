// One ranking's rolling totals, which all of its subscribers share, whatever places they follow.
import ./notices { Change, Places, View, max_place }
import ./reports { Name }
import ./shelves { Level }
import ./shortages { Shortage, Shortages, is_soonest, shortage_at }
import ./tally { Tally, is_top, max_tally_units }

pub type ClientId = distinct Int

// Each client names its own subscriptions.
pub data Subscriber { client: ClientId, name: Name }

pub type Standings = best_sellers(Tally) | running_out(Shortages)

fn Standings.top(self) -> List<Text> {
  claim @is_led_by(result)

  match self {
    :best_sellers(tally) => tally.top(max_place)
    :running_out(shortages) => shortages.top(max_place)
  }
}

spec fn Standings.is_led_by(self, leaders: [Text]) -> Bool {
  match self {
    :best_sellers(tally) => is_top(leaders, max_place, item => tally.units_of(item))
    :running_out(shortages) => is_soonest(leaders, max_place, item => shortages.of(item))
  }
}

pub type Board {
  pub readonly standings: Standings,
  pub readonly leaders: List<Text> = [],
  pub readonly views: Map<Subscriber, View> = Map(),
  pub readonly places_followed: Int = 0,  // by all of its subscribers together
}
  claim @places_followed == @views.values().sum(view => view.places.last - view.places.first + 1)
  claim @standings.is_led_by(@leaders)

pub fn Board.of_best_sellers(totals: Map<Text, Int>) -> Board {
  proved require every item: Text { 0 <= total_of(totals, item) <= max_tally_units }
  claim result.views.is_empty() and result.standings is :best_sellers(_)
  claim every item: Text { result.units_of(item) == total_of(totals, item) }

  var board = Board { standings: :best_sellers(Tally.new()) }, nobody = Set<ClientId>()
  board.roll(totals, Map(), edit nobody)
  board
}

pub fn Board.of_shortages(levels: Map<Text, Level>) -> Board {
  claim result.views.is_empty() and result.standings is :running_out(_)
  claim every item: Text {
    result.shortage_of(item)
      == if levels.get(item) is some(level) { shortage_at(level) } else { none }
  }

  var board = Board { standings: :running_out(Shortages.new()) }, nobody = Set<ClientId>()
  board.set_levels(levels, edit nobody)
  board
}

// A best seller's total.
pub spec fn Board.units_of(self, item: Text) -> Int {
  if @standings is :best_sellers(tally) { tally.units_of(item) } else { 0 }
}

pub spec fn Board.shortage_of(self, item: Text) -> Shortage? {
  if @standings is :running_out(shortages) { shortages.of(item) } else { none }
}

pub fn Board.item_count(self) -> Size {
  match @standings {
    :best_sellers(tally) => tally.item_count()
    :running_out(shortages) => shortages.item_count()
  }
}

// ## Subscribers

// A new subscriber has been told nothing, so its first notice lists its whole part.
pub fn Board.subscribe(edit self, subscriber: Subscriber, places: Places) {
  claim identical(@standings, old @standings)

  @unsubscribe(subscriber)
  @views[subscriber] = View.new(places)
  @places_followed += places.count()
}

pub fn Board.unsubscribe(edit self, subscriber: Subscriber) {
  claim identical(@standings, old @standings)

  if @views.swap_remove(subscriber) is some(view) { @places_followed -= view.places.count() }
}

pub fn Board.has_notice(self, subscriber: Subscriber) -> Bool {
  @views.get(subscriber) is some(view) and view.is_behind(@leaders)
}

// Returns the changes since the subscriber's last notice, or none if it isn't subscribed.
pub fn Board.take_notice(edit self, subscriber: Subscriber) -> List<Change>? {
  claim identical(@standings, old @standings)

  edit view = @views.get(subscriber) else return none
  view.catch_up(@leaders)
}

// ## Totals
// These add to `to_wake` each client that's left with a notice to take.

// Whether the subscribers are as they were, and `to_wake` has each that has come to have a notice.
pub spec fn wakes_enough(before: Board, after: Board, to_wake: Set<ClientId>) -> Bool {
  identical(after.views, before.views) and every subscriber: Subscriber {
    if after.has_notice(subscriber) and not before.has_notice(subscriber) {
      to_wake.has(subscriber.client)
    }
  }
}

// Adds a sale's units, or takes away a void's.
pub fn Board.add(edit self, item: Text, change: Int, edit to_wake: Set<ClientId>) {
  proved require @standings is :best_sellers(_) and 0 <= @units_of(item) + change <= max_tally_units
  claim @standings is :best_sellers(_) and every other: Text {
    @units_of(other) == (old self).units_of(other) + if other == item { change } else { 0 }
  }

  claim wakes_enough(old self, self, to_wake) and to_wake.has_all(old to_wake)

  if edit @standings is :best_sellers(tally) { tally.add(item, change) }
  rerank(@standings, edit @leaders, @views, edit to_wake)
}

// Adds the totals of the seconds that entered the window, and takes away those that exited it.
pub fn Board.roll(
  edit self,
  entered: Map<Text, Int>,
  exited: Map<Text, Int>,
  edit to_wake: Set<ClientId>,
) {
  proved require @standings is :best_sellers(_) and every item: Text {
    0 <= total_of(exited, item) <= @units_of(item) + total_of(entered, item) <= max_tally_units
  }

  claim @standings is :best_sellers(_) and every item: Text {
    @units_of(item) == (old self).units_of(item) + total_of(entered, item) - total_of(exited, item)
  }

  claim wakes_enough(old self, self, to_wake) and to_wake.has_all(old to_wake)

  if entered.is_empty() and exited.is_empty() { return }
  if edit @standings is :best_sellers(tally) { roll_tally(edit tally, entered, exited) }
  rerank(@standings, edit @leaders, @views, edit to_wake)
}

fn roll_tally(edit tally: Tally, entered: Map<Text, Int>, exited: Map<Text, Int>) {
  proved require every item: Text {
    0 <= total_of(exited, item) <= tally.units_of(item) + total_of(entered, item) <= max_tally_units
  }

  claim every item: Text {
    tally.units_of(item)
      == (old tally).units_of(item) + total_of(entered, item) - total_of(exited, item)
  }

  for item, units in entered {
    invariant every other: Text {
      tally.units_of(other)
        == (old tally).units_of(other) + if _rest.has(other) { 0 } else { total_of(entered, other) }
    }

    tally.add(item, units)
  }

  spec filled = tally
  for item, units in exited {
    invariant every other: Text {
      tally.units_of(other)
        == filled.units_of(other) - if _rest.has(other) { 0 } else { total_of(exited, other) }
    }

    tally.add(item, -units)
  }
}

pub spec fn total_of(totals: Map<Text, Int>, item: Text) -> Int { totals.get(item) else 0 }

// Gives these items their new levels, in a ranking of what's running out.
pub fn Board.set_levels(edit self, levels: Map<Text, Level>, edit to_wake: Set<ClientId>) {
  proved require @standings is :running_out(_)
  claim @standings is :running_out(_) and every item: Text {
    @shortage_of(item)
      == if levels.get(item) is some(level) {
        shortage_at(level)
      } else {
        (old self).shortage_of(item)
      }
  }

  claim wakes_enough(old self, self, to_wake) and to_wake.has_all(old to_wake)

  if levels.is_empty() { return }
  if edit @standings is :running_out(shortages) { shortages.set_all(levels) }
  rerank(@standings, edit @leaders, @views, edit to_wake)
}

// Most sales change nobody's place, and then this doesn't look at the subscribers.
fn rerank(
  standings: Standings,
  edit leaders: List<Text>,
  views: Map<Subscriber, View>,
  edit to_wake: Set<ClientId>,
) {
  claim standings.is_led_by(leaders)
  claim to_wake.has_all(old to_wake)
  claim leaders == old leaders or every subscriber, view in views {
    if view.is_behind(leaders) { to_wake.has(subscriber.client) }
  }

  latest = standings.top()
  if latest == leaders { return }
  leaders = latest
  for subscriber, view in views {
    if view.is_behind(leaders) { to_wake.add(subscriber.client) }
  }
}
