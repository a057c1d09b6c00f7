// One ranking's rolling totals, which all of its subscribers share, whatever places they follow.
import ./notices { Change, Places, View, has_no_repeats, max_place }
import ./reports { Name }
import ./tally { Tally, is_top, max_units }

pub type ClientId = distinct Int

// Each client names its own subscriptions.
pub data Subscriber { client: ClientId, name: Name }

pub type Board {
  pub readonly tally: Tally = Tally.new(),
  pub readonly leaders: List<Text> = [],
  pub readonly views: Map<Subscriber, View> = Map(),
  pub readonly places_followed: Int = 0,  // by all of its subscribers together
}
  claim @places_followed == @views.values().sum(view => view.places.last - view.places.first + 1)
  claim is_top(@leaders, max_place, item => @tally.units_of(item))

pub fn Board.new(totals: Map<Text, Int>) -> Board {
  proved require every item: Text { 0 <= total_of(totals, item) <= max_units }
  claim result.views.is_empty()
  claim every item: Text { result.tally.units_of(item) == total_of(totals, item) }

  var board = Board {}, nobody = Set<ClientId>()
  board.roll(totals, Map(), edit nobody)
  board
}

// ## Subscribers

// A new subscriber has been told nothing, so its first notice lists its whole part.
pub fn Board.subscribe(edit self, subscriber: Subscriber, places: Places) {
  claim identical(@tally, old @tally)

  @unsubscribe(subscriber)
  @views[subscriber] = View.new(places)
  @places_followed += places.count()
}

pub fn Board.unsubscribe(edit self, subscriber: Subscriber) {
  claim identical(@tally, old @tally)

  if @views.swap_remove(subscriber) is some(view) { @places_followed -= view.places.count() }
}

pub fn Board.has_notice(self, subscriber: Subscriber) -> Bool {
  @views.get(subscriber) is some(view) and view.is_behind(@leaders)
}

// Returns the changes since the subscriber's last notice, or none if it isn't subscribed.
pub fn Board.take_notice(edit self, subscriber: Subscriber) -> List<Change>? {
  claim identical(@tally, old @tally)

  edit view = @views.get(subscriber) else return none
  view.catch_up(@leaders)
}

// ## Totals
// These add to `to_wake` each client that's left with a notice to take.

// Whether the subscribers are as they were, and `to_wake` has each that has come to have a notice.
pub spec fn wakes_enough(before: Board, after: Board, to_wake: Set<ClientId>) -> Bool {
  identical(after.views, before.views) and every subscriber: Subscriber {
    if after.has_notice(subscriber) and not before.has_notice(subscriber) {
      to_wake.has(subscriber.client)
    }
  }
}

// Adds a sale's units, or takes away a void's.
pub fn Board.add(edit self, item: Text, change: Int, edit to_wake: Set<ClientId>) {
  proved require 0 <= @tally.units_of(item) + change <= max_units
  claim every other: Text {
    @tally.units_of(other) == (old @tally).units_of(other) + if other == item { change } else { 0 }
  }

  claim wakes_enough(old self, self, to_wake) and to_wake.has_all(old to_wake)

  @tally.add(item, change)
  rerank(@tally, edit @leaders, @views, edit to_wake)
}

// Adds the totals of the seconds that have entered the window, and takes away those that have left.
pub fn Board.roll(
  edit self,
  entered: Map<Text, Int>,
  left: Map<Text, Int>,
  edit to_wake: Set<ClientId>,
) {
  proved require every item: Text {
    0 <= total_of(left, item) <= @tally.units_of(item) + total_of(entered, item) <= max_units
  }

  claim every item: Text {
    @tally.units_of(item)
      == (old @tally).units_of(item) + total_of(entered, item) - total_of(left, item)
  }

  claim wakes_enough(old self, self, to_wake) and to_wake.has_all(old to_wake)

  if entered.is_empty() and left.is_empty() { return }
  for item, units in entered {
    invariant every other: Text {
      @tally.units_of(other)
        == (old @tally).units_of(other)
          + if _rest.has(other) { 0 } else { total_of(entered, other) }
    }

    @tally.add(item, units)
  }

  spec filled = @tally
  for item, units in left {
    invariant every other: Text {
      @tally.units_of(other)
        == filled.units_of(other) - if _rest.has(other) { 0 } else { total_of(left, other) }
    }

    @tally.add(item, -units)
  }

  rerank(@tally, edit @leaders, @views, edit to_wake)
}

pub spec fn total_of(totals: Map<Text, Int>, item: Text) -> Int { totals.get(item) else 0 }

// Most sales change nobody's place, and then this doesn't look at the subscribers.
fn rerank(
  totals: Tally,
  edit leaders: List<Text>,
  views: Map<Subscriber, View>,
  edit to_wake: Set<ClientId>,
) {
  claim is_top(leaders, max_place, item => totals.units_of(item))
  claim to_wake.has_all(old to_wake)
  claim leaders == old leaders or every subscriber, view in views {
    if view.is_behind(leaders) { to_wake.has(subscriber.client) }
  }

  latest = totals.top(max_place)
  if latest == leaders { return }
  leaders = latest
  for subscriber, view in views {
    if view.is_behind(leaders) { to_wake.add(subscriber.client) }
  }
}
