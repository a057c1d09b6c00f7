// What a runner has been told of its places in a ranking, and the notice that brings it up to date.

part proofs/notices

pub const max_place = 100

// The best seller is in place 1.
pub type Place = Int where 1 <= it <= max_place
pub data Places { first: Place, last: Place } where first <= last

pub type Change =
  | arrival(item: Text, to: Place)
  | departure(item: Text, from: Place)
  | move(item: Text, from: Place, to: Place)

pub fn Places.count(self) -> Int { @last - @first + 1 }

// Returns the items in these places. It's short of some if few items have sold.
pub fn Places.within(self, ranking: [Text]) -> [Text] {
  claim every index in 0..=@last - @first { result.get(index) == ranking.get(@first - 1 + index) }
  claim result.size <= @last - @first + 1

  ranking[min(@first - 1, ranking.size)..min(@last, ranking.size)]
}

pub spec fn has_no_repeats(items: [Text]) -> Bool {
  every j in 0..items.size {
    every i in 0..j { items[i] != items[j] }
  }
}

// ## What a runner does with a notice

spec fn Change.item(self) -> Text {
  match self {
    :arrival(item, _) | :departure(item, _) | :move(item, _, _) => item
  }
}

spec fn Change.old_place(self) -> Int? {
  match self {
    :arrival(_, _) => none
    :departure(_, from) | :move(_, from, _) => from
  }
}

spec fn Change.new_place(self) -> Int? {
  match self {
    :arrival(_, to) | :move(_, _, to) => to
    :departure(_, _) => none
  }
}

// Where a runner has an item once it has applied the changes in order, if it had it at `place`.
pub spec fn applied(changes: [Change], item: Text, place: Int?) -> Int? {
  last = changes.last() else return place
  if last.item() == item { return last.new_place() }
  applied(changes[..changes.size - 1], item, place)
}

// Departures come first, and then arrivals and moves. Each group goes from the top down.
pub spec fn is_in_order(changes: [Change]) -> Bool {
  every j in 0..changes.size {
    every i in 0..j { comes_before(changes[i], changes[j]) }
  }
}

spec fn comes_before(a: Change, b: Change) -> Bool {
  match (a, b) {
    (:departure(_, above), :departure(_, below)) => above < below
    (:departure(_, _), _) => true
    (_, :departure(_, _)) => false
    else => (a.new_place() else 0) < (b.new_place() else 0)
  }
}

// ## Views

pub type View { pub readonly places: Places, pub readonly items: List<Text> = [] }
  claim has_no_repeats(@items) and @items.size <= @places.last - @places.first + 1

pub fn View.new(places: Places) -> View { View { places } }

pub spec fn View.place_of(self, item: Text) -> Int? { @places.first + try @items.find(item) }

// Whether a change gives its item's true places in the two views, and they differ.
pub spec fn is_real(change: Change, before: View, after: View) -> Bool {
  change.old_place() == before.place_of(change.item())
    and change.new_place() == after.place_of(change.item())
    and change.old_place() != change.new_place()
}

pub fn View.is_behind(self, ranking: [Text]) -> Bool { @items != @places.within(ranking) }

// Brings the view up to date, and returns what changed.
pub fn View.catch_up(edit self, ranking: [Text]) -> List<Change> {
  proved require has_no_repeats(ranking)
  claim @places == old @places and @items == @places.within(ranking)

  // **Notices.** Applying the changes puts every item in its new place.
  claim every item: Text {
    applied(result, item, (old self).place_of(item)) == @place_of(item)
  }

  // **Silence.** An unchanged view has no changes, and an item that kept its place isn't named.
  claim result.is_empty() == (@items == old @items)
  claim every change in result { is_real(change, old self, self) }

  claim is_in_order(result)

  if not @is_behind(ranking) { return [] }
  after = @places.within(ranking)
  spec next = View { places: @places, items: after }
  var changes = List<Change>()
  for index, item in @items {
    invariant every change in changes {
      change is :departure(_, from) and from < @places.first + index
    }

    invariant every other: Text {
      has_departed = @items.find(other) is some(at) and at < index and not after.has(other)
      applied(changes, other, @place_of(other))
        == if has_departed { none } else { @place_of(other) }
    }

    if not after.has(item) { changes.push(:departure(item, @places.first + index)) }
  }

  for index, item in after {
    // Each change so far is above the next place, which keeps them in order.
    invariant every change in changes { (change.new_place() else 0) < @places.first + index }
    invariant every other: Text {
      is_pending = after.find(other) is some(at) and at >= index
      applied(changes, other, @place_of(other))
        == if is_pending { @place_of(other) } else { next.place_of(other) }
    }

    to = @places.first + index
    match @items.find(item) {
      none => changes.push(:arrival(item, to))
      some(earlier) => if earlier != index {
        changes.push(:move(item, @places.first + earlier, to))
      }
    }
  }

  if changes.is_empty() {
    proof same_places_mean_same_items(self, next)
  }

  @items = after
  changes
}
