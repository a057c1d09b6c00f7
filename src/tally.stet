// Running totals that are kept in ranking order, so that a change costs no sort.
part proofs/tally

import sorted

// Far more than a full ledger can hold of one item.
pub const max_tally_units = 1 << 50

type TallyUnits = Int where 1 <= it <= max_tally_units

pub type Tally {
  units: Map<Text, TallyUnits> = Map(),  // An item with no units has no entry.
  order: sorted.SortedMap<(Int, Text), ()> = sorted.SortedMap.new(),  // Units are negated here.
}
  claim @order.is_valid()
  claim every item, units in @units { @order.has((-units, item)) }
  claim every entry in @order.entries() {
    @units.get(entry.key.1) is some(units) and entry.key.0 == -units
  }

pub fn Tally.new() -> Tally {
  claim every item: Text { result.units_of(item) == 0 }

  Tally {}
}

pub fn Tally.units_of(self, item: Str) -> Int { @units.get(item) else 0 }

pub fn Tally.item_count(self) -> Size { @units.size }

// **Ties.** The item with more units is ahead. If they've sold the same, the first by name is.
pub spec fn is_ahead(a: Text, b: Text, sold: fn(Text) -> Int) -> Bool {
  sold(a) > sold(b) or (sold(a) == sold(b) and a < b)
}

// Whether `ranking` is the first `size` of the items that have sold, best first.
pub spec fn is_top(ranking: [Text], size: Int, sold: fn(Text) -> Int) -> Bool {
  ranking.size <= size
    and (every item in ranking { sold(item) > 0 })
    and (every j in 0..ranking.size {
      every i in 0..j { is_ahead(ranking[i], ranking[j], sold) }
    })
    and every other: Text {
      if sold(other) > 0 and not ranking.has(other) {
        ranking.size == size and every item in ranking { is_ahead(item, other, sold) }
      }
    }
}

// The totals alone settle a ranking, so it can't depend on which sold first or on who asks.
pub proof fn only_one_is_top(a: [Text], b: [Text], size: Int, sold: fn(Text) -> Int) {
  require is_top(a, size, sold), is_top(b, size, sold)
  claim a == b
}

pub fn Tally.top(self, size: Size) -> List<Text> {
  claim is_top(result, size, item => @units_of(item))

  var items = List<Text>()
  spec entries = @order.entries()
  for entry in @order.iter() {
    invariant identical(_rest.entries(), entries[items.size..])

    if items.size == size { break }
    items.push(entry.key.1)
  }

  proof first_entries_are_top(self, items, size)
  items
}

// A negative `change` takes units away.
pub fn Tally.add(edit self, item: Text, change: Int) {
  proved require 0 <= @units_of(item) + change <= max_tally_units
  claim every other: Text {
    @units_of(other) == (old self).units_of(other) + if other == item { change } else { 0 }
  }

  before = @units_of(item)
  after = before + change
  _ = @order.remove((-before, item))
  if after == 0 {
    @units.swap_remove(item)
  } else {
    @units[item] = after
    _ = @order.put((-after, item), ())
  }
}
