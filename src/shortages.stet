// The items that are running out, kept in ranking order, so that a change costs no sort.
part proofs/shortages

import sorted
import ./shelves { Level, ShelfUnits }

// An item that has no more left than it has sold. Less than nothing counts as nothing.
pub data Shortage { left: ShelfUnits, sold: ShelfUnits } where left <= sold

// An item's share that's left, its units sold, which are negated, and its name.
type Position = (i128, Int, Text)

pub type Shortages {
  items: Map<Text, Shortage> = Map(),  // An item with no place has no entry.
  order: sorted.SortedMap<Position, ()> = sorted.SortedMap.new(),
}
  claim @order.is_valid()
  claim every item, shortage in @items { @order.has(position(item, shortage)) }
  claim every entry in @order.entries() {
    @items.get(entry.key.2) is some(shortage) and entry.key == position(entry.key.2, shortage)
  }

pub fn Shortages.new() -> Shortages {
  claim every item: Text { result.of(item) is none }

  Shortages {}
}

pub spec fn Shortages.of(self, item: Text) -> Shortage? { @items.get(item) }

pub fn Shortages.item_count(self) -> Size { @items.size }

pub fn shortage_at(level: Level) -> Shortage? {
  // **Places.** An item has one if what's left is known, and is no more than it has sold.
  claim (result is not none) == (level.left is some(left) and left <= level.sold)
  claim if result is some(shortage) and level.left is some(left) {
    shortage.sold == level.sold and shortage.left == if left <= 0 { 0 } else { left }
  }

  left = try level.left
  if left <= level.sold { Shortage { left: max(left, 0), sold: level.sold } } else { none }
}

// ## Order

// Whether `a` has a smaller `left / sold`, exactly. With nothing left, that's zero.
spec fn has_smaller_share(a: Shortage, b: Shortage) -> Bool {
  b.left > 0 and (a.left == 0 or a.left * b.sold < b.left * a.sold)
}

// **Order.** The smaller share is ahead. Ties go to the larger `sold`, and then to the first name.
spec fn is_sooner(a: Text, b: Text, shortage_of: fn(Text) -> Shortage?) -> Bool {
  first = shortage_of(a) else return false
  second = shortage_of(b) else return false
  if has_smaller_share(first, second) { return true }
  if has_smaller_share(second, first) { return false }
  first.sold > second.sold or (first.sold == second.sold and a < b)
}

// Whether `ranking` is the first `size` of the items that have a place, soonest first.
pub spec fn is_soonest(ranking: [Text], size: Int, shortage_of: fn(Text) -> Shortage?) -> Bool {
  ranking.size <= size
    and (every item in ranking { shortage_of(item) is not none })
    and (every j in 0..ranking.size {
      every i in 0..j { is_sooner(ranking[i], ranking[j], shortage_of) }
    })
    and every other: Text {
      if shortage_of(other) is not none and not ranking.has(other) {
        ranking.size == size and every item in ranking { is_sooner(item, other, shortage_of) }
      }
    }
}

// The levels alone settle a ranking, so it can't depend on the order in which reports arrived.
pub proof fn only_one_is_soonest(
  a: [Text],
  b: [Text],
  size: Int,
  shortage_of: fn(Text) -> Shortage?,
) {
  require is_soonest(a, size, shortage_of), is_soonest(b, size, shortage_of)
  claim a == b
}

// Units are at most 2^40, so two shares that differ do so by at least 1 in 2^80. At this scale,
// rounding down never makes them tie.
const scale: i128 = 1 << 80

fn Shortage.scaled_share(self) -> i128 {
  if @left == 0 { 0 } else { scale * @left / @sold }
}

fn position(item: Text, shortage: Shortage) -> Position {
  (shortage.scaled_share(), -shortage.sold, item)
}

pub fn Shortages.top(self, size: Size) -> List<Text> {
  claim is_soonest(result, size, item => @of(item))

  var items = List<Text>()
  spec entries = @order.entries()
  for entry in @order.iter() {
    invariant identical(_rest.entries(), entries[items.size..])

    if items.size == size { break }
    items.push(entry.key.2)
  }

  proof first_entries_are_soonest(self, items, size)
  items
}

pub fn Shortages.set(edit self, item: Text, level: Level) {
  claim every other: Text {
    @of(other) == if other == item { shortage_at(level) } else { (old self).of(other) }
  }

  if @items.swap_remove(item) is some(before) { _ = @order.remove(position(item, before)) }
  after = shortage_at(level) else return
  @items[item] = after
  _ = @order.put(position(item, after), ())
}

pub fn Shortages.set_all(edit self, levels: Map<Text, Level>) {
  claim every item: Text {
    @of(item)
      == if levels.get(item) is some(level) { shortage_at(level) } else { (old self).of(item) }
  }

  for item, level in levels {
    invariant every other: Text {
      @of(other)
        == if levels.get(other) is some(its_level) and not _rest.has(other) {
          shortage_at(its_level)
        } else {
          (old self).of(other)
        }
    }

    @set(item, level)
  }
}
