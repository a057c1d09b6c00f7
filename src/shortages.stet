// The items that are running out, kept in ranking order, so that a change costs no sort.
import sorted
import ./shelves { Level, Units }

// An item that has no more left than it has sold. Less than nothing counts as nothing.
data Shortage { left: Units, sold: Units } where left <= sold

// An item's share that's left, its units sold, which are negated, and its name.
type Position = (i128, Int, Text)

pub type Shortages {
  items: Map<Text, Shortage> = Map(),  // An item with no place has no entry.
  order: sorted.SortedMap<Position, ()> = sorted.SortedMap.new(),
}

pub fn Shortages.new() -> Shortages { Shortages {} }

pub fn Shortages.item_count(self) -> Size { @items.size }

fn shortage_at(level: Level) -> Shortage? {
  left = try level.left
  if left <= level.sold { Shortage { left: max(left, 0), sold: level.sold } } else { none }
}

// Units are at most 2^40, so two shares that differ do so by at least 1 in 2^80. At this scale,
// rounding down never makes them tie.
const scale: i128 = 1 << 80

fn Shortage.scaled_share(self) -> i128 {
  if @left == 0 { 0 } else { scale * @left / @sold }
}

fn position(item: Text, shortage: Shortage) -> Position {
  (shortage.scaled_share(), -shortage.sold, item)
}

pub fn Shortages.top(self, size: Size) -> List<Text> {
  var items = List<Text>()
  for entry in @order.iter() {
    if items.size == size { break }
    items.push(entry.key.2)
  }

  items
}

pub fn Shortages.set(edit self, item: Text, level: Level) {
  if @items.swap_remove(item) is some(before) { _ = @order.remove(position(item, before)) }
  after = shortage_at(level) else return
  @items[item] = after
  _ = @order.put(position(item, after), ())
}
