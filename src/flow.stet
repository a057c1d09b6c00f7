// The units that were sold from each shelf, or delivered to it, second by second.
import ./reports { Second }
import ./scopes { Period }
import ./shelves { Shelf, ShelfUnits, max_shelf_units }
import ./timeline { Timeline }

// A shelf with no units has no entry.
pub type Flow { timelines: Map<Shelf, Timeline> = Map() }

pub fn Flow.new() -> Flow {
  claim every shelf: Shelf, period: Period { result.units(shelf, period) == 0 }

  Flow {}
}

pub spec fn Flow.units(self, shelf: Shelf, period: Period) -> Int {
  if @timelines.get(shelf) is some(timeline) { timeline.units(period) } else { 0 }
}

pub fn Flow.total(self, shelf: Shelf, period: Period) -> ShelfUnits {
  claim result == @units(shelf, period)

  if @timelines.get(shelf) is some(timeline) { timeline.total(period) } else { 0 }
}

// A negative `change` takes units away.
pub fn Flow.add(edit self, shelf: Shelf, time: Second, change: Int) {
  proved require every period: Period {
    if period.has(time) { 0 <= @units(shelf, period) + change <= max_shelf_units }
  }

  claim every other: Shelf, period: Period {
    @units(other, period)
      == (old self).units(other, period)
        + if other == shelf and period.has(time) { change } else { 0 }
  }

  edit timeline = @timelines.get_or_insert(shelf, Timeline.new())
  timeline.add(time, change)
  if timeline.is_empty() { @timelines.swap_remove(shelf) }
}
