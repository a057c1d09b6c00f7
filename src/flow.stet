// The units that were sold from each shelf, or delivered to it, second by second. A shelf's total
// then costs a step for each of its busy seconds, however many reports the broker holds.
import ./reports { Second }
import ./scopes { Period }
import ./shelves { Shelf, Units, max_shelf_units }

type Timeline = Map<Second, Units>

// A second with no units has no entry, and nor does a shelf with no such seconds.
pub type Flow { timelines: Map<Shelf, Timeline> = Map() }
  claim every shelf: Shelf, period: Period { @units(shelf, period) <= max_shelf_units }

pub fn Flow.new() -> Flow {
  claim every shelf: Shelf, period: Period { result.units(shelf, period) == 0 }

  Flow {}
}

pub spec fn Flow.units(self, shelf: Shelf, period: Period) -> Int {
  if @timelines.get(shelf) is some(timeline) { units_during(timeline, period) } else { 0 }
}

spec fn units_during(timeline: Timeline, period: Period) -> Int {
  timeline.entry_list().sum(entry => if period.has(entry.key) { entry.value } else { 0 })
}

pub fn Flow.total(self, shelf: Shelf, period: Period) -> Units {
  claim result == @units(shelf, period)

  timeline = @timelines.get(shelf) else return 0
  var total = 0
  for time, units in timeline {
    if period.has(time) { total += units }
  }

  total
}

// A negative `change` takes units away.
pub fn Flow.add(edit self, shelf: Shelf, time: Second, change: Int) {
  proved require every period: Period {
    if period.has(time) { 0 <= @units(shelf, period) + change <= max_shelf_units }
  }

  claim every other: Shelf, period: Period {
    @units(other, period)
      == (old self).units(other, period)
        + if other == shelf and period.has(time) { change } else { 0 }
  }

  prove 0 <= @units(shelf, Period { start: time, end: time + 1 }) + change <= max_shelf_units
  edit timeline = @timelines.get_or_insert(shelf, Map())
  spec before = timeline
  prove every period: Period {
    units_during(before, period) == (old self).units(shelf, period)
  }

  proof one_second(timeline, time)
  units = (timeline.get(time) else 0) + change
  if units == 0 { timeline.swap_remove(time) } else { timeline[time] = units }
  prove every period: Period {
    units_during(timeline, period)
      == units_during(before, period) + if period.has(time) { change } else { 0 }
  }

  if timeline.is_empty() { @timelines.swap_remove(shelf) }
}

proof fn one_second(timeline: Timeline, time: Second) {
  claim units_during(timeline, Period { start: time, end: time + 1 }) == (timeline.get(time) else 0)
}
