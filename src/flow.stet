// The units that were sold from each shelf, or delivered to it, second by second. A shelf's total
// then costs a step for each of its busy seconds, however many reports the broker holds.
import ./reports { Second }
import ./scopes { Period }
import ./shelves { Shelf }

// A second with no units has no entry, and nor does a shelf with no such seconds.
pub type Flow { timelines: Map<Shelf, Map<Second, Int>> = Map() }

pub fn Flow.new() -> Flow { Flow {} }

pub fn Flow.total(self, shelf: Shelf, period: Period) -> Int {
  timeline = @timelines.get(shelf) else return 0
  var total = 0
  for time, units in timeline {
    if period.has(time) { total += units }
  }

  total
}

// A negative `change` takes units away.
pub fn Flow.add(edit self, shelf: Shelf, time: Second, change: Int) {
  edit timeline = @timelines.get_or_insert(shelf, Map())
  units = (timeline.get(time) else 0) + change
  if units == 0 { timeline.swap_remove(time) } else { timeline[time] = units }
  if timeline.is_empty() { @timelines.swap_remove(shelf) }
}
