// Which reports a ranking counts.
import ./reports { Name, Second }

pub const max_window = 6 * 60 * 60  // in seconds, and enough for a whole match day

pub type Area = stadium | zone(Name)

pub type Window = Int where 1 <= it <= max_window

// Stock belongs to a zone, so nothing runs out in the stadium as a whole.
pub type Subject = best_sellers(Area) | running_out(zone: Name)

// Subscriptions with the same scope share their totals.
pub data Scope { subject: Subject, window: Window }

// The seconds from `start` up to, but not including, `end`.
pub data Period { start: Int, end: Int }

pub fn Area.has(self, zone: Name) -> Bool {
  match self {
    :stadium => true
    :zone(name) => name == zone
  }
}

// A window ends with the current second, so a sale counts for exactly `window` seconds.
pub fn last_seconds(window: Window, now: Second) -> Period {
  claim result.end == now + 1 and result.end - result.start == window

  Period { start: now - window + 1, end: now + 1 }
}

pub fn Scope.period_at(self, now: Second) -> Period {
  claim result.end == now + 1 and result.end - result.start == @window

  last_seconds(@window, now)
}

pub fn Period.has(self, time: Second) -> Bool { @start <= time < @end }

// Returns the seconds that aren't also in `other`, which has to be as long as this period.
pub fn Period.outside(self, other: Period) -> Period {
  proved require @end - @start == other.end - other.start
  claim every time: Second { result.has(time) == (@has(time) and not other.has(time)) }

  if @end > other.end {
    Period { start: max(@start, other.end), end: @end }
  } else {
    Period { start: @start, end: min(@end, other.start) }
  }
}
