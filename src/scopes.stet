// Which sales a ranking counts.
import ./sales { Name, Second }

pub const max_window = 6 * 60 * 60  // in seconds, and enough for a whole match day

pub type Area = stadium | zone(Name)

// The seconds from `first` to `last`, including both. It's empty if `last` is before `first`.
pub data Period { first: Int, last: Second }

pub fn Area.has(self, zone: Name) -> Bool {
  match self {
    :stadium => true
    :zone(name) => name == zone
  }
}
