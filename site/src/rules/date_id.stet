// Tells a series' dates apart. An id doesn't depend on the days off, or on where any date ends up.
import json { Json }
import time { YearMonth }
import ./days { Day }
import ./link { Link }
import ./position { Position }

// What first asked for a date.
pub type Origin = beat(Day) | in_month(YearMonth, Position) | added(day: Day, number: Int)
pub Origin is Json

// A counted date has the origin of the one that it's counted from. `root` is then the series that
// the origin is in, and `link` is its own series' count.
pub data DateId { origin: Origin, root: Int? = none, link: Link? = none }
pub DateId is Json

pub fn DateId.counted_by(self, link: Link) -> DateId {
  DateId { origin: @origin, root: @root else link.parent, link }
}

pub fn DateId.shares_origin(self, other: DateId) -> Bool {
  @root == other.root and @origin == other.origin
}

// Whether both go back to the same month of one series' pattern.
pub fn DateId.shares_month(self, other: DateId) -> Bool {
  (:in_month(month, _), :in_month(other_month, _)) = (@origin, other.origin) else return false
  @root == other.root and month == other_month
}
