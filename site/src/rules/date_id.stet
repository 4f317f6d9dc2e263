// Tells a series' dates apart. An id doesn't depend on the days off, or on where any date ends up.
import json { Json }
import time { YearMonth }
import ./days { Day }
import ./link { Link }
import ./position { Position }

// What first asked for a date.
pub type Origin = beat(Day) | in_month(YearMonth, Position) | added(Day)
pub Origin is Json

// A counted date has the origin of the one that it's counted from. `root` is then the series that
// the origin is in, and `link` is its own series' count.
pub data DateId { origin: Origin, root: Int? = none, link: Link? = none }
pub DateId is Json

pub fn DateId.counted_by(self, link: Link) -> DateId {
  DateId { origin: @origin, root: @root else link.parent, link }
}
