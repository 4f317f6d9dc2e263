// Tells a series' dates apart. An id doesn't depend on the days off, or on where any date ends up.
import json { Json }
import time { YearMonth }
import ./days { Day }
import ./link { Link }
import ./position { Position }

// What first asked for a date.
pub type Origin = beat(Day) | in_month(YearMonth, Position) | added(day: Day, number: Int)
pub Origin is Json

// A counted date has the origin of the one that it's counted from. `root` is then the series that
// the origin is in, and `link` is its own series' count.
pub data DateId { origin: Origin, root: Int? = none, link: Link? = none }
pub DateId is Json

pub fn DateId.counted_by(self, link: Link) -> DateId {
  DateId { origin: @origin, root: @root else link.parent, link }
}

pub fn DateId.shares_origin(self, other: DateId) -> Bool {
  @root == other.root and @origin == other.origin
}

// Whether both go back to days of the month in one series' pattern.
pub fn DateId.shares_monthly_root(self, other: DateId) -> Bool {
  @root == other.root and @origin is :in_month(_, _) and other.origin is :in_month(_, _)
}

// Whether both go back to the same month of one series' pattern, and to the same one of its days,
// however that's worded.
pub fn DateId.shares_month_and_day(self, other: DateId) -> Bool {
  (:in_month(month, day), :in_month(other_month, other_day)) =
    (@origin, other.origin) else return false
  @root == other.root and month == other_month and day.number == other_day.number
}

// Whether both go back to one date, whatever the count, and however its day of the month is worded.
pub fn DateId.is_akin_to(self, other: DateId) -> Bool {
  @shares_origin(other) or @shares_month_and_day(other)
}

// An edit that rewords one of a series' days of the month.
pub data NewDay { series: Int, from: Position, to: Position } where from.number == to.number

// A date that was counted from the old day is now counted from the new one, in the same month. That
// holds even while the pattern's start, end or interval leaves the date out.
pub fn DateId.renamed(self, change: NewDay) -> DateId {
  claim result == self or (result.shares_month_and_day(self) and result.link == @link)

  :in_month(month, position) = @origin else return self
  if @root != change.series or position != change.from { return self }
  DateId { ..self, origin: :in_month(month, change.to) }
}
