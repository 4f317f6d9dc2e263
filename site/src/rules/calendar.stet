// Which days are working days, and how to count along them.
import json { Json }
import ./days { Day, Weekday, weekday_of }

// A count gives up after two years, so that it ends even if the office never opens.
pub const reach = 730
claim reach == 2 * 365

pub data Calendar { work_week: List<Weekday>, holidays: Map<Day, Text> = Map() }

// What a clause counts, as in "the 3rd day", "the 3rd working day" or "the 3rd Friday".
pub type DayKind = day | working_day | weekday(Weekday)
pub DayKind is Json

pub type Direction = before | after
pub Direction is Json

pub fn Calendar.is_weekend(self, day: Day) -> Bool { not @work_week.has(weekday_of(day)) }

pub fn Calendar.is_holiday(self, day: Day) -> Bool { @holidays.has(day) }

pub fn Calendar.is_working(self, day: Day) -> Bool { not @is_weekend(day) and not @is_holiday(day) }

pub fn Calendar.is_kind(self, day: Day, kind: DayKind) -> Bool {
  match kind {
    :day => true
    :working_day => @is_working(day)
    :weekday(weekday) => weekday_of(day) == weekday
  }
}

// How many days of a kind are within `distance` of `from` on one side, leaving out `from` itself.
pub spec fn Calendar.passed(
  self,
  from: Day,
  direction: Direction,
  kind: DayKind,
  distance: Int,
) -> Int {
  if distance <= 0 { return 0 }
  day = if direction == :before { from - distance } else { from + distance }
  is_counted = Int.min_value() <= day <= Int.max_value() and @is_kind(day, kind)
  @passed(from, direction, kind, distance - 1) + (if is_counted { 1 } else { 0 })
}

// Finds a day such as the third working day before `from`.
pub fn Calendar.count_off(
  self,
  count: Int,
  kind: DayKind,
  direction: Direction,
  from: Day,
) -> Day? {
  require count >= 1
  claim if result is some(day) {
    @is_kind(day, kind)
      and (if direction == :before { day < from } else { day > from })
      and @passed(from, direction, kind, (day - from).abs()) == count
  }

  claim if result is none { @passed(from, direction, kind, reach) < count }

  // A count of one passes over no day of that kind.
  claim if count == 1 and result is some(day) {
    every between in min(day, from) + 1..max(day, from) { not @is_kind(between, kind) }
  }

  // It gives up just if there's no such day within reach.
  claim if result is some(day) { (day - from).abs() <= reach }
  claim if count == 1 and result is none {
    every day in from - reach..=from + reach {
      if (if direction == :before { day < from } else { day > from }) { not @is_kind(day, kind) }
    }
  }

  var found = 0
  for distance in 1..=reach {
    day = if direction == :before { from - distance } else { from + distance }
    if @is_kind(day, kind) { found += 1 }
    if found == count { return day }
  }

  none
}
