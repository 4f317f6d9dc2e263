// What happens to one date that falls on a day off.
import json { Json }
import ./calendar { Calendar, reach }
import ./days { Day }

pub type Response = earlier | later | nearest | cancel | keep
pub Response is Json

pub data DayOffRule { on_holiday: Response = :earlier, on_weekend: Response = :earlier }
pub DayOffRule is Json

// A date is stranded if there's no day within reach to move it to.
pub type Shift = stays | moved(Day) | canceled | stranded

// The day that this leaves a date on, if any.
pub fn Shift.applied_to(self, day: Day) -> Day? {
  match self {
    :stays => day
    :moved(to) => to
    :canceled | :stranded => none
  }
}

// A holiday that falls on a weekend counts as a holiday, unless holidays make no difference.
pub fn DayOffRule.treats_as_holiday(self, day: Day, calendar: Calendar) -> Bool {
  calendar.is_holiday(day) and @on_holiday != :keep
}

pub fn DayOffRule.response_to(self, day: Day, calendar: Calendar) -> Response {
  claim if calendar.is_holiday(day) and @on_holiday != :keep { result == @on_holiday }
  claim if calendar.is_weekend(day) and not calendar.is_holiday(day) { result == @on_weekend }
  claim if @on_holiday == :keep {
    result == (if calendar.is_weekend(day) { @on_weekend } else { :keep })
  }

  if @treats_as_holiday(day, calendar) { return @on_holiday }
  if calendar.is_weekend(day) { @on_weekend } else { :keep }
}

pub fn DayOffRule.shift(self, day: Day, calendar: Calendar) -> Shift {
  spec response = @response_to(day, calendar)
  claim (result == :stays) == (response == :keep)
  claim (result == :canceled) == (response == :cancel)
  claim if calendar.is_working(day) { result == :stays }

  // Nobody is paid on a day off or, having chosen "earlier", late. No date moves further than it
  // must.
  claim if result is :moved(to) {
    calendar.is_working(to)
      and (if response == :earlier { to < day })
      and (if response == :later { to > day })
      and (every between in min(to, day) + 1..max(to, day) { not calendar.is_working(between) })
  }

  // No working day on either side is nearer than the nearest, and a tie goes to the earlier one.
  claim if response == :nearest and result is :moved(to) {
    every other: Day {
      (distance, other_distance) = ((to - day).abs(), (other - day).abs())
      is_better = other_distance < distance or (other_distance == distance and other < to)
      if is_better { not calendar.is_working(other) }
    }
  }

  // A shift gives up just if there's no working day within reach, on any side that it may go to.
  claim if result is :moved(to) { (to - day).abs() <= reach }
  claim if result == :stranded {
    every other: Day {
      is_allowed = (other < day and response != :later) or (other > day and response != :earlier)
      if is_allowed and (other - day).abs() <= reach { not calendar.is_working(other) }
    }
  }

  found = match @response_to(day, calendar) {
    :keep => return :stays
    :cancel => return :canceled
    :earlier => calendar.count_off(1, :working_day, :before, day)
    :later => calendar.count_off(1, :working_day, :after, day)
    :nearest => nearer(
      day,
      calendar.count_off(1, :working_day, :before, day),
      calendar.count_off(1, :working_day, :after, day),
    )
  }

  :moved(found else return :stranded)
}

// A tie goes to the earlier day, since early pay does less harm than late pay.
pub fn nearer(day: Day, before: Day?, after: Day?) -> Day? {
  earlier = before else return after
  if after is some(later) and later - day < day - earlier { later } else { earlier }
}
