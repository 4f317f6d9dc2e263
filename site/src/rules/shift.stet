// What happens to one date that falls on a day off.
import json { Json }
import ./calendar { Calendar, Direction, reach }
import ./days { Day, Span, month_of }

pub type Response = earlier | later | nearest | cancel | keep
pub Response is Json

pub data DayOffRule {
  on_holiday: Response = :earlier,
  on_weekend: Response = :earlier,
  stays_in_month: Bool = false,
}

pub DayOffRule is Json

pub type Shift =
  | stays
  | moved(Day)
  | turned(to: Day, avoided: Day)  // It went the other way, since `avoided` is in another month.
  | canceled
  | stranded  // There's no day within reach to move it to.
  | shut_in   // It has to stay in its month, which has no day to move it to.

// The day that this leaves a date on, if any.
pub fn Shift.applied_to(self, day: Day) -> Day? {
  match self {
    :stays => day
    :moved(to) | :turned(to, _) => to
    :canceled | :stranded | :shut_in => none
  }
}

// Turns back a shift from this day that would leave its month. `closest` finds the closest day that
// a date may go to on one side.
pub fn Shift.kept_in_month(self, day: Day, closest: pure fn(Direction) -> Day?) -> Shift {
  claim if self is not :turned(_, _) and result.applied_to(day) is some(to) {
    month_of(to) == month_of(day)
  }

  :moved(avoided) = self else return self
  month = Span.of_month(month_of(day))
  prove every other in month.first..=month.last { month_of(other) == month_of(day) } by {
    days.months_have_no_gaps(day, other)
  }

  if month.has(avoided) { return self }
  other_way = closest(if avoided < day { :after } else { :before })
  if other_way is some(to) and month.has(to) { :turned(to, avoided) } else { :shut_in }
}

// Whether this is what "Stay in its month" makes of the shift that was chosen for a day, given the
// days that a date may go to.
pub spec fn Shift.keeps_to_month(self, chosen: Shift, day: Day, is_open: fn(Day) -> Bool) -> Bool {
  month = Span.of_month(month_of(day))
  :moved(wanted) = chosen else return self == chosen
  if month.has(wanted) { return self == chosen }
  match self {
    :turned(to, avoided) => avoided == wanted
      and month.has(to)
      and is_open(to)
      and (if wanted < day { to > day } else { to < day })
      and every between in min(to, day) + 1..max(to, day) { not is_open(between) }

    // No date is lost while its month has any day for it.
    :shut_in => every other in month.first..=month.last { not is_open(other) }
    else => false
  }
}

// A holiday that falls on a weekend counts as a holiday, unless holidays make no difference.
pub fn DayOffRule.treats_as_holiday(self, day: Day, calendar: Calendar) -> Bool {
  calendar.is_holiday(day) and @on_holiday != :keep
}

pub fn DayOffRule.response_to(self, day: Day, calendar: Calendar) -> Response {
  claim if calendar.is_holiday(day) and @on_holiday != :keep { result == @on_holiday }
  claim if calendar.is_weekend(day) and not calendar.is_holiday(day) { result == @on_weekend }
  claim if @on_holiday == :keep {
    result == (if calendar.is_weekend(day) { @on_weekend } else { :keep })
  }

  if @treats_as_holiday(day, calendar) { return @on_holiday }
  if calendar.is_weekend(day) { @on_weekend } else { :keep }
}

pub fn DayOffRule.shift(self, day: Day, calendar: Calendar) -> Shift {
  claim if @stays_in_month {
    result.keeps_to_month(@chosen_shift(day, calendar), day, it => calendar.is_working(it))
  } else {
    result == @chosen_shift(day, calendar)
  }

  claim if @stays_in_month and result.applied_to(day) is some(to) { month_of(to) == month_of(day) }

  chosen = @chosen_shift(day, calendar)
  if not @stays_in_month { return chosen }
  chosen.kept_in_month(day, side => calendar.count_off(1, :working_day, side, day))
}

// Where the choices for holidays and weekends send a date, leaving aside its month.
fn DayOffRule.chosen_shift(self, day: Day, calendar: Calendar) -> Shift {
  spec response = @response_to(day, calendar)
  claim result is not :turned(_, _) | :shut_in
  claim (result == :stays) == (response == :keep)
  claim (result == :canceled) == (response == :cancel)
  claim if calendar.is_working(day) { result == :stays }

  // Nobody is paid on a day off or, having chosen "earlier", late. No date moves further than it
  // must.
  claim if result is :moved(to) {
    calendar.is_working(to)
      and (if response == :earlier { to < day })
      and (if response == :later { to > day })
      and (every between in min(to, day) + 1..max(to, day) { not calendar.is_working(between) })
  }

  // No working day on either side is nearer than the nearest, and a tie goes to the earlier one.
  claim if response == :nearest and result is :moved(to) {
    every other: Day {
      (distance, other_distance) = ((to - day).abs(), (other - day).abs())
      is_better = other_distance < distance or (other_distance == distance and other < to)
      if is_better { not calendar.is_working(other) }
    }
  }

  // A shift gives up just if there's no working day within reach, on any side that it may go to.
  claim if result is :moved(to) { (to - day).abs() <= reach }
  claim if result == :stranded {
    every other: Day {
      is_allowed = (other < day and response != :later) or (other > day and response != :earlier)
      if is_allowed and (other - day).abs() <= reach { not calendar.is_working(other) }
    }
  }

  found = match @response_to(day, calendar) {
    :keep => return :stays
    :cancel => return :canceled
    :earlier => calendar.count_off(1, :working_day, :before, day)
    :later => calendar.count_off(1, :working_day, :after, day)
    :nearest => nearer(
      day,
      calendar.count_off(1, :working_day, :before, day),
      calendar.count_off(1, :working_day, :after, day),
    )
  }

  :moved(found else return :stranded)
}

// A tie goes to the earlier day, since early pay does less harm than late pay.
pub fn nearer(day: Day, before: Day?, after: Day?) -> Day? {
  earlier = before else return after
  if after is some(later) and later - day < day - earlier { later } else { earlier }
}
