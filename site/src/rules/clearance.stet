// How one series keeps clear of others, such as "Board meeting keeps clear of Payday".
import json { Json }
import ./calendar { Calendar, reach }
import ./days { Day, is_ascending, month_of }
import ./shift { Response, Shift, nearer }

// These are the choices for a day off, apart from keeping the date there.
pub type TakenResponse = earlier | later | nearest | cancel
pub TakenResponse is Json

pub fn TakenResponse.of(response: Response) -> TakenResponse? {
  TakenResponse.from_name(response.name)
}

pub fn TakenResponse.response(self) -> Response {
  match self {
    :earlier => :earlier
    :later => :later
    :nearest => :nearest
    :cancel => :cancel
  }
}

// `others` has the ids of the series to keep clear of.
pub data ClearRule { others: List<Int> = [], on_taken: TakenResponse = :earlier }
pub ClearRule is Json

// The days that those series have taken, and what happens to one date that falls on one. The free
// days round them are found once, or each date in a long run of taken days would search all of it.
pub type Clearance {
  pub readonly response: TakenResponse,
  pub readonly taken: Set<Day>,
  free: List<Day>,
}
  claim is_ascending(@free)

pub fn Clearance.new(response: TakenResponse, taken: [Day], calendar: Calendar) -> Clearance {
  claim result.response == response and result.fits(calendar)
  claim every day: Day { result.taken.has(day) == taken.has(day) }

  busy = Set.of(taken)
  var free = List<Day>()
  if taken.min() is some(first) and taken.max() is some(last) {
    for day in first - reach..=last + reach {
      invariant is_ascending(free) and every found in free {
        found < day and not busy.has(found) and calendar.is_working(found)
      }

      invariant every near: Day {
        if first - reach <= near < day and not busy.has(near) and calendar.is_working(near) {
          free.has(near)
        }
      }

      if not busy.has(day) and calendar.is_working(day) { free.push(day) }
    }
  }

  Clearance { response, taken: busy, free }
}

pub spec fn Clearance.is_free(self, day: Day, calendar: Calendar) -> Bool {
  not @taken.has(day) and calendar.is_working(day)
}

// Whether it has found every day that's free under this calendar, within reach of a taken one.
pub spec fn Clearance.fits(self, calendar: Calendar) -> Bool {
  (every day in @free { @is_free(day, calendar) }) and every day in @taken {
    every near: Day {
      if (near - day).abs() <= reach and @is_free(near, calendar) { @free.has(near) }
    }
  }
}

pub fn Clearance.shift(self, day: Day, stays_in_month: Bool, calendar: Calendar) -> Shift {
  proved require @fits(calendar)
  claim if stays_in_month {
    result.keeps_to_month(@chosen_shift(day, calendar), day, it => @is_free(it, calendar))
  } else {
    result == @chosen_shift(day, calendar)
  }

  claim if stays_in_month and result.applied_to(day) is some(to) { month_of(to) == month_of(day) }

  chosen = @chosen_shift(day, calendar)
  if not stays_in_month { return chosen }
  chosen.kept_in_month(day, side => {
    (before, after) = @free_around(day)
    if side == :before { before } else { after }
  })
}

// Where the choice for taken days sends a date, leaving aside its month.
fn Clearance.chosen_shift(self, day: Day, calendar: Calendar) -> Shift {
  proved require @fits(calendar)
  claim result is not :turned(_, _) | :shut_in
  claim (result == :stays) == not @taken.has(day)
  claim (result == :canceled) == (@taken.has(day) and @response == :cancel)

  // It goes to a free day within reach, on the side that was chosen.
  claim if result is :moved(to) { @allows(day, to) and @is_free(to, calendar) }

  // No free day that it may go to is nearer, and a tie goes to the earlier one. It only gives up if
  // there's none.
  claim every other: Day {
    if @allows(day, other) and @is_free(other, calendar) {
      result != :stranded
        and if result is :moved(to) { ((to - day).abs(), to) <= ((other - day).abs(), other) }
    }
  }

  if not @taken.has(day) { return :stays }
  (before, after) = @free_around(day)
  found = match @response {
    :cancel => return :canceled
    :earlier => before
    :later => after
    :nearest => nearer(day, before, after)
  }

  if found is some(to) and (to - day).abs() <= reach { :moved(to) } else { :stranded }
}

// The closest free day before it, and the closest after.
fn Clearance.free_around(self, taken_day: Day) -> (Day?, Day?) {
  at = @free.partition_point(it => it < taken_day)
  (@free.get(at - 1), @free.get(at))
}

spec fn Clearance.allows(self, from: Day, to: Day) -> Bool {
  (to - from).abs() <= reach
    and (if @response == :earlier { to < from })
    and (if @response == :later { to > from })
}
