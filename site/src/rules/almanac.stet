import ./calendar { Calendar }
import ./days { Day }
import ./plan { Plan, is_worked_out }
import ./schedule { Schedule }
import ./series { Series }

// A plan, together with all that has been worked out from it.
pub data Almanac { plan: Plan, calendar: Calendar, schedules: Map<Int, Schedule> }

pub fn Almanac.new(plan: Plan) -> Almanac {
  // The page's dates follow from this plan's own series and days off.
  claim result.plan == plan and identical(result.calendar, plan.office.calendar())
  claim is_worked_out(plan.series, result.schedules, result.calendar)

  // Unless it was placed by hand, no date is on a day listed by a series that it keeps clear of.
  // The clashes are just the days that both have.
  claim every series in plan.series {
    own = result.schedules[series.id]
    every day: Day {
      is_shared = own.dates.has(day)
        and any other in series.keeps_clear.others { result.schedules[other].dates.has(day) }
      own.clashes.has(day) == is_shared
        and if is_shared { series.exceptions.any(it => it.places() == day) }
    }
  }

  calendar = plan.office.calendar()
  Almanac { plan, schedules: plan.schedules(calendar), calendar }
}

pub fn Almanac.series_on(self, day: Day) -> List<Series> {
  @plan.series.filter(series => @schedules[series.id].has(day))
}

// Lists those that have this day, of the series that this one keeps clear of.
pub fn Almanac.takers(self, series: Series, day: Day) -> List<Series> {
  @plan.kept_clear_of(series).filter(other => @schedules[other.id].has(day))
}
