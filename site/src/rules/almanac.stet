import ./calendar { Calendar }
import ./days { Day }
import ./plan { Plan, is_worked_out }
import ./schedule { Schedule }
import ./series { Series, clashes_are_by_hand, dates_stay_in_months }

// A plan, together with all that has been worked out from it.
pub data Almanac { plan: Plan, calendar: Calendar, schedules: Map<Int, Schedule> }

pub fn Almanac.new(plan: Plan) -> Almanac {
  // The page's dates follow from this plan's own series and days off.
  claim result.plan == plan and identical(result.calendar, plan.office.calendar())
  claim is_worked_out(plan.series, result.schedules, result.calendar)

  // Unless it was placed by hand, no date is on a day listed by a series that it keeps clear of.
  claim every series in plan.series { series.clashes_only_by_hand(result.schedules) }

  // With its box ticked, a series has no date outside its month, unless it was placed by hand.
  claim every series in plan.series { series.stays_in_months(result.schedules[series.id]) }

  calendar = plan.office.calendar()
  schedules = plan.schedules(calendar)
  prove every series in plan.series { series.clashes_only_by_hand(schedules) } by {
    clashes_are_by_hand(series, schedules, calendar)
  }

  prove every series in plan.series { series.stays_in_months(schedules[series.id]) } by {
    dates_stay_in_months(series, schedules, calendar)
  }

  Almanac { plan, schedules, calendar }
}

pub fn Almanac.series_on(self, day: Day) -> List<Series> {
  @plan.series.filter(series => @schedules[series.id].has(day))
}

// Lists those that have this day, of the series that this one keeps clear of.
pub fn Almanac.takers(self, series: Series, day: Day) -> List<Series> {
  @plan.kept_clear_of(series).filter(other => @schedules[other.id].has(day))
}
