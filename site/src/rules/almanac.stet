import ./calendar { Calendar }
import ./days { Day }
import ./plan { Plan }
import ./schedule { Schedule }
import ./series { Series }

// A plan, together with all that has been worked out from it.
pub data Almanac { plan: Plan, calendar: Calendar, schedules: Map<Int, Schedule> }

pub fn Almanac.new(plan: Plan) -> Almanac {
  calendar = plan.office.calendar()
  Almanac { plan, schedules: plan.schedules(calendar), calendar }
}

pub fn Almanac.series_on(self, day: Day) -> List<Series> {
  @plan.series.filter(series => @schedules[series.id].has(day))
}
