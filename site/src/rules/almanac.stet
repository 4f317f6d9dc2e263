import ./calendar { Calendar }
import ./plan { Plan }
import ./schedule { Schedule }

// A plan, together with all that has been worked out from it.
pub data Almanac { plan: Plan, calendar: Calendar, schedules: Map<Int, Schedule> }

pub fn Almanac.new(plan: Plan) -> Almanac {
  calendar = plan.office.calendar()
  Almanac { plan, schedules: plan.schedules(calendar), calendar }
}
