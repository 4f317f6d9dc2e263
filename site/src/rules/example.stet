// The plan that a first visit shows. Between them, its series use most of the clauses.
import time { Date }
import ./link { Link }
import ./pattern { Pattern }
import ./plan { Plan }
import ./position { Position }
import ./series { Series }
import ./shift { DayOffRule }

pub fn example_plan(year: Int) -> Plan {
  start = Date { year, month: 1, day: 1 }
  first_monday = start.with_day(7).monday()
  last_working_day = Position { nth: 1, kind: :working_day, is_from_end: true }
  var plan = Plan()
  plan.put(Series {
    id: 1,
    name: "Payday",
    pattern: Pattern { start, positions: [Position { nth: 15 }, Position { nth: 30 }] },
  })

  plan.put(Series {
    id: 2,
    name: "Timesheets due",
    color: :orange,
    pattern: Pattern { start },
    link: Link { parent: 1 },
  })

  plan.put(Series {
    id: 3,
    name: "Board meeting",
    color: :violet,
    pattern: Pattern { start, interval: 2, positions: [last_working_day] },
  })

  plan.put(Series {
    id: 4,
    name: "Team meeting",
    color: :blue,
    pattern: Pattern { start: first_monday, interval: 2, unit: :week, weekdays: [:monday] },
    days_off: DayOffRule { on_holiday: :cancel },
    exceptions: [:skip_month(8)],
  })

  plan.put(Series {
    id: 5,
    name: "Staff lunch",
    color: :pink,
    pattern: Pattern {
      start,
      positions: [Position { nth: 5, kind: :weekday(:friday) }],
      when_missing: :skip,
    },
  })

  plan
}
