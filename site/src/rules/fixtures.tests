import json
import time { Date }
import ./calendar { Calendar }
import ./days { Day, PlanDate, date_of }
import ./plan { Plan }

pub fn date(text: Str) -> PlanDate { Date.parse(text) else panic("that isn't a date") }

pub fn on(text: Str) -> Day { date(text).day_number() }

pub fn written(days: [Day]) -> Text { days.map(day => "{date_of(day)}").join(" ") }

// An office that works from Monday to Friday, apart from these holidays.
pub fn closed_on(holidays: [Str]) -> Calendar {
  Calendar {
    work_week: [:monday, :tuesday, :wednesday, :thursday, :friday],
    holidays: Map.of(holidays, holiday => (on(holiday), "Founders' Day")),
  }
}

// Saves a plan as the first two formats did, with no numbers on a pattern's one or two days.
pub fn without_numbers(plan: Plan) -> Text {
  json.encode(plan).replace(`,"number":1`, "").replace(`,"number":2`, "")
}
