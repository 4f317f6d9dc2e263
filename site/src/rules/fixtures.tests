// What the tests of the rules and the words share. A day such as "04-30" is in 2027.
import json
import time { Date }
import ../words/explain { explain }
import ./almanac { Almanac }
import ./calendar { Calendar }
import ./clearance { ClearRule, TakenResponse }
import ./days { Day, PlanDate, date_of }
import ./example { example_plan }
import ./moves { add_exception }
import ./office { Closure }
import ./older_plans { read_plan }
import ./plan { Plan }
import ./position { Position }
import ./series { Series }

// The examples' ids.
pub const payday = 1
pub const timesheets = 2
pub const board = 3
pub const team = 4
pub const lunch = 5

pub const last_day = Position { nth: 1, is_from_end: true }
pub const last_working_day = Position { ..last_day, kind: :working_day }

pub fn date(text: Str) -> PlanDate { Date.parse(text) else panic("that isn't a date") }

pub fn on(text: Str) -> Day { date(text).day_number() }

// An office that works from Monday to Friday, apart from these holidays.
pub fn closed_on(holidays: [Str]) -> Calendar {
  Calendar {
    work_week: [:monday, :tuesday, :wednesday, :thursday, :friday],
    holidays: Map.of(holidays, holiday => (on(holiday), "Founders' Day")),
  }
}

// The examples, with Payday on these days of the month.
pub fn paid_on(positions: [Position]) -> Plan {
  var plan = example_plan(2027)
  change(edit plan, payday, it => it.pattern.positions = positions)
  plan
}

// Returns whether the plan accepted the change.
pub fn change(edit plan: Plan, id: Int, make_change: fn(edit Series)) -> ignorable Bool {
  var series = plan.find(id) else panic("there's no such series")
  make_change(edit series)
  plan.put(series)
}

pub fn keep_clear(
  edit plan: Plan,
  id: Int,
  others: [Int],
  on_taken: TakenResponse = :earlier,
) -> ignorable Bool {
  change(edit plan, id, it => it.keeps_clear = ClearRule { others, on_taken })
}

pub fn stay_in_month(edit plan: Plan, id: Int, is_ticked: Bool = true) {
  change(edit plan, id, it => it.days_off.stays_in_month = is_ticked)
}

pub fn move(edit plan: Plan, id: Int, from: Str, to: Str) {
  add_exception(edit plan, id, :move(date("2027-{from}"), date("2027-{to}")))
}

pub fn skip(edit plan: Plan, id: Int, day: Str) {
  add_exception(edit plan, id, :skip(date("2027-{day}")))
}

pub fn close(edit plan: Plan, first: Str, last: Str) {
  close_between(edit plan, date("2027-{first}"), date("2027-{last}"))
}

pub fn close_between(edit plan: Plan, first: PlanDate, last: PlanDate) {
  plan.office.closures.push(Closure { name: "Shutdown", first, last })
}

pub fn opened(saved: Str) -> Plan { read_plan(saved) else panic("a saved plan opens") }

pub fn reloaded(plan: Plan) -> Plan { opened(json.encode(plan)) }

// Puts Payday on "day" and back on "month". The skip ends the run of edits, so the trail can't
// tell the way back.
pub fn try_daily(edit plan: Plan, between: fn(edit Plan)) {
  change(edit plan, payday, it => it.pattern.unit = :day)
  skip(edit plan, payday, "11-03")
  between(edit plan)
  plan = reloaded(plan)
  change(edit plan, payday, it => it.pattern.unit = :month)
}

// Saves a plan as the first two formats did, with no numbers on a pattern's one or two days.
pub fn without_numbers(plan: Plan) -> Text {
  json.encode(plan).replace(`,"number":1`, "").replace(`,"number":2`, "")
}

pub fn dates_of(plan: Plan, id: Int) -> List<Date> { plan.schedule(id).dates.map(date_of) }

// Gives "2027-01-28 2027-03-31".
pub fn written(days: [Day]) -> Text { days.map(day => "{date_of(day)}").join(" ") }

// Gives "01-28 03-31".
pub fn listed(plan: Plan, id: Int, first: Str = "01-01", last: Str = "12-31") -> Text {
  dates = plan.schedule(id).dates.filter(day => on("2027-{first}") <= day <= on("2027-{last}"))
  written(dates).replace("2027-", "")
}

// Gives "15 30".
pub fn days_in(plan: Plan, id: Int, month: Int) -> Text {
  dates = dates_of(plan, id).filter(it => it.year == 2027 and it.month == month)
  dates.map(it => "{it.day}").join(" ")
}

// What a day's card says: whether it's in or out, and then each sentence.
pub fn told(name: Str, day: Str, plan: Plan = example_plan(2027)) -> List<Text> {
  series = plan.series.first_where(it => it.name == name) else panic("there's no such series")
  explanation = explain(on(day), series, Almanac(plan))
  var lines: List<Text> = [if explanation.is_in { "In" } else { "Out" }]
  for sentences in explanation.stories { lines += sentences }
  if explanation.remark is some(remark) { lines.push(remark) }
  lines
}
