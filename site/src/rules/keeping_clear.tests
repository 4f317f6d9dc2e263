// Keeps the examples clear of each other, in 2027.
import ./clearance { ClearRule, TakenResponse }
import ./days { date_of }
import ./editing { change }
import ./example { example_plan }
import ./fixtures { date }
import ./moves { add_exception }
import ./plan { Plan }
import ./shift { DayOffRule }

pub const payday = 1
pub const timesheets = 2
pub const board = 3
pub const team = 4
pub const lunch = 5

pub fn keep_clear(edit plan: Plan, id: Int, others: [Int], on_taken: TakenResponse = :earlier) {
  change(edit plan, id, it => it.keeps_clear = ClearRule { others, on_taken })
}

pub fn move(edit plan: Plan, id: Int, from: Str, to: Str) {
  add_exception(edit plan, id, :move(date("2027-{from}"), date("2027-{to}")))
}

// Gives "01-28 03-31".
fn Plan.listed(self, id: Int, month: Int? = none) -> Text {
  dates = @schedule(id).dates.map(date_of)
  shown = dates.filter(it => it.year == 2027 and it.month == (month else it.month))
  shown.map(it => "{"{it}"[5..]}").join(" ")
}

test "the board meeting leaves each payday as chosen, and no payday changes" {
  (response, expected) = each(
    (TakenResponse.earlier, "01-28 03-31 05-27 07-29 09-29 11-29"),
    (:nearest, "01-28 03-31 05-27 07-29 09-29 11-29"),
    (:later, "02-01 03-31 06-01 08-02 10-01 12-01"),
    (:cancel, "03-31"),
  )
  var plan = example_plan(2027)
  keep_clear(edit plan, board, [payday], on_taken: response)
  expect plan.listed(board) == expected
  expect plan.listed(payday) == example_plan(2027).listed(payday)
}

test "a series keeps clear of where another's dates ended up" {
  var plan = example_plan(2027)
  keep_clear(edit plan, board, [payday])
  keep_clear(edit plan, lunch, [payday, board])
  expect plan.listed(lunch) == "01-27 04-29 07-28 10-28 12-29"
}

test "a follower counts from where a date ended up, and counts taken days" {
  var plan = example_plan(2027)
  keep_clear(edit plan, payday, [team])
  expect plan.listed(payday, month: 3) == "03-12 03-30"
  expect plan.listed(timesheets, month: 3) == "03-09 03-25"
  keep_clear(edit plan, payday, [team], on_taken: :cancel)
  expect plan.listed(payday, month: 3) == "03-30" and plan.listed(timesheets, month: 3) == "03-25"

  keep_clear(edit plan, payday, [])
  keep_clear(edit plan, timesheets, [team])
  expect [3, 4, 9].map(month => plan.listed(timesheets, month: month))
    == ["03-10 03-25", "04-09 04-27", "09-10 09-24"]
}

test "a moved date stays put, whatever the other series does" {
  var plan = example_plan(2027)
  keep_clear(edit plan, board, [payday])
  move(edit plan, board, each("01-28", "01-29"), "01-15")
  move(edit plan, payday, "05-28", "05-27")
  add_exception(edit plan, payday, :skip(date("2027-07-30")))
  expect plan.listed(board) == "01-15 03-31 05-28 07-30 09-29 11-29"
  move(edit plan, payday, "01-15", "01-14")
  change(edit plan, payday, it => it.pattern.unit = :day)
  expect plan.listed(board, month: 1) == "01-15"
}

test "a date is moved or skipped by any of its three days" {
  day = each("12-31", "12-30", "12-29")
  var plan = example_plan(2027)
  keep_clear(edit plan, lunch, [payday])
  var skipped = copy plan
  add_exception(edit skipped, lunch, :skip(date("2027-{day}")))
  expect skipped.listed(lunch, month: 12) == ""
  move(edit plan, lunch, day, "12-15")
  expect plan.listed(lunch, month: 12) == "12-15"

  // Skipping the day that it was moved from is a change of mind.
  add_exception(edit plan, lunch, :skip(date("2027-{day}")))
  expect plan.series == skipped.series
}

test "a skip catches a date before it's kept clear, and after" {
  var plan = example_plan(2027)
  keep_clear(edit plan, board, [payday], on_taken: :later)
  add_exception(edit plan, board, :skip_month(2))
  expect plan.listed(board) == "03-31 06-01 08-02 10-01 12-01"
  add_exception(edit plan, lunch, :skip(date("2027-12-30")))
  keep_clear(edit plan, lunch, [payday])
  expect plan.listed(lunch) == "01-28 04-29 07-29 10-28"
}

test "a date that's dropped on its free day can be moved from there" {
  var plan = example_plan(2027)
  keep_clear(edit plan, board, [payday], on_taken: :later)
  add_exception(edit plan, board, :skip_month(2))
  move(edit plan, board, "02-01", "01-27")
  expect plan.listed(board, month: 1) == "01-27"
}

test "a series' own dates don't push each other" {
  var plan = example_plan(2027)
  change(edit plan, team, it => it.pattern.weekdays = [:monday, :tuesday])
  keep_clear(edit plan, team, [payday], on_taken: :later)
  expect plan.listed(team, month: 3) == "03-01 03-02 03-16 03-29 03-31"
}

test "a series that keeps dates on days off still only shifts to a free day" {
  var plan = example_plan(2027)
  keep = DayOffRule { on_holiday: :keep, on_weekend: :keep }
  for id in [payday, team] { change(edit plan, id, it => it.days_off = keep) }
  keep_clear(edit plan, team, [payday])
  expect plan.listed(team, month: 1) == "01-04 01-18"
  expect plan.listed(team, month: 2) == "02-01 02-12"
}

test "a date with no free day within reach is dropped" {
  var plan = example_plan(2027)
  change(edit plan, payday, it => it.pattern.unit = :day)
  keep_clear(edit plan, board, [payday], on_taken: :later)
  expect plan.listed(board) == ""
  change(edit plan, payday, it => it.pattern.end = date("2027-02-12"))
  expect plan.listed(board) == "02-16 03-31 05-28 07-30 09-30 11-30"
}
