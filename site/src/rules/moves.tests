import ./days { date_of }
import ./example { example_plan }
import ./fixtures { date, without_numbers }
import ./link { Link }
import ./office { Closure }
import ./pattern { Unit }
import ./position { Position }

const payday = 1
const timesheets = 2
const last_day = Position { nth: 1, is_from_end: true }
const last_working_day = Position { ..last_day, kind: :working_day }

fn Plan.days(self, id: Int, month: Int) -> Text {
  dates = @schedule(id).dates.map(date_of).filter(it => it.year == 2027 and it.month == month)
  dates.map(it => "{it.day}").join(" ")
}

fn Plan.move(edit self, id: Int, from: Str, to: Str) {
  add_exception(edit self, id, :move(date("2027-{from}"), date("2027-{to}")))
}

fn Plan.skip(edit self, id: Int, day: Str) {
  add_exception(edit self, id, :skip(date("2027-{day}")))
}

fn Plan.close(edit self, first: Str, last: Str) {
  @office.closures.push(Closure {
    name: "Break",
    first: date("2027-{first}"),
    last: date("2027-{last}"),
  })
}

fn Plan.revise(edit self, id: Int, make_change: fn(edit Series)) {
  var series = copy @series[id - 1]
  make_change(edit series)
  @put(series)
}

fn paid_on(positions: [Position]) -> Plan {
  var plan = example_plan(2027)
  plan.revise(payday, it => it.pattern.positions = positions)
  plan
}

test "a move takes every date of its day, and none that comes there later" {
  var plan = paid_on([Position { nth: 30 }, last_day])
  plan.move(timesheets, "03-25", "03-22")
  plan.move(timesheets, "07-27", "07-20")
  plan.close("03-31", "03-31")
  expect plan.days(payday, 3) == "30" and plan.days(timesheets, 3) == "22 25"
  plan.office.work_week.push(:saturday)
  expect plan.days(payday, 7) == "30 31" and plan.days(timesheets, 7) == "20"
}

test "a moved date outlasts days off that leave no day to plan it on" {
  var plan = paid_on([Position { nth: 21, kind: :working_day }])
  plan.revise(payday, it => it.pattern.when_missing = :skip)
  plan.move(payday, "03-29", "03-19")
  plan.move(timesheets, "03-16", "03-15")
  plan.office.work_week = []
  expect plan.days(payday, 3) == "19" and plan.days(timesheets, 3) == "15"
  plan.revise(payday, it => it.pattern.end = date("2027-12-31"))
  expect plan.days(payday, 3) == "19" and plan.days(timesheets, 3) == "15"
}

test "a moved date outlasts days off that push its day before the start, but not a new start" {
  var plan = paid_on([last_working_day])
  plan.revise(payday, it => it.pattern.start = date("2027-12-28"))
  plan.move(payday, "12-30", "12-17")
  plan.revise(payday, it => it.pattern.start = date("2027-12-31"))
  expect plan.days(payday, 12) == ""
  plan.revise(payday, it => it.pattern.start = date("2027-12-28"))
  plan.close("12-27", "12-31")
  expect plan.days(payday, 12) == "17" and plan.days(timesheets, 12) == "14"
}

test "a moved date outlasts days off that push its day past the end" {
  var plan = paid_on([last_working_day])
  plan.move(payday, "12-30", "12-17")
  plan.revise(payday, it => it.pattern.end = date("2027-11-30"))
  plan.close("12-27", "12-31")
  expect plan.days(payday, 12) == ""
  plan.revise(payday, it => it.pattern.end = date("2027-12-24"))
  expect plan.days(payday, 12) == "17"
  plan.office.closures.clear()
  expect plan.days(payday, 12) == "17"
}

test "a move outlasts edits of the other clauses, and doesn't take a new clause's date" {
  var plan = example_plan(2027)
  plan.move(payday, "04-30", "04-28")
  plan.revise(payday, it => it.pattern.positions = [Position { nth: 30 }])
  plan.revise(payday, it => it.pattern.interval = 3)
  expect plan.days(payday, 4) == "28"
  plan.revise(payday, it => it.pattern.add_position())
  expect plan.days(payday, 4) == "28 30"
  plan.revise(payday, it => it.pattern.positions = [last_day])
  expect plan.days(payday, 4) == "30"
}

test "a reworded clause keeps its move only in a month where it plans the same day" {
  var plan = example_plan(2027)
  plan.move(payday, "03-30", "03-26")
  plan.move(payday, "04-30", "04-28")
  plan.revise(payday, it => it.pattern.positions[1] = last_working_day)
  expect plan.days(payday, 3) == "15 31" and plan.days(payday, 4) == "15 28"
  plan.close("04-30", "04-30")
  expect plan.days(payday, 4) == "15 28"
  plan.revise(payday, it => it.pattern.positions[1] = Position { nth: 30 })
  expect plan.days(payday, 3) == "15 26"
}

test "trying another unit leaves the moves as they were" {
  var plan = example_plan(2027)
  plan.move(payday, "03-15", "03-17")
  plan.move(timesheets, "02-09", "02-08")
  before = copy plan
  unit = Unit.all[each(0..4)]
  plan.revise(payday, it => it.pattern.unit = unit)
  plan.revise(payday, it => it.pattern.unit = :month)
  expect plan.series == before.series
}

test "going back by way of other units and weekdays loses no date" {
  var plan = example_plan(2027)
  plan.move(payday, "04-30", "04-28")
  plan.revise(payday, it => it.pattern.add_position())
  plan.revise(payday, it => it.pattern.unit = :day)
  plan.revise(payday, it => it.pattern.unit = :week)
  plan.revise(payday, it => it.pattern.weekdays = [:friday])
  plan.revise(payday, it => it.name = "Salary")
  plan.revise(payday, it => it.pattern.unit = :month)
  expect plan.days(payday, 4) == "15 28 30" and plan.series[0].name == "Salary"
  expect plan.series[0].pattern.weekdays == [:friday]
}

// The skip ends the run of edits, so the trail can't tell the way back.
fn Plan.try_daily(edit self, between: fn(edit Plan)) {
  @revise(payday, it => it.pattern.unit = :day)
  @skip(payday, "11-03")
  between(edit self)
  self = read_plan(json.encode(self)) else panic("it opens")
  @revise(payday, it => it.pattern.unit = :month)
}

test "two dates of one day each come back to their own move" {
  var plan = example_plan(2027)
  plan.move(payday, "04-30", "04-28")
  plan.revise(payday, it => it.pattern.add_position())
  plan.move(payday, "04-30", "04-26")
  plan.try_daily(_ => {})
  expect plan.days(payday, 4) == "15 26 28"
}

test "a move that was made for two dates comes back to both, or to the one that's left" {
  var plan = paid_on([Position { nth: 30 }, last_day])
  plan.move(payday, "04-30", "04-28")
  plan.revise(payday, it => it.pattern.positions.push(last_working_day))
  if each(false, true) { plan.revise(payday, it => it.pattern.positions.remove(1)) }
  plan.try_daily(_ => {})
  expect plan.days(payday, 4) == "28 30"
  plan.revise(payday, it => _ = it.pattern.positions.pop())
  expect plan.days(payday, 4) == "28"
}

test "a move takes no second date after its day or its count has been reworded" {
  var plan = example_plan(2027)
  plan.move(timesheets, "04-27", "04-20")
  plan.revise(payday, it => it.pattern.add_position())
  if each(false, true) {
    plan.revise(payday, it => it.pattern.positions[1].kind = :working_day)
  } else {
    plan.revise(timesheets, it => it.link = Link { parent: payday, kind: :day })
  }

  plan.try_daily(_ => {})
  expect plan.days(timesheets, 4) == "12 20 27"
}

test "a move that's moved on during a detour still comes back to its own date" {
  var plan = example_plan(2027)
  plan.move(payday, "04-30", "04-28")
  plan.revise(payday, it => it.pattern.add_position())
  plan.try_daily(it => it.move(payday, "04-28", "05-03"))
  expect plan.days(payday, 4) == "15 30" and plan.days(payday, 5) == "3 14 28"
}

test "a move comes back to its date, though days off have since planned that on another day" {
  var plan = paid_on([last_working_day])
  plan.move(payday, "04-30", "04-20")
  plan.try_daily(it => it.close("04-29", "04-30"))
  expect plan.days(payday, 4) == "20"
}

test "a move that was made for a daily date still passes to all that's planned on its day" {
  var plan = paid_on([Position { nth: 30 }, last_day])
  plan.try_daily(it => it.move(payday, "04-30", "04-28"))
  expect plan.days(payday, 4) == "28"
}

test "a day that's added again isn't the date that an older move was made for" {
  var plan = example_plan(2027)
  add_exception(edit plan, payday, :extra(date("2027-03-17")))
  plan.move(payday, "03-17", "03-18")
  plan.revise(payday, it => it.remove_exception(:extra(date("2027-03-17"))))
  plan.try_daily(it => it.skip(payday, "11-04"))
  add_exception(edit plan, payday, :extra(date("2027-03-17")))
  plan.revise(payday, it => it.pattern.end = date("2027-12-31"))
  expect plan.days(payday, 3) == "15 17 30"
}

test "a move in an earlier plan counts as made for the dates that it has" {
  var plan = second_format(`{"nth": 15}, LAST`)
  plan.revise(payday, it => it.pattern.positions.push(Position { nth: 30 }))
  plan.try_daily(_ => {})
  expect plan.days(payday, 4) == "15 28 30" and plan.days(timesheets, 3) == "8 24 25"
}

test "an earlier plan's move finds its date, if it was saved during or after a try of \"day\"" {
  var plan = example_plan(2027)
  plan.move(payday, "04-30", "04-28")
  plan.revise(payday, it => it.pattern.add_position())
  for unit in [Unit.day, :month][..each(1, 2)] { plan.revise(payday, it => it.pattern.unit = unit) }
  dates = plan.schedule(payday).dates
  plan = read_plan(json.encode(plan).replace(`"made_for"`, `"unknown"`)) else panic("it opens")
  expect plan.schedule(payday).dates == dates and read_plan(json.encode(plan)) == plan
  if each(false, true) { plan.revise(payday, it => it.pattern.unit = :month) }
  plan.try_daily(_ => {})
  expect plan.days(payday, 4) == "15 28 30"
}

test "going back doesn't undo an exception that was made or removed on the way" {
  var plan = example_plan(2027)
  plan.move(payday, "03-15", "03-17")
  plan.move(timesheets, "03-25", "03-22")
  plan.revise(payday, it => it.pattern.interval = 2)
  plan.move(timesheets, "03-22", "03-23")
  plan.revise(payday, it => it.pattern.interval = 1)
  expect plan.days(timesheets, 3) == "12 23"
  plan.revise(payday, it => it.exceptions = [])
  plan.revise(payday, it => it.pattern.interval = 2)
  expect plan.days(payday, 3) == "15 30"
}

test "a new count keeps a move only while it plans the same day" {
  var plan = example_plan(2027)
  plan.move(timesheets, "03-10", "03-08")
  plan.revise(timesheets, it => it.link = Link { parent: payday, kind: :day })
  expect plan.days(timesheets, 3) == "12 26"
  plan.revise(timesheets, it => it.link = Link { parent: payday, kind: :day, count: 5 })
  plan.move(payday, "03-15", "03-17")
  expect plan.days(timesheets, 3) == "8 25"
}

test "a move outlasts a new count or day of the month in any series above it" {
  var plan = example_plan(2027)
  plan.revise(3, it => it.link = Link { parent: timesheets, count: 1 })
  plan.move(3, "03-09", "03-05")
  plan.revise(timesheets, it => it.link = Link { parent: payday, count: 2 })
  expect plan.days(3, 3) == "5 25"
  plan.revise(payday, it => it.pattern.positions[0].nth = 16)
  expect plan.days(timesheets, 3) == "12 26" and plan.days(3, 3) == "5 25"
}

test "choosing to skip a short month skips its moved date" {
  var plan = example_plan(2027)
  plan.move(payday, "02-26", "02-24")
  plan.revise(payday, it => it.pattern.when_missing = :skip)
  expect plan.days(payday, 2) == "12"
  plan.revise(payday, it => it.pattern.when_missing = :clamp)
  expect plan.days(payday, 2) == "12 24"
}

test "a date that's moved again outlasts days off, though an edit once left it without a day" {
  var plan = paid_on([Position { nth: 21, kind: :working_day }])
  plan.move(payday, "03-29", "03-19")
  plan.close("03-01", "03-05")
  plan.revise(payday, it => it.pattern.when_missing = :skip)
  expect plan.days(payday, 3) == ""
  plan.office.closures.clear()
  expect plan.days(payday, 3) == "19"
  plan.move(payday, "03-19", "03-18")
  plan.close("03-01", "03-05")
  expect plan.days(payday, 3) == "18"
}

test "days off may bring back a move that an edit stopped, but a new end doesn't" {
  var plan = paid_on([Position { nth: 21, kind: :working_day }])
  plan.move(payday, "03-29", "03-26")
  plan.close("03-15", "03-19")
  plan.revise(payday, it => it.pattern.when_missing = :skip)
  expect plan.days(payday, 3) == ""
  for end in ["03-10", "12-31"][..each(0, 2)] {
    plan.revise(payday, it => it.pattern.end = date("2027-{end}"))
    expect plan.days(payday, 3) == ""
  }

  plan.office.closures.clear()
  expect plan.days(payday, 3) == "26"
}

test "a later end brings back a move that days off have since left without its day" {
  var plan = paid_on([Position { nth: 21, kind: :working_day }])
  plan.revise(payday, it => it.pattern.when_missing = :skip)
  plan.move(payday, "03-29", "03-26")
  plan.revise(payday, it => it.pattern.end = date("2027-03-10"))
  if each(false, true) {
    second = without_numbers(plan).replace(`,"is_outside":true`, "").replace(`"trail"`, `"unknown"`)
    plan = read_plan(second) else panic("it opens")
  }

  plan.close("03-15", "03-19")
  plan.revise(payday, it => it.pattern.end = date("2027-03-29"))
  expect plan.days(payday, 3) == "26" and plan.days(timesheets, 3) == "23"
}

test "a later end doesn't bring back the moved date of a month that's since been skipped" {
  var plan = example_plan(2027)
  plan.move(payday, "02-26", "02-24")
  plan.revise(payday, it => it.pattern.end = date("2027-01-31"))
  plan.revise(payday, it => it.pattern.when_missing = :skip)
  plan.revise(payday, it => it.pattern.end = none)
  expect plan.days(payday, 2) == "12"
}

test "a move outlasts a count that gives up, though its parent was once edited onto a skip" {
  var plan = example_plan(2027)
  plan.move(timesheets, "03-10", "03-08")
  plan.skip(payday, "03-16")
  plan.revise(payday, it => it.pattern.positions[0].nth = 16)
  plan.move(payday, "03-16", "03-17")
  expect plan.days(timesheets, 3) == "8 25"
  plan.office.work_week = []
  expect plan.days(timesheets, 3) == "8"
}

test "a move outlasts a new day of the month while its parent is skipped along with another" {
  var plan = paid_on([Position { nth: 30 }, last_working_day])
  plan.move(timesheets, "03-26", "03-22")
  plan.close("03-31", "03-31")
  plan.skip(payday, "03-30")
  plan.revise(payday, it => it.pattern.positions[1] = Position { nth: 29 })
  expect plan.days(timesheets, 3) == "22"
}

test "a new day of the month doesn't hand a move the date of another clause" {
  var plan = example_plan(2027)
  plan.move(timesheets, "03-10", "03-08")
  plan.skip(payday, "03-30")
  plan.move(payday, "03-15", "03-30")
  plan.revise(payday, it => it.pattern.positions[0].nth = 16)
  plan.revise(payday, it => it.exceptions = [])
  expect plan.days(payday, 3) == "16 30" and plan.days(timesheets, 3) == "8 25"
}

test "a new day of the month doesn't hand a move the date of another month" {
  var plan = paid_on([last_day])
  plan.move(timesheets, "04-27", "04-20")
  plan.revise(payday, it => it.pattern.positions[0].is_from_end = false)

  // 1 May shifts to 30 April, so May's timesheets are now planned where April's were.
  expect plan.days(payday, 4) == "1 30" and plan.days(timesheets, 4) == "20 27"
}

test "a move outlasts a new day of the month, though the menus pass through one before the start" {
  var plan = example_plan(2027)
  plan.revise(payday, it => it.pattern.start = date("2027-03-10"))
  plan.move(timesheets, "03-10", "03-08")
  plan.revise(payday, it => it.pattern.positions[0].nth = 3)
  expect plan.days(timesheets, 3) == "25 30"
  plan.revise(payday, it => it.pattern.positions[0].kind = :weekday(:friday))
  expect plan.days(payday, 3) == "19 30" and plan.days(timesheets, 3) == "8 25"
}

test "a move whose month's new day is before the start doesn't take another month's date" {
  var plan = paid_on([last_day])
  plan.revise(payday, it => it.pattern.start = date("2027-04-10"))
  plan.move(timesheets, "04-27", "04-20")
  plan.revise(payday, it => it.pattern.positions[0].is_from_end = false)

  // These are May's dates, since 1 May shifts to 30 April.
  expect plan.days(payday, 4) == "30" and plan.days(timesheets, 4) == "27"
}

test "two days of the month that are the same each keep their own moves" {
  var plan = paid_on([Position { nth: 15 }, last_day])
  plan.move(timesheets, "03-10", "03-08")
  plan.move(payday, "04-30", "04-28")
  plan.revise(payday, it => it.pattern.positions[0] = last_day)
  expect plan.days(payday, 3) == "31" and plan.days(timesheets, 3) == "8 26"
  expect plan.days(payday, 4) == "28 30"

  // The other day now plans its timesheets where the removed one did.
  plan.revise(payday, it => it.pattern.positions.remove(0))
  plan.revise(payday, it => it.pattern.positions[0].kind = :working_day)
  expect plan.days(payday, 3) == "31" and plan.days(timesheets, 3) == "26"
}

test "a day that's removed and later added again has its moves back" {
  var plan = paid_on([Position { nth: 5 }, Position { nth: 15 }, Position { nth: 30 }])
  plan.move(timesheets, "03-25", "03-22")
  plan.revise(payday, it => it.pattern.positions.remove(0))
  plan.revise(payday, it => it.pattern.positions.remove(1))
  plan.close("03-29", "03-29")
  plan.revise(payday, it => it.pattern.add_position())
  plan.revise(payday, it => it.pattern.positions[1] = Position { nth: 30 })
  expect plan.days(payday, 3) == "15 30" and plan.days(timesheets, 3) == "10 22"
}

test "a series' own move comes back with its clause, as whichever of the days" {
  var plan = paid_on([Position { nth: 15 }, last_working_day])
  plan.move(payday, "12-30", "12-17")
  plan.revise(payday, it => it.pattern.positions.remove(1))
  plan.close("12-27", "12-31")
  plan.revise(payday, it => it.pattern.positions[0] = last_working_day)
  expect plan.days(payday, 12) == "17"
}

test "a moved date is skipped along with the one that it's counted from" {
  var plan = example_plan(2027)
  plan.move(timesheets, "02-09", "02-08")
  plan.revise(payday, it => it.days_off.on_holiday = :cancel)
  expect plan.days(timesheets, 2) == "23"
}

test "the day that a move names still stands for its date, and skipping it can't bring it back" {
  var plan = paid_on([last_working_day])
  plan.move(payday, "12-30", "12-17")
  plan.close("12-27", "12-31")
  plan.move(payday, "12-30", "12-16")
  expect plan.days(payday, 12) == "16" and plan.series[0].exceptions.size == 1
  plan.skip(payday, "12-30")
  expect plan.days(payday, 12) == "16"
}

test "skipping the day that a date left replaces its move, and moving it replaces the skip" {
  var plan = example_plan(2027)
  plan.move(payday, "03-15", "03-17")
  plan.skip(payday, "03-15")
  expect plan.days(payday, 3) == "30" and plan.series[0].exceptions.size == 1
  plan.move(payday, "03-15", "03-16")
  expect plan.days(payday, 3) == "16 30" and plan.series[0].exceptions.size == 1
}

test "a date that's put on a day that another has left is moved or skipped alone" {
  var plan = example_plan(2027)
  plan.move(payday, "03-15", "03-17")
  plan.move(payday, "03-30", "03-15")
  var skipped = copy plan
  skipped.skip(payday, "03-15")
  expect skipped.days(payday, 3) == "17"
  plan.move(payday, "03-15", "03-29")
  expect plan.days(payday, 3) == "17 29"
}

test "a move outlasts a move of the added date that it's counted from" {
  var plan = example_plan(2027)
  add_exception(edit plan, payday, :extra(date("2027-03-22")))
  plan.move(timesheets, "03-17", "03-16")
  plan.move(payday, "03-22", "03-23")
  expect plan.days(payday, 3) == "15 23 30" and plan.days(timesheets, 3) == "10 16 25"
}

test "a copy of a series has its moves" {
  var plan = example_plan(2027)
  plan.move(timesheets, "03-10", "03-08")
  plan.add(copy plan.series[1])
  expect plan.days(6, 3) == "8 25"
}

test "a plan in the first format opens with the dates that it had" {
  var first = example_plan(2027)
  moves = [
    ("02-12", "02-10"), ("02-15", "02-11"), ("03-15", "03-17"), ("03-17", "03-18"),
    ("04-01", "04-02"),
  ]
  first.revise(payday, it => {
    it.exceptions =
      moves.map(((from, to)) => Exception.move(date("2027-{from}"), date("2027-{to}")))
    it.exceptions += [:skip(date("2027-03-17")), :extra(date("2027-04-01"))]
  })

  first.revise(timesheets, it => it.exceptions = [:move(date("2027-03-12"), date("2027-03-11"))])
  plan = read_plan(without_numbers(first)) else panic("it opens")
  expect [2, 3, 4].map(month => plan.days(payday, month)) == ["11 26", "17 30", "1 15 30"]
  expect plan.days(timesheets, 3) == "11 25 29"
  expect read_plan(json.encode(plan)) == plan
}

// Opens a plan in the second format. Payday's last day of April is moved to the 28th, and March's
// timesheets are moved to the 8th for the 15th day, and to the 24th for the last day.
fn second_format(positions: Str) -> Plan {
  text = `
    {"office": {}, "series": [
      {"id": 1, "name": "Payday", "pattern": {"start": "2027-01-01", "positions": [POSITIONS]},
        "exceptions": [{"moved": {"from": "2027-04-30", "to": "2027-04-28", "holds": [
          {"id": {"origin": {"in_month": ["2027-04", LAST]}}, "day": 20938, "is_cut": false}]}}]},
      {"id": 2, "name": "Timesheets due", "pattern": {"start": "2027-01-01"}, "link": {"parent": 1},
        "exceptions": [
          {"moved": {"from": "2027-03-10", "to": "2027-03-08", "holds": [
            {"id": {"origin": {"in_month": ["2027-03", {"nth": 15}]}, "root": 1,
              "link": {"parent": 1}}, "day": 20887, "is_cut": false}]}},
          {"moved": {"from": "2027-03-26", "to": "2027-03-24", "holds": [
            {"id": {"origin": {"in_month": ["2027-03", LAST]}, "root": 1,
              "link": {"parent": 1}}, "day": 20903, "is_cut": false}]}}]}]}
    `
  filled = text.replace("POSITIONS", positions).replace("LAST", `{"nth": 1, "is_from_end": true}`)
  read_plan(filled) else panic("it opens")
}

test "a plan in the second format opens with its dates, and its moves follow their days" {
  var plan = second_format(`{"nth": 15}, LAST`)
  expect plan.days(payday, 4) == "15 28" and plan.days(timesheets, 3) == "8 24"
  expect read_plan(json.encode(plan)) == plan
  plan.revise(payday, it => it.pattern.positions[0] = last_day)
  plan.revise(payday, it => it.pattern.positions[0].kind = :weekday(:friday))
  expect plan.days(payday, 3) == "26 31" and plan.days(timesheets, 3) == "8 24"
}

test "in the second format, a move has both of two days that were saved alike" {
  var plan = second_format("LAST, LAST")
  expect plan.days(payday, 4) == "28" and plan.days(timesheets, 3) == "24"
  at = each(0, 1)
  plan.revise(payday, it => it.pattern.positions[at].kind = :weekday(:friday))
  expect plan.days(timesheets, 3) == "24"
  plan.revise(payday, it => it.pattern.positions[at].kind = :day)
  expect plan.days(payday, 4) == "28" and plan.days(timesheets, 3) == "24"
}

test "in the second format, the move of a day that was removed comes back when it's added" {
  var plan = second_format(`{"nth": 15}`)
  expect plan.days(timesheets, 3) == "8"
  plan.revise(payday, it => it.pattern.add_position())
  expect plan.days(payday, 4) == "15 28" and plan.days(timesheets, 3) == "8 24"
}

test "a date that the second format listed past its end stays until the start or end is edited" {
  text = `
    {"office": {"closures": [{"name": "Break", "first": "2027-03-15", "last": "2027-03-19"}]},
      "series": [{"id": 1, "name": "Payday", "pattern": {"start": "2027-01-01", "end": "2027-03-10",
        "positions": [{"nth": 21, "kind": "working_day"}], "when_missing": "skip"},
        "exceptions": [{"moved": {"from": "2027-03-29", "to": "2027-03-26", "holds": [
          {"id": {"origin": {"in_month": ["2027-03", {"nth": 21, "kind": "working_day"}]}},
            "day": 20906, "is_cut": false}]}}]}]}
    `
  var plan = read_plan(text) else panic("it opens")
  expect plan.days(payday, 3) == "26"
  plan.revise(payday, it => it.pattern.end = date("2027-03-11"))
  expect plan.days(payday, 3) == ""
  plan.revise(payday, it => it.pattern.end = date("2027-03-10"))
  expect plan.days(payday, 3) == "26"
}
