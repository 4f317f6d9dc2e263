import ./example { example_plan }
import ./fixtures {
  board, change, close, date, days_in, last_day, last_working_day, move, opened, paid_on, payday,
  skip, timesheets, try_daily, without_numbers,
}
import ./link { Link }
import ./pattern { Unit }
import ./position { Position }

test "a move takes every date of its day, and none that comes there later" {
  var plan = paid_on([Position { nth: 30 }, last_day])
  move(edit plan, timesheets, "03-25", "03-22")
  move(edit plan, timesheets, "07-27", "07-20")
  close(edit plan, "03-31", "03-31")
  expect days_in(plan, payday, 3) == "30" and days_in(plan, timesheets, 3) == "22 25"
  plan.office.work_week.push(:saturday)
  expect days_in(plan, payday, 7) == "30 31" and days_in(plan, timesheets, 7) == "20"
}

test "a moved date outlasts days off that leave no day to plan it on" {
  var plan = paid_on([Position { nth: 21, kind: :working_day }])
  change(edit plan, payday, it => it.pattern.when_missing = :skip)
  move(edit plan, payday, "03-29", "03-19")
  move(edit plan, timesheets, "03-16", "03-15")
  plan.office.work_week = []
  expect days_in(plan, payday, 3) == "19" and days_in(plan, timesheets, 3) == "15"
  change(edit plan, payday, it => it.pattern.end = date("2027-12-31"))
  expect days_in(plan, payday, 3) == "19" and days_in(plan, timesheets, 3) == "15"
}

test "a moved date outlasts days off that push its day before the start, but not a new start" {
  var plan = paid_on([last_working_day])
  change(edit plan, payday, it => it.pattern.start = date("2027-12-28"))
  move(edit plan, payday, "12-30", "12-17")
  change(edit plan, payday, it => it.pattern.start = date("2027-12-31"))
  expect days_in(plan, payday, 12) == ""
  change(edit plan, payday, it => it.pattern.start = date("2027-12-28"))
  close(edit plan, "12-27", "12-31")
  expect days_in(plan, payday, 12) == "17" and days_in(plan, timesheets, 12) == "14"
}

test "a moved date outlasts days off that push its day past the end" {
  var plan = paid_on([last_working_day])
  move(edit plan, payday, "12-30", "12-17")
  change(edit plan, payday, it => it.pattern.end = date("2027-11-30"))
  close(edit plan, "12-27", "12-31")
  expect days_in(plan, payday, 12) == ""
  change(edit plan, payday, it => it.pattern.end = date("2027-12-24"))
  expect days_in(plan, payday, 12) == "17"
  plan.office.closures.clear()
  expect days_in(plan, payday, 12) == "17"
}

test "a move outlasts edits of the other clauses, and doesn't take a new clause's date" {
  var plan = example_plan(2027)
  move(edit plan, payday, "04-30", "04-28")
  change(edit plan, payday, it => it.pattern.positions = [Position { nth: 30 }])
  change(edit plan, payday, it => it.pattern.interval = 3)
  expect days_in(plan, payday, 4) == "28"
  change(edit plan, payday, it => it.pattern.add_position())
  expect days_in(plan, payday, 4) == "28 30"
  change(edit plan, payday, it => it.pattern.positions = [last_day])
  expect days_in(plan, payday, 4) == "30"
}

test "a reworded clause keeps its move only in a month where it plans the same day" {
  var plan = example_plan(2027)
  move(edit plan, payday, "03-30", "03-26")
  move(edit plan, payday, "04-30", "04-28")
  change(edit plan, payday, it => it.pattern.positions[1] = last_working_day)
  expect days_in(plan, payday, 3) == "15 31" and days_in(plan, payday, 4) == "15 28"
  close(edit plan, "04-30", "04-30")
  expect days_in(plan, payday, 4) == "15 28"
  change(edit plan, payday, it => it.pattern.positions[1] = Position { nth: 30 })
  expect days_in(plan, payday, 3) == "15 26"
}

test "trying another unit leaves the moves as they were" {
  var plan = example_plan(2027)
  move(edit plan, payday, "03-15", "03-17")
  move(edit plan, timesheets, "02-09", "02-08")
  before = copy plan
  unit = Unit.all[each(0..4)]
  change(edit plan, payday, it => it.pattern.unit = unit)
  change(edit plan, payday, it => it.pattern.unit = :month)
  expect plan.series == before.series
}

test "going back by way of other units and weekdays loses no date" {
  var plan = example_plan(2027)
  move(edit plan, payday, "04-30", "04-28")
  change(edit plan, payday, it => it.pattern.add_position())
  change(edit plan, payday, it => it.pattern.unit = :day)
  change(edit plan, payday, it => it.pattern.unit = :week)
  change(edit plan, payday, it => it.pattern.weekdays = [:friday])
  change(edit plan, payday, it => it.name = "Salary")
  change(edit plan, payday, it => it.pattern.unit = :month)
  expect days_in(plan, payday, 4) == "15 28 30" and plan.series[0].name == "Salary"
  expect plan.series[0].pattern.weekdays == [:friday]
}

test "two dates of one day each come back to their own move" {
  var plan = example_plan(2027)
  move(edit plan, payday, "04-30", "04-28")
  change(edit plan, payday, it => it.pattern.add_position())
  move(edit plan, payday, "04-30", "04-26")
  try_daily(edit plan, _ => {})
  expect days_in(plan, payday, 4) == "15 26 28"
}

test "a move that was made for two dates comes back to both, or to the one that's left" {
  var plan = paid_on([Position { nth: 30 }, last_day])
  move(edit plan, payday, "04-30", "04-28")
  change(edit plan, payday, it => it.pattern.positions.push(last_working_day))
  if each(false, true) {
    change(edit plan, payday, it => it.pattern.positions.remove(1))
  }

  try_daily(edit plan, _ => {})
  expect days_in(plan, payday, 4) == "28 30"
  change(edit plan, payday, it => _ = it.pattern.positions.pop())
  expect days_in(plan, payday, 4) == "28"
}

test "a move takes no second date after its day or its count has been reworded" {
  var plan = example_plan(2027)
  move(edit plan, timesheets, "04-27", "04-20")
  change(edit plan, payday, it => it.pattern.add_position())
  if each(false, true) {
    change(edit plan, payday, it => it.pattern.positions[1].kind = :working_day)
  } else {
    change(edit plan, timesheets, it => it.link = Link { parent: payday, kind: :day })
  }

  try_daily(edit plan, _ => {})
  expect days_in(plan, timesheets, 4) == "12 20 27"
}

test "a move that's moved on during a detour still comes back to its own date" {
  var plan = example_plan(2027)
  move(edit plan, payday, "04-30", "04-28")
  change(edit plan, payday, it => it.pattern.add_position())
  try_daily(edit plan, it => move(edit it, payday, "04-28", "05-03"))
  expect days_in(plan, payday, 4) == "15 30" and days_in(plan, payday, 5) == "3 14 28"
}

test "a move comes back to its date, though days off have since planned that on another day" {
  var plan = paid_on([last_working_day])
  move(edit plan, payday, "04-30", "04-20")
  try_daily(edit plan, it => close(edit it, "04-29", "04-30"))
  expect days_in(plan, payday, 4) == "20"
}

test "a move that was made for a daily date still passes to all that's planned on its day" {
  var plan = paid_on([Position { nth: 30 }, last_day])
  try_daily(edit plan, it => move(edit it, payday, "04-30", "04-28"))
  expect days_in(plan, payday, 4) == "28"
}

test "changing back gives a move just the date that it had passed to, as only the trail can" {
  var plan = paid_on([Position { nth: 30 }])
  try_daily(edit plan, it => move(edit it, payday, "04-30", "04-28"))
  change(edit plan, payday, it => it.pattern.add_position())
  for unit in [Unit.day, :month] { change(edit plan, payday, it => it.pattern.unit = unit) }
  expect days_in(plan, payday, 4) == "28 30"
}

test "a day that's added again isn't the date that an older move was made for" {
  var plan = example_plan(2027)
  add_exception(edit plan, payday, :extra(date("2027-03-17")))
  move(edit plan, payday, "03-17", "03-18")
  change(edit plan, payday, it => it.remove_exception(:extra(date("2027-03-17"))))
  try_daily(edit plan, it => skip(edit it, payday, "11-04"))
  add_exception(edit plan, payday, :extra(date("2027-03-17")))
  change(edit plan, payday, it => it.pattern.end = date("2027-12-31"))
  expect days_in(plan, payday, 3) == "15 17 30"
}

test "going back doesn't undo an exception that was made or removed on the way" {
  var plan = example_plan(2027)
  move(edit plan, payday, "03-15", "03-17")
  move(edit plan, timesheets, "03-25", "03-22")
  change(edit plan, payday, it => it.pattern.interval = 2)
  move(edit plan, timesheets, "03-22", "03-23")
  change(edit plan, payday, it => it.pattern.interval = 1)
  expect days_in(plan, timesheets, 3) == "12 23"
  change(edit plan, payday, it => it.exceptions = [])
  change(edit plan, payday, it => it.pattern.interval = 2)
  expect days_in(plan, payday, 3) == "15 30"
}

test "a new count keeps a move only while it plans the same day" {
  var plan = example_plan(2027)
  move(edit plan, timesheets, "03-10", "03-08")
  change(edit plan, timesheets, it => it.link = Link { parent: payday, kind: :day })
  expect days_in(plan, timesheets, 3) == "12 26"
  change(edit plan, timesheets, it => it.link = Link { parent: payday, kind: :day, count: 5 })
  move(edit plan, payday, "03-15", "03-17")
  expect days_in(plan, timesheets, 3) == "8 25"
}

test "a move outlasts a new count or day of the month in any series above it" {
  var plan = example_plan(2027)
  change(edit plan, board, it => it.link = Link { parent: timesheets, count: 1 })
  move(edit plan, board, "03-09", "03-05")
  change(edit plan, timesheets, it => it.link = Link { parent: payday, count: 2 })
  expect days_in(plan, board, 3) == "5 25"
  change(edit plan, payday, it => it.pattern.positions[0].nth = 16)
  expect days_in(plan, timesheets, 3) == "12 26" and days_in(plan, board, 3) == "5 25"
}

test "choosing to skip a short month skips its moved date" {
  var plan = example_plan(2027)
  move(edit plan, payday, "02-26", "02-24")
  change(edit plan, payday, it => it.pattern.when_missing = :skip)
  expect days_in(plan, payday, 2) == "12"
  change(edit plan, payday, it => it.pattern.when_missing = :clamp)
  expect days_in(plan, payday, 2) == "12 24"
}

test "a date that's moved again outlasts days off, though an edit once left it without a day" {
  var plan = paid_on([Position { nth: 21, kind: :working_day }])
  move(edit plan, payday, "03-29", "03-19")
  close(edit plan, "03-01", "03-05")
  change(edit plan, payday, it => it.pattern.when_missing = :skip)
  expect days_in(plan, payday, 3) == ""
  plan.office.closures.clear()
  expect days_in(plan, payday, 3) == "19"
  move(edit plan, payday, "03-19", "03-18")
  close(edit plan, "03-01", "03-05")
  expect days_in(plan, payday, 3) == "18"
}

test "days off may bring back a move that an edit stopped, but a new end doesn't" {
  var plan = paid_on([Position { nth: 21, kind: :working_day }])
  move(edit plan, payday, "03-29", "03-26")
  close(edit plan, "03-15", "03-19")
  change(edit plan, payday, it => it.pattern.when_missing = :skip)
  expect days_in(plan, payday, 3) == ""
  for end in ["03-10", "12-31"][..each(0, 2)] {
    change(edit plan, payday, it => it.pattern.end = date("2027-{end}"))
    expect days_in(plan, payday, 3) == ""
  }

  plan.office.closures.clear()
  expect days_in(plan, payday, 3) == "26"
}

test "a later end brings back a move that days off have since left without its day" {
  var plan = paid_on([Position { nth: 21, kind: :working_day }])
  change(edit plan, payday, it => it.pattern.when_missing = :skip)
  move(edit plan, payday, "03-29", "03-26")
  change(edit plan, payday, it => it.pattern.end = date("2027-03-10"))
  if each(false, true) {
    second = without_numbers(plan).replace(`,"is_outside":true`, "").replace(`"trail"`, `"unknown"`)
    plan = opened(second)
  }

  close(edit plan, "03-15", "03-19")
  change(edit plan, payday, it => it.pattern.end = date("2027-03-29"))
  expect days_in(plan, payday, 3) == "26" and days_in(plan, timesheets, 3) == "23"
}

test "a later end doesn't bring back the moved date of a month that's since been skipped" {
  var plan = example_plan(2027)
  move(edit plan, payday, "02-26", "02-24")
  change(edit plan, payday, it => it.pattern.end = date("2027-01-31"))
  change(edit plan, payday, it => it.pattern.when_missing = :skip)
  change(edit plan, payday, it => it.pattern.end = none)
  expect days_in(plan, payday, 2) == "12"
}

test "a move outlasts a count that gives up, though its parent was once edited onto a skip" {
  var plan = example_plan(2027)
  move(edit plan, timesheets, "03-10", "03-08")
  skip(edit plan, payday, "03-16")
  change(edit plan, payday, it => it.pattern.positions[0].nth = 16)
  move(edit plan, payday, "03-16", "03-17")
  expect days_in(plan, timesheets, 3) == "8 25"
  plan.office.work_week = []
  expect days_in(plan, timesheets, 3) == "8"
}

test "a move outlasts a new day of the month while its parent is skipped along with another" {
  var plan = paid_on([Position { nth: 30 }, last_working_day])
  move(edit plan, timesheets, "03-26", "03-22")
  close(edit plan, "03-31", "03-31")
  skip(edit plan, payday, "03-30")
  change(edit plan, payday, it => it.pattern.positions[1] = Position { nth: 29 })
  expect days_in(plan, timesheets, 3) == "22"
}

test "a new day of the month doesn't hand a move the date of another clause" {
  var plan = example_plan(2027)
  move(edit plan, timesheets, "03-10", "03-08")
  skip(edit plan, payday, "03-30")
  move(edit plan, payday, "03-15", "03-30")
  change(edit plan, payday, it => it.pattern.positions[0].nth = 16)
  change(edit plan, payday, it => it.exceptions = [])
  expect days_in(plan, payday, 3) == "16 30" and days_in(plan, timesheets, 3) == "8 25"
}

test "a new day of the month doesn't hand a move the date of another month" {
  var plan = paid_on([last_day])
  move(edit plan, timesheets, "04-27", "04-20")
  change(edit plan, payday, it => it.pattern.positions[0].is_from_end = false)

  // 1 May shifts to 30 April, so May's timesheets are now planned where April's were.
  expect days_in(plan, payday, 4) == "1 30" and days_in(plan, timesheets, 4) == "20 27"
}

test "a move outlasts a new day of the month, though the menus pass through one before the start" {
  var plan = example_plan(2027)
  change(edit plan, payday, it => it.pattern.start = date("2027-03-10"))
  move(edit plan, timesheets, "03-10", "03-08")
  change(edit plan, payday, it => it.pattern.positions[0].nth = 3)
  expect days_in(plan, timesheets, 3) == "25 30"
  change(edit plan, payday, it => it.pattern.positions[0].kind = :weekday(:friday))
  expect days_in(plan, payday, 3) == "19 30" and days_in(plan, timesheets, 3) == "8 25"
}

test "a move whose month's new day is before the start doesn't take another month's date" {
  var plan = paid_on([last_day])
  change(edit plan, payday, it => it.pattern.start = date("2027-04-10"))
  move(edit plan, timesheets, "04-27", "04-20")
  change(edit plan, payday, it => it.pattern.positions[0].is_from_end = false)

  // These are May's dates, since 1 May shifts to 30 April.
  expect days_in(plan, payday, 4) == "30" and days_in(plan, timesheets, 4) == "27"
}

test "two days of the month that are the same each keep their own moves" {
  var plan = paid_on([Position { nth: 15 }, last_day])
  move(edit plan, timesheets, "03-10", "03-08")
  move(edit plan, payday, "04-30", "04-28")
  change(edit plan, payday, it => it.pattern.positions[0] = last_day)
  expect days_in(plan, payday, 3) == "31" and days_in(plan, timesheets, 3) == "8 26"
  expect days_in(plan, payday, 4) == "28 30"

  // The other day now plans its timesheets where the removed one did.
  change(edit plan, payday, it => it.pattern.positions.remove(0))
  change(edit plan, payday, it => it.pattern.positions[0].kind = :working_day)
  expect days_in(plan, payday, 3) == "31" and days_in(plan, timesheets, 3) == "26"
}

test "a day that's removed and later added again has its moves back" {
  var plan = paid_on([Position { nth: 5 }, Position { nth: 15 }, Position { nth: 30 }])
  move(edit plan, timesheets, "03-25", "03-22")
  change(edit plan, payday, it => it.pattern.positions.remove(0))
  change(edit plan, payday, it => it.pattern.positions.remove(1))
  close(edit plan, "03-29", "03-29")
  change(edit plan, payday, it => it.pattern.add_position())
  change(edit plan, payday, it => it.pattern.positions[1] = Position { nth: 30 })
  expect days_in(plan, payday, 3) == "15 30" and days_in(plan, timesheets, 3) == "10 22"
}

test "a series' own move comes back with its clause, as whichever of the days" {
  var plan = paid_on([Position { nth: 15 }, last_working_day])
  move(edit plan, payday, "12-30", "12-17")
  change(edit plan, payday, it => it.pattern.positions.remove(1))
  close(edit plan, "12-27", "12-31")
  change(edit plan, payday, it => it.pattern.positions[0] = last_working_day)
  expect days_in(plan, payday, 12) == "17"
}

test "a moved date is skipped along with the one that it's counted from" {
  var plan = example_plan(2027)
  move(edit plan, timesheets, "02-09", "02-08")
  change(edit plan, payday, it => it.days_off.on_holiday = :cancel)
  expect days_in(plan, timesheets, 2) == "23"
}

test "the day that a move names still stands for its date, and skipping it can't bring it back" {
  var plan = paid_on([last_working_day])
  move(edit plan, payday, "12-30", "12-17")
  close(edit plan, "12-27", "12-31")
  move(edit plan, payday, "12-30", "12-16")
  expect days_in(plan, payday, 12) == "16" and plan.series[0].exceptions.size == 1
  skip(edit plan, payday, "12-30")
  expect days_in(plan, payday, 12) == "16"
}

test "skipping the day that a date left replaces its move, and moving it replaces the skip" {
  var plan = example_plan(2027)
  move(edit plan, payday, "03-15", "03-17")
  skip(edit plan, payday, "03-15")
  expect days_in(plan, payday, 3) == "30" and plan.series[0].exceptions.size == 1
  move(edit plan, payday, "03-15", "03-16")
  expect days_in(plan, payday, 3) == "16 30" and plan.series[0].exceptions.size == 1
}

test "a date that's put on a day that another has left is moved or skipped alone" {
  var plan = example_plan(2027)
  move(edit plan, payday, "03-15", "03-17")
  move(edit plan, payday, "03-30", "03-15")
  var skipped = copy plan
  skip(edit skipped, payday, "03-15")
  expect days_in(skipped, payday, 3) == "17"
  move(edit plan, payday, "03-15", "03-29")
  expect days_in(plan, payday, 3) == "17 29"
}

test "a move outlasts a move of the added date that it's counted from" {
  var plan = example_plan(2027)
  add_exception(edit plan, payday, :extra(date("2027-03-22")))
  move(edit plan, timesheets, "03-17", "03-16")
  move(edit plan, payday, "03-22", "03-23")
  expect days_in(plan, payday, 3) == "15 23 30" and days_in(plan, timesheets, 3) == "10 16 25"
}

test "a copy of a series has its moves" {
  var plan = example_plan(2027)
  move(edit plan, timesheets, "03-10", "03-08")
  plan.add(copy plan.series[1])
  expect days_in(plan, 6, 3) == "8 25"
}
