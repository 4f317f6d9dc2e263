// Keeps the examples clear of each other, in 2027.
import ./clearance { TakenResponse }
import ./example { example_plan }
import ./fixtures {
  board, change, date, days_in, keep_clear, listed, lunch, move, payday, skip, team, timesheets,
}
import ./moves { add_exception }
import ./shift { DayOffRule }

test "the board meeting leaves each payday as chosen, and no payday changes" {
  (response, expected) = each(
    (TakenResponse.earlier, "01-28 03-31 05-27 07-29 09-29 11-29"),
    (:nearest, "01-28 03-31 05-27 07-29 09-29 11-29"),
    (:later, "02-01 03-31 06-01 08-02 10-01 12-01"),
    (:cancel, "03-31"),
  )
  var plan = example_plan(2027)
  keep_clear(edit plan, board, [payday], on_taken: response)
  expect listed(plan, board) == expected
  expect listed(plan, payday) == listed(example_plan(2027), payday)
}

test "a series keeps clear of where another's dates ended up" {
  var plan = example_plan(2027)
  keep_clear(edit plan, board, [payday])
  keep_clear(edit plan, lunch, [payday, board])
  expect listed(plan, lunch) == "01-27 04-29 07-28 10-28 12-29"
}

test "a follower counts from where a date ended up, and counts taken days" {
  var plan = example_plan(2027)
  keep_clear(edit plan, payday, [team])
  expect days_in(plan, payday, 3) == "12 30"
  expect days_in(plan, timesheets, 3) == "9 25"
  keep_clear(edit plan, payday, [team], on_taken: :cancel)
  expect days_in(plan, payday, 3) == "30" and days_in(plan, timesheets, 3) == "25"

  keep_clear(edit plan, payday, [])
  keep_clear(edit plan, timesheets, [team])
  expect [3, 4, 9].map(month => days_in(plan, timesheets, month)) == ["10 25", "9 27", "10 24"]
}

test "a moved date stays put, whatever the other series does" {
  var plan = example_plan(2027)
  keep_clear(edit plan, board, [payday])
  move(edit plan, board, each("01-28", "01-29"), "01-15")
  move(edit plan, payday, "05-28", "05-27")
  skip(edit plan, payday, "07-30")
  expect listed(plan, board) == "01-15 03-31 05-28 07-30 09-29 11-29"
  move(edit plan, payday, "01-15", "01-14")
  change(edit plan, payday, it => it.pattern.unit = :day)
  expect days_in(plan, board, 1) == "15"
}

test "a date is moved or skipped by any of its three days" {
  day = each("12-31", "12-30", "12-29")
  var plan = example_plan(2027)
  keep_clear(edit plan, lunch, [payday])
  var skipped = copy plan
  skip(edit skipped, lunch, day)
  expect days_in(skipped, lunch, 12) == ""
  move(edit plan, lunch, day, "12-15")
  expect days_in(plan, lunch, 12) == "15"

  // Skipping the day that it was moved from is a change of mind.
  skip(edit plan, lunch, day)
  expect plan.series == skipped.series
}

test "a skip catches a date before it's kept clear, and after" {
  var plan = example_plan(2027)
  keep_clear(edit plan, board, [payday], on_taken: :later)
  add_exception(edit plan, board, :skip_month(2))
  expect listed(plan, board) == "03-31 06-01 08-02 10-01 12-01"
  skip(edit plan, lunch, "12-30")
  keep_clear(edit plan, lunch, [payday])
  expect listed(plan, lunch) == "01-28 04-29 07-29 10-28"
}

test "a date that's dropped on its free day can be moved from there" {
  var plan = example_plan(2027)
  keep_clear(edit plan, board, [payday], on_taken: :later)
  add_exception(edit plan, board, :skip_month(2))
  move(edit plan, board, "02-01", "01-27")
  expect days_in(plan, board, 1) == "27"
}

test "a series' own dates don't push each other" {
  var plan = example_plan(2027)
  change(edit plan, team, it => it.pattern.weekdays = [:monday, :tuesday])
  keep_clear(edit plan, team, [payday], on_taken: :later)
  expect days_in(plan, team, 3) == "1 2 16 29 31"
}

test "a series that keeps dates on days off still only shifts to a free day" {
  var plan = example_plan(2027)
  keep = DayOffRule { on_holiday: :keep, on_weekend: :keep }
  for id in [payday, team] { change(edit plan, id, it => it.days_off = keep) }
  keep_clear(edit plan, team, [payday])
  expect days_in(plan, team, 1) == "4 18"
  expect days_in(plan, team, 2) == "1 12"
}

test "a date with no free day within reach is dropped" {
  var plan = example_plan(2027)
  change(edit plan, payday, it => it.pattern.unit = :day)
  keep_clear(edit plan, board, [payday], on_taken: :later)
  expect listed(plan, board) == ""
  change(edit plan, payday, it => it.pattern.end = date("2027-02-12"))
  expect listed(plan, board) == "02-16 03-31 05-28 07-30 09-30 11-30"
}
