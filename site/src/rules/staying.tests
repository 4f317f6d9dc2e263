// Keeps the examples' dates in their months, in 2027.
import ./clearance { TakenResponse }
import ./days { date_of }
import ./example { example_plan }
import ./fixtures {
  board, change, close, close_between, date, keep_clear, last_day, listed, move, paid_on, payday,
  skip, stay_in_month, team, timesheets,
}
import ./link { Link }
import ./moves { add_exception }
import ./plan { Plan }
import ./position { Position }
import ./shift { DayOffRule, Response }

fn choose(edit plan: Plan, response: Response) {
  change(edit plan, payday, it => it.days_off = DayOffRule {
    on_holiday: response,
    on_weekend: response,
  })
}

// The dates that ticking a series' box takes away, each with the one that takes its place.
fn changes(before: Plan, id: Int) -> List<Text> {
  var after = copy before
  stay_in_month(edit after, id)
  (was, now) = (before.schedule(id).dates, after.schedule(id).dates)
  expect now.size == was.size
  var found = List<Text>()
  for at, day in was {
    if date_of(day).year == 2027 and now[at] != day {
      found.push("{date_of(day)} {date_of(now[at])}")
    }
  }

  found
}

test "a payday on the 1st goes after it, where before is in another month" {
  var plan = paid_on([Position { nth: 1 }])
  stay_in_month(edit plan, payday)
  expect listed(plan, payday)
    == "01-04 02-01 03-01 04-01 05-03 06-01 07-01 08-02 09-01 10-01 11-01 12-01"
  expect listed(plan, timesheets, first: "04-01", last: "05-15") == "04-28"
}

test "a shift within the month is as it was" {
  var plan = example_plan(2027)
  choose(edit plan, :later)
  expect changes(plan, payday) == [
    "2027-02-01 2027-01-29",
    "2027-03-01 2027-02-26",
    "2027-06-01 2027-05-28",
    "2027-11-01 2027-10-29",
  ]
  stay_in_month(edit plan, payday)
  expect listed(plan, payday, first: "02-01", last: "05-20")
    == "02-16 02-26 03-15 03-30 04-15 04-30 05-17"
}

test "the nearest working day gives way to the month, and a canceled date stays canceled" {
  var plan = paid_on([last_day])
  choose(edit plan, :nearest)
  stay_in_month(edit plan, payday)
  expect listed(plan, payday)
    == "01-29 02-26 03-31 04-30 05-28 06-30 07-30 08-31 09-30 10-29 11-30 12-30"
  choose(edit plan, :cancel)
  stay_in_month(edit plan, payday, is_ticked: each(true, false))
  expect listed(plan, payday) == "03-31 04-30 06-30 08-31 09-30 11-30"
}

test "a date that's kept on days off stays there" {
  var plan = paid_on([Position { nth: 1 }])
  choose(edit plan, :keep)
  expect changes(plan, payday) == []
}

test "a follower's month is that of the day that its count gives" {
  var plan = example_plan(2027)
  link = Link { parent: payday, count: 2, kind: :day, direction: :after }
  change(edit plan, timesheets, it => it.link = link)
  expect changes(plan, timesheets)
    == ["2027-04-30 2027-05-03", "2027-07-30 2027-08-02", "2027-12-30 2028-01-03"]
  stay_in_month(edit plan, timesheets)
  expect listed(plan, timesheets, first: "03-20", last: "04-10") == "04-01"
  expect plan.schedule(payday) == example_plan(2027).schedule(payday)
}

test "the day that a date would have gone to plays no part, and a moved date stays put" {
  var plan = paid_on([Position { nth: 1 }])
  add_exception(edit plan, payday, :skip_month(4))
  expect listed(plan, payday, first: "03-02", last: "05-31") == ""
  stay_in_month(edit plan, payday)
  expect listed(plan, payday, first: "03-02", last: "05-31") == "05-03"
  move(edit plan, payday, "05-03", "04-30")
  for is_ticked in [true, false, true] {
    stay_in_month(edit plan, payday, is_ticked: is_ticked)
    expect listed(plan, payday, first: "03-02", last: "05-31") == "04-30"
  }
}

test "a skip catches a date on its planned day or the day that it turns to, and on no other" {
  (day, expected) = each(("04-30", "05-03"), ("05-01", ""), ("05-03", ""))
  var plan = paid_on([Position { nth: 1 }])
  stay_in_month(edit plan, payday)
  skip(edit plan, payday, day)
  expect listed(plan, payday, first: "04-02", last: "05-31") == expected
}

test "a date crosses its whole month if it must, and is dropped if that has no working day" {
  var plan = paid_on([Position { nth: 1 }])
  choose(edit plan, each(Response.earlier, :nearest))
  stay_in_month(edit plan, payday)
  close(edit plan, "08-01", "08-30")
  expect listed(plan, payday, first: "07-02", last: "09-30") == "08-31 09-01"
  close(edit plan, "08-31", "08-31")
  expect listed(plan, payday, first: "07-02", last: "09-30") == "09-01"
  expect plan.schedule(payday).entries.count(it => it.day_off_shift == :shut_in) == 1
}

test "the same month of another year is another month" {
  var plan = paid_on([Position { nth: 15 }])
  choose(edit plan, :later)
  stay_in_month(edit plan, payday)
  close_between(edit plan, date("2027-03-10"), date("2028-03-05"))
  expect listed(plan, payday, first: "03-01") == "03-09"
}

test "a shift off a taken day turns back too" {
  var plan = example_plan(2027)
  keep_clear(edit plan, board, [payday], on_taken: each(TakenResponse.earlier, :later, :nearest))
  stay_in_month(edit plan, board)
  expect listed(plan, board) == "01-28 03-31 05-27 07-29 09-29 11-29"

  // This one plays no part, but the next covers the day that a date turns to.
  add_exception(edit plan, board, :skip_month(2))
  skip(edit plan, board, "05-27")
  expect listed(plan, board, last: "06-30") == "01-28 03-31"
}

test "a date that turns onto a taken day doesn't go back out of its month" {
  var plan = paid_on([Position { nth: 1 }])
  keep_clear(edit plan, payday, [team], on_taken: each(TakenResponse.earlier, :nearest))
  stay_in_month(edit plan, payday)
  expect listed(plan, payday, last: "03-31") == "01-05 02-02 03-02"
}

test "a date is dropped if its month has no free day" {
  var plan = example_plan(2027)
  change(edit plan, payday, it => {
    it.pattern.unit = :day
    it.pattern.end = date("2027-03-30")
  })

  keep_clear(edit plan, board, [payday], on_taken: each(TakenResponse.earlier, :later, :nearest))
  stay_in_month(edit plan, board)
  expect listed(plan, board, last: "04-30") == "03-31"
  expect plan.schedule(board).entries[0].taken_day_shift == :shut_in
}
