import ./fixtures { date, written }
import ./moves { add_exception }
import ./pattern { Pattern }
import ./plan { Plan }
import ./series { Series }

// Monday 18 January is a holiday, and days off shift a date earlier.
fn every_days(interval: Int, start: Str, end: Str, exceptions: [Exception] = []) -> Text {
  var plan = Plan()
  plan.office.observe("Presidents' Day", false)
  pattern = Pattern { start: date(start), end: date(end), interval, unit: :day }
  plan.put(Series { id: 1, name: "Rounds", pattern })
  for made in exceptions { add_exception(edit plan, 1, made) }
  written(plan.schedule(1).dates)
}

test "the date after a shifted one is back on the pattern" {
  expect every_days(14, "2027-01-04", "2027-02-15") == "2027-01-04 2027-01-15 2027-02-01 2027-02-15"
}

test "four dates that land on one Friday are listed once, even if it's added by hand too" {
  expect every_days(1, "2027-01-14", "2027-01-19", [:extra(date("2027-01-15"))])
    == "2027-01-14 2027-01-15 2027-01-19"
}

test "a date that's moved by hand keeps its new day, even a Sunday after the next date" {
  moved = Exception.move(date("2027-01-04"), date("2027-01-24"))
  expect every_days(14, "2027-01-04", "2027-02-01", [moved]) == "2027-01-15 2027-01-24 2027-02-01"
}

test "a shifted date can be skipped by either of its days" {
  skipped = Exception.skip(date(each("2027-01-15", "2027-01-18")))
  expect every_days(14, "2027-01-04", "2027-02-01", [skipped]) == "2027-01-04 2027-02-01"
}

test "a pause includes both of its ends, and a move gets a date out of it" {
  pause = Exception.pause(date("2027-02-02"), date("2027-02-04"))
  moved = Exception.move(date("2027-02-03"), date("2027-02-08"))
  expect every_days(1, "2027-02-01", "2027-02-05", [pause]) == "2027-02-01 2027-02-05"
  expect every_days(1, "2027-02-01", "2027-02-05", [pause, moved])
    == "2027-02-01 2027-02-05 2027-02-08"
}

test "a skipped month is skipped in every year" {
  expect every_days(182, "2027-02-10", "2028-08-31", [:skip_month(8)]) == "2027-02-10 2028-02-09"
}
