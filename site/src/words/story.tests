import ../rules/example { example_plan }
import ../rules/fixtures {
  board, change, close, date, keep_clear, lunch, move, paid_on, payday, stay_in_month, told,
}
import ../rules/moves { add_exception }
import ../rules/position { Position }
import ../rules/year { Year }
import ./downloads
import ./ledger

test "a date that shifts twice is explained on each of its three days, and in both exports" {
  var plan = example_plan(2027)
  keep_clear(edit plan, board, [payday])
  keep_clear(edit plan, lunch, [payday, board])
  steps: List<Text> = [
    "The fifth Friday of December is Fri 31 Dec.",
    "That's New Year's Day (observed), so it shifts to the working day before, Thu 30 Dec.",
    "Thu 30 Dec is taken by Payday, so it shifts to the free day before, Wed 29 Dec.",
  ]
  expect [29, 30, 31].map(day => told("Staff lunch", "2027-12-{day}", plan))
    == [["In"] + steps, ["Out"] + steps, ["Out"] + steps]

  (chosen, almanac, reason) = ([plan.series[4]], Almanac(plan), steps.join(" "))
  sheet = downloads.spreadsheet(chosen, almanac, 2027).replace("\"", "")
  expect sheet.lines().last() == "2027-12-29,Wednesday,Staff lunch,Shifted,{reason}"
  events = downloads.icalendar(chosen, almanac, 2027, Clock.now()).replace("\r\n ", "")
  expect events.lines().has("DESCRIPTION:{reason.replace(",", `\,`)}")
}

test "a step names each series that has the day" {
  var plan = example_plan(2027)
  keep_clear(edit plan, lunch, [board, payday], on_taken: :nearest)
  expect told("Staff lunch", "2027-01-29", plan)[2]
    == "Fri 29 Jan is taken by Payday and Board meeting, so it shifts to the nearest free day, Thu 28 Jan."
}

test "a date that's dropped on the way to a free day says why" {
  var plan = example_plan(2027)
  keep_clear(edit plan, board, [payday], on_taken: :cancel)
  expect told("Board meeting", "2027-01-29", plan)[2..]
    == ["Fri 29 Jan is taken by Payday, so it's canceled."]

  keep_clear(edit plan, board, [payday], on_taken: :later)
  add_exception(edit plan, board, :skip_month(2))
  expect told("Board meeting", "2027-01-29", plan)[2..] == [
    "Fri 29 Jan is taken by Payday, so it shifts to the free day after, Mon 1 Feb.",
    "Your exception “Never in February” skips it.",
  ]

  change(edit plan, payday, it => it.pattern.unit = :day)
  expect told("Board meeting", "2027-01-29", plan)[2..] == [
    "Fri 29 Jan is taken by Payday, and there's no free day within reach (two years) to shift to.",
  ]
}

test "a date that's moved or added onto a taken day is a clash, and a day counts once" {
  var plan = example_plan(2027)
  keep_clear(edit plan, board, [payday], on_taken: :cancel)
  move(edit plan, board, "01-29", "01-15")
  expect told("Board meeting", "2027-01-15", plan)[2..] == [
    "Fri 29 Jan is taken by Payday, so it would be canceled.",
    "You moved it to Fri 15 Jan.",
    "It clashes with Payday on Fri 15 Jan.",
  ]

  for day in ["2027-01-15", "2027-02-12", "2027-02-11", "2028-01-14"] {
    add_exception(edit plan, board, :extra(date(day)))
  }

  expect ledger.lines(plan.series[2], Almanac(plan), 2027)[1..3].map(it => it.reason) == [
    "You added Thu 11 Feb by hand.",
    "You added Fri 12 Feb by hand. It clashes with Payday on Fri 12 Feb.",
  ]
  expect [2027, 2028].map(year => Year.of(plan.schedule(board), year).tally().clashes) == [2, 1]
}

test "a date that turns back says why on both of its days, in the list and in both exports" {
  var plan = paid_on([Position { nth: 1 }])
  stay_in_month(edit plan, payday)
  steps: List<Text> = [
    "The 1st day of May is Sat 1 May.",
    "Saturday isn't a working day, and the working day before is in April. "
      + "To stay in its month, it shifts to the working day after, Mon 3 May.",
  ]
  expect ["04-30", "05-01", "05-03"].map(day => told("Payday", "2027-{day}", plan)) == [
    ["Out", "It's the 30th day, but the series asks for the 1st day."],
    ["Out"] + steps,
    ["In"] + steps,
  ]

  (chosen, almanac, reason) = ([plan.series[0]], Almanac(plan), steps.join(" "))
  expect ledger.lines(chosen[0], almanac, 2027)[4].reason == reason
  sheet = downloads.spreadsheet(chosen, almanac, 2027).replace("\"", "")
  expect sheet.lines()[5] == "2027-05-03,Monday,Payday,Shifted,{reason}"
  events = downloads.icalendar(chosen, almanac, 2027, Clock.now()).replace("\r\n ", "")
  expect events.lines().has("DESCRIPTION:{reason.replace(",", `\,`)}")
}

test "a turn names the side and the month that it avoids, and a month with no way out says so" {
  var plan = paid_on([Position { nth: 1 }])
  stay_in_month(edit plan, payday)
  expect told("Payday", "2027-01-04", plan)[2]
    == "That's New Year's Day, and the working day before is in December 2026. "
      + "To stay in its month, it shifts to the working day after, Mon 4 Jan."
  close(edit plan, "09-01", "09-30")
  expect told("Payday", "2027-09-01", plan)[2..]
    == ["That's Shutdown, and it has to stay in September, which has no working day to shift to."]

  change(edit plan, payday, it => {
    it.pattern.positions = [Position { nth: 31 }]
    it.days_off.on_weekend = :nearest
  })

  expect told("Payday", "2027-01-29", plan)[2]
    == "Sunday isn't a working day, and the working day after is in February. "
      + "To stay in its month, it shifts to the working day before, Fri 29 Jan."
}

test "a date that turns back from a taken day says why, as does one whose month is all taken" {
  var plan = example_plan(2027)
  keep_clear(edit plan, board, [payday], on_taken: :later)
  stay_in_month(edit plan, board)
  expect told("Board meeting", "2027-01-28", plan)[2..] == [
    "Fri 29 Jan is taken by Payday, and the free day after is in February. "
      + "To stay in its month, it shifts to the free day before, Thu 28 Jan.",
  ]

  change(edit plan, payday, it => {
    it.pattern.unit = :day
    it.pattern.end = date("2027-02-12")
  })

  expect told("Board meeting", "2027-01-29", plan)[2..] == [
    "Fri 29 Jan is taken by Payday, and it has to stay in January, which has no free day to shift to.",
  ]
}
