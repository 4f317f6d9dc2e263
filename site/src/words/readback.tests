import ../rules/clearance { TakenResponse }
import ../rules/example { example_plan }
import ../rules/fixtures {
  board, change, close, date, keep_clear, last_working_day, move, payday, skip, team, timesheets,
}
import ../rules/link { Link }
import ../rules/moves { add_exception }

test "the example's headlines" {
  plan = example_plan(2027)
  expect plan.series.map(it => headline(it, plan)) == [
    "The 15th day and the 30th day of every month",
    "Three working days before Payday",
    "The last working day of every second month",
    "Monday of every second week",
    "The fifth Friday of every month",
  ]
}

test "every clause that applies is read back, and none that doesn't" {
  position = Position { nth: 5, kind: :weekday(:monday), is_from_end: true }
  var series = Series {
    id: 9,
    name: "Audit",
    pattern: Pattern {
      start: date("2027-01-01"),
      end: date("2031-06-30"),
      unit: :year,
      month: 3,
      positions: [position],
    },
    days_off: DayOffRule { on_holiday: :cancel, on_weekend: :later },
  }

  var plan = example_plan(2027)
  plan.put(copy series)
  move(edit plan, 9, "03-01", "03-02")
  series = copy plan.series[5]
  schedule = plan.schedule(9)
  shared = "A date on a holiday is canceled, and one on a weekend shifts to the working day after. "
    + "1 March 2027 moves to 2 March 2027. A date that's placed by hand stays where it's put."
  expect headline(series, Plan()) == "The fifth-to-last Monday of March, every year"
  expect small_print(series, schedule, plan)
    == "It runs from 1 January 2027 to 30 June 2031. "
      + "A month with no fifth-to-last Monday uses its first Monday. {shared}"

  series.link = Link { parent: 1, count: 2, kind: :weekday(:friday), direction: :after }
  expect headline(series, example_plan(2027)) == "The second Friday after Payday"
  expect small_print(series, schedule, plan) == shared
}

test "each exception is read back as it turned out" {
  var plan = example_plan(2027)
  exceptions: List<Exception> = [
    :move(date("2027-03-15"), date("2027-03-17")),
    :move(date("2027-03-17"), date("2027-03-15")),
    :move(date("2027-04-15"), date("2027-04-16")),
    :skip(date("2027-04-16")),
    :skip(date("2027-05-03")),
    :move(date("2027-04-30"), date("2027-05-03")),
    :move(date("2027-06-01"), date("2027-06-15")),
  ]
  for made in exceptions { add_exception(edit plan, 1, made) }
  expect small_print(plan.series[0], plan.schedule(1), plan).split_text(". ").list()[3..] == [
    "15 March 2027 is kept in place",
    "Moving 15 April 2027 to 16 April 2027 leaves it on a day that you've since skipped",
    "Not on 16 April 2027",
    "Not on 3 May 2027, apart from a date that's placed there by hand",
    "30 April 2027 moves to 3 May 2027",
    "Moving 1 June 2027 to 15 June 2027 changes no date",
    "A date that's placed by hand stays where it's put.",
  ]
}

// Timesheets due has two dates on 27 April, since Payday is on the 30th and the last working day.
test "a move names each day that its dates are now planned on, and From if there's none" {
  var plan = example_plan(2027)
  change(edit plan, payday, it => {
    it.pattern.positions[0] = last_working_day
    it.days_off.on_holiday = :later
  })

  (to, skipped, sentence) = each(
    ("04-20", "", "26 April 2027 and 27 April 2027 move to 20 April 2027"),
    (
      "04-20",
      "04-20",
      "Moving 26 April 2027 and 27 April 2027 to 20 April 2027 leaves it on a day",
    ),
    ("04-20", "05-03", "26 April 2027 moves to 20 April 2027"),
    ("04-26", "05-03", "26 April 2027 is kept in place"),
    ("04-20", "04-29 05-03", "Moving 27 April 2027 to 20 April 2027 changes no date"),
  )
  move(edit plan, timesheets, "04-27", to)
  close(edit plan, "04-30", "04-30")
  for day in skipped.words() {
    skip(edit plan, if day == to { timesheets } else { payday }, day)
  }

  expect small_print(plan.series[1], plan.schedule(2), plan).contains(". {sentence}")
}

test "the readback names the series to keep clear of, and the choice" {
  (response, choice) = each(
    (TakenResponse.earlier, "shifts to the free day before"),
    (:later, "shifts to the free day after"),
    (:nearest, "shifts to the nearest free day (the earlier in a tie)"),
    (:cancel, "is canceled"),
  )
  var plan = example_plan(2027)
  keep_clear(edit plan, board, [], on_taken: response)
  plain = small_print(plan.series[2], plan.schedule(board), plan)
  keep_clear(edit plan, board, [team, payday], on_taken: response)
  expect small_print(plan.series[2], plan.schedule(board), plan)
    == "{plain} Board meeting keeps clear of Payday and Team meeting, so a date on a taken day {choice}."
}
