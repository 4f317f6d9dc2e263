import ../rules/clearance { ClearRule }
import ../rules/example { example_plan }
import ../rules/fixtures { board, change, close, date, move, on, payday, team, told }
import ../rules/link { Link }
import ../rules/plan { Plan }
import ../rules/shift { DayOffRule }
import ../rules/year { Year }
import ./ledger

test "a date that's clamped and then shifted is explained on both of its days" {
  steps: List<Text> = [
    "February has no 30th day, so it's clamped to the last day, Sun 28 Feb.",
    "Sunday isn't a working day, so it shifts to the working day before, Fri 26 Feb.",
  ]
  expect told("Payday", "2027-02-26") == ["In"] + steps
  expect told("Payday", "2027-02-28") == ["Out"] + steps
}

test "a skipped date says what skipped it" {
  expect told("Team meeting", "2027-01-18") == [
    "Out",
    "The pattern falls on Mon 18 Jan.",
    "That's Martin Luther King Jr. Day, so it's canceled.",
  ]
  expect told("Team meeting", "2027-08-02")[2] == "Your exception “Never in August” skips it."
  expect told("Staff lunch", "2027-02-28")
    == ["Out", "February has no fifth Friday, and you chose to skip such months."]
}

test "a count of working days names the holidays that it stepped over" {
  expect told("Board meeting", "2027-05-28")[1]
    == "The last working day of May is Fri 28 May, not counting Memorial Day."
  expect told("Timesheets due", "2027-11-09")[1]
    == "Payday is on Mon 15 Nov. Three working days before that is Tue 9 Nov, not counting Veterans Day."
}

test "any other day is told the first clause that it fails" {
  expect told("Payday", "2026-12-15") == ["Out", "The series doesn't start until 1 January 2027."]
  expect told("Payday", "2027-03-09")[1]
    == "It's the 9th day, but the series asks for the 15th day and the 30th day."
  expect told("Board meeting", "2027-02-26")[1]
    == "This is an off month. The series runs every second month, counting from January 2027."
  expect told("Board meeting", "2027-03-30")[1]
    == "It's the second-to-last working day, but the series asks for the last working day."
  expect told("Board meeting", "2027-05-31")[1]
    == "It's a day off, but the series asks for the last working day."
  expect told("Team meeting", "2027-01-05")[1] == "It's a Tuesday, and the series asks for Monday."
  expect told("Staff lunch", "2027-01-12")[1]
    == "It's the second Tuesday, but the series asks for the fifth Friday."
  expect told("Timesheets due", "2027-01-13")[1]
    == "It isn't three working days before any date of Payday."
}

test "a month that's closed has no last working day, and its paydays pile up before it" {
  var plan = example_plan(2027)
  close(edit plan, "07-01", "07-31")
  expect told("Board meeting", "2027-07-01", plan)
    == ["Out", "July has no working days at all, so there's nothing to clamp to."]
  expect told("Payday", "2027-06-30", plan).last()
    == "Three dates land on this day, and it's listed once."
}

test "dates that are counted from one day are told of once" {
  var plan = example_plan(2027)
  change(edit plan, payday, it => it.pattern.add_position())
  expect told("Timesheets due", "2027-04-27", plan)
    == ["In", "Payday is on Fri 30 Apr. Three working days before that is Tue 27 Apr."]
  expect Year.of(Almanac(plan).schedules[2], 2027).tally().merged == 0
}

test "a moved date says what would have become of it" {
  var plan = example_plan(2027)
  change(edit plan, board, it => it.pattern.start = date("2027-03-31"))
  move(edit plan, payday, "02-15", "02-10")
  move(edit plan, board, "03-31", "04-01")
  move(edit plan, team, "01-18", "01-19")
  close(edit plan, "03-31", "03-31")

  expect told("Payday", "2027-02-12", plan).last() == "You moved it to Wed 10 Feb."
  expect told("Board meeting", "2027-04-01", plan) == [
    "In",
    "The pattern now falls on Tue 30 Mar, which is outside its start and end.",
    "You moved it to Thu 1 Apr.",
  ]
  expect told("Team meeting", "2027-01-19", plan)[2..] == [
    "That's Martin Luther King Jr. Day, so it would be canceled.",
    "You moved it to Tue 19 Jan.",
  ]
}

test "an office that never opens still gives reasons" {
  var plan = example_plan(2027)
  plan.office.work_week = []
  plan.put(Series { ..plan.series[0], exceptions: [:extra(date("2027-01-05"))] })
  expect told("Payday", "2027-01-15", plan)[2]
    == "Friday isn't a working day, and there's no working day within two years to shift to."
  expect told("Timesheets due", "2027-01-05", plan) == [
    "Out",
    "Payday is on Tue 5 Jan, but there are too few working days within two years to count from it.",
  ]
}

test "a yearly series that shifts forward, and has an end" {
  var plan = example_plan(2027)
  change(edit plan, payday, it => {
    it.pattern = Pattern { ..it.pattern, unit: :year, month: 2, end: date("2028-06-01") }
    it.days_off = DayOffRule { on_holiday: :later, on_weekend: :nearest }
  })

  expect told("Payday", "2027-02-16", plan)[2].ends_with("the working day after, Tue 16 Feb.")
  expect told("Payday", "2027-03-01", plan)[2].ends_with("the nearest working day, Mon 1 Mar.")
  expect told("Payday", "2027-03-15", plan) == ["Out", "The series only falls in February."]
  expect told("Payday", "2029-02-15", plan) == ["Out", "The series ends on 1 June 2028."]
}

test "the marks, the list and the card agree, and every day has a reason" (drawn: Series) {
  set_time_limit(120s)
  year = drawn.pattern.start.year
  var parent = Series { ..drawn, id: 1, link: none, keeps_clear: ClearRule {} }
  parent.pattern.end = date("{year}-12-31")
  var series = Series { ..parent, id: 2, link: drawn.link, keeps_clear: drawn.keeps_clear }
  if series.link is not none { series.hang_on(1) }
  if not series.keeps_clear.others.is_empty() { series.keeps_clear.others = [1] }
  var plan = Plan()
  expect plan.put(parent) and plan.put(series)

  almanac = Almanac(plan)
  shown = Year.of(almanac.schedules[2], year)
  listed_days = ledger.lines(series, almanac, year)
    .filter(it => it.is_listed)
    .map(it => Int(it.date.day_number()))
  expect listed_days == shown.dates
  for day in shown.span.first..=shown.span.last {
    why = explain(day, series, almanac)
    expect why.is_in == shown.dates.has(day)
      and why.is_in == (shown.marks.get(day)?.is_in else false)
    expect not why.stories.is_empty() or (not why.is_in and why.remark is not none)
  }
}

test "each count that gives up has a mark and a line of its own" {
  var plan = example_plan(2027)
  plan.office.work_week = [:monday]
  change(edit plan, payday, it => it.pattern.end = date("2027-01-31"))
  plan.put(Series { ..plan.series[1], link: Link { parent: 1, count: 99 } })
  almanac = Almanac(plan)
  expect ledger.lines(plan.series[1], almanac, 2027).map(it => "{it.date} {it.outcome}")
    == ["2027-01-11 Skipped", "2027-01-25 Skipped"]
  shown = Year.of(almanac.schedules[2], 2027)
  expect shown.marks.get(on("2027-01-25")) == :skipped and shown.tally().skipped == 2
}
