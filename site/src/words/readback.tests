import ../rules/example { example_plan }
import ../rules/fixtures { date }
import ../rules/link { Link }

test "the example's headlines" {
  plan = example_plan(2027)
  expect plan.series.map(it => headline(it, plan)) == [
    "The 15th day and the 30th day of every month",
    "Three working days before Payday",
    "The last working day of every second month",
    "Monday of every second week",
    "The fifth Friday of every month",
  ]
}

test "every clause that applies is read back, and none that doesn't" {
  position = Position { nth: 5, kind: :weekday(:monday), is_from_end: true }
  var series = Series {
    id: 9,
    name: "Audit",
    pattern: Pattern {
      start: date("2027-01-01"),
      end: date("2031-06-30"),
      unit: :year,
      month: 3,
      positions: [position],
    },
    days_off: DayOffRule { on_holiday: :cancel, on_weekend: :later },
    exceptions: [:moved(Move { from: date("2027-03-01"), to: date("2027-03-02"), holds: [] })],
  }

  shared = "A date on a holiday is canceled, and one on a weekend shifts to the working day after. "
    + "1 March 2027 moves to 2 March 2027. A date that's placed by hand stays where it's put."
  expect headline(series, Plan()) == "The fifth-to-last Monday of March, every year"
  expect small_print(series)
    == "It runs from 1 January 2027 to 30 June 2031. "
      + "A month with no fifth-to-last Monday uses its first Monday. {shared}"

  series.link = Link { parent: 1, count: 2, kind: :weekday(:friday), direction: :after }
  expect headline(series, example_plan(2027)) == "The second Friday after Payday"
  expect small_print(series) == shared
}
