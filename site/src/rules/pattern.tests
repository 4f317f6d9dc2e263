import ./fixtures { closed_on, date, written }

fn asked_for(pattern: Pattern, until: Str) -> Text {
  slots = Pattern { ..pattern, end: date(until) }.slots(closed_on(["2027-05-31"]))
  written(slots.filter(slot => not slot.is_vacant()).map(slot => slot.day))
}

test "the last working day of every second month" {
  last = Position { nth: 1, kind: :working_day, is_from_end: true }
  pattern = Pattern { start: date("2026-11-10"), interval: 2, positions: [last] }
  expect asked_for(pattern, "2027-08-31")
    == "2026-11-30 2027-01-29 2027-03-31 2027-05-28 2027-07-30"
}

test "the 31st comes back after a month that was clamped or skipped" {
  pattern = Pattern { start: date("2027-01-31"), positions: [Position { nth: 31 }] }
  expect asked_for(pattern, "2027-04-30") == "2027-01-31 2027-02-28 2027-03-31 2027-04-30"
  expect asked_for(Pattern { ..pattern, when_missing: :skip }, "2027-04-30")
    == "2027-01-31 2027-03-31"
}

test "every tenth day includes both ends" {
  pattern = Pattern { start: date("2027-02-20"), interval: 10, unit: :day }
  expect asked_for(pattern, "2027-03-12") == "2027-02-20 2027-03-02 2027-03-12"
}

test "every second week counts weeks from Monday, across a year of 53" {
  pattern = Pattern {
    start: date("2026-12-23"),
    interval: 2,
    unit: :week,
    weekdays: [:sunday, :monday],
  }

  expect asked_for(pattern, "2027-01-18") == "2026-12-27 2027-01-04 2027-01-10 2027-01-18"
}

test "the 29th of February of every second year" {
  pattern = Pattern {
    start: date("2026-01-01"),
    interval: 2,
    unit: :year,
    month: 2,
    positions: [Position { nth: 29 }],
  }

  expect asked_for(pattern, "2030-12-31") == "2026-02-28 2028-02-29 2030-02-28"
  expect asked_for(Pattern { ..pattern, when_missing: :skip }, "2030-12-31") == "2028-02-29"
}

test "a pattern that ends before it starts asks for nothing" {
  expect asked_for(
    Pattern { start: date("2027-03-01"), unit: each(Unit.day, :week, :month, :year) },
    "2027-01-01",
  ) == ""
}
