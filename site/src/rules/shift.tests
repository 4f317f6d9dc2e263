import ./fixtures { closed_on, on }

// Easter's long weekend, a Wednesday and a Saturday.
fn shifted(day: Str, on_holiday: Response, on_weekend: Response) -> Shift {
  calendar = closed_on(["2027-03-26", "2027-03-29", "2027-04-07", "2027-04-17"])
  DayOffRule { on_holiday, on_weekend }.shift(on(day), calendar)
}

test "a shift clears a whole run of days off" {
  expect shifted("2027-03-29", :earlier, :keep) == :moved(on("2027-03-25"))
  expect shifted("2027-03-26", :later, :cancel) == :moved(on("2027-03-30"))
  expect shifted("2027-03-27", :cancel, :earlier) == :moved(on("2027-03-25"))
}

test "the nearest working day is the earlier one in a tie" {
  expect shifted("2027-03-27", :keep, :nearest) == :moved(on("2027-03-25"))
  expect shifted("2027-03-28", :keep, :nearest) == :moved(on("2027-03-30"))
  expect shifted("2027-04-07", :nearest, :keep) == :moved(on("2027-04-06"))
}

test "a holiday on a weekend is a holiday, unless holidays make no difference" {
  expect shifted("2027-04-17", :cancel, :later) == :canceled
  expect shifted("2027-04-17", :keep, :later) == :moved(on("2027-04-19"))
  expect shifted("2027-04-17", :keep, :keep) == :stays
}

expect DayOffRule {}.shift(on("2027-01-01"), Calendar { work_week: [] }) == :stranded
