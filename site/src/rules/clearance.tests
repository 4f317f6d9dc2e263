import ./fixtures { closed_on, on }

// Monday 15 February is a holiday.
fn shifted(day: Day, response: TakenResponse, taken: [Day]) -> Shift {
  calendar = closed_on(["2027-02-15"])
  Clearance(response, taken, calendar).shift(day, false, calendar)
}

test "a date passes over days off and other taken days" {
  taken = ["2027-02-16", "2027-02-12", "2027-02-11"].map(on)
  expect shifted(on("2027-02-12"), :earlier, taken) == :moved(on("2027-02-10"))
  expect shifted(on("2027-02-12"), :later, taken) == :moved(on("2027-02-17"))
  expect shifted(on("2027-02-16"), :nearest, taken) == :moved(on("2027-02-17"))
  expect shifted(on("2027-02-12"), :cancel, taken) == :canceled
}

test "a day that isn't taken keeps its date, even if it's a day off" {
  taken: List<Day> = each([], [on("2027-02-12")])
  expect shifted(on("2027-02-15"), each(TakenResponse.all), taken) == :stays
}

test "a tie goes to the earlier day" {
  expect shifted(on("2027-02-10"), :nearest, [on("2027-02-10")]) == :moved(on("2027-02-09"))
}

test "a shift reaches 730 days, and no further" {
  day = on("2027-02-10")  // It's a Wednesday, and the days that are 730 from it are working days.
  (response, sign) = each((TakenResponse.earlier, -1), (:later, 1), (:nearest, -1))
  expect shifted(day, response, List.filled_by(1459, i => day - 729 + i))
    == :moved(day + sign * 730)
  expect shifted(day, response, List.filled_by(1461, i => day - 730 + i)) == :stranded
}
