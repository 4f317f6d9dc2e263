import ./fixtures { closed_on, on }

test "counting working days steps over weekends and holidays" {
  calendar = closed_on(["2027-01-18"])
  expect calendar.count_off(3, :working_day, :before, on("2027-01-20")) == on("2027-01-14")
  expect calendar.count_off(1, :working_day, :after, on("2027-01-15")) == on("2027-01-19")
  expect calendar.count_off(3, :day, :before, on("2027-01-20")) == on("2027-01-17")
}

test "the Friday before a Friday is a week earlier" {
  expect closed_on([]).count_off(1, :weekday(:friday), :before, on("2027-01-15"))
    == on("2027-01-08")
}

test "a count ends even if the office never opens" {
  expect Calendar { work_week: [] }.count_off(1, :working_day, :after, on("2027-01-15")) is none
}
