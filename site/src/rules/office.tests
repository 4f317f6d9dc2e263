import ./fixtures { date, on }

test "a holiday that the office works loses its substitute too" {
  expect Office {}.calendar().holidays.get(on("2027-06-18")) == "Juneteenth (observed)"
  calendar = Office { worked_holidays: ["Juneteenth"] }.calendar()
  expect calendar.is_working(on("2027-06-18")) and not calendar.is_working(on("2027-07-05"))
}

test "a closure can run over the new year, and only comes back if it's yearly" {
  is_yearly = each(false, true)
  closure = Closure {
    name: "Winter break",
    first: date("2027-12-30"),
    last: date("2028-01-02"),
    is_yearly,
  }

  calendar = Office { region: :nowhere, closures: [closure] }.calendar()
  expect calendar.holidays.size == (if is_yearly { 4 * 73 } else { 4 })
  expect calendar.is_holiday(on("2027-12-30")) and calendar.is_holiday(on("2028-01-02"))
  expect calendar.is_holiday(on("2029-01-02")) == is_yearly
}

test "a yearly closure is still a holiday for a date that shifts out of 2099" {
  closure = Closure {
    name: "Stocktaking",
    first: date("2027-01-02"),
    last: date("2027-01-06"),
    is_yearly: true,
  }

  calendar = Office { closures: [closure] }.calendar()
  expect calendar.count_off(1, :working_day, :after, on("2099-12-31")) == days.day_of(2100, 1, 7)
}
