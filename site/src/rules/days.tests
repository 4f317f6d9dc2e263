expect weekday_of(day_of(2027, 1, 8)) == :friday
expect Span.of_month(YearMonth { year: 2028, month: 2 }).last == day_of(2028, 2, 29)

test "weekdays and weeks agree with the standard library" (offset: u16) {
  day = day_of(1960, 1, 1) + offset
  expect Int(weekday_of(day)) + 1 == date_of(day).weekday()
  expect (week_of(day) != week_of(day - 1)) == (weekday_of(day) == :monday)
}
