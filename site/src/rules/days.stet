// The rules count in day numbers, and only turn them into dates to save or show them.
import json { Json }
import time { Date, YearMonth }

pub const first_year = 2000
pub const last_year = 2099

// The number of days since 1 January 1970.
pub type Day = Int

// A date that a person may enter.
pub type PlanDate = Date
  where first_year <= it.year <= last_year, "Choose a date from 2000 to 2099."

pub table Weekday | title: Str {
  monday          | "Monday"
  tuesday         | "Tuesday"
  wednesday       | "Wednesday"
  thursday        | "Thursday"
  friday          | "Friday"
  saturday        | "Saturday"
  sunday          | "Sunday"
}

pub Weekday is Json

// Day 0 was a Thursday, which is three days after a Monday.
pub fn weekday_of(day: Day) -> Weekday { Weekday.all[(day + 3).floor_mod(7)] }

// Numbers the weeks, each of which runs from Monday to Sunday.
pub fn week_of(day: Day) -> Int { (day + 3).floor_div(7) }

// Weekdays are those of the standard library's calendar, and a new week begins on each Monday.
pub proof fn weeks_match_the_calendar(date: Date) {
  spec day = date.day_number()
  claim Int(weekday_of(day)) + 1 == date.weekday()
  claim week_of(day) - week_of(day - 1) == (if weekday_of(day) == :monday { 1 } else { 0 })
}

pub fn day_of(year: Int, month: Int, day: Int) -> Day {
  (Date.of(year, month, day) else panic("there's no such date")).day_number()
}

pub fn date_of(day: Day) -> Date { Date.from_day_number(day) }

pub fn month_of(day: Day) -> YearMonth { date_of(day).year_month() }

pub spec fn is_ascending(dates: [Day]) -> Bool {
  every later in 0..dates.size {
    every earlier in 0..later { dates[earlier] < dates[later] }
  }
}

// A run of days, which includes both of its ends.
pub data Span { first: Day, last: Day }

pub fn Span.of_month(month: YearMonth) -> Span {
  claim result.last - result.first + 1 == time.month_length(month.year, month.month)

  first: Day = month.first_day().day_number()
  Span { first, last: first + time.days_in_month(month.year, month.month) - 1 }
}

// A month's span comes after the days of earlier months, and before those of later ones.
pub proof fn months_match_the_calendar(month: YearMonth, date: Date) {
  spec span = Span.of_month(month)
  spec months_later = 12 * (date.year - month.year) + date.month - month.month
  claim (date.day_number() < span.first) == (months_later < 0)
  claim (date.day_number() > span.last) == (months_later > 0)

  time.epoch_day_is_monotonic(date, month.first_day())
  time.epoch_day_is_monotonic(month.last_day(), date)  // And likewise at its end.
}

// The days whose month is this day's are just those of that month's span.
pub proof fn months_have_no_gaps(day: time.DayNumber, other: time.DayNumber) {
  claim Span.of_month(month_of(day)).has(other) == (month_of(other) == month_of(day))

  months_match_the_calendar(month_of(day), date_of(other))
}

pub fn Span.of_year(year: Int) -> Span {
  Span { first: day_of(year, 1, 1), last: day_of(year, 12, 31) }
}

pub fn Span.has(self, day: Day) -> Bool { @first <= day <= @last }

// Whether a day is in one of the years that the calendar can show.
pub fn is_shown(day: Day) -> Bool { first_year <= date_of(day).year <= last_year }
