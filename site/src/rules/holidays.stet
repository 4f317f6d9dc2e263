// Public holidays, by the rules that are in force today. One-off holidays aren't known.
import json { Json }
import ./days { Day, Weekday, day_of, weekday_of }

pub table Region | title: Str {
  nowhere        | "None"
  united_states  | "United States (federal)"
  england        | "England and Wales"
  france         | "France"
  germany        | "Germany (nationwide)"
}

pub Region is Json

// A substitute is the weekday that's taken off for a holiday that falls on a weekend.
pub data Holiday { name: Text, day: Day, is_substitute: Bool = false }

pub fn Holiday.title(self) -> Text {
  if @is_substitute { "{@name} (observed)" } else { @name }
}

pub fn Region.holidays(self, year: Int) -> List<Holiday> {
  match self {
    :nowhere => []
    :united_states => with_nearest_weekdays(united_states(year))
    :england => with_next_free_weekdays(england(year))
    :france => france(year)
    :germany => germany(year)
  }
}

fn united_states(year: Int) -> List<Holiday> {
  [
    holiday("New Year's Day", day_of(year, 1, 1)),
    holiday("Martin Luther King Jr. Day", first_from(:monday, day_of(year, 1, 15))),
    holiday("Presidents' Day", first_from(:monday, day_of(year, 2, 15))),
    holiday("Memorial Day", first_from(:monday, day_of(year, 5, 25))),
    holiday("Juneteenth", day_of(year, 6, 19)),
    holiday("Independence Day", day_of(year, 7, 4)),
    holiday("Labor Day", first_from(:monday, day_of(year, 9, 1))),
    holiday("Columbus Day", first_from(:monday, day_of(year, 10, 8))),
    holiday("Veterans Day", day_of(year, 11, 11)),
    holiday("Thanksgiving", first_from(:thursday, day_of(year, 11, 22))),
    holiday("Christmas Day", day_of(year, 12, 25)),
  ]
}

fn england(year: Int) -> List<Holiday> {
  [
    holiday("New Year's Day", day_of(year, 1, 1)),
    holiday("Good Friday", easter(year) - 2),
    holiday("Easter Monday", easter(year) + 1),
    holiday("Early May Bank Holiday", first_from(:monday, day_of(year, 5, 1))),
    holiday("Spring Bank Holiday", first_from(:monday, day_of(year, 5, 25))),
    holiday("Summer Bank Holiday", first_from(:monday, day_of(year, 8, 25))),
    holiday("Christmas Day", day_of(year, 12, 25)),
    holiday("Boxing Day", day_of(year, 12, 26)),
  ]
}

fn france(year: Int) -> List<Holiday> {
  [
    holiday("New Year's Day", day_of(year, 1, 1)),
    holiday("Easter Monday", easter(year) + 1),
    holiday("Labor Day", day_of(year, 5, 1)),
    holiday("Victory Day", day_of(year, 5, 8)),
    holiday("Ascension Day", easter(year) + 39),
    holiday("Whit Monday", easter(year) + 50),
    holiday("Bastille Day", day_of(year, 7, 14)),
    holiday("Assumption Day", day_of(year, 8, 15)),
    holiday("All Saints' Day", day_of(year, 11, 1)),
    holiday("Armistice Day", day_of(year, 11, 11)),
    holiday("Christmas Day", day_of(year, 12, 25)),
  ]
}

fn germany(year: Int) -> List<Holiday> {
  [
    holiday("New Year's Day", day_of(year, 1, 1)),
    holiday("Good Friday", easter(year) - 2),
    holiday("Easter Monday", easter(year) + 1),
    holiday("Labor Day", day_of(year, 5, 1)),
    holiday("Ascension Day", easter(year) + 39),
    holiday("Whit Monday", easter(year) + 50),
    holiday("German Unity Day", day_of(year, 10, 3)),
    holiday("Christmas Day", day_of(year, 12, 25)),
    holiday("St Stephen's Day", day_of(year, 12, 26)),
  ]
}

fn holiday(name: Str, day: Day) -> Holiday { Holiday { name, day } }

// The third Monday of a month is the first one from the 15th on, and so on.
fn first_from(weekday: Weekday, from: Day) -> Day {
  from + (Int(weekday) - Int(weekday_of(from))).floor_mod(7)
}

fn with_nearest_weekdays(holidays: [Holiday]) -> List<Holiday> {
  holidays + holidays.filter_map(actual => match weekday_of(actual.day) {
    :saturday => some(Holiday { ..actual, day: actual.day - 1, is_substitute: true })
    :sunday => some(Holiday { ..actual, day: actual.day + 1, is_substitute: true })
    else => none
  })
}

fn with_next_free_weekdays(holidays: [Holiday]) -> List<Holiday> {
  var all: List<Holiday> = holidays
  for actual in holidays {
    if weekday_of(actual.day) is not :saturday | :sunday { continue }
    var day = first_from(:monday, actual.day)
    while all.any(other => other.day == day) { day += 1 }
    all.push(Holiday { ..actual, day, is_substitute: true })
  }

  all
}

// Easter Sunday, by Lichtenberg's form of Gauss's formula. Its days are counted from 1 March.
fn easter(year: Int) -> Day {
  century = year / 100
  dropped_leap_days = (3 * century + 3) / 4
  moon_shift = 15 + dropped_leap_days - (8 * century + 13) / 25
  moon_age = (19 * (year % 19) + moon_shift) % 30
  full_moon = 21 + moon_age - (moon_age + year % 19 / 11) / 29
  first_from(:sunday, day_of(year, 3, 1) + full_moon)
}
