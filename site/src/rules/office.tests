import json
import ./fixtures { date, on }

test "a holiday that the office works loses its substitute too" {
  expect Office {}.calendar().holidays.get(on("2027-06-18")) == "Juneteenth (observed)"
  calendar = Office { worked_holidays: ["Juneteenth"] }.calendar()
  expect calendar.is_working(on("2027-06-18")) and not calendar.is_working(on("2027-07-05"))
}

test "a closure can run over the new year, and only comes back if it's yearly" {
  is_yearly = each(false, true)
  closure = Closure {
    name: "Winter break",
    first: date("2027-12-30"),
    last: date("2028-01-02"),
    is_yearly,
  }

  calendar = Office { region: :nowhere, closures: [closure] }.calendar()
  expect calendar.holidays.size == (if is_yearly { 4 * 74 } else { 4 })
  expect calendar.is_holiday(on("2027-12-30")) and calendar.is_holiday(on("2028-01-02"))
  expect calendar.is_holiday(on("2029-01-02")) == is_yearly
}

test "a yearly closure is still a holiday for a date that shifts out of 2099" {
  closure = Closure {
    name: "Stocktaking",
    first: date("2027-01-02"),
    last: date("2027-01-06"),
    is_yearly: true,
  }

  calendar = Office { closures: [closure] }.calendar()
  expect calendar.count_off(1, :working_day, :after, on("2099-12-31")) == days.day_of(2100, 1, 7)
}

type ExtraDays = Int where 0 <= it <= 365

// Asks of one date whether some year's run of the closure has it.
fn Closure.covers(self, day: time.Date) -> Bool {
  [day.year - 1, day.year].any(year => {
    later = year - @first.year
    from = time.Date { year, month: @first.month, day: 1 }.with_day(@first.day)
    to = time.Date { year: @last.year + later, month: @last.month, day: 1 }.with_day(@last.day)
    (later == 0 or (@is_yearly and later > 0)) and from <= day and day <= to
  })
}

test "a closure takes just its own days, up to a year past the calendar's end" (
  first: PlanDate,
  extra: ExtraDays,
  is_yearly: Bool,
  other: PlanDate,
) {
  last = min(days.date_of(first.day_number() + extra), date("2099-12-31"))
  closure = Closure { name: "Break", first, last, is_yearly }
  calendar = Office { region: :nowhere, closures: [closure] }.calendar()
  for year in [first.year - 1, first.year, first.year + 1, other.year, 2100] {
    span = Span.of_year(year)
    for day in span.first..=span.last {
      expect calendar.is_holiday(day) == closure.covers(days.date_of(day))
    }
  }
}

type Tick = Int where 0 <= it <= 2
type Step = choose(Region) | tick(Tick, is_observed: Bool) | reload

// Several regions have each of these.
const shared_names: List<Text> = ["New Year's Day", "Christmas Day", "Labor Day"]

test "a public holiday is a day off unless it was unticked in its own region" (steps: [Step; 12]) {
  set_time_limit(120s)
  var office = Office {}, worked = Set<(Region, Text)>()
  for step in steps {
    match step {
      :choose(region) => office.choose_region(region)
      :tick(at, is_observed) => {
        office.observe(shared_names[at], is_observed)
        key = (office.region, shared_names[at])
        if is_observed { _ = worked.swap_remove(key) } else { worked.add(key) }
      }
      :reload => office = json.decode<Office>(json.encode(office))
    }

    calendar = office.calendar()
    for holiday in office.region.holidays(2027) {
      expect calendar.is_holiday(holiday.day) == not worked.has((office.region, holiday.name))
    }
  }
}

test "an earlier plan's ticks belong to its region" {
  before = json.decode<Office>(`{"region": "england", "worked_holidays": ["Christmas Day"]}`)
  var office = copy before
  office.choose_region(:france)
  expect office.calendar().is_holiday(on("2027-12-25"))
  office.choose_region(:england)
  expect office == before and not office.calendar().is_holiday(on("2027-12-25"))
}
