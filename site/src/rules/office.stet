// When the office is open, as a person describes it.
import json { Json }
import time
import ./calendar { Calendar }
import ./days { Day, PlanDate, Span, Weekday }
import ./holidays { Region }

// A date can shift across either end of the years that are shown.
const first_holiday_year = days.first_year - 1
const last_holiday_year = days.last_year + 1

// A holiday of the office's own, which lasts from a day to a year.
pub data Closure { name: Text, first: PlanDate, last: PlanDate, is_yearly: Bool = false }
  where can_close(first, last)

pub Closure is Json

pub fn can_close(first: PlanDate, last: PlanDate) -> Bool {
  0 <= time.days_between(first, last) <= 365
}

// The chosen region's ticks have a field of their own, since that's where plans saved them before
// the other regions kept theirs. So an older plan opens as it is, and an older page still finds
// them.
pub data Office {
  work_week: List<Weekday> = [:monday, :tuesday, :wednesday, :thursday, :friday],
  region: Region = :united_states,
  worked_holidays: List<Text> = [],  // The names of the public holidays that it stays open on.
  worked_elsewhere: Map<Region, List<Text>> = Map(),  // The same, for the other regions.
  closures: List<Closure> = [],
}

pub Office is Json

// A holiday of the same name can be another day in the new region, so each has its own ticks. Only
// looking at a region leaves the office equal to what it was.
pub fn Office.choose_region(edit self, region: Region) {
  @worked_elsewhere[@region] = @worked_holidays
  @worked_holidays = @worked_elsewhere.swap_remove(region) else []
  @worked_elsewhere.retain((_, names) => not names.is_empty())
  @region = region
}

pub fn Office.observe(edit self, holiday: Str, is_observed: Bool) {
  @worked_holidays.retain(it => it != holiday)
  if not is_observed { @worked_holidays.push(holiday) }
}

// Choosing other public holidays and going back gives the same days off, and so the same dates.
pub proof fn regions_change_back(office: Office, other: Region) {
  spec back = office.choosing(other).choosing(office.region)
  claim if office.calendar() returns was and back.calendar() returns now { identical(now, was) }
}

// Nothing changes a region's ticks but a tick that's made while it's chosen.
pub proof fn regions_keep_their_ticks(
  office: Office,
  region: Region,
  other: Region,
  holiday: Str,
  is_observed: Bool,
) {
  spec worked = office.choosing(region).worked_holidays
  claim if region == office.region { worked == office.worked_holidays }
  claim office.choosing(other).choosing(region).worked_holidays == worked
  claim if region != office.region {
    office.observing(holiday, is_observed).choosing(region).worked_holidays == worked
  }
}

fn Office.choosing(self, region: Region) -> Office {
  var office = copy self
  office.choose_region(region)
  office
}

fn Office.observing(self, holiday: Str, is_observed: Bool) -> Office {
  var office = copy self
  office.observe(holiday, is_observed)
  office
}

pub fn Office.calendar(self) -> Calendar {
  var names = Map<Day, Text>()
  for closure in @closures {
    for span in closure.spans() {
      for day in span.first..=span.last { names[day] = closure.name }
    }
  }

  for year in first_holiday_year..=last_holiday_year {
    for holiday in @region.holidays(year) {
      if not @worked_holidays.has(holiday.name) { names[holiday.day] = holiday.title() }
    }
  }

  Calendar { work_week: @work_week, holidays: names }
}

fn Closure.spans(self) -> List<Span> {
  count = if @is_yearly { last_holiday_year - @first.year + 1 } else { 1 }
  List.filled_by(count, years => Span {
    first: years_after(@first, years),
    last: years_after(@last, years),
  })
}

fn years_after(date: PlanDate, years: Int) -> Day {
  (date.plus_months(12 * years) else panic("it's long before the year 9999")).day_number()
}
