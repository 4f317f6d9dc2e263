// Tells what became of an entry, with a sentence for each thing that happened to it.
import ../rules/almanac { Almanac }
import ../rules/calendar { Calendar, DayKind }
import ../rules/days { Day, Span, month_of, weekday_of }
import ../rules/entry { Entry }
import ../rules/position { Position }
import ../rules/series { Series }
import ./phrases { capitalized, listed, month_name, offset_name, position_name, short_date }
import ./readback { exception_name, parent_title, titles }
import ./shifts { consequence }

// Dates in `year` are written without it.
pub fn story(entry: Entry, series: Series, almanac: Almanac, year: Int) -> List<Text> {
  var sentences: List<Text> = [origin(entry, series, almanac, year)]
  if day_off(entry, series, almanac.calendar, year) is some(sentence) { sentences.push(sentence) }
  if taken_day(entry, series, almanac, year) is some(sentence) { sentences.push(sentence) }
  if entry.move is not none {
    sentences.push("You moved it to {short_date(entry.last_day(), year)}.")
  }

  if entry.exception is some(made) and entry.landing() is none {
    name = exception_name(made, almanac.schedules[series.id])
    sentences.push("Your exception “{name}” skips it.")
  }

  if entry.landing() is some(day) and almanac.schedules[series.id].clashes.has(day) {
    others = titles(almanac.takers(series, day))
    sentences.push("It clashes with {others} on {short_date(day, year)}.")
  }

  sentences
}

fn origin(entry: Entry, series: Series, almanac: Almanac, year: Int) -> Text {
  day = entry.slot.day
  date = short_date(day, year)
  month = month_name(month_of(day).month)
  parent = parent_title(series, almanac.plan)
  match entry.slot.cause {
    :beat => "The pattern falls on {date}."
    :found(position) => {
      aside = uncounted(counted_span(position, day), position.kind, almanac.calendar)
      "The {position_name(position)} of {month} is {date}{aside}."
    }
    :clamped(position) => "{month} has no {position_name(position)}, so it's clamped to the {position_name(position.fallback())}, {date}."
    :missing(_) if series.pattern.when_missing == :clamp =>
      "{month} has no working days at all, so there's nothing to clamp to."
    :missing(position) =>
      "{month} has no {position_name(position)}, and you chose to skip such months."
    :out_of_bounds => "The pattern now falls on {date}, which is outside its start and end."
    :added => "You added {date} by hand."
    :counted(from) => {
      link = series.link else panic("only a link counts")
      passed = Span { first: min(from, day) + 1, last: max(from, day) - 1 }
      aside = uncounted(passed, link.kind, almanac.calendar)
      "{parent} is on {short_date(from, year)}. {capitalized(offset_name(link))} that is {date}{aside}."
    }
    :orphaned(from) =>
      "It would be counted from {parent} on {short_date(from, year)}, but that's skipped."
    :out_of_reach =>
      "{parent} is on {date}, but there are too few working days within two years to count from it."
  }
}

fn counted_span(position: Position, day: Day) -> Span {
  month = Span.of_month(month_of(day))
  if position.is_from_end { Span { ..month, first: day } } else { Span { ..month, last: day } }
}

// Names the holidays that a count of working days stepped over, since it looks wrong without them.
fn uncounted(passed: Span, kind: DayKind, calendar: Calendar) -> Text {
  if kind != :working_day { return "" }
  var names = List<Text>()
  for day in passed.first..=passed.last {
    name = calendar.holidays.get(day) else continue
    if not calendar.is_weekend(day) and not names.has(name) { names.push(name) }
  }

  if names.is_empty() { "" } else { ", not counting {listed(names)}" }
}

fn day_off(entry: Entry, series: Series, calendar: Calendar, year: Int) -> Text? {
  day = entry.slot.day
  ending = try consequence(entry, :day_off, series.days_off.response_to(day, calendar), year)
  if series.days_off.treats_as_holiday(day, calendar) {
    "That's {calendar.holidays[day]}, {ending}."
  } else {
    "{weekday_of(day).title} isn't a working day, {ending}."
  }
}

fn taken_day(entry: Entry, series: Series, almanac: Almanac, year: Int) -> Text? {
  day = entry.shifted_day()
  ending = try consequence(entry, :taken_day, series.keeps_clear.on_taken.response(), year)
  "{short_date(day, year)} is taken by {titles(almanac.takers(series, day))}, {ending}."
}
