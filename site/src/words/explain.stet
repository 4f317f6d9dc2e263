// Answers "Why is this day in, or out?" for any day and any series.
import ../rules/almanac { Almanac }
import ../rules/calendar { Calendar, DayKind }
import ../rules/days { Day, Span, date_of, month_of, weekday_of }
import ../rules/pattern { Pattern }
import ../rules/position { Position, days_of_kind }
import ../rules/series { Series }
import ./phrases {
  capitalized, counted, listed, month_name, offset_name, plain_date, position_name,
}
import ./readback { parent_title, position_names, rhythm, weekday_names }
import ./story { story }

// There's a story for each entry that touches the day, and a remark if there isn't just one to
// tell.
pub data Explanation {
  is_in: Bool,
  stories: List<List<Text>>,
  remark: Text?,
  previous: Day?,
  next: Day?,
}

pub fn explain(day: Day, series: Series, almanac: Almanac) -> Explanation {
  schedule = almanac.schedules[series.id]
  entries = schedule.touching(Span { first: day, last: day })
  landed = entries.count(entry => entry.landing() == day)
  remark: Text? = if entries.is_empty() {
    why_not(day, series, almanac)
  } else if landed > 1 {
    "{capitalized(counted(landed, "date"))} land on this day, and it's listed once."
  } else {
    none
  }

  Explanation {
    is_in: schedule.has(day),
    stories: entries.map(entry => story(entry, series, almanac, date_of(day).year)),
    remark,
    previous: schedule.dates.last_where(it => it < day),
    next: schedule.dates.first_where(it => it > day),
  }
}

fn why_not(day: Day, series: Series, almanac: Almanac) -> Text {
  link = series.link else return off_pattern(day, series.pattern, almanac.calendar)
  "It isn't {offset_name(link)} any date of {parent_title(series, almanac.plan)}."
}

// Names the first clause that the day fails.
fn off_pattern(day: Day, pattern: Pattern, calendar: Calendar) -> Text {
  span = pattern.span()
  if day < span.first {
    return "The series doesn't start until {plain_date(span.first)}."
  }

  if day > span.last { return "The series ends on {plain_date(span.last)}." }
  if not pattern.is_in_turn(day) {
    return "This is an off {pattern.unit.name}. The series runs {rhythm(pattern)}, counting from {first_turn(pattern)}."
  }

  if pattern.unit == :week {
    return "It's a {weekday_of(day).title}, and the series asks for {weekday_names(pattern)}."
  }

  if pattern.unit == :year and month_of(day).month != pattern.month {
    return "The series only falls in {month_name(pattern.month)}."
  }

  "It's {standings(day, pattern, calendar)}, but the series asks for {position_names(pattern)}."
}

fn first_turn(pattern: Pattern) -> Text {
  match pattern.unit {
    :day => plain_date(pattern.start.day_number())
    :week => "the week of Monday {plain_date(pattern.start.monday().day_number())}"
    :month => phrases.month_and_year(pattern.start.year_month())
    :year => "{pattern.start.year}"
  }
}

// Says where a day stands in its month, in each of the ways that the pattern counts.
fn standings(day: Day, pattern: Pattern, calendar: Calendar) -> Text {
  var names = List<Text>()
  for position in pattern.positions {
    name = standing(day, position, calendar)
    if not names.has(name) { names.push(name) }
  }

  listed(names)
}

fn standing(day: Day, wanted: Position, calendar: Calendar) -> Text {
  kind = if wanted.kind is :weekday(_) { DayKind.weekday(weekday_of(day)) } else { wanted.kind }
  alike = days_of_kind(Span.of_month(month_of(day)), kind, calendar)
  at = alike.find(day) else return "a day off"
  nth = if wanted.is_from_end { alike.size - at } else { at + 1 }
  "the {position_name(Position { ..wanted, nth, kind })}"
}
