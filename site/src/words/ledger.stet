// A year of a series as a list, with one line for each day that a date landed on or was dropped
// from.
import fields
import time { Date }
import ../rules/almanac { Almanac }
import ../rules/days { Day, date_of }
import ../rules/entry { Entry }
import ../rules/series { Series }
import ../rules/year { Year }
import ./story { story }

pub data Line { date: Date, is_listed: Bool, outcome: Text, reason: Text }
pub Line is fields.Fields

pub fn lines(series: Series, almanac: Almanac, year: Int) -> List<Line> {
  shown = Year.of(almanac.schedules[series.id], year)
  var by_day = Map<Day, List<Entry>>()
  for entry in shown.entries { by_day.get_or_insert(entry.last_day(), []).push(entry) }
  by_day.map((day, entries) => Line {
    date: date_of(day),
    is_listed: shown.dates.has(day),
    outcome: outcome(entries.filter(it => it.landing() is not none), year),
    reason: entries.flat_map(it => story(it, series, almanac, year)).join(" "),
  })
}

fn outcome(landed: [Entry], year: Int) -> Text {
  entry = landed.first() else return "Skipped"
  landing_year = date_of(entry.last_day()).year
  if landing_year != year { return "Shifted to {landing_year}" }
  if landed.size > 1 { return "Merged" }
  if entry.exception is not none { return "Placed by hand" }
  match (entry.is_clamped(), entry.is_shifted()) {
    (true, true) => "Clamped, shifted"
    (true, false) => "Clamped"
    (false, true) => "Shifted"
    (false, false) => "As planned"
  }
}
