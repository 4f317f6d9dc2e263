// A year's dates as files for other programs. They only have the dates that happen.
import codec
import csv
import json
import sha256
import time { Date }
import ../rules/almanac { Almanac }
import ../rules/date_id { DateId }
import ../rules/days { Day, Span, weekday_of }
import ../rules/series { Series }
import ./ledger { Line }

// RFC 5545 allows 75 bytes to a line, and a continued line spends one on its leading space.
const line_bytes = 74

fn events(chosen: [Series], almanac: Almanac, year: Int) -> List<(Series, Line)> {
  var found = List<(Series, Line)>()
  for series in chosen {
    for line in ledger.lines(series, almanac, year) {
      if line.is_listed { found.push((series, line)) }
    }
  }

  found.sorted_by(((_, line)) => line.date)
}

pub fn spreadsheet(chosen: [Series], almanac: Almanac, year: Int) -> Text {
  var sheet = csv.Writer.for_people(',')
  sheet.write_row(["Date", "Weekday", "Series", "Outcome", "Reason"])
  for (series, line) in events(chosen, almanac, year) {
    weekday = weekday_of(line.date.day_number())
    sheet.write_row(["{line.date}", weekday.title, series.title(), line.outcome, line.reason])
  }

  "\u{feff}{sheet.take_text()}"  // Excel needs this mark to read UTF-8.
}

// Each date is an event of its own, since iCalendar's repeat rules can't express a shift.
pub fn icalendar(chosen: [Series], almanac: Almanac, year: Int, now: Moment) -> Text {
  stamp = time.Timestamp.of(now).format_fixed(0).replace("-", "").replace(":", "")
  var lines: List<Text> = ["BEGIN:VCALENDAR", "VERSION:2.0", "PRODID:-//Repeating Date Builder//EN"]
  ids = event_ids(chosen, almanac, Span.of_year(year))
  for (series, line) in events(chosen, almanac, year) {
    lines += [
      "BEGIN:VEVENT",
      "UID:{ids[(series.id, line.date.day_number())]}",
      "DTSTAMP:{stamp}",
      "DTSTART;VALUE=DATE:{"{line.date}".replace("-", "")}",
      "SUMMARY:{escaped(series.title())}",
      "DESCRIPTION:{escaped(line.reason)}",
      "TRANSP:TRANSPARENT",
      "END:VEVENT",
    ]
  }

  lines.push("END:VCALENDAR")
  lines.map(line => folded(line)).join("")
}

// Gives each event's id, by its series and its day. Of several dates' ids, the first in the
// alphabet wins.
fn event_ids(chosen: [Series], almanac: Almanac, span: Span) -> Map<(Int, Day), Text> {
  var ids = Map<(Int, Day), Text>()
  for series in chosen {
    for entry in almanac.schedules[series.id].entries {
      day = entry.landing() else continue
      if not span.has(day) { continue }
      id = event_id(series.id, entry.slot.id)
      edit first = ids.get_or_insert((series.id, day), id)
      if id < first { first = id }
    }
  }

  ids
}

// A calendar tells an event that it already has by this, so it can't depend on a name or a landing.
fn event_id(series_id: Int, date: DateId) -> Text {
  codec.hex(sha256.sha256("{series_id} {json.encode(date)}"))
}

fn escaped(text: Str) -> Text {
  text
    .replace(`\`, `\\`)
    .replace(";", `\;`)
    .replace(",", `\,`)
    .replace("\r", "")
    .replace("\n", `\n`)
}

fn folded(line: Str) -> Text {
  var pieces = List<Text>(), at = 0
  while at < line.size {
    piece = line[at..].first_bytes(line_bytes)
    pieces.push(piece)
    at += piece.size
  }

  pieces.join("\r\n ") + "\r\n"
}

expect escaped("a,b;c\\d\r\ne") == `a\,b\;c\\d\ne`
expect folded("a" + "é".repeat(40)) == "a{"é".repeat(36)}\r\n éééé\r\n"
