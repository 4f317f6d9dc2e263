// One year of one series: what the calendar marks, and the figures above it.
import ./days { Day, Span }
import ./entry { Entry }
import ./schedule { Schedule }

// What a day is to a series. If several entries touch a day, the first of these that applies wins.
pub table Mark | title: Str       | is_in: Bool {
  planned      | "As planned"     | true
  by_hand      | "Placed by hand" | true
  arrived      | "Shifted here"   | true
  clamped      | "Clamped"        | true
  skipped      | "Skipped"        | false
  left         | "Shifted away"   | false
}

pub data Year {
  span: Span,
  dates: List<Day>,
  clashes: List<Day>,
  entries: List<Entry>,
  marks: Map<Day, Mark>,
}

// An entry that shifts across the new year belongs to both years, so that each can explain it.
pub fn Year.of(schedule: Schedule, year: Int) -> Year {
  span = Span.of_year(year)
  entries = schedule.touching(span).sorted_by(entry => (entry.last_day(), entry.slot.day))
  Year {
    span,
    dates: schedule.dates.filter(day => span.has(day)),
    clashes: schedule.clashes.filter(day => span.has(day)),
    marks: marks_of(entries),
    entries,
  }
}

fn marks_of(entries: [Entry]) -> Map<Day, Mark> {
  var marks = Map<Day, Mark>()
  for entry in entries {
    for day in entry.path() {
      mark = mark_on(entry, day)
      edit best = marks.get_or_insert(day, mark)
      if Int(mark) < Int(best) { best = mark }
    }
  }

  marks
}

pub fn mark_on(entry: Entry, day: Day) -> Mark {
  claim result.is_in == (entry.landing() == day)

  if day != entry.last_day() { return :left }
  if entry.landing() is none { return :skipped }
  if entry.exception is not none { return :by_hand }
  if entry.is_shifted() { return :arrived }
  if entry.is_clamped() { :clamped } else { :planned }
}

pub data Tally { dates: Int, shifted: Int, clamped: Int, skipped: Int, merged: Int, clashes: Int }

pub fn Year.tally(self) -> Tally {
  landed = @entries.count(entry => entry.landing() is some(day) and @span.has(day))
  Tally {
    dates: @dates.size,
    shifted: @entries.count(entry => entry.is_shifted()),
    clamped: @entries.count(entry => entry.is_clamped()),
    skipped: @entries.count(entry => entry.landing() is none),
    merged: landed - @dates.size,
    clashes: @clashes.size,
  }
}
