// A place in a month, such as "the last working day", and what to do when a month has no such day.
import json { Json }
import time { YearMonth }
import ./calendar { Calendar, DayKind }
import ./days { Day, Span }

pub type Nth = Int where 1 <= it <= 31

pub data Position {
  nth: Nth,
  kind: DayKind = :day,
  is_from_end: Bool = false,
  number: Int? = none,  // Which of its pattern's days it is. A plan gives it one, which edits keep.
}

pub Position is Json

pub fn Position.reads_like(self, other: Position) -> Bool {
  Position { ..self, number: other.number } == other
}

pub type WhenMissing = skip | clamp
pub WhenMissing is Json

pub type Pick = exact(Day) | clamped(Day) | missing

// Whether some month may lack it. Closures can take away any number of a month's working days,
// though a month that has none at all can only be skipped.
pub fn Position.is_uncertain(self) -> Bool {
  match @kind {
    :day => @nth > 28
    :working_day => @nth > 1
    :weekday(_) => @nth > 4
  }
}

// Where clamping leads.
pub fn Position.fallback(self) -> Position {
  Position { ..self, nth: 1, is_from_end: not @is_from_end }
}

// Lists a month's days of one kind, in order.
pub fn days_of_kind(month: Span, kind: DayKind, calendar: Calendar) -> List<Day> {
  claim every day in result { month.has(day) and calendar.is_kind(day, kind) }
  claim every day in month.first..=month.last {
    if calendar.is_kind(day, kind) { result.has(day) }
  }

  claim every i in 1..result.size { result[i - 1] < result[i] }
  claim if kind == :day { result.size == max(0, month.last - month.first + 1) }
  claim if kind == :day {
    every i in 0..result.size { result[i] == month.first + i }
  }

  var found = List<Day>()
  for day in month.first..=month.last {
    if calendar.is_kind(day, kind) { found.push(day) }
  }

  found
}

// Picks from a month's days of this position's kind.
pub fn Position.pick(self, days: [Day], when_missing: WhenMissing) -> Pick {
  spec counted = if @is_from_end { days.reversed() } else { days }

  // A month that has the day gets it, whatever was chosen for the months that don't.
  claim if @nth <= days.size { result == :exact(counted[@nth - 1]) }
  claim if @nth > days.size and when_missing == :skip { result == :missing }

  // Clamping stops where the count ran out. A month with no working days has nowhere to stop.
  claim if @nth > days.size and when_missing == :clamp {
    if counted.last() is some(furthest) { result == :clamped(furthest) } else { result == :missing }
  }

  is_short = @nth > days.size
  if days.is_empty() or (is_short and when_missing == :skip) { return :missing }
  steps = min(@nth, days.size)
  day = days[if @is_from_end { days.size - steps } else { steps - 1 }]
  if is_short { :clamped(day) } else { :exact(day) }
}

pub fn Position.find_in(self, month: Span, when_missing: WhenMissing, calendar: Calendar) -> Pick {
  // "The 31st" never spills into the next month, and "the 5th Friday" is never a Saturday.
  claim if result is :exact(day) | :clamped(day) { month.has(day) and calendar.is_kind(day, @kind) }
  claim if result is :clamped(_) { when_missing == :clamp }

  // The day is the one that's reached by counting all the month's days of that kind, from the end
  // that was chosen.
  spec days = days_of_kind(month, @kind, calendar)
  spec counted = if @is_from_end { days.reversed() } else { days }
  claim match result {
    :exact(day) => counted.get(@nth - 1) == day
    :clamped(day) => counted.size < @nth and counted.last() == day
    :missing => counted.size < @nth
  }

  // Someone who chose to clamp never loses a month that has any day of the right kind.
  claim if when_missing == :clamp and result == :missing {
    every day in month.first..=month.last { not calendar.is_kind(day, @kind) }
  }

  @pick(days_of_kind(month, @kind, calendar), when_missing)
}

// The brief's own case, spelled out: the 31st of a month that may be shorter.
pub proof fn short_months(
  nth: Nth,
  month: YearMonth,
  when_missing: WhenMissing,
  calendar: Calendar,
) {
  spec span = Span.of_month(month)
  spec found = Position { nth }.find_in(span, when_missing, calendar)
  claim if nth <= time.month_length(month.year, month.month) {
    found is :exact(day) and day == span.first + nth - 1
  } else if when_missing == :clamp {
    found == :clamped(span.last)
  } else {
    found == :missing
  }
}
