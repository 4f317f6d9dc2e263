// A repeating pattern, such as "the last working day of every second month". It's always counted
// from its start, and never from the date before, so a date that shifts can't drag the next along.
import json { Json }
import time { YearMonth }
import ./calendar { Calendar }
import ./date_id { DateId }
import ./days { Day, PlanDate, Span, Weekday, day_of, month_of, week_of, weekday_of }
import ./position { Position, WhenMissing }
import ./slot { Slot }

pub type Unit = day | week | month | year
pub Unit is Json

pub type Interval = Int where 1 <= it <= 999, "Enter a number from 1 to 999."

// The fields that a unit doesn't use are kept, so that trying another unit loses nothing.
pub data Pattern {
  start: PlanDate,
  end: PlanDate? = none,
  interval: Interval = 1,
  unit: Unit = :month,
  weekdays: List<Weekday> = [:monday],                // For weeks.
  positions: List<Position> = [Position { nth: 1 }],  // For months and years.
  when_missing: WhenMissing = :clamp,
  month: time.Month = 1,  // For years.
}

pub Pattern is Json

pub fn Pattern.has_positions(self) -> Bool { @unit is :month | :year }

// The positions that `when_missing` can make a difference to.
pub fn Pattern.uncertain_positions(self) -> List<Position> {
  @positions.filter(it => @has_positions() and it.is_uncertain())
}

// Adds the month's last day, or else the first day that isn't there yet.
pub fn Pattern.add_position(edit self) {
  offers =
    [Position { nth: 1, is_from_end: true }] + List.filled_by(31, i => Position { nth: i + 1 })
  if offers.first_where(it => not @positions.has(it)) is some(unused) { @positions.push(unused) }
}

pub fn Pattern.span(self) -> Span {
  Span { first: @start.day_number(), last: @end?.day_number() else day_of(days.last_year, 12, 31) }
}

// Whether it's the turn of the day, week, month or year that this day is in.
pub fn Pattern.is_in_turn(self, day: Day) -> Bool {
  elapsed = match @unit {
    :day => day - @start.day_number()
    :week => week_of(day) - week_of(@start.day_number())
    :month => @start.year_month().months_until(month_of(day))
    :year => month_of(day).year - @start.year
  }

  elapsed % @interval == 0
}

pub fn Pattern.slots(self, calendar: Calendar) -> List<Slot> {
  claim every slot in result { @span().has(slot.day) }

  // However many holidays there are, a daily or weekly pattern never drifts from its start.
  claim if @unit == :day {
    every slot in result { (slot.day - @span().first) % @interval == 0 }
  }

  claim if @unit == :week {
    every slot in result {
      @weekdays.has(weekday_of(slot.day))
        and (week_of(slot.day) - week_of(@span().first)) % @interval == 0
    }
  }

  claim if @when_missing == :skip {
    every slot in result { slot.cause is not :clamped(_) }
  }

  span = @span()
  if not @has_positions() { return @beats(span) }
  @start.year_month()
    .through(month_of(span.last))
    .flat_map(month => @slots_in(month, calendar))
    .filter(slot => span.has(slot.day))
}

// The slots of its first and last months that the start and the end cut off. Days off can push a
// date such as the last working day out there, and a move of it has to outlast that.
pub fn Pattern.overhang(self, calendar: Calendar) -> List<Slot> {
  span = @span()
  if not @has_positions() or span.last < span.first { return [] }
  (first, last) = (month_of(span.first), month_of(span.last))
  var slots = @slots_in(first, calendar)
  if last != first { slots += @slots_in(last, calendar) }
  slots
    .filter(slot => not span.has(slot.day))
    .map(slot => if slot.is_vacant() { slot } else { Slot { ..slot, cause: :out_of_bounds } })
}

fn Pattern.beats(self, span: Span) -> List<Slot> {
  var slots = List<Slot>()
  for day in span.first..=span.last {
    is_wanted = @unit == :day or @weekdays.has(weekday_of(day))
    if is_wanted and @is_in_turn(day) {
      slots.push(Slot { id: DateId { origin: :beat(day) }, day, cause: :beat })
    }
  }

  slots
}

fn Pattern.slots_in(self, month: YearMonth, calendar: Calendar) -> List<Slot> {
  // A month in turn has a slot for each position, which is skipped or clamped as this pattern says.
  spec whole = Span.of_month(month)
  spec has_turn = @is_in_turn(whole.first) and (@unit == :month or month.month == @month)
  claim result.size == (if has_turn { @positions.size } else { 0 })
  claim if @when_missing == :skip {
    every slot in result { slot.cause is not :clamped(_) }
  }

  claim every i in 0..result.size {
    match @positions[i].find_in(whole, @when_missing, calendar) {
      :exact(day) | :clamped(day) => result[i].day == day and not result[i].is_vacant()
      :missing => result[i].is_vacant()
    }
  }

  span = Span.of_month(month)
  is_wanted = @unit == :month or month.month == @month
  if not is_wanted or not @is_in_turn(span.first) { return [] }
  @positions.map(position => {
    id = DateId { origin: :in_month(month, position) }
    match position.find_in(span, @when_missing, calendar) {
      :exact(day) => Slot { id, day, cause: :found(position) }
      :clamped(day) => Slot { id, day, cause: :clamped(position) }
      :missing => Slot {
        id,
        day: if position.is_from_end { span.first } else { span.last },
        cause: :missing(position),
      }
    }
  })
}
