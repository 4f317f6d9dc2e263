// A repeating pattern, such as "the last working day of every second month". It's always counted
// from its start, and never from the date before, so a date that shifts can't drag the next along.
import json { Json }
import time { Date, YearMonth }
import ./calendar { Calendar }
import ./date_id { DateId }
import ./days { Day, PlanDate, Span, Weekday, day_of, month_of, week_of, weekday_of }
import ./position { Position, WhenMissing }
import ./slot { Slot }

pub type Unit = day | week | month | year
pub Unit is Json

pub type Interval = Int where 1 <= it <= 999, "Enter a number from 1 to 999."

// The fields that a unit doesn't use are kept, so that trying another unit loses nothing.
pub data Pattern {
  start: PlanDate,
  end: PlanDate? = none,
  interval: Interval = 1,
  unit: Unit = :month,
  weekdays: List<Weekday> = [:monday],                // For weeks.
  positions: List<Position> = [Position { nth: 1 }],  // For months and years.
  when_missing: WhenMissing = :clamp,
  month: time.Month = 1,          // For years.
  freed_numbers: List<Int> = [],  // Those of the positions that were removed, with the latest last.
}

pub Pattern is Json

pub fn Pattern.has_positions(self) -> Bool { @unit is :month | :year }

// The positions that `when_missing` can make a difference to.
pub fn Pattern.uncertain_positions(self) -> List<Position> {
  @positions.filter(it => @has_positions() and it.is_uncertain())
}

// In a plan, this always adds the month's last day, even if the pattern has it already. A plan
// numbers its days, and a numbered day never equals an offer, so only an unnumbered one is passed
// over.
pub fn Pattern.add_position(edit self) {
  offers =
    [Position { nth: 1, is_from_end: true }] + List.filled_by(31, i => Position { nth: i + 1 })
  if offers.first_where(it => not @positions.has(it)) is some(unused) { @positions.push(unused) }
}

// Numbers the positions that an edit has added. Each takes the place of the latest to be removed,
// so that a day which is put back is the same day.
pub fn Pattern.number_positions(edit self, older: [Position]) {
  claim @positions.size == (old @positions).size
  claim every i, was in old @positions {
    @positions[i].reads_like(was)
      and @positions[i].number is not none
      and (was.number is none or @positions[i] == was)
  }

  for position in older {
    if position.number is some(number) and not @has_number(number) { @freed_numbers.push(number) }
  }

  for at, position in copy @positions {
    if position.number is none {
      @positions[at].number = @freed_numbers.pop() else @unused_number()
    }
  }
}

fn Pattern.has_number(self, number: Int) -> Bool { @positions.any(it => it.number == number) }

internal fn Pattern.unused_number(self) -> Int {
  var number = 1
  while @has_number(number) { number += 1 }
  number
}

pub fn Pattern.span(self) -> Span {
  claim result.first == @start.day_number()
  claim result.last == @last_date().day_number()

  Span { first: @start.day_number(), last: @end?.day_number() else day_of(days.last_year, 12, 31) }
}

spec fn Pattern.last_date(self) -> Date {
  @end else Date { year: days.last_year, month: 12, day: 31 }
}

// Whether it's the turn of the day, week, month or year that this day is in.
pub fn Pattern.is_in_turn(self, day: Day) -> Bool {
  elapsed = match @unit {
    :day => day - @start.day_number()
    :week => week_of(day) - week_of(@start.day_number())
    :month => @start.year_month().months_until(month_of(day))
    :year => month_of(day).year - @start.year
  }

  elapsed % @interval == 0
}

// Whether a daily or weekly pattern falls on this day, leaving aside its start and its end.
spec fn Pattern.has_beat(self, day: Day) -> Bool {
  start = @start.day_number()
  match @unit {
    :day => (day - start) % @interval == 0
    :week => @weekdays.has(weekday_of(day)) and (week_of(day) - week_of(start)) % @interval == 0
    :month | :year => false
  }
}

// Whether a monthly or yearly pattern uses this month, leaving aside its start and its end.
spec fn Pattern.has_turn(self, month: YearMonth) -> Bool {
  match @unit {
    :day | :week => false
    :month => (12 * (month.year - @start.year) + month.month - @start.month) % @interval == 0
    :year => (month.year - @start.year) % @interval == 0 and month.month == @month
  }
}

// Whether the clauses ask for the date that has this id. It can't depend on the days off, since it
// isn't given them.
pub spec fn Pattern.asks_for(self, id: DateId) -> Bool {
  id.root is none and id.link is none and @span().first <= @span().last and match id.origin {
    :beat(day) => @has_beat(day) and @span().has(day)
    :in_month(month, position) => @has_turn(month) and @positions.has(position) and @runs_in(month)
    :added(_, _) => false
  }
}

// Whether this is the month of the start or of the end, or is between them.
spec fn Pattern.runs_in(self, month: YearMonth) -> Bool {
  @start.year_month().months_until(month) >= 0
    and month.months_until(@last_date().year_month()) >= 0
}

// Whether this slot is on the day that its id stands for, skipped or clamped as was chosen.
pub spec fn Pattern.places(self, slot: Slot, calendar: Calendar) -> Bool {
  not slot.is_silent and match slot.id.origin {
    :beat(day) => slot.day == day and slot.cause == :beat
    :in_month(month, position) => {
      whole = Span.of_month(month)
      whole.has(slot.day) and match position.find_in(whole, @when_missing, calendar) {
        :exact(day) => slot.day == day and slot.cause == :found(position)
        :clamped(day) => slot.day == day and slot.cause == :clamped(position)
        :missing => slot.cause == :missing(position)
      }
    }
    :added(_, _) => false
  }
}

pub fn Pattern.slots(self, calendar: Calendar) -> List<Slot> {
  claim every slot in result { @span().has(slot.day) }

  // `places` takes `find_in`'s word for what's clamped, so this is said outright.
  claim if @when_missing == :skip {
    every slot in result { slot.cause is not :clamped(_) }
  }

  // Each slot is one that the clauses ask for, on the day that they give it. So however many
  // holidays there are, a daily or weekly pattern never drifts from its start.
  claim every slot in result { @asks_for(slot.id) and @places(slot, calendar) }

  // From the start to the end, no day is missed, and nor is any position in a month that has its
  // turn.
  claim every day in @span().first..=@span().last {
    if @has_beat(day) {
      any slot in result { slot.id == DateId { origin: :beat(day) } }
    }
  }

  claim every month: YearMonth {
    every position in @positions {
      slot = @slot_at(position, month, calendar)
      if @has_turn(month) and @span().has(slot.day) { result.has(slot) }
    }
  }

  span = @span()
  if not @has_positions() { return @beats(span) }
  months = @months()
  all = months.flat_map(month => @slots_in(month, calendar))
  prove every slot in all {
    if span.has(slot.day) { @asks_for(slot.id) and @places(slot, calendar) }
  }

  prove every month: YearMonth {
    every position in @positions {
      slot = @slot_at(position, month, calendar)
      if @has_turn(month) and span.has(slot.day) { all.has(slot) }
    }
  } by {
    days.months_match_the_calendar(month, @start)        // Its month isn't before the start's,
    days.months_match_the_calendar(month, @last_date())  // or after the end's.
  }

  all.filter(slot => span.has(slot.day))
}

fn Pattern.months(self) -> List<YearMonth> {
  claim every month: YearMonth { result.has(month) == @runs_in(month) }

  proof time.epoch_day_round_trip(@last_date())
  (first, last) = (@start.year_month(), month_of(@span().last))
  months = first.through(last)
  prove months.size == max(0, first.months_until(last) + 1)
  prove every i in 0..months.size { first.months_until(months[i]) == i }
  prove every month: YearMonth {
    if @runs_in(month) { months[first.months_until(month)] == month }
  }

  months
}

// The slots of its first and last months that the start and the end cut off. Days off can push a
// date such as the last working day out there, and a move of it has to outlast that.
pub fn Pattern.overhang(self, calendar: Calendar) -> List<Slot> {
  claim every slot in result { @asks_for(slot.id) and not @span().has(slot.day) }
  claim every slot in result { slot.cause is :missing(_) | :out_of_bounds }
  claim every month: YearMonth {
    every position in @positions {
      cut = @slot_at(position, month, calendar)
      if @asks_for(cut.id) and not @span().has(cut.day) {
        any slot in result { slot.id == cut.id }
      }
    }
  }

  span = @span()
  if not @has_positions() or span.last < span.first { return [] }
  proof time.epoch_day_round_trip(@start)
  (first, last) = (month_of(span.first), month_of(span.last))
  var slots = @slots_in(first, calendar)
  if last != first { slots += @slots_in(last, calendar) }
  prove first == @start.year_month() and last == @last_date().year_month()
  prove every slot in slots { @asks_for(slot.id) and @places(slot, calendar) }
  prove every month: YearMonth {
    every position in @positions {
      cut = @slot_at(position, month, calendar)
      if @asks_for(cut.id) and not span.has(cut.day) { slots.has(cut) }
    }
  } by {
    // Only the month of the start or of the end can have a day outside them.
    days.months_match_the_calendar(month, @start)
    days.months_match_the_calendar(month, @last_date())
  }

  slots
    .filter(slot => not span.has(slot.day))
    .map(slot => if slot.is_vacant() { slot } else { Slot { ..slot, cause: :out_of_bounds } })
}

// Whatever the days off, the slots and the overhang have just the ids that the clauses ask for.
pub proof fn ids_ignore_days_off(pattern: Pattern, calendar: Calendar, id: DateId) {
  claim if pattern.slots(calendar) returns within and pattern.overhang(calendar) returns outside {
    pattern.asks_for(id) == (within.any(it => it.id == id) or outside.any(it => it.id == id))
  }
}

fn Pattern.beats(self, span: Span) -> List<Slot> {
  proved require not @has_positions()
  claim every slot in result {
    span.has(slot.day)
      and @has_beat(slot.day)
      and slot.cause == :beat
      and slot.id == DateId { origin: :beat(slot.day) }
  }

  claim every day in span.first..=span.last {
    if @has_beat(day) {
      any slot in result { slot.day == day }
    }
  }

  var slots = List<Slot>()
  for day in span.first..=span.last {
    is_wanted = @unit == :day or @weekdays.has(weekday_of(day))
    if is_wanted and @is_in_turn(day) {
      slots.push(Slot { id: DateId { origin: :beat(day) }, day, cause: :beat })
    }
  }

  slots
}

fn Pattern.slots_in(self, month: YearMonth, calendar: Calendar) -> List<Slot> {
  // A month in turn has a slot for each position, which is skipped or clamped as this pattern says.
  spec whole = Span.of_month(month)
  spec has_turn = @is_in_turn(whole.first) and (@unit == :month or month.month == @month)
  claim result.size == (if has_turn { @positions.size } else { 0 })
  claim if @when_missing == :skip {
    every slot in result { slot.cause is not :clamped(_) }
  }

  claim every i in 0..result.size {
    match @positions[i].find_in(whole, @when_missing, calendar) {
      :exact(day) | :clamped(day) => result[i].day == day and not result[i].is_vacant()
      :missing => result[i].is_vacant()
    }
  }

  claim if @has_positions() { has_turn == @has_turn(month) }
  claim every i in 0..result.size { result[i] == @slot_at(@positions[i], month, calendar) }

  is_wanted = @unit == :month or month.month == @month
  if not is_wanted or not @is_in_turn(Span.of_month(month).first) { return [] }
  @positions.map(position => @slot_at(position, month, calendar))
}

// Whether this date's month has no day for it, leaving aside the start and the end.
pub fn Pattern.lacks(self, id: DateId, calendar: Calendar) -> Bool {
  id.origin is :in_month(month, position) and @slot_at(position, month, calendar).is_vacant()
}

fn Pattern.slot_at(self, position: Position, month: YearMonth, calendar: Calendar) -> Slot {
  claim result.id == DateId { origin: :in_month(month, position) } and @places(result, calendar)

  id = DateId { origin: :in_month(month, position) }
  span = Span.of_month(month)
  match position.find_in(span, @when_missing, calendar) {
    :exact(day) => Slot { id, day, cause: :found(position) }
    :clamped(day) => Slot { id, day, cause: :clamped(position) }
    :missing => Slot {
      id,
      day: if position.is_from_end { span.first } else { span.last },
      cause: :missing(position),
    }
  }
}
