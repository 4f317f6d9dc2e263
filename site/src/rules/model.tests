// Compares the rules with a slow, plain model. The model asks of each date in turn whether it fits,
// and uses only the standard library's dates.
import time { Date, YearMonth }
import ./calendar { DayKind, Direction }
import ./clearance { TakenResponse }
import ./days { Weekday }
import ./exception { Exception }
import ./link { Link }
import ./office { Closure, Office }
import ./pattern { Pattern, Unit }
import ./plan { Plan }
import ./position { Position, WhenMissing }
import ./series { Series }
import ./shift { DayOffRule }

// Days are drawn from one winter, so that they collide. It has a new year and a leap day.
pub type Offset = Int where 0 <= it <= 120
pub type Small = Int where 1 <= it <= 4
pub type WorkDays = Int where 1 <= it <= 7  // Counting from Monday.

pub data Case {
  start: Offset,
  interval: Small,
  unit: Unit,
  weekdays: List<Weekday>,
  positions: [Position; 2],
  when_missing: WhenMissing,
  month: time.Month,
  rules: [DayOffRule; 2],
  work_days: WorkDays,
  holidays: List<Offset>,
  skipped: List<Offset>,
  link: (Small, DayKind, Direction),
}

pub fn plus(date: Date, count: Int) -> Date { date.plus_days(count) else panic("it's in range") }

pub fn winter(offset: Int) -> Date { plus(Date { year: 2027, month: 12, day: 1 }, offset) }

const end = winter(460)

fn Case.is_holiday(self, date: Date) -> Bool {
  offset = time.days_between(winter(0), date)
  @holidays.any(it => it == offset)
}

pub fn Case.is_kind(self, date: Date, kind: DayKind) -> Bool {
  match kind {
    :day => true
    :working_day => date.weekday() <= @work_days and not @is_holiday(date)
    :weekday(weekday) => date.weekday() == Int(weekday) + 1
  }
}

pub fn Case.is_at(self, date: Date, position: Position) -> Bool {
  so_far = date.with_day(1).through(date).count(it => @is_kind(it, position.kind))
  to_come = date.through(date.with_day(31)).count(it => @is_kind(it, position.kind))
  (rank, left) = if position.is_from_end { (to_come, so_far) } else { (so_far, to_come) }
  is_clamped = @when_missing == :clamp and left == 1 and rank < position.nth
  @is_kind(date, position.kind) and (rank == position.nth or is_clamped)
}

pub fn Case.fits(self, date: Date) -> Bool {
  start = winter(@start)
  is_at_position = @positions.any(it => @is_at(date, it))
  match @unit {
    :day => time.days_between(start, date) % @interval == 0
    :week => time.days_between(start.monday(), date.monday()) % (7 * @interval) == 0
      and @weekdays.any(it => @is_kind(date, :weekday(it)))
    :month | :year => @has_turn(date.year_month()) and is_at_position
  }
}

pub fn Case.has_turn(self, month: YearMonth) -> Bool {
  start = winter(@start)
  years = month.year - start.year
  if @unit == :year { return years % @interval == 0 and month.month == @month }
  (12 * years + month.month - start.month) % @interval == 0
}

fn Case.next(self, from: Date, step: Int, kind: DayKind) -> Date {
  var date = plus(from, step)
  while not @is_kind(date, kind) { date = plus(date, step) }
  date
}

pub fn Case.shifted(self, date: Date, rule: DayOffRule) -> Date? {
  var response = if date.weekday() > @work_days { rule.on_weekend } else { :keep }
  if @is_holiday(date) and rule.on_holiday != :keep { response = rule.on_holiday }
  (back, ahead) = (@next(date, -1, :working_day), @next(date, 1, :working_day))
  both_ways = match response {
    :keep => return date
    :cancel => return none
    :later => [ahead, back]
    :nearest if time.days_between(date, ahead) < time.days_between(back, date) => [ahead, back]
    :earlier | :nearest => [back, ahead]
  }

  both_ways.first_where(it => not rule.stays_in_month or it.year_month() == date.year_month())
}

// Looks outward from a taken day, and tries the earlier side first.
pub fn Case.cleared(self, date: Date, taken: [Date], response: TakenResponse) -> Date? {
  if not taken.has(date) { return date }
  sides: List<Int> = match response {
    :earlier => [-1]
    :later => [1]
    :nearest => [-1, 1]
    :cancel => return none
  }

  for distance in 1..=730 {
    for side in sides {
      day = plus(date, side * distance)
      if @is_kind(day, :working_day) and not taken.has(day) { return day }
    }
  }

  none
}

// A date that would be cleared into another month goes to the other side, if that's in its own.
pub fn Case.cleared_in_month(self, date: Date, taken: [Date], response: TakenResponse) -> Date? {
  chosen = try @cleared(date, taken, response)
  if chosen.year_month() == date.year_month() { return chosen }
  other_way = try @cleared(date, taken, if chosen < date { :later } else { :earlier })
  if other_way.year_month() == date.year_month() { other_way } else { none }
}

fn Case.parent_dates(self) -> List<Date> {
  skipped = @skipped.map(it => winter(it))
  planned = winter(@start).through(end).filter(it => @fits(it) and not skipped.has(it))
  planned.filter_map(it => @shifted(it, @rules[0])).filter(it => not skipped.has(it))
}

pub fn Case.count_from(self, from: Date) -> Date {
  (count, kind, direction) = @link
  var date = from
  for _ in 0..count {
    date = @next(date, if direction == :before { -1 } else { 1 }, kind)
  }

  date
}

fn Case.follow(self, from: Date) -> Date? { @shifted(@count_from(from), @rules[1]) }

pub fn Case.office(self) -> Office {
  Office {
    work_week: Weekday.all[..@work_days],
    region: :nowhere,
    closures: @holidays.map(it => Closure { name: "Holiday", first: winter(it), last: winter(it) }),
  }
}

pub fn Case.numbered_positions(self) -> List<Position> {
  List.filled_by(2, at => Position { ..@positions[at], number: at + 1 })
}

pub fn Case.pattern(self, last: Date) -> Pattern {
  Pattern {
    start: winter(@start),
    end: last,
    interval: @interval,
    unit: @unit,
    weekdays: @weekdays,
    positions: @numbered_positions(),
    when_missing: @when_missing,
    month: @month,
  }
}

pub fn Case.plan(self) -> Plan {
  pattern = @pattern(end)
  exceptions = @skipped.map(it => Exception.skip(winter(it)))
  (count, kind, direction) = @link
  link = Link { parent: 1, count, kind, direction }
  var made = Plan()
  made.put(Series { id: 1, name: "Parent", pattern, days_off: @rules[0], exceptions })
  made.put(Series { id: 2, name: "Follower", pattern, days_off: @rules[1], link })
  made
}

fn each_once(dates: [Date]) -> List<Int> {
  winter(-200).through(winter(700)).filter(it => dates.has(it)).map(it => Int(it.day_number()))
}

test "a series and its follower have the dates that the model gives" (case: Case) {
  set_time_limit(120s)
  schedules = case.plan().schedules(case.office().calendar())
  expected = case.parent_dates()
  expect schedules[1].dates == each_once(expected)
  expect schedules[2].dates == each_once(expected.filter_map(it => case.follow(it)))
}
