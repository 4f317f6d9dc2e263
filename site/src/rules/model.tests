// Compares the rules with a slow, plain model. The model asks of each date in turn whether it fits,
// and uses only the standard library's dates.
import time { Date, YearMonth }
import ./calendar { DayKind, Direction }
import ./days { Weekday }
import ./exception { Exception }
import ./link { Link }
import ./moves { add_exception }
import ./office { Closure, Office }
import ./pattern { Pattern, Unit }
import ./plan { Plan }
import ./position { Position, WhenMissing }
import ./series { Series }
import ./shift { DayOffRule }

// Days are drawn from one winter, so that they collide. It has a new year and a leap day.
type Offset = Int where 0 <= it <= 120
type Small = Int where 1 <= it <= 4
type WorkDays = Int where 1 <= it <= 7  // Counting from Monday.

data Case {
  start: Offset,
  interval: Small,
  unit: Unit,
  weekdays: List<Weekday>,
  positions: [Position; 2],
  when_missing: WhenMissing,
  month: time.Month,
  rules: [DayOffRule; 2],
  work_days: WorkDays,
  holidays: List<Offset>,
  skipped: List<Offset>,
  link: (Small, DayKind, Direction),
}

fn plus(date: Date, count: Int) -> Date { date.plus_days(count) else panic("it's in range") }

fn winter(offset: Int) -> Date { plus(Date { year: 2027, month: 12, day: 1 }, offset) }

const end = winter(460)

fn Case.is_holiday(self, date: Date) -> Bool {
  offset = time.days_between(winter(0), date)
  @holidays.any(it => it == offset)
}

fn Case.is_kind(self, date: Date, kind: DayKind) -> Bool {
  match kind {
    :day => true
    :working_day => date.weekday() <= @work_days and not @is_holiday(date)
    :weekday(weekday) => date.weekday() == Int(weekday) + 1
  }
}

fn Case.is_at(self, date: Date, position: Position) -> Bool {
  so_far = date.with_day(1).through(date).count(it => @is_kind(it, position.kind))
  to_come = date.through(date.with_day(31)).count(it => @is_kind(it, position.kind))
  (rank, left) = if position.is_from_end { (to_come, so_far) } else { (so_far, to_come) }
  is_clamped = @when_missing == :clamp and left == 1 and rank < position.nth
  @is_kind(date, position.kind) and (rank == position.nth or is_clamped)
}

fn Case.fits(self, date: Date) -> Bool {
  start = winter(@start)
  years = date.year - start.year
  is_at_position = @positions.any(it => @is_at(date, it))
  match @unit {
    :day => time.days_between(start, date) % @interval == 0
    :week => time.days_between(start.monday(), date.monday()) % (7 * @interval) == 0
      and @weekdays.any(it => @is_kind(date, :weekday(it)))
    :month => (12 * years + date.month - start.month) % @interval == 0 and is_at_position
    :year => years % @interval == 0 and date.month == @month and is_at_position
  }
}

fn Case.next(self, from: Date, step: Int, kind: DayKind) -> Date {
  var date = plus(from, step)
  while not @is_kind(date, kind) { date = plus(date, step) }
  date
}

fn Case.shifted(self, date: Date, rule: DayOffRule) -> Date? {
  var response = if date.weekday() > @work_days { rule.on_weekend } else { :keep }
  if @is_holiday(date) and rule.on_holiday != :keep { response = rule.on_holiday }
  (back, ahead) = (@next(date, -1, :working_day), @next(date, 1, :working_day))
  match response {
    :keep => date
    :cancel => none
    :later => ahead
    :nearest if time.days_between(date, ahead) < time.days_between(back, date) => ahead
    :earlier | :nearest => back
  }
}

fn Case.parent_dates(self) -> List<Date> {
  skipped = @skipped.map(it => winter(it))
  planned = winter(@start).through(end).filter(it => @fits(it) and not skipped.has(it))
  planned.filter_map(it => @shifted(it, @rules[0])).filter(it => not skipped.has(it))
}

fn Case.count_from(self, from: Date) -> Date {
  (count, kind, direction) = @link
  var date = from
  for _ in 0..count {
    date = @next(date, if direction == :before { -1 } else { 1 }, kind)
  }

  date
}

fn Case.follow(self, from: Date) -> Date? { @shifted(@count_from(from), @rules[1]) }

fn Case.office(self) -> Office {
  Office {
    work_week: Weekday.all[..@work_days],
    region: :nowhere,
    closures: @holidays.map(it => Closure { name: "Holiday", first: winter(it), last: winter(it) }),
  }
}

fn Case.plan(self) -> Plan {
  pattern = Pattern {
    start: winter(@start),
    end,
    interval: @interval,
    unit: @unit,
    weekdays: @weekdays,
    positions: @positions[..],
    when_missing: @when_missing,
    month: @month,
  }

  exceptions = @skipped.map(it => Exception.skip(winter(it)))
  (count, kind, direction) = @link
  link = Link { parent: 1, count, kind, direction }
  var made = Plan()
  made.put(Series { id: 1, name: "Parent", pattern, days_off: @rules[0], exceptions })
  made.put(Series { id: 2, name: "Follower", pattern, days_off: @rules[1], link })
  made
}

fn each_once(dates: [Date]) -> List<Int> {
  winter(-200).through(winter(700)).filter(it => dates.has(it)).map(it => Int(it.day_number()))
}

test "a series and its follower have the dates that the model gives" (case: Case) {
  set_time_limit(120s)
  schedules = case.plan().schedules(case.office().calendar())
  expected = case.parent_dates()
  expect schedules[1].dates == each_once(expected)
  expect schedules[2].dates == each_once(expected.filter_map(it => case.follow(it)))
}

// The rest of the model follows each date through a run of changes. It has three series, of which
// each hangs on the one before.
type SeriesId = Int where 1 <= it <= 3

// A day of the winter, or one of the days that some date passes through.
type Target = any_day(Offset) | day_of(date: Offset, stage: Small)

type Step =
  | move(SeriesId, from: Target, to: Target)
  | close(first: Offset, days: Small, is_weeks: Bool)
  | reopen
  | work(WorkDays)
  | choose([DayOffRule; 2])

type Steps = List<Step> where it.size <= 12

// A date has the same name as the one that it's counted from.
type Name = on(Date) | in_month(YearMonth, Position)

// `natural` has the days that it's planned on and shifts to, leaving aside what's done by hand.
data Track { name: Name, natural: List<Date>, landing: Date? }

data Model { case: Case, last: Date, put: Map<(Int, Name), Date> = Map() }

fn Model.planned(self, id: Int) -> List<(Name, Date?)> {
  var found = List<(Name, Date?)>()
  start = winter(@case.start)
  if id > 1 {
    for track in @tracks(id - 1) {
      found.push((track.name, @case.count_from(track.landing else continue)))
    }
  } else if @case.unit is :day | :week {
    for date in start.through(@last) {
      if @case.fits(date) { found.push((:on(date), date)) }
    }
  } else {
    fitting = start.through(@last).filter(it => @case.fits(it))
    for month in start.year_month().through(@last.year_month()) {
      for position in @case.positions {
        date = fitting.first_where(it => it.year_month() == month and @case.is_at(it, position))
        found.push((:in_month(month, position), date))
      }
    }
  }

  found
}

fn Model.tracks(self, id: Int) -> List<Track> {
  @planned(id).map(((name, planned)) => {
    var track = Track { name, natural: [], landing: none }
    if planned is some(date) {
      track.landing = @case.shifted(date, @case.rules[min(id, 2) - 1])
      track.natural = [date, track.landing else date]
    }

    if @put.get((id, name)) is some(date) { track.landing = date }
    track
  })
}

fn Model.day(self, id: Int, target: Target) -> Date {
  match target {
    :any_day(offset) => winter(offset)
    :day_of(date, stage) => {
      tracks = @tracks(id).filter(it => not it.natural.is_empty())
      if tracks.is_empty() { return winter(date) }
      track = tracks[date % tracks.size]
      track.natural.get(stage - 1) else (track.landing else winter(date))
    }
  }
}

fn Model.move(edit self, id: Int, from: Date, to: Date) {
  for track in @tracks(id) {
    if track.natural.has(from) { @put[(id, track.name)] = to }
  }
}

fn Model.has_moved(self, id: Int, day: Date) -> Bool {
  @tracks(id).any(it => @put.has((id, it.name)) and (it.natural.has(day) or it.landing == day))
}

fn Plan.change(edit self, id: Int, make_change: fn(edit Series)) {
  var series = copy @series[id - 1]
  make_change(edit series)
  @put(series)
}

test "dates stay where they're put, through any run of changes" (
  case: Case,
  length: Offset,
  steps: Steps,
) {
  set_time_limit(120s)
  var model = Model {
    case: Case { ..case, start: case.start % 40 },
    last: winter(120 - length % 70),
  }

  var plan = model.case.plan()
  plan.office = case.office()
  plan.put(Series { ..plan.series[1], id: 3 })
  plan.change(3, it => it.hang_on(2))
  plan.change(1, it => {
    it.pattern.end = model.last
    it.exceptions = []
  })

  var named = List<(Int, Date)>()
  for step in steps {
    match step {
      :move(id, source, target) => {
        (from, to) = (model.day(id, source), model.day(id, target))

        // Moving a date for a second time isn't modeled yet.
        if from == to or named.has((id, from)) or model.has_moved(id, from) { continue }
        named.push((id, from))
        model.move(id, from, to)
        add_exception(edit plan, id, :move(from, to))
      }
      :close(first, days, is_weeks) => {
        for offset in first..min(121, first + days * (if is_weeks { 7 } else { 1 })) {
          model.case.holidays.push(offset)
        }
      }
      :reopen => model.case.holidays = []
      :work(days) => model.case.work_days = days
      :choose(rules) => {
        model.case.rules = rules
        for id in 1..=3 { plan.change(id, it => it.days_off = rules[min(id, 2) - 1]) }
      }
    }

    plan.office = model.case.office()
    schedules = plan.schedules(plan.office.calendar())
    for id in 1..=3 {
      landings = model.tracks(id).filter_map(it => it.landing).map(it => Int(it.day_number()))
      expect Set.of(schedules[id].dates) == Set.of(landings)
    }
  }
}
