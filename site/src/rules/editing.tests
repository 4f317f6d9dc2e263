// States the rules for edits with no model, by comparing one plan's dates with another's.
import json
import time { Date }
import ./calendar { DayKind, Direction }
import ./clearance { ClearRule, TakenResponse }
import ./date_id { DateId }
import ./days { Day, Weekday, date_of, month_of }
import ./link { Link }
import ./model { Case, Offset, Small, plus, winter }
import ./moves { add_exception, read_plan }
import ./office { Closure }
import ./pattern { Pattern, Unit }
import ./plan { Plan }
import ./position { Nth, Position, WhenMissing }
import ./schedule { Schedule }
import ./series { Series }
import ./shift { DayOffRule }

// These often fall on one day, and days off can take some of them away.
const positions = [
  Position { nth: 1, is_from_end: true },
  Position { nth: 31 },
  Position { nth: 1, is_from_end: true, kind: :working_day },
  Position { nth: 21, kind: :working_day },
]

// What one control does to a series.
pub type Menu =
  | unit(Unit)
  | interval(Small)
  | weekdays(List<Weekday>)
  | month(Offset)
  | day(at: Small, position: Small)
  | add_day
  | remove_day(at: Small)
  | when_missing(WhenMissing)
  | start(Offset)
  | end(Offset)
  | follows(is_last: Bool, parent: Small)
  | count(is_last: Bool, Small, DayKind, Direction)

pub fn change(edit plan: Plan, id: Int, make_change: fn(edit Series)) {
  var series = copy plan.series[id - 1]
  make_change(edit series)
  plan.put(series)
}

fn Menu.series(self) -> Int {
  if self is :follows(is_last, _) | :count(is_last, _, _, _) { 2 + Int(is_last) } else { 1 }
}

pub fn choose(edit plan: Plan, menu: Menu) {
  change(edit plan, menu.series(), it => {
    size = it.pattern.positions.size
    match menu {
      :unit(unit) => it.pattern.unit = unit
      :interval(interval) => it.pattern.interval = interval
      :weekdays(weekdays) => it.pattern.weekdays = weekdays
      :month(offset) => it.pattern.month = winter(offset).month
      :day(at, position) => it.pattern.positions[at % size] = positions[position - 1]
      :add_day => it.pattern.add_position()
      :remove_day(at) => if size > 1 { it.pattern.positions.remove(at % size) }
      :when_missing(choice) => it.pattern.when_missing = choice
      :start(offset) => it.pattern.start = winter(offset)
      :end(offset) => it.pattern.end = winter(120 - offset)
      :follows(_, parent) => it.hang_on(if parent < it.id { parent } else { none })
      :count(_, count, kind, direction) =>
        it.link = it.link.map(link => Link { ..link, count, kind, direction })
    }
  })
}

// What a plan of three series has been through. Each begins by hanging on the one before.
pub data History {
  case: Case,
  position: Small,
  moves: [[Offset; 2]; 3],
  closure: (Offset, Small),
  menus: [Menu?; 2],
  on_taken: [TakenResponse?; 2],  // For those that keep clear of the first series.
}

// Each move has a To day of its own, so the dates show which of them has what.
pub fn History.plan(self) -> Plan {
  var plan = Case { ..@case, unit: :month, interval: 1, start: 0, skipped: [] }.plan()
  plan.office = Case { ..@case, work_days: max(@case.work_days, 5) }.office()
  plan.put(Series { ..plan.series[1], id: 3 })
  change(edit plan, 3, it => it.hang_on(2))
  for at, picks in @moves {
    change(edit plan, at + 1, it => {
      it.pattern.positions = [positions[@position - 1]]
      it.pattern.end = winter(120)
    })

    dates = plan.schedule(at + 1).dates
    if dates.is_empty() { continue }
    for nth, pick in picks {
      to = winter(300 + 200 * at + 50 * nth)
      add_exception(edit plan, at + 1, :move(date_of(dates[pick % dates.size]), to))
    }
  }

  for at, choice in @on_taken {
    on_taken = choice else continue
    change(edit plan, at + 2, it => it.keeps_clear = ClearRule { others: [1], on_taken })
  }

  choose(edit plan, :add_day)
  close(edit plan, @closure)
  for menu in @menus { choose(edit plan, menu else continue) }
  plan
}

pub fn close(edit plan: Plan, closure: (Offset, Small)) {
  (first, weeks) = closure
  last = winter(first + 7 * weeks)
  plan.office.closures.push(Closure { name: "Break", first: winter(first), last })
}

pub fn reloaded(plan: Plan) -> Plan {
  read_plan(json.encode(plan)) else panic("a saved plan opens")
}

fn all_dates(plan: Plan) -> Map<Int, List<Day>> {
  schedules = plan.schedules(plan.office.calendar())
  Map.of(plan.series, it => (it.id, schedules[it.id].dates))
}

fn take_clauses(edit plan: Plan, wanted: Series) {
  change(edit plan, wanted.id, it => {
    it.pattern = wanted.pattern
    it.link = wanted.link
  })
}

test "changing any clause and changing it straight back changes no date" (
  history: History,
  menus: [Menu; 4],
) {
  set_time_limit(120s)
  var plan = history.plan()
  for menu in menus[..] + Unit.all.map(it => Menu.unit(it)) {
    before = copy plan
    choose(edit plan, menu)
    var back = reloaded(plan)
    take_clauses(edit back, before.series[menu.series() - 1])
    expect all_dates(back) == all_dates(before)
  }
}

test "while one series is edited, the same clauses always give the same dates" (
  history: History,
  steps: [(Menu, Offset); 5],
) {
  set_time_limit(120s)
  var plan = history.plan()
  var seen: List<Plan> = [copy plan]
  for (menu, pick) in steps {
    if menu.series() != 1 { continue }
    choose(edit plan, menu)
    seen.push(plan)
    earlier = seen[pick % seen.size]
    take_clauses(edit plan, earlier.series[0])
    expect all_dates(plan) == all_dates(earlier)
  }
}

// Anything that can come between two edits.
type Detour =
  | menu(Menu)
  | unit(Unit)
  | skip(series: Small, Offset)
  | close(Offset, weeks: Small)
  | move_on
  | reload

test "whenever the dates that a move was made for are all there, it has those and no others" (
  history: History,
  nth: (Small, Offset),
  steps: [Detour; 5],
) {
  set_time_limit(120s)
  var plan = history.plan()
  id = 1 + nth.0 % 3
  dates = plan.schedule(id).dates
  if dates.is_empty() { return }
  var to = winter(1000)
  add_exception(edit plan, id, :move(date_of(dates[nth.1 % dates.size]), to))
  made = copy plan
  var made_for = moved_to(to, plan.schedule(id))

  // A day of the month that's added now may fall with the moved date, and a daily pattern has both.
  for step in [Detour.menu(:add_day), :unit(:day)] + steps[..] + [Detour.unit(:month)] {
    match step {
      :menu(menu) => choose(edit plan, menu)
      :unit(unit) => choose(edit plan, :unit(unit))
      :skip(series, day) => {
        // Skipping the day that a date left takes its move back, which is no detour.
        exceptions = copy plan.series[id - 1].exceptions
        if exceptions.any(it => it is :moved(move) and move.from == winter(day)) { continue }
        add_exception(edit plan, 1 + series % 3, :skip(winter(day)))
      }
      :close(first, weeks) => close(edit plan, (first, weeks))
      :move_on => {
        taken = moved_to(to, plan.schedule(id))
        if taken.is_empty() { continue }
        add_exception(edit plan, id, :move(to, plus(to, 7)))
        (made_for, to) = (taken, plus(to, 7))
      }
      :reload => plan = reloaded(plan)
    }

    expect_just(made_for, to, plan.schedule(id))
  }

  for series in made.series {
    take_clauses(edit plan, series)
    expect_just(made_for, to, plan.schedule(id))
  }
}

fn moved_to(to: Date, schedule: Schedule) -> Set<DateId> {
  Set.of(schedule.entries.filter(it => it.move?.to == to).map(it => it.slot.id))
}

fn expect_just(made_for: Set<DateId>, to: Date, schedule: Schedule) {
  planned = Set.of(schedule.entries.filter(it => not it.slot.is_vacant()).map(it => it.slot.id))
  if made_for.all(it => planned.has(it)) { expect moved_to(to, schedule) == made_for }
}

type SeriesId = Int where 1 <= it <= 5

test "keeping clear changes only what depends on it, and changing it back changes nothing" (
  history: History,
  weekdays: [Weekday; 3],
  clauses: [(SeriesId, [SeriesId; 2], TakenResponse); 5],
) {
  set_time_limit(120s)
  var plan = history.plan()
  for id in 4..=5 {
    pattern = Pattern {
      start: winter(0),
      end: winter(120),
      unit: :week,
      weekdays: weekdays[id - 4..],
    }

    plan.put(Series { id, name: "Weekly", pattern })
  }

  for (id, others, on_taken) in clauses {
    (before, was) = (copy plan, all_dates(plan))
    offered = plan.possible_sources(id).map(it => it.id)
    rule = ClearRule { others: others.filter(it => offered.has(it)), on_taken }
    change(edit plan, id, it => it.keeps_clear = rule)
    now = all_dates(plan)
    expect offered.all(it => now[it] == was[it])

    // The series' own moved dates are where they were, and no other is on a taken day.
    placed = plan.series[id - 1].exceptions.filter_map(it => it.places())
    expect placed.all(day => now[id].has(day) == was[id].has(day))
    expect now[id].all(day => placed.has(day) or not rule.others.any(it => now[it].has(day)))

    var back = reloaded(plan)
    change(edit back, id, it => it.keeps_clear = before.series[id - 1].keeps_clear)
    expect back == before
  }
}

test "a ticked box keeps dates in their months, and clearing it again changes no date" (
  history: History,
  nth: Small,
) {
  set_time_limit(120s)
  var plan = history.plan()
  id = 1 + nth % 3
  change(edit plan, id, it => it.days_off.stays_in_month = false)
  before = copy plan
  change(edit plan, id, it => it.days_off.stays_in_month = true)
  for entry in plan.schedule(id).entries {
    day = entry.landing() else continue
    expect month_of(day) == month_of(entry.slot.day) or entry.move?.to == date_of(day)
  }

  var back = reloaded(plan)
  change(edit back, id, it => it.days_off.stays_in_month = false)
  expect all_dates(back) == all_dates(before)
}

// One of the parent's days of January, and where the date that's counted from it was moved to.
data Row { position: Position, moved_to: Date? }

type RowStep = reword(at: Small, position: Small) | remove(at: Small) | end_the_run

test "a move further down has the date of its own day of the month, and never another's" (
  case: Case,
  is_moved: [Bool; 3],
  steps: [RowStep; 8],
) {
  set_time_limit(120s)
  keep = DayOffRule { on_holiday: :keep, on_weekend: :keep }
  january = Case {
    ..case,
    unit: :month,
    interval: 1,
    start: 31,
    when_missing: :clamp,
    rules: [keep, keep],
    holidays: [],
    skipped: [],
  }

  var plan = january.plan()
  plan.office = january.office()
  var rows = List.filled_by(3, at => Row {
    position: Position { nth: 3 + 8 * at },
    moved_to: if is_moved[at] { winter(300 + at) } else { none },
  })

  change(edit plan, 1, it => {
    it.pattern.positions = rows.map(row => row.position)
    it.pattern.end = winter(61)
  })

  for row in rows {
    add_exception(edit plan, 2, :move(row.counted(january), row.moved_to else continue))
  }

  for step in steps {
    match step {
      :reword(at, position) => {
        choose(edit plan, :day(at, position))
        rows[at % rows.size].position = positions[position - 1]
      }
      :remove(at) => {
        choose(edit plan, :remove_day(at))
        if rows.size > 1 { rows.remove(at % rows.size) }
      }
      :end_the_run => close(edit plan, (120, 1))
    }

    plan = reloaded(plan)
    expect Set.of(plan.schedule(2).dates.map(date_of))
      == Set.of(rows.map(row => row.moved_to else row.counted(january)))
  }
}

fn Row.counted(self, case: Case) -> Date {
  day = winter(31).through(winter(61)).first_where(it => case.is_at(it, @position))
  case.count_from(day else panic("January is clamped"))
}

// These name the days from 27 December to 5 February.
type Near = Int where 26 <= it <= 66
type BoundStep = start(Near) | end(Near) | close(Near, weeks: Small) | reopen

test "after a new start or end, a moved date is listed just if they take in its last planned day" (
  case: Case,
  nth: Nth,
  is_from_end: Bool,
  steps: [BoundStep; 8],
) {
  set_time_limit(120s)
  position = Position { nth: 1 + nth % 21, kind: :working_day, is_from_end }
  yearly = Case {
    ..case,
    unit: :year,
    month: 1,
    interval: 1,
    start: 0,
    when_missing: :skip,
    work_days: 5,
    holidays: [],
    skipped: [],
  }

  var plan = yearly.plan()
  plan.office = yearly.office()
  change(edit plan, 1, it => {
    it.pattern.positions = [position]
    it.pattern.end = winter(120)
  })

  var planned = planned_day(plan) else panic("January has 21 working days")
  add_exception(edit plan, 1, :move(planned, winter(300)))
  var seen = Set<Pattern>()
  for step in steps {
    var series = copy plan.series[0]
    match step {
      :start(offset) => series.pattern.start = winter(offset)
      :end(offset) => series.pattern.end = winter(92 - offset)
      :close(first, weeks) => close(edit plan, (first, weeks))
      :reopen => plan.office.closures.clear()
    }

    // Going back to earlier clauses has a rule of its own.
    if step is :close(_, _) | :reopen or seen.has(series.pattern) { continue }
    seen.add(series.pattern)
    planned = planned_day(plan) else planned
    plan.put(series)
    plan = reloaded(plan)
    planned = planned_day(plan) else planned
    is_within = series.pattern.span().has(planned.day_number())
    expect plan.schedule(1).dates.map(date_of) == [winter(300)].filter(_ => is_within)
  }
}

fn planned_day(plan: Plan) -> Date? {
  slots = plan.series[0].pattern.slots(plan.office.calendar())
  date_of(try slots.first_where(it => not it.is_vacant())?.day)
}
