// States the rules for edits with no model, by comparing one plan's dates with another's.
import time { Date }
import ./clearance { ClearRule, TakenResponse }
import ./date_id { DateId }
import ./days { Day, Weekday, date_of, month_of }
import ./fixtures { change, dates_of, reloaded, stay_in_month }
import ./histories { History, Menu, choose, close_weeks, positions }
import ./model { Case, Offset, Small, plus, winter }
import ./moves { add_exception }
import ./pattern { Pattern, Unit }
import ./plan { Plan }
import ./position { Nth, Position }
import ./schedule { Schedule }
import ./series { Series }
import ./shift { DayOffRule }

fn all_dates(plan: Plan) -> Map<Int, List<Day>> {
  schedules = plan.schedules(plan.office.calendar())
  Map.of(plan.series, it => (it.id, schedules[it.id].dates))
}

fn take_clauses(edit plan: Plan, wanted: Series) {
  change(edit plan, wanted.id, it => {
    it.pattern = wanted.pattern
    it.link = wanted.link
  })
}

test "changing any clause and changing it straight back changes no date" (
  history: History,
  menus: [Menu; 4],
) {
  set_time_limit(120s)
  var plan = history.plan()
  for menu in menus[..] + Unit.all.map(it => Menu.unit(it)) {
    before = copy plan
    choose(edit plan, menu)
    var back = reloaded(plan)
    take_clauses(edit back, before.series[menu.series() - 1])
    expect all_dates(back) == all_dates(before)
  }
}

test "while one series is edited, the same clauses always give the same dates" (
  history: History,
  steps: [(Menu, Offset); 5],
) {
  set_time_limit(120s)
  var plan = history.plan()
  var seen: List<Plan> = [copy plan]
  for (menu, pick) in steps {
    if menu.series() != 1 { continue }
    choose(edit plan, menu)
    seen.push(plan)
    earlier = seen[pick % seen.size]
    take_clauses(edit plan, earlier.series[0])
    expect all_dates(plan) == all_dates(earlier)
  }
}

// Anything that can come between two edits.
type Detour =
  | menu(Menu)
  | unit(Unit)
  | skip(series: Small, Offset)
  | close(Offset, weeks: Small)
  | move_on
  | reload

test "whenever the dates that a move was made for are all there, it has those and no others" (
  history: History,
  nth: (Small, Offset),
  steps: [Detour; 5],
) {
  set_time_limit(120s)
  var plan = history.plan()
  id = 1 + nth.0 % 3
  dates = plan.schedule(id).dates
  if dates.is_empty() { return }
  var to = winter(1000)
  add_exception(edit plan, id, :move(date_of(dates[nth.1 % dates.size]), to))
  made = copy plan
  var made_for = moved_to(to, plan.schedule(id))

  // A day of the month that's added now may fall with the moved date, and a daily pattern has both.
  for step in [Detour.menu(:add_day), :unit(:day)] + steps[..] + [Detour.unit(:month)] {
    match step {
      :menu(menu) => choose(edit plan, menu)
      :unit(unit) => choose(edit plan, :unit(unit))
      :skip(series, day) => {
        // Skipping the day that a date left takes its move back, which is no detour.
        exceptions = copy plan.series[id - 1].exceptions
        if exceptions.any(it => it is :moved(move) and move.from == winter(day)) { continue }
        add_exception(edit plan, 1 + series % 3, :skip(winter(day)))
      }
      :close(first, weeks) => close_weeks(edit plan, first, weeks)
      :move_on => {
        taken = moved_to(to, plan.schedule(id))
        if taken.is_empty() { continue }
        add_exception(edit plan, id, :move(to, plus(to, 7)))
        (made_for, to) = (taken, plus(to, 7))
      }
      :reload => plan = reloaded(plan)
    }

    expect_just(made_for, to, plan.schedule(id))
  }

  for series in made.series {
    take_clauses(edit plan, series)
    expect_just(made_for, to, plan.schedule(id))
  }
}

fn moved_to(to: Date, schedule: Schedule) -> Set<DateId> {
  Set.of(schedule.entries.filter(it => it.move?.to == to).map(it => it.slot.id))
}

fn expect_just(made_for: Set<DateId>, to: Date, schedule: Schedule) {
  planned = Set.of(schedule.entries.filter(it => not it.slot.is_vacant()).map(it => it.slot.id))
  if made_for.all(it => planned.has(it)) { expect moved_to(to, schedule) == made_for }
}

type SeriesId = Int where 1 <= it <= 5

test "keeping clear changes only what depends on it, and changing it back changes nothing" (
  history: History,
  weekdays: [Weekday; 3],
  clauses: [(SeriesId, [SeriesId; 2], TakenResponse); 5],
) {
  set_time_limit(120s)
  var plan = history.plan()
  for id in 4..=5 {
    pattern = Pattern {
      start: winter(0),
      end: winter(120),
      unit: :week,
      weekdays: weekdays[id - 4..],
    }

    plan.put(Series { id, name: "Weekly", pattern })
  }

  for (id, others, on_taken) in clauses {
    (before, was) = (copy plan, all_dates(plan))
    offered = plan.possible_sources(id).map(it => it.id)
    rule = ClearRule { others: others.filter(it => offered.has(it)), on_taken }
    change(edit plan, id, it => it.keeps_clear = rule)
    now = all_dates(plan)
    expect offered.all(it => now[it] == was[it])

    // The series' own moved dates are where they were, and no other is on a taken day.
    placed = plan.series[id - 1].exceptions.filter_map(it => it.places())
    expect placed.all(day => now[id].has(day) == was[id].has(day))
    expect now[id].all(day => placed.has(day) or not rule.others.any(it => now[it].has(day)))

    var back = reloaded(plan)
    change(edit back, id, it => it.keeps_clear = before.series[id - 1].keeps_clear)
    expect back == before
  }
}

test "a ticked box keeps dates in their months, and clearing it again changes no date" (
  history: History,
  nth: Small,
) {
  set_time_limit(120s)
  var plan = history.plan()
  id = 1 + nth % 3
  stay_in_month(edit plan, id, is_ticked: false)
  before = copy plan
  stay_in_month(edit plan, id)
  for entry in plan.schedule(id).entries {
    day = entry.landing() else continue
    expect month_of(day) == month_of(entry.slot.day) or entry.move?.to == date_of(day)
  }

  var back = reloaded(plan)
  stay_in_month(edit back, id, is_ticked: false)
  expect all_dates(back) == all_dates(before)
}

// One of the parent's days of January, and where the date that's counted from it was moved to.
data Row { position: Position, moved_to: Date? }

type RowStep = reword(at: Small, position: Small) | remove(at: Small) | end_the_run

test "a move further down has the date of its own day of the month, and never another's" (
  case: Case,
  is_moved: [Bool; 3],
  steps: [RowStep; 8],
) {
  set_time_limit(120s)
  keep = DayOffRule { on_holiday: :keep, on_weekend: :keep }
  january = Case {
    ..case,
    unit: :month,
    interval: 1,
    start: 31,
    when_missing: :clamp,
    rules: [keep, keep],
    holidays: [],
    skipped: [],
  }

  var plan = january.plan()
  plan.office = january.office()
  var rows = List.filled_by(3, at => Row {
    position: Position { nth: 3 + 8 * at },
    moved_to: if is_moved[at] { winter(300 + at) } else { none },
  })

  change(edit plan, 1, it => {
    it.pattern.positions = rows.map(row => row.position)
    it.pattern.end = winter(61)
  })

  for row in rows {
    add_exception(edit plan, 2, :move(row.counted(january), row.moved_to else continue))
  }

  for step in steps {
    match step {
      :reword(at, position) => {
        choose(edit plan, :day(at, position))
        rows[at % rows.size].position = positions[position - 1]
      }
      :remove(at) => {
        choose(edit plan, :remove_day(at))
        if rows.size > 1 { rows.remove(at % rows.size) }
      }
      :end_the_run => close_weeks(edit plan, 120, 1)
    }

    plan = reloaded(plan)
    expect Set.of(dates_of(plan, 2))
      == Set.of(rows.map(row => row.moved_to else row.counted(january)))
  }
}

fn Row.counted(self, case: Case) -> Date {
  day = winter(31).through(winter(61)).first_where(it => case.is_at(it, @position))
  case.count_from(day else panic("January is clamped"))
}

// These name the days from 27 December to 5 February.
type Near = Int where 26 <= it <= 66
type BoundStep = start(Near) | end(Near) | close(Near, weeks: Small) | reopen

test "after a new start or end, a moved date is listed just if they take in its last planned day" (
  case: Case,
  nth: Nth,
  is_from_end: Bool,
  steps: [BoundStep; 8],
) {
  set_time_limit(120s)
  position = Position { nth: 1 + nth % 21, kind: :working_day, is_from_end }
  yearly = Case {
    ..case,
    unit: :year,
    month: 1,
    interval: 1,
    start: 0,
    when_missing: :skip,
    work_days: 5,
    holidays: [],
    skipped: [],
  }

  var plan = yearly.plan()
  plan.office = yearly.office()
  change(edit plan, 1, it => {
    it.pattern.positions = [position]
    it.pattern.end = winter(120)
  })

  var planned = planned_day(plan) else panic("January has 21 working days")
  add_exception(edit plan, 1, :move(planned, winter(300)))
  var seen = Set<Pattern>()
  for step in steps {
    var series = copy plan.series[0]
    match step {
      :start(offset) => series.pattern.start = winter(offset)
      :end(offset) => series.pattern.end = winter(92 - offset)
      :close(first, weeks) => close_weeks(edit plan, first, weeks)
      :reopen => plan.office.closures.clear()
    }

    // Going back to earlier clauses has a rule of its own.
    if step is :close(_, _) | :reopen or seen.has(series.pattern) { continue }
    seen.add(series.pattern)
    planned = planned_day(plan) else planned
    plan.put(series)
    plan = reloaded(plan)
    planned = planned_day(plan) else planned
    is_within = series.pattern.span().has(planned.day_number())
    expect dates_of(plan, 1) == [winter(300)].filter(_ => is_within)
  }
}

fn planned_day(plan: Plan) -> Date? {
  slots = plan.series[0].pattern.slots(plan.office.calendar())
  date_of(try slots.first_where(it => not it.is_vacant())?.day)
}
