// Generated plans that have been through moves, closures and edits, for tests that need no model.
import ./calendar { DayKind, Direction }
import ./clearance { TakenResponse }
import ./days { Weekday, date_of }
import ./fixtures { change, close_between, keep_clear, last_day, last_working_day }
import ./link { Link }
import ./model { Case, Offset, Small, winter }
import ./moves { add_exception }
import ./pattern { Unit }
import ./plan { Plan }
import ./position { Position, WhenMissing }
import ./series { Series }

// These often fall on one day, and days off can take some of them away.
pub const positions = [
  last_day,
  Position { nth: 31 },
  last_working_day,
  Position { nth: 21, kind: :working_day },
]

// What one control does to a series.
pub type Menu =
  | unit(Unit)
  | interval(Small)
  | weekdays(List<Weekday>)
  | month(Offset)
  | day(at: Small, position: Small)
  | add_day
  | remove_day(at: Small)
  | when_missing(WhenMissing)
  | start(Offset)
  | end(Offset)
  | follows(is_last: Bool, parent: Small)
  | count(is_last: Bool, Small, DayKind, Direction)

pub fn Menu.series(self) -> Int {
  if self is :follows(is_last, _) | :count(is_last, _, _, _) { 2 + Int(is_last) } else { 1 }
}

pub fn choose(edit plan: Plan, menu: Menu) {
  change(edit plan, menu.series(), it => {
    size = it.pattern.positions.size
    match menu {
      :unit(unit) => it.pattern.unit = unit
      :interval(interval) => it.pattern.interval = interval
      :weekdays(weekdays) => it.pattern.weekdays = weekdays
      :month(offset) => it.pattern.month = winter(offset).month
      :day(at, position) => it.pattern.positions[at % size] = positions[position - 1]
      :add_day => it.pattern.add_position()
      :remove_day(at) => if size > 1 { it.pattern.positions.remove(at % size) }
      :when_missing(choice) => it.pattern.when_missing = choice
      :start(offset) => it.pattern.start = winter(offset)
      :end(offset) => it.pattern.end = winter(120 - offset)
      :follows(_, parent) => it.hang_on(if parent < it.id { parent } else { none })
      :count(_, count, kind, direction) =>
        it.link = it.link.map(link => Link { ..link, count, kind, direction })
    }
  })
}

// What a plan of three series has been through. Each begins by hanging on the one before.
pub data History {
  case: Case,
  position: Small,
  moves: [[Offset; 2]; 3],
  closure: (Offset, Small),
  menus: [Menu?; 2],
  on_taken: [TakenResponse?; 2],  // For those that keep clear of the first series.
}

// Each move has a To day of its own, so the dates show which of them has what.
pub fn History.plan(self) -> Plan {
  var plan = Case { ..@case, unit: :month, interval: 1, start: 0, skipped: [] }.plan()
  plan.office = Case { ..@case, work_days: max(@case.work_days, 5) }.office()
  plan.put(Series { ..plan.series[1], id: 3 })
  change(edit plan, 3, it => it.hang_on(2))
  for at, picks in @moves {
    change(edit plan, at + 1, it => {
      it.pattern.positions = [positions[@position - 1]]
      it.pattern.end = winter(120)
    })

    dates = plan.schedule(at + 1).dates
    if dates.is_empty() { continue }
    for nth, pick in picks {
      to = winter(300 + 200 * at + 50 * nth)
      add_exception(edit plan, at + 1, :move(date_of(dates[pick % dates.size]), to))
    }
  }

  for at, choice in @on_taken {
    on_taken = choice else continue
    keep_clear(edit plan, at + 2, [1], on_taken: on_taken)
  }

  choose(edit plan, :add_day)
  close_weeks(edit plan, @closure.0, @closure.1)
  for menu in @menus { choose(edit plan, menu else continue) }
  plan
}

pub fn close_weeks(edit plan: Plan, first: Offset, weeks: Small) {
  close_between(edit plan, winter(first), winter(first + 7 * weeks))
}
