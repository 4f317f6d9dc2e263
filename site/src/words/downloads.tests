import ../reading { events_in }
import ../rules/clearance { TakenResponse }
import ../rules/date_id { DateId }
import ../rules/days { date_of }
import ../rules/example { example_plan }
import ../rules/fixtures { change, keep_clear, reloaded }
import ../rules/histories { History, close_weeks }
import ../rules/model { Offset, Small, winter }
import ../rules/moves { add_exception }
import ../rules/plan { Plan }
import ../rules/shift { DayOffRule }

// All that these years' files have between them.
fn exported(plan: Plan, years: [Int]) -> Map<Text, Text> {
  (almanac, now) = (Almanac(plan), Clock.now())
  events_in(years.map(year => icalendar(plan.series, almanac, year, now)).join(""))
}

fn event_on(series: Series, day: Int) -> Text {
  "{series.title()} {"{date_of(day)}".replace("-", "")}"
}

type SeriesId = Int where 1 <= it <= 3

type Step =
  | rename(SeriesId)
  | move(SeriesId, nth: Offset, to: Offset)
  | add(SeriesId, Offset)
  | close(Offset, weeks: Small)
  | choose(SeriesId, DayOffRule)
  | keep_clear(SeriesId, of: SeriesId, TakenResponse)

fn take_step(edit plan: Plan, step: Step) {
  match step {
    :rename(id) => change(edit plan, id, it => it.name += "s")
    :move(id, nth, to) => {
      dates = plan.schedule(id).dates
      if dates.is_empty() { return }
      add_exception(edit plan, id, :move(date_of(dates[nth % dates.size]), winter(to)))
    }
    :add(id, day) => add_exception(edit plan, id, :extra(winter(day)))
    :close(first, weeks) => close_weeks(edit plan, first, weeks)
    :choose(id, rule) => change(edit plan, id, it => it.days_off = rule)
    :keep_clear(id, other, on_taken) => keep_clear(edit plan, id, [other], on_taken: on_taken)
  }
}

test "no two events share an id, and a date that has its day to itself keeps its id" (
  history: History,
  steps: [Step; 4],
) {
  set_time_limit(120s)
  years = [2027, 2028, 2029, 2030]
  var plan = history.plan()
  change(edit plan, 3, it => it.name = "Third")
  for step in steps {
    (before, older) = (copy plan, exported(plan, years))
    take_step(edit plan, step)
    plan = reloaded(plan)
    newer = exported(plan, years)
    expect newer.size == plan.series.sum(it => plan.schedule(it.id).dates.size)

    ids = Map.of(older.keys(), id => (older[id], id))
    for at, series in plan.series {
      (was, now) = (lone_dates(before, series.id), lone_dates(plan, series.id))
      for date, day in was {
        event = event_on(series, now.get(date) else continue)
        expect newer.get(ids[event_on(before.series[at], day)]) == event
      }
    }
  }
}

fn lone_dates(plan: Plan, id: Int) -> Map<DateId, Int> {
  landed = plan.schedule(id).entries.filter(it => it.landing() is not none)
  lone = landed.filter(entry => landed.count(it => it.last_day() == entry.last_day()) == 1)
  Map.of(lone, it => (it.slot.id, it.last_day()))
}

test "a new series doesn't have the ids of one that was deleted" {
  var plan = example_plan(2027)
  (deleted, older) = (copy plan.series[4], exported(plan, [2027]))
  plan.remove([deleted])
  plan = reloaded(plan)
  plan.add(Series { ..deleted, name: "Fire drill" })
  newer = exported(plan, [2027])
  expect newer.count((id, _) => not older.has(id)) == 5
}

// An id is made from a date's saved form, so a new field there would change them all.
test "an event has the id that earlier files gave it" {
  events = exported(example_plan(2027), [2027])
  expect events.keys()[..3].map(id => "{id[..16]} {events[id]}") == [
    "e593e20c1e6931f4 Team meeting 20270104",
    "88afc26577d22e2d Timesheets due 20270112",
    "e80491fa18e84199 Payday 20270115",
  ]
}
