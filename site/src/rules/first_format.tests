// Opens drawn plans in the first format, where a move only named two days, and compares them with a
// slow model of how the page worked then.
import json
import time { Date }
import ./exception { Exception }
import ./fixtures { dates_of, opened, without_numbers }
import ./model { Case, Offset, Small, WorkDays, plus, winter }
import ./older_plans { read_plan }
import ./plan { Plan }
import ./series { Series }
import ./shift { DayOffRule }

// A day of the winter, one that a date is planned on or shifts to, or one that was named earlier.
type Target = any_day(Offset) | planned(Offset) | shifted(Offset) | again(ago: Small)
type Kind = move | skip | extra | pause | skip_month

// Most draws are moves, since those are what the formats differ in.
data Draw { is_move: Bool, kind: Kind, day: Target, to: Target }

data OldSeries {
  case: Case,
  rule: DayOffRule,
  planned: List<Date>,
  exceptions: List<Exception> = [],
  named: List<Date> = [],
}

fn OldSeries.pick(edit self, target: Target) -> Date {
  day = match target {
    :again(ago) => @named.get(@named.size - ago) else winter(ago)
    :planned(nth) | :shifted(nth) if not @planned.is_empty() => {
      planned = @planned[nth % @planned.size]
      if target is :planned(_) { planned } else { @case.shifted(planned, @rule) else planned }
    }
    :any_day(offset) | :planned(offset) | :shifted(offset) => winter(offset)
  }

  @named.push(day)
  day
}

// A new exception replaced any that it repeated, or was a change of mind about.
fn OldSeries.add(edit self, draw: Draw) {
  day = @pick(draw.day)
  made: Exception = match if draw.is_move { Kind.move } else { draw.kind } {
    :move => :move(day, @pick(draw.to))
    :skip => :skip(day)
    :extra => :extra(day)
    :pause => :pause(day, plus(day, 3))
    :skip_month => :skip_month(day.month)
  }

  if made == :move(day, day) { return }  // The page refused this.
  @exceptions.retain(older => match (made, older) {
    (:skip(_), :extra(other) | :move(other, _)) => other != day
    (:move(_, _), :skip(other) | :move(other, _)) => other != day
    else => older != made
  })

  @exceptions.push(made)
}

fn OldSeries.moved_to(self, day: Date) -> Date? {
  for made in @exceptions {
    if made is :move(from, to) and from == day { return to }
  }

  none
}

fn OldSeries.skips(self, day: Date) -> Bool {
  @exceptions.any(made => match made {
    :skip(date) => date == day
    :pause(first, last) => first <= day and day <= last
    :skip_month(month) => day.month == month
    else => false
  })
}

// Gives the day that a planned date was listed on, and whether a move put it there.
fn OldSeries.landing(self, planned: Date) -> (Date, Bool)? {
  if @moved_to(planned) is some(to) { return (to, true) }
  if @skips(planned) { return none }
  shifted = try @case.shifted(planned, @rule)
  if @moved_to(shifted) is some(to) { return (to, true) }
  if @skips(shifted) { none } else { (shifted, false) }
}

fn OldSeries.dates(self) -> List<Date> {
  var dates = @planned.filter_map(it => @landing(it)).map(it => it.0)
  for made in @exceptions {
    if made is :extra(date) { dates.push(date) }
  }

  dates
}

test "a plan in the first format opens with its dates, and its moves then outlast days off" (
  case: Case,
  draws: [[Draw; 6]; 2],
  later: (WorkDays, List<Offset>, DayOffRule),
) {
  set_time_limit(120s)
  last = winter(150)
  planned = winter(case.start).through(last).filter(it => case.fits(it))
  var parent = OldSeries { case, rule: case.rules[0], planned }
  for draw in draws[0] { parent.add(draw) }
  counted = parent.dates().map(it => case.count_from(it))
  var follower = OldSeries { case, rule: case.rules[1], planned: counted }
  for draw in draws[1] { follower.add(draw) }

  // The follower is saved ahead of its parent.
  var first = Plan()
  first.office = case.office()
  drawn = case.plan().series
  first.put(Series { ..drawn[1], link: none })
  first.put(Series { ..drawn[0], pattern: case.pattern(last), exceptions: parent.exceptions })
  first.put(Series { ..drawn[1], exceptions: follower.exceptions })

  var plan = opened(without_numbers(first))
  expect Set.of(dates_of(plan, 1)) == Set.of(parent.dates())
  expect Set.of(dates_of(plan, 2)) == Set.of(follower.dates())
  expect read_plan(json.encode(plan)) == plan

  (work_days, holidays, days_off) = later
  plan.office = Case { ..case, work_days, holidays }.office()
  plan.put(Series { ..plan.series[1], days_off })
  listed = Set.of(dates_of(plan, 1))
  expect planned
    .filter_map(it => parent.landing(it))
    .all(((day, is_moved)) => not is_moved or listed.has(day))
}
