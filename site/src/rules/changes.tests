// Follows each date through drawn runs of changes. changes_steps.tests has the kinds of change, and
// changes_driver.tests compares the rules with the slow model in changes_model.tests.
import time { Date, YearMonth }
import ./changes_driver { check_run }
import ./changes_steps { Clearing, Edit, Step, Target }
import ./days { date_of }
import ./entry { Entry }
import ./fixtures { change, dates_of }
import ./link { Link }
import ./model { Case, Offset, winter }
import ./moves { add_exception }
import ./plan { Plan }
import ./position { Position }

type Steps = List<Step> where it.size <= 16

test "dates stay where they're put, through any run of changes" (
  case: Case,
  length: Offset,
  steps: Steps,
) {
  set_time_limit(120s)
  check_run(case, length, steps)
}

// In a free run, an edit seldom meets a move. So a round moves a date of each series first.
data Round {
  moves: [(Offset, Target); 3],
  first: Step,
  change: Edit,
  second: Step,
  is_reverted: Bool,
}

fn check_rounds(case: Case, length: Offset, opening: [Step], rounds: [Round]) {
  var steps: List<Step> = opening
  for round in rounds {
    for at, (date, to) in round.moves { steps.push(:move(at + 1, :day_of(date, 4), to)) }
    steps += [round.first, :revise(round.change), round.second]
    if round.is_reverted { steps.push(:revert) }
  }

  monthly = Case { ..case, unit: :month, interval: 1 }
  check_run(if length % 4 == 3 { case } else { monthly }, length, steps)
}

test "moves follow their dates through edits" (case: Case, length: Offset, rounds: [Round; 3]) {
  set_time_limit(120s)
  check_rounds(case, length, [], rounds)
}

// In a free run, a date seldom meets a taken day. So each series begins by keeping clear of some.
fn opening(clearings: [Clearing]) -> List<Step> {
  List.filled_by(3, at => {
    clearing = clearings[at]
    Step.keep_clear(at + 1, Clearing { ..clearing, of: [clearing.of[0], clearing.of[1], true] })
  })
}

test "series keep clear of each other, through any run of changes" (
  case: Case,
  length: Offset,
  clearings: [Clearing; 3],
  steps: Steps,
) {
  set_time_limit(120s)
  check_run(case, length, opening(clearings) + steps)
}

test "moves follow their dates through edits, while series keep clear of each other" (
  case: Case,
  length: Offset,
  clearings: [Clearing; 3],
  rounds: [Round; 2],
) {
  set_time_limit(120s)
  check_rounds(case, length, opening(clearings), rounds)
}

// The model of edits follows the code closely, so this states the rule without it.
test "a move further down stays with its month's date, through any new days and bounds" (
  case: Case,
  nth: Offset,
  edits: [(Position, Offset, Offset); 3],
) {
  set_time_limit(120s)
  monthly = Case { ..case, unit: :month, interval: 1, start: 0 }
  var plan = monthly.plan()
  plan.office = case.office()
  change(edit plan, 1, it => it.pattern.positions.truncate(1))
  change(edit plan, 1, it => it.pattern.end = winter(120))
  dates = dates_of(plan, 2)
  if dates.is_empty() { return }
  (from, to) = (dates[nth % dates.size], winter(400))
  months = entries_on(plan, 2, from).map(month_behind)
  add_exception(edit plan, 2, :move(from, to))

  for (position, start, end) in edits {
    change(edit plan, 1, it => it.pattern.positions = [Position { ..position, number: 1 }])
    change(edit plan, 1, it => it.pattern.start = winter(start % 60))
    change(edit plan, 1, it => it.pattern.end = winter(120 - end % 60))
    paid = plan.schedule(1).entries.filter(it => it.landing() is not none).map(month_behind)
    expect entries_on(plan, 2, to).map(month_behind) == paid.filter(it => months.has(it))
  }
}

fn entries_on(plan: Plan, id: Int, date: Date) -> List<Entry> {
  plan.schedule(id).entries.filter(it => it.landing().map(date_of) == date)
}

fn month_behind(entry: Entry) -> YearMonth {
  :in_month(month, _) = entry.slot.id.origin else panic("the pattern is monthly")
  month
}

test "between a count and a pattern, a move keeps to its planned day, and outlasts switching back" (
  case: Case,
  nth: Offset,
  is_counted_first: Bool,
) {
  set_time_limit(120s)
  var plan = case.plan()
  plan.office = case.office()
  for id in 1..=2 { change(edit plan, id, it => it.pattern.end = winter(150)) }
  var links: List<Link?> = [none, plan.series[1].link]
  if is_counted_first { links.reverse() }
  change(edit plan, 2, it => it.link = links[0])
  dates = dates_of(plan, 2)
  if dates.is_empty() { return }
  (from, to) = (dates[nth % dates.size], winter(400))
  planned = entries_on(plan, 2, from).map(it => it.slot.day)
  add_exception(edit plan, 2, :move(from, to))
  moved = dates_of(plan, 2)

  change(edit plan, 2, it => it.link = links[1])
  same_day =
    plan.schedule(2).entries.filter(it => not it.slot.is_vacant() and planned.has(it.slot.day))
  expect entries_on(plan, 2, to) == same_day
  change(edit plan, 2, it => it.link = links[0])
  expect dates_of(plan, 2) == moved
}
