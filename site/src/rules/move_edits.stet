// What an edit of a pattern or a count does to the moves, in that series and in those below it.
//
// Three things can give a move its dates after an edit. The first that applies has the last word.
//
// 1. The trail. If the clauses read as they did earlier in this run of edits, every move is put
//    back as it was then. Only this can return to dates that a move had merely passed to. Say that
//    a daily date's move has passed to "the 30th", and "the last day" is then added. Trying "day"
//    makes those one date, and nothing else recalls that the move had just one of them.
// 2. What the move was made for. If those dates are all there, it has them and no others. Only this
//    finds them once the run has ended and they're planned on another day, as when "day" is tried,
//    the office closes on the last working day, and "month" comes back.
// 3. Its holds. Each keeps its date if that's still there, and otherwise passes to what's now
//    planned on its day. Only this reaches a date that the move has never had, as when "the 30th"
//    becomes "the last day". Of several such dates, it prefers any like those that it was made for.
import ./calendar { Calendar }
import ./date_id { DateId, NewDay }
import ./days { Day }
import ./exception { Exception, Move }
import ./hold { Hold }
import ./pattern { Pattern }
import ./plan { Plan, work_out }
import ./schedule { Schedule }
import ./series { Series }
import ./slot { Slot }
import ./trail { Clauses, Trail }

// `plan` has `newer` where `before` had `older`, and its moves are as they were.
pub fn follow_edit(edit plan: Plan, before: Plan, older: Series, newer: Series) {
  var trail = Trail { edited: newer.id, office: plan.office }
  if plan.trail.take() is some(run) and run.edited == trail.edited and run.office == trail.office {
    trail = run
  }

  reached = plan.series.filter(it => it.has_moves() and plan.descends(it.id, newer.id))
  if reached.is_empty() { return }
  (affected, calendar) = (reached.map(it => it.id), plan.office.calendar())
  earlier = work_out(before.with_sources(affected), calendar)
  trail.stops[Clauses.of(older)] = Map.of(reached, it => (it.id, dated_by(it, earlier[it.id])))

  // The trail has the last word, so nothing is worked out if it has been here before.
  followed = match trail.stops.get(Clauses.of(newer)) {
    some(stop) =>
      plan.series.map(it => Series { ..it, exceptions: stop.get(it.id) else it.exceptions })
    none => carry_down(plan, affected, earlier, calendar, older, reworded_day(older, newer))
  }

  _ = plan.adopt(followed)
  plan.trail = trail
}

// A series' exceptions, with each hold's day brought up to date.
fn dated_by(series: Series, schedule: Schedule) -> List<Exception> {
  slots = schedule.slots()
  series.exceptions.map(made => {
    made.with_holds(hold => [hold.with_day(day_in(hold, slots) else hold.day)])
  })
}

fn reworded_day(older: Series, newer: Series) -> NewDay? {
  (was, now) = (older.pattern.positions, newer.pattern.positions)
  from = try was.first_where(it => not now.has(it))
  NewDay { series: newer.id, from, to: try now.first_where(it => it.number == from.number) }
}

// Gives the plan's series, with the moves of the affected ones carried through the edit. A series
// comes after its sources, since its dates go by where their moves end up. `earlier` has the
// schedules from before the edit.
fn carry_down(
  plan: Plan,
  affected: [Int],
  earlier: Map<Int, Schedule>,
  calendar: Calendar,
  older: Series,
  new_day: NewDay?,
) -> List<Series> {
  var done = Map<Int, Schedule>()
  var family = plan.with_sources(affected)
  for edit series in family {
    is_own_edit = series.id == older.id
    if is_own_edit and series.has_moves() {
      ready_holds(edit series, older.pattern, earlier[series.id].slots(), calendar)
    }

    done[series.id] = series.schedule(done, calendar)
    if not affected.has(series.id) { continue }
    (before, after) = (earlier[series.id].slots(), done[series.id].slots())
    exceptions = series.exceptions.map(made => match made {
      :moved(move) => Exception.moved(carried(move, before, after, is_own_edit, new_day))
      else => made
    })

    if exceptions == series.exceptions { continue }
    series.exceptions = exceptions
    done[series.id] = series.schedule(done, calendar)
  }

  plan.series.map(series => family.first_where(it => it.id == series.id) else series)
}

// This comes before the edited series is worked out, since its holds decide which slots it has.
fn ready_holds(edit series: Series, older: Pattern, before: [Slot], calendar: Calendar) {
  newer = copy series.pattern
  series.change_holds(hold => [
    judged_by_bounds(with_clause_back(hold, older, newer), before, older, newer, calendar),
  ])
}

// A clause that had gone may have come back as another of the pattern's days.
fn with_clause_back(hold: Hold, older: Pattern, newer: Pattern) -> Hold {
  :in_month(month, position) = hold.id.origin else return hold
  if hold.id.root is not none or newer.positions.has(position) { return hold }
  back = newer.positions.first_where(it => it.reads_like(position) and not older.positions.has(it))
  hold.with_origin(:in_month(month, back else position))
}

// A new start or end judges a date by its last planned day, since days off may have left it with no
// other.
fn judged_by_bounds(
  hold: Hold,
  before: [Slot],
  older: Pattern,
  newer: Pattern,
  calendar: Calendar,
) -> Hold {
  spec last_planned = day_in(hold, before) else hold.day
  claim result.id == hold.id and result.day == last_planned
  claim if newer.span() != older.span() and not newer.span().has(last_planned) {
    not result.is_active()
  }

  // Taking that day in brings the date back, unless some other clause took it away.
  spec is_cut = hold.standing() == :cut and day_in(hold, before) is none
  claim if is_cut { not result.is_active() }
  claim if newer.span() != older.span() and newer.span().has(last_planned) {
    result.is_active() == not is_cut
  }

  dated = if day_in(hold, before) is some(day) { Hold(hold.id, day, :active) } else { hold }
  if dated.standing() == :cut { return dated }
  if newer.span() != older.span() {
    return Hold(hold.id, dated.day, if newer.span().has(dated.day) { :active } else { :outside })
  }

  // Choosing to skip its month cuts one that's outside, so the start and the end can't bring it
  // back.
  is_newly_skipped = newer.lacks(hold.id, calendar) and not older.lacks(hold.id, calendar)
  if not is_newly_skipped { return dated }
  Hold(hold.id, dated.day, if dated.is_active() { :active } else { :cut })
}

// What the edit makes of one move, given its series' slots before and after. `is_own_edit` is false
// if the edit was to a series that it hangs on.
fn carried(move: Move, before: [Slot], after: [Slot], is_own_edit: Bool, new_day: NewDay?) -> Move {
  claim result.from == move.from and result.to == move.to and result.made_for == move.own_dates()

  // If the dates that it was last made for are all there, it moves each that has a day, and no
  // other, whatever it had before.
  claim if move.own_dates().last() is some(ids) and ids.all(id => after.any(it => it.id == id)) {
    every slot in after {
      if Exception.moved(result).moves(slot) {
        ids.has(slot.id)
      } else {
        slot.is_vacant() or not ids.has(slot.id)
      }
    }
  }

  made_for = move.own_dates()
  passed = move.holds.flat_map(hold => {
    // Of the dates that it could pass to, any that it was made for shut out the rest.
    heirs = heirs_of(hold, before, after, is_own_edit, new_day)
    own = heirs.filter(heir => made_for.any(ids => ids.any(it => it.is_akin_to(heir.id))))
    if own.is_empty() { heirs } else { own }
  })

  // What it was made for overrules wherever its holds have passed to.
  holds = match made_for.last_where(ids => ids.all(id => after.any(it => it.id == id))) {
    some(ids) => ids.map(id => hold_again(id, passed, after))
    none => Map.of(passed, it => (it.id, it)).values()  // Several may pass to one date.
  }

  Move { ..move, holds, made_for }
}

// A date that comes back with no day waits for one, on the day that the move last had.
fn hold_again(id: DateId, holds: [Hold], slots: [Slot]) -> Hold {
  claim result.id == id

  if holds.first_where(it => it.id == id) is some(hold) { return hold }
  slot = slots.first_where(it => it.id == id and not it.is_vacant())
    else return Hold(id, holds[0].day, :cut)
  Hold.of(slot)
}

// The holds that one hold becomes, leaving aside what its move was made for.
fn heirs_of(
  hold: Hold,
  before: [Slot],
  after: [Slot],
  is_own_edit: Bool,
  new_day: NewDay?,
) -> List<Hold> {
  // After an edit of its own series, it only passes to a date that's planned on the same day.
  spec last_planned = if before.first_where(it => it.id == hold.id) is some(slot)
      and not slot.is_vacant() {
    slot.day
  } else {
    hold.day
  }

  claim every heir in result {
    if is_own_edit and heir.id != hold.id {
      any slot in after {
        slot.id == heir.id and slot.day == last_planned and not slot.is_vacant()
      }
    }
  }

  // While its own date is there, by its old day of the month or a new one, it has that and no
  // other.
  spec own = if not is_own_edit and new_day is some(change) {
    hold.id.renamed(change)
  } else {
    hold.id
  }

  claim not result.is_empty()
  claim if after.any(it => it.id == own) {
    every heir in result { heir.id == own }
  }

  // Further down, it never takes the date of another month or another day of the same pattern, or
  // any other date as well as its own.
  claim every heir in result {
    if not is_own_edit and heir.id.shares_monthly_root(hold.id) {
      heir.id.shares_month_and_day(hold.id)
    }
  }

  claim if not is_own_edit and result.any(it => it.id.shares_month_and_day(hold.id)) {
    every heir in result { heir.id.shares_month_and_day(hold.id) }
  }

  id = if not is_own_edit and new_day is some(change) { hold.id.renamed(change) } else { hold.id }

  // This is what's left of the hold if the edit plans no day for it.
  var waiting = hold.with_id(id)
  if day_in(hold, before) is some(day) { waiting = waiting.with_day(day).stopped() }

  if after.first_where(it => it.id == id) is some(slot) {
    return [if slot.is_vacant() { waiting } else { Hold.of(slot) }]
  }

  // Its date has gone, so it passes to whatever the edit has planned on the same day.
  keeps_month = not is_own_edit and after.any(it => it.id.shares_monthly_root(id))
  heirs = after.filter(slot => {
    slot.day == waiting.day
      and not slot.is_vacant()
      and (not keeps_month or slot.id.shares_month_and_day(id))
      and (slot.id.shares_origin(id) or not before.any(it => it.id.shares_origin(slot.id)))
  })

  if heirs.is_empty() { [waiting] } else { heirs.map(slot => Hold.of(slot)) }
}

// The day that these slots plan a hold's date on, if they do.
fn day_in(hold: Hold, slots: [Slot]) -> Day? {
  slot = try slots.first_where(it => it.id == hold.id)
  if slot.is_vacant() { none } else { slot.day }
}
