// Opens a saved plan or a backup, from any version of the page. A plan in today's format only needs
// `json.try_decode`, and the steps here leave it as it is.
//
// No plan says which format it's in, so each step looks for what an older one lacks.
//
// - The first format kept a move as it was entered, as `:move(from, to)`, with no holds.
// - The second gave a move its holds. Like the first, it didn't number a pattern's days, so a hold
//   knew its day of the month by the wording. Its holds were active or cut, and never outside.
// - The third numbered those days and saved a trail, but not what a move was made for.
// - Today's saves that too.
//
// Any other field that was added, such as `keeps_clear`, has a default that acts as the page did.
import json
import ./calendar { Calendar }
import ./days { Day }
import ./entry { Entry }
import ./exception { Exception, Move }
import ./hold { Hold, Standing }
import ./pattern { Pattern }
import ./plan { Plan }
import ./position { Position }
import ./series { Series }
import ./trail { Trail }

pub fn read_plan(text: Str) -> Plan? {
  var plan = try json.try_decode<Plan>(text)

  // A day's number is part of its dates' ids, and both of the later steps copy ids.
  number_days(edit plan)

  // This reads the trail, which the last step ends by changing exceptions.
  recall_made_for(edit plan)
  give_moves_holds(edit plan)
  plan
}

// For the first two formats. It numbers each pattern's days, both there and in the holds.
fn number_days(edit plan: Plan) {
  if plan.series.all(it => it.pattern.positions.all(position => position.number is not none)) {
    return
  }

  calendar = plan.office.calendar()
  var all = copy plan.series
  for edit series in all { series.pattern.number_positions([]) }
  patterns = Map.of(all, it => (it.id, it.pattern))
  for edit series in all {
    id = series.id
    series.change_holds(
      hold => numbered(hold, patterns.get(hold.id.root else id) else return [hold], calendar)
    )
  }

  _ = plan.adopt(all)
}

// Brings a hold of the second format up to date, given the pattern that its date goes back to.
fn numbered(hold: Hold, pattern: Pattern, calendar: Calendar) -> List<Hold> {
  :in_month(month, wording) = hold.id.origin else return [hold]
  if wording.number is not none { return [hold] }
  standing: Standing = if hold.is_active() {
    :active
  } else if is_outside(hold, pattern, calendar) {
    :outside
  } else {
    :cut
  }

  days_like(wording, pattern)
    .map(position => Hold(hold.id, hold.day, standing).with_origin(:in_month(month, position)))
}

// Whether nothing but its own series' start or end leaves out a hold's date.
fn is_outside(hold: Hold, pattern: Pattern, calendar: Calendar) -> Bool {
  hold.id.root is none and not pattern.span().has(hold.day) and not pattern.lacks(hold.id, calendar)
}

// If a pattern has no day with this wording, a hold waits for the next that's added.
fn days_like(wording: Position, pattern: Pattern) -> List<Position> {
  alike = pattern.positions.filter(it => it.reads_like(wording))
  if alike.is_empty() { [Position { ..wording, number: pattern.unused_number() }] } else { alike }
}

// For the third format. The nearest to what a move was made for is what it had when the trail
// began. Any other older move is left with no record, for which `Move.own_dates` allows.
fn recall_made_for(edit plan: Plan) {
  var all = copy plan.series
  if edit plan.trail is some(trail) {
    for edit series in all { recall_from(edit trail, edit series) }
  }

  _ = plan.adopt(all)
}

// Every stop needs the same record, or going back to one would lose it.
fn recall_from(edit trail: Trail, edit series: Series) {
  first = copy (trail.stops.values().first()?.get(series.id) else return)
  for at, edit made in series.exceptions {
    if edit made is :moved(move) and move.made_for.is_empty() and not move.holds.is_empty() {
      some(:moved(oldest)) = first.get(at) else continue
      move.made_for = oldest.own_dates() + move.own_dates()
      for _, edit stop in trail.stops {
        if edit stop.get(series.id) is some(then) and edit then.get(at) is some(:moved(same)) {
          same.made_for = move.made_for
        }
      }
    }
  }
}

// For the first format. A series comes after its sources, since its dates go by their moves.
fn give_moves_holds(edit plan: Plan) {
  for series in plan.sources_first() {
    if not series.exceptions.any(it => it is :move(_, _)) { continue }
    exceptions = as_held_moves(series.exceptions, plan.schedule(series.id).entries)
    plan.put(Series { ..series, exceptions })
  }
}

// In the first format, a date goes with a move from its planned day, or else with one from the day
// that it shifts to. No move takes an added date, or takes a date from where another put it.
fn as_held_moves(exceptions: [Exception], unmoved: [Entry]) -> List<Exception> {
  var holds = Map<Day, List<Hold>>()
  for made in exceptions {
    if made is :move(from, _) { holds[from.day_number()] = [] }
  }

  for entry in unmoved {
    if entry.slot.is_vacant() or entry.slot.cause == :added { continue }
    day = if holds.has(entry.slot.day) { entry.slot.day } else { entry.shifted_day() }
    if edit holds.get(day) is some(taken) { taken.push(Hold.of(entry.slot)) }
  }

  // No skip reaches a moved date there either, so such a move has to come after the skip.
  in_order = exceptions.sorted_by(it => it is :move(_, to) and exceptions.has(:skip(to)))
  in_order.map(made => match made {
    :move(from, to) => Exception.moved(Move { from, to, holds: holds[from.day_number()] })
    else => made
  })
}
