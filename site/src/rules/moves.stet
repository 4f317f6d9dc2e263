// Gives each move its dates. A person names a day, and the move belongs to the dates that it has
// then.
import json
import ./days { Day }
import ./entry { Entry }
import ./exception { Exception, Move }
import ./hold { Hold }
import ./plan { Plan }
import ./series { Series }

// Does nothing if the series has gone.
pub fn add_exception(edit plan: Plan, series_id: Int, take made: Exception) {
  var series = plan.find(series_id) else return
  if made is :move(from, to) {
    day: Day = from.day_number()
    holds = plan.schedule(series_id).entries
      .filter(it => not it.slot.is_vacant() and it.slot.cause != :added)
      .filter(it => it.slot.day == day or it.shifted_day() == day)
      .map(it => Hold.of(it.slot))
    made = :moved(Move { from, to, holds })
  }

  series.exceptions.retain(older => not made.replaces(older))
  series.exceptions.push(made)
  plan.put(series)
}

// Reads a saved plan or a backup. The first format kept moves as they were entered.
pub fn read_plan(text: Str) -> Plan? {
  var plan = try json.try_decode<Plan>(text)
  for series in plan.parents_first() {
    if not series.exceptions.any(it => it is :move(_, _)) { continue }
    exceptions = with_holds(series.exceptions, plan.schedule(series.id).entries)
    plan.put(Series { ..series, exceptions })
  }

  plan
}

// In the first format, a date goes with a move from its planned day, or else with one from the day
// that it shifts to. No move takes an added date, or takes a date from where another put it.
fn with_holds(exceptions: [Exception], unmoved: [Entry]) -> List<Exception> {
  var holds = Map<Day, List<Hold>>()
  for made in exceptions {
    if made is :move(from, _) { holds[from.day_number()] = [] }
  }

  for entry in unmoved {
    if entry.slot.is_vacant() or entry.slot.cause == :added { continue }
    day = if holds.has(entry.slot.day) { entry.slot.day } else { entry.shifted_day() }
    if edit holds.get(day) is some(taken) { taken.push(Hold.of(entry.slot)) }
  }

  exceptions.map(made => match made {
    :move(from, to) => Exception.moved(Move { from, to, holds: holds[from.day_number()] })
    else => made
  })
}
