// Adds exceptions to a plan. A person names a day, and a move takes the dates that it then has.
// What later edits do to a move is in move_edits.stet.
import ./date_id { DateId }
import ./days { Day, PlanDate }
import ./entry { Entry }
import ./exception { Exception, Move }
import ./hold { Hold }
import ./placement { last_move, new_moves_decide, placement }
import ./plan { Plan }
import ./schedule { Schedule }
import ./series { Series }
import ./slot { Slot }

// Does nothing if the series has gone.
pub fn add_exception(edit plan: Plan, series_id: Int, made: Exception) {
  // Only this series' exceptions change.
  claim plan.office == (old plan).office and plan.series.size == (old plan).series.size
  claim every i, was in (old plan).series {
    plan.series[i]
      == (if was.id == series_id {
        Series { ..was, exceptions: plan.series[i].exceptions }
      } else {
        was
      })
  }

  // Moving a listed day takes its dates, and no others.
  claim if made is :move(from, to)
      and (old plan).series.find_where(it => it.id == series_id) is some(at)
      and (old plan).schedule(series_id) returns shown
      and shown.dates.has(from.day_number()) {
    moves_just(from, to, shown, (old plan).series[at].exceptions, plan.series[at].exceptions)
  }

  var series = plan.find(series_id) else return
  match made {
    :move(from, to) => add_move(edit series.exceptions, from, to, plan.schedule(series_id))
    :skip(date) => {
      if series.exceptions.any(it => it is :moved(move) and move.from == date) {
        take_back_moves(edit series.exceptions, date, plan.schedule(series_id))
      }

      add_skip(edit series.exceptions, date)
    }
    :extra(date) => add_extra(edit series.exceptions, date)
    else => put_last(edit series.exceptions, made)
  }

  plan.put(series)
}

fn put_last(edit exceptions: List<Exception>, made: Exception) {
  exceptions.retain(it => it != made)
  exceptions.push(made)
}

fn add_move(edit exceptions: List<Exception>, from: PlanDate, to: PlanDate, schedule: Schedule) {
  claim if schedule.dates.has(from.day_number())
      and (every entry in schedule.entries { entry.follows(old exceptions) }) {
    moves_just(from, to, schedule, old exceptions, exceptions)
  }

  taken = dates_of(from, schedule)
  if not schedule.has(from.day_number()) { exceptions.retain(it => it != :skip(from)) }
  release(edit exceptions, taken, from, schedule)
  moves = moves_of(taken, from, to)
  prove every slot: Slot {
    placement(slot, exceptions + moves)
      == (if any made in moves { made.moves(slot) } {
        :put(to)
      } else {
        placement(slot, exceptions)
      })
  } by {
    new_moves_decide(slot, exceptions, moves, to)
  }

  exceptions += moves
}

// Whether a change of exceptions puts each date that's listed on `from` on `to`, leaves every other
// date where it was placed, and touches nothing but moves. A date is known by its id.
spec fn moves_just(
  from: PlanDate,
  to: PlanDate,
  schedule: Schedule,
  before: [Exception],
  after: [Exception],
) -> Bool {
  (every entry in schedule.entries {
    if is_listed_on(from, entry) {
      placement(entry.slot, after) == :put(to)
    } else if every twin in schedule.entries {
      twin.slot.id != entry.slot.id or not is_listed_on(from, twin)
    } {
      placement(entry.slot, after) == placement(entry.slot, before)
    }
  }) and every made: Exception { made is :moved(_) or after.has(made) == before.has(made) }
}

spec fn is_listed_on(date: PlanDate, entry: Entry) -> Bool {
  entry.landing() is some(day) and day == date.day_number()
}

// A date that's moved on has one move, from the day that it first left.
fn moves_of(taken: [Entry], from: PlanDate, to: PlanDate) -> List<Exception> {
  claim every made in result {
    made is :moved(move) and move.to == to and every hold in move.holds {
      hold.is_active() and any entry in taken { entry.slot.id == hold.id }
    }
  }

  claim every made in result {
    made is :moved(move) and move.own_dates().last() == move.holds.map(it => it.id)
  }

  claim every entry in taken {
    entry.slot.cause is :orphaned(_) or any made in result { made.moves(entry.slot) }
  }

  if taken.is_empty() { return [:moved(Move { from, to, holds: [] })] }
  var firsts = List<PlanDate>()
  for at, entry in taken {
    invariant every earlier in taken[..at] { firsts.has(first_left(earlier, from)) }

    first = first_left(entry, from)
    if not firsts.has(first) { firsts.push(first) }
  }

  firsts.map(first => {
    dates = taken.filter(it => first_left(it, from) == first)
    Exception.moved(Move { from: first, to, holds: dates.map(hold_on), made_for: made_for(dates) })
  })
}

// A date that's moved on may be standing in for those that its older move was made for.
fn made_for(taken: [Entry]) -> List<List<DateId>> {
  ids = taken.map(it => it.slot.id)
  var earlier = List<List<DateId>>()
  for move in Set.of(taken.filter_map(it => it.move)) {
    earlier += move.keeping(move.holds.filter(it => ids.has(it.id))).made_for
  }

  earlier.filter(it => it != ids) + [ids]
}

fn first_left(entry: Entry, from: PlanDate) -> PlanDate {
  if entry.move is some(older) and older.to == from { older.from } else { from }
}

// A day stands for the dates that are listed on it. If there are none, it stands for those that
// shifted off it or were dropped there, and failing that, for those that were moved away.
fn dates_of(date: PlanDate, schedule: Schedule) -> List<Entry> {
  claim if schedule.dates.has(date.day_number()) {
    every entry: Entry {
      result.has(entry) == (schedule.entries.has(entry) and is_listed_on(date, entry))
    }
  }

  day: Day = date.day_number()
  if schedule.has(day) { return schedule.entries.filter(it => it.landing() == day) }
  named = schedule.entries.filter(it => match it.move {
    some(move) => move.from == date or move.to == date or it.falls_on(day)
    none => it.falls_on(day)
  })

  unlisted = named.filter(it => it.move is none or it.last_day() == day)
  if unlisted.is_empty() { named } else { unlisted }
}

// If days off have left a moved date's slot vacant, only its older hold knows its planned day.
fn hold_on(entry: Entry) -> Hold {
  claim result.id == entry.slot.id and result.is_active()

  if not entry.slot.is_vacant() { return Hold.of(entry.slot) }
  move = entry.move else panic("only a move makes a date of a vacant slot")
  older = move.holds.first_where(it => it.is_on(entry.slot)) else panic("its move holds it")
  older.resumed()
}

// Frees these dates from their moves. A move that this empties is removed, as is one from `from`
// that changes no date.
fn release(edit exceptions: List<Exception>, freed: [Entry], from: PlanDate, schedule: Schedule) {
  claim every slot: Slot {
    if is_spared(slot, old exceptions, freed, schedule) {
      placement(slot, exceptions) == placement(slot, old exceptions)
    }
  }

  claim every made: Exception {
    made is :moved(_) or exceptions.has(made) == (old exceptions).has(made)
  }

  var kept = List<Exception>()
  for at, made in exceptions {
    invariant every other: Exception {
      other is :moved(_) or kept.has(other) == exceptions[..at].has(other)
    }

    // What's been kept so far places each other date just as what's been read did.
    invariant every slot: Slot {
      if is_spared(slot, exceptions[..at], freed, schedule) {
        placement(slot, kept) == placement(slot, exceptions[..at])
      }
    }

    if left_of(made, freed, from, schedule) is some(rest) { kept.push(rest) }
  }

  exceptions = kept
}

// Whether a slot isn't being freed, and any move that it goes by is one that changes a date.
spec fn is_spared(slot: Slot, exceptions: [Exception], freed: [Entry], schedule: Schedule) -> Bool {
  (every entry in freed { entry.slot.id != slot.id })
    and (if last_move(slot, exceptions) is some(move) { schedule.is_changed_by(:moved(move)) })
}

fn left_of(made: Exception, freed: [Entry], from: PlanDate, schedule: Schedule) -> Exception? {
  claim if made is :moved(move) {
    if result is some(rest) { rest is :moved(smaller) and smaller.to == move.to }
  } else {
    result == made
  }

  claim every slot: Slot {
    if result is some(rest) and rest.moves(slot) {
      made.moves(slot)
    } else if made.moves(slot) and schedule.is_changed_by(made) {
      any entry in freed { entry.slot.id == slot.id }
    }
  }

  :moved(move) = made else return made
  holds = move.holds.filter(hold => not freed.any(it => it.slot.id == hold.id))
  is_emptied = holds.is_empty() and not move.holds.is_empty()
  if is_emptied or (move.from == from and not schedule.is_changed_by(made)) { return none }
  Exception.moved(move.keeping(holds))
}

// Skipping the day that a date was moved from is a change of mind, so long as the skip will catch
// that date, and the day has no other to be meant for.
fn take_back_moves(edit exceptions: List<Exception>, date: PlanDate, schedule: Schedule) {
  day: Day = date.day_number()
  if schedule.has(day) { return }
  freed = schedule.entries.filter(
    it => it.move is some(move) and move.from == date and move.to != date and it.falls_on(day)
  )
  release(edit exceptions, freed, date, schedule)
}

fn add_skip(edit exceptions: List<Exception>, date: PlanDate) {
  added = extras_left_on(date, exceptions)
  exceptions.retain(it => not added.has(it))
  put_last(edit exceptions, :skip(date))
}

// The new date gets an id that no move holds, or was made for.
fn add_extra(edit exceptions: List<Exception>, date: PlanDate) {
  if not extras_left_on(date, exceptions).is_empty() { return }
  var made = Exception.extra(date), number = 0
  while is_moved(made, exceptions) or is_awaited(made, exceptions) {
    number += 1
    made = :extra_again(date, number)
  }

  exceptions.push(made)
}

fn extras_left_on(date: PlanDate, exceptions: [Exception]) -> List<Exception> {
  day: Day = date.day_number()
  exceptions.filter(it => it.added_slot()?.day == day and not is_moved(it, exceptions))
}

fn is_moved(extra: Exception, exceptions: [Exception]) -> Bool {
  extra.added_slot() is some(slot) and exceptions.any(it => it.moves(slot))
}

fn is_awaited(extra: Exception, exceptions: [Exception]) -> Bool {
  extra.added_slot() is some(slot)
    and exceptions.any(it => it is :moved(move) and move.made_for.any(ids => ids.has(slot.id)))
}
