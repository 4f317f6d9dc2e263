// How a move keeps hold of a date. Only an edit of a pattern or a count ever changes a hold.
import json { Json }
import ./calendar { Calendar }
import ./date_id { DateId, NewDay, Origin }
import ./days { Day }
import ./pattern { Pattern }
import ./slot { Slot }

pub data Hold {
  id: DateId,
  day: Day,                  // Where it was planned when it was moved, or at the latest edit.
  is_cut: Bool,              // An edit left its slot vacant, as opposed to days off.
  is_outside: Bool = false,  // It's only cut since the start or the end leaves out `day`.
}

pub Hold is Json

pub fn Hold.of(slot: Slot) -> Hold {
  Hold { id: slot.id, day: slot.day, is_cut: slot.is_vacant() }
}

// Brings a hold of the second format up to date, given the pattern that its date goes back to.
pub fn Hold.upgraded(self, pattern: Pattern, calendar: Calendar) -> List<Hold> {
  :in_month(month, wording) = @id.origin else return [self]
  if wording.number is not none { return [self] }
  is_outside = @is_cut and not pattern.span().has(@day) and not pattern.lacks(@id, calendar)
  hold = Hold { ..self, is_outside: is_outside and @id.root is none }
  pattern.positions_like(wording).map(position => hold.with_origin(:in_month(month, position)))
}

fn Hold.with_origin(self, origin: Origin) -> Hold { Hold { ..self, id: DateId { ..@id, origin } } }

// A hold outlasts days off that leave its slot vacant, but not the date that it's counted from.
// Only days off can make a count give up, so that's never an edit's doing.
pub fn Hold.is_on(self, slot: Slot) -> Bool {
  claim if result { @id == slot.id and slot.cause is not :orphaned(_) }
  claim if @id == slot.id and (not slot.is_vacant() or slot.cause == :out_of_reach) { result }
  claim if @id == slot.id and not @is_cut and slot.cause is not :orphaned(_) { result }

  @id == slot.id and match slot.cause {
    :orphaned(_) => false
    :missing(_) | :out_of_bounds => not @is_cut
    else => true
  }
}

// The day that these slots plan its date on, if they do.
fn Hold.day_in(self, slots: [Slot]) -> Day? {
  slot = try slots.first_where(it => it.id == @id)
  if slot.is_vacant() { none } else { slot.day }
}

pub fn Hold.dated_by(self, slots: [Slot]) -> Hold { Hold { ..self, day: @day_in(slots) else @day } }

// Readies it for an edit of its own series' pattern. A clause that had gone may have come back as
// another of the days.
pub fn Hold.with_clause_back(self, older: Pattern, newer: Pattern) -> Hold {
  :in_month(month, position) = @id.origin else return self
  if @id.root is not none or newer.positions.has(position) { return self }
  back = newer.positions.first_where(it => it.reads_like(position) and not older.positions.has(it))
  @with_origin(:in_month(month, back else position))
}

// Readies it for an edit of its own series' pattern, given the slots from before. A new start or
// end judges it by its last planned day, since days off may have left it with no other.
pub fn Hold.judged(
  self,
  before: [Slot],
  older: Pattern,
  newer: Pattern,
  calendar: Calendar,
) -> Hold {
  spec last_planned = @day_in(before) else @day
  claim result.id == @id and result.day == last_planned
  claim if newer.span() != older.span() and not newer.span().has(last_planned) { result.is_cut }

  // Taking that day in brings the date back, unless some other clause took it away.
  spec is_stopped = @is_cut and not @is_outside and @day_in(before) is none
  claim if is_stopped { result.is_cut }
  claim if newer.span() != older.span() and newer.span().has(last_planned) {
    result.is_cut == is_stopped
  }

  hold = if @day_in(before) is some(day) {
    Hold { id: @id, day, is_cut: false, is_outside: false }
  } else {
    self
  }

  if hold.is_cut and not hold.is_outside { return hold }
  if newer.span() != older.span() {
    is_outside = not newer.span().has(hold.day)
    return Hold { ..hold, is_cut: is_outside, is_outside }
  }

  // Choosing to skip its month cuts it too, so the start and the end can't bring it back.
  is_newly_skipped = newer.lacks(@id, calendar) and not older.lacks(@id, calendar)
  Hold { ..hold, is_outside: hold.is_outside and not is_newly_skipped }
}

// Follows the date through an edit, given its series' slots before and after. `is_own_edit` is
// false if the edit was to a series that it hangs on.
pub fn Hold.through_edit(
  self,
  before: [Slot],
  after: [Slot],
  is_own_edit: Bool,
  new_day: NewDay?,
) -> List<Hold> {
  // After an edit of its own series, it only passes to a date that's planned on the same day.
  spec last_planned = if before.first_where(it => it.id == @id) is some(slot)
      and not slot.is_vacant() {
    slot.day
  } else {
    @day
  }

  claim every heir in result {
    if is_own_edit and heir.id != @id {
      any slot in after {
        slot.id == heir.id and slot.day == last_planned and not slot.is_vacant()
      }
    }
  }

  // While its own date is there, by its old day of the month or a new one, it has that and no
  // other.
  spec own = if not is_own_edit and new_day is some(change) { @id.renamed(change) } else { @id }
  claim not result.is_empty()
  claim if after.any(it => it.id == own) {
    every heir in result { heir.id == own }
  }

  // Further down, it never takes the date of another month or another day of the same pattern, or
  // any other date as well as its own.
  claim every heir in result {
    if not is_own_edit and heir.id.shares_monthly_root(@id) { heir.id.shares_month_and_day(@id) }
  }

  claim if not is_own_edit and result.any(it => it.id.shares_month_and_day(@id)) {
    every heir in result { heir.id.shares_month_and_day(@id) }
  }

  id = if not is_own_edit and new_day is some(change) { @id.renamed(change) } else { @id }

  // This is what's left of the hold if the edit plans no day for it.
  var hold = Hold { ..self, id }
  if @day_in(before) is some(day) { hold = Hold { ..hold, day, is_cut: true } }

  if after.first_where(it => it.id == id) is some(slot) {
    return [if slot.is_vacant() { hold } else { Hold.of(slot) }]
  }

  // Its date has gone, so it passes to whatever the edit has planned on the same day.
  keeps_month = not is_own_edit and after.any(it => it.id.shares_monthly_root(id))
  heirs = after.filter(slot => {
    slot.day == hold.day
      and not slot.is_vacant()
      and (not keeps_month or slot.id.shares_month_and_day(id))
      and (slot.id.shares_origin(id) or not before.any(it => it.id.shares_origin(slot.id)))
  })

  if heirs.is_empty() { [hold] } else { heirs.map(slot => Hold.of(slot)) }
}
