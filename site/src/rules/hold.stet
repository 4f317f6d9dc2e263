// How a move keeps hold of a date. move_edits.stet has what an edit does to a hold.
import json { Json }
import ./calendar { Calendar }
import ./date_id { DateId, Origin }
import ./days { Day }
import ./pattern { Pattern }
import ./slot { Slot }

pub data Hold {
  id: DateId,
  day: Day,                  // Where it was planned when it was moved, or at the latest edit.
  is_cut: Bool,              // An edit left its slot vacant, as opposed to days off.
  is_outside: Bool = false,  // It's only cut since the start or the end leaves out `day`.
}

pub Hold is Json

pub fn Hold.of(slot: Slot) -> Hold {
  Hold { id: slot.id, day: slot.day, is_cut: slot.is_vacant() }
}

// Brings a hold of the second format up to date, given the pattern that its date goes back to.
pub fn Hold.upgraded(self, pattern: Pattern, calendar: Calendar) -> List<Hold> {
  :in_month(month, wording) = @id.origin else return [self]
  if wording.number is not none { return [self] }
  is_outside = @is_cut and not pattern.span().has(@day) and not pattern.lacks(@id, calendar)
  hold = Hold { ..self, is_outside: is_outside and @id.root is none }
  pattern.positions_like(wording).map(position => hold.with_origin(:in_month(month, position)))
}

pub fn Hold.with_origin(self, origin: Origin) -> Hold {
  Hold { ..self, id: DateId { ..@id, origin } }
}

// A hold outlasts days off that leave its slot vacant, but not the date that it's counted from.
// Only days off can make a count give up, so that's never an edit's doing.
pub fn Hold.is_on(self, slot: Slot) -> Bool {
  claim if result { @id == slot.id and slot.cause is not :orphaned(_) }
  claim if @id == slot.id and (not slot.is_vacant() or slot.cause == :out_of_reach) { result }
  claim if @id == slot.id and not @is_cut and slot.cause is not :orphaned(_) { result }

  @id == slot.id and match slot.cause {
    :orphaned(_) => false
    :missing(_) | :out_of_bounds => not @is_cut
    else => true
  }
}
