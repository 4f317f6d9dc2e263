// How a move keeps hold of a date. move_edits.stet has what an edit does to a hold.
import json { Json }
import ./date_id { DateId, Origin }
import ./days { Day }
import ./slot { Slot }

// Only an edit stops a hold, and days off never do. One that's stopped still has its date whenever
// that has a day.
pub type Standing =
  | active
  | outside  // The start or the end leaves out its day, so a new one can bring it back.
  | cut      // Some other clause took its day away.

pub type Hold {
  pub readonly id: DateId,
  pub readonly day: Day,  // Where it was planned when it was moved, or at the latest edit.

  // These are its standing, in the shape that saved plans have. `is_outside` only counts if
  // `is_cut`.
  is_cut: Bool,
  is_outside: Bool = false,
}

pub Hold is Json

pub fn Hold.new(id: DateId, day: Day, standing: Standing) -> Hold {
  claim result.id == id and result.day == day and result.standing() == standing

  Hold { id, day, is_cut: standing != :active, is_outside: standing == :outside }
}

pub fn Hold.of(slot: Slot) -> Hold {
  Hold(slot.id, slot.day, if slot.is_vacant() { :cut } else { :active })
}

pub fn Hold.standing(self) -> Standing {
  if not @is_cut { return :active }
  if @is_outside { :outside } else { :cut }
}

pub fn Hold.is_active(self) -> Bool { @standing() == :active }

// One that's already stopped stays as it is.
pub fn Hold.stopped(self) -> Hold { Hold { ..self, is_cut: true } }

pub fn Hold.resumed(self) -> Hold { Hold { ..self, is_cut: false } }

pub fn Hold.with_id(self, id: DateId) -> Hold { Hold { ..self, id } }

pub fn Hold.with_origin(self, origin: Origin) -> Hold { @with_id(DateId { ..@id, origin }) }

pub fn Hold.with_day(self, day: Day) -> Hold { Hold { ..self, day } }

// A hold outlasts days off that leave its slot vacant, but not the date that it's counted from.
// Only days off can make a count give up, so that's never an edit's doing.
pub fn Hold.is_on(self, slot: Slot) -> Bool {
  claim if result { @id == slot.id and slot.cause is not :orphaned(_) }
  claim if @id == slot.id and (not slot.is_vacant() or slot.cause == :out_of_reach) { result }
  claim if @id == slot.id and @is_active() and slot.cause is not :orphaned(_) { result }

  @id == slot.id and match slot.cause {
    :orphaned(_) => false
    :missing(_) | :out_of_bounds => @is_active()
    else => true
  }
}
