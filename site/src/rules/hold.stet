// How a move keeps hold of a date.
import json { Json }
import ./date_id { DateId }
import ./slot { Slot }

pub data Hold { id: DateId }
pub Hold is Json

pub fn Hold.of(slot: Slot) -> Hold { Hold { id: slot.id } }

// A hold outlasts days off that leave its slot vacant, but not the date that it's counted from.
pub fn Hold.is_on(self, slot: Slot) -> Bool { @id == slot.id and slot.cause is not :orphaned(_) }
