import json { Json }
import ./calendar { Calendar }
import ./exception { Exception }
import ./link { Link }
import ./pattern { Pattern }
import ./schedule { Schedule }
import ./shift { DayOffRule }
import ./slot { Slot }

pub type Color = green | orange | violet | blue | pink | teal | red | gold
pub Color is Json

// A series follows its link if it has one, and its pattern waits in case the link is taken away.
pub data Series {
  key id: Int,
  name: Text,
  color: Color = :green,
  pattern: Pattern,
  link: Link? = none,
  days_off: DayOffRule = DayOffRule {},
  exceptions: List<Exception> = [],
}

pub Series is Json

pub fn Series.title(self) -> Text {
  if @name.is_blank() { "Unnamed series" } else { @name.trim() }
}

// With no parent, the series goes back to its own pattern.
pub fn Series.hang_on(edit self, new_parent: Int?) {
  @link = new_parent.map(parent => Link { ..(@link else Link { parent }), parent })
}

// `done` has the schedule of any series that this one hangs on.
pub fn Series.schedule(self, done: Map<Int, Schedule>, calendar: Calendar) -> Schedule {
  slots = match @link {
    some(link) => link.slots(done.get(link.parent) else panic("parents come first"), calendar)
    none => @pattern.slots(calendar) + @pattern.overhang(calendar).filter(it => @moves(it))
  }

  Schedule(slots, @days_off, @exceptions, calendar)
}

fn Series.moves(self, slot: Slot) -> Bool { @exceptions.any(it => it.moves(slot)) }

pub fn Series.has_moves(self) -> Bool { @exceptions.any(it => it is :moved(_)) }

// Takes its schedules from before and after an edit, and returns whether any hold changed.
pub fn Series.carry_moves(edit self, before: Schedule, after: Schedule, is_own_edit: Bool) -> Bool {
  (old_slots, new_slots) = (before.entries.map(it => it.slot), after.entries.map(it => it.slot))
  old_exceptions = copy @exceptions
  for edit made in @exceptions {
    if edit made is :moved(move) {
      holds = move.holds.flat_map(it => it.through_edit(old_slots, new_slots, is_own_edit))
      move.holds = Map.of(holds, it => (it.id, it)).values()  // Several may pass to one date.
    }
  }

  @exceptions != old_exceptions
}

pub fn Series.remove_exception(edit self, made: Exception) { @exceptions.retain(it => it != made) }
