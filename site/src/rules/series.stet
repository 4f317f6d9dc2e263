import json { Json }
import ./calendar { Calendar }
import ./exception { Exception }
import ./link { Link }
import ./pattern { Pattern }
import ./schedule { Schedule }
import ./shift { DayOffRule }
import ./slot { Slot }

pub type Color = green | orange | violet | blue | pink | teal | red | gold
pub Color is Json

// A series follows its link if it has one, and its pattern waits in case the link is taken away.
pub data Series {
  key id: Int,
  name: Text,
  color: Color = :green,
  pattern: Pattern,
  link: Link? = none,
  days_off: DayOffRule = DayOffRule {},
  exceptions: List<Exception> = [],
}

pub Series is Json

pub fn Series.title(self) -> Text {
  if @name.is_blank() { "Unnamed series" } else { @name.trim() }
}

// With no parent, the series goes back to its own pattern.
pub fn Series.hang_on(edit self, new_parent: Int?) {
  @link = new_parent.map(parent => Link { ..(@link else Link { parent }), parent })
}

// `done` has the schedule of any series that this one hangs on.
pub fn Series.schedule(self, done: Map<Int, Schedule>, calendar: Calendar) -> Schedule {
  claim @gives(result, @parent_in(done), calendar)
  claim every entry in result.entries { entry.follows(@exceptions) }

  slots = match @link {
    some(link) => link.slots(done.get(link.parent) else panic("parents come first"), calendar)
    none => @own_slots(calendar)
  }

  Schedule(slots, @days_off, @exceptions, calendar)
}

pub spec fn Series.parent_in(self, all: Map<Int, Schedule>) -> Schedule? {
  if @link is some(link) { all.get(link.parent) } else { none }
}

// Whether a schedule has just the slots of this series' pattern, or of its count from `parent`,
// settled by its own choices and exceptions. The claims of the functions here say what those are.
pub spec fn Series.gives(self, schedule: Schedule, parent: Schedule?, calendar: Calendar) -> Bool {
  opaque
  match @link {
    some(link) => parent is some(above)
      and schedule == Schedule(link.slots(above, calendar), @days_off, @exceptions, calendar)
    none => schedule == Schedule(@own_slots(calendar), @days_off, @exceptions, calendar)
  }
}

fn Series.own_slots(self, calendar: Calendar) -> List<Slot> {
  // These are the pattern's slots, and those past its ends that a move holds.
  claim every slot: Slot {
    result.has(slot)
      == (@pattern.slots(calendar).has(slot)
        or (@pattern.overhang(calendar).has(slot) and @moves(slot)))
  }

  @pattern.slots(calendar) + @pattern.overhang(calendar).filter(it => @moves(it))
}

fn Series.moves(self, slot: Slot) -> Bool { @exceptions.any(it => it.moves(slot)) }

pub fn Series.has_moves(self) -> Bool { @exceptions.any(it => it is :moved(_)) }

// Takes its schedules from before and after an edit, and returns whether any hold changed.
pub fn Series.carry_moves(edit self, before: Schedule, after: Schedule, is_own_edit: Bool) -> Bool {
  (old_slots, new_slots) = (before.entries.map(it => it.slot), after.entries.map(it => it.slot))
  old_exceptions = copy @exceptions
  for edit made in @exceptions {
    if edit made is :moved(move) {
      holds = move.holds.flat_map(it => it.through_edit(old_slots, new_slots, is_own_edit))
      move.holds = Map.of(holds, it => (it.id, it)).values()  // Several may pass to one date.
    }
  }

  @exceptions != old_exceptions
}

pub fn Series.remove_exception(edit self, made: Exception) { @exceptions.retain(it => it != made) }
