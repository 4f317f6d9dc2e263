// How one series hangs on another, such as "three working days before Payday".
import json { Json }
import ./calendar { Calendar, DayKind, Direction, reach }
import ./entry { Entry }
import ./schedule { Schedule }
import ./slot { Slot }
import ./days { Day }

pub type Count = Int where 1 <= it <= 99, "Enter a number from 1 to 99."

pub data Link {
  parent: Int,
  count: Count = 3,
  kind: DayKind = :working_day,
  direction: Direction = :before,
}

pub Link is Json

// Counts from where each of the parent's dates ended up, and leaves a vacant slot for each that it
// lost. Dates that share a day have a slot each, since a move may hold just one of them.
pub fn Link.slots(self, parent: Schedule, calendar: Calendar) -> List<Slot> {
  spec kept = parent.entries.filter(it => it.landing() is not none)
  claim result.size >= kept.size
  claim every i in 0..kept.size { result[i] == @slot_for(kept[i], calendar) }
  claim every i in kept.size..result.size { result[i].cause is :orphaned(_) }

  // Each of the parent's listed dates is counted from, and no other day is.
  claim every from in parent.dates {
    any slot in result { @counts(from, slot, calendar) }
  }

  claim every slot in result {
    slot.cause is :orphaned(_) or any from in parent.dates { @counts(from, slot, calendar) }
  }

  // Dates that share a day are each counted from, under their own ids.
  claim every entry in parent.entries {
    if entry.landing() is some(from) {
      any slot in result {
        slot.id == entry.slot.id.counted_by(self) and @counts(from, slot, calendar)
      }
    }
  }

  // Listed or not, the parent's entries give the same ids, so days off can't change those.
  claim every entry in parent.entries {
    any slot in result { slot.id == entry.slot.id.counted_by(self) }
  }

  claim every slot in result {
    any entry in parent.entries { slot.id == entry.slot.id.counted_by(self) }
  }

  landed = parent.entries.filter(it => it.landing() is not none)
  landed.map(from => @slot_for(from, calendar)) + @orphans(parent, calendar)
}

pub fn Link.slot_for(self, parent: Entry, calendar: Calendar) -> Slot {
  // The count starts from the day that the parent's date ended up on.
  claim if parent.landing() is some(from) { @counts(from, result, calendar) }
  claim not result.is_silent

  // Its id depends on neither the days off nor that day.
  claim result.id.origin == parent.slot.id.origin and result.id.link == self
  claim result.id.root == (parent.slot.id.root else @parent)

  (id, from) = (parent.slot.id.counted_by(self), parent.last_day())
  day = calendar.count_off(@count, @kind, @direction, from)
    else return Slot { id, day: from, cause: :out_of_reach }
  Slot { id, day, cause: :counted(from) }
}

// Whether this slot is what the count gives, starting from that day.
pub spec fn Link.counts(self, from: Day, slot: Slot, calendar: Calendar) -> Bool {
  if slot.cause == :out_of_reach {
    return slot.day == from and calendar.passed(from, @direction, @kind, reach) < @count
  }

  distance = if @direction == :before { from - slot.day } else { slot.day - from }
  slot.cause is :counted(start)
    and start == from
    and calendar.is_kind(slot.day, @kind)
    and calendar.passed(from, @direction, @kind, distance) == @count
}

// Gives a slot for each date that the parent lost. A day that it lost is only explained once.
fn Link.orphans(self, parent: Schedule, calendar: Calendar) -> List<Slot> {
  claim every slot in result { slot.cause is :orphaned(_) }
  claim every slot in result {
    any entry in parent.entries {
      entry.landing() is none and slot.id == entry.slot.id.counted_by(self)
    }
  }

  claim every entry in parent.entries {
    if entry.landing() is none {
      any slot in result { slot.id == entry.slot.id.counted_by(self) }
    }
  }

  var explained = Set.of(parent.dates), slots = List<Slot>()
  for entry in parent.entries {
    if entry.landing() is not none { continue }
    day = entry.last_day()
    is_silent = entry.slot.is_silent or explained.has(day)
    if not is_silent { explained.add(day) }
    slots.push(Slot { ..@slot_for(entry, calendar), cause: :orphaned(day), is_silent })
  }

  slots
}
