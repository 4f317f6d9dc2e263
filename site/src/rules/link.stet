// How one series hangs on another, such as "three working days before Payday".
import json { Json }
import ./calendar { Calendar, DayKind, Direction, reach }
import ./entry { Entry }
import ./schedule { Schedule }
import ./slot { Slot }
import ./days { Day }

pub type Count = Int where 1 <= it <= 99, "Enter a number from 1 to 99."

pub data Link {
  parent: Int,
  count: Count = 3,
  kind: DayKind = :working_day,
  direction: Direction = :before,
}

pub Link is Json

// Counts from where each of the parent's dates ended up, and leaves a vacant slot for each that it
// lost. Dates that share a day have a slot each, since a move may hold just one of them.
pub fn Link.slots(self, parent: Schedule, calendar: Calendar) -> List<Slot> {
  spec kept = parent.entries.filter(it => it.landing() is not none)
  claim result.size >= kept.size
  claim every i in 0..kept.size { result[i] == @slot_for(kept[i], calendar) }
  claim every i in kept.size..result.size { result[i].cause is :orphaned(_) }

  // Each of the parent's listed dates is counted from, and no other day is.
  claim every from in parent.dates {
    any slot in result { @counts(from, slot, calendar) }
  }

  claim every slot in result {
    slot.cause is :orphaned(_) or any from in parent.dates { @counts(from, slot, calendar) }
  }

  // Dates that share a day are each counted from, under their own ids.
  claim every entry in parent.entries {
    if entry.landing() is some(from) {
      any slot in result {
        slot.id == entry.slot.id.counted_by(self) and @counts(from, slot, calendar)
      }
    }
  }

  landed = parent.entries.filter(it => it.landing() is not none)
  landed.map(from => @slot_for(from, calendar)) + lost_entries(parent)
    .map(from => Slot { ..@slot_for(from, calendar), cause: :orphaned(from.last_day()) })
}

pub fn Link.slot_for(self, parent: Entry, calendar: Calendar) -> Slot {
  // The count starts from the day that the parent's date ended up on.
  claim if parent.landing() is some(from) { @counts(from, result, calendar) }

  // Its id depends on neither the days off nor that day.
  claim result.id.origin == parent.slot.id.origin and result.id.link == self
  claim result.id.root == (parent.slot.id.root else @parent)

  (id, from) = (parent.slot.id.counted_by(self), parent.last_day())
  day = calendar.count_off(@count, @kind, @direction, from)
    else return Slot { id, day: from, cause: :out_of_reach }
  Slot { id, day, cause: :counted(from) }
}

// Whether this slot is what the count gives, starting from that day.
pub spec fn Link.counts(self, from: Day, slot: Slot, calendar: Calendar) -> Bool {
  if slot.cause == :out_of_reach {
    return slot.day == from and calendar.passed(from, @direction, @kind, reach) < @count
  }

  distance = if @direction == :before { from - slot.day } else { slot.day - from }
  slot.cause is :counted(start)
    and start == from
    and calendar.is_kind(slot.day, @kind)
    and calendar.passed(from, @direction, @kind, distance) == @count
}

// Gives one entry for each day that the parent lost.
fn lost_entries(parent: Schedule) -> List<Entry> {
  var seen = Set.of(parent.dates), lost = List<Entry>()
  for entry in parent.entries {
    day = entry.last_day()
    if not seen.has(day) {
      seen.add(day)
      lost.push(entry)
    }
  }

  lost
}
