// How one series hangs on another, such as "three working days before Payday".
import json { Json }
import ./calendar { Calendar, DayKind, Direction }
import ./days { Day }
import ./schedule { Schedule }
import ./slot { Slot }

pub type Count = Int where 1 <= it <= 99, "Enter a number from 1 to 99."

pub data Link {
  parent: Int,
  count: Count = 3,
  kind: DayKind = :working_day,
  direction: Direction = :before,
}

pub Link is Json

// Counts from where each of the parent's dates ended up, and leaves a vacant slot for each that it
// lost.
pub fn Link.slots(self, parent: Schedule, calendar: Calendar) -> List<Slot> {
  claim result.size >= parent.dates.size
  claim every i in 0..parent.dates.size { result[i] == @slot_for(parent.dates[i], calendar) }
  claim every i in parent.dates.size..result.size { result[i].is_vacant() }

  parent.dates.map(from => @slot_for(from, calendar)) + lost_days(parent)
    .map(from => Slot { day: @slot_for(from, calendar).day, cause: :orphaned(from) })
}

pub fn Link.slot_for(self, from: Day, calendar: Calendar) -> Slot {
  day = calendar.count_off(@count, @kind, @direction, from)
    else return Slot { day: from, cause: :out_of_reach }
  Slot { day, cause: :counted(from) }
}

fn lost_days(parent: Schedule) -> List<Day> {
  var seen = Set.of(parent.dates), lost = List<Day>()
  for entry in parent.entries {
    day = entry.shifted_day()
    if entry.landing() is none and not seen.has(day) {
      seen.add(day)
      lost.push(day)
    }
  }

  lost
}
