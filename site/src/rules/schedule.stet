// All of a series' dates, with the story of each.
import ./calendar { Calendar }
import ./clearance { Clearance }
import ./days { Day, Span, is_ascending }
import ./entry { Entry, settle, settle_added }
import ./exception { Exception, Move }
import ./shift { DayOffRule }
import ./slot { Slot }

pub type Schedule {
  pub readonly entries: List<Entry>,
  pub readonly dates: List<Day>,
  pub readonly clashes: List<Day>,  // The dates that are on taken days.
}
  // The dates are in order, and no day is listed twice.
  claim is_ascending(@dates)
  // No date is lost, and none is listed without an entry to explain it.
  claim every entry in @entries {
    if entry.landing() is some(day) { @dates.has(day) }
  }
  claim every day in @dates {
    any entry in @entries { entry.landing() == day }
  }

pub fn Schedule.new(
  slots: [Slot],
  rule: DayOffRule,
  clearance: Clearance,
  exceptions: [Exception],
  calendar: Calendar,
) -> Schedule {
  proved require clearance.fits(calendar)

  // Each slot ends up just as it would if it were the only one, so no shift carries over to
  // another.
  claim result.entries.size >= slots.size
  claim every i in 0..slots.size {
    result.entries[i] == settle(slots[i], rule, clearance, exceptions, calendar)
  }

  claim every slot in slots {
    any entry in result.entries { entry.slot == slot }
  }

  // The only other entries are those of the added dates, one for each.
  claim result.entries[slots.size..]
    == exceptions.filter_map(made => settle_added(made, exceptions))
  claim every entry in result.entries[slots.size..] {
    any made in exceptions { made.added_slot() == entry.slot }
  }

  claim every entry in result.entries { entry.follows(exceptions) }

  claim if rule.stays_in_month {
    every entry in result.entries { entry.is_in_month_or_moved(exceptions) }
  }

  // A taken day is only listed if a date was put there by hand, and it's then a clash.
  claim result.clashes == result.dates.filter(day => clearance.taken.has(day))
  claim every day in result.dates {
    if clearance.taken.has(day) { exceptions.any(it => it.places() == day) }
  }

  // An added date is listed, even on a day off, on a taken day or in a skipped month, unless it has
  // been moved.
  claim every made in exceptions {
    if made is :extra(date) | :extra_again(date, _) {
      made.added_slot() is some(slot)
        and (result.dates.has(date.day_number()) or exceptions.any(it => it.moves(slot)))
    }
  }

  entries = slots.map(slot => settle(slot, rule, clearance, exceptions, calendar))
    + exceptions.filter_map(made => settle_added(made, exceptions))
  var dates = List<Day>()
  for entry in entries {
    if entry.landing() is some(day) { insert_once(edit dates, day) }
  }

  Schedule { entries, clashes: dates.filter(day => clearance.taken.has(day)), dates }
}

pub fn Schedule.has(self, day: Day) -> Bool {
  claim result == @dates.has(day)

  @dates.get(@dates.partition_point(it => it < day)) == day
}

pub fn Schedule.slots(self) -> List<Slot> { @entries.map(it => it.slot) }

pub fn Schedule.is_changed_by(self, made: Exception) -> Bool {
  @entries.any(it => it.is_changed_by(made))
}

// The days that a move takes its dates from, in order. That's its From day for a date that still
// passes through it, and the planned day for any other that has one.
pub fn Schedule.days_left_by(self, move: Move) -> List<Day> {
  // No day is named unless a date of this move would fall there, and no date goes unnamed.
  claim every day in result {
    any entry in @entries { entry.move == move and entry.falls_on(day) }
  }

  claim every entry in @entries {
    if entry.move == move and not entry.slot.is_vacant() {
      any day in result { entry.falls_on(day) }
    }
  }

  from: Day = move.from.day_number()
  var days = List<Day>()
  for entry in @entries {
    if entry.move != move or entry.slot.is_vacant() { continue }
    insert_once(edit days, if entry.falls_on(from) { from } else { entry.slot.day })
  }

  days
}

// Lists the entries that pass through these days, with counted ones in their parent's order. Those
// that are counted from one day, and fare alike, are one date to the reader.
pub fn Schedule.touching(self, span: Span) -> List<Entry> {
  // No date goes untold, whether it's listed, shifted or skipped, and none is made up.
  claim every entry in @entries {
    if not entry.slot.is_silent and entry.path().any(day => span.has(day)) {
      any told in result {
        told.path() == entry.path() and told.landing() == entry.landing()
      }
    }
  }

  claim every told in result { @entries.has(told) and told.path().any(day => span.has(day)) }

  var found = List<Entry>()
  for entry in @entries {
    is_touching = not entry.slot.is_silent and entry.path().any(day => span.has(day))
    if is_touching and not found.any(it => entry.retells(it)) { found.push(entry) }
  }

  found.sorted_by(it => if it.slot.cause is :counted(from) { from } else { Int.max_value() })
}

// Days arrive nearly in order, so the search starts from the end.
fn insert_once(edit dates: List<Day>, day: Day) {
  proved require is_ascending(dates)
  claim is_ascending(dates)
  claim every other: Day { dates.has(other) == (other == day or (old dates).has(other)) }

  var at = dates.size
  while at > 0 and dates[at - 1] > day { at -= 1 }
  if at == 0 or dates[at - 1] < day { dates.insert(at, day) }
}
