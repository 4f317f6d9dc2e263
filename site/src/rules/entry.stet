// The story of one slot. The calendar's marks and its explanations are both read from this, so they
// can't disagree.
import ./calendar { Calendar }
import ./days { Day }
import ./exception { Exception, taking }
import ./shift { DayOffRule, Shift }
import ./slot { Slot }

pub data Entry { slot: Slot, shift: Shift = :stays, exception: Exception? = none }

// The day that it ends up on, if any.
pub fn Entry.landing(self) -> Day? {
  if @slot.is_vacant() { return none }
  if @exception is some(made) { return made.places() }
  match @shift {
    :stays => @slot.day
    :moved(day) => day
    :canceled | :stranded => none
  }
}

// Where it is after any shift, and before any exception.
pub fn Entry.shifted_day(self) -> Day {
  if @shift is :moved(day) { day } else { @slot.day }
}

// Where it landed, or else where it was when it was dropped.
pub fn Entry.last_day(self) -> Day { @landing() else @shifted_day() }

// The days that it passes through, which are all the same if it never moves.
pub fn Entry.path(self) -> [Day; 3] { [@slot.day, @shifted_day(), @last_day()] }

pub fn Entry.is_shifted(self) -> Bool { @landing() is some(day) and day != @slot.day }

pub fn Entry.is_clamped(self) -> Bool { @slot.cause is :clamped(_) and @landing() is not none }

pub fn Entry.retells(self, other: Entry) -> Bool {
  @slot.id.link is not none and @slot.cause == other.slot.cause and @exception == other.exception
}

// Decides what becomes of a slot. An exception can catch it on its own day, or on the one that it
// shifts to, so that "never in August" is true of what's listed as well as of what was planned.
pub fn settle(slot: Slot, rule: DayOffRule, exceptions: [Exception], calendar: Calendar) -> Entry {
  claim result.slot == slot
  claim if slot.is_vacant() { result.landing() is none }
  claim if result.exception is some(made) { exceptions.has(made) }

  // Unless a date was placed by hand, it's never on a day that the person said to avoid.
  claim if result.exception is none and result.landing() is some(day) {
    (every made in exceptions { not made.rules_out(day) })
      and (if calendar.is_holiday(day) { rule.on_holiday == :keep })
      and (if calendar.is_weekend(day) { rule.on_weekend == :keep })
  }

  // A date with nothing against it stays where the pattern put it.
  claim if not slot.is_vacant()
      and calendar.is_working(slot.day)
      and taking(slot.day, exceptions) is none {
    result.landing() == slot.day
  }

  if slot.is_vacant() { return Entry { slot } }
  if taking(slot.day, exceptions) is some(made) { return Entry { slot, exception: made } }
  shift = rule.shift(slot.day, calendar)
  Entry {
    slot,
    shift,
    exception: if shift is :moved(day) { taking(day, exceptions) } else { none },
  }
}
