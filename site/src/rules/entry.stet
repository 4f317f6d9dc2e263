// The story of one slot. The calendar's marks and its explanations are both read from this, so they
// can't disagree.
import ./calendar { Calendar }
import ./clearance { Clearance }
import ./days { Day, month_of }
import ./exception { Exception, Move }
import ./placement { last_move, last_move_decides, placement, stays_unmoved }
import ./shift { DayOffRule, Shift }
import ./slot { Slot }

// `exception` is the one that has the last word, which may be a skip that came after `move`.
pub data Entry {
  slot: Slot,
  day_off_shift: Shift = :stays,    // From its planned day.
  taken_day_shift: Shift = :stays,  // From wherever that one leaves it.
  move: Move? = none,
  exception: Exception? = none,
}

// The day that it ends up on, if any.
pub fn Entry.landing(self) -> Day? {
  if @exception is some(made) { return made.places() }
  if @slot.is_vacant() { return none }
  @taken_day_shift.applied_to(try @day_off_shift.applied_to(@slot.day))
}

// Where it is after the choices for days off.
pub fn Entry.shifted_day(self) -> Day { @day_off_shift.applied_to(@slot.day) else @slot.day }

// Where it is after keeping clear too, and before any exception.
pub fn Entry.cleared_day(self) -> Day {
  @taken_day_shift.applied_to(@shifted_day()) else @shifted_day()
}

// Whether it's planned on this day or shifts to it, leaving aside any move.
pub fn Entry.falls_on(self, day: Day) -> Bool {
  not @slot.is_vacant() and (@slot.day == day or @shifted_day() == day or @cleared_day() == day)
}

// Where it landed, or else where it was when it was dropped.
pub fn Entry.last_day(self) -> Day { @landing() else @move?.to.day_number() else @cleared_day() }

// The days that it passes through, which are all the same if it never moves.
pub fn Entry.path(self) -> [Day; 4] { [@slot.day, @shifted_day(), @cleared_day(), @last_day()] }

pub fn Entry.is_shifted(self) -> Bool { @landing() is some(day) and day != @slot.day }

pub fn Entry.is_clamped(self) -> Bool { @slot.cause is :clamped(_) and @landing() is not none }

// An added date still needs the exception that added it, once a move has had the last word.
pub fn Entry.is_changed_by(self, made: Exception) -> Bool {
  if made is :moved(move) { return @move == move }
  @exception == made or (@slot.cause == :added and made.added_slot() == @slot)
}

// Whether both are counted from one day, and fare alike.
pub fn Entry.retells(self, other: Entry) -> Bool {
  @slot.id.link is not none
    and @slot.day == other.slot.day
    and @slot.cause == other.slot.cause
    and @day_off_shift == other.day_off_shift
    and @taken_day_shift == other.taken_day_shift
    and @move == other.move
    and @exception == other.exception
}

// Decides what becomes of a slot. A skip can catch it on its own day, or on either that it
// shifts to, so that "never in August" is true of what's listed as well as of what was planned.
pub fn settle(
  slot: Slot,
  rule: DayOffRule,
  clearance: Clearance,
  exceptions: [Exception],
  calendar: Calendar,
) -> Entry {
  proved require clearance.fits(calendar)
  spec is_moved = any made in exceptions { made.moves(slot) }
  claim result.slot == slot
  claim if slot.is_vacant() and not is_moved { result.landing() is none }
  claim if slot.cause is :orphaned(_) { result.landing() is none }
  claim if result.exception is some(made) { exceptions.has(made) }

  // The exception that's blamed really moves this date, or rules out the day that it had got to.
  claim if result.exception is some(made) {
    if result.move is some(move) {
      made == :moved(move) or made == :skip(move.to)
    } else {
      made.rules_out(result.cleared_day())
    }
  }

  // A move or a shift is only told of if it's this date's own.
  claim (result.move is not none) == is_moved
  claim if result.move is some(move) {
    any made in exceptions { made == :moved(move) and made.moves(slot) }
  }

  claim result.day_off_shift == :stays or result.day_off_shift == rule.shift(slot.day, calendar)
  claim result.taken_day_shift == :stays
    or result.taken_day_shift
      == clearance.shift(result.shifted_day(), rule.stays_in_month, calendar)

  // Any other date goes where the choices for days off send it, and from there, where the choice
  // for taken days does. It's only dropped if they drop it, or if an exception rules out one of its
  // three days.
  claim if not slot.is_vacant() and not is_moved {
    if is_ruled_out(slot.day, exceptions) {
      result.landing() is none and result.exception is not none
    } else {
      result.day_off_shift == rule.shift(slot.day, calendar) and match result.day_off_shift {
        :stays => result.goes_on_from(slot.day, rule, clearance, exceptions, calendar)
        :moved(day) | :turned(day, _) if is_ruled_out(day, exceptions) => result.landing() is none
        :moved(day) | :turned(day, _) =>
          result.goes_on_from(day, rule, clearance, exceptions, calendar)
        :canceled | :stranded | :shut_in => result.landing() is none
      }
    }
  }

  // Unless a date was placed by hand, it's never on a day that the person said to avoid.
  claim if result.exception is none and result.landing() is some(day) {
    (every made in exceptions { not made.rules_out(day) })
      and not clearance.taken.has(day)
      and (if calendar.is_holiday(day) { rule.on_holiday == :keep })
      and (if calendar.is_weekend(day) { rule.on_weekend == :keep })
  }

  claim if rule.stays_in_month { result.is_in_month_or_moved(exceptions) }

  // A date with nothing against it stays where the pattern put it.
  claim if not slot.is_vacant()
      and calendar.is_working(slot.day)
      and not clearance.taken.has(slot.day)
      and not is_moved
      and (every made in exceptions { not made.rules_out(slot.day) }) {
    result.landing() == slot.day
  }

  // Whatever the days off, the taken days and the choices for them, a moved date is where it was
  // last put.
  claim result.is_where_last_put(exceptions)
  claim result.follows(exceptions)

  placed = moved(slot, exceptions) else return shifted(slot, rule, clearance, exceptions, calendar)

  // No skip catches a moved date on the way, and its shifts only tell where it would have fallen.
  unmoved = shifted(slot, rule, clearance, [], calendar)
  Entry { ..placed, day_off_shift: unmoved.day_off_shift, taken_day_shift: unmoved.taken_day_shift }
}

// Takes a slot through both of its shifts, unless one of `skips` catches it on the way.
fn shifted(
  slot: Slot,
  rule: DayOffRule,
  clearance: Clearance,
  skips: [Exception],
  calendar: Calendar,
) -> Entry {
  proved require clearance.fits(calendar)

  if slot.is_vacant() { return Entry { slot } }
  var entry = Entry { slot, exception: skipping(slot.day, skips) }
  if entry.exception is not none { return entry }

  entry.day_off_shift = rule.shift(slot.day, calendar)
  day = entry.day_off_shift.applied_to(slot.day) else return entry
  if entry.day_off_shift != :stays { entry.exception = skipping(day, skips) }
  if entry.exception is not none { return entry }

  entry.taken_day_shift = clearance.shift(day, rule.stays_in_month, calendar)
  if entry.taken_day_shift is :moved(free) | :turned(free, _) {
    entry.exception = skipping(free, skips)
  }

  entry
}

// Whether it goes where the choice for taken days sends it, from the day that days off left it on.
spec fn Entry.goes_on_from(
  self,
  day: Day,
  rule: DayOffRule,
  clearance: Clearance,
  exceptions: [Exception],
  calendar: Calendar,
) -> Bool {
  clearance.fits(calendar)
    and @taken_day_shift == clearance.shift(day, rule.stays_in_month, calendar)
    and match @taken_day_shift {
      :stays => @landing() == day
      :moved(free) | :turned(free, _) if is_ruled_out(free, exceptions) => @landing() is none
      :moved(free) | :turned(free, _) => @landing() == free
      :canceled | :stranded | :shut_in => @landing() is none
    }
}

// Whether it ends up in the month of its planned day, or else on the To day of a move that holds
// it. An added date is planned on the day that was given.
pub spec fn Entry.is_in_month_or_moved(self, exceptions: [Exception]) -> Bool {
  day = @landing() else return true
  month_of(day) == month_of(@slot.day)
    or any made in exceptions { made.moves(@slot) and made.places() == day }
}

// If any moves hold its date, it's on the last one's To day, unless that has been skipped since.
pub spec fn Entry.is_where_last_put(self, exceptions: [Exception]) -> Bool {
  if exceptions.find_last_where(it => it.moves(@slot)) is some(at)
      and exceptions[at] is :moved(move) {
    if exceptions[at..].has(:skip(move.to)) {
      @landing() is none
    } else {
      @landing() is some(day) and day == move.to.day_number()
    }
  }
}

// Whether it has the move and the landing that come of making these exceptions in turn.
pub spec fn Entry.follows(self, exceptions: [Exception]) -> Bool {
  @move == last_move(@slot, exceptions)
    and (if @slot.cause is :orphaned(_) { @landing() is none })
    and match placement(@slot, exceptions) {
      :unmoved => @move is none
      :put(to) => @landing() is some(day) and day == to.day_number()
      :dropped => @landing() is none
    }
}

spec fn is_ruled_out(day: Day, exceptions: [Exception]) -> Bool {
  any made in exceptions { made.rules_out(day) }
}

// A change of moves that leaves a date's placement alone leaves it on the day that it was on.
pub proof fn other_moves_change_nothing(
  slot: Slot,
  rule: DayOffRule,
  clearance: Clearance,
  before: [Exception],
  after: [Exception],
  calendar: Calendar,
) {
  require clearance.fits(calendar)
  require placement(slot, after) == placement(slot, before)
  require every made: Exception { made is :moved(_) or after.has(made) == before.has(made) }
  claim if settle(slot, rule, clearance, before, calendar) returns was
      and settle(slot, rule, clearance, after, calendar) returns now {
    now.landing() == was.landing()
  }
}

// Decides what becomes of the date that an exception adds, if it adds one.
pub fn settle_added(made: Exception, exceptions: [Exception]) -> Entry? {
  claim (result is not none) == (made is :extra(_) | :extra_again(_, _))
  claim if result is some(entry) {
    made.added_slot() == entry.slot and entry.slot.cause == :added
  }

  // It's on the day that was given, whatever else is ruled out, until it's moved.
  claim if result is some(entry) and made is :extra(date) | :extra_again(date, _) {
    if exceptions.any(it => it.moves(entry.slot)) {
      entry.is_where_last_put(exceptions)
    } else {
      entry.move is none and entry.landing() is some(day) and day == date.day_number()
    }
  }

  claim if result is some(entry) { entry.follows(exceptions) }
  claim if result is some(entry) { entry.is_in_month_or_moved(exceptions) }

  slot = try made.added_slot()
  moved(slot, exceptions) else Entry { slot, exception: made }
}

// Exceptions are in the order that they were made, and only a later skip reaches a moved date.
fn moved(slot: Slot, exceptions: [Exception]) -> Entry? {
  at = exceptions.find_last_where(it => it.moves(slot)) else {
    proof stays_unmoved(slot, exceptions)
    return none
  }

  :moved(move) = exceptions[at] else panic("only a move moves")
  proof last_move_decides(slot, exceptions, at, move)
  skip = Exception.skip(move.to)
  Entry { slot, move, exception: if exceptions[at..].has(skip) { skip } else { exceptions[at] } }
}

fn skipping(day: Day, exceptions: [Exception]) -> Exception? {
  exceptions.first_where(it => it.rules_out(day))
}
