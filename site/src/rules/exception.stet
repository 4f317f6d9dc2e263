// The exceptions that a person makes to a series by hand.
import json { Json }
import time
import ./days { Day, PlanDate, month_of }
import ./hold { Hold }
import ./slot { Slot }

pub type Exception =
  | skip(PlanDate)
  | pause(first: PlanDate, last: PlanDate)
  | skip_month(time.Month)              // In every year.
  | move(from: PlanDate, to: PlanDate)  // As it's entered. A plan keeps it as `moved`.
  | moved(Move)
  | extra(PlanDate)

pub Exception is Json

// A move belongs to the dates that it holds, wherever they'd now fall. `from` is only its label.
pub data Move { from: PlanDate, to: PlanDate, holds: List<Hold> }
pub Move is Json

pub fn Exception.rules_out(self, day: Day) -> Bool {
  match self {
    :skip(date) => date.day_number() == day
    :pause(first, last) => first.day_number() <= day <= last.day_number()
    :skip_month(month) => month_of(day).month == month
    :move(_, _) | :moved(_) | :extra(_) => false
  }
}

pub fn Exception.moves(self, slot: Slot) -> Bool {
  self is :moved(move) and move.holds.any(hold => hold.is_on(slot))
}

// The day that this puts a date on, which is then used just as it was given.
pub fn Exception.places(self) -> Day? {
  match self {
    :moved(move) => move.to.day_number()
    :extra(date) => date.day_number()
    else => none
  }
}

// Whether this repeats an older exception, or is a change of mind about it.
pub fn Exception.replaces(self, older: Exception) -> Bool {
  match (self, older) {
    (:skip(date), :extra(other) | :moved(Move { from: other, .. })) => date == other
    (:moved(move), :skip(other) | :moved(Move { from: other, .. })) => move.from == other
    else => self == older
  }
}
