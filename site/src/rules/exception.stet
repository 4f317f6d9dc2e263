// The exceptions that a person makes to a series by hand.
import json { Json }
import time
import ./days { Day, PlanDate, month_of }

pub type Exception =
  | skip(PlanDate)
  | pause(first: PlanDate, last: PlanDate)
  | skip_month(time.Month)  // In every year.
  | move(from: PlanDate, to: PlanDate)
  | extra(PlanDate)

pub Exception is Json

pub fn Exception.rules_out(self, day: Day) -> Bool {
  match self {
    :skip(date) => date.day_number() == day
    :pause(first, last) => first.day_number() <= day <= last.day_number()
    :skip_month(month) => month_of(day).month == month
    :move(_, _) | :extra(_) => false
  }
}

fn Exception.moves(self, day: Day) -> Bool { self is :move(from, _) and from.day_number() == day }

// The day that this puts a date on, which is then used just as it was given.
pub fn Exception.places(self) -> Day? {
  match self {
    :move(_, date) | :extra(date) => date.day_number()
    else => none
  }
}

// Whether this repeats an older exception, or is a change of mind about it.
pub fn Exception.replaces(self, older: Exception) -> Bool {
  match (self, older) {
    (:skip(date), :extra(other) | :move(other, _)) => date == other
    (:move(date, _), :skip(other) | :move(other, _)) => date == other
    else => self == older
  }
}

// Finds the exception that takes a date off this day. A move is the more particular, so it wins.
pub fn taking(day: Day, exceptions: [Exception]) -> Exception? {
  claim if result is some(found) {
    exceptions.has(found) and (found.moves(day) or found.rules_out(day))
  }

  claim if result is none {
    every other in exceptions { not other.moves(day) and not other.rules_out(day) }
  }

  if exceptions.first_where(it => it.moves(day)) is some(move) { return move }
  exceptions.first_where(it => it.rules_out(day))
}
