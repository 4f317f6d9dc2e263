// The exceptions that a person makes to a series by hand.
import json { Json }
import time
import ./date_id { DateId }
import ./days { Day, PlanDate, month_of }
import ./hold { Hold }
import ./slot { Slot }

// A day can be added again once its added date has been moved away, and the new date then needs a
// number to tell it from that one. Saved plans have `extra` with a date alone, so it stands for
// number 0, and `extra_again` has the others.
pub type Exception =
  | skip(PlanDate)
  | pause(first: PlanDate, last: PlanDate)
  | skip_month(time.Month)              // In every year.
  | move(from: PlanDate, to: PlanDate)  // As it's entered. A plan keeps it as `moved`.
  | moved(Move)
  | extra(PlanDate)
  | extra_again(date: PlanDate, number: Int)

pub Exception is Json

// A move belongs to the dates that it holds, wherever they'd now fall. `from` is what it's known
// by.
pub data Move {
  from: PlanDate,
  to: PlanDate,
  holds: List<Hold>,
  made_for: List<List<DateId>> = [],  // The dates that it took, and then each time it was moved on.
}

pub Move is Json

// A move with no record, such as one from a day that had no date, counts as made for those that it
// has.
pub fn Move.own_dates(self) -> List<List<DateId>> {
  if @made_for.is_empty() { [@holds.map(it => it.id)] } else { @made_for }
}

// What's left of it with only these of its holds. It's no longer made for the others' dates.
pub fn Move.keeping(self, holds: [Hold]) -> Move {
  claim result.to == @to and result.holds == holds

  dropped = @holds.filter(it => not holds.has(it))
  rest = @made_for.map(ids => ids.filter(id => not dropped.any(it => it.id.is_akin_to(id))))
  Move { ..self, holds, made_for: rest.filter(it => not it.is_empty()) }
}

pub fn Exception.rules_out(self, day: Day) -> Bool {
  match self {
    :skip(date) => date.day_number() == day
    :pause(first, last) => first.day_number() <= day <= last.day_number()
    :skip_month(month) => month_of(day).month == month
    :move(_, _) | :moved(_) | :extra(_) | :extra_again(_, _) => false
  }
}

// The claims on skipping rely on `rules_out`, so this says what it means in dates.
pub proof fn exceptions_cover_their_dates(made: Exception, date: time.Date) {
  claim made.rules_out(date.day_number()) == match made {
    :skip(skipped) => date == skipped
    :pause(first, last) => first <= date and date <= last
    :skip_month(month) => date.month == month
    else => false
  }
}

pub fn Exception.moves(self, slot: Slot) -> Bool {
  self is :moved(move) and move.holds.any(hold => hold.is_on(slot))
}

pub fn Exception.with_holds(self, change: pure fn(Hold) -> List<Hold>) -> Exception {
  :moved(move) = self else return self
  :moved(Move { ..move, holds: move.holds.flat_map(hold => change(hold)) })
}

// The day that this puts a date on, which is then used just as it was given.
pub fn Exception.places(self) -> Day? {
  match self {
    :moved(move) => move.to.day_number()
    :extra(date) | :extra_again(date, _) => date.day_number()
    else => none
  }
}

pub fn Exception.added_slot(self) -> Slot? {
  number = match self {
    :extra(_) => 0
    :extra_again(_, nth) => nth
    else => return none
  }

  day = try @places()
  Slot { id: DateId { origin: :added(day, number) }, day, cause: :added }
}
