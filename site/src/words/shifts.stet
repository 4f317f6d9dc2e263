// The words for a shift, in the menus, the readback and the reasons. Both kinds read alike, apart
// from the day that they look for.
import ../rules/days { Day, month_of }
import ../rules/entry { Entry }
import ../rules/shift { Response }
import ./phrases { month_and_year, month_name, short_date }

pub table ShiftKind | goal: Str     | reach: Str {
  day_off           | "working day" | "two years"
  taken_day         | "free day"    | "reach (two years)"
}

// What a menu calls a choice.
pub fn response_name(kind: ShiftKind, response: Response) -> Text {
  match response {
    :earlier => "shift to the {kind.goal} before"
    :later => "shift to the {kind.goal} after"
    :nearest => "shift to the nearest {kind.goal}"
    :cancel => "cancel it"
    :keep => "keep it there"
  }
}

// What the readback says that a choice does to a date.
pub fn outcome(kind: ShiftKind, response: Response) -> Text {
  match response {
    :earlier => "shifts to the {kind.goal} before"
    :later => "shifts to the {kind.goal} after"
    :nearest => "shifts to the nearest {kind.goal} (the earlier in a tie)"
    :cancel => "is canceled"
    :keep => "stays where it is"
  }
}

// What one of an entry's shifts did, as the end of a sentence that says what was in the way.
pub fn consequence(entry: Entry, kind: ShiftKind, response: Response, year: Int) -> Text? {
  (from, shift) = match kind {
    :day_off => (entry.slot.day, entry.day_off_shift)
    :taken_day => (entry.shifted_day(), entry.taken_day_shift)
  }

  goal = kind.goal
  match shift {
    :stays => none
    :canceled if entry.move is not none => "so it would be canceled"
    :canceled => "so it's canceled"
    :stranded => "and there's no {goal} within {kind.reach} to shift to"
    :moved(to) if response == :nearest =>
      "so it shifts to the nearest {goal}, {short_date(to, year)}"
    :moved(to) => "so it shifts to the {goal} {side(to, from)}, {short_date(to, year)}"
    :turned(to, avoided) =>
      "and the {goal} {side(avoided, to)} is in {month_around(avoided, year)}. "
        + "To stay in its month, it shifts to the {goal} {side(to, avoided)}, {short_date(to, year)}"
    :shut_in => "and it has to stay in {month_around(from, year)}, which has no {goal} to shift to"
  }
}

fn side(day: Day, of: Day) -> Str {
  if day < of { "before" } else { "after" }
}

fn month_around(day: Day, usual_year: Int) -> Text {
  month = month_of(day)
  if month.year == usual_year { month_name(month.month) } else { month_and_year(month) }
}
