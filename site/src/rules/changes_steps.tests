// The changes that changes.tests draws. The plan has three series, of which each hangs on the one
// before, and a fourth that's only there to keep clear of.
import ./calendar { DayKind, Direction }
import ./clearance { ClearRule, TakenResponse }
import ./days { Weekday }
import ./model { Offset, Small, WorkDays }
import ./pattern { Unit }
import ./position { Position, WhenMissing }
import ./shift { DayOffRule }

pub type SeriesId = Int where 1 <= it <= 3

// A day of the winter, one that some date passes through, or one that an earlier step named.
pub type Target = any_day(Offset) | day_of(date: Offset, stage: Small) | again(ago: Small)

// One menu's worth of change to the first series' pattern, or to another's count.
pub type Edit =
  | unit(Unit)
  | interval(Small)
  | weekdays(List<Weekday>)
  | position(is_second: Bool, Position)
  // To a position that gives that day.
  | reword(is_second: Bool, Target, DayKind, is_from_end: Bool)
  | when_missing(WhenMissing)
  | month(Target)
  | start(Offset)
  | end(Offset)
  | count(is_last: Bool, Small, DayKind, Direction)
  | count_kind(is_last: Bool, DayKind)
  | other_parent

pub type Step =
  | move(SeriesId, from: Target, to: Target)
  | skip(SeriesId, Target)
  | add(SeriesId, Target)
  | pause(SeriesId, first: Target, days: Small)
  | skip_month(SeriesId, Target)
  | remove(SeriesId, nth: Offset)
  | save
  | revise(Edit)
  | revert  // Brings back the clauses from before the latest edit.
  | close(first: Offset, days: Small, is_weeks: Bool)
  | reopen
  | work(WorkDays)
  | choose([DayOffRule; 2])
  | keep_clear(SeriesId, Clearing)
  | rival(List<Weekday>)  // Puts the fourth series on these days.

// Whether to keep clear of the first series, the second and the fourth, and how.
pub data Clearing { of: [Bool; 3], on_taken: TakenResponse }

pub const rival = 4

// Leaves out any that would make a loop.
pub fn Clearing.rule_for(self, id: Int) -> ClearRule {
  wanted = [1, 2, rival].filter(other => @of[min(other, 3) - 1])
  ClearRule { others: wanted.filter(other => other < id or other == rival), on_taken: @on_taken }
}
