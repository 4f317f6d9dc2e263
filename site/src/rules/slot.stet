import ./date_id { DateId }
import ./days { Day }
import ./position { Position }

// A day that a series asks for, before any day off or exception has had its say.
pub data Slot {
  id: DateId,
  day: Day,
  cause: Cause,
  is_silent: Bool = false,  // It's a gap that needs no reason of its own, and is kept for its id.
}

pub type Cause =
  | beat  // A daily or weekly pattern falls here.
  | found(Position)
  | clamped(Position)
  | missing(Position)    // The month has no such day. The slot is where the count ran out.
  | out_of_bounds        // It's before the pattern's start or after its end, but a move holds it.
  | added                // It's an extra date, which was added by hand.
  | counted(from: Day)   // It's counted from a date of the series that this one hangs on.
  | orphaned(from: Day)  // It would be, but that date was skipped.
  | out_of_reach         // The count found too few days. The slot is where it began.

// A vacant slot only becomes a date if a move holds it. It's kept so that the gap can be explained.
pub fn Slot.is_vacant(self) -> Bool {
  @cause is :missing(_) | :out_of_bounds | :orphaned(_) | :out_of_reach
}
