// What the moves do to a date, for the claims about them. None of this is built into the page.
import ./days { PlanDate }
import ./exception { Exception, Move }
import ./slot { Slot }

// A date is dropped if it's moved, and the day that it was put on is then skipped.
pub type Placement = unmoved | put(PlanDate) | dropped

// Follows a slot's date through the exceptions, in the order that they were made.
pub spec fn placement(slot: Slot, exceptions: [Exception]) -> Placement {
  last = exceptions.last() else return :unmoved
  if last is :moved(move) and last.moves(slot) { return :put(move.to) }
  earlier = placement(slot, exceptions[..exceptions.size - 1])
  if earlier is :put(to) and last == :skip(to) { :dropped } else { earlier }
}

pub spec fn last_move(slot: Slot, exceptions: [Exception]) -> Move? {
  last = exceptions.last() else return none
  if last is :moved(move) and last.moves(slot) { return move }
  last_move(slot, exceptions[..exceptions.size - 1])
}

pub proof fn stays_unmoved(slot: Slot, exceptions: [Exception]) {
  require every made in exceptions { not made.moves(slot) }
  claim placement(slot, exceptions) == :unmoved and last_move(slot, exceptions) is none

  if not exceptions.is_empty() { stays_unmoved(slot, exceptions[..exceptions.size - 1]) }
}

pub proof fn last_move_decides(slot: Slot, exceptions: [Exception], at: Int, move: Move) {
  require 0 <= at < exceptions.size
    and exceptions[at] == :moved(move)
    and exceptions[at].moves(slot)
  require every later in at + 1..exceptions.size { not exceptions[later].moves(slot) }
  claim last_move(slot, exceptions) == move
  claim placement(slot, exceptions)
    == (if exceptions[at..].has(:skip(move.to)) { :dropped } else { :put(move.to) })

  if at < exceptions.size - 1 {
    last_move_decides(slot, exceptions[..exceptions.size - 1], at, move)
  }
}

// New moves to one day put the dates that they hold there, and leave the rest as they were.
pub proof fn new_moves_decide(slot: Slot, older: [Exception], moves: [Exception], to: PlanDate) {
  require every made in moves { made is :moved(move) and move.to == to }
  claim placement(slot, older + moves)
    == (if any made in moves { made.moves(slot) } { :put(to) } else { placement(slot, older) })

  if not moves.is_empty() { new_moves_decide(slot, older, moves[..moves.size - 1], to) }
}
