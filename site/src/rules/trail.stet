// Remembers the moves under each of the clauses that a run of edits has passed through. An edit can
// make two dates into one, and `Move.made_for` only parts them again if they're the move's own.
// move_edits.stet says when each is used.
import json { Json }
import ./exception { Exception }
import ./link { Link }
import ./office { Office }
import ./pattern { Pattern }
import ./series { Series }

pub data Clauses { pattern: Pattern, link: Link? }
pub Clauses is Json

// The weekdays and the month don't count while the unit hides them.
pub fn Clauses.of(series: Series) -> Clauses {
  var pattern = Pattern { ..series.pattern, freed_numbers: [] }
  if pattern.unit != :week { pattern.weekdays = [] }
  if pattern.unit != :year { pattern.month = 1 }
  Clauses { pattern, link: series.link }
}

// A run is of one series, under the same days off, and a new series or any change of exceptions
// ends it.
pub data Trail { edited: Int, office: Office, stops: Map<Clauses, Stop> = Map() }

pub Trail is Json

// The exceptions of each series whose moves the edits can reach, by its id.
pub type Stop = Map<Int, List<Exception>>

// Earlier plans didn't save what a move was made for. The nearest to that is what it had when the
// run began, and every stop needs the same record, or going back to one would lose it.
pub fn Trail.recall_moves(edit self, edit series: Series) {
  first = copy (@stops.values().first()?.get(series.id) else return)
  for at, edit made in series.exceptions {
    if edit made is :moved(move) and move.made_for.is_empty() and not move.holds.is_empty() {
      some(:moved(oldest)) = first.get(at) else continue
      move.made_for = oldest.own_dates() + move.own_dates()
      for _, edit stop in @stops {
        if edit stop.get(series.id) is some(then) and edit then.get(at) is some(:moved(same)) {
          same.made_for = move.made_for
        }
      }
    }
  }
}
