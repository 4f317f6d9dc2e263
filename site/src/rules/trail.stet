// Remembers the moves under each of the clauses that a run of edits has passed through. An edit can
// make two dates into one, and `Move.made_for` only parts them again if they're the move's own.
// move_edits.stet says when each is used.
import json { Json }
import ./exception { Exception }
import ./link { Link }
import ./office { Office }
import ./pattern { Pattern }
import ./series { Series }

pub data Clauses { pattern: Pattern, link: Link? }
pub Clauses is Json

// The weekdays and the month don't count while the unit hides them.
pub fn Clauses.of(series: Series) -> Clauses {
  var pattern = Pattern { ..series.pattern, freed_numbers: [] }
  if pattern.unit != :week { pattern.weekdays = [] }
  if pattern.unit != :year { pattern.month = 1 }
  Clauses { pattern, link: series.link }
}

// A run is of one series, under the same days off, and a new series or any change of exceptions
// ends it.
pub data Trail { edited: Int, office: Office, stops: Map<Clauses, Stop> = Map() }

pub Trail is Json

// The exceptions of each series whose moves the edits can reach, by its id.
pub type Stop = Map<Int, List<Exception>>
