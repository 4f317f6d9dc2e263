// The arrows that lead from where a date was planned to where it went.
import ../rules/days { Day, Span, week_of, weekday_of }
import ../rules/entry { Entry }

// The drawing covers seven columns and six rows, and each day is a square of this size.
const cell = 100

data Point { x: Int, y: Int }

// A curve from one point to another, which is pulled toward a third.
data Arc { from: Point, pull: Point, to: Point }

pub view Arrows(month: Span, entries: [Entry]) {
  <svg class="arrows" viewBox="0 0 700 600" preserveAspectRatio="none" aria-hidden="true">
    for i, arc in entries.filter_map(entry => arc_in(month, entry.slot.day, entry.last_day()))
        key i {
      <path
        class="arrow"
        d="M{arc.from.x} {arc.from.y} Q{arc.pull.x} {arc.pull.y} {arc.to.x} {arc.to.y}"
      />
    }
  </svg>
}

// The page draws this once, for all the arrows to share.
pub view Arrowhead() {
  <svg width="0" height="0" aria-hidden="true">
    <marker
      id="arrowhead"
      viewBox="0 0 10 10"
      refX="7"
      refY="5"
      markerWidth="22"
      markerHeight="22"
      markerUnits="userSpaceOnUse"
      orient="auto"
    >
      <path d="M0 0 L10 5 L0 10 Z"/>
    </marker>
  </svg>
}

// A day of a neighboring month has the blank square that it would fill, if there is one.
fn center(month: Span, day: Day) -> Point? {
  row = week_of(day) - week_of(month.first)
  if row < 0 or week_of(day) > week_of(month.last) { return none }
  Point { x: Int(weekday_of(day)) * cell + cell / 2, y: row * cell + 42 }
}

fn arc_in(month: Span, from: Day, to: Day) -> Arc? {
  if from == to or not (month.has(from) or month.has(to)) { return none }
  (start, end) = (try center(month, from), try center(month, to))
  if start.y == end.y { hop(start, end) } else { crossing(start, end) }
}

// Hops over the tops of the numbers in one week.
fn hop(start: Point, end: Point) -> Arc {
  inset = if end.x > start.x { 16 } else { -16 }
  Arc {
    from: Point { x: start.x + inset, y: start.y - 36 },
    pull: Point { x: (start.x + end.x) / 2, y: start.y - 84 },
    to: Point { x: end.x - inset * 3 / 2, y: end.y - 40 },
  }
}

// Runs along the gap between the weeks, where there are no numbers to cross.
fn crossing(start: Point, end: Point) -> Arc {
  edge = if end.y > start.y { 1 } else { -1 }
  inset = (end.x - start.x).clamp(-24, 24)
  Arc {
    from: Point { x: start.x + inset, y: start.y + edge * 32 },
    pull: Point { x: (3 * start.x + end.x) / 4, y: end.y - edge * 38 },
    to: Point { x: end.x - inset, y: end.y - edge * 44 },
  }
}
