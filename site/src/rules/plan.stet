// Everything that a person has set up, and the dates that follow from it.
import json { Json }
import ./calendar { Calendar }
import ./office { Office }
import ./schedule { Schedule }
import ./series { Color, Series }

pub type Plan { pub office: Office, pub readonly series: List<Series> }
  claim is_sound(@series)

pub Plan is Json

pub fn Plan.new() -> Plan { Plan { office: Office {}, series: [] } }

// No two series share an id, and none hangs on itself or on one that's gone, however indirectly.
fn is_sound(all: [Series]) -> Bool {
  all.all(
    series => all.count(other => other.id == series.id) == 1 and lineage(all, series.id) is not none
  )
}

// Lists this id, its parent's and so on, or returns none if they never come to a pattern.
fn lineage(all: [Series], id: Int) -> List<Int>? {
  var ids = List<Int>(), next = id
  for _ in all {
    ids.push(next)
    series = try all.first_where(it => it.id == next)
    next = series.link?.parent else return ids
  }

  none
}

pub fn Plan.find(self, id: Int) -> Series? { @series.first_where(it => it.id == id) }

// Whether a series is the other one, or hangs on it through any number of links.
pub fn Plan.descends(self, id: Int, from: Int) -> Bool { (lineage(@series, id) else []).has(from) }

// Adds a series under a new id, and in the color that's least used.
pub fn Plan.add(edit self, series: Series) {
  color = Color.all.min_by(offer => @series.count(it => it.color == offer)) else series.color
  @put(Series { ..series, id: @free_id(), color })
}

fn Plan.free_id(self) -> Int {
  var id = 1
  while @series.any(it => it.id == id) { id += 1 }
  id
}

// Adds a series, or replaces the one that has its id. Returns false if its link isn't allowed.
pub fn Plan.put(edit self, series: Series) -> ignorable Bool {
  var all = copy @series
  at = all.find_where(it => it.id == series.id) else return @adopt(all + [series])
  is_replanned = series.pattern != all[at].pattern or series.link != all[at].link
  before = copy self
  all[at] = series
  if not @adopt(all) { return false }
  if is_replanned { @carry_moves(before, series.id) }
  true
}

// Follows each moved date through an edit of one series' pattern or count.
fn Plan.carry_moves(edit self, before: Plan, edited: Int) {
  affected = @series.filter(it => it.has_moves() and @descends(it.id, edited)).map(it => it.id)
  if affected.is_empty() { return }
  calendar = @office.calendar()
  earlier = work_out(before.with_ancestors(affected), calendar)
  var done = Map<Int, Schedule>()
  var family = @with_ancestors(affected)
  for edit series in family {
    done[series.id] = series.schedule(done, calendar)
    if not affected.has(series.id) { continue }
    if series.carry_moves(earlier[series.id], done[series.id], series.id == edited) {
      done[series.id] = series.schedule(done, calendar)
    }
  }

  _ = @adopt(@series.map(series => family.first_where(it => it.id == series.id) else series))
}

// Removes a series, along with all that hang on it.
pub fn Plan.remove(edit self, id: Int) {
  _ = @adopt(@series.filter(it => not @descends(it.id, id)))
}

fn Plan.adopt(edit self, take all: List<Series>) -> Bool {
  if not is_sound(all) { return false }
  @series = all
  true
}

// Works out every series, by its id, from its start to the end of the century. The page shows a
// slice of that, so a date can't depend on which year is in view.
pub fn Plan.schedules(self, calendar: Calendar) -> Map<Int, Schedule> {
  work_out(@parents_first(), calendar)
}

// Works out one series, and only those that it hangs on.
pub fn Plan.schedule(self, id: Int) -> Schedule {
  var done = work_out(@with_ancestors([id]), @office.calendar())
  done.swap_remove(id) else panic("the plan has no such series")
}

pub fn Plan.parents_first(self) -> List<Series> {
  @series.sorted_by(it => (lineage(@series, it.id) else []).size)
}

fn Plan.with_ancestors(self, ids: [Int]) -> List<Series> {
  @parents_first().filter(series => ids.any(id => @descends(id, series.id)))
}

fn work_out(parents_first: [Series], calendar: Calendar) -> Map<Int, Schedule> {
  var done = Map<Int, Schedule>()
  for series in parents_first { done[series.id] = series.schedule(done, calendar) }
  done
}
