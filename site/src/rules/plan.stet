// Everything that a person has set up, and the dates that follow from it.
import json { Json }
import ./calendar { Calendar }
import ./clearance { ClearRule }
import ./move_edits { follow_edit }
import ./needs {
  are_faultless, are_sound, faultless_needs_are_sound, ranks, sound_needs_lack_no_source,
}
import ./office { Office }
import ./schedule { Schedule }
import ./series { Color, Series, only_sources_matter }
import ./shift { DayOffRule }
import ./trail { Trail }

pub type Plan {
  pub office: Office,
  pub readonly series: List<Series>,
  internal trail: Trail? = none,
  deleted_ids: List<Int> = [],  // A calendar may still have events that are named after these.
}
  claim is_sound(@series)

pub Plan is Json

pub fn Plan.new() -> Plan { Plan { office: Office {}, series: [] } }

fn is_sound(all: [Series]) -> Bool { all.is_empty() or are_sound(all.map(it => it.needs())) }

// Any plan passes if it has no loop, repeated id or missing series.
pub proof fn faultless_plans_are_sound(all: [Series]) {
  require are_faultless(all.map(it => it.needs()))
  claim is_sound(all)

  faultless_needs_are_sound(all.map(it => it.needs()))
}

spec fn has_unique_ids(all: [Series]) -> Bool {
  every one in all {
    every other in all {
      if one.id == other.id { one == other }
    }
  }
}

proof fn sound_ids_are_unique(all: [Series]) {
  require is_sound(all)
  claim has_unique_ids(all)
}

proof fn sources_are_there(all: [Series], series: Series) {
  require is_sound(all) and all.has(series)
  claim every id: Int {
    if series.has_source(id) {
      any source in all { source.id == id }
    }
  }

  sound_needs_lack_no_source(all.map(it => it.needs()), series.needs())
}

pub fn Plan.find(self, id: Int) -> Series? { @series.first_where(it => it.id == id) }

pub fn Plan.kept_clear_of(self, series: Series) -> List<Series> {
  @series.filter(it => series.keeps_clear.others.has(it.id))
}

// Whether a series is the other one, or hangs on it through any number of links.
internal fn Plan.descends(self, id: Int, from: Int) -> Bool {
  id == from
    or @series.any(it => it.id == id and it.link is some(link) and @descends(link.parent, from))
}

// Lists the series that this one can follow or keep clear of without making a loop.
pub fn Plan.possible_sources(self, id: Int) -> List<Series> {
  var dependents = Set.of([id])
  for series in @sources_first() {
    if series.needs().sources.any(it => dependents.has(it)) { dependents.add(series.id) }
  }

  @series.filter(it => not dependents.has(it.id))
}

// Adds a series under a new id, and in the color that's least used.
pub fn Plan.add(edit self, series: Series) {
  color = Color.all.min_by(offer => @series.count(it => it.color == offer)) else series.color
  @put(Series { ..series, id: @free_id(), color })
}

fn Plan.free_id(self) -> Int {
  var id = 1
  while @series.any(it => it.id == id) or @deleted_ids.has(id) { id += 1 }
  id
}

// Adds a series, or replaces the one that has its id. Returns false if it would depend on itself,
// or on a series that's gone.
pub fn Plan.put(edit self, series: Series) -> ignorable Bool {
  claim @office == old @office

  // A change to anything but its pattern or its link is accepted as given, so it alters no hold.
  // It's only refused if it changes what the series keeps clear of, and that isn't allowed.
  claim if (old @series).find_where(it => it.id == series.id) is some(place)
      and (old @series)[place].pattern == series.pattern
      and (old @series)[place].link == series.link {
    wanted = (old @series).with_item_at(place, series)
    result == is_sound(wanted)
      and @series == (if result { wanted } else { old @series })
      and (if (old @series)[place].keeps_clear.others == series.keeps_clear.others { result })
  }

  var all = copy @series, newer = copy series
  at = all.find_where(it => it.id == series.id) else {
    newer.pattern.number_positions([])
    @trail = none
    return @adopt(all + [newer])
  }

  before = copy self
  older = before.series[at]
  if series.pattern != older.pattern { newer.pattern.number_positions(older.pattern.positions) }
  is_replanned = newer.pattern != older.pattern or newer.link != older.link
  all[at] = newer
  if not @adopt(all) { return false }
  if newer.exceptions != older.exceptions { @trail = none }
  if is_replanned { follow_edit(edit self, before, older, newer) }
  true
}

// Changing what a series keeps clear of, and changing it straight back, leaves the same series and
// days off. The dates follow from those alone.
pub proof fn keeping_clear_changes_back(plan: Plan, at: Size, rule: ClearRule) {
  require at < plan.series.size
  claim if there_and_back(plan, at, Series { ..plan.series[at], keeps_clear: rule }) returns back {
    back.series == plan.series and back.office == plan.office
  }

  proof sound_ids_are_unique(plan.series)
}

// So does changing its choices for days off, as by ticking "Stay in its month" and clearing it.
pub proof fn choices_change_back(plan: Plan, at: Size, rule: DayOffRule) {
  require at < plan.series.size
  claim if there_and_back(plan, at, Series { ..plan.series[at], days_off: rule }) returns back {
    back.series == plan.series and back.office == plan.office
  }
}

fn there_and_back(take plan: Plan, at: Size, edited: Series) -> Plan {
  var changed = plan
  original = copy changed.series[at]
  changed.put(edited)
  changed.put(original)
  changed
}

// Lists the series that hang on this one, through any number of links.
pub fn Plan.followers(self, id: Int) -> List<Series> {
  @series.filter(it => it.id != id and @descends(it.id, id))
}

// Lists the other series that keep clear of any of these.
pub fn Plan.keepers(self, going: [Series]) -> List<Series> {
  @series.filter(it => not going.has(it) and @kept_clear_of(it).any(other => going.has(other)))
}

// Removes `agreed`, and has `keepers` stop keeping clear of them. Does nothing if one of either has
// changed or gone, or if any other series depends on one that would go.
pub fn Plan.remove(edit self, agreed: [Series], keepers: [Series] = []) {
  // No series goes but one that the person agreed to, as it was when they were asked. No other
  // changes, except that one which they were told of stops keeping clear of those.
  claim @series == old @series or every series in old @series {
    agreed.has(series)
      or @series.has(if keepers.has(series) { series.released_from(agreed) } else { series })
  }

  claim @series == old @series or every series in agreed { not @series.has(series) }

  spec rest = (old @series)
    .filter(it => not agreed.has(it))
    .map(it => if keepers.has(it) { it.released_from(agreed) } else { it })
  claim if (agreed + keepers).all(it => (old @series).has(it)) and is_sound(rest) {
    @series == rest
  }

  proof sound_ids_are_unique(@series)
  is_unchanged = agreed.all(it => @series.has(it)) and keepers.all(it => @series.has(it))
  staying = @series
    .filter(it => not agreed.has(it))
    .map(it => if keepers.has(it) { it.released_from(agreed) } else { it })
  if is_unchanged and @adopt(staying) { @deleted_ids += agreed.map(it => it.id) }
}

// Replaces all the series as they're given, with no edit to follow. Returns false if they're
// unsound.
internal fn Plan.adopt(edit self, take all: List<Series>) -> Bool {
  if not is_sound(all) { return false }
  @series = all
  true
}

// Works out every series, by its id, from its start to the end of the century. The page shows a
// slice of that, so a date can't depend on which year is in view.
pub fn Plan.schedules(self, calendar: Calendar) -> Map<Int, Schedule> {
  claim is_worked_out(@series, result, calendar)

  proof sound_ids_are_unique(@series)
  in_order = @sources_first()
  prove has_unique_ids(in_order)
  done = work_out(in_order, calendar)
  proof order_makes_no_difference(in_order, @series, done, calendar)
  done
}

proof fn order_makes_no_difference(
  in_order: [Series],
  all: [Series],
  done: Map<Int, Schedule>,
  calendar: Calendar,
) {
  require is_worked_out(in_order, done, calendar) and every series in all { in_order.has(series) }
  claim is_worked_out(all, done, calendar)
}

// Works out one series, and only those that it depends on.
pub fn Plan.schedule(self, id: Int) -> Schedule {
  // It's the schedule that the page shows.
  claim every all: Map<Int, Schedule> {
    if is_worked_out(@series, all, @office.calendar()) { all.get(id) == result }
  }

  claim if @find(id) is some(series) {
    every entry in result.entries { entry.follows(series.exceptions) }
  }

  proof sound_ids_are_unique(@series)
  var done = work_out(@with_sources([id]), @office.calendar())
  done.swap_remove(id) else panic("the plan has no such series")
}

pub fn Plan.sources_first(self) -> List<Series> {
  claim every series: Series { result.has(series) == @series.has(series) }

  ranked = ranks(@series.map(it => it.needs()))
  @series.sorted_by(it => ranked[it.id])
}

// Lists these series and all that they depend on, in the order to work them out in.
internal fn Plan.with_sources(self, ids: [Int]) -> List<Series> {
  claim every series in result { @series.has(series) }

  in_order = @sources_first()
  var wanted = Set.of(ids)
  for series in reverse in_order {
    if wanted.has(series.id) { wanted.extend(series.needs().sources) }
  }

  in_order.filter(it => wanted.has(it.id))
}

// Whether each series has the schedule that its own clauses give, from those that its sources have.
pub spec fn is_worked_out(
  all: [Series],
  schedules: Map<Int, Schedule>,
  calendar: Calendar,
) -> Bool {
  every series in all {
    schedules.get(series.id) is some(schedule) and series.gives_in(schedule, schedules, calendar)
  }
}

// A series has the same dates in two plans, unless it's among `reached`, which has each series that
// differs and all that depend on those.
pub proof fn only_dependents_change(
  plans: (Plan, Plan),
  schedules: (Map<Int, Schedule>, Map<Int, Schedule>),
  calendar: Calendar,
  reached: [Int],
  series: Series,
) {
  require is_worked_out(plans.0.series, schedules.0, calendar)
  require is_worked_out(plans.1.series, schedules.1, calendar)
  require every one in plans.0.series {
    reached.has(one.id)
      or (plans.1.series.has(one) and every id in reached { not one.has_source(id) })
  }

  require plans.0.series.has(series) and not reached.has(series.id)
  claim schedules.0.get(series.id) == schedules.1.get(series.id)
  decreases ranks(plans.0.series.map(it => it.needs()))[series.id]

  sources_are_there(plans.0.series, series)
  prove every source in plans.0.series {
    if series.has_source(source.id) { schedules.0.get(source.id) == schedules.1.get(source.id) }
  } by {
    only_dependents_change(plans, schedules, calendar, reached, source)
  }

  only_sources_matter(series, schedules.0[series.id], schedules.0, schedules.1, calendar)
}

internal fn work_out(sources_first: [Series], calendar: Calendar) -> Map<Int, Schedule> {
  claim if has_unique_ids(sources_first) { is_worked_out(sources_first, result, calendar) }

  claim every id, schedule in result {
    any series in sources_first {
      series.id == id and every entry in schedule.entries { entry.follows(series.exceptions) }
    }
  }

  // There's only one way to work them out.
  claim every other: Map<Int, Schedule> {
    if is_worked_out(sources_first, other, calendar) {
      every id, schedule in result { other.get(id) == schedule }
    }
  }

  var done = Map<Int, Schedule>()
  for at, series in sources_first {
    invariant every id, schedule in done {
      any earlier in sources_first[..at] {
        earlier.id == id and every entry in schedule.entries { entry.follows(earlier.exceptions) }
      }
    }

    invariant if has_unique_ids(sources_first) {
      is_worked_out(sources_first[..at], done, calendar)
    }

    invariant every other: Map<Int, Schedule> {
      if is_worked_out(sources_first, other, calendar) {
        every id, schedule in done { other.get(id) == schedule }
      }
    }

    spec before = done
    done[series.id] = series.schedule(done, calendar)
    spec worked = done[series.id]
    prove every other: Map<Int, Schedule> {
      if is_worked_out(sources_first, other, calendar) { other.get(series.id) == worked }
    } by {
      only_sources_matter(series, worked, before, other, calendar)
    }

    prove if has_unique_ids(sources_first) and before.has(series.id) {
      before[series.id] == worked
    } by {
      prove sources_first[..at].has(series)
      only_sources_matter(series, worked, before, before, calendar)
    }

    prove if has_unique_ids(sources_first) {
      is_worked_out(sources_first[..=at], done, calendar)
    } by {
      one_more_is_worked_out(sources_first[..=at], before, done, calendar)
    }
  }

  done
}

proof fn one_more_is_worked_out(
  all: [Series],
  before: Map<Int, Schedule>,
  after: Map<Int, Schedule>,
  calendar: Calendar,
) {
  require every id, schedule in before { after.get(id) == schedule }
  require every series in all {
    after.get(series.id) is some(schedule) and series.gives_in(schedule, before, calendar)
  }

  claim is_worked_out(all, after, calendar)

  prove every series in all { series.gives_in(after[series.id], after, calendar) } by {
    only_sources_matter(series, after[series.id], before, after, calendar)
  }
}
