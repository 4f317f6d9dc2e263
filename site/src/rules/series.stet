import json { Json }
import ./calendar { Calendar }
import ./clearance { ClearRule, Clearance }
import ./date_id { DateId }
import ./days { Day }
import ./exception { Exception, Move }
import ./hold { Hold }
import ./link { Link }
import ./needs { Needs }
import ./pattern { Pattern, ids_ignore_days_off }
import ./placement { last_move_decides }
import ./schedule { Schedule }
import ./shift { DayOffRule }
import ./slot { Slot }

pub type Color = green | orange | violet | blue | pink | teal | red | gold
pub Color is Json

// A series follows its link if it has one, and its pattern waits in case the link is taken away.
pub data Series {
  key id: Int,
  name: Text,
  color: Color = :green,
  pattern: Pattern,
  link: Link? = none,
  days_off: DayOffRule = DayOffRule {},
  keeps_clear: ClearRule = ClearRule {},
  exceptions: List<Exception> = [],
}

pub Series is Json

pub fn Series.title(self) -> Text {
  if @name.is_blank() { "Unnamed series" } else { @name.trim() }
}

// With no parent, the series goes back to its own pattern.
pub fn Series.hang_on(edit self, new_parent: Int?) {
  @link = new_parent.map(parent => Link { ..(@link else Link { parent }), parent })
}

pub fn Series.released_from(self, gone: [Series]) -> Series {
  // It stops keeping clear of just those, and nothing else about it changes.
  claim result == Series { ..self, keeps_clear: result.keeps_clear }
  claim result.keeps_clear.on_taken == @keeps_clear.on_taken
  claim every id: Int {
    result.keeps_clear.others.has(id)
      == (@keeps_clear.others.has(id) and gone.all(it => it.id != id))
  }

  var released = copy self
  released.keeps_clear.others.retain(id => not gone.any(it => it.id == id))
  released
}

pub fn Series.needs(self) -> Needs {
  claim result.id == @id
  claim every id: Int { result.sources.has(id) == @has_source(id) }

  parents: List<Int> = if @link is some(link) { [link.parent] } else { [] }
  Needs { id: @id, sources: parents + @keeps_clear.others }
}

pub spec fn Series.has_source(self, id: Int) -> Bool {
  (@link is some(link) and link.parent == id) or @keeps_clear.others.has(id)
}

// `done` has the schedule of any series that this one hangs on or keeps clear of.
pub fn Series.schedule(self, done: Map<Int, Schedule>, calendar: Calendar) -> Schedule {
  claim @gives_in(result, done, calendar)
  claim every entry in result.entries { entry.follows(@exceptions) }

  slots = match @link {
    some(link) => link.slots(done.get(link.parent) else panic("parents come first"), calendar)
    none => @own_slots(calendar)
  }

  prove every id: DateId {
    if @has_date(id, @parent_in(done)) and @holds(id) {
      any slot in slots { slot.id == id and slot.cause is not :orphaned(_) }
    }
  }

  clearance = Clearance(@keeps_clear.on_taken, taken_by(@others_in(done)), calendar)
  Schedule(slots, @days_off, clearance, @exceptions, calendar)
}

// The dates of each series that it keeps clear of.
pub fn Series.others_in(self, all: Map<Int, Schedule>) -> List<List<Day>?> {
  @keeps_clear.others.map(id => all.get(id)?.dates)
}

fn taken_by(others: [List<Day>?]) -> List<Day> {
  claim every dates in others { dates is not none }
  claim every day: Day { result.has(day) == is_taken(day, others) }

  others.flat_map(dates => dates else panic("the series to keep clear of come first"))
}

spec fn is_taken(day: Day, others: [List<Day>?]) -> Bool {
  any other in others { other is some(dates) and dates.has(day) }
}

pub spec fn Series.parent_in(self, all: Map<Int, Schedule>) -> Schedule? {
  if @link is some(link) { all.get(link.parent) } else { none }
}

// Whether its clauses give this schedule, from those that its sources have in `all`.
pub spec fn Series.gives_in(
  self,
  schedule: Schedule,
  all: Map<Int, Schedule>,
  calendar: Calendar,
) -> Bool {
  (every id: Int {
    if @has_source(id) { all.has(id) }
  }) and @gives(schedule, @parent_in(all), @others_in(all), calendar)
}

// Whether its clashes are just the days that it shares with a series that it keeps clear of, and an
// exception put a date on each.
pub spec fn Series.clashes_only_by_hand(self, all: Map<Int, Schedule>) -> Bool {
  own = all.get(@id) else return false
  every day: Day {
    is_shared = own.dates.has(day)
      and any other in @keeps_clear.others { all[other].dates.has(day) }
    own.clashes.has(day) == is_shared and if is_shared { @exceptions.any(it => it.places() == day) }
  }
}

pub proof fn clashes_are_by_hand(series: Series, all: Map<Int, Schedule>, calendar: Calendar) {
  require all.get(series.id) is some(own) and series.gives_in(own, all, calendar)
  claim series.clashes_only_by_hand(all)

  prove series.honors_taken_days(all[series.id], series.others_in(all))
}

pub spec fn Series.stays_in_months(self, schedule: Schedule) -> Bool {
  if @days_off.stays_in_month {
    every entry in schedule.entries { entry.is_in_month_or_moved(@exceptions) }
  }
}

pub proof fn dates_stay_in_months(series: Series, all: Map<Int, Schedule>, calendar: Calendar) {
  require all.get(series.id) is some(own) and series.gives_in(own, all, calendar)
  claim series.stays_in_months(all[series.id])
}

// A series' schedule goes by those of its sources, and by no other.
pub proof fn only_sources_matter(
  series: Series,
  schedule: Schedule,
  one: Map<Int, Schedule>,
  two: Map<Int, Schedule>,
  calendar: Calendar,
) {
  require series.gives_in(schedule, one, calendar)
  require every id: Int {
    if series.has_source(id) { one.get(id) == two.get(id) }
  }

  claim series.gives_in(schedule, two, calendar)
  claim every other: Schedule {
    if series.gives_in(other, two, calendar) { other == schedule }
  }

  prove series.others_in(one) == series.others_in(two)
}

// Whether a schedule has just the slots of this series' pattern, or of its count from `parent`,
// settled by its own choices and exceptions. The claims of the functions here say what those are.
pub spec fn Series.gives(
  self,
  schedule: Schedule,
  parent: Schedule?,
  others: [List<Day>?],
  calendar: Calendar,
) -> Bool {
  opaque

  clearance = Clearance(@keeps_clear.on_taken, taken_by(others), calendar)
  @honors_moves(schedule, parent)
    and @honors_taken_days(schedule, others)
    and @stays_in_months(schedule)
    and match @link {
      some(link) => parent is some(above)
        and schedule
          == Schedule(link.slots(above, calendar), @days_off, clearance, @exceptions, calendar)
      none =>
        schedule == Schedule(@own_slots(calendar), @days_off, clearance, @exceptions, calendar)
    }
}

// Whether its clashes are just its dates on taken days, and an exception put a date on each.
spec fn Series.honors_taken_days(self, schedule: Schedule, others: [List<Day>?]) -> Bool {
  every day: Day {
    schedule.clashes.has(day) == (schedule.dates.has(day) and is_taken(day, others))
      and if schedule.clashes.has(day) { @exceptions.any(it => it.places() == day) }
  }
}

// Whether each date that a move holds has an entry, and each entry goes by the moves.
spec fn Series.honors_moves(self, schedule: Schedule, parent: Schedule?) -> Bool {
  (every entry in schedule.entries { entry.follows(@exceptions) }) and every id: DateId {
    if @has_date(id, parent) and @holds(id) {
      any entry in schedule.entries { entry.slot.id == id and entry.slot.cause is not :orphaned(_) }
    }
  }
}

spec fn Series.holds(self, id: DateId) -> Bool {
  any made in @exceptions {
    made is :moved(move) and any hold in move.holds { hold.id == id and hold.is_active() }
  }
}

// A date that was moved is listed where it was last put. Nothing here limits the calendar, the
// taken days or the choices for them, and a counted date only needs its parent's date to be listed
// somewhere.
pub proof fn moved_dates_outlast_days_off(
  series: Series,
  schedule: Schedule,
  parent: Schedule?,
  others: [List<Day>?],
  calendar: Calendar,
  at: Size,
  move: Move,
  hold: Hold,
) {
  require series.gives(schedule, parent, others, calendar) and series.has_date(hold.id, parent)
  require at < series.exceptions.size and series.exceptions[at] == :moved(move)
  require move.holds.has(hold) and hold.is_active()
  require every later in series.exceptions[at + 1..] {
    later != :skip(move.to)
      and not (later is :moved(other) and other.holds.any(it => it.id == hold.id))
  }

  claim schedule.dates.has(move.to.day_number())

  prove every entry in schedule.entries {
    if entry.slot.id == hold.id and entry.slot.cause is not :orphaned(_) {
      entry.landing() is some(day) and day == move.to.day_number()
    }
  } by {
    last_move_decides(entry.slot, series.exceptions, at, move)
  }
}

// Whether its pattern asks for this date, or its parent lists the one that it's counted from.
spec fn Series.has_date(self, id: DateId, parent: Schedule?) -> Bool {
  link = @link else return @pattern.asks_for(id)
  parent is some(above) and any entry in above.entries {
    entry.landing() is not none and entry.slot.id.counted_by(link) == id
  }
}

fn Series.own_slots(self, calendar: Calendar) -> List<Slot> {
  // These are the pattern's slots, and those past its ends that a move holds.
  claim every slot: Slot {
    result.has(slot)
      == (@pattern.slots(calendar).has(slot)
        or (@pattern.overhang(calendar).has(slot) and @moves(slot)))
  }

  claim every id: DateId {
    if @pattern.asks_for(id) and @holds(id) {
      any slot in result { slot.id == id and slot.cause is not :orphaned(_) }
    }
  }

  (within, outside) = (@pattern.slots(calendar), @pattern.overhang(calendar))
  prove every id: DateId {
    if @pattern.asks_for(id) {
      within.any(it => it.id == id) or outside.any(it => it.id == id)
    }
  } by {
    ids_ignore_days_off(@pattern, calendar, id)
  }

  within + outside.filter(it => @moves(it))
}

fn Series.moves(self, slot: Slot) -> Bool { @exceptions.any(it => it.moves(slot)) }

pub fn Series.has_moves(self) -> Bool { @exceptions.any(it => it is :moved(_)) }

pub fn Series.change_holds(edit self, change: pure fn(Hold) -> List<Hold>) {
  @exceptions = @exceptions.map(made => made.with_holds(hold => change(hold)))
}

pub fn Series.remove_exception(edit self, made: Exception) { @exceptions.retain(it => it != made) }
