// Follows each date through a run of changes, in the rules and in a slow model. The plan has three
// series, of which each hangs on the one before, and a fourth that's only there to keep clear of.
import json
import time { Date, YearMonth }
import ../words/phrases { listed, plain_date }
import ../words/readback { small_print }
import ./calendar { DayKind, Direction }
import ./clearance { ClearRule, TakenResponse }
import ./days { Weekday }
import ./entry { Entry }
import ./exception { Exception }
import ./fixtures { change, dates_of, reloaded }
import ./link { Link }
import ./model { Case, Offset, Small, WorkDays, plus, winter }
import ./moves { add_exception }
import ./office { Office }
import ./pattern { Pattern, Unit }
import ./plan { Plan }
import ./position { Position, WhenMissing }
import ./series { Series }
import ./shift { DayOffRule }

type SeriesId = Int where 1 <= it <= 3

// A day of the winter, one that some date passes through, or one that an earlier step named.
type Target = any_day(Offset) | day_of(date: Offset, stage: Small) | again(ago: Small)

// One menu's worth of change to the first series' pattern, or to another's count.
type Edit =
  | unit(Unit)
  | interval(Small)
  | weekdays(List<Weekday>)
  | position(is_second: Bool, Position)
  // To a position that gives that day.
  | reword(is_second: Bool, Target, DayKind, is_from_end: Bool)
  | when_missing(WhenMissing)
  | month(Target)
  | start(Offset)
  | end(Offset)
  | count(is_last: Bool, Small, DayKind, Direction)
  | count_kind(is_last: Bool, DayKind)
  | other_parent

type Step =
  | move(SeriesId, from: Target, to: Target)
  | skip(SeriesId, Target)
  | add(SeriesId, Target)
  | pause(SeriesId, first: Target, days: Small)
  | skip_month(SeriesId, Target)
  | remove(SeriesId, nth: Offset)
  | save
  | revise(Edit)
  | revert  // Brings back the clauses from before the latest edit.
  | close(first: Offset, days: Small, is_weeks: Bool)
  | reopen
  | work(WorkDays)
  | choose([DayOffRule; 2])
  | keep_clear(SeriesId, Clearing)
  | rival(List<Weekday>)  // Puts the fourth series on these days.

// Whether to keep clear of the first series, the second and the fourth, and how.
data Clearing { of: [Bool; 3], on_taken: TakenResponse }

const rival = 4

// Leaves out any that would make a loop.
fn Clearing.rule_for(self, id: Int) -> ClearRule {
  wanted = [1, 2, rival].filter(other => @of[min(other, 3) - 1])
  ClearRule { others: wanted.filter(other => other < id or other == rival), on_taken: @on_taken }
}

type Steps = List<Step> where it.size <= 16

// A date has the same name as the one that it's counted from.
type Name = on(Date) | in_month(YearMonth, Position) | added(series: Int, day: Date, number: Int)

// A date of one series, by its name and its count.
type Key = (Name, Link?)

// Where a date was moved to. `from` is the day that it was first taken from, and `made` tells when.
data Put {
  series: Int,
  name: Name,
  link: Link?,
  from: Date,
  to: Date,
  made: Int,
  made_for: List<List<Key>>,   // Its move's dates, as it was made and each time it was moved on.
  planned: Date,               // As of the move, or of the latest edit.
  is_unplanned: Bool = false,  // An edit, and not days off, took its day away.
  is_outside: Bool = false,    // That edit was of the start or the end.
  is_skipped: Bool = false,
}

// A date that the clauses ask for. It has no day if its month lacks one between the start and the
// end, and it's lost if the date that it's counted from isn't listed.
data Wish { name: Name, day: Date? = none, is_lost: Bool = false }

// `natural` has the days that it's planned on and shifts to, leaving aside any move.
data Track { name: Name, natural: List<Date> = [], put: Put? = none, landing: Date? = none }

data Model {
  case: Case,
  last: Date,
  links: List<Link?>,  // In the order of the series.
  clear_rules: List<ClearRule> = List.filled(3, ClearRule {}),
  rival_days: List<Weekday> = [:monday, :thursday, :friday],
  puts: List<Put> = [],
  added: Map<(Int, Name), Date> = Map(),
  skipped: Set<(Int, Date)> = Set(),
  pauses: List<(Int, Date, Date)> = [],
  skipped_months: List<(Int, Int)> = [],
  named: List<Date> = [],
  run: Run? = none,
}

// Edits of one series, and the moves as they were under each wording of its clauses.
data Run { series: Int, office: Office, puts: Map<Text, List<Put>> = Map() }

fn Model.rules_out(self, id: Int, day: Date) -> Bool {
  @skipped.has((id, day))
    or @skipped_months.has((id, Int(day.month)))
    or @pauses.any(((owner, first, last)) => owner == id and first <= day and day <= last)
}

fn Model.wishes(self, id: Int) -> List<Wish> {
  if @links[id - 1] is some(link) {
    counter = Case { ..@case, link: (link.count, link.kind, link.direction) }
    return @tracks(link.parent).map(track => Wish {
      name: track.name,
      day: track.landing.map(it => counter.count_from(it)),
      is_lost: track.landing is none,
    })
  }

  start = winter(@case.start)
  within = start.through(@last)
  if @case.unit is :day | :week {
    return within.filter(it => @case.fits(it)).map(day => Wish { name: :on(day), day })
  }

  var found = List<Wish>()
  for month in Set.of(within.map(it => it.year_month())) {
    if not @case.has_turn(month) { continue }
    whole = month.first_day().through(month.last_day())
    for position in @case.numbered_positions() {
      name = Name.in_month(month, position)
      day = whole.first_where(it => @case.is_at(it, position))
      ran_out = if position.is_from_end { month.first_day() } else { month.last_day() }
      if within.has(day else ran_out) {
        found.push(Wish { name, day })
      } else if @holder(id, Wish { name }) is not none {
        found.push(Wish { name })
      }
    }
  }

  found
}

// The count that gives this date, unless it was added to the series itself.
fn Model.link_of(self, id: Int, name: Name) -> Link? {
  if name is :added(owner, _, _) and owner == id { none } else { @links[id - 1] }
}

fn Model.holder(self, id: Int, wish: Wish) -> Put? {
  if wish.is_lost { return none }
  @puts.last_where(put => {
    (put.series, put.name, put.link) == (id, wish.name, @link_of(id, wish.name))
      and (wish.day is not none or not put.is_unplanned)
  })
}

fn Model.listed(self, id: Int) -> List<Date> {
  if id != rival { return @tracks(id).filter_map(it => it.landing) }
  winter(0).through(winter(120)).filter(day => @rival_days.any(it => Int(it) + 1 == day.weekday()))
}

fn Model.tracks(self, id: Int) -> List<Track> {
  (days_off, rule) = (@case.rules[min(id, 2) - 1], @clear_rules[id - 1])
  taken = rule.others.flat_map(other => @listed(other))
  var tracks = @wishes(id).map(wish => {
    (name, put) = (wish.name, @holder(id, wish))
    date = wish.day else return Track { name, put }
    if @rules_out(id, date) and put is none { return Track { name, natural: [date] } }
    shifted = @case.shifted(date, days_off) else return Track { name, put, natural: [date] }
    if @rules_out(id, shifted) and put is none { return Track { name, natural: [date, shifted] } }
    free = if days_off.stays_in_month {
      @case.cleared_in_month(shifted, taken, rule.on_taken)
    } else {
      @case.cleared(shifted, taken, rule.on_taken)
    }

    cleared = free else return Track { name, put, natural: [date, shifted] }
    Track {
      name,
      put,
      natural: [date, shifted, cleared],
      landing: if @rules_out(id, cleared) { none } else { cleared },
    }
  })

  for (owner, name), date in @added {
    if owner != id { continue }
    put = @holder(id, Wish { name, day: date })
    tracks.push(Track { name, put, natural: [date], landing: date })
  }

  for edit track in tracks {
    put = track.put else continue
    track.landing = if put.is_skipped { none } else { put.to }
  }

  tracks
}

fn Model.pick(edit self, id: Int, target: Target) -> Date {
  tracks = @tracks(id).filter(it => not it.natural.is_empty())
  day = match target {
    :day_of(date, stage) if not tracks.is_empty() => {
      track = tracks[date % tracks.size]
      track.natural.get(stage - 1) else (track.landing else winter(date))
    }
    :any_day(offset) | :day_of(offset, _) => winter(offset)
    :again(ago) => @named.get(@named.size - ago) else winter(ago)
  }

  @named.push(day)
  day
}

fn Model.move(edit self, id: Int, from: Date, to: Date) {
  tracks = @tracks(id)
  var taken = tracks.filter(it => it.landing == from)
  if taken.is_empty() {
    @set_skipped(id, from, false)
    taken =
      tracks.filter(it => if it.put is some(put) { put.to == from } else { it.natural.has(from) })
  }

  if taken.is_empty() {
    taken = tracks.filter(it => it.natural.has(from) or it.put?.from == from)
  }

  puts = taken.map(track => Put {
    series: id,
    name: track.name,
    link: @link_of(id, track.name),
    from: track.first_left(from),
    to,
    made: @named.size,
    made_for: @made_for(id, taken.filter(it => it.first_left(from) == track.first_left(from))),
    planned: track.natural.first() else track.put?.planned else panic("a date has a day or a move"),
  })

  @release(id, taken, from)

  // Those that first left the same day make one move.
  @puts += puts.sorted_by(put => puts.find_where(it => it.from == put.from) else 0)
}

fn Track.first_left(self, from: Date) -> Date {
  if @put is some(put) and put.to == from { put.from } else { from }
}

fn Put.key(self) -> Key { (@name, @link) }

fn Put.shares_move(self, other: Put) -> Bool { @made == other.made and @from == other.from }

// What its move is still made for, once these dates have been parted from it.
fn Put.made_for_all_but(self, parted: [Put]) -> List<List<Key>> {
  gone = parted.filter(it => @shares_move(it))
  @made_for
    .map(keys => keys.filter(key => not gone.any(it => is_same_date(it.name, key.0))))
    .filter(keys => not keys.is_empty())
}

// A move is made for these dates, and for any that they were standing in for.
fn Model.made_for(self, id: Int, taken: [Track]) -> List<List<Key>> {
  keys = taken.map(it => (it.name, @link_of(id, it.name)))
  staying = @puts.filter(it => not keys.has(it.key()))
  older = Map.of(taken.filter_map(it => it.put), it => ((it.made, it.from), it)).values()
  older.flat_map(it => it.made_for_all_but(staying)) + [keys]
}

// Forgets these dates' moves, and any move from this day that changes no date.
fn Model.release(edit self, id: Int, freed: [Track], from: Date) {
  names = freed.map(it => (it.name, @link_of(id, it.name)))
  in_use = @tracks(id).filter_map(it => it.put).map(it => (it.from, it.made))
  parted = @puts.filter(it => it.series == id and names.has(it.key()))
  for edit put in @puts { put.made_for = put.made_for_all_but(parted) }
  @puts.retain(put => {
    is_idle = put.from == from and not in_use.has((from, put.made))
    put.series != id or not (is_idle or names.has((put.name, put.link)))
  })
}

fn Model.skip(edit self, id: Int, day: Date) {
  tracks = @tracks(id)
  if not tracks.any(it => it.landing == day) {
    taken_back = tracks.filter(
      it => it.put is some(put) and put.from == day and put.to != day and it.natural.has(day)
    )
    @release(id, taken_back, day)
  }

  moved = @puts.map(it => (it.series, it.name))
  @added.retain((key, date) => key.0 != id or date != day or moved.has(key))
  @set_skipped(id, day, true)
}

fn Model.set_skipped(edit self, id: Int, day: Date, is_skipped: Bool) {
  if is_skipped { @skipped.add((id, day)) } else { _ = @skipped.swap_remove((id, day)) }
  for edit put in @puts {
    if put.series == id and put.to == day { put.is_skipped = is_skipped }
  }
}

// Adding a day again gives the same date back, unless that one has been moved away.
fn Model.add(edit self, id: Int, day: Date) {
  puts = @puts.filter(it => it.series == id)
  moved = puts.map(it => it.key()) + puts.flat_map(it => it.made_for).flat_map(keys => keys)
  var number = 0
  while moved.any(it => it.0 == :added(id, day, number)) { number += 1 }
  @added[(id, :added(id, day, number))] = day
}

fn Model.remove(edit self, id: Int, made: Exception) {
  match made {
    :skip(day) => @set_skipped(id, day, false)
    :pause(first, last) => @pauses.retain(it => it != (id, first, last))
    :skip_month(month) => @skipped_months.retain(it => it != (id, Int(month)))
    :moved(move) => @puts.retain(it => (it.series, it.from, it.to) != (id, move.from, move.to))
    :extra(day) => _ = @added.swap_remove((id, :added(id, day, 0)))
    :extra_again(day, number) => _ = @added.swap_remove((id, :added(id, day, number)))
    :move(_, _) => panic("a plan keeps its moves with their holds")
  }
}

// The model knows a move by its two days, as a reader does, so such twins are removed together.
fn reads_alike(one: Exception, other: Exception) -> Bool {
  (:moved(move), :moved(twin)) = (one, other) else return one == other
  move.from == twin.from and move.to == twin.to
}

// Changes one clause, and leaves the moves to `take_edit`.
fn Model.revise(edit self, change: Edit) {
  match change {
    :unit(unit) => @case.unit = unit
    :interval(interval) => @case.interval = interval
    :weekdays(weekdays) => @case.weekdays = weekdays
    :position(is_second, position) => @case.positions[Int(is_second)] = position
    :reword(is_second, target, kind, is_from_end) => {
      day = @pick(1, target)
      counted = if is_from_end {
        day.through(day.with_day(31))
      } else {
        day.with_day(1).through(day)
      }

      nth = max(1, counted.count(it => @case.is_kind(it, kind)))
      @case.positions[Int(is_second)] = Position { nth, kind, is_from_end }
    }
    :when_missing(choice) => @case.when_missing = choice
    :month(target) => @case.month = @pick(1, target).month
    :start(offset) => @case.start = offset
    :end(offset) => @last = winter(120 - offset)
    :count(is_last, count, kind, direction) => if edit @links[1 + Int(is_last)] is some(link) {
      link = Link { parent: link.parent, count, kind, direction }
    }
    :count_kind(is_last, kind) => if edit @links[1 + Int(is_last)] is some(link) {
      link.kind = kind
    }
    :other_parent => if edit @links[2] is some(link) { link.parent = 3 - link.parent }
  }
}

// Clauses that read as they did earlier in the run have the moves that they had then.
fn Model.take_edit(edit self, before: Model, edited: Int) {
  var run = Run { series: edited, office: @case.office() }
  if @run is some(older) and (older.series, older.office) == (run.series, run.office) {
    run = older
  }

  run.puts[before.wording(edited)] = before.puts.map(put => {
    is_reached = put.series == edited or before.hangs_on(put.series, edited)
    if is_reached { Put { ..put, planned: before.day_of(put) else put.planned } } else { put }
  })

  if run.puts.get(@wording(edited)) is some(puts) {
    @puts = puts
  } else {
    @follow_edit(before, edited)
  }

  @run = run
}

fn Model.hangs_on(self, id: Int, above: Int) -> Bool {
  @links[id - 1] is some(link) and (link.parent == above or @hangs_on(link.parent, above))
}

fn Model.day_of(self, put: Put) -> Date? {
  track = try @tracks(put.series)
    .first_where(it => it.name == put.name and put.link == @link_of(put.series, it.name))
  track.natural.first()
}

fn Model.wording(self, id: Int) -> Text {
  if @links[id - 1] is some(link) { return json.encode(link) }
  weekdays: List<Weekday> = if @case.unit == :week { @case.weekdays } else { [] }
  month = if @case.unit == :year { @case.month } else { 1 }
  json.encode(Case { ..@case, weekdays, month }.pattern(@last))
}

// Applies README.md's rule for edits to each move of the edited series, and of those below it.
fn Model.follow_edit(edit self, before: Model, edited: Int) {
  for at, put in copy @puts {
    if put.series != 1 or edited != 1 { continue }
    @puts[at] = @judged(before, Put { ..put, name: @name_brought_back(before, put.name) })
  }

  var affected: List<Int> = [edited]
  for id in edited..=3 {
    if @links[id - 1] is some(link) and affected.has(link.parent) { affected.push(id) }
    if not affected.has(id) { continue }
    (earlier, later) = (before.tracks(id), @tracks(id))
    @puts = @puts.flat_map(put => {
      if put.series != id { return [put] }
      was = earlier.first_where(
        it => it.name == put.name and put.link == before.link_of(id, it.name)
      )
      day = was?.natural.first()
      waiting = Put {
        ..put,
        planned: day else put.planned,
        is_unplanned: put.is_unplanned or day is not none,
      }

      var heirs = later.filter(it => it.name == put.name and put.link == @link_of(id, it.name))
      is_kept = not heirs.is_empty()
      if not is_kept {
        newcomers =
          later.filter(it => it.name == put.name or not earlier.any(older => older.name == it.name))
        heirs = newcomers.filter(
          it => id != edited and was is not none and is_same_month_and_day(it.name, put.name)
        )
        if heirs.is_empty() {
          heirs = newcomers.filter(it => it.natural.first() == waiting.planned)
          is_monthly = put.name is :in_month(_, _) and later.any(it => it.name is :in_month(_, _))
          if id != edited and is_monthly {
            heirs.retain(it => is_same_month_and_day(it.name, put.name))
          }
        }
      }

      if heirs.is_empty() {
        return [
          if id == edited { waiting } else { Put { ..waiting, name: @new_name(before, put.name) } },
        ]
      }

      own = heirs.filter(
        heir => put.made_for.any(keys => keys.any(it => is_same_date(it.0, heir.name)))
      )
      if not own.is_empty() { heirs = own }
      heirs.map(heir => Put {
        ..put,
        name: heir.name,
        link: @link_of(id, heir.name),
        planned: heir.natural.first() else waiting.planned,
        is_unplanned: heir.natural.is_empty() and (waiting.is_unplanned or not is_kept),
        is_outside: heir.natural.is_empty() and put.is_outside,
      })
    })

    @put_back(id, later)
  }
}

// Whenever the dates that a move was made for are all there, it has those and no others.
fn Model.put_back(edit self, id: Int, tracks: [Track]) {
  days = Map.of(tracks, it => ((it.name, @link_of(id, it.name)), it.natural.first()))
  var puts = List<Put>()
  for put in @puts {
    if puts.any(it => it.shares_move(put)) { continue }
    whole = @puts.filter(it => it.shares_move(put))
    own = put.made_for.last_where(keys => put.series == id and keys.all(it => days.has(it)))
    puts += match own {
      none => whole
      some(keys) => keys.map(key => whole.last_where(it => it.key() == key) else Put {
        ..put,
        name: key.0,
        link: key.1,
        planned: days[key] else put.planned,
        is_unplanned: days[key] is none,
        is_outside: false,
      })
    }
  }

  @puts = puts
}

// A new start or end judges a moved date by the day that it was last planned on.
fn Model.judged(self, before: Model, put: Put) -> Put {
  var judged = copy put
  if before.day_of(put) is some(planned) {
    judged = Put { ..put, planned, is_unplanned: false, is_outside: false }
  }

  if before.month_has(put.name) and not @month_has(put.name) { judged.is_outside = false }
  has_new_bounds = (@case.start, @last) != (before.case.start, before.last)
  if has_new_bounds and (judged.is_outside or not judged.is_unplanned) {
    judged.is_outside = judged.planned < winter(@case.start) or @last < judged.planned
    judged.is_unplanned = judged.is_outside
  }

  judged
}

fn Model.month_has(self, name: Name) -> Bool {
  name is :in_month(month, position)
    and month.first_day().through(month.last_day()).any(it => @case.is_at(it, position))
}

// What a date is called once its day of the month has been reworded.
fn Model.new_name(self, before: Model, name: Name) -> Name {
  :in_month(month, position) = name else return name
  at = before.case.numbered_positions().find(position) else return name
  :in_month(month, @case.numbered_positions()[at])
}

// What a date is called if its clause had gone, and the other day of the month now reads like it.
fn Model.name_brought_back(self, before: Model, name: Name) -> Name {
  :in_month(month, position) = name else return name
  other = Position { ..position, number: if position.number == 1 { 2 } else { 1 } }
  (older, newer) = (before.case.numbered_positions(), @case.numbered_positions())
  is_back = not newer.has(position) and newer.has(other) and not older.has(other)
  if is_back { :in_month(month, other) } else { name }
}

fn is_same_date(one: Name, other: Name) -> Bool {
  one == other or is_same_month_and_day(one, other)
}

fn is_same_month_and_day(one: Name, other: Name) -> Bool {
  (:in_month(month, day), :in_month(other_month, other_day)) = (one, other) else return false
  month == other_month and day.number == other_day.number
}

// Edits the plan and the model, a series at a time, until they have these clauses.
fn take_clauses(edit plan: Plan, edit model: Model, wanted: Model) {
  for id in 1..=3 {
    before = copy model
    model.links[id - 1] = wanted.links[id - 1]
    if id == 1 {
      Case { rules, work_days, holidays, .. } = copy model.case
      model.case = Case { ..wanted.case, rules, work_days, holidays }
      model.last = wanted.last
    }

    if model == before { continue }
    model.take_edit(before, id)
    change(edit plan, id, it => {
      it.link = model.links[id - 1]
      if id == 1 { it.pattern = model.case.pattern(model.last) }
    })
  }
}

// A move names each of its dates by From if it passes through that, and else by its planned day.
fn Model.moves_made(self, id: Int) -> Set<Text> {
  tracks = @tracks(id)
  Set.of(tracks.filter_map(track => {
    (put, to) = (try track.put, try track.landing)
    dates = tracks.filter(it => it.put is some(other) and other.shares_move(put))
    var named = Set.of(dates.filter_map(it => if it.natural.has(put.from) {
      put.from
    } else {
      it.natural.first()
    }))

    if named.is_empty() { named.add(put.from) }
    if named == Set.of([to]) { return none }
    days = listed(named.map(it => it.day_number()).sorted().map(it => plain_date(it)))
    some("{days} {if named.size == 1 { "moves" } else { "move" }} to {plain_date(to.day_number())}")
  }))
}

fn Plan.moves_read_back(self, id: Int) -> Set<Text> {
  text = small_print(@series[id - 1], @schedule(id), self)
  Set.of(text.split('.').list().filter(it => it.contains(" move")).map(it => "{it.trim()}"))
}

fn Plan.entries_on(self, id: Int, date: Date) -> List<Entry> {
  @schedule(id).entries.filter(it => it.landing().map(days.date_of) == date)
}

// Tidying away all that's tagged "changes no date" has to leave the dates as they are.
fn check_tags(plan: Plan, id: Int) {
  schedule = plan.schedule(id)
  var tidied = copy plan
  change(edit tidied, id, it => it.exceptions.retain(made => schedule.is_changed_by(made)))
  expect dates_of(tidied, id) == dates_of(plan, id)
}

// The proofs about moving a day rely on this: dates on different days never share an id.
fn check_ids(plan: Plan, id: Int) {
  entries = plan.schedule(id).entries
  landings = Map.of(entries, it => (it.slot.id, it.landing()))
  expect entries.all(it => landings[it.slot.id] == it.landing())
}

// Takes each step in both the plan and the model, and compares them after it.
fn check_run(case: Case, length: Offset, steps: [Step]) {
  (count, kind, direction) = case.link
  link = Link { parent: 1, count, kind, direction }
  var model = Model {
    case: Case { ..case, start: case.start % 40 },
    last: winter(120 - length % 70),
    links: [none, link, Link { ..link, parent: 2 }],
  }

  var plan = model.case.plan()
  plan.office = case.office()
  plan.put(Series { ..plan.series[1], id: 3 })
  change(edit plan, 3, it => it.hang_on(2))
  change(edit plan, 1, it => {
    it.pattern.end = model.last
    it.exceptions = []
  })

  plan.put(Series {
    id: rival,
    name: "Rival",
    pattern: Pattern {
      start: winter(0),
      end: winter(120),
      unit: :week,
      weekdays: model.rival_days,
    },
    days_off: DayOffRule { on_holiday: :keep, on_weekend: :keep },
  })

  var before_edit = copy model
  for step in steps {
    exceptions = plan.series.map(it => it.exceptions)
    match step {
      :move(id, source, target) => {
        from = model.pick(id, source)
        to = model.pick(id, target)
        if from == to { continue }  // The page refuses this.
        model.move(id, from, to)
        before = dates_of(plan, id)
        add_exception(edit plan, id, :move(from, to))

        // Whatever the model says, moving a listed day neither adds nor loses another.
        if before.has(from) {
          expect Set.of(dates_of(plan, id)) == Set.of(before.filter(it => it != from) + [to])
        }

        // Nor does moving any other day bring a date back, though it takes that day's skip away.
        expect dates_of(plan, id).all(it => it == to or before.has(it))
      }
      :skip(id, target) => {
        day = model.pick(id, target)
        model.skip(id, day)
        before = dates_of(plan, id)
        add_exception(edit plan, id, :skip(day))

        // A skipped day is gone, and its date turns up nowhere else.
        expect dates_of(plan, id).all(it => it != day and before.has(it))
      }
      :add(id, target) => {
        day = model.pick(id, target)
        model.add(id, day)
        add_exception(edit plan, id, :extra(day))
      }
      :pause(id, target, days) => {
        first = model.pick(id, target)
        model.pauses.push((id, first, plus(first, days)))
        add_exception(edit plan, id, :pause(first, plus(first, days)))
      }
      :skip_month(id, target) => {
        month = model.pick(id, target).month
        model.skipped_months.push((id, month))
        add_exception(edit plan, id, :skip_month(month))
      }
      :remove(id, nth) => {
        all = copy plan.series[id - 1].exceptions
        if all.is_empty() { continue }
        for made in all.filter(it => reads_alike(it, all[nth % all.size])) {
          model.remove(id, made)
          change(edit plan, id, it => it.remove_exception(made))
        }
      }
      :save => {
        reopened = reloaded(plan)
        expect reopened == plan
        plan = reopened
      }
      :revise(revision) => {
        before_edit = copy model
        var wanted = copy model
        wanted.revise(revision)
        take_clauses(edit plan, edit model, wanted)
      }
      :revert => take_clauses(edit plan, edit model, before_edit)
      :close(first, days, is_weeks) => {
        for offset in first..min(121, first + days * (if is_weeks { 7 } else { 1 })) {
          model.case.holidays.push(offset)
        }
      }
      :reopen => model.case.holidays = []
      :work(days) => model.case.work_days = days
      :choose(rules) => {
        model.case.rules = rules
        for id in 1..=3 {
          change(edit plan, id, it => it.days_off = rules[min(id, 2) - 1])
        }
      }
      :keep_clear(id, clearing) => {
        model.clear_rules[id - 1] = clearing.rule_for(id)
        change(edit plan, id, it => it.keeps_clear = clearing.rule_for(id))
      }
      :rival(weekdays) => {
        if weekdays != model.rival_days { model.run = none }
        model.rival_days = weekdays
        change(edit plan, rival, it => it.pattern.weekdays = weekdays)
      }
    }

    is_edit = step is :revise(_) | :revert
    if not is_edit and plan.series.map(it => it.exceptions) != exceptions { model.run = none }
    plan.office = model.case.office()
    for id in 1..=3 {
      expect Set.of(dates_of(plan, id)) == Set.of(model.listed(id))
      expect plan.moves_read_back(id) == model.moves_made(id)
    }
  }

  for id in 1..=3 {
    check_tags(plan, id)
    check_ids(plan, id)
  }
}

test "dates stay where they're put, through any run of changes" (
  case: Case,
  length: Offset,
  steps: Steps,
) {
  set_time_limit(120s)
  check_run(case, length, steps)
}

// In a free run, an edit seldom meets a move. So a round moves a date of each series first.
data Round {
  moves: [(Offset, Target); 3],
  first: Step,
  change: Edit,
  second: Step,
  is_reverted: Bool,
}

fn check_rounds(case: Case, length: Offset, opening: [Step], rounds: [Round]) {
  var steps: List<Step> = opening
  for round in rounds {
    for at, (date, to) in round.moves { steps.push(:move(at + 1, :day_of(date, 4), to)) }
    steps += [round.first, :revise(round.change), round.second]
    if round.is_reverted { steps.push(:revert) }
  }

  monthly = Case { ..case, unit: :month, interval: 1 }
  check_run(if length % 4 == 3 { case } else { monthly }, length, steps)
}

test "moves follow their dates through edits" (case: Case, length: Offset, rounds: [Round; 3]) {
  set_time_limit(120s)
  check_rounds(case, length, [], rounds)
}

// In a free run, a date seldom meets a taken day. So each series begins by keeping clear of some.
fn opening(clearings: [Clearing]) -> List<Step> {
  List.filled_by(3, at => {
    clearing = clearings[at]
    Step.keep_clear(at + 1, Clearing { ..clearing, of: [clearing.of[0], clearing.of[1], true] })
  })
}

test "series keep clear of each other, through any run of changes" (
  case: Case,
  length: Offset,
  clearings: [Clearing; 3],
  steps: Steps,
) {
  set_time_limit(120s)
  check_run(case, length, opening(clearings) + steps)
}

test "moves follow their dates through edits, while series keep clear of each other" (
  case: Case,
  length: Offset,
  clearings: [Clearing; 3],
  rounds: [Round; 2],
) {
  set_time_limit(120s)
  check_rounds(case, length, opening(clearings), rounds)
}

// The model of edits follows the code closely, so this states the rule without it.
test "a move further down stays with its month's date, through any new days and bounds" (
  case: Case,
  nth: Offset,
  edits: [(Position, Offset, Offset); 3],
) {
  set_time_limit(120s)
  monthly = Case { ..case, unit: :month, interval: 1, start: 0 }
  var plan = monthly.plan()
  plan.office = case.office()
  change(edit plan, 1, it => it.pattern.positions.truncate(1))
  change(edit plan, 1, it => it.pattern.end = winter(120))
  dates = dates_of(plan, 2)
  if dates.is_empty() { return }
  (from, to) = (dates[nth % dates.size], winter(400))
  months = plan.entries_on(2, from).map(month_behind)
  add_exception(edit plan, 2, :move(from, to))

  for (position, start, end) in edits {
    change(edit plan, 1, it => it.pattern.positions = [Position { ..position, number: 1 }])
    change(edit plan, 1, it => it.pattern.start = winter(start % 60))
    change(edit plan, 1, it => it.pattern.end = winter(120 - end % 60))
    paid = plan.schedule(1).entries.filter(it => it.landing() is not none).map(month_behind)
    expect plan.entries_on(2, to).map(month_behind) == paid.filter(it => months.has(it))
  }
}

fn month_behind(entry: Entry) -> YearMonth {
  :in_month(month, _) = entry.slot.id.origin else panic("the pattern is monthly")
  month
}

test "between a count and a pattern, a move keeps to its planned day, and outlasts switching back" (
  case: Case,
  nth: Offset,
  is_counted_first: Bool,
) {
  set_time_limit(120s)
  var plan = case.plan()
  plan.office = case.office()
  for id in 1..=2 { change(edit plan, id, it => it.pattern.end = winter(150)) }
  var links: List<Link?> = [none, plan.series[1].link]
  if is_counted_first { links.reverse() }
  change(edit plan, 2, it => it.link = links[0])
  dates = dates_of(plan, 2)
  if dates.is_empty() { return }
  (from, to) = (dates[nth % dates.size], winter(400))
  planned = plan.entries_on(2, from).map(it => it.slot.day)
  add_exception(edit plan, 2, :move(from, to))
  moved = dates_of(plan, 2)

  change(edit plan, 2, it => it.link = links[1])
  same_day =
    plan.schedule(2).entries.filter(it => not it.slot.is_vacant() and planned.has(it.slot.day))
  expect plan.entries_on(2, to) == same_day
  change(edit plan, 2, it => it.link = links[0])
  expect dates_of(plan, 2) == moved
}
