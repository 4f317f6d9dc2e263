// A slow model of where each date is after any run of changes. It's written from README.md's rules,
// and must never call the code that it checks.
import json
import time { Date, YearMonth }
import ../words/phrases { listed, plain_date }
import ./changes_steps { Edit, Target, rival }
import ./clearance { ClearRule }
import ./days { Weekday }
import ./exception { Exception }
import ./link { Link }
import ./model { Case, winter }
import ./office { Office }
import ./position { Position }

// A date has the same name as the one that it's counted from.
type Name = on(Date) | in_month(YearMonth, Position) | added(series: Int, day: Date, number: Int)

// A date of one series, by its name and its count.
type Key = (Name, Link?)

// Where a date was moved to. `from` is the day that it was first taken from, and `made` tells when.
data Put {
  series: Int,
  name: Name,
  link: Link?,
  from: Date,
  to: Date,
  made: Int,
  made_for: List<List<Key>>,   // Its move's dates, as it was made and each time it was moved on.
  planned: Date,               // As of the move, or of the latest edit.
  is_unplanned: Bool = false,  // An edit, and not days off, took its day away.
  is_outside: Bool = false,    // That edit was of the start or the end.
  is_skipped: Bool = false,
}

// A date that the clauses ask for. It has no day if its month lacks one between the start and the
// end, and it's lost if the date that it's counted from isn't listed.
data Wish { name: Name, day: Date? = none, is_lost: Bool = false }

// `natural` has the days that it's planned on and shifts to, leaving aside any move.
data Track { name: Name, natural: List<Date> = [], put: Put? = none, landing: Date? = none }

pub data Model {
  case: Case,
  last: Date,
  links: List<Link?>,  // In the order of the series.
  clear_rules: List<ClearRule> = List.filled(3, ClearRule {}),
  rival_days: List<Weekday> = [:monday, :thursday, :friday],
  puts: List<Put> = [],
  added: Map<(Int, Name), Date> = Map(),
  skipped: Set<(Int, Date)> = Set(),
  pauses: List<(Int, Date, Date)> = [],
  skipped_months: List<(Int, Int)> = [],
  named: List<Date> = [],
  run: Run? = none,
}

// Edits of one series, and the moves as they were under each wording of its clauses.
data Run { series: Int, office: Office, puts: Map<Text, List<Put>> = Map() }

fn Model.rules_out(self, id: Int, day: Date) -> Bool {
  @skipped.has((id, day))
    or @skipped_months.has((id, Int(day.month)))
    or @pauses.any(((owner, first, last)) => owner == id and first <= day and day <= last)
}

fn Model.wishes(self, id: Int) -> List<Wish> {
  if @links[id - 1] is some(link) {
    counter = Case { ..@case, link: (link.count, link.kind, link.direction) }
    return @tracks(link.parent).map(track => Wish {
      name: track.name,
      day: track.landing.map(it => counter.count_from(it)),
      is_lost: track.landing is none,
    })
  }

  start = winter(@case.start)
  within = start.through(@last)
  if @case.unit is :day | :week {
    return within.filter(it => @case.fits(it)).map(day => Wish { name: :on(day), day })
  }

  var found = List<Wish>()
  for month in Set.of(within.map(it => it.year_month())) {
    if not @case.has_turn(month) { continue }
    whole = month.first_day().through(month.last_day())
    for position in @case.numbered_positions() {
      name = Name.in_month(month, position)
      day = whole.first_where(it => @case.is_at(it, position))
      ran_out = if position.is_from_end { month.first_day() } else { month.last_day() }
      if within.has(day else ran_out) {
        found.push(Wish { name, day })
      } else if @holder(id, Wish { name }) is not none {
        found.push(Wish { name })
      }
    }
  }

  found
}

// The count that gives this date, unless it was added to the series itself.
fn Model.link_of(self, id: Int, name: Name) -> Link? {
  if name is :added(owner, _, _) and owner == id { none } else { @links[id - 1] }
}

fn Model.holder(self, id: Int, wish: Wish) -> Put? {
  if wish.is_lost { return none }
  @puts.last_where(put => {
    (put.series, put.name, put.link) == (id, wish.name, @link_of(id, wish.name))
      and (wish.day is not none or not put.is_unplanned)
  })
}

pub fn Model.listed(self, id: Int) -> List<Date> {
  if id != rival { return @tracks(id).filter_map(it => it.landing) }
  winter(0).through(winter(120)).filter(day => @rival_days.any(it => Int(it) + 1 == day.weekday()))
}

fn Model.tracks(self, id: Int) -> List<Track> {
  (days_off, rule) = (@case.rules[min(id, 2) - 1], @clear_rules[id - 1])
  taken = rule.others.flat_map(other => @listed(other))
  var tracks = @wishes(id).map(wish => {
    (name, put) = (wish.name, @holder(id, wish))
    date = wish.day else return Track { name, put }
    if @rules_out(id, date) and put is none { return Track { name, natural: [date] } }
    shifted = @case.shifted(date, days_off) else return Track { name, put, natural: [date] }
    if @rules_out(id, shifted) and put is none { return Track { name, natural: [date, shifted] } }
    free = if days_off.stays_in_month {
      @case.cleared_in_month(shifted, taken, rule.on_taken)
    } else {
      @case.cleared(shifted, taken, rule.on_taken)
    }

    cleared = free else return Track { name, put, natural: [date, shifted] }
    Track {
      name,
      put,
      natural: [date, shifted, cleared],
      landing: if @rules_out(id, cleared) { none } else { cleared },
    }
  })

  for (owner, name), date in @added {
    if owner != id { continue }
    put = @holder(id, Wish { name, day: date })
    tracks.push(Track { name, put, natural: [date], landing: date })
  }

  for edit track in tracks {
    put = track.put else continue
    track.landing = if put.is_skipped { none } else { put.to }
  }

  tracks
}

pub fn Model.pick(edit self, id: Int, target: Target) -> Date {
  tracks = @tracks(id).filter(it => not it.natural.is_empty())
  day = match target {
    :day_of(date, stage) if not tracks.is_empty() => {
      track = tracks[date % tracks.size]
      track.natural.get(stage - 1) else (track.landing else winter(date))
    }
    :any_day(offset) | :day_of(offset, _) => winter(offset)
    :again(ago) => @named.get(@named.size - ago) else winter(ago)
  }

  @named.push(day)
  day
}

pub fn Model.move(edit self, id: Int, from: Date, to: Date) {
  tracks = @tracks(id)
  var taken = tracks.filter(it => it.landing == from)
  if taken.is_empty() {
    @set_skipped(id, from, false)
    taken =
      tracks.filter(it => if it.put is some(put) { put.to == from } else { it.natural.has(from) })
  }

  if taken.is_empty() {
    taken = tracks.filter(it => it.natural.has(from) or it.put?.from == from)
  }

  puts = taken.map(track => Put {
    series: id,
    name: track.name,
    link: @link_of(id, track.name),
    from: track.first_left(from),
    to,
    made: @named.size,
    made_for: @made_for(id, taken.filter(it => it.first_left(from) == track.first_left(from))),
    planned: track.natural.first() else track.put?.planned else panic("a date has a day or a move"),
  })

  @release(id, taken, from)

  // Those that first left the same day make one move.
  @puts += puts.sorted_by(put => puts.find_where(it => it.from == put.from) else 0)
}

fn Track.first_left(self, from: Date) -> Date {
  if @put is some(put) and put.to == from { put.from } else { from }
}

fn Put.key(self) -> Key { (@name, @link) }

fn Put.shares_move(self, other: Put) -> Bool { @made == other.made and @from == other.from }

// What its move is still made for, once these dates have been parted from it.
fn Put.made_for_all_but(self, parted: [Put]) -> List<List<Key>> {
  gone = parted.filter(it => @shares_move(it))
  @made_for
    .map(keys => keys.filter(key => not gone.any(it => is_same_date(it.name, key.0))))
    .filter(keys => not keys.is_empty())
}

// A move is made for these dates, and for any that they were standing in for.
fn Model.made_for(self, id: Int, taken: [Track]) -> List<List<Key>> {
  keys = taken.map(it => (it.name, @link_of(id, it.name)))
  staying = @puts.filter(it => not keys.has(it.key()))
  older = Map.of(taken.filter_map(it => it.put), it => ((it.made, it.from), it)).values()
  older.flat_map(it => it.made_for_all_but(staying)) + [keys]
}

// Forgets these dates' moves, and any move from this day that changes no date.
fn Model.release(edit self, id: Int, freed: [Track], from: Date) {
  names = freed.map(it => (it.name, @link_of(id, it.name)))
  in_use = @tracks(id).filter_map(it => it.put).map(it => (it.from, it.made))
  parted = @puts.filter(it => it.series == id and names.has(it.key()))
  for edit put in @puts { put.made_for = put.made_for_all_but(parted) }
  @puts.retain(put => {
    is_idle = put.from == from and not in_use.has((from, put.made))
    put.series != id or not (is_idle or names.has((put.name, put.link)))
  })
}

pub fn Model.skip(edit self, id: Int, day: Date) {
  tracks = @tracks(id)
  if not tracks.any(it => it.landing == day) {
    taken_back = tracks.filter(
      it => it.put is some(put) and put.from == day and put.to != day and it.natural.has(day)
    )
    @release(id, taken_back, day)
  }

  moved = @puts.map(it => (it.series, it.name))
  @added.retain((key, date) => key.0 != id or date != day or moved.has(key))
  @set_skipped(id, day, true)
}

fn Model.set_skipped(edit self, id: Int, day: Date, is_skipped: Bool) {
  if is_skipped { @skipped.add((id, day)) } else { _ = @skipped.swap_remove((id, day)) }
  for edit put in @puts {
    if put.series == id and put.to == day { put.is_skipped = is_skipped }
  }
}

// Adding a day again gives the same date back, unless that one has been moved away.
pub fn Model.add(edit self, id: Int, day: Date) {
  puts = @puts.filter(it => it.series == id)
  moved = puts.map(it => it.key()) + puts.flat_map(it => it.made_for).flat_map(keys => keys)
  var number = 0
  while moved.any(it => it.0 == :added(id, day, number)) { number += 1 }
  @added[(id, :added(id, day, number))] = day
}

pub fn Model.remove(edit self, id: Int, made: Exception) {
  match made {
    :skip(day) => @set_skipped(id, day, false)
    :pause(first, last) => @pauses.retain(it => it != (id, first, last))
    :skip_month(month) => @skipped_months.retain(it => it != (id, Int(month)))
    :moved(move) => @puts.retain(it => (it.series, it.from, it.to) != (id, move.from, move.to))
    :extra(day) => _ = @added.swap_remove((id, :added(id, day, 0)))
    :extra_again(day, number) => _ = @added.swap_remove((id, :added(id, day, number)))
    :move(_, _) => panic("a plan keeps its moves with their holds")
  }
}

// Changes one clause, and leaves the moves to `take_edit`.
pub fn Model.revise(edit self, change: Edit) {
  match change {
    :unit(unit) => @case.unit = unit
    :interval(interval) => @case.interval = interval
    :weekdays(weekdays) => @case.weekdays = weekdays
    :position(is_second, position) => @case.positions[Int(is_second)] = position
    :reword(is_second, target, kind, is_from_end) => {
      day = @pick(1, target)
      counted = if is_from_end {
        day.through(day.with_day(31))
      } else {
        day.with_day(1).through(day)
      }

      nth = max(1, counted.count(it => @case.is_kind(it, kind)))
      @case.positions[Int(is_second)] = Position { nth, kind, is_from_end }
    }
    :when_missing(choice) => @case.when_missing = choice
    :month(target) => @case.month = @pick(1, target).month
    :start(offset) => @case.start = offset
    :end(offset) => @last = winter(120 - offset)
    :count(is_last, count, kind, direction) => if edit @links[1 + Int(is_last)] is some(link) {
      link = Link { parent: link.parent, count, kind, direction }
    }
    :count_kind(is_last, kind) => if edit @links[1 + Int(is_last)] is some(link) {
      link.kind = kind
    }
    :other_parent => if edit @links[2] is some(link) { link.parent = 3 - link.parent }
  }
}

// Clauses that read as they did earlier in the run have the moves that they had then.
pub fn Model.take_edit(edit self, before: Model, edited: Int) {
  var run = Run { series: edited, office: @case.office() }
  if @run is some(older) and (older.series, older.office) == (run.series, run.office) {
    run = older
  }

  run.puts[before.wording(edited)] = before.puts.map(put => {
    is_reached = put.series == edited or before.hangs_on(put.series, edited)
    if is_reached { Put { ..put, planned: before.day_of(put) else put.planned } } else { put }
  })

  if run.puts.get(@wording(edited)) is some(puts) {
    @puts = puts
  } else {
    @follow_edit(before, edited)
  }

  @run = run
}

fn Model.hangs_on(self, id: Int, above: Int) -> Bool {
  @links[id - 1] is some(link) and (link.parent == above or @hangs_on(link.parent, above))
}

fn Model.day_of(self, put: Put) -> Date? {
  track = try @tracks(put.series)
    .first_where(it => it.name == put.name and put.link == @link_of(put.series, it.name))
  track.natural.first()
}

fn Model.wording(self, id: Int) -> Text {
  if @links[id - 1] is some(link) { return json.encode(link) }
  weekdays: List<Weekday> = if @case.unit == :week { @case.weekdays } else { [] }
  month = if @case.unit == :year { @case.month } else { 1 }
  json.encode(Case { ..@case, weekdays, month }.pattern(@last))
}

// Applies README.md's rule for edits to each move of the edited series, and of those below it.
fn Model.follow_edit(edit self, before: Model, edited: Int) {
  for at, put in copy @puts {
    if put.series != 1 or edited != 1 { continue }
    @puts[at] = @judged(before, Put { ..put, name: @name_brought_back(before, put.name) })
  }

  var affected: List<Int> = [edited]
  for id in edited..=3 {
    if @links[id - 1] is some(link) and affected.has(link.parent) { affected.push(id) }
    if not affected.has(id) { continue }
    (earlier, later) = (before.tracks(id), @tracks(id))
    @puts = @puts.flat_map(put => {
      if put.series != id { return [put] }
      was = earlier.first_where(
        it => it.name == put.name and put.link == before.link_of(id, it.name)
      )
      day = was?.natural.first()
      waiting = Put {
        ..put,
        planned: day else put.planned,
        is_unplanned: put.is_unplanned or day is not none,
      }

      var heirs = later.filter(it => it.name == put.name and put.link == @link_of(id, it.name))
      is_kept = not heirs.is_empty()
      if not is_kept {
        newcomers =
          later.filter(it => it.name == put.name or not earlier.any(older => older.name == it.name))
        heirs = newcomers.filter(
          it => id != edited and was is not none and is_same_month_and_day(it.name, put.name)
        )
        if heirs.is_empty() {
          heirs = newcomers.filter(it => it.natural.first() == waiting.planned)
          is_monthly = put.name is :in_month(_, _) and later.any(it => it.name is :in_month(_, _))
          if id != edited and is_monthly {
            heirs.retain(it => is_same_month_and_day(it.name, put.name))
          }
        }
      }

      if heirs.is_empty() {
        return [
          if id == edited { waiting } else { Put { ..waiting, name: @new_name(before, put.name) } },
        ]
      }

      own = heirs.filter(
        heir => put.made_for.any(keys => keys.any(it => is_same_date(it.0, heir.name)))
      )
      if not own.is_empty() { heirs = own }
      heirs.map(heir => Put {
        ..put,
        name: heir.name,
        link: @link_of(id, heir.name),
        planned: heir.natural.first() else waiting.planned,
        is_unplanned: heir.natural.is_empty() and (waiting.is_unplanned or not is_kept),
        is_outside: heir.natural.is_empty() and put.is_outside,
      })
    })

    @put_back(id, later)
  }
}

// Whenever the dates that a move was made for are all there, it has those and no others.
fn Model.put_back(edit self, id: Int, tracks: [Track]) {
  days = Map.of(tracks, it => ((it.name, @link_of(id, it.name)), it.natural.first()))
  var puts = List<Put>()
  for put in @puts {
    if puts.any(it => it.shares_move(put)) { continue }
    whole = @puts.filter(it => it.shares_move(put))
    own = put.made_for.last_where(keys => put.series == id and keys.all(it => days.has(it)))
    puts += match own {
      none => whole
      some(keys) => keys.map(key => whole.last_where(it => it.key() == key) else Put {
        ..put,
        name: key.0,
        link: key.1,
        planned: days[key] else put.planned,
        is_unplanned: days[key] is none,
        is_outside: false,
      })
    }
  }

  @puts = puts
}

// A new start or end judges a moved date by the day that it was last planned on.
fn Model.judged(self, before: Model, put: Put) -> Put {
  var judged = copy put
  if before.day_of(put) is some(planned) {
    judged = Put { ..put, planned, is_unplanned: false, is_outside: false }
  }

  if before.month_has(put.name) and not @month_has(put.name) { judged.is_outside = false }
  has_new_bounds = (@case.start, @last) != (before.case.start, before.last)
  if has_new_bounds and (judged.is_outside or not judged.is_unplanned) {
    judged.is_outside = judged.planned < winter(@case.start) or @last < judged.planned
    judged.is_unplanned = judged.is_outside
  }

  judged
}

fn Model.month_has(self, name: Name) -> Bool {
  name is :in_month(month, position)
    and month.first_day().through(month.last_day()).any(it => @case.is_at(it, position))
}

// What a date is called once its day of the month has been reworded.
fn Model.new_name(self, before: Model, name: Name) -> Name {
  :in_month(month, position) = name else return name
  at = before.case.numbered_positions().find(position) else return name
  :in_month(month, @case.numbered_positions()[at])
}

// What a date is called if its clause had gone, and the other day of the month now reads like it.
fn Model.name_brought_back(self, before: Model, name: Name) -> Name {
  :in_month(month, position) = name else return name
  other = Position { ..position, number: if position.number == 1 { 2 } else { 1 } }
  (older, newer) = (before.case.numbered_positions(), @case.numbered_positions())
  is_back = not newer.has(position) and newer.has(other) and not older.has(other)
  if is_back { :in_month(month, other) } else { name }
}

fn is_same_date(one: Name, other: Name) -> Bool {
  one == other or is_same_month_and_day(one, other)
}

fn is_same_month_and_day(one: Name, other: Name) -> Bool {
  (:in_month(month, day), :in_month(other_month, other_day)) = (one, other) else return false
  month == other_month and day.number == other_day.number
}

// A move names each of its dates by From if it passes through that, and else by its planned day.
pub fn Model.moves_made(self, id: Int) -> Set<Text> {
  tracks = @tracks(id)
  Set.of(tracks.filter_map(track => {
    (put, to) = (try track.put, try track.landing)
    dates = tracks.filter(it => it.put is some(other) and other.shares_move(put))
    var named = Set.of(dates.filter_map(it => if it.natural.has(put.from) {
      put.from
    } else {
      it.natural.first()
    }))

    if named.is_empty() { named.add(put.from) }
    if named == Set.of([to]) { return none }
    days = listed(named.map(it => it.day_number()).sorted().map(it => plain_date(it)))
    some("{days} {if named.size == 1 { "moves" } else { "move" }} to {plain_date(to.day_number())}")
  }))
}
