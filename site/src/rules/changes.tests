// Follows each date through a run of changes, in the rules and in a slow model. The plan has three
// series, of which each hangs on the one before.
import json
import time { Date, YearMonth }
import ../words/phrases { plain_date }
import ../words/readback { small_print }
import ./days
import ./exception { Exception }
import ./model { Case, Offset, Small, WorkDays, plus, winter }
import ./moves { add_exception, read_plan }
import ./plan { Plan }
import ./position { Position }
import ./series { Series }
import ./shift { DayOffRule }

type SeriesId = Int where 1 <= it <= 3

// A day of the winter, one that some date passes through, or one that an earlier step named.
type Target = any_day(Offset) | day_of(date: Offset, stage: Small) | again(ago: Small)

type Step =
  | move(SeriesId, from: Target, to: Target)
  | skip(SeriesId, Target)
  | add(SeriesId, Target)
  | pause(SeriesId, first: Target, days: Small)
  | skip_month(SeriesId, Target)
  | remove(SeriesId, nth: Offset)
  | save
  | close(first: Offset, days: Small, is_weeks: Bool)
  | reopen
  | work(WorkDays)
  | choose([DayOffRule; 2])

type Steps = List<Step> where it.size <= 16

// A date has the same name as the one that it's counted from.
type Name = on(Date) | in_month(YearMonth, Position) | added(series: Int, day: Date, number: Int)

// Where a date was moved to. `from` is the day that it was first taken from, and `made` tells when.
data Put { series: Int, name: Name, from: Date, to: Date, made: Int, is_skipped: Bool = false }

// `natural` has the days that it's planned on and shifts to, leaving aside any move.
data Track { name: Name, natural: List<Date> = [], put: Put? = none, landing: Date? = none }

data Model {
  case: Case,
  last: Date,
  puts: List<Put> = [],
  added: Map<(Int, Name), Date> = Map(),
  skipped: Set<(Int, Date)> = Set(),
  pauses: List<(Int, Date, Date)> = [],
  skipped_months: List<(Int, Int)> = [],
  named: List<Date> = [],
}

fn Model.rules_out(self, id: Int, day: Date) -> Bool {
  @skipped.has((id, day))
    or @skipped_months.has((id, Int(day.month)))
    or @pauses.any(((owner, first, last)) => owner == id and first <= day and day <= last)
}

fn Model.put_of(self, id: Int, name: Name) -> Put? {
  @puts.last_where(it => it.series == id and it.name == name)
}

fn Model.planned(self, id: Int) -> List<(Name, Date?)> {
  var found = List<(Name, Date?)>()
  start = winter(@case.start)
  if id > 1 {
    for track in @tracks(id - 1) {
      found.push((track.name, @case.count_from(track.landing else continue)))
    }
  } else if @case.unit is :day | :week {
    for date in start.through(@last) {
      if @case.fits(date) { found.push((:on(date), date)) }
    }
  } else {
    fitting = start.through(@last).filter(it => @case.fits(it))
    for month in start.year_month().through(@last.year_month()) {
      for position in @case.positions {
        date = fitting.first_where(it => it.year_month() == month and @case.is_at(it, position))
        found.push((:in_month(month, position), date))
      }
    }
  }

  found
}

fn Model.tracks(self, id: Int) -> List<Track> {
  var tracks = @planned(id).map(((name, planned)) => {
    date = planned else return Track { name }
    if @rules_out(id, date) and @put_of(id, name) is none { return Track { name, natural: [date] } }
    shifted = @case.shifted(date, @case.rules[min(id, 2) - 1])
      else return Track { name, natural: [date] }
    Track {
      name,
      natural: [date, shifted],
      landing: if @rules_out(id, shifted) { none } else { shifted },
    }
  })

  for (owner, name), date in @added {
    if owner == id { tracks.push(Track { name, natural: [date], landing: date }) }
  }

  for edit track in tracks {
    put = @put_of(id, track.name) else continue
    track.put = put
    track.landing = if put.is_skipped { none } else { put.to }
  }

  tracks
}

fn Model.pick(edit self, id: Int, target: Target) -> Date {
  tracks = @tracks(id).filter(it => not it.natural.is_empty())
  day = match target {
    :day_of(date, stage) if not tracks.is_empty() => {
      track = tracks[date % tracks.size]
      track.natural.get(stage - 1) else (track.landing else winter(date))
    }
    :any_day(offset) | :day_of(offset, _) => winter(offset)
    :again(ago) => @named.get(@named.size - ago) else winter(ago)
  }

  @named.push(day)
  day
}

fn Model.move(edit self, id: Int, from: Date, to: Date) {
  tracks = @tracks(id)
  var taken = tracks.filter(it => it.landing == from)
  if taken.is_empty() {
    @set_skipped(id, from, false)
    taken =
      tracks.filter(it => if it.put is some(put) { put.to == from } else { it.natural.has(from) })
  }

  if taken.is_empty() {
    taken = tracks.filter(it => it.natural.has(from) or it.put?.from == from)
  }

  @release(id, taken, from)
  for track in taken {
    first = if track.put is some(put) and put.to == from { put.from } else { from }
    @puts.push(Put { series: id, name: track.name, from: first, to, made: @named.size })
  }
}

// Forgets these dates' moves, and any move from this day that changes no date.
fn Model.release(edit self, id: Int, freed: [Track], from: Date) {
  in_use = @tracks(id).filter_map(it => it.put).map(it => (it.from, it.made))
  @puts.retain(put => {
    is_idle = put.from == from and not in_use.has((from, put.made))
    put.series != id or not (is_idle or freed.any(it => it.name == put.name))
  })
}

fn Model.skip(edit self, id: Int, day: Date) {
  tracks = @tracks(id)
  if not tracks.any(it => it.landing == day) {
    taken_back = tracks.filter(
      it => it.put is some(put) and put.from == day and put.to != day and it.natural.has(day)
    )
    @release(id, taken_back, day)
  }

  moved = @puts.map(it => (it.series, it.name))
  @added.retain((key, date) => key.0 != id or date != day or moved.has(key))
  @set_skipped(id, day, true)
}

fn Model.set_skipped(edit self, id: Int, day: Date, is_skipped: Bool) {
  if is_skipped { @skipped.add((id, day)) } else { _ = @skipped.swap_remove((id, day)) }
  for edit put in @puts {
    if put.series == id and put.to == day { put.is_skipped = is_skipped }
  }
}

// Adding a day again gives the same date back, unless that one has been moved away.
fn Model.add(edit self, id: Int, day: Date) {
  var number = 0
  while @put_of(id, :added(id, day, number)) is not none { number += 1 }
  @added[(id, :added(id, day, number))] = day
}

fn Model.remove(edit self, id: Int, made: Exception) {
  match made {
    :skip(day) => @set_skipped(id, day, false)
    :pause(first, last) => @pauses.retain(it => it != (id, first, last))
    :skip_month(month) => @skipped_months.retain(it => it != (id, Int(month)))
    :moved(move) => @puts.retain(it => (it.series, it.from, it.to) != (id, move.from, move.to))
    :extra(day) => _ = @added.swap_remove((id, :added(id, day, 0)))
    :extra_again(day, number) => _ = @added.swap_remove((id, :added(id, day, number)))
    :move(_, _) => panic("a plan keeps its moves with their holds")
  }
}

// The model knows a move by its two days, as a reader does, so such twins are removed together.
fn reads_alike(one: Exception, other: Exception) -> Bool {
  (:moved(move), :moved(twin)) = (one, other) else return one == other
  move.from == twin.from and move.to == twin.to
}

fn Model.moves_made(self, id: Int) -> Set<Text> {
  Set.of(@tracks(id).filter_map(track => {
    (from, to) = (try track.put?.from, try track.landing)
    if from == to { return none }
    some("{plain_date(from.day_number())} moves to {plain_date(to.day_number())}")
  }))
}

fn Plan.moves_read_back(self, id: Int) -> Set<Text> {
  text = small_print(@series[id - 1], @schedule(id))
  Set.of(text.split('.').list().filter(it => it.contains("moves")).map(it => "{it.trim()}"))
}

fn Plan.change(edit self, id: Int, make_change: fn(edit Series)) {
  var series = copy @series[id - 1]
  make_change(edit series)
  @put(series)
}

fn Plan.listed(self, id: Int) -> List<Date> { @schedule(id).dates.map(days.date_of) }

test "dates stay where they're put, through any run of changes" (
  case: Case,
  length: Offset,
  steps: Steps,
) {
  set_time_limit(120s)
  var model = Model {
    case: Case { ..case, start: case.start % 40 },
    last: winter(120 - length % 70),
  }

  var plan = model.case.plan()
  plan.office = case.office()
  plan.put(Series { ..plan.series[1], id: 3 })
  plan.change(3, it => it.hang_on(2))
  plan.change(1, it => {
    it.pattern.end = model.last
    it.exceptions = []
  })

  for step in steps {
    match step {
      :move(id, source, target) => {
        from = model.pick(id, source)
        to = model.pick(id, target)
        if from == to { continue }  // The page refuses this.
        model.move(id, from, to)
        before = plan.listed(id)
        add_exception(edit plan, id, :move(from, to))

        // Whatever the model says, moving a listed day neither adds nor loses another.
        if before.has(from) {
          expect Set.of(plan.listed(id)) == Set.of(before.filter(it => it != from) + [to])
        }
      }
      :skip(id, target) => {
        day = model.pick(id, target)
        model.skip(id, day)
        before = plan.listed(id)
        add_exception(edit plan, id, :skip(day))

        // A skipped day is gone, and its date turns up nowhere else.
        expect plan.listed(id).all(it => it != day and before.has(it))
      }
      :add(id, target) => {
        day = model.pick(id, target)
        model.add(id, day)
        add_exception(edit plan, id, :extra(day))
      }
      :pause(id, target, days) => {
        first = model.pick(id, target)
        model.pauses.push((id, first, plus(first, days)))
        add_exception(edit plan, id, :pause(first, plus(first, days)))
      }
      :skip_month(id, target) => {
        month = model.pick(id, target).month
        model.skipped_months.push((id, month))
        add_exception(edit plan, id, :skip_month(month))
      }
      :remove(id, nth) => {
        all = copy plan.series[id - 1].exceptions
        if all.is_empty() { continue }
        for made in all.filter(it => reads_alike(it, all[nth % all.size])) {
          model.remove(id, made)
          plan.change(id, it => it.remove_exception(made))
        }
      }
      :save => {
        reopened = read_plan(json.encode(plan)) else panic("a saved plan opens")
        expect reopened == plan
        plan = reopened
      }
      :close(first, days, is_weeks) => {
        for offset in first..min(121, first + days * (if is_weeks { 7 } else { 1 })) {
          model.case.holidays.push(offset)
        }
      }
      :reopen => model.case.holidays = []
      :work(days) => model.case.work_days = days
      :choose(rules) => {
        model.case.rules = rules
        for id in 1..=3 { plan.change(id, it => it.days_off = rules[min(id, 2) - 1]) }
      }
    }

    plan.office = model.case.office()
    for id in 1..=3 {
      expect Set.of(plan.listed(id)) == Set.of(model.tracks(id).filter_map(it => it.landing))
      expect plan.moves_read_back(id) == model.moves_made(id)
    }
  }
}
