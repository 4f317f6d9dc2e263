// Follows each date through a run of changes, in the rules and in a slow model. The plan has three
// series, of which each hangs on the one before.
import time { Date, YearMonth }
import ../words/phrases { plain_date }
import ../words/readback { small_print }
import ./days
import ./model { Case, Offset, Small, WorkDays, plus, winter }
import ./moves { add_exception }
import ./plan { Plan }
import ./position { Position }
import ./series { Series }
import ./shift { DayOffRule }

type SeriesId = Int where 1 <= it <= 3

// A day of the winter, one that some date passes through, or one that an earlier step named.
type Target = any_day(Offset) | day_of(date: Offset, stage: Small) | again(ago: Small)

type Step =
  | move(SeriesId, from: Target, to: Target)
  | skip(SeriesId, Target)
  | add(SeriesId, Target)
  | pause(SeriesId, first: Target, days: Small)
  | close(first: Offset, days: Small, is_weeks: Bool)
  | reopen
  | work(WorkDays)
  | choose([DayOffRule; 2])

type Steps = List<Step> where it.size <= 16

// A date has the same name as the one that it's counted from.
type Name = on(Date) | in_month(YearMonth, Position) | added(series: Int, day: Date, number: Int)

// Where a date was moved to. `from` is the day that it was first taken from.
data Put { from: Date, to: Date, is_skipped: Bool = false }

// `natural` has the days that it's planned on and shifts to, leaving aside any move.
data Track { name: Name, natural: List<Date> = [], put: Put? = none, landing: Date? = none }

data Model {
  case: Case,
  last: Date,
  put: Map<(Int, Name), Put> = Map(),
  added: Map<(Int, Name), Date> = Map(),
  skipped: Set<(Int, Date)> = Set(),
  paused: Set<(Int, Date)> = Set(),
  named: List<Date> = [],
}

fn Model.rules_out(self, id: Int, day: Date) -> Bool {
  @skipped.has((id, day)) or @paused.has((id, day))
}

fn Model.planned(self, id: Int) -> List<(Name, Date?)> {
  var found = List<(Name, Date?)>()
  start = winter(@case.start)
  if id > 1 {
    for track in @tracks(id - 1) {
      found.push((track.name, @case.count_from(track.landing else continue)))
    }
  } else if @case.unit is :day | :week {
    for date in start.through(@last) {
      if @case.fits(date) { found.push((:on(date), date)) }
    }
  } else {
    fitting = start.through(@last).filter(it => @case.fits(it))
    for month in start.year_month().through(@last.year_month()) {
      for position in @case.positions {
        date = fitting.first_where(it => it.year_month() == month and @case.is_at(it, position))
        found.push((:in_month(month, position), date))
      }
    }
  }

  found
}

fn Model.tracks(self, id: Int) -> List<Track> {
  var tracks = @planned(id).map(((name, planned)) => {
    date = planned else return Track { name }
    if @rules_out(id, date) and not @put.has((id, name)) { return Track { name, natural: [date] } }
    shifted = @case.shifted(date, @case.rules[min(id, 2) - 1])
      else return Track { name, natural: [date] }
    Track {
      name,
      natural: [date, shifted],
      landing: if @rules_out(id, shifted) { none } else { shifted },
    }
  })

  for (owner, name), date in @added {
    if owner == id { tracks.push(Track { name, natural: [date], landing: date }) }
  }

  for edit track in tracks {
    put = @put.get((id, track.name)) else continue
    track.put = put
    track.landing = if put.is_skipped { none } else { put.to }
  }

  tracks
}

fn Model.pick(edit self, id: Int, target: Target) -> Date {
  tracks = @tracks(id).filter(it => not it.natural.is_empty())
  day = match target {
    :day_of(date, stage) if not tracks.is_empty() => {
      track = tracks[date % tracks.size]
      track.natural.get(stage - 1) else (track.landing else winter(date))
    }
    :any_day(offset) | :day_of(offset, _) => winter(offset)
    :again(ago) => @named.get(@named.size - ago) else winter(ago)
  }

  @named.push(day)
  day
}

fn Model.move(edit self, id: Int, from: Date, to: Date) {
  tracks = @tracks(id)
  var taken = tracks.filter(it => it.landing == from)
  if taken.is_empty() {
    @set_skipped(id, from, false)
    taken =
      tracks.filter(it => if it.put is some(put) { put.to == from } else { it.natural.has(from) })
  }

  if taken.is_empty() {
    taken = tracks.filter(it => it.natural.has(from) or it.put?.from == from)
  }

  for track in taken {
    first = if track.put is some(put) and put.to == from { put.from } else { from }
    @put[(id, track.name)] = Put { from: first, to }
  }
}

fn Model.skip(edit self, id: Int, day: Date) {
  tracks = @tracks(id)
  is_listed = tracks.any(it => it.landing == day)
  for track in tracks {
    put = track.put else continue
    is_change_of_mind =
      not is_listed and put.from == day and put.to != day and track.natural.has(day)
    if is_change_of_mind { _ = @put.swap_remove((id, track.name)) }
  }

  moved = @put.keys()
  @added.retain((key, date) => key.0 != id or date != day or moved.has(key))
  @set_skipped(id, day, true)
}

fn Model.set_skipped(edit self, id: Int, day: Date, is_skipped: Bool) {
  if is_skipped { @skipped.add((id, day)) } else { _ = @skipped.swap_remove((id, day)) }
  for (owner, _), edit put in @put {
    if owner == id and put.to == day { put.is_skipped = is_skipped }
  }
}

// Adding a day again gives the same date back, unless that one has been moved away.
fn Model.add(edit self, id: Int, day: Date) {
  var number = 0
  while @put.has((id, :added(id, day, number))) { number += 1 }
  @added[(id, :added(id, day, number))] = day
}

fn Model.moves_made(self, id: Int) -> Set<Text> {
  Set.of(@tracks(id).filter_map(track => {
    (from, to) = (try track.put?.from, try track.landing)
    if from == to { return none }
    some("{plain_date(from.day_number())} moves to {plain_date(to.day_number())}")
  }))
}

fn Plan.moves_read_back(self, id: Int) -> Set<Text> {
  text = small_print(@series[id - 1], @schedule(id))
  Set.of(text.split('.').list().filter(it => it.contains("moves")).map(it => "{it.trim()}"))
}

fn Plan.change(edit self, id: Int, make_change: fn(edit Series)) {
  var series = copy @series[id - 1]
  make_change(edit series)
  @put(series)
}

fn Plan.listed(self, id: Int) -> List<Date> { @schedule(id).dates.map(days.date_of) }

test "dates stay where they're put, through any run of changes" (
  case: Case,
  length: Offset,
  steps: Steps,
) {
  set_time_limit(120s)
  var model = Model {
    case: Case { ..case, start: case.start % 40 },
    last: winter(120 - length % 70),
  }

  var plan = model.case.plan()
  plan.office = case.office()
  plan.put(Series { ..plan.series[1], id: 3 })
  plan.change(3, it => it.hang_on(2))
  plan.change(1, it => {
    it.pattern.end = model.last
    it.exceptions = []
  })

  for step in steps {
    match step {
      :move(id, source, target) => {
        from = model.pick(id, source)
        to = model.pick(id, target)
        if from == to { continue }  // The page refuses this.
        model.move(id, from, to)
        before = plan.listed(id)
        add_exception(edit plan, id, :move(from, to))

        // Whatever the model says, moving a listed day neither adds nor loses another.
        if before.has(from) {
          expect Set.of(plan.listed(id)) == Set.of(before.filter(it => it != from) + [to])
        }
      }
      :skip(id, target) => {
        day = model.pick(id, target)
        model.skip(id, day)
        before = plan.listed(id)
        add_exception(edit plan, id, :skip(day))

        // A skipped day is gone, and its date turns up nowhere else.
        expect plan.listed(id).all(it => it != day and before.has(it))
      }
      :add(id, target) => {
        day = model.pick(id, target)
        model.add(id, day)
        add_exception(edit plan, id, :extra(day))
      }
      :pause(id, target, days) => {
        first = model.pick(id, target)
        for day in first.through(plus(first, days)) { model.paused.add((id, day)) }
        add_exception(edit plan, id, :pause(first, plus(first, days)))
      }
      :close(first, days, is_weeks) => {
        for offset in first..min(121, first + days * (if is_weeks { 7 } else { 1 })) {
          model.case.holidays.push(offset)
        }
      }
      :reopen => model.case.holidays = []
      :work(days) => model.case.work_days = days
      :choose(rules) => {
        model.case.rules = rules
        for id in 1..=3 { plan.change(id, it => it.days_off = rules[min(id, 2) - 1]) }
      }
    }

    plan.office = model.case.office()
    for id in 1..=3 {
      expect Set.of(plan.listed(id)) == Set.of(model.tracks(id).filter_map(it => it.landing))
      expect plan.moves_read_back(id) == model.moves_made(id)
    }
  }
}
