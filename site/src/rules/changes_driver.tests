// Takes each change in both a plan and the slow model, and compares them after it.
import ../words/readback { small_print }
import ./changes_model { Model }
import ./changes_steps { Edit, Step, Target, rival }
import ./clearance { ClearRule }
import ./days { Weekday }
import ./exception { Exception }
import ./fixtures { change, dates_of, reloaded }
import ./link { Link }
import ./model { Case, Offset, plus, winter }
import ./moves { add_exception }
import ./pattern { Pattern }
import ./plan { Plan }
import ./series { Series }
import ./shift { DayOffRule }

pub fn check_run(case: Case, length: Offset, steps: [Step]) {
  var pair = Pair(case, length)
  for step in steps {
    pair.take_step(step)
    pair.compare()
  }

  for id in 1..=3 {
    check_tags(pair.plan, id)
    check_ids(pair.plan, id)
  }
}

data Pair { plan: Plan, model: Model, before_edit: Model }

fn Pair.new(case: Case, length: Offset) -> Pair {
  (count, kind, direction) = case.link
  link = Link { parent: 1, count, kind, direction }
  model = Model {
    case: Case { ..case, start: case.start % 40 },
    last: winter(120 - length % 70),
    links: [none, link, Link { ..link, parent: 2 }],
  }

  var plan = model.case.plan()
  plan.office = case.office()
  plan.put(Series { ..plan.series[1], id: 3 })
  change(edit plan, 3, it => it.hang_on(2))
  change(edit plan, 1, it => {
    it.pattern.end = model.last
    it.exceptions = []
  })

  plan.put(Series {
    id: rival,
    name: "Rival",
    pattern: Pattern {
      start: winter(0),
      end: winter(120),
      unit: :week,
      weekdays: model.rival_days,
    },
    days_off: DayOffRule { on_holiday: :keep, on_weekend: :keep },
  })

  Pair { plan, model, before_edit: model }
}

fn Pair.take_step(edit self, step: Step) {
  exceptions = @plan.series.map(it => it.exceptions)
  match step {
    :move(id, from, to) => @move(id, from, to)
    :skip(id, day) => @skip(id, day)
    :add(id, day) => @add(id, day)
    :pause(id, first, days) => @pause(id, first, days)
    :skip_month(id, day) => @skip_month(id, day)
    :remove(id, nth) => @remove(id, nth)
    :save => @save()
    :revise(revision) => @revise(revision)
    :revert => @take_clauses(copy @before_edit)
    :close(first, days, is_weeks) => @close(first, days * (if is_weeks { 7 } else { 1 }))
    :reopen => @model.case.holidays = []
    :work(days) => @model.case.work_days = days
    :choose(rules) => @choose(rules)
    :keep_clear(id, clearing) => @keep_clear(id, clearing.rule_for(id))
    :rival(weekdays) => @put_rival_on(weekdays)
  }

  is_edit = step is :revise(_) | :revert
  if not is_edit and @plan.series.map(it => it.exceptions) != exceptions { @model.run = none }
  @plan.office = @model.case.office()
}

fn Pair.compare(self) {
  for id in 1..=3 {
    expect Set.of(dates_of(@plan, id)) == Set.of(@model.listed(id))
    expect moves_read_back(@plan, id) == @model.moves_made(id)
  }
}

fn Pair.move(edit self, id: Int, source: Target, target: Target) {
  from = @model.pick(id, source)
  to = @model.pick(id, target)
  if from == to { return }  // The page refuses this.
  @model.move(id, from, to)
  before = dates_of(@plan, id)
  add_exception(edit @plan, id, :move(from, to))

  // Whatever the model says, moving a listed day neither adds nor loses another.
  if before.has(from) {
    expect Set.of(dates_of(@plan, id)) == Set.of(before.filter(it => it != from) + [to])
  }

  // Nor does moving any other day bring a date back, though it takes that day's skip away.
  expect dates_of(@plan, id).all(it => it == to or before.has(it))
}

fn Pair.skip(edit self, id: Int, target: Target) {
  day = @model.pick(id, target)
  @model.skip(id, day)
  before = dates_of(@plan, id)
  add_exception(edit @plan, id, :skip(day))

  // A skipped day is gone, and its date turns up nowhere else.
  expect dates_of(@plan, id).all(it => it != day and before.has(it))
}

fn Pair.add(edit self, id: Int, target: Target) {
  day = @model.pick(id, target)
  @model.add(id, day)
  add_exception(edit @plan, id, :extra(day))
}

fn Pair.pause(edit self, id: Int, target: Target, days: Int) {
  first = @model.pick(id, target)
  @model.pauses.push((id, first, plus(first, days)))
  add_exception(edit @plan, id, :pause(first, plus(first, days)))
}

fn Pair.skip_month(edit self, id: Int, target: Target) {
  month = @model.pick(id, target).month
  @model.skipped_months.push((id, month))
  add_exception(edit @plan, id, :skip_month(month))
}

fn Pair.remove(edit self, id: Int, nth: Int) {
  all = copy @plan.series[id - 1].exceptions
  for made in all.filter(it => reads_alike(it, all[nth % all.size])) {
    @model.remove(id, made)
    change(edit @plan, id, it => it.remove_exception(made))
  }
}

// The model knows a move by its two days, as a reader does, so such twins are removed together.
fn reads_alike(one: Exception, other: Exception) -> Bool {
  (:moved(move), :moved(twin)) = (one, other) else return one == other
  move.from == twin.from and move.to == twin.to
}

fn Pair.save(edit self) {
  reopened = reloaded(@plan)
  expect reopened == @plan
  @plan = reopened
}

fn Pair.revise(edit self, revision: Edit) {
  @before_edit = copy @model
  var wanted = copy @model
  wanted.revise(revision)
  @take_clauses(wanted)
}

// Edits the plan and the model, a series at a time, until they have these clauses.
fn Pair.take_clauses(edit self, wanted: Model) {
  for id in 1..=3 {
    before = copy @model
    @model.links[id - 1] = wanted.links[id - 1]
    if id == 1 {
      Case { rules, work_days, holidays, .. } = copy @model.case
      @model.case = Case { ..wanted.case, rules, work_days, holidays }
      @model.last = wanted.last
    }

    if @model == before { continue }
    @model.take_edit(before, id)
    change(edit @plan, id, it => {
      it.link = @model.links[id - 1]
      if id == 1 { it.pattern = @model.case.pattern(@model.last) }
    })
  }
}

fn Pair.close(edit self, first: Offset, days: Int) {
  for offset in first..min(121, first + days) { @model.case.holidays.push(offset) }
}

fn Pair.choose(edit self, rules: [DayOffRule; 2]) {
  @model.case.rules = rules
  for id in 1..=3 {
    change(edit @plan, id, it => it.days_off = rules[min(id, 2) - 1])
  }
}

fn Pair.keep_clear(edit self, id: Int, rule: ClearRule) {
  @model.clear_rules[id - 1] = rule
  change(edit @plan, id, it => it.keeps_clear = rule)
}

fn Pair.put_rival_on(edit self, weekdays: [Weekday]) {
  if weekdays != @model.rival_days { @model.run = none }
  @model.rival_days = weekdays
  change(edit @plan, rival, it => it.pattern.weekdays = weekdays)
}

fn moves_read_back(plan: Plan, id: Int) -> Set<Text> {
  text = small_print(plan.series[id - 1], plan.schedule(id), plan)
  Set.of(text.split('.').list().filter(it => it.contains(" move")).map(it => "{it.trim()}"))
}

// Tidying away all that's tagged "changes no date" has to leave the dates as they are.
fn check_tags(plan: Plan, id: Int) {
  schedule = plan.schedule(id)
  var tidied = copy plan
  change(edit tidied, id, it => it.exceptions.retain(made => schedule.is_changed_by(made)))
  expect dates_of(tidied, id) == dates_of(plan, id)
}

// The proofs about moving a day rely on this: dates on different days never share an id.
fn check_ids(plan: Plan, id: Int) {
  entries = plan.schedule(id).entries
  landings = Map.of(entries, it => (it.slot.id, it.landing()))
  expect entries.all(it => landings[it.slot.id] == it.landing())
}
