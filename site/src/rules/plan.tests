import ./days { Span }
import ./example { example_plan }
import ./exception { Exception }
import ./fixtures { change, date, keep_clear, move, on, timesheets, written }
import ./link { Link }
import ./older_plans { read_plan }
import ./pattern { Pattern }
import ./position { Position }

fn first_dates(plan: Plan, id: Int) -> Text {
  written(plan.schedules(plan.office.calendar())[id].dates[..4])
}

test "a series counts from where its parent's dates ended up" {
  expect first_dates(example_plan(2027), 1) == "2027-01-15 2027-01-29 2027-02-12 2027-02-26"
  expect first_dates(example_plan(2027), 2) == "2027-01-12 2027-01-26 2027-02-09 2027-02-23"
}

test "a series can hang on one that comes after it in the plan" {
  var plan = example_plan(2027)
  expect plan.put(Series {
    ..plan.series[0],
    link: Link { parent: 3, count: 1, direction: :after },
  })

  expect first_dates(plan, 1) == "2027-02-01 2027-04-01 2027-06-01 2027-08-02"
  expect first_dates(plan, 2) == "2027-01-27 2027-03-29 2027-05-26 2027-07-28"
}

test "a skipped date leaves a gap, with its reason, in the series that hang on it" {
  var plan = example_plan(2027)
  plan.put(Series { ..plan.series[0], exceptions: [:skip(date("2027-01-29"))] })
  expect first_dates(plan, 2) == "2027-01-12 2027-02-09 2027-02-23 2027-03-10"
  gaps = plan.schedules(plan.office.calendar())[2].entries.filter(it => it.slot.is_vacant())
  expect gaps.map(it => (it.slot.day, it.slot.cause))
    == [(on("2027-01-26"), :orphaned(on("2027-01-29")))]
}

test "a series can't hang on itself, on its own follower or on nothing" {
  var plan = example_plan(2027)
  expect not plan.put(Series { ..plan.series[0], link: Link { parent: each(1, 2, 99) } })
  expect plan == example_plan(2027)
}

test "removing a series removes those that hang on it" {
  var plan = example_plan(2027)
  plan.put(Series { ..plan.series[4], link: Link { parent: 2 } })
  plan.remove([plan.series[0]] + plan.followers(1))
  expect plan.series.map(it => it.id) == [3, 4]
}

test "a saved plan reads back, unless it has a loop or a repeated id" {
  saved = json.encode(example_plan(2027))
  expect json.try_decode<Plan>(saved) == example_plan(2027)
  expect json.try_decode<Plan>(saved.replace(`"parent":1`, `"parent":2`)) is none
  expect json.try_decode<Plan>(saved.replace(`"id":5`, `"id":4`)) is none
}

test "a day that the parent lost has one reason, and a day that it still lists has none" {
  var plan = example_plan(2027)
  exceptions = [
    Exception.skip(date("2027-02-26")), :skip(date("2027-04-30")), :extra(date("2027-04-30")),
  ]
  pattern = Pattern {
    ..plan.series[0].pattern,
    positions: [Position { nth: 30 }, Position { nth: 31 }],
  }

  plan.put(Series { ..plan.series[0], pattern, exceptions: exceptions[..] })
  plan.put(Series { ..plan.series[2], link: Link { parent: 2 } })
  move(edit plan, timesheets, "04-27", "04-20")
  (id, lost) = each((2, "2027-02-26"), (3, "2027-02-23"))
  gaps = plan.schedule(id).touching(Span.of_year(2027)).filter(it => it.slot.is_vacant())
  expect gaps.map(it => it.slot.cause) == [:orphaned(on(lost))]
}

test "a series can't keep clear of itself, of one that depends on it or of nothing" {
  var plan = example_plan(2027)
  expect keep_clear(edit plan, 3, [2]) and keep_clear(edit plan, 2, [1])
  before = copy plan
  expect not keep_clear(edit plan, 1, [4, each(1, 2, 3, 99)])
  expect not plan.put(Series { ..plan.series[0], link: Link { parent: 3 } })
  expect plan == before
  expect plan.possible_sources(1).map(it => it.id) == [4, 5]
}

test "a saved plan is refused if keeping clear makes a loop, or names a missing series" {
  var plan = example_plan(2027)
  expect keep_clear(edit plan, 3, [2]) and keep_clear(edit plan, 1, [4])
  saved = json.encode(plan)
  expect read_plan(saved) == plan
  expect read_plan(saved.replace(`"others":[4]`, "\"others\":[{each(1, 2, 3, 99)}]")) is none
}

type SeriesId = Int where 1 <= it <= 5

fn leads_to(all: [Series], from: Int, to: Int) -> Bool {
  series = all[from - 1]
  from == to
    or (series.link is some(link) and leads_to(all, link.parent, to))
    or series.keeps_clear.others.any(it => leads_to(all, it, to))
}

test "a source is offered and accepted just if it makes no loop" (
  steps: [(SeriesId, SeriesId, Bool); 12],
) {
  var plan = example_plan(2027)
  for (id, source, is_parent) in steps {
    is_allowed = not leads_to(plan.series, source, id)
    expect plan.possible_sources(id).any(it => it.id == source) == is_allowed
    is_accepted = change(edit plan, id, it => {
      if is_parent { it.hang_on(source) } else { it.keeps_clear.others.push(source) }
    })

    expect is_accepted == is_allowed

    in_order = plan.with_sources([id]).map(it => it.id)
    expect in_order.sorted() == [1, 2, 3, 4, 5].filter(it => leads_to(plan.series, id, it))
    for at, earlier in in_order {
      expect not in_order[at + 1..].any(later => leads_to(plan.series, earlier, later))
    }
  }
}

test "a delete frees the series that keep clear of what goes, if it was told of them as they are" {
  var plan = example_plan(2027)
  expect keep_clear(edit plan, 2, [1])
    and keep_clear(edit plan, 3, [2, 4, 1])
    and keep_clear(edit plan, 5, [4])
  going = copy plan.series[..2]
  keepers = plan.keepers(going)
  expect keepers.map(it => it.id) == [3]

  var changed = copy plan
  expect keep_clear(edit changed, each(3, 5), [1])
  before = copy changed
  changed.remove(going, keepers: keepers)
  expect changed == before

  plan.remove(going, keepers: keepers)
  expect plan.series.map(it => (it.id, it.keeps_clear.others)) == [(3, [4]), (4, []), (5, [4])]
}
