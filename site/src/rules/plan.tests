import ./days { Span }
import ./example { example_plan }
import ./exception { Exception }
import ./fixtures { date, on, written }
import ./link { Link }
import ./moves { add_exception }
import ./pattern { Pattern }
import ./position { Position }

fn first_dates(plan: Plan, id: Int) -> Text {
  written(plan.schedules(plan.office.calendar())[id].dates[..4])
}

test "a series counts from where its parent's dates ended up" {
  expect first_dates(example_plan(2027), 1) == "2027-01-15 2027-01-29 2027-02-12 2027-02-26"
  expect first_dates(example_plan(2027), 2) == "2027-01-12 2027-01-26 2027-02-09 2027-02-23"
}

test "a series can hang on one that comes after it in the plan" {
  var plan = example_plan(2027)
  expect plan.put(Series {
    ..plan.series[0],
    link: Link { parent: 3, count: 1, direction: :after },
  })

  expect first_dates(plan, 1) == "2027-02-01 2027-04-01 2027-06-01 2027-08-02"
  expect first_dates(plan, 2) == "2027-01-27 2027-03-29 2027-05-26 2027-07-28"
}

test "a skipped date leaves a gap, with its reason, in the series that hang on it" {
  var plan = example_plan(2027)
  plan.put(Series { ..plan.series[0], exceptions: [:skip(date("2027-01-29"))] })
  expect first_dates(plan, 2) == "2027-01-12 2027-02-09 2027-02-23 2027-03-10"
  gaps = plan.schedules(plan.office.calendar())[2].entries.filter(it => it.slot.is_vacant())
  expect gaps.map(it => (it.slot.day, it.slot.cause))
    == [(on("2027-01-26"), :orphaned(on("2027-01-29")))]
}

test "a series can't hang on itself, on its own follower or on nothing" {
  var plan = example_plan(2027)
  expect not plan.put(Series { ..plan.series[0], link: Link { parent: each(1, 2, 99) } })
  expect plan == example_plan(2027)
}

test "removing a series removes those that hang on it" {
  var plan = example_plan(2027)
  plan.put(Series { ..plan.series[4], link: Link { parent: 2 } })
  plan.remove([plan.series[0]] + plan.followers(1))
  expect plan.series.map(it => it.id) == [3, 4]
}

test "a saved plan reads back, unless it has a loop or a repeated id" {
  saved = json.encode(example_plan(2027))
  expect json.try_decode<Plan>(saved) == example_plan(2027)
  expect json.try_decode<Plan>(saved.replace(`"parent":1`, `"parent":2`)) is none
  expect json.try_decode<Plan>(saved.replace(`"id":5`, `"id":4`)) is none
}

test "a day that the parent lost has one reason, and a day that it still lists has none" {
  var plan = example_plan(2027)
  exceptions = [
    Exception.skip(date("2027-02-26")), :skip(date("2027-04-30")), :extra(date("2027-04-30")),
  ]
  pattern = Pattern {
    ..plan.series[0].pattern,
    positions: [Position { nth: 30 }, Position { nth: 31 }],
  }

  plan.put(Series { ..plan.series[0], pattern, exceptions: exceptions[..] })
  plan.put(Series { ..plan.series[2], link: Link { parent: 2 } })
  add_exception(edit plan, 2, :move(date("2027-04-27"), date("2027-04-20")))
  (id, lost) = each((2, "2027-02-26"), (3, "2027-02-23"))
  gaps = plan.schedule(id).touching(Span.of_year(2027)).filter(it => it.slot.is_vacant())
  expect gaps.map(it => it.slot.cause) == [:orphaned(on(lost))]
}
