// Opens a plan in each older format. first_format.tests draws many more in the first.
import ./example { example_plan }
import ./fixtures {
  change, date, days_in, last_day, move, opened, payday, timesheets, try_daily, without_numbers,
}
import ./pattern { Unit }

test "a plan in the first format opens with the dates that it had" {
  var first = example_plan(2027)
  moves = [
    ("02-12", "02-10"), ("02-15", "02-11"), ("03-15", "03-17"), ("03-17", "03-18"),
    ("04-01", "04-02"),
  ]
  change(edit first, payday, it => {
    it.exceptions =
      moves.map(((from, to)) => Exception.move(date("2027-{from}"), date("2027-{to}")))
    it.exceptions += [:skip(date("2027-03-17")), :extra(date("2027-04-01"))]
  })

  change(edit first, timesheets, it => it.exceptions = [
    :move(date("2027-03-12"), date("2027-03-11")),
  ])
  plan = opened(without_numbers(first))
  expect [2, 3, 4].map(month => days_in(plan, payday, month)) == ["11 26", "17 30", "1 15 30"]
  expect days_in(plan, timesheets, 3) == "11 25 29"
  expect read_plan(json.encode(plan)) == plan
}

// Opens a plan in the second format. Payday's last day of April is moved to the 28th, and March's
// timesheets are moved to the 8th for the 15th day, and to the 24th for the last day.
fn second_format(positions: Str) -> Plan {
  text = `
    {"office": {}, "series": [
      {"id": 1, "name": "Payday", "pattern": {"start": "2027-01-01", "positions": [POSITIONS]},
        "exceptions": [{"moved": {"from": "2027-04-30", "to": "2027-04-28", "holds": [
          {"id": {"origin": {"in_month": ["2027-04", LAST]}}, "day": 20938, "is_cut": false}]}}]},
      {"id": 2, "name": "Timesheets due", "pattern": {"start": "2027-01-01"}, "link": {"parent": 1},
        "exceptions": [
          {"moved": {"from": "2027-03-10", "to": "2027-03-08", "holds": [
            {"id": {"origin": {"in_month": ["2027-03", {"nth": 15}]}, "root": 1,
              "link": {"parent": 1}}, "day": 20887, "is_cut": false}]}},
          {"moved": {"from": "2027-03-26", "to": "2027-03-24", "holds": [
            {"id": {"origin": {"in_month": ["2027-03", LAST]}, "root": 1,
              "link": {"parent": 1}}, "day": 20903, "is_cut": false}]}}]}]}
    `
  filled = text.replace("POSITIONS", positions).replace("LAST", `{"nth": 1, "is_from_end": true}`)
  opened(filled)
}

test "a plan in the second format opens with its dates, and its moves follow their days" {
  var plan = second_format(`{"nth": 15}, LAST`)
  expect days_in(plan, payday, 4) == "15 28" and days_in(plan, timesheets, 3) == "8 24"
  expect read_plan(json.encode(plan)) == plan
  change(edit plan, payday, it => it.pattern.positions[0] = last_day)
  change(edit plan, payday, it => it.pattern.positions[0].kind = :weekday(:friday))
  expect days_in(plan, payday, 3) == "26 31" and days_in(plan, timesheets, 3) == "8 24"
}

test "in the second format, a move has both of two days that were saved alike" {
  var plan = second_format("LAST, LAST")
  expect days_in(plan, payday, 4) == "28" and days_in(plan, timesheets, 3) == "24"
  at = each(0, 1)
  change(edit plan, payday, it => it.pattern.positions[at].kind = :weekday(:friday))
  expect days_in(plan, timesheets, 3) == "24"
  change(edit plan, payday, it => it.pattern.positions[at].kind = :day)
  expect days_in(plan, payday, 4) == "28" and days_in(plan, timesheets, 3) == "24"
}

test "in the second format, the move of a day that was removed comes back when it's added" {
  var plan = second_format(`{"nth": 15}`)
  expect days_in(plan, timesheets, 3) == "8"
  change(edit plan, payday, it => it.pattern.add_position())
  expect days_in(plan, payday, 4) == "15 28" and days_in(plan, timesheets, 3) == "8 24"
}

test "a date that the second format listed past its end stays until the start or end is edited" {
  text = `
    {"office": {"closures": [{"name": "Break", "first": "2027-03-15", "last": "2027-03-19"}]},
      "series": [{"id": 1, "name": "Payday", "pattern": {"start": "2027-01-01", "end": "2027-03-10",
        "positions": [{"nth": 21, "kind": "working_day"}], "when_missing": "skip"},
        "exceptions": [{"moved": {"from": "2027-03-29", "to": "2027-03-26", "holds": [
          {"id": {"origin": {"in_month": ["2027-03", {"nth": 21, "kind": "working_day"}]}},
            "day": 20906, "is_cut": false}]}}]}]}
    `
  var plan = opened(text)
  expect days_in(plan, payday, 3) == "26"
  change(edit plan, payday, it => it.pattern.end = date("2027-03-11"))
  expect days_in(plan, payday, 3) == ""
  change(edit plan, payday, it => it.pattern.end = date("2027-03-10"))
  expect days_in(plan, payday, 3) == "26"
}

test "a move in an earlier plan counts as made for the dates that it has" {
  var plan = second_format(`{"nth": 15}, LAST`)
  change(edit plan, payday, it => it.pattern.positions.push(Position { nth: 30 }))
  try_daily(edit plan, _ => {})
  expect days_in(plan, payday, 4) == "15 28 30" and days_in(plan, timesheets, 3) == "8 24 25"
}

test "an earlier plan's move finds its date, if it was saved during or after a try of \"day\"" {
  var plan = example_plan(2027)
  move(edit plan, payday, "04-30", "04-28")
  change(edit plan, payday, it => it.pattern.add_position())
  for unit in [Unit.day, :month][..each(1, 2)] {
    change(edit plan, payday, it => it.pattern.unit = unit)
  }

  dates = plan.schedule(payday).dates
  plan = opened(json.encode(plan).replace(`"made_for"`, `"unknown"`))
  expect plan.schedule(payday).dates == dates and read_plan(json.encode(plan)) == plan
  if each(false, true) { change(edit plan, payday, it => it.pattern.unit = :month) }
  try_daily(edit plan, _ => {})
  expect days_in(plan, payday, 4) == "15 28 30"
}
