// Moves dates on the page, and then changes what's around them.
import codec
import sha256
import test_tabs { BrowserTab, css, open_tab }
import ./reading { days_in, exceptions, figures, reasons }
import ./using {
  add_exception, backup, both_in, choose, click_day, close, enter, export, move, restore, skip,
}

with test_tabs

// A plan in the first saved format, where a move only names two days.
const first_format = """
  \{"office": \{}, "series": [
    \{"id": 1, "name": "Payday", "exceptions": [\{"move": ["2027-12-30", "2027-12-17"]}], "pattern":
      \{"start": "2027-01-01", "positions": [\{"nth": 1, "kind": "working_day", "is_from_end": true}]}},
    \{"id": 2, "name": "Timesheets due", "pattern": \{"start": "2027-01-01"}, "link": \{"parent": 1}}
  ]}
  """

fn pay_before_christmas(tab: BrowserTab) {
  tab.click("Remove the 15th day")
  tab.type("Position 1", "last")
  tab.type("Kind of day 1", "working day")
  move(tab, "12-30", "12-17")
}

fn id_of(events: Map<Text, Text>, event: Str) -> Text {
  events.keys().first_where(id => events[id] == event) else panic("the file has no such event")
}

fn expect_it_to_outlast_a_winter_break(tab: BrowserTab) {
  close(tab, "12-27", "12-31")
  tab.reload()
  expect days_in(tab, "December") == "17"
  choose(tab, "Timesheets due")
  expect days_in(tab, "December") == "14"
  choose(tab, "Payday")
  click_day(tab, "2027-12-23")
  expect reasons(tab)[0] == "Not in Payday" and reasons(tab).last() == "You moved it to Fri 17 Dec."
  tab.click("Remove the exception")
  expect days_in(tab, "December") == "23"
}

test "a payday that's moved outlasts a later holiday" {
  set_time_limit(120s)
  tab = open_tab("/")
  pay_before_christmas(tab)
  expect_it_to_outlast_a_winter_break(tab)
}

test "a move holds in a backup" {
  set_time_limit(120s)
  tab = open_tab("/")
  pay_before_christmas(tab)
  expect_it_to_outlast_a_winter_break(restore(backup(tab)))
}

test "a move holds in a backup of the first format" {
  set_time_limit(120s)
  expect_it_to_outlast_a_winter_break(restore(first_format))
}

test "a move holds in a browser that has the first format" {
  set_time_limit(120s)
  tab = open_tab("/")
  tab.store(:local, "plan", first_format)
  tab.reload()
  expect_it_to_outlast_a_winter_break(tab)
}

test "a date that's moved from where it shifted to outlasts the choice for holidays" {
  tab = open_tab("/")
  click_day(tab, "2027-02-12")
  tab.click("Move it…")
  tab.type("To", "2027-02-10")
  tab.click("Add exception")
  for choice in ["shift to the working day after", "cancel it"] {
    tab.type("On a holiday", choice)
    expect days_in(tab, "February") == "10 26"
  }
}

test "a moved date stays when the one that it's counted from is moved" {
  tab = open_tab("/")
  choose(tab, "Timesheets due")
  move(tab, "03-10", "03-08")
  choose(tab, "Payday")
  move(tab, "03-15", "03-17")
  choose(tab, "Timesheets due")
  expect days_in(tab, "March") == "8 25"
}

test "a moved date moves again, and back to where it came from" {
  tab = open_tab("/")
  move(tab, "03-15", "03-17")
  move(tab, "03-17", "03-18")
  expect days_in(tab, "March") == "18 30"
  move(tab, "03-18", "03-15")
  expect days_in(tab, "March") == "15 30"
}

test "a moved date is skipped, and is there again without the skip" {
  tab = open_tab("/")
  move(tab, "03-15", "03-17")
  skip(tab, "03-17")
  expect days_in(tab, "March") == "30"
  choose(tab, "Timesheets due")
  expect days_in(tab, "March") == "25"
  choose(tab, "Payday")
  click_day(tab, "2027-03-17")
  expect reasons(tab)[2..]
    == ["You moved it to Wed 17 Mar.", "Your exception “Not on 17 March 2027” skips it."]
  tab.click("Remove the exception")
  expect days_in(tab, "March") == "17 30"
}

test "an added date moves, and its day can be added again" {
  tab = open_tab("/")
  add_exception(tab, "Add a date", [("Date", "2027-03-17")])
  move(tab, "03-17", "03-18")
  expect days_in(tab, "March") == "15 18 30"
  add_exception(tab, "Add a date", [("Date", "2027-03-17")])
  expect days_in(tab, "March") == "15 17 18 30"
}

test "the list and the readback own up to a move that has no date" {
  tab = open_tab("/")
  move(tab, "03-15", "03-17")
  enter(tab, "End", "2027-02-28")
  expect days_in(tab, "March") == ""
  expect exceptions(tab) == ["15 March 2027 moves to 17 March 2027 changes no date"]
  expect not tab.has_text(css(".small-print"), "moves to")
  expect tab.has_text(css(".small-print"), "Moving 15 March 2027 to 17 March 2027 changes no date.")
  tab.click("Remove the end")
  expect days_in(tab, "March") == "17 30"
  expect tab.has_text(css(".small-print"), "15 March 2027 moves to 17 March 2027.")
}

fn expect_one_move(tab: BrowserTab, sentence: Str) {
  expect exceptions(tab) == [sentence] and tab.is_visible("Remove “{sentence}”")
  expect tab.has_text(css(".small-print"), ". {sentence}.")
}

test "the readback and the list name the day that a moved deadline is now planned on" {
  set_time_limit(120s)
  tab = open_tab("/")
  tab.click("Remove the 15th day")
  tab.type("Position 1", "last")
  choose(tab, "Timesheets due")
  move(tab, "04-27", "04-20")
  choose(tab, "Payday")
  tab.type("Position 1", "first")
  choose(tab, "Timesheets due")
  expect days_in(tab, "March") == "" and days_in(tab, "April") == "20 27"
  expect_one_move(tab, "29 March 2027 moves to 20 April 2027")
  choose(tab, "Payday")
  tab.type("Position 1", "last")
  choose(tab, "Timesheets due")
  expect_one_move(tab, "27 April 2027 moves to 20 April 2027")
}

test "a closure changes the day that a move names, but a shift through that day doesn't" {
  set_time_limit(120s)
  tab = open_tab("/")
  move(tab, "05-14", "05-12")
  expect_one_move(tab, "14 May 2027 moves to 12 May 2027")
  choose(tab, "Timesheets due")
  move(tab, "03-10", "03-08")
  close(tab, "03-15", "03-15")
  expect_one_move(tab, "9 March 2027 moves to 8 March 2027")
  click_day(tab, "2027-03-08")
  expect tab.attribute("Remove the exception", "data-tip") == "9 March 2027 moves to 8 March 2027"
}

test "an added date that has been moved isn't said to change no date" {
  tab = open_tab("/")
  add_exception(tab, "Add a date", [("Date", "2027-03-17")])
  move(tab, "03-17", "03-18")
  expect exceptions(tab) == ["Also on 17 March 2027", "17 March 2027 moves to 18 March 2027"]
}

test "changing the unit and changing it back loses no payday, even with a reload between" {
  set_time_limit(120s)
  tab = open_tab("/")
  move(tab, "04-30", "04-28")
  tab.click("Add another day")
  for (unit, reloads) in [("day", false), ("day", true), ("week", false), ("year", false)] {
    tab.type("Unit", unit)
    if reloads { tab.reload() }
    tab.type("Unit", "month")
    expect both_in(tab, "April") == ("15 28 30", "12 23 27")
    expect figures(tab).starts_with("27 dates")
  }
}

test "going back to \"month\" loses no payday, after an end, a skip or a closure" {
  set_time_limit(120s)
  tab = open_tab("/")
  move(tab, "04-30", "04-28")
  tab.click("Add another day")
  tab.type("Unit", "day")
  match each("end", "skip", "closure") {
    "end" => enter(tab, "End", "2027-12-31")
    "skip" => skip(tab, "11-03")
    else => {
      close(tab, "11-03", "11-03")
      tab.reload()
    }
  }

  tab.type("Unit", "month")
  expect both_in(tab, "April") == ("15 28 30", "12 23 27")
}

test "going back to \"month\" after a skip loses no deadline" {
  set_time_limit(120s)
  tab = open_tab("/")
  choose(tab, "Timesheets due")
  move(tab, "04-27", "04-20")
  choose(tab, "Payday")
  tab.click("Add another day")
  tab.type("Unit", "day")
  skip(tab, "11-03")
  tab.type("Unit", "month")
  expect both_in(tab, "April") == ("15 30", "12 20 27")
}

test "a moved deadline follows its day of the month, whichever menu is touched first" {
  set_time_limit(120s)
  tab = open_tab("/")
  tab.type("Position 2", "last")
  choose(tab, "Timesheets due")
  move(tab, "03-10", "03-08")
  move(tab, "03-26", "03-24")
  choose(tab, "Payday")
  menus = [("Position 1", "last"), ("Kind of day 1", "Friday")]
  for at in each([0, 1], [1, 0]) { tab.type(menus[at].0, menus[at].1) }
  expect both_in(tab, "March") == ("26 31", "8 24")

  tab.click("Remove the last Friday")
  choose(tab, "Timesheets due")
  expect days_in(tab, "March") == "24"
  expect exceptions(tab) == [
    "10 March 2027 moves to 8 March 2027 changes no date",
    "26 March 2027 moves to 24 March 2027",
  ]
}

test "a moved date that days off have left without its day keeps to the start and the end" {
  set_time_limit(120s)
  tab = open_tab("/")
  tab.click("Remove the 15th day")
  tab.type("Position 1", "21st")
  tab.type("Kind of day 1", "working day")
  tab.type("If a month lacks the day", "skip it that month")
  move(tab, "03-29", "03-26")
  close(tab, "03-15", "03-19")
  enter(tab, "End", "2027-03-10")
  expect both_in(tab, "March") == ("", "") and figures(tab).starts_with("0 dates")
  expect tab.has_text(css(".small-print"), "Moving 29 March 2027 to 26 March 2027 changes no date.")
  enter(tab, "End", "2027-03-31")
  expect both_in(tab, "March") == ("26", "23")
  enter(tab, "Start", "2027-03-30")
  expect both_in(tab, "March") == ("", "") and figures(tab).starts_with("0 dates")
}

test "events keep their ids through a rename, a move, a closure, a reload and a backup" {
  set_time_limit(120s)
  tab = open_tab("/")
  first = export(tab, "All series")
  enter(tab, "Name", "Salary")
  move(tab, "04-30", "04-28")
  close(tab, "06-15", "06-15")
  tab.reload()
  second = export(tab, "All series")
  expect first.size == 78 and Set.of(second.keys()) == Set.of(first.keys())
  for (was, now) in [
    ("Payday 20270430", "Salary 20270428"),
    ("Payday 20270615", "Salary 20270614"),
    ("Timesheets due 20270427", "Timesheets due 20270423"),
    ("Timesheets due 20270610", "Timesheets due 20270609"),
  ] {
    expect second[id_of(first, was)] == now
  }

  expect export(restore(backup(tab)), "All series") == second
}

test "two dates on one day are one event, and another year has none of this year's ids" {
  set_time_limit(120s)
  tab = open_tab("/")
  first = export(tab, "Payday")
  move(tab, "04-30", "04-15")
  merged = export(tab, "Payday")
  expect first.size == 24 and merged.size == 23
  expect first[id_of(merged, "Payday 20270415")] is "Payday 20270415" | "Payday 20270430"
  tab.click("Remove “30 April 2027 moves to 15 April 2027”")
  expect export(tab, "Payday") == first
  tab.click("Next year")
  next = export(tab, "Payday")
  expect next.size == 24 and not next.any((id, _) => first.has(id))
}

// The page saved this on 8 January 2027, after the steps in the test below.
const daily_backup: Str = embed "samples/backup.json"

test "the same steps save the same text as they did on an earlier page" {
  set_time_limit(120s)
  tab = open_tab("/")
  tab.click("Days off")
  tab.click("Presidents' Day")
  tab.type("Public holidays", "England and Wales")
  tab.press("escape")
  move(tab, "04-30", "04-28")
  tab.click("Add another day")
  tab.type("Unit", "day")
  skip(tab, "11-03")
  enter(tab, "Interval", "2")
  expect backup(tab) == daily_backup
}

test "an earlier page's backup goes back to \"month\" with its dates, its ticks and its event ids" {
  set_time_limit(120s)
  tab = restore(daily_backup)
  enter(tab, "Interval", "1")
  tab.type("Unit", "month")
  expect both_in(tab, "April") == ("15 28 30", "12 23 27")
  tab.click("Days off")
  tab.type("Public holidays", "United States (federal)")
  expect not tab.is_checked("Presidents' Day") and days_in(tab, "February") == "15 26"
  tab.press("escape")

  // This digest is of the events that the earlier page gave after the same steps.
  events = export(tab, "All series").map((id, event) => "{id} {event}")
  expect events.size == 85
  expect codec.hex(sha256.sha256(events.join("\n")))
    == "93bd5c6fbff92b4a75885f27961495e8553b12f7d7b9fc45b685fcfe27acd34a"
}
