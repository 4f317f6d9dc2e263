// Ctrl+Z and Ctrl+Shift+Z, wherever the focus is.
import test_tabs { BrowserTab, css, open_tab }
import time
import ./reading { days_in, headline, series_count }
import ./using { choose, click_day, enter, pick, skip }

with test_tabs

fn dates(tab: BrowserTab) -> List<Text> {
  time.month_names.filter_map(month => {
    days = days_in(tab, month)
    if days.is_empty() { none } else { some("{days} {month}") }
  })
}

test "Ctrl+Z takes back an end, and not the interval that was typed before it" {
  set_time_limit(120s)
  tab = open_tab("/")
  choose(tab, "Board meeting")
  enter(tab, "Interval", "3")
  enter(tab, "End", "2027-06-30")
  all: List<Text> = ["29 January", "30 April", "30 July", "29 October"]
  expect dates(tab) == all[..2]
  tab.press("ctrl+z")
  expect dates(tab) == all and tab.value("End") == ""
  tab.press("ctrl+shift+z")
  expect dates(tab) == all[..2] and tab.value("End") == "2027-06-30"
  tab.press("ctrl+z")
  click_day(tab, "2027-03-10")
  tab.reload()
  choose(tab, "Board meeting")
  expect dates(tab) == all
}

test "a new name outlasts Ctrl+Z after a step, more typing, a duplicate and a day off" {
  set_time_limit(120s)
  tab = open_tab("/")
  enter(tab, "Name", "Salary")
  tab.press_in("Interval", "up")
  expect headline(tab).ends_with("of every second month.")
  tab.press("ctrl+z")
  click_day(tab, "2027-03-10")
  expect tab.value("Name") == "Salary" and headline(tab).ends_with("of every month.")

  plan = tab.stored(:local, "plan")
  tab.type("Name", "Wages")
  tab.press("ctrl+z")
  expect tab.value("Name") == "Salary" and tab.stored(:local, "plan") == plan

  pick(tab, "Duplicate")
  expect series_count(tab) == 6
  tab.press("ctrl+z")
  expect series_count(tab) == 5

  tab.click("Days off")
  tab.click("Presidents' Day")
  tab.press("ctrl+z")
  expect tab.is_checked("Presidents' Day") and days_in(tab, "February") == "12 26"
  expect tab.stored(:local, "plan") == plan
}

// What's saved, and what the editor's fields show.
fn state(tab: BrowserTab) -> (Text?, List<Text>) {
  fields = ["Name", "Interval", "Count", "Start", "End"]
  (
    tab.stored(:local, "plan"),
    fields.filter(it => tab.count(css("input[aria-label={it}]")) > 0).map(it => tab.value(it)),
  )
}

// Leaves typing in the browser's own history, which is shared by all of a page's fields.
fn renamed_tab() -> BrowserTab {
  tab = open_tab("/")
  enter(tab, "Name", "Wages")
  enter(tab, "Name", "Salary")
  tab
}

// Makes one change, and goes back and forth over it from wherever that leaves the focus.
fn expect_undone(tab: BrowserTab, make_change: fn()) {
  before = state(tab)
  make_change()
  after = state(tab)
  expect after.0 != before.0
  for _ in 0..2 {
    tab.press("ctrl+z")
    expect state(tab) == before
    tab.press("ctrl+shift+z")
    expect state(tab).0 == after.0
  }
}

test "the keys take back and bring back each kind of change, from where it leaves the focus" {
  set_time_limit(180s)
  tab = renamed_tab()
  for (field, text) in [
    ("Name", "Pay"), ("Interval", "3"), ("Interval", "4"), ("Start", "2027-02-01"),
    ("End", "2027-11-30"),
  ] {
    expect_undone(tab, () => enter(tab, field, text))
  }

  expect_undone(tab, () => enter(tab, "Interval", "05"))
  expect_undone(tab, () => tab.press_in("Interval", "down"))
  expect_undone(tab, () => tab.type("Position 1", "last"))
  expect_undone(tab, () => tab.click("Remove the end"))
  expect_undone(tab, () => tab.click("Stay in its month"))
  expect_undone(tab, () => enter(tab, "Keep clear of", "lunch"))
  expect_undone(tab, () => skip(tab, "03-09"))
  expect_undone(tab, () => pick(tab, "Duplicate"))
  choose(tab, "Timesheets due")
  expect_undone(tab, () => enter(tab, "Count", "5"))

  tab.click("Days off")
  expect_undone(tab, () => tab.click("Saturday"))
  expect_undone(tab, () => tab.type("Public holidays", "France"))
  expect_undone(tab, () => {
    tab.type("Holiday's name", "Break")
    enter(tab, "First day", "2027-03-09")
  })

  expect_undone(tab, () => tab.click("Remove Break"))
}

// Tab finds the controls, so one that's added later is tried too.
test "the keys do what Undo and Redo do from every control, in the list and in Days off too" {
  set_time_limit(180s)
  tab = renamed_tab()
  before = state(tab)
  enter(tab, "Interval", "2")
  after = state(tab)
  (opener, last) = each(("Dates and reasons", "Rows per page"), ("Days off", "Add holiday"))
  tab.click(opener)
  if opener != "Days off" { tab.focus("Days off") }
  while not tab.is_focused(last) {
    // A date has four stops, and the keys leave the focus at the first.
    is_in_date = tab.count(css("input[type=date]:focus")) > 0
    for _ in 0..(if is_in_date { 4 } else { 1 }) { tab.press("tab") }
    tab.press("ctrl+z")
    expect state(tab) == before
    tab.press("ctrl+shift+z")
    expect state(tab) == after
  }
}

// The plan has a change to undo and one to redo, so that a key which reaches it shows.
fn tab_between_changes() -> BrowserTab {
  tab = renamed_tab()
  enter(tab, "Interval", "2")
  tab.click("Undo")
  tab
}

fn expect_typing_undone(tab: BrowserTab, field: Str, text: Str) {
  (before, shown) = (state(tab), tab.value(field))
  tab.type(field, text)
  tab.press("ctrl+shift+z")
  expect tab.value(field) == text
  tab.press("ctrl+z")
  expect tab.value(field) == shown and state(tab) == before
  tab.press("ctrl+shift+z")
  expect tab.value(field) == text
  tab.press("ctrl+z")
  tab.click(css("dialog h2, body:not(:has(dialog)) h1"))
  expect tab.value(field) == shown and state(tab) == before
}

test "in a field with typing that doesn't count yet, the keys act on that typing alone" {
  set_time_limit(180s)
  tab = tab_between_changes()
  tab.click("Dates and reasons")
  for (field, text) in [
    ("Name", "Pay"), ("Name", ""), ("Interval", "3"), ("Interval", "0"), ("Start", "2027-02-01"),
    ("End", "2027-11-30"), ("Keep clear of", "lunch"), ("Search", "May"),
  ] {
    expect_typing_undone(tab, field, text)
  }

  choose(tab, "Timesheets due")
  expect_typing_undone(tab, "Count", "5")
  tab.click("Days off")
  expect_typing_undone(tab, "Holiday's name", "Break")
  expect_typing_undone(tab, "First day", "2027-03-09")
  tab.press("escape")
  tab.click("Calendar")
  click_day(tab, "2027-03-10")
  tab.click("Move it…")
  expect_typing_undone(tab, "From", "2027-03-09")
  expect_typing_undone(tab, "To", "2027-03-08")
}

test "typing that's taken back and brought back counts at Enter, or on leaving its field" {
  set_time_limit(180s)
  tab = tab_between_changes()
  finish = each("enter", "tab")
  for (field, text) in [("Name", "Pay"), ("Interval", "3"), ("End", "2027-11-30")] {
    tab.type(field, text)
    for key in ["ctrl+z", "ctrl+shift+z", finish] { tab.press(key) }
  }

  tab.click(css("h1"))
  tab.reload()
  expect state(tab).1 == ["Pay", "3", "2027-01-01", "2027-11-30"]
}

test "once the typing is taken back, even half a date, Ctrl+Z goes on to the last change" {
  set_time_limit(180s)
  tab = renamed_tab()
  before = state(tab)
  for (field, text, key) in [
    ("Name", "Pay", "7"), ("Interval", "2", "7"), ("End", "2027-11-30", "backspace"),
  ] {
    // The second round enters what the first took back, which has to count again.
    for _ in 0..2 {
      enter(tab, field, text)
      after = state(tab)
      expect after.0 != before.0
      tab.press(key)
      tab.press("ctrl+z")
      expect state(tab) == after
      tab.press("ctrl+z")
      expect state(tab) == before
    }

    tab.click(css("h1"))
    expect state(tab) == before
  }

  tab.press_in("End", "7")
  tab.press("ctrl+z")
  expect state(tab) == before
  tab.press("ctrl+z")
  expect tab.value("Name") == "Wages"
}

test "in any other dialog, the keys leave the plan and its fields alone" {
  set_time_limit(180s)
  tab = tab_between_changes()
  before = state(tab)
  for opener in ["Export", "Add an exception", "Delete"] {
    if opener == "Delete" { pick(tab, opener) } else { tab.click(opener) }
    for _ in 0..4 {
      for key in ["ctrl+z", "ctrl+shift+z"] {
        tab.press(key)
        expect state(tab) == before
      }

      tab.press("tab")
    }

    tab.press("escape")
    expect tab.count(css("dialog")) == 0 and state(tab) == before
  }
}
