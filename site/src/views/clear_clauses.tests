import test_tabs { BrowserTab, css, open_blank_tab, open_tab }
import ../reading { days_in, figures, marked, reasons, series_count }
import ../using { backup, choose, click_day, enter, export, move, pick, restore }

with test_tabs

fn keep_clear_of(tab: BrowserTab, name: Str) {
  tab.click("Keep clear of")
  tab.click(css("[role=option]", text: name))
}

fn chosen(tab: BrowserTab) -> List<Text> {
  tab.texts(css(".chip")).map(it => "{it.replace("×", "").trim()}")
}

fn offered(tab: BrowserTab) -> List<Text> {
  tab.click("Keep clear of")
  names = tab.texts(css("[role=option]"))
  tab.press("escape")
  names
}

fn board_clear_of(names: [Str]) -> BrowserTab {
  tab = open_tab("/")
  choose(tab, "Board meeting")
  for name in names { keep_clear_of(tab, name) }
  tab
}

test "the calendar marks a shift off a taken day, and a cancellation" {
  set_time_limit(120s)
  tab = board_clear_of(["Payday"])
  expect marked(tab, "January", "arrived") == "28" and marked(tab, "January", "left") == "29"
  expect figures(tab) == "6 dates, 5 shifted" and tab.count(css(".arrow")) == 5
  expect tab.has_text(css(".small-print"), "Board meeting keeps clear of Payday")
  tab.type("On a taken day", "cancel it")
  expect marked(tab, "January", "skipped") == "29" and figures(tab) == "1 date, 5 skipped"
  click_day(tab, "2027-01-29")
  expect reasons(tab).last() == "Fri 29 Jan is taken by Payday, so it's canceled."
  tab.press("escape")

  tab.click("Remove: Payday")
  expect days_in(tab, "January") == "29" and not tab.is_visible("On a taken day")
  keep_clear_of(tab, "Payday")
  expect figures(tab) == "1 date, 5 skipped"
}

test "each menu has its own kind's choices, and a date can't be kept on a taken day" {
  tab = board_clear_of(["Payday"])
  expect tab.texts(css("[aria-label='On a taken day'] option")) == [
    "shift to the free day before",
    "shift to the free day after",
    "shift to the nearest free day",
    "cancel it",
  ]
  expect tab.texts(css("[aria-label='On a weekend'] option")) == [
    "shift to the working day before",
    "shift to the working day after",
    "shift to the nearest working day",
    "cancel it",
    "keep it there",
  ]
}

test "a clash is named and counted while the other series has the day" {
  set_time_limit(120s)
  tab = board_clear_of(["Payday"])
  move(tab, "01-28", "01-15")
  expect days_in(tab, "January") == "15" and figures(tab) == "6 dates, 5 shifted, 1 clash"
  click_day(tab, "2027-01-15")
  expect reasons(tab).last() == "It clashes with Payday on Fri 15 Jan."
  tab.press("escape")

  choose(tab, "Payday")
  move(tab, "01-15", "01-14")
  choose(tab, "Board meeting")
  expect days_in(tab, "January") == "15" and figures(tab) == "6 dates, 5 shifted"
  click_day(tab, "2027-01-15")
  expect reasons(tab).last() == "You moved it to Fri 15 Jan."
}

test "no choice that would make a loop is offered" {
  tab = board_clear_of(["Timesheets due"])
  choose(tab, "Payday")
  expect tab.texts(css("[aria-label=Follows] option"))[1..] == ["Team meeting", "Staff lunch"]
  expect offered(tab) == ["Team meeting", "Staff lunch"]
  choose(tab, "Timesheets due")
  expect offered(tab) == ["Payday", "Team meeting", "Staff lunch"]
}

test "a delete names the series that stops keeping clear, and one Undo restores it all" {
  set_time_limit(120s)
  tab = board_clear_of(["Timesheets due", "Payday", "Team meeting"])
  choose(tab, "Payday")
  pick(tab, "Delete")
  expect tab.is_visible(
    "That also deletes what hangs on it: Timesheets due. "
      + "Board meeting stays, and stops keeping clear of Payday and Timesheets due."
  )
  tab.click("Delete them")
  choose(tab, "Board meeting")
  expect chosen(tab) == ["Team meeting"] and days_in(tab, "January") == "29"
  tab.click("Undo")
  expect series_count(tab) == 5 and days_in(tab, "January") == "28"
  expect chosen(tab) == ["Payday", "Timesheets due", "Team meeting"]
}

test "a delete waits to name a series that another tab has just kept clear" {
  set_time_limit(120s)
  (first, second) = (board_clear_of(["Team meeting"]), open_tab("/"))
  choose(first, "Team meeting")
  pick(first, "Delete")
  expect first.is_visible("Board meeting stays, and stops keeping clear of Team meeting.")
  keep_clear_of(second, "Team meeting")
  first.click("Delete it")
  expect series_count(first) == 5 and first.has_text(css(".toast"), "nothing is deleted")
  pick(first, "Delete")
  first.click("Delete it")
  expect series_count(second) == 4 and chosen(second) == []
}

test "a duplicate keeps clear of the same series, and nothing keeps clear of it" {
  set_time_limit(120s)
  tab = board_clear_of(["Payday"])
  choose(tab, "Staff lunch")
  keep_clear_of(tab, "Board meeting")
  choose(tab, "Board meeting")
  pick(tab, "Duplicate")
  expect tab.value("Name") == "Board meeting copy"
  expect chosen(tab) == ["Payday"] and days_in(tab, "January") == "28"
  choose(tab, "Staff lunch")
  expect chosen(tab) == ["Board meeting"]
}

fn expect_lunches_after_paydays(tab: BrowserTab, ids: [Text]) {
  choose(tab, "Staff lunch")
  events = export(tab, "Staff lunch")
  expect events.keys() == ids[..4]
  expect events.values() == ["0201", "0503", "0802", "1101"].map(day => "Staff lunch 2027{day}")
  click_day(tab, "2027-12-30")
  expect reasons(tab).last()
    == "Thu 30 Dec is taken by Payday, so it shifts to the free day after, Mon 3 Jan 2028."
  tab.press("escape")

  tab.click("Next year")
  expect export(tab, "Staff lunch").get(ids[4]) == "Staff lunch 20280103"
  click_day(tab, "2028-01-03")
  expect reasons(tab).last()
    == "Thu 30 Dec 2027 is taken by Payday, so it shifts to the free day after, Mon 3 Jan."
  tab.press("escape")
}

test "events keep their ids, even in another year, after a reload and in another browser" {
  set_time_limit(180s)
  tab = open_tab("/")
  ids = export(tab, "Staff lunch").keys()
  expect ids.size == 5
  choose(tab, "Staff lunch")
  keep_clear_of(tab, "Payday")
  tab.type("On a taken day", "shift to the free day after")
  expect_lunches_after_paydays(tab, ids)
  tab.reload()
  expect_lunches_after_paydays(tab, ids)
  expect_lunches_after_paydays(restore(backup(tab)), ids)
}

test "the clause is set, undone and removed by keyboard" {
  tab = board_clear_of([])
  tab.focus("Stay in its month")
  tab.press("tab")
  expect tab.is_focused("Keep clear of")
  enter(tab, "Keep clear of", "LUN")
  expect chosen(tab) == ["Staff lunch"] and days_in(tab, "January") == "28"
  tab.press("ctrl+z")
  expect chosen(tab) == [] and days_in(tab, "January") == "29"
  tab.press("ctrl+shift+z")
  tab.press("down")
  tab.press("enter")
  expect chosen(tab) == ["Payday", "Staff lunch"]
  tab.press("backspace")
  expect chosen(tab) == ["Payday"]
  tab.press("tab")
  expect tab.is_focused("On a taken day")
}

test "the clause works by touch, and fits a phone even with a long name" {
  tab = open_blank_tab()
  tab.add_touch_screen()
  tab.resize(360, 740)
  tab.visit("/")
  long_name = "Payday".repeat(12)
  enter(tab, "Name", long_name)
  choose(tab, "Board meeting")
  for name in [long_name, "Team meeting"] {
    tab.tap("Keep clear of")
    tab.tap(css("[role=option]", text: name))
  }

  expect days_in(tab, "January") == "28" and not tab.overflows_horizontally(css("html"))
  tab.tap("Remove: {long_name}")
  expect days_in(tab, "January") == "29"
}
