// Ctrl+Z and Ctrl+Shift+Z, wherever the focus is.
import test_tabs { BrowserTab, css, open_tab }
import time
import ./reading { choose, click_day, days_in, headline, series_count }
import ./views/series_menus { pick }

with test_tabs

fn enter(tab: BrowserTab, field: Str, text: Str) {
  tab.type(field, text)
  tab.press("enter")
}

fn dates(tab: BrowserTab) -> List<Text> {
  time.month_names.filter_map(month => {
    days = days_in(tab, month)
    if days.is_empty() { none } else { some("{days} {month}") }
  })
}

test "Ctrl+Z takes back an end, and not the interval that was typed before it" {
  set_time_limit(120s)
  tab = open_tab("/")
  choose(tab, "Board meeting")
  enter(tab, "Interval", "3")
  enter(tab, "End", "2027-06-30")
  all: List<Text> = ["29 January", "30 April", "30 July", "29 October"]
  expect dates(tab) == all[..2]
  tab.press("ctrl+z")
  expect dates(tab) == all and tab.value("End") == ""
  tab.press("ctrl+shift+z")
  expect dates(tab) == all[..2] and tab.value("End") == "2027-06-30"
  tab.press("ctrl+z")
  click_day(tab, "2027-03-10")
  tab.reload()
  choose(tab, "Board meeting")
  expect dates(tab) == all
}

test "a new name outlasts Ctrl+Z after a step, more typing, a duplicate and a day off" {
  set_time_limit(120s)
  tab = open_tab("/")
  enter(tab, "Name", "Salary")
  tab.press_in("Interval", "up")
  expect headline(tab).ends_with("of every second month.")
  tab.press("ctrl+z")
  click_day(tab, "2027-03-10")
  expect tab.value("Name") == "Salary" and headline(tab).ends_with("of every month.")

  plan = tab.stored(:local, "plan")
  tab.type("Name", "Wages")
  tab.press("ctrl+z")
  expect tab.value("Name") == "Salary" and tab.stored(:local, "plan") == plan

  pick(tab, "Duplicate")
  expect series_count(tab) == 6
  tab.press("ctrl+z")
  expect series_count(tab) == 5

  tab.click("Days off")
  tab.click("Presidents' Day")
  tab.press("ctrl+z")
  expect tab.is_checked("Presidents' Day") and days_in(tab, "February") == "12 26"
  expect tab.stored(:local, "plan") == plan
}
