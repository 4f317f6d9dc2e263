import test_tabs { css, open_tab }
import ../reading { days_in, headline, series_count }
import ../using { choose, enter, pick }

with test_tabs

test "a new series is chosen, and is ready to be named" {
  tab = open_tab("/")
  tab.click("Add a series")
  expect tab.is_focused("Name") and series_count(tab) == 6
  expect headline(tab) == "The 1st day of every month." and days_in(tab, "April") == "1 30"
  pick(tab, "Hang a new series on this")
  pick(tab, "Duplicate")
  expect tab.value("Name") == "New series reminder copy" and series_count(tab) == 8
  expect headline(tab) == "Three working days before New series."
}

test "deleting a series asks first if others hang on it, and can be undone" {
  tab = open_tab("/")
  pick(tab, "Delete")
  expect tab.is_visible("That also deletes what hangs on it: Timesheets due.")
  tab.click("Cancel")
  expect series_count(tab) == 5 and tab.is_disabled("Undo")
  pick(tab, "Delete")
  tab.click("Delete them")
  expect series_count(tab) == 3 and tab.value("Name") == "Board meeting"
  tab.press("ctrl+z")
  expect series_count(tab) == 5
  tab.click("Redo")
  expect series_count(tab) == 3
}

test "a plan that's been emptied stays empty, and says what to do" {
  tab = open_tab("/")
  choose(tab, "Timesheets due")
  for _ in 0..5 { pick(tab, "Delete") }
  tab.reload()
  expect tab.is_visible("Nothing repeats yet")
  tab.click("Add a series")
  expect series_count(tab) == 1
}

test "two tabs keep each other's changes, and Undo doesn't erase them" {
  (first, second) = (open_tab("/"), open_tab("/"))
  first.type("On a holiday", "cancel it")
  second.type("On a weekend", "keep it there")
  expect days_in(first, "February") == "28" and days_in(second, "February") == "28"
  expect first.is_disabled("Undo")
}

test "Undo puts a date field back too" {
  tab = open_tab("/")
  enter(tab, "Start", "2027-06-01")
  tab.click("Undo")
  expect tab.value("Start") == "2027-01-01" and tab.is_disabled("Undo")
}

test "deleting spares a series that another tab hung on it while the question was open" {
  (first, second) = (open_tab("/"), open_tab("/"))
  pick(first, "Delete")
  choose(second, "Staff lunch")
  second.type("Follows", "Payday")
  first.click("Delete them")
  expect series_count(first) == 5 and series_count(second) == 5
  expect first.has_text(css(".toast"), "nothing is deleted")
  pick(first, "Delete")
  expect first.is_visible("That also deletes what hangs on it: Timesheets due and Staff lunch.")
  first.click("Delete them")
  expect series_count(second) == 2
}

test "a new series takes the color that's least used, and a chosen color is saved" {
  set_time_limit(120s)
  tab = open_tab("/")
  for color in ["teal", "red"] {
    tab.click("Add a series")
    expect tab.count(css(".page.ink-{color}")) == 1
  }

  choose(tab, "Payday")
  tab.click("Color")
  tab.click("gold")
  tab.reload()
  expect tab.value("Name") == "Payday" and tab.count(css(".page.ink-gold")) == 1
  tab.click("Add a series")
  expect series_count(tab) == 8 and tab.count(css(".page.ink-green")) == 1
}
