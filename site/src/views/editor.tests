import test_tabs { css, open_blank_tab, open_tab }
import ../reading { days_in, figures, headline, marked }
import ../using { choose, enter, spreadsheet }

with test_tabs

test "menus build the last working day of every second month" {
  tab = open_tab("/")
  tab.click("Remove the 15th day")
  expect headline(tab) == "The 30th day of every month."
  tab.type("Position 1", "last")
  tab.type("Kind of day 1", "working day")
  enter(tab, "Interval", "2")
  tab.reload()
  expect headline(tab) == "The last working day of every second month."
  expect ["March", "April", "May"].map(month => days_in(tab, month)) == ["31", "", "28"]
}

test "February is clamped or skipped, as chosen" {
  tab = open_tab("/")
  tab.type("On a weekend", "keep it there")
  expect days_in(tab, "February") == "12 28" and marked(tab, "February", "clamped") == "28"
  tab.type("If a month lacks the day", "skip it that month")
  expect days_in(tab, "February") == "12" and days_in(tab, "March") == "15 30"
  expect tab.has_text(css(".small-print"), "A month with no 30th day skips that date.")
}

test "a holiday shifts a date or cancels it" {
  tab = open_tab("/")
  tab.type("On a holiday", "shift to the working day after")
  expect days_in(tab, "February") == "16 26"
  tab.type("On a holiday", "cancel it")
  expect days_in(tab, "February") == "26" and marked(tab, "February", "skipped") == "15"
}

test "the 30th and the last day are listed once where they meet" {
  tab = open_tab("/")
  tab.click("Add another day")
  expect days_in(tab, "March") == "15 30 31" and days_in(tab, "April") == "15 30"
  expect figures(tab) == "26 dates, 13 shifted, 1 clamped, 10 merged"
}

test "trying other units loses nothing" {
  tab = open_tab("/")
  tab.type("Unit", "week")
  tab.click("Monday")
  expect tab.is_visible("Choose at least one weekday.") and figures(tab) == "0 dates"
  tab.click("Thursday")
  expect days_in(tab, "November") == "4 10 18 24"
  tab.type("Unit", "year")
  tab.type("Month", "June")
  expect days_in(tab, "June") == "15 30" and figures(tab) == "2 dates"
  tab.type("Unit", "month")
  expect headline(tab) == "The 15th day and the 30th day of every month."
}

test "the 15th day becomes the fifth Monday, since there's no 15th" {
  tab = open_tab("/")
  tab.type("Kind of day 1", "Monday")
  expect headline(tab) == "The fifth Monday and the 30th day of every month."
}

test "a bad interval or date changes nothing, and an early end is pointed out" {
  tab = open_tab("/")
  for (field, text) in [
    ("End", "2027-01-31"), ("Interval", "0"), ("Start", "0202-01-01"), ("End", "2200-01-01"),
  ] {
    enter(tab, field, text)
    expect figures(tab) == "2 dates, 1 shifted"
  }

  enter(tab, "End", "2026-01-01")
  expect tab.is_visible("The pattern ends before it starts, so it has no dates.")
  tab.click("Remove the end")
  expect figures(tab).starts_with("24 dates")
}

test "emptying the end brings its date back, since only the cross removes it" {
  tab = open_tab("/")
  enter(tab, "End", "2027-01-31")
  enter(tab, "End", "")
  expect tab.value("End") == "2027-01-31" and figures(tab) == "2 dates, 1 shifted"
}

test "a start that's typed counts once the field is left" {
  tab = open_tab("/")
  tab.type("Start", "2027-12-16")
  tab.click(css("h1"))
  expect figures(tab) == "1 date"
}

test "a name that's half typed stays with its own series" {
  tab = open_tab("/")
  tab.type("Name", "Wages")
  choose(tab, "Timesheets due")
  expect headline(tab) == "Three working days before Wages."
  expect tab.value("Name") == "Timesheets due"
}

test "an end that's typed still counts after a click in its field" {
  tab = open_tab("/")
  tab.type("End", "2027-01-31")
  tab.click("End")
  tab.click(css("h1"))
  expect tab.value("End") == "2027-01-31" and figures(tab) == "2 dates, 1 shifted"
}

type Touch = typing | click | enter

// Each run starts from whatever the one before it left in the field.
test "a date field that's been left shows what was last typed, and the series has that" {
  set_time_limit(120s)
  tab = open_tab("/")
  runs = Touch.all.flat_map(first => Touch.all.map(second => [Touch.typing, first, second]))
  var day = 1
  for run in runs {
    for touch in run {
      match touch {
        :typing => {
          day += 1
          tab.type("Start", "2027-01-{day.zero_pad(2)}")
        }
        :click => tab.click("Start")
        :enter => tab.press("enter")
      }
    }

    tab.click(css("h1"))
    expect tab.value("Start") == "2027-01-{day.zero_pad(2)}"
    expect tab.has_text(css(".small-print"), "It starts on {day} January 2027.")
  }
}

// A touch screen has larger text, so it stands in for a wider font too. A menu doesn't say when
// it's cut off, so `needed` was measured from a picture.
test "the menus for days off have room for their longest choice" {
  set_time_limit(120s)
  needed = 265.0
  tab = open_blank_tab()
  tab.add_touch_screen()
  tab.visit("/")
  for (width, height) in [(1440, 900), (390, 844)] {
    tab.resize(width, height)
    expect ["On a holiday", "On a weekend"].all(menu => tab.bounding_box(menu).width >= needed)
    expect not tab.overflows_horizontally(css("html, .clauses"))
  }
}

test "a series with no name is called \"Unnamed series\" everywhere" {
  tab = open_tab("/")
  enter(tab, "Name", "")
  expect tab.texts(css("[role=treeitem]"))[0] == "Unnamed series Mon 15 Mar"
  sheet = spreadsheet(tab)
  expect sheet.lines().count(it => it.contains("day,Unnamed series,")) == 24
  choose(tab, "Timesheets due")
  expect headline(tab) == "Three working days before Unnamed series."
}
