import test_tabs { css, open_tab, wait }
import time
import ./reading { days_in, figures, headline, marked, reasons }
import ./using { choose, click_day, enter }

with test_tabs

test "the first visit shows a year of paydays" {
  tab = open_tab("/")
  expect headline(tab) == "The 15th day and the 30th day of every month."
  expect time.month_names.map(month => days_in(tab, month)).join(", ")
    == "15 29, 12 26, 15 30, 15 30, 14 28, 15 30, 15 30, 13 30, 15 30, 15 29, 15 30, 15 30"
  expect figures(tab) == "24 dates, 7 shifted, 1 clamped"
  expect marked(tab, "February", "left") == "15 28"
}

test "the example in README.md runs as it's shown" {
  set_time_limit(120s)
  tab = open_tab("/")
  tab.click("Add a series")
  enter(tab, "Name", "Invoices")
  enter(tab, "Interval", "2")
  tab.type("Position 1", "last")
  expect headline(tab) == "The last day of every second month."
  expect time.month_names.map(month => days_in(tab, month)).join(",") == "29,,31,,28,,30,,30,,30,"

  click_day(tab, "2027-05-31")
  expect reasons(tab) == [
    "Not in Invoices",
    "The last day of May is Mon 31 May.",
    "That's Memorial Day, so it shifts to the working day before, Fri 28 May.",
  ]
  tab.press("escape")

  tab.click("Export")
  tab.type("Series to export", "Invoices")
  tab.click("For a spreadsheet (.csv)")
  file = tab.downloads()[0]
  text = file.text().replace("\u{feff}", "")
  expect file.name == "dates-2027.csv" and text.lines().size == 7
  expect text.lines()[..3] == [
    "Date,Weekday,Series,Outcome,Reason",
    `2027-01-29,Friday,Invoices,Shifted,"The last day of January is Sun 31 Jan. Sunday isn't a working day, so it shifts to the working day before, Fri 29 Jan."`,
    "2027-03-31,Wednesday,Invoices,As planned,The last day of March is Wed 31 Mar.",
  ]
}

test "holidays, weekends and the other series are drawn on their days" {
  tab = open_tab("/")
  expect tab.texts(css("[aria-label=December] .holiday")) == ["24", "25", "31"]
  expect tab.texts(css("[aria-label=February] .weekend")).join(" ") == "6 7 13 14 20 21 27 28"
  expect tab.attribute(css("#day-2027-01-29"), "data-tip") == "Payday · Board meeting · Staff lunch"
  expect tab.count(css("#day-2027-01-29 .dot")) == 2
}

test "a day is drawn under its weekday" {
  tab = open_tab("/")
  friday = tab.bounding_boxes(css("[aria-label=January] .initials span"))[4]
  expect (tab.bounding_box(css("#day-2027-01-01")).x - friday.x).abs() < 1.0
}

test "choosing a series and a year shows its dates" {
  tab = open_tab("/")
  choose(tab, "Staff lunch")
  expect figures(tab) == "5 dates, 1 shifted, 7 skipped"
  tab.click("Next year")
  expect days_in(tab, "March") == "31" and marked(tab, "February", "skipped") == "29"
  tab.click("This year")
  expect days_in(tab, "December") == "30"
}

test "each series shows its next date, even after midnight" {
  tab = open_tab("/")
  expect tab.texts(css("[role=treeitem]")) == [
    "Payday Mon 15 Mar",
    "Timesheets due Wed 10 Mar",
    "Board meeting Wed 31 Mar",
    "Team meeting today",
    "Staff lunch Fri 30 Apr",
  ]
  wait(16h)
  expect tab.texts(css("[role=treeitem]"))[3] == "Team meeting Mon 15 Mar"
}

test "the page and a day's card fit a phone" {
  tab = open_tab("/")
  tab.resize(360, 740)
  click_day(tab, "2027-01-31")
  card = tab.bounding_box(css("#day-card"))
  expect card.x >= 0.0 and card.x + card.width <= 360.0
  expect not tab.overflows_horizontally(css("html"))
}

test "changes still add up while the browser won't save them" {
  tab = open_tab("/")
  tab.set_storage_full(true)
  tab.type("On a holiday", "cancel it")
  tab.type("On a weekend", "keep it there")
  expect days_in(tab, "February") == "28"
  tab.click("Undo")
  expect days_in(tab, "February") == "26"
}

test "random use doesn't break the page" {
  set_time_limit(120s)
  open_tab("/").run_random_steps(60)
}
