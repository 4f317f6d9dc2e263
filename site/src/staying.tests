// Ticks "Stay in its month" on the page.
import test_tabs { BrowserTab, css, open_tab }
import time
import ./reading { days_in, figures, marked, reasons }
import ./using { backup, choose, click_day, export, pick, restore }

with test_tabs

const box = "Stay in its month"

fn paid_on_the_first() -> BrowserTab {
  tab = open_tab("/")
  tab.click("Remove the 30th day")
  tab.type("Position 1", "first")
  tab
}

test "the box keeps each payday in its month, and the page says so" {
  set_time_limit(120s)
  tab = paid_on_the_first()
  readback = "Dates stay in their month, so one that would shift out of it goes the other way."
  expect not tab.is_checked(box) and not tab.has_text(css(".small-print"), readback)
  tab.click(box)
  expect tab.has_text(css(".small-print"), readback)
  expect time.month_names.map(month => days_in(tab, month)).join(" ") == "4 1 1 1 3 1 1 2 1 1 1 1"
  expect figures(tab) == "12 dates, 3 shifted"
  expect marked(tab, "May", "left") == "1" and marked(tab, "May", "arrived") == "3"
  expect tab.count(css("#day-2027-04-30 [data-mark]")) == 0
  for day in ["2027-05-01", "2027-05-03"] {
    click_day(tab, day)
    expect reasons(tab).last()
      == "Saturday isn't a working day, and the working day before is in April. "
        + "To stay in its month, it shifts to the working day after, Mon 3 May."
    tab.press("escape")
  }

  choose(tab, "Timesheets due")
  expect not tab.is_checked(box) and days_in(tab, "April") == "28"
}

// Takes the events from before the box was ticked.
fn expect_turned(tab: BrowserTab, older: Map<Text, Text>) {
  expect tab.is_checked(box)
  ids = Map.of(older.keys(), id => (older[id], id))
  events = export(tab, "Payday")
  expect events.size == 12
  expect events.get(ids["Payday 20270430"]) == "Payday 20270503"
  expect events.get(ids["Payday 20270730"]) == "Payday 20270802"
  expect events.count((id, event) => older.get(id) == event) == 9
  tab.click("Next year")
  expect export(tab, "Payday").get(ids["Payday 20271230"]) == "Payday 20280103"
  tab.click("This year")
}

test "events keep their ids, and the box is undone, saved, backed up and duplicated" {
  set_time_limit(180s)
  tab = paid_on_the_first()
  older = export(tab, "Payday")
  tab.click(box)
  expect_turned(tab, older)
  tab.click("Undo")
  expect not tab.is_checked(box) and days_in(tab, "April") == "1 30"
  tab.click("Redo")
  tab.reload()
  expect_turned(tab, older)
  other = restore(backup(tab))
  expect_turned(other, older)
  pick(other, "Duplicate")
  expect other.value("Name") == "Payday copy" and other.is_checked(box)
  expect days_in(other, "May") == "3"
}

test "the box is ticked and undone by keyboard" {
  tab = paid_on_the_first()
  tab.focus("On a weekend")
  tab.press("tab")
  tab.press("space")
  expect tab.is_checked(box) and days_in(tab, "May") == "3"
  tab.press("ctrl+z")
  expect not tab.is_checked(box) and days_in(tab, "May") == ""
}

test "the box is clear in a plan that was saved before there was one" {
  tab = open_tab("/")
  tab.store(
    :local,
    "plan",
    `{"office": {}, "series": [{"id": 1, "name": "Rent", "pattern": {"start": "2027-01-01"}, "days_off": {"on_holiday": "earlier", "on_weekend": "earlier"}}]}`,
  )
  tab.reload()
  expect tab.value("Name") == "Rent" and not tab.is_checked(box) and days_in(tab, "April") == "1 30"
}
