// The crosses that remove things.
import test_tabs { BrowserTab, css, open_tab }
import ./reading { add_exception, days_in, headline }

with test_tabs

const fifteenths = ["2027-03-15", "2027-04-15", "2027-06-15"]

fn spring(tab: BrowserTab) -> List<Text> { ["March", "April", "June"].map(it => days_in(tab, it)) }

fn skip_three(tab: BrowserTab) {
  for date in fifteenths { add_exception(tab, "Skip a date", [("Date", date)]) }
}

fn close_three(tab: BrowserTab) {
  tab.click("Days off")
  for date in fifteenths {
    tab.type("First day", date)
    tab.click("Add holiday")
  }
}

test "a double click removes one skip" {
  set_time_limit(120s)
  tab = open_tab("/")
  skip_three(tab)
  tab.double_click("Remove “Not on 15 March 2027”")
  expect spring(tab) == ["15 30", "30", "30"]
}

test "a double click removes one day of the month" {
  tab = open_tab("/")
  tab.click("Add another day")
  tab.double_click("Remove the 15th day")
  expect headline(tab) == "The 30th day and the last day of every month."
}

test "a double click removes one of the office's own holidays" {
  set_time_limit(120s)
  tab = open_tab("/")
  close_three(tab)
  tab.double_click(css(".closures li:first-child button"))
  expect spring(tab) == ["15 30", "14 30", "14 30"]
}
