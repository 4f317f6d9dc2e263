import test_tabs { BrowserTab, css, open_tab }
import ../reading { days_in }
import ../using { backup, restore }

with test_tabs

test "the public holidays and the work week decide where payday lands" {
  tab = open_tab("/")
  tab.click("Days off")
  tab.click("Presidents' Day")
  expect days_in(tab, "February") == "15 26"
  tab.click("Presidents' Day")
  expect days_in(tab, "February") == "12 26"
  tab.type("Public holidays", "England and Wales")
  expect tab.texts(css(".public li"))[5] == "Summer Bank Holiday Mon 30 Aug"
  expect days_in(tab, "August") == "13 27"
  tab.click("Saturday")
  expect days_in(tab, "August") == "14 28"
}

test "an office's own holiday is added, unless it's backward, and can be removed" {
  tab = open_tab("/")
  tab.click("Days off")
  tab.type("Holiday's name", "Winter break")
  tab.type("First day", "2027-12-27")
  tab.type("Last day, if later", "2027-01-02")
  tab.click("Add holiday")
  expect tab.is_visible("The last day has to be within a year after the first.")
  tab.type("Last day, if later", "2028-01-02")
  tab.click("Every year")
  tab.double_click("Add holiday")
  expect tab.texts(css(".closures li"))
    == ["Winter break 27 December 2027 to 2 January 2028, then yearly"]
  expect days_in(tab, "December") == "15 23"
  tab.click("Remove Winter break")
  expect days_in(tab, "December") == "15 30"
}

fn unticked(tab: BrowserTab) -> List<Text> { tab.texts(css(".public label:has(:not(:checked))")) }

test "each country keeps its own ticks, through a reload, a backup and Undo" {
  set_time_limit(120s)
  tab = open_tab("/")
  tab.click("Days off")
  tab.click("Presidents' Day")
  tab.click("Christmas Day")
  tab.type("Public holidays", "England and Wales")
  expect unticked(tab) == [] and days_in(tab, "August") == "13 27"
  tab.click("Summer Bank Holiday")
  expect days_in(tab, "August") == "13 30"
  tab.type("Public holidays", "None")
  tab.reload()
  tab.click("Days off")
  tab.type("Public holidays", "United States (federal)")
  expect unticked(tab) == ["Presidents' Day", "Christmas Day"]
  expect days_in(tab, "February") == "15 26"
  tab.press("escape")
  other = restore(backup(tab))
  other.click("Days off")
  other.type("Public holidays", "England and Wales")
  expect unticked(other) == ["Summer Bank Holiday"]
  other.press("ctrl+z")
  expect unticked(other) == ["Presidents' Day", "Christmas Day"]
}

test "a yearly holiday on 29 February is on the 28th in later years, and needs no name" {
  set_time_limit(120s)
  tab = open_tab("/")
  tab.click("Days off")
  tab.type("First day", "2028-02-29")
  tab.click("Every year")
  tab.click("Add holiday")
  expect tab.texts(css(".closures li")) == ["Office Holiday 29 February 2028, then yearly"]
  tab.press("escape")
  for paydays in ["12 26", "15 28", "15 27"] {
    expect days_in(tab, "February") == paydays
    tab.click("Next year")
  }
}

test "an office that works Saturdays has both days of a Saturday's holiday off, or neither" {
  tab = open_tab("/")
  tab.click("Remove the 30th day")
  tab.type("Position 1", "25th")
  tab.click("Days off")
  tab.click("Saturday")
  expect days_in(tab, "December") == "23"
  tab.click("Christmas Day")
  expect days_in(tab, "December") == "25"
}
