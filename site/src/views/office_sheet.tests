import test_tabs { css, open_tab }
import ../reading { days_in }

with test_tabs

test "the public holidays and the work week decide where payday lands" {
  tab = open_tab("/")
  tab.click("Days off")
  tab.click("Presidents' Day")
  expect days_in(tab, "February") == "15 26"
  tab.click("Presidents' Day")
  expect days_in(tab, "February") == "12 26"
  tab.type("Public holidays", "England and Wales")
  expect tab.texts(css(".public li"))[5] == "Summer Bank Holiday Mon 30 Aug"
  expect days_in(tab, "August") == "13 27"
  tab.click("Saturday")
  expect days_in(tab, "August") == "14 28"
}

test "an office's own holiday is added, unless it's backward, and can be removed" {
  tab = open_tab("/")
  tab.click("Days off")
  tab.type("Holiday's name", "Winter break")
  tab.type("First day", "2027-12-27")
  tab.type("Last day, if later", "2027-01-02")
  tab.click("Add holiday")
  expect tab.is_visible("The last day has to be within a year after the first.")
  tab.type("Last day, if later", "2028-01-02")
  tab.click("Every year")
  tab.double_click("Add holiday")
  expect tab.texts(css(".closures li"))
    == ["Winter break 27 December 2027 to 2 January 2028, then yearly"]
  expect days_in(tab, "December") == "15 23"
  tab.click("Remove Winter break")
  expect days_in(tab, "December") == "15 30"
}
