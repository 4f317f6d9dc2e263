import test_tabs { css, open_tab }
import ../reading { days_in, headline, reasons }
import ../using { choose, click_day }

with test_tabs

test "a series hangs on another, and gets its own pattern back afterwards" {
  tab = open_tab("/")
  choose(tab, "Staff lunch")
  tab.type("Follows", "Payday")
  tab.type("Count", "2")
  tab.type("What to count", "Mondays")
  tab.type("Before or after", "after each of its dates")
  tab.type("Follows", "Board meeting")
  expect headline(tab) == "The second Monday after Board meeting."
  expect ["February", "March", "April"].map(month => days_in(tab, month)) == ["8", "", "12"]
  tab.type("Follows", "a pattern of its own")
  expect headline(tab) == "The fifth Friday of every month."
}

test "a change to payday reaches the timesheets" {
  tab = open_tab("/")
  tab.type("On a holiday", "cancel it")
  choose(tab, "Timesheets due")
  expect days_in(tab, "February") == "23"
  click_day(tab, "2027-02-10")
  expect reasons(tab)[1] == "It would be counted from Payday on Mon 15 Feb, but that's skipped."
}

test "a series isn't offered itself or its followers" {
  expect open_tab("/").texts(css("[aria-label=Follows] option"))
    == ["a pattern of its own", "Board meeting", "Team meeting", "Staff lunch"]
}
