import test_tabs { open_tab }
import ../reading { days_in, exceptions, figures, marked, reasons }
import ../using { add_exception, both_in, choose, click_day, skip }

with test_tabs

test "a stretch and a month are skipped, until their exceptions are removed" {
  tab = open_tab("/")
  add_exception(tab, "Skip a stretch of days", [("From", "2027-03-30"), ("To", "2027-04-15")])
  add_exception(tab, "Skip a month every year", [("Month to skip", "June")])
  expect ["March", "April", "June"].map(month => days_in(tab, month)) == ["15", "30", ""]
  expect figures(tab) == "20 dates, 7 shifted, 1 clamped, 4 skipped"
  tab.click("Remove “Never in June”")
  expect exceptions(tab) == ["Not from 30 March 2027 to 15 April 2027"]
    and days_in(tab, "June") == "15 30"
}

test "a form that's half filled or backward adds nothing" {
  tab = open_tab("/")
  add_exception(tab, "Skip a stretch of days", [("From", "2027-03-30")])
  tab.type("To", "2027-03-01")
  tab.click("Add exception")
  expect tab.is_visible("The stretch can't end before it begins.")
  tab.click("Cancel")
  expect exceptions(tab) == [] and tab.is_disabled("Undo")
}

test "a change of mind replaces an exception, and an idle one is pointed out" {
  tab = open_tab("/")
  for kind in ["Add a date", "Skip a date", "Skip a date"] {
    add_exception(tab, kind, [("Date", "2027-03-09")])
  }

  expect exceptions(tab) == ["Not on 9 March 2027 changes no date"]
    and days_in(tab, "March") == "15 30"
}

test "a day's card skips it, brings it back and adds it" {
  tab = open_tab("/")
  click_day(tab, "2027-02-12")
  tab.click("Skip this date")
  expect days_in(tab, "February") == "26"
  expect reasons(tab).last() == "Your exception “Not on 12 February 2027” skips it."
  tab.click("Remove the exception")
  tab.press("right")
  tab.click("Add this date")
  expect days_in(tab, "February") == "12 13 26" and marked(tab, "February", "by_hand") == "13"
}

test "moving one payday moves its timesheets, and no other date" {
  tab = open_tab("/")
  click_day(tab, "2027-03-15")
  tab.click("Move it…")
  tab.click("Add exception")
  expect tab.is_visible("Choose a different day to move it to.")
  tab.type("To", "2027-03-19")
  tab.click("Add exception")
  expect days_in(tab, "March") == "19 30" and days_in(tab, "April") == "15 30"
  expect reasons(tab).last() == "You moved it to Fri 19 Mar."
  choose(tab, "Timesheets due")
  expect days_in(tab, "March") == "16 25"
}

test "skipping an added date also skips the payday that was planned on its day" {
  set_time_limit(120s)
  tab = open_tab("/")
  add_exception(tab, "Add a date", [("Date", "2027-05-15")])
  expect days_in(tab, "May") == "14 15 28"
  skip(tab, "05-15")
  expect both_in(tab, "May") == ("28", "25") and exceptions(tab) == ["Not on 15 May 2027"]
  tab.click("Remove “Not on 15 May 2027”")
  expect days_in(tab, "May") == "14 28"
}
