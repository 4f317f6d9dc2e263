import test_tabs { css, open_tab }
import ../reading { days_in, figures, reasons }
import ../using { click_day, enter }

with test_tabs

test "a click on a day says why it's in or out" {
  tab = open_tab("/")
  click_day(tab, "2027-02-15")
  expect tab.texts(css(".day-kind")) == ["Holiday: Presidents' Day"]
  expect reasons(tab) == [
    "Not in Payday",
    "The 15th day of February is Mon 15 Feb.",
    "That's Presidents' Day, so it shifts to the working day before, Fri 12 Feb.",
  ]
  expect tab.is_visible("Next: Fri 26 Feb")
  tab.click("Previous: Fri 12 Feb")
  expect reasons(tab)[0] == "In Payday"
  expect tab.texts(css("#day-card footer button")) == ["Previous: Fri 29 Jan", "Next: Fri 26 Feb"]
}

test "the card switches to another series that's on the day" {
  tab = open_tab("/")
  click_day(tab, "2027-01-12")
  tab.click(css(".others button"))
  expect reasons(tab) == [
    "In Timesheets due",
    "Payday is on Fri 15 Jan. Three working days before that is Tue 12 Jan.",
  ]
}

test "the arrow keys carry the card along, even into another year" {
  tab = open_tab("/")
  click_day(tab, "2027-01-05")
  tab.press("up")
  tab.press("right")
  expect tab.texts(css("#day-card h3")) == ["Wednesday 30 December 2026"]
  tab.press("escape")
  expect reasons(tab) == [] and tab.is_focused(css("#day-2026-12-30"))
}

test "a second click closes the card, and so does a click elsewhere" {
  tab = open_tab("/")
  for target in [css("#day-2027-01-05"), css("h1"), "Close"] {
    click_day(tab, "2027-01-05")
    expect tab.is_visible("Not in Payday")
    tab.click(target)
    expect reasons(tab) == []
  }
}

test "after a move, the arrow keys go on from the day whose card it was" {
  tab = open_tab("/")
  click_day(tab, "2027-04-30")
  tab.click("Move it…")
  tab.type("To", "2027-04-28")
  tab.click("Add exception")
  tab.press("right")
  expect tab.is_focused(css("#day-2027-05-01"))
}

test "every change that's made from a card leaves the arrow keys going on from its day" {
  set_time_limit(120s)
  tab = open_tab("/")
  for (day, button) in [(15, "Skip this date"), (20, "Add this date"), (15, "Move it…")] {
    click_day(tab, "2027-04-{day}")
    for label in [button, "Remove the exception"] {
      tab.click(label)
      if label == "Move it…" { enter(tab, "To", "2028-01-05") }

      tab.press("right")
      expect tab.is_focused(css("#day-2027-04-{day + 1}"))
      tab.press("left")
    }
  }
}

test "a series that ends before its first date has none, and a card says why" {
  tab = open_tab("/")
  enter(tab, "End", "2027-01-05")
  expect figures(tab) == "0 dates"
  expect tab.texts(css("[role=treeitem]"))[..2]
    == ["Payday none to come", "Timesheets due none to come"]
  click_day(tab, "2027-03-15")
  expect reasons(tab) == ["Not in Payday", "The series ends on 5 January 2027."]
  expect tab.is_visible("No previous date") and tab.is_visible("No next date")
}

test "nothing goes past the end of 2099" {
  set_time_limit(180s)
  tab = open_tab("/")
  for _ in 2027..2099 { tab.click("Next year") }
  expect tab.is_disabled("Next year") and days_in(tab, "December") == "15 30"
  click_day(tab, "2099-12-31")
  expect tab.is_visible("Previous: Wed 30 Dec") and tab.is_visible("No next date")
  tab.press("right")
  expect tab.is_focused(css("#day-2099-12-31"))
}
