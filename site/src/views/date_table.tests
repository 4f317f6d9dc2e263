import test_tabs { css, open_tab }
import ../using { choose }

with test_tabs

test "the list has every date and every gap, each with its reason" {
  tab = open_tab("/")
  tab.click("Dates and reasons")
  choose(tab, "Staff lunch")
  expect tab.texts(css(".date:not(.unlisted)"))
    == ["Fri 29 Jan", "Fri 30 Apr", "Fri 30 Jul", "Fri 29 Oct", "Thu 30 Dec"]
  rows = tab.texts(css("tbody tr"))
  expect rows.size == 12
  expect rows[1]
    == "Sun 28 Feb Skipped February has no fifth Friday, and you chose to skip such months."
  expect rows[11]
    == "Thu 30 Dec Shifted The fifth Friday of December is Fri 31 Dec. "
      + "That's New Year's Day (observed), so it shifts to the working day before, Thu 30 Dec."
  tab.click("Previous year")
  expect tab.is_visible("This series has no dates in 2026.")
}

test "a day that two dates land on has one row, and a date that left the year says so" {
  tab = open_tab("/")
  tab.type("Position 1", "first")
  tab.click("Dates and reasons")
  expect tab.texts(css(".date"))[..9].join(", ")
    == "Thu 31 Dec 2026, Fri 29 Jan, Mon 1 Feb, Fri 26 Feb, Mon 1 Mar, Tue 30 Mar, Thu 1 Apr, Fri 30 Apr, Fri 28 May"
  outcomes = tab.texts(css(".outcome"))
  expect outcomes[..4] == ["Shifted to 2026", "Shifted", "As planned", "Clamped, shifted"]
  expect outcomes[7] == "Merged"
}
