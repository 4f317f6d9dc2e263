import test_tabs { css, open_tab }
import ../reading { days_in }
import ../using { spreadsheet }

with test_tabs

test "a calendar file has just the dates that happen" {
  tab = open_tab("/")
  tab.click("Export")
  tab.type("Series to export", "Staff lunch")
  tab.click("For a calendar (.ics)")
  file = tab.downloads()[0]
  text = file.text()
  expect file.name == "dates-2027.ics" and text.ends_with("END:VEVENT\r\nEND:VCALENDAR\r\n")
  expect text.lines().filter_map(line => line.strip_prefix("DTSTART;VALUE=DATE:"))
    == ["20270129", "20270430", "20270730", "20271029", "20271230"]
}

test "a spreadsheet has every series, in order of date" {
  tab = open_tab("/")
  text = spreadsheet(tab).replace("\"", "")
  rows = text.lines()
  expect rows.size == 1 + 24 + 24 + 6 + 19 + 5
  expect rows[1] == "2027-01-04,Monday,Team meeting,As planned,The pattern falls on Mon 4 Jan."
}

test "a backup carries the plan to another browser, and any other file is refused" {
  tab = open_tab("/")
  tab.type("On a holiday", "cancel it")
  tab.click("Export")
  tab.click("Save a backup")
  other = open_tab("/", browser: "laptop")
  other.add_file("good.json", "application/json", tab.downloads()[0].body)
  other.add_file("bad.json", "application/json", `{}`)
  other.click("Export")
  other.type(css("input[type=file]"), "bad.json")
  expect other.has_text(css(".toast"), "That file isn't a backup")
  expect days_in(other, "February") == "12 26"
  other.type(css("input[type=file]"), "good.json")
  expect days_in(other, "February") == "26"
  other.click("Undo")
  expect days_in(other, "February") == "12 26"
}

test "a damaged save is owned up to" {
  tab = open_tab("/")
  tab.store(:local, "plan", "[")
  tab.reload()
  expect tab.has_text(css(".alert"), "Your saved plan couldn't be read")
}
