// Helpers that use the page as a person does. In a page test, today is Monday 1 March 2027, and a
// day such as "04-30" is in that year.
import test_tabs { BrowserTab, css, open_tab }
import ./reading { days_in, events_in }

pub fn choose(tab: BrowserTab, name: Str) { tab.click(css("[role=treeitem]", showing: name)) }

// Gives a month's days in Payday and in Timesheets due, and leaves Payday chosen.
pub fn both_in(tab: BrowserTab, month: Str) -> (Text, Text) {
  choose(tab, "Timesheets due")
  due = days_in(tab, month)
  choose(tab, "Payday")
  (days_in(tab, month), due)
}

pub fn click_day(tab: BrowserTab, date: Str) { tab.click(css("#day-{date}")) }

// Picks an item from the chosen series' menu.
pub fn pick(tab: BrowserTab, item: Str) {
  tab.click("More")
  tab.click(item)
}

pub fn enter(tab: BrowserTab, field: Str, text: Str) {
  tab.type(field, text)
  tab.press("enter")
}

pub fn add_exception(tab: BrowserTab, kind: Str, entries: [(Str, Str)]) {
  tab.click("Add an exception")
  tab.type("What happens", kind)
  for (field, text) in entries { tab.type(field, text) }
  tab.click("Add exception")
}

pub fn move(tab: BrowserTab, from: Str, to: Str) {
  add_exception(tab, "Move a date", [("From", "2027-{from}"), ("To", "2027-{to}")])
}

pub fn skip(tab: BrowserTab, day: Str) {
  add_exception(tab, "Skip a date", [("Date", "2027-{day}")])
}

pub fn close(tab: BrowserTab, first: Str, last: Str) {
  tab.click("Days off")
  tab.type("Holiday's name", "Break")
  tab.type("First day", "2027-{first}")
  tab.type("Last day, if later", "2027-{last}")
  tab.click("Add holiday")
  tab.press("escape")
}

// Exports a calendar file, and gives each event's series and day by its id.
pub fn export(tab: BrowserTab, series: Str) -> Map<Text, Text> {
  tab.click("Export")
  tab.type("Series to export", series)
  events_in(download(tab, "For a calendar (.ics)"))
}

pub fn spreadsheet(tab: BrowserTab) -> Text {
  tab.click("Export")
  download(tab, "For a spreadsheet (.csv)")
}

pub fn backup(tab: BrowserTab) -> Text {
  tab.click("Export")
  download(tab, "Save a backup")
}

fn download(tab: BrowserTab, button: Str) -> Text {
  tab.click(button)
  tab.press("escape")
  files = tab.downloads()
  files[files.size - 1].text()
}

// Restores a backup in another browser.
pub fn restore(saved: Str) -> BrowserTab {
  tab = open_tab("/", browser: "laptop")
  tab.add_file("backup.json", "application/json", saved)
  tab.click("Export")
  tab.type(css("input[type=file]"), "backup.json")
  tab
}
