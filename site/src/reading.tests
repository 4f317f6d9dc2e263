// Helpers that read the page back. In a page test, today is Monday 1 March 2027.
import test_tabs { BrowserTab, css }

pub fn choose(tab: BrowserTab, name: Str) { tab.click(css("[role=treeitem]", showing: name)) }

pub fn headline(tab: BrowserTab) -> Text { tab.texts(css(".headline")).join("") }

pub fn figures(tab: BrowserTab) -> Text { tab.texts(css(".figures li")).join(", ") }

// The days of a month that are drawn as in the series.
pub fn days_in(tab: BrowserTab, month: Str) -> Text {
  is_in = "[data-mark]:not([data-mark=left]):not([data-mark=skipped])"
  tab.texts(css(".month[aria-label={month}] {is_in}")).join(" ")
}

pub fn marked(tab: BrowserTab, month: Str, mark: Str) -> Text {
  tab.texts(css(".month[aria-label={month}] [data-mark={mark}]")).join(" ")
}

pub fn click_day(tab: BrowserTab, date: Str) { tab.click(css("#day-{date}")) }

pub fn reasons(tab: BrowserTab) -> List<Text> { tab.texts(css(".reasons p, .reasons li")) }

pub fn series_count(tab: BrowserTab) -> Int { tab.count(css("[role=treeitem]")) }

pub fn add_exception(tab: BrowserTab, kind: Str, entries: [(Str, Str)]) {
  tab.click("Add an exception")
  tab.type("What happens", kind)
  for (field, text) in entries { tab.type(field, text) }
  tab.click("Add exception")
}

pub fn exceptions(tab: BrowserTab) -> List<Text> { tab.texts(css(".exceptions li")) }

// A calendar file's events by their ids, each as in "Payday 20270430". No two may share an id.
pub fn events_in(file: Text) -> Map<Text, Text> {
  lines = file.lines()
  ids = lines.filter_map(it => it.strip_prefix("UID:"))
  names = lines.filter_map(it => it.strip_prefix("SUMMARY:"))
  days = lines.filter_map(it => it.strip_prefix("DTSTART;VALUE=DATE:"))
  var events = Map<Text, Text>()
  for at, id in ids { events[id] = "{names[at]} {days[at]}" }
  expect events.size == days.size
  events
}
